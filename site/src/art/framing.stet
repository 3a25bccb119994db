// Where the caravan's journey goes on the canvas. It's settled for the whole night at once, so that
// nothing jumps as the journey plays.
import ../rules/caravan { Leg }
import ../rules/point { Point }
import ./camels
import ./camera { Camera }
import ./rect { Rect }

// There's a sign for each leg.
pub data Framing { camera: Camera, signs: List<Sign> }

// `measure` gives the width of a label in pixels.
pub fn Framing.new(usual: Camera, legs: [Leg], measure: fn(Str) -> F64) -> Framing {
  camera = drawn_back(usual, caravan.trail(legs, F64(legs.size)))
  var signs = List<Sign>()
  for i, leg in legs {
    // A sign stays up once it's there, so it has to leave room for the rider at each later stop.
    riders = legs[i..].map(later => camels.bounds(camera, later.stop().point()))
    taken = riders + signs.flat_map(sign => sign.bounds())
    signs.push(Sign(camera, leg, measure).moved_clear(taken, sand(camera)))
  }

  Framing { camera, signs }
}

// Keeps the usual view if the caravan stays in it. Otherwise it leaves some room at the edges too.
fn drawn_back(usual: Camera, trail: [Point]) -> Camera {
  (all, margin) = (sand(usual), 0.2 * usual.radius())
  if stays_in(all, usual, trail) { return usual }
  room = Rect { ..all, left: margin, right: all.right - margin, bottom: all.bottom - margin }

  // This ends, since every place nears the middle, where there's room for a camel.
  var camera = usual
  while not stays_in(room, camera, trail) { camera.zoom *= 0.99 }
  camera
}

// The corners are enough, since a straight line on the plain is straight in the picture.
fn stays_in(room: Rect, camera: Camera, trail: [Point]) -> Bool {
  trail.all(corner => room.holds(camels.bounds(camera, corner)))
}

fn sand(camera: Camera) -> Rect {
  Rect { left: 0.0, top: camera.horizon(), right: camera.width, bottom: camera.height }
}

// How a leg ended: a tick, or a cross with a label under it. All of its measures are in pixels.
pub data Sign { at: Point, size: F64, label: Label?, is_moved: Bool = false }
pub data Label { words: Text, width: F64 }

// A sign's usual place is just under the leg's end.
fn Sign.new(camera: Camera, leg: Leg, measure: fn(Str) -> F64) -> Sign {
  (size, words) = (camera.text_size(), "No {leg.goal.landmark.label.lower_ascii()}")
  label: Label? = if leg.outcome == :found { none } else { Label { words, width: measure(words) } }
  Sign { at: camera.show(leg.stop().point()) + Point(0.0, size), size, label }
}

pub fn Sign.radius(self) -> F64 { @size * 0.8 }
pub fn Sign.label_middle(self) -> Point { @at + Point(0.0, @size * 1.6) }

fn Sign.bounds(self) -> List<Rect> {
  badge = Rect.around(@at, 2.0 * @radius(), 2.0 * @radius())
  label = @label else return [badge]
  [badge, Rect.around(@label_middle(), label.width, @size * 1.4)]
}

// Looks in widening circles for a free place. If the canvas has none, the sign stays put.
fn Sign.moved_clear(self, taken: [Rect], room: Rect) -> Sign {
  if @is_clear(taken, room) { return self }
  at = room.search_around(
    @at,
    @size / 2.0,
    place => Sign { ..self, at: place }.is_clear(taken, room),
  ) else return self
  Sign { ..self, at, is_moved: true }
}

fn Sign.is_clear(self, taken: [Rect], room: Rect) -> Bool {
  @bounds().all(part => room.holds(part) and not taken.any(other => other.overlaps(part)))
}
