// Where the caravan's journey goes on the canvas. It's settled for the whole night at once, so that
// nothing jumps as the journey plays.
import ../rules/caravan { Leg }
import ../rules/point { Point }
import ./camels
import ./camera { Camera }
import ./label { Label, Room }
import ./rect { Rect }

// There's a sign for each leg.
pub data Framing { camera: Camera, signs: List<Sign> }

// `measure` gives the width of some words, at a size of letter.
pub fn Framing.new(usual: Camera, legs: [Leg], measure: fn(Str, F64) -> F64) -> Framing {
  camera = drawn_back(usual, caravan.trail(legs, F64(legs.size)))
  var signs = List<Sign>()
  for i, leg in legs {
    // A sign stays up once it's there, so it has to leave room for the rider at each later stop.
    riders = legs[i..].map(later => camels.bounds(camera, later.stop().point()))
    room = Room { area: sand(camera), taken: riders + signs.flat_map(sign => sign.bounds()) }
    signs.push(Sign(camera, leg, measure).moved_clear(room))
  }

  Framing { camera, signs }
}

// Keeps the usual view if the caravan stays in it. Otherwise it leaves some room at the edges too.
fn drawn_back(usual: Camera, trail: [Point]) -> Camera {
  (all, margin) = (sand(usual), 0.2 * usual.radius())
  if stays_in(all, usual, trail) { return usual }
  room = Rect { ..all, left: margin, right: all.right - margin, bottom: all.bottom - margin }

  // This ends, since every place nears the middle, where there's room for a camel.
  var camera = usual
  while not stays_in(room, camera, trail) { camera.zoom *= 0.99 }
  camera
}

// The corners are enough, since a straight line on the plain is straight in the picture.
fn stays_in(room: Rect, camera: Camera, trail: [Point]) -> Bool {
  trail.all(corner => room.holds(camels.bounds(camera, corner)))
}

fn sand(camera: Camera) -> Rect {
  Rect { left: 0.0, top: camera.horizon(), right: camera.width, bottom: camera.height }
}

// How a leg ended: a tick, or a cross with a label under it. All of its measures are in pixels.
pub data Sign { at: Point, size: F64, label: Label?, is_moved: Bool = false }

// A sign's usual place is just under the leg's end.
fn Sign.new(camera: Camera, leg: Leg, measure: fn(Str, F64) -> F64) -> Sign {
  size = camera.text_size()
  sign = Sign { at: camera.show(leg.stop().point()) + Point(0.0, size), size, label: none }
  if leg.outcome == :found { return sign }
  words = "No {leg.goal.landmark.label.lower_ascii()}"
  Sign { ..sign, label: Label(words, sign.label_place(sign.at), size, :bare, measure) }
}

pub fn Sign.radius(self) -> F64 { @size * 0.8 }

// Where its label goes if the sign is there.
fn Sign.label_place(self, at: Point) -> Point { at + Point(0.0, @size * 1.6) }

fn Sign.bounds(self) -> List<Rect> { @bounds_at(@at) }

fn Sign.bounds_at(self, at: Point) -> List<Rect> {
  badge = Rect.around(at, 2.0 * @radius(), 2.0 * @radius())
  label = @label else return [badge]
  [badge, label.bounds_at(@label_place(at))]
}

// If the canvas has no free place, the sign stays put.
fn Sign.moved_clear(self, room: Room) -> Sign {
  at = room.find_place([@at], @size / 2.0, place => @bounds_at(place)) else @at
  label = @label.map(usual => Label { ..usual, at: @label_place(at) })
  Sign { at, size: @size, label, is_moved: at != @at }
}
