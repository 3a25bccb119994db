// The map that the player draws from memory.
import ./bounds { Bounds }
import ./landmark { Landmark }
import ./offset { Offset }
import ./plain { Plain }
import ./point { Point }
import ./spot { Spot }

pub data Sketch {
  // A landmark is a key here, so it can't be on the map twice.
  spots: Map<Landmark, Spot> = Map(),
  // What the last turn rounded off each spot. The next adds it back, or many turns would bend the
  // map enough to cost marks.
  remainders: Map<Landmark, Point> = Map(),
}

// One landmark of a finished map: where it really stands, and where the player drew it.
pub data Pin { landmark: Landmark, truth: Spot, drawn: Spot }

// Placing a landmark that is already on the map moves it.
pub fn Sketch.place(edit self, landmark: Landmark, spot: Spot) {
  claim places_only(old self, self, landmark, spot)

  @spots[landmark] = spot
  @remainders.swap_remove(landmark)
}

// The landmark is now at that spot, and every other is as it was.
pub spec fn places_only(was: Sketch, now: Sketch, landmark: Landmark, spot: Spot) -> Bool {
  now.spots.get(landmark) == spot and every other: Landmark {
    other == landmark or now.spots.get(other) == was.spots.get(other)
  }
}

// Moves every landmark by as much of the step as they all have room for.
pub fn Sketch.slide(edit self, step: Offset, bounds: Bounds) {
  claim slides(old self, self, step, bounds)
  claim carries_none_off(old self, self, bounds)

  taken = @room_for(step, bounds)
  for _, edit spot in @spots { spot = Spot { x: spot.x + taken.x, y: spot.y + taken.y } }
}

fn Sketch.room_for(self, step: Offset, bounds: Bounds) -> Offset {
  claim goes_all_the_way(self, result, step, bounds)
  claim every _, from in @spots { stays_on(from, from.x + result.x, from.y + result.y, bounds) }

  var room = step
  for _, spot in @spots { room = bounds.shorten(room, spot) }

  room
}

// Every landmark is still on the map, and none has been taken off the canvas.
pub spec fn carries_none_off(was: Sketch, now: Sketch, bounds: Bounds) -> Bool {
  every landmark, from in was.spots {
    now.spots.get(landmark) is some(to) and stays_on(from, to.x, to.y, bounds)
  }
}

// On each axis, the new place is in bounds, or no farther out than the old one.
spec fn stays_on(from: Spot, x: Int, y: Int, bounds: Bounds) -> Bool {
  min(-bounds.x, from.x) <= x <= max(bounds.x, from.x)
    and min(-bounds.y, from.y) <= y <= max(bounds.y, from.y)
}

// Every landmark has moved alike, and as far as it could of the step that was asked for.
pub spec fn slides(was: Sketch, now: Sketch, asked: Offset, bounds: Bounds) -> Bool {
  any taken: Offset {
    moves_by(was, now, taken) and goes_all_the_way(was, taken, asked, bounds)
  }
}

// On each axis, it's the whole step, or a part of it that brings some landmark to the edge ahead.
spec fn goes_all_the_way(was: Sketch, taken: Offset, asked: Offset, bounds: Bounds) -> Bool {
  (taken.x == asked.x
      or any _, from in was.spots { is_stopped(from.x, taken.x, asked.x, bounds.x) })
    and (taken.y == asked.y
      or any _, from in was.spots { is_stopped(from.y, taken.y, asked.y, bounds.y) })
}

spec fn is_stopped(from: Int, taken: Int, asked: Int, edge: Int) -> Bool {
  (0 <= taken < asked and from + taken >= edge) or (asked < taken <= 0 and from + taken <= -edge)
}

spec fn moves_by(was: Sketch, now: Sketch, step: Offset) -> Bool {
  every landmark: Landmark {
    match (was.spots.get(landmark), now.spots.get(landmark)) {
      (some(from), some(to)) => to.x == from.x + step.x and to.y == from.y + step.y
      (none, none) => true
      else => false
    }
  }
}

// Turns the landmarks counterclockwise about their middle, or returns false if one has no room to.
pub fn Sketch.turn(edit self, degrees: F64, bounds: Bounds) -> Bool {
  claim carries_none_off(old self, self, bounds)
  claim result or identical(self, old self)

  var middle = Point {}, turned = Sketch {}
  for landmark, spot in @spots { middle += @unrounded(landmark, spot) / F64(@spots.size) }
  for landmark, from in @spots {
    place = middle + (@unrounded(landmark, from) - middle).turned(degrees.to_radians())
    to = place.nearest_spot() else return false
    if not bounds.allows(from, to) { return false }
    turned.spots[landmark] = to
    turned.remainders[landmark] = place - Point.at(to)
  }

  self = turned
  true
}

fn Sketch.unrounded(self, landmark: Landmark, spot: Spot) -> Point {
  Point.at(spot) + (@remainders.get(landmark) else Point {})
}

pub fn Sketch.missing(self, plain: Plain) -> List<Landmark> {
  claim every landmark: Landmark {
    result.has(landmark) == (plain.sites.has(landmark) and not @spots.has(landmark))
  }

  plain.sites.keys().filter(landmark => not @spots.has(landmark))
}

// Pairs the map with the truth for scoring, or returns none while a landmark is still to be placed.
pub fn Sketch.pins(self, plain: Plain) -> List<Pin>? {
  claim (result is not none) == every landmark, _ in plain.sites { @spots.has(landmark) }
  claim if result is some(pins) { has_each_once(pins, plain, self) }

  var pins = List<Pin>()
  for landmark, truth in plain.sites {
    pins.push(Pin { landmark, truth, drawn: try @spots.get(landmark) })
  }

  pins
}

// There is one pin for each landmark of the plain, which has its true place and the player's.
pub spec fn has_each_once(pins: [Pin], plain: Plain, sketch: Sketch) -> Bool {
  pins.map(pin => pin.landmark) == plain.sites.keys() and every pin in pins {
    plain.sites.get(pin.landmark) == pin.truth and sketch.spots.get(pin.landmark) == pin.drawn
  }
}
