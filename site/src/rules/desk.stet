// A map while it's being drawn. A drag changes the map only when it's let go, so one that is
// interrupted leaves nothing behind.
import ./bounds { Bounds }
import ./landmark { Landmark }
import ./offset { Offset }
import ./plain { Plain }
import ./point { Point }
import ./sketch { Sketch }
import ./spot { Spot }

// What a pointer is holding: one landmark, or the whole map by its paper. `offset` keeps a landmark
// from jumping when it's taken by its edge. `spot` and `step` are none while the pointer is away
// from the map.
pub type Load =
  | one(landmark: Landmark, offset: Point, spot: Spot?)
  | paper(from: Point, step: Offset?)

pub data Grip { pointer: Int, load: Load }

pub type Desk {
  pub sketch: Sketch = Sketch {},
  pub chosen: Landmark? = none,
  pub readonly grip: Grip? = none,
}

pub fn Desk.new() -> Desk { Desk {} }

// The landmark that a press on bare paper would place.
pub fn Desk.next(self, plain: Plain) -> Landmark? {
  if @chosen is some(landmark) { landmark } else { @sketch.missing(plain).first() }
}

// The placed landmark that is nearest, if any is within `reach` meters.
pub fn Desk.landmark_at(self, place: Point, reach: F64) -> (Landmark, Spot)? {
  placed = @sketch.spots.map((landmark, spot) => (landmark, spot))
  nearest = try placed.min_by(((_, spot)) => place.distance_to(Point.at(spot)))
  if place.distance_to(Point.at(nearest.1)) <= reach { nearest } else { none }
}

// Takes hold of the landmark that is under the pointer, or else of the next one to place. If
// there's none to place, it takes the paper.
pub fn Desk.press(edit self, plain: Plain, pointer: Int, place: Point, reach: F64) {
  claim identical(@sketch, old @sketch)

  if @landmark_at(place, reach) is some((landmark, spot)) {
    @hold(Grip { pointer, load: :one(landmark, Point.at(spot) - place, spot) })
  } else if @next(plain) is some(landmark) {
    @hold(Grip { pointer, load: :one(landmark, Point {}, place.nearest_spot()) })
  } else {
    @hold(Grip { pointer, load: :paper(place, Offset(0, 0)) })
  }
}

// Chooses a landmark in the tray, and takes hold of it there.
pub fn Desk.press_tile(edit self, pointer: Int, landmark: Landmark) {
  claim identical(@sketch, old @sketch)

  @chosen = landmark
  @hold(Grip { pointer, load: :one(landmark, Point {}, none) })
}

// Another pointer, such as a mouse beside a finger, is ignored while the first has something.
fn Desk.hold(edit self, grip: Grip) {
  claim identical(@sketch, old @sketch)

  if @grip is none or @grip?.pointer == grip.pointer { @grip = grip }
}

pub fn Desk.cancel_drag(edit self) { @grip = none }

pub fn Desk.is_holding(self, landmark: Landmark) -> Bool {
  @grip?.load is some(:one(held, _, _)) and held == landmark
}

pub fn Desk.drag(edit self, pointer: Int, place: Point?) {
  claim identical(@sketch, old @sketch)

  if edit @grip is some(grip) and grip.pointer == pointer {
    grip.load = match grip.load {
      :one(landmark, offset, _) =>
        :one(landmark, offset, place.map(at => at + offset)?.nearest_spot())
      :paper(from, _) => :paper(from, place.map(at => Offset.nearest(at - from)))
    }
  }
}

// Puts down what this pointer is holding over the map, and moves nothing else.
pub fn Desk.release(edit self, pointer: Int, bounds: Bounds) {
  claim if old @grip is some(held) and held.pointer == pointer {
    match held.load {
      :one(landmark, _, some(at)) => sketch.places_only(old @sketch, @sketch, landmark, at)
      :paper(_, some(step)) => sketch.slides(old @sketch, @sketch, step, bounds)
        and sketch.carries_none_off(old @sketch, @sketch, bounds)
      else => identical(@sketch, old @sketch)
    }
  } else {
    identical(@sketch, old @sketch)
  }

  grip = @grip else return
  if grip.pointer != pointer { return }
  @grip = none
  match grip.load {
    :one(landmark, _, spot) => if spot is some(at) { @place(landmark, at) }
    :paper(_, step) => if step is some(moved) { @sketch.slide(moved, bounds) }
  }
}

pub fn Desk.place(edit self, landmark: Landmark, spot: Spot) {
  claim sketch.places_only(old @sketch, @sketch, landmark, spot)

  @sketch.place(landmark, spot)
  if @chosen == landmark { @chosen = none }
}

// The map as it would be if the drag ended now.
pub fn Desk.preview(self, bounds: Bounds) -> Sketch {
  claim if @grip?.load is some(:paper(..)) { sketch.carries_none_off(@sketch, result, bounds) }

  var ended = copy self
  if @grip is some(grip) { ended.release(grip.pointer, bounds) }
  ended.sketch
}
