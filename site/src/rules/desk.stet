// A map while it's being drawn. A drag changes the map only when it's let go, so one that is
// interrupted leaves nothing behind.
import ./landmark { Landmark }
import ./plain { Plain }
import ./point { Point }
import ./sketch { Sketch }
import ./spot { Spot }

// A landmark that a pointer is holding. `offset` keeps it from jumping when it's taken by its edge,
// and `spot` is none while the pointer is away from the map.
pub data Grip { pointer: Int, landmark: Landmark, offset: Point = Point {}, spot: Spot? = none }

pub data Desk { sketch: Sketch = Sketch {}, chosen: Landmark? = none, grip: Grip? = none }

// The landmark that a press on bare paper would place.
pub fn Desk.next(self, plain: Plain) -> Landmark? {
  if @chosen is some(landmark) { landmark } else { @sketch.missing(plain).first() }
}

// The placed landmark that is nearest, if any is within `reach` meters.
pub fn Desk.landmark_at(self, place: Point, reach: F64) -> (Landmark, Spot)? {
  placed = @sketch.spots.map((landmark, spot) => (landmark, spot))
  nearest = try placed.min_by(((_, spot)) => place.distance_to(Point.at(spot)))
  if place.distance_to(Point.at(nearest.1)) <= reach { nearest } else { none }
}

// Takes hold of the landmark that is under the pointer, or else of the next one to place.
pub fn Desk.press(edit self, plain: Plain, pointer: Int, place: Point, reach: F64) {
  claim identical(@sketch, old @sketch)

  if @landmark_at(place, reach) is some((landmark, spot)) {
    @hold(Grip { pointer, landmark, offset: Point.at(spot) - place, spot })
  } else if @next(plain) is some(landmark) {
    @hold(Grip { pointer, landmark, spot: place.nearest_spot() })
  }
}

// A second finger is ignored while the first has something.
pub fn Desk.hold(edit self, grip: Grip) {
  claim identical(@sketch, old @sketch)

  if @grip is none or @grip?.pointer == grip.pointer { @grip = grip }
}

pub fn Desk.drag(edit self, pointer: Int, place: Point?) {
  claim identical(@sketch, old @sketch)

  if edit @grip is some(grip) and grip.pointer == pointer {
    grip.spot = if place is some(at) { (at + grip.offset).nearest_spot() } else { none }
  }
}

// Puts down what this pointer is holding over the map, and moves nothing else.
pub fn Desk.release(edit self, pointer: Int) {
  claim if old @grip is some(held) and held.pointer == pointer and held.spot is some(at) {
    sketch.places_only(old @sketch, @sketch, held.landmark, at)
  } else {
    identical(@sketch, old @sketch)
  }

  grip = @grip else return
  if grip.pointer != pointer { return }
  @grip = none
  if grip.spot is some(spot) { @place(grip.landmark, spot) }
}

pub fn Desk.place(edit self, landmark: Landmark, spot: Spot) {
  claim sketch.places_only(old @sketch, @sketch, landmark, spot)

  @sketch.place(landmark, spot)
  if @chosen == landmark { @chosen = none }
}

// The map as it would be if the drag ended now.
pub fn Desk.preview(self) -> Sketch {
  var shown = @sketch
  if @grip is some(grip) and grip.spot is some(spot) { shown.place(grip.landmark, spot) }
  shown
}
