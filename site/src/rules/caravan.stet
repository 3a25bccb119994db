// A caravan follows the map as it was drawn, with nothing mended. It walks the distance and bearing
// from each mark to the next, and puts itself right only where it sees the landmark that it
// expects.
import ./landmark { Landmark }
import ./point { Point }
import ./sketch { Pin }
import ./spot { plain_radius }

pub const camp = Point(0.0, -F64(plain_radius))

// How many meters its lantern shows.
pub const sight = 250.0

pub type Outcome = found | other(Landmark) | nothing

pub data Leg {
  landmark: Landmark,
  start: Point,
  // The step that the map tells it to take.
  heading: Point,
  outcome: Outcome,
  // The landmark if that was found, and otherwise the end of the heading.
  stop: Point,
}

// Visits every landmark, always making for whichever the map says is nearest.
pub fn journey(pins: [Pin]) -> List<Leg> {
  var legs = List<Leg>()
  var waiting: List<Pin> = copy pins
  var believed = camp, actual = camp
  while nearest_mark(waiting, believed) is some(goal) {
    waiting.retain(pin => pin.landmark != goal.landmark)
    leg = walk(pins, goal, actual, Point.at(goal.drawn) - believed)
    (believed, actual) = (Point.at(goal.drawn), leg.stop)
    legs.push(leg)
  }

  legs
}

fn nearest_mark(pins: [Pin], place: Point) -> Pin? {
  pins.min_by(pin => place.distance_to(Point.at(pin.drawn)))
}

fn walk(pins: [Pin], goal: Pin, start: Point, heading: Point) -> Leg {
  outcome = look_around(pins, goal, start + heading)
  stop = if outcome == :found { Point.at(goal.truth) } else { start + heading }
  Leg { landmark: goal.landmark, start, heading, outcome, stop }
}

fn look_around(pins: [Pin], goal: Pin, place: Point) -> Outcome {
  seen = pins.filter(pin => place.distance_to(Point.at(pin.truth)) <= sight)
  if seen.has(goal) { return :found }
  nearest = seen.min_by(pin => place.distance_to(Point.at(pin.truth))) else return :nothing
  :other(nearest.landmark)
}

// Time is counted in legs. In each, the caravan has walked its heading by `arrival`, and then has a
// `detour` in which to go over to the landmark.
const arrival = 0.6
const detour = 0.25

pub fn has_arrived(leg_index: Int, time: F64) -> Bool { time >= F64(leg_index) + arrival }

// The corners of the path from the camp to where the caravan is at that time.
pub fn trail(legs: [Leg], time: F64) -> List<Point> {
  var corners: List<Point> = [camp]
  for i, leg in legs {
    (spent, end) = (time - F64(i), leg.start + leg.heading)
    if spent > 0.0 {
      corners.push(leg.start.toward(end, min(spent / arrival, 1.0)))
    }

    if spent > arrival {
      corners.push(end.toward(leg.stop, min((spent - arrival) / detour, 1.0)))
    }
  }

  corners
}
