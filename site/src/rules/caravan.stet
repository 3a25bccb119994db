// A caravan follows the map as it was drawn, with nothing mended. It walks the distance and bearing
// from each mark to the next, and puts itself right only where it sees the landmark that it
// expects.
import ./landmark { Landmark }
import ./offset { Offset }
import ./point { Point }
import ./sketch { Pin }
import ./spot { Spot, plain_radius }

pub const camp = Offset(0, -plain_radius)

// How many meters its lantern shows.
pub const sight = 250

pub type Outcome = found | other(Landmark) | nothing

pub type Leg {
  pub readonly goal: Pin,
  pub readonly start: Offset,
  // The step that the map tells it to take.
  pub readonly heading: Offset,
  pub readonly outcome: Outcome,
}
  // The goal is found if and only if it's within 250 meters of some point of the leg.
  claim (@outcome == :found) == passes_within_250(@start, @heading, @goal.truth)

pub spec fn passes_within_250(start: Offset, heading: Offset, site: Spot) -> Bool {
  any parts: Int {
    any walked: Int { is_within_250_after(start, heading, site, walked, parts) }
  }
}

// The heading is cut into equal parts, and this many of them have been walked.
pub spec fn is_within_250_after(
  start: Offset,
  heading: Offset,
  site: Spot,
  walked: Int,
  parts: Int,
) -> Bool {
  east = (start.x - site.x) * parts + heading.x * walked
  north = (start.y - site.y) * parts + heading.y * walked
  0 < parts and 0 <= walked <= parts and east * east + north * north <= 250 * 250 * parts * parts
}

pub fn Leg.stop(self) -> Offset {
  if @outcome == :found { Offset.at(@goal.truth) } else { @start.plus(@heading) }
}

// Visits every landmark, always making for whichever the map says is nearest.
pub fn journey(pins: [Pin]) -> List<Leg> {
  // Every landmark is tried exactly once, and nothing else is.
  claim every pin in pins { result.count(leg => leg.goal.landmark == pin.landmark) == 1 }
  claim every leg in result { pins.has(leg.goal) }
  claim follows_the_map(result)

  var legs = List<Leg>()
  var waiting: List<Pin> = copy pins
  var believed = camp, actual = camp
  while waiting.min_by(pin => believed.squared_distance_to(pin.drawn)) is some(goal) {
    waiting.retain(pin => pin.landmark != goal.landmark)
    leg = walk(pins, goal, actual, Offset.at(goal.drawn).minus(believed))
    (believed, actual) = (Offset.at(goal.drawn), leg.stop())
    legs.push(leg)
  }

  legs
}

// Each leg starts where the last one stopped, and is the step between their marks on the map.
pub spec fn follows_the_map(legs: [Leg]) -> Bool {
  every i, leg in legs {
    last_stop = if i == 0 { camp } else { legs[i - 1].stop() }
    last_mark = if i == 0 { camp } else { Offset.at(legs[i - 1].goal.drawn) }
    leg.start == last_stop and leg.heading == Offset.at(leg.goal.drawn).minus(last_mark)
  }
}

fn walk(pins: [Pin], goal: Pin, start: Offset, heading: Offset) -> Leg {
  proved require pins.has(goal)

  Leg { goal, start, heading, outcome: look_around(pins, goal, start.plus(heading)) }
}

fn look_around(pins: [Pin], goal: Pin, place: Offset) -> Outcome {
  seen = pins.filter(pin => can_see(place, pin.truth))
  if seen.has(goal) { return :found }
  nearest = seen.min_by(pin => place.squared_distance_to(pin.truth)) else return :nothing
  :other(nearest.landmark)
}

fn can_see(place: Offset, site: Spot) -> Bool { place.squared_distance_to(site) <= sight * sight }

// Time is counted in legs. In each, the caravan has walked its heading by `arrival`, and then has a
// `detour` in which to go over to the landmark.
const arrival = 0.6
const detour = 0.25

pub fn has_arrived(leg_index: Int, time: F64) -> Bool { time >= F64(leg_index) + arrival }

// The corners of the path from the camp to where the caravan is at that time.
pub fn trail(legs: [Leg], time: F64) -> List<Point> {
  var corners: List<Point> = [camp.point()]
  for i, leg in legs {
    (spent, end) = (time - F64(i), leg.start.plus(leg.heading).point())
    if spent > 0.0 {
      corners.push(leg.start.point().toward(end, min(spent / arrival, 1.0)))
    }

    if spent > arrival {
      corners.push(end.toward(leg.stop().point(), min((spent - arrival) / detour, 1.0)))
    }
  }

  corners
}
