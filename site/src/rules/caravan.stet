// A caravan follows the map as it was drawn, with nothing mended. It walks the distance and bearing
// from each mark to the next, and puts itself right only when the landmark that it's making for
// comes into sight.
import ./landmark { Landmark }
import ./offset { Offset }
import ./point { Point }
import ./sketch { Pin }
import ./spot { Spot, plain_radius }

part proofs/caravan

pub const camp = Offset(0, -plain_radius)

// How many meters its lantern shows.
pub const sight = 250

pub type Outcome = found | other(Landmark) | nothing

pub type Leg {
  pub readonly goal: Pin,
  pub readonly start: Offset,
  // The step that the map tells it to take.
  pub readonly heading: Offset,
  // The fraction of that step that it takes, which is all of it unless the goal comes into sight.
  pub readonly walked: F64,
  pub readonly outcome: Outcome,
}
  // The goal is found if and only if it's within 250 meters of some point of the leg.
  claim (@outcome == :found) == passes_within_250(@start, @heading, @goal.truth)

pub spec fn passes_within_250(start: Offset, heading: Offset, site: Spot) -> Bool {
  any parts: Int {
    any walked: Int { is_within_250_after(start, heading, site, walked, parts) }
  }
}

// The heading is cut into equal parts, and this many of them have been walked.
pub spec fn is_within_250_after(
  start: Offset,
  heading: Offset,
  site: Spot,
  walked: Int,
  parts: Int,
) -> Bool {
  east = (start.x - site.x) * parts + heading.x * walked
  north = (start.y - site.y) * parts + heading.y * walked
  0 < parts and 0 <= walked <= parts and east * east + north * north <= 250 * 250 * parts * parts
}

pub fn Leg.stop(self) -> Offset {
  if @outcome == :found { Offset.at(@goal.truth) } else { @start.plus(@heading) }
}

// Visits every landmark, always making for whichever the map says is nearest.
pub fn journey(pins: [Pin]) -> List<Leg> {
  // Every landmark is tried exactly once, and nothing else is.
  claim every pin in pins { result.count(leg => leg.goal.landmark == pin.landmark) == 1 }
  claim every leg in result { pins.has(leg.goal) }
  claim follows_the_map(result)

  var legs = List<Leg>()
  var waiting: List<Pin> = copy pins
  var believed = camp, actual = camp
  while waiting.min_by(pin => believed.squared_distance_to(pin.drawn)) is some(goal) {
    invariant every pin in waiting { pins.has(pin) }
    invariant every pin in pins {
      legs.count(leg => leg.goal.landmark == pin.landmark) == if waiting.has(pin) { 0 } else { 1 }
    }

    invariant follows_the_map(legs)
    invariant actual == last_stop(legs) and believed == last_mark(legs)

    waiting.retain(pin => pin.landmark != goal.landmark)
    leg = walk(pins, goal, actual, Offset.at(goal.drawn).minus(believed))
    (believed, actual) = (Offset.at(goal.drawn), leg.stop())
    legs.push(leg)
  }

  legs
}

pub fn found_count(legs: [Leg]) -> Size { legs.count(leg => leg.outcome == :found) }

// Each leg starts where the last one stopped, and is the step between their marks on the map.
pub spec fn follows_the_map(legs: [Leg]) -> Bool {
  every i, leg in legs {
    leg.start == last_stop(legs[..i])
      and leg.heading == Offset.at(leg.goal.drawn).minus(last_mark(legs[..i]))
  }
}

spec fn last_stop(legs: [Leg]) -> Offset {
  if legs.last() is some(leg) { leg.stop() } else { camp }
}

spec fn last_mark(legs: [Leg]) -> Offset {
  if legs.last() is some(leg) { Offset.at(leg.goal.drawn) } else { camp }
}

fn walk(pins: [Pin], goal: Pin, start: Offset, heading: Offset) -> Leg {
  if first_sight(start, heading, goal.truth) is some(walked) {
    return Leg { goal, start, heading, walked, outcome: :found }
  }

  Leg { goal, start, heading, walked: 1.0, outcome: look_around(pins, start.plus(heading)) }
}

// The fraction of the heading that has been walked when the site comes into sight, if it does.
fn first_sight(start: Offset, heading: Offset, site: Spot) -> F64? {
  claim (result is not none) == passes_within_250(start, heading, site)

  // The site is in sight along a chord of the circle around it. These distances are all multiplied
  // by the heading's length, which keeps them whole.
  to_site = Offset.at(site).minus(start)
  (length, ahead, aside) = (heading.dot(heading), heading.dot(to_site), heading.cross(to_site))
  squared_half_chord = sight * sight * length - aside * aside
  is_passed = 0 < ahead < length and squared_half_chord >= 0
  proof three_points_decide(start, heading, site)
  if can_see(start, site) { return 0.0 }
  if not is_passed and not can_see(start.plus(heading), site) { return none }
  (F64(ahead) - F64(squared_half_chord).sqrt()) / F64(length)
}

// What there is to see where a leg has failed.
fn look_around(pins: [Pin], place: Offset) -> Outcome {
  seen = pins.filter(pin => can_see(place, pin.truth))
  nearest = seen.min_by(pin => place.squared_distance_to(pin.truth)) else return :nothing
  :other(nearest.landmark)
}

fn can_see(place: Offset, site: Spot) -> Bool { place.squared_distance_to(site) <= sight * sight }

// Time is counted in legs. Walking the whole of a heading takes a `march`, and going over to a goal
// that has come into sight takes a `detour`.
const march = 0.6
const detour = 0.25

// Whether the caravan has seen this leg's goal by then, or has walked to the end without seeing it.
pub fn Leg.is_decided(self, index: Int, time: F64) -> Bool { time >= F64(index) + march * @walked }

// The corners of the path from the camp to where the caravan is at that time.
pub fn trail(legs: [Leg], time: F64) -> List<Point> {
  var corners: List<Point> = [camp.point()]
  for i, leg in legs {
    spent = time - F64(i)
    if spent <= 0.0 { break }
    reached = leg.start.point() + leg.heading.point() * min(spent / march, leg.walked)
    corners.push(reached)
    since = spent - march * leg.walked
    if since > 0.0 {
      corners.push(reached.toward(leg.stop().point(), min(since / detour, 1.0)))
    }
  }

  corners
}
