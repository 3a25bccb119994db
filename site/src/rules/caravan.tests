import math
import ./maps { blurred, cross, pins_of, pins_on_42, report_on_42, with_well_at }
import ./plain { Level, Plain, PlainNumber }

const road: List<Point> = [Point(0, -500), Point(0, 0), Point(0, 500)]

fn outcomes(drawn: [Point]) -> List<Outcome> {
  journey(pins_of(road, drawn)).map(leg => leg.outcome)
}

expect journey(pins_of(cross, cross)).all(leg => leg.outcome == :found)

test "the lantern reaches 250 meters and no further" {
  expect outcomes([Point(0, -500), Point(0, 0), Point(250, 500)])[2] == :found
  expect outcomes([Point(0, -750), Point(0, 0), Point(0, 500)])[0] == :found
  expect outcomes([Point(0, -751), Point(0, 0), Point(0, 500)])[0] == :nothing
}

test "each landmark that is found cancels the drift so far" {
  expect outcomes([Point(200, -500), Point(400, 0), Point(600, 500)]) == [:found, :found, :found]
  expect outcomes([Point(300, -500), Point(400, 0), Point(600, 500)])
    == [:nothing, :nothing, :nothing]
}

test "a swap leads the caravan to the wrong landmark" {
  expect outcomes([Point(0, -500), Point(0, 500), Point(0, 0)])
    == [:found, :other(:sweep_well), :found]
}

test "every landmark is sought once, on an unbroken path" (number: PlainNumber, level: Level) {
  pins = blurred(Plain(number, level), 300.0)
  legs = journey(pins)
  expect pins.all(pin => legs.count(leg => leg.goal.landmark == pin.landmark) == 1)
  for i, leg in legs {
    expect leg.start == if i == 0 { camp } else { legs[i - 1].stop() }
  }
}

test "the trail follows the heading, and then turns to the landmark" {
  legs = journey(pins_of([Point(200, -350)], [Point(0, 0)]))
  expect trail(legs, 0.0) == [camp.point()]
  expect trail(legs, 0.15) == [camp.point(), Point(0.0, -750.0)]
  expect trail(legs, 1.0) == [camp.point(), Point(0.0, -500.0), Point(200.0, -350.0)]
}

test "exactly 250 meters counts, at either end of a leg and between them" {
  (start, heading) = (Offset(0, 0), Offset(600, 800))
  for (x, y, walked) in [(-150, -200, 0.0), (500, 250, 0.5), (750, 1000, 1.0)] {
    expect first_sight(start, heading, Spot { x, y }) == walked
    expect first_sight(start, heading, Spot { x: x + x.sign(), y }) is none
  }
}

fn journey_on_42(map: [Point]) -> List<Leg> { journey(pins_on_42(map)) }

fn found_and_marks(map: [Point]) -> (Int, Int) {
  (journey_on_42(map).count(leg => leg.outcome == :found), report_on_42(map).marks)
}

test "a leg that would run through its goal stops there" {
  corners = trail(journey_on_42(with_well_at(Point(800.0, 315.0))), 5.0)
  expect corners[corners.size - 3..].filter_map(corner => corner.nearest_spot())
    == [Spot { x: -356, y: 512 }, Spot { x: 213, y: 415 }, Spot { x: 459, y: 373 }]
}

test "a goal that is passed at 248 meters is found, and at 255 it isn't" {
  expect found_and_marks(with_well_at(Point(800.0, 670.0))) == (5, 85)
  too_far = with_well_at(Point(800.0, 680.0))
  expect found_and_marks(too_far) == (4, 85)
  expect journey_on_42(too_far)[4].outcome == :nothing
  expect place_at(journey_on_42(too_far), 5.0) == Point(800.0, 680.0)
}

test "a leg that starts in sight of its goal goes straight to it, without waiting" {
  shifted = maps.exact_map.map(place => place + Point(300.0, -300.0))
  expect found_and_marks(shifted) == (4, 100)
  legs = journey_on_42(shifted)
  expect legs[0].goal.landmark == :dead_tree and legs[0].outcome == :other(:white_tower)
  expect place_at(legs, 1.0) == Point(474.0, -616.0)
  expect place_at(legs, 1.125) == Point(414.0, -654.5)
  expect place_at(legs, 1.25) == Point(354.0, -693.0)
}

test "a leg of no length finds only what is in sight" {
  legs = journey_on_42(List.filled(5, Point(174.0, -316.0)))
  expect legs[..4].all(leg => leg.outcome == :other(:dead_tree))
  expect legs[4].goal.landmark == :dead_tree and legs[4].outcome == :found
}

test "passing another landmark neither finds it nor corrects the course" {
  legs = journey(pins_of([Point(800, 0), Point(100, -500)], [Point(0, 0), Point(0, 500)]))
  expect legs.map(leg => (leg.outcome, leg.stop()))
    == [(:nothing, Offset(0, 0)), (:nothing, Offset(0, 500))]
}

fn place_at(legs: [Leg], time: F64) -> Point { trail(legs, time).last() else panic("no trail") }

test "from the first sight of its goal, it goes straight there" (
  number: PlainNumber,
  level: Level,
) {
  legs = journey(blurred(Plain(number, level), 200.0))
  for i, leg in legs {
    goal = Point.at(leg.goal.truth)
    places = List.filled_by(101, moment => place_at(legs, F64(i) + F64(moment) / 100.0))
    first = places.find_where(place => place.distance_to(goal) < 249.999) else continue
    walked = math.sum_of_pairs(places[first..100], places[first + 1..], (a, b) => a.distance_to(b))
    expect places[100].distance_to(goal) < 0.001
    expect walked < places[first].distance_to(goal) + 0.001
  }
}

test "it keeps its heading, and says nothing, until its goal is in sight" (
  number: PlainNumber,
  level: Level,
) {
  legs = journey(blurred(Plain(number, level), 200.0))
  for i, leg in legs {
    for notch in 0..=1000 {
      time = F64(legs.size * notch) / 1000.0
      if time > F64(i + 1) { break }
      place = place_at(legs, time)
      if not leg.is_decided(i, time) {
        expect time < F64(i) or leg.heading.point().cross(place - leg.start.point()).abs() < 0.001
      } else if leg.outcome == :found {
        expect place.distance_to(Point.at(leg.goal.truth)) < 250.001
      } else {
        expect place.distance_to(leg.start.plus(leg.heading).point()) < 0.001
      }
    }

    expect leg.is_decided(i, F64(i + 1))
  }
}
