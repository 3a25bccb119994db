import math
import ./maps { blurred, cross, pins_of }
import ./plain { Level, Plain, PlainNumber }

const road: List<(Int, Int)> = [(0, -500), (0, 0), (0, 500)]

fn outcomes(drawn: [(Int, Int)]) -> List<Outcome> {
  journey(pins_of(road, drawn)).map(leg => leg.outcome)
}

expect journey(pins_of(cross, cross)).all(leg => leg.outcome == :found)

test "the lantern reaches 250 meters and no further" {
  expect outcomes([(0, -500), (0, 0), (250, 500)])[2] == :found
  expect outcomes([(0, -500), (0, 0), (251, 500)])[2] == :nothing
}

test "each landmark that is found cancels the drift so far" {
  expect outcomes([(200, -500), (400, 0), (600, 500)]) == [:found, :found, :found]
  expect outcomes([(300, -500), (400, 0), (600, 500)]) == [:nothing, :nothing, :nothing]
}

test "a swap leads the caravan to the wrong landmarks" {
  expect outcomes([(0, -500), (0, 500), (0, 0)])
    == [:found, :other(:sweep_well), :other(:domed_well)]
}

test "every landmark is sought once, on an unbroken path" (number: PlainNumber, level: Level) {
  pins = blurred(Plain(number, level), 300.0)
  legs = journey(pins)
  expect pins.all(pin => legs.count(leg => leg.goal.landmark == pin.landmark) == 1)
  for i, leg in legs {
    expect leg.start == if i == 0 { camp } else { legs[i - 1].stop() }
  }
}

test "the trail follows the heading, and then turns to the landmark" {
  legs = journey(pins_of(road, [(200, -500), (0, 0), (0, 500)]))
  expect trail(legs, 0.0) == [camp.point()]
  expect trail(legs, 0.3) == [camp.point(), Point(100.0, -750.0)]
  expect trail(legs, 1.0) == [camp.point(), Point(200.0, -500.0), Point(0.0, -500.0)]
}

fn place_at(legs: [Leg], time: F64) -> Point { trail(legs, time).last() else panic("no trail") }

test "from the first sight of its goal, it goes straight there" (
  number: PlainNumber,
  level: Level,
) {
  legs = journey(blurred(Plain(number, level), 200.0))
  for i, leg in legs {
    goal = Point.at(leg.goal.truth)
    places = List.filled_by(101, moment => place_at(legs, F64(i) + F64(moment) / 100.0))
    first = places.find_where(place => place.distance_to(goal) < 249.999) else continue
    walked = math.sum_of_pairs(places[first..100], places[first + 1..], (a, b) => a.distance_to(b))
    expect places[100].distance_to(goal) < 0.001
    expect walked < places[first].distance_to(goal) + 0.001
  }
}
