import ./maps { blurred, cross, pins_of }
import ./plain { Level, Plain, PlainNumber }

const road: List<(Int, Int)> = [(0, -500), (0, 0), (0, 500)]

fn outcomes(drawn: [(Int, Int)]) -> List<Outcome> {
  journey(pins_of(road, drawn)).map(leg => leg.outcome)
}

expect journey(pins_of(cross, cross)).all(leg => leg.outcome == :found)

test "the lantern reaches 250 meters and no further" {
  expect outcomes([(0, -500), (0, 0), (250, 500)])[2] == :found
  expect outcomes([(0, -500), (0, 0), (251, 500)])[2] == :nothing
}

test "each landmark that is found cancels the drift so far" {
  expect outcomes([(200, -500), (400, 0), (600, 500)]) == [:found, :found, :found]
  expect outcomes([(300, -500), (400, 0), (600, 500)]) == [:nothing, :nothing, :nothing]
}

test "a swap leads the caravan to the wrong landmarks" {
  expect outcomes([(0, -500), (0, 500), (0, 0)])
    == [:found, :other(:sweep_well), :other(:domed_well)]
}

test "every landmark is sought once, on an unbroken path" (number: PlainNumber, level: Level) {
  pins = blurred(Plain(number, level), 300.0)
  legs = journey(pins)
  expect pins.all(pin => legs.count(leg => leg.goal.landmark == pin.landmark) == 1)
  for i, leg in legs {
    expect leg.start == if i == 0 { camp } else { legs[i - 1].stop() }
  }
}

test "the trail follows the heading, and then turns to the landmark" {
  legs = journey(pins_of(road, [(200, -500), (0, 0), (0, 500)]))
  expect trail(legs, 0.0) == [camp.point()]
  expect trail(legs, 0.3) == [camp.point(), Point(100.0, -750.0)]
  expect trail(legs, 1.0) == [camp.point(), Point(200.0, -500.0), Point(0.0, -500.0)]
}
