import ./maps { blurred, cross, moved, pins_of, report_of }
import ./plain { Level, PlainNumber }
import ./spot

type Blur = Int where 0 <= it <= 600

fn percents(report: Report) -> List<F64> {
  Cause.all.map(cause => (100.0 * report.share(cause)).round())
}

test "a map that is halved, turned a quarter and shifted is taken apart" {
  report = report_of(pins_of(cross, cross.map(at => Point(500.0 - at.y / 2.0, at.x / 2.0))))
  expect report.marks == 100
  expect report.alignment.slide == Point(-500.0, 0.0)
  expect report.alignment.turn.to_degrees().is_near(-90.0, 1e-9)
  expect (report.alignment.scale, report.drawn_size()) == (2.0, 0.5)

  // The squared errors are 5 × 500², 4 × (500² + 250²) - 4 × 250², and 4 × 250².
  expect percents(report) == [50.0, 40.0, 10.0, 0.0, 0.0, 0.0]
}

test "a turned and shifted map of any plain scores 100" (number: PlainNumber, level: Level) {
  report = report_of(moved(Plain(number, level), F64(number % 360), east: 100.0, north: -100.0))
  expect report.marks == 100 and report.strays.is_empty() and report.swaps.is_empty()
}

test "a swap costs ten marks, and doesn't disturb the fit" {
  report = report_of(exchanged(pins_of(cross, cross), [Swap { first: 1, second: 2 }]))
  expect report.marks == 90
  expect (report.alignment.turn, report.alignment.scale) == (0.0, 1.0)
  expect percents(report) == [0.0, 0.0, 0.0, 100.0, 0.0, 0.0]
}

test "two swaps are both put right, and cost twenty marks" {
  report = report_of(pins_of(cross, [
    Point(500, 0), Point(0, 0), Point(-500, 0), Point(0, 500), Point(0, -500),
  ]))
  expect report.swaps == [Swap { first: 0, second: 1 }, Swap { first: 2, second: 3 }]
  expect report.mended == pins_of(cross, cross)
  expect report.marks == 80
}

test "a landmark that is too near to be a stray is the largest mistake" {
  // The map's middle is 60 meters east, and the best scale is 1,000,000 / 1,072,000.
  report = report_of(pins_of(cross, [Point(300, 0)] + cross[1..]))
  expect report.mended.map(pin => report.mistake(pin).round()) == [224.0, 90.0, 65.0, 22.0, 65.0]
}

test "one stray landmark doesn't get the four that are right called swapped" {
  var pins = moved(Plain(93, :scout), 0.0)
  pins[0].drawn = spot.Spot { x: 291, y: 306 }
  report = report_of(pins)
  expect report.swaps == []
  expect report.strays == [0] and report.marks == 85
}

test "a stray's share is its squared distance" {
  alone = report_of(pins_of(cross, [Point(500, 500)] + cross[1..]))
  expect percents(alone) == [0.0, 0.0, 0.0, 0.0, 100.0, 0.0]

  // The squared errors are 4 × 150² and 600².
  shifted = report_of(pins_of(cross, [Point(750, 0)] + cross[1..].map(at => at + Point(150, 0))))
  expect percents(shifted) == [20.0, 0.0, 0.0, 0.0, 80.0, 0.0]
}

expect percents(report_of(pins_of(cross, cross))) == [0.0, 0.0, 0.0, 0.0, 0.0, 0.0]
expect score(Plain(1, :scout), Sketch {}) is none

test "the shares of a bad map add up to the whole" (number: PlainNumber) {
  report = report_of(blurred(Plain(number, :scout), 400.0))
  expect math.sum_of(Cause.all, cause => report.share(cause)).is_near(1.0, 1e-6)
}

test "the mistakes that are shown account for the marks that are lost" (
  number: PlainNumber,
  level: Level,
  meters: Blur,
) {
  report = report_of(
    each(blurred(Plain(number, level), F64(meters)), maps.forgetful(Plain(number, level)))
  )
  places = report.kept.map(pin => Point.at(pin.truth))
  var middle = Point {}
  for place in places { middle += place / F64(places.size) }
  error = math.sum_of(report.mended, pin => report.mistake(pin).powi(2))
  percent = 100.0 * (error / math.sum_of(places, place => place.distance_to(middle).powi(2))).sqrt()
  lost = F64(100 - report.marks - 15 * report.strays.size - 10 * report.swaps.size)
  expect lost - 1e-9 <= percent < lost + 1.0 + 1e-9
}
