import ./maps { blurred, cross, moved, pins_of }
import ./plain { Level, Plain, PlainNumber }
import ./point { Point }

const one_pair: List<Swap> = [Swap { first: 1, second: 3 }]
const two_pairs: List<Swap> = [Swap { first: 1, second: 3 }, Swap { first: 0, second: 4 }]

expect pairings(5).size == 26 and pairings(9).size == 2620

test "no landmark is in two pairs" {
  for swaps in pairings(7) {
    for position in 0..7 { expect swaps.count(swap => swap.has(position)) <= 1 }
  }
}

test "exchanging moves the pairs' marks and nothing else" {
  expect exchanged(pins_of(cross, cross), two_pairs) == pins_of(cross, cross.reversed())
}

expect is_substantial(90, 100) and not is_substantial(91, 100)
expect is_substantial(55, 70) and not is_substantial(55, 69)

test "a swap is found on a map that is also turned, shrunk and shifted" (number: PlainNumber) {
  pins = moved(Plain(number, :guide), 40.0, scale: 0.7, east: 120.0)
  expect find_swaps(pins) == []
  expect find_swaps(exchanged(pins, one_pair)) == one_pair
}

test "any one pair that is swapped on a turned map is the pair that is named" (
  number: PlainNumber,
  level: Level,
  a: u8,
  b: u8,
) {
  second = 1 + Int(a) % (level.landmarks - 1)
  swap = Swap { first: Int(b) % second, second }
  pins = moved(Plain(number, level), F64(number % 360), north: 100.0)
  expect find_swaps(exchanged(pins, [swap])) == [swap]
}

test "four swaps are all found among nine landmarks" {
  four = [(1, 2), (3, 6), (5, 7), (0, 8)].map(((first, second)) => Swap { first, second })
  expect find_swaps(exchanged(moved(Plain(42, :navigator), 0.0), four)) == four
}

test "two swaps are both found on a rough map" {
  pins = blurred(Plain(each(1..=10), each(Level.guide, Level.navigator)), 40.0)
  expect find_swaps(exchanged(pins, two_pairs)) == two_pairs
}

test "a map that is merely rough has no swaps" {
  expect find_swaps(blurred(Plain(each(1..=30), each(Level.scout, Level.guide)), 80.0)) == []
}

test "a moved map with one landmark misplaced has no swaps" {
  set_time_limit(120s)
  level = each(Level.all)
  for number in 1..=60 {
    var pins = moved(Plain(number, level), F64(7 * number), east: 100.0)
    misplaced = number % pins.size
    pins[misplaced].drawn = blurred(Plain(number, level), 700.0)[misplaced].drawn
    expect find_swaps(pins) == []
  }
}

test "an exchange that helps only a little isn't reported" {
  // The middle and the east are both drawn between their places, just past each other.
  pins =
    pins_of(cross, [Point(270, 0), Point(230, 0), Point(0, 500), Point(-500, 0), Point(0, -500)])
  expect marks_after(pins, [Swap { first: 0, second: 1 }]) > shape_marks(pins)
  expect find_swaps(pins) == []
}

test "a pair is reported only if it wins back more than it costs" {
  around: List<Point> = [
    Point(0, 900), Point(-900, 0), Point(0, -900), Point(900, 0), Point(800, 800),
    Point(-800, -800), Point(800, -800),
  ]
  truth = [Point(-200, 0), Point(200, 0)] + around
  pair: List<Swap> = [Swap { first: 0, second: 1 }]
  even = pins_of(truth, [Point(95, 0), Point(-95, 0)] + around)
  expect (shape_marks(even), marks_after(even, pair)) == (85, 95)
  expect find_swaps(even) == []
  ahead = pins_of(truth, [Point(105, 0), Point(-105, 0)] + around)
  expect (shape_marks(ahead), marks_after(ahead, pair)) == (84, 95)
  expect find_swaps(ahead) == pair
}

test "no swap is reported if the map would still be unrecognizable" {
  pins =
    pins_of(cross, [Point(500, 400), Point(-500, 0), Point(0, 500), Point(500, 0), Point(0, -500)])
  after = marks_after(pins, one_pair)
  expect is_substantial(shape_marks(pins), after) and after < 60
  expect find_swaps(pins) != one_pair
}

expect find_swaps(pins_of(cross, List.filled(5, Point(0, 0)))) == []
