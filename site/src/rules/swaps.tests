import ./maps { blurred, cross, moved, pins_of }
import ./plain { Level, Plain, PlainNumber }

const one_pair: List<Swap> = [Swap { first: 1, second: 3 }]
const two_pairs: List<Swap> = [Swap { first: 1, second: 3 }, Swap { first: 0, second: 4 }]

expect pairings(5).size == 26 and pairings(9).size == 2620

test "no landmark is in two pairs" {
  for swaps in pairings(7) {
    for position in 0..7 { expect swaps.count(swap => swap.has(position)) <= 1 }
  }
}

test "exchanging moves the pairs' marks and nothing else" {
  expect exchanged(pins_of(cross, cross), two_pairs) == pins_of(cross, cross.reversed())
}

expect is_substantial(90, 100) and not is_substantial(91, 100)
expect is_substantial(55, 70) and not is_substantial(55, 69)

test "a swap is found on a map that is also turned, shrunk and shifted" (number: PlainNumber) {
  pins = moved(Plain(number, :guide), 40.0, scale: 0.7, east: 120.0)
  expect find_swaps(pins) == []
  expect find_swaps(exchanged(pins, one_pair)) == one_pair
}

test "two swaps are both found on a rough map" {
  pins = blurred(Plain(each(1..=10), each(Level.guide, Level.navigator)), 40.0)
  expect find_swaps(exchanged(pins, two_pairs)) == two_pairs
}

test "a map that is merely rough has no swaps" {
  expect find_swaps(blurred(Plain(each(1..=30), each(Level.scout, Level.guide)), 80.0)) == []
}

test "an exchange that helps only a little isn't reported" {
  // The middle and the east are both drawn between their places, just past each other.
  pins = pins_of(cross, [(270, 0), (230, 0), (0, 500), (-500, 0), (0, -500)])
  expect marks_after(pins, [Swap { first: 0, second: 1 }]) > shape_marks(pins)
  expect find_swaps(pins) == []
}

test "no swap is reported if the map would still be unrecognizable" {
  pins = pins_of(cross, [(500, 400), (-500, 0), (0, 500), (500, 0), (0, -500)])
  after = marks_after(pins, one_pair)
  expect is_substantial(shape_marks(pins), after) and after < 60
  expect find_swaps(pins) != one_pair
}

expect find_swaps(pins_of(cross, List.filled(5, (0, 0)))) == []
