// Finds the slide, turn and scaling that leave the least sum of squared distances between a map and
// the truth, and marks the map's shape by what is left. All of it is exact, in whole numbers.
import ./plain { are_well_apart }
import ./sketch { Pin }
import ./spot { Spot, squared_distance }

part proofs/fit

pub const full_marks = 100
pub type Marks = Int where 0 <= it <= full_marks

// The sums of nine pins stay within these limits, which keep the fit from overflowing.
pub type CoordinateSum = Int where -45_000 <= it <= 45_000
pub type ProductSum = Int where -10_000_000_000 <= it <= 10_000_000_000

// All that the fit needs to know of the pins. The first four are sums of coordinates. The others
// are sums of products of positions, each measured from the middle of its own map, and multiplied
// by the number of pins to keep them whole.
pub data Sums {
  drawn_x: CoordinateSum,
  drawn_y: CoordinateSum,
  true_x: CoordinateSum,
  true_y: CoordinateSum,
  drawn_spread: ProductSum,
  true_spread: ProductSum,
  dot: ProductSum,
  cross: ProductSum,
}

pub fn Sums.new(pins: [Pin]) -> Sums {
  require pins.size <= 9
  claim never panics

  proof sums_are_small(pins)
  count = Int(pins.size)
  (x, y) = (pins.sum(pin => pin.drawn.x), pins.sum(pin => pin.drawn.y))
  (true_x, true_y) = (pins.sum(pin => pin.truth.x), pins.sum(pin => pin.truth.y))
  Sums {
    drawn_x: x,
    drawn_y: y,
    true_x,
    true_y,
    drawn_spread: count * pins.sum(pin => pin.drawn.dot(pin.drawn)) - (x * x + y * y),
    true_spread: count * pins.sum(pin => pin.truth.dot(pin.truth))
      - (true_x * true_x + true_y * true_y),
    dot: count * pins.sum(pin => pin.drawn.dot(pin.truth)) - (x * true_x + y * true_y),
    cross: count * pins.sum(pin => pin.drawn.cross(pin.truth)) - (x * true_y - y * true_x),
  }
}

// A slide, turn and scaling. It takes (x, y) to (cos x - sin y + east, sin x + cos y + north), all
// divided by `unit`.
pub data Fit { cos: Int, sin: Int, east: Int, north: Int, unit: Int }

pub fn best_fit(pins: [Pin]) -> Fit {
  require pins.size <= 9
  claim never panics

  (count, sums) = (Int(pins.size), Sums(pins))

  // If everything is drawn on one spot, turning and scaling do nothing, so it's only slid.
  (cos, sin, unit) = if sums.drawn_spread > 0 {
    (sums.dot, sums.cross, sums.drawn_spread)
  } else {
    (1, 0, 1)
  }

  Fit {
    cos: count * cos,
    sin: count * sin,
    east: unit * sums.true_x - (cos * sums.drawn_x - sin * sums.drawn_y),
    north: unit * sums.true_y - (sin * sums.drawn_x + cos * sums.drawn_y),
    unit: count * unit,
  }
}

// Whether the fit leaves the pin more than this many meters from the truth.
pub fn Fit.misses_by_over(self, meters: Int, pin: Pin) -> Bool {
  claim result == (squared_miss(pin, as_move(self)) > square(meters * @unit))

  x = i128(@cos * pin.drawn.x - @sin * pin.drawn.y + @east - @unit * pin.truth.x)
  y = i128(@sin * pin.drawn.x + @cos * pin.drawn.y + @north - @unit * pin.truth.y)
  limit = i128(meters * @unit)
  x * x + y * y > limit * limit
}

// A mark is lost for each whole percent that the error left by the best fit is of the true
// landmarks' distance from their middle, taking the root mean square of each.
pub fn shape_marks(pins: [Pin]) -> Marks {
  require 1 <= pins.size <= 9
  claim result == deserved_marks(pins)
  claim never panics

  sums = Sums(pins)
  proof sums_are_consistent(pins)
  marks = sums.marks()
  proof marks_are_deserved(pins, marks)
  marks
}

fn Sums.marks(self) -> Marks {
  proved require is_consistent(self)
  claim never panics
  claim every percent in 1..=100 { leaves_under(self, percent) == (percent > 100 - result) }

  // A map with everything on one spot has no shape at all.
  if @drawn_spread <= 0 or @true_spread <= 0 { return 0 }
  whole = i128(@drawn_spread) * @true_spread
  unexplained = whole - i128(@dot) * @dot - i128(@cross) * @cross
  full_marks - Int(10_000 * unexplained / whole).isqrt()
}

// A Fit whose numbers have no limit. With a large unit, they come as near as you like to any slide,
// turn and scaling.
pub spec data Move { cos: Int, sin: Int, east: Int, north: Int, unit: Int }

pub spec fn as_move(fit: Fit) -> Move {
  Move { cos: fit.cos, sin: fit.sin, east: fit.east, north: fit.north, unit: fit.unit }
}

// The square of how far a pin lands from the truth, times the square of the move's unit.
pub spec fn squared_miss(pin: Pin, move: Move) -> Int {
  x = move.cos * pin.drawn.x - move.sin * pin.drawn.y + move.east - move.unit * pin.truth.x
  y = move.sin * pin.drawn.x + move.cos * pin.drawn.y + move.north - move.unit * pin.truth.y
  square(x) + square(y)
}

pub spec fn square(n: Int) -> Int {
  claim result >= 0

  n * n
}

pub spec fn total_miss(pins: [Pin], move: Move) -> Int { pins.sum(pin => squared_miss(pin, move)) }

// The sum of the true landmarks' squared distances from their middle, times the square of their
// number. That is what a move misses by if it takes every pin to that middle.
pub spec fn spread(pins: [Pin]) -> Int {
  (east, north) = (pins.sum(pin => pin.truth.x), pins.sum(pin => pin.truth.y))
  total_miss(pins, Move { cos: 0, sin: 0, east, north, unit: pins.size })
}

// The move leaves an error of under this percent of the landmarks' distance from their middle.
pub spec fn errs_under(pins: [Pin], move: Move, percent: Int) -> Bool {
  opaque

  move.unit > 0
    and square(100 * pins.size) * total_miss(pins, move)
      < square(percent * move.unit) * spread(pins)
}

pub spec fn can_fit_under(pins: [Pin], percent: Int) -> Bool {
  opaque

  any move: Move { errs_under(pins, move, percent) }
}

// What the marks mean, with none of the code's algebra: there is one for each whole percent that
// some slide, turn and scaling can keep the error under.
pub spec fn deserved_marks(pins: [Pin]) -> Int {
  opaque

  claim 0 <= result <= 100

  range_list(1, 101).count(percent => can_fit_under(pins, percent))
}

// No slide, turn and scaling matches the map to the truth better than the one that is found.
pub proof fn no_move_beats_the_best_fit(pins: [Pin], rival: Move) {
  require 1 <= pins.size <= 9

  spec best = as_move(best_fit(pins))
  claim best.unit > 0
  claim total_miss(pins, best) * rival.unit * rival.unit
    <= total_miss(pins, rival) * best.unit * best.unit

  spec sums = Sums(pins)
  miss_by_sums(pins, best)
  miss_by_sums(pins, rival)  // Both totals split into a part for the turn and a part for the slide.
  sums_are_consistent(pins)
  prove slide_miss(sums, pins.size, best) == 0
  best_turn_misses_least(sums, pins.size, best, rival)
  compare_totals(
    pins.size,
    total_miss(pins, best),
    total_miss(pins, rival),
    centered_miss(sums, rival.cos, rival.sin, rival.unit),
    best.unit,
    rival.unit,
  )
}

// The marks that are lost are the error that the best fit leaves, as a percent, rounded down.
pub proof fn marks_follow_the_best_fit(pins: [Pin], percent: Int) {
  require 1 <= pins.size <= 9, 1 <= percent <= 100

  spec best = as_move(best_fit(pins))
  claim errs_under(pins, best, percent) == (100 - shape_marks(pins) < percent)

  spec sums = Sums(pins)
  sums_are_consistent(pins)
  can_fit_by_sums(pins, percent)
  prove shape_marks(pins) == sums.marks()
  if leaves_under(sums, percent) {
    best_move_errs_under(sums, pins.size, percent)
    prove best == best_move(sums, pins.size)
    errs_under_by_sums(pins, best, percent)
  }
}

// If some move brings every pin to within two meters of the truth, the map has full marks. The two
// meters allow for rounding, since a turned map seldom lands on whole numbers.
pub proof fn a_moved_map_keeps_full_marks(pins: [Pin], move: Move) {
  require is_spread_out(pins), move.unit > 0
  require every pin in pins { squared_miss(pin, move) <= 4 * move.unit * move.unit }

  claim deserved_marks(pins) == 100

  total_is_at_most(pins, move, 4 * move.unit * move.unit)
  prove every percent in 1..=100 { can_fit_under(pins, percent) } by {
    small_miss_is_under(pins.size, total_miss(pins, move), spread(pins), move.unit, percent)
  }
}

// The true landmarks are over 200 meters from their middle, by root mean square.
pub spec fn is_spread_out(pins: [Pin]) -> Bool {
  pins.size > 0 and spread(pins) > 200 * 200 * pins.size * pins.size * pins.size
}

pub proof fn landmarks_apart_are_spread_out(pins: [Pin]) {
  require pins.size >= 3, are_well_apart(pins.map(pin => pin.truth))

  claim is_spread_out(pins)

  spread_multiplied_out(pins)
  spread_counts_each_pair(pins)
}
