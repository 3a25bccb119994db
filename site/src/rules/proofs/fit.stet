// The algebra of least squares, which the claims in fit.stet rest on.
part of fit

// What a turn and scaling miss by when they come with their best slide, times the number of pins.
spec fn centered_miss(sums: Sums, cos: Int, sin: Int, unit: Int) -> Int {
  (cos * cos + sin * sin) * sums.drawn_spread
    + unit * unit * sums.true_spread
    - 2 * unit * (cos * sums.dot + sin * sums.cross)
}

// What a move adds to that by leaving the middles of the two maps apart.
spec fn slide_miss(sums: Sums, count: Int, move: Move) -> Int {
  claim result >= 0

  x = move.cos * sums.drawn_x
    - move.sin * sums.drawn_y
    + count * move.east
    - move.unit * sums.true_x
  y = move.sin * sums.drawn_x
    + move.cos * sums.drawn_y
    + count * move.north
    - move.unit * sums.true_y
  square(x) + square(y)
}

spec fn unexplained_part(sums: Sums) -> Int {
  sums.drawn_spread * sums.true_spread - sums.dot * sums.dot - sums.cross * sums.cross
}

proof fn miss_multiplied_out(pins: [Pin], move: Move) {
  spec x = pins.sum(pin => pin.drawn.x)
  spec y = pins.sum(pin => pin.drawn.y)
  claim total_miss(pins, move)
    == (move.cos * move.cos + move.sin * move.sin) * pins.sum(pin => pin.drawn.dot(pin.drawn))
      + move.unit * move.unit * pins.sum(pin => pin.truth.dot(pin.truth))
      - 2 * move.unit * move.cos * pins.sum(pin => pin.drawn.dot(pin.truth))
      - 2 * move.unit * move.sin * pins.sum(pin => pin.drawn.cross(pin.truth))
      + 2 * move.east * (move.cos * x - move.sin * y - move.unit * pins.sum(pin => pin.truth.x))
      + 2 * move.north * (move.sin * x + move.cos * y - move.unit * pins.sum(pin => pin.truth.y))
      + pins.size * (move.east * move.east + move.north * move.north)

  if pins.size > 0 { miss_multiplied_out(pins[..pins.size - 1], move) }
}

proof fn miss_by_sums(pins: [Pin], move: Move) {
  require pins.size <= 9

  claim pins.size * total_miss(pins, move)
    == centered_miss(Sums(pins), move.cos, move.sin, move.unit)
      + slide_miss(Sums(pins), pins.size, move)

  miss_multiplied_out(pins, move)
}

proof fn total_is_at_most(pins: [Pin], move: Move, most: Int) {
  require every pin in pins { squared_miss(pin, move) <= most }

  claim total_miss(pins, move) <= pins.size * most

  if pins.size > 0 { total_is_at_most(pins[..pins.size - 1], move, most) }
}

proof fn total_is_not_negative(pins: [Pin], move: Move) {
  claim total_miss(pins, move) >= 0

  if pins.size > 0 { total_is_not_negative(pins[..pins.size - 1], move) }
}

proof fn centered_miss_is_not_negative(pins: [Pin], cos: Int, sin: Int, unit: Int) {
  require 1 <= pins.size <= 9

  claim centered_miss(Sums(pins), cos, sin, unit) >= 0

  spec sums = Sums(pins)
  spec move = Move {
    cos: pins.size * cos,
    sin: pins.size * sin,
    east: unit * sums.true_x - (cos * sums.drawn_x - sin * sums.drawn_y),
    north: unit * sums.true_y - (sin * sums.drawn_x + cos * sums.drawn_y),
    unit: pins.size * unit,
  }

  miss_by_sums(pins, move)
  total_is_not_negative(pins, move)
  prove pins.size * total_miss(pins, move)
    == pins.size * pins.size * centered_miss(sums, cos, sin, unit)
}

// This holds for the sums of any pins. Its third part is the Cauchy-Schwarz inequality.
spec fn is_consistent(sums: Sums) -> Bool {
  sums.drawn_spread >= 0
    and sums.true_spread >= 0
    and unexplained_part(sums) >= 0
    and (sums.drawn_spread > 0 or (sums.dot == 0 and sums.cross == 0))
}

proof fn sums_are_consistent(pins: [Pin]) {
  require 1 <= pins.size <= 9

  claim is_consistent(Sums(pins))

  spec sums = Sums(pins)
  spec large = sums.true_spread + 1
  centered_miss_is_not_negative(pins, 1, 0, 0)
  centered_miss_is_not_negative(pins, 0, 0, 1)
  centered_miss_is_not_negative(pins, sums.dot, sums.cross, sums.drawn_spread)
  centered_miss_is_not_negative(pins, large * sums.dot, large * sums.cross, 1)
  prove if sums.drawn_spread == 0 { 2 * large * (square(sums.dot) + square(sums.cross)) < large }
}

proof fn sums_are_small(pins: [Pin]) {
  claim pins.sum(pin => pin.drawn.x).abs() <= 5000 * pins.size
  claim pins.sum(pin => pin.drawn.y).abs() <= 5000 * pins.size
  claim pins.sum(pin => pin.truth.x).abs() <= 5000 * pins.size
  claim pins.sum(pin => pin.truth.y).abs() <= 5000 * pins.size
  claim pins.sum(pin => pin.drawn.dot(pin.drawn)).abs() <= 50_000_000 * pins.size
  claim pins.sum(pin => pin.truth.dot(pin.truth)).abs() <= 50_000_000 * pins.size
  claim pins.sum(pin => pin.drawn.dot(pin.truth)).abs() <= 50_000_000 * pins.size
  claim pins.sum(pin => pin.drawn.cross(pin.truth)).abs() <= 50_000_000 * pins.size

  if pins.size > 0 { sums_are_small(pins[..pins.size - 1]) }
}

// Completing the square shows the least that any turn and scaling can miss by.
proof fn least_centered_miss(sums: Sums, cos: Int, sin: Int, unit: Int) {
  claim sums.drawn_spread * centered_miss(sums, cos, sin, unit)
    >= unit * unit * unexplained_part(sums)

  // The two squares are zero just at the best fit.
  prove sums.drawn_spread * centered_miss(sums, cos, sin, unit)
    == unit * unit * unexplained_part(sums)
      + square(cos * sums.drawn_spread - unit * sums.dot)
      + square(sin * sums.drawn_spread - unit * sums.cross)
}

proof fn small_miss_is_under(count: Int, miss: Int, whole: Int, unit: Int, percent: Int) {
  require count > 0, unit > 0, percent >= 1
  require miss <= count * (4 * unit * unit), whole > 200 * 200 * count * count * count

  claim square(100 * count) * miss < square(percent * unit) * whole

  mul_monotonic(miss, count * (4 * unit * unit), square(100 * count))
  mul_monotonic(1, square(percent), square(unit) * whole)
}

proof fn best_turn_misses_least(sums: Sums, count: Int, best: Move, rival: Move) {
  require is_consistent(sums), count > 0
  require if sums.drawn_spread > 0 {
    best.cos == count * sums.dot
      and best.sin == count * sums.cross
      and best.unit == count * sums.drawn_spread
  }

  claim centered_miss(sums, best.cos, best.sin, best.unit) * square(rival.unit)
    <= centered_miss(sums, rival.cos, rival.sin, rival.unit) * square(best.unit)

  if sums.drawn_spread > 0 {
    spec factor = square(count) * sums.drawn_spread
    least_centered_miss(sums, rival.cos, rival.sin, rival.unit)
    prove centered_miss(sums, best.cos, best.sin, best.unit) == factor * unexplained_part(sums)
    mul_monotonic(
      square(rival.unit) * unexplained_part(sums),
      sums.drawn_spread * centered_miss(sums, rival.cos, rival.sin, rival.unit),
      factor,
    )
  }
}

proof fn compare_totals(
  count: Int,
  best: Int,
  rival: Int,
  floor: Int,
  best_unit: Int,
  rival_unit: Int,
) {
  require count > 0, floor <= count * rival
  require count * best * square(rival_unit) <= floor * square(best_unit)

  claim best * rival_unit * rival_unit <= rival * best_unit * best_unit

  mul_monotonic(floor, count * rival, square(best_unit))
}

// This is `can_fit_under`, in terms of the sums.
spec fn leaves_under(sums: Sums, percent: Int) -> Bool {
  10_000 * unexplained_part(sums) < percent * percent * (sums.drawn_spread * sums.true_spread)
}

proof fn same_order_when_multiplied(a: Int, b: Int, factor: Int) {
  require factor > 0

  claim (a < b) == (a * factor < b * factor)
}

proof fn errs_under_by_sums(pins: [Pin], move: Move, percent: Int) {
  require 1 <= pins.size <= 9, move.unit > 0

  spec sums = Sums(pins)
  claim errs_under(pins, move, percent)
    == (10_000
        * (centered_miss(sums, move.cos, move.sin, move.unit) + slide_miss(sums, pins.size, move))
      < square(percent * move.unit) * sums.true_spread)

  spread_multiplied_out(pins)
  prove spread(pins) == pins.size * sums.true_spread
  spec miss = pins.size * total_miss(pins, move)
  spec limit = square(percent * move.unit) * sums.true_spread
  prove errs_under(pins, move, percent) == (10_000 * miss < limit) by {
    same_order_when_multiplied(10_000 * miss, limit, pins.size)
  }

  miss_by_sums(pins, move)
}

proof fn no_turn_errs_less(sums: Sums, move: Move, percent: Int) {
  require is_consistent(sums), 1 <= percent <= 100, move.unit > 0
  require 10_000 * centered_miss(sums, move.cos, move.sin, move.unit)
    < square(percent * move.unit) * sums.true_spread

  claim leaves_under(sums, percent)

  spec miss = centered_miss(sums, move.cos, move.sin, move.unit)
  prove sums.drawn_spread > 0

  least_centered_miss(sums, move.cos, move.sin, move.unit)
  same_order_when_multiplied(
    10_000 * miss,
    square(percent * move.unit) * sums.true_spread,
    sums.drawn_spread,
  )
}

spec fn best_move(sums: Sums, count: Int) -> Move {
  Move {
    cos: count * sums.dot,
    sin: count * sums.cross,
    east: sums.drawn_spread * sums.true_x - (sums.dot * sums.drawn_x - sums.cross * sums.drawn_y),
    north: sums.drawn_spread * sums.true_y - (sums.cross * sums.drawn_x + sums.dot * sums.drawn_y),
    unit: count * sums.drawn_spread,
  }
}

proof fn best_move_errs_under(sums: Sums, count: Int, percent: Int) {
  require is_consistent(sums), count > 0, leaves_under(sums, percent)

  spec move = best_move(sums, count)
  claim move.unit > 0
  claim slide_miss(sums, count, move) == 0
  claim 10_000 * centered_miss(sums, move.cos, move.sin, move.unit)
    < square(percent * move.unit) * sums.true_spread

  prove sums.drawn_spread > 0
  same_order_when_multiplied(
    10_000 * unexplained_part(sums),
    percent * percent * (sums.drawn_spread * sums.true_spread),
    square(count) * sums.drawn_spread,
  )
}

proof fn can_fit_by_sums(pins: [Pin], percent: Int) {
  require 1 <= pins.size <= 9, 1 <= percent <= 100

  claim can_fit_under(pins, percent) == leaves_under(Sums(pins), percent)

  spec sums = Sums(pins)
  sums_are_consistent(pins)
  if leaves_under(sums, percent) {
    best_move_errs_under(sums, pins.size, percent)
    errs_under_by_sums(pins, best_move(sums, pins.size), percent)
  } else {
    prove every move: Move { not errs_under(pins, move, percent) } by {
      errs_under_by_sums(pins, move, percent)
      no_turn_errs_less(sums, move, percent)
    }
  }
}

proof fn count_percents(pins: [Pin], lost: Int, end: Int) {
  require lost >= 0, 1 <= end <= 101
  require every percent in 1..=100 { can_fit_under(pins, percent) == (percent > lost) }

  claim range_list(1, end).count(percent => can_fit_under(pins, percent)) == max(end - 1 - lost, 0)

  if end > 1 { count_percents(pins, lost, end - 1) }
}

proof fn marks_are_deserved(pins: [Pin], marks: Marks) {
  require 1 <= pins.size <= 9
  require every percent in 1..=100 { leaves_under(Sums(pins), percent) == (percent > 100 - marks) }

  claim if Sums(pins) returns _ { deserved_marks(pins) == marks }

  if Sums(pins) returns _ {
    prove every percent in 1..=100 { can_fit_under(pins, percent) == (percent > 100 - marks) } by {
      can_fit_by_sums(pins, percent)
    }

    count_percents(pins, 100 - marks, 101)
  }
}

spec fn distances_from(spot: Spot, pins: [Pin]) -> Int {
  pins.sum(pin => squared_distance(spot, pin.truth))
}

proof fn distances_multiplied_out(spot: Spot, pins: [Pin]) {
  claim distances_from(spot, pins)
    == pins.size * spot.dot(spot)
      + pins.sum(pin => pin.truth.dot(pin.truth))
      - 2 * spot.x * pins.sum(pin => pin.truth.x)
      - 2 * spot.y * pins.sum(pin => pin.truth.y)

  if pins.size > 0 { distances_multiplied_out(spot, pins[..pins.size - 1]) }
}

// This is `Sums(pins).true_spread`, in numbers that can't overflow.
spec fn pair_spread(pins: [Pin]) -> Int {
  (x, y) = (pins.sum(pin => pin.truth.x), pins.sum(pin => pin.truth.y))
  pins.size * pins.sum(pin => pin.truth.dot(pin.truth)) - (x * x + y * y)
}

proof fn spread_multiplied_out(pins: [Pin]) {
  claim spread(pins) == pins.size * pair_spread(pins)

  spec east = pins.sum(pin => pin.truth.x)
  spec north = pins.sum(pin => pin.truth.y)
  miss_multiplied_out(pins, Move { cos: 0, sin: 0, east, north, unit: pins.size })
}

// `pair_spread` is the sum of the squared distances between each two landmarks.
proof fn spread_counts_each_pair(pins: [Pin]) {
  require are_well_apart(pins.map(pin => pin.truth))

  claim 2 * pair_spread(pins) >= 360 * 360 * pins.size * (pins.size - 1)

  if pins.size > 0 {
    spec earlier = pins[..pins.size - 1]
    spec last = pins[pins.size - 1].truth
    spread_counts_each_pair(earlier)
    distances_multiplied_out(last, earlier)
    prove every pin in earlier { squared_distance(last, pin.truth) >= 360 * 360 }
    prove distances_from(last, earlier) >= 360 * 360 * earlier.size

    // The last landmark adds its squared distance from each of the others.
    prove pair_spread(pins) == pair_spread(earlier) + distances_from(last, earlier)
  }
}
