// Finds the landmarks that the player forgot, so that the rest can be judged without them.
import ./fit { deserved_marks, shape_marks }
import ./plain { Level }
import ./sketch { Pin }
import ./swaps { Swap, exchanged, is_pairing, put_right, swap_cost }

part proofs/reading

// What a stray costs, once it has been set aside.
pub const stray_cost = 15

// A landmark that is this near its place was remembered badly, and not forgotten.
const stray_meters = 300

// Fewer landmarks are easier to fit by luck, so the kept ones have to do better than a whole map.
const least_shape = 70

// One way to explain a map. The strays are positions among all the pins, in order, and the pairs
// are positions among those that are kept.
pub data Reading { strays: List<Size> = [], swaps: List<Swap> = [] }

// Every reading is tried, since a stray can hide a swap or another stray, or be taken for one.
pub fn best_reading(pins: [Pin]) -> Reading {
  require 5 <= pins.size <= 9
  claim is_best(pins, result)

  var best = Reading { swaps: swaps.find_swaps(pins) }
  candidates = readings_with_strays(pins.size)
  for at, reading in candidates {
    invariant passes(pins, best)
    invariant beats_all_without_strays(pins, best)
    invariant every tried in candidates[..at] {
      if passes(pins, tried) { not outranks(pins, tried, best) }
    }

    if reading.rank(pins) > best.rank(pins) and reading.is_convincing(pins) { best = reading }
  }

  proof the_best_candidate_is_best(pins, candidates, best)
  best
}

// The reading passes, and none that passes outranks it.
pub spec fn is_best(pins: [Pin], reading: Reading) -> Bool {
  pins.size <= 9 and passes(pins, reading) and every rival: Reading {
    if passes(pins, rival) { not outranks(pins, rival, reading) }
  }
}

pub spec fn is_reading(reading: Reading, count: Int) -> Bool {
  are_positions(reading.strays, count) and is_pairing(reading.swaps, count - reading.strays.size)
}

// They're in order, and none is there twice.
pub spec fn are_positions(strays: [Size], count: Int) -> Bool {
  every i, stray in strays {
    stray < count and every j in 0..i { strays[j] < stray }
  }
}

// The pins that are left when the strays are taken out, starting from the last.
pub spec fn kept_pins(pins: [Pin], strays: [Size]) -> [Pin] {
  require are_positions(strays, pins.size)
  claim result.size == pins.size - strays.size
  claim if strays.first() is some(lowest) { lowest <= result.size }

  first = strays.first() else return pins
  kept_pins(pins, strays[1..]).without(first)
}

// The kept pins are just those that aren't strays.
pub proof fn only_strays_are_left_out(pins: [Pin], strays: [Size]) {
  require are_positions(strays, pins.size), strays.size <= 2

  claim every pin: Pin {
    kept_pins(pins, strays).has(pin)
      == any at in 0..pins.size { pins[at] == pin and not strays.has(at) }
  }
}

// The marks of the kept landmarks' shape, less 10 for each pair and 15 for each stray.
pub spec fn earned_marks(pins: [Pin], reading: Reading) -> Int {
  require is_reading(reading, pins.size)

  swaps.net_marks(kept_pins(pins, reading.strays), reading.swaps) - 15 * reading.strays.size
}

// More marks win, then fewer strays, and then no pairs over some.
pub spec fn outranks(pins: [Pin], a: Reading, b: Reading) -> Bool {
  require is_reading(a, pins.size), is_reading(b, pins.size)

  if earned_marks(pins, a) != earned_marks(pins, b) {
    earned_marks(pins, a) > earned_marks(pins, b)
  } else if a.strays.size != b.strays.size {
    a.strays.size < b.strays.size
  } else {
    a.swaps.is_empty() and not b.swaps.is_empty()
  }
}

// The pairs are held to the rules for swaps, as if the strays were on neither the plain nor the
// map.
pub spec fn passes(pins: [Pin], reading: Reading) -> Bool {
  require pins.size <= 9

  is_reading(reading, pins.size)
    and swaps.may_report(kept_pins(pins, reading.strays), reading.swaps)
    and (reading.strays.is_empty() or may_set_aside(pins, reading))
}

pub spec fn may_set_aside(pins: [Pin], reading: Reading) -> Bool {
  require pins.size <= 9, is_reading(reading, pins.size)

  mended = put_right(kept_pins(pins, reading.strays), reading.swaps)
  leaves_enough(reading, pins.size)
    and deserved_marks(mended) >= 70
    and every at in reading.strays { is_astray(pins[at], mended) }
}

// There's at most one stray among Scout's five landmarks, and two among more. Over half of the
// landmarks are neither strays nor swapped.
pub spec fn leaves_enough(reading: Reading, count: Int) -> Bool {
  reading.strays.size <= (if count == 5 { 1 } else { 2 })
    and 2 * (count - reading.strays.size - 2 * reading.swaps.size) > count
}

// The others' best fit leaves the pin over 300 meters out, and they do over 15 marks better without
// it.
pub spec fn is_astray(pin: Pin, others: [Pin]) -> Bool {
  require others.size <= 9

  best = fit.as_move(fit.best_fit(others))
  fit.squared_miss(pin, best) > fit.square(300 * best.unit)
    and deserved_marks(others) - deserved_marks(others + [pin]) > 15
}

pub fn Reading.kept(self, pins: [Pin]) -> List<Pin> {
  proved require are_positions(@strays, pins.size)
  claim result == kept_pins(pins, @strays)

  var kept: List<Pin> = pins
  for at in reverse @strays { _ = kept.remove(at) }

  kept
}

pub fn Reading.marks(self, pins: [Pin]) -> Int {
  proved require is_reading(self, pins.size)
  claim result == earned_marks(pins, self)

  swaps.marks_after(@kept(pins), @swaps) - swap_cost * @swaps.size - stray_cost * @strays.size
}

fn Reading.rank(self, pins: [Pin]) -> (Int, Int, Bool) {
  proved require is_reading(self, pins.size)

  (@marks(pins), -Int(@strays.size), @swaps.is_empty())
}

fn Reading.is_convincing(self, pins: [Pin]) -> Bool {
  require 5 <= pins.size <= 9
  proved require is_reading(self, pins.size)
  claim if not @strays.is_empty() { result == passes(pins, self) }

  most_strays = if pins.size == Level.scout.landmarks { 1 } else { 2 }
  untouched = Int(pins.size) - @strays.size - 2 * @swaps.size
  if @strays.size > most_strays or 2 * untouched <= pins.size { return false }

  kept = @kept(pins)
  mended = exchanged(kept, @swaps)
  for at in @strays {
    if not is_forgotten(pins[at], mended) { return false }
  }

  shape_marks(mended) >= least_shape and (@swaps.is_empty() or swaps.is_convincing(kept, @swaps))
}

fn is_forgotten(pin: Pin, others: [Pin]) -> Bool {
  require 1 <= others.size <= 8
  claim result == is_astray(pin, others)

  fit.best_fit(others).misses_by_over(stray_meters, pin)
    and shape_marks(others) - shape_marks(others + [pin]) > stray_cost
}

// Every reading with one stray or two, and at most one pair. A stray and two pairs would be over
// half of any plain.
fn readings_with_strays(count: Size) -> List<Reading> {
  claim every reading in result { is_reading(reading, count) and not reading.strays.is_empty() }
  claim has_all_small_readings(result, count)

  stray_sets(count).flat_map(strays => readings_with(strays, count))
}

fn stray_sets(count: Size) -> List<List<Size>> {
  claim every strays in result { are_positions(strays, count) and 1 <= strays.size <= 2 }
  claim every strays: List<Size> {
    if are_positions(strays, count) and 1 <= strays.size <= 2 { result.has(strays) }
  }

  ones: List<List<Size>> = List.filled_by(count, at => [at])
  couples = pairs(count)
  twos: List<List<Size>> = couples.map(pair => [pair.first, pair.second])
  prove every strays: List<Size> {
    if are_positions(strays, count) and strays.size == 1 { ones.has(strays) }
  }

  prove every strays: List<Size> {
    if are_positions(strays, count) and strays.size == 2 { twos.has(strays) }
  } by {
    prove couples.has(Swap { first: strays[0], second: strays[1] })
  }

  ones + twos
}

fn readings_with(strays: [Size], count: Size) -> List<Reading> {
  require strays.size <= count
  claim every reading in result {
    reading.strays == strays and is_pairing(reading.swaps, count - strays.size)
  }

  claim every reading: Reading {
    if reading.strays == strays and is_reading(reading, count) and reading.swaps.size <= 1 {
      result.has(reading)
    }
  }

  [Reading { strays }] + pairs(count - strays.size).map(pair => Reading { strays, swaps: [pair] })
}

fn pairs(count: Size) -> List<Swap> {
  claim every pair: Swap { result.has(pair) == (pair.second < count) }

  var found = List<Swap>()
  for second in 0..count {
    for first in 0..second {
      invariant every pair: Swap {
        found.has(pair) == (pair.second < second or (pair.second == second and pair.first < first))
      }

      found.push(Swap { first, second })
    }
  }

  found
}
