// Finds the pairs of landmarks that the player put in each other's places.
import ./fit { Marks, shape_marks }
import ./sketch { Pin }

// What a swapped pair costs, once it has been put right.
pub const swap_cost = 10

// Below this a map hardly resembles the plain, and some exchange will improve it by luck.
pub const recognizable_marks = 60

// Two positions in a list of pins.
pub data Swap { first: Size, second: Size }

// Every set of pairs is tried, since each of two swaps can hide how much the other one matters.
pub fn find_swaps(pins: [Pin]) -> List<Swap> {
  claim each_pair_matters(pins, result)

  // Nobody is worse off for having a swap found, and a perfect shape is never accused of one.
  claim result.is_empty() or marks_after(pins, result) - swap_cost * result.size > shape_marks(pins)
  claim if fit.deserved_marks(pins) == 100 { result.is_empty() }

  var best = List<Swap>()
  var best_marks: Int = shape_marks(pins)
  for swaps in pairings(pins.size) {
    invariant each_pair_matters(pins, best)

    marks = marks_after(pins, swaps) - swap_cost * swaps.size
    if marks > best_marks and is_convincing(pins, swaps) { (best, best_marks) = (swaps, marks) }
  }

  best
}

// Each pair wins back at least 10 marks, and at least a third of those that are lost without it.
pub spec fn each_pair_matters(pins: [Pin], swaps: [Swap]) -> Bool {
  every i in 0..swaps.size {
    gain = marks_after(pins, swaps) - marks_without(pins, swaps, i)
    gain >= 10 and 3 * gain >= 100 - marks_without(pins, swaps, i)
  }
}

fn is_convincing(pins: [Pin], swaps: [Swap]) -> Bool {
  claim if result { each_pair_matters(pins, swaps) }

  after = marks_after(pins, swaps)
  for i in 0..swaps.size {
    if not is_substantial(marks_without(pins, swaps, i), after) { return false }
  }

  after >= recognizable_marks
}

fn is_substantial(before: Marks, after: Marks) -> Bool {
  after - before >= swap_cost and 3 * (after - before) >= fit.full_marks - before
}

pub fn marks_after(pins: [Pin], swaps: [Swap]) -> Marks { shape_marks(exchanged(pins, swaps)) }

// The marks with every pair exchanged but one.
pub fn marks_without(pins: [Pin], swaps: [Swap], left_out: Size) -> Marks {
  marks_after(pins, swaps[..left_out] + swaps[left_out + 1..])
}

pub fn exchanged(pins: [Pin], swaps: [Swap]) -> List<Pin> {
  var mended: List<Pin> = pins
  for swap in swaps { exchange(edit mended, swap) }
  mended
}

fn exchange(edit pins: List<Pin>, swap: Swap) {
  claim pins[swap.first] == Pin { ..old pins[swap.first], drawn: old pins[swap.second].drawn }
  claim pins[swap.second] == Pin { ..old pins[swap.second], drawn: old pins[swap.first].drawn }

  (first, second) = (pins[swap.first].drawn, pins[swap.second].drawn)
  pins[swap.first].drawn = second
  pins[swap.second].drawn = first
}

// Every way to pair off some of the first `count` positions. There are 2,620 for nine.
fn pairings(count: Size) -> List<List<Swap>> {
  var found: List<List<Swap>> = [[]]
  for second in 0..count {
    for first in 0..second {
      swap = Swap { first, second }
      with_room = found.filter(swaps => not swaps.any(other => other.overlaps(swap)))
      found.append(with_room.map(swaps => swaps + [swap]))
    }
  }

  found
}

pub fn Swap.has(self, position: Size) -> Bool { position == @first or position == @second }

fn Swap.overlaps(self, other: Swap) -> Bool { @has(other.first) or @has(other.second) }
