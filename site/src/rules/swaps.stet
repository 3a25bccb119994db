// Finds the pairs of landmarks that the player put in each other's places.
import ./fit { Marks, deserved_marks, shape_marks }
import ./sketch { Pin }

part proofs/swaps

// What a swapped pair costs, once it has been put right.
pub const swap_cost = 10

// Below this a map hardly resembles the plain, and some exchange will improve it by luck.
pub const recognizable_marks = 60

// One misplaced landmark can spoil a fit so much that exchanging others improves it. So if leaving
// one out beats the exchanges by more than these marks, the fault is that one's, and nothing is
// swapped.
const leave_one_out_margin = 10

// Two positions in a list of pins.
pub data Swap { first: Size, second: Size } where first < second

// Every set of pairs is tried, since each of two swaps can hide how much the other one matters.
pub fn find_swaps(pins: [Pin]) -> List<Swap> {
  require 2 <= pins.size <= 9
  claim is_pairing(result, pins.size)
  claim may_report(pins, result)
  claim no_pairs_beat(pins, net_marks(pins, result))

  // Nobody is worse off for having a swap found, and a perfect shape is never accused of one.
  claim result.is_empty() or net_marks(pins, result) > deserved_marks(pins)
  claim net_marks(pins, result) >= deserved_marks(pins)
  claim if deserved_marks(pins) == 100 { result.is_empty() }

  proof no_pairs_change_nothing(pins)
  var best = List<Swap>()
  var best_marks: Int = shape_marks(pins)
  candidates = pairings(pins.size)
  for at, swaps in candidates {
    invariant every tried in candidates[..at] {
      if may_report(pins, tried) { net_marks(pins, tried) <= best_marks }
    }

    invariant best_marks == net_marks(pins, best)
    invariant best.is_empty() or best_marks > deserved_marks(pins)

    marks = marks_after(pins, swaps) - swap_cost * swaps.size
    if marks > best_marks and is_convincing(pins, swaps) { (best, best_marks) = (swaps, marks) }
  }

  proof the_best_candidate_is_best(pins, candidates, best_marks)
  best
}

// The pairs are among the first `count` positions, and no position is in two of them.
pub spec fn is_pairing(swaps: [Swap], count: Int) -> Bool {
  every i, swap in swaps {
    swap.second < count and every j in 0..i {
      swap.first != swaps[j].first
        and swap.first != swaps[j].second
        and swap.second != swaps[j].first
        and swap.second != swaps[j].second
    }
  }
}

// The other position of the pair that this one is in, or itself if it's in none.
pub spec fn partner(swaps: [Swap], position: Int) -> Int {
  last = swaps.last() else return position
  if position == last.first { return last.second }
  if position == last.second { return last.first }
  partner(swaps[..swaps.size - 1], position)
}

// Each pin is drawn where its partner was, and is otherwise the same.
pub spec fn put_right(pins: [Pin], swaps: [Swap]) -> [Pin] {
  range_list(0, pins.size)
    .map(i => Pin { ..pins[i], drawn: (pins.get(partner(swaps, i)) else pins[i]).drawn })
}

// The marks of the mended map, less 10 for each pair.
pub spec fn net_marks(pins: [Pin], swaps: [Swap]) -> Int {
  deserved_marks(put_right(pins, swaps)) - 10 * swaps.size
}

// No set of pairs that may be reported, in any order, leaves the player more than these marks.
pub spec fn no_pairs_beat(pins: [Pin], marks: Int) -> Bool {
  every rival: List<Swap> {
    if is_pairing(rival, pins.size) and may_report(pins, rival) { net_marks(pins, rival) <= marks }
  }
}

// Every pair matters, and if there are any, the mended map is good enough.
pub spec fn may_report(pins: [Pin], swaps: [Swap]) -> Bool {
  (swaps.is_empty() or is_good_enough(pins, deserved_marks(put_right(pins, swaps))))
    and every i in 0..swaps.size { pair_matters(pins, swaps, swaps[..i] + swaps[i + 1..]) }
}

// The mended map reaches 60, and leaving any one landmark off the map as it was drawn wouldn't beat
// it by more than 10.
pub spec fn is_good_enough(pins: [Pin], mended_marks: Int) -> Bool {
  mended_marks >= 60 and every i in 0..pins.size {
    deserved_marks(pins[..i] + pins[i + 1..]) <= mended_marks + 10
  }
}

// The pair that `others` lacks wins back at least 10 marks, and at least a third of those that are
// lost without it.
pub spec fn pair_matters(pins: [Pin], swaps: [Swap], others: [Swap]) -> Bool {
  without = deserved_marks(put_right(pins, others))
  gain = deserved_marks(put_right(pins, swaps)) - without
  gain >= 10 and 3 * gain >= 100 - without
}

pub fn is_convincing(pins: [Pin], swaps: [Swap]) -> Bool {
  require 2 <= pins.size <= 9
  proved require is_pairing(swaps, pins.size)
  claim if not swaps.is_empty() { result == may_report(pins, swaps) }

  after = marks_after(pins, swaps)
  for i in 0..swaps.size {
    if not is_substantial(marks_without(pins, swaps, i), after) { return false }
  }

  mends_enough(pins, after)
}

fn mends_enough(pins: [Pin], after: Marks) -> Bool {
  require 2 <= pins.size <= 9
  claim result == is_good_enough(pins, after)

  for i in 0..pins.size {
    if shape_marks(pins[..i] + pins[i + 1..]) > after + leave_one_out_margin { return false }
  }

  after >= recognizable_marks
}

fn is_substantial(before: Marks, after: Marks) -> Bool {
  after - before >= swap_cost and 3 * (after - before) >= fit.full_marks - before
}

pub fn marks_after(pins: [Pin], swaps: [Swap]) -> Marks {
  require 1 <= pins.size <= 9
  proved require is_pairing(swaps, pins.size)
  claim result == deserved_marks(put_right(pins, swaps))

  shape_marks(exchanged(pins, swaps))
}

// The marks with every pair exchanged but one.
fn marks_without(pins: [Pin], swaps: [Swap], left_out: Size) -> Marks {
  require 1 <= pins.size <= 9
  require left_out < swaps.size
  proved require is_pairing(swaps, pins.size)
  claim result == deserved_marks(put_right(pins, swaps[..left_out] + swaps[left_out + 1..]))

  marks_after(pins, swaps[..left_out] + swaps[left_out + 1..])
}

pub fn exchanged(pins: [Pin], swaps: [Swap]) -> List<Pin> {
  proved require is_pairing(swaps, pins.size)
  claim result == put_right(pins, swaps)

  var mended: List<Pin> = pins
  for at, swap in swaps {
    invariant every i in 0..pins.size {
      mended[i] == Pin { ..pins[i], drawn: (pins.get(partner(swaps[..at], i)) else pins[i]).drawn }
    }

    // No earlier pair has moved either of these two.
    proof {
      unpaired_is_its_own_partner(swaps[..at], swap.first)
      unpaired_is_its_own_partner(swaps[..at], swap.second)
    }

    exchange(edit mended, swap)
  }

  mended
}

fn exchange(edit pins: List<Pin>, swap: Swap) {
  claim pins[swap.first] == Pin { ..old pins[swap.first], drawn: old pins[swap.second].drawn }
  claim pins[swap.second] == Pin { ..old pins[swap.second], drawn: old pins[swap.first].drawn }
  claim pins.size == old pins.size
  claim every i in 0..pins.size { swap.has(i) or pins[i] == (old pins)[i] }

  (first, second) = (pins[swap.first].drawn, pins[swap.second].drawn)
  pins[swap.first].drawn = second
  pins[swap.second].drawn = first
}

// Every way to pair off some of the first `count` positions. There are 2,620 for nine.
fn pairings(count: Size) -> List<List<Swap>> {
  claim every swaps in result { is_pairing(swaps, count) }
  claim has_all_before(result, count, 0, count)

  var found: List<List<Swap>> = [[]]
  for second in 0..count {
    for first in 0..second {
      // Every set that uses only the pairs so far has been found, in some order.
      invariant has_all_before(found, count, first, second)
      invariant every swaps in found { is_pairing(swaps, count) }

      swap = Swap { first, second }
      spec earlier = found
      with_room = found.filter(swaps => not swaps.any(other => other.overlaps(swap)))
      found.append(with_room.map(swaps => swaps + [swap]))
      proof one_more_pair(earlier, found, count, swap)
    }
  }

  found
}

pub fn Swap.has(self, position: Size) -> Bool { position == @first or position == @second }

fn Swap.overlaps(self, other: Swap) -> Bool { @has(other.first) or @has(other.second) }
