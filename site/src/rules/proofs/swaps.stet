// The facts about sets of pairs that the claims in swaps.stet rest on.
part of swaps

pub proof fn no_pairs_change_nothing(pins: [Pin]) { claim put_right(pins, []) == pins }

proof fn fewer_pairs_are_a_pairing(swaps: [Swap], count: Int, left_out: Int) {
  require is_pairing(swaps, count), 0 <= left_out < swaps.size

  claim is_pairing(swaps[..left_out] + swaps[left_out + 1..], count)
}

proof fn unpaired_is_its_own_partner(swaps: [Swap], position: Int) {
  require every swap in swaps { swap.first != position and swap.second != position }

  claim partner(swaps, position) == position

  if swaps.size > 0 {
    unpaired_is_its_own_partner(swaps[..swaps.size - 1], position)
  }
}

spec fn all_but(swaps: [Swap], at: Int) -> [Swap] {
  require 0 <= at < swaps.size

  swaps[..at] + swaps[at + 1..]
}

spec fn are_reordered(a: [Swap], b: [Swap]) -> Bool {
  a.size == b.size and every swap: Swap { a.has(swap) == b.has(swap) }
}

spec fn has_in_some_order(found: [List<Swap>], rival: [Swap]) -> Bool {
  any swaps in found { are_reordered(swaps, rival) }
}

// `pairings` takes all of these pairs before it comes to (first, second).
spec fn are_before(swaps: [Swap], first: Int, second: Int) -> Bool {
  every swap in swaps {
    swap.second < second or (swap.second == second and swap.first < first)
  }
}

spec fn has_all_before(found: [List<Swap>], count: Int, first: Int, second: Int) -> Bool {
  every rival: List<Swap> {
    if is_pairing(rival, count) and are_before(rival, first, second) {
      has_in_some_order(found, rival)
    }
  }
}

proof fn leaves_out_just_one(swaps: [Swap], count: Int, at: Int) {
  require is_pairing(swaps, count), 0 <= at < swaps.size

  claim every swap: Swap {
    all_but(swaps, at).has(swap) == (swaps.has(swap) and swap != swaps[at])
  }

  claim every other in all_but(swaps, at) { not other.overlaps(swaps[at]) }
}

// `found` has all of `earlier`, and also each of those with the pair added, if it has room for it.
spec fn adds_pair(earlier: [List<Swap>], found: [List<Swap>], swap: Swap) -> Bool {
  every swaps in earlier {
    found.has(swaps)
      and (swaps.any(other => other.overlaps(swap))
        or any longer in found { longer == swaps + [swap] })
  }
}

proof fn one_more_pair(earlier: [List<Swap>], found: [List<Swap>], count: Int, swap: Swap) {
  require has_all_before(earlier, count, swap.first, swap.second), adds_pair(earlier, found, swap)

  claim has_all_before(found, count, swap.first + 1, swap.second)

  prove every rival: List<Swap> {
    if is_pairing(rival, count) and are_before(rival, swap.first + 1, swap.second) {
      has_in_some_order(found, rival)
    }
  } by {
    if rival.find(swap) is some(at) {
      spec rest = all_but(rival, at)
      leaves_out_just_one(rival, count, at)

      // A set that has the new pair is an earlier set with that pair added.
      prove has_in_some_order(earlier, rest)
      prove every swaps in earlier {
        if are_reordered(swaps, rest) { has_in_some_order(found, rival) }
      } by {
        prove not swaps.any(other => other.overlaps(swap))
      }
    }
  }
}

proof fn pairs_are_partners(swaps: [Swap], count: Int, swap: Swap) {
  require is_pairing(swaps, count), swaps.has(swap)

  claim partner(swaps, swap.first) == swap.second and partner(swaps, swap.second) == swap.first

  if swaps.last() != swap { pairs_are_partners(swaps[..swaps.size - 1], count, swap) }
}

proof fn order_keeps_partners(a: [Swap], b: [Swap], count: Int, position: Int) {
  require is_pairing(a, count), is_pairing(b, count), are_reordered(a, b)

  claim partner(a, position) == partner(b, position)

  if a.first_where(swap => swap.first == position or swap.second == position) is some(swap) {
    pairs_are_partners(a, count, swap)
    pairs_are_partners(b, count, swap)
  } else {
    unpaired_is_its_own_partner(b, position)
  }
}

proof fn order_keeps_the_map(pins: [Pin], a: [Swap], b: [Swap]) {
  require is_pairing(a, pins.size), is_pairing(b, pins.size), are_reordered(a, b)

  claim put_right(pins, a) == put_right(pins, b)

  prove every i in 0..pins.size { partner(a, i) == partner(b, i) } by {
    order_keeps_partners(a, b, pins.size, i)
  }
}

proof fn order_keeps_the_verdict(pins: [Pin], swaps: [Swap], rival: [Swap]) {
  require is_pairing(swaps, pins.size), is_pairing(rival, pins.size), are_reordered(swaps, rival)
  require may_report(pins, rival)

  claim may_report(pins, swaps) and net_marks(pins, swaps) == net_marks(pins, rival)

  // Both give the same mended map, and still do when the same pair is left out of each.
  order_keeps_the_map(pins, swaps, rival)
  prove every i in 0..swaps.size { pair_matters(pins, swaps, all_but(swaps, i)) } by {
    prove rival.has(swaps[i])
    if rival.find(swaps[i]) is some(j) {
      fewer_pairs_are_a_pairing(rival, pins.size, j)
      order_keeps_the_map(pins, all_but(swaps, i), all_but(rival, j))
    }
  }
}

proof fn the_best_candidate_is_best(pins: [Pin], candidates: [List<Swap>], marks: Int) {
  require has_all_before(candidates, pins.size, 0, pins.size)
  require every swaps in candidates { is_pairing(swaps, pins.size) }
  require every swaps in candidates {
    if may_report(pins, swaps) { net_marks(pins, swaps) <= marks }
  }

  claim no_pairs_beat(pins, marks)

  prove every rival: List<Swap> {
    if is_pairing(rival, pins.size) and may_report(pins, rival) { net_marks(pins, rival) <= marks }
  } by {
    prove every swaps in candidates {
      if are_reordered(swaps, rival) { net_marks(pins, rival) <= marks }
    } by {
      order_keeps_the_verdict(pins, swaps, rival)
    }
  }
}
