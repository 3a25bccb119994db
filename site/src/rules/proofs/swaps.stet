// The facts about sets of pairs that the claims in swaps.stet rest on.
part of swaps

proof fn no_pairs_change_nothing(pins: [Pin]) { claim put_right(pins, []) == pins }

proof fn fewer_pairs_are_a_pairing(swaps: [Swap], count: Int, left_out: Int) {
  require is_pairing(swaps, count), 0 <= left_out < swaps.size

  claim is_pairing(swaps[..left_out] + swaps[left_out + 1..], count)
}

proof fn unpaired_is_its_own_partner(swaps: [Swap], position: Int) {
  require every swap in swaps { swap.first != position and swap.second != position }

  claim partner(swaps, position) == position

  if swaps.size > 0 {
    unpaired_is_its_own_partner(swaps[..swaps.size - 1], position)
  }
}
