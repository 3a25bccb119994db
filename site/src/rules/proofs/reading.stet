// Why the readings that are tried are enough, which the claims in reading.stet rest on.
part of reading

spec fn beats_all_without_strays(pins: [Pin], best: Reading) -> Bool {
  require pins.size <= 9, is_reading(best, pins.size)

  every rival: Reading {
    if rival.strays.is_empty() and passes(pins, rival) { not outranks(pins, rival, best) }
  }
}

spec fn has_all_small_readings(found: [Reading], count: Int) -> Bool {
  every rival: Reading {
    if is_reading(rival, count) and 1 <= rival.strays.size <= 2 and rival.swaps.size <= 1 {
      found.has(rival)
    }
  }
}

proof fn the_best_candidate_is_best(pins: [Pin], candidates: [Reading], best: Reading) {
  require pins.size <= 9, passes(pins, best), beats_all_without_strays(pins, best)
  require has_all_small_readings(candidates, pins.size)
  require every tried in candidates {
    if passes(pins, tried) { not outranks(pins, tried, best) }
  }

  claim is_best(pins, best)
}

// Each set of pairs is a reading too, and so is the map as it was drawn.
pub proof fn the_best_reading_loses_nothing(pins: [Pin], best: Reading) {
  require is_best(pins, best)

  claim swaps.no_pairs_beat(pins, earned_marks(pins, best))
  claim earned_marks(pins, best) >= deserved_marks(pins)

  swaps.no_pairs_change_nothing(pins)
  prove every rival: List<Swap> {
    if is_pairing(rival, pins.size) and swaps.may_report(pins, rival) {
      swaps.net_marks(pins, rival) <= earned_marks(pins, best)
    }
  } by {
    prove passes(pins, Reading { swaps: rival })
  }
}
