// What the claims in report.stet need to know of a plain's pins.
part of report

proof fn pins_are_spread_out(pins: [Pin], plain: Plain, map: Sketch) {
  require sketch.has_each_once(pins, plain, map)

  claim fit.is_spread_out(pins)

  fit.landmarks_apart_are_spread_out(pins)
}

proof fn moved_copies_deserve_100(pins: [Pin], plain: Plain, map: Sketch) {
  require sketch.has_each_once(pins, plain, map)

  claim every move: Move {
    if is_moved_copy(map, plain, move) { deserved_marks(pins) == 100 }
  } by {
    pins_are_spread_out(pins, plain, map)

    fit.a_moved_map_keeps_full_marks(pins, move)
  }
}
