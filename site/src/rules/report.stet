// Takes a finished map's error apart, into shift, turn, size, swaps, strays and real mistakes.
import math
import ./cause { Cause, Progress }
import ./fit { Move, deserved_marks }
import ./plain { Plain }
import ./point { Point }
import ./reading { Reading, best_reading }
import ./sketch { Pin, Sketch }
import ./swaps { Swap, exchanged }

part proofs/report

// The best fit as three moves, which take the player's map to the truth. It's turned and scaled
// about the middle of its landmarks, so that neither has any effect on the slide.
pub data Alignment { middle: Point, slide: Point, turn: F64, scale: F64 }

fn Alignment.new(pins: [Pin]) -> Alignment {
  (best, sums) = (fit.best_fit(pins), fit.Sums(pins))
  twist = Point(F64(best.cos), F64(best.sin)) / F64(best.unit)
  offset = Point(F64(best.east), F64(best.north)) / F64(best.unit)
  middle = Point(F64(sums.drawn_x), F64(sums.drawn_y)) / F64(pins.size)
  Alignment {
    middle,
    slide: middle * twist + offset - middle,
    turn: twist.angle(),
    scale: twist.length(),
  }
}

// As much of each move as has been made by then.
pub fn Alignment.up_to(self, progress: Progress) -> Alignment {
  Alignment {
    middle: @middle,
    slide: @slide * progress.through(:shift),
    turn: @turn * progress.through(:turn),
    scale: 1.0 + (@scale - 1.0) * progress.through(:size),
  }
}

pub fn Alignment.apply(self, drawn: Point) -> Point {
  @middle + @slide + (drawn - @middle).turned(@turn) * @scale
}

pub type Report {
  pub readonly pins: List<Pin>,
  // Positions in `pins`, and the pins that are left without them.
  pub readonly strays: List<Size>,
  pub readonly kept: List<Pin>,
  // Pairs of positions in `kept`.
  pub readonly swaps: List<Swap>,
  // The kept pins once each swapped pair has been put right.
  pub readonly mended: List<Pin>,
  pub readonly alignment: Alignment,
  pub readonly marks: Int,
}
  claim reading.is_best(@pins, Reading { strays: @strays, swaps: @swaps })
  claim @kept == reading.kept_pins(@pins, @strays)
  claim swaps.is_pairing(@swaps, @kept.size) and swaps.may_report(@kept, @swaps)
  claim @mended == swaps.put_right(@kept, @swaps)
  claim identical(@alignment, Alignment(@mended))
  claim @marks == deserved_marks(@mended) - 15 * @strays.size - 10 * @swaps.size
  // Nobody is worse off than if only swaps had been looked for.
  claim swaps.no_pairs_beat(@pins, @marks)
  // The marks are never less than the shape earns as it was drawn.
  claim deserved_marks(@pins) <= @marks <= 100

// This is the only way to make a Report, so nothing can score an unfinished map.
pub fn score(plain: Plain, map: Sketch) -> Report? {
  claim never panics
  claim terminates
  claim (result is not none) == every landmark, _ in plain.sites { map.spots.has(landmark) }
  claim if result is some(report) { sketch.has_each_once(report.pins, plain, map) }

  // On any plain, a map that is only shifted, turned or scaled gets 100, with no strays or swaps.
  claim every move: Move {
    if is_moved_copy(map, plain, move) {
      result is some(report)
        and report.marks == 100
        and report.strays.is_empty()
        and report.swaps.is_empty()
    }
  }

  pins = try map.pins(plain)
  proof moved_copies_deserve_100(pins, plain, map)
  best = best_reading(pins)
  proof reading.the_best_reading_loses_nothing(pins, best)
  (kept, marks) = (best.kept(pins), best.marks(pins))
  mended = exchanged(kept, best.swaps)
  Report {
    pins,
    strays: best.strays,
    kept,
    swaps: best.swaps,
    mended,
    alignment: Alignment(mended),
    marks,
  }
}

// Every landmark is on the map, and the move brings it to within two meters of the truth.
pub spec fn is_moved_copy(map: Sketch, plain: Plain, move: Move) -> Bool {
  move.unit > 0 and every landmark, truth in plain.sites {
    map.spots.get(landmark) is some(drawn)
      and fit.squared_miss(Pin { landmark, truth, drawn }, move) <= 4 * move.unit * move.unit
  }
}

// If one exchange takes a map from under 90 to a perfect shape, the player is told of one swap, and
// loses just its 10 marks.
pub proof fn a_clear_swap_is_reported(report: Report, swap: Swap) {
  require swap.second < report.pins.size, deserved_marks(report.pins) < 90
  require deserved_marks(swaps.put_right(report.pins, [swap])) == 100

  claim report.swaps.size == 1 and report.marks == 90

  // This pair alone is one of the sets that the report has to do as well as.
  prove report.marks >= swaps.net_marks(report.pins, [swap]) by {
    swaps.no_pairs_change_nothing(report.pins)
  }
}

// If all the kept landmarks but one make a perfect shape, none is called swapped, unless exchanging
// makes a nearly perfect shape of them all.
pub proof fn one_mistake_is_not_taken_for_swaps(report: Report, misplaced: Int) {
  require 0 <= misplaced < report.kept.size
  require deserved_marks(report.kept[..misplaced] + report.kept[misplaced + 1..]) == 100

  claim report.swaps.is_empty() or deserved_marks(report.mended) >= 90
}

// If all the landmarks but one make a perfect shape, and that one is astray, it costs no more than
// its 15 marks, however far out it is.
pub proof fn one_guess_does_not_spoil_the_map(report: Report, guess: Size) {
  require 5 <= report.pins.size <= 9, guess < report.pins.size
  require deserved_marks(report.pins.without(guess)) == 100
  require reading.is_astray(report.pins[guess], report.pins.without(guess))

  claim report.marks >= 85

  // This stray alone is one of the readings that the report has to do as well as.
  swaps.no_pairs_change_nothing(report.pins.without(guess))
  prove reading.kept_pins(report.pins, [guess]) == report.pins.without(guess)
  prove reading.passes(report.pins, Reading { strays: [guess] })
}

pub fn Report.stray_pins(self) -> List<Pin> { @strays.map(at => @pins[at]) }

// How many meters a mended pin or a stray is still out by, after the best fit.
pub fn Report.mistake(self, pin: Pin) -> F64 { miss(pin, @alignment) }

// The fraction of the map's squared error that a cause accounts for.
pub fn Report.share(self, cause: Cause) -> F64 {
  // A map that is right to within about ten meters has no error worth sharing out in full.
  least = 100.0 * F64(@pins.size)
  max(@error_from(cause), 0.0) / max(math.sum_of(Cause.all, other => @error_from(other)), least)
}

fn Report.error_from(self, cause: Cause) -> F64 {
  (before, after) = (Progress.before(cause), Progress.after(cause))
  match cause {
    :shift | :turn | :size => @mended_error(before) - @mended_error(after)
    :swaps => squared_error(@kept, @alignment) - @mended_error(after)
    :strays => squared_error(@stray_pins(), @alignment)
    :mistakes => @mended_error(before)
  }
}

fn Report.mended_error(self, progress: Progress) -> F64 {
  squared_error(@mended, @alignment.up_to(progress))
}

fn squared_error(pins: [Pin], alignment: Alignment) -> F64 {
  math.sum_of(pins, pin => miss(pin, alignment).powi(2))
}

fn miss(pin: Pin, alignment: Alignment) -> F64 {
  alignment.apply(Point.at(pin.drawn)).distance_to(Point.at(pin.truth))
}

// How widely the landmarks were drawn, where 1 is as widely as they stand. The fit's scale can't
// say that, since a fit also shrinks a map to lessen its mistakes.
pub fn Report.drawn_size(self) -> F64 {
  sums = fit.Sums(@kept)
  (F64(sums.drawn_spread) / F64(sums.true_spread)).sqrt()
}
