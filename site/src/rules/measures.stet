// What the player did to the country, in numbers. The report and the journal both take theirs from
// here. An alignment says how to mend the map, so what the player did is its opposite.
import math
import ./point { Point }
import ./report { Report }

// In meters east and north.
pub fn shift(report: Report) -> Point { -report.alignment.slide }

pub fn degrees_clockwise(report: Report) -> Int { whole(report.alignment.turn.to_degrees()) }

// How widely the landmarks were drawn, where 100 is as widely as they stand.
pub fn percent_size(report: Report) -> Int { whole(100.0 * report.drawn_size()) }

// How many meters out the landmarks were on average, before anything was mended.
pub fn mean_error(report: Report) -> F64 {
  total = math.sum_of(report.pins, pin => Point.at(pin.drawn).distance_to(Point.at(pin.truth)))
  total / F64(report.pins.size)
}

// How many meters out the kept landmarks still are on average, once everything has been mended.
pub fn mean_mistake(report: Report) -> F64 {
  math.sum_of(report.mended, pin => report.mistake(pin)) / F64(report.mended.size)
}

pub fn whole(number: F64) -> Int { number.round().to_int_clamped() }
