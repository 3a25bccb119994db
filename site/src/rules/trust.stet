// Whether a report can be believed. Every map has a best fit, which may say nothing of the player's
// memory.
import ./fit
import ./measures
import ./report { Report }
import ./swaps { recognizable_marks }

// A pair that's found only by turning the map farther than this may be a chance of the fit.
const most_trusted_degrees = 45

pub fn is_doubtful(report: Report) -> Bool {
  not report.swaps.is_empty() and measures.degrees_clockwise(report).abs() > most_trusted_degrees
}

// Whether the map resembles its plain. A wild guess doesn't, and nor does a map whose report is
// doubtful, however many marks it has.
pub fn is_recognizable(report: Report) -> Bool {
  fit.shape_marks(report.mended) >= recognizable_marks and not is_doubtful(report)
}
