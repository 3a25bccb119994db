// Which part of a report is being looked at.
import ./game
import ./rules/report { Cause }

pub table Step | label: Str | cause: Cause? {
  drawn        | "As drawn" | none
  shift        | "Shift"    | Cause.shift
  turn         | "Turn"     | Cause.turn
  size         | "Size"     | Cause.size
  swaps        | "Swaps"    | Cause.swaps
  mistakes     | "Mistakes" | Cause.mistakes
}

pub var step = Step.drawn
pub live next_step: Step? = Step.all.get(Int(@step) + 1)

// The picture's position among the steps, which glides toward the chosen one.
pub var progress = 0.0

pub fn begin() {
  @progress = 0.0
  show(:drawn)
}

pub fn show(chosen: Step) { @step = chosen }

pub fn advance(seconds: F64) {
  gap = F64(Int(@step)) - @progress

  // A jump over several steps plays them faster.
  stride = seconds * max(gap.abs(), 0.9)
  if game.prefers_stillness or gap.abs() <= stride {
    @progress = F64(Int(@step))
  } else {
    @progress += stride * gap.sign()
  }
}
