// Which part of a report is being looked at.
import ./rules/report { Cause }

pub table Step | label: Str | cause: Cause? {
  drawn        | "As drawn" | none
  shift        | "Shift"    | Cause.shift
  turn         | "Turn"     | Cause.turn
  size         | "Size"     | Cause.size
  swaps        | "Swaps"    | Cause.swaps
  mistakes     | "Mistakes" | Cause.mistakes
}

pub var step = Step.drawn
pub live next_step: Step? = Step.all.get(Int(@step) + 1)

pub fn begin() { show(:drawn) }

pub fn show(chosen: Step) { @step = chosen }
