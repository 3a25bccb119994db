// Which part of a report is being looked at.
import ./game
import ./rules/caravan { Leg }
import ./rules/report { Cause }
import ./rules/warp { Cell }

const warp_seconds = 2.5
const leg_seconds = 2.8

pub table Step | label: Str | cause: Cause? {
  drawn        | "As drawn" | none
  shift        | "Shift"    | Cause.shift
  turn         | "Turn"     | Cause.turn
  size         | "Size"     | Cause.size
  swaps        | "Swaps"    | Cause.swaps
  strays       | "Strays"   | Cause.strays
  mistakes     | "Mistakes" | Cause.mistakes
  warp         | "Warp"     | none
  caravan      | "Caravan"  | none
}

pub var step = Step.drawn
pub live next_step: Step? = Step.all.get(Int(@step) + 1)

// The picture's position among the steps, which glides toward the chosen one.
pub var progress = 0.0

// How much of the step's own animation has played, from 0 to 1.
pub var playhead = 0.0
var is_playing = false

pub live cells: List<Cell> = if game.phase is :reviewing(scored) {
  warp.grid(scored.mended)
} else {
  []
}

pub live legs: List<Leg> = if game.phase is :reviewing(scored) {
  caravan.journey(scored.pins)
} else {
  []
}

pub live journey_time = @playhead * F64(@legs.size)

pub fn begin() {
  @progress = 0.0
  show(:drawn)
}

pub fn show(chosen: Step) {
  @step = chosen
  @playhead = if game.prefers_stillness { 1.0 } else { 0.0 }
  @is_playing = true
}

pub fn scrub(to: F64) {
  @playhead = to
  @is_playing = false
}

pub fn advance(seconds: F64) {
  duration = if @step == :caravan { leg_seconds * F64(@legs.size) } else { warp_seconds }
  if @is_playing { @playhead = min(@playhead + seconds / duration, 1.0) }
  glide(seconds)
}

fn glide(seconds: F64) {
  target = F64(min(Int(@step), Int(Step.mistakes)))
  gap = target - @progress

  // A jump over several steps plays them faster.
  stride = seconds * max(gap.abs(), 0.9)
  if game.prefers_stillness or gap.abs() <= stride {
    @progress = target
  } else {
    @progress += stride * gap.sign()
  }
}
