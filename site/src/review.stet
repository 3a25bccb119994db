// Which part of a report is being looked at.
import ./game
import ./rules/caravan { Leg }
import ./rules/cause { Cause, Progress }
import ./rules/warp { Cell }

const warp_seconds = 2.5
const leg_seconds = 2.8

// `progress` is how far the step's picture has put the map right. Warp and Caravan have pictures of
// their own, behind which that one waits at its end.
pub table Step | label: Str | cause: Cause?  | progress: Progress {
  drawn        | "As drawn" | none           | Progress {}
  shift        | "Shift"    | Cause.shift    | Progress.after(:shift)
  turn         | "Turn"     | Cause.turn     | Progress.after(:turn)
  size         | "Size"     | Cause.size     | Progress.after(:size)
  swaps        | "Swaps"    | Cause.swaps    | Progress.after(:swaps)
  strays       | "Strays"   | Cause.strays   | Progress.after(:strays)
  mistakes     | "Mistakes" | Cause.mistakes | Progress.after(:mistakes)
  warp         | "Warp"     | none           | Progress.after(:mistakes)
  caravan      | "Caravan"  | none           | Progress.after(:mistakes)
}

pub var step = Step.drawn
pub live next_step: Step? = Step.all.get(Int(@step) + 1)

// How far the map has been put right in the picture, which glides to what the step shows.
pub var progress = Progress {}

// How much of the step's own animation has played, from 0 to 1.
pub var playhead = 0.0
var is_playing = false

pub live cells: List<Cell> = if game.phase is :reviewing(scored) {
  warp.grid(scored.mended)
} else {
  []
}

pub live legs: List<Leg> = if game.phase is :reviewing(scored) {
  caravan.journey(scored.pins)
} else {
  []
}

pub live journey_time = @playhead * F64(@legs.size)

pub fn begin() {
  @progress = Progress {}
  show(:drawn)
}

pub fn show(chosen: Step) {
  @step = chosen
  @playhead = if game.prefers_stillness { 1.0 } else { 0.0 }
  @is_playing = true
}

pub fn scrub(to: F64) {
  @playhead = to
  @is_playing = false
}

pub fn advance(seconds: F64) {
  duration = if @step == :caravan { leg_seconds * F64(@legs.size) } else { warp_seconds }
  if @is_playing { @playhead = min(@playhead + seconds / duration, 1.0) }
  glide(seconds)
}

fn glide(seconds: F64) {
  target = @step.progress
  gap = target.causes - @progress.causes

  // A jump over several steps plays them faster.
  stride = seconds * max(gap.abs(), 0.9)
  if game.prefers_stillness or gap.abs() <= stride {
    @progress = target
  } else {
    @progress.causes += stride * gap.sign()
  }
}
