// The course of a round: which plain it's on, and how far the player has got.
import router
import storage
import ./drafting
import ./review
import ./rules/journal { Entry, Journal }
import ./rules/plain { Level, Plain, PlainNumber }
import ./rules/report { Report }

const crossing_seconds = 1.8

pub type Phase = welcome | studying | mapping | reviewing(Report)

pub var phase = Phase.welcome
pub var level = Level.from_name(router.query("level") else "") else Level.scout
pub var country = Plain(1, :scout)

// The plain that a friend's link names, until it has been played.
pub var invitation = linked_plain()

// How long the page has been watched in this phase.
pub var seconds = 0.0

live study_seconds = F64(@country.level.seconds)
pub live seconds_left = (@study_seconds - @seconds).ceil().to_int_clamped(0, 99)

pub live storm_advance = if @seconds < @study_seconds {
  @seconds / @study_seconds
} else {
  1.0 + (@seconds - @study_seconds) / crossing_seconds
}

live saved = storage.slot("journal", Journal {})
pub live history: Journal = @saved.value

pub var prefers_stillness = Window.matches_media("(prefers-reduced-motion: reduce)")

pub fn choose_level(chosen: Level) { @level = chosen }

fn linked_plain() -> PlainNumber? {
  text = try router.query("plain")
  PlainNumber.of(try text.to_int())
}

pub fn start() {
  number: PlainNumber = @invitation else (1 + Random.below(plain.plain_count))
  @invitation = none
  @country = Plain(number, @level)
  drafting.clear()
  enter(:studying)
}

pub fn finish() {
  scored = report.score(@country, drafting.work.desk.sketch) else return
  entry = Entry(@country, scored)
  @saved.change(it => it.add(entry))
  review.begin()
  enter(:reviewing(scored))
}

pub fn go_home() { enter(:welcome) }

fn enter(next: Phase) {
  @phase = next
  @seconds = 0.0
  Window.scroll("panel", 0, 0)
}

task keep_time {
  var last_frame = await Window.next_frame()
  loop {
    now = await Window.next_frame()

    // A hidden tab gets no frames, so the storm waits for someone who has been called away.
    advance(min(now - last_frame, 250.0) / 1000.0)
    last_frame = now
  }
}

fn advance(elapsed: F64) {
  @seconds += elapsed
  if @phase is :studying and @storm_advance >= 2.0 { enter(:mapping) }
  if @phase is :reviewing(_) { review.advance(elapsed) }
}
