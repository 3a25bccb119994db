// The maps that the player has drawn so far, and the habits that they have in common.
import json { Json }
import math
import ./caravan
import ./findings
import ./landmark { Kind, Landmark }
import ./measures { whole }
import ./plain { Level, Plain, PlainNumber }
import ./point { Point }
import ./report { Report }
import ./trust

const most_entries = 50

// A habit is judged from the latest maps that resembled their plains.
pub const fewest_for_habits = 3
const most_for_habits = 10

pub data Entry {
  number: PlainNumber,
  level: Level,
  marks: Int,
  found: Int,
  is_recognizable: Bool = true,
  meters_east: Int = 0,
  meters_north: Int = 0,
  degrees_clockwise: Int = 0,
  percent_size: Int = 100,
  strays: List<Landmark> = [],
}

pub Entry is Json

pub fn Entry.new(plain: Plain, report: Report) -> Entry {
  // A pair that goes with a large turn may be the fit's mistake, so it never makes a habit.
  claim if not report.swaps.is_empty() and result.is_recognizable {
    -45 <= result.degrees_clockwise <= 45
  }

  shift = measures.shift(report)
  Entry {
    number: plain.number,
    level: plain.level,
    marks: report.marks,
    found: caravan.found_count(caravan.journey(report.pins)),
    is_recognizable: trust.is_recognizable(report),
    meters_east: whole(shift.x),
    meters_north: whole(shift.y),
    degrees_clockwise: measures.degrees_clockwise(report),
    percent_size: measures.percent_size(report),
    strays: report.stray_pins().map(pin => pin.landmark),
  }
}

// The newest entry comes first.
pub data Journal { entries: List<Entry> = [] }
pub Journal is Json

pub fn Journal.add(edit self, entry: Entry) {
  @entries.insert(0, entry)
  @entries.truncate(most_entries)
}

// A sentence for each way in which the maps lean on average, or none if there are too few to tell.
pub fn Journal.habits(self) -> List<Text>? {
  claim never panics  // The entries are read from storage, so they may hold any numbers.

  recent = try @recent()
  [size_habit(recent), shift_habit(recent), turn_habit(recent)].filter_map(habit => habit)
}

// Counts the strays by kind, in the maps that the habits come from. It's none if they have none.
pub fn Journal.stray_counts(self) -> Text? {
  claim never panics

  strays = (try @recent()).flat_map(entry => entry.strays)
  counts = Kind.all.filter_map(kind => count_of_kind(strays, kind))
  if counts.is_empty() { none } else { "Strays: {counts.join(", ")}" }
}

fn count_of_kind(strays: [Landmark], kind: Kind) -> Text? {
  count = strays.count(stray => stray.kind == kind)
  if count == 0 { none } else { count.with_noun(kind.name, "{kind.name}s") }
}

// The maps that habits are judged from, or none if there are too few.
fn Journal.recent(self) -> List<Entry>? {
  var recent = @entries.filter(entry => entry.is_recognizable)
  recent.truncate(most_for_habits)
  if recent.size < fewest_for_habits { none } else { recent }
}

fn size_habit(entries: [Entry]) -> Text? {
  change = mean(entries, entry => F64(entry.percent_size) - 100.0)
  percent = whole(change.abs())
  if percent < 4 { return none }
  "You {if change < 0.0 { "shrink" } else { "enlarge" }} the country by {percent}%."
}

fn shift_habit(entries: [Entry]) -> Text? {
  east = mean(entries, entry => F64(entry.meters_east))
  drift = Point(east, mean(entries, entry => F64(entry.meters_north)))
  if drift.length() < 40.0 { none } else { "You shift the country {findings.direction(drift)}." }
}

// Turns are averaged as arrows, since 179° one way is next to 179° the other. If they disagree,
// their mean arrow is short, and where it points is chance.
fn turn_habit(entries: [Entry]) -> Text? {
  lean =
    Point(mean(entries, entry => entry.turn().cos()), mean(entries, entry => entry.turn().sin()))
  degrees = whole(lean.angle().abs().to_degrees())
  if lean.length() < 0.5 or degrees < 4 { return none }
  "You turn the country {degrees}° {if lean.y > 0.0 { "clockwise" } else { "counterclockwise" }}."
}

// In radians, clockwise.
fn Entry.turn(self) -> F64 { F64(@degrees_clockwise % 360).to_radians() }

fn mean(entries: [Entry], measure: fn(Entry) -> F64) -> F64 {
  math.sum_of(entries, measure) / F64(entries.size)
}
