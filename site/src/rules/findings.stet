// Puts a report into words, step by step. Its numbers come from measures.stet, and trust.stet says
// whether to believe them.
import ./caravan { Leg }
import ./cause { Cause }
import ./fit
import ./landmark { Landmark }
import ./measures { whole }
import ./point { Point }
import ./reading { stray_cost }
import ./report { Report }
import ./swaps { swap_cost }
import ./trust { is_doubtful }
import ./warp { Cell }

// This is a few pixels, so less than it is a slip of the hand and not of the memory.
const negligible_meters = 10.0

pub const marks_caption = "out of 100 marks for shape"

pub fn heading(report: Report) -> Str {
  if is_doubtful(report) { "An uncertain match" } else { verdict(report.marks) }
}

table verdict(marks: Int) -> Str {
  100     => "A perfect shape"
  88..=99 => "A master's map"
  75..=87 => "A map to trust"
  60..=74 => "A rough likeness"
  35..=59 => "Half remembered"
  else    => "A mirage"
}

pub fn drawn_figure(report: Report) -> Text { "{meters(measures.mean_error(report))} out" }

pub fn explain_drawn(report: Report) -> Text {
  "The blue rings are the truth, and you were {drawn_figure(report)} on average. "
    + "The bars show which causes mattered most."
}

// A few words that say how large the error from this cause was.
pub fn figure(report: Report, cause: Cause) -> Text {
  match cause {
    :shift => shift(report) else "None"
    :turn => turn(report) else "None"
    :size => size(report) else "True"
    :swaps if report.swaps.is_empty() => "None"
    :swaps => report.swaps.size.with_noun("pair", "pairs")
    :strays if report.strays.is_empty() => "None"
    :strays => report.strays.size.with_noun("stray", "strays")
    :mistakes if is_flawless(report) => "None"
    :mistakes => "{meters(measures.mean_mistake(report))} out"
  }
}

pub fn explanation(report: Report, cause: Cause) -> Text {
  match cause {
    :shift => explain_shift(report)
    :turn => explain_turn(report)
    :size => explain_size(report)
    :swaps => explain_swaps(report)
    :strays => explain_strays(report)
    :mistakes => explain_mistakes(report)
  }
}

// This goes under each cause's explanation.
pub fn warning(report: Report) -> Str? {
  if trust.is_recognizable(report) { return none }
  "This map is so unlike the plain that its best match may be mere chance."
}

fn shift(report: Report) -> Text? {
  drift = measures.shift(report)
  if drift.length() < negligible_meters { none } else { direction(drift) }
}

fn turn(report: Report) -> Text? {
  degrees = measures.degrees_clockwise(report)
  if degrees == 0 { return none }
  if degrees > 0 { "{degrees}° clockwise" } else { "{-degrees}° counterclockwise" }
}

fn size(report: Report) -> Text? {
  percent = measures.percent_size(report) - 100
  if percent == 0 { return none }
  if percent > 0 { "{percent}% too large" } else { "{-percent}% too small" }
}

fn explain_shift(report: Report) -> Text {
  amount =
    shift(report) else return "Your map is centered where the country is, so it needs no slide."
  "You drew the whole country {amount} of where it lies. Sliding it back costs no marks."
}

fn explain_turn(report: Report) -> Text {
  amount = turn(report) else return "You kept your bearings, so your map needs no turn."
  "Your memory turned the country {amount}. Turning it back costs no marks."
}

fn explain_size(report: Report) -> Text {
  drawn = "You drew the country {size(report) else "at its true size"}."
  change = whole(100.0 * report.alignment.scale) - 100
  if change == 0 { return "{drawn} It needs no scaling." }
  if change > 0 {
    return "{drawn} It fits best when enlarged by {change}%, which costs no marks."
  }

  "{drawn} It fits best when reduced by {-change}%, {reason_to_reduce(report)}."
}

// A fit also pulls misplaced landmarks inward, which mustn't be taken for a map that is too large.
fn reason_to_reduce(report: Report) -> Str {
  if measures.percent_size(report) <= 100 {
    "but only since that lessens its mistakes"
  } else if report.drawn_size() * report.alignment.scale < 0.9 {
    "partly since that lessens its mistakes"
  } else {
    "which costs no marks"
  }
}

fn explain_swaps(report: Report) -> Text {
  if report.swaps.is_empty() {
    return "No two landmarks are clearly in each other's places."
  }

  pairs = report.swaps.map(swap => {
    "{the(report.kept[swap.first].landmark)} with {the(report.kept[swap.second].landmark)}"
  })

  (before, after) = (fit.shape_marks(report.kept), fit.shape_marks(report.mended))
  "You {if is_doubtful(report) { "may have swapped" } else { "swapped" }} {pairs.join(", and ")}. "
    + "Exchanging them lifts the fit from {before} to {after}, "
    + "and each pair costs {swap_cost} marks."
}

fn explain_strays(report: Report) -> Text {
  if report.strays.is_empty() { return "No landmark is set aside as a stray." }
  each_stray = report.stray_pins().map(pin => {
    "The {pin.landmark.label.lower_ascii()} is a stray, {meters(report.mistake(pin))} out, "
      + "which costs {stray_cost} marks."
  })

  "{each_stray.join(" ")} The other {report.kept.size} landmarks are judged by themselves."
}

fn explain_mistakes(report: Report) -> Text {
  if is_flawless(report) {
    subject = if report.strays.is_empty() { "Every landmark" } else { "Every kept landmark" }
    return "Nothing is left over. {subject} falls into its place."
  }

  ranked = report.mended.sorted_by(pin => -report.mistake(pin))
  "No slide, turn or scaling can mend what's left: {meters(measures.mean_mistake(report))} on average, "
    + "and {meters(report.mistake(ranked[0]))} for {the(ranked[0].landmark)}. "
    + "That costs {(fit.full_marks - fit.shape_marks(report.mended)).with_noun("mark", "marks")}."
}

fn is_flawless(report: Report) -> Bool { fit.shape_marks(report.mended) == fit.full_marks }

pub fn warp_figure(cells: [Cell]) -> Text {
  (quarter, percent) = notable_warp(cells) else return "Even"
  change = if percent < 100 { "Squeezed" } else { "Stretched" }
  if quarter is some(worst) { "{change} {worst.name}" } else { "{change} evenly" }
}

pub fn explain_warp(cells: [Cell]) -> Text {
  grid = "This grid was square before you remembered it."
  (quarter, percent) =
    notable_warp(cells) else return "{grid} Each quarter has kept about its true area."
  worst = quarter else return "{grid} Each quarter went to about {percent}% of its true area."
  "{grid} The {worst.name} changed most, to {percent}% of its true area."
}

// What was done to the map before the grid was drawn from it.
pub fn warp_notes(report: Report) -> List<Text> {
  var notes = List<Text>()
  if not report.swaps.is_empty() { notes.push("Swapped pairs have been put right first.") }
  if not report.strays.is_empty() { notes.push("Strays have been left out.") }
  notes
}

fn notable_warp(cells: [Cell]) -> (warp.Quarter?, Int)? {
  (quarter, stretch) = warp.most_warped(cells)
  if stretch.is_near(1.0, 0.05) { none } else { (quarter, whole(100.0 * stretch)) }
}

pub fn caravan_figure(legs: [Leg]) -> Text { "Finds {caravan.found_count(legs)} of {legs.size}" }

pub fn explain_caravan() -> Text {
  "The caravan follows your map as you drew it. "
    + "As soon as the landmark that it's making for is within {caravan.sight} m, it goes straight there. "
    + "Each landmark that it finds puts it back on course, but passing another doesn't."
}

pub fn directions(leg: Leg) -> Text {
  "{direction(leg.heading.point())} to {the(leg.goal.landmark)}"
}

pub fn ending(leg: Leg) -> Text {
  match leg.outcome {
    :found => "Found"
    :other(landmark) => "{landmark.label}?"
    :nothing => "Only sand"
  }
}

pub fn direction(step: Point) -> Text {
  names = ["east", "northeast", "north", "northwest", "west", "southwest", "south", "southeast"]
  "{meters(step.length())} {names[whole(step.angle().to_degrees() / 45.0).floor_mod(8)]}"
}

fn the(landmark: Landmark) -> Text { "the {landmark.label.lower_ascii()}" }
pub fn meters(distance: F64) -> Text { "{whole(distance).with_commas()} m" }
