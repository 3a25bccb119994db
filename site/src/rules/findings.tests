import ./journal { Entry, Journal }
import ./maps { cross, exact_but, pins_of, quincunx, report_of, report_on_42 }
import ./plain { Level, Plain, PlainNumber }
import ./trust { is_recognizable }

type Degrees = Int where -180 <= it <= 180

// A quarter's area, in tenths of its true one. It's negative if the quarter is folded over.
type Tenths = Int where -30 <= it <= 40
type Percent = Int where 0 <= it <= 115

fn of(drawn: [Point]) -> Report { report_of(pins_of(cross, drawn)) }
fn figures(report: Report) -> List<Text> { Cause.all.map(cause => figure(report, cause)) }

expect figures(of(cross)) == ["None", "None", "True", "None", "None", "None"]

expect direction(Point(-30.0, -40.0)) == "50 m southwest"
expect direction(Point(-1200.0, -1.0)) == "1,200 m west"

test "the figures say what the player did, and not what undoes it" {
  small = of(cross.map(at => Point(500.0 - at.y / 2.0, at.x / 2.0)))
  expect figures(small)
    == ["500 m east", "90° counterclockwise", "50% too small", "None", "None", "None"]
  expect explanation(small, :size).contains("enlarged by 100%")
  large = of(cross.map(at => Point(1.25 * at.y, 80.0 - 1.25 * at.x)))
  expect figures(large) == ["80 m north", "90° clockwise", "25% too large", "None", "None", "None"]
  expect explanation(large, :size).contains("reduced by 20%, which costs no marks")
}

test "the heading changes at 88, 75, 60 and 35 marks" {
  (flatness, marks, words) = each(
    (0.77, 88, "A master's map"),
    (0.76, 87, "A map to trust"),
    (0.58, 75, "A map to trust"),
    (0.56, 74, "A rough likeness"),
    (0.38, 60, "A rough likeness"),
    (0.37, 59, "Half remembered"),
    (0.08, 35, "Half remembered"),
    (0.07, 34, "A mirage"),
  )
  report = report_on_42(maps.exact_map.map(place => Point(place.x, place.y * flatness)))
  expect report.marks == marks and heading(report) == words
}

test "a small map isn't called large because the fit shrinks its mistakes" {
  report = of([Point(0, 0), Point(500, 0), Point(0, -100), Point(-500, 0), Point(0, 100)])
  expect figure(report, :size) == "28% too small"
  expect explanation(report, :size).contains("reduced by 23%, but only since")
  expect not is_recognizable(report)
}

test "a large and badly drawn map is reduced for both reasons" {
  report = of([Point(0, 0), Point(800, 0), Point(0, -100), Point(-800, 0), Point(0, 100)])
  expect explanation(report, :size)
    .contains("14% too large. It fits best when reduced by 46%, partly")
}

test "a swap is named" {
  text = explanation(
    of([Point(0, 0), Point(0, 500), Point(500, 0), Point(-500, 0), Point(0, -500)]),
    :swaps,
  )
  expect text.contains(
    "the sweep well with the domed well. Exchanging them lifts the fit from 14 to 100"
  )
}

test "the worst mistake is named" {
  text = explanation(of([Point(300, 0)] + cross[1..]), :mistakes)
  expect text.ends_with("93 m on average, and 224 m for the roofed well. That costs 25 marks.")
}

test "a warp is described by area" {
  expect warp_figure(warp.grid(pins_of(cross, cross))) == "Even"
  doubled = warp.grid(pins_of(cross, cross.map(at => at * 2.0)))
  expect warp_figure(doubled) == "Stretched evenly"
  expect explain_warp(doubled).ends_with("Each quarter went to about 400% of its true area.")
  dented = warp.grid(pins_of(quincunx, [Point(300, 300)] + quincunx[1..]))
  expect explain_warp(dented).contains("The northeast changed most")
}

test "a folded quarter counts as 0%, so one that has more than doubled changed more" {
  cells = warp.grid(
    report_on_42([
      Point(662, 246), Point(773, -536), Point(268, 200), Point(-834, -386), Point(346, -808),
      Point(-176, -44), Point(368, 812),
    ]).mended
  )
  expect warp_figure(cells) == "Stretched southwest"
  expect explain_warp(cells).ends_with("The southwest changed most, to 232% of its true area.")
}

test "a folded quarter is named when no other has changed as much" {
  map = [Point(700, -600), Point(500, 100), Point(-500, 600), Point(-300, -400), Point(600, -400)]
  cells = warp.grid(report_on_42(map).mended)
  expect warp_figure(cells) == "Squeezed southwest"
  expect explain_warp(cells).ends_with("The southwest changed most, to 0% of its true area.")
}

test "Warp names a quarter that changed most, unless all changed alike, with a folded one as 0%" (
  northeast: Tenths,
  northwest: Tenths,
  southwest: Tenths,
  southeast: Tenths,
) {
  quarters = [
    ("northeast", Point(500.0, 500.0), northeast),
    ("northwest", Point(-500.0, 500.0), northwest),
    ("southwest", Point(-500.0, -500.0), southwest),
    ("southeast", Point(500.0, -500.0), southeast),
  ]
  cells = quarters.map(((_, corner, tenths)) => {
    Cell { truth: oblong(corner, 10), remembered: oblong(corner, tenths) }
  })

  percents = quarters.map(((name, _, tenths)) => (name, if tenths < 0 { 0 } else { 10 * tenths }))
  words = explain_warp(cells)
  if percents.all(((_, percent)) => percent == percents[0].1) {
    size = if percents[0].1 == 100 { "has kept about" } else { "went to about {percents[0].1}% of" }
    expect words.ends_with("Each quarter {size} its true area.")
  } else {
    (_, named) = percents.first_where(((name, percent)) => {
      words.ends_with("The {name} changed most, to {percent}% of its true area.")
    }) else panic("no quarter is given its own area in: {words}")

    expect percents.all(((_, other)) => (other - 100).abs() <= (named - 100).abs())
  }
}

fn oblong(corner: Point, width: Int) -> List<Point> {
  [(0, 0), (width, 0), (width, 10), (0, 10)].map(((x, y)) => corner + Point(F64(x), F64(y)))
}

test "no quarter is blamed for a map that is evenly shrunk" {
  cells = warp.grid(maps.moved(Plain(1, :scout), 0.0, scale: 0.7))
  expect warp_figure(cells) == "Squeezed evenly"
  expect explain_warp(cells).ends_with("Each quarter went to about 49% of its true area.")
}

test "a map that is only turned and scaled has no part of it singled out" (
  number: PlainNumber,
  level: Level,
  percent: Percent,
) {
  pins = maps.moved(Plain(number, level), F64(number % 360), scale: F64(percent) / 100.0)
  cells = warp.grid(pins)
  words = warp_figure(cells) + explain_warp(cells)
  expect not warp.Quarter.all.any(quarter => words.contains(quarter.name))
}

test "a map resembles its plain from 60 marks up" {
  at = of([Point(0, 0), Point(500, 0), Point(0, 190), Point(-500, 0), Point(0, -190)])
  below = of([Point(0, 0), Point(500, 0), Point(0, 189), Point(-500, 0), Point(0, -189)])
  expect (at.marks, below.marks) == (60, 59)
  expect is_recognizable(at) and not is_recognizable(below)
}

test "a report is doubted just when it names a pair and shows a turn of over 45°" (
  number: PlainNumber,
  level: Level,
  degrees: Degrees,
  is_mirrored: Bool,
) {
  plain = Plain(number, level)
  report = report_of(maps.turned(maps.forgetful(plain), degrees, is_mirrored: is_mirrored))
  shown_turn = figure(report, :turn).cut_text("°").0.to_int() else 0
  has_pair = figure(report, :swaps) != "None"
  is_doubted = has_pair and shown_turn > 45
  expect explanation(report, :swaps).starts_with("You may have swapped the") == is_doubted
  expect explanation(report, :swaps).starts_with("You swapped the") == (has_pair and not is_doubted)
  expect (heading(report) == "An uncertain match") == is_doubted
  resembles = not is_doubted and fit.shape_marks(report.mended) >= 60
  expect is_recognizable(report) == resembles and Entry(plain, report).is_recognizable == resembles
}

test "a pair beside a stray is doubted from 46° either way, and its stray isn't counted" {
  (degrees, is_doubted) = each((45, false), (-45, false), (46, true), (-46, true))
  report = report_of(maps.turned(maps.pins_on_42(maps.pair_and_stray_map), degrees))
  expect report.marks == 75 and figures(report)[3..5] == ["1 pair", "1 stray"]
  expect heading(report) == if is_doubted { "An uncertain match" } else { "A map to trust" }
  book = Journal { entries: List.filled(3, Entry(Plain(42, :guide), report)) }
  expect (book.habits() is none) == is_doubted and (book.stray_counts() is none) == is_doubted
}

test "a stray leaves no trace in the other figures, wherever it is" {
  (guess, distance) = each((Point(800, 315), "346 m"), (Point(-700, -600), "1,513 m"))
  report = report_on_42(maps.with_well_at(guess))
  expect figures(report) == ["None", "None", "True", "None", "1 stray", "None"]
  expect explanation(report, :strays).starts_with("The roofed well is a stray, {distance} out,")
  expect warp_figure(warp.grid(report.mended)) == "Even" and is_recognizable(report)
}

test "a stray's distance is measured after the kept landmarks' fit" {
  report = report_on_42(maps.halved_map)
  expect figures(report) == ["89 m northeast", "None", "50% too small", "None", "1 stray", "None"]
  expect explanation(report, :strays).starts_with("The roofed well is a stray, 2,371 m out,")
}

test "a pair is weighed without the stray" {
  report = report_on_42(maps.pair_and_stray_map)
  expect explanation(report, :swaps)
    .contains("the roofed well with the palm. Exchanging them lifts the fit from 1 to 100")
  expect explanation(report, :strays).starts_with("The dead tree is a stray, 1,440 m out,")
}

test "a pair that comes after a stray is named rightly" {
  report = report_on_42(exact_but(:guide, [
    (:roofed_well, 400, -700), (:sweep_well, 717, -86), (:palm, -131, 443),
  ]))
  expect explanation(report, :swaps).starts_with("You swapped the sweep well with the palm.")
}

test "each of two strays is named, with its distance and its cost" {
  report = report_on_42(maps.two_strays_map)
  expect figures(report)[3..] == ["None", "2 strays", "None"]
  expect explanation(report, :strays)
    == "The domed well is a stray, 1,426 m out, which costs 15 marks. "
      + "The dead tree is a stray, 1,440 m out, which costs 15 marks. "
      + "The other 5 landmarks are judged by themselves."
}

test "the costs that are given add up to the marks that are lost" (
  number: PlainNumber,
  level: Level,
) {
  report = report_of(maps.forgetful(Plain(number, level)))
  expect report.swaps.size * costs(report, :swaps)
      + costs(report, :strays)
      + costs(report, :mistakes)
    == 100 - report.marks
}

// The sum of the numbers that follow the word "costs".
fn costs(report: Report, cause: Cause) -> Int {
  text = explanation(report, cause)
  words = text.words().list()
  var total = 0
  for i, word in words {
    if word == "costs" {
      total += words[i + 1].to_int() else panic("a cost is a number")
    }
  }

  total
}
