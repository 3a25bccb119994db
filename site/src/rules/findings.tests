import ./maps { cross, pins_of, report_of }
import ./plain { Level, Plain, PlainNumber }

type Percent = Int where 0 <= it <= 115

fn of(drawn: [(Int, Int)]) -> Report { report_of(pins_of(cross, drawn)) }
fn figures(report: Report) -> List<Text> { Cause.all.map(cause => figure(report, cause)) }

expect figures(of(cross)) == ["None", "None", "True", "None", "None"]

expect direction(Point(-30.0, -40.0)) == "50 m southwest"
expect direction(Point(-1200.0, -1.0)) == "1,200 m west"

test "the figures say what the player did, and not what undoes it" {
  small = of(cross.map(((x, y)) => (500 - y / 2, x / 2)))
  expect figures(small) == ["500 m east", "90° counterclockwise", "50% too small", "None", "None"]
  expect explanation(small, :size).contains("enlarged by 100%")
  large = of(cross.map(((x, y)) => (y * 5 / 4, 80 - x * 5 / 4)))
  expect figures(large) == ["80 m north", "90° clockwise", "25% too large", "None", "None"]
  expect explanation(large, :size).contains("reduced by 20%, which costs no marks")
}

test "a small map isn't called large because the fit shrinks its mistakes" {
  report = of([(0, 0), (500, 0), (0, -100), (-500, 0), (0, 100)])
  expect figure(report, :size) == "28% too small"
  expect explanation(report, :size).contains("reduced by 23%, but only since")
  expect not is_recognizable(report)
}

test "a large and badly drawn map is reduced for both reasons" {
  report = of([(0, 0), (800, 0), (0, -100), (-800, 0), (0, 100)])
  expect explanation(report, :size)
    .contains("14% too large. It fits best when reduced by 46%, partly")
}

test "a swap is named" {
  text = explanation(of([(0, 0), (0, 500), (500, 0), (-500, 0), (0, -500)]), :swaps)
  expect text.contains(
    "the sweep well with the domed well. Exchanging them lifts the fit from 14 to 100"
  )
}

test "the worst mistake is named" {
  text = explanation(of([(500, 0)] + cross[1..]), :mistakes)
  expect text.ends_with("147 m on average, and 333 m for the roofed well. That costs 40 marks.")
}

test "a warp is described by area" {
  expect warp_figure(warp.grid(pins_of(cross, cross))) == "Even"
  doubled = warp.grid(pins_of(cross, cross.map(((x, y)) => (2 * x, 2 * y))))
  expect warp_figure(doubled) == "Stretched evenly"
  expect explain_warp(doubled).ends_with("Each quarter went to about 400% of its true area.")
  corners: List<(Int, Int)> = [(600, 600), (-600, 600), (-600, -600), (600, -600), (0, 0)]
  dented = warp.grid(pins_of(corners, [(300, 300)] + corners[1..]))
  expect explain_warp(dented).contains("The northeast changed most")
}

test "no quarter is blamed for a map that is evenly shrunk" {
  cells = warp.grid(maps.moved(Plain(1, :scout), 0.0, scale: 0.7))
  expect warp_figure(cells) == "Squeezed evenly"
  expect explain_warp(cells).ends_with("Each quarter went to about 49% of its true area.")
}

test "a map that is only turned and scaled has no part of it singled out" (
  number: PlainNumber,
  level: Level,
  percent: Percent,
) {
  pins = maps.moved(Plain(number, level), F64(number % 360), scale: F64(percent) / 100.0)
  cells = warp.grid(pins)
  words = warp_figure(cells) + explain_warp(cells)
  expect not warp.Quarter.all.any(quarter => words.contains(quarter.name))
}

test "a map resembles its plain from 60 marks up" {
  (at, below) = (of([(500, 0)] + cross[1..]), of([(510, 0)] + cross[1..]))
  expect (at.marks, below.marks) == (60, 59)
  expect is_recognizable(at) and not is_recognizable(below)
}
