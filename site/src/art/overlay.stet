// The player's map as a sheet of tracing paper, which is slid, turned and scaled over the truth.
// Its `progress` is 3 once those are done, 4 once swaps are put right, 5 with strays set aside,
// and 6 with mistakes measured.
import math { pi }
import ../rules/findings
import ../rules/point { Point }
import ../rules/report { Alignment, Report }
import ../rules/sketch { Pin }
import ./brush { Pen }
import ./camera { Camera, rim }
import ./chart { KeyEntry }
import ./strays

const truth_color: Literal = "#1f7391"
const error_color: Literal = "#cf3a24"
const swap_color: Literal = "#8b3fb5"

pub fn paint(pen: Pen, camera: Camera, report: Report, progress: F64) {
  chart.draw_paper(pen, camera)
  draw_sheet(pen, camera, report.alignment.up_to(progress))
  for pin in report.pins { draw_truth(pen, camera, pin) }

  // A stray looks like any other landmark until it's set aside.
  (stray_pins, aside) = (report.stray_pins(), (progress - 4.0).clamp(0.0, 1.0))
  stray_places = stray_pins.map(pin => token_place(report, pin, pin, progress))
  places = List.filled_by(
    report.kept.size,
    i => token_place(report, report.kept[i], report.mended[i], progress),
  )
  tethers = strays.lay_out(camera, report, (words, size) => brush.caption_width(pen, words, size))

  brush.faded(pen, 1.0 - aside, () => draw_errors(pen, camera, stray_pins, stray_places))
  brush.faded(pen, aside, () => for tether in tethers { tether.draw_line(pen) })
  draw_errors(pen, camera, report.kept, places)
  for i, pin in report.kept {
    is_swapped = progress > 3.0 and report.swaps.any(swap => swap.has(i))
    edge = if is_swapped { swap_color } else { chart.ink }
    chart.draw_token(pen, camera, pin.landmark, places[i], edge: edge)
  }

  for i, pin in stray_pins {
    brush.faded(
      pen,
      1.0 - aside,
      () => chart.draw_token(pen, camera, pin.landmark, stray_places[i]),
    )
    brush.faded(pen, aside, () => tethers[i].draw_token(pen))
  }

  brush.faded(
    pen,
    min(aside, 6.0 - progress),
    () => for tether in tethers { tether.label.draw(pen) },
  )
  brush.faded(pen, progress - 5.0, () => draw_distances(pen, camera, report, places))
  var key: List<KeyEntry> = [
    KeyEntry { meaning: "Your map", color: chart.token_color, edge: chart.ink },
    KeyEntry { meaning: "Truth", color: truth_color },
  ]
  if aside > 0.0 and not tethers.is_empty() {
    key.push(KeyEntry { meaning: "Stray", color: strays.color })
  }

  chart.draw_key(pen, camera, key)
}

fn draw_errors(pen: Pen, camera: Camera, pins: [Pin], places: [Point]) {
  for i, pin in pins {
    truth = camera.show(Point.at(pin.truth))
    brush.polyline(pen, [truth, camera.show(places[i])], error_color, 2.5)
    brush.disc(pen, truth, 3.5, error_color)
  }
}

fn token_place(report: Report, pin: Pin, mended: Pin, progress: F64) -> Point {
  (from, to) = (Point.at(pin.drawn), Point.at(mended.drawn))
  exchanged = (progress - 3.0).clamp(0.0, 1.0)

  // Each of a swapped pair swings out to its own left, so that they pass one another.
  swing = (to - from).turned(pi / 2.0) * exchanged * (1.0 - exchanged)
  report.alignment.up_to(progress).apply(from.toward(to, exchanged) + swing)
}

fn draw_sheet(pen: Pen, camera: Camera, alignment: Alignment) {
  (middle, radius) = (camera.show(alignment.apply(Point {})), camera.radius() * alignment.scale)
  brush.disc(pen, middle, radius, "#ffffff55")
  brush.ring(pen, middle, radius, "#b97a3c", 1.5)
  for end in [Point(rim, 0.0), Point(0.0, rim)] {
    crease = [camera.show(alignment.apply(end)), camera.show(alignment.apply(-end))]
    brush.polyline(pen, crease, "#b97a3c66", 1.0)
  }

  north = camera.show(alignment.apply(Point(0.0, rim * 0.93)))
  brush.caption(pen, "your north", north, camera.text_size(), color: "#96591f", edge: "#fbf3e1")
}

pub fn draw_truth(pen: Pen, camera: Camera, pin: Pin) {
  (at, radius) = (camera.show(Point.at(pin.truth)), camera.token_radius())
  brush.disc(pen, at, radius * 1.2, "#d3e7e6")
  brush.ring(pen, at, radius * 1.2, truth_color, 2.0)
  chart.draw_emblem(pen, pin.landmark, at, radius, tint: "#5b9db2")
}

fn draw_distances(pen: Pen, camera: Camera, report: Report, places: [Point]) {
  for i, words in distances(report) {
    pin = report.kept[i]

    // The true places are never crowded, so the words go there, on the side away from the token.
    side = if places[i].y > F64(pin.truth.y) { 1.0 } else { -1.0 }
    clearance = 1.2 * camera.token_radius() + camera.text_size()
    at = camera.show(Point.at(pin.truth)) + Point(0.0, side * clearance)
    brush.caption(pen, words, at, camera.text_size() * 1.15, color: "#b02a17", edge: "#fbf3e1")
  }
}

fn distances(report: Report) -> List<Text> {
  report.mended.map(pin => findings.meters(report.mistake(pin)))
}
