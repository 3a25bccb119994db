// The player's map as a sheet of tracing paper, which is slid, turned and scaled over the truth.
import math { pi }
import ../rules/cause { Progress }
import ../rules/findings
import ../rules/point { Point }
import ../rules/report { Alignment, Report }
import ../rules/sketch { Pin }
import ./brush { Pen }
import ./camera { Camera, rim }
import ./chart { KeyEntry }
import ./rect { Rect }
import ./strays { Tether }

const truth_color: Literal = "#1f7391"
const error_color: Literal = "#cf3a24"
const swap_color: Literal = "#8b3fb5"

// One of the player's landmarks, and the place on the plain that it has been moved to so far.
data Marker { pin: Pin, place: Point, edge: Literal = chart.ink }

pub fn paint(pen: Pen, camera: Camera, report: Report, progress: Progress) {
  (kept, astray) = (kept_markers(report, progress), stray_markers(report, progress))
  tethers = strays.lay_out(
    camera,
    report,
    key_bounds(camera),
    (words, size) => brush.caption_width(pen, words, size),
  )
  aside = progress.through(:strays)

  chart.draw_paper(pen, camera)
  draw_sheet(pen, camera, report.alignment.up_to(progress))
  for pin in report.pins { draw_truth(pen, camera, pin) }
  draw_stray_lines(pen, camera, astray, tethers, aside)
  draw_errors(pen, camera, kept)
  for marker in kept { marker.draw(pen, camera) }
  draw_stray_markers(pen, camera, astray, tethers, aside)
  draw_labels(pen, camera, report, kept, tethers, progress)
  chart.draw_key(pen, camera, key(aside > 0.0 and not astray.is_empty()))
}

fn kept_markers(report: Report, progress: Progress) -> List<Marker> {
  (alignment, exchanged) = (report.alignment.up_to(progress), progress.through(:swaps))
  List.filled_by(report.kept.size, i => {
    (from, to) = (Point.at(report.kept[i].drawn), Point.at(report.mended[i].drawn))
    is_swapped = exchanged > 0.0 and report.swaps.any(swap => swap.has(i))

    // Each of a swapped pair swings out to its own left, so that they pass one another.
    swing = (to - from).turned(pi / 2.0) * exchanged * (1.0 - exchanged)
    Marker {
      pin: report.kept[i],
      place: alignment.apply(from.toward(to, exchanged) + swing),
      edge: if is_swapped { swap_color } else { chart.ink },
    }
  })
}

fn stray_markers(report: Report, progress: Progress) -> List<Marker> {
  alignment = report.alignment.up_to(progress)
  report.stray_pins().map(pin => Marker { pin, place: alignment.apply(Point.at(pin.drawn)) })
}

fn Marker.draw(self, pen: Pen, camera: Camera) {
  chart.draw_token(pen, camera, @pin.landmark, @place, edge: @edge)
}

fn draw_errors(pen: Pen, camera: Camera, markers: [Marker]) {
  for marker in markers {
    truth = camera.show(Point.at(marker.pin.truth))
    brush.polyline(pen, [truth, camera.show(marker.place)], error_color, 2.5)
    brush.disc(pen, truth, 3.5, error_color)
  }
}

// A stray looks like any other landmark until it's set aside, and `aside` goes from 0 to 1.
fn draw_stray_lines(pen: Pen, camera: Camera, markers: [Marker], tethers: [Tether], aside: F64) {
  brush.faded(pen, 1.0 - aside, () => draw_errors(pen, camera, markers))
  brush.faded(pen, aside, () => for tether in tethers { tether.draw_line(pen) })
}

fn draw_stray_markers(pen: Pen, camera: Camera, markers: [Marker], tethers: [Tether], aside: F64) {
  for i, marker in markers {
    brush.faded(pen, 1.0 - aside, () => marker.draw(pen, camera))
    brush.faded(pen, aside, () => tethers[i].draw_token(pen))
  }
}

// The strays' distances appear as they're set aside, and then give way to the kept landmarks'.
fn draw_labels(
  pen: Pen,
  camera: Camera,
  report: Report,
  kept: [Marker],
  tethers: [Tether],
  progress: Progress,
) {
  measured = progress.through(:mistakes)
  strays_opacity = progress.through(:strays) - measured
  brush.faded(pen, strays_opacity, () => for tether in tethers { tether.draw_label(pen) })
  brush.faded(pen, measured, () => draw_distances(pen, camera, report, kept))
}

// The corner that the key covers once it has its entry for strays.
pub fn key_bounds(camera: Camera) -> Rect { chart.key_bounds(camera, key(true)) }

fn key(shows_strays: Bool) -> List<KeyEntry> {
  var entries: List<KeyEntry> = [
    KeyEntry { meaning: "Your map", color: chart.token_color, edge: chart.ink },
    KeyEntry { meaning: "Truth", color: truth_color },
  ]
  if shows_strays {
    entries.push(KeyEntry { meaning: "Stray", color: strays.color })
  }

  entries
}

fn draw_sheet(pen: Pen, camera: Camera, alignment: Alignment) {
  (middle, radius) = (camera.show(alignment.apply(Point {})), camera.radius() * alignment.scale)
  brush.disc(pen, middle, radius, "#ffffff55")
  brush.ring(pen, middle, radius, "#b97a3c", 1.5)
  for end in [Point(rim, 0.0), Point(0.0, rim)] {
    crease = [camera.show(alignment.apply(end)), camera.show(alignment.apply(-end))]
    brush.polyline(pen, crease, "#b97a3c66", 1.0)
  }

  north = camera.show(alignment.apply(Point(0.0, rim * 0.93)))
  brush.caption(pen, "your north", north, camera.text_size(), color: "#96591f", edge: chart.pale)
}

pub fn draw_truth(pen: Pen, camera: Camera, pin: Pin) {
  (at, radius) = (camera.show(Point.at(pin.truth)), camera.token_radius())
  brush.disc(pen, at, radius * 1.2, "#d3e7e6")
  brush.ring(pen, at, radius * 1.2, truth_color, 2.0)
  chart.draw_emblem(pen, pin.landmark, at, radius, tint: "#5b9db2")
}

fn draw_distances(pen: Pen, camera: Camera, report: Report, kept: [Marker]) {
  for i, words in distances(report) {
    Marker { pin, place, .. } = kept[i]

    // The true places are never crowded, so the words go there, on the side away from the token.
    side = if place.y > F64(pin.truth.y) { 1.0 } else { -1.0 }
    clearance = 1.2 * camera.token_radius() + camera.text_size()
    at = camera.show(Point.at(pin.truth)) + Point(0.0, side * clearance)
    brush.caption(pen, words, at, camera.distance_size(), color: "#b02a17", edge: chart.pale)
  }
}

fn distances(report: Report) -> List<Text> {
  report.mended.map(pin => findings.meters(report.mistake(pin)))
}
