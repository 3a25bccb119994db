// The country as it's seen from the lookout.
import browser
import math { tau }
import ../rules/landmark { Landmark }
import ../rules/point { Point }
import ./brush { Pen, disc, placed, scatter, wash }
import ./camera { Camera, rim }
import ./figures { Shape, line, solid }

const watcher: List<Shape> = [
  line("#2a1a22", 2.5, "M26 4l3-104"),
  solid("#2b3566", "M-22 4q2-44 9-68q13-10 25 0l16 10l-2 8l-12-4q5 26 4 54z"),
  solid("#3f4f94", "M-22 4q2-44 9-68l7-4q-7 32-6 72z"),
  solid("#f4e6cf", "M-11-68q-5-22 10-23q15 1 11 23q-10 5-21 0zM-7-72q-12 14-28 14q10 7 22-1z"),
]

pub fn draw_land(pen: Pen, camera: Camera) {
  draw_ridge(pen, camera, 1, 0.17, "#c9909a")
  draw_ridge(pen, camera, 2, 0.09, "#c4806f")
  pen.fill_style = wash(pen, camera.horizon(), camera.height, ["#f2c48c", "#e6a765", "#d58a4c"])
  pen.fill_rect(0, camera.horizon(), camera.width, camera.height)
  draw_dunes(pen, camera)
  draw_plain(pen, camera)
  stand(pen, camera, Point(0.0, -rim), figures.tent, size: 0.6)
}

pub fn draw_day_sky(pen: Pen, camera: Camera) {
  pen.fill_style = wash(pen, 0.0, camera.horizon(), ["#4f8fae", "#a9c3bd", "#fbd9a3"])
  pen.fill_rect(0, 0, camera.width, camera.horizon() + 1.0)
  sun = Point(camera.width * 0.17, camera.horizon() * 0.42)
  for ring in 1..=3 {
    disc(pen, sun, camera.radius() * (0.06 + 0.035 * F64(ring)), "#fff3cf26")
  }

  disc(pen, sun, camera.radius() * 0.06, "#fff8e0")
}

// A line of hills, whose tops are cut flat into mesas.
fn draw_ridge(pen: Pen, camera: Camera, ridge: Int, height: F64, color: Str) {
  step = camera.radius() * 0.085
  pen.fill_style = color
  pen.begin_path()
  pen.move_to(0, camera.horizon() + 1.0)
  for i in 0..=(camera.width / step).to_int_clamped(0, 400) + 1 {
    rise = min(scatter(i / 3, ridge) + 0.25 * scatter(i, ridge + 5), 0.85)
    pen.line_to(F64(i) * step, camera.horizon() - rise * height * camera.radius())
  }

  pen.line_to(camera.width, camera.horizon() + 1.0)
  pen.fill()
}

const dune: List<Shape> = [
  solid("#f8d09688", "M-140 0q80-4 134-22q22 8 4 14q-12 6 10 12z"),
  solid("#b9703f44", "M-6-22q60 16 126 20q-50 8-112 6q-22-6-10-12q18-6-4-14z"),
]

fn draw_dunes(pen: Pen, camera: Camera) {
  for i in 0..46 {
    depth = 0.025 + (F64(i) / 46.0).powi(2)
    at = Point(
      scatter(i, 3) * camera.width,
      camera.horizon() + depth * (camera.height - camera.horizon()),
    )
    placed(pen, at, camera.radius() * (0.0012 + 0.003 * depth), () => figures.draw(pen, dune))
  }
}

// The plain is flat and bare, so that there's only its rim and its middle to measure by.
fn draw_plain(pen: Pen, camera: Camera) {
  edge = List.filled_by(72, i => Point(rim, 0.0).turned(tau * F64(i) / 72.0))
  brush.outline(pen, edge.map(place => camera.show(place)))
  pen.fill_style = wash(pen, camera.horizon(), camera.height, ["#f9dcaa", "#efbf80"])
  pen.fill()
  placed(pen, camera.middle(), camera.radius() * camera.zoom * 0.002, () => {
    pen.scale(1, camera.flatness())
    figures.draw(pen, figures.middle_mark)
  })

  for i, place in edge {
    size = camera.radius() * camera.nearness(place) * (0.006 + 0.005 * scatter(i, 4))
    disc(pen, camera.show(place) + Point(size, size * 0.4), size * 1.3, "#a8683f66", flatness: 0.45)
    disc(pen, camera.show(place), size, "#96654c", flatness: 0.75)
  }
}

// Draws a figure on the ground, with the long shadow of a low sun.
pub fn stand(
  pen: Pen,
  camera: Camera,
  place: Point,
  shapes: [Shape],
  size: F64 = 1.0,
  shadow: Literal = "#cf9560",
) {
  placed(pen, camera.show(place), size * camera.radius() * camera.nearness(place) * 0.0021, () => {
    pen.save()
    pen.transform(1, 0, -0.6, -0.26, 0, 0)
    figures.draw(pen, shapes, tint: shadow)
    pen.restore()
    figures.draw(pen, shapes)
  })
}

pub fn draw_landmarks(pen: Pen, camera: Camera, sites: [(Landmark, Point)]) {
  for (landmark, place) in sites.sorted_by(site => -site.1.y) {
    stand(pen, camera, place, figures.of(landmark))
  }
}

const crag: List<Shape> = [
  solid("#8a4a35", "M0-96l44-8l52 6l34 4l14 30l38 18l22 26l60 20h-264z"),
  solid("#4d2a29", "M0-86l50-6l44 7l24-2l10 32l40 18l18 24l40 13h-226z"),
  solid("#381f24", "M0-50l46 6l30 22l50 22h-126z"),
]

pub fn draw_lookout(pen: Pen, camera: Camera) {
  placed(pen, Point(0.0, camera.height), camera.radius() * 0.0021, () => {
    figures.draw(pen, crag)
    placed(pen, Point(58.0, -98.0), 0.9, () => figures.draw(pen, watcher))
  })
}
