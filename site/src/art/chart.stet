// The paper map, and the tokens that stand for landmarks on it.
import browser
import math { tau }
import ../rules/landmark { Landmark }
import ../rules/point { Point }
import ./brush { Pen, disc, placed, ring, scatter }
import ./camera { Camera, rim }
import ./figures
import ./rect { Rect }

pub const ink: Literal = "#6b4630"
pub const pale: Literal = "#fbf3e1"
pub const token_color: Literal = "#fde9bd"

pub data KeyEntry { meaning: Literal, color: Literal, edge: Literal? = none }

pub fn draw_paper(pen: Pen, camera: Camera) {
  pen.fill_style = brush.wash(pen, 0.0, camera.height, ["#e9d2a2", "#dcbd87"])
  pen.fill_rect(0, 0, camera.width, camera.height)
  for i in 0..160 {
    fleck = Point(scatter(i, 1) * camera.width, scatter(i, 2) * camera.height)
    disc(pen, fleck, 0.5 + 1.3 * scatter(i, 3), "#8a5f3530")
  }

  disc(pen, camera.middle(), camera.radius() * 1.035, "#f8edd2")
  draw_compass(pen, camera)
  placed(
    pen,
    camera.middle(),
    camera.radius() * 0.002,
    () => figures.draw(pen, figures.middle_mark),
  )
  placed(
    pen,
    camera.show(Point(0.0, -rim)),
    camera.radius() * 0.0014,
    () => figures.draw(pen, figures.tent),
  )
  draw_scale_bar(pen, camera)
}

fn draw_compass(pen: Pen, camera: Camera) {
  ring(pen, camera.middle(), camera.radius(), ink, 1.0)
  ring(pen, camera.middle(), camera.radius() * 1.035, ink, 2.0)
  for i in 0..72 {
    edge = Point(rim, 0.0).turned(tau * F64(i) / 72.0)
    width = if i % 9 == 0 { 3.0 } else { 1.0 }
    brush.polyline(pen, [camera.show(edge), camera.show(edge * 1.035)], ink, width)
  }

  for i, letter in ["E", "N", "W", "S"] {
    place = Point(rim * 1.09, 0.0).turned(tau * F64(i) / 4.0)
    brush.caption(pen, letter, camera.show(place), camera.text_size() * 1.25, edge: "transparent")
  }
}

fn draw_scale_bar(pen: Pen, camera: Camera) {
  left = Point(16.0, camera.height - 16.0)
  right = left + Point(camera.radius() * 250.0 / rim, 0.0)
  up = Point(0.0, -5.0)
  brush.polyline(pen, [left + up, left, right, right + up], ink, 1.5)
  brush.caption(
    pen,
    "250 m",
    left.toward(right, 0.5) + up * 2.4,
    camera.text_size(),
    edge: "transparent",
  )
}

pub fn draw_token(pen: Pen, camera: Camera, landmark: Landmark, place: Point, edge: Str = ink) {
  (at, radius) = (camera.show(place), camera.token_radius())
  disc(pen, at + Point(1.0, 3.0), radius + 1.0, "#4a2c2233")
  disc(pen, at, radius, token_color)
  ring(pen, at, radius, edge, if edge == ink { 2.0 } else { 4.0 })
  draw_emblem(pen, landmark, at, radius)
}

// The landmark's figure, fitted into a circle.
pub fn draw_emblem(pen: Pen, landmark: Landmark, at: Point, radius: F64, tint: Literal? = none) {
  placed(
    pen,
    at + Point(0.0, radius * 0.64),
    radius * 0.0152,
    () => figures.draw(pen, figures.of(landmark), tint: tint),
  )
}

fn key_size(camera: Camera) -> F64 { camera.text_size() * 1.1 }

// The corner that a key covers, if each entry is a word or two.
pub fn key_bounds(camera: Camera, entries: [KeyEntry]) -> Rect {
  size = key_size(camera)
  Rect { left: 0.0, top: 0.0, right: size * 7.5, bottom: size * (0.7 + 1.6 * F64(entries.size)) }
}

// Says in the top corner what each color means.
pub fn draw_key(pen: Pen, camera: Camera, entries: [KeyEntry]) {
  size = key_size(camera)
  for i, entry in entries {
    at = Point(size * 1.4, size * (1.5 + 1.6 * F64(i)))
    disc(pen, at, size * 0.42, entry.color)
    if entry.edge is some(edge) { ring(pen, at, size * 0.42, edge, 1.5) }
    brush.caption(
      pen,
      entry.meaning,
      at + Point(size * 0.8, 0.0),
      size,
      edge: "transparent",
      align: :left,
    )
  }
}
