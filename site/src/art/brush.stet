// Small strokes that all the pictures share.
import browser
import math { tau }
import ../rules/point { Point }

pub type Pen = CanvasRenderingContext2D

pub fn disc(pen: Pen, middle: Point, radius: F64, color: Str, flatness: F64 = 1.0) {
  pen.fill_style = color
  pen.begin_path()
  pen.ellipse(middle.x, middle.y, radius, radius * flatness, 0, 0, tau)
  pen.fill()
}

pub fn ring(pen: Pen, middle: Point, radius: F64, color: Str, width: F64) {
  pen.stroke_style = color
  pen.line_width = width
  pen.begin_path()
  pen.arc(middle.x, middle.y, radius, 0, tau)
  pen.stroke()
}

pub fn outline(pen: Pen, points: [Point]) {
  pen.begin_path()
  for point in points { pen.line_to(point.x, point.y) }
}

pub fn polyline(pen: Pen, points: [Point], color: Str, width: F64) {
  pen.stroke_style = color
  pen.line_width = width
  outline(pen, points)
  pen.stroke()
}

// A gradient from `top` down to `bottom`, through evenly spaced colors.
pub fn wash(pen: Pen, top: F64, bottom: F64, colors: [Str]) -> CanvasGradient {
  gradient = pen.create_linear_gradient(0, top, 0, bottom)
  for i, color in colors {
    gradient.add_color_stop(F64(i) / F64(colors.size - 1), color)
  }

  gradient
}

// Draws with the origin moved to `at`, and `size` pixels to a unit.
pub fn placed(pen: Pen, at: Point, size: F64, draw: fn()) {
  pen.save()
  pen.translate(at.x, at.y)
  pen.scale(size, size)
  draw()
  pen.restore()
}

pub fn faded(pen: Pen, opacity: F64, draw: fn()) {
  pen.save()
  pen.global_alpha = opacity.clamp(0.0, 1.0)
  draw()
  pen.restore()
}

// A number from 0 to 1 that looks random, but is the same in every frame.
pub fn scatter(item: Int, aspect: Int) -> F64 {
  ((F64(item) * 12.9898 + F64(aspect) * 78.233).sin() * 43758.5453).floor_mod(1.0)
}

// Words with a pale edge, which keeps them legible over a drawing.
pub fn caption(
  pen: Pen,
  words: Str,
  at: Point,
  size: F64,
  color: Str = "#4a2c22",
  edge: Str = "#f8e3b9",
  align: CanvasTextAlign = :center,
) {
  set_lettering(pen, size)
  pen.text_align = align
  pen.text_baseline = :middle
  pen.stroke_style = edge
  pen.stroke_text(words, at.x, at.y)
  pen.fill_style = color
  pen.fill_text(words, at.x, at.y)
}

pub fn caption_width(pen: Pen, words: Str, size: F64) -> F64 {
  set_lettering(pen, size)
  pen.measure_text(words).width + pen.line_width
}

fn set_lettering(pen: Pen, size: F64) {
  pen.font = "600 {size}px system-ui, sans-serif"
  pen.line_width = 4
}
