// The sandstorm. Its `advance` runs from 0 to 1 while it gathers behind the hills, and from 1 to 2
// while it crosses the plain. So no landmark is hidden until the time to study is up.
import browser
import ../rules/point { Point }
import ./brush { Pen, scatter }
import ./camera { Camera }

// The rows of billows from the top down, each with its sunlit color and its shaded one.
const rows: List<(Literal, Literal)> = [
  ("#efc590", "#e2b07a"),
  ("#e3ad74", "#d39a64"),
  ("#d49860", "#c48554"),
  ("#c38350", "#b37348"),
  ("#b37245", "#a86a42"),
]

pub fn draw_gathering(pen: Pen, camera: Camera, advance: F64, seconds: F64) {
  height = camera.radius() * (0.2 + 0.36 * advance)
  draw_wall(pen, camera, camera.horizon(), height, seconds)
}

pub fn draw_crossing(pen: Pen, camera: Camera, advance: F64, seconds: F64) {
  crossed = advance - 1.0
  if crossed <= 0.0 { return }
  foot = camera.horizon() + crossed.pow(1.3) * (camera.height - camera.horizon()) * 1.25
  height = foot - camera.horizon() + camera.radius() * (0.25 + 0.5 * crossed)
  brush.faded(pen, crossed * 6.0, () => draw_wall(pen, camera, foot, height, seconds))
}

fn draw_wall(pen: Pen, camera: Camera, foot: F64, height: F64, seconds: F64) {
  // The billows are counted from the middle, so that they spread outward as the wall nears.
  spacing = height * 0.27
  each_side = (camera.width / 2.0 / spacing).to_int_clamped(0, 60) + 2
  for row, (lit, shaded) in rows {
    for column in -each_side..=each_side {
      roll = Point(height * 0.035, 0.0).turned(seconds * (0.6 + scatter(column, row)) + F64(column))
      home = Point(
        camera.width / 2.0 + (F64(column) + 0.5 * scatter(column, row + 10)) * spacing,
        foot - height * (0.7 - 0.17 * F64(row) + 0.14 * scatter(column, row + 20)),
      )
      draw_billow(pen, home + roll, height * (0.27 + 0.16 * scatter(column, row + 30)), lit, shaded)
    }
  }
}

fn draw_billow(pen: Pen, middle: Point, radius: F64, lit: Str, shaded: Str) {
  sunny = middle - Point(0.25, 0.45) * radius
  glow = pen.create_radial_gradient(sunny.x, sunny.y, 0, middle.x, middle.y, radius)
  glow.add_color_stop(0, lit)
  glow.add_color_stop(0.45, shaded)
  glow.add_color_stop(1, "{shaded}00")
  pen.fill_style = glow
  pen.fill_rect(middle.x - radius, middle.y - radius, 2.0 * radius, 2.0 * radius)
}

// Streaks of sand on the wind.
pub fn draw_gusts(pen: Pen, camera: Camera, advance: F64, seconds: F64) {
  pen.stroke_style = "rgb(255 240 210 / {0.2 + 0.15 * advance})"
  pen.line_width = 1.2
  pen.begin_path()
  for i in 0..(14.0 + 50.0 * advance * advance).to_int_clamped(0, 250) {
    x = ((scatter(i, 1) + seconds * (0.25 + 0.5 * scatter(i, 2))).floor_mod(1.2) - 0.1)
      * camera.width
    y = scatter(i, 3) * camera.height + 8.0 * (seconds * 2.0 + F64(i)).sin()
    pen.move_to(x, y)
    pen.line_to(x + camera.radius() * (0.03 + 0.06 * advance * scatter(i, 4)), y + 2.0)
  }

  pen.stroke()
}

// At a thickness of 1, nothing else can be seen.
pub fn draw_haze(pen: Pen, camera: Camera, thickness: F64) {
  if thickness <= 0.0 { return }
  pen.fill_style = "rgb(203 143 88 / {min(thickness, 1.0)})"
  pen.fill_rect(0, 0, camera.width, camera.height)
}
