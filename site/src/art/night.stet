// The caravan's journey, by lantern light, on the night after the storm.
import browser
import ../rules/caravan { Leg }
import ../rules/point { Point }
import ../rules/sketch { Pin }
import ./brush { Pen, disc, placed, scatter }
import ./camels
import ./camera { Camera, rim }
import ./desert
import ./figures { Shape, line, solid }
import ./framing { Framing, Sign }

const moon: List<Shape> = [solid("#fdf3d4", "M0-25a25 25 0 1 0 22 37a22.5 22.5 0 0 1-22-37z")]
const tick: List<Shape> = [line("white", 2.5, "M-5 0l3.5 4l6.5-8")]
const cross: List<Shape> = [line("white", 2.5, "M-4-4l8 8M4-4l-8 8")]

pub fn paint(pen: Pen, usual: Camera, pins: [Pin], legs: [Leg], time: F64) {
  Framing { camera, signs } =
    Framing(usual, legs, (words, size) => brush.caption_width(pen, words, size))
  trail = caravan.trail(legs, time)
  pen.fill_style = brush.wash(pen, 0.0, camera.horizon(), ["#2a2c44", "#6a6488", "#ffc0b0"])
  pen.fill_rect(0, 0, camera.width, camera.height)
  desert.draw_land(pen, camera)
  desert.draw_landmarks(pen, camera, pins.map(pin => (pin.landmark, Point.at(pin.truth))))
  darken_around(pen, camera, trail[trail.size - 1])
  draw_stars(pen, camera)
  draw_trail(pen, camera, trail)
  for i, leg in legs {
    if leg.is_decided(i, time) { draw_stop(pen, camera, leg, signs[i]) }
  }

  camels.draw(pen, camera, trail)

  // The signs come last, so that no camel or landmark hides one.
  for i, leg in legs {
    if leg.is_decided(i, time) { draw_sign(pen, signs[i]) }
  }
}

// Turns day to night everywhere but within sight of the lantern.
fn darken_around(pen: Pen, camera: Camera, lantern: Point) {
  reach = F64(caravan.sight) / rim * camera.radius() * camera.nearness(lantern)
  placed(pen, camera.show(lantern), 1.0, () => {
    pen.scale(1, camera.flatness() * camera.perspective(lantern))
    light = pen.create_radial_gradient(0, 0, 0, 0, 0, reach * 1.05)
    light.add_color_stop(0, "#fff6dc")
    light.add_color_stop(0.85, "#dcb69c")
    light.add_color_stop(1, "#4f62d4")
    pen.global_composite_operation = :multiply
    pen.fill_style = light
    pen.fill_rect(
      -2.0 * camera.width,
      -3.0 * camera.height,
      4.0 * camera.width,
      6.0 * camera.height,
    )
  })
}

fn draw_stars(pen: Pen, camera: Camera) {
  sky_height = camera.horizon() - 0.17 * camera.radius()
  for i in 0..110 {
    star = Point(scatter(i, 7) * camera.width, scatter(i, 8) * sky_height)
    disc(pen, star, 0.4 + scatter(i, 9), "#fff8e0cc")
  }

  placed(
    pen,
    Point(camera.width * 0.17, sky_height * 0.5),
    camera.radius() * 0.0025,
    () => figures.draw(pen, moon),
  )
}

fn draw_trail(pen: Pen, camera: Camera, trail: [Point]) {
  pen.set_line_dash([1, 8])
  brush.polyline(pen, trail.map(place => camera.show(place)), "#fff3d0", 3.0)
  pen.set_line_dash(List<F64>())
}

fn draw_stop(pen: Pen, camera: Camera, leg: Leg, sign: Sign) {
  stop = leg.stop().point()

  // A landmark that has been found stays lit.
  if leg.outcome == :found {
    desert.stand(pen, camera, stop, figures.of(leg.goal.landmark), shadow: "transparent")
  }

  if sign.is_moved {
    brush.polyline(pen, [camera.show(stop), sign.at], color(sign), 1.5)
  }
}

fn color(sign: Sign) -> Str {
  if sign.label is none { "#1f9d62" } else { "#d8402c" }
}

fn draw_sign(pen: Pen, sign: Sign) {
  disc(pen, sign.at, sign.radius(), color(sign))
  badge = if sign.label is none { tick } else { cross }
  placed(pen, sign.at, sign.size / 14.0, () => figures.draw(pen, badge))
  label = sign.label else return
  brush.caption(pen, label.words, label.at, label.size, color: "#ffe9dc", edge: "#3a2c50")
}
