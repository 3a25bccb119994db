// The strays of a map that has been fitted, each joined to its true place.
import browser
import ../rules/findings
import ../rules/landmark { Landmark }
import ../rules/point { Point }
import ../rules/report { Report }
import ../rules/sketch { Pin }
import ./brush { Pen }
import ./camera { Camera }
import ./chart
import ./label { Label, Room }
import ./rect { Rect }

pub const color: Literal = "#33303d"

// Where the parts of a stray's picture go. All of its measures are in pixels.
pub data Tether { landmark: Landmark, truth: Point, token: Token, label: Label }

// A token that has a tip is a sign, which points to a stray that can't be shown.
pub data Token { at: Point, radius: F64, tip: Point? = none }

// Nothing goes on the `key`. `measure` gives the width of some words, at a size of letter.
pub fn lay_out(
  camera: Camera,
  report: Report,
  key: Rect,
  measure: fn(Str, F64) -> F64,
) -> List<Tether> {
  var tethers = List<Tether>(), room = Room { area: canvas(camera), taken: [key] }
  for pin in report.stray_pins() {
    truth = true_place(camera, pin)
    token = Token(truth, fitted(camera, report, pin), camera.token_radius(), room)
    words = findings.meters(report.mistake(pin))
    label = Label(words, truth, camera.distance_size(), :plate, measure)
    room.taken.push(token.bounds())
    tethers.push(Tether { landmark: pin.landmark, truth, token, label })
  }

  room.taken.extend(landmarks(camera, report))
  for i in 0..tethers.size {
    // A label on the other stray's line could be read as that one's.
    var in_the_way = (tethers[..i] + tethers[i + 1..]).flat_map(other => other.line_bounds())
    in_the_way.extend(room.taken)
    tethers[i].place_label(Room { area: room.area, taken: in_the_way })
    room.taken.push(tethers[i].label.bounds())
  }

  tethers
}

// The true places, and the kept landmarks' tokens.
fn landmarks(camera: Camera, report: Report) -> List<Rect> {
  across = 2.4 * camera.token_radius()
  middles = report.pins.map(pin => true_place(camera, pin))
    + report.mended.map(pin => fitted(camera, report, pin))
  middles.map(at => Rect.around(at, across, across))
}

fn true_place(camera: Camera, pin: Pin) -> Point { camera.show(Point.at(pin.truth)) }

fn fitted(camera: Camera, report: Report, pin: Pin) -> Point {
  camera.show(report.alignment.apply(Point.at(pin.drawn)))
}

fn canvas(camera: Camera) -> Rect {
  Rect { left: 0.0, top: 0.0, right: camera.width, bottom: camera.height }
}

// A stray gets a sign if it would be cut off, or its middle would be on the key or another stray.
// The sign goes as far out along its line as it's whole, and clear of those.
fn Token.new(truth: Point, stray: Point, full_radius: F64, room: Room) -> Token {
  token = Token { at: stray, radius: full_radius }
  middle = Rect.around(stray, token.radius, token.radius)
  if room.area.holds(token.bounds()) and room.is_clear(middle) { return token }

  (way, radius) = ((stray - truth) / truth.distance_to(stray), 0.7 * token.radius)
  var reach = min(truth.distance_to(stray) - 2.0 * radius, room.area.right + room.area.bottom)
  loop {
    at = truth + way * reach
    sign = Token { at, radius, tip: at + way * (2.0 * radius) }
    if reach <= 0.0 or room.is_clear(sign.bounds()) { return sign }
    reach -= 1.0
  }
}

fn Token.bounds(self) -> Rect {
  tip = @tip else @at
  Rect {
    left: min(@at.x - @radius, tip.x),
    top: min(@at.y - @radius, tip.y),
    right: max(@at.x + @radius, tip.x),
    bottom: max(@at.y + @radius, tip.y),
  }
}

// Points along the line, which are too close together for a label to fit between them.
fn Tether.line_bounds(self) -> List<Rect> {
  steps = 1 + (@truth.distance_to(@token.at) / @label.size).to_int_clamped()
  List.filled_by(steps, i => Rect.around(@truth.toward(@token.at, F64(i) / F64(steps)), 2.0, 2.0))
}

// Moves the label to a free place on the line, or else beside it. If the canvas has none, the label
// stays on the true place.
fn Tether.place_label(edit self, room: Room) {
  on_line = [0.5, 0.4, 0.6, 0.3, 0.7, 0.2, 0.8].map(fraction => @truth.toward(@token.at, fraction))
  @label.at = room.find_place(on_line, @label.size / 2.0, at => [@label.bounds_at(at)]) else @truth
}

pub fn Tether.draw_line(self, pen: Pen) {
  pen.set_line_dash([6, 7])
  brush.polyline(pen, [@truth, @token.at], color, 2.5)
  pen.set_line_dash(List<F64>())
  brush.disc(pen, @truth, 3.5, color)
}

pub fn Tether.draw_token(self, pen: Pen) {
  Token { at, radius, tip } = @token
  if tip is some(point) {
    // The pointer's two sides just touch the disc.
    sides = [60.0, -60.0].map(degrees => at + (point - at).turned(degrees.to_radians()) / 2.0)
    brush.outline(pen, sides + [point])
    pen.fill_style = color
    pen.fill()
  }

  brush.disc(pen, at, radius, color)
  chart.draw_emblem(pen, @landmark, at, 0.9 * radius, tint: chart.pale)
}

pub fn Tether.draw_label(self, pen: Pen) {
  Rect { left, top, right, bottom } = @label.bounds()
  pen.fill_style = color
  pen.fill_rect(left, top, right - left, bottom - top)
  brush.caption(pen, @label.words, @label.at, @label.size, color: chart.pale, edge: "transparent")
}
