// Maps for the tests of the rules.
import random
import ./landmark { Landmark }
import ./plain { Plain }
import ./point { Point }
import ./report { Report }
import ./sketch { Pin, Sketch }
import ./spot { Spot }

// A cross whose arms are 500 meters long: its middle, and then east, north, west and south.
pub const cross: List<(Int, Int)> = [(0, 0), (500, 0), (0, 500), (-500, 0), (0, -500)]

pub fn pins_of(truth: [(Int, Int)], drawn: [(Int, Int)]) -> List<Pin> {
  List.filled_by(truth.size, i => Pin {
    landmark: Landmark.all[i],
    truth: Spot { x: truth[i].0, y: truth[i].1 },
    drawn: Spot { x: drawn[i].0, y: drawn[i].1 },
  })
}

// A map of plain 42 at Scout, with its places in the tray's order.
pub fn pins_on_42(map: [Point]) -> List<Pin> {
  var pins = moved(Plain(42, :scout), 0.0)
  for i, place in map {
    pins[i].drawn = place.nearest_spot() else panic("the map is on the paper")
  }

  pins
}

pub fn redrawn(plain: Plain, draw: fn(F64, F64) -> (F64, F64)) -> List<Pin> {
  plain.sites.map((landmark, truth) => {
    (x, y) = draw(F64(truth.x), F64(truth.y))
    Pin { landmark, truth, drawn: Spot { x: rounded(x), y: rounded(y) } }
  })
}

// The plain turned counterclockwise, scaled, and then slid.
pub fn moved(
  plain: Plain,
  degrees: F64,
  scale: F64 = 1.0,
  east: F64 = 0.0,
  north: F64 = 0.0,
) -> List<Pin> {
  (cos, sin) = (scale * degrees.to_radians().cos(), scale * degrees.to_radians().sin())
  redrawn(plain, (x, y) => (cos * x - sin * y + east, sin * x + cos * y + north))
}

// The plain as someone might recall it, with each coordinate out by about this many meters.
pub fn blurred(plain: Plain, meters: F64) -> List<Pin> {
  var rng = random.new(plain.number)
  redrawn(plain, (x, y) => (x + meters * rng.normal(), y + meters * rng.normal()))
}

fn rounded(meters: F64) -> Int { meters.round().to_int_clamped(-1000, 1000) }

pub fn report_of(pins: [Pin]) -> Report {
  country = plain.laid_out(Map.of(pins, pin => (pin.landmark, pin.truth)))
  map = Sketch { spots: Map.of(pins, pin => (pin.landmark, pin.drawn)) }
  report.score(country, map) else panic("every landmark was placed")
}
