// Maps for the tests of the rules.
import random
import ./bounds { Bounds }
import ./landmark { Landmark }
import ./plain { Level, Plain }
import ./point { Point }
import ./report { Report }
import ./sketch { Pin, Sketch }
import ./spot { Spot }
import ./swaps { Swap }

// The paper that shows in a window of the usual size.
pub const desktop = Bounds { x: 1262, y: 1147 }

// A cross whose arms are 500 meters long: its middle, and then east, north, west and south.
pub const cross: List<(Int, Int)> = [(0, 0), (500, 0), (0, 500), (-500, 0), (0, -500)]

pub fn pins_of(truth: [(Int, Int)], drawn: [(Int, Int)]) -> List<Pin> {
  List.filled_by(truth.size, i => Pin {
    landmark: Landmark.all[i],
    truth: Spot { x: truth[i].0, y: truth[i].1 },
    drawn: Spot { x: drawn[i].0, y: drawn[i].1 },
  })
}

// A map of plain 42 at Scout, with its places in the tray's order.
pub fn pins_on_42(map: [Point]) -> List<Pin> {
  var pins = moved(Plain(42, :scout), 0.0)
  for i, place in map {
    pins[i].drawn = place.nearest_spot() else panic("the map is on the paper")
  }

  pins
}

// A map of plain 42, at the level that has this many landmarks.
pub fn drawn_on_42(map: [(Int, Int)]) -> List<Pin> {
  level = Level.all.first_where(level => level.landmarks == map.size) else panic("no such level")
  var pins = moved(Plain(42, level), 0.0)
  for i, (x, y) in map { pins[i].drawn = Spot { x, y } }
  pins
}

// A map of plain 42 that is exact but for these landmarks.
pub fn exact_but(level: Level, misplaced: [(Landmark, Int, Int)]) -> List<Pin> {
  spots = Map.of(misplaced, ((landmark, x, y)) => (landmark, Spot { x, y }))
  moved(Plain(42, level), 0.0)
    .map(pin => Pin { ..pin, drawn: spots.get(pin.landmark) else pin.truth })
}

// A rough map on which up to three landmarks are guesses, and two may be in each other's places.
pub fn forgetful(plain: Plain) -> List<Pin> {
  var rng = random.stream(plain.number, 9)
  var pins = blurred(plain, F64(rng.below(120)))
  for _ in 0..rng.below(4) {
    pins[rng.below(pins.size)].drawn = Spot { x: rng.below(2001) - 1000, y: rng.below(2001) - 1000 }
  }

  (first, second) = (rng.below(pins.size), rng.below(pins.size))
  if first < second { swaps.exchanged(pins, [Swap { first, second }]) } else { pins }
}

// The same map turned counterclockwise, after east and west have changed places if it's mirrored.
pub fn turned(pins: [Pin], degrees: Int, is_mirrored: Bool = false) -> List<Pin> {
  pins.map(pin => {
    from = Point(F64(if is_mirrored { -pin.drawn.x } else { pin.drawn.x }), F64(pin.drawn.y))
    to = from.turned(F64(degrees).to_radians()).nearest_spot() else panic("it's on the paper")
    Pin { ..pin, drawn: to }
  })
}

pub fn redrawn(plain: Plain, draw: fn(F64, F64) -> (F64, F64)) -> List<Pin> {
  plain.sites.map((landmark, truth) => {
    (x, y) = draw(F64(truth.x), F64(truth.y))
    Pin { landmark, truth, drawn: Spot { x: rounded(x), y: rounded(y) } }
  })
}

// The plain turned counterclockwise, scaled, and then slid.
pub fn moved(
  plain: Plain,
  degrees: F64,
  scale: F64 = 1.0,
  east: F64 = 0.0,
  north: F64 = 0.0,
) -> List<Pin> {
  (cos, sin) = (scale * degrees.to_radians().cos(), scale * degrees.to_radians().sin())
  redrawn(plain, (x, y) => (cos * x - sin * y + east, sin * x + cos * y + north))
}

// The plain as someone might recall it, with each coordinate out by about this many meters.
pub fn blurred(plain: Plain, meters: F64) -> List<Pin> {
  var rng = random.new(plain.number)
  redrawn(plain, (x, y) => (x + meters * rng.normal(), y + meters * rng.normal()))
}

fn rounded(meters: F64) -> Int { meters.round().to_int_clamped(-1000, 1000) }

pub fn report_of(pins: [Pin]) -> Report {
  country = plain.laid_out(Map.of(pins, pin => (pin.landmark, pin.truth)))
  map = Sketch { spots: Map.of(pins, pin => (pin.landmark, pin.drawn)) }
  report.score(country, map) else panic("every landmark was placed")
}
