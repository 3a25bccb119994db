// Maps for all the tests. A map is a list of Points, in meters east and north and in the tray's
// order. Pairing one with the truth gives pins.
import random
import ./bounds { Bounds }
import ./landmark { Landmark }
import ./plain { Level, Plain }
import ./point { Point }
import ./report { Report }
import ./sketch { Pin, Sketch }
import ./spot { Spot }
import ./swaps { Swap }

// The paper that shows in a window of the usual size.
pub const desktop = Bounds { x: 1262, y: 1147 }

// A cross whose arms are 500 meters long: its middle, and then east, north, west and south.
pub const cross: List<Point> = [
  Point(0, 0), Point(500, 0), Point(0, 500), Point(-500, 0), Point(0, -500),
]

// One landmark in each quarter, in the order of the quarters, and one in the middle.
pub const quincunx: List<Point> = [
  Point(600, 600), Point(-600, 600), Point(-600, -600), Point(600, -600), Point(0, 0),
]

// Plain 42 at Scout: its roofed well, red tower, white tower, palm and dead tree.
pub const exact_map: List<Point> = [
  Point(459, 373), Point(-356, 512), Point(354, -693), Point(-546, -109), Point(174, -316),
]

// A map of plain 42 that has every kind of fault. The figures that the tests expect of it were
// worked out apart from this program.
pub const rough_map: List<Point> = [
  Point(500, 300), Point(-350, 150), Point(250, -500), Point(-50, 500), Point(350, -100),
]

// A map of plain 42 whose last leg fails at (-1350, -100).
pub const westward_map: List<Point> = [
  Point(659, 373), Point(-156, 512), Point(354, -693), Point(-1150, -100), Point(374, -316),
]

// A map of plain 42 whose roofed well is a guess. The rest are within 51 meters of the truth.
pub const forgetful_map: List<Point> = [
  Point(-700, -600), Point(-330, 540), Point(380, -650), Point(-570, -80), Point(150, -340),
]

// A map of plain 42 at half its size, whose roofed well is a stray. The fit carries that off the
// picture.
pub const halved_map: List<Point> = [
  Point(-800, -400), Point(-178, 256), Point(177, -346), Point(-273, -54), Point(87, -158),
]

// A map of plain 151. Its wells are exact, its towers are swapped, and its palm is a guess.
pub const misread_map: List<Point> = [
  Point(-238, 602), Point(-14, -617), Point(262, 590), Point(-489, -489), Point(569, -80),
]

// A map of plain 42 at Guide. Its roofed well and palm are swapped, and its dead tree is a stray.
pub const pair_and_stray_map =
  exact_but(:guide, [(:roofed_well, 717, -86), (:palm, -509, 283), (:dead_tree, 300, 700)])

// A map of plain 42 at Guide, with two strays whose lines cross.
pub const two_strays_map = exact_but(:guide, [(:domed_well, -700, -100), (:dead_tree, 300, 700)])

pub fn true_map(plain: Plain) -> List<Point> { plain.sites.values().map(spot => Point.at(spot)) }

// A map of plain 42 that is exact but for these landmarks.
pub fn exact_but(level: Level, misplaced: [(Landmark, Int, Int)]) -> List<Point> {
  places = Map.of(misplaced, ((landmark, x, y)) => (landmark, Point(F64(x), F64(y))))
  Plain(42, level).sites.map((landmark, truth) => places.get(landmark) else Point.at(truth))
}

// A map of plain 42 at Scout that is exact but for the roofed well.
pub fn with_well_at(place: Point) -> List<Point> { [place] + exact_map[1..] }

pub fn spot_at(place: Point) -> Spot { place.nearest_spot() else panic("it's on the paper") }

pub fn pins_of(truth: [Point], drawn: [Point]) -> List<Pin> {
  List.filled_by(truth.size, i => Pin {
    landmark: Landmark.all[i],
    truth: spot_at(truth[i]),
    drawn: spot_at(drawn[i]),
  })
}

// Pairs a map with plain 42, at the level that has this many landmarks.
pub fn pins_on_42(map: [Point]) -> List<Pin> {
  var pins = moved(Plain(42, plain.level_with(map.size)), 0.0)
  for i, place in map { pins[i].drawn = spot_at(place) }
  pins
}

// A rough map on which up to three landmarks are guesses, and two may be in each other's places.
pub fn forgetful(plain: Plain) -> List<Pin> {
  var rng = random.stream(plain.number, 9)
  var pins = blurred(plain, F64(rng.below(120)))
  for _ in 0..rng.below(4) {
    pins[rng.below(pins.size)].drawn = Spot { x: rng.below(2001) - 1000, y: rng.below(2001) - 1000 }
  }

  (first, second) = (rng.below(pins.size), rng.below(pins.size))
  if first < second { swaps.exchanged(pins, [Swap { first, second }]) } else { pins }
}

// The same map turned counterclockwise, after east and west have changed places if it's mirrored.
pub fn turned(pins: [Pin], degrees: Int, is_mirrored: Bool = false) -> List<Pin> {
  pins.map(pin => {
    from = Point(F64(if is_mirrored { -pin.drawn.x } else { pin.drawn.x }), F64(pin.drawn.y))
    Pin { ..pin, drawn: spot_at(from.turned(F64(degrees).to_radians())) }
  })
}

pub fn redrawn(plain: Plain, draw: fn(F64, F64) -> (F64, F64)) -> List<Pin> {
  plain.sites.map((landmark, truth) => {
    (x, y) = draw(F64(truth.x), F64(truth.y))
    Pin { landmark, truth, drawn: Spot { x: rounded(x), y: rounded(y) } }
  })
}

// The plain turned counterclockwise, scaled, and then slid.
pub fn moved(
  plain: Plain,
  degrees: F64,
  scale: F64 = 1.0,
  east: F64 = 0.0,
  north: F64 = 0.0,
) -> List<Pin> {
  (cos, sin) = (scale * degrees.to_radians().cos(), scale * degrees.to_radians().sin())
  redrawn(plain, (x, y) => (cos * x - sin * y + east, sin * x + cos * y + north))
}

// The plain as someone might recall it, with each coordinate out by about this many meters.
pub fn blurred(plain: Plain, meters: F64) -> List<Pin> {
  var rng = random.new(plain.number)
  redrawn(plain, (x, y) => (x + meters * rng.normal(), y + meters * rng.normal()))
}

fn rounded(meters: F64) -> Int { meters.round().to_int_clamped(-1000, 1000) }

pub fn report_of(pins: [Pin]) -> Report {
  country = plain.laid_out(Map.of(pins, pin => (pin.landmark, pin.truth)))
  map = Sketch { spots: Map.of(pins, pin => (pin.landmark, pin.drawn)) }
  report.score(country, map) else panic("every landmark was placed")
}

pub fn report_on_42(map: [Point]) -> Report { report_of(pins_on_42(map)) }
