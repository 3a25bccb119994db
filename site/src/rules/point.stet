import ./spot { Coordinate, Spot }

// A position or a step. On the plain it's in meters east and north, and on a canvas it's in pixels
// right and down.
pub data Point { x: F64 = 0.0, y: F64 = 0.0 }
pub Point is vector

pub fn Point.new(x: F64, y: F64) -> Point { Point { x, y } }
pub fn Point.at(spot: Spot) -> Point { Point { x: F64(spot.x), y: F64(spot.y) } }

pub fn Point.length(self) -> F64 { @dot(self).sqrt() }
pub fn Point.distance_to(self, other: Point) -> F64 { (other - self).length() }
pub fn Point.dot(self, other: Point) -> F64 { @x * other.x + @y * other.y }
pub fn Point.cross(self, other: Point) -> F64 { @x * other.y - @y * other.x }

// In radians, counterclockwise from east.
pub fn Point.angle(self) -> F64 { @y.atan2(@x) }

// Multiplies as complex numbers do, which turns by the other's angle and scales by its length.
pub fn Point.times(self, other: Point) -> Point {
  Point(@x * other.x - @y * other.y, @x * other.y + @y * other.x)
}

pub fn Point.turned(self, radians: F64) -> Point { self * Point(radians.cos(), radians.sin()) }

pub fn Point.toward(self, other: Point, fraction: F64) -> Point { self + (other - self) * fraction }

// The nearest whole meter, or none if that is off the paper.
pub fn Point.nearest_spot(self) -> Spot? { Spot { x: try coordinate(@x), y: try coordinate(@y) } }

fn coordinate(meters: F64) -> Coordinate? { Coordinate.of(try meters.round().to_int()) }

expect Point(2999.6, -5000.4).nearest_spot() == Spot { x: 3000, y: -5000 }
expect Point(5001.0, 0.0).nearest_spot() is none
expect Point(2.0, 0.0).turned(90.0.to_radians()).distance_to(Point(0.0, 2.0)) < 1e-9
