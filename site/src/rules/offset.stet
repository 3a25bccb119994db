import ./point { Point }
import ./spot { Spot }

// A step in whole meters east and north, or the place that it leads to from the middle of the
// plain. Unlike a Point it's exact, and unlike a Spot it can leave the paper.
pub data Offset { x: Int, y: Int }

pub fn Offset.new(x: Int, y: Int) -> Offset { Offset { x, y } }
pub fn Offset.at(spot: Spot) -> Offset { Offset(spot.x, spot.y) }
pub fn Offset.point(self) -> Point { Point(F64(@x), F64(@y)) }

pub fn Offset.nearest(step: Point) -> Offset {
  Offset(step.x.round().to_int_clamped(), step.y.round().to_int_clamped())
}

pub fn Offset.plus(self, other: Offset) -> Offset { Offset(@x + other.x, @y + other.y) }
pub fn Offset.minus(self, other: Offset) -> Offset { Offset(@x - other.x, @y - other.y) }
pub fn Offset.dot(self, other: Offset) -> Int { @x * other.x + @y * other.y }
pub fn Offset.cross(self, other: Offset) -> Int { @x * other.y - @y * other.x }

pub fn Offset.squared_distance_to(self, spot: Spot) -> Int {
  step = Offset.at(spot).minus(self)
  step.dot(step)
}

expect Offset(-9000, 1).squared_distance_to(Spot { x: 1000, y: -1 }) == 100_000_004
