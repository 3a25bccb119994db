// The plain is a circle, and this is its radius in meters.
pub const plain_radius = 1000

// A shifted map runs past the plain's rim, so the paper goes this many meters each way. That fills
// a canvas four times as wide as it's high.
pub const paper_reach = 5000

pub type Coordinate = Int where -paper_reach <= it <= paper_reach

// A place in whole meters east (x) and north (y) of the middle of the plain. Whole numbers let the
// marks be worked out exactly.
pub data Spot { x: Coordinate = 0, y: Coordinate = 0 }

pub fn Spot.is_within(self, meters: Int, other: Spot) -> Bool {
  (east, north) = (@x - other.x, @y - other.y)
  east * east + north * north <= meters * meters
}

expect Spot { x: 3, y: 4 }.is_within(5, Spot {})
expect not Spot { x: 3, y: 5 }.is_within(5, Spot {})

pub fn Spot.dot(self, other: Spot) -> Int { @x * other.x + @y * other.y }
pub fn Spot.cross(self, other: Spot) -> Int { @x * other.y - @y * other.x }

pub spec fn squared_distance(a: Spot, b: Spot) -> Int {
  (a.x - b.x) * (a.x - b.x) + (a.y - b.y) * (a.y - b.y)
}
