// Where a place on the plain appears on a canvas.
import ../rules/bounds { Bounds }
import ../rules/point { Point }
import ../rules/spot { paper_reach, plain_radius }

pub const rim = F64(plain_radius)

// The size is the canvas's, in CSS pixels. A map is seen from above, and the desert at a slant.
// A zoom under 1 draws the view back, which shrinks the plain and leaves the sky as it is.
pub data Camera { width: F64, height: F64, is_slanted: Bool = false, zoom: F64 = 1.0 }

// The plain's radius in pixels before any zoom, which everything else is sized by.
pub fn Camera.radius(self) -> F64 {
  if @is_slanted { min(@width * 0.475, @height * 0.52) } else { min(@width, @height) * 0.435 }
}

pub fn Camera.text_size(self) -> F64 { (@radius() * 0.034).clamp(10.0, 16.0) }

// The size of letter for how far out a landmark is.
pub fn Camera.distance_size(self) -> F64 { @text_size() * 1.15 }

pub fn Camera.token_radius(self) -> F64 { max(@radius() * 0.085, 18.0) }

pub fn Camera.middle(self) -> Point {
  Point(@width / 2.0, @height / 2.0 + (if @is_slanted { 0.2 * @radius() } else { 0.0 }))
}

// How large something looks there, where 1 is how it would look in the middle. The perspective is
// slight, since a strong one would shift everyone's map to the north.
pub fn Camera.perspective(self, place: Point) -> F64 {
  if @is_slanted { 1.0 / (1.0 + 0.1 * @zoom * place.y / rim) } else { 1.0 }
}

// The same, but shrunk by the zoom.
pub fn Camera.nearness(self, place: Point) -> F64 { @zoom * @perspective(place) }

// How tall a circle on the ground looks, for its width.
pub fn Camera.flatness(self) -> F64 {
  if @is_slanted { 0.56 } else { 1.0 }
}

pub fn Camera.show(self, place: Point) -> Point {
  @middle() + Point(place.x, -place.y * @flatness()) * (@nearness(place) * @radius() / rim)
}

pub fn Camera.place_on_map(self, pixel: Point) -> Point {
  require not @is_slanted, @zoom == 1.0

  Point(pixel.x - @middle().x, @middle().y - pixel.y) * rim / @radius()
}

pub fn Camera.nearest_in_view(self, place: Point) -> Point {
  corner = @place_on_map(Point(@width, 0.0))
  Point(place.x.clamp(-corner.x, corner.x), place.y.clamp(-corner.y, corner.y))
}

// The paper that a map shows, as far as the middles of the canvas's outermost pixels.
pub fn Camera.bounds(self) -> Bounds {
  corner = @place_on_map(Point(@width - 0.5, 0.5))
  Bounds {
    x: corner.x.floor().to_int_clamped(0, paper_reach),
    y: corner.y.floor().to_int_clamped(0, paper_reach),
  }
}

pub fn Camera.horizon(self) -> F64 { @middle().y - 0.64 * @radius() }

test "north is up, and far things are drawn closer together" {
  above = Camera { width: 1200.0, height: 1000.0 }
  expect above.show(Point(1000.0, 1000.0)) == Point(1035.0, 65.0)
  expect above.place_on_map(Point(1035.0, 65.0)) == Point(1000.0, 1000.0)
  lookout = Camera { ..above, is_slanted: true }
  (far, near) = (lookout.show(Point(500.0, 500.0)), lookout.show(Point(500.0, -500.0)))
  expect 600.0 < far.x < near.x and far.y < near.y
}

test "the bounds end just inside the canvas, or where the paper does" (width: u16, height: u16) {
  above = Camera { width: F64(width) + 1.0, height: F64(height) + 1.0 }
  Bounds { x, y } = above.bounds()
  (first, last) = (above.show(Point(F64(-x), F64(y))), above.show(Point(F64(x), F64(-y))))
  expect first.x >= 0.0 and first.y >= 0.0 and last.x < above.width and last.y < above.height
  beyond = above.show(Point(F64(-x - 1), F64(y + 1)))
  expect (beyond.x < 1.0 or x == 5000) and (beyond.y < 1.0 or y == 5000)
}
