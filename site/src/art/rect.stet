import ../rules/point { Point }

// An upright rectangle on the canvas, in pixels.
pub data Rect { left: F64, top: F64, right: F64, bottom: F64 }

pub fn Rect.around(middle: Point, width: F64, height: F64) -> Rect {
  (left, top) = (middle.x - width / 2.0, middle.y - height / 2.0)
  Rect { left, top, right: left + width, bottom: top + height }
}

pub fn Rect.holds(self, other: Rect) -> Bool {
  @left <= other.left and other.right <= @right and @top <= other.top and other.bottom <= @bottom
}

pub fn Rect.overlaps(self, other: Rect) -> Bool {
  @left < other.right and other.left < @right and @top < other.bottom and other.top < @bottom
}

test "a rectangle that slides out of another is held, then overlaps, and then is clear" {
  (large, way) =
    (Rect.around(Point {}, 6.0, 4.0), each(Point(2.0, 0.0), Point(0.0, 1.0)) * each(1.0, -1.0))
  [inside, across, outside] =
    [1.0, 1.5, 3.0].map(times => Rect.around(way * times, 2.0, 2.0)) else panic("there are three")
  expect large.holds(inside) and not large.holds(across)
  expect large.overlaps(across) and not large.overlaps(outside)
}
