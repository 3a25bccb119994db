// Words on the canvas, and finding room for them. All of the measures here are in pixels.
import math { tau }
import ../rules/point { Point }
import ./rect { Rect }

// How much room a label takes, in sizes of letter. A plate behind it needs more than bare letters.
pub table Backing | extra_width: F64 | height: F64 {
  bare            | 0.0              | 1.4
  plate           | 0.5              | 1.5
}

pub data Label { words: Text, at: Point, size: F64, width: F64, height: F64 }

// `measure` gives the width of some words, at a size of letter.
pub fn Label.new(
  words: Str,
  at: Point,
  size: F64,
  backing: Backing,
  measure: fn(Str, F64) -> F64,
) -> Label {
  width = measure(words, size) + backing.extra_width * size
  Label { words, at, size, width, height: backing.height * size }
}

pub fn Label.bounds(self) -> Rect { @bounds_at(@at) }
pub fn Label.bounds_at(self, middle: Point) -> Rect { Rect.around(middle, @width, @height) }

// An area of the canvas, and the parts of it that are taken.
pub data Room { area: Rect, taken: List<Rect> }

pub fn Room.is_clear(self, bounds: Rect) -> Bool {
  @area.holds(bounds) and not @taken.any(other => other.overlaps(bounds))
}

// The first of the preferred places where something is clear. Failing those, it looks in widening
// circles around the first, until they're too large for the area. `parts_at` gives what the thing
// would cover at a place.
pub fn Room.find_place(
  self,
  preferred: [Point],
  step: F64,
  parts_at: fn(Point) -> List<Rect>,
) -> Point? {
  for at in preferred {
    if parts_at(at).all(part => @is_clear(part)) { return at }
  }

  var reach = 0.0
  while reach < Point(@area.right - @area.left, @area.bottom - @area.top).length() {
    reach += step
    for turn in 0..32 {
      at = preferred[0] + Point(0.0, reach).turned(tau * F64(turn) / 32.0)
      if parts_at(at).all(part => @is_clear(part)) { return at }
    }
  }

  none
}

test "a thing goes to a preferred place, or else nearby, or has none" {
  room = Room {
    area: Rect.around(Point {}, 100.0, 100.0),
    taken: [Rect.around(Point {}, 20.0, 20.0)],
  }

  (middle, corner) = (Point {}, Point(40, 40))
  expect room.find_place([middle, corner], 5.0, at => [Rect.around(at, 10.0, 10.0)]) == corner
  expect room.find_place([middle], 5.0, at => [Rect.around(at, 10.0, 10.0)]) == Point(0, 15)
  expect room.find_place([middle], 5.0, at => [Rect.around(at, 50.0, 50.0)]) is none
}
