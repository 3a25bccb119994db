import ./maps { cross, moved, pins_of }
import ./plain { Level, Plain, PlainNumber }
import ./point { Point }

type Degrees = Int where -180 <= it <= 180
type Slide = Int where -150 <= it <= 150
type Percent = Int where 30 <= it <= 100

test "a map that is only shifted, turned or shrunk has full marks" (
  number: PlainNumber,
  level: Level,
  degrees: Degrees,
  east: Slide,
  north: Slide,
  size: Percent,
) {
  pins = moved(
    Plain(number, level),
    F64(degrees),
    scale: F64(size) / 100.0,
    east: F64(east),
    north: F64(north),
  )
  claim is_spread_out(pins)
  expect shape_marks(pins) == 100
}

test "a stretched map loses marks" {
  // The squared correlation is 700² / (500 * 1060), which leaves an error of 27.5%.
  expect shape_marks(pins_of(cross, [
    Point(0, 0), Point(900, 0), Point(0, 500), Point(-900, 0), Point(0, -500),
  ])) == 73
}

test "a mirror image is no turn of the truth" {
  expect shape_marks(pins_of(cross, cross.map(at => Point(-at.x, at.y)))) == 0
}

// Landmarks that stood in a line would look the same in a mirror, and nothing rules that out.
test "no plain's mirror image has full marks" {
  set_time_limit(120s)
  level = each(Level.all)
  for number in 1..=plain.plain_count {
    expect shape_marks(maps.redrawn(Plain(number, level), (x, y) => (-x, y))) < 100
  }
}

test "a map with everything on one spot has no marks, and is only slid" {
  pins = pins_of(cross, List.filled(5, Point(30, -40)))
  expect shape_marks(pins) == 0
  expect best_fit(pins) == Fit { cos: 5, sin: 0, east: -150, north: 200, unit: 5 }
}

test "the fit undoes a quarter turn, a halving and a slide" {
  found = best_fit(pins_of(cross, cross.map(at => Point(100.0 - at.y / 2.0, at.x / 2.0))))
  expect (found.cos, found.sin) == (0, -2 * found.unit)
  expect (found.east, found.north) == (0, 200 * found.unit)
}

test "the largest numbers don't overflow" {
  corners = List.filled_by(9, i => if i % 2 == 0 { Point(5000, 5000) } else { Point(-5000, -5000) })
  expect shape_marks(pins_of(corners, corners)) == 100
  expect best_fit(pins_of(corners, corners)).east == 0
}
