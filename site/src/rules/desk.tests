import ./maps { desktop }
import ./plain { Level, PlainNumber }
import ./report

// As far from the middle as the paper goes on a very wide screen.
type Meters = Int where -4000 <= it <= 4000

// Its first two landmarks are the roofed well and the red tower.
const country = Plain(42, :scout)

fn desk_with_a_well() -> Desk {
  var desk = Desk {}
  desk.press(country, 1, Point(100.0, 0.0), 50.0)
  desk.release(1, desktop)
  desk
}

test "a press places one landmark, and moves on to the next" {
  desk = desk_with_a_well()
  expect desk.sketch.spots.get(:roofed_well) == Spot { x: 100 }
  expect desk.next(country) == :red_tower
}

test "a landmark that is taken by its edge moves as far as the pointer does" {
  var desk = desk_with_a_well()
  desk.press(country, 1, Point(130.0, 0.0), 50.0)
  desk.drag(1, Point(130.0, 200.0))
  expect desk.sketch == desk_with_a_well().sketch
  expect desk.preview(desktop).spots.values() == [Spot { x: 100, y: 200 }]
  desk.release(1, desktop)
  expect desk.sketch.spots.values() == [Spot { x: 100, y: 200 }]
}

test "a landmark that is let go away from the map goes back" {
  var desk = desk_with_a_well()
  desk.press(country, 1, Point(100.0, 0.0), 50.0)
  desk.drag(1, none)
  desk.release(1, desktop)
  expect desk == desk_with_a_well()
}

test "a second pointer can't take, move or drop anything" {
  var desk = Desk {}
  desk.press(country, 1, Point(100.0, 0.0), 50.0)
  desk.press(country, 2, Point(-500.0, 0.0), 50.0)
  desk.drag(2, Point(-600.0, 0.0))
  desk.release(2, desktop)
  expect desk.sketch.spots.is_empty()
  desk.release(1, desktop)
  expect desk == desk_with_a_well()
}

test "a landmark lands where it's pressed or dragged, anywhere on the paper" (
  x: Meters,
  y: Meters,
  is_dragged: Bool,
) {
  place = Point(F64(x), F64(y))
  var desk = Desk {}
  desk.press(country, 1, if is_dragged { Point {} } else { place }, 50.0)
  if is_dragged { desk.drag(1, place) }
  desk.release(1, desktop)
  expect desk.sketch.spots.values().map(spot => Point.at(spot)) == [place]
}

test "pressing out any turned and shifted copy of a plain earns full marks" (
  number: PlainNumber,
  level: Level,
  east: Meters,
  north: Meters,
) {
  truth = Plain(number, level)
  var desk = Desk {}
  for _, spot in truth.sites {
    desk.press(truth, 1, Point.at(spot).turned(F64(number)) + Point(F64(east), F64(north)), 50.0)
    desk.release(1, desktop)
  }

  expect report.score(truth, desk.sketch)?.marks == 100
}

fn finished(east: Int = 0) -> Desk {
  var desk = Desk {}
  for landmark, spot in country.sites { desk.place(landmark, Spot { ..spot, x: spot.x + east }) }
  desk
}

test "a dragged map waits at the edge, and follows the pointer again when it comes back" {
  var desk = finished()
  desk.press(country, 1, Point(0.0, 100.0), 50.0)
  desk.drag(1, Point(1200.0, 100.0))
  expect desk.preview(desktop) == finished(east: 1262 - 459).sketch
  desk.drag(1, Point(299.6, 100.4))
  desk.release(1, desktop)
  expect desk == finished(east: 300)
}

test "a dragged map settles on the canvas as it is then, though that has shrunk" {
  var desk = finished()
  desk.press(country, 1, Point(0.0, 100.0), 50.0)
  desk.drag(1, Point(800.0, 100.0))
  desk.release(1, Bounds { ..desktop, x: 1147 })
  expect desk == finished(east: 1147 - 459)
}

test "of a pointer on the paper and one on a landmark, only the first moves anything" {
  (paper, well) = (Point(0.0, 100.0), Point(459.0, 373.0))
  places = each([paper, well], [well, paper])
  var desk = finished(), expected = finished(east: if places[0] == paper { 300 } else { 0 })
  expected.place(:roofed_well, Spot { x: 759, y: 373 })
  for pointer, place in places { desk.press(country, pointer, place, 50.0) }
  desk.drag(0, places[0] + Point(300.0, 0.0))
  desk.drag(1, Point(-900.0, -900.0))
  for pointer in [1, 0] { desk.release(pointer, desktop) }
  expect desk == expected
}
