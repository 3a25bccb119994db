// Its first two landmarks are the roofed well and the red tower.
const country = Plain(42, :scout)

fn desk_with_a_well() -> Desk {
  var desk = Desk {}
  desk.press(country, 1, Point(100.0, 0.0), 50.0)
  desk.release(1)
  desk
}

test "a press places one landmark, and moves on to the next" {
  desk = desk_with_a_well()
  expect desk.sketch.spots.get(:roofed_well) == Spot { x: 100 }
  expect desk.next(country) == :red_tower
}

test "a landmark that is taken by its edge moves as far as the pointer does" {
  var desk = desk_with_a_well()
  desk.press(country, 1, Point(130.0, 0.0), 50.0)
  desk.drag(1, Point(130.0, 200.0))
  expect desk.sketch == desk_with_a_well().sketch
  expect desk.preview().spots.values() == [Spot { x: 100, y: 200 }]
  desk.release(1)
  expect desk.sketch.spots.values() == [Spot { x: 100, y: 200 }]
}

test "a landmark that is let go away from the map goes back" {
  var desk = desk_with_a_well()
  desk.press(country, 1, Point(100.0, 0.0), 50.0)
  desk.drag(1, none)
  desk.release(1)
  expect desk == desk_with_a_well()
}

test "a second finger can't take, move or drop anything" {
  var desk = Desk {}
  desk.press(country, 1, Point(100.0, 0.0), 50.0)
  desk.press(country, 2, Point(-500.0, 0.0), 50.0)
  desk.drag(2, Point(-600.0, 0.0))
  desk.release(2)
  expect desk.sketch.spots.is_empty()
  desk.release(1)
  expect desk == desk_with_a_well()
}
