import ./maps { desktop }
import ./report

test "a map can't be scored until its last landmark is placed" (level: plain.Level) {
  country = Plain(1, level)
  var sketch = Sketch {}
  for landmark, truth in country.sites {
    expect sketch.pins(country) is none
    expect sketch.missing(country).first() == landmark
    sketch.place(landmark, truth)
  }

  expect sketch.pins(country)?.size == level.landmarks
  expect sketch.missing(country).is_empty()
}

test "placing one landmark five times isn't placing five landmarks" {
  country = Plain(1, :scout)
  first = country.sites.keys()[0]
  var sketch = Sketch {}
  for x in 1..=5 { sketch.place(first, Spot { x }) }
  expect sketch.spots.values() == [Spot { x: 5 }]
  expect sketch.pins(country) is none
}

fn sketch_of(places: [Point]) -> Sketch {
  var sketch = Sketch {}
  for i, place in places { sketch.place(Landmark.all[i], maps.spot_at(place)) }
  sketch
}

test "a slide stops for all when the first reaches an edge, and goes on along it" {
  var sketch = sketch_of([Point(0, 0), Point(1200, -100), Point(-300, -1000)])
  sketch.slide(Offset(500, 40), desktop)
  expect sketch == sketch_of([Point(62, 40), Point(1262, -60), Point(-238, -960)])
  sketch.slide(Offset(-9000, -9000), desktop)
  expect sketch == sketch_of([Point(-962, -147), Point(238, -247), Point(-1262, -1147)])
}

test "a landmark that a narrowed window hides can be slid back, but no farther out" {
  var sketch = sketch_of([Point(0, 0), Point(2000, 0)])
  sketch.slide(Offset(50, 50), desktop)
  expect sketch == sketch_of([Point(0, 50), Point(2000, 50)])
  sketch.slide(Offset(-50, 0), desktop)
  expect sketch == sketch_of([Point(-50, 50), Point(1950, 50)])
}

test "a map turns about the average of its places" {
  var sketch = sketch_of([Point(400, 200), Point(0, 200), Point(-100, 200)])
  expect sketch.turn(90.0, desktop)
  expect sketch.spots == sketch_of([Point(100, 500), Point(100, 100), Point(100, 0)]).spots
}

test "five turns to the right take plain 42's roofed well to (525, 290)" {
  var sketch = Sketch { spots: Plain(42, :scout).sites }
  for _ in 0..5 { expect sketch.turn(-2.0, desktop) }
  expect sketch.spots[:roofed_well] == Spot { x: 525, y: 290 }
}

test "a turn is refused only if it would take a landmark past the edge" {
  (x, has_room) = each((1245.0, true), (1246.0, false))
  before = sketch_of([Point(x, 500), Point(x, -500)])
  var sketch = copy before
  expect sketch.turn(each(2.0, -2.0), desktop) == has_room
  expect (sketch == before) == not has_room
}

test "a landmark that a narrowed window hides can be turned back, but no farther out" {
  var sketch = sketch_of([Point(0, -500), Point(2000, 500)])
  expect not sketch.turn(-2.0, desktop)
  expect sketch.turn(2.0, desktop)
}

type Presses = Int where 0 <= it <= 400

test "however often an exact map is turned and slid, it keeps full marks and can be put back" (
  number: plain.PlainNumber,
  level: plain.Level,
  presses: Presses,
) {
  (country, roomy) = (Plain(number, level), Bounds { x: 5000, y: 5000 })
  var sketch = Sketch { spots: country.sites }
  for _ in 0..presses {
    expect sketch.turn(2.0, roomy)
    sketch.slide(Offset(3, -1), roomy)
  }

  expect report.score(country, sketch)?.marks == 100
  sketch.slide(Offset(-3 * presses, presses), roomy)
  for _ in 0..presses { expect sketch.turn(-2.0, roomy) }
  expect sketch.spots == country.sites
}
