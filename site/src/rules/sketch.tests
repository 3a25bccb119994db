import ./maps { desktop }

test "a map can't be scored until its last landmark is placed" (level: plain.Level) {
  country = Plain(1, level)
  var sketch = Sketch {}
  for landmark, truth in country.sites {
    expect sketch.pins(country) is none
    expect sketch.missing(country).first() == landmark
    sketch.place(landmark, truth)
  }

  expect sketch.pins(country)?.size == level.landmarks
  expect sketch.missing(country).is_empty()
}

test "placing one landmark five times isn't placing five landmarks" {
  country = Plain(1, :scout)
  first = country.sites.keys()[0]
  var sketch = Sketch {}
  for x in 1..=5 { sketch.place(first, Spot { x }) }
  expect sketch.spots.values() == [Spot { x: 5 }]
  expect sketch.pins(country) is none
}

fn sketch_of(places: [(Int, Int)]) -> Sketch {
  var sketch = Sketch {}
  for i, (x, y) in places { sketch.place(Landmark.all[i], Spot { x, y }) }
  sketch
}

test "a slide stops for all when the first reaches an edge, and goes on along it" {
  var sketch = sketch_of([(0, 0), (1200, -100), (-300, -1000)])
  sketch.slide(Offset(500, 40), desktop)
  expect sketch == sketch_of([(62, 40), (1262, -60), (-238, -960)])
  sketch.slide(Offset(-9000, -9000), desktop)
  expect sketch == sketch_of([(-962, -147), (238, -247), (-1262, -1147)])
}

test "a landmark that a narrowed window hides can be slid back, but no farther out" {
  var sketch = sketch_of([(0, 0), (2000, 0)])
  sketch.slide(Offset(50, 50), desktop)
  expect sketch == sketch_of([(0, 50), (2000, 50)])
  sketch.slide(Offset(-50, 0), desktop)
  expect sketch == sketch_of([(-50, 50), (1950, 50)])
}
