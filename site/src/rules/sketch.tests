test "a map can't be scored until its last landmark is placed" (level: plain.Level) {
  country = Plain(1, level)
  var sketch = Sketch {}
  for landmark, truth in country.sites {
    expect sketch.pins(country) is none
    expect sketch.missing(country).first() == landmark
    sketch.place(landmark, truth)
  }

  expect sketch.pins(country)?.size == level.landmarks
  expect sketch.missing(country).is_empty()
}

test "placing one landmark five times isn't placing five landmarks" {
  country = Plain(1, :scout)
  first = country.sites.keys()[0]
  var sketch = Sketch {}
  for x in 1..=5 { sketch.place(first, Spot { x }) }
  expect sketch.spots.values() == [Spot { x: 5 }]
  expect sketch.pins(country) is none
}
