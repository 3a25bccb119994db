import ./maps { blurred, cross, pins_of, quincunx }
import ./plain { Level, Plain, PlainNumber }

test "each landmark goes where it was drawn" (number: PlainNumber, level: Level) {
  pins = blurred(Plain(number, level), 200.0)
  for pin in pins {
    expect remembered(pins, Point.at(pin.truth)).distance_to(Point.at(pin.drawn)) < 0.5
  }
}

test "a map that is turned and halved has an even grid, with a quarter of the area" {
  pins = pins_of(cross, cross.map(at => Point(100.0 - at.y / 2.0, at.x / 2.0)))
  expect remembered(pins, Point(600.0, 800.0)).distance_to(Point(-300.0, 300.0)) < 1e-6
  expect grid(pins).all(cell => stretch([cell]).is_near(0.25, 1e-6))
}

test "the grid covers the plain" {
  covered = math.sum_of(grid(pins_of(cross, cross)), cell => area(cell.truth))
  expect covered.is_near(pi * 1e6, 1e4)
}

test "a landmark that is drawn too far in squeezes its quarter" {
  for i, quarter in Quarter.all {
    var drawn = copy quincunx
    drawn[i] = quincunx[i] / 2.0
    (found, amount) = most_warped(grid(pins_of(quincunx, drawn)))
    expect found == quarter and amount < 0.7
  }
}
