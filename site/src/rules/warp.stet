// Bends the whole country as the player's memory bent its landmarks.
import math { pi }
import ./point { Point }
import ./sketch { Pin }
import ./spot { plain_radius }

const cell_meters = 100

// Where the player would have drawn any place. It's a fit like the one that marks the map, except
// that the nearer a landmark is, the more it counts. This is known as moving least squares.
pub fn remembered(pins: [Pin], place: Point) -> Point {
  var true_middle = Point {}, drawn_middle = Point {}
  total = math.sum_of(pins, pin => weight(pin, place))
  for pin in pins {
    true_middle += Point.at(pin.truth) * (weight(pin, place) / total)
    drawn_middle += Point.at(pin.drawn) * (weight(pin, place) / total)
  }

  var twist = Point {}, spread = 0.0
  for pin in pins {
    (truth, drawn) = (Point.at(pin.truth) - true_middle, Point.at(pin.drawn) - drawn_middle)
    twist += Point(truth.dot(drawn), truth.cross(drawn)) * weight(pin, place)
    spread += truth.dot(truth) * weight(pin, place)
  }

  drawn_middle + (place - true_middle) * (twist / spread)
}

fn weight(pin: Pin, place: Point) -> F64 {
  1.0 / (1.0 + place.distance_to(Point.at(pin.truth)).powi(2))
}

// A square of the grid, with its corners in counterclockwise order.
pub data Cell { truth: List<Point>, remembered: List<Point> }

// The squares at the edge are trimmed to the plain's rim.
pub fn grid(pins: [Pin]) -> List<Cell> {
  var cells = List<Cell>()
  for x in -plain_radius..plain_radius by cell_meters {
    for y in -plain_radius..plain_radius by cell_meters {
      square = [(0, 0), (1, 0), (1, 1), (0, 1)].map(((right, up)) => {
        Point(F64(x + right * cell_meters), F64(y + up * cell_meters))
      })

      if square.all(corner => corner.length() >= F64(plain_radius)) { continue }
      truth = square.map(corner => corner / max(corner.length() / F64(plain_radius), 1.0))
      cells.push(Cell { truth, remembered: truth.map(corner => remembered(pins, corner)) })
    }
  }

  cells
}

// The remembered area over the true one. It's 0 where the memory is folded over on itself.
pub fn stretch(cells: [Cell]) -> F64 {
  remembered_area = math.sum_of(cells, cell => area(cell.remembered))
  max(remembered_area, 0.0) / math.sum_of(cells, cell => area(cell.truth))
}

fn area(corners: [Point]) -> F64 {
  (corners[2] - corners[0]).cross(corners[3] - corners[1]) / 2.0
}

pub type Quarter = northeast | northwest | southwest | southeast

fn Cell.quarter(self) -> Quarter {
  angle = (@truth[0] + @truth[2]).angle()
  Quarter.all[(angle / (pi / 2.0)).floor().to_int_clamped().floor_mod(4)]
}

// The quarter of the plain whose area changed most, and its stretch. If all four changed alike,
// there is no such quarter, and the stretch is the whole plain's.
pub fn most_warped(cells: [Cell]) -> (Quarter?, F64) {
  overall = stretch(cells)
  quarters =
    Quarter.all.map(quarter => (quarter, stretch(cells.filter(cell => cell.quarter() == quarter))))
  if quarters.all(((_, amount)) => amount.is_near(overall, 0.01)) { return (none, overall) }
  worst =
    quarters.max_by(((_, amount)) => (amount - 1.0).abs()) else panic("there are four quarters")
  (worst.0, worst.1)
}
