import ./offset { Offset }
import ./spot { Coordinate, Spot }

// The part of the paper that is on the canvas, as how many meters it goes each way from the middle.
pub data Bounds { x: Coordinate, y: Coordinate }

// As much of a step as a landmark there can take, on each axis. One that is already out of bounds,
// because the window was narrowed, can only come back.
pub fn Bounds.shorten(self, step: Offset, from: Spot) -> Offset {
  Offset(shortened(step.x, from.x, @x), shortened(step.y, from.y, @y))
}

pub fn Bounds.allows(self, from: Spot, to: Spot) -> Bool {
  step = Offset.at(to).minus(Offset.at(from))
  @shorten(step, from) == step
}

fn shortened(step: Int, from: Coordinate, edge: Coordinate) -> Int {
  step.clamp(min(-edge - from, 0), max(edge - from, 0))
}

expect [-500, -50, 50].map(step => shortened(step, 80, 100)) == [-180, -50, 20]
expect [-500, -10, 10].map(step => shortened(step, 130, 100)) == [-230, -10, 0]
