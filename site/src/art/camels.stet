// A string of camels, which follow one another along a trail.
import browser
import math { pi }
import ../rules/point { Point }
import ./brush { Pen }
import ./camera { Camera }
import ./figures { Shape, line, solid }
import ./rect { Rect }

const meters_apart = 115.0
const hide: Literal = "#7d4a2a"

const body: List<Shape> = [
  solid(
    hide,
    "M-27-32q-4-14 8-19q9-20 22-5q8 8 15 11q8 2 9-14q1-9 9-7l9 4q2 5-4 5l-6 1q0 24-19 24q-20 7-43 0z",
  ),
  line(hide, 2.0, "M-26-42q-7 5-6 16"),
  solid("#c23b2e", "M-19-52q9-20 23-5l2 21h-25z"),
  line("#f6cf6a", 2.5, "M-18-40h23"),
]

const rider: List<Shape> = [
  line("#2a1a22", 1.8, "M-4-66l30-28"),
  solid("#3f4f94", "M-17-56l4-23h10l5 20l3 14l-7 1l-3-11z"),
  solid("#f4e6cf", "M-14-84a6 6 0 1 1 12 0a6 6 0 1 1-12 0"),
  solid("#fff6c066", "M14-87a12 12 0 1 1 24 0a12 12 0 1 1-24 0"),
  solid("#fffbe0", "M22-92h8v11h-8z"),
]

// They keep their size and spacing when the view is drawn back, so that they can still be seen.
pub fn draw(pen: Pen, camera: Camera, trail: [Point]) {
  for rank in reverse 0..3 {
    walked = length(trail) - meters_apart * F64(rank) / camera.zoom
    if walked < 0.0 { continue }
    (place, faces_west) = along(trail, walked)
    brush.placed(pen, camera.show(place), scale(camera, place), () => {
      if faces_west { pen.scale(-1, 1) }
      draw_legs(pen, walked * camera.zoom / 28.0)
      figures.draw(pen, body)
      if rank == 0 { figures.draw(pen, rider) }
    })
  }
}

fn scale(camera: Camera, place: Point) -> F64 {
  camera.radius() * camera.perspective(place) * 0.0014
}

// What a camel that stands there covers, with its rider and lantern, whichever way it faces.
pub fn bounds(camera: Camera, place: Point) -> Rect {
  (feet, unit) = (camera.show(place), scale(camera, place))
  Rect.around(feet - Point(0.0, 49.5 * unit), 76.0 * unit, 99.0 * unit)
}

fn draw_legs(pen: Pen, stride: F64) {
  brush.disc(pen, Point {}, 30.0, "#5a321e33", flatness: 0.2)
  for i, x in [-22.0, -17.0, 8.0, 13.0] {
    swing = 8.0 * (stride + pi * F64(i)).sin()
    brush.polyline(
      pen,
      [Point(x, -34.0), Point(x + 2.0 + swing * 0.6, -16.0), Point(x + swing, 0.0)],
      hide,
      3.5,
    )
  }
}

fn length(trail: [Point]) -> F64 {
  math.sum_of_pairs(trail[..trail.size - 1], trail[1..], (from, to) => from.distance_to(to))
}

// The place that is this many meters along the trail, and whether the trail runs west there.
fn along(trail: [Point], meters: F64) -> (Point, Bool) {
  var left = meters, found = (trail[0], false)
  for i in 1..trail.size {
    step = trail[i] - trail[i - 1]
    if left > 0.0 and step.length() > 0.01 {
      found = (trail[i - 1] + step * min(left / step.length(), 1.0), step.x < 0.0)
    }

    left -= step.length()
  }

  found
}

expect along([Point {}, Point(0.0, 10.0), Point(-8.0, 10.0)], 14.0) == (Point(-4.0, 10.0), true)
