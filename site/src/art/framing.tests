import random
import ../rules/maps
import ../rules/plain { Level, Plain, PlainNumber }
import ../rules/spot { Coordinate, Spot }
import ./camels
import ./pictures { Canvas, broad_width }

type Blunder = rough | shifted(Spot) | heaped(Spot) | wild

data Round { number: PlainNumber, level: Level, blunder: Blunder }

fn Round.legs(self) -> List<Leg> {
  var pins = maps.blurred(Plain(@number, @level), 200.0), rng = random.new(@number)
  for edit pin in pins {
    pin.drawn = match @blunder {
      :rough => pin.drawn
      :shifted(by) => on_paper(pin.drawn.x + by.x, pin.drawn.y + by.y)
      :heaped(spot) => spot
      :wild => on_paper(rng.below(14_000) - 7000, rng.below(14_000) - 7000)
    }
  }

  caravan.journey(pins)
}

fn on_paper(x: Int, y: Int) -> Spot { Spot { x: x.clamp(-5000, 5000), y: y.clamp(-5000, 5000) } }

fn framed(canvas: Canvas, legs: [Leg]) -> Framing { Framing(canvas.slanted(), legs, broad_width) }

fn is_on_the_sand(canvas: Canvas, drawn: Rect) -> Bool {
  0.0 <= drawn.left < drawn.right <= canvas.width
    and canvas.slanted().horizon() <= drawn.top < drawn.bottom <= canvas.height
}

test "the caravan is in the picture all night, and under the horizon" (
  round: Round,
  canvas: Canvas,
) {
  legs = round.legs()
  camera = framed(canvas, legs).camera
  expect camera.horizon() == canvas.slanted().horizon()
  for moment in 0..=10 * legs.size {
    trail = caravan.trail(legs, F64(moment) / 10.0)
    expect is_on_the_sand(canvas, camels.bounds(camera, trail[trail.size - 1]))
  }
}

test "the caravan is in the picture in the smallest windows too" (round: Round) {
  (width, height) = each((168.0, 260.0), (320.0, 166.0))
  legs = round.legs()
  trail = caravan.trail(legs, F64(legs.size))
  camera = drawn_back(Camera { width, height, is_slanted: true }, trail)
  room = Rect { left: 0.0, top: camera.horizon(), right: width, bottom: height }
  expect trail.all(corner => room.holds(camels.bounds(camera, corner)))
}

test "the view is drawn back only if the caravan would leave it" (round: Round, canvas: Canvas) {
  (legs, usual) = (round.legs(), canvas.slanted())
  trail = caravan.trail(legs, F64(legs.size))
  fits = trail.all(corner => is_on_the_sand(canvas, camels.bounds(usual, corner)))
  expect (framed(canvas, legs).camera == usual) == fits
}

test "a caravan that is 10 km south, level with the usual camera or behind it, is in the picture" {
  (canvas, south) = (each(Canvas.desktop, :phone), each(10_000, 10_400))
  trail = [Point(0.0, -F64(south))]
  expect is_on_the_sand(canvas, camels.bounds(drawn_back(canvas.slanted(), trail), trail[0]))
}

test "each sign is all on the sand, and covers neither another nor the rider at a stop" (
  round: Round,
  canvas: Canvas,
) {
  legs = round.legs()
  Framing { camera, signs } = framed(canvas, legs)
  expect signs.map(sign => sign.label is none) == legs.map(leg => leg.outcome == :found)
  var others = List<Rect>()
  for i, sign in signs {
    if sign.label is some(label) { expect sign.bounds().has(label.bounds()) }
    for part in sign.bounds() {
      expect is_on_the_sand(canvas, part)
      expect not others.any(other => other.overlaps(part))
    }

    others += sign.bounds()
    expect not others.any(other => other.overlaps(camels.bounds(camera, legs[i].stop().point())))
  }
}

test "signs that are in nothing's way stay just under their stops" {
  canvas = each(Canvas.desktop, :phone)
  legs = caravan.journey(maps.pins_on_42(maps.with_well_at(Point(800.0, 680.0))))
  for i, sign in framed(canvas, legs).signs {
    expect sign.at == canvas.slanted().show(legs[i].stop().point()) + Point(0.0, sign.size)
    expect not sign.is_moved
    expect sign.label?.words == if i == 4 { "No roofed well" } else { none }
  }
}
