import random
import test_tabs { TestColor }
import ../play
import ../rules/maps { halved_map, report_of, report_on_42 }
import ../rules/plain { Level, Plain, PlainNumber }
import ../rules/spot { Spot }
import ./overlay
import ./pictures { Canvas, Screen, broad_width, search, show_on }

const dark = TestColor { r: 0x33, g: 0x30, b: 0x3d, a: 255 }

// How far from the middle the guesses go, and how small the rest of the map is.
table Guesses | reach: Int | scale: F64 {
  near        | 1000       | 1.0
  magnified   | 1000       | 0.4
  far         | 5000       | 0.05
}

data Round { number: PlainNumber, level: Level, guesses: Guesses, is_heaped: Bool }

// A map with as many guesses as its level can have strays.
fn Round.report(self) -> Report {
  var pins = maps.moved(Plain(@number, @level), F64(@number % 360), scale: @guesses.scale)
  var rng = random.new(@number), guess = Spot {}
  reach = @guesses.reach
  for i in 0..(if @level == :scout { 1 } else { 2 }) {
    if i == 0 or not @is_heaped {
      guess = Spot { x: rng.below(2 * reach + 1) - reach, y: rng.below(2 * reach + 1) - reach }
    }

    pins[(@number + i) % pins.size].drawn = guess
  }

  report_of(pins)
}

fn laid_out(camera: Camera, report: Report) -> List<Tether> {
  lay_out(camera, report, overlay.key_bounds(camera), broad_width)
}

test "each stray is in view, or has a sign in view that points to it" (round: Round, size: Canvas) {
  (camera, report) = (size.above(), round.report())
  tethers = laid_out(camera, report)
  for i, pin in report.stray_pins() {
    (token, stray) = (tethers[i].token, camera.show(report.alignment.apply(Point.at(pin.drawn))))
    expect tethers[i].truth == camera.show(Point.at(pin.truth))
    expect canvas(camera).holds(token.bounds())
    if token.tip is some(tip) {
      by_the_tip = token.at.distance_to(tip) + tip.distance_to(stray)
      expect by_the_tip.is_near(token.at.distance_to(stray), 1e-6)
    } else {
      expect token.at == stray
    }
  }
}

test "each label is whole, and covers no landmark, stray or other label" (
  round: Round,
  size: Canvas,
) {
  (camera, report) = (size.above(), round.report())
  tethers = laid_out(camera, report)
  var others = [overlay.key_bounds(camera)]
    + landmarks(camera, report)
    + tethers.map(tether => tether.token.bounds())
  for tether in tethers {
    expect canvas(camera).holds(tether.label.bounds())
    expect not others.any(other => other.overlaps(tether.label.bounds()))
    others.push(tether.label.bounds())
  }
}

test "where two strays' lines cross, each label is nearer to its own" {
  report = report_on_42(maps.two_strays_map)
  tethers = laid_out(each(Canvas.desktop, :phone).above(), report)
  expect tethers.map(tether => tether.label.words) == ["1,426 m", "1,440 m"]
  for i, own in tethers {
    expect off_line(own.label.at, own) + own.label.size < off_line(own.label.at, tethers[1 - i])
  }
}

fn off_line(at: Point, tether: Tether) -> F64 {
  line = tether.token.at - tether.truth
  line.cross(at - tether.truth).abs() / line.length()
}

test "two strays on one spot don't hide each other" {
  (x, y) = each((0, -900), (0, -5000))
  report = report_on_42(maps.exact_but(:guide, [(:roofed_well, x, y), (:sweep_well, x, y)]))
  tethers = laid_out(each(Canvas.all).above(), report)
  expect not tethers[0].token.bounds().overlaps(tethers[1].token.bounds())
}

test "a stray that the fit carries off the picture has a sign at the edge, and all of its label"
    with test_tabs {
  set_time_limit(180s)
  tab = play.open_results(halved_map, is_still: true)
  play.show_step(tab, "Strays")
  for screen in Screen.all {
    show_on(tab, screen)
    camera = screen.canvas.above()
    expect laid_out(camera, report_on_42(halved_map))[0].label.words == "2,371 m"
    (truth, stray) = (camera.show(Point(459.0, 373.0)), camera.show(Point(-1600.0, -800.0)))
    expect play.color_at(tab, truth) == dark

    // The sign's pointer is where the line leaves the canvas, and is wider than the line.
    pointer = stray.toward(truth, (12.0 - stray.x) / (truth.x - stray.x))
    expect [-4.0, 4.0].all(down => play.color_at(tab, pointer + Point(0.0, down)) == dark)

    // The label's dark plate is on the line. It's as wide as seven letters, and has pale ones on
    // it.
    size = camera.text_size()
    under_line =
      List.filled_by(40, i => truth.toward(pointer, 0.2 + 0.015 * F64(i)) + Point(0.0, size / 2.0))
    hits = under_line.filter(pixel => play.color_at(tab, pixel) == dark)
    start = hits[0] - Point(7.0 * size, -size / 2.0)
    plate = search(tab, start, 48, 1, size / 4.0, shade => shade == dark)
    expect plate[plate.size - 1].x - plate[0].x > 4.0 * size
    expect search(tab, plate[0], 32, 1, size / 8.0, shade => shade.r > 160).size > 4
  }
}

test "a stray turns dark on Strays and Mistakes, and the kept landmarks don't" with test_tabs {
  set_time_limit(120s)
  stray = Point(-700.0, -600.0)
  tab = play.open_results(maps.with_well_at(stray), is_still: true)
  for (step, is_aside) in [
    ("Swaps", false), ("Strays", true), ("Mistakes", true), ("As drawn", false),
  ] {
    play.show_step(tab, step)
    test_tabs.wait(250ms)
    expect play.has_token(tab, stray) == not is_aside
    expect (play.color_at(tab, play.above.show(stray) + Point(25.5, 0.0)) == dark) == is_aside
    expect play.has_token(tab, Point(174.0, -316.0))
  }
}
