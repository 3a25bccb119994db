import test_tabs { BrowserTab, TestColor, css }
import ../play
import ../rules/maps
import ./pictures { Screen, search, show_on }

with test_tabs

const cross_red = TestColor { r: 0xd8, g: 0x40, b: 0x2c, a: 255 }

fn open_dawn(map: [Point]) -> BrowserTab {
  tab = play.open_results(map, is_still: true)
  play.show_step(tab, "Caravan")
  tab
}

// The dark edge of a label's letters.
fn is_lettering(color: TestColor) -> Bool {
  color == TestColor { r: 0x3a, g: 0x2c, b: 0x50, a: 255 }
}

test "a caravan that is lost far to the west is in the picture, with its cross and its label" {
  set_time_limit(180s)
  tab = open_dawn(maps.westward_map)
  expect tab.texts(css(".marks")) == ["74"] and tab.is_visible("Finds 4 of 5")
  for screen in Screen.all {
    show_on(tab, screen)
    size = screen.canvas.slanted().text_size()
    red = search(
      tab,
      Point(0.0, screen.canvas.slanted().middle().y),
      24,
      8,
      size / 2.0,
      color => color == cross_red,
    )
    expect not red.is_empty()
    middle = red[0].toward(red[red.size - 1], 0.5)

    // A brown camel stands in the lantern's light.
    over = middle - Point(size, 3.0 * size)
    expect not search(tab, over, 6, 6, size / 3.0, color => color.r > 220 and color.b < 160)
      .is_empty()
    expect not search(tab, over, 6, 6, size / 3.0, color => (color.r, color.g) == (0x7d, 0x4a))
      .is_empty()

    // The label starts clear of the edge, and reaches as far to the left as to the right.
    letters = search(tab, Point(0.0, middle.y + 1.4 * size), 70, 2, size / 5.0, is_lettering)
    (left, right) = (letters[0].x, letters[letters.size - 1].x)
    expect left > 0.0
      and right - left > 3.5 * size
      and ((left + right) / 2.0 - middle.x).abs() < size / 2.0
  }
}

test "no label is covered by the tick of the next leg" {
  set_time_limit(180s)
  tab = open_dawn(maps.exact_map.map(place => place + Point(300.0, -300.0)))
  show_on(tab, :phone)
  label = Screen.phone.canvas.slanted().show(Point(474.0, -616.0)) + Point(-32.0, 22.0)
  expect not search(tab, label, 32, 4, 2.0, is_lettering).is_empty()
  expect search(tab, label, 32, 4, 2.0, color => (color.r, color.g) == (0x1f, 0x9d)).is_empty()
}
