// What the tests of the pictures share.
import test_tabs { BrowserTab, TestColor, wait }
import ../play { Device }
import ../rules/point { Point }
import ./camera { Camera }

pub table Canvas    | width: F64 | height: F64 {
  desktop           | 880.0      | 800.0
  wide              | 3040.0     | 760.0
  tall              | 500.0      | 1400.0
  phone             | 390.0      | 390.0
  small_phone       | 320.0      | 295.0
  phone_on_its_side | 267.0      | 375.0
}

pub fn Canvas.above(self) -> Camera { Camera { width: @width, height: @height } }
pub fn Canvas.slanted(self) -> Camera { Camera { ..@above(), is_slanted: true } }

// The width of some words whose letters are as wide as those of a broad font.
pub fn broad_width(words: Str, size: F64) -> F64 { 0.62 * size * F64(words.size) }

// A window in which the pixels are read, and its canvas.
pub table Screen | device: Device | canvas: Canvas {
  desktop        | play.desktop   | Canvas.desktop
  phone          | play.phone     | Canvas.phone
}

pub fn show_on(tab: BrowserTab, screen: Screen) {
  tab.resize(screen.device.width, screen.device.height)
  wait(500ms)
}

// Tries a grid of pixels, whose top left is `corner`, and returns those that have the right color.
pub fn search(
  tab: BrowserTab,
  corner: Point,
  columns: Int,
  rows: Int,
  step: F64,
  matches: fn(TestColor) -> Bool,
) -> List<Point> {
  grid = List.filled_by(columns * rows, i => corner + Point(F64(i / rows), F64(i % rows)) * step)
  grid.filter(pixel => matches(play.color_at(tab, pixel)))
}
