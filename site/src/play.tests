// Steps that the page tests share.
import test_tabs { BrowserTab, TestColor, css, open_blank_tab }
import ./art/camera { Camera }
import ./rules/point { Point }

// The canvas in a window of the usual size.
pub const above = Camera { width: 880.0, height: 800.0 }
pub const slanted = Camera { ..above, is_slanted: true }

pub fn canvas() -> Text { css("#stage") }

pub fn open_game(address: Str = "/") -> BrowserTab {
  tab = open_blank_tab()
  tab.set_frame_rate(4)
  tab.visit(address)
  tab
}

pub fn color_at(tab: BrowserTab, pixel: Point) -> TestColor {
  tab.color_at(canvas(), pixel.x, pixel.y)
}
