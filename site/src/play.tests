// Steps that the page tests share.
import test_tabs { BrowserTab, TestColor, css, open_blank_tab, wait }
import ./art/camera { Camera }
import ./rules/point { Point }

// The canvas in a window of the usual size.
pub const above = Camera { width: 880.0, height: 800.0 }
pub const slanted = Camera { ..above, is_slanted: true }

pub fn canvas() -> Text { css("#stage") }

pub fn open_game(address: Str = "/", is_still: Bool = false) -> BrowserTab {
  tab = open_blank_tab()
  tab.set_reduced_motion(is_still)
  tab.set_frame_rate(4)
  tab.visit(address)
  tab
}

pub fn color_at(tab: BrowserTab, pixel: Point) -> TestColor {
  tab.color_at(canvas(), pixel.x, pixel.y)
}

// Opens plain 42 and waits for its blank map.
pub fn open_map(is_still: Bool = false) -> BrowserTab {
  tab = open_game(address: "/?plain=42", is_still: is_still)
  tab.click("Climb the lookout")
  sit_out_the_storm()
  tab
}

pub fn sit_out_the_storm() { wait(10s) }

pub fn point_at(tab: BrowserTab, place: Point) {
  pixel = above.show(place)
  tab.point_at(canvas(), pixel.x, pixel.y)
}

pub fn mark(tab: BrowserTab, place: Point) {
  point_at(tab, place)
  tab.pointer_down()
  tab.pointer_up()
}

// Whether anything is drawn on the map's paper there, once the next frame has been painted.
pub fn is_marked(tab: BrowserTab, place: Point) -> Bool {
  wait(250ms)
  color_at(tab, above.show(place)) != TestColor { r: 0xf8, g: 0xed, b: 0xd2, a: 255 }
}

pub fn open_drawn(map: [Point], is_still: Bool = false) -> BrowserTab {
  tab = open_map(is_still: is_still)
  for place in map { mark(tab, place) }
  tab
}

pub fn open_results(map: [Point], is_still: Bool = false) -> BrowserTab {
  tab = open_drawn(map, is_still: is_still)
  tab.click("Compare with the truth")
  tab
}

// Opens a plain on a touch screen of this size, and waits for its blank map.
pub fn open_phone(width: Int, height: Int, address: Str = "/?plain=42") -> BrowserTab {
  tab = open_blank_tab()
  tab.add_touch_screen()
  tab.set_frame_rate(4)
  tab.resize(width, height)
  tab.visit(address)
  tab.click("Climb the lookout")
  wait(13s)
  tab
}

// Where a place is on the map, at whatever size the canvas has.
pub fn pixel_of(tab: BrowserTab, place: Point) -> Point {
  box = tab.bounding_box(canvas())
  Camera { width: box.width, height: box.height }.show(place)
}

pub fn tap_in(tab: BrowserTab, map: [Point]) {
  for pixel in map.map(place => pixel_of(tab, place)) {
    tab.finger_down(canvas(), pixel.x, pixel.y)
    tab.finger_up()
  }
}

pub fn show_step(tab: BrowserTab, name: Str) { tab.click(css("[role=tab]", showing: name)) }

// Whether a token is centered there, which is told by the color just inside its two sides.
pub fn has_token(tab: BrowserTab, place: Point) -> Bool {
  [-25.5, 25.5].all(x => {
    color_at(tab, above.show(place) + Point(x, 0.0))
      == TestColor { r: 0xfd, g: 0xe9, b: 0xbd, a: 255 }
  })
}

pub fn has_red_tower(tab: BrowserTab, place: Point) -> Bool {
  color_at(tab, above.show(place) + Point(0.0, 6.0))
    == TestColor { r: 0xc4, g: 0x43, b: 0x2b, a: 255 }
}
