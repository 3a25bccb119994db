// Steps that the page tests share.
import test_tabs { BrowserTab, TestColor, css, open_blank_tab, role, wait }
import ./art/camera { Camera }
import ./rules/point { Point }

// The canvas on the desktop.
pub const above = Camera { width: 880.0, height: 800.0 }
pub const slanted = Camera { ..above, is_slanted: true }

pub fn canvas() -> Text { css("#stage") }

pub data Device { width: Int, height: Int, has_touch: Bool = false }

pub const desktop = Device { width: 1280, height: 800 }
pub const phone = Device { width: 390, height: 844, has_touch: true }

// Opens the first screen. If it `is_still`, the player has asked for reduced motion.
pub fn open_game(address: Str = "/", on: Device = desktop, is_still: Bool = false) -> BrowserTab {
  tab = open_blank_tab()
  if on.has_touch { tab.add_touch_screen() }
  tab.resize(on.width, on.height)
  tab.set_reduced_motion(is_still)
  tab.set_frame_rate(4)
  tab.visit(address)
  tab
}

// Goes on to the map, and draws as much of it as is given.
pub fn open_map(
  map: [Point] = [],
  address: Str = "/?plain=42",
  on: Device = desktop,
  is_still: Bool = false,
) -> BrowserTab {
  tab = open_game(address: address, on: on, is_still: is_still)
  tab.click("Climb the lookout")
  sit_out_the_storm(tab)
  if on.has_touch { tap_in(tab, map) } else { click_in(tab, map) }
  tab
}

// Goes on to the report.
pub fn open_results(
  map: [Point],
  address: Str = "/?plain=42",
  on: Device = desktop,
  is_still: Bool = false,
) -> BrowserTab {
  tab = open_map(map, address: address, on: on, is_still: is_still)
  if on.has_touch { tab.tap("Compare with the truth") } else { tab.click("Compare with the truth") }
  tab
}

// After the countdown, the dust takes under three seconds to cross and to clear from the map.
pub fn sit_out_the_storm(tab: BrowserTab) {
  seconds_left = tab.texts(role(:timer))[0].to_int() else panic("the countdown shows a number")
  wait(1s * seconds_left + 3s)
}

pub fn color_at(tab: BrowserTab, pixel: Point) -> TestColor {
  tab.color_at(canvas(), pixel.x, pixel.y)
}

pub fn point_at(tab: BrowserTab, place: Point) {
  pixel = above.show(place)
  tab.point_at(canvas(), pixel.x, pixel.y)
}

pub fn mark(tab: BrowserTab, place: Point) {
  point_at(tab, place)
  tab.pointer_down()
  tab.pointer_up()
}

pub fn click_in(tab: BrowserTab, map: [Point]) {
  for place in map { mark(tab, place) }
}

// Whether anything is drawn on the map's paper there, once the next frame has been painted.
pub fn is_marked(tab: BrowserTab, place: Point) -> Bool {
  wait(250ms)
  color_at(tab, above.show(place)) != TestColor { r: 0xf8, g: 0xed, b: 0xd2, a: 255 }
}

// Where a place is on the map, at whatever size the canvas has.
pub fn pixel_of(tab: BrowserTab, place: Point) -> Point {
  box = tab.bounding_box(canvas())
  Camera { width: box.width, height: box.height }.show(place)
}

pub fn tap_in(tab: BrowserTab, map: [Point]) {
  for pixel in map.map(place => pixel_of(tab, place)) {
    tab.finger_down(canvas(), pixel.x, pixel.y)
    tab.finger_up()
  }
}

pub fn show_step(tab: BrowserTab, name: Str) { tab.click(css("[role=tab]", showing: name)) }

// Whether a token is centered there, which is told by the color just inside its two sides.
pub fn has_token(tab: BrowserTab, place: Point) -> Bool {
  [-25.5, 25.5].all(x => {
    color_at(tab, above.show(place) + Point(x, 0.0))
      == TestColor { r: 0xfd, g: 0xe9, b: 0xbd, a: 255 }
  })
}

pub fn has_red_tower(tab: BrowserTab, place: Point) -> Bool {
  color_at(tab, above.show(place) + Point(0.0, 6.0))
    == TestColor { r: 0xc4, g: 0x43, b: 0x2b, a: 255 }
}

// Compares the map, and returns each step's figure by its name.
pub fn compare(tab: BrowserTab) -> Map<Text, Text> {
  tab.click("Compare with the truth")
  (names, figures) = (tab.texts(css(".name")), tab.texts(css(".figure")))
  Map.of_pairs(List.filled_by(names.size, i => (names[i], figures[i])))
}
