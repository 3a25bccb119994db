import random
import test_tabs { BrowserTab, css, role, wait }
import ./play { above, canvas, compare, is_marked, mark, open_map, phone, point_at }
import ./rules/maps { exact_map }

with test_tabs

const here = Point(300.0, 200.0)
const there = Point(-400.0, -300.0)
const shifted_map = exact_map.map(place => place - Point(300.0, 0.0))

test "presses during the storm place nothing, and the map starts blank" {
  tab = play.open_game(address: "/?plain=42")
  tab.click("Climb the lookout")
  mark(tab, here)
  play.sit_out_the_storm(tab)
  expect tab.count(css(".placed")) == 0
  expect not is_marked(tab, here) and not is_marked(tab, Point(459.0, 373.0))
}

test "a landmark is placed, dragged and placed again, and is only ever on the map once" {
  tab = open_map()
  mark(tab, here)
  expect is_marked(tab, here)
  expect tab.has_text(role(:status), "Where was the red tower?")
  tab.pointer_down()
  point_at(tab, there)
  tab.pointer_up()
  expect is_marked(tab, there) and not is_marked(tab, here)
  tab.click("Roofed well, placed")
  mark(tab, here)
  expect is_marked(tab, here) and not is_marked(tab, there)
  expect tab.texts(css(".placed span")) == ["Roofed well"]
}

test "a landmark can be dragged from the tray" {
  tab = open_map()
  tab.hover("Palm")
  tab.pointer_down()
  point_at(tab, there)
  tab.pointer_up()
  expect is_marked(tab, there)
  expect tab.texts(css(".placed span")) == ["Palm"]
  expect tab.has_text(role(:status), "Where was the roofed well?")
}

test "Escape, or an interrupted touch, puts a dragged landmark back" {
  tab = open_map()
  mark(tab, here)
  tab.pointer_down()
  point_at(tab, there)
  tab.press("escape")
  tab.pointer_up()
  expect is_marked(tab, here)
  (from, to) = (above.show(here), above.show(there))
  tab.finger_down(canvas(), from.x, from.y)
  tab.finger_move(canvas(), to.x, to.y)
  expect is_marked(tab, there) and not is_marked(tab, here)
  tab.cancel_touch()
  expect is_marked(tab, here) and not is_marked(tab, there)
}

test "the keys alone can choose and place a landmark" {
  tab = open_map()
  expect tab.is_focused(canvas())
  tab.press_in("Palm", "enter")
  for _ in 0..6 { tab.press("right") }
  for _ in 0..4 { tab.press("up") }
  tab.key_down("enter")
  tab.key_repeat("enter")
  tab.key_up("enter")
  for _ in 0..6 { tab.press("left") }
  expect is_marked(tab, here)
  expect tab.texts(css(".placed span")) == ["Palm"]
}

test "Shift makes an arrow key step 10 meters and not 50" {
  set_time_limit(120s)
  tab = open_map()
  for _ in 0..30 { tab.press("shift+right") }
  for _ in 0..4 { tab.press("up") }
  tab.press("enter")
  for _ in 0..6 { tab.press("left") }
  expect is_marked(tab, here)
}

test "the keys reach past the ring as a pointer does, and stop at the canvas's edge" {
  set_time_limit(120s)
  tab = open_map()

  // The edge is 1,264 meters east.
  for _ in 0..30 { tab.press("right") }
  for _ in 0..2 { tab.press("left") }
  tab.press("enter")
  for _ in 0..6 { tab.press("up") }
  wait(1s)
  expect play.has_token(tab, Point(1164.0, 0.0))
}

test "once all are placed, an arrow key slides them 50 meters, or 10 with Shift" {
  set_time_limit(120s)
  tab = open_map(exact_map)
  for key in ["up", "up", "shift+up"] { tab.press(key) }
  expect compare(tab)["Shift"] == "110 m north"
}

test "a right click places nothing, and an arrow with Alt, Ctrl or Meta neither aims nor slides" {
  set_time_limit(120s)
  keys = ["alt+up", "ctrl+up", "meta+up"]
  tab = open_map(exact_map[..4])
  tab.right_click(canvas())
  expect tab.is_disabled("1 still to place")
  for key in keys { tab.press(key) }
  tab.press("space")
  for key in keys { tab.press(key) }
  expect shows(tab, exact_map[..4] + [Point(0, 0)])
  figures = compare(tab)
  expect tab.texts(css(".marks")) == ["85"] and figures["As drawn"] == "72 m out"
  expect figures["Shift"] == "None" and figures["Strays"] == "1 stray"
}

test "a stray slides with the rest, and is as far out as it was" {
  set_time_limit(120s)
  tab = open_map(maps.forgetful_map)
  for _ in 0..2 { tab.press("up") }
  expect compare(tab)["Shift"] == "119 m north"
  expect tab.texts(css(".marks")) == ["79"]
  play.show_step(tab, "Strays")
  expect tab.has_text(role(:tabpanel), "The roofed well is a stray, 1,518 m out")
}

test "the keys stop sliding at the canvas's edge" {
  set_time_limit(120s)
  tab = open_map(exact_map)
  for _ in 0..15 { tab.press("up") }

  // That takes the red tower from 512 meters north to 1,147, in the top row of pixels.
  expect compare(tab)["Shift"] == "635 m north"
  expect tab.texts(css(".marks")) == ["100"]
}

test "the keys slide nothing while one landmark is held, or chosen" {
  set_time_limit(120s)
  tab = open_map(exact_map)
  tab.pointer_down()
  tab.press("up")
  tab.pointer_up()
  tab.press_in("Palm, placed", "enter")
  tab.press("right")
  expect compare(tab)["As drawn"] == "0 m out"
}

fn shows(tab: BrowserTab, map: [Point]) -> Bool {
  wait(250ms)
  map.all(place => play.has_token(tab, place))
}

fn drag_paper_east(tab: BrowserTab) {
  point_at(tab, Point(0.0, 100.0))
  tab.pointer_down()
  point_at(tab, Point(300.0, 100.0))
}

test "dragging bare paper slides the map, and the report, caravan and journal use it so" {
  set_time_limit(120s)
  tab = open_map(shifted_map)
  drag_paper_east(tab)
  expect shows(tab, exact_map) and not is_marked(tab, shifted_map[0])
  tab.pointer_up()
  figures = compare(tab)
  expect figures["Shift"] == "None" and figures["Caravan"] == "Finds 5 of 5"
  tab.click("Journal")
  expect tab.texts(css("tbody tr", showing: "Scout")) == ["42 Scout 100 5 of 5"]
}

test "Escape, or letting go over the tray, abandons a slide, and a click slides nothing" {
  set_time_limit(120s)
  tab = open_map(shifted_map)
  drag_paper_east(tab)
  tab.press("escape")
  point_at(tab, here)
  tab.pointer_up()
  expect shows(tab, shifted_map)
  drag_paper_east(tab)
  tab.hover("Palm, placed")
  tab.pointer_up()
  expect shows(tab, shifted_map)
  mark(tab, Point(0.0, 100.0))
  figures = compare(tab)
  expect figures["Shift"] == "300 m west" and figures["Caravan"] == "Finds 2 of 5"
}

test "a drag stops sliding at the canvas's edge" {
  set_time_limit(120s)
  tab = open_map(exact_map)
  drag_paper_east(tab)
  point_at(tab, Point(1200.0, 100.0))
  expect shows(tab, exact_map[1..].map(place => place + Point(803.0, 0.0)))
  tab.pointer_up()
  expect compare(tab)["Shift"] == "803 m east"
}

const turns: List<Text> = ["Turn left", "Turn right"]
const hint = "Drag bare paper to move the whole map."

test "Turn right turns the map clockwise about its middle" {
  set_time_limit(120s)
  tab = open_map(exact_map)
  for _ in 0..5 { tab.click("Turn right") }
  expect shows(tab, [Point(525.0, 290.0)])
  figures = compare(tab)
  expect figures["Turn"] == "10° clockwise" and figures["Shift"] == "None"
}

test "Turn left turns it counterclockwise" {
  set_time_limit(120s)
  tab = open_map(exact_map)
  for _ in 0..3 { tab.click("Turn left") }
  expect compare(tab)["Turn"] == "6° counterclockwise"
}

test "a turn that has no room isn't made, and the hint says so until the map is moved" {
  set_time_limit(120s)
  tab = open_map(exact_map)
  drag_paper_east(tab)
  point_at(tab, Point(1200.0, 100.0))
  tab.pointer_up()
  tab.click("Turn right")
  expect tab.is_visible("No room to turn. Slide the map away from the edge.")
  tab.press_in(canvas(), "left")
  expect tab.is_visible(hint)
  tab.click("Turn right")
  expect compare(tab)["Turn"] == "2° clockwise"
}

test "the map can't be turned during any drag" {
  set_time_limit(120s)
  tab = open_map(exact_map)
  for place in [there, exact_map[0]] {
    point_at(tab, place)
    tab.pointer_down()
    expect turns.all(button => tab.is_disabled(button))
    tab.pointer_up()
    expect turns.all(button => tab.is_enabled(button))
  }
}

test "while a landmark is missing or chosen, only that one moves" {
  set_time_limit(120s)
  tab = open_map(exact_map[..4])
  expect turns.all(button => tab.is_disabled(button)) and not tab.is_visible(hint)
  for _ in 0..4 { tab.press("up") }
  expect is_marked(tab, Point(0.0, 200.0))
  drag_paper_east(tab)
  point_at(tab, exact_map[4])
  tab.pointer_up()
  expect shows(tab, exact_map) and tab.is_visible(hint)
  tab.click("Palm, placed")
  expect turns.all(button => tab.is_disabled(button)) and not tab.is_visible(hint)
  mark(tab, Point(-500.0, -400.0))
  expect shows(tab, exact_map[..3] + [Point(-500.0, -400.0), exact_map[4]])
  expect not is_marked(tab, exact_map[3])
  tab.click("Turn left")
  expect not shows(tab, [exact_map[2]])
  tab.click("Turn right")
  expect shows(tab, [exact_map[2]])
}

test "a second finger abandons a drag of the paper or of a landmark" {
  set_time_limit(120s)
  tab = open_map(exact_map, on: phone)
  from = play.pixel_of(tab, each(Point(-500.0, -600.0), exact_map[3]))
  tab.finger_down(canvas(), from.x, from.y)
  tab.finger_move(canvas(), from.x - 30.0, from.y)
  tab.finger_down(canvas(), 220.0, from.y, finger: 2)
  tab.finger_move(canvas(), from.x - 70.0, from.y)
  tab.finger_move(canvas(), 260.0, from.y, finger: 2)
  for finger in [1, 2] { tab.finger_up(finger: finger) }
  expect compare(tab)["Shift"] == "None" and tab.texts(css(".marks")) == ["100"]
}

test "the keys and the turn buttons wait until both fingers have lifted" {
  set_time_limit(120s)
  placed = each(4, 5)
  tab = open_map(exact_map[..placed], on: phone)
  tab.finger_down(canvas(), 150.0, 360.0)
  tab.finger_down(canvas(), 250.0, 360.0, finger: 2)
  tab.finger_move(canvas(), 330.0, 360.0, finger: 2)
  tab.finger_up()
  for key in ["up", "enter"] { tab.press_in(canvas(), key) }
  expect tab.count(css(".placed")) == placed and turns.all(button => tab.is_disabled(button))
  tab.finger_up(finger: 2)
  play.tap_in(tab, exact_map[placed..])
  tab.press("up")
  expect compare(tab)["As drawn"] == "50 m out"
}

test "a pinch that starts on a tile and on the question about it leaves nothing chosen" {
  set_time_limit(120s)
  tab = open_map(exact_map, on: phone)
  tab.finger_down("Palm, placed", 30.0, 30.0)
  tab.finger_down(css("[role=status] b"), 10.0, 10.0, finger: 2)
  for finger in [1, 2] { tab.finger_up(finger: finger) }
  expect turns.all(button => tab.is_enabled(button))
}

test "a pinch on two tiles leaves chosen what was chosen before it" {
  set_time_limit(120s)
  tab = open_map(exact_map, on: phone)
  tab.tap("Palm, placed")
  tab.finger_down("Red tower, placed", 30.0, 30.0)
  tab.finger_down("Dead tree, placed", 30.0, 30.0, finger: 2)
  tab.finger_move("Dead tree, placed", 5.0, 30.0, finger: 2)
  for finger in [1, 2] { tab.finger_up(finger: finger) }
  expect tab.texts(role(:status)) == ["Where was the palm? Mark it on the map."]
  expect compare(tab)["As drawn"] == "0 m out" and tab.texts(css(".marks")) == ["100"]
}

// Where a finger of a pinch may land: on paper, a landmark, a tile, or the rest of the panel.
fn landings(tab: BrowserTab, finger: Int) -> List<Point> {
  (tile, status) = (tab.bounding_boxes(css(".tile"))[finger], tab.bounding_box(role(:status)))
  [
    Point(100.0 * F64(finger), 360.0),
    play.pixel_of(tab, exact_map[finger - 1]),
    Point(tile.x + 30.0, tile.y + 30.0),
    Point(100.0 * F64(finger), status.y + 10.0),
  ]
}

// The point of the page that is under a pixel of the screen, at the zoom that a pinch has reached.
fn under(tab: BrowserTab, pixel: Point) -> Point {
  page = tab.bounding_box(css("main"))
  (pixel - Point(page.x, page.y)) * (390.0 / page.width)
}

// Up to three fingers land, move and lift in any order. A second lands before the first has lifted.
fn pinch_at_random(tab: BrowserTab, edit rng: random.Rng) {
  choices = [1, 2, 3].map(finger => landings(tab, finger))
  var down = Set<Int>(), landed = 0
  while landed < 2 or not down.is_empty() {
    finger = 1 + rng.below(3)
    if not down.has(finger) {
      if landed == 4 { continue }
      at = under(tab, choices[finger - 1][rng.below(4)])
      tab.finger_down(css("main"), at.x, at.y, finger: finger)
      down.add(finger)
      landed += 1
    } else if rng.below(2) == 0 {
      to = under(tab, Point(F64(rng.below(390)), F64(rng.below(390))))
      tab.finger_move(css("main"), to.x, to.y, finger: finger)
    } else if landed >= 2 {
      tab.finger_up(finger: finger)
      down.swap_remove(finger)
    }
  }
}

test "no pinch places, moves or chooses anything, and one finger works again after it" {
  set_time_limit(180s)
  placed = each(3, 5)
  tab = open_map(exact_map[..placed], on: phone)
  before = tab.screen()
  var rng = random.new(placed)
  for _ in 0..12 {
    pinch_at_random(tab, edit rng)
    expect tab.screen() == before
  }

  play.tap_in(tab, exact_map[placed..])
  expect compare(tab)["As drawn"] == "0 m out"
}
