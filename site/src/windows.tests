// How the page fits windows of different sizes.
import random
import test_tabs { BoundingBox, BrowserTab, css, role, wait }
import ./play { Device, canvas, open_results, phone }
import ./review { Step }
import ./rules/maps { exact_map, true_map }
import ./rules/plain { Plain }
import ./rules/point { Point }

with test_tabs

const short_phone = Device { ..phone, height: 664 }

fn is_in_window(tab: BrowserTab, target: Str, window: Device) -> Bool {
  box = tab.bounding_box(target)
  0.0 <= box.x
    and box.x + box.width <= F64(window.width)
    and 0.0 <= box.y
    and box.y + box.height <= F64(window.height)
}

// Whether it's all in the part of the panel that the buttons don't cover.
fn is_above_the_buttons(tab: BrowserTab, box: BoundingBox) -> Bool {
  top = tab.bounding_box(css("#panel")).y
  top <= box.y and box.y + box.height <= tab.bounding_box(css(".onward")).y
}

fn expect_room_to_play(tab: BrowserTab) {
  picture = tab.bounding_box(canvas())
  expect picture.width >= 160.0 and picture.height >= 160.0
  expect not tab.overflows_horizontally(css("html, #panel, #panel button"))
}

test "a whole round can be played in a small window" {
  set_time_limit(120s)
  (width, height) = each((412, 380), (400, 380), (427, 267), (320, 320), (420, 260))
  tab = play.open_game(address: "/?plain=42", on: Device { width, height }, is_still: true)
  tab.click("Climb the lookout")
  expect_room_to_play(tab)
  play.sit_out_the_storm(tab)
  expect_room_to_play(tab)
  play.tap_in(tab, exact_map)
  tab.click("Compare with the truth")
  expect tab.texts(css(".marks")) == ["100"]
  for next in Step.all[1..] {
    tab.click("Next: {next.label}")
    expect_room_to_play(tab)
  }

  wait(250ms)
  expect tab.count(css(".logbook b", text: "Found")) == 5
}

// The smallest windows, those on each side of a change of layout, and some more at random.
fn allowed_windows() -> List<(Int, Int)> {
  var windows: List<(Int, Int)> = [
    (320, 320), (321, 320), (419, 320), (419, 418), (420, 260), (420, 419), (420, 420), (320, 1200),
    (667, 375), (860, 859), (860, 860), (861, 1200), (2560, 260),
  ]
  var rng = random.new(1)
  for _ in 0..12 {
    width = 320 + rng.below(600)
    windows.push((width, (if width < 420 { 320 } else { 260 }) + rng.below(500)))
  }

  windows
}

fn expect_to_fit_every_window(tab: BrowserTab, must_show: Str) {
  for (width, height) in allowed_windows() {
    tab.resize(width, height)
    expect_room_to_play(tab)
    expect [canvas(), must_show].all(target => is_in_window(tab, target, Device { width, height }))
  }
}

test "each screen has room for its picture and its controls, in every window that's allowed" {
  set_time_limit(180s)
  main_button = css(".onward .primary")
  tab = play.open_game(address: "/?plain=99999&level=navigator", is_still: true)
  expect_to_fit_every_window(tab, main_button)
  tab.click("Climb the lookout")
  expect_to_fit_every_window(tab, role(:timer))
  play.sit_out_the_storm(tab)
  for (width, height) in allowed_windows() {
    tab.resize(width, height)
    question = tab.bounding_box(role(:status))
    expect question.y + question.height <= tab.bounding_box(css(".onward")).y
  }

  tab.resize(420, 260)
  play.tap_in(tab, true_map(Plain(99999, :navigator)).map(place => place * -0.9))
  expect_to_fit_every_window(tab, main_button)
  tab.click("Compare with the truth")
  for step in ["Mistakes", "Caravan"] {
    play.show_step(tab, step)
    expect_to_fit_every_window(tab, main_button)
  }

  tab.click("Journal")
  for (width, height) in [(320, 320), (420, 260)] {
    tab.resize(width, height)
    expect not tab.overflows_horizontally(css("dialog, dialog div"))
  }
}

// The layouts of layouts.css that a report is in, each told by one thing that it changes.
fn layouts_in_use(tab: BrowserTab) -> Text {
  (picture, steps) = (tab.bounding_box(canvas()), tab.bounding_boxes(role(:tab)))
  panel = tab.bounding_box(css("#panel"))
  [
    ("stacked", panel.y > picture.y),
    ("small", steps[0].y == steps[1].y),
    ("short", tab.bounding_box(role(:tabpanel)).y < steps[0].y),
    ("tiny", tab.bounding_box(css(".masthead")).x - panel.x < 12.0),
  ]
    .filter(((_, is_used)) => is_used)
    .map(((name, _)) => name)
    .join(" ")
}

test "each layout starts and ends at its own size of window" {
  set_time_limit(120s)
  tab = open_results(exact_map, is_still: true)
  for (width, height, layouts) in [
    (861, 1200, ""),
    (860, 1200, "stacked small"),
    (860, 859, ""),
    (390, 801, "stacked small"),
    (390, 800, "stacked small short"),
    (667, 601, ""),
    (666, 601, "small"),
    (667, 600, "small short"),
    (667, 480, "small short"),
    (666, 481, "small short"),
    (666, 480, "small short tiny"),
    (420, 320, "small short tiny"),
    (419, 320, "stacked small short tiny"),
  ] {
    tab.resize(width, height)
    expect layouts_in_use(tab) == layouts
  }
}

test "on a phone, the whole picture and the main button are in view together" {
  window = Device { width: 360, height: 640 }
  tab = play.open_game(address: "/?level=navigator", on: window)
  expect [canvas(), "Climb the lookout"].all(target => is_in_window(tab, target, window))
  tab.click("Climb the lookout")
  play.sit_out_the_storm(tab)
  expect [canvas(), "9 still to place"].all(target => is_in_window(tab, target, window))
  expect not tab.overflows_horizontally(css("html, #panel"))
}

test "on a phone, the buttons are in view, and a finger slides the map and not the page" {
  set_time_limit(120s)
  map = true_map(Plain(42, :navigator))
  tab = play.open_map(map, address: "/?plain=42&level=navigator", on: phone)

  // The main button sticks to the bottom of the window, where it could cover the others.
  main = tab.bounding_box("Compare with the truth")
  expect is_in_window(tab, "Compare with the truth", phone)
  for box in ["Turn left", "Turn right"].map(button => tab.bounding_box(button)) {
    expect 390.0 <= box.y and box.y + box.height <= main.y
  }

  (from, to) = (play.pixel_of(tab, Point(1000, -1000)), play.pixel_of(tab, Point(1000, -800)))
  tab.finger_down(canvas(), from.x, from.y)
  tab.finger_move(canvas(), to.x, to.y)
  tab.finger_up()
  expect tab.bounding_box(canvas()) == BoundingBox { x: 0, y: 0, width: 390, height: 390 }
  expect tab.bounding_box("Compare with the truth") == main
  expect play.compare(tab)["Shift"] == "200 m north"
}

test "on a phone, the nine steps fill three rows of three" {
  set_time_limit(120s)
  tab = open_results(maps.rough_map)
  for (width, height) in [(390, 844), (320, 568)] {
    tab.resize(width, height)
    steps = tab.bounding_boxes(role(:tab))
    expect steps.size == 9
    for step in steps {
      expect steps.count(other => other.x == step.x) == 3
      expect steps.count(other => other.y == step.y) == 3
    }

    expect not tab.overflows_horizontally(css("html, #panel, [role=tab]"))
  }
}

fn expect_step_in_view(tab: BrowserTab, step: Step, window: Device) {
  expect tab.bounding_boxes(css("#panel *", text: step.label))
    .any(name => is_above_the_buttons(tab, name))
  parts = css("[role=tabpanel] > :not(.logbook), .logbook li:first-child")
  expect tab.bounding_boxes(parts).all(part => is_above_the_buttons(tab, part))
  expect [canvas(), css(".onward")].all(target => is_in_window(tab, target, window))
}

test "on a short phone, the report opens with its marks, and Next shows each step's explanation" {
  set_time_limit(120s)
  window = each(short_phone, Device { ..phone, width: 844, height: 390 })
  towers_swapped = [0, 2, 1, 3, 4].map(i => exact_map[i])
  (address, map, marks, words) = each(
    ("/?plain=42", towers_swapped, "90", "You swapped the red tower with the white tower"),
    ("/?plain=151", maps.misread_map, "81", "may be mere chance"),
  )
  tab = open_results(map, address: address, on: window)
  expect is_above_the_buttons(tab, tab.bounding_box(css(".marks", text: marks)))
  for step in Step.all {
    if step != :drawn { tab.tap("Next: {step.label}") }
    expect_step_in_view(tab, step, window)
    if step == :swaps { expect tab.has_text(role(:tabpanel), words) }
  }
}

test "choosing any step brings all of it into view, wherever the panel was scrolled to" {
  set_time_limit(180s)

  // Four pairs and the warning make the longest explanation, and nine legs the longest logbook.
  truth = true_map(Plain(2, :navigator))
  map = [1, 0, 3, 2, 5, 4, 8, 7, 6].map(i => truth[i].turned(100.0.to_radians()))
  tab = open_results(map, address: "/?plain=2&level=navigator", on: short_phone)
  expect tab.is_visible("4 pairs") and tab.is_visible("An uncertain match")
  var rng = random.new(1)
  for (width, height) in [(390, 664), (844, 390), (360, 640), (412, 780), (667, 375), (932, 430)] {
    tab.resize(width, height)
    var steps = List.filled_by(9, i => Step.all[i])
    rng.shuffle(edit steps)

    // The last is chosen twice.
    for step in steps + [steps[8]] {
      tab.scroll_by(css(".onward"), 0.0, F64(rng.below(800) - 400))
      play.show_step(tab, step.label)
      expect_step_in_view(tab, step, Device { width, height })
    }
  }
}

test "on a short phone, the keys bring a step into view too, and Next keeps the focus" {
  set_time_limit(120s)
  tab = open_results(maps.misread_map, address: "/?plain=151", on: short_phone)
  tab.press("enter")
  expect_step_in_view(tab, :shift, short_phone)
  expect tab.is_focused("Next: Turn")
  tab.press_in(css("[aria-selected=true]"), "end")
  expect_step_in_view(tab, :caravan, short_phone)
}
