import test_tabs { css, role, wait }
import ./play { has_red_tower, has_token, mark, open_map, open_results }
import ./rules/maps { exact_map, rough_map }
import ./rules/point { Point }

with test_tabs

test "a map can't be compared until every landmark is on it" {
  tab = open_map()
  for i, place in rough_map {
    expect tab.is_disabled("{5 - i} still to place")
    mark(tab, place)
  }

  expect tab.is_enabled("Compare with the truth")
}

test "each figure of a rough map is shown" {
  set_time_limit(120s)
  tab = open_results(rough_map)
  expect tab.texts(css(".marks")) == ["73"]
  expect tab.texts(css(".figure")) == [
    "346 m out", "169 m northeast", "12° clockwise", "23% too small", "1 pair", "None", "94 m out",
    "Squeezed northeast", "Finds 1 of 5",
  ]
  for name in ["Shift", "Turn", "Size"] { tab.click("Next: {name}") }
  expect tab.has_text(role(:tabpanel), "enlarged by 27%")
  tab.click("Next: Swaps")
  expect tab.has_text(
    role(:tabpanel),
    "the red tower with the palm. Exchanging them lifts the fit from 37 to 83",
  )
  tab.click("Next: Strays")
  expect tab.texts(role(:tabpanel)) == ["No landmark is set aside as a stray."]
  tab.click("Next: Mistakes")
  expect tab.has_text(role(:tabpanel), "185 m for the dead tree. That costs 17 marks.")
}

test "a guess is named as a stray, and the rest are judged without it" {
  set_time_limit(120s)
  tab = open_results(maps.forgetful_map)
  expect tab.texts(css(".marks")) == ["79"] and tab.is_visible("A map to trust")
  figures = tab.texts(css(".figure"))
  expect figures[..7]
    == ["335 m out", "19 m north", "1° clockwise", "1% too large", "None", "1 stray", "33 m out"]
  expect figures[8] == "Finds 4 of 5"
  play.show_step(tab, "Strays")
  expect tab.has_text(
    role(:tabpanel),
    "The roofed well is a stray, 1,518 m out, which costs 15 marks.",
  )
  expect not tab.has_text(role(:tabpanel), "may be mere chance")
  tab.click("Next: Mistakes")
  expect tab.has_text(role(:tabpanel), "That costs 6 marks.")
}

test "a lone stray fills its own bar, and doesn't bend the grid" {
  set_time_limit(120s)
  tab = open_results(maps.with_well_at(each(Point(800.0, 315.0), Point(-700.0, -600.0))))
  expect tab.texts(css(".marks")) == ["85"]
  expect tab.texts(css(".figure"))[1..8]
    == ["None", "None", "True", "None", "1 stray", "None", "Even"]
  play.show_step(tab, "Strays")
  expect tab.bounding_box(css("[aria-selected=true] .share span")).width == 64.0
  expect tab.bounding_boxes(css(".share span")).count(bar => bar.width > 0.0) == 1
  play.show_step(tab, "Warp")
  expect tab.is_visible("Strays have been left out.")
}

const warning = "may be mere chance"

test "exact wells that the fit takes for a swap are doubted, and make no habit" {
  set_time_limit(180s)
  for _ in 0..2 {
    open_results(maps.misread_map, address: "/?plain=151", is_still: true).close()
  }

  tab = open_results(maps.misread_map, address: "/?plain=151", is_still: true)
  expect tab.texts(css(".marks, .score h2")) == ["81", "An uncertain match"]
  expect tab.texts(css(".figure"))[2] == "179° clockwise"
  for step in Step.all {
    play.show_step(tab, step.label)
    expect tab.has_text(role(:tabpanel), warning) == (step is not :drawn | :warp | :caravan)
  }

  play.show_step(tab, "Swaps")
  expect tab.texts(role(:tabpanel))[0]
    .starts_with("You may have swapped the sweep well with the domed well.")
  tab.click("Journal")
  lines = tab.texts(css("tbody tr", showing: "Scout"))
  expect lines.size == 3 and lines.all(line => line.starts_with("151 Scout 81 "))
  expect tab.texts(css("dialog p"))
    == ["Draw 3 maps that resemble their plains, and any habits will show here."]
}

test "a pair is doubted from a turn of 46°, and a turn alone isn't" {
  set_time_limit(120s)
  (map, marks, heading, turn, words) = each(
    (
      [Point(-459, 373), Point(356, 512), Point(-354, -693), Point(546, -109), Point(-174, -316)],
      "77",
      "An uncertain match",
      56,
      "You may have swapped the roofed well with the palm.",
    ),
    (
      [Point(373, -459), Point(512, 356), Point(-693, -354), Point(-109, 546), Point(-316, -174)],
      "100",
      "A perfect shape",
      90,
      "No two landmarks",
    ),
    (
      [Point(588, -61), Point(-240, -740), Point(110, 614), Point(-463, 309), Point(-100, -346)],
      "90",
      "A master's map",
      45,
      "You swapped the red tower with the white tower.",
    ),
    (
      [Point(587, -71), Point(-253, -736), Point(121, 612), Point(-458, 317), Point(-106, -345)],
      "90",
      "An uncertain match",
      46,
      "You may have swapped the red tower with the white tower.",
    ),
  )
  is_doubtful = heading == "An uncertain match"
  tab = open_results(map, is_still: true)
  expect tab.texts(css(".marks, .score h2")) == [marks, heading]
  expect tab.texts(css(".figure"))[2] == "{turn}° clockwise"
  play.show_step(tab, "Swaps")
  expect tab.texts(role(:tabpanel))[0].starts_with(words)
  expect tab.has_text(role(:tabpanel), warning) == is_doubtful
  expect (tab.stored(:local, "journal") else "").contains(`"is_recognizable":false`) == is_doubtful
}

test "a map that is only turned and shifted gets full marks" {
  tab = open_results(exact_map.map(place => place.turned(30.0.to_radians()) + Point(0.0, 150.0)))
  expect tab.texts(css(".marks")) == ["100"]
  expect tab.texts(css(".figure"))[1..7]
    == ["166 m north", "30° counterclockwise", "True", "None", "None", "None"]

  // The shift is 23% of the squared error and the turn is the rest, on bars of 64 pixels.
  widths = tab.bounding_boxes(css(".share span")).map(bar => bar.width.round())
  expect widths.filter(width => width > 0.0) == [15.0, 49.0]
}

test "a map that is shifted past the ring gets full marks" {
  set_time_limit(120s)
  tab = open_results(exact_map.map(place => place + Point(300.0, -300.0)))
  expect tab.texts(css(".marks")) == ["100"]
  expect tab.texts(css(".figure"))[1..8]
    == ["424 m southeast", "None", "True", "None", "None", "None", "Even"]
}

test "a shift of 9 meters isn't named, and one of 11 is" {
  set_time_limit(120s)
  (east, drawn, shift) = each((9.0, "9 m out", "None"), (11.0, "11 m out", "11 m east"))
  tab = open_map(exact_map.map(place => place + Point(east, 0)))
  figures = play.compare(tab)
  expect figures["As drawn"] == drawn and figures["Shift"] == shift
  expect tab.texts(css(".marks")) == ["100"]
}

test "the next round starts with another plain and a blank map" {
  set_time_limit(120s)
  tab = open_results(rough_map)
  play.show_step(tab, "Swaps")
  tab.click("Back to camp")
  tab.click("Climb the lookout")
  expect not tab.has_text(css(".masthead"), "Plain 42 ")
  play.sit_out_the_storm(tab)
  expect tab.is_disabled("5 still to place")
  play.click_in(tab, rough_map)
  tab.click("Compare with the truth")
  expect tab.is_focused("Next: Shift")
}

test "the picture slides the map and then fits it, and can go back" {
  set_time_limit(120s)
  tab = open_results(rough_map)

  // These are the dead tree's places.
  (drawn, slid, fitted) = (rough_map[4], Point(227.0, -216.6), Point(322.2, -205.0))
  for (name, place) in [("Shift", slid), ("Size", fitted), ("As drawn", drawn)] {
    expect not has_token(tab, place)
    play.show_step(tab, name)
    wait(3s)
    expect has_token(tab, place)
  }

  beside_truth = play.color_at(tab, play.above.show(Point(174.0, -316.0)) - Point(30.0, 0.0))
  expect beside_truth.b > beside_truth.r
}

test "the grid plays from the truth to the memory, and can be wound back" {
  set_time_limit(120s)
  tab = open_results(rough_map)
  play.show_step(tab, "Warp")
  wait(3s)
  inside_a_cell = play.above.show(Point(50.0, 250.0))
  squeezed = play.color_at(tab, inside_a_cell)
  expect squeezed.r < 225 and squeezed.b > 200
  expect has_token(tab, rough_map[4]) and has_red_tower(tab, rough_map[3])
  tab.type("From the truth to your memory", "0")
  wait(1s)
  expect has_token(tab, Point(174.0, -316.0))
  expect play.color_at(tab, inside_a_cell).r == 0xf8
}

test "the caravan reports each leg when it gets there" {
  set_time_limit(120s)
  tab = open_results(rough_map)
  play.show_step(tab, "Caravan")
  expect tab.texts(css(".logbook span")) == [
    "559 m northeast to the white tower",
    "412 m north to the dead tree",
    "427 m north to the roofed well",
    "585 m west to the palm",
    "461 m southwest to the red tower",
  ]
  expect tab.count(css(".logbook b")) == 0
  wait(3s)
  expect tab.texts(css(".logbook b")) == ["Found"]
  last_stop = play.slanted.show(Point(-246.0, -43.0)) - Point(60.0, 0.0)
  expect play.color_at(tab, last_stop).r < 110
  tab.type("The caravan's journey", "1")
  wait(250ms)
  expect tab.texts(css(".logbook b"))
    == ["Found", "Only sand", "Only sand", "Only sand", "Only sand"]
  expect play.color_at(tab, last_stop).r > 200
  tab.click("Try another plain")
  expect tab.texts(role(:timer)) == ["7"]
}

test "the caravan finds a well that its leg runs through" {
  set_time_limit(120s)
  tab = open_results(maps.with_well_at(Point(800.0, 315.0)), is_still: true)
  play.show_step(tab, "Caravan")
  expect tab.texts(css(".logbook span"))[4] == "1,173 m east to the roofed well"
  expect tab.texts(css(".logbook b"))[4] == "Found"
  expect tab.is_visible("Finds 5 of 5")

  // The well comes into sight between these two notches of the slider.
  tick = play.slanted.show(Point(459.0, 373.0)) + Point(0.0, 22.0)
  for (notch, is_seen) in [("0.859", false), ("0.86", true)] {
    tab.type("The caravan's journey", notch)
    wait(250ms)
    expect tab.count(css(".logbook b")) == if is_seen { 5 } else { 4 }
    expect (play.color_at(tab, tick).r == 0x1f) == is_seen
  }

  tab.click("Journal")
  expect tab.texts(css("tbody tr", showing: "Scout")) == ["42 Scout 85 5 of 5"]
}

test "a double click on the last Next doesn't throw the report away" {
  set_time_limit(120s)
  tab = open_results(rough_map)
  play.show_step(tab, "Warp")
  tab.double_click("Next: Caravan")
  expect tab.count(css(".logbook li")) == 5
}

test "with reduced motion, a step is shown at once" {
  set_time_limit(120s)
  tab = open_results(rough_map, is_still: true)
  play.show_step(tab, "Swaps")
  wait(250ms)

  // The red tower has moved to the palm's mark, which the fit puts here.
  expect has_red_tower(tab, Point(-329.6, 441.2))
}

test "a map with everything on one spot can be taken through every step" {
  set_time_limit(120s)
  tab = open_map(is_still: true)
  for _ in 0..5 { tab.press("enter") }
  tab.click("Compare with the truth")
  expect tab.texts(css(".marks")) == ["0"]
  tab.click("Next: Shift")
  expect tab.has_text(role(:tabpanel), "may be mere chance")
  for next in Step.all[2..] {
    tab.click("Next: {next.label}")
    wait(250ms)
  }

  expect tab.is_visible("Finds 0 of 5") and tab.count(css(".logbook b")) == 5
}

test "each step's picture has just dealt with its cause, and Next never goes back" {
  for i, step in Step.all {
    if step.cause is some(cause) { expect step.progress == Progress.after(cause) }
    expect Step.all[..i].all(earlier => earlier.progress.causes <= step.progress.causes)
  }
}
