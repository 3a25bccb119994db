import test_tabs { css, role, wait }
import ./play { color_at, open_game, slanted }
import ./rules/maps
import ./rules/point { Point }

with test_tabs

test "the first screen shows blue sky over yellow sand" {
  tab = open_game()
  (sky, sand) = (color_at(tab, Point(440.0, 5.0)), color_at(tab, Point(440.0, 560.0)))
  expect sky.b > sky.r and sand.r > sand.b
}

test "the plain stays clear for the level's seconds, and then the dust covers it" {
  tab = open_game()
  tab.click("Guide")
  tab.click("Climb the lookout")
  expect tab.texts(role(:timer)) == ["9"]
  far_edge = slanted.show(Point(0.0, 960.0))
  wait(8500ms)
  expect tab.texts(role(:timer)) == ["1"]
  expect color_at(tab, far_edge).g > 205
  wait(1500ms)
  expect tab.is_visible("Here it comes.")
  expect color_at(tab, far_edge).g < 190
  wait(1500ms)
  expect tab.is_visible("Draw what you saw")
}

test "the lookout shows a landmark where it truly stands" {
  tab = open_game(address: "/?plain=42")
  tab.click("Climb the lookout")
  wait(250ms)
  tower = color_at(tab, slanted.show(Point(-356.0, 512.0)) - Point(0.0, 24.0))
  expect (tower.r, tower.g, tower.b) == (0xc4, 0x43, 0x2b)
}

test "the storm waits while the tab is hidden" {
  tab = open_game()
  tab.click("Climb the lookout")
  wait(2250ms)
  tab.hide()
  wait(1m)
  tab.show()
  wait(250ms)
  expect tab.texts(role(:timer)) == ["5"]
}

test "a link names the plain and the level" {
  tab = open_game(address: "/?plain=42&level=navigator")
  expect tab.is_visible("You've been sent to plain 42.")
  tab.click("Climb the lookout")
  expect tab.is_visible("Plain 42 · Navigator")
}

test "a link's level can be changed, and its invitation is for one round" {
  set_time_limit(120s)
  tab = open_game(address: "/?plain=42&level=guide")
  expect tab.screen().contains("You've been sent")
  tab.click("Scout")
  tab.click("Climb the lookout")
  expect tab.is_visible("Plain 42 · Scout")
  play.sit_out_the_storm(tab)
  play.click_in(tab, maps.exact_map)
  tab.click("Compare with the truth")
  expect tab.texts(css(".marks")) == ["100"]
  tab.click("Back to camp")
  expect tab.is_visible("Climb the lookout") and not tab.screen().contains("You've been sent")
}

test "a mangled link starts an ordinary round" {
  tab = open_game(address: each("/?plain=0&level=king", "/?plain=sand"))
  expect not tab.screen().contains("You've been sent")
  tab.click("Climb the lookout")
  expect tab.is_visible("Learn where all 5 landmarks stand.")
}

test "the round in README.md goes as it says" {
  set_time_limit(120s)
  tab = play.open_map()
  for (across, columns, along, rows) in [
    ("right", 5, "up", 4),
    ("left", 2, "down", 11),
    ("left", 7, "up", 12),
    ("left", 1, "down", 6),
    ("right", 7, "down", 2),
  ] {
    for key in List.filled(columns, across) + List.filled(rows, along) { tab.press(key) }
    tab.press("enter")
  }

  places = [Point(250, 200), Point(150, -350), Point(-200, 250), Point(-250, -50), Point(100, -150)]
  wait(250ms)
  expect places.all(place => play.has_token(tab, place))
  figures = play.compare(tab)
  expect tab.texts(css(".marks, .score h2")) == ["83", "A map to trust"]
  expect figures["Size"] == "50% too small" and figures["Caravan"] == "Finds 1 of 5"
  play.show_step(tab, "Swaps")
  expect tab.has_text(role(:tabpanel), "You swapped the red tower with the white tower.")
  play.show_step(tab, "Mistakes")
  expect tab.has_text(role(:tabpanel), "That costs 7 marks.")
}
