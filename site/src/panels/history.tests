import test_tabs { BrowserTab, css, role }
import ../play { mark, open_game, open_results }
import ../rules/maps { rough_map }
import ../rules/point { Point }

with test_tabs

// Saves a journal that has this line three times, as another tab would.
fn store_three(tab: BrowserTab, entry: Str) {
  tab.store(:local, "journal", "\{\"entries\":[{entry},{entry},{entry}]}")
}

test "a finished map is in the journal once, even after a reload" {
  set_time_limit(120s)
  tab = open_results(rough_map)
  tab.reload()
  tab.click("Journal")
  expect tab.texts(css("tbody tr", showing: "Scout")) == ["42 Scout 73 1 of 5"]
}

test "two tabs that play at the same time both get their maps into the journal" {
  set_time_limit(120s)
  tabs = [play.open_map(), play.open_map()]
  for place in rough_map {
    for tab in tabs { mark(tab, place) }
  }

  for tab in tabs { tab.click("Compare with the truth") }
  for tab in tabs {
    tab.click("Journal")
    expect tab.count(css("tbody tr", text: "42 Scout 73 1 of 5")) == 2
  }
}

test "a line that is already in the journal keeps its count" {
  set_time_limit(120s)
  tab = play.open_map()
  tab.store(:local, "journal", `{"entries":[{"number":42,"level":"scout","marks":82,"found":4}]}`)
  play.click_in(tab, maps.with_well_at(Point(800.0, 315.0)))
  tab.click("Compare with the truth")
  tab.click("Journal")
  expect tab.texts(css("tbody tr", showing: "Scout"))
    == ["42 Scout 85 5 of 5", "42 Scout 82 4 of 5"]
}

test "a damaged journal opens as an empty one" {
  tab = open_game()
  tab.store(:local, "journal", "sand")
  tab.reload()
  tab.click("Journal")
  expect tab.has_text(role(:dialog), "Draw 3 maps")
  expect tab.count(role(:table)) == 0
  tab.click("Close")
  expect tab.count(role(:dialog)) == 0
}

test "a journal that was edited to have absurd sizes still opens" {
  tab = open_game()
  entry = `{"number":7,"level":"guide","marks":80,"found":6,"percent_size":-9223372036854775808}`
  store_three(tab, entry)
  tab.click("Journal")
  expect tab.count(css("tbody tr", showing: "Guide")) == 3
}

test "the journal shows habits, including those from another tab" {
  tab = open_game()
  entry = `{"number":7,"level":"guide","marks":80,"found":6,"percent_size":88}`
  store_three(tab, entry)
  tab.click("Journal")
  expect tab.texts(css(".habit")) == ["You shrink the country by 12%."]
}

test "a lean is a habit from 4% of size, 40 meters or 4°" {
  (percent, meters, degrees, habits) = each(
    (97, 39, 3, "Your recent maps don't lean any one way."),
    (
      96,
      40,
      4,
      "You shrink the country by 4%. You shift the country 40 m east. You turn the country 4° clockwise.",
    ),
  )
  tab = open_game()
  store_three(
    tab,
    `{"number":42,"level":"scout","marks":100,"found":5,`
      + "\"percent_size\":{percent},\"meters_east\":{meters},\"degrees_clockwise\":{degrees}}",
  )
  tab.click("Journal")
  expect tab.texts(css("dialog p")).join(" ") == habits
}

test "the journal counts strays from the third map on, even after a reload" {
  set_time_limit(180s)
  for round in 1..=3 {
    tab = open_results(maps.with_well_at(Point(800.0, 315.0)), is_still: true)
    for _ in 0..2 {
      tab.click("Journal")
      expect tab.texts(css("dialog p"))
        == if round < 3 {
          ["Draw 3 maps that resemble their plains, and any habits will show here."]
        } else {
          ["Your recent maps don't lean any one way.", "Strays: 3 wells"]
        }

      tab.reload()
    }

    tab.close()
  }
}

test "a journal from before there were strays has the same lines and habits, and no strays" {
  tab = open_game()
  entry = `{"number":42,"level":"scout","marks":82,"found":5,"is_recognizable":true,`
    + `"meters_east":68,"meters_north":-12,"degrees_clockwise":6,"percent_size":108}`
  store_three(tab, entry)
  tab.reload()
  tab.click("Journal")
  expect tab.count(css("tbody tr", text: "42 Scout 82 5 of 5")) == 3
  expect tab.texts(css("dialog p")) == [
    "You enlarge the country by 8%.",
    "You shift the country 69 m east.",
    "You turn the country 6° clockwise.",
  ]
}
