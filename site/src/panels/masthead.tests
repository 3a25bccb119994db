import test_tabs { css, role }
import ../play { open_game, open_results, rough_map }

with test_tabs

test "a finished map is in the journal once, even after a reload" {
  set_time_limit(120s)
  tab = open_results(rough_map)
  tab.reload()
  tab.click("Journal")
  expect tab.texts(css("tbody tr", showing: "Scout")) == ["42 Scout 73 1 of 5"]
}

test "a damaged journal opens as an empty one" {
  tab = open_game()
  tab.store(:local, "journal", "sand")
  tab.reload()
  tab.click("Journal")
  expect tab.has_text(role(:dialog), "Draw 3 maps")
  expect tab.count(role(:table)) == 0
  tab.click("Close")
  expect tab.count(role(:dialog)) == 0
}

test "the journal shows habits, including those from another tab" {
  tab = open_game()
  entry = `{"number":7,"level":"guide","marks":80,"found":6,"percent_size":88}`
  tab.store(:local, "journal", "\{\"entries\":[{entry},{entry},{entry}]}")
  tab.click("Journal")
  expect tab.texts(css(".habit")) == ["You shrink the country by 12%."]
}

test "Share copies a link to the plain that was just played" {
  set_time_limit(120s)
  tab = open_results(rough_map)
  tab.click("Share")
  expect (tab.copied() else "").ends_with("/?plain=42&level=scout")
  expect tab.is_visible("Copied a link to this plain, for a friend to try.")
}
