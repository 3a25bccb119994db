// How the page fits windows of different sizes.
import test_tabs { BrowserTab, css, wait }
import ./play { canvas, exact_map }
import ./review { Step }

with test_tabs

fn expect_room_to_play(tab: BrowserTab) {
  picture = tab.bounding_box(canvas())
  expect picture.width >= 160.0 and picture.height >= 160.0
  expect not tab.overflows_horizontally(css("html, #panel"))
}

test "a whole round can be played in a small window" {
  set_time_limit(120s)
  (width, height) = each((412, 380), (400, 380), (427, 267), (320, 320), (420, 260))
  tab = play.open_game(address: "/?plain=42", is_still: true)
  tab.resize(width, height)
  tab.click("Climb the lookout")
  expect_room_to_play(tab)
  play.sit_out_the_storm()
  expect_room_to_play(tab)
  play.tap_in(tab, exact_map)
  tab.click("Compare with the truth")
  expect tab.texts(css(".marks")) == ["100"]
  for next in Step.all[1..] {
    tab.click("Next: {next.label}")
    expect_room_to_play(tab)
  }

  wait(250ms)
  expect tab.count(css(".logbook b", text: "Found")) == 5
}
