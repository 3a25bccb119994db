import test_tabs { css }
import ../play { open_results }
import ../rules/maps { rough_map }
import ../rules/point { Point }

with test_tabs

test "Share copies a link to the plain that was just played" {
  set_time_limit(120s)
  tab = open_results(rough_map)
  tab.click("Share")
  expect (tab.copied() else "").ends_with("/?plain=42&level=scout")
  expect tab.is_visible("Copied a link to this plain, for a friend to try.")
}

test "a link to a Guide plain shows the places that it always has, and is shared as it came" {
  set_time_limit(120s)
  expect_link_to_show("/?plain=99999&level=guide", [
    Point(282, 495), Point(67, -293), Point(-180, 790), Point(-551, 198), Point(-737, -391),
    Point(677, 360), Point(807, -159),
  ])
}

test "a link to a Navigator plain shows the places that it always has, and is shared as it came" {
  set_time_limit(120s)
  expect_link_to_show("/?plain=43&level=navigator", [
    Point(-364, -573), Point(-677, 301), Point(-251, 302), Point(724, -247), Point(264, 442),
    Point(-799, -116), Point(313, -491), Point(-166, 710), Point(424, -46),
  ])
}

fn expect_link_to_show(link: Str, places: [Point]) {
  tab = open_results(places, address: link)
  expect tab.texts(css(".marks")) == ["100"]
  expect tab.texts(css(".figure"))[0] == "0 m out"
  tab.click("Share")
  expect (tab.copied() else "").ends_with(link)
}
