import test_tabs { TestColor }
import ../play
import ../rules/maps { report_on_42, rough_map }

test "each landmark is labeled with what is left once swaps are put right" {
  expect distances(report_on_42(rough_map)) == ["66 m", "76 m", "65 m", "78 m", "185 m"]
}

test "only the kept landmarks are labeled with mistakes" {
  expect distances(report_on_42(maps.forgetful_map)) == ["21 m", "43 m", "21 m", "46 m"]
}

test "in the key, Your map has a pale dot with an outline, and Stray a dark one" with test_tabs {
  set_time_limit(120s)
  tab = play.open_results(maps.forgetful_map, is_still: true)
  play.show_step(tab, "Strays")
  test_tabs.wait(250ms)
  (yours, stray) = (Point(18.0, 19.0), Point(18.0, 61.0))
  expect play.color_at(tab, yours) == TestColor { r: 0xfd, g: 0xe9, b: 0xbd, a: 255 }
  expect play.color_at(tab, yours + Point(5.0, 0.0)).r < 0x80
  expect play.color_at(tab, stray) == TestColor { r: 0x33, g: 0x30, b: 0x3d, a: 255 }
}
