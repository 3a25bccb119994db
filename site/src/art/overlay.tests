import ../play { rough_map }
import ../rules/maps { pins_on_42, report_of }

test "each landmark is labeled with what is left once swaps are put right" {
  expect distances(report_of(pins_on_42(rough_map))) == ["66 m", "76 m", "65 m", "78 m", "185 m"]
}

test "only the kept landmarks are labeled with mistakes" {
  expect distances(report_of(pins_on_42(play.forgetful_map))) == ["21 m", "43 m", "21 m", "46 m"]
}
