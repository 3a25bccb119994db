import ../play { rough_map }
import ../rules/maps { pins_on_42, report_of }

test "each landmark is labeled with what is left once swaps are put right" {
  expect distances(report_of(pins_on_42(rough_map))) == ["66 m", "76 m", "65 m", "78 m", "185 m"]
}
