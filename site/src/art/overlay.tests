import ../play { rough_map }
import ../rules/maps { report_of }
import ../rules/plain { Plain }

test "each landmark is labeled with what is left once swaps are put right" {
  var pins = maps.moved(Plain(42, :scout), 0.0)
  for i, place in rough_map {
    pins[i].drawn = place.nearest_spot() else panic("the rough map is on the paper")
  }

  expect distances(report_of(pins)) == ["66 m", "76 m", "65 m", "78 m", "185 m"]
}
