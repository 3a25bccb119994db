// The marks and the ties here were worked out apart from this program.
import ./maps { exact_but, pins_on_42 }
import ./plain { Plain, PlainNumber }
import ./point { Point }

// The marks, strays and pairs of the best reading of a map of plain 42.
fn told(map: [Point]) -> Text {
  pins = pins_on_42(map)
  reading = best_reading(pins)
  kept = reading.kept(pins)
  strays = reading.strays.map(at => ", {pins[at].landmark.name} astray")
  swapped = reading.swaps.map(swap => {
    ", {kept[swap.first].landmark.name} with {kept[swap.second].landmark.name}"
  })

  "{reading.marks(pins)}{(strays + swapped).join("")}"
}

expect readings_with_strays(9).size == 9 * (1 + 28) + 36 * (1 + 21)

test "one guess among good landmarks is a stray" {
  expect told(maps.forgetful_map) == "79, roofed_well astray"
  expect told(maps.halved_map) == "85, roofed_well astray"
  guess = each(Point(800, 315), Point(-700, -600), Point(5000, -5000))
  expect told(maps.with_well_at(guess)) == "85, roofed_well astray"
}

test "a stray is more than 300 meters out" {
  expect told(exact_but(:scout, [(:dead_tree, 474, -316)])) == "82"
  expect told(exact_but(:scout, [(:dead_tree, 475, -316)])) == "85, dead_tree astray"
}

test "setting a stray aside lifts the shape by more than 15" {
  expect told(exact_but(:scout, [(:white_tower, 354, -1030)])) == "85"
  expect told(exact_but(:scout, [(:white_tower, 354, -1040)])) == "85, white_tower astray"
}

test "the kept landmarks' shape has to reach 70" {
  expect told([
    Point(420, 330), Point(-390, 410), Point(90, -100), Point(-760, -200), Point(-130, -130),
  ]) == "55, white_tower astray"
  short = [Point(460, 370), Point(-10, 180), Point(350, -690), Point(-550, -110), Point(-70, 140)]
  expect shape_marks(pins_on_42(short)[..4]) == 69 and told(short) == "48"
}

test "a swap stays a swap, though either of its landmarks would pass as a stray" {
  map = exact_but(:scout, [(:white_tower, 174, -316), (:dead_tree, 354, -693)])
  expect told(map) == "90, white_tower with dead_tree"
  (pins, rival) = (pins_on_42(map), Reading { strays: [each(2, 4)] })
  expect rival.is_convincing(pins) and rival.marks(pins) == 62
}

test "a stray and a pair are named together at Guide, but not at Scout" {
  expect told(maps.pair_and_stray_map) == "75, dead_tree astray, roofed_well with palm"
  expect told([
    Point(430, 330), Point(-630, -90), Point(-870, -390), Point(-470, 380), Point(240, -570),
  ]) == "19"
}

test "there are at most two strays at Guide, and one at Scout" {
  expect told(maps.two_strays_map) == "70, domed_well astray, dead_tree astray"
  three = exact_but(:guide, [
    (:domed_well, -700, -100), (:dead_tree, 300, 700), (:roofed_well, 400, -700),
  ])
  expect told(three) == "2"
  expect told([
    Point(460, 410), Point(-600, -50), Point(470, -680), Point(-630, -140), Point(-400, 520),
  ]) == "30"
}

test "two strays and a pair that comes after them are all named at Navigator" {
  map = exact_but(:navigator, [
    (:roofed_well, 5000, 5000), (:red_tower, -5000, 5000), (:palm, 679, -35),
    (:dead_tree, -580, 554),
  ])
  expect told(map) == "60, roofed_well astray, red_tower astray, palm with dead_tree"
}

test "in a tie, fewer strays win, even with a pair" {
  none_or_one = [
    Point(460, 360), Point(-380, 490), Point(360, -700), Point(-900, -150), Point(630, -840),
  ]
  expect told(none_or_one) == "67, white_tower with dead_tree"
  expect ties(none_or_one, Reading { strays: [4] })
  one_or_two = [
    Point(-490, 650), Point(-640, 120), Point(660, 330), Point(-90, -480), Point(110, -100),
    Point(720, -90), Point(700, -330),
  ]
  expect told(one_or_two) == "53, dead_tree astray, roofed_well with sweep_well"
  expect ties(one_or_two, Reading { strays: [1, 6] })
}

test "in a tie with as many strays, no pairs beats some" {
  map = [
    Point(80, 340), Point(-10, 610), Point(800, 420), Point(90, -170), Point(-240, -380),
    Point(830, -30), Point(-420, -400),
  ]
  expect told(map) == "56, broken_tower astray"
  expect ties(map, Reading { strays: [0], swaps: [Swap { first: 2, second: 3 }] })
}

fn ties(map: [Point], rival: Reading) -> Bool {
  pins = pins_on_42(map)
  rival.is_convincing(pins) and rival.marks(pins) == best_reading(pins).marks(pins)
}

test "strays are named only where they raise the marks, and other maps keep their pairs" (
  number: PlainNumber,
  level: Level,
) {
  pins = maps.forgetful(Plain(number, level))
  (best, whole) = (best_reading(pins), Reading { swaps: swaps.find_swaps(pins) })
  expect if best.strays.is_empty() { best == whole } else { best.marks(pins) > whole.marks(pins) }
}
