// The marks and the ties here were worked out apart from this program.
import ./maps { drawn_on_42, exact_but }
import ./plain { Plain, PlainNumber }

// The best reading's marks, strays and pairs.
fn told(pins: [Pin]) -> Text {
  reading = best_reading(pins)
  kept = reading.kept(pins)
  strays = reading.strays.map(at => ", {pins[at].landmark.name} astray")
  swapped = reading.swaps.map(swap => {
    ", {kept[swap.first].landmark.name} with {kept[swap.second].landmark.name}"
  })

  "{reading.marks(pins)}{(strays + swapped).join("")}"
}

fn told_of(map: [(Int, Int)]) -> Text { told(drawn_on_42(map)) }

expect readings_with_strays(9).size == 9 * (1 + 28) + 36 * (1 + 21)

test "one guess among good landmarks is a stray" {
  expect told_of([(-700, -600), (-330, 540), (380, -650), (-570, -80), (150, -340)])
    == "79, roofed_well astray"
  expect told_of([(-800, -400), (-178, 256), (177, -346), (-273, -54), (87, -158)])
    == "85, roofed_well astray"
  (x, y) = each((800, 315), (-700, -600), (5000, -5000))
  expect told(exact_but(:scout, [(:roofed_well, x, y)])) == "85, roofed_well astray"
}

test "a stray is more than 300 meters out" {
  expect told(exact_but(:scout, [(:dead_tree, 474, -316)])) == "82"
  expect told(exact_but(:scout, [(:dead_tree, 475, -316)])) == "85, dead_tree astray"
}

test "setting a stray aside lifts the shape by more than 15" {
  expect told(exact_but(:scout, [(:white_tower, 354, -1030)])) == "85"
  expect told(exact_but(:scout, [(:white_tower, 354, -1040)])) == "85, white_tower astray"
}

test "the kept landmarks' shape has to reach 70" {
  expect told_of([(420, 330), (-390, 410), (90, -100), (-760, -200), (-130, -130)])
    == "55, white_tower astray"
  short = drawn_on_42([(460, 370), (-10, 180), (350, -690), (-550, -110), (-70, 140)])
  expect shape_marks(short[..4]) == 69 and told(short) == "48"
}

test "a swap stays a swap, though either of its landmarks would pass as a stray" {
  pins = exact_but(:scout, [(:white_tower, 174, -316), (:dead_tree, 354, -693)])
  expect told(pins) == "90, white_tower with dead_tree"
  rival = Reading { strays: [each(2, 4)] }
  expect rival.is_convincing(pins) and rival.marks(pins) == 62
}

test "a stray and a pair are named together at Guide, but not at Scout" {
  pins = exact_but(:guide, [(:roofed_well, 717, -86), (:palm, -509, 283), (:dead_tree, 300, 700)])
  expect told(pins) == "75, dead_tree astray, roofed_well with palm"
  expect told_of([(430, 330), (-630, -90), (-870, -390), (-470, 380), (240, -570)]) == "19"
}

test "there are at most two strays at Guide, and one at Scout" {
  two = exact_but(:guide, [(:domed_well, -700, -100), (:dead_tree, 300, 700)])
  expect told(two) == "70, domed_well astray, dead_tree astray"
  three = exact_but(:guide, [
    (:domed_well, -700, -100), (:dead_tree, 300, 700), (:roofed_well, 400, -700),
  ])
  expect told(three) == "2"
  expect told_of([(460, 410), (-600, -50), (470, -680), (-630, -140), (-400, 520)]) == "30"
}

test "two strays and a pair that comes after them are all named at Navigator" {
  pins = exact_but(:navigator, [
    (:roofed_well, 5000, 5000), (:red_tower, -5000, 5000), (:palm, 679, -35),
    (:dead_tree, -580, 554),
  ])
  expect told(pins) == "60, roofed_well astray, red_tower astray, palm with dead_tree"
}

test "in a tie, fewer strays win, even with a pair" {
  none_or_one = drawn_on_42([(460, 360), (-380, 490), (360, -700), (-900, -150), (630, -840)])
  expect told(none_or_one) == "67, white_tower with dead_tree"
  expect ties(none_or_one, Reading { strays: [4] })
  one_or_two = drawn_on_42([
    (-490, 650), (-640, 120), (660, 330), (-90, -480), (110, -100), (720, -90), (700, -330),
  ])
  expect told(one_or_two) == "53, dead_tree astray, roofed_well with sweep_well"
  expect ties(one_or_two, Reading { strays: [1, 6] })
}

test "in a tie with as many strays, no pairs beats some" {
  pins = drawn_on_42([
    (80, 340), (-10, 610), (800, 420), (90, -170), (-240, -380), (830, -30), (-420, -400),
  ])
  expect told(pins) == "56, broken_tower astray"
  expect ties(pins, Reading { strays: [0], swaps: [Swap { first: 2, second: 3 }] })
}

fn ties(pins: [Pin], rival: Reading) -> Bool {
  rival.is_convincing(pins) and rival.marks(pins) == best_reading(pins).marks(pins)
}

test "strays are named only where they raise the marks, and other maps keep their pairs" (
  number: PlainNumber,
  level: Level,
) {
  pins = maps.forgetful(Plain(number, level))
  (best, whole) = (best_reading(pins), Reading { swaps: swaps.find_swaps(pins) })
  expect if best.strays.is_empty() { best == whole } else { best.marks(pins) > whole.marks(pins) }
}
