// A plain that is laid out by hand, for the tests of other modules.
pub fn laid_out(sites: Map<Landmark, Spot>) -> Plain {
  Plain { number: 1, level: level_with(sites.size), sites }
}

pub fn level_with(landmarks: Size) -> Level {
  Level.all.first_where(level => level.landmarks == landmarks) else panic("no such level")
}

test "a plain has its level's landmarks, inside the rim and well apart" (
  number: PlainNumber,
  level: Level,
) {
  spots = Plain(number, level).sites.values()
  expect spots.size == level.landmarks
  for i, here in spots {
    expect here.is_within(850, Spot {})
    expect not spots[..i].any(other => here.is_within(360, other))
  }
}

expect Level.all.map(level => (Int(level.landmarks), level.seconds)) == [(5, 7), (7, 9), (9, 10)]

test "a plain is settled by its number" {
  expect Plain(7, :guide) == Plain(7, :guide)
  expect Plain(7, :guide).sites != Plain(8, :guide).sites
}

// Links that people have already shared depend on the next two tests. If one fails, mend the
// generator, and leave these numbers alone.
test "plain 42 keeps its places at every level" {
  expect places(Plain(42, :scout)) == [
    (:roofed_well, 459, 373), (:red_tower, -356, 512), (:white_tower, 354, -693),
    (:palm, -546, -109), (:dead_tree, 174, -316),
  ]
  expect places(Plain(42, :guide)) == [
    (:roofed_well, -509, 283), (:sweep_well, -131, 443), (:domed_well, 661, 327),
    (:white_tower, -92, -483), (:broken_tower, 112, -101), (:palm, 717, -86),
    (:dead_tree, -566, -450),
  ]
  expect places(Plain(42, :navigator)) == [
    (:roofed_well, 91, -253), (:sweep_well, -399, 127), (:domed_well, 488, -560),
    (:red_tower, 418, 229), (:white_tower, -175, 439), (:broken_tower, -244, -428),
    (:palm, -580, 554), (:acacia, -598, -546), (:dead_tree, 679, -35),
  ]
}

test "every plain that a link can name can be made, and keeps its places" {
  set_time_limit(120s)
  expect fingerprint("scout") == 319_048_224_579
  expect fingerprint("guide") == 993_940_333_203
  expect fingerprint("navigator") == 803_579_441_303
}

fn places(plain: Plain) -> List<(Landmark, Int, Int)> {
  plain.sites.map((landmark, spot) => (landmark, Int(spot.x), Int(spot.y)))
}

// A hash of all the plains of the level that has this name in a link.
fn fingerprint(level_name: Str) -> Int {
  level = Level.from_name(level_name) else panic("old links name this level")
  var hash = 0
  for number in 1..=99_999 {
    for (landmark, x, y) in places(Plain(number, level)) {
      for value in [Int(landmark), x + 1000, y + 1000] {
        hash = (hash * 2003 + value) % 1_000_000_000_039
      }
    }
  }

  hash
}
