import ./maps { cross, pins_of, report_of }

type Lean = Int where 4 <= it <= 179
type Wobble = Int where 0 <= it <= 60

const even = Entry { number: 1, level: :scout, marks: 80, found: 4 }

expect Journal { entries: [even, even] }.habits() is none
expect Journal { entries: [even, even, even] }.habits() == some([])

test "an entry records what the player did to the country" {
  report = report_of(pins_of(cross, cross.map(at => Point(300.0 - at.y / 2.0, 400.0 + at.x / 2.0))))
  expect Journal { entries: List.filled(3, Entry(Plain(1, :scout), report)) }.habits() == some([
    "You shrink the country by 50%.",
    "You shift the country 500 m northeast.",
    "You turn the country 90° counterclockwise.",
  ])
}

test "opposite errors cancel, and a wild guess is left out" {
  entries: List<Entry> = [
    Entry { ..even, meters_east: 200, percent_size: 110 },
    Entry { ..even, meters_east: -200, percent_size: 120 },
    Entry { ..even, degrees_clockwise: 170, is_recognizable: false },
    even,
  ]
  expect Journal { entries }.habits() == some(["You enlarge the country by 10%."])
}

test "the oldest maps are forgotten" {
  var journal = Journal {}
  for number in 1..=60 {
    journal.add(Entry { ..even, number, percent_size: if number <= 50 { 10 } else { 100 } })
  }

  expect (journal.entries.size, journal.entries[0].number) == (50, 60)
  expect journal.habits() == some([])
}

test "a wild guess is recorded as one" {
  report = report_of(pins_of(cross, List.filled(5, Point(0, 0))))
  expect not Entry(Plain(1, :scout), report).is_recognizable
}

test "habits come from exactly the latest ten maps that resembled their plains" {
  wild = Entry { ..even, is_recognizable: false }
  (tenth, eleventh) = (Entry { ..even, percent_size: 200 }, Entry { ..even, percent_size: 10 })
  entries = [wild] + List.filled(9, even) + [tenth, eleventh]
  expect Journal { entries }.habits() == some(["You enlarge the country by 10%."])
}

test "maps that are all upside down are said to be so" {
  entries = [178, -178, 177].map(degrees => Entry { ..even, degrees_clockwise: degrees })
  expect Journal { entries }.habits() == some(["You turn the country 179° clockwise."])
}

test "turns that fall evenly to each side of an angle have that angle as their habit" (
  lean: Lean,
  wobble: Wobble,
) {
  (sign, way) = each((1, "clockwise"), (-1, "counterclockwise"))
  entries = [lean - wobble, lean, lean + wobble].map(degrees => {
    Entry { ..even, degrees_clockwise: (sign * degrees + 180).floor_mod(360) - 180 }
  })

  expect Journal { entries }.habits() == some(["You turn the country {lean}° {way}."])
}

test "turns that go every way are no habit" (lean: Lean) {
  entries =
    [-180, -90, 0, 90].map(degrees => Entry { ..even, degrees_clockwise: degrees + lean % 90 })
  expect Journal { entries }.habits() == some([])
}

test "a stored turn of many full circles counts for what is left over" {
  entries = List.filled(3, Entry { ..even, degrees_clockwise: 360_000_000_000_000_045 })
  expect Journal { entries }.habits() == some(["You turn the country 45° clockwise."])
}

test "a map with a stray resembles its plain, and leans as its kept landmarks do" {
  report = maps.report_on_42(maps.halved_map)
  journal = Journal { entries: List.filled(3, Entry(Plain(42, :scout), report)) }
  expect journal.habits()
    == some(["You shrink the country by 50%.", "You shift the country 89 m northeast."])
  expect journal.stray_counts() == "Strays: 3 wells"
}

test "strays are counted by kind" {
  entries: List<Entry> = [
    Entry { ..even, strays: [:acacia, :broken_tower] },
    even,
    Entry { ..even, strays: [:sweep_well, :domed_well] },
  ]
  expect Journal { entries }.stray_counts() == "Strays: 2 wells, 1 tower, 1 tree"
  one_each = Landmark.all.map(landmark => Entry { ..even, strays: [landmark] })
  expect Journal { entries: one_each }.stray_counts() == "Strays: 3 wells, 3 towers, 3 trees"
}

test "strays are counted in just the maps that habits come from" {
  wild = Entry { ..even, is_recognizable: false }
  (tenth, eleventh) = (Entry { ..even, strays: [:palm] }, Entry { ..even, strays: [:red_tower] })
  expect Journal { entries: [wild] + List.filled(9, even) + [tenth, eleventh] }.stray_counts()
    == "Strays: 1 tree"
  expect Journal { entries: List.filled(10, even) + [eleventh] }.stray_counts() is none
  expect Journal { entries: [wild, tenth, eleventh] }.stray_counts() is none
}
