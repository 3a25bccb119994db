// The true country: which landmarks there are, and where they stand.
import random
import ./landmark { Landmark }
import ./spot { Spot, squared_distance }

// Landmarks stand within `reach` meters of the middle, and over `gap` meters apart. Eight circles
// of the gap's radius can't cover one of the reach's, so there is always room for a ninth.
const reach = 850
const gap = 360

pub const plain_count = 99_999
pub type PlainNumber = Int where 1 <= it <= plain_count

pub table Level | label: Str  | landmarks: Size | seconds: Int {
  scout         | "Scout"     | 5               | 7
  guide         | "Guide"     | 7               | 9
  navigator     | "Navigator" | 9               | 10
}

pub type Plain {
  pub readonly number: PlainNumber,
  pub readonly level: Level,
  pub readonly sites: Map<Landmark, Spot>,
}
  claim @sites.size == @level.landmarks
  claim are_well_apart(@sites.values())
  claim every site in @sites.values() { is_well_inside(site) }

pub spec fn is_well_inside(site: Spot) -> Bool { squared_distance(site, Spot {}) <= 850 * 850 }

// Every two are over 360 meters apart.
pub spec fn are_well_apart(spots: [Spot]) -> Bool {
  every later in 0..spots.size {
    every earlier in 0..later { squared_distance(spots[later], spots[earlier]) > 360 * 360 }
  }
}

// The same number and level always give the same plain.
pub fn Plain.new(number: PlainNumber, level: Level) -> Plain {
  var rng = random.stream(number, Int(level))
  var sites = Map<Landmark, Spot>()
  chosen = rng.sample(Landmark.all, level.landmarks)
  for at, landmark in Landmark.all {
    invariant are_well_apart(sites.values())
    invariant every site in sites.values() { is_well_inside(site) }
    invariant every other: Landmark { sites.has(other) == (chosen.has(other) and Int(other) < at) }

    if chosen.has(landmark) { sites[landmark] = free_spot(edit rng, sites.values()) }
  }

  proof pigeonhole(chosen, landmark => landmark, sites.keys())
  proof pigeonhole(sites.keys(), landmark => landmark, chosen)
  Plain { number, level, sites }
}

fn free_spot(edit rng: random.Rng, taken: [Spot]) -> Spot {
  claim is_well_inside(result)
  claim every other in taken { squared_distance(result, other) > 360 * 360 }

  loop {
    found = Spot { x: random_coordinate(edit rng), y: random_coordinate(edit rng) }
    is_crowded = taken.any(other => found.is_within(gap, other))
    if found.is_within(reach, Spot {}) and not is_crowded { return found }
  }
}

// Stet promises that `below` gives the same numbers in each release, and doesn't say so of
// `between`.
fn random_coordinate(edit rng: random.Rng) -> Int { rng.below(2 * reach + 1) - reach }
