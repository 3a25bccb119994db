// The geometry that the claim on `first_sight` rests on.
part of caravan

// A leg is nearest to a site at one of its ends, or else where the site is square to one side.
proof fn three_points_decide(start: Offset, heading: Offset, site: Spot) {
  spec x = site.x - start.x
  spec y = site.y - start.y
  spec length = heading.x * heading.x + heading.y * heading.y
  spec ahead = heading.x * x + heading.y * y
  spec aside = heading.x * y - heading.y * x
  spec excess = x * x + y * y - 250 * 250

  require length <= Int.max_value()

  claim passes_within_250(start, heading, site)
    == (excess <= 0
      or excess - 2 * ahead + length <= 0
      or (0 < ahead < length and aside * aside <= 250 * 250 * length))

  prove if excess <= 0 { is_within_250_after(start, heading, site, 0, 1) }
  prove if excess - 2 * ahead + length <= 0 { is_within_250_after(start, heading, site, 1, 1) }
  prove if 0 < ahead < length and excess * length <= ahead * ahead {
    is_within_250_after(start, heading, site, ahead, length)
  }

  prove every parts: Int {
    every walked: Int {
      if is_within_250_after(start, heading, site, walked, parts) {
        dips_to_zero(excess, ahead, length)
      }
    }
  } by {
    lowest_of_a_parabola(excess, ahead, length, walked, parts)
  }
}

// After a fraction t of a leg, the site's squared distance is over 250² by `excess - 2 ahead t +
// length t²`. This says that its lowest value on the leg is at most zero.
spec fn dips_to_zero(excess: Int, ahead: Int, length: Int) -> Bool {
  excess <= 0
    or excess - 2 * ahead + length <= 0
    or (0 < ahead < length and excess * length <= ahead * ahead)
}

proof fn lowest_of_a_parabola(excess: Int, ahead: Int, length: Int, walked: Int, parts: Int) {
  require length >= 0

  spec height = excess * parts * parts - 2 * ahead * walked * parts + length * walked * walked
  claim if 0 < parts and 0 <= walked <= parts and height <= 0 {
    dips_to_zero(excess, ahead, length)
  }

  if not (0 < parts and 0 <= walked <= parts and height <= 0) { return }
  if ahead >= length {
    // It falls all the way, so it's lowest at the leg's end.
    prove 2 * ahead * parts >= length * (parts + walked)
  } else if ahead > 0 {
    // Completing the square shows that it's lowest where `past` is zero.
    spec past = length * walked - ahead * parts
    prove length * height == (excess * length - ahead * ahead) * parts * parts + past * past
    prove length * height <= 0
  }
}
