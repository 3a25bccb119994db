test "a plain has its level's landmarks, inside the rim and well apart" (
  number: PlainNumber,
  level: Level,
) {
  spots = Plain(number, level).sites.values()
  expect spots.size == level.landmarks
  for i, here in spots {
    expect here.is_within(850, Spot {})
    expect not spots[..i].any(other => here.is_within(360, other))
  }
}

test "a plain is settled by its number" {
  expect Plain(7, :guide) == Plain(7, :guide)
  expect Plain(7, :guide).sites != Plain(8, :guide).sites
}
