import ./helpers { clan, trio }

expect score(trio(), [:cousins]).total() == 0

test "a family scores for each relative, and for the goals that it meets" {
  result = score(clan(), [:cousins, :young_uncle, :forebear])
  expect result.kin.map(kin => kin.points) == [0, 0, 0, 2, 3, 3, 1, 1, 1, 4, 4, 1, 2, 2, 1, 2]
  expect result.kin_points() == 27
  expect result.goal_points() == 13 + 9
  expect result.total() == 49
}
