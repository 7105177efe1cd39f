import ./helpers { clan, trio }

expect score(trio(), [:cousins]).total() == 0

test "a family scores for each relative, and for the goals that it meets" {
  result = score(clan(), [:cousins, :young_uncle, :forebear])
  expect result.kin.map(kin => kin.points) == [0, 0, 0, 2, 3, 3, 1, 1, 1, 4, 4, 1, 2, 2, 1, 2]
  expect result.kin_points() == 27
  expect result.goal_points() == 13 + 9
  expect result.total() == 49
}

test "great, half and removed ties score like plain ones" {
  expect kin_of(Blood { up: 3, down: 1 }) == :aunt
  expect kin_of(Blood { up: 2, down: 1, is_half: true }) == :aunt
  expect kin_of(Blood { up: 1, down: 3, is_half: true }) == :niece
  expect kin_of(Blood { up: 3, down: 2, is_half: true }) == :cousin
  expect kin_of(Blood { up: 0, down: 1 }) == :other
}
