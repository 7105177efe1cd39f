import ./helpers { Growth, clan, small_or_full, trio }

expect pose(trio())[2] == [none, some(1), some(you), some(2), none]

test "you sit among the youngest, with the eldest in the middle row" {
  tree = clan()
  ages = pose(tree).map(row => row.filter_map(seat => seat).map(id => Int(tree.people[id].age)))
  expect ages[0].sorted() == [15, 15, 30, 31, 40]
  expect ages[1].sorted() == [49, 51, 60, 65, 78, 99]
  expect ages[2].sorted() == [11, 12, 12, 13, 27] and ages[2][2] == 27
}

test "everyone has exactly one of the sixteen chairs" (steps: List<Growth>, seed: u32) {
  tree = small_or_full(steps, seed)
  chairs = pose(tree).flat_map(row => row)
  expect chairs.size == 16
  expect chairs.filter_map(seat => seat).sorted() == List.filled_by(tree.people.size, id => Id(id))
}
