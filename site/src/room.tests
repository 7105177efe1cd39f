import ./helpers { full_house, full_house_goals, id_of, ned, rex, sent_home, twins }
import ./scoring { score }

test "as many go as the card lacks seats, and in an earlier edition nobody does" {
  trees = [full_house(), sent_home(full_house(), ["Max"]), sent_home(full_house(), ["Max", "Lou"])]
  expect trees.map(tree => due_to_go(tree, twins, :fourth)) == [2, 1, 0]
  expect trees.map(tree => due_to_go(tree, ned, :fourth)) == [1, 0, 0]
  expect seatings(trees[0], ned, :third) == [] and seatings(trees[1], twins, :third) == []
}

test "people leave one at a time, so their order matters" {
  (hank, ivy) = (id_of(full_house(), "Hank"), id_of(full_house(), "Ivy"))
  expect make_room(full_house(), [ivy, hank]).gone.map(it => it.name) == ["Ivy", "Hank"]
  expect make_room(full_house(), [hank, ivy]) fails :has_child(_)
  expect make_room(full_house(), [15, 15]) fails :no_such_person
  expect make_room(full_house(), [15, 14, 13]) fails :wrong_number
}

// The total and each goal's count, once the card has been played in the full house.
fn outcome(card: Card, going: Str, anchor: Str) -> (Int, List<Int>)? {
  found = try seatings(full_house(), card, :fourth).first_where(it => {
    room = make_room(full_house(), it.leaving) catch _ { panic("they can go") }
    room.gone.map(person => person.name).join(" ") == going
      and room.rest.people[it.spot.anchor].name == anchor
  })

  after = score(found.grown, full_house_goals)
  (after.total(), after.goals.map(it => it.steps()))
}

test "points and goals are judged from those who stay" {
  expect score(full_house(), full_house_goals).total() == 34
  expect outcome(ned, "Gran", "Gus") == (43, [4, 8, 1])
  expect outcome(ned, "Carl", "Bea") == (34, [4, 6, 1])
  expect outcome(ned, "Dot", "Gus") == (34, [3, 8, 1])
  expect outcome(twins, "Gran Max", "Hank") == (39, [3, 8, 1])
  expect outcome(rex, "Carl", "Bea") == (34, [3, 8, 1])
  expect outcome(ned, "Gus", "Gus") is none and outcome(twins, "Gran", "Hank") is none
}
