// Follows each hint's words with real cards, to see that it leads somewhere.
import random
import ./cards { Card, Role, Spot, attach, placements }
import ./draft { Game, PlayerAge, oldest_player, youngest_player }
import ./family { Family, Id, Sex, you }
import ./goals { Goal }
import ./helpers { dealt, full_house, man, woman }
import ./hints { hint }
import ./scoring { score }

// A step from one person to a relative of theirs. A sibling may be a half one.
data Link { role: Role, youngest: Int = 0, oldest: Int = 120, sex: Sex? = none }

const parent = Link { role: :parent }
const child = Link { role: :child }
const sibling = Link { role: :sibling }
const second_spouse = Link { role: :second_spouse }

fn Link.joins(self, tree: Family, from: Id, to: Id) -> Bool {
  person = tree.people[to]
  @youngest <= person.age <= @oldest and (@sex else person.sex) == person.sex and match @role {
    :parent => tree.is_parent(to, from)
    :child => tree.is_parent(from, to)
    :sibling => tree.are_full_siblings(from, to)
      or (to != from and tree.parents_of(from).any(it => tree.is_parent(it, to)))
    else => tree.partners_of(from).get(1) == to
  }
}

// Where a card could be attached to make the link.
fn Link.places(self, tree: Family, from: Id) -> List<(Role, Id)> {
  var places: List<(Role, Id)> = [(@role, from)]
  for id in 0..tree.people.size {
    if @role == :child and tree.is_parent(from, id) { places.push((:sibling, id)) }
    if @role == :sibling {
      if tree.is_parent(id, from) { places.push((:child, id)) }
      if sibling.joins(tree, from, id) { places.push((:sibling, id)) }
    }
  }

  places
}

// Whether real cards can make these links. Any but the last may be to someone who's there already.
fn leads(tree: Family, from: Id, links: [Link]) -> Bool {
  link = links.first() else return true
  (rest, newcomer) = (links[1..], tree.people.size)
  for id in 0..newcomer {
    if rest.size > 0 and link.joins(tree, from, id) and leads(tree, id, rest) { return true }
  }

  for (role, anchor) in link.places(tree, from) {
    for card in dealt.filter(it => it.role == role) {
      for marriage in 0..2 {
        grown = attach(tree, card, Spot { anchor, marriage }) catch _ { continue }
        if link.joins(grown, from, newcomer) and leads(grown, newcomer, rest) { return true }
      }
    }
  }

  false
}

fn anyone(tree: Family, is_so: fn(Id) -> Bool) -> Bool {
  any id in 0..tree.people.size { is_so(id) }
}

fn fits_someone(tree: Family, youngest: Int, oldest: Int) -> Bool {
  dealt.any(card => youngest <= card.guest.age <= oldest and placements(tree, card).size > 0)
}

fn could_count(goal: Goal, tree: Family) -> Bool {
  dealt.any(
    card => placements(tree, card).any(it => score(it.grown, [goal]).goals[0].counted.size > 0)
  )
}

// Some of a deck's children from 2 to 19 come as twins.
fn twins_fit(tree: Family) -> Bool {
  dealt
    .filter(it => it.role == :child and 2 <= it.guest.age <= 19)
    .any(card => placements(tree, Card { ..card, twin: card.guest }).size > 0)
}

fn older_niece_fits(tree: Family) -> Bool {
  anyone(tree, id => {
    niece = Link { role: :child, youngest: tree.people[id].age + 1, sex: :female }
    tree.people[id].sex == :male
      and anyone(tree, other => sibling.joins(tree, id, other) and leads(tree, other, [niece]))
  })
}

fn younger_uncle_fits(tree: Family) -> Bool {
  anyone(tree, id => {
    uncle = Link { role: :sibling, oldest: tree.people[id].age - 1, sex: :male }
    tree.people[id].sex == :female and tree.parents_of(id).any(it => leads(tree, it, [uncle]))
  })
}

fn younger_grandparent_fits(tree: Family) -> Bool {
  dealt.any(card => placements(tree, card).any(it => {
    newcomer = tree.people.size
    tree.parents_of(you).any(id => it.grown.is_parent(newcomer, id))
      and leads(it.grown, newcomer, [parent])
  }))
}

// Whether cards could do all that the words ask, or else really couldn't do what they rule out. A
// new hint has to be read here too.
fn holds(words: Str, goal: Goal, tree: Family) -> Bool {
  parts = words.replace(",", "").words().list()
  named = parts.filter_map(word => tree.people.find_where(person => person.name == word))
  parents = tree.parents_of(you)
  aunt = Link { ..sibling, sex: :female }
  grown_up = Link { ..sibling, youngest: 19 }
  match words {
    "Give your aunts and uncles children." => leads(tree, you, [parent, sibling, child])
    "Give your parents sisters." => leads(tree, you, [parent, aunt])
    "Give your parents parents." => leads(tree, you, [parent, parent])
    "Give your parents more children." => dealt.any(card => {
      placements(tree, card).any(it => it.grown.are_full_siblings(you, tree.people.size))
    })
    "Let a parent remarry, and then add children."
      | "Add children to a parent's second marriage." =>
        leads(tree, you, [parent, second_spouse, child])
    "A late baby for a parent's second marriage helps." =>
      leads(tree, you, [parent, second_spouse, Link { ..child, oldest: 1 }])
    "Give a boy an older niece, or a girl a younger uncle." =>
      older_niece_fits(tree) and younger_uncle_fits(tree)
    "Give a boy an older niece." => older_niece_fits(tree)
    "Give a girl a younger uncle." => younger_uncle_fits(tree)
    "Anyone's children will do." => fits_someone(tree, 0, 12)
    "Anyone from 13 to 19 will do." => fits_someone(tree, 13, 19)
    "A second spouse can remarry too." => parents.any(id => {
      dealt.any(card => {
        grown = attach(tree, card, Spot { anchor: id }) catch _ { return false }
        card.role == :second_spouse and leads(grown, tree.people.size, [second_spouse])
      })
    })
    "Add grandparents, and then their siblings." =>
      leads(tree, you, [parent, parent, Link { ..sibling, youngest: 65 }])
    "You'll need a grown-up brother or sister, of 19 or over." =>
      leads(tree, you, [grown_up, child])
    "That's a cousin's child, or a parent's cousin." =>
      ["That's a cousin's child.", "That's a parent's cousin."].all(it => holds(it, goal, tree))
    "That's a cousin's child." => leads(tree, you, [parent, sibling, child, child])
    "That's a parent's cousin." => leads(tree, you, [parent, parent, sibling, child])
    "Any full siblings of the same age count." => could_count(goal, tree) or twins_fit(tree)
    "Spouses count, and so do their families." => leads(tree, you, [parent, second_spouse, sibling])
    "A grandparent has to come first." | "A younger grandparent has to come first." =>
      younger_grandparent_fits(tree)
    "This goal can't be met at your age." => goal == :forebear and tree.people[you].age >= 44
    _ if named.size > 0 and words.ends_with(" a parent.") =>
      named.all(id => leads(tree, id, [parent]))
    _ if named.size > 0 and words.ends_with(" children.") =>
      named.all(id => leads(tree, id, [child]))
    _ if parts is ["Give", _, "a", "brother", "of", number, ..] and number.to_int() is some(age) =>
      leads(tree, named[0], [Link { ..sibling, oldest: age, sex: :male }])
        and leads(tree, named[0], [Link { ..child, youngest: age + 1, sex: :female }])
    else => match words.strip_prefix("As your family stands, no card could be ") {
      some("a grandparent.") => not leads(tree, you, [parent, parent])
      some("a young enough grandparent.") =>
        not younger_grandparent_fits(tree) and not could_count(goal, tree)
      some("a grown-up brother or sister.") =>
        not leads(tree, you, [grown_up]) and not could_count(goal, tree)
      some(_) => not could_count(goal, tree)
      none => panic("what does this ask for? {words}")
    }
  }
}

fn dead_ends(tree: Family) -> List<Text> {
  score(tree, Goal.all).goals.filter_map(it => {
    words = hint(it.goal, tree)
    if it.counted.is_empty() and not holds(words, it.goal, tree) { some(words) } else { none }
  })
}

fn first_tree(age: PlayerAge) -> Family { Game(1, woman("Robin", age)).players[0].tree }

test "at every age, each first hint can be followed, and Living History's gives up from 44 on" {
  set_time_limit(120s)
  for age in youngest_player..=oldest_player {
    expect (age, dead_ends(first_tree(age))) == (age, [])
    expect hint(:forebear, first_tree(age)).contains("at your age") == (age >= 44)
  }
}

// Most cards go to you or your parents, and are of few kinds, since that's what closes a way. Three
// seats are left for following the hints.
fn crowded(seed: u32, age: PlayerAge) -> Family {
  var tree = first_tree(age), rng = random.new(seed)
  roles = List.filled_by(1 + rng.below(4), _ => Role.all[rng.below(Role.all.size)])
  (size, sex) = (4 + rng.below(10), Sex.all.get(rng.below(4)))
  cards = dealt.filter(it => roles.has(it.role) and (sex else it.guest.sex) == it.guest.sex)
  for _ in 0..300 {
    if tree.people.size == size { break }
    var card = copy cards[rng.below(cards.size)]
    card.guest.name = "P{tree.people.size}"
    anchor = rng.below(if rng.below(4) == 0 { tree.people.size } else { 3 })
    tree = attach(tree, card, Spot { anchor, marriage: rng.below(2) }) catch _ { continue }
  }

  tree
}

test "every hint can be followed in a family of real cards" (seed: u32, age: PlayerAge) {
  set_time_limit(120s)
  expect dead_ends(crowded(seed, age)) == []
}

// Gives your mother, who is 1, or your father, who is 2, brothers of these ages.
fn with_uncles(age: PlayerAge, uncles: [(Id, family.Age)]) -> Family {
  var tree = first_tree(age)
  for (anchor, years) in uncles {
    guest = man("P{tree.people.size}", years)
    tree = attach(tree, Card { role: :sibling, guest }, Spot { anchor })
  }

  tree
}

test "the ways that are seldom closed are noticed too" {
  crowd = with_uncles(27, [(1, 29), (1, 30), (1, 31), (2, 31), (2, 33), (2, 34)])
  expect dead_ends(crowd) == [] and hint(:removed, crowd) == "That's a parent's cousin."
  expect hint(:aunts, crowd) == "As your family stands, no card could be your aunt."

  // Their parents would have to be from 80 to 94.
  gap = with_uncles(44, [(1, 44), (2, 44)])
  expect dead_ends(gap) == []
  expect hint(:grandparents, gap) == "As your family stands, no card could be a grandparent."

  older = with_uncles(43, [(1, 62)])
  expect dead_ends(older) == []
  expect hint(:forebear, older)
    == "As your family stands, no card could be a young enough grandparent."
}

// A full portrait closes nothing, since room can be made.
expect hint(:forebear, full_house()) == "Give Gran a parent."
