import random
import ./cards { Card, Role, Spot, attach, placements }
import ./deck { Dealer }
import ./draft { Player }
import ./edition { Edition }
import ./family { Age, Family, Id, Person, Sex }
import ./goals { Goal, Progress }
import ./old_rivals { has_picks_and_seats, picks_with_seats }
import ./plan { Plan }
import ./reach { is_within_reach }

pub fn woman(name: Str, age: Age) -> Person { Person { name, sex: :female, age } }
pub fn man(name: Str, age: Age) -> Person { Person { name, sex: :male, age } }

pub fn id_of(tree: Family, name: Str) -> Id {
  tree.people.find_where(person => person.name == name) else panic("nobody is called {name}")
}

// Adds `guest` as the `role` of the person called `anchor`.
pub fn join(edit tree: Family, guest: Person, role: Role, anchor: Str, marriage: Size = 0) {
  tree = attach(tree, Card { role, guest }, Spot { anchor: id_of(tree, anchor), marriage })
}

// Ada, who is 27, with her mother Mom and her father Dad.
pub fn trio() -> Family {
  var tree = Family(woman("Ada", 27))
  join(edit tree, woman("Mom", 49), :parent, "Ada")
  join(edit tree, man("Dad", 51), :parent, "Ada")
  tree
}

// Ada has a stepfather and a grandmother, and wants half siblings and a great-grandparent.
pub fn blended() -> Player {
  var tree = trio()
  join(edit tree, man("Step", 66), :second_spouse, "Mom")
  join(edit tree, woman("Gran", 70), :parent, "Mom")
  Player { tree, goals: [:halves, :forebear] }
}

// Every kind of card that turns up in real decks.
pub const dealt: List<Card> = kinds_dealt()

fn kinds_dealt() -> List<Card> {
  var kinds = Set<(Role, Sex, Age)>()
  for deal in 1..=200 {
    var dealer = Dealer(deal, "")
    for card in dealer.deck() { kinds.add((card.role, card.guest.sex, card.guest.age)) }
  }

  kinds.keys().map(((role, sex, age)) => Card { role, guest: Person { name: "", sex, age } })
}

// A card to try, and which of its legal spots to use.
pub data Growth { role: Role, sex: Sex, age: u8, is_twins: Bool, choice: u8 }

// Builds a family from generated steps. Those that fit nowhere are skipped.
pub fn grow(steps: [Growth]) -> Family {
  var tree = trio()
  for step in steps {
    guest = Person { name: "P{tree.people.size}", sex: step.sex, age: Int(step.age) % 100 }
    twin = if step.is_twins and step.role == :child { some(guest) } else { none }
    options = placements(tree, Card { role: step.role, guest, twin })
    if not options.is_empty() { tree = options[Int(step.choice) % options.size].grown }
  }

  tree
}

// A full portrait with a little of everything. Each comment says what the person is to Ada.
pub fn clan() -> Family {
  var tree = trio()
  join(edit tree, woman("Aunt", 60), :sibling, "Mom")      // aunt
  join(edit tree, woman("Coz", 30), :child, "Aunt")        // first cousin
  join(edit tree, man("Tot", 12), :child, "Coz")           // first cousin once removed
  join(edit tree, woman("Gran", 78), :parent, "Mom")       // grandmother
  join(edit tree, man("Elder", 99), :parent, "Gran")       // great-grandfather
  join(edit tree, man("Step", 65), :second_spouse, "Mom")  // stepfather
  join(edit tree, man("Half", 15), :child, "Step")         // half brother
  join(edit tree, woman("Twin", 15), :child, "Step")       // half sister
  join(edit tree, woman("Sis", 31), :sibling, "Ada")       // sister
  join(edit tree, woman("Nia", 13), :child, "Sis")         // niece
  join(edit tree, woman("Ona", 12), :child, "Sis")         // niece
  join(edit tree, man("Bro", 11), :sibling, "Ada")         // brother, and younger than both nieces
  join(edit tree, man("Unc", 40), :sibling, "Dad")         // uncle
  tree
}

// A full portrait in which there's every reason to stay. With `full_house_goals`, it scores 34.
pub fn full_house() -> Family {
  var tree = trio()
  join(edit tree, woman("Gran", 75), :parent, "Mom")
  join(edit tree, woman("Bea", 45), :sibling, "Mom")
  join(edit tree, man("Carl", 47), :spouse, "Bea")
  for cousin in [woman("Dot", 12), man("Eli", 10), woman("Fay", 8)] {
    join(edit tree, cousin, :child, "Bea")
  }

  join(edit tree, man("Gus", 55), :sibling, "Dad")
  join(edit tree, man("Hank", 52), :second_spouse, "Mom")
  join(edit tree, woman("Ivy", 15), :child, "Hank")
  join(edit tree, man("Jude", 25), :sibling, "Ada")
  join(edit tree, woman("Kim", 26), :spouse, "Jude")
  join(edit tree, woman("Lou", 30), :second_spouse, "Jude")
  join(edit tree, man("Max", 3), :child, "Kim")
  tree
}

pub const full_house_goals: List<Goal> = [:cousins, :married, :aunts]

pub const ned = Card { role: :child, guest: man("Ned", 9) }
pub const rex = Card { role: :spouse, guest: man("Rex", 44) }
pub const twins = Card { role: :child, guest: man("Tim", 14), twin: woman("Tia", 14) }

// The family once these people have gone home, in this order.
pub fn sent_home(tree: Family, names: [Str]) -> Family {
  var rest = copy tree
  for name in names { rest = rest.without(id_of(rest, name)) }
  rest
}

// The plan once these people have been chosen to go, as they would be on the page.
pub fn holding(card: Card, going: [Str], tree: Family) -> Plan {
  player = Player { tree, goals: full_house_goals }
  var plan = Plan(player, card, :fourth, [])
  for name in going {
    id = plan.id_of(id_of(tree, name)) else panic("{name} is already going")
    plan = Plan(player, card, :fourth, plan.room.leaving + [id])
  }

  plan
}

// A full portrait, decided by `seed`. Most of `grow`'s families are small, and these reach the
// second marriages, half cousins and distant in-laws that only a large one has.
pub fn sprawl(seed: u32, size: Int = 16) -> Family {
  var tree = trio(), rng = random.new(seed)
  for _ in 0..400 {
    if tree.people.size >= size { break }

    // Half of the cards go to the latest arrival, which makes for long branches.
    anchor = if rng.below(2) == 0 { tree.people.size - 1 } else { rng.below(tree.people.size) }
    role = Role.all[rng.below(Role.all.size)]
    (least, most) = match role {
      :parent => (18, 32)
      :child => (-32, -18)
      else => (-12, 12)
    }

    age = Age.of(tree.people[anchor].age + rng.between(least, most)) else continue
    guest = Person { name: "P{tree.people.size}", sex: Sex.all[rng.below(2)], age }
    spot = Spot { anchor, marriage: rng.below(2) }
    tree = attach(tree, Card { role, guest }, spot) catch _ { continue }
  }

  tree
}

// Every other one is a full portrait, in which there's the most to go wrong with a drawing.
pub fn small_or_full(steps: [Growth], seed: u32) -> Family {
  if seed % 2 == 0 { grow(steps) } else { sprawl(seed) }
}

// With these two, one test can check both today's rival and an old one, for whom seats are a limit.
pub fn is_reachable(progress: Progress, tree: Family, picks_left: Int, edition: Edition) -> Bool {
  if edition == :fourth {
    is_within_reach(progress, picks_left)
  } else {
    has_picks_and_seats(progress, tree, picks_left)
  }
}

pub fn usable_picks(tree: Family, picks_left: Int, edition: Edition) -> Int {
  if edition == :fourth { picks_left } else { picks_with_seats(tree, picks_left) }
}
