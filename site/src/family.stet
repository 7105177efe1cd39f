// A family tree, and the rules that every tree keeps.
import ./looks { Coloring, colorings }

part leaving
part proofs/remaining

pub const seats = 16

// A parent is at least a generation older than each of their children, and at most `widest_gap`.
pub const generation_gap = 18
pub const widest_gap = 50

pub const marrying_age = 21

// Partners are within this many years of each other, and so are the children of one household.
pub const peer_span = 20

pub const most_children = 4

pub type Age = Int where 0 <= it <= 120
pub type Sex = female | male

// `style` is the seed that the person's hair and clothes are drawn from.
pub data Person { name: Text, sex: Sex, age: Age, style: u32 = 0 }

// As in "Rex, 14".
pub fn Person.caption(self) -> Text { "{@name}, {@age}" }

// A person's position in `Family.people`.
pub type Id = Size

// The person whom the family is built around. In a rival's family, that's the rival.
pub const you: Id = 0

// A couple and the children that they have together. Either parent may be missing from the picture,
// or both, so two sisters can share a household before their mother has been drafted.
pub data Household { parents: List<Id> = [], children: List<Id> = [] }

pub spec fn Household.has(self, id: Id) -> Bool { @parents.has(id) or @children.has(id) }

// Whether `id` is in the household with someone who was pictured before them.
pub spec fn Household.took_in(self, id: Id) -> Bool {
  @has(id) and (@parents.any(other => other < id) or @children.any(other => other < id))
}

spec fn is_ascending(ids: [Id]) -> Bool {
  every later in 0..ids.size {
    every earlier in 0..later { ids[earlier] < ids[later] }
  }
}

pub type Family {
  pub readonly people: List<Person>,
  pub readonly households: List<Household>,

  // The coloring of everyone who stayed when someone last went home, by id. They may take after
  // people who have gone, so it can't be worked out again.
  pub readonly settled: List<Coloring> = [],
}
  claim 1 <= @people.size <= 16 and @households.size <= 2 * @people.size
  claim @settled.size <= @people.size
  claim every household in @households {
    every id in household.parents { id < @people.size }
      and every id in household.children { id < @people.size }
  }
  claim every household in @households {
    every parent in household.parents {
      every child in household.children {
        generation_gap <= @people[parent].age - @people[child].age <= widest_gap
      }
    }
  }
  // A household has somebody, with at most two parents and four children, and lists each once.
  claim every household in @households { household.parents.size + household.children.size >= 1 }
  claim every household in @households {
    household.parents.size <= 2 and household.children.size <= 4
  }
  claim every household in @households {
    is_ascending(household.parents) and is_ascending(household.children)
  }
  // Partners are adults, and they and siblings are within 20 years of each other.
  claim every household in @households {
    every a in household.parents {
      every b in household.parents {
        a == b or (@people[a].age >= 21 and @people[a].age - @people[b].age <= 20)
      }
    }
  }
  claim every household in @households {
    every a in household.children {
      every b in household.children { @people[a].age - @people[b].age <= 20 }
    }
  }
  // Everyone is a child in exactly one household, which is their home.
  claim every id in 0..@people.size {
    any home in @households { home.children.has(id) }
  }
  claim every i, a in @households {
    every j, b in @households {
      i == j or every id in a.children { not b.children.has(id) }
    }
  }
  // Everyone is or could be a parent in one household, or else in two, and has married in both.
  claim every id in 0..@people.size {
    any own in @households { own.parents.has(id) }
  }
  claim every i, a in @households {
    every j, b in @households {
      every id in a.parents {
        if i != j and b.parents.has(id) { a.parents.size == 2 }
      }
    }
  }
  claim every i, a in @households {
    every j, b in @households {
      every k, c in @households {
        every id in a.parents { not (i < j < k and b.parents.has(id) and c.parents.has(id)) }
      }
    }
  }
  // Exactly one household ties each newcomer to those who came before. That's why there's just one
  // route from you to each person, which kinship.stet goes on to prove.
  claim every id in 1..@people.size {
    any household in @households { household.took_in(id) }
  }
  claim every i, a in @households {
    every j, b in @households {
      every id in 0..@people.size {
        if a.took_in(id) and b.took_in(id) { i == j }
      }
    }
  }

// Why someone can't join the family in the way that was asked. Each Text is a person's name.
pub type Refusal =
  | no_seat
  | parent_too_young(parent: Text, child: Text)
  | parent_too_old(parent: Text, child: Text)
  | too_young_to_marry(Text)
  | partners_too_far_apart(Text, Text)
  | siblings_too_far_apart(Text, Text)
  | too_many_parents
  | too_many_children

pub fn Family.new(take founder: Person) -> Family {
  Family {
    people: [founder],
    households: [Household { children: [you] }, Household { parents: [you] }],
  }
}

pub fn Family.free_seats(self) -> Int { seats - @people.size }

pub fn Family.is_parent(self, parent: Id, child: Id) -> Bool {
  @households.any(household => household.parents.has(parent) and household.children.has(child))
}

pub fn Family.are_full_siblings(self, a: Id, b: Id) -> Bool {
  a != b and @households.any(household => household.children.has(a) and household.children.has(b))
}

pub fn Family.are_partners(self, a: Id, b: Id) -> Bool {
  a != b and @households.any(household => household.parents.has(a) and household.parents.has(b))
}

pub spec fn Family.is_married(self, id: Id) -> Bool {
  any other in 0..@people.size { @are_partners(id, other) }
}

pub spec fn Family.has_married_twice(self, id: Id) -> Bool {
  any a in 0..@people.size {
    any b in 0..a { @are_partners(id, a) and @are_partners(id, b) }
  }
}

// The position of the household that `id` was born into.
pub fn Family.home_of(self, id: Id) -> Size {
  require id < @people.size
  claim never panics
  claim result < @households.size and @households[result].children.has(id)

  @households.find_where(household => household.children.has(id))
    else panic("everyone is given a home as they join")
}

// The positions of the households in which `id` is or could be a parent, earliest first.
pub fn Family.headed_by(self, id: Id) -> List<Size> {
  claim every at in result { at < @households.size and @households[at].parents.has(id) }
  claim every at, household in @households {
    if household.parents.has(id) { result.has(at) }
  }

  claim is_ascending(result)
  claim if id < @people.size {
    result.size == if @has_married_twice(id) { 2 } else { 1 }
  }

  var found = List<Size>()
  for at, household in @households {
    if household.parents.has(id) { found.push(at) }
  }

  prove if found.size > 2 {
    found[0] < found[1] < found[2]
      and @households[found[0]].parents.has(id)
      and @households[found[1]].parents.has(id)
      and @households[found[2]].parents.has(id)
  }

  proof if found.size == 2 {
    two_households_are_two_marriages(self, id, found[0], found[1])
  }

  found
}

pub fn Family.parents_of(self, id: Id) -> List<Id> {
  require id < @people.size
  claim every parent: Id { result.has(parent) == @is_parent(parent, id) }
  claim result.size <= 2 and every parent in result { parent < @people.size }

  @households[@home_of(id)].parents
}

// Everyone whom `id` has married, earliest first.
pub fn Family.partners_of(self, id: Id) -> List<Id> {
  require id < @people.size
  claim every other: Id { result.has(other) == @are_partners(id, other) }
  claim result.size <= 2
  claim (result.size >= 1) == @is_married(id)
  claim (result.size == 2) == @has_married_twice(id)

  // So a marriage has the same number here as in `headed_by`.
  claim result.is_empty() or result.size == @headed_by(id).size
  claim every at, partner in result { @households[@headed_by(id)[at]].parents.has(partner) }

  var partners = List<Id>()
  own = @headed_by(id)
  first = @households[own[0]].other_parent(id) else return partners
  partners.push(first)
  if own.size == 2 {
    second = @households[own[1]].other_parent(id) else panic("a second household has a couple")
    prove first != second by {
      prove @households[own[0]].took_in(max(id, first))
        and @households[own[1]].took_in(max(id, second))
    }

    partners.push(second)
  }

  partners
}

fn Household.other_parent(self, id: Id) -> Id? { @parents.first_where(other => other != id) }

// Whether the ties are exactly those of `earlier`, and those within one household of these people.
pub spec fn Family.adds_ties(self, earlier: Family, parents: [Id], children: [Id]) -> Bool {
  every a: Id {
    every b: Id {
      is_new_parent = parents.has(a) and children.has(b)
      are_new_siblings = a != b and children.has(a) and children.has(b)
      are_new_partners = a != b and parents.has(a) and parents.has(b)
      @is_parent(a, b) == (earlier.is_parent(a, b) or is_new_parent)
        and @are_full_siblings(a, b) == (earlier.are_full_siblings(a, b) or are_new_siblings)
        and @are_partners(a, b) == (earlier.are_partners(a, b) or are_new_partners)
    }
  }
}

// These three say exactly who is let in, with the numbers written out as the rules give them.
pub spec fn Family.has_room_for_child(self, child: Person, at: Size) -> Bool {
  household = @households[at]
  @people.size < 16
    and household.children.size < 4
    and household.parents.all(id => 18 <= @people[id].age - child.age <= 50)
    and household.children.all(id => -20 <= @people[id].age - child.age <= 20)
}

pub spec fn Family.has_room_for_parent(self, parent: Person, at: Size) -> Bool {
  household = @households[at]
  @people.size < 16
    and household.parents.size < 2
    and household.children.all(id => 18 <= parent.age - @people[id].age <= 50)
    and household.parents.all(id => @people[id].age >= 21 and parent.age >= 21)
    and household.parents.all(id => -20 <= @people[id].age - parent.age <= 20)
}

pub spec fn Family.has_room_for_second_spouse(self, spouse: Person, id: Id) -> Bool {
  @people.size < 16 and spouse.age >= 21 and -20 <= @people[id].age - spouse.age <= 20
}

pub fn Family.add_child(edit self, take child: Person, at: Size) {
  require at < @households.size
  spec before = old @households[at]
  claim if succeeds { @people == old @people + [child] and at < @households.size }
  claim if succeeds { @households[at].parents == before.parents }
  claim if succeeds {
    @households[at].children == before.children + [old @people.size]
  }

  claim if succeeds {
    @adds_ties(old self, before.parents, before.children + [old @people.size])
  }

  claim succeeds == (old self).has_room_for_child(child, at)

  household = @households[at]
  if @people.size == seats { fail Refusal.no_seat }
  for parent in household.parents { check_parent(@people[parent], child) }
  for sibling in household.children { check_siblings(@people[sibling], child) }
  if household.children.size >= most_children { fail Refusal.too_many_children }

  id = @people.size
  @people.push(child)
  @households[at].children.push(id)
  @households.push(Household { parents: [id] })
}

// The newcomer marries whoever heads the household, and becomes a parent of all of its children.
pub fn Family.add_parent(edit self, take parent: Person, at: Size) {
  require at < @households.size
  spec before = old @households[at]
  claim if succeeds { @people == old @people + [parent] }
  claim if succeeds {
    @adds_ties(old self, before.parents + [old @people.size], before.children)
  }

  claim succeeds == (old self).has_room_for_parent(parent, at)

  household = @households[at]
  if @people.size == seats { fail Refusal.no_seat }
  if household.parents.size >= 2 { fail Refusal.too_many_parents }
  for child in household.children { check_parent(parent, @people[child]) }
  for partner in household.parents { check_partners(@people[partner], parent) }

  id = @people.size
  @people.push(parent)
  @households[at].parents.push(id)
  @households.push(Household { children: [id] })
}

// `id` starts a second household, with the newcomer.
pub fn Family.remarry(edit self, id: Id, take spouse: Person) {
  require id < @people.size
  proved require @is_married(id) and not @has_married_twice(id)
  claim if succeeds { @people == old @people + [spouse] }
  claim if succeeds { @adds_ties(old self, [id, old @people.size], []) }
  claim succeeds == (old self).has_room_for_second_spouse(spouse, id)

  proof heads_one_household(self, id)
  if @people.size == seats { fail Refusal.no_seat }
  check_partners(@people[id], spouse)

  newcomer = @people.size
  @people.push(spouse)
  @households.push(Household { parents: [id, newcomer] })
  @households.push(Household { children: [newcomer] })
}

fn check_parent(parent: Person, child: Person) {
  claim succeeds == (generation_gap <= parent.age - child.age <= widest_gap)

  gap = parent.age - child.age
  if gap < generation_gap { fail Refusal.parent_too_young(parent.name, child.name) }
  if gap > widest_gap { fail Refusal.parent_too_old(parent.name, child.name) }
}

fn check_siblings(a: Person, b: Person) {
  if (a.age - b.age).abs() > peer_span { fail Refusal.siblings_too_far_apart(a.name, b.name) }
}

fn check_partners(a: Person, b: Person) {
  if a.age < marrying_age { fail Refusal.too_young_to_marry(a.name) }
  if b.age < marrying_age { fail Refusal.too_young_to_marry(b.name) }
  if (a.age - b.age).abs() > peer_span { fail Refusal.partners_too_far_apart(a.name, b.name) }
}

proof fn heads_one_household(family: Family, id: Id) {
  require id < family.people.size and not family.has_married_twice(id)
  claim every i, a in family.households {
    every j, b in family.households {
      if a.parents.has(id) and b.parents.has(id) { i == j }
    }
  }

  prove every i, a in family.households {
    every j, b in family.households {
      if a.parents.has(id) and b.parents.has(id) { i == j }
    }
  } by {
    if i != j { two_households_are_two_marriages(family, id, i, j) }
  }
}

proof fn two_households_are_two_marriages(family: Family, id: Id, i: Size, j: Size) {
  require i != j and i < family.households.size and j < family.households.size
  require family.households[i].parents.has(id) and family.households[j].parents.has(id)
  claim family.has_married_twice(id)

  (a, b) = (family.households[i], family.households[j])
  first = if a.parents[0] == id { a.parents[1] } else { a.parents[0] }
  second = if b.parents[0] == id { b.parents[1] } else { b.parents[0] }
  prove a.took_in(max(id, first)) and b.took_in(max(id, second))
  prove family.are_partners(id, first) and family.are_partners(id, second)
}

// Whether each person in `line` is a child of the next.
spec fn is_line_of_descent(family: Family, line: [Id]) -> Bool {
  every at in 1..line.size { family.is_parent(line[at], line[at - 1]) }
}

// However long a line of parents is followed, it never leads back to where it began, since each
// step leads to someone older.
pub proof fn nobody_is_their_own_ancestor(family: Family, line: [Id]) {
  require line.size >= 2 and is_line_of_descent(family, line)
  claim line[line.size - 1] != line[0]
  claim family.people[line[line.size - 1]].age >= family.people[line[0]].age + generation_gap

  if line.size > 2 { nobody_is_their_own_ancestor(family, line[..line.size - 1]) }
}
