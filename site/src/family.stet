// A family tree, and the rules that every tree keeps.

pub const seats = 16

// A parent is at least a generation older than each of their children, and at most `widest_gap`.
pub const generation_gap = 18
pub const widest_gap = 50

pub const marrying_age = 21

// Partners are within this many years of each other, and so are the children of one household.
pub const peer_span = 20

pub const most_children = 4

pub type Age = Int where 0 <= it <= 120
pub type Sex = female | male

// `style` is the seed that the person's hair and clothes are drawn from.
pub data Person { name: Text, sex: Sex, age: Age, style: u32 = 0 }

// A person's position in `Family.people`.
pub type Id = Size

// The person whom the family is built around. In a rival's family, that's the rival.
pub const you: Id = 0

// A couple and the children that they have together. Either parent may be missing from the picture,
// or both, so two sisters can share a household before their mother has been drafted.
pub data Household { parents: List<Id> = [], children: List<Id> = [] }

// Everyone is a child in one household, and a parent or a possible parent in one or two.
pub type Family { pub readonly people: List<Person>, pub readonly households: List<Household> }
  claim 1 <= @people.size <= seats
  claim every household in @households {
    every id in household.parents { id < @people.size }
      and every id in household.children { id < @people.size }
  }
  claim every household in @households {
    every parent in household.parents {
      every child in household.children {
        generation_gap <= @people[parent].age - @people[child].age <= widest_gap
      }
    }
  }

// Why someone can't join the family in the way that was asked. Each Text is a person's name.
pub type Refusal =
  | no_seat
  | parent_too_young(parent: Text, child: Text)
  | parent_too_old(parent: Text, child: Text)
  | too_young_to_marry(Text)
  | partners_too_far_apart(Text, Text)
  | siblings_too_far_apart(Text, Text)
  | too_many_parents
  | too_many_children

pub fn Family.new(take founder: Person) -> Family {
  Family {
    people: [founder],
    households: [Household { children: [you] }, Household { parents: [you] }],
  }
}

pub fn Family.free_seats(self) -> Int { seats - @people.size }

pub fn Family.is_parent(self, parent: Id, child: Id) -> Bool {
  @households.any(household => household.parents.has(parent) and household.children.has(child))
}

pub fn Family.are_full_siblings(self, a: Id, b: Id) -> Bool {
  a != b and @households.any(household => household.children.has(a) and household.children.has(b))
}

pub fn Family.are_partners(self, a: Id, b: Id) -> Bool {
  a != b and @households.any(household => household.parents.has(a) and household.parents.has(b))
}

// The position of the household that `id` was born into.
pub fn Family.home_of(self, id: Id) -> Size {
  @households.find_where(household => household.children.has(id))
    else panic("everyone is given a home as they join")
}

// The positions of the households in which `id` is or could be a parent, earliest first.
pub fn Family.headed_by(self, id: Id) -> List<Size> {
  claim every at in result { at < @households.size and @households[at].parents.has(id) }

  var found = List<Size>()
  for at, household in @households {
    if household.parents.has(id) { found.push(at) }
  }

  found
}

pub fn Family.parents_of(self, id: Id) -> List<Id> { @households[@home_of(id)].parents }

// Everyone whom `id` has married, earliest first.
pub fn Family.partners_of(self, id: Id) -> List<Id> {
  @headed_by(id).flat_map(at => @households[at].parents.filter(other => other != id))
}

// Whether every parent and child in `earlier` is still in the same household.
pub spec fn Family.has_ties_of(self, earlier: Family) -> Bool {
  earlier.households.size <= @households.size and every at, household in earlier.households {
    every id in household.parents { @households[at].parents.has(id) }
      and every id in household.children { @households[at].children.has(id) }
  }
}

// These two say exactly who is let in, with the numbers written out as the rules give them.
pub spec fn Family.has_room_for_child(self, child: Person, at: Size) -> Bool {
  household = @households[at]
  @people.size < 16
    and household.children.size < 4
    and household.parents.all(id => 18 <= @people[id].age - child.age <= 50)
    and household.children.all(id => -20 <= @people[id].age - child.age <= 20)
}

pub spec fn Family.has_room_for_parent(self, parent: Person, at: Size) -> Bool {
  household = @households[at]
  @people.size < 16
    and household.parents.size < 2
    and household.children.all(id => 18 <= parent.age - @people[id].age <= 50)
    and household.parents.all(id => @people[id].age >= 21 and parent.age >= 21)
    and household.parents.all(id => -20 <= @people[id].age - parent.age <= 20)
}

pub fn Family.add_child(edit self, take child: Person, at: Size) {
  require at < @households.size
  claim if succeeds { @people == old @people + [child] and @has_ties_of(old self) }
  claim if succeeds { @households[at].children.has(old @people.size) }
  claim succeeds == (old self).has_room_for_child(child, at)

  household = @households[at]
  if @people.size == seats { fail Refusal.no_seat }
  for parent in household.parents { check_parent(@people[parent], child) }
  for sibling in household.children { check_siblings(@people[sibling], child) }
  if household.children.size >= most_children { fail Refusal.too_many_children }

  id = @people.size
  @people.push(child)
  @households[at].children.push(id)
  @households.push(Household { parents: [id] })
}

// The newcomer marries whoever heads the household, and becomes a parent of all of its children.
pub fn Family.add_parent(edit self, take parent: Person, at: Size) {
  require at < @households.size
  claim if succeeds { @people == old @people + [parent] and @has_ties_of(old self) }
  claim if succeeds { @households[at].parents.has(old @people.size) }
  claim succeeds == (old self).has_room_for_parent(parent, at)

  household = @households[at]
  if @people.size == seats { fail Refusal.no_seat }
  if household.parents.size >= 2 { fail Refusal.too_many_parents }
  for child in household.children { check_parent(parent, @people[child]) }
  for partner in household.parents { check_partners(@people[partner], parent) }

  id = @people.size
  @people.push(parent)
  @households[at].parents.push(id)
  @households.push(Household { children: [id] })
}

// Gives `id` a new household for a later marriage, and returns its position.
pub fn Family.start_over(edit self, id: Id) -> Size {
  require id < @people.size

  @households.push(Household { parents: [id] })
  @households.size - 1
}

fn check_parent(parent: Person, child: Person) {
  claim succeeds == (generation_gap <= parent.age - child.age <= widest_gap)

  gap = parent.age - child.age
  if gap < generation_gap { fail Refusal.parent_too_young(parent.name, child.name) }
  if gap > widest_gap { fail Refusal.parent_too_old(parent.name, child.name) }
}

fn check_siblings(a: Person, b: Person) {
  if (a.age - b.age).abs() > peer_span { fail Refusal.siblings_too_far_apart(a.name, b.name) }
}

fn check_partners(a: Person, b: Person) {
  if a.age < marrying_age { fail Refusal.too_young_to_marry(a.name) }
  if b.age < marrying_age { fail Refusal.too_young_to_marry(b.name) }
  if (a.age - b.age).abs() > peer_span { fail Refusal.partners_too_far_apart(a.name, b.name) }
}

// Whether each person in `line` is a child of the next.
spec fn is_line_of_descent(family: Family, line: [Id]) -> Bool {
  every at in 1..line.size { family.is_parent(line[at], line[at - 1]) }
}

// However long a line of parents is followed, it never leads back to where it began, since each
// step leads to someone older.
pub proof fn nobody_is_their_own_ancestor(family: Family, line: [Id]) {
  require line.size >= 2 and is_line_of_descent(family, line)
  claim line[line.size - 1] != line[0]
  claim family.people[line[line.size - 1]].age >= family.people[line[0]].age + generation_gap

  if line.size > 2 { nobody_is_their_own_ancestor(family, line[..line.size - 1]) }
}
