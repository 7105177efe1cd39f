// Who can be sent home, and what the family is without them.
part of family

// Why someone can't be sent home. Each Id is the person whom they have to stay for.
pub type MustStay = founder | only_link(of: Id) | first_spouse(of: Id) | has_child(with_partner: Id)

// Whether the one route from you to someone else goes through `id`. It enters each household by the
// person who was there first.
pub spec fn Family.is_only_link(self, id: Id) -> Bool {
  any household in @households {
    household.has(id)
      and not household.took_in(id)
      and any other in 0..@people.size { other != id and household.has(other) }
  }
}

// Whether `id` is the first spouse of someone who has remarried, or the second, with a child.
pub spec fn Family.is_held_by_marriage(self, id: Id) -> Bool {
  any i, first in @households {
    any j, second in @households {
      i < j
        and first.parents.any(partner => partner != id and second.parents.has(partner))
        and (first.parents.has(id) or (second.parents.has(id) and second.children.size > 0))
    }
  }
}

pub spec fn Family.may_go(self, id: Id) -> Bool {
  you < id < @people.size
    and not @is_parent(id, you)
    and not @is_only_link(id)
    and not @is_held_by_marriage(id)
}

// Those who joined after `gone` move up a place when that person leaves. This undoes that.
pub fn id_before(id: Id, gone: Id) -> Id {
  require id < seats

  if id < gone { id } else { id + 1 }
}

// Whether this is `earlier` with just `gone` taken out. The rest are to each other what they were.
pub spec fn Family.is_without(self, earlier: Family, gone: Id) -> Bool {
  gone < earlier.people.size
    and @people == earlier.people[..gone] + earlier.people[gone + 1..]
    and every a in 0..@people.size {
      every b in 0..@people.size { @keeps_ties(earlier, gone, a, b) }
    }
}

pub spec fn Family.keeps_ties(self, earlier: Family, gone: Id, a: Id, b: Id) -> Bool {
  require a < seats and b < seats

  (old_a, old_b) = (id_before(a, gone), id_before(b, gone))
  @is_parent(a, b) == earlier.is_parent(old_a, old_b)
    and @are_full_siblings(a, b) == earlier.are_full_siblings(old_a, old_b)
    and @are_partners(a, b) == earlier.are_partners(old_a, old_b)
}

// Returns the family once `id` has gone home. It fails with a MustStay.
pub fn Family.without(self, id: Id) -> Family {
  require id < @people.size
  claim never panics
  claim terminates
  claim succeeds == @may_go(id)
  claim if succeeds { result.is_without(self, id) }
  claim if succeeds {
    colorings(result) == colorings(self)[..id] + colorings(self)[id + 1..]
  }

  if @reason_to_stay(id) is some(reason) { fail reason }
  kept = @households_to_keep(id)
  shades = colorings(self)
  households = kept.map(at => @households[at].without(id))
  people = @people[..id] + @people[id + 1..]
  proof {
    remaining_are_well_formed(self, id, kept, households)
    remaining_have_one_home(self, id, kept, households)
    remaining_head_a_household(self, id, kept, households)
    remaining_marry_twice_at_most(self, id, kept, households)
    remaining_are_linked_once(self, id, kept, households)
    remaining_are_linked(self, id, kept, households)
    remaining_are_few(self, id, kept, households)
    remaining_keep_their_ages(self, id, kept, households, people)
  }

  rest = Family { people, households, settled: shades[..id] + shades[id + 1..] }
  prove every a in 0..rest.people.size {
    every b in 0..rest.people.size { rest.keeps_ties(self, id, a, b) }
  } by {
    remaining_keep_their_ties(self, id, kept, rest.households, a, b)
  }

  rest
}

pub fn Family.reason_to_stay(self, id: Id) -> MustStay? {
  require id < @people.size
  claim (result is none) == @may_go(id)

  if id == you or @is_parent(id, you) { return :founder }
  for household in @households {
    if household.brought_in_by(id) is some(other) { return :only_link(other) }
  }

  own = @headed_by(id)[0]
  proof is_held_through_own(self, id, own)
  partner = try @households[own].other_parent(id)
  prove every other in @households[own].parents { other == id or other == partner }
  [first, _] = @headed_by(partner) else return none
  if own == first { return :first_spouse(partner) }
  if @households[own].children.is_empty() { none } else { :has_child(partner) }
}

// Someone who joined the household after `id`, if `id` was its first member.
fn Household.brought_in_by(self, id: Id) -> Id? {
  if not @parents.has(id) and not @children.has(id) { return none }
  if @parents.any(other => other < id) or @children.any(other => other < id) { return none }
  @other_parent(id) else @children.first_where(other => other != id)
}

// The positions of the households that outlast `id`. One that's left empty doesn't, and nor does a
// second marriage, since the partner still has the household of their first.
fn Family.households_to_keep(self, id: Id) -> List<Size> {
  claim @are_kept(result, id)

  var kept = List<Size>()
  for at in 0..@households.size {
    invariant is_ascending(kept) and every it in kept { it < at and not @lapses(it, id) }

    if not @ends_with(at, id) { kept.push(at) }
  }

  kept
}

fn Family.ends_with(self, at: Size, id: Id) -> Bool {
  require at < @households.size
  claim result == @lapses(at, id)

  Household { parents, children } = @households[at]
  if parents.size + children.size == 1 { return parents.has(id) or children.has(id) }
  parents.has(id) and @households[..at].any(first => parents.any(it => first.parents.has(it)))
}

fn Household.without(self, gone: Id) -> Household {
  proved require is_ascending(@parents) and every id in @parents { id < 16 }
  proved require is_ascending(@children) and every id in @children { id < 16 }
  claim result.remains_of(self, gone)

  Household { parents: ids_without(@parents, gone), children: ids_without(@children, gone) }
}

fn ids_without(ids: [Id], gone: Id) -> List<Id> {
  proved require is_ascending(ids) and every id in ids { id < 16 }
  claim are_remaining(result, ids, gone)

  var staying = List<Id>()
  for id in ids {
    if id != gone {
      staying.push(if id < gone { id } else { id - 1 })
    }
  }

  staying
}
