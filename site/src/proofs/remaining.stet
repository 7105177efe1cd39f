// Why those who remain, once someone has gone home, still keep every rule of a tree.
part of family

// Whether `now` is `before` without `gone`, under the ids that they have afterward.
spec fn are_remaining(now: [Id], before: [Id], gone: Id) -> Bool {
  is_ascending(now)
    and now.size == before.size - (if before.has(gone) { 1 } else { 0 })
    and (every id in now { id < 16 and before.has(id_before(id, gone)) })
    and every id in 0..16 { now.has(id) == before.has(id_before(id, gone)) }
}

spec fn Household.remains_of(self, before: Household, gone: Id) -> Bool {
  are_remaining(@parents, before.parents, gone) and are_remaining(@children, before.children, gone)
}

spec fn Family.lapses(self, at: Size, gone: Id) -> Bool {
  opaque

  require at < @households.size

  Household { parents, children } = @households[at]
  if parents.size + children.size == 1 { return parents.has(gone) or children.has(gone) }
  parents.has(gone) and any earlier in 0..at {
    any id in parents { @households[earlier].parents.has(id) }
  }
}

spec fn Family.are_kept(self, kept: [Size], gone: Id) -> Bool {
  is_ascending(kept)
    and (every at in kept { at < @households.size and not @lapses(at, gone) })
    and every at in 0..@households.size { @lapses(at, gone) or kept.has(at) }
}

// Whether `households` are what remains of those at the positions in `kept`.
spec fn are_left(tree: Family, gone: Id, kept: [Size], households: [Household]) -> Bool {
  tree.may_go(gone)
    and tree.are_kept(kept, gone)
    and households.size == kept.size
    and every at, household in households { household.remains_of(tree.households[kept[at]], gone) }
}

// Someone who may go is alone in each household but the one that took them in.
proof fn is_a_guest(tree: Family, gone: Id, at: Size, other: Id) {
  require not tree.is_only_link(gone) and at < tree.households.size
  require other != gone and tree.households[at].has(gone) and tree.households[at].has(other)
  claim tree.households[at].took_in(gone)
}

proof fn has_married_once_at_most(tree: Family, gone: Id, i: Size, j: Size) {
  require not tree.is_only_link(gone) and i < tree.households.size and j < tree.households.size
  require tree.households[i].parents.has(gone) and tree.households[j].parents.has(gone)
  claim i == j

  if i == j { return }
  (a, b) = (tree.households[i], tree.households[j])
  is_a_guest(tree, gone, i, if a.parents[0] == gone { a.parents[1] } else { a.parents[0] })
  is_a_guest(tree, gone, j, if b.parents[0] == gone { b.parents[1] } else { b.parents[0] })
}

proof fn is_held_through_own(tree: Family, id: Id, own: Size) {
  require not tree.is_only_link(id)
    and own < tree.households.size
    and tree.households[own].parents.has(id)
  claim tree.is_held_by_marriage(id) == any partner in tree.households[own].parents {
    partner != id and any at, other in tree.households {
      other.parents.has(partner)
        and (at > own or (at < own and tree.households[own].children.size > 0))
    }
  }

  prove every at, household in tree.households {
    if household.parents.has(id) { at == own }
  } by {
    has_married_once_at_most(tree, id, at, own)
  }
}

// Besides `gone`, a household that lapses can only have a partner who has an earlier one.
proof fn little_lapses(tree: Family, gone: Id, at: Size) {
  require tree.may_go(gone) and at < tree.households.size and tree.lapses(at, gone)
  claim every id in tree.households[at].children { id == gone }
  claim every a in tree.households[at].parents {
    every b in tree.households[at].parents { a == gone or b == gone or a == b }
  }

  claim every id in tree.households[at].parents {
    id == gone or any earlier in 0..at { tree.households[earlier].parents.has(id) }
  }

  Household { parents, children } = tree.households[at]
  if parents.size + children.size == 1 { return }
  prove parents.has(gone) and parents.size <= 2
  prove every earlier in 0..at { not tree.households[earlier].parents.has(gone) } by {
    if tree.households[earlier].parents.has(gone) {
      has_married_once_at_most(tree, gone, earlier, at)
    }
  }

  prove children.size == 0
}

proof fn is_carried_over(tree: Family, gone: Id, kept: [Size], households: [Household], at: Size) {
  require are_left(tree, gone, kept, households)
  require at < tree.households.size and not tree.lapses(at, gone)
  claim any household in households { household.remains_of(tree.households[at], gone) }
}

proof fn both_marriages_stay(tree: Family, gone: Id, id: Id, i: Size, j: Size) {
  require not tree.is_held_by_marriage(gone)
    and id != gone
    and i != j
    and i < tree.households.size
    and j < tree.households.size
  require tree.households[i].parents.has(id) and tree.households[j].parents.has(id)
  require not tree.lapses(i, gone)
  claim tree.households[i].parents.size == 2 and not tree.households[i].parents.has(gone)
}

proof fn was_taken_in(now: Household, before: Household, gone: Id, id: Id) {
  require id < 16 and now.remains_of(before, gone) and now.took_in(id)
  claim before.took_in(id_before(id, gone))
}

proof fn is_still_taken_in(now: Household, before: Household, gone: Id, id: Id, host: Id) {
  require id < 16 and now.remains_of(before, gone) and before.has(id_before(id, gone))
  require before.has(host) and host != gone and host < id_before(id, gone)
  claim now.took_in(id)

  host_now: Id = if host < gone { host } else { host - 1 }
  prove id_before(host_now, gone) == host
}

spec fn Household.first_member(self) -> Id {
  opaque

  require @parents.size + @children.size >= 1
  claim @has(result) and not @took_in(result)
  claim (every id in @parents { result <= id }) and every id in @children { result <= id }

  some_member = if @parents.size > 0 { @parents[0] } else { @children[0] }
  min(@parents.min() else some_member, @children.min() else some_member)
}

// The first member of the household that took someone in can't be the one who goes.
proof fn is_still_linked(
  tree: Family,
  gone: Id,
  kept: [Size],
  households: [Household],
  at: Size,
  id: Id,
) {
  require are_left(tree, gone, kept, households)
  require id < 16 and at < tree.households.size and tree.households[at].took_in(id_before(id, gone))
  claim any household in households { household.took_in(id) }

  link = tree.households[at]
  host = link.first_member()
  prove host < id_before(id, gone)
  if host == gone { is_a_guest(tree, gone, at, id_before(id, gone)) }
  if tree.lapses(at, gone) { little_lapses(tree, gone, at) }
  is_carried_over(tree, gone, kept, households, at)
  now = households.first_where(it => it.remains_of(link, gone)) else return
  is_still_taken_in(now, link, gone, id, host)
}

proof fn remaining_are_well_formed(tree: Family, gone: Id, kept: [Size], households: [Household]) {
  require are_left(tree, gone, kept, households)
  claim every household in households {
    every id in household.parents { id < tree.people.size - 1 }
      and every id in household.children { id < tree.people.size - 1 }
  }

  claim every household in households { household.parents.size + household.children.size >= 1 }
  claim every household in households {
    household.parents.size <= 2 and household.children.size <= 4
  }

  claim every household in households {
    is_ascending(household.parents) and is_ascending(household.children)
  }
}

proof fn remaining_have_one_home(tree: Family, gone: Id, kept: [Size], households: [Household]) {
  require are_left(tree, gone, kept, households)
  claim every id in 0..tree.people.size - 1 {
    any home in households { home.children.has(id) }
  }

  claim every i, a in households {
    every j, b in households {
      i == j or every id in a.children { not b.children.has(id) }
    }
  }

  prove every id in 0..tree.people.size - 1 {
    any home in households { home.children.has(id) }
  } by {
    prove every at, home in tree.households {
      if home.children.has(id_before(id, gone)) {
        any it in households { it.children.has(id) }
      }
    } by {
      if tree.lapses(at, gone) { little_lapses(tree, gone, at) }
      is_carried_over(tree, gone, kept, households, at)
    }
  }
}

proof fn remaining_head_a_household(tree: Family, gone: Id, kept: [Size], households: [Household]) {
  require are_left(tree, gone, kept, households)
  claim every id in 0..tree.people.size - 1 {
    any own in households { own.parents.has(id) }
  }

  prove every id in 0..tree.people.size - 1 {
    any own in households { own.parents.has(id) }
  } by {
    if tree.households.find_where(it => it.parents.has(id_before(id, gone))) is some(at) {
      if tree.lapses(at, gone) { little_lapses(tree, gone, at) }
      is_carried_over(tree, gone, kept, households, at)
    }
  }
}

proof fn remaining_marry_twice_at_most(
  tree: Family,
  gone: Id,
  kept: [Size],
  households: [Household],
) {
  require are_left(tree, gone, kept, households)
  claim every i, a in households {
    every j, b in households {
      every id in a.parents {
        if i != j and b.parents.has(id) { a.parents.size == 2 }
      }
    }
  }

  claim every i, a in households {
    every j, b in households {
      every k, c in households {
        every id in a.parents { not (i < j < k and b.parents.has(id) and c.parents.has(id)) }
      }
    }
  }

  prove every i, a in households {
    every j, b in households {
      every id in a.parents {
        if i != j and b.parents.has(id) { a.parents.size == 2 }
      }
    }
  } by {
    both_marriages_stay(tree, gone, id_before(id, gone), kept[i], kept[j])
  }

  prove every i, a in households {
    every j, b in households {
      every k, c in households {
        every id in a.parents {
          if i < j < k and b.parents.has(id) { not c.parents.has(id) }
        }
      }
    }
  } by {
    prove kept[i] < kept[j] < kept[k]
    prove tree.households[kept[i]].parents.has(id_before(id, gone))
    prove not tree.households[kept[k]].parents.has(id_before(id, gone))
  }
}

proof fn remaining_are_linked_once(tree: Family, gone: Id, kept: [Size], households: [Household]) {
  require are_left(tree, gone, kept, households)
  claim every i, a in households {
    every j, b in households {
      every id in 0..tree.people.size - 1 {
        if a.took_in(id) and b.took_in(id) { i == j }
      }
    }
  }

  prove every i, a in households {
    every j, b in households {
      every id in 0..tree.people.size - 1 {
        if a.took_in(id) and b.took_in(id) { i == j }
      }
    }
  } by {
    was_taken_in(a, tree.households[kept[i]], gone, id)

    // So both took the same person in before, and were one household.
    was_taken_in(b, tree.households[kept[j]], gone, id)
  }
}

proof fn remaining_are_linked(tree: Family, gone: Id, kept: [Size], households: [Household]) {
  require are_left(tree, gone, kept, households)
  claim every id in 1..tree.people.size - 1 {
    any household in households { household.took_in(id) }
  }

  prove every id in 1..tree.people.size - 1 {
    any household in households { household.took_in(id) }
  } by {
    if tree.households.find_where(it => it.took_in(id_before(id, gone))) is some(at) {
      is_still_linked(tree, gone, kept, households, at, id)
    }
  }
}

proof fn remaining_keep_their_ages(
  tree: Family,
  gone: Id,
  kept: [Size],
  households: [Household],
  people: [Person],
) {
  require are_left(tree, gone, kept, households)
  require people == tree.people[..gone] + tree.people[gone + 1..]
  claim every household in households {
    every parent in household.parents {
      every child in household.children {
        generation_gap <= people[parent].age - people[child].age <= widest_gap
      }
    }
  }

  claim every household in households {
    every a in household.parents {
      every b in household.parents {
        a == b or (people[a].age >= 21 and people[a].age - people[b].age <= 20)
      }
    }
  }

  claim every household in households {
    every a in household.children {
      every b in household.children { people[a].age - people[b].age <= 20 }
    }
  }

  remaining_are_well_formed(tree, gone, kept, households)
  prove every id in 0..people.size { people[id].age == tree.people[id_before(id, gone)].age }
}

// Each household can be told by its first child, or else by its last parent.
spec fn Household.tag(self) -> Int {
  if @children.size > 0 { 2 * @children[0] } else { 2 * (@parents.last() else 0) + 1 }
}

proof fn remaining_are_few(tree: Family, gone: Id, kept: [Size], households: [Household]) {
  require are_left(tree, gone, kept, households)
  claim households.size <= 2 * (tree.people.size - 1)

  remaining_are_well_formed(tree, gone, kept, households)

  // No two households share a tag, since a child has one home and a spouse was taken in once.
  remaining_have_one_home(tree, gone, kept, households)
  remaining_marry_twice_at_most(tree, gone, kept, households)
  remaining_are_linked_once(tree, gone, kept, households)
  prove every i, a in households {
    every j, b in households {
      if i != j { a.tag() != b.tag() }
    }
  } by {
    if a.children.size == 0 and b.children.size == 0 and a.tag() == b.tag() {
      prove a.parents.has(b.parents[b.parents.size - 1])
        and b.parents.has(a.parents[a.parents.size - 1])
      prove a.parents.size == 2 and b.parents.size == 2
      prove a.took_in(a.parents[1]) and b.took_in(a.parents[1])
    }
  }

  pigeonhole_in_range(households, it => it.tag(), 0, 2 * (tree.people.size - 1))
}

proof fn remaining_keep_their_ties(
  tree: Family,
  gone: Id,
  kept: [Size],
  households: [Household],
  a: Id,
  b: Id,
) {
  require are_left(tree, gone, kept, households)
  require a < tree.people.size - 1 and b < tree.people.size - 1
  claim households.any(it => it.parents.has(a) and it.children.has(b))
      == tree.is_parent(id_before(a, gone), id_before(b, gone))
    and (a != b and households.any(it => it.children.has(a) and it.children.has(b)))
      == tree.are_full_siblings(id_before(a, gone), id_before(b, gone))
    and (a != b and households.any(it => it.parents.has(a) and it.parents.has(b)))
      == tree.are_partners(id_before(a, gone), id_before(b, gone))

  (old_a, old_b) = (id_before(a, gone), id_before(b, gone))
  prove every at, before in tree.households {
    if before.children.has(old_b)
        or (a != b and before.parents.has(old_a) and before.parents.has(old_b)) {
      any household in households { household.remains_of(before, gone) }
    }
  } by {
    if tree.lapses(at, gone) { little_lapses(tree, gone, at) }
    is_carried_over(tree, gone, kept, households, at)
  }
}
