// Takes the hidden categories out of the groups.
import ./definitions { Definitions }
import ./terms { TermId }
import ./tree {
  Group, are_groups, are_members, are_parents, is_ancestor, is_equivalent, is_leader, is_parent,
  is_possible, is_under, none_hidden,
}

// Returns the groups without their hidden members, each led by the first member that remains, and
// in that order. A group that has none left is dropped, and its children move up.
pub fn hide(
  stated: Definitions,
  take groups: Map<TermId, Group>,
  hidden: Set<TermId>,
) -> Map<TermId, Group> {
  proved require are_groups(stated, none_hidden, groups)

  claim are_groups(stated, hidden, result)

  // The search below would only copy them.
  if hidden.is_empty() { return groups }

  new_leaders = new_leaders_of(stated, groups, hidden)
  var kept = Map<TermId, Group>()

  // Groups that had the same parents get the same new ones, so siblings share one search.
  var moved = Map<List<TermId>, List<TermId>>()
  order = new_leaders.keys().sorted_by(each => new_leaders[each])
  for at, leader in order {
    invariant every new_leader, group in kept {
      is_leader(stated, hidden, new_leader)
        and are_members(stated, hidden, new_leader, group.members)
        and are_parents(stated, hidden, new_leader, group.parents)
    }

    invariant every done in order[..at] { kept.has(new_leaders[done]) }
    invariant every other, group in groups {
      if moved.get(group.parents) is some(found) { are_parents(stated, hidden, other, found) }
    }

    Group { members, parents } = groups[leader]
    if not moved.has(parents) {
      found = parents_of(stated, groups, hidden, new_leaders, leader)
      prove every other, group in groups {
        if group.parents == parents { are_parents(stated, hidden, other, found) }
      } by {
        siblings_are_alike(stated, groups, leader, other)
        alike_share_parents(stated, hidden, leader, other, found)
      }

      moved[parents] = found
    }

    new_leader = new_leaders[leader]
    remaining = members.filter(member => not hidden.has(member))
    prove are_members(stated, hidden, new_leader, remaining)
    proof alike_share_parents(stated, hidden, leader, new_leader, moved[parents])
    kept[new_leader] = Group { members: remaining, parents: moved[parents] }
  }

  kept
}

spec fn are_new_leaders(
  stated: Definitions,
  hidden: Set<TermId>,
  new_leaders: Map<TermId, TermId>,
) -> Bool {
  (every leader, new_leader in new_leaders {
    is_leader(stated, none_hidden, leader)
      and is_leader(stated, hidden, new_leader)
      and is_equivalent(stated, leader, new_leader)
  })
    and every category: TermId {
      if is_possible(stated, category) and not hidden.has(category) {
        any leader, _ in new_leaders { is_equivalent(stated, leader, category) }
      }
    }
}

// Returns the leader that each group has once the hidden categories are gone, by the one that it
// has now. A group that will have no members isn't listed.
fn new_leaders_of(
  stated: Definitions,
  groups: Map<TermId, Group>,
  hidden: Set<TermId>,
) -> Map<TermId, TermId> {
  proved require are_groups(stated, none_hidden, groups)

  claim are_new_leaders(stated, hidden, result)

  var new_leaders = Map<TermId, TermId>()
  for leader, group in groups {
    invariant every done, each in groups {
      _rest.has(done)
        or new_leaders.has(done)
        or every member in each.members { hidden.has(member) }
    }

    if group.members.first_where(member => not hidden.has(member)) is some(new_leader) {
      proof first_remaining_leads(stated, hidden, leader, group.members, new_leader)
      new_leaders[leader] = new_leader
    }
  }

  prove every category: TermId {
    if is_possible(stated, category) and not hidden.has(category) {
      any leader, _ in new_leaders { is_equivalent(stated, leader, category) }
    }
  } by {
    tree.has_a_leader(stated, none_hidden, category)
  }

  new_leaders
}

fn parents_of(
  stated: Definitions,
  groups: Map<TermId, Group>,
  hidden: Set<TermId>,
  new_leaders: Map<TermId, TermId>,
  leader: TermId,
) -> List<TermId> {
  proved require are_groups(stated, none_hidden, groups)
    and are_new_leaders(stated, hidden, new_leaders)
    and groups.has(leader)

  claim are_parents(stated, hidden, leader, result)

  nearest = nearest_remaining(stated, groups, new_leaders, leader)
  renamed = nearest.map(each => new_leaders[each])
  proof new_leaders_are_parents(stated, hidden, new_leaders, leader, nearest, renamed)
  parents = renamed.sorted()
  prove every broad: TermId {
    if is_ancestor(stated, leader, broad) and not hidden.has(broad) {
      any parent in parents { is_under(stated, parent, broad) }
    }
  } by {
    tree.is_above_a_parent(stated, hidden, leader, parents, broad)
  }

  parents
}

spec fn are_nearest_remaining(
  stated: Definitions,
  new_leaders: Map<TermId, TermId>,
  leader: TermId,
  nearest: [TermId],
) -> Bool {
  nearest.all_distinct(each => each) and every other: TermId {
    nearest.has(other)
      == (new_leaders.has(other)
        and is_ancestor(stated, leader, other)
        and every between, _ in new_leaders {
          not (is_ancestor(stated, leader, between) and is_ancestor(stated, between, other))
        })
  }
}

// A dropped parent's own parent isn't a direct one if another that remains comes between. Comparing
// each pair would be slow below a helper that has many parents, so this walks up a second time.
fn nearest_remaining(
  stated: Definitions,
  groups: Map<TermId, Group>,
  new_leaders: Map<TermId, TermId>,
  leader: TermId,
) -> List<TermId> {
  proved require are_groups(stated, none_hidden, groups) and groups.has(leader)
  proved require every other, _ in new_leaders { groups.has(other) }

  claim are_nearest_remaining(stated, new_leaders, leader, result)

  parents = groups[leader].parents
  if parents.all(parent => new_leaders.has(parent)) { return parents }

  remaining = remaining_above(stated, groups, new_leaders, leader)
  indirect = above(stated, groups, remaining)
  nearest = remaining.filter(other => not indirect.has(other))
  proof rest_are_nearest(stated, new_leaders, leader, remaining, indirect, nearest)
  nearest
}

fn remaining_above(
  stated: Definitions,
  groups: Map<TermId, Group>,
  new_leaders: Map<TermId, TermId>,
  leader: TermId,
) -> List<TermId> {
  proved require are_groups(stated, none_hidden, groups) and groups.has(leader)
  proved require every other, _ in new_leaders { groups.has(other) }

  claim result.all_distinct(each => each)
  claim every other: TermId {
    result.has(other) == (new_leaders.has(other) and is_ancestor(stated, leader, other))
  }

  ancestors = above(stated, groups, [leader])
  prove every other: TermId { ancestors.keys().has(other) == ancestors.has(other) }
  ancestors.keys().filter(other => new_leaders.has(other))
}

// Returns the leaders of the groups that are above any of these.
fn above(stated: Definitions, groups: Map<TermId, Group>, leaders: [TermId]) -> Set<TermId> {
  proved require are_groups(stated, none_hidden, groups)
    and every leader in leaders { groups.has(leader) }

  claim every other: TermId {
    result.has(other)
      == (groups.has(other) and any leader in leaders { is_ancestor(stated, leader, other) })
  }

  var found = Set<TermId>(), waiting = leaders.flat_map(leader => groups[leader].parents)
  while waiting.last() is some(next) {
    // Only groups that are above are met, and the parents of each are either found or waiting.
    invariant every other: TermId {
      if found.has(other) or waiting.has(other) {
        groups.has(other) and any leader in leaders { is_ancestor(stated, leader, other) }
      }
    }

    invariant every leader, group in groups {
      if leaders.has(leader) or found.has(leader) {
        every parent in group.parents { found.has(parent) or waiting.has(parent) }
      }
    }

    decreases (tree.count_unvisited(groups.keys(), found), waiting.size)

    spec found_before = found
    _ = waiting.pop()
    if found.add(next) { waiting.extend(groups[next].parents) }
    proof tree.fewer_are_unvisited(groups.keys(), found_before, found, next)
  }

  prove every leader in leaders {
    every other, _ in groups {
      if is_ancestor(stated, leader, other) { found.has(other) }
    }
  } by {
    ancestor_is_found(stated, groups, found, leader, other)
  }

  found
}

proof fn ancestor_is_found(
  stated: Definitions,
  groups: Map<TermId, Group>,
  found: Set<TermId>,
  narrow: TermId,
  broad: TermId,
) {
  require are_groups(stated, none_hidden, groups),
    groups.has(narrow),
    groups.has(broad),
    is_ancestor(stated, narrow, broad)
  require every parent in groups[narrow].parents { found.has(parent) }
  require every leader, group in groups {
    if found.has(leader) {
      every parent in group.parents { found.has(parent) }
    }
  }

  decreases tree.count_above(stated, groups.keys(), narrow)

  claim found.has(broad)

  prove every parent in groups[narrow].parents {
    if is_ancestor(stated, parent, broad) { found.has(broad) }
  } by {
    ancestor_is_found(stated, groups, found, parent, broad)
  }
}

proof fn first_remaining_leads(
  stated: Definitions,
  hidden: Set<TermId>,
  leader: TermId,
  members: [TermId],
  new_leader: TermId,
) {
  require is_possible(stated, leader), are_members(stated, none_hidden, leader, members)
  require any at in 0..members.size {
    members[at] == new_leader and every i in 0..at { hidden.has(members[i]) }
  }

  require not hidden.has(new_leader)

  claim is_leader(stated, hidden, new_leader) and is_equivalent(stated, leader, new_leader)
}

proof fn rest_are_nearest(
  stated: Definitions,
  new_leaders: Map<TermId, TermId>,
  leader: TermId,
  remaining: [TermId],
  indirect: Set<TermId>,
  nearest: [TermId],
) {
  require every other: TermId {
    remaining.has(other) == (new_leaders.has(other) and is_ancestor(stated, leader, other))
  }

  require every other in remaining {
    indirect.has(other) == any between in remaining { is_ancestor(stated, between, other) }
  }

  require nearest.all_distinct(each => each)
  require every other: TermId {
    nearest.has(other) == (remaining.has(other) and not indirect.has(other))
  }

  claim are_nearest_remaining(stated, new_leaders, leader, nearest)
}

spec fn have_same_ancestors(stated: Definitions, one: TermId, another: TermId) -> Bool {
  every broad: TermId {
    is_ancestor(stated, one, broad) == is_ancestor(stated, another, broad)
  }
}

proof fn siblings_are_alike(
  stated: Definitions,
  groups: Map<TermId, Group>,
  one: TermId,
  another: TermId,
) {
  require are_groups(stated, none_hidden, groups), groups.has(one), groups.has(another)
  require groups[one].parents == groups[another].parents

  claim have_same_ancestors(stated, one, another)
}

proof fn alike_share_parents(
  stated: Definitions,
  hidden: Set<TermId>,
  one: TermId,
  another: TermId,
  parents: [TermId],
) {
  require have_same_ancestors(stated, one, another), are_parents(stated, hidden, one, parents)

  claim are_parents(stated, hidden, another, parents)
}

proof fn new_leaders_are_parents(
  stated: Definitions,
  hidden: Set<TermId>,
  new_leaders: Map<TermId, TermId>,
  leader: TermId,
  nearest: [TermId],
  renamed: [TermId],
) {
  require is_possible(stated, leader),
    are_new_leaders(stated, hidden, new_leaders),
    are_nearest_remaining(stated, new_leaders, leader, nearest)
  require renamed.size == nearest.size,
    every at, parent in nearest { new_leaders.get(parent) == renamed[at] }

  claim renamed.all_distinct(each => each)
  claim every other: TermId {
    renamed.has(other)
      == (is_leader(stated, hidden, other) and is_parent(stated, hidden, leader, other))
  }

  prove every other, new_leader in new_leaders {
    nearest.has(other) == is_parent(stated, hidden, leader, new_leader)
  } by {
    prove every between: TermId {
      if is_ancestor(stated, leader, between) { is_possible(stated, between) }
    } by {
      tree.broader_is_possible(stated, leader, between)
    }

    prove if nearest.has(other) { is_parent(stated, hidden, leader, other) }
    prove if is_parent(stated, hidden, leader, other) { nearest.has(other) }
  }
}
