// Works out the places of the tree when some categories are hidden from it.
import ./definitions { Definitions }
import ./outline
import ./terms { TermId, is_in_order }
import ./tree { Group, are_groups, is_ancestor, is_equivalent, is_leader, is_possible, is_under }

// Whether a place goes by this category, which is the first of its equivalents that isn't hidden.
pub spec fn is_head(stated: Definitions, hidden: Set<TermId>, category: TermId) -> Bool {
  is_possible(stated, category) and not hidden.has(category) and every other: TermId {
    if is_equivalent(stated, category, other) and not hidden.has(other) { category <= other }
  }
}

// Whether `broad` is strictly broader, with only hidden categories between the two.
pub spec fn is_nearest(
  stated: Definitions,
  hidden: Set<TermId>,
  narrow: TermId,
  broad: TermId,
) -> Bool {
  is_ancestor(stated, narrow, broad) and every between: TermId {
    if is_ancestor(stated, narrow, between) and is_ancestor(stated, between, broad) {
      hidden.has(between)
    }
  }
}

pub spec fn are_shown_members(
  stated: Definitions,
  hidden: Set<TermId>,
  head: TermId,
  members: [TermId],
) -> Bool {
  is_in_order(members) and every other: TermId {
    members.has(other) == (is_equivalent(stated, head, other) and not hidden.has(other))
  }
}

pub spec fn are_shown_parents(
  stated: Definitions,
  hidden: Set<TermId>,
  category: TermId,
  parents: [TermId],
) -> Bool {
  is_in_order(parents) and every other: TermId {
    parents.has(other)
      == (is_head(stated, hidden, other) and is_nearest(stated, hidden, category, other))
  }
}

// Whether these are just the places that the definitions imply for the categories that are shown.
pub spec fn are_places(
  stated: Definitions,
  hidden: Set<TermId>,
  places: Map<TermId, Group>,
) -> Bool {
  (every category: TermId { places.has(category) == is_head(stated, hidden, category) })
    and every head, place in places {
      are_shown_members(stated, hidden, head, place.members)
        and are_shown_parents(stated, hidden, head, place.parents)
    }
}

// Returns the groups without their hidden members, each led by the first member that remains, and
// in that order. A group that has none left is dropped, and its children move up.
pub fn hide(
  stated: Definitions,
  groups: Map<TermId, Group>,
  hidden: Set<TermId>,
) -> Map<TermId, Group> {
  proved require are_groups(stated, groups)

  claim are_places(stated, hidden, result)

  heads = heads_of(stated, groups, hidden)
  var places = Map<TermId, Group>()

  // Groups that had the same parents get the same new ones, so siblings share one search.
  var moved = Map<List<TermId>, List<TermId>>()
  order = heads.keys().sorted_by(each => heads[each])
  for at, leader in order {
    invariant every head, place in places {
      is_head(stated, hidden, head)
        and are_shown_members(stated, hidden, head, place.members)
        and are_shown_parents(stated, hidden, head, place.parents)
    }

    invariant every done in order[..at] { places.has(heads[done]) }
    invariant every other, group in groups {
      if moved.get(group.parents) is some(found) { are_shown_parents(stated, hidden, other, found) }
    }

    Group { members, parents } = groups[leader]
    if not moved.has(parents) {
      found = parents_of(stated, groups, hidden, heads, leader)
      prove every other, group in groups {
        if group.parents == parents { are_shown_parents(stated, hidden, other, found) }
      } by {
        siblings_are_alike(stated, groups, leader, other)
        alike_share_parents(stated, hidden, leader, other, found)
      }

      moved[parents] = found
    }

    proof alike_share_parents(stated, hidden, leader, heads[leader], moved[parents])
    places[heads[leader]] = Group {
      members: members.filter(member => not hidden.has(member)),
      parents: moved[parents],
    }
  }

  places
}

spec fn are_heads(stated: Definitions, hidden: Set<TermId>, heads: Map<TermId, TermId>) -> Bool {
  (every leader, head in heads {
    is_leader(stated, leader)
      and is_head(stated, hidden, head)
      and is_equivalent(stated, leader, head)
  })
    and every category: TermId {
      if is_possible(stated, category) and not hidden.has(category) {
        any leader, _ in heads { is_equivalent(stated, leader, category) }
      }
    }
}

// Returns the first member that isn't hidden, by its group's leader, for each group that has one.
fn heads_of(
  stated: Definitions,
  groups: Map<TermId, Group>,
  hidden: Set<TermId>,
) -> Map<TermId, TermId> {
  proved require are_groups(stated, groups)

  claim are_heads(stated, hidden, result)

  var heads = Map<TermId, TermId>()
  for leader, group in groups {
    invariant every done, each in groups {
      _rest.has(done) or heads.has(done) or every member in each.members { hidden.has(member) }
    }

    if group.members.first_where(member => not hidden.has(member)) is some(head) {
      proof first_shown_is_head(stated, hidden, leader, group.members, head)
      heads[leader] = head
    }
  }

  prove every category: TermId {
    if is_possible(stated, category) and not hidden.has(category) {
      any leader, _ in heads { is_equivalent(stated, leader, category) }
    }
  } by {
    tree.has_a_leader(stated, category)
  }

  heads
}

fn parents_of(
  stated: Definitions,
  groups: Map<TermId, Group>,
  hidden: Set<TermId>,
  heads: Map<TermId, TermId>,
  leader: TermId,
) -> List<TermId> {
  proved require are_groups(stated, groups)
    and are_heads(stated, hidden, heads)
    and groups.has(leader)

  claim are_shown_parents(stated, hidden, leader, result)

  nearest = nearest_remaining(stated, groups, heads, leader)
  renamed = nearest.map(each => heads[each])
  proof renamed_are_parents(stated, hidden, heads, leader, nearest, renamed)
  renamed.sorted()
}

spec fn are_nearest_remaining(
  stated: Definitions,
  heads: Map<TermId, TermId>,
  leader: TermId,
  nearest: [TermId],
) -> Bool {
  nearest.all_distinct(each => each) and every other: TermId {
    nearest.has(other)
      == (heads.has(other) and is_ancestor(stated, leader, other) and every between, _ in heads {
        not (is_ancestor(stated, leader, between) and is_ancestor(stated, between, other))
      })
  }
}

// A dropped parent's own parent isn't a direct one if another that remains comes between. Comparing
// each pair would be slow below a helper that has many parents, so this walks up a second time.
fn nearest_remaining(
  stated: Definitions,
  groups: Map<TermId, Group>,
  heads: Map<TermId, TermId>,
  leader: TermId,
) -> List<TermId> {
  proved require are_groups(stated, groups) and groups.has(leader)
  proved require every other, _ in heads { groups.has(other) }

  claim are_nearest_remaining(stated, heads, leader, result)

  parents = groups[leader].parents
  if parents.all(parent => heads.has(parent)) { return parents }

  remaining = remaining_above(stated, groups, heads, leader)
  indirect = above(stated, groups, remaining)
  nearest = remaining.filter(other => not indirect.has(other))
  proof rest_are_nearest(stated, heads, leader, remaining, indirect, nearest)
  nearest
}

fn remaining_above(
  stated: Definitions,
  groups: Map<TermId, Group>,
  heads: Map<TermId, TermId>,
  leader: TermId,
) -> List<TermId> {
  proved require are_groups(stated, groups) and groups.has(leader)
  proved require every other, _ in heads { groups.has(other) }

  claim result.all_distinct(each => each)
  claim every other: TermId {
    result.has(other) == (heads.has(other) and is_ancestor(stated, leader, other))
  }

  ancestors = above(stated, groups, [leader])
  prove every other: TermId { ancestors.keys().has(other) == ancestors.has(other) }
  prove every other, _ in heads { ancestors.has(other) == is_ancestor(stated, leader, other) }
  ancestors.keys().filter(other => heads.has(other))
}

// Returns the leaders of the groups that are above any of these.
fn above(stated: Definitions, groups: Map<TermId, Group>, leaders: [TermId]) -> Set<TermId> {
  proved require are_groups(stated, groups) and every leader in leaders { groups.has(leader) }

  claim every other: TermId {
    result.has(other)
      == (groups.has(other) and any leader in leaders { is_ancestor(stated, leader, other) })
  }

  var found = Set<TermId>(), waiting = leaders.flat_map(leader => groups[leader].parents)
  while waiting.last() is some(next) {
    // Only groups that are above are met, and the parents of each are either found or waiting.
    invariant every other: TermId {
      if found.has(other) or waiting.has(other) {
        groups.has(other) and any leader in leaders { is_ancestor(stated, leader, other) }
      }
    }

    invariant every leader, group in groups {
      if leaders.has(leader) or found.has(leader) {
        every parent in group.parents { found.has(parent) or waiting.has(parent) }
      }
    }

    decreases (outline.count_unshown(groups.keys(), found), waiting.size)

    spec found_before = found
    _ = waiting.pop()
    if found.add(next) { waiting.extend(groups[next].parents) }
    proof outline.fewer_are_unshown(groups.keys(), found_before, found, next)
  }

  prove every leader in leaders {
    every other, _ in groups {
      if is_ancestor(stated, leader, other) { found.has(other) }
    }
  } by {
    ancestor_is_found(stated, groups, found, leader, other)
  }

  found
}

proof fn ancestor_is_found(
  stated: Definitions,
  groups: Map<TermId, Group>,
  found: Set<TermId>,
  narrow: TermId,
  broad: TermId,
) {
  require are_groups(stated, groups),
    groups.has(narrow),
    groups.has(broad),
    is_ancestor(stated, narrow, broad)
  require every parent in groups[narrow].parents { found.has(parent) }
  require every leader, group in groups {
    if found.has(leader) {
      every parent in group.parents { found.has(parent) }
    }
  }

  decreases tree.count_above(stated, groups.keys(), narrow)

  claim found.has(broad)

  prove every parent in groups[narrow].parents {
    if is_ancestor(stated, parent, broad) { found.has(broad) }
  } by {
    ancestor_is_found(stated, groups, found, parent, broad)
  }
}

proof fn first_shown_is_head(
  stated: Definitions,
  hidden: Set<TermId>,
  leader: TermId,
  members: [TermId],
  head: TermId,
) {
  require is_possible(stated, leader), tree.are_members(stated, leader, members)
  require any at in 0..members.size {
    members[at] == head and every i in 0..at { hidden.has(members[i]) }
  }

  require not hidden.has(head)

  claim is_head(stated, hidden, head) and is_equivalent(stated, leader, head)
}

proof fn rest_are_nearest(
  stated: Definitions,
  heads: Map<TermId, TermId>,
  leader: TermId,
  remaining: [TermId],
  indirect: Set<TermId>,
  nearest: [TermId],
) {
  require every other: TermId {
    remaining.has(other) == (heads.has(other) and is_ancestor(stated, leader, other))
  }

  require every other in remaining {
    indirect.has(other) == any between in remaining { is_ancestor(stated, between, other) }
  }

  require nearest.all_distinct(each => each)
  require every other: TermId {
    nearest.has(other) == (remaining.has(other) and not indirect.has(other))
  }

  claim are_nearest_remaining(stated, heads, leader, nearest)
}

spec fn have_same_ancestors(stated: Definitions, one: TermId, another: TermId) -> Bool {
  every broad: TermId {
    is_ancestor(stated, one, broad) == is_ancestor(stated, another, broad)
  }
}

proof fn siblings_are_alike(
  stated: Definitions,
  groups: Map<TermId, Group>,
  one: TermId,
  another: TermId,
) {
  require are_groups(stated, groups), groups.has(one), groups.has(another)
  require groups[one].parents == groups[another].parents

  claim have_same_ancestors(stated, one, another)
}

proof fn alike_share_parents(
  stated: Definitions,
  hidden: Set<TermId>,
  one: TermId,
  another: TermId,
  parents: [TermId],
) {
  require have_same_ancestors(stated, one, another), are_shown_parents(stated, hidden, one, parents)

  claim are_shown_parents(stated, hidden, another, parents)
}

proof fn renamed_are_parents(
  stated: Definitions,
  hidden: Set<TermId>,
  heads: Map<TermId, TermId>,
  leader: TermId,
  nearest: [TermId],
  renamed: [TermId],
) {
  require is_possible(stated, leader),
    are_heads(stated, hidden, heads),
    are_nearest_remaining(stated, heads, leader, nearest)
  require renamed.size == nearest.size,
    every at, parent in nearest { heads.get(parent) == renamed[at] }

  claim renamed.all_distinct(each => each)
  claim every other: TermId {
    renamed.has(other)
      == (is_head(stated, hidden, other) and is_nearest(stated, hidden, leader, other))
  }
}

// With nothing hidden, the places are the groups.
pub proof fn nothing_hidden(stated: Definitions, hidden: Set<TermId>, groups: Map<TermId, Group>) {
  require hidden.is_empty(), are_groups(stated, groups)

  claim are_places(stated, hidden, groups)
}

pub proof fn has_a_head(stated: Definitions, hidden: Set<TermId>, category: TermId) {
  require is_possible(stated, category), not hidden.has(category)
  decreases Int(category)

  claim any head: TermId {
    is_head(stated, hidden, head) and is_equivalent(stated, head, category)
  }

  prove every other: TermId {
    if is_equivalent(stated, category, other) and not hidden.has(other) and other < category {
      any head: TermId {
        is_head(stated, hidden, head) and is_equivalent(stated, head, category)
      }
    }
  } by {
    has_a_head(stated, hidden, other)
  }
}

// No placement is lost: a broader category that's shown is at or above one of the place's parents.
pub proof fn is_above_a_parent(
  stated: Definitions,
  hidden: Set<TermId>,
  places: Map<TermId, Group>,
  head: TermId,
  broad: TermId,
) {
  require are_places(stated, hidden, places), places.has(head)
  require is_ancestor(stated, head, broad), not hidden.has(broad)
  decreases places.keys().count(other => is_ancestor(stated, other, broad))

  claim any parent in places[head].parents { is_under(stated, parent, broad) }

  tree.broader_is_possible(stated, head, broad)
  has_a_head(stated, hidden, broad)
  prove every between: TermId {
    if is_ancestor(stated, head, between)
        and is_ancestor(stated, between, broad)
        and not hidden.has(between) {
      any parent in places[head].parents { is_under(stated, parent, broad) }
    }
  } by {
    tree.broader_is_possible(stated, head, between)
    has_a_head(stated, hidden, between)
    is_above_a_parent(stated, hidden, places, head, between)
  }
}
