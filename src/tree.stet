// What the tree of categories has to be, in terms of what follows from the definitions.
//
// Equivalent categories form one group. `hidden` has the categories that are left out of the tree,
// as helpers are by --no-helpers.
import ./definitions { Definitions }
import ./meaning { follows }
import ./terms { TermId, is_in_order }

pub const none_hidden: Set<TermId> = Set()

// The first member leads a group, which goes by its name. `parents` has the leaders of other
// groups.
pub data Group { members: List<TermId>, parents: List<TermId> }

pub spec fn is_under(stated: Definitions, narrow: TermId, broad: TermId) -> Bool {
  opaque
  follows(stated, :under(narrow, broad))
}

// Whether `broad` is a category that's strictly broader.
pub spec fn is_ancestor(stated: Definitions, narrow: TermId, broad: TermId) -> Bool {
  stated.is_category(broad)
    and is_under(stated, narrow, broad)
    and not is_under(stated, broad, narrow)
}

pub spec fn are_unrelated(stated: Definitions, categories: [TermId]) -> Bool {
  every i, narrow in categories {
    every j, broad in categories { i == j or not is_under(stated, narrow, broad) }
  }
}

pub spec fn is_possible(stated: Definitions, category: TermId) -> Bool {
  stated.is_category(category) and not follows(stated, :impossible(category))
}

pub spec fn is_equivalent(stated: Definitions, category: TermId, other: TermId) -> Bool {
  stated.is_category(other)
    and is_under(stated, category, other)
    and is_under(stated, other, category)
}

// Whether it's the first of its equivalents that isn't hidden.
pub spec fn is_leader(stated: Definitions, hidden: Set<TermId>, category: TermId) -> Bool {
  is_possible(stated, category) and not hidden.has(category) and every other: TermId {
    if is_equivalent(stated, category, other) and not hidden.has(other) { category <= other }
  }
}

// Whether `broad` is strictly broader, and any category between the two is hidden.
pub spec fn is_parent(
  stated: Definitions,
  hidden: Set<TermId>,
  narrow: TermId,
  broad: TermId,
) -> Bool {
  is_ancestor(stated, narrow, broad) and every between: TermId {
    if is_ancestor(stated, narrow, between) and is_ancestor(stated, between, broad) {
      hidden.has(between)
    }
  }
}

pub spec fn are_members(
  stated: Definitions,
  hidden: Set<TermId>,
  leader: TermId,
  members: [TermId],
) -> Bool {
  is_in_order(members) and every other: TermId {
    members.has(other) == (is_equivalent(stated, leader, other) and not hidden.has(other))
  }
}

// Whether each broader category that isn't hidden is at or above one of the parents.
pub spec fn lose_nothing(
  stated: Definitions,
  hidden: Set<TermId>,
  category: TermId,
  parents: [TermId],
) -> Bool {
  every other: TermId {
    if is_ancestor(stated, category, other) and not hidden.has(other) {
      any parent in parents { is_under(stated, parent, other) }
    }
  }
}

pub spec fn are_parents(
  stated: Definitions,
  hidden: Set<TermId>,
  category: TermId,
  parents: [TermId],
) -> Bool {
  is_in_order(parents) and lose_nothing(stated, hidden, category, parents) and every other: TermId {
    parents.has(other)
      == (is_leader(stated, hidden, other) and is_parent(stated, hidden, category, other))
  }
}

// Whether these are just the groups that the definitions imply, each under its leader.
pub spec fn are_groups(
  stated: Definitions,
  hidden: Set<TermId>,
  groups: Map<TermId, Group>,
) -> Bool {
  (every category: TermId { groups.has(category) == is_leader(stated, hidden, category) })
    and every leader, group in groups {
      are_members(stated, hidden, leader, group.members)
        and are_parents(stated, hidden, leader, group.parents)
    }
}

pub proof fn under_is_transitive(stated: Definitions, a: TermId, b: TermId, c: TermId) {
  about is_under(stated, a, b), is_under(stated, b, c)
  claim if is_under(stated, a, b) and is_under(stated, b, c) { is_under(stated, a, c) }
}

pub proof fn broader_is_possible(stated: Definitions, narrow: TermId, broad: TermId) {
  require is_possible(stated, narrow), stated.is_category(broad), is_under(stated, narrow, broad)

  claim is_possible(stated, broad)
}

pub proof fn has_a_leader(stated: Definitions, hidden: Set<TermId>, category: TermId) {
  require is_possible(stated, category), not hidden.has(category)
  decreases Int(category)

  claim any leader: TermId {
    is_leader(stated, hidden, leader) and is_equivalent(stated, leader, category)
  }

  prove every other: TermId {
    if is_equivalent(stated, category, other) and not hidden.has(other) and other < category {
      any leader: TermId {
        is_leader(stated, hidden, leader) and is_equivalent(stated, leader, category)
      }
    }
  } by {
    has_a_leader(stated, hidden, other)
  }
}

// No placement is lost by listing only direct parents. Either `broad` is one, or there's a category
// between the two, which has fewer below it.
pub proof fn is_above_a_parent(
  stated: Definitions,
  hidden: Set<TermId>,
  narrow: TermId,
  parents: [TermId],
  broad: TermId,
) {
  require is_possible(stated, narrow), is_ancestor(stated, narrow, broad), not hidden.has(broad)
  require every other: TermId {
    if is_leader(stated, hidden, other) and is_parent(stated, hidden, narrow, other) {
      parents.has(other)
    }
  }

  decreases stated.terms.ids().count(other => is_ancestor(stated, other, broad))

  claim any parent in parents { is_under(stated, parent, broad) }

  has_a_leader(stated, hidden, broad)
  prove every between: TermId {
    if is_ancestor(stated, narrow, between)
        and is_ancestor(stated, between, broad)
        and not hidden.has(between) {
      any parent in parents { is_under(stated, parent, broad) }
    }
  } by {
    is_above_a_parent(stated, hidden, narrow, parents, between)
  }
}

pub spec fn count_above(stated: Definitions, categories: [TermId], category: TermId) -> Int {
  categories.count(other => is_ancestor(stated, category, other))
}

// A walk over the groups ends because it visits each only once.
pub spec fn count_unvisited(leaders: [TermId], visited: Set<TermId>) -> Int {
  leaders.count(leader => not visited.has(leader))
}

pub proof fn fewer_are_unvisited(
  leaders: [TermId],
  before: Set<TermId>,
  after: Set<TermId>,
  added: TermId,
) {
  require every leader: TermId { after.has(leader) == (before.has(leader) or leader == added) }

  claim count_unvisited(leaders, after) + Int(leaders.has(added) and not before.has(added))
    <= count_unvisited(leaders, before)

  if not leaders.is_empty() {
    fewer_are_unvisited(leaders[..leaders.size - 1], before, after, added)
  }
}
