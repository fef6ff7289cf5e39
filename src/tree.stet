// What the tree of categories has to be, in terms of what follows from the definitions.
import ./definitions { Definitions }
import ./meaning { follows }
import ./terms { TermId, is_in_order }

// The first member that was declared leads a group. `parents` has the leaders of other groups.
pub data Group { members: List<TermId>, parents: List<TermId> }

pub spec fn is_under(stated: Definitions, narrow: TermId, broad: TermId) -> Bool {
  opaque
  follows(stated, :under(narrow, broad))
}

// Whether `broad` is a category that's strictly broader.
pub spec fn is_ancestor(stated: Definitions, narrow: TermId, broad: TermId) -> Bool {
  stated.is_category(broad)
    and is_under(stated, narrow, broad)
    and not is_under(stated, broad, narrow)
}

pub spec fn are_unrelated(stated: Definitions, categories: [TermId]) -> Bool {
  every i, narrow in categories {
    every j, broad in categories { i == j or not is_under(stated, narrow, broad) }
  }
}

pub spec fn is_possible(stated: Definitions, category: TermId) -> Bool {
  stated.is_category(category) and not follows(stated, :impossible(category))
}

pub spec fn is_equivalent(stated: Definitions, category: TermId, other: TermId) -> Bool {
  stated.is_category(other)
    and is_under(stated, category, other)
    and is_under(stated, other, category)
}

pub spec fn is_leader(stated: Definitions, category: TermId) -> Bool {
  is_possible(stated, category) and every other: TermId {
    if is_equivalent(stated, category, other) { category <= other }
  }
}

// Whether `broad` is strictly broader, with no category between the two.
pub spec fn is_parent(stated: Definitions, narrow: TermId, broad: TermId) -> Bool {
  is_ancestor(stated, narrow, broad) and every between: TermId {
    not (is_ancestor(stated, narrow, between) and is_ancestor(stated, between, broad))
  }
}

pub spec fn are_members(stated: Definitions, leader: TermId, members: [TermId]) -> Bool {
  is_in_order(members)
    and every other: TermId { members.has(other) == is_equivalent(stated, leader, other) }
}

// Whether each broader category is at or above one of the parents.
pub spec fn lose_nothing(stated: Definitions, category: TermId, parents: [TermId]) -> Bool {
  every other: TermId {
    if is_ancestor(stated, category, other) {
      any parent in parents { is_under(stated, parent, other) }
    }
  }
}

pub spec fn are_parents(stated: Definitions, category: TermId, parents: [TermId]) -> Bool {
  is_in_order(parents) and lose_nothing(stated, category, parents) and every other: TermId {
    parents.has(other) == (is_leader(stated, other) and is_parent(stated, category, other))
  }
}

// Whether these are just the groups that the definitions imply.
pub spec fn are_groups(stated: Definitions, groups: Map<TermId, Group>) -> Bool {
  (every category: TermId { groups.has(category) == is_leader(stated, category) })
    and every leader, group in groups {
      are_members(stated, leader, group.members) and are_parents(stated, leader, group.parents)
    }
}

pub proof fn under_is_transitive(stated: Definitions, a: TermId, b: TermId, c: TermId) {
  about is_under(stated, a, b), is_under(stated, b, c)
  claim if is_under(stated, a, b) and is_under(stated, b, c) { is_under(stated, a, c) }
}

pub proof fn broader_is_possible(stated: Definitions, narrow: TermId, broad: TermId) {
  require is_possible(stated, narrow), stated.is_category(broad), is_under(stated, narrow, broad)

  claim is_possible(stated, broad)
}

pub proof fn has_a_leader(stated: Definitions, category: TermId) {
  require is_possible(stated, category)
  decreases Int(category)

  claim any leader: TermId {
    is_leader(stated, leader) and is_equivalent(stated, leader, category)
  }

  prove every other: TermId {
    if is_equivalent(stated, category, other) and other < category {
      any leader: TermId {
        is_leader(stated, leader) and is_equivalent(stated, leader, category)
      }
    }
  } by {
    has_a_leader(stated, other)
  }
}

pub spec fn count_above(stated: Definitions, categories: [TermId], category: TermId) -> Int {
  categories.count(other => is_ancestor(stated, category, other))
}
