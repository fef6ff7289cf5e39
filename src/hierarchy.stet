// All that the report says, before it's worded.
import ./definitions { Definitions }
import ./grouping {
  Group, Grouping, are_groups, are_impossible, are_members, is_equivalent, is_leader, is_parent,
  is_possible, lose_nothing,
}
import ./helpers
import ./hiding
import ./outline { Row, has_all_children, has_row, is_child, is_indented, is_shown, marks_repeats }
import ./placement { is_ancestor, is_under }
import ./reasoner { Deductions }
import ./terms { TermId, is_in_order }

pub type Hierarchy {
  pub readonly stated: read Definitions,
  pub readonly hidden: Set<TermId>,  // These categories are left out of the tree.
  places: Map<TermId, Group>,
  pub readonly rows: List<Row>,
  pub readonly duplicates: List<List<TermId>>,
  pub readonly impossible: List<TermId>,
}
  claim are_groups(@stated, @places) and are_impossible(@stated, @impossible)
  claim is_indented(@rows) and marks_repeats(@rows)
  // A group is printed under each of its direct parents, and nowhere else.
  claim every leader: TermId {
    every parent: TermId? {
      has_row(@rows, leader, parent) == belongs(@stated, leader, parent)
    }
  }

// Whether the category leads a group that belongs just below `parent`, or at the top if that's
// none.
pub spec fn belongs(stated: Definitions, leader: TermId, parent: TermId?) -> Bool {
  is_leader(stated, leader) and match parent {
    some(broad) => is_leader(stated, broad) and is_parent(stated, leader, broad)
    none => every broad: TermId { not is_ancestor(stated, leader, broad) }
  }
}

pub fn Hierarchy.new(deduced: Deductions, no_helpers: Bool) -> Hierarchy {
  spec stated = deduced.stated
  claim identical(result.stated, stated)

  Grouping { groups, impossible, .. } = grouping.group(deduced)
  duplicates = duplicates_in(deduced.stated, groups)
  hidden = if no_helpers { helpers.find(deduced.stated) } else { Set<TermId>() }
  places = if hidden.is_empty() { groups } else { hiding.hide(groups, hidden) }
  rows = outline.rows(places)
  proof rows_are_exact(stated, places, rows)
  Hierarchy { stated: deduced.stated, hidden, places, rows, duplicates, impossible }
}

// Returns the names that share the row's place.
pub fn Hierarchy.members(self, row: Row) -> [TermId] {
  claim if @rows.has(row) { are_members(@stated, row.leader, result) }

  @places[row.leader].members
}

// Returns the direct parents besides the one that this row is under.
pub fn Hierarchy.other_parents(self, row: Row) -> List<TermId> {
  claim every other: TermId {
    if @rows.has(row) {
      result.has(other) == (other != row.parent and belongs(@stated, row.leader, other))
    }
  }

  prove if @rows.has(row) { has_row(@rows, row.leader, row.parent) }
  @places[row.leader].parents.filter(other => other != row.parent)
}

// Returns the members of each group that has more than one.
fn duplicates_in(stated: Definitions, groups: Map<TermId, Group>) -> List<List<TermId>> {
  proved require are_groups(stated, groups)

  // Two categories are on one line exactly when each falls under the other, and they're possible.
  claim every category: TermId {
    every other: TermId {
      if category != other {
        (any members in result { members.has(category) and members.has(other) })
          == (is_possible(stated, category) and is_equivalent(stated, category, other))
      }
    }
  } by {
    share_a_group(stated, groups, category, other)
  }

  claim every members in result { members.size > 1 }

  groups.filter_map((_, group) => if group.members.size > 1 { group.members } else { none })
}

// Every category is either listed as impossible or named in full on one row of the tree, never
// both.
pub proof fn is_listed_once(hierarchy: Hierarchy, category: TermId) {
  require hierarchy.stated.is_category(category)

  spec rows = hierarchy.rows
  claim hierarchy.impossible.has(category) != any row in rows { names(hierarchy, row, category) }
  claim hierarchy.impossible.has(category)
    or any row in rows { names(hierarchy, row, category) and not row.is_repeat }
  claim every i, first in rows {
    every j, second in rows {
      if names(hierarchy, first, category) and names(hierarchy, second, category) {
        i == j or first.is_repeat or second.is_repeat
      }
    }
  }

  stated = hierarchy.stated
  prove every row in rows { is_leader(stated, row.leader) } by {
    prove has_row(rows, row.leader, row.parent)
  }

  prove every row in rows {
    names(hierarchy, row, category) == is_equivalent(stated, row.leader, category)
  }

  prove every row in rows {
    if names(hierarchy, row, category) { is_possible(stated, category) }
  } by {
    grouping.broader_is_possible(stated, row.leader, category)
  }

  if is_possible(stated, category) {
    has_a_leader(stated, category)
    prove every leader: TermId {
      if is_leader(stated, leader) { is_shown(rows, leader) }
    } by {
      parents = hierarchy.places[leader].parents
      if parents.is_empty() {
        prove has_row(rows, leader, none)
      } else {
        prove has_row(rows, leader, parents[0])
      }
    }
  }
}

pub spec fn names(hierarchy: Hierarchy, row: Row, category: TermId) -> Bool {
  hierarchy.places.get(row.leader) is some(group) and group.members.has(category)
}

proof fn has_a_leader(stated: Definitions, category: TermId) {
  require is_possible(stated, category)
  decreases Int(category)

  claim any leader: TermId {
    is_leader(stated, leader) and is_equivalent(stated, leader, category)
  }

  prove every other: TermId {
    if is_equivalent(stated, category, other) and other < category {
      any leader: TermId {
        is_leader(stated, leader) and is_equivalent(stated, leader, category)
      }
    }
  } by {
    has_a_leader(stated, other)
  }
}

proof fn share_a_group(
  stated: Definitions,
  groups: Map<TermId, Group>,
  category: TermId,
  other: TermId,
) {
  require are_groups(stated, groups)

  claim (any _, group in groups { group.members.has(category) and group.members.has(other) })
    == (is_possible(stated, category) and is_equivalent(stated, category, other))

  if is_possible(stated, category) { has_a_leader(stated, category) }
  prove every leader, group in groups {
    if group.members.has(category) { is_possible(stated, category) }
  } by {
    grouping.broader_is_possible(stated, leader, category)
  }
}

proof fn rows_are_exact(stated: Definitions, groups: Map<TermId, Group>, rows: [Row]) {
  require are_groups(stated, groups), has_all_children(groups, rows)
  require every row in rows { is_child(groups, row.leader, row.parent) }

  claim every leader: TermId {
    every parent: TermId? {
      has_row(rows, leader, parent) == belongs(stated, leader, parent)
    }
  } by {
    child_belongs(stated, groups, leader, parent)
    if parent is some(broad) and is_leader(stated, broad) {
      is_reached(stated, groups, rows, broad)
    }
  }
}

proof fn child_belongs(
  stated: Definitions,
  groups: Map<TermId, Group>,
  leader: TermId,
  parent: TermId?,
) {
  require are_groups(stated, groups)

  claim is_child(groups, leader, parent) == belongs(stated, leader, parent)

  if groups.get(leader) is some(group) and not group.parents.is_empty() {
    prove is_ancestor(stated, leader, group.parents[0])
  }
}

// The walk starts at the top, so it would miss a group on a cycle of parents. But each parent has
// fewer groups above it than its child has.
proof fn is_reached(stated: Definitions, groups: Map<TermId, Group>, rows: [Row], leader: TermId) {
  require are_groups(stated, groups), has_all_children(groups, rows), groups.has(leader)
  decreases count_above(stated, groups.keys(), leader)

  claim is_shown(rows, leader)

  parents = groups[leader].parents
  if parents.is_empty() {
    prove is_child(groups, leader, none)
  } else {
    prove is_child(groups, leader, parents[0])
    is_reached(stated, groups, rows, parents[0])
  }
}

spec fn count_above(stated: Definitions, categories: [TermId], category: TermId) -> Int {
  categories.count(other => is_ancestor(stated, category, other))
}
