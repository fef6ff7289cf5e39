// All that the report says, before it's worded.
import ./definitions { Definitions }
import ./grouping { Grouping, are_impossible }
import ./helpers { is_helper }
import ./hiding
import ./outline {
  Row, has_all_children, has_any_row, has_row, is_child, is_indented, marks_repeats,
}
import ./reasoner { Deductions }
import ./terms { TermId }
import ./tree {
  Group, are_groups, are_members, is_ancestor, is_equivalent, is_leader, is_parent, is_possible,
  is_under, none_hidden,
}

pub type Hierarchy {
  pub readonly stated: read Definitions,
  pub readonly hidden: Set<TermId>,  // These categories are left out of the tree.
  groups: Map<TermId, Group>,
  pub readonly rows: List<Row>,
  pub readonly duplicates: List<List<TermId>>,
  pub readonly impossible: List<TermId>,
}
  claim are_groups(@stated, @hidden, @groups) and are_impossible(@stated, @impossible)
  claim are_duplicates(@stated, @duplicates)
  claim is_indented(@rows) and marks_repeats(@rows)
  // A group is printed under each of its direct parents, and nowhere else.
  claim every leader: TermId {
    every parent: TermId? {
      has_row(@rows, leader, parent) == belongs(@stated, @hidden, leader, parent)
    }
  }

// Whether the category leads a group that belongs just below `parent`, or at the top if that's
// none.
pub spec fn belongs(
  stated: Definitions,
  hidden: Set<TermId>,
  leader: TermId,
  parent: TermId?,
) -> Bool {
  is_leader(stated, hidden, leader) and match parent {
    some(broad) => is_leader(stated, hidden, broad) and is_parent(stated, hidden, leader, broad)
    none => every broad: TermId { hidden.has(broad) or not is_ancestor(stated, leader, broad) }
  }
}

// Whether two categories are on one line exactly when each falls under the other, and they're
// possible.
pub spec fn are_duplicates(stated: Definitions, lines: [List<TermId>]) -> Bool {
  (every members in lines { members.size > 1 }) and every category: TermId {
    every other: TermId {
      if category != other {
        (any members in lines { members.has(category) and members.has(other) })
          == (is_possible(stated, category) and is_equivalent(stated, category, other))
      }
    }
  }
}

pub fn Hierarchy.new(deduced: Deductions, no_helpers: Bool) -> Hierarchy {
  spec stated = deduced.stated
  claim identical(result.stated, stated)
  claim every id: TermId {
    result.hidden.has(id) == (no_helpers and is_helper(stated, id))
  }

  Grouping { groups: all, impossible, .. } = grouping.group(deduced)
  duplicates = duplicates_in(deduced.stated, all)
  hidden = if no_helpers { helpers.find(deduced.stated) } else { Set<TermId>() }
  groups = hiding.hide(deduced.stated, all, hidden)
  rows = outline.rows(groups)
  proof rows_are_exact(stated, hidden, groups, rows)
  Hierarchy { stated: deduced.stated, hidden, groups, rows, duplicates, impossible }
}

// Returns the names in the row's group.
pub fn Hierarchy.members(self, row: Row) -> [TermId] {
  claim if @rows.has(row) { are_members(@stated, @hidden, row.leader, result) }

  @groups[row.leader].members
}

// Returns the direct parents besides the one that this row is under.
pub fn Hierarchy.other_parents(self, row: Row) -> List<TermId> {
  claim every other: TermId {
    if @rows.has(row) {
      result.has(other) == (other != row.parent and belongs(@stated, @hidden, row.leader, other))
    }
  }

  prove if @rows.has(row) { has_row(@rows, row.leader, row.parent) }
  @groups[row.leader].parents.filter(other => other != row.parent)
}

// Returns the members of each group that has more than one.
fn duplicates_in(stated: Definitions, groups: Map<TermId, Group>) -> List<List<TermId>> {
  proved require are_groups(stated, none_hidden, groups)

  claim are_duplicates(stated, result)

  lines: List<List<TermId>> = groups.filter_map((_, group) => {
    if group.members.size > 1 { group.members } else { none }
  })

  prove every category: TermId {
    every other: TermId {
      if category != other {
        (any members in lines { members.has(category) and members.has(other) })
          == (is_possible(stated, category) and is_equivalent(stated, category, other))
      }
    }
  } by {
    share_a_group(stated, groups, category, other)
  }

  lines
}

// Every category that isn't hidden is either listed as impossible or named in full on one row of
// the tree, never both.
pub proof fn is_listed_once(hierarchy: Hierarchy, category: TermId) {
  require hierarchy.stated.is_category(category), not hierarchy.hidden.has(category)

  spec rows = hierarchy.rows
  claim hierarchy.impossible.has(category) != any row in rows { names(hierarchy, row, category) }
  claim hierarchy.impossible.has(category)
    or any row in rows { names(hierarchy, row, category) and not row.is_repeat }
  claim every i, first in rows {
    every j, second in rows {
      if names(hierarchy, first, category) and names(hierarchy, second, category) {
        i == j or first.is_repeat or second.is_repeat
      }
    }
  }

  stated = hierarchy.stated
  hidden = hierarchy.hidden
  prove every row in rows {
    names(hierarchy, row, category) == is_equivalent(stated, row.leader, category)
  }

  if is_possible(stated, category) {
    tree.has_a_leader(stated, hidden, category)
    prove every leader: TermId {
      if is_leader(stated, hidden, leader) { has_any_row(rows, leader) }
    } by {
      parents = hierarchy.groups[leader].parents
      if parents.is_empty() {
        child_belongs(stated, hidden, hierarchy.groups, leader, none)
      } else {
        prove has_row(rows, leader, parents[0])
      }
    }
  }
}

// No row names a hidden category, whether in full, before "see above" or after "also under".
pub proof fn is_never_named(hierarchy: Hierarchy, row: Row, category: TermId) {
  require hierarchy.rows.has(row), hierarchy.hidden.has(category)

  claim row.leader != category and not hierarchy.members(row).has(category)
  claim not hierarchy.other_parents(row).has(category)
}

// No placement is lost: each broader category that isn't hidden is at or above a parent that the
// group is printed under.
pub proof fn keeps_placement(hierarchy: Hierarchy, row: Row, broad: TermId) {
  spec stated = hierarchy.stated

  require hierarchy.rows.has(row), is_ancestor(stated, row.leader, broad)
  require not hierarchy.hidden.has(broad)

  claim any parent: TermId {
    has_row(hierarchy.rows, row.leader, parent) and is_under(stated, parent, broad)
  }

  prove every parent in hierarchy.groups[row.leader].parents {
    has_row(hierarchy.rows, row.leader, parent)
  }
}

pub spec fn names(hierarchy: Hierarchy, row: Row, category: TermId) -> Bool {
  hierarchy.groups.get(row.leader) is some(group) and group.members.has(category)
}

proof fn share_a_group(
  stated: Definitions,
  groups: Map<TermId, Group>,
  category: TermId,
  other: TermId,
) {
  require are_groups(stated, none_hidden, groups)

  claim (any _, group in groups { group.members.has(category) and group.members.has(other) })
    == (is_possible(stated, category) and is_equivalent(stated, category, other))

  if is_possible(stated, category) { tree.has_a_leader(stated, none_hidden, category) }
  prove every leader, group in groups {
    if group.members.has(category) { is_possible(stated, category) }
  } by {
    tree.broader_is_possible(stated, leader, category)
  }
}

proof fn rows_are_exact(
  stated: Definitions,
  hidden: Set<TermId>,
  groups: Map<TermId, Group>,
  rows: [Row],
) {
  require are_groups(stated, hidden, groups), has_all_children(groups, rows)
  require every row in rows { is_child(groups, row.leader, row.parent) }

  claim every leader: TermId {
    every parent: TermId? {
      has_row(rows, leader, parent) == belongs(stated, hidden, leader, parent)
    }
  } by {
    child_belongs(stated, hidden, groups, leader, parent)
    if parent is some(broad) and is_leader(stated, hidden, broad) {
      is_reached(stated, hidden, groups, rows, broad)
    }
  }
}

proof fn child_belongs(
  stated: Definitions,
  hidden: Set<TermId>,
  groups: Map<TermId, Group>,
  leader: TermId,
  parent: TermId?,
) {
  require are_groups(stated, hidden, groups)

  claim is_child(groups, leader, parent) == belongs(stated, hidden, leader, parent)

  if groups.get(leader) is some(group) {
    prove if not group.parents.is_empty() { is_ancestor(stated, leader, group.parents[0]) }
  }
}

// The walk starts at the top, so it would miss a group on a cycle of parents. But each parent has
// fewer groups above it than its child has.
proof fn is_reached(
  stated: Definitions,
  hidden: Set<TermId>,
  groups: Map<TermId, Group>,
  rows: [Row],
  leader: TermId,
) {
  require are_groups(stated, hidden, groups), has_all_children(groups, rows), groups.has(leader)
  decreases tree.count_above(stated, groups.keys(), leader)

  claim has_any_row(rows, leader)

  parents = groups[leader].parents
  if parents.is_empty() {
    prove is_child(groups, leader, none)
  } else {
    prove is_child(groups, leader, parents[0])
    is_reached(stated, hidden, groups, rows, parents[0])
  }
}
