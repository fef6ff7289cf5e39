// All that the report says, before it's worded.
import ./definitions { Definitions }
import ./grouping { Grouping, are_impossible }
import ./helpers { is_helper }
import ./hiding { are_places, are_shown_members, is_head, is_nearest }
import ./outline { Row, has_all_children, has_row, is_child, is_indented, is_shown, marks_repeats }
import ./reasoner { Deductions }
import ./terms { TermId }
import ./tree { Group, are_groups, is_ancestor, is_equivalent, is_possible, is_under }

pub type Hierarchy {
  pub readonly stated: read Definitions,
  pub readonly hidden: Set<TermId>,  // These categories are left out of the tree.
  places: Map<TermId, Group>,
  pub readonly rows: List<Row>,
  pub readonly duplicates: List<List<TermId>>,
  pub readonly impossible: List<TermId>,
}
  claim are_places(@stated, @hidden, @places) and are_impossible(@stated, @impossible)
  claim if @hidden.is_empty() { are_groups(@stated, @places) }
  claim are_duplicates(@stated, @duplicates)
  claim is_indented(@rows) and marks_repeats(@rows)
  // A place is printed under each of its direct parents, and nowhere else.
  claim every leader: TermId {
    every parent: TermId? {
      has_row(@rows, leader, parent) == belongs(@stated, @hidden, leader, parent)
    }
  }

// Whether the category leads a place that belongs just below `parent`, or at the top if that's
// none.
pub spec fn belongs(
  stated: Definitions,
  hidden: Set<TermId>,
  leader: TermId,
  parent: TermId?,
) -> Bool {
  is_head(stated, hidden, leader) and match parent {
    some(broad) => is_head(stated, hidden, broad) and is_nearest(stated, hidden, leader, broad)
    none => every broad: TermId { hidden.has(broad) or not is_ancestor(stated, leader, broad) }
  }
}

// Whether two categories are on one line exactly when each falls under the other, and they're
// possible.
pub spec fn are_duplicates(stated: Definitions, lines: [List<TermId>]) -> Bool {
  (every members in lines { members.size > 1 }) and every category: TermId {
    every other: TermId {
      if category != other {
        (any members in lines { members.has(category) and members.has(other) })
          == (is_possible(stated, category) and is_equivalent(stated, category, other))
      }
    }
  }
}

pub fn Hierarchy.new(deduced: Deductions, no_helpers: Bool) -> Hierarchy {
  spec stated = deduced.stated
  claim identical(result.stated, stated)
  claim every id: TermId {
    result.hidden.has(id) == (no_helpers and is_helper(stated, id))
  }

  Grouping { groups, impossible, .. } = grouping.group(deduced)
  duplicates = duplicates_in(deduced.stated, groups)
  hidden = if no_helpers { helpers.find(deduced.stated) } else { Set<TermId>() }
  prove if hidden.is_empty() { are_places(stated, hidden, groups) } by {
    hiding.nothing_hidden(stated, hidden, groups)
  }

  places = if hidden.is_empty() { groups } else { hiding.hide(deduced.stated, groups, hidden) }
  rows = outline.rows(places)
  proof rows_are_exact(stated, hidden, places, rows)
  Hierarchy { stated: deduced.stated, hidden, places, rows, duplicates, impossible }
}

// Returns the names that share the row's place.
pub fn Hierarchy.members(self, row: Row) -> [TermId] {
  claim if @rows.has(row) { are_shown_members(@stated, @hidden, row.leader, result) }

  @places[row.leader].members
}

// Returns the direct parents besides the one that this row is under.
pub fn Hierarchy.other_parents(self, row: Row) -> List<TermId> {
  claim every other: TermId {
    if @rows.has(row) {
      result.has(other) == (other != row.parent and belongs(@stated, @hidden, row.leader, other))
    }
  }

  prove if @rows.has(row) { has_row(@rows, row.leader, row.parent) }
  @places[row.leader].parents.filter(other => other != row.parent)
}

// Returns the members of each group that has more than one.
fn duplicates_in(stated: Definitions, groups: Map<TermId, Group>) -> List<List<TermId>> {
  proved require are_groups(stated, groups)

  claim are_duplicates(stated, result)

  lines: List<List<TermId>> = groups.filter_map((_, group) => {
    if group.members.size > 1 { group.members } else { none }
  })

  prove every category: TermId {
    every other: TermId {
      if category != other {
        (any members in lines { members.has(category) and members.has(other) })
          == (is_possible(stated, category) and is_equivalent(stated, category, other))
      }
    }
  } by {
    share_a_group(stated, groups, category, other)
  }

  lines
}

// Every category that isn't hidden is either listed as impossible or named in full on one row of
// the tree, never both.
pub proof fn is_listed_once(hierarchy: Hierarchy, category: TermId) {
  require hierarchy.stated.is_category(category), not hierarchy.hidden.has(category)

  spec rows = hierarchy.rows
  claim hierarchy.impossible.has(category) != any row in rows { names(hierarchy, row, category) }
  claim hierarchy.impossible.has(category)
    or any row in rows { names(hierarchy, row, category) and not row.is_repeat }
  claim every i, first in rows {
    every j, second in rows {
      if names(hierarchy, first, category) and names(hierarchy, second, category) {
        i == j or first.is_repeat or second.is_repeat
      }
    }
  }

  stated = hierarchy.stated
  hidden = hierarchy.hidden
  prove every row in rows {
    names(hierarchy, row, category) == is_equivalent(stated, row.leader, category)
  }

  if is_possible(stated, category) {
    hiding.has_a_head(stated, hidden, category)
    prove every leader: TermId {
      if is_head(stated, hidden, leader) { is_shown(rows, leader) }
    } by {
      parents = hierarchy.places[leader].parents
      if parents.is_empty() {
        child_belongs(stated, hidden, hierarchy.places, leader, none)
      } else {
        prove has_row(rows, leader, parents[0])
      }
    }
  }
}

// No row names a hidden category, whether in full, before "see above" or after "also under".
pub proof fn is_never_named(hierarchy: Hierarchy, row: Row, category: TermId) {
  require hierarchy.rows.has(row), hierarchy.hidden.has(category)

  claim row.leader != category and not hierarchy.members(row).has(category)
  claim not hierarchy.other_parents(row).has(category)
}

// No placement is lost: each broader category that isn't hidden is at or above a parent that the
// place is printed under.
pub proof fn keeps_placement(hierarchy: Hierarchy, row: Row, broad: TermId) {
  spec stated = hierarchy.stated

  require hierarchy.rows.has(row), is_ancestor(stated, row.leader, broad)
  require not hierarchy.hidden.has(broad)

  claim any parent: TermId {
    has_row(hierarchy.rows, row.leader, parent) and is_under(stated, parent, broad)
  }

  hiding.is_above_a_parent(stated, hierarchy.hidden, hierarchy.places, row.leader, broad)
  prove every parent in hierarchy.places[row.leader].parents {
    has_row(hierarchy.rows, row.leader, parent)
  }
}

pub spec fn names(hierarchy: Hierarchy, row: Row, category: TermId) -> Bool {
  hierarchy.places.get(row.leader) is some(group) and group.members.has(category)
}

proof fn share_a_group(
  stated: Definitions,
  groups: Map<TermId, Group>,
  category: TermId,
  other: TermId,
) {
  require are_groups(stated, groups)

  claim (any _, group in groups { group.members.has(category) and group.members.has(other) })
    == (is_possible(stated, category) and is_equivalent(stated, category, other))

  if is_possible(stated, category) { tree.has_a_leader(stated, category) }
  prove every leader, group in groups {
    if group.members.has(category) { is_possible(stated, category) }
  } by {
    tree.broader_is_possible(stated, leader, category)
  }
}

proof fn rows_are_exact(
  stated: Definitions,
  hidden: Set<TermId>,
  places: Map<TermId, Group>,
  rows: [Row],
) {
  require are_places(stated, hidden, places), has_all_children(places, rows)
  require every row in rows { is_child(places, row.leader, row.parent) }

  claim every leader: TermId {
    every parent: TermId? {
      has_row(rows, leader, parent) == belongs(stated, hidden, leader, parent)
    }
  } by {
    child_belongs(stated, hidden, places, leader, parent)
    if parent is some(broad) and is_head(stated, hidden, broad) {
      is_reached(stated, hidden, places, rows, broad)
    }
  }
}

proof fn child_belongs(
  stated: Definitions,
  hidden: Set<TermId>,
  places: Map<TermId, Group>,
  leader: TermId,
  parent: TermId?,
) {
  require are_places(stated, hidden, places)

  claim is_child(places, leader, parent) == belongs(stated, hidden, leader, parent)

  if places.get(leader) is some(place) {
    prove if not place.parents.is_empty() { is_ancestor(stated, leader, place.parents[0]) }
    prove every broad: TermId {
      if is_ancestor(stated, leader, broad) and not hidden.has(broad) {
        not place.parents.is_empty()
      }
    } by {
      hiding.is_above_a_parent(stated, hidden, places, leader, broad)
    }
  }
}

// The walk starts at the top, so it would miss a place on a cycle of parents. But each parent has
// fewer places above it than its child has.
proof fn is_reached(
  stated: Definitions,
  hidden: Set<TermId>,
  places: Map<TermId, Group>,
  rows: [Row],
  leader: TermId,
) {
  require are_places(stated, hidden, places), has_all_children(places, rows), places.has(leader)
  decreases tree.count_above(stated, places.keys(), leader)

  claim is_shown(rows, leader)

  parents = places[leader].parents
  if parents.is_empty() {
    prove is_child(places, leader, none)
  } else {
    prove is_child(places, leader, parents[0])
    is_reached(stated, hidden, places, rows, parents[0])
  }
}
