// Lays out the groups as the rows of an indented tree.
import ./multimap { Multimap }
import ./terms { TermId }
import ./tree { Group }

// A group appears under each of its parents, but what's below it is listed only the first time.
// Otherwise the tree could double in length at every level.
pub data Row { leader: TermId, parent: TermId?, depth: Size, is_repeat: Bool }

// Whether a row that came next, at this depth, would be read as a child of `parent`. A reader looks
// up for the nearest row that's indented less.
pub spec fn hangs_from(rows: [Row], depth: Int, parent: TermId?) -> Bool {
  if depth == 0 { return parent is none }
  last = rows.last() else return false
  if last.depth >= depth { return hangs_from(rows[..rows.size - 1], depth, parent) }
  last.depth + 1 == depth and last.leader == parent and not last.is_repeat
}

pub spec fn is_indented(rows: [Row]) -> Bool {
  every at, row in rows { hangs_from(rows[..at], row.depth, row.parent) }
}

// Whether "see above" is on every row of a group but its first.
pub spec fn marks_repeats(rows: [Row]) -> Bool {
  every at, row in rows {
    if row.is_repeat {
      any earlier in 0..at {
        rows[earlier].leader == row.leader and not rows[earlier].is_repeat
      }
    } else {
      every earlier in 0..at { rows[earlier].leader != row.leader }
    }
  }
}

pub spec fn has_row(rows: [Row], leader: TermId, parent: TermId?) -> Bool {
  any row in rows { row.leader == leader and row.parent == parent }
}

pub spec fn has_any_row(rows: [Row], leader: TermId) -> Bool {
  any row in rows { row.leader == leader }
}

// Whether the group belongs just below `parent`, or at the top if that's none.
pub spec fn is_child(groups: Map<TermId, Group>, leader: TermId, parent: TermId?) -> Bool {
  groups.get(leader) is some(group) and is_among(parent, group.parents)
}

spec fn is_among(parent: TermId?, parents: [TermId]) -> Bool {
  if parent is some(leader) { parents.has(leader) } else { parents.is_empty() }
}

// Whether the rows have each group that belongs at the top, and each child of one that they have.
pub spec fn has_all_children(groups: Map<TermId, Group>, rows: [Row]) -> Bool {
  every leader: TermId {
    every parent: TermId? {
      if is_child(groups, leader, parent) and is_open(rows, parent) {
        has_row(rows, leader, parent)
      }
    }
  }
}

pub spec fn is_open(rows: [Row], parent: TermId?) -> Bool {
  if parent is some(leader) { has_any_row(rows, leader) } else { true }
}

pub fn rows(groups: Map<TermId, Group>) -> List<Row> {
  claim is_indented(result) and marks_repeats(result) and has_all_children(groups, result)
  claim every row in result { is_child(groups, row.leader, row.parent) }

  children = children_by_parent(groups)
  var done = List<Row>(), visited = Set<TermId>(), waiting = List<Branch>()
  add_branches(edit waiting, children.get(none), none, 0)
  while waiting.last() is some(branch) {
    // The rows so far are right, and each child of one is either done or waiting.
    invariant is_indented(done) and marks_repeats(done) and can_follow(done, waiting)

    // Each row is under one of its own parents.
    invariant every row in done { is_child(groups, row.leader, row.parent) }
    invariant every each in waiting { is_child(groups, each.leader, each.parent) }
    invariant every leader: TermId { visited.has(leader) == has_any_row(done, leader) }
    invariant every leader: TermId {
      every parent: TermId? {
        if is_child(groups, leader, parent) and is_open(done, parent) {
          has_row(done, leader, parent) or is_waiting(waiting, leader, parent)
        }
      }
    }

    decreases (tree.count_unvisited(groups.keys(), visited), waiting.size)

    Branch { leader, parent, depth } = branch
    spec visited_before = visited
    row = Row { leader, parent, depth, is_repeat: not visited.add(leader) }
    proof tree.fewer_are_unvisited(groups.keys(), visited_before, visited, leader)

    // The new row is indented and marked rightly, and the waiting ones can still follow it.
    proof row_keeps_indentation(done, waiting, row)
    proof row_marks_repeat(done, row)
    _ = waiting.pop()
    done.push(row)
    if not row.is_repeat {
      add_branches(edit waiting, children.get(leader), leader, depth + 1)
    }
  }

  done
}

fn children_by_parent(groups: Map<TermId, Group>) -> Multimap<TermId?, TermId> {
  claim every parent: TermId? {
    every leader: TermId {
      result.get(parent).has(leader) == is_child(groups, leader, parent)
    }
  }

  var children = Multimap<TermId?, TermId>()
  for leader, group in groups {
    invariant every parent: TermId? {
      every child: TermId {
        children.get(parent).has(child)
          == (is_child(groups, child, parent) and not _rest.has(child))
      }
    }

    add_child(edit children, leader, group.parents)
  }

  children
}

fn add_child(edit children: Multimap<TermId?, TermId>, leader: TermId, parents: [TermId]) {
  claim every parent: TermId? {
    every child: TermId {
      children.get(parent).has(child)
        == ((old children).get(parent).has(child)
          or (child == leader and is_among(parent, parents)))
    }
  }

  if parents.is_empty() { children.add(none, leader) }
  spec before = children
  for at, each in parents {
    invariant every parent: TermId? {
      every child: TermId {
        children.get(parent).has(child)
          == (before.get(parent).has(child)
            or (child == leader and parent is some(id) and parents[..at].has(id)))
      }
    }

    children.add(each, leader)
  }
}

// A row that's still to come. The last one comes first.
type Branch { leader: TermId, parent: TermId?, depth: Size }

fn add_branches(edit waiting: List<Branch>, leaders: [TermId], parent: TermId?, depth: Size) {
  claim (old waiting).is_prefix_of(waiting)
  claim every at in (old waiting).size..waiting.size {
    leaders.has(waiting[at].leader) and waiting[at].parent == parent and waiting[at].depth == depth
  }

  claim every leader in leaders { is_waiting(waiting, leader, parent) }

  for leader in reverse leaders { waiting.push(Branch { leader, parent, depth }) }
}

spec fn is_waiting(waiting: [Branch], leader: TermId, parent: TermId?) -> Bool {
  any branch in waiting { branch.leader == leader and branch.parent == parent }
}

// Whether each branch would hang from its parent, and the deepest ones come first.
spec fn can_follow(done: [Row], waiting: [Branch]) -> Bool {
  every at, branch in waiting {
    hangs_from(done, branch.depth, branch.parent)
      and every below in 0..at { waiting[below].depth <= branch.depth }
  }
}

proof fn row_keeps_indentation(done: [Row], waiting: [Branch], row: Row) {
  require is_indented(done), can_follow(done, waiting)
  require waiting.last() is some(branch)
    and branch.depth == row.depth
    and branch.parent == row.parent

  claim is_indented(done + [row]) and can_follow(done + [row], waiting[..waiting.size - 1])
  claim row.is_repeat or hangs_from(done + [row], row.depth + 1, row.leader)
}

proof fn row_marks_repeat(done: [Row], row: Row) {
  require marks_repeats(done), row.is_repeat == has_any_row(done, row.leader)

  claim marks_repeats(done + [row])
}
