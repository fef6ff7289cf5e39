// Works out the places of the tree when some categories are hidden from it.
import ./grouping { Group }
import ./terms { TermId }

// Returns the groups without their hidden members, each led by the first member that remains, and
// in that order. A group that has none left is dropped, and its children move up.
pub fn hide(groups: Map<TermId, Group>, hidden: Set<TermId>) -> Map<TermId, Group> {
  heads = heads_of(groups, hidden)
  var places = Map<TermId, Group>()

  // Groups that had the same parents get the same new ones, so siblings share one search.
  var moved = Map<List<TermId>, List<TermId>>()
  for leader in heads.keys().sorted_by(each => heads[each]) {
    Group { members, parents } = groups[leader]
    if not moved.has(parents) {
      moved[parents] = nearest_remaining(groups, heads, leader).map(each => heads[each]).sorted()
    }

    places[heads[leader]] = Group {
      members: members.filter(member => not hidden.has(member)),
      parents: moved[parents],
    }
  }

  places
}

// Returns the first member that isn't hidden, by its group's leader, for each group that has one.
fn heads_of(groups: Map<TermId, Group>, hidden: Set<TermId>) -> Map<TermId, TermId> {
  var heads = Map<TermId, TermId>()
  for leader, group in groups {
    if group.members.first_where(member => not hidden.has(member)) is some(head) {
      heads[leader] = head
    }
  }

  heads
}

// A dropped parent's own parent isn't a direct one if another that remains comes between. Comparing
// each pair would be slow below a helper that has many parents, so this walks up a second time.
fn nearest_remaining(
  groups: Map<TermId, Group>,
  heads: Map<TermId, TermId>,
  leader: TermId,
) -> List<TermId> {
  parents = groups[leader].parents
  if parents.all(parent => heads.has(parent)) { return parents }

  remaining = above(groups, [leader]).keys().filter(other => heads.has(other))
  indirect = above(groups, remaining)
  remaining.filter(other => not indirect.has(other))
}

// Returns the leaders of the groups that are above any of these.
fn above(groups: Map<TermId, Group>, leaders: [TermId]) -> Set<TermId> {
  var found = Set<TermId>(), waiting = copy leaders
  while waiting.pop() is some(leader) {
    for parent in groups[leader].parents {
      if found.add(parent) { waiting.push(parent) }
    }
  }

  found
}
