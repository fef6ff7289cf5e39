// Proves that a comparison hides no change and makes none up, though it leaves out some parents.
// This is how a reader would use it, who has only the old version and the list of changes.
import ./comparison { Changes, Comparison, Move, are_only_in, has_same_group, is_gained, is_lost }
import ./name_ids { NameId }
import ./version {
  Version, is_ancestor, is_declared, is_equivalent, is_group, is_impossible, is_parent, is_possible,
  is_under,
}

pub spec fn ends_declared(older: Version, changes: Changes, name: NameId) -> Bool {
  changes.added.has(name) or (is_declared(older, name) and not changes.removed.has(name))
}

pub spec fn ends_impossible(older: Version, changes: Changes, name: NameId) -> Bool {
  changes.now_impossible.has(name)
    or (is_impossible(older, name)
      and not changes.removed.has(name)
      and not changes.no_longer_impossible.has(name))
}

pub spec fn ends_possible(older: Version, changes: Changes, name: NameId) -> Bool {
  ends_declared(older, changes, name) and not ends_impossible(older, changes, name)
}

// Whether two different names are on a "now" line, or were in a group that has no "was" line.
pub spec fn end_equivalent(older: Version, changes: Changes, name: NameId, twin: NameId) -> Bool {
  (any members in changes.new_groups { members.has(name) and members.has(twin) })
    or (is_equivalent(older, name, twin)
      and not any members in changes.old_groups { members.has(name) })
}

// Whether a line gives `narrow` this parent, or it had the parent and nothing takes that away.
pub spec fn ends_named_parent(
  older: Version,
  changes: Changes,
  narrow: NameId,
  broad: NameId,
) -> Bool {
  changes.moves.has(Move { narrow, broad, shift: :now_under })
    or changes.moves.has(Move { narrow, broad, shift: :now_directly_under })
    or (is_parent(older, narrow, broad)
      and not changes.removed.has(broad)
      and not changes.moves.has(Move { narrow, broad, shift: :no_longer_under })
      and not changes.moves.has(Move { narrow, broad, shift: :no_longer_directly_under }))
}

// A parent brings its equivalents with it.
pub spec fn ends_parent(older: Version, changes: Changes, narrow: NameId, broad: NameId) -> Bool {
  ends_possible(older, changes, narrow) and any named: NameId {
    ends_named_parent(older, changes, narrow, named)
      and (named == broad or end_equivalent(older, changes, named, broad))
  }
}

// The old hierarchy with the changes applied is the new one.
pub proof fn changes_give_newer(compared: Comparison, name: NameId, other: NameId) {
  spec older = compared.older
  spec newer = compared.newer
  spec changes = compared.changes
  claim ends_declared(older, changes, name) == is_declared(newer, name)
  claim ends_impossible(older, changes, name) == is_impossible(newer, name)
  claim name == other
    or end_equivalent(older, changes, name, other) == is_equivalent(newer, name, other)
  claim ends_parent(older, changes, name, other) == is_parent(newer, name, other)

  groups_give_newer(compared, name, other)
  if is_possible(newer, name) { moves_give_newer(compared, name, other) }
}

// Whether both have the same categories, impossible ones and placements, direct or not.
pub spec fn are_alike(older: Version, newer: Version) -> Bool {
  every name: NameId {
    is_declared(older, name) == is_declared(newer, name)
      and is_impossible(older, name) == is_impossible(newer, name)
      and every other: NameId { is_under(older, name, other) == is_under(newer, name, other) }
  }
}

// There are no changes exactly when the versions are alike.
pub proof fn is_empty_if_alike(compared: Comparison) {
  claim compared.changes.is_empty() == are_alike(compared.older, compared.newer)

  if compared.changes.is_empty() { empty_is_alike(compared) }
  if are_alike(compared.older, compared.newer) { alike_is_empty(compared) }
}

proof fn alike_is_empty(compared: Comparison) {
  require are_alike(compared.older, compared.newer)

  claim compared.changes.is_empty()

  Comparison { older, newer, changes, .. } = compared
  prove changes.added.first() is none and changes.removed.first() is none
  prove changes.now_impossible.first() is none and changes.no_longer_impossible.first() is none
  prove changes.old_groups.first() is none and changes.new_groups.first() is none
  if changes.moves.first() is some(move) { prove comparison.is_move(older, newer, move) }
}

proof fn empty_is_alike(compared: Comparison) {
  require compared.changes.is_empty()

  claim are_alike(compared.older, compared.newer)

  Comparison { older, newer, .. } = compared
  prove every name: NameId {
    is_declared(older, name) == is_declared(newer, name)
      and is_impossible(older, name) == is_impossible(newer, name)
  }

  prove every name: NameId {
    every other: NameId { are_linked_alike(older, newer, name, other) }
  } by {
    groups_give_newer(compared, name, other)
    if is_possible(newer, name) { named_parent_is_gained_or_kept(compared, name, other) }
    changes_give_newer(compared, name, other)
  }

  prove every name: NameId {
    every other: NameId { is_under(older, name, other) == is_under(newer, name, other) }
  } by {
    links_give_placement(older, newer, name, other)
    links_give_placement(newer, older, name, other)
  }
}

spec fn are_linked_alike(own: Version, other: Version, narrow: NameId, broad: NameId) -> Bool {
  is_parent(own, narrow, broad) == is_parent(other, narrow, broad)
    and is_equivalent(own, narrow, broad) == is_equivalent(other, narrow, broad)
}

// Any other placement is two shorter ones, which have fewer categories between their ends.
proof fn links_give_placement(own: Version, other: Version, narrow: NameId, broad: NameId) {
  require every a: NameId {
    every b: NameId { are_linked_alike(own, other, a, b) }
  }

  decreases count_between(own, own.roster.categories.keys(), narrow, broad)

  claim if is_under(own, narrow, broad) { is_under(other, narrow, broad) }

  prove are_linked_alike(own, other, narrow, broad)
  prove every between: NameId {
    if is_ancestor(own, narrow, between) and is_ancestor(own, between, broad) {
      is_under(other, narrow, broad)
    }
  } by {
    prove own.roster.categories.keys().has(between)
    links_give_placement(own, other, narrow, between)
    links_give_placement(own, other, between, broad)
  }
}

spec fn count_between(version: Version, all: [NameId], narrow: NameId, broad: NameId) -> Int {
  all.count(name => is_ancestor(version, narrow, name) and is_ancestor(version, name, broad))
}

proof fn groups_give_newer(compared: Comparison, name: NameId, twin: NameId) {
  spec older = compared.older
  spec newer = compared.newer
  spec changes = compared.changes
  claim name == twin
    or end_equivalent(older, changes, name, twin) == is_equivalent(newer, name, twin)

  listed_group_differs(older, newer, changes.old_groups, name, twin)
  listed_group_differs(newer, older, changes.new_groups, name, twin)
}

proof fn listed_group_differs(
  own: Version,
  other: Version,
  groups: [List<NameId>],
  name: NameId,
  twin: NameId,
) {
  require are_only_in(own, other, groups)

  claim every members in groups {
    if members.has(name) {
      members.has(twin) == is_equivalent(own, name, twin) and not has_same_group(own, other, name)
    }
  } by {
    version.is_group_of(own, members, name)
  }

  claim if name != twin and is_equivalent(own, name, twin) {
    has_same_group(own, other, name) or any members in groups { members.has(name) }
  }
}

proof fn moves_give_newer(compared: Comparison, narrow: NameId, broad: NameId) {
  require is_possible(compared.newer, narrow)

  spec older = compared.older
  spec newer = compared.newer
  spec changes = compared.changes
  claim ends_parent(older, changes, narrow, broad) == is_parent(newer, narrow, broad)

  prove every named: NameId {
    ends_named_parent(older, changes, narrow, named)
      == (is_gained(older, newer, narrow, named)
        or (is_parent(older, narrow, named) and is_parent(newer, narrow, named)))
  } by {
    named_parent_is_gained_or_kept(compared, narrow, named)
  }

  prove every named: NameId {
    named == broad
      or end_equivalent(older, changes, named, broad) == is_equivalent(newer, named, broad)
  } by {
    groups_give_newer(compared, named, broad)
  }

  prove every named: NameId {
    if is_parent(newer, narrow, named) and is_equivalent(newer, named, broad) {
      is_parent(newer, narrow, broad)
    }
  } by {
    version.equivalent_is_parent(newer, narrow, named, broad)
  }
}

proof fn named_parent_is_gained_or_kept(compared: Comparison, narrow: NameId, broad: NameId) {
  require is_possible(compared.newer, narrow)

  spec older = compared.older
  spec newer = compared.newer
  claim ends_named_parent(older, compared.changes, narrow, broad)
    == (is_gained(older, newer, narrow, broad)
      or (is_parent(older, narrow, broad) and is_parent(newer, narrow, broad)))
}
