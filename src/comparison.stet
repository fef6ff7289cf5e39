// All that `compare` says, before it's worded.
import ./name_ids { NameId, Names, are_matched }
import ./reasoner { Deductions }
import ./version {
  Version, is_declared, is_equivalent, is_group, is_impossible, is_parent, is_possible, is_under,
}

pub type Comparison {
  pub readonly names: Names,
  pub readonly older: Version,
  pub readonly newer: Version,
  pub readonly changes: Changes,
}
  claim are_changes(@older, @newer, @changes)

// Each list is in the order that it's printed in.
pub data Changes {
  added: List<NameId>,
  removed: List<NameId>,
  now_impossible: List<NameId>,
  no_longer_impossible: List<NameId>,
  old_groups: List<List<NameId>>,
  new_groups: List<List<NameId>>,
  moves: List<Move>,
}

// `broad` is a direct parent of `narrow` in just one version.
pub data Move { narrow: NameId, broad: NameId, shift: Shift }

// It's "directly" if `narrow` falls under `broad` in the other version too.
pub type Shift = now_under | now_directly_under | no_longer_under | no_longer_directly_under

// Whether these are just the changes that are to be listed.
pub spec fn are_changes(older: Version, newer: Version, changes: Changes) -> Bool {
  (every name: NameId {
    changes.added.has(name) == (is_declared(newer, name) and not is_declared(older, name))
      and changes.removed.has(name) == (is_declared(older, name) and not is_declared(newer, name))
      and changes.now_impossible.has(name)
        == (is_impossible(newer, name) and not is_impossible(older, name))
      and changes.no_longer_impossible.has(name)
        == (is_impossible(older, name) and is_possible(newer, name))
  })
    and are_only_in(older, newer, changes.old_groups)
    and are_only_in(newer, older, changes.new_groups)
    and every move: Move { changes.moves.has(move) == is_move(older, newer, move) }
}

// Whether these are just the groups of several equivalents that `own` has and `other` doesn't.
pub spec fn are_only_in(own: Version, other: Version, groups: [List<NameId>]) -> Bool {
  opaque
  (every members in groups {
    members.size > 1 and is_group(own, members) and not is_group(other, members)
  })
    and every name: NameId {
      every twin: NameId {
        if name != twin and is_equivalent(own, name, twin) {
          has_same_group(own, other, name) or any members in groups { members.has(name) }
        }
      }
    }
}

pub spec fn has_same_group(own: Version, other: Version, name: NameId) -> Bool {
  every twin: NameId {
    is_equivalent(own, name, twin) == is_equivalent(other, name, twin)
  }
}

pub spec fn is_move(older: Version, newer: Version, move: Move) -> Bool {
  opaque
  Move { narrow, broad, shift } = move
  is_possible(newer, narrow) and match shift {
    :now_under => is_gained(older, newer, narrow, broad) and not is_under(older, narrow, broad)
    :now_directly_under => is_gained(older, newer, narrow, broad) and is_under(older, narrow, broad)
    :no_longer_under => is_lost(older, newer, narrow, broad) and not is_under(newer, narrow, broad)
    :no_longer_directly_under =>
      is_lost(older, newer, narrow, broad) and is_under(newer, narrow, broad)
  }
}

pub spec fn is_gained(older: Version, newer: Version, narrow: NameId, broad: NameId) -> Bool {
  is_parent(newer, narrow, broad)
    and not is_parent(older, narrow, broad)
    and not duplicates_kept_parent(newer, older, narrow, broad)
}

pub spec fn is_lost(older: Version, newer: Version, narrow: NameId, broad: NameId) -> Bool {
  is_parent(older, narrow, broad)
    and not is_parent(newer, narrow, broad)
    and (is_declared(newer, broad) or not duplicates_kept_parent(older, newer, narrow, broad))
}

// Whether `broad` is equivalent in `own` to a direct parent that `narrow` has in both versions.
pub spec fn duplicates_kept_parent(
  own: Version,
  other: Version,
  narrow: NameId,
  broad: NameId,
) -> Bool {
  opaque
  any kept: NameId {
    is_parent(own, narrow, kept)
      and is_parent(other, narrow, kept)
      and is_equivalent(own, kept, broad)
  }
}

pub fn Comparison.new(before: Deductions, after: Deductions) -> Comparison {
  claim identical(result.older.deduced, before) and identical(result.newer.deduced, after)
  claim are_matched(before.stated, result.older.roster, after.stated, result.newer.roster)
  claim terminates

  matching = name_ids.match_up(before.stated, after.stated)
  older = Version.new(before, matching.older)
  newer = Version.new(after, matching.newer)
  changes = changes_between(older, newer)
  Comparison { names: matching.names, older, newer, changes }
}

pub fn Changes.is_empty(self) -> Bool {
  @added.is_empty()
    and @removed.is_empty()
    and @now_impossible.is_empty()
    and @no_longer_impossible.is_empty()
    and @old_groups.is_empty()
    and @new_groups.is_empty()
    and @moves.is_empty()
}

fn changes_between(older: Version, newer: Version) -> Changes {
  claim are_changes(older, newer, result)

  declared = newer.names()
  Changes {
    added: declared.filter(name => not older.declares(name)),
    removed: older.names().filter(name => not newer.declares(name)),
    now_impossible: declared.filter(name => {
      newer.is_impossible(name) and not older.is_impossible(name)
    }),
    no_longer_impossible: declared.filter(name => {
      older.is_impossible(name) and newer.is_possible(name)
    }),
    old_groups: groups_only_in(older, newer),
    new_groups: groups_only_in(newer, older),
    moves: moves_between(older, newer),
  }
}

fn groups_only_in(own: Version, other: Version) -> List<List<NameId>> {
  claim are_only_in(own, other, result)

  all = own.duplicates()
  prove every members in all {
    every name in members {
      if is_group(other, members) { has_same_group(own, other, name) }
    }
  } by {
    version.is_group_of(own, members, name)
    version.is_group_of(other, members, name)
  }

  only = all.filter(members => not other.has_group(members))
  prove are_only_in(own, other, only)
  only.sorted()
}

fn moves_between(older: Version, newer: Version) -> List<Move> {
  claim every move: Move { result.has(move) == is_move(older, newer, move) }

  declared = newer.names()
  var moves = List<Move>()
  for at, narrow in declared {
    invariant every move: Move {
      moves.has(move) == (declared[..at].has(move.narrow) and is_move(older, newer, move))
    }

    moves.append(moves_of(older, newer, narrow))
  }

  moves
}

fn moves_of(older: Version, newer: Version, narrow: NameId) -> List<Move> {
  claim every move: Move {
    result.has(move) == (move.narrow == narrow and is_move(older, newer, move))
  }

  if not newer.is_possible(narrow) or older.parents(narrow) == newer.parents(narrow) { return [] }

  gains = unmatched_parents(newer, older, narrow).map(broad => {
    shift: Shift = if older.falls_under(narrow, broad) { :now_directly_under } else { :now_under }
    Move { narrow, broad, shift }
  })

  losses = lost_parents(older, newer, narrow).map(broad => {
    is_still_under = newer.falls_under(narrow, broad)
    shift: Shift = if is_still_under { :no_longer_directly_under } else { :no_longer_under }
    Move { narrow, broad, shift }
  })

  prove every move in gains { move.narrow == narrow and is_move(older, newer, move) }
  prove every move in losses { move.narrow == narrow and is_move(older, newer, move) }
  (gains + losses).sorted_by(move => move.broad)
}

fn lost_parents(older: Version, newer: Version, narrow: NameId) -> List<NameId> {
  claim every broad: NameId { result.has(broad) == is_lost(older, newer, narrow, broad) }

  missing = older.parents(narrow).difference(newer.parents(narrow)).keys()
  prove every broad: NameId {
    missing.has(broad) == (is_parent(older, narrow, broad) and not is_parent(newer, narrow, broad))
  }

  remaining = missing.filter(broad => newer.declares(broad))
  removed = unmatched_parents(older, newer, narrow).filter(broad => not newer.declares(broad))
  prove every broad: NameId {
    remaining.has(broad) == (is_lost(older, newer, narrow, broad) and is_declared(newer, broad))
  }

  prove every broad: NameId {
    removed.has(broad) == (is_lost(older, newer, narrow, broad) and not is_declared(newer, broad))
  }

  remaining + removed
}

// Returns the direct parents in `own` that the other version lacks by all of their names. Adding or
// removing another name for a parent would otherwise give each of its children a line.
fn unmatched_parents(own: Version, other: Version, narrow: NameId) -> List<NameId> {
  claim every broad: NameId {
    result.has(broad)
      == (is_parent(own, narrow, broad)
        and not is_parent(other, narrow, broad)
        and not duplicates_kept_parent(own, other, narrow, broad))
  }

  parents = own.parents(narrow)
  kept = parents.intersection(other.parents(narrow)).keys()
  prove every broad: NameId {
    kept.has(broad) == (is_parent(own, narrow, broad) and is_parent(other, narrow, broad))
  }

  prove every broad in parents { is_equivalent(own, broad, broad) }
  prove every broad: NameId {
    duplicates_kept_parent(own, other, narrow, broad)
      == any twin in kept { is_equivalent(own, twin, broad) }
  }

  own.unlike(parents.keys(), kept)
}
