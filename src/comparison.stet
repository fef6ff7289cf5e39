// All that `compare` says, before it's worded.
import ./names { NameId, Names }
import ./reasoner { Deductions }
import ./version { Version }

pub type Comparison {
  pub readonly names: Names,
  pub readonly older: Version,
  pub readonly newer: Version,
  pub readonly changes: Changes,
}

// Each list is in the order that it's printed in.
pub data Changes {
  added: List<NameId>,
  removed: List<NameId>,
  now_impossible: List<NameId>,
  no_longer_impossible: List<NameId>,
  old_groups: List<List<NameId>>,
  new_groups: List<List<NameId>>,
  moves: List<Move>,
}

// `broad` is a direct parent of `narrow` in just one version.
pub data Move { narrow: NameId, broad: NameId, shift: Shift }

// It's "directly" if `narrow` falls under `broad` in the other version too.
pub type Shift = now_under | now_directly_under | no_longer_under | no_longer_directly_under

pub fn Comparison.new(before: Deductions, after: Deductions) -> Comparison {
  matching = names.match_up(before.stated, after.stated)
  older = Version.new(before, matching.older)
  newer = Version.new(after, matching.newer)
  changes = changes_between(older, newer)
  Comparison { names: matching.names, older, newer, changes }
}

pub fn Changes.is_empty(self) -> Bool {
  @added.is_empty()
    and @removed.is_empty()
    and @now_impossible.is_empty()
    and @no_longer_impossible.is_empty()
    and @old_groups.is_empty()
    and @new_groups.is_empty()
    and @moves.is_empty()
}

fn changes_between(older: Version, newer: Version) -> Changes {
  declared = newer.names()
  Changes {
    added: declared.filter(name => not older.declares(name)),
    removed: older.names().filter(name => not newer.declares(name)),
    now_impossible: declared.filter(name => {
      newer.is_impossible(name) and not older.is_impossible(name)
    }),
    no_longer_impossible: declared.filter(name => {
      older.is_impossible(name) and newer.is_possible(name)
    }),
    old_groups: groups_only_in(older, newer),
    new_groups: groups_only_in(newer, older),
    moves: declared.flat_map(name => moves_of(older, newer, name)),
  }
}

fn groups_only_in(own: Version, other: Version) -> List<List<NameId>> {
  own.duplicates().filter(members => not other.has_group(members)).sorted()
}

fn moves_of(older: Version, newer: Version, narrow: NameId) -> List<Move> {
  if not newer.is_possible(narrow) { return [] }

  before = older.parents(narrow)
  after = newer.parents(narrow)
  kept = before.intersection(after)

  // Adding or removing another name for a parent would otherwise give each child a line.
  kept_in_older = Set.of(kept.map(parent => older.leader(parent)))
  kept_in_newer = Set.of(kept.map(parent => newer.leader(parent)))
  gained = after.keys().filter(broad => not kept_in_newer.has(newer.leader(broad)))
  lost = before.keys().filter(broad => {
    if newer.declares(broad) {
      not kept.has(broad)
    } else {
      not kept_in_older.has(older.leader(broad))
    }
  })

  (gained + lost).sorted().map(broad => Move {
    narrow,
    broad,
    shift: shift(
      after.has(broad),
      older.falls_under(narrow, broad),
      newer.falls_under(narrow, broad),
    ),
  })
}

table shift(is_new_parent: Bool, was_under: Bool, is_under: Bool) -> Shift {
  true  | false | _     => :now_under
  true  | true  | _     => :now_directly_under
  false | _     | false => :no_longer_under
  false | _     | true  => :no_longer_directly_under
}
