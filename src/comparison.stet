// All that `compare` says, before it's worded.
import ./names { NameId, Names }
import ./reasoner { Deductions }
import ./version { Version }

pub type Comparison {
  pub readonly names: Names,
  pub readonly older: Version,
  pub readonly newer: Version,
  pub readonly changes: Changes,
}

// Each list is in the order that it's printed in.
pub data Changes {
  added: List<NameId>,
  removed: List<NameId>,
  now_impossible: List<NameId>,
  no_longer_impossible: List<NameId>,
  old_groups: List<List<NameId>>,
  new_groups: List<List<NameId>>,
}

pub fn Comparison.new(before: Deductions, after: Deductions) -> Comparison {
  matching = names.match_up(before.stated, after.stated)
  older = Version.new(before, matching.older)
  newer = Version.new(after, matching.newer)
  changes = changes_between(older, newer)
  Comparison { names: matching.names, older, newer, changes }
}

pub fn Changes.is_empty(self) -> Bool {
  @added.is_empty()
    and @removed.is_empty()
    and @now_impossible.is_empty()
    and @no_longer_impossible.is_empty()
    and @old_groups.is_empty()
    and @new_groups.is_empty()
}

fn changes_between(older: Version, newer: Version) -> Changes {
  declared = newer.names()
  Changes {
    added: declared.filter(name => not older.declares(name)),
    removed: older.names().filter(name => not newer.declares(name)),
    now_impossible: declared.filter(name => {
      newer.is_impossible(name) and not older.is_impossible(name)
    }),
    no_longer_impossible: declared.filter(name => {
      older.is_impossible(name) and newer.is_possible(name)
    }),
    old_groups: groups_only_in(older, newer),
    new_groups: groups_only_in(newer, older),
  }
}

fn groups_only_in(own: Version, other: Version) -> List<List<NameId>> {
  own.duplicates().filter(members => not other.has_group(members)).sorted()
}
