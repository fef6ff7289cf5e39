// What's deduced in one version of a catalog, asked by the names that both versions share.
import ./grouping { Grouping, are_leaders }
import ./inference { Fact }
import ./meaning { follows }
import ./name_ids { NameId, Roster, is_roster }
import ./numbering { is_goal }
import ./reasoner { Deductions, known_is_exact }
import ./terms { TermId }
import ./tree { Group, are_groups, none_hidden }

pub type Version {
  pub readonly deduced: read Deductions,
  pub readonly roster: Roster,
  groups: Map<TermId, Group>,
  leaders: Map<TermId, TermId>,
}
  claim is_roster(@deduced.stated, @roster)
  claim are_groups(@deduced.stated, none_hidden, @groups) and are_leaders(@deduced.stated, @leaders)

pub spec fn is_declared(version: Version, name: NameId) -> Bool {
  version.roster.categories.has(name)
}

// An undeclared category is neither possible nor impossible.
pub spec fn is_impossible(version: Version, name: NameId) -> Bool {
  version.roster.categories.get(name) is some(category)
    and follows(version.deduced.stated, :impossible(category))
}

pub spec fn is_possible(version: Version, name: NameId) -> Bool {
  is_declared(version, name) and not is_impossible(version, name)
}

// Here an undeclared or impossible category falls under no other.
pub spec fn is_under(version: Version, narrow: NameId, broad: NameId) -> Bool {
  opaque
  is_possible(version, narrow)
    and version.roster.categories.get(narrow) is some(subject)
    and version.roster.categories.get(broad) is some(kind)
    and tree.is_under(version.deduced.stated, subject, kind)
}

pub spec fn is_equivalent(version: Version, name: NameId, other: NameId) -> Bool {
  is_under(version, name, other) and is_under(version, other, name)
}

pub spec fn is_ancestor(version: Version, narrow: NameId, broad: NameId) -> Bool {
  is_under(version, narrow, broad) and not is_under(version, broad, narrow)
}

pub spec fn is_parent(version: Version, narrow: NameId, broad: NameId) -> Bool {
  opaque
  is_ancestor(version, narrow, broad) and every between: NameId {
    not (is_ancestor(version, narrow, between) and is_ancestor(version, between, broad))
  }
}

// Whether these are all the members of one group of equivalents.
pub spec fn is_group(version: Version, members: [NameId]) -> Bool {
  members.first() is some(first)
    and every other: NameId { members.has(other) == is_equivalent(version, first, other) }
}

pub fn Version.new(deduced: Deductions, take roster: Roster) -> Version {
  proved require is_roster(deduced.stated, roster)

  claim identical(result.deduced, deduced) and identical(result.roster, old roster)

  Grouping { groups, leaders, .. } = grouping.group(deduced)
  Version { deduced, roster, groups, leaders }
}

// Returns the names that this version declares, in order.
pub fn Version.names(self) -> List<NameId> {
  claim every name: NameId { result.has(name) == is_declared(self, name) }

  @roster.categories.keys().sorted()
}

pub fn Version.declares(self, name: NameId) -> Bool { @roster.categories.has(name) }

pub fn Version.is_impossible(self, name: NameId) -> Bool {
  claim result == is_impossible(self, name)

  @roster.categories.get(name) is some(category) and @deduced.is_impossible(category)
}

pub fn Version.is_possible(self, name: NameId) -> Bool {
  claim result == is_possible(self, name)

  @declares(name) and not @is_impossible(name)
}

pub fn Version.falls_under(self, narrow: NameId, broad: NameId) -> Bool {
  claim result == is_under(self, narrow, broad)

  @is_possible(narrow)
    and @declares(broad)
    and @deduced.falls_under(@roster.categories[narrow], @roster.categories[broad])
}

// These two state a fact in this version's own terms, so that it can be derived.
pub fn Version.impossibility(self, name: NameId) -> Fact {
  require @is_impossible(name)

  claim is_goal(@deduced, result)

  :impossible(@roster.categories[name])
}

pub fn Version.placement(self, narrow: NameId, broad: NameId) -> Fact {
  require narrow != broad and @falls_under(narrow, broad)

  claim is_goal(@deduced, result)

  proof known_is_exact(@deduced, @roster.categories[narrow], @roster.categories[broad])
  :under(@roster.categories[narrow], @roster.categories[broad])
}

// Returns the direct parents by all of their names.
pub fn Version.parents(self, name: NameId) -> Set<NameId> {
  claim every other: NameId { result.has(other) == is_parent(self, name, other) }

  if not @is_possible(name) { return Set() }

  leaders = @leading_parents(name)
  var parents = Set<NameId>()
  for at, leader in leaders {
    invariant every other: NameId {
      parents.has(other) == any done in leaders[..at] { is_equivalent(self, done, other) }
    }

    parents.extend(@equivalents(leader))
  }

  parents
}

// Returns one name of each direct parent.
fn Version.leading_parents(self, name: NameId) -> List<NameId> {
  proved require is_possible(self, name)

  claim every other: NameId {
    is_parent(self, name, other) == any parent in result { is_equivalent(self, parent, other) }
  }

  leader = @leader(name)
  parents = @named(@groups[leader].parents)
  prove every parent in parents { is_parent(self, name, parent) } by {
    parent_by_category(self, name, parent)
  }

  prove every other: NameId {
    if is_parent(self, name, other) {
      any parent in parents { is_equivalent(self, parent, other) }
    }
  } by {
    parent_by_category(self, name, other)
    broader_is_possible(self, name, other)
    spec other_leader = @leaders[@roster.categories[other]]
    prove tree.is_parent(@deduced.stated, none_hidden, leader, other_leader)
    prove parents.has(@roster.names[other_leader])
    under_by_category(self, other, @roster.names[other_leader])
    under_by_category(self, @roster.names[other_leader], other)
    prove is_equivalent(self, @roster.names[other_leader], other)
  }

  prove every parent in parents {
    every other: NameId {
      if is_equivalent(self, parent, other) { is_parent(self, name, other) }
    }
  } by {
    equivalent_is_parent(self, name, parent, other)
  }

  parents
}

// Returns the members of each group of equivalents that has more than one.
pub fn Version.duplicates(self) -> List<List<NameId>> {
  claim every members in result { members.size > 1 and is_group(self, members) }
  claim every name: NameId {
    every other: NameId {
      if name != other and is_equivalent(self, name, other) {
        any members in result { members.has(name) }
      }
    }
  }

  leaders = @groups.keys().map(leader => @roster.names[leader])
  prove every name: NameId {
    if is_possible(self, name) {
      any leader in leaders { is_equivalent(self, leader, name) }
    }
  } by {
    prove leaders.has(@roster.names[@leaders[@roster.categories[name]]])
  }

  leaders.map(leader => @equivalents(leader)).filter(members => members.size > 1)
}

pub fn Version.has_group(self, members: [NameId]) -> Bool {
  claim result == is_group(self, members)

  members.first() is some(first) and Set.of(@equivalents(first)) == Set.of(members)
}

// Returns the members of the category's group, in order. An impossible one has no group.
fn Version.equivalents(self, name: NameId) -> List<NameId> {
  claim every other: NameId { result.has(other) == is_equivalent(self, name, other) }
  claim result.is_empty() or is_group(self, result)

  if not @is_possible(name) { return [] }

  members = @groups[@leader(name)].members
  prove every other: NameId {
    is_equivalent(self, name, other)
      == (@roster.categories.get(other) is some(category) and members.has(category))
  } by {
    broader_is_possible(self, name, other)
    if is_declared(self, other) {
      under_by_category(self, name, other)
      under_by_category(self, other, name)
    }
  }

  @named(members).sorted()
}

fn Version.named(self, categories: [TermId]) -> List<NameId> {
  claim every name: NameId {
    result.has(name)
      == (@roster.categories.get(name) is some(category) and categories.has(category))
  }

  categories.map(category => @roster.names[category])
}

// Returns those of the names that aren't equivalent to any of the others.
pub fn Version.unlike(self, names: [NameId], others: [NameId]) -> List<NameId> {
  proved require every name in names { is_possible(self, name) }
  proved require every other in others { is_possible(self, other) }

  claim every name: NameId {
    result.has(name)
      == (names.has(name) and not any other in others { is_equivalent(self, other, name) })
  }

  prove every name in names {
    every other in others {
      (@leader(other) == @leader(name)) == is_equivalent(self, other, name)
    }
  } by {
    share_a_leader(self, other, name)
  }

  taken = Set.of(others.map(other => @leader(other)))
  names.filter(name => not taken.has(@leader(name)))
}

fn Version.leader(self, name: NameId) -> TermId { @leaders[@roster.categories[name]] }

pub proof fn broader_is_possible(version: Version, narrow: NameId, broad: NameId) {
  about is_under(version, narrow, broad)
  claim if is_under(version, narrow, broad) { is_possible(version, broad) }
}

pub proof fn under_is_transitive(version: Version, a: NameId, b: NameId, c: NameId) {
  about is_under(version, a, b), is_under(version, b, c)
  claim if is_under(version, a, b) and is_under(version, b, c) { is_under(version, a, c) }
}

pub proof fn equivalent_is_parent(version: Version, name: NameId, parent: NameId, other: NameId) {
  require is_parent(version, name, parent), is_equivalent(version, parent, other)

  claim is_parent(version, name, other)
}

pub proof fn is_group_of(version: Version, members: [NameId], name: NameId) {
  require is_group(version, members), members.has(name)

  claim every other: NameId { members.has(other) == is_equivalent(version, name, other) }
}

proof fn share_a_leader(version: Version, name: NameId, other: NameId) {
  require is_possible(version, name), is_possible(version, other)

  claim (version.leader(name) == version.leader(other)) == is_equivalent(version, name, other)

  under_by_category(version, name, other)
  under_by_category(version, other, name)
}

proof fn parent_by_category(version: Version, narrow: NameId, broad: NameId) {
  require is_possible(version, narrow), is_declared(version, broad)

  spec categories = version.roster.categories
  claim is_parent(version, narrow, broad)
    == tree.is_parent(version.deduced.stated, none_hidden, categories[narrow], categories[broad])

  stated = version.deduced.stated

  prove every between: TermId {
    if tree.is_ancestor(stated, categories[narrow], between)
        and tree.is_ancestor(stated, between, categories[broad]) {
      not is_parent(version, narrow, broad)
    }
  } by {
    name = version.roster.names[between]
    ancestor_by_category(version, narrow, name)
  }
}

proof fn ancestor_by_category(version: Version, narrow: NameId, broad: NameId) {
  require is_possible(version, narrow), is_declared(version, broad)

  spec categories = version.roster.categories
  claim is_ancestor(version, narrow, broad)
    == tree.is_ancestor(version.deduced.stated, categories[narrow], categories[broad])
}

proof fn under_by_category(version: Version, narrow: NameId, broad: NameId) {
  require is_declared(version, narrow), is_declared(version, broad)

  spec categories = version.roster.categories
  spec follows_there = tree.is_under(version.deduced.stated, categories[narrow], categories[broad])
  claim is_under(version, narrow, broad) == (is_possible(version, narrow) and follows_there)
  claim if is_possible(version, narrow) and follows_there { is_possible(version, broad) }
}
