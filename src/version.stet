// What's deduced in one version of a catalog, asked by the names that both versions share.
import ./grouping { Group, Grouping }
import ./inference { Fact }
import ./names { NameId, Roster }
import ./reasoner { Deductions }
import ./terms { TermId }

pub type Version {
  pub readonly deduced: read Deductions,
  pub readonly roster: Roster,
  groups: Map<TermId, Group>,
  leaders: Map<TermId, TermId>,
}

pub fn Version.new(deduced: Deductions, take roster: Roster) -> Version {
  Grouping { groups, leaders, .. } = grouping.group(deduced)
  Version { deduced, roster, groups, leaders }
}

// Returns the names that this version declares, in order.
pub fn Version.names(self) -> List<NameId> { @roster.categories.keys().sorted() }

pub fn Version.declares(self, name: NameId) -> Bool { @roster.categories.has(name) }

// An undeclared category is neither possible nor impossible.
pub fn Version.is_impossible(self, name: NameId) -> Bool {
  @roster.categories.get(name) is some(category) and @deduced.is_impossible(category)
}

pub fn Version.is_possible(self, name: NameId) -> Bool {
  @declares(name) and not @is_impossible(name)
}

// Here an undeclared or impossible category falls under no other.
pub fn Version.falls_under(self, narrow: NameId, broad: NameId) -> Bool {
  @is_possible(narrow)
    and @declares(broad)
    and @deduced.falls_under(@roster.categories[narrow], @roster.categories[broad])
}

// These two state a fact in this version's own terms, so that it can be derived.
pub fn Version.impossibility(self, name: NameId) -> Fact { :impossible(@roster.categories[name]) }

pub fn Version.placement(self, narrow: NameId, broad: NameId) -> Fact {
  :under(@roster.categories[narrow], @roster.categories[broad])
}

// Returns the direct parents by all of their names.
pub fn Version.parents(self, name: NameId) -> Set<NameId> {
  if not @is_possible(name) { return Set() }

  parents = @groups[@leader(name)].parents.flat_map(parent => copy @groups[parent].members)
  Set.of(parents.map(parent => @roster.names[parent]))
}

// Returns the members of each group of equivalents that has more than one.
pub fn Version.duplicates(self) -> List<List<NameId>> {
  @groups.filter_map((_, group) => if group.members.size > 1 {
    @named(group.members)
  } else {
    none
  })
}

// Whether these are all the members of one group, in order.
pub fn Version.has_group(self, members: [NameId]) -> Bool {
  @is_possible(members[0]) and @named(@groups[@leader(members[0])].members) == members
}

// Two possible categories have the same leader exactly when they're equivalent.
pub fn Version.leader(self, name: NameId) -> TermId { @leaders[@roster.categories[name]] }

fn Version.named(self, categories: [TermId]) -> List<NameId> {
  categories.map(category => @roster.names[category]).sorted()
}
