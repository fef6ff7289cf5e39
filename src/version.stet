// What's deduced in one version of a catalog, asked by the names that both versions share.
import ./names { NameId, Roster }
import ./reasoner { Deductions }

pub type Version { pub readonly deduced: read Deductions, pub readonly roster: Roster }

pub fn Version.new(deduced: Deductions, take roster: Roster) -> Version {
  Version { deduced, roster }
}

// Returns the names that this version declares, in order.
pub fn Version.names(self) -> List<NameId> { @roster.categories.keys().sorted() }

pub fn Version.declares(self, name: NameId) -> Bool { @roster.categories.has(name) }

// An undeclared category is neither possible nor impossible.
pub fn Version.is_impossible(self, name: NameId) -> Bool {
  @roster.categories.get(name) is some(category) and @deduced.is_impossible(category)
}

pub fn Version.is_possible(self, name: NameId) -> Bool {
  @declares(name) and not @is_impossible(name)
}
