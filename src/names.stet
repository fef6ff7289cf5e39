// Matches the categories of two versions of a catalog by their names.
import ./definitions { Definitions }
import ./terms { TermId }
import ./tokens

// A category of either version. The ids are in the order that the names are printed in.
pub type NameId = distinct u32

// The categories that one version declares, and the ids of their names.
pub type Roster {
  pub readonly categories: Map<NameId, TermId> = Map(),
  pub readonly names: Map<TermId, NameId> = Map(),
}

// `ids` is kept by `tokens.name_key`, and `spellings` has each name as it was first added.
pub type Names { ids: Map<Text, NameId> = Map(), spellings: List<Text> = [] }

pub data Matching { names: Names, older: Roster, newer: Roster }

pub fn match_up(older: Definitions, newer: Definitions) -> Matching {
  var names = Names {}

  // The newer version goes first, so that it decides each name's spelling and order.
  in_newer = names.enroll(newer)
  in_older = names.enroll(older)
  Matching { names, older: in_older, newer: in_newer }
}

pub fn Names.text(self, name: NameId) -> Text { tokens.written(@spellings[Int(name)]) }

fn Names.enroll(edit self, stated: Definitions) -> Roster {
  var roster = Roster {}
  for category in stated.terms.ids() {
    some(:category(spelling)) = stated.terms.get(category) else continue
    name = @add(spelling)
    if roster.categories.has(name) { panic("the parser refuses a name that's declared twice") }
    roster.categories[name] = category
    roster.names[category] = name
  }

  roster
}

// Returns the name's id, and gives it one if it's new.
fn Names.add(edit self, spelling: Str) -> NameId {
  key = tokens.name_key(spelling)
  if @ids.get(key) is some(known) { return known }
  name = NameId(u32(@spellings.size))
  @spellings.push(spelling)
  @ids[key] = name
  name
}
