// Matches the categories of two versions of a catalog, by giving each name one id in both.
import ./definitions { Definitions, key_of }
import ./names { name_key, written }
import ./terms { TermId }

// A category of either version. The ids are in the order that the names are printed in.
pub type NameId = distinct u32

// The categories that one version declares, and the ids of their names.
pub type Roster {
  pub readonly categories: Map<NameId, TermId> = Map(),
  pub readonly names: Map<TermId, NameId> = Map(),
}

// Whether the roster has each of the categories under a name of its own, and nothing else.
pub spec fn is_roster(stated: Definitions, roster: Roster) -> Bool {
  (every category: TermId { roster.names.has(category) == stated.is_category(category) })
    and are_inverse(roster)
}

pub spec fn are_inverse(roster: Roster) -> Bool {
  (every name, category in roster.categories { roster.names.get(category) == name })
    and every category, name in roster.names { roster.categories.get(name) == category }
}

// Whether two categories share an id exactly when they have the same name.
pub spec fn are_matched(
  older: Definitions,
  in_older: Roster,
  newer: Definitions,
  in_newer: Roster,
) -> Bool {
  every before, name in in_older.names {
    every after, other in in_newer.names {
      (name == other) == (key_of(older, before) == key_of(newer, after))
    }
  }
}

// `ids` is kept by `name_key`, and `spellings` has each name as it was first added.
pub type Names { ids: Map<Text, NameId> = Map(), spellings: List<Text> = [] }
  claim every _, name in @ids { Int(name) < @spellings.size }
  // No two keys share an id.
  claim every key, name in @ids {
    every other_key, other in @ids { name != other or key == other_key }
  }

pub data Matching { names: Names, older: Roster, newer: Roster }

pub fn match_up(older: Definitions, newer: Definitions) -> Matching {
  claim is_roster(older, result.older) and is_roster(newer, result.newer)
  claim are_matched(older, result.older, newer, result.newer)

  var names = Names {}

  // The newer version goes first, so that it decides each name's spelling and order.
  in_newer = names.enroll(newer)
  in_older = names.enroll(older)
  Matching { names, older: in_older, newer: in_newer }
}

pub fn Names.text(self, name: NameId) -> Text { written(@spellings[Int(name)]) }

fn Names.enroll(edit self, stated: Definitions) -> Roster {
  claim is_roster(stated, result)
  claim every category, name in result.names {
    key_of(stated, category) is some(key) and @ids.get(key) == name
  }

  claim every key, name in old @ids { @ids.get(key) == name }

  var roster = Roster {}
  for at, category in stated.terms.ids() {
    invariant are_inverse(roster)
    invariant every id, name in roster.names {
      key_of(stated, id) is some(key) and @ids.get(key) == name
    }

    invariant every key, name in old @ids { @ids.get(key) == name }
    invariant every id: TermId {
      roster.names.has(id) == (Int(id) < at and stated.is_category(id))
    }

    some(:category(spelling)) = stated.terms.get(category) else continue
    name = @add(spelling)
    if roster.categories.has(name) { panic("the parser refuses a name that's declared twice") }
    roster.categories[name] = category
    roster.names[category] = name
  }

  roster
}

// Returns the name's id, and gives it one if it's new.
fn Names.add(edit self, spelling: Str) -> NameId {
  claim @ids.get(name_key(spelling)) == result
  claim every key, name in old @ids { @ids.get(key) == name }

  key = name_key(spelling)
  if @ids.get(key) is some(known) { return known }
  name = NameId(u32(@spellings.size))
  @spellings.push(spelling)
  @ids[key] = name
  name
}
