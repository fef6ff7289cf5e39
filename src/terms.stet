// The descriptions of listings that occur in the definitions. Each is stored once, under an id.

pub type TermId = distinct u32
pub type RelationId = distinct u32

pub type Term =
  | anything
  | nothing
  | category(Text)
  | both(TermId, TermId)         // Bundle and Used
  | related(RelationId, TermId)  // contains some Lens

pub type Terms { pub readonly list: List<Term> = [], by_term: Map<Term, TermId> = Map() }
  // The list and the map agree.
  claim every term, id in @by_term { @list.get(Int(id)) == term }
  claim every at, term in @list { @by_term.get(term) is some(id) and Int(id) == at }
  // No term is a part of itself.
  claim every at, term in @list { has_parts_before(term, at) }

pub fn has_parts_before(term: Term, limit: Int) -> Bool {
  match term {
    :both(left, right) => Int(left) < limit and Int(right) < limit
    :related(_, kind) => Int(kind) < limit
    :anything | :nothing | :category(_) => true
  }
}

// Whether none is listed twice, and they're in the order that they were added. For categories,
// that's the order of declaration.
pub spec fn is_in_order(ids: [TermId]) -> Bool {
  every j in 0..ids.size {
    every i in 0..j { ids[i] < ids[j] }
  }
}

// What's in both lists can be found by searching either. A broad kind such as Bundle may be part of
// thousands of definitions, which would be too many to try for each category below it.
pub fn shorter(a: [TermId], b: [TermId]) -> [TermId] {
  claim every id in a {
    if b.has(id) { result.has(id) }
  }

  if a.size <= b.size { a } else { b }
}

pub fn Terms.new() -> Terms { Terms {} }

pub fn Terms.count(self) -> Size { @list.size }

pub fn Terms.ids(self) -> List<TermId> {
  claim every id: TermId { result.has(id) == (@get(id) is not none) }
  claim result.size == @count() and every at, id in result { Int(id) == at }

  List.filled_by(@list.size, at => TermId(u32(at)))
}

pub fn Terms.get(self, id: TermId) -> read Term? { @list.get(Int(id)) }

pub fn Terms.id_of(self, term: Term) -> TermId? {
  claim every id: TermId { (result == id) == (@get(id) == term) }

  @by_term.get(term)
}

// Returns the term's id, and gives it one if it's new.
pub fn Terms.add(edit self, term: Term) -> TermId {
  require has_parts_before(term, @count())

  claim @get(result) == term

  if @by_term.get(term) is some(known) { return known }
  id = TermId(u32(@list.size))
  @list.push(term)
  @by_term[term] = id
  id
}

test "a term that's added twice has one id" {
  var terms = Terms.new()
  lens = terms.add(:category("Lens"))
  kit = terms.add(:related(0, lens))
  expect kit != lens and terms.add(:related(0, lens)) == kit and terms.count() == 2
  expect terms.id_of(:category("Lens")) == lens and terms.id_of(:nothing) is none
}
