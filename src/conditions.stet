// Finds the conditions, which are the descriptions that some statement draws a conclusion from.
// Only those are worth building from their parts. Nothing comes of fitting the description in
// "category Model is Phone and Nfc", and a catalog may have thousands like it that a model fits.
import ./definitions { Definitions }
import ./multimap { Multimap }
import ./terms { RelationId, Term, TermId, Terms }

// Whether the term is the narrow side of an inclusion, an excluded kind, or a part of one of those.
pub spec fn is_condition(stated: Definitions, id: TermId) -> Bool {
  opaque

  decreases stated.terms.count() - Int(id)

  is_whole_condition(stated, id) or any whole: TermId {
    id < whole and has_part(stated, whole, id) and is_condition(stated, whole)
  }
}

spec fn is_whole_condition(stated: Definitions, id: TermId) -> Bool {
  (any rule, _ in stated.inclusions { rule.narrow == id })
    or any each in stated.exclusions { each.kind == id }
}

spec fn has_part(stated: Definitions, whole: TermId, part: TermId) -> Bool {
  match stated.terms.get(whole) {
    some(:both(left, right)) => part == left or part == right
    some(:related(_, kind)) => part == kind
    else => false
  }
}

// Which half of "A and B", or of "r then s".
pub type Side = left | right

// The conditions, indexed by their parts.
pub type Conditions {
  pub readonly stated: read Definitions,
  ids: Set<TermId>,
  rights: Multimap<TermId, TermId>,  // From "A and B", B is under the key A.
  lefts: Multimap<TermId, TermId>,
  relations: Multimap<TermId, RelationId>,  // From "r some A", r is under the key A.
}
  claim every id: TermId { @ids.has(id) == is_condition(@stated, id) }
  claim every id: TermId {
    if @stated.terms.get(id) is some(:both(left, right)) and is_condition(@stated, id) {
      @rights.get(left).has(right) and @lefts.get(right).has(left)
    }
  }
  claim every id: TermId {
    if @stated.terms.get(id) is some(:related(relation, kind)) and is_condition(@stated, id) {
      @relations.get(kind).has(relation)
    }
  }

pub fn Conditions.new(stated: Definitions) -> Conditions {
  claim identical(result.stated, stated)

  ids = find(stated)
  pairs = pairs_among(stated.terms, ids)
  parts = parts_among(stated.terms, ids)
  Conditions {
    stated,
    ids,
    rights: Multimap.of(pairs),
    lefts: Multimap.of(pairs.map(((left, right)) => (right, left))),
    relations: Multimap.of(parts),
  }
}

// Returns the term's id, if it's a condition.
pub fn Conditions.id_of(self, term: Term) -> TermId? {
  claim every id: TermId {
    (result == id) == (@stated.terms.get(id) == term and is_condition(@stated, id))
  }

  id = try @stated.terms.id_of(term)
  if @ids.has(id) { id } else { none }
}

// Returns the other half of each condition "A and B" that has the kind on this side.
pub fn Conditions.partners(self, kind: TermId, side: Side) -> [TermId] {
  claim every id: TermId {
    if @stated.terms.get(id) is some(:both(left, right)) and is_condition(@stated, id) {
      match side {
        :left => left != kind or result.has(right)
        :right => right != kind or result.has(left)
      }
    }
  }

  match side {
    :left => @rights.get(kind)
    :right => @lefts.get(kind)
  }
}

// Returns the relation of each condition "r some A" that has the kind after its "some".
pub fn Conditions.relations_to(self, kind: TermId) -> [RelationId] {
  claim every id: TermId {
    if @stated.terms.get(id) is some(:related(relation, part)) and is_condition(@stated, id) {
      part != kind or result.has(relation)
    }
  }

  @relations.get(kind)
}

fn find(stated: Definitions) -> Set<TermId> {
  claim every id: TermId { result.has(id) == is_condition(stated, id) }

  var found = Set.of(stated.inclusions.keys().map(rule => rule.narrow))
  found.extend(stated.exclusions.keys().map(each => each.kind))

  // A term comes after its parts, so going backward reaches each whole before them.
  for at, id in reverse stated.terms.ids() {
    invariant every other: TermId {
      found.has(other)
        == (is_whole_condition(stated, other) or any whole: TermId {
          Int(whole) >= at and has_part(stated, whole, other) and is_condition(stated, whole)
        })
    }

    if not found.has(id) { continue }
    match stated.terms.get(id) {
      some(:both(left, right)) => found.extend([left, right])
      some(:related(_, kind)) => found.add(kind)
      else => {}
    }
  }

  found
}

fn pairs_among(terms: Terms, ids: Set<TermId>) -> List<(TermId, TermId)> {
  claim every id in ids {
    if terms.get(id) is some(:both(left, right)) { result.has((left, right)) }
  }

  terms.ids().filter_map(id => {
    if terms.get(id) is some(:both(left, right)) and ids.has(id) { (left, right) } else { none }
  })
}

fn parts_among(terms: Terms, ids: Set<TermId>) -> List<(TermId, RelationId)> {
  claim every id in ids {
    if terms.get(id) is some(:related(relation, kind)) { result.has((kind, relation)) }
  }

  terms.ids().filter_map(id => {
    if terms.get(id) is some(:related(relation, kind)) and ids.has(id) {
      (kind, relation)
    } else {
      none
    }
  })
}
