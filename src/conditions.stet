// Finds the conditions, which are the descriptions that some statement draws a conclusion from.
// Only those are worth building from their parts. Nothing comes of fitting the description in
// "category Model is Phone and Nfc", and a catalog may have thousands like it that a model fits.
import ./definitions { Definitions }
import ./terms { TermId }

// Whether the term is the narrow side of an inclusion, an excluded kind, or a part of one of those.
pub spec fn is_condition(stated: Definitions, id: TermId) -> Bool {
  opaque

  decreases stated.terms.count() - Int(id)

  is_whole_condition(stated, id) or any whole: TermId {
    id < whole and has_part(stated, whole, id) and is_condition(stated, whole)
  }
}

spec fn is_whole_condition(stated: Definitions, id: TermId) -> Bool {
  (any rule, _ in stated.inclusions { rule.narrow == id })
    or any each in stated.exclusions { each.kind == id }
}

spec fn has_part(stated: Definitions, whole: TermId, part: TermId) -> Bool {
  match stated.terms.get(whole) {
    some(:both(left, right)) => part == left or part == right
    some(:related(_, kind)) => part == kind
    else => false
  }
}

pub fn find(stated: Definitions) -> Set<TermId> {
  claim every id: TermId { result.has(id) == is_condition(stated, id) }

  var found = Set.of(stated.inclusions.keys().map(rule => rule.narrow))
  found.extend(stated.exclusions.keys().map(each => each.kind))

  // A term comes after its parts, so going backward reaches each whole before them.
  for at, id in reverse stated.terms.ids() {
    invariant every other: TermId {
      found.has(other)
        == (is_whole_condition(stated, other) or any whole: TermId {
          Int(whole) >= at and has_part(stated, whole, other) and is_condition(stated, whole)
        })
    }

    if not found.has(id) { continue }
    match stated.terms.get(id) {
      some(:both(left, right)) => found.extend([left, right])
      some(:related(_, kind)) => found.add(kind)
      else => {}
    }
  }

  found
}
