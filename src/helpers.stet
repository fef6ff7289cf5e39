// Finds the helpers, which are categories that editors declare only to reuse in other definitions.
import ./definitions { Definitions, key_of }
import ./names { name_key }
import ./terms { TermId }

pub spec fn is_helper(stated: Definitions, category: TermId) -> Bool {
  key_of(stated, category) is some(key) and key.starts_with("_")
}

pub fn find(stated: Definitions) -> Set<TermId> {
  claim every id: TermId { result.has(id) == is_helper(stated, id) }

  Set.of(stated.terms.ids().filter(id => {
    stated.terms.get(id) is some(:category(name)) and name_key(name).starts_with("_")
  }))
}
