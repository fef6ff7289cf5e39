// Finds the helpers, which are categories that editors declare only to reuse in other definitions.
import ./definitions { Definitions }
import ./terms { TermId }
import ./tokens

pub fn find(stated: Definitions) -> Set<TermId> {
  Set.of(stated.terms.ids().filter(id => {
    stated.terms.get(id) is some(:category(name)) and tokens.name_key(name).starts_with("_")
  }))
}
