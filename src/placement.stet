// Works out where a category belongs in the hierarchy.
import ./reasoner { Deductions }
import ./terms { TermId }

// `equivalents` has the category itself too. Of parents that are equivalent, only one is listed.
pub type Placement = impossible | placed(equivalents: List<TermId>, parents: List<TermId>)

pub fn place(deduced: Deductions, category: TermId) -> Placement {
  require deduced.stated.is_category(category)

  if deduced.is_impossible(category) { return :impossible }

  broader = deduced.categories_over(category)
  equivalents = broader.filter(other => deduced.falls_under(other, category))
  ancestors = broader.filter(other => not deduced.falls_under(other, category))
  :placed(equivalents, narrowest(deduced, ancestors))
}

// Leaves out each category that's implied by one that's kept.
fn narrowest(deduced: Deductions, categories: [TermId]) -> List<TermId> {
  var kept = List<TermId>()
  for candidate in categories {
    if kept.any(other => deduced.falls_under(other, candidate)) { continue }
    kept.retain(other => not deduced.falls_under(candidate, other))
    kept.push(candidate)
  }

  kept
}
