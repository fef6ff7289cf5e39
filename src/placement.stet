// Works out where a category belongs in the hierarchy.
import ./definitions { Definitions, Exclusion }
import ./meaning { follows }
import ./reasoner { Deductions }
import ./terms { TermId }
import ./tree {
  are_unrelated, is_ancestor, is_equivalent, is_parent, is_under, lose_nothing, none_hidden,
}

// `equivalents` has the category itself too. Of parents that are equivalent, only one is listed.
pub type Placement = impossible | placed(equivalents: List<TermId>, parents: List<TermId>)

pub fn place(deduced: Deductions, category: TermId) -> Placement {
  require deduced.stated.is_category(category)

  spec stated = deduced.stated
  claim (result is :impossible) == follows(stated, :impossible(category))

  // A category that falls under two kinds that exclude each other is always marked impossible.
  claim every first in stated.exclusions {
    every second in stated.exclusions {
      if first.line == second.line
          and first.kind != second.kind
          and is_under(stated, category, first.kind)
          and is_under(stated, category, second.kind) {
        result is :impossible
      }
    }
  } by {
    clash_is_impossible(stated, category, first, second)
  }

  claim if result is :placed(equivalents, _) {
    equivalents.all_distinct(other => other) and every other: TermId {
      equivalents.has(other) == is_equivalent(stated, category, other)
    }
  }

  // Every parent is direct, and none is listed twice, even by another name.
  claim if result is :placed(_, parents) {
    are_unrelated(stated, parents)
      and every parent in parents { is_parent(stated, none_hidden, category, parent) }
  }

  claim if result is :placed(_, parents) { lose_nothing(stated, none_hidden, category, parents) }

  if deduced.is_impossible(category) { return :impossible }

  broader = deduced.categories_over(category)
  equivalents = broader.filter(other => deduced.falls_under(other, category))
  ancestors = broader.filter(other => not deduced.falls_under(other, category))
  parents = narrowest(deduced, ancestors)
  proof narrowest_are_direct(stated, category, ancestors, parents)
  :placed(equivalents, parents)
}

// Leaves out each category that's implied by one that's kept.
fn narrowest(deduced: Deductions, categories: [TermId]) -> List<TermId> {
  spec stated = deduced.stated
  proved require every category in categories {
    stated.is_category(category) and not follows(stated, :impossible(category))
  }

  claim are_unrelated(stated, result) and every category in result { categories.has(category) }
  claim every category in categories {
    any other in result { is_under(stated, other, category) }
  }

  // A category has more kinds than any that's broader. So in this order, one that's implied is gone
  // before its turn, and costs nothing more.
  order = categories.sorted_by(category => -deduced.known.kinds_of(category).size)
  var kept = Set.of(categories)
  for at, narrow in order {
    invariant every category in kept { categories.has(category) }
    invariant every category in categories {
      any other in kept { is_under(stated, other, category) }
    }

    invariant every done in order[..at] {
      every other in kept {
        other == done or not (kept.has(done) and is_under(stated, done, other))
      }
    }

    if not kept.has(narrow) { continue }
    spec before = kept
    remove_implied(deduced, narrow, edit kept)
    prove every other in before {
      every category in categories {
        if is_under(stated, other, category) and not kept.has(other) {
          kept.has(narrow) and is_under(stated, narrow, category)
        }
      }
    }
  }

  // Each that's left has had its turn, so none is under another.
  prove every narrow in kept {
    every broad in kept { narrow == broad or not is_under(stated, narrow, broad) }
  } by {
    prove order.has(narrow)
  }

  kept.keys()
}

// Removes the others that `narrow` falls under.
fn remove_implied(deduced: Deductions, narrow: TermId, edit categories: Set<TermId>) {
  spec stated = deduced.stated
  proved require stated.is_category(narrow) and not follows(stated, :impossible(narrow))
  proved require every category in categories { stated.is_category(category) }

  claim every other: TermId {
    categories.has(other)
      == ((old categories).has(other) and (other == narrow or not is_under(stated, narrow, other)))
  }

  // Either of these may have thousands, so the shorter one is searched.
  if categories.size <= deduced.known.kinds_of(narrow).size {
    categories.retain(other => other == narrow or not deduced.falls_under(narrow, other))
  } else {
    broader = deduced.categories_over(narrow)
    for at, other in broader {
      invariant every id: TermId {
        categories.has(id)
          == ((old categories).has(id) and (id == narrow or not broader[..at].has(id)))
      }

      if other != narrow { categories.swap_remove(other) }
    }
  }
}

proof fn narrowest_are_direct(
  stated: Definitions,
  category: TermId,
  ancestors: [TermId],
  parents: [TermId],
) {
  require every other: TermId { ancestors.has(other) == is_ancestor(stated, category, other) }
  require are_unrelated(stated, parents), every parent in parents { ancestors.has(parent) }
  require lose_nothing(stated, none_hidden, category, parents)

  claim every parent in parents { is_parent(stated, none_hidden, category, parent) }
}

proof fn clash_is_impossible(
  stated: Definitions,
  category: TermId,
  first: Exclusion,
  second: Exclusion,
) {
  require stated.exclusions.has(first), stated.exclusions.has(second)
  require first.line == second.line, first.kind != second.kind
  require is_under(stated, category, first.kind), is_under(stated, category, second.kind)

  claim follows(stated, :impossible(category))
}
