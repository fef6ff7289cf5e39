// Answers questions about categories, from all that follows from their definitions.
import ./completeness { nothing_is_missed }
import ./definitions { Definitions }
import ./facts { Facts, has_subjects, is_closed }
import ./inference { is_derivation }
import ./meaning { follows }
import ./saturation
import ./soundness { derived_follows }
import ./terms { TermId }

pub type Deductions { pub readonly stated: Definitions, pub readonly known: Facts }
  claim is_derivation(@stated, @known.steps)
  claim has_subjects(@stated, @known) and is_closed(@stated, @known)

pub fn deduce(take stated: Definitions) -> Deductions {
  claim identical(result.stated, old stated)
  claim terminates

  known = saturation.saturate(stated)
  Deductions { stated, known }
}

// Whether nothing could belong to the category.
pub fn Deductions.is_impossible(self, category: TermId) -> Bool {
  claim if @stated.is_category(category) { result == follows(@stated, :impossible(category)) }

  proof known_is_exact(self, category, category)
  @known.has(:impossible(category))
}

// Whether every listing in `narrow` has to be in `broad`, as it does if there can't be any.
pub fn Deductions.falls_under(self, narrow: TermId, broad: TermId) -> Bool {
  claim if @stated.is_category(narrow) and @stated.is_category(broad) {
    result == follows(@stated, :under(narrow, broad))
  }

  proof known_is_exact(self, narrow, broad)
  @known.has(:under(narrow, broad)) or @is_impossible(narrow)
}

// Returns the categories that a possible category falls under, including itself.
pub fn Deductions.categories_over(self, category: TermId) -> List<TermId> {
  proved require @stated.is_category(category) and not follows(@stated, :impossible(category))

  claim result.all_distinct(other => other)
  claim every other: TermId {
    result.has(other) == (@stated.is_category(other) and follows(@stated, :under(category, other)))
  }

  prove every other: TermId {
    if @stated.is_category(other) {
      @known.has(:under(category, other)) == follows(@stated, :under(category, other))
    }
  } by {
    known_is_exact(self, category, other)
  }

  @known.kinds_of(category).filter(kind => @stated.is_category(kind))
}

pub proof fn known_is_exact(deduced: Deductions, category: TermId, kind: TermId) {
  spec is_impossible = deduced.known.has(:impossible(category))
  claim if deduced.stated.is_category(category) and deduced.stated.is_category(kind) {
    follows(deduced.stated, :impossible(category)) == is_impossible
      and follows(deduced.stated, :under(category, kind))
        == (is_impossible or deduced.known.has(:under(category, kind)))
  }

  derived_follows(deduced.stated, deduced.known.steps)
  if deduced.stated.is_category(category) and not is_impossible {
    nothing_is_missed(deduced.stated, deduced.known, category, kind)
  }
}
