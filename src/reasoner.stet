// Applies the rules to the definitions until nothing new follows.
import ./definitions { Definitions }
import ./facts { Facts }
import ./saturation
import ./terms { TermId }

// The definitions, with all that follows from them.
pub type Deductions { pub readonly stated: Definitions, pub readonly known: Facts }

pub fn deduce(take stated: Definitions) -> Deductions {
  known = saturation.saturate(stated)
  Deductions { stated, known }
}

// Whether nothing could belong to the category.
pub fn Deductions.is_impossible(self, category: TermId) -> Bool {
  @known.has(:impossible(category))
}

// Whether every listing in `narrow` has to be in `broad`, as it does if there can't be any.
pub fn Deductions.falls_under(self, narrow: TermId, broad: TermId) -> Bool {
  @known.has(:under(narrow, broad)) or @is_impossible(narrow)
}

// Returns the categories that a possible category falls under, including itself.
pub fn Deductions.categories_over(self, category: TermId) -> List<TermId> {
  @known.kinds_of(category).filter(kind => @stated.is_category(kind))
}
