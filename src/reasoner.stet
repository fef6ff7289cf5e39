// Applies the rules to the definitions until nothing new follows.
import ./definitions { Definitions }
import ./facts { Facts }
import ./matcher { Matcher }
import ./terms { TermId }

// The definitions, with all that follows from them.
pub type Deductions { pub readonly stated: Definitions, pub readonly known: Facts }

pub fn deduce(take stated: Definitions) -> Deductions {
  known = saturate(stated)
  Deductions { stated, known }
}

// Whether nothing could belong to the category.
pub fn Deductions.is_impossible(self, category: TermId) -> Bool {
  @known.has(:impossible(category))
}

// Whether every listing in `narrow` has to be in `broad`, as it does if there can't be any.
pub fn Deductions.falls_under(self, narrow: TermId, broad: TermId) -> Bool {
  @known.has(:under(narrow, broad)) or @is_impossible(narrow)
}

// Returns the categories that a possible category falls under, including itself.
pub fn Deductions.categories_over(self, category: TermId) -> List<TermId> {
  @known.kinds_of(category).filter(kind => @stated.is_category(kind))
}

fn saturate(stated: Definitions) -> Facts {
  matcher = Matcher.new(stated)
  var known = Facts.new(), done = 0

  // Finishing one subject before the next keeps its facts close together in memory.
  for subject in subjects(stated) {
    known.add(:itself(subject))
    while done < known.steps.size {
      next = matcher.steps_from(known, known.steps[done].conclusion())
      for step in next { known.add(step) }
      done += 1
    }
  }

  known
}

// Facts are needed about the categories, and about whatever comes after a "some".
fn subjects(stated: Definitions) -> List<TermId> {
  stated.terms.ids().filter_map(id => match stated.terms.get(id) {
    some(:category(_)) => id
    some(:related(_, kind)) => kind
    else => none
  })
}
