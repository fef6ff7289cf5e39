// Takes a catalog's text through the program's stages, for tests that don't need the command line.
import ./answer
import ./explanation { Explainer }
import ./names
import ./parser
import ./reasoner { Deductions }
import ./terms { TermId }

pub fn deduced_from(source: Str) -> Deductions { reasoner.deduce(parser.parse(source)) }

// Returns what `explain` prints for these names.
pub fn explained(source: Str, narrow: Str, broad: Str? = none) -> Text {
  deduced = deduced_from(source)
  explanation_of(deduced, source, find(deduced, narrow), broad.map(name => find(deduced, name)))
}

// Returns what `explain` prints for each category alone, and for each pair.
pub fn all_explained(source: Str) -> List<Text> {
  deduced = deduced_from(source)
  categories = deduced.stated.categories()
  categories.flat_map(narrow => {
    categories.map(broad => explanation_of(deduced, source, narrow, broad))
      + [explanation_of(deduced, source, narrow, none)]
  })
}

fn find(deduced: Deductions, name: Str) -> TermId {
  deduced.stated.find_category(names.from_argument(name)) else panic("it's declared")
}

fn explanation_of(deduced: Deductions, source: Str, narrow: TermId, wanted: TermId?) -> Text {
  findings = match wanted {
    some(broad) => answer.about_placement(deduced, narrow, broad)
    none => answer.about_category(deduced, narrow)
  }

  Explainer { deduced, source: source.lines() }.text(findings)
}
