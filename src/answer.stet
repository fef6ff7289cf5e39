// Decides what `explain` says, before any of it is worded.
import ./definitions { Definitions }
import ./meaning { follows }
import ./numbering { is_goal }
import ./placement
import ./reasoner { Deductions, known_is_exact }
import ./terms { TermId }
import ./tree {
  is_ancestor, is_equivalent, is_parent, is_possible, is_under, lose_nothing, none_hidden,
}

// One paragraph of an answer. `falls_under` and `impossible` are printed with their derivations.
pub type Finding =
  | itself(category: TermId)
  | falls_under(narrow: TermId, broad: TermId)
  | impossible(category: TermId)
  | does_not_follow(narrow: TermId, broad: TermId)
  | unplaced(category: TermId)

// Whether what the finding tells an editor is true.
pub spec fn is_right(stated: Definitions, finding: Finding) -> Bool {
  match finding {
    :itself(_) => true
    :falls_under(narrow, broad) => is_under(stated, narrow, broad)
    :impossible(category) => follows(stated, :impossible(category))
    :does_not_follow(narrow, broad) => not is_under(stated, narrow, broad)
    :unplaced(category) => every other: TermId {
      if stated.is_category(other) and is_under(stated, category, other) { other == category }
    }
  }
}

// Whether there's a derivation to print, if the finding needs one.
pub spec fn is_backed(deduced: Deductions, finding: Finding) -> Bool {
  match finding {
    :falls_under(narrow, broad) => is_goal(deduced, :under(narrow, broad))
    :impossible(category) => is_goal(deduced, :impossible(category))
    :itself(_) | :does_not_follow(_, _) | :unplaced(_) => true
  }
}

// The strictly broader categories that the findings derive for this one.
pub spec fn derived_above(stated: Definitions, category: TermId, findings: [Finding]) -> [TermId] {
  opaque

  claim every broad: TermId {
    result.has(broad)
      == (findings.has(:falls_under(category, broad)) and is_ancestor(stated, category, broad))
  }

  stated.terms.ids().filter(broad => {
    findings.has(:falls_under(category, broad)) and is_ancestor(stated, category, broad)
  })
}

pub fn about_placement(deduced: Deductions, narrow: TermId, broad: TermId) -> List<Finding> {
  require deduced.stated.is_category(narrow), deduced.stated.is_category(broad)

  spec stated = deduced.stated
  claim terminates
  claim every finding in result { is_right(stated, finding) and is_backed(deduced, finding) }

  // It says that the placement doesn't follow exactly when it doesn't.
  claim if is_under(stated, narrow, broad) {
    not result.any(finding => finding is :does_not_follow(_, _))
  } else {
    result == [Finding.does_not_follow(narrow, broad)]
  }

  // It says so whenever the category is impossible. Any other placement that follows is derived.
  claim result.has(:impossible(narrow)) == follows(stated, :impossible(narrow))
  claim if is_under(stated, narrow, broad) and not follows(stated, :impossible(narrow)) {
    result == [if narrow == broad { Finding.itself(narrow) } else { :falls_under(narrow, broad) }]
  }

  if not deduced.falls_under(narrow, broad) { return [:does_not_follow(narrow, broad)] }

  var findings = List<Finding>()
  if narrow == broad {
    findings.push(:itself(narrow))
  } else if deduced.known.has(:under(narrow, broad)) {
    findings.push(:falls_under(narrow, broad))
  }

  if deduced.is_impossible(narrow) { findings.push(:impossible(narrow)) }
  findings
}

// Covers all that the classification says of the category.
pub fn about_category(deduced: Deductions, category: TermId) -> List<Finding> {
  require deduced.stated.is_category(category)

  spec stated = deduced.stated
  claim terminates
  claim every finding in result { is_right(stated, finding) and is_backed(deduced, finding) }
  claim not result.is_empty() and not result.any(finding => finding is :does_not_follow(_, _))
  claim if not is_possible(stated, category) { result == [Finding.impossible(category)] }

  // Each equivalent category is derived in both directions.
  claim every other: TermId {
    if is_possible(stated, category)
        and other != category
        and is_equivalent(stated, category, other) {
      result.has(:falls_under(category, other)) and result.has(:falls_under(other, category))
    }
  }

  // The broader categories that are derived are direct parents, and each other one is above them.
  claim every broad in derived_above(stated, category, result) {
    is_parent(stated, none_hidden, category, broad)
  }

  claim if is_possible(stated, category) {
    lose_nothing(stated, none_hidden, category, derived_above(stated, category, result))
  }

  :placed(equivalents, parents) =
    placement.place(deduced, category) else return [:impossible(category)]

  others = equivalents.filter(other => other != category)
  if parents.is_empty() and others.is_empty() { return [:unplaced(category)] }

  // This only makes the proof quicker.
  prove every parent in parents { is_parent(stated, none_hidden, category, parent) }

  // Each of these placements follows, so it was deduced and has a derivation.
  prove every parent in parents { is_backed(deduced, :falls_under(category, parent)) }

  // So do those of the equivalents, in both directions.
  prove every other in others {
    is_backed(deduced, :falls_under(category, other))
      and is_backed(deduced, :falls_under(other, category))
  } by {
    known_is_exact(deduced, category, other)
    known_is_exact(deduced, other, category)
  }

  direct = parents.sorted()
  twins = others.sorted()
  findings = placements(category, direct, twins)
  proof parents_are_derived(stated, category, direct, twins, findings)
  findings
}

proof fn parents_are_derived(
  stated: Definitions,
  category: TermId,
  parents: [TermId],
  equivalents: [TermId],
  findings: [Finding],
) {
  require lose_nothing(stated, none_hidden, category, parents)
  require every parent in parents { is_parent(stated, none_hidden, category, parent) }
  require every other in equivalents { is_equivalent(stated, category, other) }
  require every broad: TermId {
    findings.has(:falls_under(category, broad)) == (parents.has(broad) or equivalents.has(broad))
  }

  spec derived = derived_above(stated, category, findings)
  claim every broad in derived { is_parent(stated, none_hidden, category, broad) }
  claim lose_nothing(stated, none_hidden, category, derived)

  prove every broad: TermId { derived.has(broad) == parents.has(broad) }
}

fn placements(category: TermId, parents: [TermId], equivalents: [TermId]) -> List<Finding> {
  claim result.size == parents.size + 2 * equivalents.size
  claim every finding: Finding {
    result.has(finding)
      == (finding is :falls_under(narrow, broad)
        and ((narrow == category and (parents.has(broad) or equivalents.has(broad)))
          or (broad == category and equivalents.has(narrow))))
  }

  var findings = parents.map(parent => Finding.falls_under(category, parent))
  for at, other in equivalents {
    // The findings are those for the parents, and for the equivalents so far.
    invariant every finding: Finding {
      findings.has(finding)
        == (finding is :falls_under(narrow, broad)
          and ((narrow == category and (parents.has(broad) or equivalents[..at].has(broad)))
            or (broad == category and equivalents[..at].has(narrow))))
    }

    findings.append([:falls_under(category, other), :falls_under(other, category)])
  }

  findings
}
