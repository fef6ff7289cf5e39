// Applies the rules to the definitions until nothing new follows.
import ./definitions { Chain, Definitions, Exclusion, LineNumber }
import ./facts { Facts }
import ./multimap { Multimap }
import ./inference { Fact, Step }
import ./terms { RelationId, TermId }

// Finds the statements and the terms that a new fact may set off.
type Index {
  broader: Multimap<TermId, TermId> = Multimap(),
  rights: Multimap<TermId, TermId> = Multimap(),  // From "A and B", B is under the key A.
  lefts: Multimap<TermId, TermId> = Multimap(),
  relations: Multimap<TermId, RelationId> = Multimap(),  // From "r some A", r is under the key A.
  exclusive_lines: Multimap<TermId, LineNumber> = Multimap(),
  exclusive_kinds: Multimap<LineNumber, TermId> = Multimap(),
  broader_relations: Multimap<RelationId, RelationId> = Multimap(),
  chains_by_first: Multimap<RelationId, Chain> = Multimap(),
  chains_by_second: Multimap<RelationId, Chain> = Multimap(),
}

// The definitions, with all that follows from them.
pub type Deductions { pub readonly stated: Definitions, pub readonly known: Facts }

pub fn deduce(take stated: Definitions) -> Deductions {
  known = saturate(stated)
  Deductions { stated, known }
}

// Whether nothing could belong to the category.
pub fn Deductions.is_impossible(self, category: TermId) -> Bool {
  @known.has(:impossible(category))
}

// Whether every listing in `narrow` has to be in `broad`, as it does if there can't be any.
pub fn Deductions.falls_under(self, narrow: TermId, broad: TermId) -> Bool {
  @known.has(:under(narrow, broad)) or @is_impossible(narrow)
}

// Returns the categories that a possible category falls under, including itself.
pub fn Deductions.categories_over(self, category: TermId) -> List<TermId> {
  @known.kinds_of(category).filter(kind => @stated.is_category(kind))
}

fn saturate(stated: Definitions) -> Facts {
  index = index_of(stated)
  var known = Facts.new(), done = 0

  // Finishing one subject before the next keeps its facts close together in memory.
  for subject in subjects(stated) {
    known.add(:itself(subject))
    while done < known.steps.size {
      next = consequences(stated, index, known, known.steps[done].conclusion())
      for step in next { known.add(step) }
      done += 1
    }
  }

  known
}

// Facts are needed about the categories, and about whatever comes after a "some".
fn subjects(stated: Definitions) -> List<TermId> {
  stated.terms.ids().filter_map(id => match stated.terms.get(id) {
    some(:category(_)) => id
    some(:related(_, kind)) => kind
    else => none
  })
}

fn index_of(stated: Definitions) -> Index {
  var index = Index {}
  for inclusion, _ in stated.inclusions { index.broader.add(inclusion.narrow, inclusion.broad) }
  for exclusion in stated.exclusions {
    index.exclusive_lines.add(exclusion.kind, exclusion.line)
    index.exclusive_kinds.add(exclusion.line, exclusion.kind)
  }

  for rule, _ in stated.implications { index.broader_relations.add(rule.narrow, rule.broad) }
  for chain, _ in stated.chains {
    index.chains_by_first.add(chain.first, chain)
    index.chains_by_second.add(chain.second, chain)
  }

  for id in stated.terms.ids() {
    match stated.terms.get(id) {
      some(:both(left, right)) => {
        index.rights.add(left, right)
        index.lefts.add(right, left)
      }
      some(:related(relation, kind)) => index.relations.add(kind, relation)
      else => {}
    }
  }

  index
}

// Returns the steps that have this fact as one premise, and a known fact as any other.
fn consequences(stated: Definitions, index: Index, known: Facts, fact: Fact) -> List<Step> {
  match fact {
    :under(subject, kind) => {
      index.broader.get(kind).map(broad => Step.stated(subject, kind, broad))
        + steps_from_form(stated, subject, kind)
        + steps_to_anything(stated, subject, kind)
        + joins_as_left(stated, index, known, subject, kind)
        + joins_as_right(stated, index, known, subject, kind)
        + folds_of_kind(stated, index, known, subject, kind)
        + clashes(stated, index, known, subject, kind)
    }
    :link(subject, relation, target) => {
      folds_of_link(stated, known, subject, relation, target)
        + index.broader_relations.get(relation)
          .map(broad => Step.implied(subject, relation, target, broad))
        + chains_as_first(index, known, subject, relation, target)
        + chains_as_second(index, known, subject, relation, target)
        + if known.has(:impossible(target)) {
          [Step.impossible_part(subject, relation, target)]
        } else {
          []
        }
    }
    :impossible(target) => {
      known.links_to(target)
        .map(source => Step.impossible_part(source.term, source.relation, target))
    }
  }
}

fn steps_from_form(stated: Definitions, subject: TermId, kind: TermId) -> List<Step> {
  match stated.terms.get(kind) {
    some(:both(left, right)) => [:split(subject, kind, left), :split(subject, kind, right)]
    some(:related(relation, target)) => [:unfolded(subject, kind, relation, target)]
    some(:nothing) => [:nothing(subject, kind)]
    else => []
  }
}

fn steps_to_anything(stated: Definitions, subject: TermId, kind: TermId) -> List<Step> {
  if subject == kind and stated.terms.id_of(:anything) is some(whole) {
    [:anything(subject, whole)]
  } else {
    []
  }
}

fn joins_as_left(
  stated: Definitions,
  index: Index,
  known: Facts,
  subject: TermId,
  left: TermId,
) -> List<Step> {
  shorter(index.rights.get(left), known.kinds_of(subject))
    .filter_map(right => join(stated, known, subject, left, right))
}

fn joins_as_right(
  stated: Definitions,
  index: Index,
  known: Facts,
  subject: TermId,
  right: TermId,
) -> List<Step> {
  shorter(index.lefts.get(right), known.kinds_of(subject))
    .filter_map(left => join(stated, known, subject, left, right))
}

fn join(stated: Definitions, known: Facts, subject: TermId, left: TermId, right: TermId) -> Step? {
  whole = try stated.terms.id_of(:both(left, right))
  if known.has(:under(subject, left)) and known.has(:under(subject, right)) {
    :joined(subject, left, right, whole)
  } else {
    none
  }
}

// What's in both lists can be found by searching either. A broad kind such as Bundle may be part of
// thousands of definitions, which would be too many to try for each category below it.
fn shorter(a: [TermId], b: [TermId]) -> [TermId] {
  if a.size <= b.size { a } else { b }
}

fn folds_of_kind(
  stated: Definitions,
  index: Index,
  known: Facts,
  target: TermId,
  kind: TermId,
) -> List<Step> {
  if index.relations.get(kind).is_empty() { return [] }
  known.links_to(target)
    .filter_map(source => fold(stated, source.term, source.relation, target, kind))
}

fn folds_of_link(
  stated: Definitions,
  known: Facts,
  subject: TermId,
  relation: RelationId,
  target: TermId,
) -> List<Step> {
  known.kinds_of(target).filter_map(kind => fold(stated, subject, relation, target, kind))
}

fn fold(
  stated: Definitions,
  subject: TermId,
  relation: RelationId,
  target: TermId,
  kind: TermId,
) -> Step? {
  :folded(subject, relation, target, kind, try stated.terms.id_of(:related(relation, kind)))
}

fn clashes(
  stated: Definitions,
  index: Index,
  known: Facts,
  subject: TermId,
  kind: TermId,
) -> List<Step> {
  index.exclusive_lines.get(kind).flat_map(line => {
    shorter(index.exclusive_kinds.get(line), known.kinds_of(subject))
      .filter(
        other => other != kind
          and stated.exclusions.has(Exclusion { line, kind: other })
          and known.has(:under(subject, other))
      )
      .map(other => Step.excluded(subject, other, kind, line))
  })
}

fn chains_as_first(
  index: Index,
  known: Facts,
  subject: TermId,
  first: RelationId,
  middle: TermId,
) -> List<Step> {
  index.chains_by_first.get(first).flat_map(chain => {
    known.links_from(middle)
      .filter(target => target.relation == chain.second)
      .map(target => Step.chained(subject, middle, target.term, chain))
  })
}

fn chains_as_second(
  index: Index,
  known: Facts,
  middle: TermId,
  second: RelationId,
  target: TermId,
) -> List<Step> {
  index.chains_by_second.get(second).flat_map(chain => {
    known.links_to(middle)
      .filter(source => source.relation == chain.first)
      .map(source => Step.chained(source.term, middle, target, chain))
  })
}
