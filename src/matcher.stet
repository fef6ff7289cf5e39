// Finds the steps that a new fact makes possible, without searching all of the definitions.
import ./definitions { Chain, Definitions, Exclusion, LineNumber }
import ./facts { Facts }
import ./inference { Fact, Step }
import ./multimap { Multimap }
import ./terms { RelationId, TermId }

pub type Matcher {
  pub readonly stated: read Definitions,
  broader: Multimap<TermId, TermId>,
  rights: Multimap<TermId, TermId>,  // From "A and B", B is under the key A.
  lefts: Multimap<TermId, TermId>,
  relations: Multimap<TermId, RelationId>,  // From "r some A", r is under the key A.
  exclusive_lines: Multimap<TermId, LineNumber>,
  exclusive_kinds: Multimap<LineNumber, TermId>,
  broader_relations: Multimap<RelationId, RelationId>,
  chains_by_first: Multimap<RelationId, Chain>,
  chains_by_second: Multimap<RelationId, Chain>,
}

pub fn Matcher.new(stated: Definitions) -> Matcher {
  pairs = stated.terms.list.filter_map(term => if term is :both(left, right) {
    (left, right)
  } else {
    none
  })

  parts = stated.terms.list.filter_map(term => if term is :related(relation, kind) {
    (kind, relation)
  } else {
    none
  })

  Matcher {
    stated,
    broader: Multimap.of(stated.inclusions.keys().map(rule => (rule.narrow, rule.broad))),
    rights: Multimap.of(pairs),
    lefts: Multimap.of(pairs.map(((left, right)) => (right, left))),
    relations: Multimap.of(parts),
    exclusive_lines: Multimap.of(stated.exclusions.keys().map(each => (each.kind, each.line))),
    exclusive_kinds: Multimap.of(stated.exclusions.keys().map(each => (each.line, each.kind))),
    broader_relations: Multimap.of(
      stated.implications.keys().map(rule => (rule.narrow, rule.broad))
    ),
    chains_by_first: Multimap.of(stated.chains.keys().map(chain => (chain.first, chain))),
    chains_by_second: Multimap.of(stated.chains.keys().map(chain => (chain.second, chain))),
  }
}

// Returns the steps that have this fact as one premise, and a known fact as any other.
pub fn Matcher.steps_from(self, known: Facts, fact: Fact) -> List<Step> {
  match fact {
    :under(subject, kind) => {
      @broader.get(kind).map(broad => Step.stated(subject, kind, broad))
        + @steps_from_form(subject, kind)
        + @steps_to_anything(subject, kind)
        + @joins_as_left(known, subject, kind)
        + @joins_as_right(known, subject, kind)
        + @folds_of_kind(known, subject, kind)
        + @clashes(known, subject, kind)
    }
    :link(subject, relation, target) => {
      @folds_of_link(known, subject, relation, target)
        + @broader_relations.get(relation)
          .map(broad => Step.implied(subject, relation, target, broad))
        + @chains_as_first(known, subject, relation, target)
        + @chains_as_second(known, subject, relation, target)
        + if known.has(:impossible(target)) {
          [Step.impossible_part(subject, relation, target)]
        } else {
          []
        }
    }
    :impossible(target) => {
      known.links_to(target)
        .map(source => Step.impossible_part(source.term, source.relation, target))
    }
  }
}

fn Matcher.steps_from_form(self, subject: TermId, kind: TermId) -> List<Step> {
  match @stated.terms.get(kind) {
    some(:both(left, right)) => [:split(subject, kind, left), :split(subject, kind, right)]
    some(:related(relation, target)) => [:unfolded(subject, kind, relation, target)]
    some(:nothing) => [:nothing(subject, kind)]
    else => []
  }
}

fn Matcher.steps_to_anything(self, subject: TermId, kind: TermId) -> List<Step> {
  if subject != kind { return [] }
  [:anything(subject, @stated.terms.id_of(:anything) else return [])]
}

fn Matcher.joins_as_left(self, known: Facts, subject: TermId, left: TermId) -> List<Step> {
  shorter(@rights.get(left), known.kinds_of(subject))
    .filter_map(right => @join(known, subject, left, right))
}

fn Matcher.joins_as_right(self, known: Facts, subject: TermId, right: TermId) -> List<Step> {
  shorter(@lefts.get(right), known.kinds_of(subject))
    .filter_map(left => @join(known, subject, left, right))
}

fn Matcher.join(self, known: Facts, subject: TermId, left: TermId, right: TermId) -> Step? {
  whole = try @stated.terms.id_of(:both(left, right))
  if not (known.has(:under(subject, left)) and known.has(:under(subject, right))) { return none }
  :joined(subject, left, right, whole)
}

// What's in both lists can be found by searching either. A broad kind such as Bundle may be part of
// thousands of definitions, which would be too many to try for each category below it.
fn shorter(a: [TermId], b: [TermId]) -> [TermId] {
  if a.size <= b.size { a } else { b }
}

fn Matcher.folds_of_kind(self, known: Facts, target: TermId, kind: TermId) -> List<Step> {
  if @relations.get(kind).is_empty() { return [] }
  known.links_to(target).filter_map(source => @fold(source.term, source.relation, target, kind))
}

fn Matcher.folds_of_link(
  self,
  known: Facts,
  subject: TermId,
  relation: RelationId,
  target: TermId,
) -> List<Step> {
  known.kinds_of(target).filter_map(kind => @fold(subject, relation, target, kind))
}

fn Matcher.fold(
  self,
  subject: TermId,
  relation: RelationId,
  target: TermId,
  kind: TermId,
) -> Step? {
  :folded(subject, relation, target, kind, try @stated.terms.id_of(:related(relation, kind)))
}

fn Matcher.clashes(self, known: Facts, subject: TermId, kind: TermId) -> List<Step> {
  @exclusive_lines.get(kind).flat_map(line => @clashes_by_line(known, subject, kind, line))
}

fn Matcher.clashes_by_line(
  self,
  known: Facts,
  subject: TermId,
  kind: TermId,
  line: LineNumber,
) -> List<Step> {
  shorter(@exclusive_kinds.get(line), known.kinds_of(subject))
    .filter(other => other != kind and @stated.exclusions.has(Exclusion { line, kind: other }))
    .filter(other => known.has(:under(subject, other)))
    .map(other => Step.excluded(subject, min(kind, other), max(kind, other), line))
}

fn Matcher.chains_as_first(
  self,
  known: Facts,
  subject: TermId,
  first: RelationId,
  middle: TermId,
) -> List<Step> {
  @chains_by_first.get(first).flat_map(chain => chain_ends(known, subject, middle, chain))
}

fn chain_ends(known: Facts, subject: TermId, middle: TermId, chain: Chain) -> List<Step> {
  known.links_from(middle)
    .filter(target => target.relation == chain.second)
    .map(target => Step.chained(subject, middle, target.term, chain))
}

fn Matcher.chains_as_second(
  self,
  known: Facts,
  middle: TermId,
  second: RelationId,
  target: TermId,
) -> List<Step> {
  @chains_by_second.get(second).flat_map(chain => chain_starts(known, middle, target, chain))
}

fn chain_starts(known: Facts, middle: TermId, target: TermId, chain: Chain) -> List<Step> {
  known.links_to(middle)
    .filter(source => source.relation == chain.first)
    .map(source => Step.chained(source.term, middle, target, chain))
}
