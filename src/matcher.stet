// Finds the steps that a new fact makes possible, without searching all of the definitions.
import ./conditions { Conditions, Side }
import ./definitions { Chain, Definitions, Implication, Inclusion }
import ./exclusive_lines { ExclusiveLines }
import ./facts { Facts, Neighbor, are_ready, covers, is_ready }
import ./inference { Fact, Step, is_allowed }
import ./multimap { Multimap }
import ./terms { RelationId, TermId, shorter }

pub type Matcher {
  pub readonly stated: read Definitions,
  broader: Multimap<TermId, TermId>,
  conditions: Conditions,
  exclusive_lines: ExclusiveLines,
  broader_relations: Multimap<RelationId, RelationId>,
  chains_by_first: Multimap<RelationId, Chain>,
  chains_by_second: Multimap<RelationId, Chain>,
}
  // The indexes hold just what was stated.
  claim every rule: Inclusion {
    @broader.get(rule.narrow).has(rule.broad) == @stated.inclusions.has(rule)
  }
  claim identical(@conditions.stated, @stated) and identical(@exclusive_lines.stated, @stated)
  claim every rule: Implication {
    @broader_relations.get(rule.narrow).has(rule.broad) == @stated.implications.has(rule)
  }
  claim every first: RelationId {
    every chain: Chain {
      @chains_by_first.get(first).has(chain) == (chain.first == first and @stated.chains.has(chain))
    }
  }
  claim every second: RelationId {
    every chain: Chain {
      @chains_by_second.get(second).has(chain)
        == (chain.second == second and @stated.chains.has(chain))
    }
  }

pub fn Matcher.new(stated: Definitions) -> Matcher {
  claim identical(result.stated, stated)

  Matcher {
    stated,
    broader: Multimap.of(stated.inclusions.keys().map(rule => (rule.narrow, rule.broad))),
    conditions: Conditions.new(stated),
    exclusive_lines: ExclusiveLines.new(stated),
    broader_relations: Multimap.of(
      stated.implications.keys().map(rule => (rule.narrow, rule.broad))
    ),
    chains_by_first: Multimap.of(stated.chains.keys().map(chain => (chain.first, chain))),
    chains_by_second: Multimap.of(stated.chains.keys().map(chain => (chain.second, chain))),
  }
}

// Whether these steps could all be taken now, and conclude all that any such step does that the
// fact is a premise of.
pub spec fn are_all_from(stated: Definitions, known: Facts, fact: Fact, steps: [Step]) -> Bool {
  are_ready(stated, known, steps) and every step: Step {
    if is_ready(stated, known, step) and step.premises().has(fact) { covers(steps, step) }
  }
}

// The premise that a step with two has on this side.
spec fn premise_on(step: Step, side: Side) -> Fact? {
  match side {
    :left => step.premises().get(0)
    :right => step.premises().get(1)
  }
}

pub fn Matcher.steps_from(self, known: Facts, fact: Fact) -> List<Step> {
  proved require known.has(fact)

  claim are_all_from(@stated, known, fact, result)

  match fact {
    :under(subject, kind) => @steps_from_kind(known, subject, kind)
    :link(subject, relation, target) => @steps_from_link(known, subject, relation, target)
    :impossible(target) => @steps_from_impossible(known, target)
  }
}

fn Matcher.steps_from_kind(self, known: Facts, subject: TermId, kind: TermId) -> List<Step> {
  proved require known.has(:under(subject, kind))

  claim are_all_from(@stated, known, :under(subject, kind), result)

  // This runs for nearly every fact, and appending is quicker here than joining the lists with +.
  var steps = @stated_steps(subject, kind)
  steps.append(@steps_from_form(subject, kind))
  steps.append(@steps_to_anything(subject, kind))
  steps.append(@joins(known, subject, kind, :left))
  steps.append(@joins(known, subject, kind, :right))
  steps.append(@folds_of_kind(known, subject, kind))
  steps.append(@exclusive_lines.clashes(known, subject, kind))

  prove every step: Step {
    if is_ready(@stated, known, step) and step.premises().has(:under(subject, kind)) {
      covers(steps, step)
    }
  }

  steps
}

fn Matcher.steps_from_link(
  self,
  known: Facts,
  subject: TermId,
  relation: RelationId,
  target: TermId,
) -> List<Step> {
  proved require known.has(:link(subject, relation, target))

  claim are_all_from(@stated, known, :link(subject, relation, target), result)

  var steps = @implied_steps(subject, relation, target)
  steps.append(@folds_of_link(known, subject, relation, target))
  steps.append(@chains(known, subject, relation, target, :left))
  steps.append(@chains(known, subject, relation, target, :right))
  if known.has(:impossible(target)) { steps.push(:impossible_part(subject, relation, target)) }

  prove every step: Step {
    if is_ready(@stated, known, step) and step.premises().has(:link(subject, relation, target)) {
      steps.has(step)
    }
  }

  steps
}

fn Matcher.steps_from_impossible(self, known: Facts, target: TermId) -> List<Step> {
  proved require known.has(:impossible(target))

  claim are_all_from(@stated, known, :impossible(target), result)

  known.links_to(target).map(source => Step.impossible_part(source.term, source.relation, target))
}

fn Matcher.stated_steps(self, subject: TermId, narrow: TermId) -> List<Step> {
  claim every step: Step {
    result.has(step)
      == (step is :stated(..)
        and step.premises()[0] == :under(subject, narrow)
        and is_allowed(@stated, step))
  }

  @broader.get(narrow).map(broad => Step.stated(subject, narrow, broad))
}

fn Matcher.implied_steps(self, subject: TermId, narrow: RelationId, target: TermId) -> List<Step> {
  claim every step: Step {
    result.has(step)
      == (step is :implied(..)
        and step.premises()[0] == :link(subject, narrow, target)
        and is_allowed(@stated, step))
  }

  @broader_relations.get(narrow).map(broad => Step.implied(subject, narrow, target, broad))
}

fn Matcher.steps_from_form(self, subject: TermId, kind: TermId) -> List<Step> {
  claim every step: Step {
    result.has(step)
      == (step is :split(..) | :unfolded(..) | :nothing(..)
        and step.premises()[0] == :under(subject, kind)
        and is_allowed(@stated, step))
  }

  match @stated.terms.get(kind) {
    some(:both(left, right)) => [:split(subject, kind, left), :split(subject, kind, right)]
    some(:related(relation, target)) => [:unfolded(subject, kind, relation, target)]
    some(:nothing) => [:nothing(subject, kind)]
    else => []
  }
}

fn Matcher.steps_to_anything(self, subject: TermId, kind: TermId) -> List<Step> {
  claim every step: Step {
    result.has(step)
      == (step is :anything(..)
        and step.premises()[0] == :under(subject, kind)
        and is_allowed(@stated, step))
  }

  if subject != kind { return [] }
  [:anything(subject, @stated.terms.id_of(:anything) else return [])]
}

// Returns the steps that build an "A and B" which has the kind on this side.
fn Matcher.joins(self, known: Facts, subject: TermId, kind: TermId, side: Side) -> List<Step> {
  proved require known.has(:under(subject, kind))

  claim are_ready(@stated, known, result)
  claim every step: Step {
    if step is :joined(..)
        and premise_on(step, side) == :under(subject, kind)
        and is_ready(@stated, known, step) {
      result.has(step)
    }
  }

  partners = @conditions.partners(kind, side)
  if partners.is_empty() { return [] }

  others = shorter(partners, known.kinds_of(subject))
  prove every step: Step {
    if step is :joined(_, left, right, _)
        and premise_on(step, side) == :under(subject, kind)
        and is_ready(@stated, known, step) {
      @join(known, subject, left, right) == step and match side {
        :left => left == kind and others.has(right)
        :right => right == kind and others.has(left)
      }
    }
  }

  others.filter_map(other => match side {
    :left => @join(known, subject, kind, other)
    :right => @join(known, subject, other, kind)
  })
}

fn Matcher.join(self, known: Facts, subject: TermId, left: TermId, right: TermId) -> Step? {
  claim every step: Step {
    (result == step)
      == (step is :joined(_, _, _, whole)
        and step == :joined(subject, left, right, whole)
        and is_ready(@stated, known, step))
  }

  whole = try @conditions.id_of(:both(left, right))
  if not (known.has(:under(subject, left)) and known.has(:under(subject, right))) { return none }
  :joined(subject, left, right, whole)
}

// Unlike those of a join or a chain, the two premises of a fold are different sorts of fact, and
// each finds the other in its own index. So each has its own function.
fn Matcher.folds_of_kind(self, known: Facts, target: TermId, kind: TermId) -> List<Step> {
  proved require known.has(:under(target, kind))

  claim are_ready(@stated, known, result)
  claim every step: Step {
    if step is :folded(..)
        and step.premises()[1] == :under(target, kind)
        and is_ready(@stated, known, step) {
      result.has(step)
    }
  }

  if @conditions.relations_to(kind).is_empty() { return [] }
  prove every step: Step {
    if step is :folded(subject, relation, _, _, _)
        and step.premises()[1] == :under(target, kind)
        and is_ready(@stated, known, step) {
      known.links_to(target).has(Neighbor { relation, term: subject })
        and @fold(subject, relation, target, kind) == step
    }
  }

  known.links_to(target).filter_map(source => @fold(source.term, source.relation, target, kind))
}

fn Matcher.folds_of_link(
  self,
  known: Facts,
  subject: TermId,
  relation: RelationId,
  target: TermId,
) -> List<Step> {
  proved require known.has(:link(subject, relation, target))

  claim are_ready(@stated, known, result)
  claim every step: Step {
    if step is :folded(..)
        and step.premises()[0] == :link(subject, relation, target)
        and is_ready(@stated, known, step) {
      result.has(step)
    }
  }

  known.kinds_of(target).filter_map(kind => @fold(subject, relation, target, kind))
}

fn Matcher.fold(
  self,
  subject: TermId,
  relation: RelationId,
  target: TermId,
  kind: TermId,
) -> Step? {
  claim every step: Step {
    (result == step)
      == (step is :folded(_, _, _, _, whole)
        and step == :folded(subject, relation, target, kind, whole)
        and is_allowed(@stated, step))
  }

  :folded(subject, relation, target, kind, try @conditions.id_of(:related(relation, kind)))
}

// Returns the steps that follow this link as that side of a chain.
fn Matcher.chains(
  self,
  known: Facts,
  from: TermId,
  relation: RelationId,
  to: TermId,
  side: Side,
) -> List<Step> {
  proved require known.has(:link(from, relation, to))

  claim are_ready(@stated, known, result)
  claim every step: Step {
    if step is :chained(..)
        and premise_on(step, side) == :link(from, relation, to)
        and is_ready(@stated, known, step) {
      result.has(step)
    }
  }

  chains = match side {
    :left => @chains_by_first.get(relation)
    :right => @chains_by_second.get(relation)
  }

  var steps = List<Step>()
  for at, chain in chains {
    invariant every step: Step {
      if step is :chained(_, _, _, done)
          and chains[..at].has(done)
          and premise_on(step, side) == :link(from, relation, to)
          and is_ready(@stated, known, step) {
        steps.has(step)
      }
    }

    steps.append(@steps_by_chain(known, from, to, chain, side))
  }

  steps
}

fn Matcher.steps_by_chain(
  self,
  known: Facts,
  from: TermId,
  to: TermId,
  chain: Chain,
  side: Side,
) -> List<Step> {
  spec link = Fact.link(from, if side == :left { chain.first } else { chain.second }, to)
  proved require known.has(link), @stated.chains.has(chain)

  claim are_ready(@stated, known, result)
  claim every step: Step {
    if step is :chained(_, _, _, used)
        and used == chain
        and premise_on(step, side) == link
        and is_ready(@stated, known, step) {
      result.has(step)
    }
  } by {
    if step is :chained(subject, _, target, _) {
      prove side == :right
        or known.links_from(to).has(Neighbor { relation: chain.second, term: target })
      prove side == :left
        or known.links_to(from).has(Neighbor { relation: chain.first, term: subject })
    }
  }

  match side {
    :left => known.links_from(to).filter_map(next => {
      if next.relation == chain.second { Step.chained(from, to, next.term, chain) } else { none }
    })
    :right => known.links_to(from).filter_map(previous => {
      if previous.relation == chain.first {
        Step.chained(previous.term, from, to, chain)
      } else {
        none
      }
    })
  }
}
