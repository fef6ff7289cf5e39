// The rules of inference: the facts that can be deduced, and the steps that deduce them.
import ./conditions { is_condition }
import ./definitions { Chain, Definitions, Exclusion, Implication, Inclusion, LineNumber }
import ./terms { RelationId, TermId }

// Each fact is about every listing that fits its subject.
pub type Fact =
  | under(subject: TermId, kind: TermId)
  | link(subject: TermId, relation: RelationId, target: TermId)
  | impossible(subject: TermId)

// One use of a rule. No rule has the absence of a fact among its premises.
pub type Step =
  | itself(subject: TermId)
  | anything(subject: TermId, whole: TermId)
  | stated(subject: TermId, narrow: TermId, broad: TermId)
  | split(subject: TermId, whole: TermId, part: TermId)
  | joined(subject: TermId, left: TermId, right: TermId, whole: TermId)
  | unfolded(subject: TermId, whole: TermId, relation: RelationId, target: TermId)
  | folded(subject: TermId, relation: RelationId, target: TermId, kind: TermId, whole: TermId)
  | implied(subject: TermId, narrow: RelationId, target: TermId, broad: RelationId)
  | chained(subject: TermId, middle: TermId, target: TermId, chain: Chain)
  | nothing(subject: TermId, kind: TermId)
  | excluded(subject: TermId, first: TermId, second: TermId, line: LineNumber)
  | impossible_part(subject: TermId, relation: RelationId, target: TermId)

pub fn Step.premises(self) -> List<Fact> {
  match self {
    :itself(_) => []
    :anything(subject, _) => [:under(subject, subject)]
    :stated(subject, narrow, _) => [:under(subject, narrow)]
    :split(subject, whole, _) => [:under(subject, whole)]
    :joined(subject, left, right, _) => [:under(subject, left), :under(subject, right)]
    :unfolded(subject, whole, _, _) => [:under(subject, whole)]
    :folded(subject, relation, target, kind, _) => {
      [:link(subject, relation, target), :under(target, kind)]
    }
    :implied(subject, narrow, target, _) => [:link(subject, narrow, target)]
    :chained(subject, middle, target, chain) => {
      [:link(subject, chain.first, middle), :link(middle, chain.second, target)]
    }
    :nothing(subject, kind) => [:under(subject, kind)]
    :excluded(subject, first, second, _) => [:under(subject, first), :under(subject, second)]
    :impossible_part(subject, relation, target) => {
      [:link(subject, relation, target), :impossible(target)]
    }
  }
}

pub fn Step.conclusion(self) -> Fact {
  match self {
    :itself(subject) => :under(subject, subject)
    :anything(subject, whole) => :under(subject, whole)
    :stated(subject, _, broad) => :under(subject, broad)
    :split(subject, _, part) => :under(subject, part)
    :joined(subject, _, _, whole) => :under(subject, whole)
    :unfolded(subject, _, relation, target) => :link(subject, relation, target)
    :folded(subject, _, _, _, whole) => :under(subject, whole)
    :implied(subject, _, target, broad) => :link(subject, broad, target)
    :chained(subject, _, target, chain) => :link(subject, chain.whole, target)
    :nothing(subject, _) => :impossible(subject)
    :excluded(subject, _, _, _) => :impossible(subject)
    :impossible_part(subject, _, _) => :impossible(subject)
  }
}

// Whether the definitions say what the step takes them to say. A description is only built
// from its parts if it's a condition.
pub spec fn is_allowed(stated: Definitions, step: Step) -> Bool {
  match step {
    :itself(_) | :impossible_part(_, _, _) => true
    :anything(_, whole) => stated.terms.get(whole) == :anything
    :stated(_, narrow, broad) => stated.inclusions.has(Inclusion { narrow, broad })
    :split(_, whole, part) => {
      stated.terms.get(whole) is some(:both(left, right)) and (part == left or part == right)
    }
    :joined(_, left, right, whole) => {
      stated.terms.get(whole) == :both(left, right) and is_condition(stated, whole)
    }
    :unfolded(_, whole, relation, target) => stated.terms.get(whole) == :related(relation, target)
    :folded(_, relation, _, kind, whole) => {
      stated.terms.get(whole) == :related(relation, kind) and is_condition(stated, whole)
    }
    :implied(_, narrow, _, broad) => stated.implications.has(Implication { narrow, broad })
    :chained(_, _, _, chain) => stated.chains.has(chain)
    :nothing(_, kind) => stated.terms.get(kind) == :nothing
    :excluded(_, first, second, line) => {
      first < second
        and stated.exclusions.has(Exclusion { line, kind: first })
        and stated.exclusions.has(Exclusion { line, kind: second })
    }
  }
}

// Whether each step is allowed, and has only premises that earlier steps conclude.
pub spec fn is_derivation(stated: Definitions, steps: [Step]) -> Bool {
  every at, step in steps {
    is_allowed(stated, step)
      and every premise in step.premises() { is_concluded(steps, at, premise) }
  }
}

// Whether one of the first `count` steps concludes the fact.
pub spec fn is_concluded(steps: [Step], count: Int, fact: Fact) -> Bool {
  any at, step in steps { at < count and step.conclusion() == fact }
}

pub proof fn derivation_grows(stated: Definitions, steps: [Step], next: Step) {
  require is_derivation(stated, steps), is_allowed(stated, next)
  require every premise in next.premises() { is_concluded(steps, steps.size, premise) }

  claim is_derivation(stated, steps + [next])
}
