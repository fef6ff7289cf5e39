// The facts that have been deduced, each with the first step that reached it.
import ./multimap { Multimap }
import ./definitions { Definitions }
import ./inference { Fact, Step, is_allowed, is_concluded }
import ./terms { RelationId, TermId }

// A link as it's seen from one of its ends.
pub data Neighbor { relation: RelationId, term: TermId }

pub type Facts {
  pub readonly steps: List<Step> = [],
  positions: Map<Fact, Size> = Map(),
  kinds: Multimap<TermId, TermId> = Multimap(),
  sources: Multimap<TermId, Neighbor> = Multimap(),
  targets: Multimap<TermId, Neighbor> = Multimap(),
}
  // The known facts are the conclusions of the steps.
  claim every fact, at in @positions { at < @steps.size and @steps[at].conclusion() == fact }
  claim every at, step in @steps { @positions.get(step.conclusion()) == at }
  // The indexes hold just the known facts.
  claim every subject: TermId {
    every kind: TermId {
      @kinds.get(subject).has(kind) == @positions.has(:under(subject, kind))
    }
  }
  claim every subject: TermId { @kinds.get(subject).all_distinct(kind => kind) }
  claim every target: TermId {
    every source: Neighbor {
      @sources.get(target).has(source)
        == @positions.has(:link(source.term, source.relation, target))
    }
  }
  claim every subject: TermId {
    every target: Neighbor {
      @targets.get(subject).has(target)
        == @positions.has(:link(subject, target.relation, target.term))
    }
  }

pub fn Facts.new() -> Facts {
  claim result.steps.is_empty()

  Facts {}
}

pub fn Facts.has(self, fact: Fact) -> Bool {
  claim result == is_concluded(@steps, @steps.size, fact)

  @positions.has(fact)
}

pub fn Facts.step_for(self, fact: Fact) -> Step {
  require @has(fact)

  claim result.conclusion() == fact and @steps.has(result)

  @steps[@positions[fact]]
}

// Where the fact's step is among the steps.
pub spec fn Facts.position(self, fact: Fact) -> Int {
  claim result >= 0
  claim if @has(fact) { result < @steps.size and @steps[result].conclusion() == fact }
  claim every at, step in @steps { step.conclusion() != fact or at == result }

  @positions.get(fact) else 0
}

// Returns all that the subject is known to fall under.
pub fn Facts.kinds_of(self, subject: TermId) -> [TermId] {
  claim every kind: TermId { result.has(kind) == @has(:under(subject, kind)) }
  claim result.all_distinct(kind => kind)

  @kinds.get(subject)
}

pub fn Facts.links_to(self, target: TermId) -> [Neighbor] {
  claim every subject: TermId {
    every relation: RelationId {
      result.has(Neighbor { relation, term: subject }) == @has(:link(subject, relation, target))
    }
  }

  claim every source in result { @has(:link(source.term, source.relation, target)) }

  @sources.get(target)
}

pub fn Facts.links_from(self, subject: TermId) -> [Neighbor] {
  claim every target: TermId {
    every relation: RelationId {
      result.has(Neighbor { relation, term: target }) == @has(:link(subject, relation, target))
    }
  }

  claim every target in result { @has(:link(subject, target.relation, target.term)) }

  @targets.get(subject)
}

// Records the step, unless its conclusion is already known.
pub fn Facts.add(edit self, step: Step) {
  claim @steps == if (old self).has(step.conclusion()) { old @steps } else { old @steps + [step] }
  claim every fact: Fact {
    @has(fact) == ((old self).has(fact) or fact == step.conclusion())
  }

  fact = step.conclusion()
  if @has(fact) { return }

  @positions[fact] = @steps.size
  @steps.push(step)
  match fact {
    :under(subject, kind) => @kinds.add(subject, kind)
    :link(subject, relation, target) => {
      @sources.add(target, Neighbor { relation, term: subject })
      @targets.add(subject, Neighbor { relation, term: target })
    }
    :impossible(_) => {}
  }
}

// Whether the step could be taken now.
pub spec fn is_ready(stated: Definitions, known: Facts, step: Step) -> Bool {
  // These name each premise, so that other proofs needn't search for them.
  claim if result and step.premises().size > 0 { known.has(step.premises()[0]) }
  claim if result and step.premises().size > 1 { known.has(step.premises()[1]) }

  is_allowed(stated, step) and every premise in step.premises() { known.has(premise) }
}

// Whether they could all be taken now, and none takes up a new subject.
pub spec fn are_ready(stated: Definitions, known: Facts, steps: [Step]) -> Bool {
  every step in steps { is_ready(stated, known, step) and step is not :itself(_) }
}

// Whether the steps include this one. One clash is enough to make its subject impossible, so it
// stands for any other.
pub spec fn covers(steps: [Step], step: Step) -> Bool {
  steps.has(step)
    or (step is :excluded(..) and any found in steps { found.conclusion() == step.conclusion() })
}

// Whether nothing new follows. A subject is only taken up if it's needed, so `itself` doesn't
// count.
pub spec fn is_closed(stated: Definitions, known: Facts) -> Bool {
  every step: Step {
    if step is not :itself(_) and is_ready(stated, known, step) { known.has(step.conclusion()) }
  }
}

// Whether every category has been taken up, and so has whatever comes after a "some".
pub spec fn has_subjects(stated: Definitions, known: Facts) -> Bool {
  every id: TermId {
    match stated.terms.get(id) {
      some(:category(_)) => known.has(:under(id, id))
      some(:related(_, kind)) => known.has(:under(kind, kind))
      else => true
    }
  }
}
