// The facts that have been deduced, each with the first step that reached it.
import ./multimap { Multimap }
import ./inference { Fact, Step }
import ./terms { RelationId, TermId }

// A link as it's seen from one of its ends.
pub data Neighbor { relation: RelationId, term: TermId }

pub type Facts {
  pub readonly steps: List<Step> = [],
  positions: Map<Fact, Size> = Map(),
  kinds: Multimap<TermId, TermId> = Multimap(),
  sources: Multimap<TermId, Neighbor> = Multimap(),
  targets: Multimap<TermId, Neighbor> = Multimap(),
}

pub fn Facts.new() -> Facts { Facts {} }

pub fn Facts.has(self, fact: Fact) -> Bool { @positions.has(fact) }

pub fn Facts.step_for(self, fact: Fact) -> Step {
  require @has(fact)

  @steps[@positions[fact]]
}

// Returns all that the subject is known to fall under.
pub fn Facts.kinds_of(self, subject: TermId) -> [TermId] { @kinds.get(subject) }

pub fn Facts.links_to(self, target: TermId) -> [Neighbor] { @sources.get(target) }

pub fn Facts.links_from(self, subject: TermId) -> [Neighbor] { @targets.get(subject) }

// Records the step, unless its conclusion is already known.
pub fn Facts.add(edit self, step: Step) {
  fact = step.conclusion()
  if @has(fact) { return }

  @positions[fact] = @steps.size
  @steps.push(step)
  match fact {
    :under(subject, kind) => @kinds.add(subject, kind)
    :link(subject, relation, target) => {
      @sources.add(target, Neighbor { relation, term: subject })
      @targets.add(subject, Neighbor { relation, term: target })
    }
    :impossible(_) => {}
  }
}
