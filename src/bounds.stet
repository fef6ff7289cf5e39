// Proves that there are only so many facts to deduce. The rules make up no new term or relation,
// and no fact is recorded twice.
import ./definitions { Definitions }
import ./facts { Facts, is_ready }
import ./inference { Fact, Step }
import ./terms { RelationId, TermId }

// The terms and relations that a fact can be about. Those that rules name are added, so that
// nothing has to be assumed of the parser.
pub spec fn terms_in(stated: Definitions) -> [TermId] {
  claim every id: TermId {
    if stated.terms.get(id) is not none { result.has(id) }
  } by {
    prove range_list(0, stated.terms.count())[Int(id)] == Int(id)
    prove result[Int(id)] == id
  }

  claim every rule, _ in stated.inclusions { result.has(rule.broad) }

  range_list(0, stated.terms.count()).map(at => TermId(u32.wrap(at)))
    + stated.inclusions.entry_list().map(entry => entry.key.broad)
}

pub spec fn relations_in(stated: Definitions) -> [RelationId] {
  claim every id: TermId {
    if stated.terms.get(id) is some(:related(relation, _)) { result.has(relation) }
  }

  claim every rule, _ in stated.implications { result.has(rule.broad) }
  claim every chain, _ in stated.chains { result.has(chain.whole) }

  stated.terms.list.filter_map(term => if term is :related(relation, _) { relation } else { none })
    + stated.implications.entry_list().map(entry => entry.key.broad)
    + stated.chains.entry_list().map(entry => entry.key.whole)
}

// A term can be impossible, and it can be under any term, or linked to it by any relation.
pub spec fn most_facts(stated: Definitions) -> Int {
  terms = terms_in(stated).size
  terms * (1 + terms * (1 + relations_in(stated).size))
}

pub spec fn is_within(stated: Definitions, fact: Fact) -> Bool {
  is_made_of(terms_in(stated), relations_in(stated), fact)
}

pub spec fn are_within(stated: Definitions, steps: [Step]) -> Bool {
  every step in steps { is_within(stated, step.conclusion()) }
}

spec fn is_made_of(terms: [TermId], relations: [RelationId], fact: Fact) -> Bool {
  match fact {
    :under(subject, kind) => terms.has(subject) and terms.has(kind)
    :link(subject, relation, target) => {
      terms.has(subject) and relations.has(relation) and terms.has(target)
    }
    :impossible(subject) => terms.has(subject)
  }
}

pub proof fn step_stays_within(stated: Definitions, known: Facts, step: Step) {
  require are_within(stated, known.steps), is_ready(stated, known, step), step is not :itself(_)

  claim is_within(stated, step.conclusion())
}

pub proof fn facts_are_few(stated: Definitions, known: Facts) {
  require are_within(stated, known.steps)

  claim known.steps.size <= most_facts(stated)

  terms = terms_in(stated)
  pigeonhole(known.steps, step => step.conclusion(), all_facts(terms, terms, relations_in(stated)))
}

spec fn all_facts(subjects: [TermId], terms: [TermId], relations: [RelationId]) -> [Fact] {
  claim result.size == subjects.size * (1 + terms.size * (1 + relations.size))
  claim every fact: Fact {
    if is_made_of(terms, relations, fact) and subjects.has(subject_of(fact)) { result.has(fact) }
  }

  last = subjects.last() else return []
  all_facts(subjects[..subjects.size - 1], terms, relations)
    + [Fact.impossible(last)]
    + facts_from(last, terms, relations)
}

spec fn facts_from(subject: TermId, targets: [TermId], relations: [RelationId]) -> [Fact] {
  claim result.size == targets.size * (1 + relations.size)
  claim every target in targets {
    result.has(:under(subject, target))
      and every relation in relations { result.has(:link(subject, relation, target)) }
  }

  last = targets.last() else return []
  facts_from(subject, targets[..targets.size - 1], relations)
    + [Fact.under(subject, last)]
    + relations.map(relation => Fact.link(subject, relation, last))
}

spec fn subject_of(fact: Fact) -> TermId {
  match fact {
    :under(subject, _) | :link(subject, _, _) | :impossible(subject) => subject
  }
}
