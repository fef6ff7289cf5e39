// Applies the rules to the definitions until nothing new follows.
import ./bounds { are_within, facts_are_few, is_within, most_facts, step_stays_within, terms_in }
import ./definitions { Definitions }
import ./facts { Facts, covers, has_subjects, is_closed, is_ready }
import ./inference { Fact, Step, derivation_grows, is_allowed, is_concluded, is_derivation }
import ./matcher { Matcher }
import ./terms { TermId }

pub fn saturate(stated: Definitions) -> Facts {
  // Every fact traces back to the definitions.
  claim is_derivation(stated, result.steps)
  claim has_subjects(stated, result) and is_closed(stated, result)

  // It ends because it runs out of facts to deduce, and not by filling the memory.
  claim terminates
  claim are_within(stated, result.steps) and result.steps.size <= most_facts(stated)

  matcher = Matcher.new(stated)
  waiting = subjects(stated)
  var known = Facts.new()

  // Finishing one subject before the next keeps its facts close together in memory.
  for at, subject in waiting {
    invariant is_derivation(stated, known.steps) and is_done(stated, known, known.steps.size)
    invariant every earlier in waiting[..at] { known.has(:under(earlier, earlier)) }

    take_up(matcher, edit known, subject)
  }

  proof facts_are_few(stated, known)
  known
}

fn subjects(stated: Definitions) -> List<TermId> {
  claim every id: TermId {
    match stated.terms.get(id) {
      some(:category(_)) => result.has(id)
      some(:related(_, kind)) => result.has(kind)
      else => true
    }
  }

  claim every subject in result { stated.terms.get(subject) is not none }

  stated.terms.ids().filter_map(id => match stated.terms.get(id) {
    some(:category(_)) => id
    some(:related(_, kind)) => kind
    else => none
  })
}

// The steps are also the queue: the first `done` have had their consequences drawn.
fn take_up(matcher: Matcher, edit known: Facts, subject: TermId) {
  proved require is_derivation(matcher.stated, known.steps)
  proved require is_done(matcher.stated, known, known.steps.size)
  proved require are_within(matcher.stated, known.steps) and terms_in(matcher.stated).has(subject)

  claim terminates
  claim is_derivation(matcher.stated, known.steps) and are_within(matcher.stated, known.steps)
  claim is_done(matcher.stated, known, known.steps.size)
  claim keeps_facts(old known, known) and known.has(:under(subject, subject))

  var done = known.steps.size
  record(matcher.stated, edit known, [:itself(subject)])
  while done < known.steps.size {
    invariant are_within(matcher.stated, known.steps)
    decreases most_facts(matcher.stated) - done

    proof facts_are_few(matcher.stated, known)
    draw_consequences(matcher, edit known, done)
    done += 1
  }
}

fn draw_consequences(matcher: Matcher, edit known: Facts, done: Size) {
  proved require done < known.steps.size and are_within(matcher.stated, known.steps)
  proved require is_derivation(matcher.stated, known.steps) and is_done(matcher.stated, known, done)

  claim is_derivation(matcher.stated, known.steps) and is_done(matcher.stated, known, done + 1)
  claim keeps_facts(old known, known) and done < known.steps.size
  claim are_within(matcher.stated, known.steps)

  fact = known.steps[done].conclusion()
  next = matcher.steps_from(known, fact)
  prove every step in next { is_within(matcher.stated, step.conclusion()) } by {
    step_stays_within(matcher.stated, known, step)
  }

  spec before = known
  record(matcher.stated, edit known, next)

  // Take any step whose premises are all done now.
  prove every step: Step {
    if is_due(matcher.stated, known.steps, done + 1, step) { known.has(step.conclusion()) }
  } by {
    prove every premise in step.premises() { is_concluded(before.steps, done + 1, premise) }

    // The matcher just found it, or another with the same conclusion.
    prove if step.premises().has(fact) { covers(next, step) }

    // Or its conclusion was already known.
    prove if not step.premises().has(fact) { is_due(matcher.stated, before.steps, done, step) }
  }
}

fn record(stated: Definitions, edit known: Facts, steps: [Step]) {
  proved require is_derivation(stated, known.steps)
  proved require every step in steps { is_ready(stated, known, step) }

  claim is_derivation(stated, known.steps)
  claim (old known).steps.is_prefix_of(known.steps) and keeps_facts(old known, known)
  claim every step in steps { known.has(step.conclusion()) }
  claim every step in known.steps { (old known).steps.has(step) or steps.has(step) }

  for step in steps {
    proof derivation_grows(stated, known.steps, step)
    known.add(step)
  }
}

spec fn keeps_facts(before: Facts, after: Facts) -> Bool {
  every fact: Fact {
    if before.has(fact) { after.has(fact) }
  }
}

// Whether all that follows in one step from the first `count` facts is known.
spec fn is_done(stated: Definitions, known: Facts, count: Int) -> Bool {
  every step: Step {
    if is_due(stated, known.steps, count, step) { known.has(step.conclusion()) }
  }
}

spec fn is_due(stated: Definitions, steps: [Step], count: Int, step: Step) -> Bool {
  step is not :itself(_)
    and is_allowed(stated, step)
    and every premise in step.premises() { is_concluded(steps, count, premise) }
}
