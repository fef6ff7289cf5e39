// Picks out the steps that one fact rests on.
import ./inference { Fact, Step, derivation_grows, is_concluded, is_derivation }
import ./reasoner { Deductions }

// Each step comes after those that give its premises, and the last one concludes the goal.
// Returns none if the goal wasn't deduced.
pub fn derive(deduced: Deductions, goal: Fact) -> List<Step>? {
  spec known = deduced.known
  claim terminates
  claim (result is none) == not deduced.known.has(goal)
  claim if result is some(steps) {
    is_derivation(deduced.stated, steps) and steps.last()?.conclusion() == goal
  }

  if not deduced.known.has(goal) { return none }

  // A derivation can be as deep as the hierarchy, so this keeps a stack of its own.
  var steps = List<Step>(), derived = Set<Fact>(), waiting: List<Fact> = [goal]
  while waiting.last() is some(fact) {
    invariant every each in derived { is_concluded(steps, steps.size, each) }
    invariant if waiting.is_empty() {
      steps.last()?.conclusion() == goal
    } else {
      waiting[0] == goal
    }

    // Each fact that's waiting was deduced before those under it in the stack, so none is there
    // twice.
    invariant every at, each in waiting {
      known.has(each)
        and not derived.has(each)
        and every below in 0..at { known.position(each) < known.position(waiting[below]) }
    }

    decreases (
      known.steps.count(step => not derived.has(step.conclusion())),
      known.position(waiting.last() else goal),
    )

    step = deduced.known.step_for(fact)
    if step.premises().first_where(premise => not derived.has(premise)) is some(needed) {
      prove known.steps[known.position(fact)] == step
      prove is_concluded(known.steps, known.position(fact), needed)
      waiting.push(needed)
    } else {
      proof derivation_grows(deduced.stated, steps, step)
      steps.push(step)
      spec before = derived
      derived.add(fact)
      proof count_differs_at(
        known.steps,
        known.position(fact),
        each => not before.has(each.conclusion()),
        each => not derived.has(each.conclusion()),
      )
      _ = waiting.pop()
    }
  }

  steps
}
