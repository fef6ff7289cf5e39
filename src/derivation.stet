// Picks out the steps that one fact rests on.
import ./inference { Fact, Step }
import ./reasoner { Deductions }

// Each step comes after those that give its premises, and the last one concludes the goal.
// Returns none if the goal wasn't deduced.
pub fn derive(deduced: Deductions, goal: Fact) -> List<Step>? {
  if not deduced.known.has(goal) { return none }

  // A derivation can be as deep as the hierarchy, so this keeps a stack of its own.
  var steps = List<Step>(), derived = Set<Fact>(), waiting: List<Fact> = [goal]
  while waiting.last() is some(fact) {
    step = deduced.known.step_for(fact)
    if step.premises().first_where(premise => not derived.has(premise)) is some(needed) {
      waiting.push(needed)
    } else {
      steps.push(step)
      derived.add(fact)
      _ = waiting.pop()
    }
  }

  steps
}
