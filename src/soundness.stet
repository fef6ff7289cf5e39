// Proves that the rules of inference deduce only what follows from the definitions.
import ./definitions { Definitions }
import ./inference { Step, is_allowed, is_derivation }
import ./meaning { World, follows, is_true, satisfies }

proof fn step_keeps_truth(stated: Definitions, world: World, step: Step) {
  require satisfies(stated, world), is_allowed(stated, step)
  require every premise in step.premises() { is_true(stated.terms, world, premise) }

  claim is_true(stated.terms, world, step.conclusion())
}

proof fn derived_is_true(stated: Definitions, world: World, steps: [Step], count: Int) {
  require satisfies(stated, world), is_derivation(stated, steps), 0 <= count <= steps.size
  decreases count

  claim every at in 0..count { is_true(stated.terms, world, steps[at].conclusion()) }

  if count > 0 {
    derived_is_true(stated, world, steps, count - 1)
    step_keeps_truth(stated, world, steps[count - 1])
  }
}

pub proof fn derived_follows(stated: Definitions, steps: [Step]) {
  require is_derivation(stated, steps)

  claim every step in steps { follows(stated, step.conclusion()) }

  prove every world: World {
    if satisfies(stated, world) {
      every step in steps { is_true(stated.terms, world, step.conclusion()) }
    }
  } by {
    derived_is_true(stated, world, steps, steps.size)
  }
}
