import ./model
import ./pipeline { deduced_from }

test "every fact has a derivation with no gap, no repeat and nothing spare" {
  for seed in 2000..2200 {
    deduced = deduced_from(model.random_catalog(seed).text())
    for goal in deduced.known.steps.map(step => step.conclusion()) {
      steps = derive(deduced, goal) else panic("it was deduced")
      expect steps.last()?.conclusion() == goal
      for at, step in steps {
        earlier = steps[..at].map(each => each.conclusion())
        expect step.premises().all(premise => earlier.has(premise))
        expect not earlier.has(step.conclusion())
        expect step.conclusion() == goal
          or steps[at + 1..].any(later => later.premises().has(step.conclusion()))
      }
    }
  }
}

test "what wasn't deduced has no derivation" {
  deduced = deduced_from("category A\ncategory B is A")
  [a, b] = deduced.stated.categories() else panic("there are two")
  expect derive(deduced, :under(a, b)) is none and derive(deduced, :impossible(a)) is none
  expect derive(deduced, :under(b, a)) == [Step.itself(b), Step.stated(b, b, a)]
}
