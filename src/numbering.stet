// Turns a derivation into the steps that are printed, which cite each other and the file's lines.
import ./definitions { Definitions, Implication, Inclusion, LineNumber }
import ./derivation
import ./inference { Fact, Step, is_allowed }
import ./meaning { World, is_true, keeps_line }
import ./reasoner { Deductions }
import ./terms { Terms }

// `cited` has the numbers of other steps, which count from 1.
pub data NumberedStep { fact: Fact, cited: List<Int>, line: LineNumber? }

// Whether each step cites only earlier ones, and is true wherever they and its own line are. No
// other definition is assumed.
pub spec fn is_argument(stated: Definitions, steps: [NumberedStep]) -> Bool {
  every at, step in steps { is_justified(stated, steps[..at], step) }
}

pub spec fn is_justified(stated: Definitions, earlier: [NumberedStep], step: NumberedStep) -> Bool {
  are_among(earlier, step.cited) and every world: World {
    if are_true(stated.terms, world, earlier, step.cited) and keeps_line(stated, world, step.line) {
      is_true(stated.terms, world, step.fact)
    }
  }
}

pub spec fn are_among(steps: [NumberedStep], numbers: [Int]) -> Bool {
  every number in numbers { 1 <= number <= steps.size }
}

pub spec fn are_true(terms: Terms, world: World, steps: [NumberedStep], numbers: [Int]) -> Bool {
  every number in numbers {
    steps.get(number - 1) is some(step) and is_true(terms, world, step.fact)
  }
}

// Whether it's a deduced fact that a heading can state.
pub spec fn is_goal(deduced: Deductions, fact: Fact) -> Bool {
  deduced.known.has(fact) and match fact {
    :under(narrow, broad) => narrow != broad and deduced.stated.is_category(broad)
    :impossible(_) => true
    :link(_, _, _) => false
  }
}

pub fn steps_to(deduced: Deductions, goal: Fact) -> List<NumberedStep> {
  proved require is_goal(deduced, goal)

  claim is_argument(deduced.stated, result) and result.last()?.fact == goal

  stated = deduced.stated
  steps = derivation.derive(deduced, goal) else panic("only what was deduced is explained")
  var shown = List<NumberedStep>(), numbers = Map<Fact, List<Int>>()
  for at, step in steps {
    // What's printed so far is sound, and gives every fact that has numbers.
    invariant is_argument(stated, shown) and are_sources(stated.terms, shown, numbers)
    invariant if at > 0 and is_printed(stated, steps[at - 1]) {
      shown.last()?.fact == steps[at - 1].conclusion()
    }

    add_step(stated, step, edit shown, edit numbers)
  }

  shown
}

// Returns the lines that are printed under "Definitions used".
pub fn lines_cited(steps: [NumberedStep]) -> List<LineNumber> {
  claim every line: LineNumber {
    result.has(line) == any step in steps { step.line == line }
  }

  claim result.all_distinct(line => line)

  Set.of(steps.filter_map(step => step.line)).keys().sorted()
}

// The first `count` steps of an argument are true wherever the lines that it cites are.
pub proof fn cited_lines_suffice(
  stated: Definitions,
  steps: [NumberedStep],
  world: World,
  count: Int,
) {
  require is_argument(stated, steps), 0 <= count <= steps.size
  require every step in steps { step.line is none or keeps_line(stated, world, step.line) }
  decreases count

  claim every at in 0..count { is_true(stated.terms, world, steps[at].fact) }

  if count > 0 { cited_lines_suffice(stated, steps, world, count - 1) }
}

// Whether the printed steps with these numbers are enough for the fact.
spec fn rests_on(terms: Terms, shown: [NumberedStep], cited: [Int], fact: Fact) -> Bool {
  are_among(shown, cited) and every world: World {
    if are_true(terms, world, shown, cited) { is_true(terms, world, fact) }
  }
}

spec fn are_sources(terms: Terms, shown: [NumberedStep], numbers: Map<Fact, List<Int>>) -> Bool {
  every fact, cited in numbers { rests_on(terms, shown, cited, fact) }
}

spec fn is_printed(stated: Definitions, step: Step) -> Bool {
  step is not :joined(_, _, _, _) and not is_restatement(stated, step)
}

// `numbers` says which printed steps to cite for each fact so far.
fn add_step(
  stated: Definitions,
  step: Step,
  edit shown: List<NumberedStep>,
  edit numbers: Map<Fact, List<Int>>,
) {
  proved require is_allowed(stated, step)
  proved require is_argument(stated, shown) and are_sources(stated.terms, shown, numbers)

  claim is_argument(stated, shown) and are_sources(stated.terms, shown, numbers)
  claim if is_printed(stated, step) { shown.last()?.fact == step.conclusion() }

  if step is :joined(_, _, _, _) { return }
  fact = step.conclusion()
  cited = citations(stated.terms, step.premises(), shown, numbers)
  line = line_of(stated, step)
  if is_restatement(stated, step) {
    // It isn't printed, so a later step that needs it cites its premises, which are enough.
    prove rests_on(stated.terms, shown, cited, fact)
    numbers[fact] = cited
    return
  }

  next = NumberedStep { fact, cited, line }
  shown.push(next)
  numbers[fact] = [shown.size]
}

// Returns the numbers of the printed steps that give these premises. "A and B" isn't printed when
// it only gathers what's already there, so its parts are cited in its place.
fn citations(
  terms: Terms,
  premises: [Fact],
  shown: [NumberedStep],
  numbers: Map<Fact, List<Int>>,
) -> List<Int> {
  proved require are_sources(terms, shown, numbers)

  claim are_among(shown, result) and every world: World {
    if are_true(terms, world, shown, result) { all_hold(terms, world, premises) }
  }

  var cited = List<Int>(), waiting = copy premises
  while waiting.pop() is some(fact) {
    invariant are_among(shown, cited) and every world: World {
      if are_true(terms, world, shown, cited) and all_hold(terms, world, waiting) {
        all_hold(terms, world, premises)
      }
    }

    decreases waiting.sum(each => weight(terms, each))

    match numbers.get(fact) {
      some(known) => cited.extend(known)
      none => waiting.append(halves(terms, fact))
    }
  }

  cited.sort()
  cited.dedup()
  cited
}

fn halves(terms: Terms, fact: Fact) -> List<Fact> {
  claim result.sum(half => weight(terms, half)) < weight(terms, fact)
  claim every world: World {
    if all_hold(terms, world, result) { is_true(terms, world, fact) }
  }

  if fact is :under(subject, kind) and terms.get(kind) is some(:both(left, right)) {
    return [:under(subject, left), :under(subject, right)]
  }

  panic("every other premise has its numbers")
}

// How many times `citations` could have to look at the fact and its halves.
spec fn weight(terms: Terms, fact: Fact) -> Int {
  decreases if fact is :under(_, kind) { Int(kind) } else { 0 }
  claim result >= 1

  if fact is :under(subject, kind) and terms.get(kind) is some(:both(left, right)) {
    1 + weight(terms, :under(subject, left)) + weight(terms, :under(subject, right))
  } else {
    1
  }
}

spec fn all_hold(terms: Terms, world: World, facts: [Fact]) -> Bool {
  every fact in facts { is_true(terms, world, fact) }
}

// Whether the step would tell a reader nothing that its premises don't plainly say.
fn is_restatement(stated: Definitions, step: Step) -> Bool {
  match step {
    :itself(_) | :anything(_, _) | :unfolded(_, _, _, _) => true
    :folded(_, _, target, kind, _) => target == kind
    :split(_, _, part) => stated.terms.get(part) is some(:both(_, _))
    else => false
  }
}

fn line_of(stated: Definitions, step: Step) -> LineNumber? {
  proved require is_allowed(stated, step)

  claim if is_restatement(stated, step) { result is none }
  claim every world: World {
    if keeps_line(stated, world, result) and all_hold(stated.terms, world, step.premises()) {
      is_true(stated.terms, world, step.conclusion())
    }
  }

  match step {
    :stated(_, narrow, broad) => stated.inclusions[Inclusion { narrow, broad }]
    :implied(_, narrow, _, broad) => stated.implications[Implication { narrow, broad }]
    :chained(_, _, _, chain) => stated.chains[chain]
    :excluded(_, _, _, line) => line
    :itself(_) | :anything(_, _) | :nothing(_, _) | :impossible_part(_, _, _) => none
    :split(_, _, _) | :joined(_, _, _, _) | :unfolded(_, _, _, _) | :folded(_, _, _, _, _) => none
  }
}
