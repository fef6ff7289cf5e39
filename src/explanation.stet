// Words derivations for an editor, as numbered steps that cite each other and the file's lines.
import ./answer { Finding }
import ./definitions { Definitions, Implication, Inclusion, LineNumber }
import ./derivation
import ./inference { Fact, Step }
import ./reasoner { Deductions }

// `source` is the file's lines.
pub data Explainer { deduced: read Deductions, source: [Str] }

pub fn Explainer.text(self, findings: [Finding]) -> Text {
  findings.map(finding => @paragraph(finding)).join("\n")
}

fn Explainer.paragraph(self, finding: Finding) -> Text {
  stated = @deduced.stated
  match finding {
    :itself(category) => "{stated.text(category)} falls under itself, as every category does.\n"
    :falls_under(narrow, broad) => {
      "{stated.text(narrow)} falls under {stated.text(broad)}:\n{@why(:under(narrow, broad))}"
    }
    :impossible(category) => "{stated.text(category)} is impossible:\n{@why(:impossible(category))}"
    :does_not_follow(narrow, broad) => {
      "It doesn't follow from the definitions that {stated.text(narrow)} falls under "
        + "{stated.text(broad)}.\n\nThat alone doesn't mean that no listing is both.\n"
    }
    :unplaced(category) => {
      "The definitions don't place {stated.text(category)} under any other category.\n"
    }
  }
}

fn Explainer.why(self, goal: Fact) -> Text {
  stated = @deduced.stated
  steps = derivation.derive(@deduced, goal) else panic("only what was deduced is explained")
  var text = "", shown = 0, numbers = Map<Fact, List<Int>>(), lines = Set<LineNumber>()
  for step in steps {
    if step is :joined(_, _, _, _) { continue }
    cited = @citations(step, numbers)
    if is_restatement(stated, step) {
      numbers[step.conclusion()] = cited
      continue
    }

    shown += 1
    numbers[step.conclusion()] = [shown]
    line = line_of(stated, step)
    if line is some(number) { lines.add(number) }
    text.add("  {shown}. {sentence(stated, step.conclusion())}  ({reason(cited, line)})\n")
  }

  text.add("  Definitions used:\n")
  for line in lines.keys().sorted() {
    text.add("    line {line}: {quoted_line(@source[line - 1])}\n")
  }

  text
}

// Returns the numbers of the printed steps that give this one's premises. "A and B" isn't printed
// when it only gathers what's already there, so its parts are cited in its place.
fn Explainer.citations(self, step: Step, numbers: Map<Fact, List<Int>>) -> List<Int> {
  var cited = List<Int>(), waiting = step.premises()
  while waiting.pop() is some(fact) {
    match numbers.get(fact) {
      some(known) => cited.extend(known)
      none => waiting.append(@deduced.known.step_for(fact).premises())
    }
  }

  cited.sort()
  cited.dedup()
  cited
}

// Whether the step would tell a reader nothing that its premises don't plainly say.
fn is_restatement(stated: Definitions, step: Step) -> Bool {
  match step {
    :itself(_) | :anything(_, _) | :unfolded(_, _, _, _) => true
    :folded(_, _, target, kind, _) => target == kind
    :split(_, _, part) => stated.terms.get(part) is some(:both(_, _))
    else => false
  }
}

fn line_of(stated: Definitions, step: Step) -> LineNumber? {
  match step {
    :stated(_, narrow, broad) => stated.inclusions[Inclusion { narrow, broad }]
    :implied(_, narrow, _, broad) => stated.implications[Implication { narrow, broad }]
    :chained(_, _, _, chain) => stated.chains[chain]
    :excluded(_, _, _, line) => line
    :itself(_) | :anything(_, _) | :nothing(_, _) | :impossible_part(_, _, _) => none
    :split(_, _, _) | :joined(_, _, _, _) | :unfolded(_, _, _, _) | :folded(_, _, _, _, _) => none
  }
}

fn sentence(stated: Definitions, fact: Fact) -> Text {
  match fact {
    :under(subject, kind) => "every {stated.part_text(subject)} {stated.predicate_text(kind)}"
    :link(subject, relation, target) => {
      "every {stated.part_text(subject)} {stated.related_text(relation, target)}"
    }
    :impossible(subject) => "nothing can be {stated.part_text(subject)}"
  }
}

fn reason(cited: [Int], line: LineNumber?) -> Text {
  var parts = List<Text>()
  if not cited.is_empty() {
    parts.push("from {cited.map(number => "{number}").join(", ")}")
  }

  if line is some(number) { parts.push("by line {number}") }
  if parts.is_empty() { "by its own wording" } else { parts.join(" ") }
}

// A comment may hold anything, including characters that a terminal would act on.
fn quoted_line(line: Str) -> Text {
  var text = ""
  for c in line.trim().chars {
    text.push_char(if c.is_unsafe_to_print() { ' ' } else { c })
  }

  text
}
