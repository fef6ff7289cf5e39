// Words derivations for an editor, as numbered steps that cite each other and the file's lines.
import ./answer { Finding, is_backed }
import ./definitions { Definitions, LineNumber }
import ./inference { Fact }
import ./numbering { is_goal }
import ./reasoner { Deductions }

// `source` is the file's lines.
pub data Explainer { deduced: read Deductions, source: [Str] }

pub fn Explainer.text(self, findings: [Finding]) -> Text {
  proved require every finding in findings { is_backed(@deduced, finding) }

  claim terminates

  findings.map(finding => @paragraph(finding)).join("\n")
}

fn Explainer.paragraph(self, finding: Finding) -> Text {
  proved require is_backed(@deduced, finding)

  stated = @deduced.stated
  match finding {
    :itself(category) => "{stated.text(category)} falls under itself, as every category does.\n"
    :falls_under(narrow, broad) => {
      "{stated.text(narrow)} falls under {stated.text(broad)}:\n{@why(:under(narrow, broad))}"
    }
    :impossible(category) => "{stated.text(category)} is impossible:\n{@why(:impossible(category))}"
    :does_not_follow(narrow, broad) => {
      "It doesn't follow from the definitions that {stated.text(narrow)} falls under "
        + "{stated.text(broad)}.\n\nThat alone doesn't mean that no listing is both.\n"
    }
    :unplaced(category) => {
      "The definitions don't place {stated.text(category)} under any other category.\n"
    }
  }
}

fn Explainer.why(self, goal: Fact) -> Text {
  proved require is_goal(@deduced, goal)

  steps = numbering.steps_to(@deduced, goal)
  var text = ""
  for at, step in steps {
    text.add(
      "  {at + 1}. {sentence(@deduced.stated, step.fact)}  ({reason(step.cited, step.line)})\n"
    )
  }

  text.add("  Definitions used:\n")
  for line in numbering.lines_cited(steps) {
    text.add("    line {line}: {quoted_line(@source[line - 1])}\n")
  }

  text
}

fn sentence(stated: Definitions, fact: Fact) -> Text {
  match fact {
    :under(subject, kind) => "every {stated.part_text(subject)} {stated.predicate_text(kind)}"
    :link(subject, relation, target) => {
      "every {stated.part_text(subject)} {stated.related_text(relation, target)}"
    }
    :impossible(subject) => "nothing can be {stated.part_text(subject)}"
  }
}

fn reason(cited: [Int], line: LineNumber?) -> Text {
  var parts = List<Text>()
  if not cited.is_empty() {
    parts.push("from {cited.map(number => "{number}").join(", ")}")
  }

  if line is some(number) { parts.push("by line {number}") }
  if parts.is_empty() { "by its own wording" } else { parts.join(" ") }
}

// A comment may hold anything, including characters that a terminal would act on.
fn quoted_line(line: Str) -> Text {
  var text = ""
  for c in line.trim().chars {
    text.push_char(if c.is_unsafe_to_print() { ' ' } else { c })
  }

  text
}
