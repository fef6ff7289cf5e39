// Finds the lines that differ between two versions of a file, and those that a fact rests on.
import ./definitions { LineNumber }
import ./inference { Fact }
import ./numbering { is_goal }
import ./reasoner { Deductions }
import ./tokens { Token }

// The edited lines of each version, whose words and marks no line of the other has.
pub data Edits { older: Set<LineNumber>, newer: Set<LineNumber> }

// Neither file may have a mistake.
pub fn between(older: Str, newer: Str) -> Edits {
  before = older.lines().map(line => wording(line))
  after = newer.lines().map(line => wording(line))
  Edits { older: only_in(before, after), newer: only_in(after, before) }
}

// Returns the edited lines among those that `explain` cites for the goal, in order.
pub fn behind(deduced: Deductions, goal: Fact, edited: Set<LineNumber>) -> List<LineNumber> {
  proved require is_goal(deduced, goal)

  numbering.lines_cited(numbering.steps_to(deduced, goal)).filter(line => edited.has(line))
}

// Returns the line's words and marks, which are the same however they were written.
fn wording(line: Str) -> List<Token> {
  tokens.before_mistake(line).map(token => {
    if token is :name(name) { Token.name(tokens.name_key(name)) } else { token }
  })
}

fn only_in(own: [List<Token>], other: [List<Token>]) -> Set<LineNumber> {
  known = Set.of(other)
  var edited = Set<LineNumber>()
  for index, line in own {
    if not line.is_empty() and not known.has(line) { edited.add(index + 1) }
  }

  edited
}
