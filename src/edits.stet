// Finds the lines that differ between two versions of a file, and those that a fact rests on.
import ./definitions { Definitions, LineNumber }
import ./inference { Fact }
import ./meaning { World, is_true, keeps_line }
import ./names { name_key }
import ./numbering { is_goal }
import ./reasoner { Deductions }
import ./tokens { Token }

// The edited lines of each version, whose words and marks no line of the other has.
pub data Edits { older: Set<LineNumber>, newer: Set<LineNumber> }

// Neither file may have a mistake.
pub fn between(older: Str, newer: Str) -> Edits {
  claim terminates

  before = older.lines().map(line => wording(line))
  after = newer.lines().map(line => wording(line))
  Edits { older: only_in(before, after), newer: only_in(after, before) }
}

// Whether the world obeys the named lines and the unedited ones, whatever it does about the others.
pub spec fn keeps_named_and_unedited(
  stated: Definitions,
  world: World,
  named: [LineNumber],
  edited: Set<LineNumber>,
) -> Bool {
  every line: LineNumber {
    if named.has(line) or not edited.has(line) { keeps_line(stated, world, line) }
  }
}

// Returns the edited lines among those that `explain` cites for the goal, in order.
pub fn behind(deduced: Deductions, goal: Fact, edited: Set<LineNumber>) -> List<LineNumber> {
  proved require is_goal(deduced, goal)

  spec stated = deduced.stated
  claim every line in result { edited.has(line) }

  // With the unedited lines, these are enough for the goal to follow.
  claim every world: World {
    if keeps_named_and_unedited(stated, world, result, edited) {
      is_true(stated.terms, world, goal)
    }
  }

  steps = numbering.steps_to(deduced, goal)
  cited = numbering.lines_cited(steps)
  named = cited.filter(line => edited.has(line))
  prove every world: World {
    if keeps_named_and_unedited(stated, world, named, edited) { is_true(stated.terms, world, goal) }
  } by {
    prove every step in steps { step.line is none or keeps_line(stated, world, step.line) } by {
      if step.line is some(line) { prove cited.has(line) }
    }

    numbering.cited_lines_suffice(stated, steps, world, steps.size)
  }

  named
}

// Returns the line's words and marks, which are the same however they were written.
fn wording(line: Str) -> List<Token> {
  tokens.split_again(line).map(found => {
    if found.token is :name(name) { Token.name(name_key(name)) } else { found.token }
  })
}

fn only_in(own: [List<Token>], other: [List<Token>]) -> Set<LineNumber> {
  claim every number: LineNumber {
    result.has(number)
      == (1 <= number <= own.size
        and not own[number - 1].is_empty()
        and not other.has(own[number - 1]))
  }

  known = Set.of(other)
  var edited = Set<LineNumber>()
  for index, line in own {
    if not line.is_empty() and not known.has(line) { edited.add(index + 1) }
  }

  edited
}
