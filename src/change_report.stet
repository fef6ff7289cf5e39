// Words how two versions of a catalog differ.
import ./comparison { Comparison, Move, Shift }
import ./definitions { LineNumber }
import ./edits { Edits }
import ./inference { Fact }
import ./name_ids { NameId }
import ./numbering { is_goal }
import ./report

// With `edits`, each change points to those that are behind it.
pub data Reporter { compared: read Comparison, edits: Edits? }

pub fn Reporter.text(self) -> Text {
  claim terminates

  changes = @compared.changes
  if changes.is_empty() { return "No changes.\n" }

  sections = [
    ("Added", changes.added.map(name => @name(name))),
    ("Removed", changes.removed.map(name => @name(name))),
    ("Now impossible", changes.now_impossible.map(name => @now_impossible(name))),
    ("No longer impossible", changes.no_longer_impossible.map(name => @no_longer_impossible(name))),
    (
      "Equivalent categories",
      changes.old_groups.map(members => "was {@equation(members)}")
        + changes.new_groups.map(members => "now {@equation(members)}"),
    ),
    ("Placements", changes.moves.map(move => @placement(move))),
  ]

  sections
    .filter(((_, lines)) => not lines.is_empty())
    .map(((title, lines)) => report.section(title, lines))
    .join("\n")
}

fn Reporter.name(self, name: NameId) -> Text { @compared.names.text(name) }

fn Reporter.now_impossible(self, name: NameId) -> Text {
  @name(name) + @new_lines(@compared.newer.impossibility(name))
}

fn Reporter.no_longer_impossible(self, name: NameId) -> Text {
  @name(name) + @old_lines(@compared.older.impossibility(name))
}

fn Reporter.equation(self, members: [NameId]) -> Text {
  members.map(name => @name(name)).join(" = ")
}

fn Reporter.placement(self, move: Move) -> Text {
  why = match move.shift {
    :now_under => @new_lines(@compared.newer.placement(move.narrow, move.broad))
    :no_longer_under => @old_lines(@compared.older.placement(move.narrow, move.broad))
    :now_directly_under | :no_longer_directly_under => ""
  }

  "{@name(move.narrow)} {verb(move.shift)} {@name(move.broad)}{why}"
}

table verb(shift: Shift) -> Str {
  :now_under                => "is now under"
  :now_directly_under       => "is now directly under"
  :no_longer_under          => "is no longer under"
  :no_longer_directly_under => "is no longer directly under"
}

fn Reporter.new_lines(self, goal: Fact) -> Text {
  proved require is_goal(@compared.newer.deduced, goal)

  found = @edits else return ""
  pointer("new", edits.behind(@compared.newer.deduced, goal, found.newer))
}

fn Reporter.old_lines(self, goal: Fact) -> Text {
  proved require is_goal(@compared.older.deduced, goal)

  found = @edits else return ""
  pointer("old", edits.behind(@compared.older.deduced, goal, found.older))
}

fn pointer(file: Str, lines: [LineNumber]) -> Text {
  if lines.is_empty() { return "" }

  noun = if lines.size == 1 { "line" } else { "lines" }
  "  ({file} {noun} {lines.map(line => "{line}").join(", ")})"
}
