// Words how two versions of a catalog differ.
import ./comparison { Comparison, Move, Shift }
import ./edits { Edits }
import ./inference { Fact }
import ./name_ids { NameId }
import ./numbering { is_goal }
import ./report
import ./version { Version }

// With `edits`, each change points to those that are behind it.
pub data Reporter { compared: read Comparison, edits: Edits? }

table File | label: Str {
  older    | "old"
  newer    | "new"
}

pub fn Reporter.text(self) -> Text {
  claim terminates

  changes = @compared.changes
  if changes.is_empty() { return "No changes.\n" }

  sections = [
    ("Added", changes.added.map(name => @name(name))),
    ("Removed", changes.removed.map(name => @name(name))),
    ("Now impossible", changes.now_impossible.map(name => @impossible_in(:newer, name))),
    (
      "No longer impossible",
      changes.no_longer_impossible.map(name => @impossible_in(:older, name)),
    ),
    (
      "Equivalent categories",
      changes.old_groups.map(members => "was {@equation(members)}")
        + changes.new_groups.map(members => "now {@equation(members)}"),
    ),
    ("Placements", changes.moves.map(move => @placement(move))),
  ]

  sections
    .filter(((_, lines)) => not lines.is_empty())
    .map(((title, lines)) => report.section(title, lines))
    .join("\n")
}

fn Reporter.name(self, name: NameId) -> Text { @compared.names.text(name) }

fn Reporter.version(self, file: File) -> read Version {
  match file {
    :older => @compared.older
    :newer => @compared.newer
  }
}

fn Reporter.impossible_in(self, file: File, name: NameId) -> Text {
  @name(name) + @why(file, @version(file).impossibility(name))
}

fn Reporter.equation(self, members: [NameId]) -> Text {
  members.map(name => @name(name)).join(" = ")
}

fn Reporter.placement(self, move: Move) -> Text {
  why = match move.shift {
    :now_under => @why(:newer, @compared.newer.placement(move.narrow, move.broad))
    :no_longer_under => @why(:older, @compared.older.placement(move.narrow, move.broad))
    :now_directly_under | :no_longer_directly_under => ""
  }

  "{@name(move.narrow)} {verb(move.shift)} {@name(move.broad)}{why}"
}

table verb(shift: Shift) -> Str {
  :now_under                => "is now under"
  :now_directly_under       => "is now directly under"
  :no_longer_under          => "is no longer under"
  :no_longer_directly_under => "is no longer directly under"
}

// Returns what --why appends to a change, for a fact that was deduced from this file.
fn Reporter.why(self, file: File, goal: Fact) -> Text {
  proved require is_goal(@version(file).deduced, goal)

  found = @edits else return ""
  edited = if file == :older { found.older } else { found.newer }
  lines = edits.behind(@version(file).deduced, goal, edited)
  if lines.is_empty() { return "" }

  noun = if lines.size == 1 { "line" } else { "lines" }
  "  ({file.label} {noun} {lines.map(line => "{line}").join(", ")})"
}
