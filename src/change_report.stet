// Words how two versions of a catalog differ.
import ./comparison { Comparison, Move, Shift }
import ./names { NameId, Names }
import ./report

pub fn text(compared: Comparison) -> Text {
  changes = compared.changes
  if changes.is_empty() { return "No changes.\n" }

  names = compared.names
  sections = [
    ("Added", changes.added.map(name => names.text(name))),
    ("Removed", changes.removed.map(name => names.text(name))),
    ("Now impossible", changes.now_impossible.map(name => names.text(name))),
    ("No longer impossible", changes.no_longer_impossible.map(name => names.text(name))),
    (
      "Equivalent categories",
      changes.old_groups.map(members => "was {equation(names, members)}")
        + changes.new_groups.map(members => "now {equation(names, members)}"),
    ),
    ("Placements", changes.moves.map(move => sentence(names, move))),
  ]

  sections
    .filter(((_, lines)) => not lines.is_empty())
    .map(((title, lines)) => report.section(title, lines))
    .join("\n")
}

fn equation(names: Names, members: [NameId]) -> Text {
  members.map(name => names.text(name)).join(" = ")
}

fn sentence(names: Names, move: Move) -> Text {
  "{names.text(move.narrow)} {verb(move.shift)} {names.text(move.broad)}"
}

table verb(shift: Shift) -> Str {
  :now_under                => "is now under"
  :now_directly_under       => "is now directly under"
  :no_longer_under          => "is no longer under"
  :no_longer_directly_under => "is no longer directly under"
}
