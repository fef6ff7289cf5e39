// Words the hierarchy, the equivalent categories and the impossible ones.
import ./definitions { Definitions }
import ./hierarchy { Hierarchy }
import ./outline { Row }
import ./reasoner { Deductions }
import ./terms { TermId }

pub fn classification(deduced: Deductions, no_helpers: Bool = false) -> Text {
  claim terminates

  stated = deduced.stated
  found = Hierarchy.new(deduced, no_helpers)
  [
    section("Hierarchy", found.rows.map(row => tree_line(found, row))),
    section("Equivalent categories", found.duplicates.map(each => names(stated, each, " = "))),
    section("Impossible categories", found.impossible.map(category => stated.text(category))),
  ].join("\n")
}

fn tree_line(found: Hierarchy, row: Row) -> Text {
  indent = "  ".repeat(row.depth)
  if row.is_repeat { return "{indent}{found.stated.text(row.leader)} (see above)" }

  others = found.other_parents(row)
  note = if others.is_empty() { "" } else { " (also under {names(found.stated, others, ", ")})" }
  "{indent}{names(found.stated, found.members(row), " = ")}{note}"
}

fn names(stated: Definitions, categories: [TermId], separator: Str) -> Text {
  categories.map(category => stated.text(category)).join(separator)
}

pub fn section(title: Str, lines: [Text]) -> Text {
  if lines.is_empty() { return "{title}: none\n" }

  var text = "{title}:\n"
  for line in lines { text.add("  {line}\n") }
  text
}
