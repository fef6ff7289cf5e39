// Lays out the hierarchy, the equivalent categories and the impossible ones, in the order that the
// categories were declared.
import ./definitions { Definitions }
import ./grouping { Group, Grouping }
import ./outline
import ./reasoner { Deductions }
import ./terms { TermId }

pub fn classification(deduced: Deductions) -> Text {
  stated = deduced.stated
  Grouping { groups, impossible } = grouping.group(deduced)
  duplicates = groups.filter_map((_, group) => {
    if group.members.size > 1 { names(stated, group.members, " = ") } else { none }
  })

  [
    section("Hierarchy", tree(stated, groups)),
    section("Equivalent categories", duplicates),
    section("Impossible categories", impossible.map(category => stated.text(category))),
  ].join("\n")
}

fn tree(stated: Definitions, groups: Map<TermId, Group>) -> List<Text> {
  outline.rows(groups).map(row => {
    indent = "  ".repeat(row.depth)
    if row.is_repeat { return "{indent}{stated.text(row.leader)} (see above)" }

    group = groups[row.leader]
    others = group.parents.filter(other => other != row.parent)
    note = if others.is_empty() { "" } else { " (also under {names(stated, others, ", ")})" }
    "{indent}{names(stated, group.members, " = ")}{note}"
  })
}

fn names(stated: Definitions, categories: [TermId], separator: Str) -> Text {
  categories.map(category => stated.text(category)).join(separator)
}

fn section(title: Str, lines: [Text]) -> Text {
  if lines.is_empty() { return "{title}: none\n" }

  var text = "{title}:\n"
  for line in lines { text.add("  {line}\n") }
  text
}
