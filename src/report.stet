// Lays out the hierarchy, the equivalent categories and the impossible ones, in the order that the
// categories were declared.
import ./definitions { Definitions }
import ./grouping { Group, Grouping }
import ./multimap { Multimap }
import ./reasoner { Deductions }
import ./terms { TermId }

pub fn classification(deduced: Deductions) -> Text {
  stated = deduced.stated
  Grouping { groups, impossible } = grouping.group(deduced)
  duplicates = groups.filter_map((_, group) => {
    if group.members.size > 1 { names(stated, group.members, " = ") } else { none }
  })

  [
    section("Hierarchy", tree(stated, groups)),
    section("Equivalent categories", duplicates),
    section("Impossible categories", impossible.map(category => stated.text(category))),
  ].join("\n")
}

// A group appears under each of its parents, but what's below it is shown only the first time.
// Otherwise the tree could double in length at every level.
fn tree(stated: Definitions, groups: Map<TermId, Group>) -> List<Text> {
  var children = Multimap<TermId?, TermId>()
  for leader, group in groups {
    if group.parents.is_empty() { children.add(none, leader) }
    for parent in group.parents { children.add(parent, leader) }
  }

  var lines = List<Text>(), shown = Set<TermId>(), waiting = List<Branch>()
  for root in reverse children.get(none) {
    waiting.push(Branch { leader: root, parent: none, depth: 0 })
  }

  while waiting.pop() is some(Branch { leader, parent, depth }) {
    indent = "  ".repeat(depth)
    if not shown.add(leader) {
      lines.push("{indent}{stated.text(leader)} (see above)")
      continue
    }

    group = groups[leader]
    others = group.parents.filter(other => other != parent)
    note = if others.is_empty() { "" } else { " (also under {names(stated, others, ", ")})" }
    lines.push("{indent}{names(stated, group.members, " = ")}{note}")
    for child in reverse children.get(leader) {
      waiting.push(Branch { leader: child, parent: leader, depth: depth + 1 })
    }
  }

  lines
}

type Branch { leader: TermId, parent: TermId?, depth: Size }

fn names(stated: Definitions, categories: [TermId], separator: Str) -> Text {
  categories.map(category => stated.text(category)).join(separator)
}

fn section(title: Str, lines: [Text]) -> Text {
  if lines.is_empty() { return "{title}: none\n" }

  var text = "{title}:\n"
  for line in lines { text.add("  {line}\n") }
  text
}
