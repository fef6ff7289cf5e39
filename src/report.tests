import ./model
import ./pipeline { deduced_from }

fn classified(text: Str, no_helpers: Bool = false) -> Text {
  classification(deduced_from(text), no_helpers)
}

test "an empty file has nothing to report" {
  expect classified("")
    == "Hierarchy: none\n\nEquivalent categories: none\n\nImpossible categories: none\n"
}

test "only direct parents are shown, whatever was stated" {
  text = """
    category Leaf is Top and Both and Left
    category Top
    category Left is Top
    category Right is Top
    category Both is Left and Same
    category Same means Right
    category Never is Leaf and nothing
    category "Also never" is Never
    """
  expect classified(text) == """
    Hierarchy:
      Top
        Left
          Both (also under Right)
            Leaf
        Right = Same
          Both (see above)

    Equivalent categories:
      Right = Same

    Impossible categories:
      Never
      "Also never"

    """
}

// Writes the whole report from the model, by the rules in README.md and NOTES.md. `remaining` has
// the categories that aren't left out of the tree.
type PlainReport { tree: model.Tree, remaining: List<Text> }

fn PlainReport.members(self, name: Str) -> List<Text> { @tree.members(name, @remaining) }

// Returns the first remaining name of each group.
fn PlainReport.leaders(self) -> List<Text> {
  @remaining.filter(name => @members(name).first() == name)
}

// Returns the groups that a category reaches by moving up past the parents that are left out.
fn PlainReport.reached(self, name: Str) -> List<Text> {
  @tree.parents(name).flat_map(parent => {
    if @members(parent).first() is some(leader) { [leader] } else { @reached(parent) }
  })
}

// Only those that are still direct parents are listed.
fn PlainReport.listed_under(self, name: Str) -> List<Text> {
  reached = @reached(name)
  @tree.narrowest(@remaining.filter(other => reached.has(other)))
}

fn PlainReport.rows(self, name: Str, parent: Str, edit visited: List<Text>) -> List<Text> {
  if visited.has(name) { return ["{name} (see above)"] }
  visited.push(name)

  others = @listed_under(name).filter(other => other != parent).join(", ")
  note = if others == "" { "" } else { " (also under {others})" }
  var lines: List<Text> = [@members(name).join(" = ") + note]
  for child in @leaders().filter(other => @listed_under(other).has(name)) {
    lines.append(@rows(child, name, edit visited).map(line => "  {line}"))
  }

  lines
}

fn plain_report(catalog: model.Catalog, no_helpers: Bool = false) -> Text {
  tree = catalog.tree()
  remaining = tree.declared.filter(name => not (no_helpers and model.is_helper(name)))
  plain = PlainReport { tree, remaining }

  var hierarchy = List<Text>(), visited = List<Text>()
  for name in plain.leaders() {
    if plain.listed_under(name).is_empty() { hierarchy.append(plain.rows(name, "", edit visited)) }
  }

  equivalent = tree.duplicates(tree.declared).map(members => members.join(" = "))
  impossible = tree.declared.filter(name => tree.is_impossible(name))
  "Hierarchy:{listed(hierarchy)}\n\nEquivalent categories:{listed(equivalent)}\n\n"
    + "Impossible categories:{listed(impossible)}\n"
}

fn listed(lines: [Text]) -> Text {
  if lines.is_empty() { " none" } else { lines.map(line => "\n  {line}").join("") }
}

test "the printed report is just the model's on random catalogs" {
  for seed in 1000..2000 {
    catalog = model.random_catalog(seed)
    expect classified(catalog.text()) == plain_report(catalog)
  }
}

test "the printed report is just the model's on tangled hierarchies" {
  var lines = List<Text>()
  for seed in 0..400 {
    catalog = model.random_hierarchy(seed)
    printed = classified(catalog.text())
    expect printed == plain_report(catalog)
    for line in printed.lines() { lines.push(line) }
  }

  // The catalogs do reach each sort of line.
  expect lines.count(line => line.ends_with("(see above)")) > 100
  expect lines.count(line => line.contains(" = ") and line.contains("(also under")) > 20
  expect lines.count(line => line.contains("(also under") and line.contains(", ")) > 20
  expect lines.count(line => line == "Impossible categories:") > 20
}

test "the printed report is just the model's with helpers, whether or not they're left out" {
  set_time_limit(120s)
  var lines = List<Text>()
  for seed in 0..1000 {
    catalog = model.random_with_helpers(seed)
    expect classified(catalog.text()) == plain_report(catalog)
    printed = classified(catalog.text(), no_helpers: true)
    expect printed == plain_report(catalog, no_helpers: true)
    for line in printed.lines() { lines.push(line) }
  }

  // The catalogs do reach each sort of line.
  expect lines.count(line => line.ends_with("(see above)")) > 100
  expect lines.count(line => line.contains("(also under") and line.contains(", ")) > 20
  expect lines.count(line => line.starts_with("  _") and line.contains(" = K")) > 20
}

test "without helpers, the tree names each other possible category in full once, and no helper" {
  for seed in 1000..1400 {
    catalog = model.random_with_helpers(seed)
    market = catalog.market()
    (tree, _) = classified(catalog.text(), no_helpers: true).cut_text("\n\n")
    named = tree.lines()
      .filter(line => not line.ends_with("(see above)"))
      .flat_map(line => { line.cut('(').0.words().map(word => Text(word)) })

    for name in catalog.categories() {
      is_listed = not model.is_helper(name) and not market.is_impossible(name)
      expect named.count(word => word == name) == Int(is_listed)
    }

    expect not tree.words().any(word => model.is_helper(word))
  }
}

test "leaving out helpers changes nothing in a file that has none" {
  for seed in 0..200 {
    text = model.random_hierarchy(seed).text()
    expect classified(text, no_helpers: true) == classified(text)
  }
}

// Unicode's mandatory line breaks, which are where an editor may start a new line.
const line_endings: List<Text> = [
  "\n",
  "\r\n",
  "\r",
  "\u{b}",
  "\u{c}",
  "\u{85}",
  "\u{2028}",
  "\u{2029}",
]

test "no definition is lost, whatever ends a line or comes before its end" {
  ending = each(line_endings)
  before_end = each("", " # note", "\u{3000}＃メモ", "\n#")
  for seed in 0..60 {
    catalog = model.random_catalog(seed)
    text = catalog.text()
    lines = text.lines()
    at = lines.size - 1 - seed % 3
    changed = "{lines[..at].join("\n")}{before_end}{ending}{lines[at..].join("\n")}"
    printed = classified(changed) catch _ {
      expect not ending.contains("\n")
      continue
    }

    expect printed == plain_report(catalog)
  }
}
