import ./model
import ./parser
import ./reasoner

fn classified(text: Str, no_helpers: Bool = false) -> Text {
  classification(reasoner.deduce(parser.parse(text)), no_helpers)
}

test "an empty file has nothing to report" {
  expect classified("")
    == "Hierarchy: none\n\nEquivalent categories: none\n\nImpossible categories: none\n"
}

test "only direct parents are shown, whatever was stated" {
  text = """
    category Leaf is Top and Both and Left
    category Top
    category Left is Top
    category Right is Top
    category Both is Left and Same
    category Same means Right
    category Never is Leaf and nothing
    category "Also never" is Never
    """
  expect classified(text) == """
    Hierarchy:
      Top
        Left
          Both (also under Right)
            Leaf
        Right = Same
          Both (see above)

    Equivalent categories:
      Right = Same

    Impossible categories:
      Never
      "Also never"

    """
}

// Writes the whole report from the model, by the rules in NOTES.md.
type PlainReport { market: model.Market, possible: List<Text>, hidden: List<Text> }

fn PlainReport.members(self, name: Str) -> List<Text> {
  @possible.filter(other => @market.is_under(name, other) and @market.is_under(other, name))
}

fn PlainReport.leaders(self) -> List<Text> { @possible.filter(name => @members(name)[0] == name) }

fn PlainReport.parents(self, name: Str) -> List<Text> {
  above = @leaders().filter(other => other != name and @market.is_under(name, other))
  above.filter(far => not above.any(near => near != far and @market.is_under(near, far)))
}

fn PlainReport.remaining(self, name: Str) -> List<Text> {
  @members(name).filter(other => not @hidden.has(other))
}

// Returns the first remaining name of each place.
fn PlainReport.places(self) -> List<Text> {
  @possible.filter(name => @remaining(name).first() == name)
}

// Returns the places that a category reaches by moving up past the parents that are left out.
fn PlainReport.reached(self, name: Str) -> List<Text> {
  @parents(@members(name)[0]).flat_map(parent => {
    if @remaining(parent).first() is some(first) { [first] } else { @reached(parent) }
  })
}

// Only those that are still direct parents are listed.
fn PlainReport.listed_under(self, name: Str) -> List<Text> {
  reached = @reached(name)
  @possible.filter(far => {
    reached.has(far) and not reached.any(near => near != far and @market.is_under(near, far))
  })
}

fn PlainReport.tree(self, name: Str, parent: Str, edit shown: List<Text>) -> List<Text> {
  if shown.has(name) { return ["{name} (see above)"] }
  shown.push(name)

  others = @listed_under(name).filter(other => other != parent).join(", ")
  note = if others == "" { "" } else { " (also under {others})" }
  var lines: List<Text> = [@remaining(name).join(" = ") + note]
  for child in @places().filter(other => @listed_under(other).has(name)) {
    lines.append(@tree(child, name, edit shown).map(line => "  {line}"))
  }

  lines
}

fn plain_report(catalog: model.Catalog, no_helpers: Bool = false) -> Text {
  market = catalog.market()
  impossible = catalog.categories().filter(name => market.is_impossible(name))
  possible = catalog.categories().filter(name => not impossible.has(name))
  hidden = possible.filter(name => no_helpers and model.is_helper(name))
  plain = PlainReport { market, possible, hidden }

  var hierarchy = List<Text>(), equivalent = List<Text>(), shown = List<Text>()
  for name in plain.places() {
    if plain.listed_under(name).is_empty() { hierarchy.append(plain.tree(name, "", edit shown)) }
  }

  for name in plain.leaders() {
    if plain.members(name).size > 1 { equivalent.push(plain.members(name).join(" = ")) }
  }

  "Hierarchy:{listed(hierarchy)}\n\nEquivalent categories:{listed(equivalent)}\n\n"
    + "Impossible categories:{listed(impossible)}\n"
}

fn listed(lines: [Text]) -> Text {
  if lines.is_empty() { " none" } else { lines.map(line => "\n  {line}").join("") }
}

test "the printed report is just the model's on random catalogs" {
  for seed in 1000..2000 {
    catalog = model.random_catalog(seed)
    expect classified(catalog.text()) == plain_report(catalog)
  }
}

test "the printed report is just the model's on tangled hierarchies" {
  var lines = List<Text>()
  for seed in 0..400 {
    catalog = model.random_hierarchy(seed)
    printed = classified(catalog.text())
    expect printed == plain_report(catalog)
    for line in printed.lines() { lines.push(line) }
  }

  // The catalogs do reach each sort of line.
  expect lines.count(line => line.ends_with("(see above)")) > 100
  expect lines.count(line => line.contains(" = ") and line.contains("(also under")) > 20
  expect lines.count(line => line.contains("(also under") and line.contains(", ")) > 20
  expect lines.count(line => line == "Impossible categories:") > 20
}

test "the printed report is just the model's with helpers, whether or not they're left out" {
  set_time_limit(120s)
  var lines = List<Text>()
  for seed in 0..1000 {
    catalog = model.random_with_helpers(seed)
    expect classified(catalog.text()) == plain_report(catalog)
    printed = classified(catalog.text(), no_helpers: true)
    expect printed == plain_report(catalog, no_helpers: true)
    for line in printed.lines() { lines.push(line) }
  }

  // The catalogs do reach each sort of line.
  expect lines.count(line => line.ends_with("(see above)")) > 100
  expect lines.count(line => line.contains("(also under") and line.contains(", ")) > 20
  expect lines.count(line => line.starts_with("  _") and line.contains(" = K")) > 20
}

test "without helpers, the tree names each other possible category in full once, and no helper" {
  for seed in 1000..1400 {
    catalog = model.random_with_helpers(seed)
    market = catalog.market()
    (tree, _) = classified(catalog.text(), no_helpers: true).cut_text("\n\n")
    named = tree.lines()
      .filter(line => not line.ends_with("(see above)"))
      .flat_map(line => { line.cut('(').0.words().map(word => Text(word)) })

    for name in catalog.categories() {
      is_listed = not model.is_helper(name) and not market.is_impossible(name)
      expect named.count(word => word == name) == Int(is_listed)
    }

    expect not tree.words().any(word => model.is_helper(word))
  }
}

test "leaving out helpers changes nothing in a file that has none" {
  for seed in 0..200 {
    text = model.random_hierarchy(seed).text()
    expect classified(text, no_helpers: true) == classified(text)
  }
}

// Unicode's mandatory line breaks, which are where an editor may start a new line.
const line_endings: List<Text> = [
  "\n",
  "\r\n",
  "\r",
  "\u{b}",
  "\u{c}",
  "\u{85}",
  "\u{2028}",
  "\u{2029}",
]

test "no definition is lost, whatever ends a line or comes before its end" {
  ending = each(line_endings)
  before_end = each("", " # note", "\u{3000}＃メモ", "\n#")
  for seed in 0..60 {
    catalog = model.random_catalog(seed)
    text = catalog.text()
    lines = text.lines()
    at = lines.size - 1 - seed % 3
    changed = "{lines[..at].join("\n")}{before_end}{ending}{lines[at..].join("\n")}"
    printed = classified(changed) catch _ {
      expect not ending.contains("\n")
      continue
    }

    expect printed == plain_report(catalog)
  }
}
