import ./model
import ./parser
import ./reasoner

fn classified(text: Str) -> Text { classification(reasoner.deduce(parser.parse(text))) }

test "an empty file has nothing to report" {
  expect classified("")
    == "Hierarchy: none\n\nEquivalent categories: none\n\nImpossible categories: none\n"
}

test "only direct parents are shown, whatever was stated" {
  text = """
    category Leaf is Top and Both and Left
    category Top
    category Left is Top
    category Right is Top
    category Both is Left and Same
    category Same means Right
    category Never is Leaf and nothing
    category "Also never" is Never
    """
  expect classified(text) == """
    Hierarchy:
      Top
        Left
          Both (also under Right)
            Leaf
        Right = Same
          Both (see above)

    Equivalent categories:
      Right = Same

    Impossible categories:
      Never
      "Also never"

    """
}

// Reads the printed report back, as sorted lines such as "A < B", "A = B" and "A is impossible".
fn statements_in(report: Str) -> List<Text> {
  [hierarchy, equivalent, impossible] =
    report.split_text("\n\n").list() else panic("three sections")
  var found = List<Text>(), path = List<Text>()
  for line in hierarchy.lines()[1..] {
    depth = (line.size - line.trim_start().size) / 2 - 1
    name = line.trim_start()[..1]
    path.truncate(depth)
    found.push("{name} < {path.last() else "-"}")
    path.push(name)
  }

  for line in equivalent.lines()[1..] { found.push(line.trim()) }
  for line in impossible.lines()[1..] { found.push("{line.trim()} is impossible") }
  found.sorted()
}

fn expected_statements(market: model.Market) -> List<Text> {
  possible = model.names.filter(name => not market.is_impossible(name))
  leaders = possible.filter(name => equivalents(market, name)[0] == name)
  var found =
    model.names.filter(name => market.is_impossible(name)).map(name => "{name} is impossible")
  for name in leaders {
    above = leaders.filter(other => other != name and market.is_under(name, other))
    direct = above.filter(far => not above.any(near => near != far and market.is_under(near, far)))
    if direct.is_empty() { found.push("{name} < -") }
    for parent in direct { found.push("{name} < {parent}") }
    if equivalents(market, name).size > 1 { found.push(equivalents(market, name).join(" = ")) }
  }

  found.sorted()
}

fn equivalents(market: model.Market, name: Str) -> List<Text> {
  model.names.filter(other => {
    not market.is_impossible(other)
      and market.is_under(name, other)
      and market.is_under(other, name)
  })
}

test "the printed report agrees with the model on random catalogs" {
  for seed in 1000..2000 {
    catalog = model.random_catalog(seed)
    expect statements_in(classified(catalog.text())) == expected_statements(catalog.market())
  }
}
