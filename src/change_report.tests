import ./model
import ./parser
import ./reasoner

fn printed(older: Str, newer: Str) -> Text {
  before = reasoner.deduce(parser.parse(older))
  after = reasoner.deduce(parser.parse(newer))
  text(Comparison.new(before, after))
}

test "two empty files have no changes" { expect printed("", "# Nothing yet.") == "No changes.\n" }

test "a renamed category is removed and added, even if it's impossible" {
  expect printed("category Junk is nothing", `category "Old junk" is nothing`) == """
    Added:
      "Old junk"

    Removed:
      Junk

    Now impossible:
      "Old junk"

    """
}

test "groups are matched whatever their order, and one that gains a member is another" {
  older = """
    category A means B
    category B
    category C means D
    category D
    category E means F
    category F
    """
  newer = """
    category F means nothing
    category E means F
    category D
    category C means D
    category B
    category G means A
    category A means B
    """
  expect printed(older, newer) == """
    Added:
      G

    Now impossible:
      F
      E

    Equivalent categories:
      was F = E
      was B = A
      now B = G = A

    """
}

// One version of a catalog, as the model sees it.
type PlainVersion { market: model.Market, declared: List<Text> }

fn plain(catalog: model.Catalog) -> PlainVersion {
  PlainVersion { market: catalog.market(), declared: catalog.categories() }
}

fn PlainVersion.is_impossible(self, name: Str) -> Bool {
  @declared.has(name) and @market.is_impossible(name)
}

fn PlainVersion.is_possible(self, name: Str) -> Bool {
  @declared.has(name) and not @market.is_impossible(name)
}

fn PlainVersion.is_under(self, narrow: Str, broad: Str) -> Bool {
  @is_possible(narrow) and @declared.has(broad) and @market.is_under(narrow, broad)
}

fn PlainVersion.is_equivalent(self, name: Str, other: Str) -> Bool {
  @is_under(name, other) and @is_under(other, name)
}

fn PlainVersion.groups(self, all: [Text]) -> List<Text> {
  all.filter_map(name => {
    members = all.filter(other => @is_equivalent(name, other))
    if members.size > 1 and members[0] == name { members.join(" = ") } else { none }
  })
}

// Writes the whole answer from the model, by the rules in NOTES.md.
fn plain_answer(older: PlainVersion, newer: PlainVersion) -> Text {
  removed = older.declared.filter(name => not newer.declared.has(name))
  all = newer.declared + removed
  was = older.groups(all).filter(group => not newer.groups(all).has(group))
  now = newer.groups(all).filter(group => not older.groups(all).has(group))
  sections = [
    listed("Added", all.filter(name => not older.declared.has(name))),
    listed("Removed", removed),
    listed("Now impossible", all.filter(name => {
      newer.is_impossible(name) and (older.is_possible(name) or not older.declared.has(name))
    })),
    listed("No longer impossible", all.filter(name => {
      older.is_impossible(name) and newer.is_possible(name)
    })),
    listed("Equivalent categories", was.map(each => "was {each}") + now.map(each => "now {each}")),
  ].filter(section => section != "")

  if sections.is_empty() { "No changes.\n" } else { sections.join("\n") }
}

fn listed(title: Str, lines: [Text]) -> Text {
  if lines.is_empty() { "" } else { "{title}:\n{lines.map(line => "  {line}\n").join("")}" }
}

test "the printed changes are just the model's on random revisions" {
  var answers = List<Text>()
  for seed in 0..1000 {
    (older, newer) = model.random_versions(seed)
    answer = printed(older.text(), newer.text())
    expect answer == plain_answer(plain(older), plain(newer))
    answers.push(answer)
  }

  // The revisions do reach each sort of line.
  sorts = [
    "No changes.",
    "Added:",
    "Removed:",
    "Now impossible:",
    "No longer impossible:",
    "  was ",
    "  now ",
  ]
  for sort in sorts { expect answers.count(answer => answer.contains(sort)) > 20 }
}
