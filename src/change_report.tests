import ./model
import ./parser
import ./reasoner

fn printed(older: Str, newer: Str) -> Text {
  before = reasoner.deduce(parser.parse(older))
  after = reasoner.deduce(parser.parse(newer))
  text(Comparison.new(before, after))
}

test "two empty files have no changes" { expect printed("", "# Nothing yet.") == "No changes.\n" }

test "a renamed category is removed and added, even if it's impossible" {
  expect printed("category Junk is nothing", `category "Old junk" is nothing`) == """
    Added:
      "Old junk"

    Removed:
      Junk

    Now impossible:
      "Old junk"

    """
}

// One version of a catalog, as the model sees it.
type PlainVersion { market: model.Market, declared: List<Text> }

fn plain(catalog: model.Catalog) -> PlainVersion {
  PlainVersion { market: catalog.market(), declared: catalog.categories() }
}

fn PlainVersion.is_impossible(self, name: Str) -> Bool {
  @declared.has(name) and @market.is_impossible(name)
}

fn PlainVersion.is_possible(self, name: Str) -> Bool {
  @declared.has(name) and not @market.is_impossible(name)
}

// Writes the whole answer from the model, by the rules in NOTES.md.
fn plain_answer(older: PlainVersion, newer: PlainVersion) -> Text {
  removed = older.declared.filter(name => not newer.declared.has(name))
  all = newer.declared + removed
  sections = [
    listed("Added", all.filter(name => not older.declared.has(name))),
    listed("Removed", removed),
    listed("Now impossible", all.filter(name => {
      newer.is_impossible(name) and (older.is_possible(name) or not older.declared.has(name))
    })),
    listed("No longer impossible", all.filter(name => {
      older.is_impossible(name) and newer.is_possible(name)
    })),
  ].filter(section => section != "")

  if sections.is_empty() { "No changes.\n" } else { sections.join("\n") }
}

fn listed(title: Str, lines: [Text]) -> Text {
  if lines.is_empty() { "" } else { "{title}:\n{lines.map(line => "  {line}\n").join("")}" }
}

test "the printed changes are just the model's on random revisions" {
  var answers = List<Text>()
  for seed in 0..1000 {
    (older, newer) = model.random_versions(seed)
    answer = printed(older.text(), newer.text())
    expect answer == plain_answer(plain(older), plain(newer))
    answers.push(answer)
  }

  // The revisions do reach each sort of line.
  sorts = ["No changes.", "Added:", "Removed:", "Now impossible:", "No longer impossible:"]
  for sort in sorts { expect answers.count(answer => answer.contains(sort)) > 20 }
}
