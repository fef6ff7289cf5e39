import ./model
import ./pipeline { deduced_from, explained }

fn printed(older: Str, newer: Str, why: Bool = false) -> Text {
  before = deduced_from(older)
  after = deduced_from(newer)
  compared = Comparison.new(before, after)
  Reporter { compared, edits: if why { edits.between(older, newer) } else { none } }.text()
}

test "two empty files have no changes" { expect printed("", "# Nothing yet.") == "No changes.\n" }

test "a renamed category is removed and added, even if it's impossible" {
  expect printed("category Junk is nothing", `category "Old junk" is nothing`) == """
    Added:
      "Old junk"

    Removed:
      Junk

    Now impossible:
      "Old junk"

    """
}

test "groups are matched whatever their order, and one that gains a member is another" {
  older = """
    category A means B
    category B
    category C means D
    category D
    category E means F
    category F
    """
  newer = """
    category F means nothing
    category E means F
    category D
    category C means D
    category B
    category G means A
    category A means B
    """
  expect printed(older, newer) == """
    Added:
      G

    Now impossible:
      F
      E

    Equivalent categories:
      was F = E
      was B = A
      now B = G = A

    """
}

test "another name for a parent gives its children no line, unless it's left the group" {
  plain = "category Lens\ncategory Zoom is Lens\n"
  joined = "{plain}category レンズ means Lens"
  expect not printed(plain, joined).contains("Placements")
  expect not printed(joined, plain).contains("Placements")
  expect printed(joined, "{plain}category レンズ")
    .ends_with("Placements:\n  Zoom is no longer under レンズ\n")
}

test "a parent that becomes impossible is lost, but an impossible category has no placements" {
  older = "category Lens\ncategory Zoom is Lens\ncategory Prime is Lens"
  newer = "category Lens is nothing\ncategory Zoom is Lens\ncategory Prime"
  expect printed(older, newer) == """
    Now impossible:
      Lens
      Zoom

    Placements:
      Prime is no longer under Lens

    """
}

fn equations(tree: model.Tree, all: [Text]) -> List<Text> {
  tree.duplicates(all).map(members => members.join(" = "))
}

fn plain_placements(older: model.Tree, newer: model.Tree, all: [Text]) -> List<Text> {
  var lines = List<Text>()
  for name in all.filter(name => newer.is_possible(name)) {
    before = older.parents(name)
    after = newer.parents(name)
    both = before.filter(parent => after.has(parent))
    for other in all.filter(other => before.has(other) != after.has(other)) {
      if after.has(other) {
        if both.any(parent => newer.is_equivalent(parent, other)) { continue }
        directly = if older.is_under(name, other) { "directly " } else { "" }
        lines.push("{name} is now {directly}under {other}")
      } else {
        is_removed = not newer.declared.has(other)
        if is_removed and both.any(parent => older.is_equivalent(parent, other)) { continue }
        directly = if newer.is_under(name, other) { "directly " } else { "" }
        lines.push("{name} is no longer {directly}under {other}")
      }
    }
  }

  lines
}

// Writes the whole answer from the model, by the rules in NOTES.md.
fn plain_answer(older: model.Tree, newer: model.Tree) -> Text {
  removed = older.declared.filter(name => not newer.declared.has(name))
  all = newer.declared + removed
  was = equations(older, all).filter(group => not equations(newer, all).has(group))
  now = equations(newer, all).filter(group => not equations(older, all).has(group))
  sections = [
    listed("Added", all.filter(name => not older.declared.has(name))),
    listed("Removed", removed),
    listed("Now impossible", all.filter(name => {
      newer.is_impossible(name) and (older.is_possible(name) or not older.declared.has(name))
    })),
    listed("No longer impossible", all.filter(name => {
      older.is_impossible(name) and newer.is_possible(name)
    })),
    listed("Equivalent categories", was.map(each => "was {each}") + now.map(each => "now {each}")),
    listed("Placements", plain_placements(older, newer, all)),
  ].filter(section => section != "")

  if sections.is_empty() { "No changes.\n" } else { sections.join("\n") }
}

fn listed(title: Str, lines: [Text]) -> Text {
  if lines.is_empty() { "" } else { "{title}:\n{lines.map(line => "  {line}\n").join("")}" }
}

test "the printed changes are just the model's on random revisions" {
  var answers = List<Text>()
  for seed in 0..1000 {
    (older, newer) = model.random_versions(seed)
    text = printed(older.text(), newer.text())
    expect text == plain_answer(older.tree(), newer.tree())
    answers.push(text)
  }

  // The revisions do reach each sort of line.
  sorts = [
    "No changes.",
    "Added:",
    "Removed:",
    "Now impossible:",
    "No longer impossible:",
    "  was ",
    "  now ",
    "is now under",
    "is now directly under",
    "is no longer under",
    "is no longer directly under",
  ]
  for sort in sorts { expect answers.count(text => text.contains(sort)) > 20 }
}

// Returns the lines under "Definitions used" in what `explain` prints.
fn cited_by_explain(source: Str, narrow: Str, broad: Str?) -> List<Int> {
  text = explained(source, narrow, broad)
  text.lines().filter_map(line => (try line.strip_prefix("    line ")).cut(':').0.to_int())
}

// Returns what --why should append to a placement in `own`, or to an impossibility if there's no
// `broad`. The model checks that those lines and the unedited ones are enough.
fn plain_why(file: Str, own: model.Catalog, other: Str, narrow: Str, broad: Str?) -> Text {
  source = own.text()
  lines = source.lines()
  unedited =
    List.filled_by(lines.size, at => at + 1).filter(number => other.lines().has(lines[number - 1]))
  named = cited_by_explain(source, narrow, broad).filter(number => not unedited.has(number))

  market = own.only(unedited + named).market_for(narrow)
  expect if broad is some(name) {
    market.is_under(narrow, name)
  } else {
    market.is_impossible(narrow)
  }

  match named {
    [] => ""
    [only] => "  ({file} line {only})"
    else => "  ({file} lines {named.map(number => "{number}").join(", ")})"
  }
}

fn plain_answer_with_why(older: model.Catalog, newer: model.Catalog) -> Text {
  without_why = plain_answer(older.tree(), newer.tree())
  var text = "", title = ""
  for line in without_why.lines() {
    if not line.starts_with(" ") { title = line }
    why = match line.words().list() {
      [name] if title == "Now impossible:" => plain_why("new", newer, older.text(), name, none)
      [name] if title == "No longer impossible:" =>
        plain_why("old", older, newer.text(), name, none)
      [name, "is", "now", "under", broad] => plain_why("new", newer, older.text(), name, broad)
      [name, "is", "no", "longer", "under", broad] => {
        plain_why("old", older, newer.text(), name, broad)
      }
      else => ""
    }

    text.add("{line}{why}\n")
  }

  text
}

test "--why names the edited lines that explain cites, and with the unedited ones they're enough" {
  var answers = List<Text>()
  for seed in 1000..1500 {
    (older, newer) = model.random_versions(seed)
    text = printed(older.text(), newer.text(), why: true)
    expect text == plain_answer_with_why(older, newer)
    answers.push(text)
  }

  for sort in ["(new line ", "(new lines ", "(old line ", "(old lines "] {
    expect answers.count(text => text.contains(sort)) > 20
  }
}
