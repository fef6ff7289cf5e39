import ./model
import ./pipeline { all_explained, explained }

const kits = """
  relation contains
  relation includes
  includes implies contains
  transitive contains
  category Bundle
  category Lens
  category Zoom is Lens  # \u{1b}[2J
  category Pouch includes some Zoom
  category LensKit means Bundle and contains some Lens
  category TravelKit is Bundle and contains some Pouch
  exclusive Bundle, Lens
  category KitLens is Zoom and Bundle
  category Crate contains some KitLens
  category LensSet means LensKit
  """

test "a placement cites earlier steps and the lines that it uses" {
  expect explained(kits, "TravelKit", "LensKit") == """
    TravelKit falls under LensKit:
      1. every TravelKit is Bundle and contains some Pouch  (by line 10)
      2. every TravelKit is Bundle  (from 1)
      3. every TravelKit contains some Pouch  (from 1)
      4. every Pouch includes some Zoom  (by line 8)
      5. every Pouch contains some Zoom  (from 4 by line 3)
      6. every TravelKit contains some Zoom  (from 3, 5 by line 4)
      7. every Zoom is Lens  (by line 7)
      8. every TravelKit contains some Lens  (from 6, 7)
      9. every TravelKit is LensKit  (from 2, 8 by line 9)
      Definitions used:
        line 3: includes implies contains
        line 4: transitive contains
        line 7: category Zoom is Lens  #  [2J
        line 8: category Pouch includes some Zoom
        line 9: category LensKit means Bundle and contains some Lens
        line 10: category TravelKit is Bundle and contains some Pouch

    """
}

test "an impossible category is traced to the kinds that clash" {
  expect explained(kits, "Crate").starts_with("""
    Crate is impossible:
      1. every Crate contains some KitLens  (by line 13)
      2. every KitLens is Zoom and Bundle  (by line 12)
      3. every KitLens is Bundle  (from 2)
      4. every KitLens is Zoom  (from 2)
      5. every KitLens is Lens  (from 4 by line 7)
      6. nothing can be KitLens  (from 3, 5 by line 11)
      7. nothing can be Crate  (from 1, 6)
    """)
}

fn headings(text: Str) -> List<Text> {
  text.lines().filter(line => line != "" and not line.starts_with(" ")).map(line => Text(line))
}

test "a category alone gets its parents and its duplicates explained" {
  expect headings(explained(kits, "LensSet")) == [
    "LensSet falls under Bundle:",
    "LensSet falls under LensKit:",
    "LensKit falls under LensSet:",
  ]
  expect explained(kits, "Lens") == "The definitions don't place Lens under any other category.\n"
}

test "what doesn't follow isn't called false" {
  expect headings(explained(kits, "Pouch", "LensKit")) == [
    "It doesn't follow from the definitions that Pouch falls under LensKit.",
    "That alone doesn't mean that no listing is both.",
  ]
}

test "a question about an impossible category is always told so" {
  expect headings(explained(kits, "KitLens", "Lens"))
    == ["KitLens falls under Lens:", "KitLens is impossible:"]
  expect headings(explained(kits, "KitLens", "Pouch")) == ["KitLens is impossible:"]
  expect headings(explained(kits, "KitLens", "KitLens"))
    == ["KitLens falls under itself, as every category does.", "KitLens is impossible:"]
}

// Returns the sentence that a derivation with this heading has to end in.
fn promised_by(heading: Str) -> Text {
  if heading.strip_suffix(" is impossible:") is some(name) { return "nothing can be {name}" }
  (narrow, some(broad)) = heading.cut_text(" falls under ") else panic("it's a heading")
  "every {narrow} is {broad.trim_suffix(":")}"
}

// Checks one printed derivation as a reader would, with the model as the judge of each step.
fn expect_sound(derivation: Str, catalog: model.Catalog) {
  (top, some(used)) = derivation.cut_text("  Definitions used:\n") else panic("it has an end")
  lines = top.lines()
  var sentences = List<Text>(), cited_steps = Set<Int>(), cited_lines = Set<Int>()
  for at, line in lines[1..] {
    step = line.strip_prefix("  {at + 1}. ") else panic("the steps are numbered in order")
    (sentence, some(why)) = step.cut_text("  (") else panic("every step has a reason")
    (from, by_line) = why.trim_suffix(")").cut_text("by line ")
    numbers = from.replace(",", "").words().filter_map(word => word.to_int())
    source_line = by_line?.to_int()
    expect catalog.supports(sentence, numbers.map(number => sentences[number - 1]), source_line)

    sentences.push(sentence)
    cited_steps.extend(numbers)
    if source_line is some(number) { cited_lines.add(number) }
  }

  expect sentences.last() == promised_by(lines[0])
  expect cited_steps.size == sentences.size - 1  // No step is spare.

  text = catalog.text()
  source = text.lines()
  quoted = cited_lines.keys().sorted().map(number => "    line {number}: {source[number - 1]}")
  expect used.trim_end() == quoted.join("\n")
}

// Returns how many derivations there were.
fn expect_all_sound(catalog: model.Catalog) -> Int {
  var derivations = Set<Text>()
  for text in all_explained(catalog.text()) {
    for part in text.split_text("\n\n") {
      if part.lines()[0].ends_with(":") { derivations.add(part.trim_end()) }
    }
  }

  for derivation in derivations { expect_sound(derivation, catalog) }
  derivations.size
}

test "each printed derivation shows what its heading says, on random catalogs" {
  var checked = 0
  for seed in 3000..3400 { checked += expect_all_sound(model.random_catalog(seed)) }
  for seed in 400..460 { checked += expect_all_sound(model.random_hierarchy(seed)) }
  expect checked > 2000
}

test "the model refuses a step that cites too little, or the wrong line" {
  catalog = model.random_catalog(0)
  cited: List<Text> = ["every A r some (B and C)", "every C is D"]
  expect catalog.supports("every A r some D", cited, none)
  expect not catalog.supports("every A r some D", cited[..1], 1)
  expect not catalog.supports(each("every A s some D", "nothing can be A"), cited, none)
}
