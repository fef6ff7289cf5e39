import ./model
import ./parser
import ./reasoner

fn explained(text: Str, narrow: Str, broad: Str? = none) -> Text {
  deduced = reasoner.deduce(parser.parse(text))
  explainer = Explainer { deduced, source: text.lines() }
  subject = deduced.stated.find_category(narrow) else panic("it's declared")
  name = broad else return explainer.category(subject)
  explainer.placement(subject, deduced.stated.find_category(name) else panic("it's declared")).text
}

const kits = """
  relation contains
  relation includes
  includes implies contains
  transitive contains
  category Bundle
  category Lens
  category Zoom is Lens  # \u{1b}[2J
  category Pouch includes some Zoom
  category LensKit means Bundle and contains some Lens
  category TravelKit is Bundle and contains some Pouch
  exclusive Bundle, Lens
  category KitLens is Zoom and Bundle
  category Crate contains some KitLens
  category LensSet means LensKit
  """

test "a placement cites earlier steps and the lines that it uses" {
  expect explained(kits, "TravelKit", "LensKit") == """
    TravelKit falls under LensKit:
      1. every TravelKit is Bundle and contains some Pouch  (by line 10)
      2. every TravelKit is Bundle  (from 1)
      3. every TravelKit contains some Pouch  (from 1)
      4. every Pouch includes some Zoom  (by line 8)
      5. every Pouch contains some Zoom  (from 4 by line 3)
      6. every TravelKit contains some Zoom  (from 3, 5 by line 4)
      7. every Zoom is Lens  (by line 7)
      8. every TravelKit contains some Lens  (from 6, 7)
      9. every TravelKit is LensKit  (from 2, 8 by line 9)
      Definitions used:
        line 3: includes implies contains
        line 4: transitive contains
        line 7: category Zoom is Lens  #  [2J
        line 8: category Pouch includes some Zoom
        line 9: category LensKit means Bundle and contains some Lens
        line 10: category TravelKit is Bundle and contains some Pouch

    """
}

test "an impossible category is traced to the kinds that clash" {
  expect explained(kits, "Crate").starts_with("""
    Crate is impossible:
      1. every Crate contains some KitLens  (by line 13)
      2. every KitLens is Zoom and Bundle  (by line 12)
      3. every KitLens is Bundle  (from 2)
      4. every KitLens is Zoom  (from 2)
      5. every KitLens is Lens  (from 4 by line 7)
      6. nothing can be KitLens  (from 3, 5 by line 11)
      7. nothing can be Crate  (from 1, 6)
    """)
}

fn headings(text: Str) -> List<Text> {
  text.lines().filter(line => line != "" and not line.starts_with(" ")).map(line => Text(line))
}

test "a category alone gets its parents and its duplicates explained" {
  expect headings(explained(kits, "LensSet")) == [
    "LensSet falls under Bundle:",
    "LensSet falls under LensKit:",
    "LensKit falls under LensSet:",
  ]
  expect explained(kits, "Lens") == "The definitions don't place Lens under any other category.\n"
}

test "what doesn't follow isn't called false" {
  expect headings(explained(kits, "Pouch", "LensKit")) == [
    "It doesn't follow from the definitions that Pouch falls under LensKit.",
    "That alone doesn't mean that no listing is both.",
  ]
}

test "a question about an impossible category is always told so" {
  expect headings(explained(kits, "KitLens", "Lens"))
    == ["KitLens falls under Lens:", "KitLens is impossible:"]
  expect headings(explained(kits, "KitLens", "Pouch")) == ["KitLens is impossible:"]
  expect headings(explained(kits, "KitLens", "KitLens"))
    == ["KitLens falls under itself, as every category does.", "KitLens is impossible:"]
}

// Returns a step's sentence as a description and what it's said to be.
fn sides(sentence: Str) -> (Text, Text) {
  if sentence.strip_prefix("nothing can be ") is some(kind) { return (kind, "nothing") }
  stated = parser.parse(model.declarations() + sentence)
  [only] = stated.inclusions.keys() else panic("it's one statement")
  (stated.text(only.narrow), stated.text(only.broad))
}

// Checks each printed step against just what it cites, read back as a file of its own.
fn expect_steps_to_follow(explanation: Str, source: [Str]) {
  var earlier = List<Text>()
  for line in explanation.lines() {
    if not line.starts_with(" ") { earlier.clear() }
    (_, some(step)) = line.cut_text(". ") else continue
    (sentence, some(why)) = step.cut_text("  (") else panic("every step has a reason")
    (from, by_line) = why.trim_suffix(")").cut_text("by line ")
    var given =
      from.replace(",", "").words().filter_map(word => word.to_int()).map(n => earlier[n - 1])
    if by_line?.to_int() is some(number) { given.push(source[number - 1]) }

    (narrow, broad) = sides(sentence)
    text = "{model.declarations()}category X means {narrow}\ncategory Y means {broad}\n"
    deduced = reasoner.deduce(parser.parse(text + given.join("\n")))
    [x, y] = deduced.stated.categories().last_items(2) else panic("they're the last two")
    expect deduced.falls_under(x, y)
    earlier.push("every {narrow} is {broad}")
  }
}

test "each printed step follows from what it cites, on random catalogs" {
  for seed in 3000..3150 {
    text = model.random_catalog(seed).text()
    for name in model.names { expect_steps_to_follow(explained(text, name), text.lines()) }
  }
}
