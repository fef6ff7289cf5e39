import ./model
import ./parser

// Returns the other categories that `name` falls under, or else "impossible".
fn verdict(statements: [Str], name: Str) -> Text {
  stated = parser.parse(model.declarations() + statements.join("\n"))
  deduced = deduce(stated)
  subject = stated.find_category(name) else panic("the model declares it")
  if deduced.is_impossible(subject) { return "impossible" }

  stated.categories()
    .filter(kind => kind != subject and deduced.falls_under(subject, kind))
    .map(kind => stated.text(kind))
    .join(" ")
}

test "broader kinds are inherited, even around a cycle" {
  statements = ["every A is B", "every B is C and D", "every D is B"]
  expect verdict(statements, "A") == "B C D" and verdict(statements, "C") == ""
}

test "a narrower part makes a narrower whole" {
  statements = ["every A is B and r some C", "every C is D", "every r some D and B is E"]
  expect verdict(statements, "A") == "B E"
}

test "two parts aren't taken to be the same part" {
  expect verdict(["every A is r some B and r some C", "every r some (B and C) is D"], "A") == ""
}

test "anything covers every listing and every part" {
  statements = ["every anything is F", "every A is r some B", "every r some anything is C"]
  expect verdict(statements, "A") == "C F" and verdict(statements, "B") == "F"
}

test "an impossible part makes the whole impossible, but not the other way around" {
  statements = ["every A is r some s some B", "every B is nothing and r some C"]
  expect verdict(statements, "A") == "impossible" and verdict(statements, "C") == ""
}

test "any two kinds in an exclusive list make a category impossible" {
  statements = [
    "exclusive B, C, D",
    "every E is D",
    "every F is A",
    "every A is {each("B", "C")} and E",
  ]
  expect verdict(statements, each("A", "F")) == "impossible" and verdict(statements, "E") == "D"
}

test "kinds from different lists don't clash, and nor do separate parts" {
  expect verdict(["exclusive B, C", "exclusive C, D", "every A is B and D"], "A") == "B D"
  expect verdict(["exclusive B, C", "every A is B and r some B and r some C"], "A") == "B"
  expect verdict(["exclusive B, C", "every A is r some (B and C)"], "A") == "impossible"
}

test "a kind that falls under one that it excludes is impossible" {
  statements = ["exclusive A, B", "every A is B"]
  expect verdict(statements, "A") == "impossible" and verdict(statements, "B") == ""
}

test "ruling out the other kinds doesn't place a category in the last" {
  statements = ["every B is D", "every C is D", "exclusive B, C", "every A is D", "exclusive A, B"]
  expect verdict(statements, "A") == "D"
}

test "a relation implies another in one direction only" {
  statements = [
    "r implies s",
    "every A is r some C",
    "every B is s some C",
    "every s some C is D",
    "every r some C is E",
  ]
  expect verdict(statements, "A") == "D E" and verdict(statements, "B") == "D"
}

test "a part of a part counts only if the relation is transitive" {
  statements: List<Str> = [
    "every A is r some B",
    "every B is r some r some C",
    "every r some C is D",
  ]
  expect verdict(statements, "A") == "" and verdict(statements + ["transitive r"], "A") == "D"
}

test "a chain is followed in its own order" {
  statements = [
    "r then s implies t",
    "every A is r some s some C",
    "every B is s some r some C",
    "every t some C is D",
  ]
  expect verdict(statements, "A") == "D" and verdict(statements, "B") == ""
}

test "a category that contains its own kind still ends" {
  expect verdict(["transitive r", "every A is r some A", "every r some r some A is B"], "A") == "B"
}

test "agrees with the model on random catalogs" {
  for seed in 0..1000 {
    catalog = model.random_catalog(seed)
    market = catalog.market()
    stated = parser.parse(catalog.text())
    deduced = deduce(stated)
    for narrow in stated.categories() {
      name = stated.text(narrow)
      expect deduced.is_impossible(narrow) == market.is_impossible(name)
      if market.is_impossible(name) { continue }
      for broad in stated.categories() {
        expect deduced.falls_under(narrow, broad) == market.is_under(name, stated.text(broad))
      }
    }
  }
}

// Counts the facts that are kept about the model's own categories.
fn count_facts(text: Str) -> Int {
  deduced = deduce(parser.parse(text))
  deduced.stated.categories()[..model.names.size].sum(category => {
    deduced.known.kinds_of(category).size + deduced.known.links_from(category).size
  })
}

// Otherwise a catalog's cost could grow with the square of its size.
test "saying what a new category is adds nothing to what's kept about the others" {
  for seed in 0..300 {
    // Once a file says "anything", each category is known to fall under it.
    text = "{model.random_catalog(seed).text()}\ncategory Any is anything\n"
    expect count_facts(text + model.random_leaves(seed)) == count_facts(text)
  }
}
