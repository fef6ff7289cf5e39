import ./model
import ./parser

// Returns the other categories that `name` falls under, or else "impossible".
fn verdict(statements: [Str], name: Str) -> Text {
  stated = parser.parse(model.declarations() + statements.join("\n"))
  deduced = deduce(stated)
  subject = stated.find_category(name) else panic("the model declares it")
  if deduced.is_impossible(subject) { return "impossible" }

  stated.categories()
    .filter(kind => kind != subject and deduced.falls_under(subject, kind))
    .map(kind => stated.text(kind))
    .join(" ")
}

test "broader kinds are inherited, even around a cycle" {
  statements = ["every A is B", "every B is C and D", "every D is B"]
  expect verdict(statements, "A") == "B C D" and verdict(statements, "C") == ""
}

test "a narrower part makes a narrower whole" {
  statements = ["every A is B and r some C", "every C is D", "every r some D and B is E"]
  expect verdict(statements, "A") == "B E"
}

test "two parts aren't taken to be the same part" {
  expect verdict(["every A is r some B and r some C", "every r some (B and C) is D"], "A") == ""
}

test "anything covers every listing and every part" {
  statements = ["every anything is F", "every A is r some B", "every r some anything is C"]
  expect verdict(statements, "A") == "C F" and verdict(statements, "B") == "F"
}

test "an impossible part makes the whole impossible, but not the other way around" {
  statements = ["every A is r some s some B", "every B is nothing and r some C"]
  expect verdict(statements, "A") == "impossible" and verdict(statements, "C") == ""
}

test "agrees with the model on random catalogs" {
  for seed in 0..1000 {
    catalog = model.random_catalog(seed)
    market = catalog.market()
    stated = parser.parse(catalog.text())
    deduced = deduce(stated)
    for narrow in stated.categories() {
      name = stated.text(narrow)
      expect deduced.is_impossible(narrow) == market.is_impossible(name)
      if market.is_impossible(name) { continue }
      for broad in stated.categories() {
        expect deduced.falls_under(narrow, broad) == market.is_under(name, stated.text(broad))
      }
    }
  }
}
