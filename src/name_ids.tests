import ./parser

fn declaring(spellings: [Str]) -> Definitions {
  parser.parse(spellings.map(spelling => "category {spelling}").join("\n"))
}

fn Matching.listed(self, roster: Roster) -> List<Text> {
  roster.categories.keys().sorted().map(name => @names.text(name))
}

test "names are spelled and ordered as in the newer version, and the removed ones come last" {
  older = declaring(["Gone", "lens", "ｶﾒﾗ", `"Lens cap"`])
  newer = declaring(["カメラ", "Zoom", "LENS"])
  matching = match_up(older, newer)
  expect matching.listed(matching.newer) == ["カメラ", "Zoom", "LENS"]
  expect matching.listed(matching.older) == ["カメラ", "LENS", "Gone", `"Lens cap"`]
}

test "a name leads to its own category in each version" {
  older = declaring(["Zoom", "Lens"])
  newer = declaring([each("Lens", "ｌｅｎｓ", `" Lens "`, "Le\u{200b}ns"), "Lenses"])
  matching = match_up(older, newer)
  lens = matching.newer.names[newer.categories()[0]]
  expect older.text(matching.older.categories[lens]) == "Lens"
  expect matching.older.categories.count((name, _) => matching.newer.categories.has(name)) == 1
}

test "a relation isn't matched with a category of the same name" {
  matching = match_up(parser.parse("relation part"), declaring(["part"]))
  expect matching.older.categories.is_empty()
}
