import ./parser

fn helpers_in(text: Str) -> List<Text> {
  stated = parser.parse(text)
  find(stated).keys().map(category => stated.text(category))
}

test "a name that begins with _ is a helper's, however it's written" {
  name = each("_Glass", "_", "__", "＿ガラス", "﹍Glass", `"_Boxed item"`, `" _Glass"`)
  expect helpers_in("category Lens\ncategory {name} is Lens") == [name]
  expect helpers_in("category \"\u{200b}_Glass\"").size == 1
}

test "no other name is a helper's" {
  expect helpers_in("category {each("Tripod_Head", "Lens_", "-Lens", `"a _b"`)}").is_empty()
  expect helpers_in("relation _has\ncategory Lens\ncategory Kit is _has some Lens").is_empty()
}
