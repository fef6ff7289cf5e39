fn is_edit(older: Str, newer: Str) -> Bool {
  found = between(older, newer)
  expect found.older == found.newer
  found.newer.has(1)
}

test "spacing, comments, quotes and other ways to write a name or a mark aren't edits" {
  rewritten = each(
    "\u{feff} exclusive\tカメラ ,( Lens\u{3000}and C# )\r",
    "exclusive カメラ, (Lens and C#)  # never both",
    `exclusive "カメラ", (" Lens " and "C#")`,
    "exclusive ｶﾒﾗ, (LE\u{200b}NS a\u{200b}nd ｃ＃)",
    "exclusive カメラ、（Lens and C#）＃メモ",
  )
  expect not is_edit("exclusive カメラ, (Lens and C#)", rewritten)
}

test "any other difference is an edit, even one that means the same" {
  rewritten = each(
    "category Kit is B and A",
    "category Kit is (A and B)",
    "category Kit means A and B",
    "category Kit is A and B#",
    `category Kit is "A and B"`,
  )
  expect is_edit("category Kit is A and B", rewritten)
}

test "lines are numbered in their own file, and one that's moved or repeated isn't edited" {
  older = "category A\nevery A is A\ncategory B\n"
  newer = "# Notes\n\ncategory B is A\nevery A is A\ncategory A\nevery A is A\ncategory C"
  expect between(older, newer) == Edits { older: Set.of([3]), newer: Set.of([3, 7]) }
}
