pub fn tokens_of(line: Str) -> List<Token> { split(line).map(found => found.token) }

test "words, punctuation and comments" {
  expect tokens_of("every A is (B,C) # and D") == [
    :keyword(:for_every),
    :name("A"),
    :keyword(:is_a),
    :open,
    :name("B"),
    :comma,
    :name("C"),
    :close,
  ]
  expect tokens_of(" \t").is_empty() and tokens_of("# \"").is_empty()
}

test "full-width spaces and punctuation are read like the ASCII ones" {
  expect tokens_of("新品、中古\u{3000}（本，CD）＃メモ") == tokens_of("新品, 中古 (本, CD)")
  expect split("新品、\u{3000}\"中 古\" 本").map(found => found.column) == [1, 3, 5, 11]
}

test "a # inside a word doesn't start a comment" {
  expect tokens_of("C# is Book #1") == [:name("C#"), :keyword(:is_a), :name("Book")]
}

test "another line break is a mistake only with text on both sides" {
  expect tokens_of(each("A\r", "\u{c}A", "\rA # note\u{2028} \r")) == [Token.name("A")]
  expect split(each(" \r本\u{2028}B", "A #\u{2028} # note")) fails Mistake {
    column: 4,
    message: "a line has to end in LF or CR LF, but this one ends in U+2028",
  }
}

test "quotes make a name of anything" {
  expect tokens_of(`"and" "Toys, games (#1)"`) == [:name("and"), :name("Toys, games (#1)")]
}

test "a name that can't be shown is refused" {
  expect split(`a "b`) fails Mistake { column: 3, message: "this quote isn't closed" }
  expect split("\"\u{3000}\"") fails Mistake { column: 1, message: "a name can't be blank" }
  expect split(each("a\u{1b}[2J", " \u{202e}a", " \"\u{202e}\"")) fails Mistake {
    column: 2,
    message: "a name can't have a control character",
  }
}
