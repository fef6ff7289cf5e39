fn tokens_of(line: Str) -> List<Token> { split(line).map(found => found.token) }

test "words, punctuation and comments" {
  expect tokens_of("every A is (B,C) # and D") == [
    :keyword(:for_every),
    :name("A"),
    :keyword(:is_a),
    :open,
    :name("B"),
    :comma,
    :name("C"),
    :close,
  ]
  expect tokens_of(" \t").is_empty() and tokens_of("# \"").is_empty()
}

test "full-width spaces and punctuation are read like the ASCII ones" {
  expect tokens_of("新品、中古\u{3000}（本，CD）＃メモ") == tokens_of("新品, 中古 (本, CD)")
  expect split("新品、\u{3000}\"中 古\" 本").map(found => found.column) == [1, 3, 5, 11]
}

test "a # inside a word doesn't start a comment" {
  expect tokens_of("C# is Book #1") == [:name("C#"), :keyword(:is_a), :name("Book")]
  expect written("C#") == "C#" and written("#1") == `"#1"`
}

test "another line break is a mistake only with text on both sides" {
  expect tokens_of(each("A\r", "\u{c}A", "\rA # note\u{2028} \r")) == [Token.name("A")]
  expect split(each(" \r本\u{2028}B", "A #\u{2028} # note")) fails Mistake {
    column: 4,
    message: "a line has to end in LF or CR LF, but this one ends in U+2028",
  }
}

test "quotes make a name of anything" {
  expect tokens_of(`"and" "Toys, games (#1)"`) == [:name("and"), :name("Toys, games (#1)")]
  expect written("and") == `"and"` and written("a b") == `"a b"` and written("カメラ") == "カメラ"
}

test "a name that can't be shown is refused" {
  expect split(`a "b`) fails Mistake { column: 3, message: "this quote isn't closed" }
  expect split("\"\u{3000}\"") fails Mistake { column: 1, message: "a name can't be blank" }
  expect split(each("a\u{1b}[2J", " \u{202e}a", " \"\u{202e}\"")) fails Mistake {
    column: 2,
    message: "a name can't have a control character",
  }
}

test "any name that was read can be written and read again" (line: Text) {
  for token in tokens_of(line) catch _ { [] } {
    if token is :name(name) { expect tokens_of(written(name)) == [token] }
  }
}

test "just the two wave dashes and the tilde are the same in a name" {
  key = name_key("1~2")
  var same = ""
  for code in 0..0x20000 {
    if Char.of(u32(code)) is some(c) and name_key("1{c}2") == key { same.push_char(c) }
  }

  expect same == "~\u{301c}\u{ff5e}"
}

test "other characters that look alike make different names" {
  alike =
    each("~\u{3030}\u{223c}\u{2053}", "-ー\u{2212}\u{2014}\u{2015}一", "\u{2016}\u{2225}", "カ力")
  expect Set.of(alike.chars.map(c => name_key("1{c}2"))).size == alike.char_count()
}

test "a word is printed in quotes exactly when it could be taken for the = between names" {
  for code in 0..0x10000 {
    c = Char.of(u32(code)) else continue
    for word in ["{c}", "{c}\u{200b}", "={c}", "{c}=B"] {
      found = tokens_of(word) catch _ { [] }
      if found != [Token.name(word)] { continue }
      expect written(word) == if name_key(word) == "=" { "\"{word}\"" } else { word }
    }
  }
}
