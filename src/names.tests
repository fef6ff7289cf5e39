import ./tokens { Token, tokens_of }

test "a name is printed in quotes if a file would need them" {
  expect written("C#") == "C#" and written("#1") == `"#1"`
  expect written("and") == `"and"` and written("a b") == `"a b"` and written("カメラ") == "カメラ"
}

test "any name that was read can be written and read again" (line: Text) {
  for token in tokens_of(line) catch _ { [] } {
    if token is :name(name) { expect tokens_of(written(name)) == [token] }
  }
}

test "just the two wave dashes and the tilde are the same in a name" {
  key = name_key("1~2")
  var same = ""
  for code in 0..0x20000 {
    if Char.of(u32(code)) is some(c) and name_key("1{c}2") == key { same.push_char(c) }
  }

  expect same == "~\u{301c}\u{ff5e}"
}

test "other characters that look alike make different names" {
  alike =
    each("~\u{3030}\u{223c}\u{2053}", "-ー\u{2212}\u{2014}\u{2015}一", "\u{2016}\u{2225}", "カ力")
  expect Set.of(alike.chars.map(c => name_key("1{c}2"))).size == alike.char_count()
}

test "a word is printed in quotes exactly when it could be taken for the = between names" {
  for code in 0..0x10000 {
    c = Char.of(u32(code)) else continue
    for word in ["{c}", "{c}\u{200b}", "={c}", "{c}=B"] {
      found = tokens_of(word) catch _ { [] }
      if found != [Token.name(word)] { continue }
      expect written(word) == if name_key(word) == "=" { "\"{word}\"" } else { word }
    }
  }
}
