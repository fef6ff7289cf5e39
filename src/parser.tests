import unicode

const declared = "category A\ncategory B\ncategory C\nrelation r\n"

// Returns what the text states, as "LINE: NARROW < BROAD".
fn inclusions_in(text: Str) -> List<Text> {
  stated = parse(text)
  stated.inclusions.map((each, line) => {
    "{line}: {stated.text(each.narrow)} < {stated.text(each.broad)}"
  })
}

fn mistakes_in(text: Str) -> List<Text> {
  _ = parse(text) catch refused {
    return refused.mistakes.map(each => "{each.line}:{each.mistake.column}: {each.mistake.message}")
  }

  []
}

test "is states one direction, and means states both" {
  expect inclusions_in("category A is B\ncategory B means C and A\n\ncategory C\nevery C is A")
    == ["1: A < B", "2: B < C and A", "2: C and A < B", "5: C < A"]
}

test "is may be left out before a relation" {
  expect inclusions_in("{declared}category D r some A and B\nevery A and B r some C")
    == ["5: D < r some A and B", "6: A and B < r some C"]
}

test "some takes the nearest part, and parentheses group" {
  stated = parse("{declared}every r some A and B is r some (A and B)")
  expect stated.inclusions.keys() is [only]
    and stated.terms.get(only.narrow) is some(:both(_, _))
    and stated.terms.get(only.broad) is some(:related(_, _))
}

test "a description is printed as it was written" {
  text = each("anything", "nothing", "A and B and C", "A and (B and C)", "r some r some (A and B)")
  expect inclusions_in("{declared}every A is {text}") == ["5: A < {text}"]
}

test "a name is the same in any width or case, and is printed as it was declared" {
  expect inclusions_in(
    "\u{feff}category バッグ\r\ncategory \"CD case\"\r\nevery \"ｃｄ CASE\" is ﾊﾞｯ\u{200b}ｸﾞ"
  ) == [`3: "CD case" < バッグ`]
}

test "a name can't be made only of invisible characters" {
  expect mistakes_in("category \u{200b} is A\ncategory A")
    == [`1:12: expected a category, but found the keyword "is"`]
  expect mistakes_in("relation \" \u{2060}\"") == ["1:10: a name can't be blank"]
}

test "files that each begin with a byte order mark can be joined" {
  expect inclusions_in("\u{feff}category A\n" + "\u{feff}# More\n" + "\u{feff}category B is A\n")
    == ["3: B < A"]
}

// Returns what's read from the line, or its mistake, without quotes or invisible characters.
fn reading_of(line: Str) -> Text {
  text = declared + line
  stated = parse(text) catch refused {
    return name_key(refused.mistakes[0].mistake.message.replace("\"", ""))
  }

  names = stated.categories().map(category => stated.text(category)) + stated.relation_names
  name_key((names + inclusions_in(text)).join("\n").replace("\"", ""))
}

test "a line is read as it looks, wherever an invisible character is put in it" {
  invisible = each("\u{feff}", "\u{200b}", "\u{ad}", "\u{3164}", "\u{fe0f}\u{2060}")
  whole = each(
    `category D means (A and r some "B") # note`,
    `category " " is A`,
    "relation 含む",
    "every anything r some nothing",
    "exclusive A, B, C",
    "r then r implies r",
  )

  // Leaving out a word makes room for an invisible one to take its place.
  words = whole.words().list()
  for line in words.map(word => whole.replace(word, "")) + [Text(whole)] {
    for count in 0..=line.char_count() {
      start = unicode.first_graphemes(line, count)
      expect reading_of("{start}{invisible}{line[start.size..]}") == reading_of(line)
    }
  }
}

test "a category and a relation may share a name" {
  expect inclusions_in("relation case\ncategory Case\ncategory Kit CASE some case")
    == ["3: Kit < case some Case"]
}

test "each line's mistake is reported" {
  lines = [
    "every A is Lense",
    "every A is s some B",
    "category a",
    "relation r",
    "category D = A",
    "every A is B or C",
    "every A is (B",
    "every A B",
    "category and",
    "A is B",
    "category E is \"F",
    "every E is D and",
  ]
  expect mistakes_in(declared + lines.join("\n")) == [
    "5:12: the category Lense isn't declared",
    "6:12: the relation s isn't declared",
    "7:10: this category is already declared on line 1",
    "8:10: this relation is already declared on line 4",
    `9:12: expected "is", "means" or the end of the line, but found "="`,
    "10:14: expected the end of the line, but found or",
    `11:14: expected "and" or ")"`,
    `12:9: expected "is", but found B`,
    `13:10: expected a category, but found the keyword "and"`,
    `14:1: expected a statement, such as "category Lens" or "every Zoom is Lens", but found A`,
    "15:15: this quote isn't closed",
    "16:17: expected a category",
  ]
}

test "exclusive needs at least two kinds, all different" {
  expect mistakes_in("{declared}exclusive A\nexclusive A, B, a\nexclusive A, B,\nexclusive A, B, C")
    == [
      "5:12: expected a comma and another kind",
      "6:17: A is listed twice",
      "7:16: expected a category",
    ]
}

test "an and that's outside an exclusive line's parentheses is pointed to, even after a comma" {
  (start, rest) = each(("A ", "B"), ("A, B, ", "C"), ("A, r some B ", "C"), ("A, A ", "B"))
  expect mistakes_in("{declared}exclusive {start}and {rest}") is [only]
    and only.starts_with("5:{11 + start.size}: \"and\" is ambiguous here")
}

// Returns every way to put from one to five of the pieces in a row.
fn rows_of(pieces: [Text]) -> List<List<Text>> {
  var all = List<List<Text>>(), longest: List<List<Text>> = [[]]
  for _ in 0..5 {
    longest = longest.flat_map(row => pieces.map(piece => row + [piece]))
    all.extend(longest)
  }

  all
}

fn has_bare_and(row: [Text]) -> Bool {
  var depth = 0
  for piece in row {
    if piece == "and" and depth == 0 { return true }
    depth += Int(piece == "(") - Int(piece == ")")
  }

  false
}

test "an exclusive line is read exactly when commas alone separate its kinds" {
  (before, after) = each(("Z, ", ""), ("", ", Z"))
  names = "relation r\ncategory Z\n" + List.filled_by(5, at => "category K{at}\n").join("")
  for row in rows_of(["@", "(@)", "r some", "and", ",", "(", ")"]) {
    words = List.filled_by(row.size, at => row[at].replace("@", "K{at}"))
    list = "{before}{words.join(" ")}{after}"
    mistakes = mistakes_in("{names}exclusive {list}")
    if not list.split(',').all(kind => mistakes_in("{names}every Z is {kind}").is_empty()) {
      expect mistakes.size == 1
    } else if has_bare_and(row) {
      expect mistakes is [only] and only.contains("comma") and only.contains("parentheses")
    } else {
      expect parse("{names}exclusive {list}").exclusions.size == list.count(",") + 1
    }
  }
}

test "a rule about relations names only relations" {
  expect mistakes_in(
    "{declared}transitive A\nr implies\nr then r then r implies r\nr then r implies r"
  )
    == [
      "5:12: the relation A isn't declared",
      "6:10: expected a relation",
      `7:10: expected "implies", but found the keyword "then"`,
    ]
}

test "a description may be long, but not nested without end" {
  long = "A" + " and B".repeat(20_000)
  expect inclusions_in("{declared}every C is {long}") == ["5: C < {long}"]
  expect mistakes_in("{declared}every A is {"(".repeat(5000)}")
    == ["5:1013: this is nested too deeply"]
}

test "a description can nest 1,000 levels deep, and no deeper" {
  (opening, closing) = each(
    ("r some ".repeat(1000), ""),
    ("(".repeat(1000), ")".repeat(1000)),
    ("r some (A and ".repeat(499) + "r some (", ")".repeat(500)),
  )
  start = each("every A is ", "category D means ", "exclusive A, ")
  expect mistakes_in("{declared}{start}{opening}B{closing}").is_empty()

  deeper = "{start}{opening}r some "
  expect mistakes_in("{declared}{deeper}B{closing}")
    == ["5:{deeper.size + 1}: this is nested too deeply"]
}

test "any line is either read or reported" (found: List<Token>) {
  words = found.map(token => if token is :keyword(word) { word.text } else { token_text(token) })
  _ = mistakes_in(declared + words.join(" "))
}
