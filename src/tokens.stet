// Splits one line of a definitions file into keywords, names and punctuation.
import unicode

pub table Keyword | text: Str {
  category        | "category"
  relation        | "relation"
  for_every       | "every"
  exclusive       | "exclusive"
  transitive      | "transitive"
  is_a            | "is"
  means           | "means"
  implies         | "implies"
  then            | "then"
  also            | "and"
  at_least_one    | "some"
  anything        | "anything"
  nothing         | "nothing"
}

pub type Token = keyword(Keyword) | name(Text) | open | close | comma

// A mistake in one line. The column counts characters from 1.
pub data Mistake { column: Int, message: Text }

pub data Located { token: Token, column: Int }

// Returns the text without its invisible characters.
pub fn visible(text: Str) -> Text {
  var shown = ""
  for c in text.chars {
    if not unicode.is_default_ignorable(c) { shown.push_char(c) }
  }

  shown
}

// A mark that changes the direction of text is invisible but not blank, since it moves other text.
fn is_blank(c: Char) -> Bool {
  c.is_space() or (unicode.is_default_ignorable(c) and not c.is_unsafe_to_print())
}

// Whether the text is read as a name even without quotes.
pub fn is_bare_name(text: Str) -> Bool {
  is_word = text.chars.all(is_in_word) and text.chars.first() is some(c) and starts_word(c)
  is_word and keyword_for(text) is none
}

fn keyword_for(word: Str) -> Keyword? {
  shown = visible(word)
  Keyword.all.first_where(keyword => keyword.text == shown)
}

// The full-width forms are here because a Japanese keyboard types them.
fn punctuation(c: Char) -> Token? {
  match c {
    '(' | '（' => :open
    ')' | '）' => :close
    ',' | '，' | '、' => :comma
    else => none
  }
}

fn starts_comment(c: Char) -> Bool { c is '#' | '＃' }

// A # inside a word is part of it. Otherwise "category C# is Book" would quietly lose its meaning.
fn is_in_word(c: Char) -> Bool {
  not (c.is_space() or c == '"' or c.is_unsafe_to_print()) and punctuation(c) is none
}

fn starts_word(c: Char) -> Bool { is_in_word(c) and not starts_comment(c) and not is_blank(c) }

pub fn split(line: Str) -> List<Located> {
  check_is_one_line(line)
  var found = List<Located>()
  add_tokens(edit found, line)
  found
}

// Splits a line that `split` has accepted, without searching its comment for line breaks again.
pub fn split_again(line: Str) -> List<Located> {
  var found = List<Located>()
  add_tokens(edit found, line) catch _ { panic("the line was accepted before") }
  found
}

// Some editors start a new line at these and some don't. If one has text on both sides, there's no
// telling whether a comment or a statement was meant to end there.
fn is_line_break(c: Char) -> Bool {
  c is '\r' | '\u{b}' | '\u{c}' | '\u{85}' | '\u{2028}' | '\u{2029}'
}

fn check_is_one_line(line: Str) {
  (indent, text) = unicode.split_prefix_where(line, is_blank)
  (first, rest) = unicode.split_prefix_where(text, c => not is_line_break(c))
  if rest.chars.first() is some(ending) and not rest.chars.all(is_blank) {
    code = Int(ending).hex(4).upper_ascii()
    fail Mistake {
      column: indent.char_count() + first.char_count() + 1,
      message: "a line has to end in LF or CR LF, but this one ends in U+{code}",
    }
  }
}

// Returns the tokens that come before the line's first mistake, or all of them if it has none.
pub fn before_mistake(line: Str) -> List<Token> {
  var found = List<Located>()
  add_tokens(edit found, line) catch Mistake(_) {}
  found.map(each => each.token)
}

fn add_tokens(edit found: List<Located>, line: Str) {
  var rest = line, column = 1
  while rest.chars.first() is some(c) and not starts_comment(c) {
    decreases rest.size

    var size = c.utf8_size()
    if punctuation(c) is some(token) {
      found.push(Located { token, column })
    } else if c == '"' {
      name = quoted_name(rest[1..], column)
      found.push(Located { token: :name(name), column })
      size = name.size + 2
    } else if starts_word(c) {
      (word, _) = unicode.split_prefix_where(rest, is_in_word)
      token: Token = if keyword_for(word) is some(known) { :keyword(known) } else { :name(word) }
      found.push(Located { token, column })
      size = word.size
    } else if not is_blank(c) {
      fail control_character(column)
    }

    column += rest[..size].char_count()
    rest = rest[size..]
  }
}

// Reads up to the closing quote. The opening one was at `column`.
fn quoted_name(text: Str, column: Int) -> Str {
  (name, some(_)) = text.cut('"') else fail Mistake { column, message: "this quote isn't closed" }
  if name.chars.any(c => c.is_unsafe_to_print()) { fail control_character(column) }
  if name.chars.all(is_blank) { fail Mistake { column, message: "a name can't be blank" } }
  name
}

fn control_character(column: Int) -> Mistake {
  Mistake { column, message: "a name can't have a control character" }
}
