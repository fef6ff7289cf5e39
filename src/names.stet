// The rule for names: which spellings are the same name, and how a name is printed.
import unicode
import ./tokens

// Names with the same key are the same name. Width, case and invisible characters don't count.
// Japanese keyboards type either 〜 (U+301C) or ～ (U+FF5E), and NFKC turns only the second into ~.
pub fn name_key(name: Str) -> Text {
  unicode.name_key(unicode.nfkc(tokens.visible(name).replace("\u{301c}", "~")))
}

// Returns the name as it's printed, which is in quotes unless it's a plain word. A file may have it
// that way too.
pub fn written(name: Str) -> Text {
  if tokens.is_bare_name(name) and not is_equals_sign(name) { name } else { "\"{name}\"" }
}

// Returns the name that an argument on the command line stands for. It may have the quotes that
// it's printed in, since no name has one of its own.
pub fn from_argument(argument: Str) -> Str { argument.trim_chars("\"") }

// Returns the argument as a message repeats it. It needn't be a name that a file could have, so it
// stays as it was typed. But a bare = would read as the report's mark, so that's always quoted.
pub fn echoed(argument: Str) -> Text {
  if is_equals_sign(argument) { written(argument) } else { argument }
}

// Whether the name could be taken for the mark that's printed between equivalent categories.
fn is_equals_sign(name: Str) -> Bool {
  // A key is too slow to make for each printed name, so first look for what NFKC turns into =.
  name.chars.any(c => c is '=' | '＝' | '﹦' | '⁼' | '₌') and name_key(name) == "="
}
