# Notes

## Open questions
SPEC.md is a brief, so these were decided here. The owner may want them otherwise.

- **What can a definition say?** It can join kinds with "and", and ask for a part with "some".
  There is no "not", "or", "only" or counting. With those, applying rules until nothing new follows
  would miss placements.
- **Is a kit that contains an impossible part impossible too?** Yes, since there's no such part.
- **Does an impossible category appear in the hierarchy?** No. In logic it falls under every
  category, so it's listed apart.
- **Is finding an impossible category a failure of the command?** No. It's part of the report, and
  the exit code is 0.
- **Does `explain` find that an impossible category falls under another?** Yes, under any, so the
  exit code is 0. It shows why the category is impossible, after the placement's own derivation if
  there is one. A script can't tell by the exit code that a category is impossible.
- **Is `#` after a space always a comment?** Yes. So `category Pencil #2 is Pen` declares Pencil with
  no parent, and nothing warns of it. `"Pencil #2"` needs its quotes. The other way around,
  `category レンズ＃メモ` has no comment, and declares that whole name. Requiring a space on both sides
  of a comment's `#` would catch the first, but would refuse comments such as `#todo`.
- **Are `10²` and `102`, or `Ⅱ` and `II`, the same name?** Yes, by the same Unicode rule (NFKC) that
  joins the widths. So they can't both be declared, and either one finds the other.

## Rules that must always hold
1. Every placement traces back, step by step, to definitions that the editors stated.
2. A missing fact is never treated as false. A category is placed, called a duplicate or called
   impossible only if that's so whatever else is true of the listings.
3. No placement that follows from the definitions is missed.
4. The hierarchy lists only direct parents, and no placement is lost by leaving out the others.
5. A category that falls under two kinds that exclude each other is always marked impossible.
6. Two categories are reported as equivalent exactly when each falls under the other, and something
   could belong to them.
7. Every declared category is in the report, either in the hierarchy or as impossible, never both.
8. `explain` says that a placement doesn't follow, and exits with 1, exactly when it doesn't follow.
9. Applying the rules always comes to an end, even if the definitions are circular.

## Other rules
- Names that differ only in case, in width (ｶﾒﾗ and カメラ) or in invisible characters are the same
  name. It's printed as it was declared. A category and a relation may share a name.
- Invisible characters, such as a zero-width space or a byte order mark, don't change how a line is
  read, and can't be a name by themselves. A mark that changes the direction of text is a mistake,
  unless it's in a comment.
- Full-width spaces, parentheses, commas (、 too) and ＃ are read like the ASCII ones.
- A `#` inside a word is part of the name, as in C#.
- Any other line break than LF or CR LF (a bare CR, VT, FF, NEL, U+2028 or U+2029) is a mistake if it
  has text on both sides, even in a comment. At either end of a line it counts as a space.
- A file with any mistake gets no answer. One mistake is reported for each line that has any.
- An `exclusive` line that lists a description twice is a mistake.
- A description can nest 1,000 levels deep, where each `some` and each pair of parentheses is one
  level. A deeper one is a mistake.
- The report follows the order of declaration. Equivalent categories share one place in the tree,
  and go by the first one's name wherever they're mentioned again in it.
- A category with several parents appears under each, and its children are shown the first time.
- Impossible categories aren't reported as equivalent to each other.
- `explain` gives one derivation, which may not be the shortest. It always says so if the category
  that it's asked about is impossible.
