# Notes

## Rules that must always hold
1. Every placement traces back, step by step, to definitions that the editors stated.
2. A category is placed under another, or called impossible, exactly when that follows from the
   definitions, whatever else is true of the listings. So a missing fact is never treated as false,
   no placement is missed, and a category under two kinds that exclude each other is always marked
   impossible. `explain` says that a placement doesn't follow, and exits with 1, exactly when it
   doesn't.
3. Two categories are reported as equivalent exactly when each falls under the other, and something
   could belong to them.
4. The hierarchy lists only direct parents, and no placement is lost by leaving out the others.
   With `--no-helpers`, a parent is direct if only helpers come between.
5. Every declared category is either listed as impossible or named in full exactly once in the
   tree, and never both. The one exception is that with `--no-helpers` the tree names no helper.
6. Applying the rules always comes to an end, even if the definitions are circular.
7. `compare` hides no change and makes none up. Each line is true, and the old hierarchy with the
   changes applied is the new one. It prints `No changes.` exactly when both versions have the same
   categories, impossible ones and placements.
8. The lines that `--why` names are edited ones, and with the unedited lines they're enough for
   that placement or impossibility to follow.
9. No `exclusive` line is accepted with an `and` outside parentheses.

## Other rules

### Reading a file
- A definition has no "not", "or", "only" or counting. With those, applying rules until nothing new
  follows would miss placements.
- A category and a relation may share a name.
- `10²` and `102`, or `Ⅱ` and `II`, are the same name, by the Unicode rule (NFKC) that joins the
  widths.
- Invisible characters, such as a zero-width space or a byte order mark, don't change how a line is
  read, and can't be a name by themselves. A mark that changes the direction of text is a mistake,
  unless it's in a comment.
- Full-width spaces, parentheses, commas (、 too) and ＃ are read like the ASCII ones.
- A `#` inside a word is part of the name, as in C# or レンズ＃メモ. After a space it always starts a
  comment, so `category Pencil #2 is Pen` declares Pencil with no parent, and nothing warns of it.
- Any other line break than LF or CR LF (a bare CR, VT, FF, NEL, U+2028 or U+2029) is a mistake if it
  has text on both sides, even in a comment. At either end of a line it counts as a space.
- An `exclusive` line that lists a description twice is a mistake.
- A file with any mistake gets no answer. One mistake is reported for each line that has any.

### `classify`
- A kit that contains an impossible part is impossible too.
- `classify` exits with 0 even if a category is impossible.
- The report follows the order of declaration. Equivalent categories form one group in the tree,
  which goes by its first name wherever it's mentioned again.
- The children of a category that has several parents are listed only under its first row.

### `classify --no-helpers`
- Whether a name begins with `_` goes by the usual rule for names. So `＿` counts, and so does a `_`
  that comes after invisible characters, or after spaces inside quotes.
- A group whose names are all helpers is left out. Its children move up past any number of those,
  and one that's left with no parent goes to the top.
- A group that has other names keeps those and its children. It goes by its first remaining name,
  which also decides where it comes in the order of declaration.

### `explain`
- It gives one derivation, which may not be the shortest.
- It finds that an impossible category falls under any other, and exits with 0. It shows why the
  category is impossible, after the placement's own derivation if there is one.

### `compare`
- Categories are matched by the usual rule for names, so a rename is a removal and an addition. A
  name is printed as NEW declares it, or as OLD does if it's removed.
- Names go in NEW's order of declaration, and then the removed ones in OLD's. Lines are ordered by
  their names, left to right, except that every `was` line comes before the `now` lines.
- `Now impossible` has the categories that were possible or undeclared. `No longer impossible` has
  only those that NEW declares.
- A group of equivalents that gains or loses a member is another group, so it has a `was` line and a
  `now` line.
- `Placements` covers each category that's possible in NEW, and each name of a parent's group counts
  separately. Here an undeclared or impossible category falls under no other.
- A new parent is left out if it's equivalent in NEW to a direct parent that the category has in
  both versions. So is a removed category that was equivalent in OLD to one.
- A line is edited if the other file has no line with the same words and marks. Spacing, comments,
  needless quotes and other ways to write the same name or mark don't count.
- `--why` names the edited lines among those that `explain` cites: in NEW for `Now impossible` and
  `is now under`, and in OLD for `No longer impossible` and `is no longer under`. If none is edited,
  it appends nothing.
- If either file has a mistake or can't be read, what's wrong with both is reported, OLD's first.
