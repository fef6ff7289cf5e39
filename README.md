# categories

This program checks a marketplace's catalog of categories. Editors write what each category means,
such as that a camera kit is a bundle that contains a body and a lens. From those definitions, the
program deduces which categories fall under which others, which are duplicates, and which nothing
could belong to. It can also show why a category is placed as it is, and what an edit would change.

## Classifying a catalog
Run `stet build` in this folder, which writes the program to tmp/main. Then give `classify` a
catalog. Here is a small one, with its whole report. There's a larger one in examples/market.txt.

```console
$ cat examples/cameras.txt
relation contains
category Bundle
category Body
category Lens
category Zoom is Lens
category Gift
exclusive Bundle, Lens
category _HasLens means Bundle and contains some Lens
category CameraKit means _HasLens and contains some Body
category カメラセット means Bundle and contains some Body and contains some Lens
category TravelSet is Gift and Bundle and contains some Body and contains some Zoom
category KitLens is Lens and CameraKit
```

```console
$ tmp/main classify examples/cameras.txt
Hierarchy:
  Bundle
    _HasLens
      CameraKit = カメラセット
        TravelSet (also under Gift)
  Body
  Lens
    Zoom
  Gift
    TravelSet (see above)

Equivalent categories:
  CameraKit = カメラセット

Impossible categories:
  KitLens
```

No line says that a TravelSet is a CameraKit, but it follows, because a Zoom is a Lens. The tree
lists only direct parents. A category that has several appears under each, and is given in full only
the first time. CameraKit and カメラセット are equivalent, since each falls under the other. KitLens
is impossible, since it would be both a Bundle and a Lens, so it's listed apart from the tree.

### Leaving out helpers
A category whose name begins with `_` is a helper, which is there only to be used in other
definitions. `--no-helpers` leaves the helpers out of the tree, so that it can be shown to buyers.

```console
$ tmp/main classify --no-helpers examples/cameras.txt
Hierarchy:
  Bundle
    CameraKit = カメラセット
      TravelSet (also under Gift)
  Body
  Lens
    Zoom
  Gift
    TravelSet (see above)

Equivalent categories:
  CameraKit = カメラセット

Impossible categories:
  KitLens
```

Helpers still take part in every deduction, and the other two sections still name them. A helper's
children move up under its parents, except a parent that they're already below by another way, so
the tree still lists only direct parents.

## Asking why
`explain` shows why one category falls under another, or says that this doesn't follow. Each step
cites earlier steps and lines of the file.

```console
$ tmp/main explain examples/cameras.txt TravelSet CameraKit
TravelSet falls under CameraKit:
  1. every TravelSet is Gift and Bundle and contains some Body and contains some Zoom  (by line 11)
  2. every TravelSet is Bundle  (from 1)
  3. every TravelSet contains some Zoom  (from 1)
  4. every Zoom is Lens  (by line 5)
  5. every TravelSet contains some Lens  (from 3, 4)
  6. every TravelSet is _HasLens  (from 2, 5 by line 8)
  7. every TravelSet contains some Body  (from 1)
  8. every TravelSet is CameraKit  (from 6, 7 by line 9)
  Definitions used:
    line 5: category Zoom is Lens
    line 8: category _HasLens means Bundle and contains some Lens
    line 9: category CameraKit means _HasLens and contains some Body
    line 11: category TravelSet is Gift and Bundle and contains some Body and contains some Zoom
```

If you name just one category, it derives that one's direct parents and equivalents, or else shows
why it's impossible.

```console
$ tmp/main explain examples/cameras.txt KitLens
KitLens is impossible:
  1. every KitLens is Lens and CameraKit  (by line 12)
  2. every KitLens is CameraKit  (from 1)
  3. every KitLens is _HasLens and contains some Body  (from 2 by line 9)
  4. every KitLens is _HasLens  (from 3)
  5. every KitLens is Bundle and contains some Lens  (from 4 by line 8)
  6. every KitLens is Bundle  (from 5)
  7. every KitLens is Lens  (from 1)
  8. nothing can be KitLens  (from 6, 7 by line 7)
  Definitions used:
    line 7: exclusive Bundle, Lens
    line 8: category _HasLens means Bundle and contains some Lens
    line 9: category CameraKit means _HasLens and contains some Body
    line 12: category KitLens is Lens and CameraKit
```

## Seeing what an edit changes
`compare OLD NEW` lists the categories that are added, removed, now impossible or no longer
impossible, the groups of equivalents that differ, and the direct parents that are gained or lost.
If there are none, it prints `No changes.` With `--why`, it points to the edited lines behind a
change. NOTES.md has the exact rules.

In examples/draft.txt, line 5 no longer says that a Zoom is a Lens, and a new line 13 says
`category Pancake is Lens and Bundle`.

```console
$ tmp/main compare --why examples/cameras.txt examples/draft.txt
Added:
  Pancake

Now impossible:
  Pancake  (new line 13)

Placements:
  Zoom is no longer under Lens  (old line 5)
  TravelSet is now directly under Bundle
  TravelSet is no longer under CameraKit  (old line 5)
  TravelSet is no longer under カメラセット  (old line 5)
```

## The command line
Pass `-` as one file to read standard input, and put `--` before a name that begins with `-`.

| Exit code | It means |
|-|-|
| 0 | There's an answer. For `compare`, nothing changed. |
| 1 | The placement that you asked `explain` about doesn't follow, or `compare` found changes. |
| 2 | There's a mistake in a file or the command line. |
| 3 | The output couldn't be written. |
| 4 | `compare` found a category that's now impossible, whatever else changed. |
| 141 | The output is a pipe that was closed early, as by `\| head`. |

## Writing definitions
A file is UTF-8, with one statement on each line, in any order. Lines end in LF or CR LF, and `#`
starts a comment.

| Statement | It says |
|-|-|
| `category Lens` | There's such a category. |
| `category Zoom is Lens` | Every Zoom is a Lens. A Lens needn't be a Zoom. |
| `category Kit means Bundle and contains some Lens` | A listing is a Kit exactly when it fits this description. |
| `every contains some Lens is Fragile` | Whatever fits one description fits the other. |
| `exclusive New, Used, Junk` | No listing fits two of these descriptions. |
| `relation contains` | There's such a relation between a listing and its parts. |
| `transitive contains` | A part of a part is a part. |
| `has_built_in implies contains` | One relation is a special case of another. |
| `has_built_in then made_of implies made_of` | Following two relations in turn gives a third. |

A description is a category, `anything`, `nothing`, `A and B`, `RELATION some A`, or one of those in
parentheses. `contains some A and B` means `(contains some A) and B`. You can leave out `is` before
a relation, as in `every Kit contains some Lens`.

On an `exclusive` line, an `and` outside parentheses is a mistake, since `New, Used and Junk` could
be three kinds or two. Put a comma between kinds, or parentheses around a single kind, as in
`exclusive New, (Used and Junk)`.

Each name has to be declared once, so a typo is an error and not a new category. Names can be in any
script. Quote one that has spaces, commas or parentheses, begins with `#` or is a keyword, as in
`"Kit lens lot"`.

Names that differ only in case, width or invisible characters are the same name, which is printed as
it was declared. The wave dash `〜` (U+301C) counts as `～` (U+FF5E), and so as `~`. No other
look-alike characters are joined, beyond those that Unicode's rule for widths (NFKC) joins. So `ー`,
`−` and `-` all make different names.

The name `=`, in any spelling such as `＝`, is always printed in quotes, as in `"=" = A`. It needs
none in a file, and a line that `explain` quotes from the file stays as it was written.

## Limits and timings
These can surprise you, and nothing warns of them.
- An empty file is a valid catalog, and so is one that was cut short, if what's left has no mistake.
  `compare` then lists the missing categories as removed.
- A keyword in lower case is always the keyword, even if a category such as `Nothing` is declared.
  So `made_by some nothing` makes a category impossible.
- Only `"` quotes a name. Any other quotation mark is part of the name, so `“_b”` isn't a helper.
- `compare` looks only at what's deduced about the categories. So it prints `No changes.` when an
  `exclusive` line that no category breaks is deleted.

A description can nest 1,000 levels deep, where each `some` and each pair of parentheses is one
level. A deeper one is a mistake.

Most catalogs are quick. A generated one of 20,000 categories took under a second, and one of
200,000 took 3 s and 440 MB. `--no-helpers` can add a quarter to the time, `compare` costs as much
as classifying both files, and `--why` added 2 s for 100,000 changes. These shapes cost more:
- A large group of equivalents costs the square of its size, as when `means` is written for `is`
  throughout. 5,000 took 1.8 GB.
- Models that each list their features after `means` cost at least the square of their number.
  10,000 took 96 s and 4 GB, against 0.3 s and 70 MB after `is`.
- Every placement is kept, direct or not, so time and memory grow with the square of the tree's
  depth. 5,000 chargers that each fit 1,000 phones took 4 s and 1.1 GB.
- Time grows with the cube of the length of a transitive chain of parts.
- A part with thousands of descriptions slows every category that has it. 60,000 of each took 35 s.
- For kinds that all exclude each other, a line for each pair is much slower than one long line.
- With `--no-helpers`, each child of a helper gets a row under each of the helper's parents, so the
  tree can be longer than the usual one.
- `--why` works through a derivation for each change. It took 12 s when a chain of 5,000 parts, each
  inside the next, became impossible.

## What's proved
Something *follows* if it's true of every set of listings that obeys the definitions
(src/meaning.stet). The rules below hold for any definitions.

The proofs start once the file has been read, and stop before the answer is put into words. Both of
those jobs are only tested. So is the rule for names (src/names.stet), which decides whether two
names are the same and whether one begins with `_`.

**Deducing** (src/reasoner.stet, placement.stet, saturation.stet, bounds.stet)
- One category is found to fall under another exactly when that follows. So a missing fact is never
  treated as false, and no placement is missed.
- A category is marked impossible exactly when it follows that nothing belongs to it. One that falls
  under two kinds that exclude each other always is.
- Applying the rules ends, even if the definitions are circular.

**The report** (src/tree.stet, hierarchy.stet, hiding.stet)
- Every category is either listed as impossible or has one main row in the tree, and never both. Any
  later row for it says "see above".
- Possible categories share a row exactly when each falls under the other, and are named there in
  the order of declaration. Just those share a line of "Equivalent categories".
- A category is shown under each of its direct parents, one level further in, and nowhere else. It's
  at the top only if nothing is broader. "Also under" names just its other direct parents.
- No placement is lost: every broader category is one of those parents, or is above one.
- With `--no-helpers`, the tree names no helper, and these rules hold for all the other categories.
  A parent is then direct if every category between it and the child is a helper. The lists of
  equivalent and impossible categories still have helpers.

**`explain`** (src/answer.stet, numbering.stet, main.stet)
- Each thing that it says is true, and it always says so if the category is impossible.
- It says that a placement doesn't follow exactly when it doesn't. Once it has printed an answer,
  the exit code is 1 in that case and otherwise 0.
- Asked whether a possible category falls under a different one, it gives a derivation if that
  follows.
- Asked about a possible category alone, it derives each direct parent, by one of its names if it
  has several. It also derives each equivalent, in both directions.
- Each numbered step cites only earlier ones, and follows from just those and the line that it
  cites. The last step is the fact that was to be derived, and the lines under "Definitions used"
  are just the cited ones.

**`compare`** (src/comparison.stet, faithfulness.stet, edits.stet)
- A category in OLD is matched with one in NEW exactly when they have the same name.
- Each section has just the categories, groups or parents that the rules in NOTES.md call for,
  judged by what follows in each version. So each line is true.
- No change is hidden: applying the changes to the old categories, impossible ones, equivalents and
  direct parents gives exactly the new ones.
- There are no changes exactly when both versions have the same categories, impossible ones and
  placements, direct or not.
- Once it has printed an answer, the exit code is 4 if a category is now impossible, 0 if there are
  no changes, and otherwise 1.
- The lines that `--why` picks for a placement or an impossibility are edited ones, and with the
  unedited lines they're enough for it to follow. Finding which lines were edited is only tested,
  and so is leaving out the edits that the derivation doesn't use.

Parsing the text, working out an answer and putting it into words are also proved to end. Nothing is
proved about how soon, and the slow cases that are known are given above.

## What's only tested
`stet prove` checks the proofs, and `stet test --scripts` runs the tests, which cover the rest.
- **Reading the file.** Tests check that the definitions, their line numbers and the names on the
  command line are read as they were meant. They also cover the rule for names, the rule for `and`
  on an `exclusive` line, and the limit on nesting.
- **Wording.** Turning rows, findings and steps into text is tested, including each derivation's
  heading and which names get quotes. On random catalogs, the whole report is compared with a plain
  model's, with and without `--no-helpers`. That model also reads the printed derivations back, and
  judges each step, the last step against the heading, and the quoted lines. On random revisions,
  all that `compare` prints is compared with the model's too.
- **`--why`.** Tests check which lines have the same words and marks, that each change gets the
  edits behind its own fact in the right file, and that they're the ones that `explain` cites.
- **Order and repeats.** Tests check that the tree's rows, the lines of equivalents and the changes
  follow the order of declaration, that none of them is printed twice, and that a derivation has no
  spare step.
- **The command line.** Tests cover its arguments, including which file is OLD, that the worded
  answer is what's printed, the exit code of `classify`, and the codes 2 and 3. A script runs the
  examples on this page.
- **That it doesn't crash.** The proofs are about runs that return. Some lookups are checked at run
  time, such as that each premise of a printed step has been numbered, and would panic on a bug.
- **Time.** The scripts in test/ run large catalogs under a time limit. Memory is only measured by
  hand.
