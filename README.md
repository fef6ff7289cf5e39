# categories

Classifies a marketplace's categories by their definitions. It deduces which kinds of listing fall
under which others, finds duplicates and categories that nothing could belong to, shows the
derivation of any placement, and says what an edit changes.

## Running it
`stet build` writes the program to tmp/main.

    tmp/main classify examples/market.txt                        # the whole report
    tmp/main classify --no-helpers examples/market.txt           # the same, with a tree for buyers
    tmp/main explain examples/market.txt TravelSet CameraKit     # why one falls under another
    tmp/main explain examples/market.txt KitLens                 # why it's placed as it is
    tmp/main compare --why examples/market.txt draft.txt         # what an edit changes

The report is a tree of direct parents, and then the equivalent and the impossible categories:

    Hierarchy:
      Listing
        Bundle
          CameraKit = カメラセット
            MirrorlessKit
              TravelSet (also under ZoomKit)
            ZoomKit
              TravelSet (see above)
        …

`classify --no-helpers` leaves helpers out of the tree. Those are the categories whose names begin
with `_`, such as `_HasLens`. They still take part in every deduction, and the other two sections
still name them. A helper's children move up under its parents, except a parent that they're already
below by another way, so the tree still lists only direct parents.

In a derivation, each step cites earlier steps and lines of the file:

      4. every MirrorlessBody is CameraBody  (by line 16)
      5. every TravelSet contains some CameraBody  (from 3, 4)

`compare OLD NEW` lists the categories that are added, removed, now impossible or no longer
impossible, the groups of equivalents that differ, and the direct parents that are gained or lost.
If there are none, it prints `No changes.` With `--why`, it points to the edited lines behind a
change. NOTES.md has the exact rules.

    Now impossible:
      Macro  (new lines 11, 12)

    Placements:
      Zoom is no longer directly under Lens
      Zoom is now under Autofocus  (new line 4)

Pass `-` as one file to read standard input, and put `--` before a name that begins with `-`.

| Exit code | It means |
|-|-|
| 0 | There's an answer. For `compare`, nothing changed. |
| 1 | The placement that you asked `explain` about doesn't follow, or `compare` found changes. |
| 2 | There's a mistake in a file or the command line. |
| 3 | The output couldn't be written. |
| 4 | `compare` found a category that's now impossible, whatever else changed. |
| 141 | The output is a pipe that was closed early, as by `\| head`. |

## Writing definitions
A file is UTF-8, with one statement on each line, in any order. Lines end in LF or CR LF, and `#`
starts a comment.

| Statement | It says |
|-|-|
| `category Lens` | There's such a category. |
| `category Zoom is Lens` | Every Zoom is a Lens. A Lens needn't be a Zoom. |
| `category Kit means Bundle and contains some Lens` | A listing is a Kit exactly when it fits this description. |
| `every contains some Lens is Fragile` | Whatever fits one description fits the other. |
| `exclusive New, Used, Junk` | No listing fits two of these descriptions. |
| `relation contains` | There's such a relation between a listing and its parts. |
| `transitive contains` | A part of a part is a part. |
| `has_built_in implies contains` | One relation is a special case of another. |
| `has_built_in then made_of implies made_of` | Following two relations in turn gives a third. |

A description is a category, `anything`, `nothing`, `A and B`, `RELATION some A`, or one of those in
parentheses. `contains some A and B` means `(contains some A) and B`. You can leave out `is` before
a relation, as in `every Kit contains some Lens`.

On an `exclusive` line, an `and` outside parentheses is a mistake, since `New, Used and Junk` could
be three kinds or two. Put a comma between kinds, or parentheses around a single kind, as in
`exclusive New, (Used and Junk)`.

Each name has to be declared once, so a typo is an error and not a new category. Names can be in any
script. Quote one that has spaces, commas or parentheses, begins with `#` or is a keyword, as in
`"Kit lens lot"`.

Names that differ only in case, width or invisible characters are the same name, which is printed as
it was declared. The wave dash `〜` (U+301C) counts as `～` (U+FF5E), and so as `~`. No other
look-alike characters are joined, beyond those that Unicode's rule for widths (NFKC) joins. So `ー`,
`−` and `-` all make different names.

The name `=`, in any spelling such as `＝`, is always printed in quotes, as in `"=" = A`. It needs
none in a file, and a line that `explain` quotes from the file stays as it was written.

## What's proved
Something *follows* if it's true of every set of listings that obeys the definitions
(src/meaning.stet). The rules below hold for any definitions.

The proofs start once the file has been read, and stop before the answer is put into words. Both of
those jobs are only tested. So is the rule for names, which decides whether two names are the same
and whether one begins with `_`.

**Deducing** (src/reasoner.stet, placement.stet, saturation.stet, bounds.stet)
- One category is found to fall under another exactly when that follows. So a missing fact is never
  treated as false, and no placement is missed.
- A category is marked impossible exactly when it follows that nothing belongs to it. One that falls
  under two kinds that exclude each other always is.
- Applying the rules ends, even if the definitions are circular.

**The report** (src/hierarchy.stet, hiding.stet)
- Every category is either listed as impossible or has one main row in the tree, and never both. Any
  later row for it says "see above".
- Possible categories share a row exactly when each falls under the other, and are named there in
  the order of declaration. Just those share a line of "Equivalent categories".
- A category is shown under each of its direct parents, one level further in, and nowhere else. It's
  at the top only if nothing is broader. "Also under" names just its other direct parents.
- No placement is lost: every broader category is one of those parents, or is above one.
- With `--no-helpers`, the tree names no helper, and these rules hold for all the other categories.
  A parent is then direct if every category between it and the child is a helper. The lists of
  equivalent and impossible categories still have helpers.

**`explain`** (src/answer.stet, numbering.stet, main.stet)
- Each thing that it says is true, and it always says so if the category is impossible.
- It says that a placement doesn't follow exactly when it doesn't. Once it has printed an answer,
  the exit code is 1 in that case and otherwise 0.
- Asked whether a possible category falls under a different one, it gives a derivation if that
  follows.
- Asked about a possible category alone, it derives each direct parent, by one of its names if it
  has several. It also derives each equivalent, in both directions.
- Each numbered step cites only earlier ones, and follows from just those and the line that it
  cites. The last step is the fact that was to be derived, and the lines under "Definitions used"
  are just the cited ones.

**`compare`** (src/comparison.stet, faithfulness.stet, edits.stet)
- A category in OLD is matched with one in NEW exactly when they have the same name.
- Each section has just the categories, groups or parents that the rules in NOTES.md call for,
  judged by what follows in each version. So each line is true.
- No change is hidden: applying the changes to the old categories, impossible ones, equivalents and
  direct parents gives exactly the new ones.
- There are no changes exactly when both versions have the same categories, impossible ones and
  placements, direct or not.
- Once it has printed an answer, the exit code is 4 if a category is now impossible, 0 if there are
  no changes, and otherwise 1.
- The lines that `--why` picks for a placement or an impossibility are edited ones, and with the
  unedited lines they're enough for it to follow. Finding which lines were edited is only tested,
  and so is leaving out the edits that the derivation doesn't use.

Parsing the text, working out an answer and putting it into words are also proved to end. Nothing is
proved about how soon, and the slow cases that are known are given below.

## What's only tested
- **Reading the file:** that the definitions, their line numbers and the names on the command line
  are read as they were meant, the rule for names, the rule for `and` on an `exclusive` line, and
  the limit on nesting.
- **Wording:** turning rows, findings and steps into text, including each derivation's heading and
  which names get quotes. On random catalogs, the whole report is compared with a plain model's,
  with and without `--no-helpers`. That model also reads the printed derivations back, and judges
  each step, the last step against the heading, and the quoted lines. On random revisions, all that
  `compare` prints is compared with the model's too.
- **`--why`:** which lines have the same words and marks, that each change gets the edits behind its
  own fact in the right file, and that they're the ones that `explain` cites.
- **Order and repeats:** that the tree's rows, the lines of equivalents and the changes follow the
  order of declaration, that none of them is printed twice, and that a derivation has no spare step.
- **The command line:** its arguments, including which file is OLD, that the worded answer is what's
  printed, the exit code of `classify`, and the codes 2 and 3.
- **That it doesn't crash.** The proofs are about runs that return. Some lookups are checked at run
  time, such as that each premise of a printed step has been numbered, and would panic on a bug.
- **Time and memory.**

A generated catalog of 20,000 categories took under a second, and one of 200,000 took 4 s and
300 MB. Time and memory grow with the square of the hierarchy's depth, and time with the cube of the
length of a transitive chain of parts. A part with thousands of descriptions of its own slows every
category that has that part: 60,000 of each took 35 s. For kinds that all exclude each other, one
long `exclusive` line is much quicker than a line for each pair.

10,000 models that each list some of 30 features after `is` took 0.3 s and 70 MB, and twice as many
take twice that. After `means`, each model has to be matched against the others' lists, so the cost
grows at least with the square of their number: 2,000 took 2 s, and 10,000 took 96 s and 4 GB. Every
placement is kept, direct or not, so 5,000 chargers that each fit 1,000 phones took 4 s and 1.1 GB.

`--no-helpers` added about a quarter to the time for 200,000 categories, a third of them helpers.
Its tree can be longer than the usual one, since each child of a helper gets a row under each of the
helper's parents.

`compare` takes the time and memory of classifying both files. `--why` works through a derivation
for each change, which added about 2 s for 100,000 changes among 200,000 categories. Very long
derivations are slower: it took 12 s when a chain of 5,000 parts, each inside the next, became
impossible.
