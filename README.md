# categories

Classifies a marketplace's categories by their definitions. It deduces which kinds of listing fall
under which others, finds duplicates and categories that nothing could belong to, and shows the
derivation of any placement.

## Running it
`stet build` writes the program to tmp/main.

    tmp/main classify examples/market.txt                        # the whole report
    tmp/main explain examples/market.txt TravelSet CameraKit     # why one falls under another
    tmp/main explain examples/market.txt KitLens                 # why it's placed as it is

The report is a tree of direct parents, and then the equivalent and the impossible categories:

    Hierarchy:
      Listing
        Bundle
          CameraKit = カメラセット
            MirrorlessKit
              TravelSet (also under ZoomKit)
            ZoomKit
              TravelSet (see above)
        …

In a derivation, each step cites earlier steps and lines of the file:

      4. every MirrorlessBody is CameraBody  (by line 16)
      5. every TravelSet contains some CameraBody  (from 3, 4)

Pass `-` as the file to read standard input. The exit code is 0 for an answer, 1 if the placement
that you asked about doesn't follow, 2 for a mistake in the file or the command line, and 3 if the
output couldn't be written.

## Writing definitions
A file is UTF-8, with one statement on each line, in any order. `#` starts a comment.

| Statement | It says |
|-|-|
| `category Lens` | There's such a category. |
| `category Zoom is Lens` | Every Zoom is a Lens. A Lens needn't be a Zoom. |
| `category Kit means Bundle and contains some Lens` | A listing is a Kit exactly when it fits this description. |
| `every contains some Lens is Fragile` | Whatever fits one description fits the other. |
| `exclusive New, Used, Junk` | No listing fits two of these descriptions. |
| `relation contains` | There's such a relation between a listing and its parts. |
| `transitive contains` | A part of a part is a part. |
| `has_built_in implies contains` | One relation is a special case of another. |
| `has_built_in then made_of implies made_of` | Following two relations in turn gives a third. |

A description is a category, `anything`, `nothing`, `A and B`, `RELATION some A`, or one of those in
parentheses. `contains some A and B` means `(contains some A) and B`. You can leave out `is` before
a relation, as in `every Kit contains some Lens`.

Each name has to be declared once, so a typo is an error and not a new category. Names can be in any
script. Quote one that has spaces or is a keyword, as in `"Kit lens lot"`.

## What's proved
Here, something *follows* if it's true of every set of listings that obeys the definitions
(src/meaning.stet). These hold for any definitions, once they've been read:

- One category is found to fall under another exactly when that follows. So a missing fact is never
  treated as false, and no placement is missed.
- A category is marked impossible exactly when it follows that nothing belongs to it. One that falls
  under two kinds that exclude each other always is.
- A possible category's equivalents are exactly the categories that it falls under and that fall
  under it.
- Each parent that's found is direct, and every strictly broader category is at or above one of them.
- The derivation of a deduced fact ends in that fact, and each of its steps uses only the stated
  definitions and earlier steps.

## What's only tested
Reading the file, gathering the placements into the printed report, wording a derivation, the command
line, and that the program finishes. On random catalogs, the printed report is compared with a plain
model's, and each printed step is checked to follow from just what it cites.

A generated catalog of 20,000 categories took under a second, and one of 200,000 took 4 s and
300 MB. Time and memory grow with the square of the hierarchy's depth, and time with the cube of the
length of a transitive chain of parts. One long `exclusive` line is much quicker than many pairs.
