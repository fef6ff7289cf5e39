# Reviews

## 2027-01-07, at 0c43bda
I found one bug, which is about time, and no wrong answer or panic.

### What I tried
- About 70,000 random pairs of catalogs, against a model written for this review. They had helpers,
  equivalents, exclusions, chains of relations and respelled names. All of the output of `classify`,
  `classify --no-helpers` and `compare --why` agreed, and so did the exit codes of `explain`. The
  lines that `explain` cited for each change were enough for it to follow.
- Odd text: widths, cases, invisible and control characters, and names that look like keywords,
  options or the report's own marks. Files that were empty, cut short, doubled, linked or piped, the
  report fed back in, and closed input and output.
- Size: 135,000 categories with helpers and kits, 100,000 made of brands and types, 50,000 exclusive
  kinds, 2,000 equivalents, 1,000 levels of nesting, 200,000 mistakes and a 300 MB file. Each run
  took under 7 s.

### Bug: `classify` takes six minutes on 7,000 categories, when chargers fit many phones
**Input.** There are 1,000 phones, each with a category for what fits it, and 5,000 USB-C chargers
that fit them all. The file is 390 KB.

    awk -v phones=1000 -v models=5000 'BEGIN {
      print "relation fits\nrelation has_plug\ncategory UsbC\ncategory Charger"
      print "category WallCharger is Charger\ncategory FastCharger is WallCharger"
      print "category UsbCCharger means Charger and has_plug some UsbC"
      for (i = 0; i < phones; i++) {
        print "category Phone" i "\ncategory ForPhone" i " means fits some Phone" i
        print "every has_plug some UsbC fits some Phone" i
      }
      for (i = 0; i < models; i++) print "category Model" i " is FastCharger and has_plug some UsbC"
    }' > slow.txt
    sed '/^category Model/s/$/ and UsbCCharger/' slow.txt > quick.txt

**The right answer** is the report of 13,010 lines, in a few seconds. quick.txt only adds what
already follows, and `classify quick.txt` prints the same report, byte for byte, in 4.8 s.
`explain slow.txt Model1 ForPhone1` takes 3.8 s. None of README.md's slow cases applies: the tree is
shallow, nothing is transitive, the part has no descriptions of its own, and no kinds are exclusive.

**What it did.** `classify slow.txt` printed the right report after 338 s, and after 389 s on a
second run. With `models=1000` it takes 48 to 61 s, against 0.8 s for quick.txt, and
`compare slow.txt quick.txt` takes 62 s to print `No changes.` With 2,000 of each, I stopped it after
400 s.

### For the owner to decide
I saw each of these. They're documented or could be wanted, so I don't count them as bugs.

1. **A `#` in a name can drop part of a definition without a warning.** If `Pencil` and
   `"Pencil #2"` are both declared, `category Lead is Pencil #2 and Pen` puts `Lead` under `Pencil`
   alone, and exits with 0. The other way round, `category レンズ＃交換用` keeps the comment in the
   name. This was settled before, and is listed because the tree isn't the one that was meant.
2. **Different names can be taken for one.** With only `10²` declared, `category X is 102` is put
   under it, and isn't reported as a typo. This was settled too.
3. **An empty or cut file is a valid catalog.** `false | tmp/main compare old.txt -` lists every
   category as removed, and exits with 1, like any harmless edit. So does
   `cat old.txt | tmp/main compare - /dev/stdin`. A release script that stops only at 2 and above
   would go on. `category C is A and B`, cut after the `A`, is also read without complaint.
4. **A helper in a Japanese keyboard's quotes is published.** `category ＂_a＂` and `category “_b”`
   declare names that begin with the quote, so `--no-helpers` shows them to buyers.
5. **`--no-helpers` doesn't move a child under a parent that it's already below.** It does what
   NOTES.md's open question says. No placement is lost, and I'd keep it.
6. **`--no-helpers` can be slower than "about as long".** It took 38 s against 15 s, for 30,000
   categories that each have a helper of their own, below 300 helpers that each have 300 parents. A
   helper with 1,000 parents and 3,000 children gives an 83 MB tree, in 2 s.
7. **The slow cases that README.md names are real.** A transitive chain of 2,000 parts took 31 s. A
   part with 30,000 broader kinds, in 30,000 categories, took 30 s. One that it doesn't name is a
   category that gains 20,000 parents on one line: `compare` took 7 s, and 32 s with `--why`.

## 2027-01-07, at f8255e7
This second review looked where the first didn't. I found one more bug, which is about time and
memory, and no wrong answer or panic. The code hasn't changed, so the bug above is still open too.

### What I tried
- About 85,000 random files, most of them damaged on purpose, against a reader and a reasoner
  written for this review. For the 46,000 that had mistakes, just the right lines were reported. For
  the rest I read back 320,000 printed derivations. Each step followed from what it cites, the last
  one matched the heading, and `explain` on a category alone covered each parent and equivalent.
- The command line: names such as `help`, `-h` and `--`, misplaced options, file names that aren't
  UTF-8, a folder, a slow named pipe, and files in UTF-16, Shift JIS, EUC-JP and ISO-2022-JP.
- Other large shapes: 100,000 relations, 300 chains of relations over 50,000 kits, 500 brands that
  exclude each other pair by pair, and `compare --why` when one line makes 100,000 categories
  impossible. Each run took under 7 s.

### Bug: `classify` takes two minutes and 13 GB on 20,000 models that each list their features
**Input.** Each phone model has some of 30 features, always listed in the same order, as an export
from a spreadsheet would have them. The file is 5 MB, and uses only `is` and `and`.

    awk -v models=20000 'BEGIN {
      print "category Phone"
      for (f = 0; f < 30; f++) print "category Feature" f
      x = 1
      for (i = 0; i < models; i++) {
        printf "category Model%d is Phone", i
        for (f = 0; f < 30; f++) {
          x = x * 16807 % 2147483647
          if (x % 100 < 20 + 8 * (i % 10)) printf " and Feature%d", f
        }
        print ""
      }
    }' > slow.txt
    awk '{ gsub(/ and /, "\nevery " $2 " is "); print }' slow.txt > quick.txt

**The right answer** is the report of 355,987 lines, in about a second. Nothing follows beyond what's
stated. quick.txt says the same with a line for each feature, and `classify quick.txt` prints the
same report, byte for byte, in 0.4 s and 112 MB. README.md gives "under a second" for 20,000
categories, and none of its slow cases applies: the tree has two levels, and there's no relation or
exclusion. It isn't the shape above either, since no model has over 31 parents.

**What it did.** It printed the right report, but twice the models cost about four times as much.

| Models | `classify slow.txt` | `classify quick.txt` |
|-|-|-|
| 5,000 | 6 s, 1.0 GB | 0.2 s, 31 MB |
| 10,000 | 29 s, 3.7 GB | 0.2 s, 60 MB |
| 20,000 | 111 s, 13.2 GB | 0.4 s, 112 MB |

`explain slow.txt Model0 Phone` took 91 s and 13 GB to print two steps. With 10,000 models,
`compare slow.txt slow.txt` took 63 s and 7.4 GB to print `No changes.` It also happens when features
are listed in no set order, and when kits inherit them from their parts: 5,000 kits of 1,000 parts,
which each list 20 of 30 attributes, took 30 s and 6.4 GB.

### For the owner to decide
I saw each of these. They follow the documented rules or could be wanted, so I don't count them as
bugs.

1. **A list that ends in `and` isn't read as a list, and nothing warns of it.** After
   `exclusive New, Used and Junk`, the category `Odd is New and Used` isn't marked impossible, since
   the line has just two kinds. Likewise `category Kit contains some Lens and Body` puts `Kit` under
   `Body`, and `explain` gives the step "every Kit contains some Lens and Body" without parentheses.
2. **Writing `means` for `is` throughout a large file can fill the memory.** 10,000 lines of
   `category ModelN means Phone` took 20 s and 7 GB. With 20,000, I stopped it at 12 GB. README.md
   doesn't name large groups of equivalents among its slow cases.
3. **`compare` says `No changes.` when a safeguard is deleted.** Removing an `exclusive` line that no
   category breaks yet gives exit code 0, as NOTES.md's rule 11 asks.
4. **Case matters for a name that's spelled like a keyword.** With the brands `Sony` and `Nothing`
   declared, `made_by some sony` finds the brand, but `made_by some nothing` makes the category
   impossible.
5. **Japanese text has two wave dashes, and they make different names.** `1〜2万円` (U+301C) and
   `1～2万円` (U+FF5E) look alike, and both can be declared without a warning.
6. **Derivations can be long-winded.** `explain` on a category with 1,000 parents on one line printed
   32 MB, and with 5,000 it printed 840 MB. About one random derivation in 14,000 states the same
   sentence in two steps.
