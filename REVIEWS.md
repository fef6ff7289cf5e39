# Reviews

## 2027-01-07, at 0c43bda
I found one bug, which is about time, and no wrong answer or panic.

### What I tried
- About 70,000 random pairs of catalogs, against a model written for this review. They had helpers,
  equivalents, exclusions, chains of relations and respelled names. All of the output of `classify`,
  `classify --no-helpers` and `compare --why` agreed, and so did the exit codes of `explain`. The
  lines that `explain` cited for each change were enough for it to follow.
- Odd text: widths, cases, invisible and control characters, and names that look like keywords,
  options or the report's own marks. Files that were empty, cut short, doubled, linked or piped, the
  report fed back in, and closed input and output.
- Size: 135,000 categories with helpers and kits, 100,000 made of brands and types, 50,000 exclusive
  kinds, 2,000 equivalents, 1,000 levels of nesting, 200,000 mistakes and a 300 MB file. Each run
  took under 7 s.

### Bug: `classify` takes six minutes on 7,000 categories, when chargers fit many phones
**Input.** There are 1,000 phones, each with a category for what fits it, and 5,000 USB-C chargers
that fit them all. The file is 390 KB.

    awk -v phones=1000 -v models=5000 'BEGIN {
      print "relation fits\nrelation has_plug\ncategory UsbC\ncategory Charger"
      print "category WallCharger is Charger\ncategory FastCharger is WallCharger"
      print "category UsbCCharger means Charger and has_plug some UsbC"
      for (i = 0; i < phones; i++) {
        print "category Phone" i "\ncategory ForPhone" i " means fits some Phone" i
        print "every has_plug some UsbC fits some Phone" i
      }
      for (i = 0; i < models; i++) print "category Model" i " is FastCharger and has_plug some UsbC"
    }' > slow.txt
    sed '/^category Model/s/$/ and UsbCCharger/' slow.txt > quick.txt

**The right answer** is the report of 13,010 lines, in a few seconds. quick.txt only adds what
already follows, and `classify quick.txt` prints the same report, byte for byte, in 4.8 s.
`explain slow.txt Model1 ForPhone1` takes 3.8 s. None of README.md's slow cases applies: the tree is
shallow, nothing is transitive, the part has no descriptions of its own, and no kinds are exclusive.

**What it did.** `classify slow.txt` printed the right report after 338 s, and after 389 s on a
second run. With `models=1000` it takes 48 to 61 s, against 0.8 s for quick.txt, and
`compare slow.txt quick.txt` takes 62 s to print `No changes.` With 2,000 of each, I stopped it after
400 s.

### For the owner to decide
I saw each of these. They're documented or could be wanted, so I don't count them as bugs.

1. **A `#` in a name can drop part of a definition without a warning.** If `Pencil` and
   `"Pencil #2"` are both declared, `category Lead is Pencil #2 and Pen` puts `Lead` under `Pencil`
   alone, and exits with 0. The other way round, `category レンズ＃交換用` keeps the comment in the
   name. This was settled before, and is listed because the tree isn't the one that was meant.
2. **Different names can be taken for one.** With only `10²` declared, `category X is 102` is put
   under it, and isn't reported as a typo. This was settled too.
3. **An empty or cut file is a valid catalog.** `false | tmp/main compare old.txt -` lists every
   category as removed, and exits with 1, like any harmless edit. So does
   `cat old.txt | tmp/main compare - /dev/stdin`. A release script that stops only at 2 and above
   would go on. `category C is A and B`, cut after the `A`, is also read without complaint.
4. **A helper in a Japanese keyboard's quotes is published.** `category ＂_a＂` and `category “_b”`
   declare names that begin with the quote, so `--no-helpers` shows them to buyers.
5. **`--no-helpers` doesn't move a child under a parent that it's already below.** It does what
   NOTES.md's open question says. No placement is lost, and I'd keep it.
6. **`--no-helpers` can be slower than "about as long".** It took 38 s against 15 s, for 30,000
   categories that each have a helper of their own, below 300 helpers that each have 300 parents. A
   helper with 1,000 parents and 3,000 children gives an 83 MB tree, in 2 s.
7. **The slow cases that README.md names are real.** A transitive chain of 2,000 parts took 31 s. A
   part with 30,000 broader kinds, in 30,000 categories, took 30 s. One that it doesn't name is a
   category that gains 20,000 parents on one line: `compare` took 7 s, and 32 s with `--why`.
