// These tests run the real main on a simulated machine.
import tasks
import server/scenarios { CommandResult, run_command, start_command, write_file }
import ./model
import ./pipeline

const kits = """
  relation contains
  category Bundle
  category Body
  category Lens
  category Zoom is Lens
  category CameraKit means Bundle and contains some Body and contains some Lens
  category ZoomKit means contains some Zoom and contains some Body and Bundle
  """

const kits_report = """
  Hierarchy:
    Bundle
      CameraKit
        ZoomKit
    Body
    Lens
      Zoom

  Equivalent categories: none

  Impossible categories: none

  """

fn with_tool(scene: fn()) {
  scenarios.run(main, autostart: false, files: [("kits", kits.bytes)], scene)
}

fn refusal(message: Str) -> CommandResult { CommandResult { exit_code: 2, stderr: "{message}\n" } }

test "classify reads a file or standard input" with scenarios {
  with_tool(() => {
    expect run_command("classify kits") == CommandResult { stdout: kits_report }
    expect run_command("classify -", input: kits) == CommandResult { stdout: kits_report }
  })
}

// The file may come from standard input, and the option may come after it.
fn expect_classification(option: Str, catalog: Str, stdout: Str) {
  with_tool(() => {
    write_file("catalog", catalog)
    expect run_command("classify {option} catalog") == CommandResult { stdout }
    expect run_command("classify - {option}", input: catalog) == CommandResult { stdout }
  })
}

test "models that list their features are still placed by them" with scenarios {
  catalog = """
    relation has
    category Phone
    category Nfc
    category Esim
    category Rugged
    category Folding
    exclusive Rugged, Folding
    category Travel means Esim and Nfc and Phone
    category Model0 is Phone and Nfc and Esim and Rugged
    category Model1 is Phone and Nfc
    category Model2 is Rugged and Phone and Folding
    category Lot is has some (Phone and Nfc and Esim and Folding)
    category TravelLot means has some (Nfc and Travel)
    """
  answer = """
    Hierarchy:
      Phone
        Travel (also under Nfc, Esim)
          Model0 (also under Rugged)
        Model1 (also under Nfc)
      Nfc
        Travel (see above)
        Model1 (see above)
      Esim
        Travel (see above)
      Rugged
        Model0 (see above)
      Folding
      TravelLot
        Lot

    Equivalent categories: none

    Impossible categories:
      Model2

    """
  expect_classification("", catalog, answer)
}

test "a parent that's deduced late still replaces the broader ones" with scenarios {
  catalog = """
    relation fits
    relation has_plug
    category UsbC
    category Charger
    category WallCharger is Charger
    category FastCharger is WallCharger
    category UsbCCharger means Charger and has_plug some UsbC
    category Phone0
    category ForPhone0 means fits some Phone0
    every has_plug some UsbC fits some Phone0
    category Phone1
    category ForPhone1 means fits some Phone1
    every has_plug some UsbC fits some Phone1
    category Model0 is FastCharger and has_plug some UsbC
    category Model1 is FastCharger and fits some Phone1
    """
  answer = """
    Hierarchy:
      UsbC
      Charger
        WallCharger
          FastCharger
            Model0 (also under UsbCCharger)
            Model1 (also under ForPhone1)
        UsbCCharger (also under ForPhone0, ForPhone1)
          Model0 (see above)
      Phone0
      ForPhone0
        UsbCCharger (see above)
      Phone1
      ForPhone1
        UsbCCharger (see above)
        Model1 (see above)

    Equivalent categories: none

    Impossible categories: none

    """
  expect_classification("", catalog, answer)
}

test "--no-helpers moves a helper's children up to take its place" with scenarios {
  catalog = """
    relation contains
    category Listing
    category Lens is Listing
    category Body is Listing
    category Bundle is Listing
    category _HasLens means Bundle and contains some Lens
    category CameraKit means _HasLens and contains some Body
    category BookLot is Bundle
    category LensLot is _HasLens
    category Starter is Bundle and contains some Lens and contains some Body
    """
  answer = """
    Hierarchy:
      Listing
        Lens
        Body
        Bundle
          CameraKit
            Starter
          BookLot
          LensLot

    Equivalent categories: none

    Impossible categories: none

    """
  expect_classification("--no-helpers", catalog, answer)
}

test "--no-helpers moves a child up past several helpers, under each of their parents"
    with scenarios {
  catalog = """
    category Optics
    category Fragile
    category _Glass is Optics and Fragile
    category ＿Coated is _Glass
    category Lens is _Coated
    category Zoom is Lens
    category Vase is Fragile
    category Tripod_Head is Optics
    """
  answer = """
    Hierarchy:
      Optics
        Lens (also under Fragile)
          Zoom
        Tripod_Head
      Fragile
        Lens (see above)
        Vase

    Equivalent categories: none

    Impossible categories: none

    """
  expect_classification("--no-helpers", catalog, answer)
}

test "--no-helpers lists a child once under a parent, and at the top only if it has none"
    with scenarios {
  catalog = """
    category _Root
    category Book is _Root
    category _Used is _Root
    category "_Boxed item" is Toy
    category _Sealed is Toy
    category Figure is "_Boxed item" and _Sealed
    category Toy
    category Junk is _Used
    category Puzzle is Toy and _Used
    """
  answer = """
    Hierarchy:
      Book
      Toy
        Figure
        Puzzle
      Junk

    Equivalent categories: none

    Impossible categories: none

    """
  expect_classification("--no-helpers", catalog, answer)
}

test "a group that a helper shares goes by its first other name, only with --no-helpers"
    with scenarios {
  catalog = """
    category Item
    category _Glass is Item
    category Bag is Item
    category Lens means _Glass
    category レンズ means Lens
    category Gift
    category Zoom is _Glass and Gift
    category _Soft is Bag
    category _Padded means _Soft
    category Pouch is _Padded
    """
  answer = """
    Hierarchy:
      Item
        Bag
          Pouch
        Lens = レンズ
          Zoom (also under Gift)
      Gift
        Zoom (see above)

    Equivalent categories:
      _Glass = Lens = レンズ
      _Soft = _Padded

    Impossible categories: none

    """
  expect_classification("--no-helpers", catalog, answer)

  with_helpers = """
    Hierarchy:
      Item
        _Glass = Lens = レンズ
          Zoom (also under Gift)
        Bag
          _Soft = _Padded
            Pouch
      Gift
        Zoom (see above)

    Equivalent categories:
      _Glass = Lens = レンズ
      _Soft = _Padded

    Impossible categories: none

    """
  expect_classification("", catalog, with_helpers)
}

test "--no-helpers doesn't list a child under a parent that it's already below" with scenarios {
  catalog = """
    category Listing
    category Bundle is Listing
    category _HasLens is Listing
    category Kit is Bundle and _HasLens
    category Lot is _HasLens
    """
  answer = """
    Hierarchy:
      Listing
        Bundle
          Kit
        Lot

    Equivalent categories: none

    Impossible categories: none

    """
  expect_classification("--no-helpers", catalog, answer)
}

test "--no-helpers still lists impossible helpers, and may leave no tree" with scenarios {
  catalog = """
    category _New
    category _Used
    exclusive _New, _Used
    category _Both means _New and _Used
    category Refurbished is _New and _Used
    """
  answer = """
    Hierarchy: none

    Equivalent categories: none

    Impossible categories:
      _Both
      Refurbished

    """
  expect_classification("--no-helpers", catalog, answer)
}

test "a helper has to be declared, and only classify takes --no-helpers" with scenarios {
  with_tool(() => {
    write_file("typo", "category Zoom is _Glass\n")
    expect run_command("classify --no-helpers typo")
      == refusal("typo:1:18: the category _Glass isn't declared")

    outcome = run_command("{each("explain kits Zoom", "compare kits kits")} --no-helpers")
    expect outcome.exit_code == 2 and outcome.stdout == ""
    expect outcome.stderr.contains("--no-helpers")
  })
}

test "explain exits with 0 for a derivation, and with 1 if there's none" with scenarios {
  with_tool(() => {
    derivation = """
      Zoom falls under Lens:
        1. every Zoom is Lens  (by line 5)
        Definitions used:
          line 5: category Zoom is Lens

      """
    expect run_command("explain kits Zoom Lens") == CommandResult { stdout: derivation }
    expect run_command("explain kits ｚｏｏｍ") == CommandResult { stdout: derivation }
    expect run_command("explain kits \u{200e}Zoom") == CommandResult { stdout: derivation }
    expect run_command("explain kits Lens Zoom") == CommandResult {
      exit_code: 1,
      stdout: """
        It doesn't follow from the definitions that Lens falls under Zoom.

        That alone doesn't mean that no listing is both.

        """,
    }

    expect run_command("explain kits {each("Prime", "Prime Lens", "Lens Prime")}")
      == refusal("categories: the category Prime isn't declared")
  })
}

test "explain follows a chain of relations, and only in its own direction" with scenarios {
  catalog = """
    relation has_built_in
    relation made_of
    has_built_in then made_of implies made_of
    category Leather
    category Strap made_of some Leather
    category Bag has_built_in some Strap
    category LeatherGoods means made_of some Leather
    """
  derivation = """
    Bag falls under LeatherGoods:
      1. every Bag has_built_in some Strap  (by line 6)
      2. every Strap made_of some Leather  (by line 5)
      3. every Bag made_of some Leather  (from 1, 2 by line 3)
      4. every Bag is LeatherGoods  (from 3 by line 7)
      Definitions used:
        line 3: has_built_in then made_of implies made_of
        line 5: category Strap made_of some Leather
        line 6: category Bag has_built_in some Strap
        line 7: category LeatherGoods means made_of some Leather

    """
  denial = """
    It doesn't follow from the definitions that LeatherGoods falls under Bag.

    That alone doesn't mean that no listing is both.

    """
  with_tool(() => {
    write_file("bags", catalog)
    expect run_command("explain bags bag LeatherGoods") == CommandResult { stdout: derivation }
    expect run_command("explain bags LeatherGoods Bag")
      == CommandResult { exit_code: 1, stdout: denial }
    expect run_command("explain bags Bag Wallet")
      == refusal("categories: the category Wallet isn't declared")
  })
}

test "a name that begins with - can be explained after --" with scenarios {
  catalog = """
    category Listing
    category -Sale is Listing  # marked down
    category "On sale" means -Sale
    """
  derivations = """
    -Sale falls under Listing:
      1. every -Sale is Listing  (by line 2)
      Definitions used:
        line 2: category -Sale is Listing  # marked down

    -Sale falls under "On sale":
      1. every -Sale is "On sale"  (by line 3)
      Definitions used:
        line 3: category "On sale" means -Sale

    "On sale" falls under -Sale:
      1. every "On sale" is -Sale  (by line 3)
      Definitions used:
        line 3: category "On sale" means -Sale

    """
  with_tool(() => {
    expect run_command("explain - -- -Sale", input: catalog)
      == CommandResult { stdout: derivations }
  })
}

test "explain takes a name with or without the quotes that it's printed in" with scenarios {
  with_tool(() => {
    write_file("quoted", `category "some"`)
    expect run_command("explain quoted {each("some", `'"some"'`)}") == CommandResult {
      stdout: "The definitions don't place \"some\" under any other category.\n",
    }
  })
}

test "a keyword in lower case is never a name, and curly quotes are part of one" with scenarios {
  catalog = """
    relation made_by
    category Nothing
    category _a
    category “_b” is _a
    category Phone1 is “_b” and made_by some Nothing
    category Phone2 is “_b” and made_by some nothing
    """
  answer = """
    Hierarchy:
      Nothing
      “_b”
        Phone1

    Equivalent categories: none

    Impossible categories:
      Phone2

    """
  expect_classification("--no-helpers", catalog, answer)
}

test "an undeclared name is repeated as it was typed" with scenarios {
  typed = each("Junk lot", `"Junk lot"`, "and", `"="`)
  with_tool(() => {
    expect run_command("explain kits '{typed}'")
      == refusal("categories: the category {typed} isn't declared")
  })
}

test "a category named = is printed in quotes, but needs none in a file" with scenarios {
  catalog = """
    category ＝
    category A means =
    category A=B
    category C is A=B and "="
    """
  answer = """
    Hierarchy:
      "＝" = A
        C (also under A=B)
      A=B
        C (see above)

    Equivalent categories:
      "＝" = A

    Impossible categories: none

    """
  expect_classification("", catalog, answer)

  derivation = """
    A falls under "＝":
      1. every A is "＝"  (by line 2)
      Definitions used:
        line 2: category A means =

    """
  with_tool(() => {
    expect run_command("explain - A {each("=", `'"="'`)}", input: catalog)
      == CommandResult { stdout: derivation }
  })
}

// Returns all that the command prints, once `name` is put for each NAME in it and in the files.
fn printed_with(name: Str, command: Str) -> Text {
  files = [
    ("plain", "category A\ncategory B\ncategory C is A and B"),
    ("twin", "category NAME\ncategory A means NAME\ncategory B\ncategory C is A and B"),
    ("part", "relation NAME\ncategory NAME\ncategory A NAME some (NAME and nothing)"),
    ("never", "category NAME is nothing"),
    ("typos", "category A is NAME\ncategory B NAME A\nevery A NAME some A"),
  ]
  for (file, text) in files { write_file(file, text.replace("NAME", name)) }
  outcome = run_command(command.replace("NAME", name))
  outcome.stdout + outcome.stderr
}

test "each spelling of = is quoted wherever a name is printed, except in a line of the file"
    with scenarios {
  spelling = each("=", "＝", "﹦", "=\u{200b}")
  command = each(
    "classify twin",
    "classify never",
    "classify typos",
    "explain twin NAME",
    "explain twin NAME C",
    "explain part A",
    "explain part NAME",
    "explain plain NAME",
    "compare plain twin",
    "compare twin never",
    "compare never twin",
    "compare twin plain",
  )
  with_tool(() => {
    // This name is as long as the spelling, so that a mistake's column is the same.
    plain = "Ω".repeat(spelling.char_count())
    usual = printed_with(plain, command)
    expected = usual.lines().map(line => {
      line.replace(plain, if line.starts_with("    line ") { spelling } else { "\"{spelling}\"" })
    })

    expect usual.contains(plain)
    expect printed_with(spelling, command).lines().join("\n") == expected.join("\n")
  })
}

test "explain exits with 0 for an impossible category, whatever it's asked" with scenarios {
  with_tool(() => {
    write_file("clash", "{kits}\nexclusive Body, Lens\ncategory Odd is Body and Zoom")
    question = each("Odd", "Odd Odd", "Odd Lens", "Odd Bundle")
    outcome = run_command("explain clash {question}")
    expect outcome.exit_code == 0 and outcome.stderr == ""
    expect outcome.stdout.contains("Odd is impossible:\n")
    expect not outcome.stdout.contains("doesn't follow")

    expect run_command("explain clash Lens Odd").exit_code == 1
    report = run_command("classify clash")
    expect report.exit_code == 0 and report.stdout.ends_with("Impossible categories:\n  Odd\n")
  })
}

test "explain traces an impossible lot to its part, whatever it's asked to fall under"
    with scenarios {
  catalog = """
    relation contains
    category New
    category Used
    exclusive New, Used
    category Odd is New and Used
    category "Junk lot" contains some Odd
    category Book
    """
  derivation = """
    "Junk lot" is impossible:
      1. every "Junk lot" contains some Odd  (by line 6)
      2. every Odd is New and Used  (by line 5)
      3. every Odd is New  (from 2)
      4. every Odd is Used  (from 2)
      5. nothing can be Odd  (from 3, 4 by line 4)
      6. nothing can be "Junk lot"  (from 1, 5)
      Definitions used:
        line 4: exclusive New, Used
        line 5: category Odd is New and Used
        line 6: category "Junk lot" contains some Odd

    """
  with_tool(() => {
    expect run_command("explain - 'Junk lot' Book", input: catalog)
      == CommandResult { stdout: derivation }
  })
}

test "explain's verdict and exit code are the model's on random catalogs" with scenarios {
  catalog = model.random_catalog(each(4000..4030))
  market = catalog.market()
  with_tool(() => {
    write_file("random", catalog.text())
    for narrow in model.names {
      for broad in model.names {
        outcome = run_command("explain random {narrow} {broad}")
        is_impossible = market.is_impossible(narrow)
        is_under = is_impossible or market.is_under(narrow, broad)
        expect outcome.exit_code == if is_under { 0 } else { 1 }
        expect outcome.stdout.contains("{narrow} is impossible:\n") == is_impossible
        if is_impossible { continue }

        opening = if is_under { "" } else { "It doesn't follow from the definitions that " }
        expect outcome.stdout.starts_with("{opening}{narrow} falls under ")
        expect narrow == broad or outcome.stdout.contains("{narrow} falls under {broad}")
      }
    }
  })
}

// Either file may come from standard input.
fn expect_comparison(command: Str, older: Str, newer: Str, exit_code: u8, stdout: Str) {
  with_tool(() => {
    write_file("old", older)
    write_file("new", newer)
    expected = CommandResult { exit_code, stdout }
    expect run_command("{command} old new") == expected
    expect run_command("{command} - new", input: older) == expected
    expect run_command("{command} old -", input: newer) == expected
  })
}

test "compare lists the direct parents that are gained and lost" with scenarios {
  older = """
    category Item
    category Optics is Item
    category Lens is Optics
    category Zoom is Lens
    category Accessory is Item
    category Bag is Accessory
    category Filter is Lens
    category "Lens cap" is Bag
    """
  newer = """
    category Item
    category Lens is Item
    category Autofocus is Lens
    category Zoom is Autofocus
    category Accessory is Item
    category Bag is Accessory
    category Filter is Accessory
    category "Lens cap" is Accessory
    """
  answer = """
    Added:
      Autofocus

    Removed:
      Optics

    Placements:
      Lens is now directly under Item
      Lens is no longer under Optics
      Autofocus is now under Lens
      Zoom is no longer directly under Lens
      Zoom is now under Autofocus
      Filter is no longer under Lens
      Filter is now under Accessory
      "Lens cap" is now directly under Accessory
      "Lens cap" is no longer under Bag

    """
  expect_comparison("compare", older, newer, 1, answer)
}

test "compare isn't flooded by a duplicate that's added or removed" with scenarios {
  older = """
    relation contains
    category Bundle
    category Lens
    category Zoom is Lens
    category レンズ means Lens
    category Kit means Bundle and contains some Lens
    category ZoomKit means Bundle and contains some Zoom
    """
  newer = """
    relation contains
    category Bundle
    category Lens
    category Zoom is Lens
    category LensSet means contains some Lens and Bundle
    category Kit means Bundle and contains some Lens
    category ZoomKit means Bundle and contains some Zoom
    category Starter is Kit
    """
  answer = """
    Added:
      LensSet
      Starter

    Removed:
      レンズ

    Equivalent categories:
      was Lens = レンズ
      now LensSet = Kit

    Placements:
      LensSet is now under Bundle
      Starter is now under LensSet
      Starter is now under Kit

    """
  expect_comparison("compare", older, newer, 1, answer)
}

test "compare finds no change in a file that's only been tidied" with scenarios {
  older = """
    relation contains
    category Bundle
    category ｶﾒﾗ
    category lens
    category Zoom is lens
    category Kit means Bundle and contains some ｶﾒﾗ and contains some lens
    category レンズセット means Kit
    category Odd is nothing
    """
  newer = """
    # Tidied.
    category Odd is カメラ and Lens
    category レンズセット means contains some Lens and contains some カメラ and Bundle
    category Kit means レンズセット
    category Zoom
    category Lens
    category カメラ
    category Bundle
    every Zoom is Lens
    exclusive カメラ、Lens
    relation contains
    """
  answer = "No changes.\n"
  expect_comparison("compare --why", older, newer, 0, answer)
}

test "compare finds no change when an exclusive line that nothing breaks is deleted"
    with scenarios {
  older = "category New\ncategory Used\nexclusive New, Used\ncategory Mint is New\n"
  newer = "category New\ncategory Used\ncategory Mint is New\n"
  expect_comparison("compare --why", older, newer, 0, "No changes.\n")
}

test "compare takes an empty file for a catalog with no categories" with scenarios {
  older = """
    category Lens
    category レンズ means Lens
    category Zoom is Lens
    category Junk is nothing
    """
  answer = """
    Removed:
      Lens
      レンズ
      Zoom
      Junk

    Equivalent categories:
      was Lens = レンズ

    """
  expect_comparison("compare", older, "", 1, answer)
}

test "compare exits with 4 if a category is now impossible, and --why finds the slip"
    with scenarios {
  older = """
    relation contains
    category Bundle
    category Single
    exclusive Bundle, Single
    category Lens is Single
    category Zoom is Lens
    category Lot is Bundle and contains some Zoom
    category Set is Bundle and Single
    category Junk is nothing
    category Gone is nothing
    """
  newer = """
    # Spring edits
    relation contains
    category Bundle
    category Single
    exclusive Bundle、Single   # never both
    category Lens is Single
    category Zoom is Lens
    category Lot is Bundle and contains some Zoom
    category Set is Bundle
    category Junk is nothing
    every Lens is Bundle
    category Macro is Lens
    """
  answer = """
    Added:
      Macro

    Removed:
      Gone

    Now impossible:
      Lens  (new line 11)
      Zoom  (new line 11)
      Lot  (new line 11)
      Macro  (new lines 11, 12)

    No longer impossible:
      Set  (old line 8)

    Placements:
      Set is now under Bundle  (new line 9)

    """
  expect_comparison("compare --why", older, newer, 4, answer)
}

test "--why names the old lines that a lost placement rested on" with scenarios {
  older = """
    relation contains
    transitive contains
    category Bundle
    category Lens
    category Box is contains some Lens
    category Kit means Bundle and contains some Lens
    category LensSet means Bundle and contains some Lens
    category Starter is Bundle and contains some Lens
    category Boxed is Bundle and contains some Box
    """
  newer = """
    relation contains
    category Bundle
    category LENS
    category Box is contains some Lens
    category Kit means Bundle and contains some "lens"
    category LensSet is Bundle and contains some Lens
    category Starter is Bundle and contains some Lens
    category Boxed is Bundle and contains some Box
    """
  answer = """
    Equivalent categories:
      was Kit = LensSet

    Placements:
      LensSet is no longer directly under Bundle
      LensSet is now directly under Kit
      Starter is no longer under LensSet  (old line 7)
      Boxed is now directly under Bundle
      Boxed is no longer under Kit  (old line 2)
      Boxed is no longer under LensSet  (old lines 2, 7)

    """
  expect_comparison("compare --why", older, newer, 1, answer)
}

test "--why names no line for a placement that only an exclusion had hidden" with scenarios {
  older = """
    category New
    category Used
    category Refurbished is New and Used
    exclusive New, Used
    """
  newer = """
    category New
    category Used
    category Refurbished is New and Used
    """
  answer = """
    No longer impossible:
      Refurbished  (old line 4)

    Placements:
      Refurbished is now under New
      Refurbished is now under Used

    """
  expect_comparison("compare --why", older, newer, 1, answer)
}

test "a price band is the same with either wave dash, and is printed as declared" with scenarios {
  older = """
    category 1〜2万円
    category Priced
    category Budget means Priced and 1〜2万円
    category Lens is 1〜2万円
    """
  newer = """
    category 1～2万円
    category Priced
    category Budget means Priced and 1～2万円
    category Lens is 1~2万円
    every Lens is Priced
    """
  answer = """
    Placements:
      Lens is no longer directly under 1～2万円
      Lens is now under Budget  (new line 5)

    """
  expect_comparison("compare --why", older, newer, 1, answer)
  with_tool(() => {
    write_file("bands", "category 1〜2万円\ncategory X is 1～2万円\n")
    expect run_command("explain bands X 1～2万円").stdout.starts_with("X falls under 1〜2万円:")

    write_file("twice", "category 1〜2万円\ncategory 1～2万円\n")
    expect run_command("classify twice")
      == refusal("twice:2:10: this category is already declared on line 1")
  })
}

test "any spelling of a name will do wherever a name is looked up or matched" with scenarios {
  spellings: List<Text> = ["a~b", "a〜b", "a～b", "Ａ〜\u{200b}B"]
  (declared, used) = (each(spellings), each(spellings))
  older = "relation {declared}\ncategory {declared}\ncategory X is {used} and {used} some X\n"
  newer = "relation {used}\ncategory {used}\ncategory X is {declared} and {declared} some X\n"
  with_tool(() => {
    write_file("old", older)
    expect run_command("explain old X {used}").stdout.starts_with("X falls under {declared}:")

    // Only the last line is edited, though the derivation uses X's too.
    write_file("new", "{newer}every {used} some anything is nothing")
    expect run_command("compare --why old new").stdout == "Now impossible:\n  X  (new line 4)\n"

    write_file("twice", "{older}{each("category", "relation")} {used}")
    expect run_command("classify twice").stderr.contains("already declared")
  })
}

test "compare exits with 4 only for a category that wasn't impossible before" with scenarios {
  junk = "category Junk is nothing"
  expect_comparison("compare", "category Junk", junk, 4, "Now impossible:\n  Junk\n")
  expect_comparison("compare", junk, "category Junk", 1, "No longer impossible:\n  Junk\n")
  expect_comparison("compare", junk, "", 1, "Removed:\n  Junk\n")
  expect_comparison("compare", junk, junk, 0, "No changes.\n")
}

test "compare reports the mistakes of both files, and gives no answer" with scenarios {
  with_tool(() => {
    write_file("old", "category Zoom is Lense\n")
    write_file("new", "category Lens\ncategory Zoom is Lnes\n")
    in_old = "old:1:18: the category Lense isn't declared"
    in_new = "new:2:18: the category Lnes isn't declared"
    expect run_command("compare old new") == refusal("{in_old}\n{in_new}")
    expect run_command("compare old kits") == refusal(in_old)
    expect run_command("compare kits new") == refusal(in_new)
    expect run_command("compare x new")
      == refusal("categories: \"x\": no such file or folder\n{in_new}")
  })
}

test "compare needs two files, and only one can be standard input" with scenarios {
  with_tool(() => {
    expect run_command("compare - -", input: "category Lens\n")
      == refusal("categories: OLD and NEW can't both be standard input")
    expect run_command(each("compare kits", "compare kits kits kits")).exit_code == 2
  })
}

test "a file with mistakes gets no answer, and each one is reported" with scenarios {
  with_tool(() => {
    write_file("typos", "category 本 is 書籍\n\ncategory 本\n")
    expect run_command("classify typos") == refusal("""
      typos:1:15: the category 書籍 isn't declared
      typos:3:10: this category is already declared on line 1
      """)
  })
}

test "an exclusive list that ends in and is refused, and not read as fewer kinds" with scenarios {
  catalog = """
    category New
    category Used
    category Junk
    exclusive New, Used and Junk
    category Odd is New and Used
    """
  with_tool(() => {
    write_file("list", catalog)
    expect run_command(each("classify list", "explain list Odd", "compare kits list")) == refusal(
      `list:4:21: "and" is ambiguous here: put a comma between kinds, or parentheses around a `
        + "single kind"
    )
  })
}

test "an exclusive line may have and inside parentheses or quotes" with scenarios {
  catalog = """
    relation contains
    category New
    category Used
    category Junk
    category "and"
    exclusive New, (Used and Junk)  # new and junk is fine
    exclusive "and", contains some (New and Junk)
    category Fair is New and Used
    category Odd is New and Used and Junk
    category Lot is "and" and contains some (Junk and New)
    """
  answer = """
    Hierarchy:
      New
        Fair (also under Used)
      Used
        Fair (see above)
      Junk
      "and"

    Equivalent categories: none

    Impossible categories:
      Odd
      Lot

    """
  expect_classification("", catalog, answer)
}

test "a file whose lines end in a bare CR is refused, and not read as one comment" with scenarios {
  with_tool(() => {
    write_file("cr", "# 本\rcategory Book\rcategory Comic is Book\r")
    expect run_command(each("classify cr", "explain cr Comic Book"))
      == refusal("cr:1:4: a line has to end in LF or CR LF, but this one ends in U+000D")
  })
}

test "a file that can't be read, and a wrong command line" with scenarios {
  with_tool(() => {
    write_file("shift_jis", [0x96, 0x7b])
    expect run_command("classify shift_jis")
      == refusal("categories: shift_jis has to be saved as UTF-8")
    expect run_command("classify x") == refusal(`categories: "x": no such file or folder`)
    expect run_command("classify").exit_code == 2
    expect run_command("--help").stdout.contains("usage")
  })
}

test "a reader that goes away ends the tool with 141" with scenarios {
  with_tool(() => {
    process = start_command(each("classify kits", "compare kits kits"))
    process.close_output()
    expect process.wait_for_exit(1m) == 141
  })
}

// Changes one byte of a valid input, or truncates the input there.
test "damaged input doesn't crash or hang the program" (position: u16, new_byte: u8?) {
  var input = copy kits.bytes
  index = Int(position) % input.size
  if new_byte is some(byte) { input[index] = byte } else { input.truncate(index) }
  _ = tasks.isolated(limits: tasks.Limits { cpu: :total(1s), memory: 1 << 28 }, () => {
    source = input.utf8_lossy()
    deduced = pipeline.deduced_from(source) catch _ { return 0 }
    report.classification(deduced).size + pipeline.all_explained(source).sum(text => text.size)
  })
}
