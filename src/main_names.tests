// Tests of how names are matched and printed, in every command.
import server/scenarios { CommandResult, run_command, write_file }
import ./main { expect_classification, expect_comparison, refusal, with_tool }

test "explain takes a name with or without the quotes that it's printed in" with scenarios {
  with_tool(() => {
    write_file("quoted", `category "some"`)
    expect run_command("explain quoted {each("some", `'"some"'`)}") == CommandResult {
      stdout: "The definitions don't place \"some\" under any other category.\n",
    }
  })
}

test "a name that begins with - can be explained after --" with scenarios {
  catalog = """
    category Listing
    category -Sale is Listing  # marked down
    category "On sale" means -Sale
    """
  derivations = """
    -Sale falls under Listing:
      1. every -Sale is Listing  (by line 2)
      Definitions used:
        line 2: category -Sale is Listing  # marked down

    -Sale falls under "On sale":
      1. every -Sale is "On sale"  (by line 3)
      Definitions used:
        line 3: category "On sale" means -Sale

    "On sale" falls under -Sale:
      1. every "On sale" is -Sale  (by line 3)
      Definitions used:
        line 3: category "On sale" means -Sale

    """
  with_tool(() => {
    expect run_command("explain - -- -Sale", input: catalog)
      == CommandResult { stdout: derivations }
  })
}

test "an undeclared name is repeated as it was typed" with scenarios {
  typed = each("Junk lot", `"Junk lot"`, "and", `"="`)
  with_tool(() => {
    expect run_command("explain kits '{typed}'")
      == refusal("categories: the category {typed} isn't declared")
  })
}

test "a keyword in lower case is never a name, and curly quotes are part of one" with scenarios {
  catalog = """
    relation made_by
    category Nothing
    category _a
    category “_b” is _a
    category Phone1 is “_b” and made_by some Nothing
    category Phone2 is “_b” and made_by some nothing
    """
  answer = """
    Hierarchy:
      Nothing
      “_b”
        Phone1

    Equivalent categories: none

    Impossible categories:
      Phone2

    """
  expect_classification("--no-helpers", catalog, answer)
}

test "a price band is the same with either wave dash, and is printed as declared" with scenarios {
  older = """
    category 1〜2万円
    category Priced
    category Budget means Priced and 1〜2万円
    category Lens is 1〜2万円
    """
  newer = """
    category 1～2万円
    category Priced
    category Budget means Priced and 1～2万円
    category Lens is 1~2万円
    every Lens is Priced
    """
  answer = """
    Placements:
      Lens is no longer directly under 1～2万円
      Lens is now under Budget  (new line 5)

    """
  expect_comparison("compare --why", older, newer, 1, answer)
  with_tool(() => {
    write_file("bands", "category 1〜2万円\ncategory X is 1～2万円\n")
    expect run_command("explain bands X 1～2万円").stdout.starts_with("X falls under 1〜2万円:")

    write_file("twice", "category 1〜2万円\ncategory 1～2万円\n")
    expect run_command("classify twice")
      == refusal("twice:2:10: this category is already declared on line 1")
  })
}

test "any spelling of a name will do wherever a name is looked up or matched" with scenarios {
  spellings: List<Text> = ["a~b", "a〜b", "a～b", "Ａ〜\u{200b}B"]
  (declared, used) = (each(spellings), each(spellings))
  older = "relation {declared}\ncategory {declared}\ncategory X is {used} and {used} some X\n"
  newer = "relation {used}\ncategory {used}\ncategory X is {declared} and {declared} some X\n"
  with_tool(() => {
    write_file("old", older)
    expect run_command("explain old X {used}").stdout.starts_with("X falls under {declared}:")

    // Only the last line is edited, though the derivation uses X's too.
    write_file("new", "{newer}every {used} some anything is nothing")
    expect run_command("compare --why old new").stdout == "Now impossible:\n  X  (new line 4)\n"

    write_file("twice", "{older}{each("category", "relation")} {used}")
    expect run_command("classify twice").stderr.contains("already declared")
  })
}

test "a category named = is printed in quotes, but needs none in a file" with scenarios {
  catalog = """
    category ＝
    category A means =
    category A=B
    category C is A=B and "="
    """
  answer = """
    Hierarchy:
      "＝" = A
        C (also under A=B)
      A=B
        C (see above)

    Equivalent categories:
      "＝" = A

    Impossible categories: none

    """
  expect_classification("", catalog, answer)

  derivation = """
    A falls under "＝":
      1. every A is "＝"  (by line 2)
      Definitions used:
        line 2: category A means =

    """
  with_tool(() => {
    expect run_command("explain - A {each("=", `'"="'`)}", input: catalog)
      == CommandResult { stdout: derivation }
  })
}

// Returns all that the command prints, once `name` is put for each NAME in it and in the files.
fn printed_with(name: Str, command: Str) -> Text {
  files = [
    ("plain", "category A\ncategory B\ncategory C is A and B"),
    ("twin", "category NAME\ncategory A means NAME\ncategory B\ncategory C is A and B"),
    ("part", "relation NAME\ncategory NAME\ncategory A NAME some (NAME and nothing)"),
    ("never", "category NAME is nothing"),
    ("typos", "category A is NAME\ncategory B NAME A\nevery A NAME some A"),
  ]
  for (file, text) in files { write_file(file, text.replace("NAME", name)) }
  outcome = run_command(command.replace("NAME", name))
  outcome.stdout + outcome.stderr
}

test "each spelling of = is quoted wherever a name is printed, except in a line of the file"
    with scenarios {
  spelling = each("=", "＝", "﹦", "=\u{200b}")
  command = each(
    "classify twin",
    "classify never",
    "classify typos",
    "explain twin NAME",
    "explain twin NAME C",
    "explain part A",
    "explain part NAME",
    "explain plain NAME",
    "compare plain twin",
    "compare twin never",
    "compare never twin",
    "compare twin plain",
  )
  with_tool(() => {
    // This name is as long as the spelling, so that a mistake's column is the same.
    plain = "Ω".repeat(spelling.char_count())
    usual = printed_with(plain, command)
    expected = usual.lines().map(line => {
      line.replace(plain, if line.starts_with("    line ") { spelling } else { "\"{spelling}\"" })
    })

    expect usual.contains(plain)
    expect printed_with(spelling, command).lines().join("\n") == expected.join("\n")
  })
}
