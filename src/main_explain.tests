// Tests of `explain`.
import server/scenarios { CommandResult, run_command, write_file }
import ./main { kits, refusal, with_tool }
import ./model

test "explain exits with 0 for a derivation, and with 1 if there's none" with scenarios {
  with_tool(() => {
    derivation = """
      Zoom falls under Lens:
        1. every Zoom is Lens  (by line 5)
        Definitions used:
          line 5: category Zoom is Lens

      """
    expect run_command("explain kits Zoom Lens") == CommandResult { stdout: derivation }
    expect run_command("explain kits ｚｏｏｍ") == CommandResult { stdout: derivation }
    expect run_command("explain kits \u{200e}Zoom") == CommandResult { stdout: derivation }
    expect run_command("explain kits Lens Zoom") == CommandResult {
      exit_code: 1,
      stdout: """
        It doesn't follow from the definitions that Lens falls under Zoom.

        That alone doesn't mean that no listing is both.

        """,
    }

    expect run_command("explain kits {each("Prime", "Prime Lens", "Lens Prime")}")
      == refusal("categories: the category Prime isn't declared")
  })
}

test "explain follows a chain of relations, and only in its own direction" with scenarios {
  catalog = """
    relation has_built_in
    relation made_of
    has_built_in then made_of implies made_of
    category Leather
    category Strap made_of some Leather
    category Bag has_built_in some Strap
    category LeatherGoods means made_of some Leather
    """
  derivation = """
    Bag falls under LeatherGoods:
      1. every Bag has_built_in some Strap  (by line 6)
      2. every Strap made_of some Leather  (by line 5)
      3. every Bag made_of some Leather  (from 1, 2 by line 3)
      4. every Bag is LeatherGoods  (from 3 by line 7)
      Definitions used:
        line 3: has_built_in then made_of implies made_of
        line 5: category Strap made_of some Leather
        line 6: category Bag has_built_in some Strap
        line 7: category LeatherGoods means made_of some Leather

    """
  denial = """
    It doesn't follow from the definitions that LeatherGoods falls under Bag.

    That alone doesn't mean that no listing is both.

    """
  with_tool(() => {
    write_file("bags", catalog)
    expect run_command("explain bags bag LeatherGoods") == CommandResult { stdout: derivation }
    expect run_command("explain bags LeatherGoods Bag")
      == CommandResult { exit_code: 1, stdout: denial }
    expect run_command("explain bags Bag Wallet")
      == refusal("categories: the category Wallet isn't declared")
  })
}

test "explain exits with 0 for an impossible category, whatever it's asked" with scenarios {
  with_tool(() => {
    write_file("clash", "{kits}\nexclusive Body, Lens\ncategory Odd is Body and Zoom")
    question = each("Odd", "Odd Odd", "Odd Lens", "Odd Bundle")
    outcome = run_command("explain clash {question}")
    expect outcome.exit_code == 0 and outcome.stderr == ""
    expect outcome.stdout.contains("Odd is impossible:\n")
    expect not outcome.stdout.contains("doesn't follow")

    expect run_command("explain clash Lens Odd").exit_code == 1
    report = run_command("classify clash")
    expect report.exit_code == 0 and report.stdout.ends_with("Impossible categories:\n  Odd\n")
  })
}

test "explain traces an impossible lot to its part, whatever it's asked to fall under"
    with scenarios {
  catalog = """
    relation contains
    category New
    category Used
    exclusive New, Used
    category Odd is New and Used
    category "Junk lot" contains some Odd
    category Book
    """
  derivation = """
    "Junk lot" is impossible:
      1. every "Junk lot" contains some Odd  (by line 6)
      2. every Odd is New and Used  (by line 5)
      3. every Odd is New  (from 2)
      4. every Odd is Used  (from 2)
      5. nothing can be Odd  (from 3, 4 by line 4)
      6. nothing can be "Junk lot"  (from 1, 5)
      Definitions used:
        line 4: exclusive New, Used
        line 5: category Odd is New and Used
        line 6: category "Junk lot" contains some Odd

    """
  with_tool(() => {
    expect run_command("explain - 'Junk lot' Book", input: catalog)
      == CommandResult { stdout: derivation }
  })
}

test "explain's verdict and exit code are the model's on random catalogs" with scenarios {
  catalog = model.random_catalog(each(4000..4030))
  market = catalog.market()
  with_tool(() => {
    write_file("random", catalog.text())
    for narrow in model.names {
      for broad in model.names {
        outcome = run_command("explain random {narrow} {broad}")
        is_impossible = market.is_impossible(narrow)
        is_under = is_impossible or market.is_under(narrow, broad)
        expect outcome.exit_code == if is_under { 0 } else { 1 }
        expect outcome.stdout.contains("{narrow} is impossible:\n") == is_impossible
        if is_impossible { continue }

        opening = if is_under { "" } else { "It doesn't follow from the definitions that " }
        expect outcome.stdout.starts_with("{opening}{narrow} falls under ")
        expect narrow == broad or outcome.stdout.contains("{narrow} falls under {broad}")
      }
    }
  })
}
