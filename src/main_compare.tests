// Tests of `compare`, with and without --why.
import server/scenarios { run_command }
import ./main { expect_comparison, refusal, with_tool }

test "compare lists the direct parents that are gained and lost" with scenarios {
  older = """
    category Item
    category Optics is Item
    category Lens is Optics
    category Zoom is Lens
    category Accessory is Item
    category Bag is Accessory
    category Filter is Lens
    category "Lens cap" is Bag
    """
  newer = """
    category Item
    category Lens is Item
    category Autofocus is Lens
    category Zoom is Autofocus
    category Accessory is Item
    category Bag is Accessory
    category Filter is Accessory
    category "Lens cap" is Accessory
    """
  answer = """
    Added:
      Autofocus

    Removed:
      Optics

    Placements:
      Lens is now directly under Item
      Lens is no longer under Optics
      Autofocus is now under Lens
      Zoom is no longer directly under Lens
      Zoom is now under Autofocus
      Filter is no longer under Lens
      Filter is now under Accessory
      "Lens cap" is now directly under Accessory
      "Lens cap" is no longer under Bag

    """
  expect_comparison("compare", older, newer, 1, answer)
}

test "compare isn't flooded by a duplicate that's added or removed" with scenarios {
  older = """
    relation contains
    category Bundle
    category Lens
    category Zoom is Lens
    category レンズ means Lens
    category Kit means Bundle and contains some Lens
    category ZoomKit means Bundle and contains some Zoom
    """
  newer = """
    relation contains
    category Bundle
    category Lens
    category Zoom is Lens
    category LensSet means contains some Lens and Bundle
    category Kit means Bundle and contains some Lens
    category ZoomKit means Bundle and contains some Zoom
    category Starter is Kit
    """
  answer = """
    Added:
      LensSet
      Starter

    Removed:
      レンズ

    Equivalent categories:
      was Lens = レンズ
      now LensSet = Kit

    Placements:
      LensSet is now under Bundle
      Starter is now under LensSet
      Starter is now under Kit

    """
  expect_comparison("compare", older, newer, 1, answer)
}

test "compare finds no change in a file that's only been tidied" with scenarios {
  older = """
    relation contains
    category Bundle
    category ｶﾒﾗ
    category lens
    category Zoom is lens
    category Kit means Bundle and contains some ｶﾒﾗ and contains some lens
    category レンズセット means Kit
    category Odd is nothing
    """
  newer = """
    # Tidied.
    category Odd is カメラ and Lens
    category レンズセット means contains some Lens and contains some カメラ and Bundle
    category Kit means レンズセット
    category Zoom
    category Lens
    category カメラ
    category Bundle
    every Zoom is Lens
    exclusive カメラ、Lens
    relation contains
    """
  answer = "No changes.\n"
  expect_comparison("compare --why", older, newer, 0, answer)
}

test "compare finds no change when an exclusive line that nothing breaks is deleted"
    with scenarios {
  older = "category New\ncategory Used\nexclusive New, Used\ncategory Mint is New\n"
  newer = "category New\ncategory Used\ncategory Mint is New\n"
  expect_comparison("compare --why", older, newer, 0, "No changes.\n")
}

test "compare takes an empty file for a catalog with no categories" with scenarios {
  older = """
    category Lens
    category レンズ means Lens
    category Zoom is Lens
    category Junk is nothing
    """
  answer = """
    Removed:
      Lens
      レンズ
      Zoom
      Junk

    Equivalent categories:
      was Lens = レンズ

    """
  expect_comparison("compare", older, "", 1, answer)
}

test "compare exits with 4 only for a category that wasn't impossible before" with scenarios {
  junk = "category Junk is nothing"
  expect_comparison("compare", "category Junk", junk, 4, "Now impossible:\n  Junk\n")
  expect_comparison("compare", junk, "category Junk", 1, "No longer impossible:\n  Junk\n")
  expect_comparison("compare", junk, "", 1, "Removed:\n  Junk\n")
  expect_comparison("compare", junk, junk, 0, "No changes.\n")
}

test "compare exits with 4 if a category is now impossible, and --why finds the slip"
    with scenarios {
  older = """
    relation contains
    category Bundle
    category Single
    exclusive Bundle, Single
    category Lens is Single
    category Zoom is Lens
    category Lot is Bundle and contains some Zoom
    category Set is Bundle and Single
    category Junk is nothing
    category Gone is nothing
    """
  newer = """
    # Spring edits
    relation contains
    category Bundle
    category Single
    exclusive Bundle、Single   # never both
    category Lens is Single
    category Zoom is Lens
    category Lot is Bundle and contains some Zoom
    category Set is Bundle
    category Junk is nothing
    every Lens is Bundle
    category Macro is Lens
    """
  answer = """
    Added:
      Macro

    Removed:
      Gone

    Now impossible:
      Lens  (new line 11)
      Zoom  (new line 11)
      Lot  (new line 11)
      Macro  (new lines 11, 12)

    No longer impossible:
      Set  (old line 8)

    Placements:
      Set is now under Bundle  (new line 9)

    """
  expect_comparison("compare --why", older, newer, 4, answer)
}

test "--why names the old lines that a lost placement rested on" with scenarios {
  older = """
    relation contains
    transitive contains
    category Bundle
    category Lens
    category Box is contains some Lens
    category Kit means Bundle and contains some Lens
    category LensSet means Bundle and contains some Lens
    category Starter is Bundle and contains some Lens
    category Boxed is Bundle and contains some Box
    """
  newer = """
    relation contains
    category Bundle
    category LENS
    category Box is contains some Lens
    category Kit means Bundle and contains some "lens"
    category LensSet is Bundle and contains some Lens
    category Starter is Bundle and contains some Lens
    category Boxed is Bundle and contains some Box
    """
  answer = """
    Equivalent categories:
      was Kit = LensSet

    Placements:
      LensSet is no longer directly under Bundle
      LensSet is now directly under Kit
      Starter is no longer under LensSet  (old line 7)
      Boxed is now directly under Bundle
      Boxed is no longer under Kit  (old line 2)
      Boxed is no longer under LensSet  (old lines 2, 7)

    """
  expect_comparison("compare --why", older, newer, 1, answer)
}

test "--why names no line for a placement that only an exclusion had hidden" with scenarios {
  older = """
    category New
    category Used
    category Refurbished is New and Used
    exclusive New, Used
    """
  newer = """
    category New
    category Used
    category Refurbished is New and Used
    """
  answer = """
    No longer impossible:
      Refurbished  (old line 4)

    Placements:
      Refurbished is now under New
      Refurbished is now under Used

    """
  expect_comparison("compare --why", older, newer, 1, answer)
}

test "compare needs two files, and only one can be standard input" with scenarios {
  with_tool(() => {
    expect run_command("compare - -", input: "category Lens\n")
      == refusal("categories: OLD and NEW can't both be standard input")
    expect run_command(each("compare kits", "compare kits kits kits")).exit_code == 2
  })
}
