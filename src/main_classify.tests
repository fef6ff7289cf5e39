// Tests of `classify`, with and without --no-helpers.
import server/scenarios { CommandResult, run_command, write_file }
import ./main { expect_classification, kits, refusal, with_tool }

const kits_report = """
  Hierarchy:
    Bundle
      CameraKit
        ZoomKit
    Body
    Lens
      Zoom

  Equivalent categories: none

  Impossible categories: none

  """

test "classify reads a file or standard input" with scenarios {
  with_tool(() => {
    expect run_command("classify kits") == CommandResult { stdout: kits_report }
    expect run_command("classify -", input: kits) == CommandResult { stdout: kits_report }
  })
}

test "models that list their features are still placed by them" with scenarios {
  catalog = """
    relation has
    category Phone
    category Nfc
    category Esim
    category Rugged
    category Folding
    exclusive Rugged, Folding
    category Travel means Esim and Nfc and Phone
    category Model0 is Phone and Nfc and Esim and Rugged
    category Model1 is Phone and Nfc
    category Model2 is Rugged and Phone and Folding
    category Lot is has some (Phone and Nfc and Esim and Folding)
    category TravelLot means has some (Nfc and Travel)
    """
  answer = """
    Hierarchy:
      Phone
        Travel (also under Nfc, Esim)
          Model0 (also under Rugged)
        Model1 (also under Nfc)
      Nfc
        Travel (see above)
        Model1 (see above)
      Esim
        Travel (see above)
      Rugged
        Model0 (see above)
      Folding
      TravelLot
        Lot

    Equivalent categories: none

    Impossible categories:
      Model2

    """
  expect_classification("", catalog, answer)
}

test "a parent that's deduced late still replaces the broader ones" with scenarios {
  catalog = """
    relation fits
    relation has_plug
    category UsbC
    category Charger
    category WallCharger is Charger
    category FastCharger is WallCharger
    category UsbCCharger means Charger and has_plug some UsbC
    category Phone0
    category ForPhone0 means fits some Phone0
    every has_plug some UsbC fits some Phone0
    category Phone1
    category ForPhone1 means fits some Phone1
    every has_plug some UsbC fits some Phone1
    category Model0 is FastCharger and has_plug some UsbC
    category Model1 is FastCharger and fits some Phone1
    """
  answer = """
    Hierarchy:
      UsbC
      Charger
        WallCharger
          FastCharger
            Model0 (also under UsbCCharger)
            Model1 (also under ForPhone1)
        UsbCCharger (also under ForPhone0, ForPhone1)
          Model0 (see above)
      Phone0
      ForPhone0
        UsbCCharger (see above)
      Phone1
      ForPhone1
        UsbCCharger (see above)
        Model1 (see above)

    Equivalent categories: none

    Impossible categories: none

    """
  expect_classification("", catalog, answer)
}

test "an exclusive line may have and inside parentheses or quotes" with scenarios {
  catalog = """
    relation contains
    category New
    category Used
    category Junk
    category "and"
    exclusive New, (Used and Junk)  # new and junk is fine
    exclusive "and", contains some (New and Junk)
    category Fair is New and Used
    category Odd is New and Used and Junk
    category Lot is "and" and contains some (Junk and New)
    """
  answer = """
    Hierarchy:
      New
        Fair (also under Used)
      Used
        Fair (see above)
      Junk
      "and"

    Equivalent categories: none

    Impossible categories:
      Odd
      Lot

    """
  expect_classification("", catalog, answer)
}

test "--no-helpers moves a helper's children up to take its place" with scenarios {
  catalog = """
    relation contains
    category Listing
    category Lens is Listing
    category Body is Listing
    category Bundle is Listing
    category _HasLens means Bundle and contains some Lens
    category CameraKit means _HasLens and contains some Body
    category BookLot is Bundle
    category LensLot is _HasLens
    category Starter is Bundle and contains some Lens and contains some Body
    """
  answer = """
    Hierarchy:
      Listing
        Lens
        Body
        Bundle
          CameraKit
            Starter
          BookLot
          LensLot

    Equivalent categories: none

    Impossible categories: none

    """
  expect_classification("--no-helpers", catalog, answer)
}

test "--no-helpers moves a child up past several helpers, under each of their parents"
    with scenarios {
  catalog = """
    category Optics
    category Fragile
    category _Glass is Optics and Fragile
    category ＿Coated is _Glass
    category Lens is _Coated
    category Zoom is Lens
    category Vase is Fragile
    category Tripod_Head is Optics
    """
  answer = """
    Hierarchy:
      Optics
        Lens (also under Fragile)
          Zoom
        Tripod_Head
      Fragile
        Lens (see above)
        Vase

    Equivalent categories: none

    Impossible categories: none

    """
  expect_classification("--no-helpers", catalog, answer)
}

test "--no-helpers lists a child once under a parent, and at the top only if it has none"
    with scenarios {
  catalog = """
    category _Root
    category Book is _Root
    category _Used is _Root
    category "_Boxed item" is Toy
    category _Sealed is Toy
    category Figure is "_Boxed item" and _Sealed
    category Toy
    category Junk is _Used
    category Puzzle is Toy and _Used
    """
  answer = """
    Hierarchy:
      Book
      Toy
        Figure
        Puzzle
      Junk

    Equivalent categories: none

    Impossible categories: none

    """
  expect_classification("--no-helpers", catalog, answer)
}

test "a group that a helper shares goes by its first other name, only with --no-helpers"
    with scenarios {
  catalog = """
    category Item
    category _Glass is Item
    category Bag is Item
    category Lens means _Glass
    category レンズ means Lens
    category Gift
    category Zoom is _Glass and Gift
    category _Soft is Bag
    category _Padded means _Soft
    category Pouch is _Padded
    """
  answer = """
    Hierarchy:
      Item
        Bag
          Pouch
        Lens = レンズ
          Zoom (also under Gift)
      Gift
        Zoom (see above)

    Equivalent categories:
      _Glass = Lens = レンズ
      _Soft = _Padded

    Impossible categories: none

    """
  expect_classification("--no-helpers", catalog, answer)

  with_helpers = """
    Hierarchy:
      Item
        _Glass = Lens = レンズ
          Zoom (also under Gift)
        Bag
          _Soft = _Padded
            Pouch
      Gift
        Zoom (see above)

    Equivalent categories:
      _Glass = Lens = レンズ
      _Soft = _Padded

    Impossible categories: none

    """
  expect_classification("", catalog, with_helpers)
}

test "--no-helpers doesn't list a child under a parent that it's already below" with scenarios {
  catalog = """
    category Listing
    category Bundle is Listing
    category _HasLens is Listing
    category Kit is Bundle and _HasLens
    category Lot is _HasLens
    """
  answer = """
    Hierarchy:
      Listing
        Bundle
          Kit
        Lot

    Equivalent categories: none

    Impossible categories: none

    """
  expect_classification("--no-helpers", catalog, answer)
}

test "--no-helpers still lists impossible helpers, and may leave no tree" with scenarios {
  catalog = """
    category _New
    category _Used
    exclusive _New, _Used
    category _Both means _New and _Used
    category Refurbished is _New and _Used
    """
  answer = """
    Hierarchy: none

    Equivalent categories: none

    Impossible categories:
      _Both
      Refurbished

    """
  expect_classification("--no-helpers", catalog, answer)
}

test "a helper has to be declared, and only classify takes --no-helpers" with scenarios {
  with_tool(() => {
    write_file("typo", "category Zoom is _Glass\n")
    expect run_command("classify --no-helpers typo")
      == refusal("typo:1:18: the category _Glass isn't declared")

    outcome = run_command("{each("explain kits Zoom", "compare kits kits")} --no-helpers")
    expect outcome.exit_code == 2 and outcome.stdout == ""
    expect outcome.stderr.contains("--no-helpers")
  })
}
