// Tests of files and command lines that get no answer.
import tasks
import server/scenarios { run_command, write_file }
import ./main { kits, refusal, with_tool }
import ./pipeline
import ./report

test "a file with mistakes gets no answer, and each one is reported" with scenarios {
  with_tool(() => {
    write_file("typos", "category 本 is 書籍\n\ncategory 本\n")
    expect run_command("classify typos") == refusal("""
      typos:1:15: the category 書籍 isn't declared
      typos:3:10: this category is already declared on line 1
      """)
  })
}

test "compare reports the mistakes of both files, and gives no answer" with scenarios {
  with_tool(() => {
    write_file("old", "category Zoom is Lense\n")
    write_file("new", "category Lens\ncategory Zoom is Lnes\n")
    in_old = "old:1:18: the category Lense isn't declared"
    in_new = "new:2:18: the category Lnes isn't declared"
    expect run_command("compare old new") == refusal("{in_old}\n{in_new}")
    expect run_command("compare old kits") == refusal(in_old)
    expect run_command("compare kits new") == refusal(in_new)
    expect run_command("compare x new")
      == refusal("categories: \"x\": no such file or folder\n{in_new}")
  })
}

test "an exclusive list that ends in and is refused, and not read as fewer kinds" with scenarios {
  catalog = """
    category New
    category Used
    category Junk
    exclusive New, Used and Junk
    category Odd is New and Used
    """
  with_tool(() => {
    write_file("list", catalog)
    expect run_command(each("classify list", "explain list Odd", "compare kits list")) == refusal(
      `list:4:21: "and" is ambiguous here: put a comma between kinds, or parentheses around a `
        + "single kind"
    )
  })
}

test "a file whose lines end in a bare CR is refused, and not read as one comment" with scenarios {
  with_tool(() => {
    write_file("cr", "# 本\rcategory Book\rcategory Comic is Book\r")
    expect run_command(each("classify cr", "explain cr Comic Book"))
      == refusal("cr:1:4: a line has to end in LF or CR LF, but this one ends in U+000D")
  })
}

test "a file that can't be read, and a wrong command line" with scenarios {
  with_tool(() => {
    write_file("shift_jis", [0x96, 0x7b])
    expect run_command("classify shift_jis")
      == refusal("categories: shift_jis has to be saved as UTF-8")
    expect run_command("classify x") == refusal(`categories: "x": no such file or folder`)
    expect run_command("classify").exit_code == 2
    expect run_command("--help").stdout.contains("usage")
  })
}

// Changes one byte of a valid input, or truncates the input there.
test "damaged input doesn't crash or hang the program" (position: u16, new_byte: u8?) {
  var input = copy kits.bytes
  index = Int(position) % input.size
  if new_byte is some(byte) { input[index] = byte } else { input.truncate(index) }
  _ = tasks.isolated(limits: tasks.Limits { cpu: :total(1s), memory: 1 << 28 }, () => {
    source = input.utf8_lossy()
    deduced = pipeline.deduced_from(source) catch _ { return 0 }
    report.classification(deduced).size + pipeline.all_explained(source).sum(text => text.size)
  })
}
