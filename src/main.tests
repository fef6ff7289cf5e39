// Runs the real main on a simulated machine. The tests in main_*.tests use these helpers.
import server/scenarios { CommandResult, run_command, start_command, write_file }

pub const kits = """
  relation contains
  category Bundle
  category Body
  category Lens
  category Zoom is Lens
  category CameraKit means Bundle and contains some Body and contains some Lens
  category ZoomKit means contains some Zoom and contains some Body and Bundle
  """

// The machine starts with the file "kits".
pub fn with_tool(scene: fn()) {
  scenarios.run(main, autostart: false, files: [("kits", kits.bytes)], scene)
}

pub fn refusal(message: Str) -> CommandResult {
  CommandResult { exit_code: 2, stderr: "{message}\n" }
}

// The file may come from standard input, and the option may come after it.
pub fn expect_classification(option: Str, catalog: Str, stdout: Str) {
  with_tool(() => {
    write_file("catalog", catalog)
    expect run_command("classify {option} catalog") == CommandResult { stdout }
    expect run_command("classify - {option}", input: catalog) == CommandResult { stdout }
  })
}

// Either file may come from standard input.
pub fn expect_comparison(command: Str, older: Str, newer: Str, exit_code: u8, stdout: Str) {
  with_tool(() => {
    write_file("old", older)
    write_file("new", newer)
    expected = CommandResult { exit_code, stdout }
    expect run_command("{command} old new") == expected
    expect run_command("{command} - new", input: older) == expected
    expect run_command("{command} old -", input: newer) == expected
  })
}

test "a reader that goes away ends the tool with 141" with scenarios {
  with_tool(() => {
    process = start_command(each("classify kits", "compare kits kits"))
    process.close_output()
    expect process.wait_for_exit(1m) == 141
  })
}
