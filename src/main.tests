// These tests run the real main on a simulated machine.
import server/scenarios { CommandResult, run_command }

const introduced = """
  Section 1 (revision 0). Duties
  (a) See [section 2(c)] and [section 2(e)].

  Section 2 (revision 0). Terms
  (a) A
  (b) B
  (c) C
  (d) D
  (e) E
  (f) F

  """

// Runs a test's commands on a machine that has the bill, and these other files.
fn with_tool(files: [(Str, [u8])], scene: fn()) {
  all_files: List<(Str, [u8])> = [("bill", introduced)]
  scenarios.run(main, autostart: false, files: all_files + files, scene)
}

test "a bill that nobody amends is printed as it is" with scenarios {
  with_tool([], () => {
    expect run_command("bill") == CommandResult { stdout: introduced }
  })
}

test "a bill that can't be read is reported" with scenarios {
  with_tool([("gap", "Section 1. T\n(b) B\n"), ("empty", "")], () => {
    expect run_command("gap")
      == CommandResult { exit_code: 2, stderr: "markup: gap:2: expected (a), but found (b)\n" }
    expect run_command("empty")
      == CommandResult { exit_code: 2, stderr: "markup: empty: the bill has no sections\n" }
    expect run_command("x")
      == CommandResult { exit_code: 2, stderr: "markup: \"x\": no such file or folder\n" }
  })
}
