// Helpers for the tests in command/, which run the real main on a simulated machine.
import server/scenarios { CommandResult, run_command }

// Most tests use this bill. It's written just as it's printed.
pub const lamps = """
  Section 1 (revision 0). Duties
  (a) Tend [section 2(d)].
  (b) Sound [section 2(c)].

  Section 2 (revision 0). Definitions
  (a) Harbor
  (b) Keeper
  (c) Horn
  (d) Lamp
  (e) Dusk
  (f) Dawn

  """

pub const strike_c = "in section 2, strike (c) and redesignate (d) through (f) as (c) through (e)\n"

// What `strike_c` leaves of `lamps`.
pub const without_c = """
  Section 1 (revision 0). Duties
  (a) Tend [section 2(c)].
  (b) Sound [section 2(c), struck].

  Section 2 (revision 1). Definitions
  (a) Harbor
  (b) Keeper
  (c) Lamp
  (d) Dusk
  (e) Dawn

  """

// Returns a printed bill with some of its lines changed. Each heading in `changes` takes the place
// of its section's, and so does each paragraph under it, unless it's a further one. "no (f)" says
// that the section has lost its (f).
pub fn changed(original: Str, changes: Str) -> Text {
  var sections = Map<Text, Map<Text, Text>>(), number = ""
  for line in original.lines() + changes.lines() {
    [first, second, ..] = line.words().list() else continue
    if first == "Section" { number = second.trim_suffix(".") }
    edit lines = sections.get_or_insert(number, Map())
    if first == "no" {
      lines.retain((label, _) => label != second)
    } else {
      lines[first] = "{line}\n"
    }
  }

  sections.values().map(lines => lines.values().join("")).join("\n")
}

// Runs a test's commands on a machine that has `lamps` in the file "bill", and these other files.
pub fn with_tool(files: [(Str, [u8])], scene: fn()) {
  all_files: List<(Str, [u8])> = [("bill", lamps)]
  scenarios.run(main, autostart: false, files: all_files + files, scene)
}

// Expects a command to give just the answers in a dialogue, and then to print just `printed`. Each
// line that begins with ">" is sent on standard input, and those below it are its answer.
pub fn expect_dialogue(command: Str, dialogue: Str, printed: Str = "") {
  var input = "", answers = "", line_number = 0, exit_code: u8 = 0
  for line in dialogue.lines() {
    if line.strip_prefix("> ") is some(request) {
      line_number += 1
      input.add("{request}\n")
      answers.add("-:{line_number}: ")
    } else {
      answers.add("{line}\n")
      if line.starts_with("refused: ") or line.starts_with("not understood: ") { exit_code = 1 }
    }
  }

  expect run_command(command, input) == CommandResult { exit_code, stdout: answers + printed }
}

// Expects a session on this bill to have this dialogue, and to leave it with just these changes.
pub fn expect_session(introduced: Str, dialogue: Str, changes: Str = "") {
  with_tool([("introduced", introduced)], () => {
    expect_dialogue("introduced -", dialogue, changed(introduced, changes))
  })
}
