// These tests run the real main on a simulated machine.
import server/scenarios { CommandResult, check_all_or_nothing, read_file, run_command }
import ./model

// Most tests use this bill. It's written just as it's printed.
pub const lamps = """
  Section 1 (revision 0). Duties
  (a) Tend [section 2(d)].
  (b) Sound [section 2(c)].

  Section 2 (revision 0). Definitions
  (a) Harbor
  (b) Keeper
  (c) Horn
  (d) Lamp
  (e) Dusk
  (f) Dawn

  """

// Returns a printed bill with some of its lines changed. Each heading in `changes` takes the place
// of its section's, and so does each paragraph under it, unless it's a further one. "no (f)" says
// that the section has lost its (f).
pub fn changed(original: Str, changes: Str) -> Text {
  var sections = Map<Text, Map<Text, Text>>(), number = ""
  for line in original.lines() + changes.lines() {
    [first, second, ..] = line.words().list() else continue
    if first == "Section" { number = second }
    edit lines = sections.get_or_insert(number, Map())
    if first == "no" {
      lines.retain((label, _) => label != second)
    } else {
      lines[first] = "{line}\n"
    }
  }

  sections.values().map(lines => lines.values().join("")).join("\n")
}

// Runs a test's commands on a machine that has `lamps` in the file "bill", and these other files.
pub fn with_tool(files: [(Str, [u8])], scene: fn()) {
  all_files: List<(Str, [u8])> = [("bill", lamps)]
  scenarios.run(main, autostart: false, files: all_files + files, scene)
}

// Expects a command to give just the answers in a dialogue, and then to print just `printed`. Each
// line that begins with ">" is sent on standard input, and those below it are its answer.
pub fn expect_dialogue(command: Str, dialogue: Str, printed: Str = "") {
  var input = "", answers = "", line_number = 0, exit_code: u8 = 0
  for line in dialogue.lines() {
    if line.strip_prefix("> ") is some(request) {
      line_number += 1
      input.add("{request}\n")
      answers.add("-:{line_number}: ")
    } else {
      answers.add("{line}\n")
      if line.starts_with("refused: ") or line.starts_with("not understood: ") { exit_code = 1 }
    }
  }

  expect run_command(command, input) == CommandResult { exit_code, stdout: answers + printed }
}

// Expects a session on this bill to have this dialogue, and to leave it with just these changes.
pub fn expect_session(introduced: Str, dialogue: Str, changes: Str = "") {
  with_tool([("introduced", introduced)], () => {
    expect_dialogue("introduced -", dialogue, changed(introduced, changes))
  })
}

test "a bill that nobody amends is printed as it is" with scenarios {
  with_tool([], () => {
    expect run_command("bill") == CommandResult { stdout: lamps }
  })
}

test "a bill in a file needs no last newline" with scenarios {
  with_tool([("trimmed", lamps.trim())], () => {
    expect run_command("trimmed") == CommandResult { stdout: lamps }
  })
}

test "the title, empty sections and the order of sections are kept" with scenarios {
  text = "A bill\n\nSection 9 (revision 0). Reserved\n\nSection 3 (revision 2). Terms\n(a) A\n"
  with_tool([("titled", text), ("rules", "in section 9, insert first \"N\"\n")], () => {
    expect run_command("titled") == CommandResult { stdout: text }
    expect run_command("titled rules -o final").exit_code == 0
    expect read_file("final") == text.replace("0). Reserved\n", "1). Reserved\n(a) N\n")
  })
}

test "a bill that can't be read is reported" with scenarios {
  with_tool([("gap", "Section 1. T\n(b) B\n"), ("empty", "")], () => {
    expect run_command("gap")
      == CommandResult { exit_code: 2, stderr: "markup: gap:2: expected (a), but found (b)\n" }
    expect run_command("empty")
      == CommandResult { exit_code: 2, stderr: "markup: empty: the bill has no sections\n" }
    expect run_command("x")
      == CommandResult { exit_code: 2, stderr: "markup: \"x\": no such file or folder\n" }
  })
}

pub const strike_c = "in section 2, strike (c) and redesignate (d) through (f) as (c) through (e)\n"

pub const without_c = """
  Section 1 (revision 0). Duties
  (a) Tend [section 2(c)].
  (b) Sound [section 2(c), struck].

  Section 2 (revision 1). Definitions
  (a) Harbor
  (b) Keeper
  (c) Lamp
  (d) Dusk
  (e) Dawn

  """

test "an amendment is answered, and the final bill is printed" with scenarios {
  with_tool([("finance", "# A comment\n\n{strike_c}")], () => {
    expect run_command("bill finance")
      == CommandResult { stdout: "finance:3: applied: section 2 revision 1\n{without_c}" }
  })
}

test "of two committees that strike (c), just one succeeds" with scenarios {
  with_tool([("one", strike_c), ("two", strike_c)], () => {
    ran = simulate(only: [], () => run_command("bill one two --out final"))
    expect ran.exit_code == 1
    expect ran.stdout.lines().map(line => copy line[4..]).sorted()
      == ["1: applied: section 2 revision 1", "1: refused: can't find section 2(c) of revision 0"]
    expect read_file("final") == without_c
  })
}

test "a saved bill still refuses the drafts of an earlier session" with scenarios {
  with_tool([("finance", strike_c)], () => {
    expect run_command("bill finance -o second").exit_code == 0
    expect run_command("second finance -o third") == CommandResult {
      exit_code: 1,
      stdout: "finance:1: refused: can't find section 2(c) of revision 0\n",
    }
  })
}

test "a mistake on the command line stops the session from starting" with scenarios {
  with_tool([("finance", strike_c)], () => {
    expect run_command("bill finance typo")
      == CommandResult { exit_code: 2, stderr: "markup: \"typo\": no such file or folder\n" }
    expect run_command("bill finance -o finance")
      == CommandResult { exit_code: 2, stderr: "markup: --out would overwrite finance\n" }
    expect run_command("bill -o bill").exit_code == 2
    expect run_command("bill - -").stderr.contains("- can only be given once")
  })
}

test "a final bill that can't be saved is printed" with scenarios {
  with_tool([], () => {
    ran = run_command("bill -o nowhere/final")
    expect ran.exit_code == 3 and ran.stdout == lamps
  })
}

test "whatever fails, the saved bill is the old one or the new one" with scenarios {
  with_tool(
    [("finance", strike_c), ("final", "old")],
    () => check_all_or_nothing("bill finance -o final"),
  )
}

test "a designation in brackets isn't accepted and then left to go stale" with scenarios {
  lines = """
    in section 1, insert first "Lamps [see section 2(d)]."
    in section 1, insert first "Subject to [subsection (b)]."
    in section 1, insert first "As in [2(aa)]."
    in section 1, insert after (b) "Lamps [sic] [see [section 2(d)]] under section 501(c) of the Code [Reserved (2027)]."
    in section 2, strike (a)

    """

  expected = """
    -:1: not understood: a cross-reference has to be written like [section 2(d)]
    -:2: not understood: a cross-reference has to be written like [section 2(d)]
    -:3: not understood: a cross-reference has to be written like [section 2(d)]
    -:4: applied: section 1 revision 1
    -:5: applied: section 2 revision 1

    """

  changes = """
    Section 1 (revision 1). Duties
    (a) Tend [section 2(c)].
    (b) Sound [section 2(b)].
    (c) Lamps [sic] [see [section 2(c)]] under section 501(c) of the Code [Reserved (2027)].
    Section 2 (revision 1). Definitions
    (a) Keeper
    (b) Horn
    (c) Lamp
    (d) Dusk
    (e) Dawn
    no (f)
    """

  saved = "Section 1. Duties\n(a) Tend the lamp.\n(b) Except as in [paragraph (a)], rest.\n"
  with_tool([("saved", saved)], () => {
    expect run_command("bill -", input: lines)
      == CommandResult { exit_code: 1, stdout: expected + changed(lamps, changes) }
    expect run_command("saved") == CommandResult {
      exit_code: 2,
      stderr: "markup: saved:3: a cross-reference has to be written like [section 2(d)]\n",
    }
  })
}

test "an amendment can't take a section past 1,000 paragraphs" with scenarios {
  projects = List.filled_by(999, position => "{model.label(position)} P\n").join("")
  long = "Section 1. Duties\n(a) A\n(b) B\n\nSection 2. Projects\n{projects}"
  lines = """
    in section 1, strike (a); in section 2, insert first "X" and insert first "Y"
    in section 2, insert first "X"
    in section 2 revision 1, insert first "Y"
    in section 2 revision 1, strike (b) and insert first "Y"
    fetch section 1

    """

  expected = """
    -:1: refused: section 2 would have more than 1000 paragraphs
    -:2: applied: section 2 revision 1
    -:3: refused: section 2 would have more than 1000 paragraphs
    -:4: applied: section 2 revision 2
    -:5: fetched
      Section 1 (revision 0). Duties
      (a) A
      (b) B

    """

  with_tool([("long", long)], () => {
    expect run_command("long - --out final", input: lines)
      == CommandResult { exit_code: 1, stdout: expected }
  })
}
