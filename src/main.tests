// These tests run the real main on a simulated machine.
import server/scenarios {
  CommandResult, becomes_true, check_all_or_nothing, main_host, read_file, run_command,
  start_command,
}
import sim
import ./command/replacing { fees }
import ./model

// Most tests use this bill. It's written just as it's printed.
pub const lamps = """
  Section 1 (revision 0). Duties
  (a) Tend [section 2(d)].
  (b) Sound [section 2(c)].

  Section 2 (revision 0). Definitions
  (a) Harbor
  (b) Keeper
  (c) Horn
  (d) Lamp
  (e) Dusk
  (f) Dawn

  """

// Returns a printed bill with some of its lines changed. Each heading in `changes` takes the place
// of its section's, and so does each paragraph under it, unless it's a further one. "no (f)" says
// that the section has lost its (f).
pub fn changed(original: Str, changes: Str) -> Text {
  var sections = Map<Text, Map<Text, Text>>(), number = ""
  for line in original.lines() + changes.lines() {
    [first, second, ..] = line.words().list() else continue
    if first == "Section" { number = second }
    edit lines = sections.get_or_insert(number, Map())
    if first == "no" {
      lines.retain((label, _) => label != second)
    } else {
      lines[first] = "{line}\n"
    }
  }

  sections.values().map(lines => lines.values().join("")).join("\n")
}

// Runs a test's commands on a machine that has `lamps` in the file "bill", and these other files.
pub fn with_tool(files: [(Str, [u8])], scene: fn()) {
  all_files: List<(Str, [u8])> = [("bill", lamps)]
  scenarios.run(main, autostart: false, files: all_files + files, scene)
}

// Expects a command to give just the answers in a dialogue, and then to print just `printed`. Each
// line that begins with ">" is sent on standard input, and those below it are its answer.
pub fn expect_dialogue(command: Str, dialogue: Str, printed: Str = "") {
  var input = "", answers = "", line_number = 0, exit_code: u8 = 0
  for line in dialogue.lines() {
    if line.strip_prefix("> ") is some(request) {
      line_number += 1
      input.add("{request}\n")
      answers.add("-:{line_number}: ")
    } else {
      answers.add("{line}\n")
      if line.starts_with("refused: ") or line.starts_with("not understood: ") { exit_code = 1 }
    }
  }

  expect run_command(command, input) == CommandResult { exit_code, stdout: answers + printed }
}

// Expects a session on this bill to have this dialogue, and to leave it with just these changes.
pub fn expect_session(introduced: Str, dialogue: Str, changes: Str = "") {
  with_tool([("introduced", introduced)], () => {
    expect_dialogue("introduced -", dialogue, changed(introduced, changes))
  })
}

test "a bill that nobody amends is printed as it is" with scenarios {
  with_tool([], () => {
    expect run_command("bill") == CommandResult { stdout: lamps }
  })
}

test "a bill in a file needs no last newline" with scenarios {
  with_tool([("trimmed", lamps.trim())], () => {
    expect run_command("trimmed") == CommandResult { stdout: lamps }
  })
}

test "the title, empty sections and the order of sections are kept" with scenarios {
  text = "A bill\n\nSection 9 (revision 0). Reserved\n\nSection 3 (revision 2). Terms\n(a) A\n"
  with_tool([("titled", text), ("rules", "in section 9, insert first \"N\"\n")], () => {
    expect run_command("titled") == CommandResult { stdout: text }
    expect run_command("titled rules -o final").exit_code == 0
    expect read_file("final") == text.replace("0). Reserved\n", "1). Reserved\n(a) N\n")
  })
}

test "a bill that can't be read is reported" with scenarios {
  with_tool([("gap", "Section 1. T\n(b) B\n"), ("empty", "")], () => {
    expect run_command("gap")
      == CommandResult { exit_code: 2, stderr: "markup: gap:2: expected (a), but found (b)\n" }
    expect run_command("empty")
      == CommandResult { exit_code: 2, stderr: "markup: empty: the bill has no sections\n" }
    expect run_command("x")
      == CommandResult { exit_code: 2, stderr: "markup: \"x\": no such file or folder\n" }
  })
}

pub const strike_c = "in section 2, strike (c) and redesignate (d) through (f) as (c) through (e)\n"

pub const without_c = """
  Section 1 (revision 0). Duties
  (a) Tend [section 2(c)].
  (b) Sound [section 2(c), struck].

  Section 2 (revision 1). Definitions
  (a) Harbor
  (b) Keeper
  (c) Lamp
  (d) Dusk
  (e) Dawn

  """

test "an amendment is answered, and the final bill is printed" with scenarios {
  with_tool([("finance", "# A comment\n\n{strike_c}")], () => {
    expect run_command("bill finance")
      == CommandResult { stdout: "finance:3: applied: section 2 revision 1\n{without_c}" }
  })
}

test "of two committees that strike (c), just one succeeds" with scenarios {
  with_tool([("one", strike_c), ("two", strike_c)], () => {
    ran = simulate(only: [], () => run_command("bill one two --out final"))
    expect ran.exit_code == 1
    expect ran.stdout.lines().map(line => copy line[4..]).sorted()
      == ["1: applied: section 2 revision 1", "1: refused: can't find section 2(c) of revision 0"]
    expect read_file("final") == without_c
  })
}

test "a bad line is answered, and the stream goes on" with scenarios {
  lines = concat(["strike it\n", [u8(0xff)], "\nfetch section 9\nfetch section 1"])
  expected = """
    rules:1: not understood: expected "in", "conform", "fetch" or "trace"
    rules:2: not understood: the line isn't UTF-8
    rules:3: refused: can't find section 9
    rules:4: fetched
      Section 1 (revision 0). Duties
      (a) Tend [section 2(d)].
      (b) Sound [section 2(c)].

    """

  with_tool([("rules", lines)], () => {
    expect run_command("bill rules -o final") == CommandResult { exit_code: 1, stdout: expected }
  })
}

test "an amendment isn't applied in part when its pipe's writer dies" with scenarios {
  with_tool([], () => {
    // The committee was writing "in section 2, strike (c) through (f)".
    expect run_command("bill - -o final", input: "in section 2, strike (c)") == CommandResult {
      exit_code: 1,
      stdout: "-:1: not understood: the stream ended in the middle of this line\n",
    }

    expect read_file("final") == lamps
  })
}

test "wherever a pipe is cut, just the lines that arrived whole take effect" with scenarios {
  sent = "\u{feff}in section 2, strike (e) through (f) and insert first \"N\"\r\n"
    + "in section 2 revision 1, strike (a); in section 1, strike (a)\n"
  arrived = sent.bytes[..each(0..=sent.size)]
  whole_lines = if arrived.find_last('\n') is some(at) { arrived[..at + 1] } else { arrived[..0] }
  with_tool([("whole", whole_lines)], () => {
    expect run_command("bill whole -o expected").exit_code == 0
    ran = run_command("bill - -o final", input: arrived)
    expect read_file("final") == read_file("expected")

    // A byte-order mark alone isn't a request.
    is_cut = arrived.size > whole_lines.size and arrived != "\u{feff}".bytes
    expect ran.exit_code == if is_cut { 1 } else { 0 }
  })
}

// What another program may do to a file that's in use.
type Edit = add_first_line | add_comment | reorder | shorten | append | remove | rename_over

// Makes the edit, and returns the file's new text. Its lines are all of one length.
fn make_edit(kind: Edit, name: Str, lines: [Text], new_line: Text) -> Text {
  last = lines.size - 1
  text = match kind {
    :add_first_line | :rename_over => new_line + lines.join("")
    :add_comment => lines[..last].join("") + "# Approved.\n" + lines[last]
    :reorder => lines.reversed().join("")
    :shorten => lines[1..].join("")
    :append => lines.join("") + new_line
    :remove => ""
  }

  main_host().run_function(() => match kind {
    :remove => io.remove("./{name}")
    :rename_over => io.save("./{name}", text)
    else => {
      file = io.open_to_write("./{name}")
      file.write_at(0, text)
      file.resize(text.size)
    }
  })

  text
}

test "whenever a file of requests is changed, one version is served whole, or it's reported"
    with scenarios {
  // Any part of a line that has its first instruction is a different amendment.
  lines = List.filled_by(
    5,
    at => "in section 1, insert first \"A{at}\"{" ".repeat(3000)}and insert first \"B{at}\"\n",
  )

  with_tool([("drafts", lines[1..].join(""))], () => {
    before = run_command("bill drafts -o before")
    (kind, operation) = (each(Edit.all), each(1..=60))
    (ran, edited) = sim.pause_at_file_operation(
      operation,
      1m,
      () => run_command("bill drafts -o final"),
      _ => make_edit(kind, "drafts", lines[1..], lines[0]),
    )

    if operation == 60 { expect edited is none }  // So no operation was left out.
    if ran == before and read_file("final") == read_file("before") { return }

    if ran.exit_code == 2 {
      expect ran.stderr.contains("\"drafts\": ") and read_file("final") is none
      expect before.stdout.starts_with(ran.stdout.cut_text("Section 1").0)
      expect kind is not :append | :rename_over
      expect kind is not :remove or ran.stderr.contains("no such file")
    } else {
      // The edit came before the session had the file.
      expect ran == run_command("bill drafts -o after")
      expect read_file("final") == read_file("after")
    }
  })
}

test "a fetched bill is indented, apart from its blank lines" with scenarios {
  indented = lamps.lines().map(line => if line.is_empty() { "\n" } else { "  {line}\n" })
  with_tool([("reader", "fetch bill")], () => {
    expect run_command("bill reader -o final")
      == CommandResult { stdout: "reader:1: fetched\n{indented.join("")}" }
  })
}

test "a reader is answered mid-session, and holds up no committee" with scenarios {
  with_tool([("finance", strike_c)], () => {
    worker = start_command("bill - finance -o final")
    expect becomes_true(1s, () => worker.stdout().contains("finance:1: applied"))
    worker.type_text("fetch section 1\n")
    expect becomes_true(1s, () => worker.stdout().contains("Tend [section 2(c)]"))
    worker.close_input()
    expect worker.wait_for_exit(1s) == 0
  })
}

test "a saved bill still refuses the drafts of an earlier session" with scenarios {
  with_tool([("finance", strike_c)], () => {
    expect run_command("bill finance -o second").exit_code == 0
    expect run_command("second finance -o third") == CommandResult {
      exit_code: 1,
      stdout: "finance:1: refused: can't find section 2(c) of revision 0\n",
    }
  })
}

test "a mistake on the command line stops the session from starting" with scenarios {
  with_tool([("finance", strike_c)], () => {
    expect run_command("bill finance typo")
      == CommandResult { exit_code: 2, stderr: "markup: \"typo\": no such file or folder\n" }
    expect run_command("bill finance -o finance")
      == CommandResult { exit_code: 2, stderr: "markup: --out would overwrite finance\n" }
    expect run_command("bill -o bill").exit_code == 2
    expect run_command("bill - -").stderr.contains("- can only be given once")
  })
}

test "a stream that can't be read doesn't stop the others, but the bill isn't saved"
    with scenarios {
  with_tool([("finance", strike_c), ("folder/file", "")], () => {
    ran = run_command("bill folder finance -o final")
    expect ran.exit_code == 2 and ran.stderr.contains("folder")
    expect ran.stdout.ends_with(without_c) and read_file("final") is none
  })
}

test "a final bill that can't be saved is printed" with scenarios {
  with_tool([], () => {
    ran = run_command("bill -o nowhere/final")
    expect ran.exit_code == 3 and ran.stdout == lamps
  })
}

test "whatever fails, the saved bill is the old one or the new one" with scenarios {
  with_tool(
    [("finance", strike_c), ("final", "old")],
    () => check_all_or_nothing("bill finance -o final"),
  )
}

test "the session ends if nobody can read its answers" with scenarios {
  with_tool([], () => {
    worker = start_command("bill - -o final")
    worker.close_output()
    worker.type_text(strike_c)
    expect worker.wait_for_exit(1m) == 3
    expect read_file("final") is none
  })
}

test "a designation in brackets isn't accepted and then left to go stale" with scenarios {
  lines = """
    in section 1, insert first "Lamps [see section 2(d)]."
    in section 1, insert first "Subject to [subsection (b)]."
    in section 1, insert first "As in [2(aa)]."
    in section 1, insert after (b) "Lamps [sic] [see [section 2(d)]] under section 501(c) of the Code [Reserved (2027)]."
    in section 2, strike (a)

    """

  expected = """
    -:1: not understood: a cross-reference has to be written like [section 2(d)]
    -:2: not understood: a cross-reference has to be written like [section 2(d)]
    -:3: not understood: a cross-reference has to be written like [section 2(d)]
    -:4: applied: section 1 revision 1
    -:5: applied: section 2 revision 1

    """

  changes = """
    Section 1 (revision 1). Duties
    (a) Tend [section 2(c)].
    (b) Sound [section 2(b)].
    (c) Lamps [sic] [see [section 2(c)]] under section 501(c) of the Code [Reserved (2027)].
    Section 2 (revision 1). Definitions
    (a) Keeper
    (b) Horn
    (c) Lamp
    (d) Dusk
    (e) Dawn
    no (f)
    """

  saved = "Section 1. Duties\n(a) Tend the lamp.\n(b) Except as in [paragraph (a)], rest.\n"
  with_tool([("saved", saved)], () => {
    expect run_command("bill -", input: lines)
      == CommandResult { exit_code: 1, stdout: expected + changed(lamps, changes) }
    expect run_command("saved") == CommandResult {
      exit_code: 2,
      stderr: "markup: saved:3: a cross-reference has to be written like [section 2(d)]\n",
    }
  })
}

test "an amendment can't take a section past 1,000 paragraphs" with scenarios {
  projects = List.filled_by(999, position => "{model.label(position)} P\n").join("")
  long = "Section 1. Duties\n(a) A\n(b) B\n\nSection 2. Projects\n{projects}"
  lines = """
    in section 1, strike (a); in section 2, insert first "X" and insert first "Y"
    in section 2, insert first "X"
    in section 2 revision 1, insert first "Y"
    in section 2 revision 1, strike (b) and insert first "Y"
    fetch section 1

    """

  expected = """
    -:1: refused: section 2 would have more than 1000 paragraphs
    -:2: applied: section 2 revision 1
    -:3: refused: section 2 would have more than 1000 paragraphs
    -:4: applied: section 2 revision 2
    -:5: fetched
      Section 1 (revision 0). Duties
      (a) A
      (b) B

    """

  with_tool([("long", long)], () => {
    expect run_command("long - --out final", input: lines)
      == CommandResult { exit_code: 1, stdout: expected }
  })
}

// Expects a session to answer these lines, and then print the bill, in just these words.
fn expect_output(command: Str, lines: Str, exit_code: u8, output: Str) {
  expect run_command(command, input: "{lines}\n")
    == CommandResult { exit_code, stdout: "{output}\n" }
}

test "an unknown request or instruction is told what was expected" with scenarios {
  lines = """
    reword section 2
    in section 2, reword (b)
    """

  output = """
    -:1: not understood: expected "in", "conform", "fetch" or "trace"
    -:2: not understood: expected "strike", "redesignate", "insert" or "replace"
    Section 1 (revision 0). Duties
    (a) File as [section 2(c)] says.
    (b) Pay as [section 2(b)] says.

    Section 2 (revision 0). Terms
    (a) A "keeper" is an officer of a harbor.
    (b) The fee is 300 dollars.
    (c) A report is due in 30 days, and an appeal in 90 days.
    (d) The horn sounds at dusk.
    """

  with_tool([("fees", fees)], () => expect_output("fees -", lines, 1, output))
}
