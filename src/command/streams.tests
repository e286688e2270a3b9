// How each stream of requests is read and answered, whether it's a file or a pipe.
import io
import server/scenarios {
  CommandResult, becomes_true, main_host, read_file, run_command, start_command,
}
import sim
import ../main { expect_session, lamps, strike_c, with_tool, without_c }

with scenarios

test "a fetched bill is indented, apart from its blank lines" {
  indented = lamps.lines().map(line => if line.is_empty() { "\n" } else { "  {line}\n" })
  with_tool([("reader", "fetch bill")], () => {
    expect run_command("bill reader -o final")
      == CommandResult { stdout: "reader:1: fetched\n{indented.join("")}" }
  })
}

test "a reader is answered mid-session, and holds up no committee" {
  with_tool([("finance", strike_c)], () => {
    worker = start_command("bill - finance -o final")
    expect becomes_true(1s, () => worker.stdout().contains("finance:1: applied"))
    worker.type_text("fetch section 1\n")
    expect becomes_true(1s, () => worker.stdout().contains("Tend [section 2(c)]"))
    worker.close_input()
    expect worker.wait_for_exit(1s) == 0
  })
}

test "a bad line is answered, and the stream goes on" {
  lines = concat(["strike it\n", [u8(0xff)], "\nfetch section 9\nfetch section 1"])
  expected = """
    rules:1: not understood: expected "in", "conform", "fetch" or "trace"
    rules:2: not understood: the line isn't UTF-8
    rules:3: refused: can't find section 9
    rules:4: fetched
      Section 1 (revision 0). Duties
      (a) Tend [section 2(d)].
      (b) Sound [section 2(c)].

    """

  with_tool([("rules", lines)], () => {
    expect run_command("bill rules -o final") == CommandResult { exit_code: 1, stdout: expected }
  })
}

test "an unknown request or instruction is told what was expected" {
  dialogue = """
    > reword section 2
    not understood: expected "in", "conform", "fetch" or "trace"
    > in section 2, reword (b)
    not understood: expected "strike", "redesignate", "insert" or "replace"
    """

  expect_session(lamps, dialogue)
}

test "a stream that can't be read doesn't stop the others, but the bill isn't saved" {
  with_tool([("finance", strike_c), ("folder/file", "")], () => {
    ran = run_command("bill folder finance -o final")
    expect ran.exit_code == 2 and ran.stderr.contains("folder")
    expect ran.stdout.ends_with(without_c) and read_file("final") is none
  })
}

test "the session ends if nobody can read its answers" {
  with_tool([], () => {
    worker = start_command("bill - -o final")
    worker.close_output()
    worker.type_text(strike_c)
    expect worker.wait_for_exit(1m) == 3
    expect read_file("final") is none
  })
}

test "an amendment isn't applied in part when its pipe's writer dies" {
  with_tool([], () => {
    // The committee was writing "in section 2, strike (c) through (f)".
    expect run_command("bill - -o final", input: "in section 2, strike (c)") == CommandResult {
      exit_code: 1,
      stdout: "-:1: not understood: the stream ended in the middle of this line\n",
    }

    expect read_file("final") == lamps
  })
}

test "wherever a pipe is cut, just the lines that arrived whole take effect" {
  sent = "\u{feff}in section 2, strike (e) through (f) and insert first \"N\"\r\n"
    + "in section 2 revision 1, strike (a); in section 1, strike (a)\n"
  arrived = sent.bytes[..each(0..=sent.size)]
  whole_lines = if arrived.find_last('\n') is some(at) { arrived[..at + 1] } else { arrived[..0] }
  with_tool([("whole", whole_lines)], () => {
    expect run_command("bill whole -o expected").exit_code == 0
    ran = run_command("bill - -o final", input: arrived)
    expect read_file("final") == read_file("expected")

    // A byte-order mark alone isn't a request.
    is_cut = arrived.size > whole_lines.size and arrived != "\u{feff}".bytes
    expect ran.exit_code == if is_cut { 1 } else { 0 }
  })
}

// What another program may do to a file that's in use.
type Edit = add_first_line | add_comment | reorder | shorten | append | remove | rename_over

// Makes the edit, and returns the file's new text. Its lines are all of one length.
fn make_edit(kind: Edit, name: Str, lines: [Text], new_line: Text) -> Text {
  last = lines.size - 1
  text = match kind {
    :add_first_line | :rename_over => new_line + lines.join("")
    :add_comment => lines[..last].join("") + "# Approved.\n" + lines[last]
    :reorder => lines.reversed().join("")
    :shorten => lines[1..].join("")
    :append => lines.join("") + new_line
    :remove => ""
  }

  main_host().run_function(() => match kind {
    :remove => io.remove("./{name}")
    :rename_over => io.save("./{name}", text)
    else => {
      file = io.open_to_write("./{name}")
      file.write_at(0, text)
      file.resize(text.size)
    }
  })

  text
}

test "whenever a file of requests is changed, one version is served whole, or it's reported" {
  // Any part of a line that has its first instruction is a different amendment.
  lines = List.filled_by(
    5,
    at => "in section 1, insert first \"A{at}\"{" ".repeat(3000)}and insert first \"B{at}\"\n",
  )

  with_tool([("drafts", lines[1..].join(""))], () => {
    before = run_command("bill drafts -o before")
    (kind, operation) = (each(Edit.all), each(1..=60))
    (ran, edited) = sim.pause_at_file_operation(
      operation,
      1m,
      () => run_command("bill drafts -o final"),
      _ => make_edit(kind, "drafts", lines[1..], lines[0]),
    )

    if operation == 60 { expect edited is none }  // So no operation was left out.
    if ran == before and read_file("final") == read_file("before") { return }

    if ran.exit_code == 2 {
      expect ran.stderr.contains("\"drafts\": ") and read_file("final") is none
      expect before.stdout.starts_with(ran.stdout.cut_text("Section 1").0)
      expect kind is not :append | :rename_over
      expect kind is not :remove or ran.stderr.contains("no such file")
    } else {
      // The edit came before the session had the file.
      expect ran == run_command("bill drafts -o after")
      expect read_file("final") == read_file("after")
    }
  })
}

test "a file may have a byte-order mark, CR LF line endings and no last newline" {
  drafts = "\u{feff}# Finance\r\n\r\nin section 1, strike (c)\r\n"
    + `in section 1, insert after (a) "Pilots."`
  answers = "drafts:3: applied: section 1 revision 1\ndrafts:4: applied: section 1 revision 2\n"
  terms = "Section 1. Terms\n(a) Keepers.\n(b) Fees.\n(c) Reports.\n"
  final = "Section 1 (revision 2). Terms\n(a) Keepers.\n(b) Pilots.\n(c) Fees.\n"
  with_tool([("terms", terms), ("drafts", drafts)], () => {
    expect run_command("terms drafts") == CommandResult { stdout: answers + final }
  })
}
