// Which bills are accepted, and how they're printed.
import server/scenarios { CommandResult, read_file, run_command }
import ../main { changed, expect_dialogue, lamps, with_tool }

with scenarios

test "a bill that nobody amends is printed as it is" {
  with_tool([], () => {
    expect run_command("bill") == CommandResult { stdout: lamps }
  })
}

test "a bill in a file needs no last newline" {
  with_tool([("trimmed", lamps.trim())], () => {
    expect run_command("trimmed") == CommandResult { stdout: lamps }
  })
}

test "the title, empty sections and the order of sections are kept" {
  text = "A bill\n\nSection 9 (revision 0). Reserved\n\nSection 3 (revision 2). Terms\n(a) A\n"
  with_tool([("titled", text), ("rules", "in section 9, insert first \"N\"\n")], () => {
    expect run_command("titled") == CommandResult { stdout: text }
    expect run_command("titled rules -o final").exit_code == 0
    expect read_file("final") == text.replace("0). Reserved\n", "1). Reserved\n(a) N\n")
  })
}

test "a bill that can't be read is reported" {
  with_tool([("gap", "Section 1. T\n(b) B\n"), ("empty", "")], () => {
    expect run_command("gap")
      == CommandResult { exit_code: 2, stderr: "markup: gap:2: expected (a), but found (b)\n" }
    expect run_command("empty")
      == CommandResult { exit_code: 2, stderr: "markup: empty: the bill has no sections\n" }
    expect run_command("x")
      == CommandResult { exit_code: 2, stderr: "markup: \"x\": no such file or folder\n" }
  })
}

test "a designation in brackets isn't accepted and then left to go stale" {
  dialogue = """
    > in section 1, insert first "Lamps [see section 2(d)]."
    not understood: a cross-reference has to be written like [section 2(d)]
    > in section 1, insert first "Subject to [subsection (b)]."
    not understood: a cross-reference has to be written like [section 2(d)]
    > in section 1, insert first "As in [2(aa)]."
    not understood: a cross-reference has to be written like [section 2(d)]
    > in section 1, insert after (b) "Lamps [sic] [see [section 2(d)]] under section 501(c) of the Code [Reserved (2027)]."
    applied: section 1 revision 1
    > in section 2, strike (a)
    applied: section 2 revision 1
    """

  changes = """
    Section 1 (revision 1). Duties
    (a) Tend [section 2(c)].
    (b) Sound [section 2(b)].
    (c) Lamps [sic] [see [section 2(c)]] under section 501(c) of the Code [Reserved (2027)].
    Section 2 (revision 1). Definitions
    (a) Keeper
    (b) Horn
    (c) Lamp
    (d) Dusk
    (e) Dawn
    no (f)
    """

  saved = "Section 1. Duties\n(a) Tend the lamp.\n(b) Except as in [paragraph (a)], rest.\n"
  with_tool([("saved", saved)], () => {
    expect_dialogue("bill -", dialogue, changed(lamps, changes))
    expect run_command("saved") == CommandResult {
      exit_code: 2,
      stderr: "markup: saved:3: a cross-reference has to be written like [section 2(d)]\n",
    }
  })
}
