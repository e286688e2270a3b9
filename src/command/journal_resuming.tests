// What a session takes up from a journal, and which journals it refuses.
import server/scenarios {
  CommandResult, becomes_true, read_file, read_file_bytes, run_command, start_command, write_file,
}
import ../journal_format
import ../main { changed, expect_dialogue, lamps, strike_c, with_tool, without_c }
import ./replacing { fees, figures }

with scenarios

test "a session carries on from its journal, and only with its own bill" {
  first_dialogue = """
    > in section 2, strike (c)
    applied: section 2 revision 1
    > in section 1, strike (a); in section 2 revision 1, strike (z)
    refused: can't find section 2(z) of revision 1
    """

  second_dialogue = """
    > in section 2, strike (f)
    refused: can't find section 2(f) of revision 0
    > in section 2 revision 1, strike (c)
    applied: section 2 revision 2
    > in section 2, insert after (a) "A ""pier"" is part of a harbor."
    applied: section 2 revision 3
    """

  second_changes = """
    Section 1 (revision 0). Duties
    (a) Tend [section 2(c), struck].
    Section 2 (revision 3). Definitions
    (b) A "pier" is part of a harbor.
    (c) Keeper
    """

  title = "A bill to light the harbors.\n\n"
  titled = title + lamps.replace(" (revision 0)", "")
  final = title + changed(without_c, second_changes)
  files: List<(Str, [u8])> = [
    ("titled", titled),
    ("other", titled.replace("Dusk", "Night")),
    ("respaced", titled.replace("\n", " \r\n")),
  ]

  with_tool(files, () => {
    expect_dialogue("titled - --journal day1", first_dialogue, title + without_c)
    expect_dialogue("titled - --journal day1", second_dialogue, final)
    expect run_command("other - --journal day1", input: "in section 1, strike (a)\n")
      == CommandResult {
        exit_code: 2,
        stderr: "markup: --journal day1 was started from a different bill\n",
      }

    expect run_command("titled --journal day1") == CommandResult { stdout: final }
    expect run_command("respaced --journal day1") == CommandResult { stdout: final }
  })
}

test "conforming and tracing carry on from a journal" {
  first_dialogue = """
    > in section 2, strike (a)
    applied: section 2 revision 1
    > conform in section 2, insert after (d) "Bell"
    applied: section 2 revision 2
    """

  first_changes = """
    Section 1 (revision 0). Duties
    (a) Tend [section 2(c)].
    (b) Sound [section 2(b)].
    Section 2 (revision 2). Definitions
    (a) Keeper
    (b) Horn
    (c) Lamp
    (d) Bell
    """

  second_dialogue = """
    > conform in section 2, strike (e)
    applied: section 2 revision 3
    > conform in section 2, insert after (a) "Pier"
    refused: section 2(a) of revision 0 was struck in revision 1
    > trace section 2 revision 1
    traced: section 2 from revision 1 to 3
      (a) is now (a)
      (b) is now (b)
      (c) is now (c)
      (d) was struck in revision 3
      (e) is now (e)
    """

  second_changes = """
    Section 2 (revision 3). Definitions
    (e) Dawn
    no (f)
    """

  halfway = changed(lamps, first_changes)
  with_tool([], () => {
    expect_dialogue("bill - --journal j", first_dialogue, halfway)
    expect_dialogue("bill - --journal j", second_dialogue, changed(halfway, second_changes))
  })
}

test "replacements carry on from a journal" {
  first_dialogue = """
    > in section 2, insert first "These terms apply."
    applied: section 2 revision 1
    > conform in section 2, replace "300" with "400" in (b)
    applied: section 2 revision 2
    """

  first_changes = """
    Section 1 (revision 0). Duties
    (a) File as [section 2(d)] says.
    (b) Pay as [section 2(c)] says.
    Section 2 (revision 2). Terms
    (a) These terms apply.
    (b) A "keeper" is an officer of a harbor.
    (c) The fee is 400 dollars.
    (d) A report is due in 30 days, and an appeal in 90 days.
    (e) The horn sounds at dusk.
    """

  second_dialogue = """
    > conform in section 2, replace "300" with "400" in (b)
    refused: section 2(b) of revision 0 doesn't now say "300"
    > conform in section 2, replace "dollars" with "crowns" in (b)
    applied: section 2 revision 3
    """

  second_changes = """
    Section 2 (revision 3). Terms
    (c) The fee is 400 crowns.
    """

  halfway = changed(fees, first_changes)
  with_tool([("fees", fees)], () => {
    expect_dialogue("fees - --journal day1", first_dialogue, halfway)
    expect_dialogue("fees - --journal day1", second_dialogue, changed(halfway, second_changes))
  })
}

test "a journal from before there was conforming has the whole history" {
  recorded = """
    markup journal 1 6d4d356e738de4b4d6fa150eb10b43029f5a0596cdb544d108bf8e399c466f10
    38 34fa1faf ["in section 2, strike (a)"]
    60 5de1c2e0 ["in section 2 revision 1, insert first \\"Pier\\""]
    49 7a30552b ["in section 2 revision 2, strike (c)"]

    """

  dialogue = """
    > conform in section 2, strike (e)
    applied: section 2 revision 4
    > trace section 2
    traced: section 2 from revision 0 to 4
      (a) was struck in revision 1
      (b) is now (b)
      (c) was struck in revision 3
      (d) is now (c)
      (e) was struck in revision 4
      (f) is now (d)
    """

  with_tool([("j", recorded)], () => expect_dialogue("bill - --journal j -o final", dialogue))
}

test "an older journal resumes, unless it replaced part of a figure" {
  recorded = """
    markup journal 1 8224aab41decc8295720ddafc6269f698b6b48986130fb87787c756e29108fa7
    67 c50349bd ["in section 1, replace \\"$30\\" with \\"$30,000\\" in (a)"]

    """

  dialogue = """
    > in section 1, replace "$30" with "$45" in (a)
    refused: section 1(a) of revision 0 doesn't now say "$30"
    > in section 1, replace "$30,000" with "$45" in (a)
    applied: section 1 revision 2
    """

  final = changed(figures, "Section 1 (revision 2). Fees\n(a) The fee is $45.")
  var chain = journal_format.read(recorded, figures).chain
  partial = recorded + chain.record([`in section 1, replace "$30" with "$45" in (a)`])
  with_tool([("figures", figures), ("day1", recorded), ("partial", partial)], () => {
    expect_dialogue("figures - --journal day1", dialogue, final)
    expect_journal_refused(
      "figures - --journal partial",
      "partial has an amendment that can't be applied",
      ["partial"],
    )
  })
}

// Expects the command to exit with 2 and this message, and to leave these files as they were.
fn expect_journal_refused(command: Str, message: Str, files: [Str]) {
  before = files.map(name => read_file_bytes(name))
  expect run_command(command, input: strike_c)
    == CommandResult { exit_code: 2, stderr: "markup: --journal {message}\n" }
  expect files.map(name => read_file_bytes(name)) == before
}

test "a file that isn't a journal, or is damaged, is refused and left as it is" {
  with_tool([("minutes", "The committee met at noon.\n"), ("folder/file", "")], () => {
    expect run_command("bill - --journal log", input: strike_c).exit_code == 0
    recorded = read_file("log") else panic("no journal")
    write_file("edited", recorded.replace("strike (c)", "strike (b)"))

    var chain = journal_format.read(recorded, lamps).chain
    write_file("forged", recorded + chain.record([strike_c]) + "12")

    (name, reason) = each(
      ("minutes", "isn't a journal"),
      ("folder", "isn't a journal"),
      ("edited", "is damaged"),
      ("forged", "has an amendment that can't be applied"),
    )

    expect_journal_refused("bill - -o final --journal {name}", "{name} {reason}", [name, "final"])
  })
}

test "a journal can't be an input or --out, even if it's empty or missing" {
  with_tool([("empty", "")], () => {
    name = each("empty", "missing", "bill")
    files = [name, "final"]
    expect_journal_refused("bill ./{name} --journal {name}", "{name} is also an input", files)
    expect_journal_refused("./{name} -o final --journal {name}", "{name} is also an input", files)
    if name == "bill" { return }
    expect_journal_refused("bill - -o ./{name} --journal {name}", "{name} is also --out", files)
  })
}

test "a journal is refused while another session has it" {
  with_tool([("log", "")], () => {
    first = start_command("bill - --journal log")
    first.type_text(strike_c)
    expect becomes_true(1s, () => first.stdout().contains("applied"))
    expect_journal_refused("bill - --journal log", "log is in use by another session", ["log"])

    first.close_input()
    expect first.wait_for_exit(1s) == 0
    expect run_command("bill --journal log") == CommandResult { stdout: without_c }
  })
}

test "a session that can't start makes no journal" {
  with_tool([("gap", "Section 1. T\n(b) B\n")], () => {
    expect run_command(each("gap", "bill typo", "bill -o bill") + " --journal log").exit_code == 2
    expect read_file("log") is none
  })
}

test "a session doesn't start if its journal can't be made" {
  with_tool([], () => {
    ran = run_command("bill - -o final --journal {each("nowhere", "bill")}/log", input: strike_c)
    expect ran.exit_code == 3 and ran.stdout == "" and ran.stderr.contains("journal")
  })
}
