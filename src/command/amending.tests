// Amendments that strike, insert and redesignate, and are applied just as they were drafted.
import server/scenarios { CommandResult, read_file, run_command }
import ../main { expect_dialogue, expect_session, strike_c, with_tool, without_c }
import ../model

with scenarios

test "an amendment is answered, and the final bill is printed" {
  with_tool([("finance", "# A comment\n\n{strike_c}")], () => {
    expect run_command("bill finance")
      == CommandResult { stdout: "finance:3: applied: section 2 revision 1\n{without_c}" }
  })
}

test "of two committees that strike (c), just one succeeds" {
  with_tool([("one", strike_c), ("two", strike_c)], () => {
    ran = simulate(only: [], () => run_command("bill one two --out final"))
    expect ran.exit_code == 1
    expect ran.stdout.lines().map(line => copy line[4..]).sorted()
      == ["1: applied: section 2 revision 1", "1: refused: can't find section 2(c) of revision 0"]
    expect read_file("final") == without_c
  })
}

test "a saved bill still refuses the drafts of an earlier session" {
  with_tool([("finance", strike_c)], () => {
    expect run_command("bill finance -o second").exit_code == 0
    expect run_command("second finance -o third") == CommandResult {
      exit_code: 1,
      stdout: "finance:1: refused: can't find section 2(c) of revision 0\n",
    }
  })
}

test "an amendment can't take a section past 1,000 paragraphs" {
  projects = List.filled_by(999, position => "{model.label(position)} P\n").join("")
  long = "Section 1. Duties\n(a) A\n(b) B\n\nSection 2. Projects\n{projects}"
  dialogue = """
    > in section 1, strike (a); in section 2, insert first "X" and insert first "Y"
    refused: section 2 would have more than 1000 paragraphs
    > in section 2, insert first "X"
    applied: section 2 revision 1
    > in section 2 revision 1, insert first "Y"
    refused: section 2 would have more than 1000 paragraphs
    > in section 2 revision 1, strike (b) and insert first "Y"
    applied: section 2 revision 2
    > fetch section 1
    fetched
      Section 1 (revision 0). Duties
      (a) A
      (b) B
    """

  with_tool([("long", long)], () => expect_dialogue("long - --out final", dialogue))
}

test "cross-references follow their paragraphs past (z), and back again" {
  letters = "ABCDEFGHIJKLMNOPQRSTUVWXYZ"
  projects = List.filled_by(26, at => "{model.label(at)} {letters[at..at + 1]}\n")
  introduced = "Section 1. Duties\n(a) Fund [section 2(y)] and [section 2(z)].\n\n"
    + "Section 2. Projects\n{projects.join("")}"

  dialogue = """
    > in section 2, insert first "Pier" and insert first "Quay"
    applied: section 2 revision 1
    > fetch section 1
    fetched
      Section 1 (revision 0). Duties
      (a) Fund [section 2(aa)] and [section 2(bb)].
    > in section 2 revision 1, strike (z) through (aa)
    applied: section 2 revision 2
    > fetch section 1
    fetched
      Section 1 (revision 0). Duties
      (a) Fund [section 2(aa), struck] and [section 2(z)].
    > in section 2 revision 2, strike (aa)
    refused: can't find section 2(aa) of revision 2
    """

  with_tool([("long", introduced)], () => {
    expect_dialogue("long - --out final", dialogue)
    expect read_file("final") is some(final) and final.ends_with("(y) W\n(z) Z\n")
  })
}

test "a paragraph that has moved and come back is closed to earlier drafts" {
  introduced = """
    Section 1. Terms
    (a) Keepers, paid under [section 1(c)].
    (b) Reports.
    (c) Fees.
    (d) Appeals.
    """

  dialogue = """
    > in section 1, redesignate (d) as (e)
    refused: there would be a gap before section 1(e)
    > in section 1, redesignate (a) as (d) and redesignate (c) as (a) and insert after (a) "Pilots."
    refused: can't insert after section 1(a) while reordering it
    > in section 1, redesignate (a) as (c) and redesignate (c) as (a)
    applied: section 1 revision 1
    > fetch section 1
    fetched
      Section 1 (revision 1). Terms
      (a) Fees.
      (b) Reports.
      (c) Keepers, paid under [section 1(a)].
      (d) Appeals.
    > in section 1 revision 1, redesignate (a) as (c) and redesignate (c) as (a)
    applied: section 1 revision 2
    > in section 1, strike (c)
    refused: can't find section 1(c) of revision 0
    > in section 1, strike (b)
    applied: section 1 revision 3
    """

  changes = """
    Section 1 (revision 3). Terms
    (a) Keepers, paid under [section 1(b)].
    (b) Fees.
    (c) Appeals.
    no (d)
    """

  expect_session(introduced, dialogue, changes)
}

test "a section can be emptied, fetched, traced and filled again" {
  introduced = """
    Section 30. Duties
    (a) Pay under [section 7(b)].

    Section 7. Terms
    (a) Keepers.
    (b) Fees.
    """

  dialogue = """
    > in section 7, strike (a) through (b)
    applied: section 7 revision 1
    > fetch section 7
    fetched
      Section 7 (revision 1). Terms
    > trace section 7 revision 1
    traced: section 7 from revision 1 to 1
    > in section 7, insert first "Pilots." and insert first "Tolls, unlike [section 9(c), struck]."
    applied: section 7 revision 2
    > conform in section 7, strike (b)
    refused: section 7(b) of revision 0 was struck in revision 1
    """

  changes = """
    Section 30 (revision 0). Duties
    (a) Pay under [section 7(b), struck].
    Section 7 (revision 2). Terms
    (a) Pilots.
    (b) Tolls, unlike [section 9(c), struck].
    """

  expect_session(introduced, dialogue, changes)
}
