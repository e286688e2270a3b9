// Amendments that strike, insert and redesignate, and are applied just as they were drafted.
import server/scenarios { CommandResult, read_file, run_command }
import ../main { expect_dialogue, strike_c, with_tool, without_c }
import ../model

with scenarios

test "an amendment is answered, and the final bill is printed" {
  with_tool([("finance", "# A comment\n\n{strike_c}")], () => {
    expect run_command("bill finance")
      == CommandResult { stdout: "finance:3: applied: section 2 revision 1\n{without_c}" }
  })
}

test "of two committees that strike (c), just one succeeds" {
  with_tool([("one", strike_c), ("two", strike_c)], () => {
    ran = simulate(only: [], () => run_command("bill one two --out final"))
    expect ran.exit_code == 1
    expect ran.stdout.lines().map(line => copy line[4..]).sorted()
      == ["1: applied: section 2 revision 1", "1: refused: can't find section 2(c) of revision 0"]
    expect read_file("final") == without_c
  })
}

test "a saved bill still refuses the drafts of an earlier session" {
  with_tool([("finance", strike_c)], () => {
    expect run_command("bill finance -o second").exit_code == 0
    expect run_command("second finance -o third") == CommandResult {
      exit_code: 1,
      stdout: "finance:1: refused: can't find section 2(c) of revision 0\n",
    }
  })
}

test "an amendment can't take a section past 1,000 paragraphs" {
  projects = List.filled_by(999, position => "{model.label(position)} P\n").join("")
  long = "Section 1. Duties\n(a) A\n(b) B\n\nSection 2. Projects\n{projects}"
  dialogue = """
    > in section 1, strike (a); in section 2, insert first "X" and insert first "Y"
    refused: section 2 would have more than 1000 paragraphs
    > in section 2, insert first "X"
    applied: section 2 revision 1
    > in section 2 revision 1, insert first "Y"
    refused: section 2 would have more than 1000 paragraphs
    > in section 2 revision 1, strike (b) and insert first "Y"
    applied: section 2 revision 2
    > fetch section 1
    fetched
      Section 1 (revision 0). Duties
      (a) A
      (b) B
    """

  with_tool([("long", long)], () => expect_dialogue("long - --out final", dialogue))
}
