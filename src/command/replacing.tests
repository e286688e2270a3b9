// Amendments that replace a few words of a paragraph.
import server/scenarios { CommandResult, run_command }
import ../main { changed, expect_dialogue, expect_session, with_tool }

with scenarios

pub const fees = """
  Section 1 (revision 0). Duties
  (a) File as [section 2(c)] says.
  (b) Pay as [section 2(b)] says.

  Section 2 (revision 0). Terms
  (a) A "keeper" is an officer of a harbor.
  (b) The fee is 300 dollars.
  (c) A report is due in 30 days, and an appeal in 90 days.
  (d) The horn sounds at dusk.

  """

test "a paragraph whose words are replaced keeps its place, and is still cited" {
  dialogue = """
    > in section 2, replace "30 days" with "60 days" in (c)
    applied: section 2 revision 1
    > trace section 2
    traced: section 2 from revision 0 to 1
      (a) is now (a)
      (b) is now (b)
      (c) is now (c)
      (d) is now (d)
    """

  changes = """
    Section 2 (revision 1). Terms
    (c) A report is due in 60 days, and an appeal in 90 days.
    """

  expect_session(fees, dialogue, changes)
}

test "the old words have to be there just once, whole and exactly" {
  dialogue = """
    > in section 2, replace "30" with "60" in (b)
    refused: section 2(b) of revision 0 doesn't now say "30"
    > in section 2, replace "the fee" with "The toll" in (b)
    refused: section 2(b) of revision 0 doesn't now say "the fee"
    > in section 2, replace "days" with "weeks" in (c)
    refused: section 2(c) of revision 0 says "days" more than once
    > in section 2, replace " an " with " any " in (c)
    applied: section 2 revision 1
    > in section 2, replace \"\"\"keeper\"\"\" with \"\"\"warden\"\"\" in (a)
    applied: section 2 revision 2
    > in section 2, replace \"\"\"keeper\"\"\" with \"\"\"pilot\"\"\" in (a)
    refused: section 2(a) of revision 0 doesn't now say \"\"\"keeper\"\"\"
    > in section 2, replace "." with ", or in fog." in (d)
    applied: section 2 revision 3
    """

  changes = """
    Section 2 (revision 3). Terms
    (a) A "warden" is an officer of a harbor.
    (c) A report is due in 30 days, and any appeal in 90 days.
    (d) The horn sounds at dusk, or in fog.
    """

  expect_session(fees, dialogue, changes)
}

test "earlier drafts still apply to a paragraph whose words were replaced" {
  dialogue = """
    > in section 2, replace "30 days" with "60 days" in (c)
    applied: section 2 revision 1
    > in section 2, replace "30 days" with "45 days" in (c)
    refused: section 2(c) of revision 0 doesn't now say "30 days"
    > in section 2, replace "an appeal" with "a protest" in (c)
    applied: section 2 revision 2
    > in section 2, insert after (c) "Sundays don't count."
    applied: section 2 revision 3
    """

  changes = """
    Section 2 (revision 3). Terms
    (c) A report is due in 60 days, and a protest in 90 days.
    (d) Sundays don't count.
    (e) The horn sounds at dusk.
    """

  expect_session(fees, dialogue, changes)
}

test "a replacement's designation is found or conformed like one that's struck" {
  dialogue = """
    > in section 2, strike (a)
    applied: section 2 revision 1
    > in section 2, replace "300" with "400" in (b)
    refused: can't find section 2(b) of revision 0
    > conform in section 2, replace "300" with "400" in (b)
    applied: section 2 revision 2
    > conform in section 2, replace "dawn" with "noon" in (d)
    refused: section 2(d) of revision 0 doesn't now say "dawn"
    > conform in section 2, replace "officer" with "agent" in (a)
    refused: section 2(a) of revision 0 was struck in revision 1
    > conform in section 2, replace "horn" with "bell" in (e)
    refused: can't find section 2(e) of revision 0
    """

  changes = """
    Section 1 (revision 0). Duties
    (a) File as [section 2(b)] says.
    (b) Pay as [section 2(a)] says.
    Section 2 (revision 2). Terms
    (a) The fee is 400 dollars.
    (b) A report is due in 30 days, and an appeal in 90 days.
    (c) The horn sounds at dusk.
    no (d)
    """

  expect_session(fees, dialogue, changes)
}

test "replacements join other instructions, and are made in order or not at all" {
  dialogue = """
    > in section 1, strike (b); in section 2, replace "300" with "400" in (b) and replace "300" with "500" in (b)
    refused: section 2(b) of revision 0 doesn't now say "300"
    > in section 2, strike (a) and replace "30 days" with "a month" in (c) and replace "days" with "weeks" in (c) and insert after (c) "Sundays don't count."
    applied: section 2 revision 1
    > in section 2 revision 1, redesignate (a) as (d) and redesignate (d) as (a) and replace "horn" with "bell" in (d)
    applied: section 2 revision 2
    """

  changes = """
    Section 1 (revision 0). Duties
    (a) File as [section 2(b)] says.
    (b) Pay as [section 2(d)] says.
    Section 2 (revision 2). Terms
    (a) The bell sounds at dusk.
    (b) A report is due in a month, and an appeal in 90 weeks.
    (c) Sundays don't count.
    (d) The fee is 300 dollars.
    """

  expect_session(fees, dialogue, changes)
}

test "a replacement can't make or break a cross-reference, so the saved bill opens" {
  dialogue = """
    > in section 1, replace "(c)" with "(d)" in (a)
    refused: section 1(a) of revision 0 doesn't now say "(c)"
    > in section 1, replace "says" with "says [sic]" in (a)
    applied: section 1 revision 1
    > in section 1, replace "sic" with "{each("see (b)", "section 2(b)", "Sec. 2")}" in (a)
    refused: section 1(a) of revision 0 would have bracketed text that could be taken for a cross-reference
    """

  final = changed(fees, "Section 1 (revision 1). Duties\n(a) File as [section 2(c)] says [sic].")
  with_tool([("fees", fees)], () => {
    expect_dialogue("fees - -o final", dialogue)
    expect run_command("final") == CommandResult { stdout: final }
  })
}

test "matches that overlap each count, and brackets are judged after the last replacement" {
  introduced = """
    Section 1. Terms
    (a) Find that that that is so.
    (b) Lamps [sic] are lit.
    """

  dialogue = """
    > in section 1, replace "that that" with "that" in (a)
    refused: section 1(a) of revision 0 says "that that" more than once
    > in section 1, replace "Find" with "Find" in (a)
    applied: section 1 revision 1
    > in section 1, replace "sic" with "see (a)" in (b)
    refused: section 1(b) of revision 0 would have bracketed text that could be taken for a cross-reference
    > in section 1, replace "sic" with "see (a)" in (b) and replace "[" with "(" in (b) and replace "]" with ")" in (b)
    applied: section 1 revision 2
    """

  changes = """
    Section 1 (revision 2). Terms
    (b) Lamps (see (a)) are lit.
    """

  expect_session(introduced, dialogue, changes)
}

pub const figures = """
  Section 1 (revision 0). Fees
  (a) The fee is $30.
  (b) The rate is 2.5 percent.
  (c) The depth is 30½ feet.
  (d) Pay $30, or $30,000 for a ship.
  (e) The har\u{ad}bor opens at 8:30 on 1/2 of the days, for a 30-day term.
  (f) The fund is $30 million.

  """

test "part of a figure isn't replaced" {
  dialogue = """
    > in section 1, replace "$30" with "$30,000" in (a)
    applied: section 1 revision 1
    > in section 1, replace "$30" with "$45" in (a)
    refused: section 1(a) of revision 0 doesn't now say "$30"
    > in section 1, replace "000" with "500" in (a)
    refused: section 1(a) of revision 0 doesn't now say "000"
    > in section 1, replace "5 percent" with "7 percent" in (b)
    refused: section 1(b) of revision 0 doesn't now say "5 percent"
    > in section 1, replace "2." with "3." in (b)
    refused: section 1(b) of revision 0 doesn't now say "2."
    > in section 1, replace "30" with "60" in (c)
    refused: section 1(c) of revision 0 doesn't now say "30"
    > in section 1, replace "2" with "3" in (e)
    refused: section 1(e) of revision 0 doesn't now say "2"
    > in section 1, replace "bor" with "bour" in (e)
    refused: section 1(e) of revision 0 doesn't now say "bor"
    """

  changes = """
    Section 1 (revision 1). Fees
    (a) The fee is $30,000.
    """

  expect_session(figures, dialogue, changes)
}

test "a whole figure is replaced, and so is punctuation that isn't inside one" {
  dialogue = """
    > in section 1, replace "." with ", at most." in (b)
    applied: section 1 revision 1
    > in section 1, replace "2.5" with "7" in (b)
    applied: section 1 revision 2
    > in section 1, replace "30½" with "60" in (c)
    applied: section 1 revision 3
    > in section 1, replace "$30" with "$45" in (d)
    applied: section 1 revision 4
    > in section 1, replace "$30,000" with "$45,000" in (d)
    applied: section 1 revision 5
    > in section 1, replace "30" with "60" in (e)
    applied: section 1 revision 6
    > in section 1, replace "$30" with "$45" in (f)
    applied: section 1 revision 7
    """

  changes = """
    Section 1 (revision 7). Fees
    (b) The rate is 7 percent, at most.
    (c) The depth is 60 feet.
    (d) Pay $45, or $45,000 for a ship.
    (e) The har\u{ad}bor opens at 8:30 on 1/2 of the days, for a 60-day term.
    (f) The fund is $45 million.
    """

  expect_session(figures, dialogue, changes)
}

test "a space, a hyphen, a superscript or a leading period isn't part of a figure" {
  introduced = """
    Section 1. Fees
    (a) The rate is .5 percent.
    (b) The area is 10² feet.
    (c) The fund is 30 000 crowns.
    (d) The depth is 30 1/2 feet.
    (e) The term is 30-40 days.
    """

  dialogue = """
    > in section 1, replace "5 percent" with "7 percent" in (a) and replace "10" with "20" in (b)
    applied: section 1 revision 1
    > in section 1, replace "30" with "35" in (c) and replace "30" with "35" in (d) and replace "30" with "35" in (e)
    applied: section 1 revision 2
    > in section 1, replace "35 1" with "36 1" in (d)
    refused: section 1(d) of revision 0 doesn't now say "35 1"
    """

  changes = """
    Section 1 (revision 2). Fees
    (a) The rate is .7 percent.
    (b) The area is 20² feet.
    (c) The fund is 35 000 crowns.
    (d) The depth is 35 1/2 feet.
    (e) The term is 35-40 days.
    """

  expect_session(introduced, dialogue, changes)
}
