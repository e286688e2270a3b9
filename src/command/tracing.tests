// What `trace` says became of a revision's paragraphs.
import server/scenarios
import ../main { expect_session, lamps }

with scenarios

test "a trace says what became of each paragraph of a revision" {
  dialogue = """
    > trace section 1
    traced: section 1 from revision 0 to 0
      (a) is now (a)
      (b) is now (b)
    > in section 2, strike (b) and insert after (b) "Warden" and insert first "Pier"
    applied: section 2 revision 1
    > in section 2 revision 1, strike (a)
    applied: section 2 revision 2
    > trace section 2
    traced: section 2 from revision 0 to 2
      (a) is now (a)
      (b) was struck in revision 1
      (c) is now (c)
      (d) is now (d)
      (e) is now (e)
      (f) is now (f)
    > trace section 2 revision 1
    traced: section 2 from revision 1 to 2
      (a) was struck in revision 2
      (b) is now (a)
      (c) is now (b)
      (d) is now (c)
      (e) is now (d)
      (f) is now (e)
      (g) is now (f)
    > trace section 2 revision 3
    refused: section 2 has no revision 3 yet
    > trace section 9
    refused: can't find section 9
    > conform in section 2, insert after (d) "Bell"
    applied: section 2 revision 3
    > conform in section 2, strike (b)
    refused: section 2(b) of revision 0 was struck in revision 1
    """

  changes = """
    Section 2 (revision 3). Definitions
    (b) Warden
    (e) Bell
    (f) Dusk
    (g) Dawn
    """

  expect_session(lamps, dialogue, changes)
}

test "a trace of an empty section lists nothing" {
  dialogue = """
    > trace section 1 revision 3
    traced: section 1 from revision 3 to 3
    """

  expect_session("Section 1 (revision 3). Reserved\n", dialogue)
}

test "a saved bill has no history" {
  dialogue = """
    > conform in section 2, strike (c)
    refused: can't find section 2(c) of revision 0
    > trace section 2
    refused: can't find section 2 revision 0
    > conform in section 2 revision 2, strike (a)
    applied: section 2 revision 3
    > conform in section 2 revision 2, strike (f)
    applied: section 2 revision 4
    > trace section 2 revision 2
    traced: section 2 from revision 2 to 4
      (a) was struck in revision 3
      (b) is now (a)
      (c) is now (b)
      (d) is now (c)
      (e) is now (d)
      (f) was struck in revision 4
    """

  changes = """
    Section 1 (revision 0). Duties
    (a) Tend [section 2(c)].
    (b) Sound [section 2(b)].
    Section 2 (revision 4). Definitions
    (a) Keeper
    (b) Horn
    (c) Lamp
    (d) Dusk
    no (e)
    no (f)
    """

  saved = lamps.replace("2 (revision 0)", "2 (revision 2)")
  expect_session(saved, dialogue, changes)
}
