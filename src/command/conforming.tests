// Amendments that begin with `conform`. Those that replace words are in replacing.tests.
import server/scenarios
import ../main { expect_session, lamps }

with scenarios

test "a conforming amendment finds a paragraph that has moved, or says why not" {
  dialogue = """
    > in section 2, strike (c) and redesignate (d) through (f) as (c) through (e)
    applied: section 2 revision 1
    > in section 2, strike (d)
    refused: can't find section 2(d) of revision 0
    > conform in section 2, strike (d)
    applied: section 2 revision 2
    > conform in section 2, strike (d)
    refused: section 2(d) of revision 0 was struck in revision 2
    > conform in section 2, strike (g)
    refused: can't find section 2(g) of revision 0
    """

  changes = """
    Section 1 (revision 0). Duties
    (a) Tend [section 2(c), struck].
    (b) Sound [section 2(c), struck].
    Section 2 (revision 2). Definitions
    (c) Dusk
    (d) Dawn
    no (e)
    no (f)
    """

  expect_session(lamps, dialogue, changes)
}

test "conformed redesignations that only closed up or made room are dropped" {
  dialogue = """
    > conform in section 2, strike (e) and redesignate (f) as (e)
    applied: section 2 revision 1
    > conform in section 2, strike (a) and redesignate (b) through (f) as (a) through (e)
    applied: section 2 revision 2
    > conform in section 2, insert after (c) "Bell" and redesignate (d) through (f) as (e) through (g)
    applied: section 2 revision 3
    > trace section 2
    traced: section 2 from revision 0 to 3
      (a) was struck in revision 2
      (b) is now (a)
      (c) is now (b)
      (d) is now (d)
      (e) was struck in revision 1
      (f) is now (e)
    """

  changes = """
    Section 1 (revision 0). Duties
    (b) Sound [section 2(b)].
    Section 2 (revision 3). Definitions
    (a) Keeper
    (b) Horn
    (c) Bell
    (e) Dawn
    no (f)
    """

  expect_session(lamps, dialogue, changes)
}

test "conforming covers every clause, and the new cross-references" {
  dialogue = """
    > conform in section 2, insert first "Pier" and insert after (c) "Bell"
    applied: section 2 revision 1
    > conform in section 2, strike (c) through (d); in section 1, insert after (a) "Light at [section 2(e)]."
    applied: section 2 revision 2, section 1 revision 1
    > conform in section 2, strike (f); in section 1, insert first "Trim [section 2(d)]."
    refused: section 2(d) of revision 0 was struck in revision 2
    > conform in section 1 revision 1, insert after (c) "Ring [section 2(e)]."; citing section 2 revision 1
    applied: section 1 revision 2
    """

  changes = """
    Section 1 (revision 2). Duties
    (a) Tend [section 2(f), struck].
    (b) Light at [section 2(e)].
    (c) Sound [section 2(d), struck].
    (d) Ring [section 2(d)].
    Section 2 (revision 2). Definitions
    (a) Pier
    (b) Harbor
    (c) Keeper
    (d) Bell
    """

  expect_session(lamps, dialogue, changes)
}

test "a conforming clause can reorder only paragraphs that haven't moved" {
  dialogue = """
    > in section 2, strike (c)
    applied: section 2 revision 1
    > conform in section 2, redesignate (a) as (e) and redesignate (e) as (a)
    refused: can't find section 2(e) of revision 0
    > conform in section 2, redesignate (a) as (b)
    refused: two paragraphs would be section 2(b)
    > conform in section 2, redesignate (a) as (b) and redesignate (b) as (a)
    applied: section 2 revision 2
    > conform in section 2, insert after (a) "Pier, in [section 2(a)]."
    applied: section 2 revision 3
    """

  changes = """
    Section 1 (revision 0). Duties
    (b) Sound [section 2(c), struck].
    Section 2 (revision 3). Definitions
    (a) Keeper
    (b) Harbor
    (c) Pier, in [section 2(b)].
    """

  expect_session(lamps, dialogue, changes)
}
