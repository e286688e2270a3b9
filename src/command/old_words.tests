// Which paragraph is meant by a cross-reference in the words that a replacement looks for.
import server/scenarios
import ../main { expect_session }

with scenarios

const crossed = """
  Section 1 (revision 0). Duties
  (a) File under [section 2(c)] and pay under [section 2(b)].
  (b) Hire under [section 2(a)].

  Section 2 (revision 0). Terms
  (a) Keepers.
  (b) Fees.
  (c) Reports.

  """

test "a cross-reference that's copied from a fetch doesn't replace a different one" {
  dialogue = """
    > in section 2, strike (a)
    applied: section 2 revision 1
    > fetch section 1
    fetched
      Section 1 (revision 0). Duties
      (a) File under [section 2(b)] and pay under [section 2(a)].
      (b) Hire under [section 2(a), struck].
    > conform in section 1, replace "[section 2(b)]" with "the Code" in (a)
    refused: section 2(b) has moved, so say which revision of section 2 you're citing
    > conform in section 1, replace "[section 2(b)]" with "the Code" in (a); citing section 2 revision 1
    applied: section 1 revision 1
    """

  changes = """
    Section 1 (revision 1). Duties
    (a) File under the Code and pay under [section 2(a)].
    (b) Hire under [section 2(a), struck].
    Section 2 (revision 1). Terms
    (a) Fees.
    (b) Reports.
    no (c)
    """

  expect_session(crossed, dialogue, changes)
}

test "old words are conformed if their section is cited, and new words always are" {
  dialogue = """
    > in section 2, strike (a)
    applied: section 2 revision 1
    > conform in section 1, replace "[section 2(b)]" with "the Code" in (a); citing section 2
    applied: section 1 revision 1
    > conform in section 1, replace "[section 2(c)]" with "the rules" in (a); citing section 2 revision 0
    applied: section 1 revision 2
    > conform in section 1, replace "Hire" with "As [section 2(c)] says, hire" in (b)
    applied: section 1 revision 3
    """

  changes = """
    Section 1 (revision 3). Duties
    (a) File under the rules and pay under the Code.
    (b) As [section 2(b)] says, hire under [section 2(a), struck].
    Section 2 (revision 1). Terms
    (a) Fees.
    (b) Reports.
    no (c)
    """

  expect_session(crossed, dialogue, changes)
}

test "old words that cite a paragraph which has moved and come back are refused too" {
  dialogue = """
    > in section 2, insert after (a) "Pilots."
    applied: section 2 revision 1
    > in section 2 revision 1, strike (b)
    applied: section 2 revision 2
    > conform in section 1, replace "[section 2(b)]" with "the Code" in (a)
    refused: section 2(b) has moved, so say which revision of section 2 you're citing
    > conform in section 1, replace "[section 2(a)]" with "the Code" in (b)
    applied: section 1 revision 1
    """

  changes = """
    Section 1 (revision 1). Duties
    (b) Hire under the Code.
    Section 2 (revision 2). Terms
    """

  expect_session(crossed, dialogue, changes)
}

test "old words are conformed if the line amends their section" {
  dialogue = """
    > in section 2, strike (a)
    applied: section 2 revision 1
    > in section 1, replace "[section 2(b)]" with "the Code" in (a)
    refused: can't find section 2(b) of revision 0
    > conform in section 1, replace "[section 2(b)]" with "the Code" in (a); in section 2, insert after (c) "Appeals."
    applied: section 1 revision 1, section 2 revision 2
    """

  changes = """
    Section 1 (revision 1). Duties
    (a) File under [section 2(b)] and pay under the Code.
    (b) Hire under [section 2(a), struck].
    Section 2 (revision 2). Terms
    (a) Fees.
    (b) Reports.
    (c) Appeals.
    """

  expect_session(crossed, dialogue, changes)
}

test "struck cross-references that are printed alike differ only by the words beside them" {
  introduced = """
    Section 1. Duties
    (a) File under [section 2(c)] and pay under [section 2(b)].

    Section 2. Terms
    (a) Keepers.
    (b) Fees.
    (c) Reports.
    """

  dialogue = """
    > in section 2, strike (b)
    applied: section 2 revision 1
    > conform in section 2, strike (c)
    applied: section 2 revision 2
    > conform in section 1, replace "[section 2(b), struck]" with "the Code" in (a)
    refused: section 1(a) of revision 0 says "[section 2(b), struck]" more than once
    > conform in section 1, replace "pay under [section 2(b), struck]" with "pay under the Code" in (a)
    applied: section 1 revision 1
    """

  changes = """
    Section 1 (revision 1). Duties
    (a) File under [section 2(b), struck] and pay under the Code.
    Section 2 (revision 2). Terms
    no (b)
    no (c)
    """

  expect_session(introduced, dialogue, changes)
}
