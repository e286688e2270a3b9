const introduced = """
  Section 10 (revision 0). Duties
  (a) See [section 20(b)] and [section 20(c)].
  (b) Despite [section 10(a)].

  Section 20 (revision 0). Terms
  (a) A
  (b) B
  (c) C, as in [section 10(b)]

  Section 30 (revision 0). Dates
  (a) D

  """

fn Session.submit(self, line: Str) {
  :amend(amendment) = request.parse(line) else panic("not an amendment")
  _ = @amend(amendment)
}

fn Session.paragraphs(self, number: SectionNumber) -> Text {
  @fetch_section(number).lines()[1..].join(" ")
}

test "references from other sections, and from the same one, follow an amendment" {
  (session, sections) = open(bill.parse(introduced))
  with Sections = take sections {
    session.submit(`in section 20, strike (b); in section 10, insert first "N"`)
    expect session.paragraphs(10)
      == "(a) N (b) See [section 20(b), struck] and [section 20(b)]. (c) Despite [section 10(b)]."
    expect session.paragraphs(20) == "(a) A (b) C, as in [section 10(c)]"
  }
}

test "an inserted reference follows its own amendment, and later ones" {
  (session, sections) = open(bill.parse(introduced))
  with Sections = take sections {
    session.submit(`in section 20, strike (a); in section 30, insert first "[section 20(c)]"`)
    expect session.paragraphs(30) == "(a) [section 20(b)] (b) D"
    session.submit("in section 20 revision 1, strike (a)")
    expect session.paragraphs(30) == "(a) [section 20(a)] (b) D"
  }
}

test "an inserted reference is refused if its designation is gone" {
  (session, sections) = open(bill.parse(introduced))
  with Sections = take sections {
    session.submit("in section 20, strike (a)")
    line = `in section 30, insert first "[section 20(b)]"`
    expect session.submit(line) fails Refusal.not_found(Citation { section: 20, position: 1 }, 0)
    session.submit("{line}; citing section 20 revision 1")
    expect session.paragraphs(30) == "(a) [section 20(b)] (b) D"
  }
}

test "an amendment that's refused in its last part changes nothing" {
  (session, sections) = open(bill.parse(introduced))
  last_part = each(
    "in section 30, strike (b)",
    "in section 40, strike (a)",
    "in section 30, redesignate (a) as (b)",
    `in section 30, insert first "[section 10(c)]"`,
    `in section 30, insert first "[section 40(a)]"`,
    `in section 30, insert first "[section 10(a)]"; citing section 10 revision 1`,
  )

  with Sections = take sections {
    expect session.submit("in section 20, strike (a); {last_part}") fails Refusal(_)
    expect session.fetch_bill() == introduced
  }
}
