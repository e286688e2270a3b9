pub fn amendment_of(line: Str) -> Amendment {
  :amend(amendment) = parse(line) else panic("not an amendment")
  amendment
}

expect parse("fetch bill") == :fetch_bill
expect parse("  fetch section 12 ") == :fetch_section(12)
expect parse("trace section 2") == :trace(2, 0)
expect parse("trace section 2 revision 7") == :trace(2, 7)

test "a strike with its redesignations" {
  line = "in section 2, strike (c) and redesignate (d) through (f) as (c) through (e)"
  [change] = amendment_of(line).changes else panic("not one change")
  expect change.section == 2 and change.drafted_against == 0 and change.insertions.is_empty()
  expect List.filled_by(7, position => change.fates.get(position))
    == [none, none, :struck, :redesignated(2), :redesignated(3), :redesignated(4), none]
}

test "a run can go past (z)" {
  expect amendment_of("in section 1, strike (y) through (bb)").changes[0].fates.orders
    == [fates.Order { run: Run { first: 24, last: 27 }, to: none }]
}

test "inserted text can have quotes, semicolons and keywords" {
  line = `in section 2, insert after (b) "A ""lamp""; and in section 3" and insert first "B"`
  expect amendment_of(line).changes[0].insertions == [
    Insertion { after: 1, prose: prose.parse(`A "lamp"; and in section 3`) },
    Insertion { after: none, prose: prose.parse("B") },
  ]
}

test "a replacement's texts are quoted like inserted text, and lose the spaces at their ends" {
  line = `in section 2 revision 3, replace " ""a"" with b " with " c; in [section 1(a)] " in (e)`
  expect amendment_of(line).changes[0].replacements == [
    Replacement {
      position: 4,
      sought: prose.parse(`"a" with b`),
      new: prose.parse("c; in [section 1(a)]"),
      drafted: Quotation {
        words: `"a" with b`,
        paragraph: Citation { section: 2, position: 4 },
        revision: 3,
      },
    },
  ]
}

test "each section is read in its own revision, which is 0 unless it's given" {
  amendment = amendment_of(
    "in section 1 revision 4, strike (a); citing section 3 revision 7; in section 2, strike (a)"
  )

  expect amendment.changes.map(change => (change.section, change.drafted_against))
    == [(1, 4), (2, 0)]
  expect [1, 2, 3, 4].map(number => amendment.drafted_against(number)) == [4, 0, 7, 0]
}

test "conform covers the whole line, and changes nothing else about it" {
  line =
    "in section 1 revision 4, strike (a); in section 2, strike (a); citing section 3 revision 7"
  expect not amendment_of(line).is_conforming
  expect amendment_of("conform {line}") == Amendment { ..amendment_of(line), is_conforming: true }
}

fn complaint(line: Str) -> Text {
  _ = parse(line) catch e { return e.message }
  "no complaint"
}

test "a line that's malformed or contradicts itself is explained" {
  (line, expected) = each(
    ("strike (a)", `expected "in", "conform", "fetch" or "trace"`),
    ("fetch section", "expected a section number"),
    ("conform fetch bill", `expected "in"`),
    ("in section 1, strike (a); conform in section 2, strike (a)", `expected "in" or "citing"`),
    ("trace bill", `expected "section"`),
    ("trace section 1 revision", "expected a revision number"),
    ("in section 1", `expected "strike", "redesignate", "insert" or "replace"`),
    ("in section 1, strike (ab)", "expected a designation, such as (c) or (bb)"),
    ("in section 1, strike (a) (b)", "unexpected text at column 26"),
    ("in section 1, strike (c) through (a)", "(a) is before (c)"),
    ("in section 1, strike (a) and redesignate (a) as (b)", "(a) is struck or redesignated twice"),
    (
      "in section 1, strike (e) and strike (c) and strike (a) through (f)",
      "(c) is struck or redesignated twice",
    ),
    (
      "in section 1, strike (a) through (c) and strike (c) through (d)",
      "(c) is struck or redesignated twice",
    ),
    ("in section 1, redesignate (b) through (c) as (a)", "can't redesignate 2 paragraphs as 1"),
    (`in section 1, insert after (a) "A`, "the text has no closing quote"),
    (`in section 1, insert after (a) ""`, "the paragraph has no text"),
    (
      `in section 1, insert first "[Section 2(d)] applies."`,
      "a cross-reference has to be written like [section 2(d)]",
    ),
    ("in section 1, insert first A", "expected the new paragraph's text, in quotes"),
    (`in section 1, replace A with "B" in (a)`, "expected the old words, in quotes"),
    (`in section 1, replace " " with "B" in (a)`, "the old words are blank"),
    (`in section 1, replace "A" with "" in (a)`, "the new words are blank"),
    (`in section 1, replace "A" by "B" in (a)`, `expected "with"`),
    (`in section 1, replace "A" with "B" (a)`, `expected "in"`),
    (`in section 1, replace "A" with "B" in (a) through (b)`, "unexpected text at column 43"),
    ("in section 1, replace \"A\" with \"B\r(b) C\" in (a)", "the text has a control character"),
    (
      `in section 1, replace "A" with "[see (c)]" in (a)`,
      "a cross-reference has to be written like [section 2(d)]",
    ),
    (
      `in section 1, replace "A" with "B" in (b) and strike (a) through (c)`,
      "can't replace words in (b) and strike it too",
    ),
    (
      `conform in section 1, strike (b) and replace "A" with "B" in (b)`,
      "can't replace words in (b) and strike it too",
    ),
    ("in section 1, strike (a); in section 1, strike (b)", "section 1 has two clauses"),
    ("in section 1, strike (a);", `expected "in" or "citing"`),
  )

  expect complaint(line) == expected
}

test "a damaged line doesn't crash the parser" (at: u16, new_byte: u8?) {
  sample = `in section 2 revision 1, strike (a) through (b) and redesignate (c) as (a) and `
    + `replace "A" with "[section 4(b)]" in (c) and `
    + `insert after (c) "A ""b"" [section 4(a)]"; citing section 4 revision 3`
  var damaged = copy sample.bytes
  index = Int(at) % damaged.size
  if new_byte is some(byte) { damaged[index] = byte } else { damaged.truncate(index) }
  _ = complaint(damaged.utf8_lossy())
}
