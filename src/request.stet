// Reads the lines that committees and readers send:
//
//     fetch bill
//     fetch section 2
//     trace section 2 revision 1
//     in section 2, strike (c) and redesignate (d) through (f) as (c) through (e)
//     in section 2 revision 1, insert after (b) "See [section 4(a)]."; citing section 4 revision 3
//     in section 2, replace "30 days" with "60 days" in (e)
//     conform in section 2, strike (d)
import scan { Scanner }
import ./designation { Position }
import ./fates { Fates, Run }
import ./prose { Citation, Malformed, SectionNumber }
import ./section { Change, Insertion, Quotation, Replacement, Revision }

// `read_amendment` gives at least one change.
pub type Amendment {
  pub readonly changes: List<Change>,
  pub readonly is_conforming: Bool,  // Its designations find paragraphs that have moved.
  revisions: Map<SectionNumber, Revision>,
}
  // No two changes are to the same section.
  claim every index, change in @changes {
    every earlier in @changes[..index] { earlier.section != change.section }
  }

  // A section's designations are read in one revision, whether they're amended or cited.
  claim every change in @changes { @revisions.get(change.section) == change.drafted_against }

// Returns the revision in which this amendment's designations for a section are to be read.
pub fn Amendment.drafted_against(self, number: SectionNumber) -> Revision {
  claim every change in @changes { change.section != number or result == change.drafted_against }

  @revisions.get(number) else 0
}

// Says whether the line names the section, by `in` or `citing`.
pub fn Amendment.names(self, number: SectionNumber) -> Bool { @revisions.has(number) }

// Returns an ordinary amendment that makes these changes in place of this one's. `cited` has the
// revision of each section that their quoted text cites.
pub fn Amendment.redrafted(
  self,
  take changes: List<Change>,
  take cited: Map<SectionNumber, Revision>,
) -> Amendment {
  require changes.size == @changes.size
  require every index, change in changes { change.section == @changes[index].section }
  claim result.changes == old changes

  var revisions = cited
  for change in changes { revisions[change.section] = change.drafted_against }
  Amendment { changes, is_conforming: false, revisions }
}

pub type Request =
  | fetch_bill
  | fetch_section(SectionNumber)
  | trace(SectionNumber, Revision)
  | amend(Amendment)

const letters = ascii_set_where(c => c is 'a'..='z' | 'A'..='Z')

fn eat(edit scanner: Scanner, word: Str) -> Bool { scanner.eat_keyword(word, letters) }

fn expect_word(edit scanner: Scanner, word: Str) {
  if not eat(edit scanner, word) { fail Malformed { message: "expected \"{word}\"" } }
}

fn read_section_number(edit scanner: Scanner) -> SectionNumber {
  expect_word(edit scanner, "section")
  prose.read_number(edit scanner, "a section number")
}

// Reads "revision 3", if it's there. Otherwise the bill as introduced is meant.
fn read_revision(edit scanner: Scanner) -> Revision {
  if eat(edit scanner, "revision") {
    prose.read_number(edit scanner, "a revision number")
  } else {
    0
  }
}

// Reads "(d)" or "(d) through (f)".
fn read_run(edit scanner: Scanner) -> Run {
  first = prose.read_designation(edit scanner)
  last = if eat(edit scanner, "through") { prose.read_designation(edit scanner) } else { first }
  if last < first {
    fail Malformed { message: "{designation.label(last)} is before {designation.label(first)}" }
  }

  Run { first, last }
}

// Reads text in quotes, where "" stands for one quote. `what` names it for the error.
fn read_quoted(edit scanner: Scanner, what: Str) -> Text {
  if not scanner.eat_token("\"") { fail Malformed { message: "expected {what}, in quotes" } }

  var text = ""
  loop {
    text.add(scanner.eat_until('"'))
    if not scanner.eat("\"") { fail Malformed { message: "the text has no closing quote" } }
    if not scanner.eat("\"") { return text }
    text.push('"')
  }
}

fn read_redesignation(edit scanner: Scanner, edit change: Change) {
  from = read_run(edit scanner)
  expect_word(edit scanner, "as")
  to = read_run(edit scanner)
  if from.size() != to.size() {
    paragraphs = from.size().with_noun("paragraph", "paragraphs")
    fail Malformed { message: "can't redesignate {paragraphs} as {to.size()}" }
  }

  change.fates.add(from, to)
}

fn read_insertion(edit scanner: Scanner) -> Insertion {
  var after: Position? = none
  if not eat(edit scanner, "first") {
    expect_word(edit scanner, "after")
    after = prose.read_designation(edit scanner)
  }

  Insertion { after, prose: prose.parse(read_quoted(edit scanner, "the new paragraph's text")) }
}

fn read_words(edit scanner: Scanner, what: Str) -> Text {
  words = read_quoted(edit scanner, what)
  if words.is_blank() { fail Malformed { message: "{what} are blank" } }
  words.trim()
}

fn read_replacement(edit scanner: Scanner, edit change: Change) {
  words = read_words(edit scanner, "the old words")
  sought = prose.parse(words)
  expect_word(edit scanner, "with")
  new = prose.parse(read_words(edit scanner, "the new words"))
  expect_word(edit scanner, "in")
  position = prose.read_designation(edit scanner)
  paragraph = Citation { section: change.section, position }
  drafted = Quotation { words, paragraph, revision: change.drafted_against }
  change.replacements.push(Replacement { position, sought, new, drafted })
}

fn read_instruction(edit scanner: Scanner, edit change: Change) {
  if eat(edit scanner, "strike") {
    change.fates.add(read_run(edit scanner), none)
  } else if eat(edit scanner, "redesignate") {
    read_redesignation(edit scanner, edit change)
  } else if eat(edit scanner, "insert") {
    change.insertions.push(read_insertion(edit scanner))
  } else if eat(edit scanner, "replace") {
    read_replacement(edit scanner, edit change)
  } else {
    fail Malformed { message: "expected \"strike\", \"redesignate\", \"insert\" or \"replace\"" }
  }
}

// Reads "section 2" or "section 2 revision 3", and records the revision.
fn Amendment.read_basis(edit self, edit scanner: Scanner) -> SectionNumber {
  number = read_section_number(edit scanner)
  if @revisions.has(number) {
    fail Malformed { message: "section {number} has two clauses" }
  }

  @revisions[number] = read_revision(edit scanner)
  number
}

// Reads a clause, from just after its "in".
fn Amendment.read_change(edit self, edit scanner: Scanner) {
  number = @read_basis(edit scanner)
  _ = scanner.eat_token(",")
  var change = Change {
    section: number,
    drafted_against: @drafted_against(number),
    fates: Fates(),
    insertions: [],
    replacements: [],
  }

  read_instruction(edit scanner, edit change)
  while eat(edit scanner, "and") { read_instruction(edit scanner, edit change) }
  for each in change.replacements {
    if change.fates.get(each.position) is some(:struck) {
      label = designation.label(each.position)
      fail Malformed { message: "can't replace words in {label} and strike it too" }
    }
  }

  @changes.push(change)
}

// Reads an amendment, from just after its first "in".
fn read_amendment(edit scanner: Scanner, is_conforming: Bool) -> Amendment {
  var amendment = Amendment { changes: [], is_conforming, revisions: Map() }
  amendment.read_change(edit scanner)
  while scanner.eat_token(";") {
    if eat(edit scanner, "in") {
      amendment.read_change(edit scanner)
    } else if eat(edit scanner, "citing") {
      _ = amendment.read_basis(edit scanner)
    } else {
      fail Malformed { message: "expected \"in\" or \"citing\"" }
    }
  }

  amendment
}

fn read_request(edit scanner: Scanner) -> Request {
  if eat(edit scanner, "in") {
    return :amend(read_amendment(edit scanner, is_conforming: false))
  }

  if eat(edit scanner, "conform") {
    expect_word(edit scanner, "in")
    return :amend(read_amendment(edit scanner, is_conforming: true))
  }

  if eat(edit scanner, "trace") {
    number = read_section_number(edit scanner)
    return :trace(number, read_revision(edit scanner))
  }

  if not eat(edit scanner, "fetch") {
    fail Malformed { message: "expected \"in\", \"conform\", \"fetch\" or \"trace\"" }
  }

  if eat(edit scanner, "bill") {
    :fetch_bill
  } else {
    :fetch_section(read_section_number(edit scanner))
  }
}

pub fn parse(line: Str) -> Request {
  var scanner = scan.new(line)
  request = read_request(edit scanner)
  if scanner.skip_to_token() is not none {
    fail Malformed {
      message: "unexpected text at column {scan.position(line, scanner.offset()).column}",
    }
  }

  request
}
