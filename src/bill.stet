// Reads a bill from its printed form: a title, and then sections with a paragraph on each line.
//
//     A bill to light the harbors.
//
//     Section 2 (revision 0). Lamps
//     (a) Each harbor shall have a lamp.
//     (b) The lamp in [section 2(a)] shall be lit at dusk.
import scan
import ./designation
import ./prose { Citation, Malformed, Prose, SectionNumber }
import ./section { Revision, Section }

// `parse` gives at least one section, no two with the same number, and no cross-reference to a
// paragraph that isn't there.
pub type Bill { pub readonly title: List<Text>, pub readonly sections: List<Section> }

pub data BadBill { line_number: Int?, message: Text }

// A section whose paragraphs are still being read.
type OpenSection { heading: Text, revision: Revision, texts: List<Prose> = [] }

type Reading {
  title: List<Text> = [],
  title_since_bracket: Text = "",  // The end of the title so far, after its last "]".
  sections: Map<SectionNumber, OpenSection> = Map(),
  current: SectionNumber? = none,
  citations: List<(Int, Citation)> = [],  // Each is with its line number.
}

// Titles and headings are never rewritten, so a cross-reference there would go stale.
const misplaced_reference = "only a paragraph can have a cross-reference"

fn fixed_text(text: Str) -> Text {
  prose.check_printable(text)
  if prose.seems_to_refer(text) { fail Malformed { message: misplaced_reference } }
  text.trim()
}

// A title's brackets may open on one line and close on a later one.
fn Reading.add_title_line(edit self, line: Str) {
  @title.push(fixed_text(line))
  @title_since_bracket.add("{line}\n")
  (_, some(rest)) = line.cut_last(']') else return
  if prose.has_bracketed_designation(@title_since_bracket) {
    fail Malformed { message: misplaced_reference }
  }

  @title_since_bracket = "{rest}\n"
}

// Reads what follows "Section ".
fn Reading.add_heading(edit self, line: Str) {
  var scanner = scan.new(line), revision = 0
  number = prose.read_number(edit scanner, "a section number")
  if scanner.eat_token("(revision ") {
    revision = prose.read_number(edit scanner, "a revision number")
    if not scanner.eat(")") { fail Malformed { message: "expected ) after the revision" } }
  }

  if not scanner.eat(".") or not scanner.eat(" ") {
    fail Malformed { message: "expected a heading, such as: Section 2. Definitions" }
  }

  if @sections.has(number) {
    fail Malformed { message: "there's already a section {number}" }
  }

  @sections[number] = OpenSection { heading: fixed_text(scanner.rest), revision }
  @current = number
}

fn Reading.add_paragraph(edit self, line: Str, line_number: Int) {
  var scanner = scan.new(line)
  position = prose.read_designation(edit scanner)
  number = @current else fail Malformed { message: "a paragraph has to be in a section" }
  edit texts = @sections[number].texts
  if position != texts.size {
    fail Malformed {
      message: "expected {designation.label(texts.size)}, but found {designation.label(position)}",
    }
  }

  text = prose.parse(scanner.rest)
  for citation in text.citations() { @citations.push((line_number, citation)) }
  texts.push(text)
}

fn is_designated(line: Str) -> Bool {
  (lead, some(_)) = line.cut(')') else return false
  lead.strip_prefix("(") is some(letters) and designation.position_of(letters) is not none
}

fn Reading.add_line(edit self, line: Str, line_number: Int) {
  if line.strip_prefix("Section ") is some(rest) {
    @add_heading(rest)
  } else if @current is none and not is_designated(line) {
    @add_title_line(line)
  } else {
    @add_paragraph(line, line_number)
  }
}

fn Reading.has(self, citation: Citation) -> Bool {
  @sections.get(citation.section) is some(cited) and citation.position < cited.texts.size
}

pub fn parse(text: Str) -> Bill {
  var reading = Reading {}
  for index, line in text.lines() {
    if line.is_blank() { continue }
    line_number = index + 1
    reading.add_line(line.trim(), line_number) catch e {
      fail BadBill { line_number, message: e.message }
    }
  }

  if reading.sections.is_empty() {
    fail BadBill { line_number: none, message: "the bill has no sections" }
  }

  for (line_number, citation) in reading.citations {
    if not reading.has(citation) {
      fail BadBill { line_number, message: "can't find {citation}" }
    }
  }

  sections = reading.sections.map(
    (number, open) => Section.new(number, open.heading, open.revision, open.texts)
  )

  Bill { title: reading.title, sections }
}

// Puts a title and printed sections together, in the form that `parse` reads.
pub fn assemble(title: [Text], sections: [Text]) -> Text {
  body = sections.join("\n")
  if title.is_empty() { body } else { title.join("\n") + "\n\n" + body }
}
