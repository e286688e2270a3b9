// A paragraph's text, and the cross-references in it.
part prose_replacing

import scan { Scanner }
import unicode
import ./designation { Position }

pub type SectionNumber = Int where it >= 0

// Names a paragraph by its section and designation, as "section 2(c)" does.
pub data Citation { section: SectionNumber, position: Position }

pub Citation is Shown {
  fn text(self) -> Text { "section {@section}{designation.label(@position)}" }
}

// Text that can't start a line of its own, which could pass for another paragraph.
pub type OneLine = Text where not it.has('\n')

pub type Piece =
  | words(OneLine)
  | reference(Citation)  // [section 2(c)]
  | struck(Citation)     // [section 2(c), struck], with the last designation that it had

pub data Prose { pieces: List<Piece> }

// Says what's wrong with some input. The caller knows which line it came from.
pub data Malformed { message: Text }

const reference_start = "[section "
const digits = ascii_set("0123456789")
const lower_case = ascii_set_where(c => c is 'a'..='z')

// Reads a number that isn't negative. `what` names it for the error.
pub fn read_number(edit scanner: Scanner, what: Str) -> Int {
  claim if succeeds { result >= 0 }

  word = scanner.eat_word(digits)
  if word.is_empty() { fail Malformed { message: "expected {what}" } }
  word.parse_digits(10) else fail Malformed { message: "{word} is too large for {what}" }
}

// Reads a designation in its parentheses.
pub fn read_designation(edit scanner: Scanner) -> Position {
  if scanner.eat_token("(") {
    position = designation.position_of(scanner.eat_while(lower_case))
    if position is some(found) and scanner.eat(")") { return found }
  }

  fail Malformed { message: "expected a designation, such as (c) or (bb)" }
}

// Refuses text that could make a terminal show a line, or a designation, that isn't there.
pub fn check_printable(text: Str) {
  for char in text.chars {
    if char.is_unsafe_to_print() and char != '\t' {
      fail Malformed { message: "the text has a control character" }
    }
  }
}

const section_words: List<Text> = ["section", "sections", "sec", "secs"]

// Says whether a reader would take what follows a "[" for a citation, however it's capitalized,
// spaced or abbreviated.
fn reads_as_citation(bracketed: Str) -> Bool {
  var scanner = scan.new(bracketed)
  lead = scanner.eat_chars_while(is_filler)
  word = scanner.eat_chars_while(unicode.is_letter)
  _ = scanner.eat_chars_while(is_filler)
  names_section = lead.contains("§") or section_words.any(known => word.equals_no_case_ascii(known))
  names_section and scanner.peek() is some('0'..='9' | '(')
}

// Spaces, punctuation and invisible characters don't change how a citation reads.
fn is_filler(char: Char) -> Bool {
  not (unicode.is_letter(char) or char is '0'..='9' | '(' | ']')
}

// Bracketed text runs from a "[" to the next "]", with no other "[" between.
pub fn has_bracketed_designation(text: Str) -> Bool {
  (_, some(rest)) = text.cut('[') else return false
  rest.split('[').any(part => part.cut(']') is (inside, some(_)) and designation.appears_in(inside))
}

// Says whether the text has a cross-reference, or anything that could be taken for one.
pub fn seems_to_refer(text: Str) -> Bool {
  (_, some(rest)) = text.cut('[') else return false
  text.contains(reference_start)
    or rest.split('[').any(part => reads_as_citation(part))
    or has_bracketed_designation(text)
}

// Reads up to the next cross-reference.
fn read_words(edit scanner: Scanner) -> Piece {
  words = scanner.eat_until_text(reference_start)
  if seems_to_refer(words) {
    fail Malformed { message: "a cross-reference has to be written like [section 2(d)]" }
  }

  :words(words)
}

// Reads what follows "[section ".
fn read_reference(edit scanner: Scanner) -> Piece {
  section = read_number(edit scanner, "a section number in the cross-reference")
  citation = Citation { section, position: read_designation(edit scanner) }
  if scanner.eat("]") { return :reference(citation) }
  if scanner.eat(", struck]") { return :struck(citation) }
  fail Malformed { message: "expected ] after the cross-reference to {citation}" }
}

// Anything that begins like a cross-reference, or has a designation in brackets, has to be one,
// since it would otherwise go stale unnoticed.
pub fn parse(text: Str) -> Prose {
  if text.is_blank() { fail Malformed { message: "the paragraph has no text" } }
  check_printable(text)

  var scanner = scan.new(text.trim()), pieces = List<Piece>()
  while not scanner.is_at_end() {
    pieces.push(
      if scanner.eat(reference_start) {
        read_reference(edit scanner)
      } else {
        read_words(edit scanner)
      }
    )
  }

  Prose { pieces }
}

spec fn Citation.spelled(self) -> [u8] {
  "section ".bytes + signed_decimal(@section) + designation.spelled(@position)
}

spec fn Piece.spelled(self) -> [u8] {
  claim not result.has('\n')

  match self {
    :words(words) => words.bytes
    :reference(cited) => "[".bytes + cited.spelled() + "]".bytes
    :struck(cited) => "[".bytes + cited.spelled() + ", struck]".bytes
  }
}

// The text that a reader expects.
pub spec fn Prose.spelled(self) -> [u8] {
  claim not result.has('\n')

  @pieces.flat_map(piece => piece.spelled())
}

fn Piece.print_to(self, edit output: Text) {
  claim output.bytes == (old output).bytes + @spelled()

  match self {
    :words(words) => output.add(words)
    :reference(citation) => output.add("[{citation}]")
    :struck(citation) => output.add("[{citation}, struck]")
  }
}

pub fn Prose.print_to(self, edit output: Text) {
  claim output.bytes == (old output).bytes + @spelled()

  for piece in @pieces { piece.print_to(edit output) }
}

// Returns the paragraphs that this text refers to, apart from struck ones.
pub fn Prose.citations(self) -> List<Citation> {
  claim every piece in @pieces { piece is not :reference(cited) or result.has(cited) }
  claim every cited in result { @pieces.has(:reference(cited)) }

  @pieces.filter_map(piece => if piece is :reference(citation) { citation } else { none })
}

pub spec fn Prose.refers_to(self, number: Int) -> Bool {
  any piece in @pieces { piece is :reference(cited) and cited.section == number }
}

// Says that this is `before`, with just its cross-references' designations taken from `positions`.
pub spec fn Prose.is_redirected(self, before: Prose, positions: Map<Citation, Position>) -> Bool {
  @pieces.size == before.pieces.size and every at, piece in before.pieces {
    if piece is :reference(cited) {
      @pieces[at] is :reference(now)
        and now.section == cited.section
        and positions.get(cited) == now.position
    } else {
      @pieces[at] == piece
    }
  }
}

// Gives each cross-reference the designation that `positions` has for it.
pub fn Prose.redirect(edit self, positions: Map<Citation, Position>) {
  claim @is_redirected(old self, positions)

  for edit piece in @pieces {
    if piece is :reference(cited) {
      piece = :reference(Citation { ..cited, position: positions[cited] })
    }
  }
}

// Where an amendment put each of a section's paragraphs. `destinations` is indexed by a paragraph's
// old position, and has none for one that was struck.
pub data Moves { section: SectionNumber, destinations: List<Position?> }

// Says that `after` means what `before` did, once the paragraphs have moved.
spec fn means_the_same(before: Piece, after: Piece, moves: Moves) -> Bool {
  if before is :reference(cited) and cited.section == moves.section {
    match after {
      :reference(now) => now.section == cited.section
        and moves.destinations.get(cited.position) == some(some(now.position))
      :struck(last) => last == cited and moves.destinations.get(cited.position) == some(none)
      :words(_) => false
    }
  } else {
    after == before
  }
}

pub spec fn Prose.has_followed(self, before: Prose, moves: Moves) -> Bool {
  @pieces.size == before.pieces.size
    and every at, piece in @pieces { means_the_same(before.pieces[at], piece, moves) }
}

// Points each cross-reference into the amended section at its paragraph's new designation.
pub fn Prose.follow(edit self, moves: Moves) {
  claim @has_followed(old self, moves)

  for edit piece in @pieces {
    if piece is :reference(cited) and cited.section == moves.section {
      piece = match moves.destinations[cited.position] {
        some(position) => :reference(Citation { ..cited, position })
        none => :struck(cited)
      }
    }
  }
}
