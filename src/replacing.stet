// Replaces a few words in a paragraph's text.
part of prose

pub type Mismatch = absent | repeated

// Replaces `sought`, which has to be in the text just once. A match can't begin or end between two
// letters or digits, or inside a cross-reference.
pub fn Prose.replace(edit self, sought: Prose, new: Prose) {
  (start, end) = @find_once(sought)
  var spliced = Prose { pieces: [] }
  spliced.add_part(self, 0, start)
  for piece in new.pieces { spliced.add(piece) }
  spliced.add_part(self, end, Int.max_value())
  self = spliced
}

// Returns the offsets in the printed text at which the match begins and ends.
fn Prose.find_once(self, sought: Prose) -> (Int, Int) {
  (text, pattern) = (@marked(), sought.marked())
  at = text.bytes.find_bytes(pattern) else fail Mismatch.absent
  if text.bytes[at + 1..].contains(pattern) { fail Mismatch.repeated }
  start = unmarked_size(text.bytes[..at])
  (start, start + unmarked_size(pattern))
}

// No paragraph has this character of its own.
const mark = '\n'

// Prints the text with a mark wherever a match may begin or end. A plain search of that finds only
// whole matches, and so takes linear time however many near misses there are.
fn Prose.marked(self) -> Text {
  var text = ""
  for piece in @pieces {
    if piece is :words(words) {
      add_marked(edit text, words)
    } else {
      text.push(mark)
      piece.print_to(edit text)
    }
  }

  text.push(mark)
  text
}

fn add_marked(edit text: Text, words: Str) {
  var was_in_word = false
  for char in words.chars {
    is_in_word = is_letter_or_digit(char)
    if not (was_in_word and is_in_word) { text.push(mark) }
    text.push_char(char)
    was_in_word = is_in_word
  }
}

// An accent may be a character of its own, and belongs to the letter before it.
fn is_letter_or_digit(char: Char) -> Bool {
  unicode.is_letter(char)
    or unicode.is_digit(char)
    or unicode.category(char) is :nonspacing_mark | :spacing_mark | :enclosing_mark
}

fn unmarked_size(marked: [u8]) -> Int { marked.count(byte => byte != mark) }

// Joins words to any just before them, as they'd be if the text were read again.
fn Prose.add(edit self, piece: Piece) {
  if piece is :words(more) and @pieces.last() is some(:words(words)) {
    @pieces[@pieces.size - 1] = :words("{words}{more}")
  } else {
    @pieces.push(piece)
  }
}

// Adds what `source` prints between two offsets.
fn Prose.add_part(edit self, source: Prose, start: Int, end: Int) {
  var at = 0
  for piece in source.pieces {
    size = piece.printed_size()
    (from, to) = (max(start - at, 0), min(end - at, size))
    if from < to { @add(piece.part(from, to)) }
    at += size
  }
}

fn Piece.printed_size(self) -> Int {
  var text = ""
  @print_to(edit text)
  text.size
}

fn Piece.part(self, from: Int, to: Int) -> Piece {
  if self is :words(words) { return :words(words[from..to]) }
  if to - from != @printed_size() { panic("a match doesn't cut into a cross-reference") }
  self
}

// Says whether `parse` would take some of the words for a cross-reference, or reject them as one
// that's miswritten. Two texts that are each fine can make such words when they're spliced.
pub fn Prose.has_false_reference(self) -> Bool {
  @pieces.any(piece => piece is :words(words) and seems_to_refer(words))
}
