// Replaces a few words in a paragraph's text.
part of prose

pub type Mismatch = absent | repeated

// Replaces `sought`, which has to be in the text just once. A match can't begin or end between two
// letters or digits, inside a figure such as 30,000 or inside a cross-reference.
pub fn Prose.replace(edit self, sought: Prose, new: Prose) {
  claim if fails { self == old self }

  // The new words stand where the old ones did, and all that's before and after them is unchanged.
  claim if succeeds {
    any at in 0..=@spelled().size {
      is_at(new.spelled(), @spelled(), at)
        and (old self).spelled() == spliced(@spelled(), at, new.spelled().size, sought.spelled())
    }
  }

  claim every piece in @pieces {
    piece is :words(_) or (old @pieces).has(piece) or new.pieces.has(piece)
  }

  (start, end) = @find_once(sought)
  var joined = Prose { pieces: [] }
  joined.add_part(self, 0, start)
  joined.add_part(new, 0, new.printed_size())
  joined.add_part(self, end, @printed_size())
  self = joined
}

pub spec fn is_at(part: [u8], text: [u8], at: Int) -> Bool {
  0 <= at and at + part.size <= text.size and text[at..at + part.size] == part
}

// The text, with `part` in place of the `size` bytes at `at`.
pub spec fn spliced(text: [u8], at: Int, size: Int, part: [u8]) -> [u8] {
  require 0 <= at <= at + size <= text.size

  text[..at] + part + text[at + size..]
}

// Returns the offsets in the printed text at which the match begins and ends.
fn Prose.find_once(self, sought: Prose) -> (Int, Int) {
  claim if succeeds {
    is_at(sought.spelled(), @spelled(), result.0) and result.1 == result.0 + sought.spelled().size
  }

  (text, pattern) = (@marked(), sought.marked())
  at = text.bytes.find_bytes(pattern) else fail Mismatch.absent
  if text.bytes[at + 1..].contains(pattern) { fail Mismatch.repeated }
  spec (before, after) = (text.bytes[..at], text.bytes[at + pattern.size..])
  prove text.bytes == before + pattern.bytes + after
  start = unmarked_size(text.bytes[..at])
  (start, start + unmarked_size(pattern))
}

// No paragraph has this character of its own.
const mark = '\n'

// Prints the text with a mark wherever a match may begin or end. A plain search of that finds only
// whole matches, and so takes linear time however many near misses there are.
fn Prose.marked(self) -> Text {
  claim unmarked(result.bytes) == @spelled()

  var text = ""
  for index, piece in @pieces {
    invariant unmarked(text.bytes) == @pieces[..index].flat_map(each => each.spelled())

    if piece is :words(words) {
      add_marked(edit text, words)
    } else {
      text.push(mark)
      piece.print_to(edit text)
    }
  }

  text.push(mark)
  text
}

fn add_marked(edit text: Text, words: Str) {
  claim unmarked(text.bytes) == unmarked((old text).bytes) + unmarked(words.bytes)

  var was_in_word = false, previous = ' ', end = 0
  for char in words.chars {
    invariant unmarked(text.bytes) + unmarked(_rest.bytes)
      == unmarked((old text).bytes) + unmarked(words.bytes)

    end += char.utf8_size()
    is_in_word = match char {
      'a'..='z' | 'A'..='Z' | '0'..='9' => true
      ',' | '.' | ':' | '/' => is_digit(previous) and starts_with_digit(words[end..])
      else => char.utf8_size() > 1 and (is_letter(char) or is_digit(char))
    }

    if not (was_in_word and is_in_word) { text.push(mark) }
    text.push_char(char)
    was_in_word = is_in_word
    previous = char
  }
}

const soft_hyphen = '\u{ad}'

// An accent may be a character of its own, and belongs to the letter before it.
fn is_letter(char: Char) -> Bool {
  unicode.is_letter(char)
    or char == soft_hyphen
    or unicode.category(char) is :nonspacing_mark | :spacing_mark | :enclosing_mark
}

fn starts_with_digit(text: Str) -> Bool {
  text.bytes.decode_char(0) is some((first, _)) and is_digit(first)
}

fn is_digit(char: Char) -> Bool { unicode.is_digit(char) or is_fraction(char) }

// Unicode's category for these also has footnote marks and circled numbers, so they're listed.
table is_fraction(char: Char) -> Bool {
  '¼'..='¾' or '⅐'..='⅟' or '↉'            => true
  '\u{2044}'                               => true  // The fraction slash
  '\u{9f4}'..='\u{9f9}'                    => true  // Bengali
  '\u{b72}'..='\u{b77}'                    => true  // Oriya
  '\u{c78}'..='\u{c7e}'                    => true  // Telugu
  '\u{d58}'..='\u{d5e}'                    => true  // Malayalam
  '\u{d73}'..='\u{d78}'                    => true  // Malayalam
  '\u{f2a}'..='\u{f33}'                    => true  // Tibetan
  '\u{2cfd}'                               => true  // Coptic
  '\u{a830}'..='\u{a835}'                  => true  // North Indic
  '\u{10140}'..='\u{10141}'                => true  // Attic
  '\u{10175}'..='\u{10178}' or '\u{1018b}' => true  // Greek
  '\u{109bc}'..='\u{109bd}'                => true  // Meroitic
  '\u{109f6}'..='\u{109ff}'                => true  // Meroitic
  '\u{10a48}'                              => true  // Kharoshthi
  '\u{10e7b}'..='\u{10e7e}'                => true  // Rumi
  '\u{10f26}'                              => true  // Old Sogdian
  '\u{11fc0}'..='\u{11fd4}'                => true  // Tamil
  '\u{1245a}'..='\u{12466}'                => true  // Cuneiform
  '\u{1ecad}'..='\u{1ecaf}'                => true  // Indic Siyaq
  '\u{1ed3c}'..='\u{1ed3d}'                => true  // Ottoman Siyaq
  else                                     => false
}

spec fn unmarked(marked: [u8]) -> [u8] { marked.filter(byte => byte != mark) }

fn unmarked_size(marked: [u8]) -> Int {
  claim result == unmarked(marked).size

  marked.count(byte => byte != mark)
}

// Joins words to any just before them, as they'd be if the text were read again.
fn Prose.add(edit self, piece: Piece) {
  claim @spelled() == (old self).spelled() + piece.spelled()
  claim every each in @pieces {
    each is :words(_) or (old @pieces).has(each) or each == piece
  }

  if piece is :words(more) and @pieces.last() is some(:words(words)) {
    @pieces[@pieces.size - 1] = :words("{words}{more}")
  } else {
    @pieces.push(piece)
  }
}

// Adds what `source` prints between two offsets.
fn Prose.add_part(edit self, source: Prose, start: Int, end: Int) {
  proved require 0 <= start <= end <= source.spelled().size

  claim @spelled() == (old self).spelled() + source.spelled()[start..end]
  claim every piece in @pieces {
    piece is :words(_) or (old @pieces).has(piece) or source.pieces.has(piece)
  }

  var at = 0
  for index, piece in source.pieces {
    invariant at == source.pieces[..index].flat_map(each => each.spelled()).size
    invariant @spelled() == (old self).spelled() + source.spelled()[min(start, at)..min(end, at)]

    size = piece.printed_size()
    (from, to) = (max(start - at, 0), min(end - at, size))
    if from < to { @add(piece.part(from, to)) }
    at += size
  }
}

fn Prose.printed_size(self) -> Int {
  claim result == @spelled().size

  var text = ""
  @print_to(edit text)
  text.size
}

fn Piece.printed_size(self) -> Int {
  claim result == @spelled().size

  var text = ""
  @print_to(edit text)
  text.size
}

fn Piece.part(self, from: Int, to: Int) -> Piece {
  proved require 0 <= from <= to <= @spelled().size

  claim result.spelled() == @spelled()[from..to]
  claim result is :words(_) or result == self

  if self is :words(words) { return :words(words[from..to]) }
  if to - from != @printed_size() { panic("a match doesn't cut into a cross-reference") }
  self
}

// Says whether `parse` would take some of the words for a cross-reference, or reject them as one
// that's miswritten. Two texts that are each fine can make such words when they're spliced.
pub fn Prose.has_false_reference(self) -> Bool {
  @pieces.any(piece => piece is :words(words) and seems_to_refer(words))
}
