// What's in a journal: a line that identifies the bill, and then a record for each batch of
// amendments, in the order that they were applied.
//
//     markup journal 1 9f86d081…
//     38 5d2a6c1e ["in section 2, strike (c)"]
//
// A record gives the size of the rest of its line, and then a checksum. That covers the earlier
// records too, so none can be dropped, repeated or moved.
import codec
import crc
import json
import sha256

const magic = "markup journal 1 "

// A disk writes this many bytes at once, or a multiple of it.
const sector_size = 512

pub table Problem | message: Str {
  not_a_journal   | "isn't a journal"
  other_bill      | "was started from a different bill"
  damaged         | "is damaged"
}

pub fn header(bill: Str) -> Text { "{magic}{codec.hex(sha256.sha256(bill))}\n" }

// The checksum of a journal so far.
pub type Chain { checksum: u32 }

// Returns the record that adds these amendments to the journal.
pub fn Chain.record(edit self, amendments: List<Text>) -> Text { @framed(json.encode(amendments)) }

fn Chain.framed(edit self, batch: Str) -> Text {
  @checksum = crc.crc32c(@checksum, batch)
  rest = "{codec.hex(@checksum.be_bytes())} {batch}\n"
  "{rest.size} {rest}"
}

// Returns the amendments, if the line is just the record that would come next.
fn Chain.read(edit self, line: [u8]) -> List<Text>? {
  text = try line.utf8()
  batch = text[try text.find('[')..].trim_suffix("\n")
  var next = copy self
  if next.framed(batch) != text { return none }
  self = next
  json.try_decode<List<Text>>(batch)
}

// `size` is where the last whole line ends. It's 0 if the header has still to be written.
pub data Contents { amendments: List<Text>, size: Size, chain: Chain }

// Reads a journal of this bill, leaving out what a crash left of its last line.
pub fn read(bytes: [u8], bill: Str) -> Contents {
  expected = header(bill)
  var chain = Chain { checksum: crc.crc32c(0, expected) }, amendments = List<Text>()
  if not bytes.starts_with(expected) {
    is_unwritten = bytes.size <= expected.size and bytes.all(byte => byte == 0)
    if is_unwritten or expected.bytes.starts_with(bytes) {
      return Contents { amendments, size: 0, chain }
    }

    fail if bytes.starts_with(magic) { Problem.other_bill } else { Problem.not_a_journal }
  }

  var size = expected.size
  while bytes[size..].find('\n') is some(end)
      and chain.read(bytes[size..size + end + 1]) is some(batch) {
    amendments.append(batch)
    size += end + 1
  }

  if not could_be_torn(bytes[size..], size) { fail Problem.damaged }
  Contents { amendments, size, chain }
}

// Says whether `tail`, which begins at the offset `start`, could be what a crash left of a record.
// Each is synced before the next is written, so there's at most one. It may be cut short, and after
// a power cut any of its sectors may be zeros. Anything else may hide an amendment that was
// answered as applied.
fn could_be_torn(tail: [u8], start: Size) -> Bool {
  has_zeros = tail.has(0)
  if tail.find('\n') is some(end) and (end + 1 < tail.size or not has_zeros) { return false }

  (digits, rest) = tail[..tail.find_or_end(0)].cut(' ')
  if not digits.all(byte => byte.is_digit()) { return false }
  if rest is not none {
    stated = digits.parse_digits(10) else return false
    found = tail.size - digits.size - 1
    if found > stated or (found == stated and not has_zeros) { return false }
  }

  first_size = min(sector_size - start % sector_size, tail.size)
  is_whole_or_lost(tail[..first_size])
    and tail[first_size..].chunks(sector_size).all(is_whole_or_lost)
}

// A record has no zeros of its own.
fn is_whole_or_lost(sector: [u8]) -> Bool { not sector.has(0) or sector.all(byte => byte == 0) }
