const bill = "Section 1 (revision 0). Terms\n(a) A\n"

// Returns the header, and then a record for each batch.
fn lines_of(recorded: [List<Text>]) -> List<Text> {
  var chain = read([], bill).chain, lines: List<Text> = [header(bill)]
  for batch in recorded { lines.push(chain.record(batch)) }
  lines
}

// The last record lies in three sectors.
const batches: List<List<Text>> = [["one"], ["two", "th\tree \"é\""], ["four " + "x".repeat(900)]]

fn sample() -> List<u8> { lines_of(batches).join("").into_bytes() }

test "any amendments read back as they were recorded" (recorded: List<List<Text>>) {
  journal = lines_of(recorded).join("")
  contents = read(journal, bill)
  expect contents.amendments == recorded.flatten() and contents.size == journal.size
}

test "a journal that an earlier release wrote still opens" {
  journal = """
    markup journal 1 a4c1a693c7b02254a19d31c30420adf0000e9ea871e5ce35b9772e5df04aa2a5
    38 d2a2238e ["in section 1, strike (a)"]

    """

  expect lines_of([["in section 1, strike (a)"]]).join("") == journal
  expect read(journal, bill).amendments == ["in section 1, strike (a)"]
}

test "wherever a journal is cut off, it has its whole records, and can be added to" {
  journal = sample()
  for size in 0..=journal.size {
    whole_lines = journal[..size].count(byte => byte == '\n')
    kept = batches[..max(whole_lines - 1, 0)].flatten()
    var contents = read(journal[..size], bill)
    expect contents.amendments == kept
    expect contents.size == lines_of(batches)[..whole_lines].join("").size

    before = if contents.size == 0 {
      header(bill).into_bytes()
    } else {
      copy journal[..contents.size]
    }

    expect read(concat([before, contents.chain.record(["next"])]), bill).amendments
      == kept + ["next"]
  }
}

test "a power cut may lose any sectors of the last record" {
  var journal = sample()
  start = lines_of(batches[..2]).join("").size
  is_lost = [each(false, true), each(false, true), each(false, true)]
  for at in start..journal.size {
    if is_lost[at / 512] { journal[at] = 0 }
  }

  journal.truncate(each(start + 1, 512, 1024, journal.size))
  if journal == sample() { return }
  contents = read(journal, bill)
  expect contents.amendments == batches[..2].flatten() and contents.size == start
}

test "a power cut may lose the header" {
  expect read(List.filled(header(bill).size, u8(0)), bill).size == 0
}

test "a change to any one byte is noticed, even in the last record" {
  journal = sample()
  new_byte: u8? = each(0, '\n', ' ', '9', 'y', 0xff, none)
  for at in 0..journal.size {
    var damaged = copy journal
    if new_byte is some(byte) { damaged[at] = byte } else { _ = damaged.remove(at) }

    // Without its last byte, it has only been cut off.
    if not journal.starts_with(damaged) { expect read(damaged, bill) fails Problem(_) }
  }
}

test "records can't be dropped, repeated or moved" {
  lines = lines_of(batches)
  order: List<Int> = each([0, 2, 3], [0, 1, 3], [0, 1, 2, 3, 3], [0, 2, 1, 3], [0, 1, 3, 2])
  expect read(order.map(at => copy lines[at]).join(""), bill) fails Problem.damaged
}

test "a lost sector that holds more than the last record isn't taken for a crash" {
  var journal = lines_of(List.filled(40, ["in section 1, strike (a)"])).join("").into_bytes()
  sector = each(1..journal.size.ceil_div(512))
  for at in sector * 512..min(sector * 512 + 512, journal.size) { journal[at] = 0 }
  expect read(journal, bill) fails Problem.damaged
}

test "other text at the end isn't taken for a crash" {
  expect read(
    concat([sample(), each("junk", "junk\n", "\n", "12 ab\n", " ")]),
    bill,
  ) fails Problem.damaged
}

test "another bill's journal, and other files, are told apart" {
  expect read(sample(), bill + "(b) B\n") fails Problem.other_bill
  other = each("The committee met at noon.\n", "\n", "x", bill, "\u{0}".repeat(512))
  expect read(other, bill) fails Problem.not_a_journal
}
