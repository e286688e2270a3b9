fn reprinted(text: Str) -> Text {
  bill = parse(text)
  assemble(bill.title, bill.sections.map(each => each.printed()))
}

const sample = """
  A bill
  to light the harbors.

  Section 101 (revision 3). Lamps
  (a) A lamp is as in [section 7(a)].
  (b) See [section 7(z), struck].

  Section 7 (revision 0). Terms
  (a) A "lamp" is a light.

  Section 8 (revision 1). Reserved

  """

expect reprinted(sample) == sample

test "blank lines, indents and CR LF don't matter, and the revision may be left out" {
  expect reprinted("\r\n  Section 1.  Terms \r\n\r\n\t(a)   A \r\n")
    == "Section 1 (revision 0). Terms\n(a) A\n"
}

fn expect_refused(text: Str, line_number: Int?, message: Str) {
  _ = parse(text) catch e {
    expect e == BadBill { line_number, message }
    return
  }

  expect false
}

test "a bill can't start with a gap or a repeat" {
  expect_refused("Section 1. T\n(b) B", 2, "expected (a), but found (b)")
  expect_refused("Section 1. T\n(a) A\n(c) C", 3, "expected (b), but found (c)")
  expect_refused("Section 1. T\n(a) A\n(a) A", 3, "expected (b), but found (a)")
  expect_refused("Section 1. T\nSection 1. U", 2, "there's already a section 1")
}

test "a bill can't start with a cross-reference that's broken, or couldn't be kept up" {
  expect_refused("Section 1. T\n(a) [section 1(b)]", 2, "can't find section 1(b)")
  expect_refused("Section 1. T\n(a) [section 2(a)]", 2, "can't find section 2(a)")
  expect_refused("Section 1. [section 1(a)]", 1, "only a paragraph can have a cross-reference")
  expect_refused("[section 1(a)]\nSection 1. T", 1, "only a paragraph can have a cross-reference")
}

test "a bill can't start with a cross-reference that's spelled another way" {
  near_miss = each("[Section 1(a)]", "[ section 1(a)]")
  misplaced = "only a paragraph can have a cross-reference"
  expect_refused("Section 1. {near_miss}", 1, misplaced)
  expect_refused("{near_miss}\nSection 1. T", 1, misplaced)
  expect_refused(
    "Section 1. T\n(a) {near_miss} applies.",
    2,
    "a cross-reference has to be written like [section 2(d)]",
  )
}

test "a title is rejected at the line that closes its brackets around a designation" {
  text = "A bill [sic] [to amend\nparagraph (b)\nof the Act]\nSection 1. T"
  expect_refused(text, 3, "only a paragraph can have a cross-reference")
}

test "no line is dropped for being out of place" {
  expect_refused("", none, "the bill has no sections")
  expect_refused("(a) A\nSection 1. T", 1, "a paragraph has to be in a section")
  expect_refused("Section 1. T\n(a) A\nmore", 3, "expected a designation, such as (c) or (bb)")
  expect_refused("Section 1.", 1, "expected a heading, such as: Section 2. Definitions")
}

test "a gap or a repeat can't pass for the title" {
  expect_refused("Sec. 1. T\n(b) B\n(b) B\nSection 2. U", 2, "a paragraph has to be in a section")
}

type NearPosition = Int where 0 <= it < 100

test "no designation can come before the first heading" (position: NearPosition) {
  line = each("", "  ") + designation.label(position) + each(" Text", "Text", "")
  expect_refused("A bill\n{line}\nSection 1. T", 2, "a paragraph has to be in a section")
}

test "a title can have other text in parentheses" {
  text = each("(as introduced)", "(H.R. 1)", "(2027)", "(a") + "\n\nSection 1 (revision 0). T\n"
  expect reprinted(text) == text
}

test "a damaged bill is refused, or else reads back as it's printed" (at: u16, new_byte: u8?) {
  var damaged = copy sample.bytes
  index = Int(at) % damaged.size
  if new_byte is some(byte) { damaged[index] = byte } else { damaged.truncate(index) }
  printed = reprinted(damaged.utf8_lossy()) catch BadBill(_) { return }
  expect reprinted(printed) == printed
}

// What drawn text is made of. No line of it begins with a designation.
table Fragment | written: Str     | holds_designation: Bool {
  open         | "["              | false
  close        | "]"              | false
  reference    | "[section 1(a)]" | true
  letter       | "(d)"            | true
  doubled      | "(aa)"           | true
  enclosed     | "(see (b)(1))"   | true
  look_alikes  | "(2027)(ab)()"   | false
  unclosed     | "(c "            | false
  words        | " see 2"         | false
  line_break   | "\nand "         | false
}

// Says whether there's a designation after a "[" and before a "]", with no other bracket between.
fn has_bracketed_designation(fragments: [Fragment]) -> Bool {
  for at, fragment in fragments {
    before = fragments[..at].last_where(other => other is :open | :close | :reference)
    after = fragments[at..].first_where(other => other is :open | :close | :reference)
    if fragment.holds_designation and before is some(:open) and after is some(:close) {
      return true
    }
  }

  false
}

fn is_accepted(text: Str) -> Bool {
  _ = parse(text) catch BadBill(_) { return false }
  true
}

test "text is rejected just when a designation in its brackets could go stale" (
  before: List<Fragment>,
  inside: List<Fragment>,
  after: List<Fragment>,
) {
  fragments = before + [:open] + inside + [:close] + after
  lines = "Text " + fragments.map(fragment => copy fragment.written).join("")
  line = lines.replace("\n", " ")
  can_be_paragraph = not has_bracketed_designation(fragments)
  expect is_accepted("Section 1. T\n(a) {line}") == can_be_paragraph

  // Nothing in a heading or a title is ever updated.
  can_be_fixed = can_be_paragraph and not fragments.has(:reference)
  expect is_accepted("Section 1. {line}\n(a) A") == can_be_fixed
  expect is_accepted("{lines}\nSection 1. T\n(a) A") == can_be_fixed
}
