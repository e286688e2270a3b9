fn Prose.printed(self) -> Text {
  var output = ""
  @print_to(edit output)
  output
}

test "only a citation in brackets is a cross-reference" {
  text = "See [section 2(aa)], [section 3(b), struck] and section 501(c) of the Code [sic]."
  expect parse(text).citations() == [Citation { section: 2, position: 26 }]
  expect parse(text).printed() == text
}

test "text that begins like a cross-reference has to be one" {
  text =
    each("[section 2]", "[section (a)]", "[section 2(ab)]", "[section 2(a)", "[section 2(a)(1)]")
  expect parse("See {text}.") fails Malformed { .. }
}

test "a cross-reference that's spelled another way is refused, and not left to go stale" {
  lead = each("", " ", "\t", "\u{a0}", "\u{200b}", "*")
  word = each("section", "Section", "SECTION", "sections", "Sec.", "§", "§§")
  gap = each(" ", "", "\t", "\u{a0}")
  text = "[{lead}{word}{gap}2(d)]"
  if text == "[section 2(d)]" { return }

  context = each("", "See [section 1(a)] and ", "[sic] [")
  expect parse("{context}{text} applies.") fails Malformed {
    message: "a cross-reference has to be written like [section 2(d)]",
  }
}

test "a designation in other brackets is refused, whatever law it's about" {
  text = each("[sectional 2(d)]", "[second 2(d)]", "[26 U.S.C. 501(c)]", "[(d)]", "[a [b (d)] c]")
  expect parse(text) fails Malformed {
    message: "a cross-reference has to be written like [section 2(d)]",
  }
}

test "other text in brackets is left alone" {
  text = each(
    "[Section repealed]",
    "[Section] 2(d)",
    "[sectional 2]",
    "[second 2]",
    "[Reserved (2027)]",
    "Section 2(d) [",
  )

  expect parse(text).pieces == [:words(text)]
}

test "a section number that's too large is refused" {
  expect parse("[section 99999999999999999999(a)]") fails Malformed { .. }
}

test "text can't be blank, or draw a paragraph of its own" {
  expect parse(each("", " \t", "x\r(a) y", "x\n(a) y", "x\u{1b}[2K")) fails Malformed { .. }
}

test "references into the amended section follow their paragraphs" {
  var prose = parse("[section 2(a)] [section 2(b)] [section 2(c)] [section 3(c)]")
  prose.follow(Moves { section: 2, destinations: [0, none, 1] })
  expect prose.printed() == "[section 2(a)] [section 2(b), struck] [section 2(b)] [section 3(c)]"
}

test "a struck reference stays struck" {
  var prose = parse("[section 2(a), struck]")
  prose.follow(Moves { section: 2, destinations: [1, 0] })
  expect prose.printed() == "[section 2(a), struck]"
}

test "any text that's accepted reads back the same once it's printed" (text: Text) {
  prose = parse(text) catch Malformed(_) { return }
  expect parse(prose.printed()) == prose
}

// Returns the text after the replacement, or why there was none.
fn replaced(text: Str, sought: Str, new: Str) -> Text {
  var prose = parse(text)
  prose.replace(parse(sought), parse(new)) catch Mismatch(mismatch) { return mismatch.name }
  if prose.has_false_reference() { return "false reference" }
  expect parse(prose.printed()) == prose
  prose.printed()
}

test "words are replaced if they're there just once, as whole words" {
  (text, sought, expected) = each(
    ("Pay 30 of 300.", "30", "Pay X of 300."),
    ("Pay 130 or 300.", "30", "absent"),
    ("Pay 1,300.", "300", "absent"),
    ("Pay 1, 300 or 2.", "300", "Pay 1, X or 2."),
    ("Pay 1,,300.", "300", "Pay 1,,X."),
    ("See No.5.", "5", "See No.X."),
    ("A fee¹ is due", "fee", "A X¹ is due"),
    ("The fee", "The", "X fee"),
    ("The fee", "fee", "The X"),
    ("The fee", "The fee", "X"),
    ("The fee", "the", "absent"),
    ("The fee", "The  fee", "absent"),
    ("At dusk.", ".", "At duskX"),
    ("A fee, a fee", "fee", "repeated"),
    ("that that that", "that that", "repeated"),
    ("§§§", "§§", "repeated"),
    ("ba a a", "a a", "ba X"),
    ("café or caf", "caf", "café or X"),
    ("cafe\u{301}", "cafe", "absent"),
    ("٣٠٠", "٣٠", "absent"),
    ("“fee”—due", "fee", "“X”—due"),
  )

  expect replaced(text, sought, "X") == expected
}

test "a cross-reference is matched whole or not at all" {
  text = "Pay 2 as in[section 2(a)], not [section 2(b), struck]."
  expect replaced(text, each("section", "(a)", "2(a)", "a", "struck", "in[", "], not"), "X")
    == "absent"
  expect replaced(text, each("[section 2(b)]", "[section 2(a), struck]"), "X") == "absent"
  expect replaced(text, "2", "3") == "Pay 3 as in[section 2(a)], not [section 2(b), struck]."
  expect replaced(text, "in[section 2(a)], not", "X") == "Pay 2 as X [section 2(b), struck]."
  expect replaced(text, "[section 2(b), struck]", "[section 1(aa)]")
    == "Pay 2 as in[section 2(a)], not [section 1(aa)]."
}

test "a replacement can splice together words that pass for a cross-reference" {
  (text, sought, new) = each(
    ("Lamps [sic]", "sic", "see (c)"),
    ("Lamps [sic]", "sic", "section 2(c)"),
    ("Lamps [Part 2]", "Part", "Sec."),
    ("Lamps (see (c)]", "(see", "[see"),
    ("[see (c) and [section 2(d)]]", "[section 2(d)]", "below"),
  )

  expect replaced(text, sought, new) == "false reference"
}

// Each of these is a character or a cross-reference, and so is never cut in two.
table Atom    | text: Str                | kind: Kind {
  letter      | "a"                      | :letter
  accented    | "é"                      | :letter
  soft_hyphen | "\u{ad}"                 | :letter
  digit       | "2"                      | :digit
  half        | "½"                      | :digit
  comma       | ","                      | :separator
  period      | "."                      | :separator
  colon       | ":"                      | :separator
  slash       | "/"                      | :separator
  space       | " "                      | :other
  dash        | "—"                      | :other
  open        | "["                      | :other
  close       | "]"                      | :other
  left        | "("                      | :other
  right       | ")"                      | :other
  cited       | "[section 2(a)]"         | :other
  struck      | "[section 2(a), struck]" | :other
}

type Kind = letter | digit | separator | other

fn counts_as_letter_or_digit(atoms: [Atom], at: Int) -> Bool {
  match atoms.get(at)?.kind {
    some(:letter | :digit) => true
    some(:separator) => [at - 1, at + 1].all(beside => atoms.get(beside)?.kind is some(:digit))
    else => false
  }
}

type Atoms = List<Atom> where it.size <= 12

fn text_of(atoms: [Atom]) -> Text { atoms.map(atom => atom.text).join("") }

fn is_prose(text: Str) -> Bool {
  _ = parse(text) catch Malformed(_) { return false }
  text == text.trim()
}

test "a replacement does what trying every place in turn would" (
  before: Atoms,
  sought: Atoms,
  after: Atoms,
  new: Atoms,
) {
  part = sought.first_items(each(1, 2, 12))
  atoms = before + part + after
  if not [text_of(atoms), text_of(part), text_of(new)].all(text => is_prose(text)) { return }

  is_edge = List.filled_by(
    atoms.size + 1,
    at => not (counts_as_letter_or_digit(atoms, at - 1) and counts_as_letter_or_digit(atoms, at)),
  )

  places = List
    .filled_by(atoms.size - part.size + 1, at => at)
    .filter(at => atoms[at..at + part.size] == part and is_edge[at] and is_edge[at + part.size])

  expect replaced(text_of(atoms), text_of(part), text_of(new)) == match places {
    [] => "absent"
    [at] => {
      spliced = text_of(atoms[..at]) + text_of(new) + text_of(atoms[at + part.size..])
      if is_prose(spliced) { spliced } else { "false reference" }
    }
    else => "repeated"
  }
}

table Numeral         | text: Str {
  five                | "5"
  thirty              | "30"
  thousands           | "000"
  arabic              | "٣٠"
  half                | "½"
  mixed               | "2⅞"
  with_fraction_slash | "3\u{2044}16"
  malayalam           | "൩൴"
}

type Separator = Atom where it.kind is :separator
type MoreNumerals = List<(Separator, Numeral)> where it.size <= 3

// The harm: whatever is quoted, a figure is replaced whole or left as it was.
test "a figure can be replaced, but no part of it can" (first: Numeral, more: MoreNumerals) {
  figure = first.text + more.map(((between, numeral)) => between.text + numeral.text).join("")
  text = "Pay ${figure} now"
  expect replaced("Pay ${figure}, now.", figure, "X") == "Pay $X, now."

  offsets =
    List.filled_by(text.size + 1, at => at).filter(at => text.bytes[..at].utf8() is not none)
  for index, start in offsets {
    for end in offsets[index + 1..] {
      if text[start..end].is_blank() { continue }
      result = replaced(text, text[start..end], "X")
      is_gone = result.bytes.all(byte => "Pay $Xnow".has(byte))
      expect result is "absent" | "repeated" or result.contains(figure) or is_gone
    }
  }
}
