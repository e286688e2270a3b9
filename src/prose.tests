fn Prose.printed(self) -> Text {
  var output = ""
  @print_to(edit output)
  output
}

test "only a citation in brackets is a cross-reference" {
  text = "See [section 2(aa)], [section 3(b), struck] and section 501(c) of the Code [sic]."
  expect parse(text).citations() == [Citation { section: 2, position: 26 }]
  expect parse(text).printed() == text
}

test "text that begins like a cross-reference has to be one" {
  text =
    each("[section 2]", "[section (a)]", "[section 2(ab)]", "[section 2(a)", "[section 2(a)(1)]")
  expect parse("See {text}.") fails Malformed { .. }
}

test "a cross-reference that's spelled another way is refused, and not left to go stale" {
  lead = each("", " ", "\t", "\u{a0}", "\u{200b}", "*")
  word = each("section", "Section", "SECTION", "sections", "Sec.", "§", "§§")
  gap = each(" ", "", "\t", "\u{a0}")
  text = "[{lead}{word}{gap}2(d)]"
  if text == "[section 2(d)]" { return }

  context = each("", "See [section 1(a)] and ", "[sic] [")
  expect parse("{context}{text} applies.") fails Malformed {
    message: "a cross-reference has to be written like [section 2(d)]",
  }
}

test "a designation in other brackets is refused, whatever law it's about" {
  text = each("[sectional 2(d)]", "[second 2(d)]", "[26 U.S.C. 501(c)]", "[(d)]", "[a [b (d)] c]")
  expect parse(text) fails Malformed {
    message: "a cross-reference has to be written like [section 2(d)]",
  }
}

test "other text in brackets is left alone" {
  text = each(
    "[Section repealed]",
    "[Section] 2(d)",
    "[sectional 2]",
    "[second 2]",
    "[Reserved (2027)]",
    "Section 2(d) [",
  )

  expect parse(text).pieces == [:words(text)]
}

test "a section number that's too large is refused" {
  expect parse("[section 99999999999999999999(a)]") fails Malformed { .. }
}

test "text can't be blank, or draw a paragraph of its own" {
  expect parse(each("", " \t", "x\r(a) y", "x\n(a) y", "x\u{1b}[2K")) fails Malformed { .. }
}

test "references into the amended section follow their paragraphs" {
  var prose = parse("[section 2(a)] [section 2(b)] [section 2(c)] [section 3(c)]")
  prose.follow(Moves { section: 2, destinations: [0, none, 1] })
  expect prose.printed() == "[section 2(a)] [section 2(b), struck] [section 2(b)] [section 3(c)]"
}

test "a struck reference stays struck" {
  var prose = parse("[section 2(a), struck]")
  prose.follow(Moves { section: 2, destinations: [1, 0] })
  expect prose.printed() == "[section 2(a), struck]"
}

test "any text that's accepted reads back the same once it's printed" (text: Text) {
  prose = parse(text) catch Malformed(_) { return }
  expect parse(prose.printed()) == prose
}
