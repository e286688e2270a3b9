// Makes section 2, with one paragraph for each word.
pub fn section_of(words: Str) -> Section {
  Section.new(2, "Terms", 0, words.words().map(word => prose.parse(word)))
}

pub fn words_of(section: Section) -> Text {
  section.printed().lines()[1..].map(line => line.cut(' ').1 else panic("no text")).join(" ")
}

pub fn at(letters: Str) -> Position {
  designation.position_of(letters) else panic("no designation")
}

pub fn cite(letters: Str) -> Citation { Citation { section: 2, position: at(letters) } }

fn only(letters: Str) -> Run { Run { first: at(letters), last: at(letters) } }

pub fn change(
  strike: Str = "",
  redesignate: [(Str, Str)] = [],
  insert: [(Position?, Str)] = [],
  replace: [(Str, Str, Str)] = [],
  revision: Revision = 0,
) -> Change {
  var fates = Fates()
  for letters in strike.words() { fates.add(only(letters), none) }
  for (from, to) in redesignate { fates.add(only(from), only(to)) }
  insertions = insert.map(((after, text)) => Insertion { after, prose: prose.parse(text) })
  replacements = replace.map(((letters, sought, new)) => Replacement {
    position: at(letters),
    sought: prose.parse(sought),
    new: prose.parse(new),
    drafted: Quotation { words: sought, paragraph: cite(letters), revision },
  })

  Change { section: 2, drafted_against: revision, fates, insertions, replacements }
}

test "strike (c) and redesignate (d) through (f) as (c) through (e)" {
  stated = change(strike: "c", redesignate: [("d", "c"), ("e", "d"), ("f", "e")])

  // The paragraphs close up whether or not the amendment says so.
  amended = section_of("A B C D E F").amended(each(stated, change(strike: "c")))
  expect amended.section.printed()
    == "Section 2 (revision 1). Terms\n(a) A\n(b) B\n(c) D\n(d) E\n(e) F\n"
  expect amended.moves.destinations == [0, 1, none, 2, 3, 4]
}

test "new paragraphs go where they're told, in the order given" {
  inserts =
    change(strike: "c", insert: [(at("b"), "X"), (none, "W"), (at("c"), "Z"), (at("b"), "Y")])
  expect words_of(section_of("A B C D").amended(inserts).section) == "W A B X Y Z D"
}

test "a new paragraph isn't put after one that takes the named paragraph's place" {
  start = section_of("A B C D")
  traded = change(redesignate: [("a", "d"), ("c", "a")], insert: [(at("a"), "X")])
  expect start.amended(traded) fails Refusal.would_misplace(cite("a"))

  // "B D X C" would have X after neither the old (c) nor the new one.
  shuffled = change(strike: "a", redesignate: [("c", "d"), ("d", "b")], insert: [(at("c"), "X")])
  expect start.amended(shuffled) fails Refusal.would_misplace(cite("c"))
}

test "a new paragraph can follow one whose redesignation only closes up" {
  closed = change(strike: "a", redesignate: [("b", "a"), ("c", "c")], insert: [(at("b"), "X")])
  expect words_of(section_of("A B C").amended(closed).section) == "B X C"
}

test "a section can be emptied and filled again" {
  empty = section_of("A B").amended(change(strike: "a b")).section
  expect words_of(empty.amended(change(insert: [(none, "X")])).section) == "X"
}

test "an insertion pushes (z) on to (aa)" {
  amended = section_of("P ".repeat(25) + "Z").amended(change(insert: [(at("a"), "X")]))
  expect amended.section.printed().ends_with("(z) P\n(aa) Z\n")
}

test "paragraphs can trade places, but can't collide or leave a gap" {
  start = section_of("A B C")
  expect words_of(start.amended(change(redesignate: [("a", "c"), ("c", "a")])).section) == "C B A"
  expect start.amended(change(redesignate: [("a", "c")])) fails Refusal.would_repeat(cite("c"))
  expect start.amended(change(redesignate: [("c", "d")])) fails Refusal.would_leave_gap(cite("d"))
}

test "a designation that was struck, was moved or never existed is refused" {
  now = section_of("A B C D").amended(change(strike: "b")).section
  gone = each("b", "c", "d", "e")
  stale = each(
    change(strike: gone),
    change(redesignate: [(gone, "a")]),
    change(insert: [(at(gone), "X")]),
    change(replace: [(gone, "C", "X")]),
  )

  expect now.amended(stale) fails Refusal.not_found(cite(gone), 0)
}

test "an old draft still applies to paragraphs that haven't moved" {
  replaced = section_of("A B C").amended(change(strike: "b", insert: [(at("b"), "X")])).section
  expect words_of(replaced.amended(change(strike: "a c")).section) == "X"
  expect replaced.amended(change(strike: "b")) fails Refusal.not_found(cite("b"), 0)
  expect words_of(replaced.amended(change(strike: "b", revision: 1)).section) == "A C"
}

test "a draft can't be against a revision that's still to come" {
  early = each(change(strike: "a", revision: 1), change(insert: [(none, "X")], revision: 1))
  expect section_of("A").amended(early) fails Refusal.no_such_revision(2, 1)
}

test "a section that began too long can shrink, but can't grow back" {
  shorter = section_of("P ".repeat(1003)).amended(change(strike: "a b", insert: [(none, "X")]))
  expect shorter.section.paragraphs.size == 1002
  expect shorter.section.amended(change(insert: [(none, "Y")])) fails Refusal.too_long(2)
}

test "the highest revision number isn't passed" {
  last = Section.new(2, "Terms", Int.max_value(), [])
  expect last.amended(change(insert: [(none, "X")])) fails Refusal.out_of_revisions(2)
}

test "replacements are made in the order given, and move nothing" {
  replacing = change(replace: [("b", "B", "X-Y"), ("a", "A", "X"), ("b", "X", "Z")])
  amended = section_of("A B C").amended(replacing)
  expect words_of(amended.section) == "X Z-Y C" and amended.moves.destinations == [0, 1, 2]
  expect words_of(amended.section.amended(change(strike: "b")).section) == "X C"
}

test "a paragraph whose words are replaced can be redesignated, or have one inserted after it" {
  start = section_of("A B C")
  traded = change(redesignate: [("a", "c"), ("c", "a")], replace: [("a", "A", "X")])
  expect words_of(start.amended(traded).section) == "C B X"

  inserted = change(strike: "a", insert: [(at("b"), "B")], replace: [("b", "B", "X")])
  expect words_of(start.amended(inserted).section) == "X B C"
}

test "brackets are judged once all the replacements are made" {
  start = section_of("[A]")
  opened = ("a", "A", "(c)")
  expect start.amended(change(replace: [opened])) fails Refusal.cant_replace(_, :false_reference)
  expect words_of(start.amended(change(replace: [opened, ("a", "[", "<")])).section) == "<(c)]"
}
