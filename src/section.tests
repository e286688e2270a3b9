// Makes section 2, with one paragraph for each word.
fn section_of(words: Str) -> Section {
  Section.new(2, "Terms", 0, words.words().map(word => prose.parse(word)))
}

fn Section.words(self) -> Text {
  @printed().lines()[1..].map(line => line.cut(' ').1 else panic("no text")).join(" ")
}

fn at(letters: Str) -> Position {
  designation.position_of(letters) else panic("no designation")
}

fn cite(letters: Str) -> Citation { Citation { section: 2, position: at(letters) } }

fn only(letters: Str) -> Run { Run { first: at(letters), last: at(letters) } }

fn change(
  strike: Str = "",
  redesignate: [(Str, Str)] = [],
  insert: [(Position?, Str)] = [],
  reword: [(Str, Str, Str)] = [],
  revision: Revision = 0,
) -> Change {
  var fates = Fates()
  for letters in strike.words() { fates.add(only(letters), none) }
  for (from, to) in redesignate { fates.add(only(from), only(to)) }
  insertions = insert.map(((after, text)) => Insertion { after, prose: prose.parse(text) })
  replacements = reword.map(((letters, sought, new)) => Replacement {
    position: at(letters),
    sought: prose.parse(sought),
    new: prose.parse(new),
    drafted: Quotation { words: sought, paragraph: cite(letters), revision },
  })

  Change { section: 2, drafted_against: revision, fates, insertions, replacements }
}

test "strike (c) and redesignate (d) through (f) as (c) through (e)" {
  stated = change(strike: "c", redesignate: [("d", "c"), ("e", "d"), ("f", "e")])

  // The paragraphs close up whether or not the amendment says so.
  amended = section_of("A B C D E F").amended(each(stated, change(strike: "c")))
  expect amended.section.printed()
    == "Section 2 (revision 1). Terms\n(a) A\n(b) B\n(c) D\n(d) E\n(e) F\n"
  expect amended.moves.destinations == [0, 1, none, 2, 3, 4]
}

test "new paragraphs go where they're told, in the order given" {
  inserts =
    change(strike: "c", insert: [(at("b"), "X"), (none, "W"), (at("c"), "Z"), (at("b"), "Y")])
  expect section_of("A B C D").amended(inserts).section.words() == "W A B X Y Z D"
}

test "a new paragraph isn't put after one that takes the named paragraph's place" {
  start = section_of("A B C D")
  traded = change(redesignate: [("a", "d"), ("c", "a")], insert: [(at("a"), "X")])
  expect start.amended(traded) fails Refusal.would_misplace(cite("a"))

  // "B D X C" would have X after neither the old (c) nor the new one.
  shuffled = change(strike: "a", redesignate: [("c", "d"), ("d", "b")], insert: [(at("c"), "X")])
  expect start.amended(shuffled) fails Refusal.would_misplace(cite("c"))
}

test "a new paragraph can follow one whose redesignation only closes up" {
  closed = change(strike: "a", redesignate: [("b", "a"), ("c", "c")], insert: [(at("b"), "X")])
  expect section_of("A B C").amended(closed).section.words() == "B X C"
}

test "a section can be emptied and filled again" {
  empty = section_of("A B").amended(change(strike: "a b")).section
  expect empty.amended(change(insert: [(none, "X")])).section.words() == "X"
}

test "an insertion pushes (z) on to (aa)" {
  amended = section_of("P ".repeat(25) + "Z").amended(change(insert: [(at("a"), "X")]))
  expect amended.section.printed().ends_with("(z) P\n(aa) Z\n")
}

test "paragraphs can trade places, but can't collide or leave a gap" {
  start = section_of("A B C")
  expect start.amended(change(redesignate: [("a", "c"), ("c", "a")])).section.words() == "C B A"
  expect start.amended(change(redesignate: [("a", "c")])) fails Refusal.would_repeat(cite("c"))
  expect start.amended(change(redesignate: [("c", "d")])) fails Refusal.would_leave_gap(cite("d"))
}

test "a designation that was struck, was moved or never existed is refused" {
  now = section_of("A B C D").amended(change(strike: "b")).section
  gone = each("b", "c", "d", "e")
  stale = each(
    change(strike: gone),
    change(redesignate: [(gone, "a")]),
    change(insert: [(at(gone), "X")]),
    change(reword: [(gone, "C", "X")]),
  )

  expect now.amended(stale) fails Refusal.not_found(cite(gone), 0)
}

test "an old draft still applies to paragraphs that haven't moved" {
  replaced = section_of("A B C").amended(change(strike: "b", insert: [(at("b"), "X")])).section
  expect replaced.amended(change(strike: "a c")).section.words() == "X"
  expect replaced.amended(change(strike: "b")) fails Refusal.not_found(cite("b"), 0)
  expect replaced.amended(change(strike: "b", revision: 1)).section.words() == "A C"
}

test "a draft can't be against a revision that's still to come" {
  early = each(change(strike: "a", revision: 1), change(insert: [(none, "X")], revision: 1))
  expect section_of("A").amended(early) fails Refusal.no_such_revision(2, 1)
}

test "a section that began too long can shrink, but can't grow back" {
  shorter = section_of("P ".repeat(1003)).amended(change(strike: "a b", insert: [(none, "X")]))
  expect shorter.section.paragraphs.size == 1002
  expect shorter.section.amended(change(insert: [(none, "Y")])) fails Refusal.too_long(2)
}

test "the highest revision number isn't passed" {
  last = Section.new(2, "Terms", Int.max_value(), [])
  expect last.amended(change(insert: [(none, "X")])) fails Refusal.out_of_revisions(2)
}

// Applies these changes as they stand, and then conforms one more. Returns the words that it
// leaves.
fn conform_after(start: Section, earlier: [Change], late: Change) -> Text {
  var section = start, history = History.new(start.revision, start.paragraphs.size)
  for each in earlier {
    amended = section.amended(each)
    history.record(amended.moves.destinations, amended.section.paragraphs.size)
    section = amended.section
  }

  section.amended(section.conformed(history, late)).section.words()
}

fn strike_run(first: Str, last: Str) -> Change {
  var struck = change()
  struck.fates.add(Run { first: at(first), last: at(last) }, none)
  struck
}

test "a conformed run is just the paragraphs that were in it, however they've been parted" {
  start = section_of("A B C D")
  inserted = change(insert: [(at("b"), "X")])
  expect conform_after(start, [inserted], strike_run("b", "c")) == "A X D"

  traded = change(redesignate: [("b", "d"), ("d", "b")])
  expect conform_after(start, [traded], strike_run("a", "b")) == "D C"
}

test "a conformed insertion goes directly after its paragraph" {
  earlier = change(strike: "a", insert: [(at("b"), "X")])
  expect conform_after(section_of("A B C"), [earlier], change(insert: [(at("b"), "Y")]))
    == "B Y X C"
}

test "a paragraph that was struck isn't mistaken for its replacement, or one that never existed" {
  start = section_of("A B C")
  earlier = [change(insert: [(at("c"), "D")]), change(strike: "b", insert: [(at("b"), "X")])]
  late =
    each(strike_run("a", "c"), change(insert: [(at("b"), "Y")]), change(reword: [("b", "X", "Y")]))

  expect conform_after(start, earlier, late) fails Refusal.was_struck(cite("b"), 0, 2)

  unseen = each(
    strike_run("c", "zzz"),
    change(redesignate: [("d", "d")]),
    change(insert: [(at("d"), "Y")]),
    change(reword: [("d", "D", "Y")]),
  )

  expect conform_after(start, earlier, unseen) fails Refusal.not_found(cite("d"), 0)
}

test "redesignations that only closed up are dropped, even of paragraphs since struck" {
  closing = change(strike: "a", redesignate: [("b", "a"), ("c", "b"), ("d", "c")])
  expect conform_after(section_of("A B C D"), [change(strike: "c")], closing) == "B D"
}

test "redesignations are refused as they would have been in their own revision" {
  start = section_of("A B C D")
  earlier = [change(insert: [(none, "X"), (none, "Y")])]
  expect conform_after(start, earlier, change(redesignate: [
    ("d", "e"),
  ])) fails Refusal.would_leave_gap(cite("e"))
  expect conform_after(start, earlier, change(redesignate: [
    ("a", "b"),
  ])) fails Refusal.would_repeat(cite("b"))

  traded = change(redesignate: [("a", "d"), ("c", "a")], insert: [(at("a"), "Z")])
  expect conform_after(start, earlier, traded) fails Refusal.would_misplace(cite("a"))
}

test "a change that reorders needs all that it names to have stayed in place" {
  start = section_of("A B C D")
  trade = [("a", "b"), ("b", "a")]
  expect conform_after(start, [change(strike: "c")], change(redesignate: trade)) == "B A D"

  gone = each("c", "d")
  late = each(
    change(strike: gone, redesignate: trade),
    change(redesignate: trade, insert: [(at(gone), "X")]),
    change(redesignate: trade, reword: [(gone, "D", "X")]),
  )

  expect conform_after(start, [change(strike: "c")], late) fails Refusal.not_found(cite(gone), 0)
}

test "a conformed change meets the limit of the section as it now stands" {
  late = change(insert: [(at("b"), "X")])
  expect conform_after(section_of("P ".repeat(1000)), [change(strike: "a")], late)
    .starts_with("P X P")
  expect conform_after(
    section_of("P ".repeat(999)),
    [change(insert: [(none, "W")])],
    late,
  ) fails Refusal.too_long(2)
}

test "only a change that names no paragraph conforms from before the bill's first revision" {
  saved = Section.new(2, "Terms", 2, [prose.parse("A")])
  expect conform_after(saved, [], change(insert: [(none, "X")])) == "X A"
  expect conform_after(saved, [], change(strike: "a", revision: 1)) fails Refusal.not_found(
    cite("a"),
    1,
  )
  expect conform_after(
    saved,
    [],
    change(insert: [(none, "X")], revision: 3),
  ) fails Refusal.no_such_revision(2, 3)
}

test "replacements are made in the order given, and move nothing" {
  rewords = change(reword: [("b", "B", "X-Y"), ("a", "A", "X"), ("b", "X", "Z")])
  amended = section_of("A B C").amended(rewords)
  expect amended.section.words() == "X Z-Y C" and amended.moves.destinations == [0, 1, 2]
  expect amended.section.amended(change(strike: "b")).section.words() == "X C"
}

test "a paragraph whose words are replaced can be redesignated, or have one inserted after it" {
  start = section_of("A B C")
  traded = change(redesignate: [("a", "c"), ("c", "a")], reword: [("a", "A", "X")])
  expect start.amended(traded).section.words() == "C B X"

  inserted = change(strike: "a", insert: [(at("b"), "B")], reword: [("b", "B", "X")])
  expect start.amended(inserted).section.words() == "X B C"
}

test "brackets are judged once all the replacements are made" {
  start = section_of("[A]")
  opened = ("a", "A", "(c)")
  expect start.amended(change(reword: [opened])) fails Refusal.cant_replace(_, :false_reference)
  expect start.amended(change(reword: [opened, ("a", "[", "<")])).section.words() == "<(c)]"
}

test "a conformed replacement follows its paragraph, and is refused as it was drafted" {
  start = section_of("A A-B A")
  earlier = [change(insert: [(none, "A")])]
  expect conform_after(start, earlier, change(reword: [("b", "A", "X")])) == "A A X-B A"
  expect conform_after(start, earlier, change(reword: [
    ("c", "B", "X"),
  ])) fails Refusal.cant_replace(
    Quotation { words: "B", paragraph: cite("c"), revision: 0 },
    :mismatch(:absent),
  )
}
