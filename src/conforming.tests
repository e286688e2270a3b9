import ./fates { Run }
import ./prose
import ./section { Quotation, at, change, cite, section_of, words_of }

// Applies these changes as they stand, and then conforms one more. Returns the words that it
// leaves.
fn conform_after(start: Section, earlier: [Change], late: Change) -> Text {
  var section = start, history = History.new(start.revision, start.paragraphs.size)
  for each in earlier {
    amended = section.amended(each)
    history.record(amended.moves.destinations, amended.section.paragraphs.size)
    section = amended.section
  }

  words_of(section.amended(conformed_change(section, history, late)).section)
}

fn strike_run(first: Str, last: Str) -> Change {
  var struck = change()
  struck.fates.add(Run { first: at(first), last: at(last) }, none)
  struck
}

test "a conformed run is just the paragraphs that were in it, however they've been parted" {
  start = section_of("A B C D")
  inserted = change(insert: [(at("b"), "X")])
  expect conform_after(start, [inserted], strike_run("b", "c")) == "A X D"

  traded = change(redesignate: [("b", "d"), ("d", "b")])
  expect conform_after(start, [traded], strike_run("a", "b")) == "D C"
}

test "a conformed insertion goes directly after its paragraph" {
  earlier = change(strike: "a", insert: [(at("b"), "X")])
  expect conform_after(section_of("A B C"), [earlier], change(insert: [(at("b"), "Y")]))
    == "B Y X C"
}

test "a paragraph that was struck isn't mistaken for its replacement, or one that never existed" {
  start = section_of("A B C")
  earlier = [change(insert: [(at("c"), "D")]), change(strike: "b", insert: [(at("b"), "X")])]
  late =
    each(strike_run("a", "c"), change(insert: [(at("b"), "Y")]), change(replace: [("b", "X", "Y")]))

  expect conform_after(start, earlier, late) fails Refusal.was_struck(cite("b"), 0, 2)

  unseen = each(
    strike_run("c", "zzz"),
    change(redesignate: [("d", "d")]),
    change(insert: [(at("d"), "Y")]),
    change(replace: [("d", "D", "Y")]),
  )

  expect conform_after(start, earlier, unseen) fails Refusal.not_found(cite("d"), 0)
}

test "redesignations that only closed up are dropped, even of paragraphs since struck" {
  closing = change(strike: "a", redesignate: [("b", "a"), ("c", "b"), ("d", "c")])
  expect conform_after(section_of("A B C D"), [change(strike: "c")], closing) == "B D"
}

test "redesignations are refused as they would have been in their own revision" {
  start = section_of("A B C D")
  earlier = [change(insert: [(none, "X"), (none, "Y")])]
  expect conform_after(start, earlier, change(redesignate: [
    ("d", "e"),
  ])) fails Refusal.would_leave_gap(cite("e"))
  expect conform_after(start, earlier, change(redesignate: [
    ("a", "b"),
  ])) fails Refusal.would_repeat(cite("b"))

  traded = change(redesignate: [("a", "d"), ("c", "a")], insert: [(at("a"), "Z")])
  expect conform_after(start, earlier, traded) fails Refusal.would_misplace(cite("a"))
}

test "a change that reorders needs all that it names to have stayed in place" {
  start = section_of("A B C D")
  trade = [("a", "b"), ("b", "a")]
  expect conform_after(start, [change(strike: "c")], change(redesignate: trade)) == "B A D"

  gone = each("c", "d")
  late = each(
    change(strike: gone, redesignate: trade),
    change(redesignate: trade, insert: [(at(gone), "X")]),
    change(redesignate: trade, replace: [(gone, "D", "X")]),
  )

  expect conform_after(start, [change(strike: "c")], late) fails Refusal.not_found(cite(gone), 0)
}

test "a conformed change meets the limit of the section as it now stands" {
  late = change(insert: [(at("b"), "X")])
  expect conform_after(section_of("P ".repeat(1000)), [change(strike: "a")], late)
    .starts_with("P X P")
  expect conform_after(
    section_of("P ".repeat(999)),
    [change(insert: [(none, "W")])],
    late,
  ) fails Refusal.too_long(2)
}

test "only a change that names no paragraph conforms from before the bill's first revision" {
  saved = Section.new(2, "Terms", 2, [prose.parse("A")])
  expect conform_after(saved, [], change(insert: [(none, "X")])) == "X A"
  expect conform_after(saved, [], change(strike: "a", revision: 1)) fails Refusal.not_found(
    cite("a"),
    1,
  )
  expect conform_after(
    saved,
    [],
    change(insert: [(none, "X")], revision: 3),
  ) fails Refusal.no_such_revision(2, 3)
}

test "a conformed replacement follows its paragraph, and is refused as it was drafted" {
  start = section_of("A A-B A")
  earlier = [change(insert: [(none, "A")])]
  expect conform_after(start, earlier, change(replace: [("b", "A", "X")])) == "A A X-B A"
  expect conform_after(start, earlier, change(replace: [
    ("c", "B", "X"),
  ])) fails Refusal.cant_replace(
    Quotation { words: "B", paragraph: cite("c"), revision: 0 },
    :mismatch(:absent),
  )
}
