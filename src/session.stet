// The bill that committees and readers share. Each section has its own lock, so amendments to
// unrelated sections are applied in parallel.
import ./bill { Bill }
import ./conforming
import ./designation { Position }
import ./history { History }
import ./prose { Citation, Moves, SectionNumber }
import ./request { Amendment }
import ./section { Amended, Change, Refusal, Revision, Section, Trace }

// A section's place in the bill. The first argument of each operation picks the section by it.
pub type Slot = Int

pub port Sections {
  printed(slot: Slot) readonly -> Text
  traced(slot: Slot, revision: Revision) readonly -> Trace fails Refusal
  revision(slot: Slot) readonly -> Revision
  citers(slot: Slot) readonly -> List<Slot>
  find(slot: Slot, position: Position, revision: Revision) readonly fails Refusal
  locate(slot: Slot, position: Position, revision: Revision) readonly -> Position fails Refusal
  conformed(slot: Slot, change: Change) readonly -> Change fails Refusal
  amended(slot: Slot, change: Change) readonly -> Amended fails Refusal
  replace(slot: Slot, take section: Section, moves: Moves)
  add_citer(slot: Slot, citer: Slot)
  follow(slot: Slot, moves: Moves)
}

// `citers` has every section that refers to this one. It never shrinks, so it may also have some
// that no longer do, which only costs an amendment their locks.
//
// The history is beside the section and not in it, since each amendment copies the section.
pub locked type LockedSection { section: Section, history: History, citers: Set<Slot> = Set() }
  claim every method {
    every citer in old @citers { @citers.has(citer) }
  }

fn LockedSection.new(section: Section) -> LockedSection {
  LockedSection { section, history: History.new(section.revision, section.paragraphs.size) }
}

pub LockedSection is Sections {
  fn printed(self, _slot: Slot) -> Text {
    claim @section.is_shown_by(result.bytes)

    @section.printed()
  }

  fn traced(self, _slot: Slot, revision: Revision) -> Trace {
    claim if succeeds { result == @section.traced(@history, revision) }

    @section.traced(@history, revision)
  }

  fn revision(self, _slot: Slot) -> Revision { @section.revision }

  fn citers(self, _slot: Slot) -> List<Slot> {
    claim every citer in @citers { result.count_of(citer) == 1 }
    claim every citer in result { @citers.has(citer) }

    @citers.keys()
  }

  fn find(self, _slot: Slot, position: Position, revision: Revision) {
    claim succeeds == @section.has_held(position, revision)

    @section.find(position, revision)
  }

  fn locate(self, _slot: Slot, position: Position, revision: Revision) -> Position {
    claim succeeds == @history.still_has(position, revision)
    claim if succeeds { @history.finds(position, revision, result) }

    conforming.locate(@section, @history, position, revision)
  }

  fn conformed(self, _slot: Slot, change: Change) -> Change {
    claim succeeds == conforming.can_conform(@section, @history, change)
    claim if succeeds {
      result == conforming.conformed_change(@section, @history, change)
    }

    conforming.conformed_change(@section, @history, change)
  }

  fn amended(self, _slot: Slot, change: Change) -> Amended {
    claim if succeeds { @section.can_take(change) }
    claim if fails and @section.can_take(change) {
      fails Refusal.cant_replace(drafted, _) and change.quotes(drafted)
    }

    claim if succeeds { result == @section.amended(change) }

    @section.amended(change)
  }

  fn replace(edit self, _slot: Slot, take section: Section, moves: Moves) {
    claim @section == old section
    claim @history.is_one_after(old @history, moves.destinations, @section.paragraphs.size)

    // allow(slow-guard): recording the destinations goes through them anyway.
    @history.record(moves.destinations, section.paragraphs.size)
    @section = section
  }

  fn add_citer(edit self, _slot: Slot, citer: Slot) {
    claim @citers.has(citer) and @section == old @section

    @citers.add(citer)
  }

  fn follow(edit self, _slot: Slot, moves: Moves) {
    claim @section.has_followed(old @section, moves)

    @section.follow(moves)
  }
}

// The parts of the bill that no amendment changes, and so need no lock.
pub type Session { title: List<Text>, pub readonly slots: Map<SectionNumber, Slot> }
  claim every number, slot in @slots {
    every other, its_slot in @slots { other == number or its_slot != slot }
  }

// Returns a session, and the provider of `Sections` that its methods have to run under.
pub fn open(introduced: Bill) -> (Session, List<LockedSection>) {
  claim result.0.title == introduced.title
  claim result.1.map(each => each.section) == introduced.sections
  claim every each in introduced.sections { result.0.slots.has(each.number) }
  claim every number, slot in result.0.slots {
    0 <= slot < introduced.sections.size and introduced.sections[slot].number == number
  }

  // Each section starts out knowing every section that refers to it.
  claim every citer, each in introduced.sections {
    every number, slot in result.0.slots {
      if each.refers_to(number) { result.1[slot].citers.has(citer) }
    }
  }

  var slots = Map<SectionNumber, Slot>()
  for slot, each in introduced.sections {
    invariant every number, at in slots {
      0 <= at < slot and introduced.sections[at].number == number
    }

    slots[each.number] = slot
  }

  var sections = introduced.sections.map(each => LockedSection.new(each))
  for citer, each in introduced.sections {
    invariant every earlier in 0..citer {
      every number, slot in slots {
        if introduced.sections[earlier].refers_to(number) { sections[slot].citers.has(earlier) }
      }
    }

    note_citer(edit sections, slots, citer, each.citations())
  }

  (Session { title: introduced.title, slots }, sections)
}

fn note_citer(
  edit sections: List<LockedSection>,
  slots: Map<SectionNumber, Slot>,
  citer: Slot,
  citations: [Citation],
) {
  claim sections.size == (old sections).size
  claim every at, locked in sections {
    locked.section == (old sections)[at].section
      and every known in (old sections)[at].citers { locked.citers.has(known) }
  }

  claim every cited in citations {
    slots.get(cited.section) is some(slot)
      and 0 <= slot < sections.size
      and sections[slot].citers.has(citer)
  }

  for cited in citations { sections[slots[cited.section]].citers.add(citer) }
}

pub fn Session.slot_of(self, number: SectionNumber) -> Slot {
  claim if succeeds { @slots.get(number) == result } else { not @slots.has(number) }

  @slots.get(number) else fail Refusal.no_such_section(number)
}

pub fn Session.fetch_section(self, number: SectionNumber) -> Text {
  claim fails == not @slots.has(number)
  claim if succeeds {
    any Sections.printed(slot) returned text { @slots.get(number) == slot and text == result }
  }

  Sections.printed(@slot_of(number))
}

pub fn Session.fetch_bill(self) -> Text {
  sections = atomic Sections { @slots.map((_, slot) => Sections.printed(slot)) }
  bill.assemble(@title, sections)
}

pub fn Session.trace_section(self, number: SectionNumber, revision: Revision) -> Trace {
  claim if succeeds {
    any Sections.traced(slot, from) returned trace {
      @slots.get(number) == slot and from == revision and trace == result
    }
  }

  Sections.traced(@slot_of(number), revision)
}

// A cross-reference in the text that an amendment quotes.
type NewReference { citer: Slot, cited: Slot, position: Position, revision: Revision }

// Says that each cross-reference that the change quotes is in the list.
spec fn Session.lists(
  self,
  references: [NewReference],
  amendment: Amendment,
  change: Change,
) -> Bool {
  (every insertion in change.insertions {
    every piece in insertion.prose.pieces {
      piece is not :reference(cited) or @lists_one(references, amendment, change, cited)
    }
  })
    and every each in change.replacements {
      every cited: Citation {
        not each.cites(cited) or @lists_one(references, amendment, change, cited)
      }
    }
}

spec fn Session.lists_one(
  self,
  references: [NewReference],
  amendment: Amendment,
  change: Change,
  cited: Citation,
) -> Bool {
  any each in references {
    @slots.get(change.section) == each.citer
      and @slots.get(cited.section) == each.cited
      and each.position == cited.position
      and each.revision == amendment.drafted_against(cited.section)
  }
}

spec fn Session.is_all_of(
  self,
  amendment: Amendment,
  changes: [Change],
  references: [NewReference],
) -> Bool {
  changes == amendment.changes
    and every change in amendment.changes { @lists(references, amendment, change) }
}

fn Session.new_references(self, amendment: Amendment) -> List<NewReference> {
  claim if succeeds {
    every change in amendment.changes { @lists(result, amendment, change) }
  }

  var references = List<NewReference>()
  for index, change in amendment.changes {
    citations = change.citations()
    for at, citation in citations {
      invariant every earlier in amendment.changes[..index] {
        @lists(references, amendment, earlier)
      }

      invariant every cited in citations[..at] { @lists_one(references, amendment, change, cited) }

      references.push(NewReference {
        citer: @slot_of(change.section),
        cited: @slot_of(citation.section),
        position: citation.position,
        revision: amendment.drafted_against(citation.section),
      })
    }
  }

  references
}

pub data NewRevision { section: SectionNumber, revision: Revision }

spec fn has_written() -> Bool {
  Sections.replace called or Sections.add_citer called or Sections.follow called
}

// Says that the call for the change at `index` has given this result.
spec fn was_tried(index: Int, amended: Amended) -> Bool {
  0 <= index < Sections.amended.calls.size and Sections.amended.calls[index].result == amended
}

// The caller has to hold the amended sections, their citers and the newly cited sections.
fn apply(slots: [Slot], changes: [Change], references: [NewReference]) -> List<NewRevision> {
  require slots.size == changes.size

  claim if fails { not has_written() }

  // A refusal comes only from a section, and none is passed over.
  claim fails == (Sections.amended failed _ or Sections.find failed _)

  // Each change is tried on its own section, which is then replaced by the result.
  claim before Sections.amended(slot, change) {
    index = Sections.amended.calls.size
    index < changes.size and slot == slots[index] and change == changes[index] and not has_written()
  }

  claim before Sections.replace(slot, section, moves) {
    index = Sections.replace.calls.size
    index < changes.size
      and slot == slots[index]
      and index < Sections.amended.calls.size
      and Sections.amended.calls[index].result is some(amended)
      and section == amended.section
      and moves == amended.moves
  }

  // Each new reference is checked against the bill as it was, and its section is noted as a citer.
  claim before Sections.find(_, _, _) { not has_written() }
  claim if succeeds {
    every each in references {
      Sections.find(each.cited, each.position, each.revision) returned _
        and Sections.add_citer(each.cited, each.citer) called
    }
  }

  // Once all of that is done, each amended section's citers are told of its moves, just once.
  claim before tell_citers(slot, moves) {
    index = tell_citers.calls.size
    index < changes.size
      and slot == slots[index]
      and index < Sections.amended.calls.size
      and Sections.amended.calls[index].result is some(amended)
      and moves == amended.moves
  }

  claim before Sections.replace(_, _, _) { tell_citers never called }
  claim before Sections.add_citer(_, _) { tell_citers never called }
  claim if succeeds {
    Sections.replace.calls.size == changes.size and tell_citers.calls.size == changes.size
  }

  claim never uses Sections.follow except [tell_citers]

  // An atomic block undoes nothing, so all that can refuse the amendment comes before any write.
  var results = List<Amended>()
  for index, change in changes {
    invariant results.size == index and Sections.amended.calls.size == index
    invariant every at, amended in results { was_tried(at, amended) }

    results.push(Sections.amended(slots[index], change))
  }

  for each in references { Sections.find(each.cited, each.position, each.revision) }

  // New text cites the designations from before this amendment, so it goes in first, and then
  // follows the moves like any other text.
  for each in references { Sections.add_citer(each.cited, each.citer) }
  for index, amended in results {
    Sections.replace(slots[index], amended.section, amended.moves)
  }

  for index, amended in results { tell_citers(slots[index], amended.moves) }

  results.map(each => NewRevision { section: each.section.number, revision: each.section.revision })
}

fn tell_citers(slot: Slot, moves: Moves) {
  claim last Sections.citers(asked) returned listed
    and asked == slot
    and Sections.follow.calls.map(call => call.args.slot) == listed
  claim before Sections.follow(_, told) { told == moves }

  citers = Sections.citers(slot)
  for index, citer in citers {
    invariant Sections.follow.calls.map(call => call.args.slot) == citers[..index]

    // allow(slow-guard): the keys that are searched are limited by max_held_by_key.
    Sections.follow(citer, moves)
  }
}

// The caller has to hold what `apply` needs, so that nothing moves once it has been conformed to.
fn Session.conform_and_apply(
  self,
  amendment: Amendment,
  slots: [Slot],
  references: [NewReference],
) -> List<NewRevision> {
  if not amendment.is_conforming { return apply(slots, amendment.changes, references) }
  redrafted = conforming.conformed_amendment(self, amendment)
  apply(slots, redrafted.changes, @new_references(redrafted))
}

// Each call in an atomic block searches the block's keys. So an amendment that needs more sections
// than this holds the whole bill instead, which takes no search.
const max_held_by_key = 128

// Applies the whole amendment, and updates each cross-reference that it affects, in one step. If it
// fails with a Refusal, it has changed nothing.
pub fn Session.amend(
  self,
  amendment: Amendment,
  max_held: Size = max_held_by_key,
) -> List<NewRevision> {
  claim if fails { not has_written() }

  // It writes only by one call of `apply`, which is given all of its changes, conformed if it asks.
  claim never uses Sections except [
    Sections.citers,
    Sections.conformed,
    Sections.find,
    Sections.locate,
    Sections.revision,
    apply,
  ]
  claim apply.calls.size <= 1
  claim if succeeds { apply returned _ }
  claim before apply(slots, changes, _) {
    slots.size == changes.size
      and every index, change in changes { @slots.get(change.section) == slots[index] }
  }

  claim before apply(_, changes, references) {
    if amendment.is_conforming {
      any conforming.conformed_amendment(_, drafted) returned redrafted {
        drafted == amendment and @is_all_of(redrafted, changes, references)
      }
    } else {
      @is_all_of(amendment, changes, references)
    }
  }

  // No section is replaced twice, which would lose the first change to it.
  claim before apply(slots, _, _) {
    every later in 0..slots.size {
      every earlier in 0..later { slots[earlier] != slots[later] }
    }
  }

  slots = amendment.changes.map(change => @slot_of(change.section))
  references = @new_references(amendment)
  var held = Set.of(slots + references.map(each => each.cited))

  // Another committee may add a citer at any time until we hold the section, so the citers are
  // read inside the block. Each retry holds more sections, so there can't be many.
  while held.size <= max_held {
    keys = held.keys()
    atomic Sections[..keys] {
      for slot in slots { held.extend(Sections.citers(slot)) }
      if held.size == keys.size { return @conform_and_apply(amendment, slots, references) }
    }
  }

  atomic Sections { @conform_and_apply(amendment, slots, references) }
}
