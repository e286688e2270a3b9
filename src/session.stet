// The bill that committees and readers share. Each section has its own lock, so amendments to
// unrelated sections are applied in parallel.
import ./bill { Bill }
import ./designation { Position }
import ./prose { Citation, Moves, SectionNumber }
import ./request { Amendment }
import ./section { Amended, Change, Refusal, Revision, Section }

// A section's place in the bill. The first argument of each operation picks the section by it.
type Slot = Int

pub port Sections {
  printed(slot: Slot) -> Text
  citers(slot: Slot) -> List<Slot>
  find(slot: Slot, position: Position, revision: Revision) fails Refusal
  amended(slot: Slot, change: Change) -> Amended fails Refusal
  replace(slot: Slot, take section: Section)
  add_citer(slot: Slot, citer: Slot)
  follow(slot: Slot, moves: Moves)
}

// `citers` has every section that refers to this one. It never shrinks, so it may also have some
// that no longer do, which only costs an amendment their locks.
pub locked type LockedSection { section: Section, citers: Set<Slot> = Set() }

pub LockedSection is Sections {
  fn printed(self, _slot: Slot) -> Text { @section.printed() }
  fn citers(self, _slot: Slot) -> List<Slot> { @citers.keys() }

  fn find(self, _slot: Slot, position: Position, revision: Revision) {
    @section.find(position, revision)
  }

  fn amended(self, _slot: Slot, change: Change) -> Amended { @section.amended(change) }
  fn replace(edit self, _slot: Slot, take section: Section) { @section = section }
  fn add_citer(edit self, _slot: Slot, citer: Slot) { @citers.add(citer) }
  fn follow(edit self, _slot: Slot, moves: Moves) { @section.follow(moves) }
}

// The parts of the bill that no amendment changes, and so need no lock.
pub type Session { title: List<Text>, slots: Map<SectionNumber, Slot> }

// Returns a session, and the provider of `Sections` that its methods have to run under.
pub fn open(introduced: Bill) -> (Session, List<LockedSection>) {
  var slots = Map<SectionNumber, Slot>()
  for slot, each in introduced.sections { slots[each.number] = slot }

  var sections = introduced.sections.map(each => LockedSection { section: each })
  for citer, each in introduced.sections {
    for paragraph in each.paragraphs {
      for citation in paragraph.prose.citations() {
        sections[slots[citation.section]].citers.add(citer)
      }
    }
  }

  (Session { title: introduced.title, slots }, sections)
}

fn Session.slot_of(self, number: SectionNumber) -> Slot {
  @slots.get(number) else fail Refusal.no_such_section(number)
}

pub fn Session.fetch_section(self, number: SectionNumber) -> Text {
  Sections.printed(@slot_of(number))
}

pub fn Session.fetch_bill(self) -> Text {
  sections = atomic Sections { @slots.map((_, slot) => Sections.printed(slot)) }
  bill.assemble(@title, sections)
}

// A cross-reference in the text that an amendment inserts.
type NewReference { citer: Slot, cited: Slot, position: Position, revision: Revision }

fn Session.new_references(self, amendment: Amendment) -> List<NewReference> {
  var references = List<NewReference>()
  for change in amendment.changes {
    for citation in change.insertions.flat_map(insertion => insertion.prose.citations()) {
      references.push(NewReference {
        citer: @slot_of(change.section),
        cited: @slot_of(citation.section),
        position: citation.position,
        revision: amendment.drafted_against(citation.section),
      })
    }
  }

  references
}

pub data NewRevision { section: SectionNumber, revision: Revision }

// The caller has to hold the amended sections, their citers and the newly cited sections.
fn apply(slots: [Slot], changes: [Change], references: [NewReference]) -> List<NewRevision> {
  // An atomic block undoes nothing, so all that can refuse the amendment comes before any write.
  var results = List<Amended>()
  for index, change in changes { results.push(Sections.amended(slots[index], change)) }
  for each in references { Sections.find(each.cited, each.position, each.revision) }

  // New text cites the designations from before this amendment, so it goes in first, and then
  // follows the moves like any other text.
  for each in references { Sections.add_citer(each.cited, each.citer) }
  for index, amended in results { Sections.replace(slots[index], amended.section) }
  for index, amended in results {
    // allow(slow-guard): the keys that are searched are limited by max_held_by_key.
    for citer in Sections.citers(slots[index]) { Sections.follow(citer, amended.moves) }
  }

  results.map(each => NewRevision { section: each.section.number, revision: each.section.revision })
}

// Each call in an atomic block searches the block's keys. So an amendment that needs more sections
// than this holds the whole bill instead, which takes no search.
const max_held_by_key = 128

// Applies the whole amendment, and updates each cross-reference that it affects, in one step. If it
// fails with a Refusal, it has changed nothing.
pub fn Session.amend(
  self,
  amendment: Amendment,
  max_held: Size = max_held_by_key,
) -> List<NewRevision> {
  slots = amendment.changes.map(change => @slot_of(change.section))
  references = @new_references(amendment)
  var held = Set.of(slots + references.map(each => each.cited))

  // Another committee may add a citer at any time until we hold the section, so the citers are
  // read inside the block. Each retry holds more sections, so there can't be many.
  while held.size <= max_held {
    keys = held.keys()
    atomic Sections[..keys] {
      for slot in slots { held.extend(Sections.citers(slot)) }
      if held.size == keys.size { return apply(slots, amendment.changes, references) }
    }
  }

  atomic Sections { apply(slots, amendment.changes, references) }
}
