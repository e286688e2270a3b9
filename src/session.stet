// The bill that committees and readers share. Each section has its own lock, so amendments to
// unrelated sections are applied in parallel.
part applying, locked_section

import ./bill { Bill }
import ./conforming
import ./designation { Position }
import ./history { History }
import ./prose { Citation, Moves, SectionNumber }
import ./request { Amendment }
import ./section { Amended, Change, Refusal, Revision, Section, Trace }

// A section's place in the bill. The first argument of each operation picks the section by it.
pub type Slot = Int

// The parts of the bill that no amendment changes, and so need no lock.
pub type Session { title: List<Text>, pub readonly slots: Map<SectionNumber, Slot> }
  claim every number, slot in @slots {
    every other, its_slot in @slots { other == number or its_slot != slot }
  }

// Returns a session, and the provider of `Sections` that its methods have to run under.
pub fn open(introduced: Bill) -> (Session, List<LockedSection>) {
  claim result.0.title == introduced.title
  claim result.1.map(each => each.section) == introduced.sections
  claim every each in introduced.sections { result.0.slots.has(each.number) }
  claim every number, slot in result.0.slots {
    0 <= slot < introduced.sections.size and introduced.sections[slot].number == number
  }

  // Each section starts out knowing every section that refers to it.
  claim every citer, each in introduced.sections {
    every number, slot in result.0.slots {
      if each.refers_to(number) { result.1[slot].citers.has(citer) }
    }
  }

  var slots = Map<SectionNumber, Slot>()
  for slot, each in introduced.sections {
    invariant every number, at in slots {
      0 <= at < slot and introduced.sections[at].number == number
    }

    slots[each.number] = slot
  }

  var sections = introduced.sections.map(each => LockedSection.new(each))
  for citer, each in introduced.sections {
    invariant every earlier in 0..citer {
      every number, slot in slots {
        if introduced.sections[earlier].refers_to(number) { sections[slot].citers.has(earlier) }
      }
    }

    note_citer(edit sections, slots, citer, each.citations())
  }

  (Session { title: introduced.title, slots }, sections)
}

fn note_citer(
  edit sections: List<LockedSection>,
  slots: Map<SectionNumber, Slot>,
  citer: Slot,
  citations: [Citation],
) {
  claim sections.size == (old sections).size
  claim every at, locked in sections {
    locked.section == (old sections)[at].section
      and every known in (old sections)[at].citers { locked.citers.has(known) }
  }

  claim every cited in citations {
    slots.get(cited.section) is some(slot)
      and 0 <= slot < sections.size
      and sections[slot].citers.has(citer)
  }

  for cited in citations { sections[slots[cited.section]].citers.add(citer) }
}

pub fn Session.slot_of(self, number: SectionNumber) -> Slot {
  claim if succeeds { @slots.get(number) == result } else { not @slots.has(number) }

  @slots.get(number) else fail Refusal.no_such_section(number)
}

pub fn Session.fetch_section(self, number: SectionNumber) -> Text {
  claim fails == not @slots.has(number)
  claim if succeeds {
    any Sections.printed(slot) returned text { @slots.get(number) == slot and text == result }
  }

  Sections.printed(@slot_of(number))
}

pub fn Session.fetch_bill(self) -> Text {
  sections = atomic Sections { @slots.map((_, slot) => Sections.printed(slot)) }
  bill.assemble(@title, sections)
}

pub fn Session.trace_section(self, number: SectionNumber, revision: Revision) -> Trace {
  claim if succeeds {
    any Sections.traced(slot, from) returned trace {
      @slots.get(number) == slot and from == revision and trace == result
    }
  }

  Sections.traced(@slot_of(number), revision)
}

// Each call in an atomic block searches the block's keys. So an amendment that needs more sections
// than this holds the whole bill instead, which takes no search.
const max_held_by_key = 128

// Applies the whole amendment, and updates each cross-reference that it affects, in one step. If it
// fails with a Refusal, it has changed nothing.
pub fn Session.amend(
  self,
  amendment: Amendment,
  max_held: Size = max_held_by_key,
) -> List<NewRevision> {
  claim if fails { not has_written() }

  // It writes only by one call of `apply`, which is given all of its changes, conformed if it asks.
  claim never uses Sections except [
    Sections.citers,
    Sections.conformed,
    Sections.check_unmoved,
    Sections.locate,
    Sections.revision,
    apply,
  ]
  claim apply.calls.size <= 1
  claim if succeeds { apply returned _ }
  claim before apply(slots, changes, _) {
    slots.size == changes.size
      and every index, change in changes { @slots.get(change.section) == slots[index] }
  }

  claim before apply(_, changes, references) {
    if amendment.is_conforming {
      any conforming.conformed_amendment(_, drafted) returned redrafted {
        drafted == amendment and @is_whole_amendment(redrafted, changes, references)
      }
    } else {
      @is_whole_amendment(amendment, changes, references)
    }
  }

  // No section is stored twice, which would lose the first change to it.
  claim before apply(slots, _, _) {
    every later in 0..slots.size {
      every earlier in 0..later { slots[earlier] != slots[later] }
    }
  }

  slots = amendment.changes.map(change => @slot_of(change.section))
  var held = Set.of(slots)
  for change in amendment.changes {
    for cited in change.citations() { held.add(@slot_of(cited.section)) }
  }

  // Another committee may add a citer at any time until we hold the section, so the citers are
  // read inside the block. Each retry holds more sections, so there can't be many.
  while held.size <= max_held {
    keys = held.keys()
    atomic Sections[..keys] {
      for slot in slots { held.extend(Sections.citers(slot)) }
      if held.size == keys.size { return @amend_held(amendment, slots) }
    }
  }

  atomic Sections { @amend_held(amendment, slots) }
}

// The caller has to hold the amended sections, their citers and the newly cited sections.
// Conforming only changes designations, so it needs no others.
fn Session.amend_held(self, amendment: Amendment, slots: [Slot]) -> List<NewRevision> {
  if amendment.is_conforming {
    conformed = conforming.conformed_amendment(self, amendment)
    apply(slots, conformed.changes, @new_references(conformed))
  } else {
    apply(slots, amendment.changes, @new_references(amendment))
  }
}
