// Applies an amendment to sections that are already locked, and has their citers follow it.
part of session

// A cross-reference in the text that an amendment quotes.
type NewReference { citer: Slot, cited: Slot, position: Position, revision: Revision }

// Says that each cross-reference that the change quotes is in the list.
spec fn Session.has_every_reference(
  self,
  references: [NewReference],
  amendment: Amendment,
  change: Change,
) -> Bool {
  (every insertion in change.insertions {
    every piece in insertion.prose.pieces {
      piece is not :reference(cited) or @has_reference(references, amendment, change, cited)
    }
  })
    and every each in change.replacements {
      every cited: Citation {
        not each.cites(cited) or @has_reference(references, amendment, change, cited)
      }
    }
}

// Says that the list has this cross-reference of the change's, with the revision that it's read in.
spec fn Session.has_reference(
  self,
  references: [NewReference],
  amendment: Amendment,
  change: Change,
  cited: Citation,
) -> Bool {
  any each in references {
    @slots.get(change.section) == each.citer
      and @slots.get(cited.section) == each.cited
      and each.position == cited.position
      and each.revision == amendment.drafted_against(cited.section)
  }
}

// Says that these are the amendment's changes, and have all of its cross-references beside them.
spec fn Session.is_whole_amendment(
  self,
  amendment: Amendment,
  changes: [Change],
  references: [NewReference],
) -> Bool {
  changes == amendment.changes
    and every change in amendment.changes { @has_every_reference(references, amendment, change) }
}

fn Session.new_references(self, amendment: Amendment) -> List<NewReference> {
  claim if succeeds {
    every change in amendment.changes { @has_every_reference(result, amendment, change) }
  }

  var references = List<NewReference>()
  for index, change in amendment.changes {
    citer = @slot_of(change.section)
    citations = change.citations()
    for at, citation in citations {
      invariant every earlier in amendment.changes[..index] {
        @has_every_reference(references, amendment, earlier)
      }

      invariant every cited in citations[..at] {
        @has_reference(references, amendment, change, cited)
      }

      references.push(NewReference {
        citer,
        cited: @slot_of(citation.section),
        position: citation.position,
        revision: amendment.drafted_against(citation.section),
      })
    }
  }

  references
}

pub data NewRevision { section: SectionNumber, revision: Revision }

spec fn has_written() -> Bool {
  Sections.store called or Sections.add_citer called or Sections.follow called
}

// Says that the call for the change at `index` has given this result.
spec fn was_tried(index: Int, amended: Amended) -> Bool {
  0 <= index < Sections.amended.calls.size and Sections.amended.calls[index].result == amended
}

// The caller has to hold the amended sections, their citers and the newly cited sections.
fn apply(slots: [Slot], changes: [Change], references: [NewReference]) -> List<NewRevision> {
  require slots.size == changes.size

  claim if fails { not has_written() }

  // A refusal comes only from a section, and none is passed over.
  claim fails == (Sections.amended failed _ or Sections.check_unmoved failed _)

  // Each change is tried on its own section, and then the result is stored there.
  claim before Sections.amended(slot, change) {
    index = Sections.amended.calls.size
    index < changes.size and slot == slots[index] and change == changes[index] and not has_written()
  }

  claim before Sections.store(slot, section, moves) {
    index = Sections.store.calls.size
    index < changes.size
      and slot == slots[index]
      and index < Sections.amended.calls.size
      and Sections.amended.calls[index].result is some(amended)
      and section == amended.section
      and moves == amended.moves
  }

  // Each new reference is checked against the bill as it was, and its section is noted as a citer.
  claim before Sections.check_unmoved(_, _, _) { not has_written() }
  claim if succeeds {
    every each in references {
      Sections.check_unmoved(each.cited, each.position, each.revision) returned _
        and Sections.add_citer(each.cited, each.citer) called
    }
  }

  // Once all of that is done, each amended section's citers are told of its moves, just once.
  claim before tell_citers(slot, moves) {
    index = tell_citers.calls.size
    index < changes.size
      and slot == slots[index]
      and index < Sections.amended.calls.size
      and Sections.amended.calls[index].result is some(amended)
      and moves == amended.moves
  }

  claim before Sections.store(_, _, _) { tell_citers never called }
  claim before Sections.add_citer(_, _) { tell_citers never called }
  claim if succeeds {
    Sections.store.calls.size == changes.size and tell_citers.calls.size == changes.size
  }

  claim never uses Sections.follow except [tell_citers]

  // An atomic block undoes nothing, so all that can refuse the amendment comes before any write.
  var results = List<Amended>()
  for index, change in changes {
    invariant results.size == index and Sections.amended.calls.size == index
    invariant every at, amended in results { was_tried(at, amended) }

    results.push(Sections.amended(slots[index], change))
  }

  for each in references {
    Sections.check_unmoved(each.cited, each.position, each.revision)
  }

  // New text cites the designations from before this amendment, so it goes in first, and then
  // follows the moves like any other text.
  for each in references { Sections.add_citer(each.cited, each.citer) }
  for index, amended in results { Sections.store(slots[index], amended.section, amended.moves) }

  for index, amended in results { tell_citers(slots[index], amended.moves) }

  results.map(each => NewRevision { section: each.section.number, revision: each.section.revision })
}

fn tell_citers(slot: Slot, moves: Moves) {
  claim last Sections.citers(asked) returned listed
    and asked == slot
    and Sections.follow.calls.map(call => call.args.slot) == listed
  claim before Sections.follow(_, told) { told == moves }

  citers = Sections.citers(slot)
  for index, citer in citers {
    invariant Sections.follow.calls.map(call => call.args.slot) == citers[..index]

    // allow(slow-guard): the keys that are searched are limited by max_held_by_key.
    Sections.follow(citer, moves)
  }
}
