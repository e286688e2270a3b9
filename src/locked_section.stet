// One section behind its own lock, and all that can be asked of it there.
part of session

pub port Sections {
  printed(slot: Slot) readonly -> Text
  traced(slot: Slot, revision: Revision) readonly -> Trace fails Refusal
  revision(slot: Slot) readonly -> Revision
  citers(slot: Slot) readonly -> List<Slot>
  check_unmoved(slot: Slot, position: Position, revision: Revision) readonly fails Refusal
  locate(slot: Slot, position: Position, revision: Revision) readonly -> Position fails Refusal
  conformed(slot: Slot, change: Change) readonly -> Change fails Refusal
  amended(slot: Slot, change: Change) readonly -> Amended fails Refusal
  store(slot: Slot, take section: Section, moves: Moves)
  add_citer(slot: Slot, citer: Slot)
  follow(slot: Slot, moves: Moves)
}

// `citers` has every section that refers to this one. It never shrinks, so it may also have some
// that no longer do, which only costs an amendment their locks.
//
// The history is beside the section and not in it, since each amendment copies the section.
pub locked type LockedSection { section: Section, history: History, citers: Set<Slot> = Set() }
  claim every method {
    every citer in old @citers { @citers.has(citer) }
  }

fn LockedSection.new(section: Section) -> LockedSection {
  LockedSection { section, history: History.new(section.revision, section.paragraphs.size) }
}

pub LockedSection is Sections {
  fn printed(self, _slot: Slot) -> Text {
    claim @section.is_shown_by(result.bytes)

    @section.printed()
  }

  fn traced(self, _slot: Slot, revision: Revision) -> Trace {
    claim if succeeds { result == @section.traced(@history, revision) }

    @section.traced(@history, revision)
  }

  fn revision(self, _slot: Slot) -> Revision { @section.revision }

  fn citers(self, _slot: Slot) -> List<Slot> {
    claim every citer in @citers { result.count_of(citer) == 1 }
    claim every citer in result { @citers.has(citer) }

    @citers.keys()
  }

  fn check_unmoved(self, _slot: Slot, position: Position, revision: Revision) {
    claim succeeds == @section.has_held(position, revision)

    @section.check_unmoved(position, revision)
  }

  fn locate(self, _slot: Slot, position: Position, revision: Revision) -> Position {
    claim succeeds == @history.still_has(position, revision)
    claim if succeeds { @history.finds(position, revision, result) }

    conforming.locate(@section, @history, position, revision)
  }

  fn conformed(self, _slot: Slot, change: Change) -> Change {
    claim succeeds == conforming.can_conform(@section, @history, change)
    claim if succeeds {
      result == conforming.conformed_change(@section, @history, change)
    }

    conforming.conformed_change(@section, @history, change)
  }

  fn amended(self, _slot: Slot, change: Change) -> Amended {
    claim if succeeds { @section.can_take(change) }
    claim if fails and @section.can_take(change) {
      fails Refusal.cant_replace(drafted, _) and change.quotes(drafted)
    }

    claim if succeeds { result == @section.amended(change) }

    @section.amended(change)
  }

  fn store(edit self, _slot: Slot, take section: Section, moves: Moves) {
    claim @section == old section
    claim @history.is_one_after(old @history, moves.destinations, @section.paragraphs.size)

    // allow(slow-guard): recording the destinations goes through them anyway.
    @history.record(moves.destinations, section.paragraphs.size)
    @section = section
  }

  fn add_citer(edit self, _slot: Slot, citer: Slot) {
    claim @citers.has(citer) and @section == old @section

    @citers.add(citer)
  }

  fn follow(edit self, _slot: Slot, moves: Moves) {
    claim @section.has_followed(old @section, moves)

    @section.follow(moves)
  }
}
