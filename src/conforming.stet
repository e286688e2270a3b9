// Redrafts an amendment against the bill as it stands. Each designation in it is read as the
// paragraph that had it in the revision given, wherever that is now.
import ./designation { Position }
import ./fates { Fates }
import ./history { History }
import ./prose { Citation, SectionNumber }
import ./request { Amendment }
import ./section { Change, Insertion, Refusal, Replacement, Revision, Section, lay_out }
import ./session { Sections, Session }

// Returns an ordinary amendment that does what the drafter meant. The caller has to hold the
// sections that it amends or cites until it has been applied, so that nothing moves in between.
pub fn conformed_amendment(session: Session, amendment: Amendment) -> Amendment {
  claim before Sections.conformed(slot, change) {
    index = Sections.conformed.calls.size
    index < amendment.changes.size
      and change == amendment.changes[index]
      and session.slots.get(change.section) == slot
  }

  // Each change is as its section conformed it, and cites its paragraphs where they were located.
  claim if succeeds {
    any locate_citations(_, drafted) returned positions {
      drafted == amendment
        and result.changes.size == amendment.changes.size
        and every index, change in result.changes {
          index < Sections.conformed.calls.size
            and Sections.conformed.calls[index].result is some(conformed)
            and change.is_redirected(conformed, positions)
        }
    }
  }

  // The harm: old words whose revision isn't known mean the same paragraphs in every revision.
  claim if succeeds { has_unambiguous_old_words(session, amendment) }

  var changes = List<Change>()
  for index, change in amendment.changes {
    invariant changes.size == index and Sections.conformed.calls.size == index
    invariant every at, conformed in changes { Sections.conformed.calls[at].result == conformed }

    changes.push(Sections.conformed(session.slot_of(change.section), change))
  }

  // This comes first, so that a paragraph which is gone isn't said to have moved.
  positions = locate_citations(session, amendment)
  check_old_words(session, amendment)
  for edit change in changes { change.redirect(positions) }

  var revisions = Map<SectionNumber, Revision>()
  for cited, _ in positions {
    revisions[cited.section] = Sections.revision(session.slot_of(cited.section))
  }

  amendment.redrafted(changes, revisions)
}

// Returns where each paragraph that the amendment's quoted text cites is now.
fn locate_citations(session: Session, amendment: Amendment) -> Map<Citation, Position> {
  claim if succeeds {
    every cited, now in result {
      any Sections.locate(slot, position, revision) returned found {
        session.slots.get(cited.section) == slot
          and position == cited.position
          and revision == amendment.drafted_against(cited.section)
          and found == now
      }
    }
  }

  var positions = Map<Citation, Position>()
  for cited in amendment.changes.flat_map(change => change.citations()) {
    revision = amendment.drafted_against(cited.section)
    positions[cited] = Sections.locate(session.slot_of(cited.section), cited.position, revision)
  }

  positions
}

// Old words may have been copied from any fetch, whose cross-references show no revision. So unless
// the line names the section, its paragraph has to have had that designation all along.
fn check_old_words(session: Session, amendment: Amendment) {
  claim if succeeds { has_unambiguous_old_words(session, amendment) }

  for change in amendment.changes {
    for each in change.replacements {
      for cited in each.sought.citations() {
        if amendment.names(cited.section) { continue }
        Sections.check_unmoved(session.slot_of(cited.section), cited.position, 0) catch _ {
          fail Refusal.has_moved(cited)
        }
      }
    }
  }
}

// Says that the line names the paragraph's section, or that it was found never to have moved.
spec fn is_unambiguous(session: Session, amendment: Amendment, cited: Citation) -> Bool {
  amendment.names(cited.section)
    or (session.slots.get(cited.section) is some(slot)
      and Sections.check_unmoved(slot, cited.position, 0) returned _)
}

// Says that each cross-reference in the words to be replaced can only mean one paragraph.
spec fn has_unambiguous_old_words(session: Session, amendment: Amendment) -> Bool {
  every change in amendment.changes {
    every each in change.replacements {
      every piece in each.sought.pieces {
        piece is not :reference(cited) or is_unambiguous(session, amendment, cited)
      }
    }
  }
}

// The rest works on one section, and runs under its lock.

// Returns where the paragraph that was at `position` in `revision` is now.
pub fn locate(
  section: Section,
  history: History,
  position: Position,
  revision: Revision,
) -> Position {
  require history.latest == section.revision
  claim succeeds == history.still_has(position, revision)
  claim if succeeds { history.finds(position, revision, result) }
  claim if fails and history.had(position, revision) {
    fails Refusal.was_struck(named, then, later)
      and named == Citation { section: section.number, position }
      and then == revision
      and history.whereabouts(position, revision) == :struck_in(later)
  }

  section.check_revision(revision)
  named = Citation { section: section.number, position }
  if position >= history.size_in(revision) { fail Refusal.not_found(named, revision) }
  match history.look_up(position, revision) {
    :at(now) => now
    :struck_in(later) => fail Refusal.was_struck(named, revision, later)
  }
}

// Says that the change strikes the paragraph at `position`, replaces words in it or inserts after
// it.
spec fn relies_on(change: Change, position: Position) -> Bool {
  change.strikes(position)
    or change.replaces_words_in(position)
    or any insertion in change.insertions { insertion.after == position }
}

// Says that the change was sound in its own revision, and that the paragraphs it needs are still
// there. If it reorders, they have to be where they were.
pub spec fn can_conform(section: Section, history: History, change: Change) -> Bool {
  revision = change.drafted_against
  revision <= section.revision
    and revision <= history.latest
    and (every position: Position {
      if change.names(position) { history.had(position, revision) }
    })
    and change.redesignations_fit(history.size_in(revision))
    and change.leaves_anchors_in_order()
    and every position: Position {
      if change.reorders() {
        not change.names(position) or section.has_held(position, revision)
      } else {
        not relies_on(change, position) or history.still_has(position, revision)
      }
    }
}

// Says that these fates strike just the paragraphs that the change's drafter meant to, and
// redesignate none.
pub spec fn is_struck_by(change: Change, fates: Fates, history: History) -> Bool {
  (every order in fates.orders { order.to is none }) and every now: Position {
    fates.has(now) == any then: Position {
      change.strikes(then) and history.finds(then, change.drafted_against, now)
    }
  }
}

// Says that these insertions have the change's text, after the paragraphs that its drafter meant.
pub spec fn is_inserted_by(change: Change, insertions: [Insertion], history: History) -> Bool {
  insertions.size == change.insertions.size and every index, drafted in change.insertions {
    insertions[index].prose == drafted.prose and match drafted.after {
      some(then) =>
        insertions[index].after is some(now) and history.finds(then, change.drafted_against, now)
      none => insertions[index].after is none
    }
  }
}

// Says that these replacements have the change's words, in the paragraphs that its drafter meant.
pub spec fn is_replaced_by(change: Change, replacements: [Replacement], history: History) -> Bool {
  replacements.size == change.replacements.size and every index, drafted in change.replacements {
    now = replacements[index].position
    replacements[index] == Replacement { ..drafted, position: now }
      and history.finds(drafted.position, change.drafted_against, now)
  }
}

// Redrafts a change against the present revision, as a clerk would. The cross-references in its
// quoted text, which may be to other sections, are left for the caller.
pub fn conformed_change(section: Section, history: History, change: Change) -> Change {
  require history.latest == section.revision
  claim succeeds == can_conform(section, history, change)
  claim if succeeds {
    result.section == change.section and result.drafted_against == section.revision
  }

  claim if succeeds {
    if change.reorders() {
      result.fates == change.fates
        and result.insertions == change.insertions
        and result.replacements == change.replacements
    } else {
      is_struck_by(change, result.fates, history)
        and is_inserted_by(change, result.insertions, history)
        and is_replaced_by(change, result.replacements, history)
    }
  }

  revision = change.drafted_against
  section.check_revision(revision)
  size = history.size_in(revision)
  if first_missing(change, size) is some(position) {
    fail Refusal.not_found(Citation { section: section.number, position }, revision)
  }

  layout = lay_out(size, change)
  layout.check_redesignations(section.number, change)
  if layout.reorders(change) {
    section.check_named_unmoved(change)
    return Change { ..change, drafted_against: section.revision }
  }

  Change {
    section: change.section,
    drafted_against: section.revision,
    fates: conformed_strikes(section, history, change),
    insertions: conformed_insertions(section, history, change),
    replacements: conformed_replacements(section, history, change),
  }
}

// Returns a designation that the change names, and that a section of this size doesn't have.
fn first_missing(change: Change, size: Size) -> Position? {
  claim match result {
    some(missing) => change.names(missing) and missing >= size
    none => every position: Position { not change.names(position) or position < size }
  }

  for order in change.fates.orders {
    if order.run.last >= size { return max(order.run.first, size) }
  }

  for insertion in change.insertions {
    if insertion.after is some(position) and position >= size { return position }
  }

  for each in change.replacements {
    if each.position >= size { return each.position }
  }

  none
}

// A run may have been split or reordered since, so each of its paragraphs is found by itself.
fn conformed_strikes(section: Section, history: History, change: Change) -> Fates {
  require change.drafted_against <= history.latest == section.revision
  proved require every then: Position {
    not change.strikes(then) or history.had(then, change.drafted_against)
  }

  claim succeeds == every then: Position {
    not change.strikes(then) or history.still_has(then, change.drafted_against)
  }

  claim if succeeds { is_struck_by(change, result, history) }

  revision = change.drafted_against
  var is_struck = List.filled(section.paragraphs.size, false)
  for position in 0..history.size_in(revision) {
    invariant every now, is_marked in is_struck {
      is_marked
        == any then in 0..position { change.strikes(then) and history.finds(then, revision, now) }
    }

    invariant every then in 0..position {
      if change.strikes(then) {
        history.whereabouts(then, revision) is :at(now) and now < is_struck.size
      }
    }

    if change.fates.get(position) is some(:struck) {
      is_struck[locate(section, history, position, revision)] = true
    }
  }

  Fates.striking(is_struck)
}

fn conformed_insertions(section: Section, history: History, change: Change) -> List<Insertion> {
  require history.latest == section.revision
  claim succeeds == every insertion in change.insertions {
    insertion.after is not some(then) or history.still_has(then, change.drafted_against)
  }

  claim if succeeds { is_inserted_by(change, result, history) }

  var insertions = change.insertions
  for edit insertion in insertions {
    if insertion.after is some(position) {
      insertion.after = locate(section, history, position, change.drafted_against)
    }
  }

  insertions
}

fn conformed_replacements(section: Section, history: History, change: Change) -> List<Replacement> {
  require history.latest == section.revision
  claim succeeds == every each in change.replacements {
    history.still_has(each.position, change.drafted_against)
  }

  claim if succeeds { is_replaced_by(change, result, history) }

  var replacements = change.replacements
  for edit each in replacements {
    each.position = locate(section, history, each.position, change.drafted_against)
  }

  replacements
}
