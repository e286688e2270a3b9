// Redrafts an amendment against the bill as it stands. Each designation in it is read as the
// paragraph that had it in the revision given, wherever that is now.
import ./designation { Position }
import ./fates { Fates }
import ./history { History }
import ./prose { Citation }
import ./section { Change, Insertion, Refusal, Replacement, Revision, Section, lay_out }

// Returns where the paragraph that was at `position` in `revision` is now.
pub fn locate(
  section: Section,
  history: History,
  position: Position,
  revision: Revision,
) -> Position {
  require history.latest == section.revision
  claim succeeds == history.still_has(position, revision)
  claim if succeeds { history.finds(position, revision, result) }
  claim if fails and history.had(position, revision) {
    fails Refusal.was_struck(named, then, later)
      and named == Citation { section: section.number, position }
      and then == revision
      and history.whereabouts(position, revision) == :struck_in(later)
  }

  section.check_revision(revision)
  named = Citation { section: section.number, position }
  if position >= history.size_in(revision) { fail Refusal.not_found(named, revision) }
  match history.follow(position, revision) {
    :at(now) => now
    :struck_in(later) => fail Refusal.was_struck(named, revision, later)
  }
}

// Says that the change strikes the paragraph at `position`, replaces words in it or inserts after
// it.
spec fn relies_on(change: Change, position: Position) -> Bool {
  change.strikes(position)
    or change.rewords(position)
    or any insertion in change.insertions { insertion.after == position }
}

// Says that the change was sound in its own revision, and that the paragraphs it needs are still
// there. If it reorders, they have to be where they were.
pub spec fn can_conform(section: Section, history: History, change: Change) -> Bool {
  revision = change.drafted_against
  revision <= section.revision
    and revision <= history.latest
    and (every position: Position {
      if change.names(position) { history.had(position, revision) }
    })
    and change.redesignations_fit(history.size_in(revision))
    and change.leaves_anchors_in_order()
    and every position: Position {
      if change.reorders() {
        not change.names(position) or section.has_held(position, revision)
      } else {
        not relies_on(change, position) or history.still_has(position, revision)
      }
    }
}

// Says that these fates strike just the paragraphs that the change's drafter meant to, and
// redesignate none.
pub spec fn is_struck_by(change: Change, fates: Fates, history: History) -> Bool {
  (every order in fates.orders { order.to is none }) and every now: Position {
    fates.has(now) == any then: Position {
      change.strikes(then) and history.finds(then, change.drafted_against, now)
    }
  }
}

// Says that these insertions have the change's text, after the paragraphs that its drafter meant.
pub spec fn is_inserted_by(change: Change, insertions: [Insertion], history: History) -> Bool {
  insertions.size == change.insertions.size and every index, drafted in change.insertions {
    insertions[index].prose == drafted.prose and match drafted.after {
      some(then) =>
        insertions[index].after is some(now) and history.finds(then, change.drafted_against, now)
      none => insertions[index].after is none
    }
  }
}

// Says that these replacements have the change's words, in the paragraphs that its drafter meant.
pub spec fn is_replaced_by(change: Change, replacements: [Replacement], history: History) -> Bool {
  replacements.size == change.replacements.size and every index, drafted in change.replacements {
    now = replacements[index].position
    replacements[index] == Replacement { ..drafted, position: now }
      and history.finds(drafted.position, change.drafted_against, now)
  }
}

// Redrafts a change against the present revision, as a clerk would. The cross-references in its
// quoted text, which may be to other sections, are left for the caller.
pub fn conformed_change(section: Section, history: History, change: Change) -> Change {
  require history.latest == section.revision
  claim succeeds == can_conform(section, history, change)
  claim if succeeds {
    result.section == change.section and result.drafted_against == section.revision
  }

  claim if succeeds {
    if change.reorders() {
      result.fates == change.fates
        and result.insertions == change.insertions
        and result.replacements == change.replacements
    } else {
      is_struck_by(change, result.fates, history)
        and is_inserted_by(change, result.insertions, history)
        and is_replaced_by(change, result.replacements, history)
    }
  }

  revision = change.drafted_against
  section.check_revision(revision)
  size = history.size_in(revision)
  if first_missing(change, size) is some(position) {
    fail Refusal.not_found(Citation { section: section.number, position }, revision)
  }

  layout = lay_out(size, change)
  layout.check_redesignations(section.number, change)
  if layout.reorders(change) {
    section.find_named(change)
    return Change { ..change, drafted_against: section.revision }
  }

  Change {
    section: change.section,
    drafted_against: section.revision,
    fates: conformed_strikes(section, history, change),
    insertions: conformed_insertions(section, history, change),
    replacements: conformed_replacements(section, history, change),
  }
}

// Returns a designation that the change names, and that a section of this size doesn't have.
fn first_missing(change: Change, size: Size) -> Position? {
  claim match result {
    some(missing) => change.names(missing) and missing >= size
    none => every position: Position { not change.names(position) or position < size }
  }

  for order in change.fates.orders {
    if order.run.last >= size { return max(order.run.first, size) }
  }

  for insertion in change.insertions {
    if insertion.after is some(position) and position >= size { return position }
  }

  for each in change.replacements {
    if each.position >= size { return each.position }
  }

  none
}

// A run may have been split or reordered since, so each of its paragraphs is found by itself.
fn conformed_strikes(section: Section, history: History, change: Change) -> Fates {
  require change.drafted_against <= history.latest == section.revision
  proved require every then: Position {
    not change.strikes(then) or history.had(then, change.drafted_against)
  }

  claim succeeds == every then: Position {
    not change.strikes(then) or history.still_has(then, change.drafted_against)
  }

  claim if succeeds { is_struck_by(change, result, history) }

  revision = change.drafted_against
  var destinations = List<Position?>.filled_by(section.paragraphs.size, position => position)
  for position in 0..history.size_in(revision) {
    invariant every now, destination in destinations {
      if destination is some(to) {
        to == now and every then in 0..position {
          not (change.strikes(then) and history.finds(then, revision, now))
        }
      } else {
        any then in 0..position { change.strikes(then) and history.finds(then, revision, now) }
      }
    }

    invariant every then in 0..position {
      if change.strikes(then) {
        history.whereabouts(then, revision) is :at(now) and now < destinations.size
      }
    }

    if change.fates.get(position) is some(:struck) {
      destinations[locate(section, history, position, revision)] = none
    }
  }

  Fates.leading_to(destinations)
}

fn conformed_insertions(section: Section, history: History, change: Change) -> List<Insertion> {
  require history.latest == section.revision
  claim succeeds == every insertion in change.insertions {
    insertion.after is not some(then) or history.still_has(then, change.drafted_against)
  }

  claim if succeeds { is_inserted_by(change, result, history) }

  var insertions = change.insertions
  for edit insertion in insertions {
    if insertion.after is some(position) {
      insertion.after = locate(section, history, position, change.drafted_against)
    }
  }

  insertions
}

fn conformed_replacements(section: Section, history: History, change: Change) -> List<Replacement> {
  require history.latest == section.revision
  claim succeeds == every each in change.replacements {
    history.still_has(each.position, change.drafted_against)
  }

  claim if succeeds { is_replaced_by(change, result, history) }

  var replacements = change.replacements
  for edit each in replacements {
    each.position = locate(section, history, each.position, change.drafted_against)
  }

  replacements
}
