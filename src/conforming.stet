// Reads an earlier revision's designations as the paragraphs that had them, wherever those are now.
part of section

// Returns where the paragraph that was at `position` in `revision` is now.
pub fn Section.locate(self, history: History, position: Position, revision: Revision) -> Position {
  require history.latest == @revision
  claim succeeds == history.still_has(position, revision)
  claim if succeeds { history.finds(position, revision, result) }
  claim if fails and history.had(position, revision) {
    fails Refusal.was_struck(named, then, later)
      and named == Citation { section: @number, position }
      and then == revision
      and history.whereabouts(position, revision) == :struck_in(later)
  }

  @check_revision(revision)
  named = Citation { section: @number, position }
  if position >= history.size_in(revision) { fail Refusal.not_found(named, revision) }
  match history.follow(position, revision) {
    :at(now) => now
    :struck_in(later) => fail Refusal.was_struck(named, revision, later)
  }
}

// Says that the change strikes the paragraph at `position`, replaces words in it or inserts after
// it.
spec fn Change.relies_on(self, position: Position) -> Bool {
  @strikes(position)
    or @rewords(position)
    or any insertion in @insertions { insertion.after == position }
}

// Says that a stated designation isn't the one that closing up or making room would give.
pub spec fn Change.reorders(self) -> Bool {
  any from: Position {
    @fates.get(from) is some(:redesignated(to)) and to != @place_of_old(from)
  }
}

// Says that the change was sound in its own revision, and that the paragraphs it needs are still
// there. If it reorders, they have to be where they were.
pub spec fn Section.can_conform(self, history: History, change: Change) -> Bool {
  revision = change.drafted_against
  revision <= @revision
    and revision <= history.latest
    and (every position: Position {
      if change.names(position) { history.had(position, revision) }
    })
    and change.redesignations_fit(history.size_in(revision))
    and change.leaves_anchors_in_order()
    and every position: Position {
      if change.reorders() {
        not change.names(position) or @has_held(position, revision)
      } else {
        not change.relies_on(position) or history.still_has(position, revision)
      }
    }
}

// Says that these fates strike just the paragraphs that the change's drafter meant to, and
// redesignate none.
pub spec fn Change.is_struck_by(self, fates: Fates, history: History) -> Bool {
  (every order in fates.orders { order.to is none }) and every now: Position {
    fates.has(now) == any then: Position {
      @strikes(then) and history.finds(then, @drafted_against, now)
    }
  }
}

// Says that these insertions have the change's text, after the paragraphs that its drafter meant.
pub spec fn Change.is_inserted_by(self, insertions: [Insertion], history: History) -> Bool {
  insertions.size == @insertions.size and every index, drafted in @insertions {
    insertions[index].prose == drafted.prose and match drafted.after {
      some(then) =>
        insertions[index].after is some(now) and history.finds(then, @drafted_against, now)
      none => insertions[index].after is none
    }
  }
}

// Says that these replacements have the change's words, in the paragraphs that its drafter meant.
pub spec fn Change.is_replaced_by(self, replacements: [Replacement], history: History) -> Bool {
  replacements.size == @replacements.size and every index, drafted in @replacements {
    now = replacements[index].position
    replacements[index] == Replacement { ..drafted, position: now }
      and history.finds(drafted.position, @drafted_against, now)
  }
}

// Redrafts a change against the present revision, as a clerk would. The cross-references in its
// quoted text, which may be to other sections, are left for the caller.
pub fn Section.conformed(self, history: History, change: Change) -> Change {
  require history.latest == @revision
  claim succeeds == @can_conform(history, change)
  claim if succeeds {
    result.section == change.section and result.drafted_against == @revision
  }

  claim if succeeds {
    if change.reorders() {
      result.fates == change.fates
        and result.insertions == change.insertions
        and result.replacements == change.replacements
    } else {
      change.is_struck_by(result.fates, history)
        and change.is_inserted_by(result.insertions, history)
        and change.is_replaced_by(result.replacements, history)
    }
  }

  revision = change.drafted_against
  @check_revision(revision)
  size = history.size_in(revision)
  if change.first_missing(size) is some(position) {
    fail Refusal.not_found(Citation { section: @number, position }, revision)
  }

  layout = lay_out(size, change)
  layout.check_redesignations(@number, change)
  if layout.reorders(change) {
    @find_named(change)
    return Change { ..change, drafted_against: @revision }
  }

  Change {
    section: change.section,
    drafted_against: @revision,
    fates: @conformed_strikes(history, change),
    insertions: @conformed_insertions(history, change),
    replacements: @conformed_replacements(history, change),
  }
}

// Returns a designation that the change names, and that a section of this size doesn't have.
fn Change.first_missing(self, size: Size) -> Position? {
  claim match result {
    some(missing) => @names(missing) and missing >= size
    none => every position: Position { not @names(position) or position < size }
  }

  for order in @fates.orders {
    if order.run.last >= size { return max(order.run.first, size) }
  }

  for insertion in @insertions {
    if insertion.after is some(position) and position >= size { return position }
  }

  for each in @replacements {
    if each.position >= size { return each.position }
  }

  none
}

// Refuses a gap, a repeat or a misplaced insertion as `amended` would have. An earlier revision's
// text isn't kept, so this places blank paragraphs.
fn Layout.check_redesignations(self, number: SectionNumber, change: Change) {
  proved require @is_for(change)
  proved require every insertion in change.insertions { insertion.space() <= @destinations.size }

  claim succeeds
    == (change.redesignations_fit(@destinations.size) and change.leaves_anchors_in_order())

  proof sound_if_it_fits(change, self)
  blank = Paragraph { prose: Prose { pieces: [] }, designated_in: 0 }
  var draft = Draft { number, revision: 0, places: List.filled(@size, none) }
  draft.keep(List.filled(@destinations.size, blank), @destinations)
  draft.insert(change.insertions, @arrivals)
  @check_anchors(number, change)
}

// Says whether any paragraph goes somewhere other than where closing up would put it.
fn Layout.reorders(self, change: Change) -> Bool {
  proved require @is_for(change)
  proved require every position: Position {
    not change.fates.has(position) or position < @destinations.size
  }

  claim result == change.reorders()

  for from, destination in @destinations {
    proof one_more_space(change, from)
    if destination is some(to) and to + 1 != @starts[from + 1] { return true }
  }

  false
}

// A run may have been split or reordered since, so each of its paragraphs is found by itself.
fn Section.conformed_strikes(self, history: History, change: Change) -> Fates {
  require change.drafted_against <= history.latest == @revision
  proved require every then: Position {
    not change.strikes(then) or history.had(then, change.drafted_against)
  }

  claim succeeds == every then: Position {
    not change.strikes(then) or history.still_has(then, change.drafted_against)
  }

  claim if succeeds { change.is_struck_by(result, history) }

  revision = change.drafted_against
  var destinations = List<Position?>.filled_by(@paragraphs.size, position => position)
  for position in 0..history.size_in(revision) {
    invariant every now, destination in destinations {
      if destination is some(to) {
        to == now and every then in 0..position {
          not (change.strikes(then) and history.finds(then, revision, now))
        }
      } else {
        any then in 0..position { change.strikes(then) and history.finds(then, revision, now) }
      }
    }

    invariant every then in 0..position {
      if change.strikes(then) {
        history.whereabouts(then, revision) is :at(now) and now < destinations.size
      }
    }

    if change.fates.get(position) is some(:struck) {
      destinations[@locate(history, position, revision)] = none
    }
  }

  Fates.leading_to(destinations)
}

fn Section.conformed_insertions(self, history: History, change: Change) -> List<Insertion> {
  require history.latest == @revision
  claim succeeds == every insertion in change.insertions {
    insertion.after is not some(then) or history.still_has(then, change.drafted_against)
  }

  claim if succeeds { change.is_inserted_by(result, history) }

  var insertions = change.insertions
  for edit insertion in insertions {
    if insertion.after is some(position) {
      insertion.after = @locate(history, position, change.drafted_against)
    }
  }

  insertions
}

fn Section.conformed_replacements(self, history: History, change: Change) -> List<Replacement> {
  require history.latest == @revision
  claim succeeds == every each in change.replacements {
    history.still_has(each.position, change.drafted_against)
  }

  claim if succeeds { change.is_replaced_by(result, history) }

  var replacements = change.replacements
  for edit each in replacements {
    each.position = @locate(history, each.position, change.drafted_against)
  }

  replacements
}
