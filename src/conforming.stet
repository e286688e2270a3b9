// Reads an earlier revision's designations as the paragraphs that had them, wherever those are now.
part of section

// What has become of each paragraph of the revision `from`, as of the revision `to`.
pub data Trace {
  section: SectionNumber,
  from: Revision,
  to: Revision,
  paragraphs: List<Whereabouts>,
}

pub Trace is Shown {
  fn text(self) -> Text {
    var text = "section {@section} from revision {@from} to {@to}"
    for position, whereabouts in @paragraphs {
      text.add("\n  {designation.label(position)} ")
      text.add(match whereabouts {
        :at(now) => "is now {designation.label(now)}"
        :struck_in(revision) => "was struck in revision {revision}"
      })
    }

    text
  }
}

pub fn Section.traced(self, history: History, revision: Revision) -> Trace {
  require history.latest == @revision

  if revision > @revision { fail Refusal.no_such_revision(@number, revision) }
  if revision < history.first { fail Refusal.before_history(@number, revision) }
  paragraphs = List.filled_by(history.size_in(revision), at => history.follow(at, revision))
  Trace { section: @number, from: revision, to: @revision, paragraphs }
}

// Returns where the paragraph that was at `position` in `revision` is now.
pub fn Section.locate(self, history: History, position: Position, revision: Revision) -> Position {
  require history.latest == @revision

  if revision > @revision { fail Refusal.no_such_revision(@number, revision) }
  named = Citation { section: @number, position }
  if position >= history.size_in(revision) { fail Refusal.not_found(named, revision) }
  match history.follow(position, revision) {
    :at(now) => now
    :struck_in(later) => fail Refusal.was_struck(named, revision, later)
  }
}

// Redrafts a change against the present revision, as a clerk would. The cross-references in its new
// text, which may be to other sections, are left for the caller.
pub fn Section.conformed(self, history: History, change: Change) -> Change {
  require history.latest == @revision

  revision = change.drafted_against
  if revision > @revision { fail Refusal.no_such_revision(@number, revision) }
  size = history.size_in(revision)
  if change.first_missing(size) is some(position) {
    fail Refusal.not_found(Citation { section: @number, position }, revision)
  }

  layout = lay_out(size, change)
  layout.check_redesignations(@number, change)
  if layout.reorders() {
    @find_named(change)
    return Change { ..change, drafted_against: @revision }
  }

  Change {
    section: change.section,
    drafted_against: @revision,
    fates: @conformed_strikes(history, change),
    insertions: @conformed_insertions(history, change),
  }
}

// Returns a designation that the change names, and that a section of this size doesn't have.
fn Change.first_missing(self, size: Size) -> Position? {
  for order in @fates.orders {
    if order.run.last >= size { return max(order.run.first, size) }
  }

  for insertion in @insertions {
    if insertion.after is some(position) and position >= size { return position }
  }

  none
}

// Refuses a gap, a repeat or a misplaced insertion as `amended` would have. An earlier revision's
// text isn't kept, so this places blank paragraphs.
fn Layout.check_redesignations(self, number: SectionNumber, change: Change) {
  blank = Paragraph { prose: Prose { pieces: [] }, designated_in: 0 }
  var draft = Draft { number, revision: 0, places: List.filled(@size, none) }
  draft.keep(List.filled(@destinations.size, blank), @destinations)
  draft.insert(change.insertions, @arrivals)
  @check_anchors(number, change)
}

// Says whether any paragraph goes somewhere other than where closing up would put it.
fn Layout.reorders(self) -> Bool {
  for from, destination in @destinations {
    if destination is some(to) and to + 1 != @starts[from + 1] { return true }
  }

  false
}

// A run may have been split or reordered since, so each of its paragraphs is found by itself.
fn Section.conformed_strikes(self, history: History, change: Change) -> Fates {
  var destinations = List<Position?>.filled_by(@paragraphs.size, position => position)
  for order in change.fates.orders {
    if order.to is not none { continue }
    for position in order.run.first..=order.run.last {
      destinations[@locate(history, position, change.drafted_against)] = none
    }
  }

  Fates.leading_to(destinations)
}

fn Section.conformed_insertions(self, history: History, change: Change) -> List<Insertion> {
  var insertions = change.insertions
  for edit insertion in insertions {
    if insertion.after is some(position) {
      insertion.after = @locate(history, position, change.drafted_against)
    }
  }

  insertions
}
