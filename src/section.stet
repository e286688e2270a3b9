// One section of the bill, and what an amendment does to it.
//
// A paragraph doesn't store its designation. That's worked out from its position, so a section has
// no way to hold a gap or a repeat.
part layout, printing, section_replacing, tracing

import ./designation { Position }
import ./fates { Fate, Fates, Run }
import ./history { History, Whereabouts }
import ./prose { Citation, Mismatch, Moves, OneLine, Prose, SectionNumber }

// Goes up by one with each amendment to a section.
pub type Revision = Int where it >= 0

// A designation gains a letter every 26 paragraphs, so n of them take about n² / 52 bytes to print.
// A bill may start with a longer section, which then can't grow.
const max_paragraphs = 1000

pub data Paragraph {
  prose: Prose,
  designated_in: Revision,  // It has had its present designation ever since this revision.
}

pub type Section {
  pub readonly number: SectionNumber,
  pub readonly heading: OneLine,
  pub readonly revision: Revision,
  pub readonly paragraphs: List<Paragraph>,
}

// If `after` is none, the new paragraph goes first.
pub data Insertion { after: Position?, prose: Prose }

// What an amendment does to one section. It names paragraphs as they stood in `drafted_against`.
pub data Change {
  section: SectionNumber,
  drafted_against: Revision,
  fates: Fates,
  insertions: List<Insertion>,
  replacements: List<Replacement>,
}

pub spec fn Change.names(self, position: Position) -> Bool {
  @fates.has(position)
    or @replaces_words_in(position)
    or any insertion in @insertions { insertion.after == position }
}

pub spec fn Change.replaces_words_in(self, position: Int) -> Bool {
  any each in @replacements { each.position == position }
}

// Returns the paragraphs that its quoted text refers to. That includes the words to be replaced,
// which could otherwise match a reference to a paragraph that has since taken the designation.
pub fn Change.citations(self) -> List<Citation> {
  claim every insertion in @insertions {
    every piece in insertion.prose.pieces { piece is not :reference(cited) or result.has(cited) }
  }

  claim every each in @replacements {
    every cited: Citation { not each.cites(cited) or result.has(cited) }
  }

  @insertions.flat_map(insertion => insertion.prose.citations())
    + @replacements.flat_map(each => each.sought.citations() + each.new.citations())
}

// Says that this differs from `before` only in the designations that its quoted text cites.
pub spec fn Change.is_redirected(self, before: Change, positions: Map<Citation, Position>) -> Bool {
  @section == before.section
    and @drafted_against == before.drafted_against
    and @fates == before.fates
    and @insertions.size == before.insertions.size
    and (every index, insertion in @insertions {
      insertion.after == before.insertions[index].after
        and insertion.prose.is_redirected(before.insertions[index].prose, positions)
    })
    and @replacements.size == before.replacements.size
    and every index, each in @replacements {
      each.position == before.replacements[index].position
        and each.drafted == before.replacements[index].drafted
        and each.sought.is_redirected(before.replacements[index].sought, positions)
        and each.new.is_redirected(before.replacements[index].new, positions)
    }
}

pub fn Change.redirect(edit self, positions: Map<Citation, Position>) {
  claim @is_redirected(old self, positions)

  for edit insertion in @insertions { insertion.prose.redirect(positions) }
  for edit replacement in @replacements {
    replacement.sought.redirect(positions)
    replacement.new.redirect(positions)
  }
}

pub type Refusal =
  | no_such_section(SectionNumber)
  | no_such_revision(SectionNumber, Revision)
  | before_history(SectionNumber, Revision)
  | not_found(Citation, Revision)
  | was_struck(Citation, Revision, struck_in: Revision)
  | has_moved(Citation)
  | cant_replace(Quotation, ReplacementFault)
  | would_repeat(Citation)
  | would_leave_gap(before: Citation)
  | would_misplace(after: Citation)
  | too_long(SectionNumber)
  | out_of_revisions(SectionNumber)

pub Refusal is Shown {
  fn text(self) -> Text {
    match self {
      :no_such_section(number) => "can't find section {number}"
      :no_such_revision(number, revision) => "section {number} has no revision {revision} yet"
      :before_history(number, revision) => "can't find section {number} revision {revision}"
      :not_found(citation, revision) => "can't find {citation} of revision {revision}"
      :was_struck(citation, revision, later) =>
        "{citation} of revision {revision} was struck in revision {later}"
      :has_moved(citation) =>
        "{citation} has moved, so say which revision of section {citation.section} you're citing"
      :cant_replace(quotation, fault) => quotation.complaint(fault)
      :would_repeat(citation) => "two paragraphs would be {citation}"
      :would_leave_gap(citation) => "there would be a gap before {citation}"
      :would_misplace(citation) => "can't insert after {citation} while reordering it"
      :too_long(number) => "section {number} would have more than {max_paragraphs} paragraphs"
      :out_of_revisions(number) => "section {number}'s revision number can't go any higher"
    }
  }
}

// Nothing is known of earlier revisions, so no designation from one of those is accepted.
pub fn Section.new(
  number: SectionNumber,
  heading: Str,
  revision: Revision,
  texts: [Prose],
) -> Section {
  claim result.number == number and result.revision == revision
  claim result.paragraphs.map(paragraph => paragraph.prose) == texts
  claim every paragraph in result.paragraphs { paragraph.designated_in == revision }

  paragraphs = texts.map(prose => Paragraph { prose, designated_in: revision })
  Section { number, heading, revision, paragraphs }
}

// Says that the paragraph at `position` has been there, without a break, since `revision`.
pub spec fn Section.has_held(self, position: Int, revision: Int) -> Bool {
  0 <= position < @paragraphs.size and @paragraphs[position].designated_in <= revision <= @revision
}

pub spec fn Section.refers_to(self, number: Int) -> Bool {
  any paragraph in @paragraphs { paragraph.prose.refers_to(number) }
}

pub fn Section.citations(self) -> List<Citation> {
  claim every number: SectionNumber {
    if @refers_to(number) {
      any cited in result { cited.section == number }
    }
  }

  @paragraphs.flat_map(paragraph => paragraph.prose.citations())
}

// Refuses a revision that's still to come.
pub fn Section.check_revision(self, revision: Revision) {
  claim succeeds == (revision <= @revision)
  claim if fails { fails Refusal.no_such_revision(_, _) }

  if revision > @revision { fail Refusal.no_such_revision(@number, revision) }
}

// Fails unless the designation still names the paragraph that it named in `revision`.
pub fn Section.check_unmoved(self, position: Position, revision: Revision) {
  claim succeeds == @has_held(position, revision)
  claim if fails and revision <= @revision {
    fails Refusal.not_found(cited, _) and cited.section == @number and cited.position == position
  }

  @check_revision(revision)
  if position >= @paragraphs.size or @paragraphs[position].designated_in > revision {
    fail Refusal.not_found(Citation { section: @number, position }, revision)
  }
}

// However long the run is, this stops at the first designation past the section's end.
fn Section.check_run_unmoved(self, run: Run, revision: Revision) {
  require revision <= @revision
  claim succeeds == every position in run.first..=run.last { @has_held(position, revision) }
  claim if fails {
    fails Refusal.not_found(cited, _)
      and cited.section == @number
      and run.first <= cited.position <= run.last
      and not @has_held(cited.position, revision)
  }

  for position in run.first..=run.last { @check_unmoved(position, revision) }
}

// Fails unless each paragraph that the change names has stayed where its drafter saw it.
pub fn Section.check_named_unmoved(self, change: Change) {
  require change.drafted_against <= @revision
  claim succeeds == every position: Position {
    if change.names(position) { @has_held(position, change.drafted_against) }
  }

  claim if fails {
    fails Refusal.not_found(cited, _)
      and cited.section == @number
      and change.names(cited.position)
      and not @has_held(cited.position, change.drafted_against)
  }

  for order in change.fates.orders { @check_run_unmoved(order.run, change.drafted_against) }
  for insertion in change.insertions {
    if insertion.after is some(position) { @check_unmoved(position, change.drafted_against) }
  }

  for each in change.replacements { @check_unmoved(each.position, change.drafted_against) }
}

// The section's next revision, while its paragraphs are being put in their places.
type Draft { number: SectionNumber, revision: Revision, places: List<Paragraph?> }

fn Draft.place(edit self, position: Position, take paragraph: Paragraph) {
  at = Citation { section: @number, position }
  if position >= @places.size { fail Refusal.would_leave_gap(at) }
  if @places[position] is not none { fail Refusal.would_repeat(at) }
  @places[position] = paragraph
}

fn Draft.keep(edit self, take paragraphs: List<Paragraph>, destinations: [Position?]) {
  require destinations.size == paragraphs.size
  proved require every filled in @places { filled is none }

  claim @revision == old @revision and @places.size == (old @places).size
  claim never fails Refusal.not_found(_, _)
  claim succeeds == (are_distinct(destinations) and are_below(destinations, @places.size))
  claim if succeeds {
    every at, filled in @places {
      filled is none or any destination in destinations { destination == at }
    }
  }

  claim if succeeds { @filled_count() == destinations.count(to => to is not none) }
  claim if succeeds { @has_each_kept(old paragraphs, destinations) }
  claim if succeeds { @has_nothing_stale(old paragraphs, destinations) }

  for from, paragraph in take paragraphs {
    to = destinations[from] else continue
    designated_in = if to == from { paragraph.designated_in } else { @revision }
    @place(to, Paragraph { prose: paragraph.prose, designated_in })
  }
}

fn Draft.insert(edit self, insertions: [Insertion], arrivals: [Position]) {
  require arrivals.size == insertions.size
  claim @has_only_added_to(old self)
  claim never fails Refusal.not_found(_, _)
  claim succeeds == every index, to in arrivals {
    to < @places.size
      and (old @places)[to] is none
      and every earlier in 0..index { arrivals[earlier] != to }
  }

  claim if succeeds { @filled_count() == (old self).filled_count() + arrivals.size }
  claim if succeeds {
    every index, to in arrivals {
      to < @places.size
        and (old @places)[to] is none
        and @places[to] == Paragraph { prose: insertions[index].prose, designated_in: @revision }
    }
  }

  for index, insertion in insertions {
    invariant every at, filled in @places {
      filled == (old @places)[at] or any earlier in 0..index { arrivals[earlier] == at }
    }

    @place(arrivals[index], Paragraph { prose: insertion.prose, designated_in: @revision })
  }
}

fn Draft.finish(take self) -> List<Paragraph> {
  proved require every filled in @places { filled is not none }

  claim result.size == (old @places).size
  claim every at, paragraph in result { (old @places)[at] == paragraph }

  var paragraphs = List<Paragraph>()
  for filled in take @places {
    paragraphs.push(filled else panic("there are as many paragraphs as places, and none share one"))
  }

  paragraphs
}

spec fn Draft.filled_count(self) -> Int { @places.count(filled => filled is not none) }

// Says that each paragraph that wasn't struck is at its destination, and as it was if it hasn't
// moved.
spec fn Draft.has_each_kept(self, paragraphs: [Paragraph], destinations: [Position?]) -> Bool {
  every from in 0..paragraphs.size {
    if destinations[from] is some(to) {
      to < @places.size
        and @places[to] is some(placed)
        and placed.prose == paragraphs[from].prose
        and (to != from or placed == paragraphs[from])
    }
  }
}

// Says that every paragraph is marked as newly designated, unless it's just as it was.
spec fn Draft.has_nothing_stale(self, paragraphs: [Paragraph], destinations: [Position?]) -> Bool {
  every at, filled in @places {
    if filled is some(placed) and placed.designated_in != @revision {
      at < paragraphs.size and placed == paragraphs[at] and destinations[at] == at
    }
  }
}

spec fn Draft.has_only_added_to(self, before: Draft) -> Bool {
  @revision == before.revision
    and @places.size == before.places.size
    and every at, filled in @places {
      filled == before.places[at]
        or (before.places[at] is none
          and filled is some(placed)
          and placed.designated_in == @revision)
    }
}

spec fn are_distinct(destinations: [Position?]) -> Bool {
  every from in 0..destinations.size {
    every earlier in 0..from {
      destinations[from] is none or destinations[from] != destinations[earlier]
    }
  }
}

spec fn are_below(destinations: [Position?], size: Int) -> Bool {
  every destination in destinations { destination is not some(to) or to < size }
}

// Says that the change names only designations that it can still use, makes no gap or repeat,
// doesn't part a new paragraph from the one that it's to follow, and doesn't grow the section past
// its limit.
pub spec fn Section.can_take(self, change: Change) -> Bool {
  change.drafted_against <= @revision < Int.max_value()
    and (every position: Position {
      if change.names(position) { @has_held(position, change.drafted_against) }
    })
    and change.redesignations_fit(@paragraphs.size)
    and change.leaves_anchors_in_order()
    and change.size_after(@paragraphs.size) <= max(1000, @paragraphs.size)
}

// Says that the paragraph at `position` is just as it was, apart from its replacements.
spec fn Change.leaves_in_place(self, position: Int, before: Paragraph, after: Paragraph) -> Bool {
  after.designated_in == before.designated_in and @leaves_text(position, before.prose, after.prose)
}

pub data Amended { section: Section, moves: Moves }

// Returns the section's next revision. Its cross-references, like any others into this section,
// have still to follow the moves.
pub fn Section.amended(self, change: Change) -> Amended {
  // A change that it can take is only refused for the words of one of its replacements.
  claim if succeeds { @can_take(change) }
  claim if fails and @can_take(change) {
    fails Refusal.cant_replace(drafted, _) and change.quotes(drafted)
  }

  // It's refused if it names a designation that's gone, and the refusal gives such a designation.
  claim every position: Position {
    if change.names(position) and not @has_held(position, change.drafted_against) {
      if change.drafted_against <= @revision { fails Refusal.not_found(_, _) } else { fails }
    }
  }

  claim if fails Refusal.not_found(cited, _) {
    cited.section == @number
      and change.names(cited.position)
      and not @has_held(cited.position, change.drafted_against)
  }

  // Just the struck paragraphs go. Each of the others has its text, with its replacements made, at
  // its destination, which is the one stated for it, if any, and which it shares with no other.
  claim if succeeds {
    result.moves.section == @number and result.moves.destinations.size == @paragraphs.size
  }

  claim if succeeds {
    every from, destination in result.moves.destinations {
      obeys(destination, change.fates.get(from))
    }
  }

  claim if succeeds {
    every from, destination in result.moves.destinations {
      if destination is some(to) {
        to < result.section.paragraphs.size
          and change.leaves_text(from, @paragraphs[from].prose, result.section.paragraphs[to].prose)
      }
    }
  }

  claim if succeeds { are_distinct(result.moves.destinations) }

  // Each new paragraph arrives at its place, the others close up around it, and there are no more.
  claim if succeeds {
    result.section.paragraphs.size == change.size_after(@paragraphs.size)
  }

  claim if succeeds {
    every index, insertion in change.insertions {
      to = change.place_of_new(index)
      0 <= to < result.section.paragraphs.size
        and result.section.paragraphs[to].prose == insertion.prose
        and result.section.paragraphs[to].designated_in > @revision
        and every destination in result.moves.destinations {
          destination is not some(taken) or taken != to
        }
    }
  }

  // The harm: wherever the named paragraph ends up, only earlier insertions after it come between
  // it and the new one.
  claim if succeeds {
    every index, insertion in change.insertions {
      if insertion.after is some(named) and result.moves.destinations[named] is some(to) {
        between = change.insertions[..index].count(earlier => earlier.after == named)
        change.place_of_new(index) == to + between + 1
      }
    }
  }

  claim if succeeds {
    every from, destination in result.moves.destinations {
      change.fates.has(from) or (destination is some(to) and to == change.place_of_old(from))
    }
  }

  claim if succeeds {
    result.section.number == @number and result.section.heading == @heading
  }

  // It refers to no further section, except in its new text.
  claim if succeeds {
    every number: SectionNumber {
      if result.section.refers_to(number) {
        @refers_to(number)
          or (any insertion in change.insertions { insertion.prose.refers_to(number) })
          or any each in change.replacements { each.new.refers_to(number) }
      }
    }
  }

  // The harm: a replacement never leaves words that pass for a cross-reference and would go stale.
  claim if succeeds {
    every from, destination in result.moves.destinations {
      if change.replaces_words_in(from) and destination is some(to) {
        not result.section.paragraphs[to].prose.has_false_reference()
      }
    }
  }

  // The harm: no series of amendments makes a section so long that printing it uses up the machine.
  claim if succeeds {
    result.section.paragraphs.size <= max(1000, @paragraphs.size)
  }

  // The harm: an earlier draft's designation never comes to mean a different paragraph.
  claim if succeeds { result.section.revision == @revision + 1 }
  claim if succeeds {
    every position, paragraph in result.section.paragraphs {
      if paragraph.designated_in <= @revision {
        position < @paragraphs.size
          and change.leaves_in_place(position, @paragraphs[position], paragraph)
          and result.moves.destinations[position] == position
      }
    }
  }

  // Nor is an earlier draft shut out from a paragraph that hasn't moved.
  claim if succeeds {
    every from, destination in result.moves.destinations {
      if destination == from {
        change.leaves_in_place(from, @paragraphs[from], result.section.paragraphs[from])
      }
    }
  }

  @check_revision(change.drafted_against)
  @check_named_unmoved(change)
  revision = @revision.checked_add(1) else fail Refusal.out_of_revisions(@number)
  layout = lay_out(@paragraphs.size, change)
  if layout.size > max(max_paragraphs, @paragraphs.size) { fail Refusal.too_long(@number) }

  proof sound_if_it_fits(change, layout)
  var draft = Draft { number: @number, revision, places: List.filled(layout.size, none) }
  draft.keep(@paragraphs_with_replacements(change), layout.destinations)
  draft.insert(change.insertions, layout.arrivals)
  layout.check_anchors(@number, change)

  Amended {
    section: Section { number: @number, heading: @heading, revision, paragraphs: draft.finish() },
    moves: Moves { section: @number, destinations: layout.destinations },
  }
}

pub spec fn Section.has_followed(self, before: Section, moves: Moves) -> Bool {
  @number == before.number
    and @heading == before.heading
    and @revision == before.revision
    and @paragraphs.size == before.paragraphs.size
    and every at, paragraph in @paragraphs {
      paragraph.designated_in == before.paragraphs[at].designated_in
        and paragraph.prose.has_followed(before.paragraphs[at].prose, moves)
    }
}

// A section that doesn't refer to the amended one is up to date without being told.
pub proof fn others_need_no_telling(section: Section, moves: Moves) {
  require not section.refers_to(moves.section)
  claim section.has_followed(section, moves)
}

// Updates this section's cross-references into the section that was amended.
pub fn Section.follow(edit self, moves: Moves) {
  claim @has_followed(old self, moves)
  claim every number: SectionNumber {
    if @refers_to(number) { (old self).refers_to(number) }
  }

  for edit paragraph in @paragraphs { paragraph.prose.follow(moves) }
}
