// One section of the bill, and what an amendment does to it.
//
// A paragraph doesn't store its designation. That's worked out from its position, so a section has
// no way to hold a gap or a repeat.
import ./designation { Position }
import ./prose { Citation, Moves, Prose, SectionNumber }

// Goes up by one with each amendment to a section.
pub type Revision = Int where it >= 0

pub data Paragraph {
  prose: Prose,
  designated_in: Revision,  // It has had its present designation ever since this revision.
}

pub type Section {
  pub readonly number: SectionNumber,
  pub readonly heading: Text,
  pub readonly revision: Revision,
  pub readonly paragraphs: List<Paragraph>,
}

pub type Fate = struck | redesignated(Position)

// If `after` is none, the new paragraph goes first.
pub data Insertion { after: Position?, prose: Prose }

// What an amendment does to one section. It names paragraphs as they stood in `drafted_against`.
pub data Change {
  section: SectionNumber,
  drafted_against: Revision,
  fates: Map<Position, Fate>,
  insertions: List<Insertion>,
}

pub type Refusal =
  | no_such_section(SectionNumber)
  | no_such_revision(SectionNumber, Revision)
  | not_found(Citation, Revision)
  | would_repeat(Citation)
  | would_leave_gap(before: Citation)
  | out_of_revisions(SectionNumber)

pub Refusal is Shown {
  fn text(self) -> Text {
    match self {
      :no_such_section(number) => "can't find section {number}"
      :no_such_revision(number, revision) => "section {number} has no revision {revision} yet"
      :not_found(citation, revision) => "can't find {citation} of revision {revision}"
      :would_repeat(citation) => "two paragraphs would be {citation}"
      :would_leave_gap(citation) => "there would be a gap before {citation}"
      :out_of_revisions(number) => "section {number}'s revision number can't go any higher"
    }
  }
}

// Nothing is known of earlier revisions, so no draft against one of those is accepted.
pub fn Section.new(
  number: SectionNumber,
  heading: Str,
  revision: Revision,
  texts: [Prose],
) -> Section {
  paragraphs = texts.map(prose => Paragraph { prose, designated_in: revision })
  Section { number, heading, revision, paragraphs }
}

// Says that the paragraph at `position` has been there, without a break, since `revision`.
pub spec fn Section.has_held(self, position: Int, revision: Int) -> Bool {
  0 <= position < @paragraphs.size and @paragraphs[position].designated_in <= revision <= @revision
}

// Fails unless the designation still names the paragraph that it named in `revision`.
pub fn Section.find(self, position: Position, revision: Revision) {
  claim succeeds == @has_held(position, revision)
  claim if fails and revision <= @revision {
    fails Refusal.not_found(cited, _) and cited.section == @number and cited.position == position
  }

  if revision > @revision { fail Refusal.no_such_revision(@number, revision) }
  if position >= @paragraphs.size or @paragraphs[position].designated_in > revision {
    fail Refusal.not_found(Citation { section: @number, position }, revision)
  }
}

// Where each old and each new paragraph is to go. Stated redesignations may make these collide.
type Layout {
  destinations: List<Position?> = [],
  arrivals: List<(Position, Prose)> = [],
  size: Size = 0,
}

fn Layout.add_arrivals(edit self, insertions: List<Insertion>?) {
  for insertion in insertions else return {
    @arrivals.push((@size, insertion.prose))
    @size += 1
  }
}

// Paragraphs close up, or make room, unless the change gives them a designation itself.
fn lay_out(old_size: Size, change: Change) -> Layout {
  insertions = change.insertions.group_by(insertion => insertion.after)
  var layout = Layout {}
  layout.add_arrivals(insertions.get(none))
  for position in 0..old_size {
    destination: Position? = match change.fates.get(position) {
      some(:struck) => none
      some(:redesignated(stated)) => stated
      none => layout.size
    }

    layout.destinations.push(destination)
    if destination is not none { layout.size += 1 }
    layout.add_arrivals(insertions.get(position))
  }

  layout
}

fn place(edit places: [Paragraph?], at: Citation, take paragraph: Paragraph) {
  if at.position >= places.size { fail Refusal.would_leave_gap(at) }
  if places[at.position] is not none { fail Refusal.would_repeat(at) }
  places[at.position] = paragraph
}

pub data Amended { section: Section, moves: Moves }

// Returns the section's next revision. Its cross-references, like any others into this section,
// have still to follow the moves.
pub fn Section.amended(self, change: Change) -> Amended {
  if change.drafted_against > @revision {
    fail Refusal.no_such_revision(@number, change.drafted_against)
  }

  for position, _ in change.fates { @find(position, change.drafted_against) }
  for insertion in change.insertions {
    if insertion.after is some(position) { @find(position, change.drafted_against) }
  }

  revision = @revision.checked_add(1) else fail Refusal.out_of_revisions(@number)
  layout = lay_out(@paragraphs.size, change)
  var places = List<Paragraph?>.filled(layout.size, none)
  for from, paragraph in @paragraphs {
    position = layout.destinations[from] else continue
    designated_in = if position == from { paragraph.designated_in } else { revision }
    place(
      edit places,
      Citation { section: @number, position },
      Paragraph { ..paragraph, designated_in },
    )
  }

  for (position, prose) in layout.arrivals {
    place(
      edit places,
      Citation { section: @number, position },
      Paragraph { prose, designated_in: revision },
    )
  }

  var paragraphs = List<Paragraph>()
  for filled in take places {
    paragraphs.push(filled else panic("there are as many paragraphs as places, and none share one"))
  }

  Amended {
    section: Section { number: @number, heading: @heading, revision, paragraphs },
    moves: Moves { section: @number, destinations: layout.destinations },
  }
}

// Updates this section's cross-references into the section that was amended.
pub fn Section.follow(edit self, moves: Moves) {
  for edit paragraph in @paragraphs { paragraph.prose.follow(moves) }
}

pub fn Section.printed(self) -> Text {
  var output = "Section {@number} (revision {@revision}). {@heading}\n"
  for position, paragraph in @paragraphs {
    output.add("{designation.label(position)} ")
    paragraph.prose.print_to(edit output)
    output.add("\n")
  }

  output
}
