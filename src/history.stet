// What has become of a section's paragraphs, from each revision since the bill started.
//
// A copy of each revision would be too large, so this keeps just the runs that each amendment
// struck or moved.
import ./designation { Position }
import ./fates { Fates }
import ./section { Revision }

pub type Whereabouts = at(Position) | struck_in(Revision)

// Following a paragraph one amendment at a time would make a long session quadratic. So a leap
// gives the outcome of this many at once, for each paragraph that the section had before them.
const leap_length = 256

pub type History {
  pub readonly first: Revision,
  pub readonly latest: Revision,
  sizes: List<Size>,               // How many paragraphs each revision had, from the first.
  steps: List<Fates>,              // What the next amendment did to them.
  leaps: List<List<Whereabouts>>,  // The last may be short, since it ends at the latest revision.
}

pub fn History.new(revision: Revision, size: Size) -> History {
  History { first: revision, latest: revision, sizes: [size], steps: [], leaps: [] }
}

// Nothing is known of revisions before the first, so they have no paragraphs that can be found.
pub fn History.size_in(self, revision: Revision) -> Size {
  require revision <= @latest

  if revision < @first { 0 } else { @sizes[revision - @first] }
}

// Adds a revision of `size` paragraphs. `destinations` says where each of the latest one's went.
pub fn History.record(edit self, destinations: [Position?], size: Size) {
  require destinations.size == @size_in(@latest)

  if @steps.size % leap_length == 0 {
    @leaps.push(List.filled_by(destinations.size, position => :at(position)))
  }

  @latest += 1
  extend_leap(edit @leaps[@leaps.size - 1], destinations, @latest)
  @sizes.push(size)
  @steps.push(Fates.leading_to(destinations))
}

fn extend_leap(edit leap: List<Whereabouts>, destinations: [Position?], revision: Revision) {
  for edit whereabouts in leap {
    :at(position) = whereabouts else continue
    whereabouts = if destinations[position] is some(to) { :at(to) } else { :struck_in(revision) }
  }
}

fn History.step(self, index: Size, position: Position) -> Whereabouts {
  match @steps[index].get(position) {
    some(:struck) => :struck_in(@first + index + 1)
    some(:redesignated(to)) => :at(to)
    none => :at(position)
  }
}

// Follows the paragraph that was at `position` in `revision`.
pub fn History.follow(self, position: Position, revision: Revision) -> Whereabouts {
  require revision <= @latest, position < @size_in(revision)

  var whereabouts = Whereabouts.at(position), index = revision - @first
  while index < @steps.size and whereabouts is :at(now) {
    if index % leap_length == 0 {
      whereabouts = @leaps[index / leap_length][now]
      index = min(index + leap_length, @steps.size)
    } else {
      whereabouts = @step(index, now)
      index += 1
    }
  }

  whereabouts
}
