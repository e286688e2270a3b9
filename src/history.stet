// What has become of a section's paragraphs, from each revision since the bill started.
//
// A copy of each revision would be too large, so this keeps just the runs that each amendment
// struck or moved.
import ./designation { Position }
import ./fates { Fates }
import ./section { Revision }

pub type Whereabouts = at(Position) | struck_in(Revision)

pub type History {
  pub readonly first: Revision,
  pub readonly latest: Revision,
  sizes: List<Size>,   // How many paragraphs each revision had, from the first.
  steps: List<Fates>,  // What the next amendment did to them.
}

pub fn History.new(revision: Revision, size: Size) -> History {
  History { first: revision, latest: revision, sizes: [size], steps: [] }
}

// Nothing is known of revisions before the first, so they have no paragraphs that can be found.
pub fn History.size_in(self, revision: Revision) -> Size {
  require revision <= @latest

  if revision < @first { 0 } else { @sizes[revision - @first] }
}

// Adds a revision of `size` paragraphs. `destinations` says where each of the latest one's went.
pub fn History.record(edit self, destinations: [Position?], size: Size) {
  require destinations.size == @size_in(@latest)

  @latest += 1
  @sizes.push(size)
  @steps.push(Fates.leading_to(destinations))
}

// Follows the paragraph that was at `position` in `revision`.
pub fn History.follow(self, position: Position, revision: Revision) -> Whereabouts {
  require revision <= @latest, position < @size_in(revision)

  var at = position
  for index in revision - @first..@steps.size {
    match @steps[index].get(at) {
      some(:struck) => return :struck_in(@first + index + 1)
      some(:redesignated(to)) => at = to
      none => {}
    }
  }

  :at(at)
}
