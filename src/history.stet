// What has become of a section's paragraphs, from each revision since the bill started.
//
// A copy of each revision would be too large, so this keeps just the runs that each amendment
// struck or moved.
import ./designation { Position }
import ./fates { MovedRuns }
import ./section { Revision }

pub type Whereabouts = at(Position) | struck_in(Revision)

// Looking a paragraph up one amendment at a time would make a long session quadratic. So a leap
// gives the outcome of this many at once, for each paragraph that the section had before them.
const leap_length = 256

pub type History {
  pub readonly first: Revision,
  pub readonly latest: Revision,
  sizes: List<Size>,               // How many paragraphs each revision had, from the first.
  steps: List<MovedRuns>,          // What the next amendment did to them.
  leaps: List<List<Whereabouts>>,  // The last may be short, since it ends at the latest revision.
  table: ProofOnly<Table>,
}
  claim @latest == @first + @steps.size and @sizes.size == @steps.size + 1
  claim @leaps.size == @steps.size.ceil_div(leap_length)
  claim @table.rows.size == @sizes.size
    and every index, row in @table.rows { row.size == @sizes[index] }

  claim every position, now in @table.rows[@steps.size] { now == :at(position) }

  // No step or leap changes where a paragraph ends up.
  claim every index, step in @steps {
    every position, now in @table.rows[index] {
      leads_to(stepped(step, position, @first + index + 1), @table.rows[index + 1], now)
    }
  }

  claim every number, leap in @leaps {
    start = number * leap_length
    leap.size == @sizes[start] and every position, now in @table.rows[start] {
      leads_to(leap[position], @table.rows[min(start + leap_length, @steps.size)], now)
    }
  }

pub fn History.new(revision: Revision, size: Size) -> History {
  claim result.first == revision and result.latest == revision and result.size_in(revision) == size
  claim every position in 0..size { result.whereabouts(position, revision) == :at(position) }

  History {
    first: revision,
    latest: revision,
    sizes: [size],
    steps: [],
    leaps: [],
    table: proof_only(Table { rows: [] }.with_revision(size)),
  }
}

// Nothing is known of revisions before the first, so they have no paragraphs that can be found.
pub fn History.size_in(self, revision: Revision) -> Size {
  require revision <= @latest
  claim every position: Position { @had(position, revision) == (position < result) }

  if revision < @first { 0 } else { @sizes[revision - @first] }
}

// Adds a revision of `size` paragraphs. `destinations` says where each of the latest one's went.
pub fn History.record(edit self, destinations: [Position?], size: Size) {
  require destinations.size == @size_in(@latest)
  require every destination in destinations { destination is not some(to) or to < size }
  claim @is_one_after(old self, destinations, size)

  if @steps.size % leap_length == 0 {
    @leaps.push(List.filled_by(destinations.size, position => :at(position)))
  }

  @latest += 1
  extend_leap(edit @leaps[@leaps.size - 1], destinations, @latest)
  @sizes.push(size)
  @steps.push(MovedRuns.leading_to(destinations))
  @table = proof_only(@table.after(destinations, @latest).with_revision(size))
}

fn extend_leap(edit leap: List<Whereabouts>, destinations: [Position?], revision: Revision) {
  claim leap.size == (old leap).size
  claim every position, before in old leap {
    leap[position] == moved(before, destinations, revision)
  }

  for edit whereabouts in leap {
    :at(position) = whereabouts else continue
    whereabouts = if destinations[position] is some(to) { :at(to) } else { :struck_in(revision) }
  }
}

// Returns what the amendment that made `revision` did to the paragraph at `position`.
fn stepped(step: MovedRuns, position: Position, revision: Revision) -> Whereabouts {
  claim never panics

  if step.destination_of(position) is some(to) { :at(to) } else { :struck_in(revision) }
}

// Returns what has become of the paragraph that was at `position` in `revision`.
pub fn History.look_up(self, position: Position, revision: Revision) -> Whereabouts {
  require revision <= @latest, position < @size_in(revision)
  claim result == @whereabouts(position, revision)

  var whereabouts = Whereabouts.at(position), index = revision - @first
  while index < @steps.size and whereabouts is :at(now) {
    invariant 0 <= index <= @steps.size
    invariant leads_to(whereabouts, @table.rows[index], @whereabouts(position, revision))

    if index % leap_length == 0 {
      whereabouts = @leaps[index / leap_length][now]
      index = min(index + leap_length, @steps.size)
    } else {
      whereabouts = stepped(@steps[index], now, @first + index + 1)
      index += 1
    }
  }

  whereabouts
}

// The rest is for claims, and is never worked out.

// For each revision from the first, where each of its paragraphs is now.
spec type Table { rows: List<List<Whereabouts>> }

spec fn Table.after(self, destinations: [Position?], revision: Revision) -> Table {
  claim result.rows.size == @rows.size
  claim every index, row in @rows {
    result.rows[index].size == row.size and every position, before in row {
      result.rows[index][position] == moved(before, destinations, revision)
    }
  }

  Table { rows: @rows.map(row => row.map(each => moved(each, destinations, revision))) }
}

spec fn Table.with_revision(self, size: Size) -> Table {
  claim result.rows.size == @rows.size + 1 and result.rows[@rows.size].size == size
  claim every index, row in @rows { result.rows[index] == row }
  claim every position, now in result.rows[@rows.size] { now is :at(at) and at == position }

  Table { rows: @rows + [range_list(0, size).map(position => Whereabouts.at(position))] }
}

// Says that a paragraph which was `then` in the row's revision is `now`.
spec fn leads_to(then: Whereabouts, row: [Whereabouts], now: Whereabouts) -> Bool {
  if then is :at(position) { position < row.size and row[position] == now } else { then == now }
}

// The rule: what an amendment that makes `revision` does to a paragraph.
spec fn moved(before: Whereabouts, destinations: [Position?], revision: Revision) -> Whereabouts {
  :at(position) = before else return before
  if destinations.get(position) is some(some(to)) { :at(to) } else { :struck_in(revision) }
}

pub spec fn History.had(self, position: Int, revision: Int) -> Bool {
  @first <= revision <= @latest and 0 <= position < @sizes[revision - @first]
}

pub spec fn History.whereabouts(self, position: Int, revision: Int) -> Whereabouts {
  require @had(position, revision)

  @table.rows[revision - @first][position]
}

// Says that the paragraph which was at `position` in `revision` is at `now`.
pub spec fn History.finds(self, position: Int, revision: Int, now: Int) -> Bool {
  @had(position, revision) and @whereabouts(position, revision) is :at(found) and found == now
}

pub spec fn History.still_has(self, position: Int, revision: Int) -> Bool {
  @had(position, revision) and @whereabouts(position, revision) is :at(_)
}

// Says that this has one more revision than `before`, and that each paragraph of each earlier one
// has gone where that revision's amendment sent it.
pub spec fn History.is_one_after(
  self,
  before: History,
  destinations: [Position?],
  size: Size,
) -> Bool {
  @first == before.first
    and @latest == before.latest + 1
    and @size_in(@latest) == size
    and (every position in 0..size { @finds(position, @latest, position) })
    and every revision in @first..@latest {
      @size_in(revision) == before.size_in(revision) and every position in 0..@size_in(revision) {
        @whereabouts(position, revision)
          == moved(before.whereabouts(position, revision), destinations, @latest)
      }
    }
}
