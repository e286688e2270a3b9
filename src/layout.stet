// Where a change puts a section's old paragraphs and its new ones.
part of section

// New paragraphs go in the spaces between old ones. Space n is just before the paragraph at n.
fn Insertion.space(self) -> Int {
  if @after is some(position) { position + 1 } else { 0 }
}

// The rule, for claims: a paragraph's place is the number of paragraphs that come before it.

pub spec fn Change.strikes(self, position: Int) -> Bool {
  any order in @fates.orders {
    order.to is none and order.run.first <= position <= order.run.last
  }
}

spec fn Change.kept_before(self, position: Int) -> Int {
  range_list(0, position).count(from => not @strikes(from))
}

spec fn new_before(insertions: [Insertion], position: Int) -> Int {
  insertions.count(insertion => insertion.after is not some(after) or after < position)
}

spec fn new_in(insertions: [Insertion], space: Int) -> Int {
  insertions.count(insertion => insertion.space() == space)
}

spec fn Change.start_of(self, space: Int) -> Int {
  if space == 0 { 0 } else { @kept_before(space) + new_before(@insertions, space - 1) }
}

// Where an old paragraph goes if it's neither struck nor redesignated.
pub spec fn Change.place_of_old(self, position: Int) -> Int {
  @kept_before(position) + new_before(@insertions, position)
}

// Where an insertion goes: just after the paragraph that it names, and any earlier ones there.
pub spec fn Change.place_of_new(self, index: Int) -> Int {
  require 0 <= index < @insertions.size

  space = @insertions[index].space()
  @start_of(space) + new_in(@insertions[..index], space)
}

pub spec fn Change.size_after(self, old_size: Int) -> Int {
  @kept_before(old_size) + @insertions.size
}

spec fn Change.sends(self, from: Position, to: Int) -> Bool {
  match @fates.get(from) {
    some(:struck) => false
    some(:redesignated(stated)) => stated == to
    none => @place_of_old(from) == to
  }
}

// Says that each stated designation is inside the amended section, and nothing else goes there.
// So it's true of any change that only strikes and inserts.
pub spec fn Change.redesignations_fit(self, old_size: Size) -> Bool {
  every from in 0..old_size {
    if @fates.get(from) is some(:redesignated(to)) {
      to < @size_after(old_size)
        and (every other in 0..old_size { other == from or not @sends(other, to) })
        and every index in 0..@insertions.size { @place_of_new(index) != to }
    }
  }
}

// An anchor is a paragraph that an insertion is to follow. Says that any designation that's stated
// for one is the one that closing up would give it.
pub spec fn Change.leaves_anchors_in_order(self) -> Bool {
  every insertion in @insertions {
    if insertion.after is some(anchor) and @fates.get(anchor) is some(:redesignated(to)) {
      to == @place_of_old(anchor)
    }
  }
}

// Says that a stated designation isn't the one that closing up or making room would give.
pub spec fn Change.reorders(self) -> Bool {
  any from: Position {
    @fates.get(from) is some(:redesignated(to)) and to != @place_of_old(from)
  }
}

spec fn obeys(destination: Position?, fate: Fate?) -> Bool {
  match fate {
    some(:struck) => destination is none
    some(:redesignated(stated)) => destination == stated
    none => destination is not none
  }
}

// `destinations` has a place for each old paragraph, and `arrivals` one for each insertion. Stated
// redesignations may make these collide. `starts` has the place where each space begins.
pub type Layout {
  destinations: List<Position?>,
  arrivals: List<Position>,
  starts: List<Position>,
  size: Size,
}

spec fn Layout.is_for(self, change: Change) -> Bool {
  @size == change.size_after(@destinations.size)
    and (every from, destination in @destinations {
      obeys(destination, change.fates.get(from))
        and (change.fates.has(from)
          or (destination is some(to) and to == change.place_of_old(from)))
    })
    and @starts.size == @destinations.size + 1
    and (every space, start in @starts { start == change.start_of(space) })
    and @arrivals.size == change.insertions.size
    and every index, to in @arrivals { to == change.place_of_new(index) }
}

// Says that every paragraph has a place of its own, inside the section.
spec fn Layout.is_sound(self) -> Bool {
  are_distinct(@destinations) and are_below(@destinations, @size) and every index, to in @arrivals {
    to < @size
      and (every earlier in 0..index { @arrivals[earlier] != to })
      and every destination in @destinations { destination != to }
  }
}

// Paragraphs close up, or make room, unless the change gives them a designation itself.
pub fn lay_out(old_size: Size, change: Change) -> Layout {
  proved require every insertion in change.insertions { insertion.space() <= old_size }

  claim result.destinations.size == old_size and result.is_for(change)
  claim result.size == result.destinations.count(to => to is not none) + result.arrivals.size

  counts = count_by_space(old_size, change.insertions)
  var destinations = List<Position?>(), starts: List<Position> = [0], size = counts[0]
  for position in 0..old_size {
    invariant size == change.place_of_old(position)
    invariant destinations.size == position and starts.size == position + 1
    invariant every space, start in starts { start == change.start_of(space) }
    invariant every from, destination in destinations {
      change.fates.has(from) or (destination is some(to) and to == change.place_of_old(from))
    }

    destination: Position? = match change.fates.get(position) {
      some(:struck) => none
      some(:redesignated(stated)) => stated
      none => size
    }

    proof one_more_space(change, position)
    destinations.push(destination)
    if destination is not none { size += 1 }
    starts.push(size)
    size += counts[position + 1]
  }

  Layout { destinations, arrivals: fill_spaces(starts, change.insertions), starts, size }
}

// A space stays behind when the paragraph before it is reordered, so whatever was inserted there
// would follow a different paragraph.
fn Layout.check_anchors(self, number: SectionNumber, change: Change) {
  proved require @is_for(change)
  proved require every insertion in change.insertions { insertion.space() <= @destinations.size }

  claim never fails Refusal.not_found(_, _)
  claim succeeds == change.leaves_anchors_in_order()
  claim if succeeds {
    every insertion in change.insertions {
      if insertion.after is some(anchor) and @destinations[anchor] is some(to) {
        change.start_of(anchor + 1) == to + 1
      }
    }
  }

  for insertion in change.insertions {
    anchor = insertion.after else continue
    proof one_more_space(change, anchor)
    if @destinations[anchor] is some(to) and to + 1 != @starts[insertion.space()] {
      fail Refusal.would_misplace(Citation { section: number, position: anchor })
    }
  }
}

// Refuses a gap, a repeat or a misplaced insertion as `amended` would have. It places blank
// paragraphs, so that it can judge a change against an earlier revision, whose text isn't kept.
pub fn Layout.check_redesignations(self, number: SectionNumber, change: Change) {
  proved require @is_for(change)
  proved require every insertion in change.insertions { insertion.space() <= @destinations.size }

  claim succeeds
    == (change.redesignations_fit(@destinations.size) and change.leaves_anchors_in_order())

  proof sound_if_it_fits(change, self)
  blank = Paragraph { prose: Prose { pieces: [] }, designated_in: 0 }
  var draft = Draft { number, revision: 0, places: List.filled(@size, none) }
  draft.keep(List.filled(@destinations.size, blank), @destinations)
  draft.insert(change.insertions, @arrivals)
  @check_anchors(number, change)
}

// Says whether any paragraph goes somewhere other than where closing up would put it.
pub fn Layout.reorders(self, change: Change) -> Bool {
  proved require @is_for(change)
  proved require every position: Position {
    not change.fates.has(position) or position < @destinations.size
  }

  claim result == change.reorders()

  for from, destination in @destinations {
    proof one_more_space(change, from)
    if destination is some(to) and to + 1 != @starts[from + 1] { return true }
  }

  false
}

fn count_by_space(old_size: Size, insertions: [Insertion]) -> List<Size> {
  claim result.size == old_size + 1
  claim every space, count in result { count == new_in(insertions, space) }

  var counts = List<Size>.filled(old_size + 1, 0)
  for insertion in insertions { counts[insertion.space()] += 1 }

  counts
}

// Gives each insertion the next free place in its space.
fn fill_spaces(starts: [Position], insertions: [Insertion]) -> List<Position> {
  claim result.size == insertions.size
  claim every index, to in result {
    space = insertions[index].space()
    space < starts.size and to == starts[space] + new_in(insertions[..index], space)
  }

  var next = copy starts, arrivals = List<Position>()
  for index, insertion in insertions {
    invariant every space, free in next {
      free == starts[space] + new_in(insertions[..index], space)
    }

    arrivals.push(next[insertion.space()])
    next[insertion.space()] += 1
  }

  arrivals
}

proof fn one_more_space(change: Change, position: Int) {
  require position >= 0
  claim change.kept_before(position + 1)
    == change.kept_before(position) + Int(not change.strikes(position))
  claim new_before(change.insertions, position + 1)
    == new_before(change.insertions, position) + new_in(change.insertions, position + 1)
}

proof fn counts_only_grow(change: Change, low: Int, high: Int) {
  require 0 <= low <= high
  claim change.kept_before(low) <= change.kept_before(high)
  claim new_before(change.insertions, low) <= new_before(change.insertions, high)
}

proof fn new_stays_in_its_space(change: Change, index: Int) {
  require 0 <= index < change.insertions.size

  spec space = change.insertions[index].space()
  claim change.start_of(space) <= change.place_of_new(index) < change.place_of_old(space)

  prove new_in(change.insertions[..index], space) < new_in(change.insertions, space)
}

// The harms, which say what those places mean without counting.

// Paragraphs that close up or make room never change their order.
pub proof fn old_keep_their_order(change: Change, earlier: Position, later: Position) {
  require earlier < later, not change.strikes(earlier)
  claim change.place_of_old(earlier) < change.place_of_old(later)
}

// A new paragraph is after the one that it names and all before that, and before all the others.
pub proof fn new_falls_between(change: Change, index: Size, position: Position) {
  require index < change.insertions.size
  claim if change.insertions[index].after is some(named) and position <= named {
    change.strikes(position) or change.place_of_old(position) < change.place_of_new(index)
  } else {
    change.place_of_new(index) < change.place_of_old(position)
  }

  new_stays_in_its_space(change, index)
}

// New paragraphs never share a place, and those after the same one stay in the order given.
pub proof fn new_keep_their_order(change: Change, earlier: Size, later: Size) {
  require earlier < later < change.insertions.size
  claim if change.insertions[earlier].space() <= change.insertions[later].space() {
    change.place_of_new(earlier) < change.place_of_new(later)
  } else {
    change.place_of_new(earlier) > change.place_of_new(later)
  }

  new_stays_in_its_space(change, earlier)
  new_stays_in_its_space(change, later)
  one = change.insertions[earlier].space()
  other = change.insertions[later].space()
  if one != other {
    counts_only_grow(change, min(one, other), max(one, other) - 1)
  }
}

// Only a stated redesignation can make a gap or a repeat.
proof fn sound_if_it_fits(change: Change, layout: Layout) {
  require layout.is_for(change)
  require every insertion in change.insertions { insertion.space() <= layout.destinations.size }
  claim layout.is_sound() == change.redesignations_fit(layout.destinations.size)

  old_size = layout.destinations.size
  prove every from in 0..old_size { change.fates.has(from) or not change.strikes(from) }
  prove every from in 0..old_size {
    if not change.strikes(from) { change.place_of_old(from) < layout.size }
  }

  // Paragraphs that close up can't collide, since they keep their order.
  prove every later in 0..old_size {
    every earlier in 0..later {
      if not change.strikes(earlier) { change.place_of_old(earlier) < change.place_of_old(later) }
    }
  } by {
    // The prover can do without this step, but it's the reason.
    old_keep_their_order(change, earlier, later)
  }

  prove every index in 0..change.insertions.size { change.place_of_new(index) < layout.size }
  prove every index in 0..change.insertions.size {
    every from in 0..old_size {
      change.strikes(from) or change.place_of_old(from) != change.place_of_new(index)
    }
  } by {
    new_falls_between(change, index, from)
  }

  prove every later in 0..change.insertions.size {
    every earlier in 0..later { change.place_of_new(earlier) != change.place_of_new(later) }
  } by {
    new_keep_their_order(change, earlier, later)
  }
}
