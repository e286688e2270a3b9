// Which of a section's paragraphs an amendment says to strike or redesignate. Where the others go
// isn't given here, but in layout.stet.
//
// A run such as "(d) through (f)" is kept as its two ends, since a short line can name millions of
// designations that the section doesn't have.
part moved_runs

import ./designation { Position }
import ./prose { Malformed }

pub type Fate = struck | redesignated(Position)

pub data Run { first: Position, last: Position } where first <= last

pub fn Run.size(self) -> Int { @last - @first + 1 }
fn Run.has(self, position: Int) -> Bool { @first <= position <= @last }

// Redesignates one run as another. If `to` is none, the run is struck.
pub data Order { run: Run, to: Run? } where to is not some(new) or new.size() == run.size()

pub type Fates { pub readonly orders: List<Order> = [] }
  // No paragraph has two fates.
  claim every index, one in @orders {
    every other in @orders[..index] {
      one.run.last < other.run.first or other.run.last < one.run.first
    }
  }

pub fn Fates.new() -> Fates { Fates {} }

// Returns the fates that strike just the marked paragraphs, in as few runs as they can.
pub fn Fates.striking(is_struck: [Bool]) -> Fates {
  claim every order in result.orders { order.to is none }
  claim every position: Position {
    result.has(position) == (position < is_struck.size and is_struck[position])
  }

  var orders = List<Order>(), first = 0
  while first < is_struck.size {
    invariant every order in orders { order.to is none and order.run.last < first }

    var last = first
    while last + 1 < is_struck.size and is_struck[last + 1] == is_struck[first] { last += 1 }
    if is_struck[first] { orders.push(Order { run: Run { first, last }, to: none }) }
    first = last + 1
  }

  Fates { orders }
}

// Searching the list is cheap beside reading it, since n different designations take about n² / 52
// letters to write.
pub fn Fates.add(edit self, run: Run, to: Run?) {
  require to is not some(new) or new.size() == run.size()
  claim fails
    == any order in old @orders { order.run.first <= run.last and run.first <= order.run.last }
  claim if succeeds { @orders == old @orders + [Order { run, to }] }

  overlaps = @orders.filter(order => order.run.first <= run.last and run.first <= order.run.last)
  if overlaps.min_by(order => order.run.first) is some(earliest) {
    twice = max(earliest.run.first, run.first)
    fail Malformed { message: "{designation.label(twice)} is struck or redesignated twice" }
  }

  @orders.push(Order { run, to })
}

pub spec fn Fates.has(self, position: Int) -> Bool {
  any order in @orders { order.run.first <= position <= order.run.last }
}

pub fn Fates.get(self, position: Position) -> Fate? {
  claim never panics
  claim (result is not none) == @has(position)
  claim every order in @orders {
    if order.run.first <= position <= order.run.last {
      match order.to {
        none => result is some(:struck)
        some(to) =>
          result is some(:redesignated(new)) and new - to.first == position - order.run.first
      }
    }
  }

  order = try @orders.first_where(order => order.run.has(position))
  to = order.to else return Fate.struck
  Fate.redesignated(to.first + (position - order.run.first))
}
