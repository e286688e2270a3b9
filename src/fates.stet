// Which of a section's paragraphs an amendment strikes or redesignates.
//
// A run such as "(d) through (f)" is kept as its two ends, since a short line can name millions of
// designations that the section doesn't have.
import ./designation { Position }
import ./prose { Malformed }

pub type Fate = struck | redesignated(Position)

pub data Run { first: Position, last: Position } where first <= last

pub fn Run.size(self) -> Int { @last - @first + 1 }
fn Run.has(self, position: Int) -> Bool { @first <= position <= @last }

// Redesignates one run as another. If `to` is none, the run is struck.
pub data Order { run: Run, to: Run? } where to is not some(new) or new.size() == run.size()

pub type Fates { pub readonly orders: List<Order> = [] }
  // No paragraph has two fates.
  claim every index, one in @orders {
    every other in @orders[..index] {
      one.run.last < other.run.first or other.run.last < one.run.first
    }
  }

pub fn Fates.new() -> Fates { Fates {} }

// Returns the fates that send each paragraph to its destination, or strike it if it has none. They
// take as few runs as they can, and leave out the paragraphs that stay where they are.
pub fn Fates.leading_to(destinations: [Position?]) -> Fates {
  claim every from, destination in destinations { result.sends(from, destination) }
  claim every order in result.orders {
    order.run.last < destinations.size and destinations[order.run.first] != order.run.first
  }

  var orders = List<Order>(), first = 0
  while first < destinations.size {
    invariant every order in orders { order.run.last < first and order.agrees_with(destinations) }

    last = end_of_run(destinations, first)
    if destinations[first] != first {
      to = destinations[first].map(start => Run { first: start, last: start + (last - first) })
      orders.push(Order { run: Run { first, last }, to })
    }

    first = last + 1
  }

  Fates { orders }
}

// Returns the last of the paragraphs that are struck, or stay together, with the one at `first`.
fn end_of_run(destinations: [Position?], first: Position) -> Position {
  require first < destinations.size
  claim first <= result < destinations.size
  claim every from in first..=result { keeps_up(destinations, first, from) }

  var last = first
  while last + 1 < destinations.size and go_together(destinations[last], destinations[last + 1]) {
    last += 1
  }

  last
}

spec fn keeps_up(destinations: [Position?], first: Int, from: Int) -> Bool {
  require 0 <= first <= from < destinations.size

  match destinations[first] {
    some(start) => destinations[from] is some(to) and to - start == from - first
    none => destinations[from] is none
  }
}

spec fn Order.agrees_with(self, destinations: [Position?]) -> Bool {
  @run.last < destinations.size
    and destinations[@run.first] != @run.first
    and destinations[@run.first] == @to?.first
    and every from in @run.first..=@run.last { keeps_up(destinations, @run.first, from) }
}

fn go_together(one: Position?, next: Position?) -> Bool {
  if one is some(to) { next is some(after) and after == to + 1 } else { next is none }
}

// Searching the list is cheap beside reading it, since n different designations take about n² / 52
// letters to write.
pub fn Fates.add(edit self, run: Run, to: Run?) {
  require to is not some(new) or new.size() == run.size()
  claim fails
    == any order in old @orders { order.run.first <= run.last and run.first <= order.run.last }
  claim if succeeds { @orders == old @orders + [Order { run, to }] }

  overlaps = @orders.filter(order => order.run.first <= run.last and run.first <= order.run.last)
  if overlaps.min_by(order => order.run.first) is some(earliest) {
    twice = max(earliest.run.first, run.first)
    fail Malformed { message: "{designation.label(twice)} is struck or redesignated twice" }
  }

  @orders.push(Order { run, to })
}

pub spec fn Fates.has(self, position: Int) -> Bool {
  any order in @orders { order.run.first <= position <= order.run.last }
}

// Says that the paragraph at `from` goes to `destination`, if those with no fate stay put.
pub spec fn Fates.sends(self, from: Position, destination: Position?) -> Bool {
  match @get(from) {
    some(:struck) => destination is none
    some(:redesignated(to)) => destination == to and to != from
    none => destination == from
  }
}

pub fn Fates.get(self, position: Position) -> Fate? {
  claim never panics
  claim (result is not none) == @has(position)
  claim every order in @orders {
    if order.run.first <= position <= order.run.last {
      match order.to {
        none => result is some(:struck)
        some(to) =>
          result is some(:redesignated(new)) and new - to.first == position - order.run.first
      }
    }
  }

  order = try @orders.first_where(order => order.run.has(position))
  to = order.to else return Fate.struck
  Fate.redesignated(to.first + (position - order.run.first))
}
