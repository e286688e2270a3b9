// What an amendment did to a section's paragraphs, in a form that's small enough to keep.
part of fates

// This has a fate for every paragraph that moved, even if it only closed up or made room. So one
// that it leaves out stayed where it was, which isn't so of the fates that an amendment states.
pub type MovedRuns { pub readonly fates: Fates }

// Returns the runs that take each paragraph to its destination, or strike it if it has none. There
// are as few as there can be, and none for the paragraphs that stay where they are.
pub fn MovedRuns.leading_to(destinations: [Position?]) -> MovedRuns {
  claim every from, destination in destinations { result.destination_of(from) == destination }
  claim every order in result.fates.orders {
    order.run.last < destinations.size and destinations[order.run.first] != order.run.first
  }

  var orders = List<Order>(), first = 0
  while first < destinations.size {
    last = end_of_run(destinations, first)
    if destinations[first] != first {
      to = destinations[first].map(start => Run { first: start, last: start + (last - first) })
      orders.push(Order { run: Run { first, last }, to })
    }

    first = last + 1
  }

  MovedRuns { fates: Fates { orders } }
}

// Returns none if the paragraph was struck.
pub fn MovedRuns.destination_of(self, from: Position) -> Position? {
  claim never panics

  match @fates.get(from) {
    some(:struck) => none
    some(:redesignated(to)) => to
    none => from
  }
}

// Returns the last of the paragraphs that are struck, or stay together, with the one at `first`.
fn end_of_run(destinations: [Position?], first: Position) -> Position {
  require first < destinations.size
  claim first <= result < destinations.size
  claim every from in first..=result { keeps_up(destinations, first, from) }

  var last = first
  while last + 1 < destinations.size and go_together(destinations[last], destinations[last + 1]) {
    last += 1
  }

  last
}

spec fn keeps_up(destinations: [Position?], first: Int, from: Int) -> Bool {
  require 0 <= first <= from < destinations.size

  match destinations[first] {
    some(start) => destinations[from] is some(to) and to - start == from - first
    none => destinations[from] is none
  }
}

fn go_together(one: Position?, next: Position?) -> Bool {
  if one is some(to) { next is some(after) and after == to + 1 } else { next is none }
}
