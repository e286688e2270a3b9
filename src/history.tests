import random

fn History.look_up_all(self, revision: Revision) -> List<Whereabouts> {
  List.filled_by(@size_in(revision), position => @look_up(position, revision))
}

test "a paragraph can be looked up from any revision, until it's struck" {
  var history = History.new(5, 4)
  history.record([0, none, 1, 2], 3)  // A B C D becomes A C D,
  history.record([3, 2, 1], 4)        // then X D C A,
  history.record([0, 1, none, 3], 4)  // and then X D Y A.

  expect history.look_up_all(4) == []
  expect history.look_up_all(5) == [:at(3), :struck_in(6), :struck_in(8), :at(1)]
  expect history.look_up_all(6) == [:at(3), :struck_in(8), :at(1)]
  expect history.look_up_all(7) == [:at(0), :at(1), :struck_in(8), :at(3)]
  expect history.look_up_all(8) == [:at(0), :at(1), :at(2), :at(3)]
}

test "a step takes room for each run that moves, and not for each paragraph" {
  // This strikes (b) and (c), and moves (d) to the end.
  moved: List<Position?> = [0, none, none, 997]
  var history = History.new(0, 1000)
  history.record(moved + List<Position?>.filled_by(996, offset => offset + 1), 998)
  expect history.steps[0].fates.orders.size == 3
}

// Generated sessions are too short to leap.
test "a long history agrees with a copy of every revision" {
  first = each(0, 7)
  var rng = random.new(1), history = History.new(first, 12), struck_in = Map<Int, Revision>()
  var names = List.filled_by(12, name => name), copies: List<List<Int>> = [names]
  for count in 1..=2 * leap_length + each(-1, 0, 1, 40) {
    before = copy names
    if rng.below(60) == 0 {
      struck_in[names.remove(rng.below(names.size))] = first + count
    }

    if rng.below(40) == 0 { names.insert(rng.below(names.size + 1), 12 + count) }
    names.swap(rng.below(names.size), rng.below(names.size))
    history.record(before.map(name => names.find(name)), names.size)
    copies.push(names)
  }

  for age, then in copies {
    expected: List<Whereabouts> = then.map(name => if names.find(name) is some(now) {
      :at(now)
    } else {
      :struck_in(struck_in[name])
    })

    expect history.look_up_all(first + age) == expected
  }
}
