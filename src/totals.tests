import ./helpers { all_red, hull_of }

// I repair first, so in the totals I'm the one who rebuilds.
const me = Dock.rebuild

// Each leg has my counts, and then the rival's.
fn totals_of(first: [[Count; 3]; 2], second: [[Count; 3]; 2]) -> Totals {
  Totals {
    first: Scorecard { repaired: first[0], rebuilt: first[1] },
    second: Scorecard { repaired: second[1], rebuilt: second[0] },
  }
}

fn Totals.figures(self) -> List<(Size, Size)> {
  Judge.all.map(judge => (@total(judge, me), @total(judge, me.other())))
}

test "a scorecard has each judge's count for each ship" {
  (repaired, rebuilt) = (hull_of("AB+D+/+++++/++***"), hull_of("...../..C../KLM.O"))
  card = Scorecard(Exhibit { pattern: all_red, repaired, rebuilt })
  expect card == Scorecard { repaired: [3, 2, 12], rebuilt: [5, 3, 5] }
}

test "with a leg each, the totals decide" {
  totals = totals_of([[6, 3, 10], [7, 6, 8]], [[7, 4, 9], [5, 3, 10]])
  expect totals.figures() == [(13, 12), (7, 9), (19, 18)]
  expect Judge.all.map(judge => totals.vote(judge)) == [me, me.other(), me]
  expect totals.votes() == Tally { rebuild: 2, repair: 1 }
}

test "a judge whose totals are level abstains, and equal votes draw the match" {
  totals = totals_of([[6, 3, 10], [7, 6, 8]], [[7, 5, 9], [6, 3, 10]])
  expect totals.figures() == [(13, 13), (8, 9), (19, 18)]
  expect totals.vote(:timber) is none and totals.votes() == Tally { rebuild: 1, repair: 1 }
}

test "I can win one leg, draw the other and lose the match" {
  totals = totals_of([[6, 4, 11], [8, 3, 10]], [[7, 3, 8], [6, 3, 12]])
  expect totals.figures() == [(13, 14), (7, 6), (19, 22)]
  expect totals.votes() == Tally { rebuild: 1, repair: 2 }
}

test "it doesn't matter which dock I run first" (totals: Totals, judge: Judge) {
  reordered = Totals { first: totals.second, second: totals.first }
  expect reordered.vote(judge) == totals.vote(judge).map(dock => dock.other())
}
