// Adds up the two legs of a match. The shipwrights swap docks between the legs, and here each is
// known by the dock that they run in the second.
import ./judges { Exhibit, Judge, Tally }
import ./ship { Dock, berth_count }

pub type Count = Int where 0 <= it <= berth_count

// The counts for both ships of one leg, in the order that the judges speak.
pub data Scorecard { repaired: [Count; 3], rebuilt: [Count; 3] }

pub fn Scorecard.new(exhibit: Exhibit) -> Scorecard {
  claim every judge: Judge {
    every dock: Dock {
      result.count(judge, dock) == judge.score(exhibit.hull(dock), exhibit.pattern)
    }
  }

  Scorecard { repaired: counts_for(exhibit, :repair), rebuilt: counts_for(exhibit, :rebuild) }
}

fn counts_for(exhibit: Exhibit, dock: Dock) -> [Count; 3] {
  hull = exhibit.hull(dock)
  [
    Judge.timber.score(hull, exhibit.pattern),
    Judge.section.score(hull, exhibit.pattern),
    Judge.pattern.score(hull, exhibit.pattern),
  ]
}

pub fn Scorecard.count(self, judge: Judge, dock: Dock) -> Count {
  if dock is :repair { @repaired[Int(judge)] } else { @rebuilt[Int(judge)] }
}

// What a contest is played for. The second leg of a match carries the counts from the first.
pub type Stage = single | first_leg | second_leg(Scorecard)

pub data Totals { first: Scorecard, second: Scorecard }

// Returns the totals if the contest were to end with this exhibit, or none outside a second leg.
pub fn Stage.totals(self, exhibit: Exhibit) -> Totals? {
  :second_leg(first) = self else return none
  Totals { first, second: Scorecard(exhibit) }
}

// Returns a judge's counts for one shipwright's ships, in the order that they were built.
pub fn Totals.counts(self, judge: Judge, shipwright: Dock) -> (Count, Count) {
  (@first.count(judge, shipwright.other()), @second.count(judge, shipwright))
}

pub fn Totals.total(self, judge: Judge, shipwright: Dock) -> Size {
  (first, second) = @counts(judge, shipwright)
  first + second
}

// Returns the shipwright that a judge votes for, or none if they abstain.
pub fn Totals.vote(self, judge: Judge) -> Dock? {
  claim every shipwright: Dock {
    (result == shipwright) == (@total(judge, shipwright) > @total(judge, shipwright.other()))
  }

  Tally { repair: @total(judge, :repair), rebuild: @total(judge, :rebuild) }.leader()
}

pub fn Totals.votes(self) -> Tally {
  // **A match always has a verdict.**
  claim never panics
  claim terminates
  claim every shipwright: Dock {
    result.of_dock(shipwright) == Judge.all.count(judge => @vote(judge) == shipwright)
  }

  judges.count_votes([@vote(:timber), @vote(:section), @vote(:pattern)])
}

// Returns 1 if this shipwright wins the match, 0 if it's drawn and -1 if they lose it.
pub fn Totals.result_for(self, shipwright: Dock) -> Int {
  claim result == match @votes().leader() {
    some(winner) => if winner == shipwright { 1 } else { -1 }
    none => 0
  }

  votes = @votes()
  (votes.of_dock(shipwright) - votes.of_dock(shipwright.other())).sign()
}

// **No judge is swayed** by another's counts, or by who won a leg.
pub proof fn a_judge_goes_by_their_own_counts(one: Totals, other: Totals, judge: Judge) {
  require every dock: Dock {
    one.first.count(judge, dock) == other.first.count(judge, dock)
      and one.second.count(judge, dock) == other.second.count(judge, dock)
  }

  claim one.vote(judge) == other.vote(judge)
}

// **The dock decides nothing.** If each does just as well in each dock as the other did, no judge
// takes a side, however much better one dock is.
pub proof fn equal_shipwrights_draw(card: Scorecard, judge: Judge) {
  claim Totals { first: card, second: card }.vote(judge) is none
}
