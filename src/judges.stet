// The three judges' tests. A judge sees the two hulls and the original pattern, and nothing else:
// not the racks, the moves that were made or who runs which dock.
import ./section
import ./ship { Berth, Dock, Hull, Pattern, berth_count }

pub type Judge = timber | section | pattern

pub fn Judge.score(self, hull: Hull, pattern: Pattern) -> Size {
  claim result <= berth_count

  match self {
    :timber => hull.count(held => held is some(plank) and plank.is_original())
    :section => section.largest(hull).size
    :pattern => matching_berths(hull, pattern)
  }
}

fn matching_berths(hull: Hull, pattern: Pattern) -> Size {
  claim result == range_list(0, berth_count).count(at => hull[at]?.paint == pattern[at])

  var count = 0
  for berth, held in hull {
    if held is some(plank) and plank.paint == pattern[berth] { count += 1 }
  }

  count
}

// Returns the berths whose planks make up a judge's score.
pub fn Judge.evidence(self, hull: Hull, pattern: Pattern) -> List<Berth> {
  claim every berth: Berth {
    result.has(berth) == match self {
      :timber => hull[berth] is some(plank) and plank.id < berth_count
      :section => section.largest(hull).has(berth)
      :pattern => hull[berth] is some(plank) and plank.paint == pattern[berth]
    }
  }

  berths: List<Berth> = List.filled_by(berth_count, berth => berth)
  match self {
    :timber => berths.filter(berth => hull[berth] is some(plank) and plank.is_original())
    :section => section.largest(hull)
    :pattern => berths.filter(berth => hull[berth]?.paint == pattern[berth])
  }
}

// One number for each dock, such as a judge's scores or the votes.
pub data Tally { repair: Size, rebuild: Size }

pub fn Tally.of_dock(self, dock: Dock) -> Size {
  if dock is :repair { @repair } else { @rebuild }
}

// Returns none if the docks are level.
pub fn Tally.leader(self) -> Dock? {
  claim every dock: Dock {
    (result == dock) == (@of_dock(dock) > @of_dock(dock.other()))
  }

  if @repair > @rebuild { :repair } else if @rebuild > @repair { :rebuild } else { none }
}

// All that's put before the judges.
pub data Exhibit { pattern: Pattern, repaired: Hull, rebuilt: Hull }

pub fn Exhibit.hull(self, dock: Dock) -> Hull {
  if dock is :repair { @repaired } else { @rebuilt }
}

pub fn Exhibit.scores(self, judge: Judge) -> Tally {
  claim every dock: Dock { result.of_dock(dock) == judge.score(@hull(dock), @pattern) }

  Tally { repair: judge.score(@repaired, @pattern), rebuild: judge.score(@rebuilt, @pattern) }
}

// Returns the dock that a judge votes for, or none if they abstain.
pub fn Exhibit.vote(self, judge: Judge) -> Dock? {
  claim every dock: Dock {
    (result == dock)
      == (judge.score(@hull(dock), @pattern) > judge.score(@hull(dock.other()), @pattern))
  }

  @scores(judge).leader()
}

pub fn Exhibit.votes(self) -> Tally {
  // **There's always a verdict.**
  claim never panics
  claim terminates
  claim every dock: Dock {
    result.of_dock(dock) == Judge.all.count(judge => @vote(judge) == dock)
  }

  count_votes([@vote(:timber), @vote(:section), @vote(:pattern)])
}

pub fn count_votes(votes: [Dock?; 3]) -> Tally {
  Tally {
    repair: votes.count(vote => vote == Dock.repair),
    rebuild: votes.count(vote => vote == Dock.rebuild),
  }
}

// **Timber alone.** The score is the number of original planks, whatever their paint and wherever
// they are.
pub proof fn timber_counts_original_planks(hull: Hull, pattern: Pattern) {
  claim Judge.timber.score(hull, pattern)
    == range_list(0, berth_count).count(at => hull[at] is some(plank) and plank.id < berth_count)
}

// **Pattern alone.** The score is the number of berths with the right paint, however old it is.
pub proof fn pattern_counts_matching_paint(hull: Hull, pattern: Pattern) {
  claim Judge.pattern.score(hull, pattern)
    == range_list(0, berth_count).count(at => hull[at]?.paint == pattern[at])
}

// **Section alone.** The score is the size of the largest section.
pub proof fn section_measures_the_largest(hull: Hull, pattern: Pattern) {
  claim Judge.section.score(hull, pattern) == section.largest(hull).size
}
