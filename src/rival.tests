import ./judges { Tally }

// Plays a whole contest, and returns its winner. An illegal move would fail the test.
fn winner(seed: Int, repairer: Skill, rebuilder: Skill) -> Dock? {
  var luck = random.stream(seed, 0), thought = random.stream(seed, 1), contest = Game.new(edit luck)
  while not contest.is_over() {
    skill = if contest.mover() is :repair { repairer } else { rebuilder }
    _ = contest.play(choose(contest, skill, :single, edit thought), edit luck)
  }

  contest.exhibit().votes().leader()
}

test "the rival finds a legal move however the other dock plays" (seed: u32, dock: Dock) {
  var rng = random.new(seed), contest = Game.new(edit rng)
  while not contest.is_over() {
    move = if contest.mover() == dock {
      choose(contest, :apprentice, :single, edit rng)
    } else {
      rng.choice(contest.legal_moves()) else panic("no move is legal")
    }

    expect contest.refusal(move) is none
    _ = contest.play(move, edit rng)
  }
}

test "a journeyman does better than an apprentice, in either dock" {
  set_time_limit(120s)
  var wins = 0, losses = 0
  for seed in 0..10 {
    for dock in Dock.all {
      result = if dock is :repair {
        winner(seed, :journeyman, :apprentice)
      } else {
        winner(seed, :apprentice, :journeyman)
      }

      if result == dock { wins += 1 }
      if result == dock.other() { losses += 1 }
    }
  }

  expect wins > losses
}

// A contest that two apprentices have played so far.
fn position(seed: Int, turns: Int) -> Game {
  var rng = random.new(seed), contest = Game.new(edit rng)
  for _ in 0..turns {
    _ = contest.play(choose(contest, :apprentice, :single, edit rng), edit rng)
  }

  contest
}

fn after(take contest: Game, move: Move, luck_seed: Int) -> Game {
  var luck = random.new(luck_seed)
  _ = contest.play(move, edit luck)
  contest
}

// Returns 1, 0 or -1 as the one who rebuilds in the second leg wins, draws or loses the match.
fn rebuilders_result(first: Scorecard, second: Game) -> Int {
  Judge.all
    .sum(judge => {
      scores = second.exhibit().scores(judge)
      (
        first.repaired[Int(judge)] + scores.rebuild - first.rebuilt[Int(judge)] - scores.repair
      ).sign()
    })
    .sign()
}

test "with the last move, the rival gives up a drawn leg to win the match" (seed: u32) {
  first = Scorecard { repaired: [5, 5, 11], rebuilt: [8, 3, 8] }
  contest = position(4393, 27)
  expect Scorecard(contest.exhibit()) == Scorecard { repaired: [6, 4, 11], rebuilt: [6, 4, 8] }

  skill = each(Skill.journeyman, Skill.master)
  var rng = random.new(seed)
  alone = after(contest, choose(contest, skill, :single, edit rng), seed)
  expect alone.exhibit().votes() == Tally { repair: 1, rebuild: 1 }

  ended = after(contest, choose(contest, skill, :second_leg(first), edit rng), seed)
  totals = Totals { first, second: Scorecard(ended.exhibit()) }
  expect totals.total(:pattern, :rebuild) == 20 and ended.exhibit().votes().leader() == :repair
  expect totals.votes() == Tally { repair: 1, rebuild: 2 }
}

// A first leg that leaves each judge's totals within a plank of level, so that a move matters.
fn close_first_leg(second: Game, edit rng: Rng) -> Scorecard {
  var first = Scorecard(second.exhibit())
  for edit count in first.repaired { count = (count + rng.between(-1, 1)).clamp(0, 15) }
  first
}

test "no legal move would end the match better than the rival's last" (seed: u32) {
  var rng = random.new(seed)
  contest = position(seed, 27)
  for _ in 0..8 {
    first = close_first_leg(contest, edit rng)
    best = contest.legal_moves().map(move => rebuilders_result(first, after(contest, move, seed)))
    for skill in [Skill.journeyman, Skill.master] {
      move = choose(contest, skill, :second_leg(first), edit rng)
      expect rebuilders_result(first, after(contest, move, seed)) == best.max()
    }
  }
}

// A journeyman takes over one dock, and plays against an apprentice to the end.
fn ending(take contest: Game, dock: Dock, stage: Stage) -> Game {
  var thought = random.new(0)
  while not contest.is_over() {
    // The last move of a match has tests of its own, so here the rule of thumb makes it.
    is_planned = contest.mover() == dock and contest.turns_taken < 27
    move = choose(contest, if is_planned { :journeyman } else { :apprentice }, stage, edit thought)
    contest = after(contest, move, contest.turns_taken)
  }

  contest
}

test "earlier in the second leg too, it does better in the match for playing the totals" {
  set_time_limit(120s)
  dock = each(Dock.all)
  var rng = random.new(0), gain = 0
  for seed in 0..60 {
    contest = position(seed, 24)
    for_the_leg = ending(contest, dock, :single)
    first = close_first_leg(for_the_leg, edit rng)
    for_the_match = ending(contest, dock, :second_leg(first))
    gain += rebuilders_result(first, for_the_match) - rebuilders_result(first, for_the_leg)
  }

  expect if dock is :rebuild { gain > 0 } else { gain < 0 }
}

test "in the first leg, it would rather lose with better counts than win with worse" {
  dock = each(Dock.all)
  endings = List.filled_by(100, seed => position(seed, 28)).map(contest => {
    card = Scorecard(contest.exhibit())
    lead = Judge.all.sum(judge => card.count(judge, dock) - card.count(judge, dock.other()))
    (ending_worth(contest.exhibit(), dock, :first_leg), lead, contest.exhibit().votes().leader())
  })

  ranked = endings.sorted_by(((worth, _, _)) => worth)
  expect ranked.map(((_, lead, _)) => lead).is_sorted()
  worst_win = endings.filter(found => found.2 == dock).map(found => found.0).min()
  best_loss = endings.filter(found => found.2 == dock.other()).map(found => found.0).max()
  expect worst_win is some(win) and best_loss is some(loss) and loss > win
}
