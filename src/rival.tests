// Plays a whole contest, and returns its winner. An illegal move would fail the test.
fn winner(seed: Int, repairer: Skill, rebuilder: Skill) -> Dock? {
  var luck = random.stream(seed, 0), thought = random.stream(seed, 1), contest = Game.new(edit luck)
  while not contest.is_over() {
    skill = if contest.mover() is :repair { repairer } else { rebuilder }
    _ = contest.play(choose(contest, skill, edit thought), edit luck)
  }

  contest.exhibit().votes().leader()
}

test "the rival finds a legal move however the other dock plays" (seed: u32, dock: Dock) {
  var rng = random.new(seed), contest = Game.new(edit rng)
  while not contest.is_over() {
    move = if contest.mover() == dock {
      choose(contest, :apprentice, edit rng)
    } else {
      rng.choice(contest.legal_moves()) else panic("no move is legal")
    }

    expect contest.refusal(move) is none
    _ = contest.play(move, edit rng)
  }
}

test "a journeyman does better than an apprentice, in either dock" {
  set_time_limit(120s)
  var wins = 0, losses = 0
  for seed in 0..10 {
    for dock in Dock.all {
      result = if dock is :repair {
        winner(seed, :journeyman, :apprentice)
      } else {
        winner(seed, :apprentice, :journeyman)
      }

      if result == dock { wins += 1 }
      if result == dock.other() { losses += 1 }
    }
  }

  expect wins > losses
}
