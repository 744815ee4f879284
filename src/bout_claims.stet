// The terms that a bout's claims are stated in, and its lemmas. The program runs none of this.
part of bout

// How a seed's contests open.
fn opening(seed: u64) -> Game {
  var luck = random.stream(seed, 0)
  Game.new(edit luck)
}

// What the rival would decide.
fn decision(game: Game, skill: Skill, stage: Stage, take rival_luck: Rng) -> Plan {
  move = rival.choose(game, skill, stage, edit rival_luck)
  Plan { move, rival_luck }
}

// How things stand after a move.
data Outcome { game: Game, luck: Rng, move: Move, deed: Deed }

fn outcome(take game: Game, move: Move, take luck: Rng) -> Outcome? {
  deed = game.play(move, edit luck) catch _ { return none }
  Outcome { game, luck, move, deed }
}

// Whether this is `before` after just that one move, with the move recorded under that dock.
spec fn Bout.follows(self, before: Bout, dock: Dock, after: Outcome?) -> Bool {
  after is some(made)
    and before.game.mover() == dock
    and identical(@game, made.game)
    and identical(@luck, made.luck)
    and @history == before.history + [Turn { dock, move: made.move, deed: made.deed }]
    and @player == before.player
    and @skill == before.skill
    and @stage == before.stage
    and @seed == before.seed
}

// A judge's count for the ship in one dock.
fn Bout.count(self, judge: Judge, dock: Dock) -> Size {
  judge.score(@game.hull(dock), @game.pattern)
}

// **Each ship counts once, for whoever built it,** at any point in the second leg.
pub proof fn each_ship_counts_for_its_builder(first: Bout, second: Bout, judge: Judge) {
  require first.stage is :first_leg and first.game.is_over()
  require second.stage == first.second_leg().stage and second.player == first.second_leg().player
  claim second.totals()?.total(judge, second.player)
    == first.count(judge, first.player) + second.count(judge, second.player)
  claim second.totals()?.total(judge, second.player.other())
    == first.count(judge, first.player.other()) + second.count(judge, second.player.other())
}

// **The rival foresees the match's real result** after any legal move, whatever the luck.
pub proof fn each_result_is_foreseen(game: Game, move: Move, first: Scorecard, luck: Rng) {
  require game.allows(move)
  claim outcome(game, move, luck) is some(made)
    and Stage.second_leg(first).totals(made.game.exhibit()) is some(totals)
    and totals.result_for(game.mover()) == rival.result_after(game, move, first)
}
