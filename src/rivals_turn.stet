// The rival's turn, step by step. view.stet says when each step is taken.
part of bout

// The move that the rival has decided on, and the state of its luck afterward.
pub data Plan { move: Move, rival_luck: Rng }

// How far the rival has got. Its move is decided, then shown, and only then made.
pub type RivalsTurn =
  | pausing(Plan?)  // It has a plan already if it was interrupted after deciding.
  | decided(Plan)
  | showing(Plan)

pub fn RivalsTurn.plan(self) -> Plan? {
  match self {
    :pausing(kept) => kept
    :decided(plan) | :showing(plan) => plan
  }
}

// The slow part of the rival's turn, which is done just once, and moves nothing.
pub fn Bout.let_rival_think(edit self) {
  require @is_rivals_turn()
  claim never panics
  claim @rivals_turn is :decided(_)
    and identical(self, Bout { ..old self, rivals_turn: @rivals_turn })

  plan = @rivals_turn.plan() else {
    var rival_luck = @rival_luck
    move = rival.choose(@game, @skill, @stage, edit rival_luck)
    Plan { move, rival_luck }
  }

  @rivals_turn = :decided(plan)
}

pub fn Bout.show_rivals_move(edit self) {
  if @rivals_turn is :decided(plan) { @rivals_turn = :showing(plan) }
}

pub fn Bout.put_off_rivals_move(edit self) {
  if @rivals_turn is :showing(plan) { @rivals_turn = :decided(plan) }
}

// The rival keeps any plan, so that it needn't think again.
pub fn Bout.restart_rivals_pause(edit self) { @rivals_turn = :pausing(@rivals_turn.plan()) }

// Returns a copy in which the rival has moved. In this contest it's still the rival's turn.
pub fn Bout.preview_rivals_turn(self) -> Bout {
  var imagined = self
  imagined.take_rivals_turn()
  imagined
}

// Makes the rival's move, deciding on it first if need be.
pub fn Bout.take_rivals_turn(edit self) {
  require @is_rivals_turn()
  claim never panics

  // **The rival plays by my rules, and can't see what's coming.** It makes one move in its own
  // dock, through `Game.play`. The contest's luck has no part in choosing that move or a later one.
  claim {
    plan = decision(old @game, @skill, @stage, old @rival_luck)
    @follows(old self, @player.other(), outcome(old @game, plan.move, old @luck))
      and identical(@rival_luck, plan.rival_luck)
  }

  // **My aim is mine.** Enter still means the same move, unless the rival has taken that plank.
  claim if @game.planks_in_reach(@player).has(old @chosen) {
    @aimed_move() == (old self).aimed_move()
  }

  // This goes by the results that the rival foresees. `each_result_is_foreseen` proves that they're
  // the ones that its moves would really have.
  claim @history.last() is some(turn)
    and rival.is_best_if_last(old @game, @skill, @stage, turn.move)

  @let_rival_think()
  Plan { move, rival_luck } = @rivals_turn.plan() else panic("the rival has thought")
  @rivals_turn = :pausing(none)
  @rival_luck = rival_luck
  deed = @game.play(move, edit @luck) catch _ { panic("the rival only chooses legal moves") }
  @history.push(Turn { dock: @player.other(), move, deed })

  planks = @game.planks_in_reach(@player)
  if not planks.has(@chosen) { @chosen = planks[0] }
}
