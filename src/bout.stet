// One contest as the player meets it: which dock they run, what they're pointing at, and what has
// just happened.
import random { Rng }
import ./game { Deed, Game, Move, Refusal }
import ./hearing { Hearing, Sequel, sequel_of }
import ./judges { Exhibit, Judge }
import ./rival { Skill }
import ./ship { Berth, Dock, Plank }
import ./totals { Scorecard, Stage, Totals }

part bout_claims, rivals_turn

pub data Turn { dock: Dock, move: Move, deed: Deed }

pub type Bout {
  pub readonly game: Game,
  pub readonly player: Dock,
  pub readonly skill: Skill,
  pub readonly stage: Stage,
  pub readonly cursor: Berth,
  pub readonly chosen: Plank,
  pub readonly history: List<Turn> = [],
  // Why the player's last try was refused, until they do something else.
  pub readonly refusal: Refusal? = none,
  pub readonly has_given_up: Bool = false,
  pub readonly hearing: Hearing = :speaking(:timber),
  pub readonly rivals_turn: RivalsTurn = :pausing(none),
  // Both legs of a match are dealt from this.
  seed: u64,
  // These are kept apart, so that the rival's imagined contests say nothing about the real one.
  luck: Rng,
  rival_luck: Rng,
}
  // Every turn is on record.
  claim @history.size == @game.turns_taken
  // The chosen plank is always at the mill or on the player's rack.
  claim @game.planks_in_reach(@player).has(@chosen)
  // Thinking ahead of time doesn't change the rival's move, which stays legal until it's made.
  claim if @rivals_turn.plan() is some(plan) {
    identical(plan, decision(@game, @skill, @stage, @rival_luck))
      and @game.mover() != @player
      and @game.allows(plan.move)
  }
  // If that's a match's last move, it stays the best.
  claim if @rivals_turn.plan() is some(plan) {
    rival.is_best_if_last(@game, @skill, @stage, plan.move)
  }
  // A contest that's been played out can't be given up.
  claim not (@has_given_up and @game.is_over())
  // **Once I've given up, no plank moves,** and there's no taking it back.
  claim every method {
    if old @has_given_up {
      @has_given_up and identical(@game, old @game) and @player == old @player
    }
  }
  // **The rival never gives up,** and no move gives up for me.
  claim every method except [give_up] { @has_given_up == old @has_given_up }

pub fn Bout.new(seed: u64, player: Dock, skill: Skill, stage: Stage = :single) -> Bout {
  // **Both legs open alike,** since the deal depends on the seed alone.
  claim identical(result.game, opening(seed)) and result.seed == seed
  claim result.player == player and result.skill == skill and result.stage == stage
  claim not result.has_given_up

  var luck = random.stream(seed, 0), rival_luck = random.stream(seed, 1)
  game = Game.new(edit luck)

  // With the first leg's luck, the mill and the rot would repeat themselves.
  if stage is :second_leg(_) {
    (luck, rival_luck) = (random.stream(seed, 2), random.stream(seed, 3))
  }

  cursor = if player is :repair { game.rot.rotten[0] } else { 0 }
  chosen = game.planks_in_reach(player)[0]
  Bout { game, player, skill, stage, cursor, chosen, seed, luck, rival_luck }
}

pub fn Bout.second_leg(self) -> Bout {
  require @stage is :first_leg and @game.is_over()
  claim identical(result.game, opening(@seed))
  claim result.player == @player.other() and result.skill == @skill

  Bout.new(@seed, @player.other(), @skill, :second_leg(Scorecard(@game.exhibit())))
}

// Returns the match's totals as they stand, or none if this isn't its second leg.
pub fn Bout.totals(self) -> Totals? { @stage.totals(@game.exhibit()) }

pub fn Bout.is_over(self) -> Bool { @has_given_up or @game.is_over() }

pub fn Bout.is_players_turn(self) -> Bool { not @is_over() and @game.mover() == @player }

pub fn Bout.is_rivals_turn(self) -> Bool { not @is_over() and @game.mover() != @player }

// Returns the rival's latest turn, or none if the player has moved or given up since.
pub fn Bout.rivals_last_turn(self) -> Turn? {
  turn = try @history.last()
  if turn.dock != @player and not @has_given_up { turn } else { none }
}

// Steps through the planks in reach, and goes around at either end.
pub fn Bout.choose_next(edit self, step: Int) {
  planks = @game.planks_in_reach(@player)
  at = planks.find(@chosen) else panic("the chosen plank is in reach")
  @chosen = planks[(at + step).floor_mod(planks.size)]
  @refusal = none
}

// The cursor stops at the hull's edge.
pub fn Bout.move_cursor(edit self, across: Int, down: Int) {
  @cursor =
    ship.berth_at(ship.column_of(@cursor) + across, ship.row_of(@cursor) + down) else @cursor
  @refusal = none
}

// The move that lays the chosen plank at the cursor.
pub fn Bout.aimed_move(self) -> Move { :lay(@chosen.id, @cursor) }

pub data Preview { deed: Deed, exhibit: Exhibit }

// Returns what the aimed move would do, or none if the player can't make it now.
pub fn Bout.preview(self) -> Preview? {
  claim (result is not none)
    == (not @has_given_up and @game.mover() == @player and @game.allows(@aimed_move()))

  if not @is_players_turn() { return none }

  // Luck only decides what comes next, which a preview doesn't show.
  var imagined = @game, unused_luck = random.new(0)
  deed = imagined.play(@aimed_move(), edit unused_luck) catch _ { return none }
  Preview { deed, exhibit: imagined.exhibit() }
}

// Makes the player's move, or notes why it's refused. It does nothing out of turn.
pub fn Bout.try_move(edit self, move: Move) {
  claim if not (old self).is_players_turn() or (old @game).refusal(move) is not none {
    identical(@game, old @game) and identical(@luck, old @luck) and @history == old @history
  }

  // **A legal move is made,** just as it was asked for.
  claim if not @has_given_up and (old @game).mover() == @player and (old @game).allows(move) {
    @follows(old self, @player, outcome(old @game, move, old @luck)) and @refusal is none
  }

  // The reason that's kept for the screen is this move's own.
  claim if (old self).is_players_turn() { @refusal == (old @game).refusal(move) }

  // Even a refused try leaves the match alone.
  claim @player == old @player and @stage == old @stage and @seed == old @seed

  // The rival learns nothing from a try but what it does to the game.
  claim identical(@rival_luck, old @rival_luck)

  if not @is_players_turn() { return }
  deed = @game.play(move, edit @luck) catch reason {
    @refusal = reason
    return
  }

  @history.push(Turn { dock: @player, move, deed })
  @refusal = none

  // An original plank on the rack is the likeliest next choice.
  planks = @game.planks_in_reach(@player)
  @chosen = planks.first_where(plank => plank.is_original()) else planks[0]
}

// Ends the contest on either dock's turn.
pub fn Bout.give_up(edit self) {
  require not @is_over()

  // The judges get the ships as they stand, and it's nobody's turn.
  claim identical(self, Bout { ..old self, has_given_up: true })
  claim not @is_players_turn() and not @is_rivals_turn()

  @has_given_up = true
}

// Returns the dock whose ship gets the old name, or none for a draw. Giving up sways no judge, so
// the winner may then have fewer votes.
pub fn Bout.winner(self) -> Dock? {
  require @is_over()

  // **Once I've given up, the rival wins,** even if I was ahead.
  claim if @has_given_up { result is some(dock) and dock != @player }

  // Otherwise the votes decide.
  claim @has_given_up or every dock: Dock {
    votes = @game.exhibit().votes()
    (result == dock) == (votes.of_dock(dock) > votes.of_dock(dock.other()))
  }

  if @has_given_up { @player.other() } else { @game.exhibit().votes().leader() }
}

pub fn Bout.hear_next(edit self) {
  require @is_over()

  @hearing = @hearing.next()
}

pub fn Bout.sequel(self) -> Sequel { sequel_of(@stage, @has_given_up) }
