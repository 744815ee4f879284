// The computer's shipwright. It shortlists moves by a rule of thumb, and then imagines the rest of
// the contest after each of them, with luck of its own.
import random { Rng }
import ./game { Game, Move }
import ./judges { Exhibit, Judge }
import ./ship { Berth, Dock, Hull, Pattern, Plank }
import ./totals { Scorecard, Stage, Totals }

// `trials` is how many endings it imagines for each move on its shortlist.
pub table Skill | trials: Size {
  apprentice    | 0
  journeyman    | 6
  master        | 120
}

const shortlist_size = 10

// What the rule of thumb is willing to pay for each thing.
const paint_worth = 30
const timber_worth = 30
const joint_worth = 20
const home_worth = 10

// A rotten plank has to go sooner or later, so this outweighs most of what it's worth. With much
// less, the repair dock would waste its spare turns at the start.
const repair_worth = 170

// Up to this much is added at random to a move's worth, so that imagined contests differ.
const whim = 30

// In judging an ending, a win is worth this many planks of lead.
const win_worth = 30

// A win by the whole ship with all three judges.
const best_ending = win_worth + 3 * ship.berth_count

// What a plank is worth in one berth of a hull.
fn worth(hull: Hull, pattern: Pattern, plank: Plank, berth: Berth) -> Int {
  paint = if plank.paint == pattern[berth] { paint_worth } else { 0 }
  if not plank.is_original() { return paint }

  joints = ship.touching[berth].count(
    next => hull[next] is some(held) and ship.were_neighbors(plank, held)
  )
  paint + timber_worth + joints * joint_worth + if plank.id == berth { home_worth } else { 0 }
}

fn originals_at(game: Game, place: game.Place) -> Int {
  game.planks_at(place).count(plank => plank.is_original())
}

// The repair dock salvages mostly to spite its rival. The other dock needs turns to fit its haul.
fn salvage_worth(game: Game) -> Int {
  haul = originals_at(game, :heap)
  if game.mover() is :repair { return haul * timber_worth * 3 / 2 }

  waiting = originals_at(game, :rack(:rebuild))
  fitting_turns = game.turns_left(:rebuild) - 1 - waiting
  min(haul, fitting_turns) * timber_worth - waiting * timber_worth / 3
}

data Idea { move: Move, worth: Int }

// Returns each legal move, with what the rule of thumb makes of it.
fn ideas(game: Game, edit rng: Rng) -> List<Idea> {
  claim every idea in result { game.allows(idea.move) }
  claim game.is_over() or result.size > 0

  // So `shortlist` can negate a worth.
  claim every idea in result { idea.worth > Int.min_value() }

  dock = game.mover()
  hull = game.hull(dock)
  game.legal_moves().map(move => {
    gain = match move {
      :salvage => salvage_worth(game)
      :lay(id, berth) => {
        lost = hull[berth].map(held => worth(hull, game.pattern, held, berth)) else 0
        repair = if game.is_rotten(dock, berth) { repair_worth } else { 0 }
        worth(hull, game.pattern, game.plank(id), berth) - lost + repair
      }
    }

    Idea { move, worth: gain + rng.below(whim) }
  })
}

fn first_thought(game: Game, edit rng: Rng) -> Move {
  ideas(game, edit rng).max_by(idea => idea.worth)?.move else panic("there's always a move")
}

// Salvaging is always considered, since the rule of thumb is poor at timing it.
fn shortlist(game: Game, edit rng: Rng) -> List<Move> {
  claim every move in result { game.allows(move) }
  claim game.is_over() or result.size > 0

  ranked = ideas(game, edit rng).sorted_by(idea => (idea.move is not :salvage, -idea.worth))
  ranked.first_items(shortlist_size).map(idea => idea.move)
}

// How good an ending is for a dock. Winning a leg is worth nothing, so in the first leg of a match
// only the lead counts, and in the second a win means winning the match.
fn ending_worth(exhibit: Exhibit, dock: Dock, stage: Stage) -> Int {
  claim result.abs() <= best_ending

  var lead = 0, votes = 0
  for judge in Judge.all {
    scores = exhibit.scores(judge)
    margin = scores.of_dock(dock) - scores.of_dock(dock.other())
    lead += margin
    votes += margin.sign()
  }

  won = match stage {
    :single => votes.sign()
    :first_leg => 0
    :second_leg(first) => Totals { first, second: Scorecard(exhibit) }.result_for(dock)
  }

  won * win_worth + lead
}

// Makes a move, plays out the contest by the rule of thumb, and returns how well it ends.
fn imagine(take game: Game, first: Move, stage: Stage, edit rng: Rng) -> Int {
  proved require game.allows(first)
  claim result.abs() <= best_ending

  dock = game.mover()
  var move = first
  loop {
    invariant game.allows(move)
    decreases game.turns_left(:repair) + game.turns_left(:rebuild)

    _ = game.play(move, edit rng) catch _ { panic("the rival only considers legal moves") }
    if game.is_over() { return ending_worth(game.exhibit(), dock, stage) }
    move = first_thought(game, edit rng)
  }
}

// Returns 1, 0 or -1 as this last move of a match would win, draw or lose it for the mover.
pub fn result_after(game: Game, move: Move, first: Scorecard) -> Int {
  proved require game.allows(move)

  Totals { first, second: Scorecard(game.exhibit_after(move)) }.result_for(game.mover())
}

// Whether this move is legal, and no other would end the match better for the mover.
spec fn is_best_last_move(game: Game, move: Move, first: Scorecard) -> Bool {
  game.allows(move) and every other: Move {
    if game.allows(other) {
      result_after(game, other, first) <= result_after(game, move, first)
    }
  }
}

// **The match's last move is the best there is,** for a journeyman or a master. This asks nothing
// of an apprentice, or of any earlier move.
pub spec fn is_best_if_last(game: Game, skill: Skill, stage: Stage, move: Move) -> Bool {
  :second_leg(first) = stage else return true
  skill is :apprentice or not game.is_last_turn() or is_best_last_move(game, move, first)
}

// Every legal move is tried, since the shortlist may not have the one that turns a judge.
fn best_last_move(game: Game, first: Scorecard) -> Move {
  require not game.is_over()
  claim game.allows(result)
  claim is_best_last_move(game, result, first)

  best = game.legal_moves().max_by(move => {
    ending = ending_worth(game.exhibit_after(move), game.mover(), :second_leg(first))
    (result_after(game, move, first), ending)
  })

  best else panic("there's always a move")
}

// Chooses the mover's move. `rng` mustn't be the contest's own, or the rival would see the future.
pub fn choose(game: Game, skill: Skill, stage: Stage, edit rng: Rng) -> Move {
  require not game.is_over()

  // **The rival always finds a move, and it's a legal one.**
  claim never panics
  claim terminates
  claim game.allows(result)
  claim is_best_if_last(game, skill, stage, result)

  if skill.trials == 0 { return first_thought(game, edit rng) }
  if stage is :second_leg(first) and game.is_last_turn() { return best_last_move(game, first) }

  // Each move meets the same luck, so that few trials are enough to compare them.
  seed = rng.next()
  best = shortlist(game, edit rng).max_by(move => {
    var total = 0
    for trial in 0..skill.trials {
      invariant total.abs() <= trial * best_ending

      var luck = random.stream(seed, trial)
      total += imagine(game, move, stage, edit luck)
    }

    total
  })

  best else panic("there's always a move")
}
