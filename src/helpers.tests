import random { Rng }
import ./bout { Bout }
import ./game
import ./judges { Exhibit }
import ./rival
import ./ship { Hull, Paint, Pattern, Plank }
import ./totals { Scorecard }

pub const all_red: Pattern = [Paint.red; ship.berth_count]

// Reads a hull such as "AB+../FG*../.....". A letter is that original plank, which is red. `+` is a
// new red plank, `*` is a new blue one and `.` is an empty berth.
pub fn hull_of(drawing: Str) -> Hull {
  var hull = ship.empty_hull
  for berth, mark in drawing.replace("/", "").bytes {
    hull[berth] = match mark {
      '.' => none
      '+' => Plank { id: ship.berth_count + berth, paint: :red }
      '*' => Plank { id: ship.berth_count + berth, paint: :blue }
      else => Plank { id: mark - 'A', paint: :red }
    }
  }

  hull
}

pub fn exhibit_of(repaired: Str, rebuilt: Str) -> Exhibit {
  Exhibit { pattern: all_red, repaired: hull_of(repaired), rebuilt: hull_of(rebuilt) }
}

// The counts from a close first leg, for tests that need a second.
pub const first_leg_counts = Scorecard { repaired: [6, 3, 10], rebuilt: [7, 6, 8] }

// Plays the player's turn as a person might: by pointing at things until a move is accepted. The
// heap is salvaged often enough that both racks get planks.
pub fn play_at_random(edit bout: Bout, edit rng: Rng) {
  while bout.is_players_turn() {
    bout.choose_next(rng.below(5))
    bout.move_cursor(rng.between(-2, 2), rng.between(-1, 1))
    bout.try_move(if rng.below(4) == 0 { :salvage } else { bout.aimed_move() })
  }
}

// How a test chooses the player's moves. One who moves at random loses to every judge, and one who
// plays as the apprentice does has a close contest.
pub type Tactic = at_random | first_legal_move | as_apprentice

pub fn Tactic.take_turn(self, edit bout: Bout, edit rng: Rng) {
  match self {
    :at_random => play_at_random(edit bout, edit rng)
    :first_legal_move => bout.try_move(bout.game.legal_moves()[0])
    :as_apprentice => bout.try_move(rival.choose(bout.game, :apprentice, :single, edit rng))
  }
}

// How many turns have been taken in a contest that isn't over.
pub type MidContest = Int where 0 <= it < 2 * game.rounds

pub fn play_until(edit bout: Bout, turns_taken: Size, edit rng: Rng, tactic: Tactic = :at_random) {
  while bout.game.turns_taken < turns_taken {
    if bout.is_rivals_turn() {
      bout.take_rivals_turn()
    } else {
      tactic.take_turn(edit bout, edit rng)
    }
  }
}

pub fn finish_at_random(edit bout: Bout, edit rng: Rng) {
  play_until(edit bout, 2 * game.rounds, edit rng)
}
