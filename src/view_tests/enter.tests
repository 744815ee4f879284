// Enter, which may arrive as a carriage return, as a line feed or as both.
import random
import ../helpers { play_until }
import ../ship { Dock }
import ./player { Player, match_at }

fn Player.skip_turns(edit self, moves_seed: u64) {
  @session.advance(100ms)
  if edit @app.scene is :contest(current) {
    var rng = random.new(moves_seed)
    play_until(edit current, min(current.game.turns_taken + 5, 28), edit rng)
  }
}

test "a line feed lays a plank, closes the rules and goes on at a hearing" {
  var player = Player(seed: 5)
  opening = player.press("1")
  expect player.press("?") != opening and player.press("\n") == opening
  expect player.press("\n").contains("You replaced original white J with new white 1.")
  expect not player.press("gy").contains("Bosun Tenon: ")
  expect player.press("\n").contains("Bosun Tenon: ")
}

test "a carriage return and a line feed together bring on just one judge" {
  var player = Player(seed: 5)
  screen = player.press("1gy\r\n")
  expect screen.contains("Bosun Tenon: ") and not screen.contains("Dr. Plumb: ")
}

test "a carriage return and a line feed together go back from a question, and lay nothing" {
  var player = Player(seed: 5)
  before = player.press("m1")
  expect player.press(each("q", "g")) != before and player.press("\r\n") == before
}

test "a line feed is an Enter of its own unless it comes with a carriage return" {
  var player = Player(seed: 5)
  (first, gap, second, judges) = each(
    ("\r", 1ms, "\n", 2),
    ("\r", 30ms, "\n", 3),
    ("\rh", 0ms, "\n", 3),
    ("\r\n", 0ms, "\n", 3),
    ("\n", 0ms, "\r", 3),
  )

  _ = player.press("1gy{first}")
  player.session.advance(gap)
  expect player.press(second).count("is the real one.") == judges
}

test "a match looks the same on every screen, however each Enter arrives" (seed: u64, dock: Dock) {
  set_time_limit(120s)
  var usual = match_at(seed, dock), other = copy usual, rng = random.new(seed)
  enters = ["\r", "\n", "\r\n"]
  while usual.app.scene.is_mid_match() {
    // Each press is one Enter, or two together, which may follow a key that opens another screen.
    key = ["", "", "", "n", "?", "q", "g"][rng.below(7)]
    (count, enter) = (1 + rng.below(2), enters[rng.below(enters.size)])
    expect other.press(key + enter.repeat(count)) == usual.press(key + "\r".repeat(count))

    // Skip a few turns, so that the match gets to its end.
    moves_seed = rng.next()
    usual.skip_turns(moves_seed)
    other.skip_turns(moves_seed)
  }
}
