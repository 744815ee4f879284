import random
import ./eye { Theme, contrast, easy_to_read }
import ./helpers { play_at_random, play_until }
import ./reader { Screen }
import ./rival { Skill }
import ./ship { Dock }
import ./view_tests/player { Player, give_up_question, match_at, player_at, thinking }

test "the first screen shows the old ship, its rot, and what Enter would do" {
  var player = player_at(:repair)
  screen = player.look()
  expect screen.contains("REPAIR DOCK (you)") and screen.contains("REBUILDING DOCK (rival)")
  expect screen.contains("Round 1 of 14") and screen.contains("11 to replace")
  expect screen.count("!") == 6 and screen.count("*15 → 14") == 3
  expect screen.contains("Enter to replace original white L with new green 1.")
}

test "Tab picks the plank, and arrows or h, j, k and l pick the berth" {
  var player = player_at(:repair)
  expect player.press(each("\t", "\x1b[Z")).contains("original white L with new white 2.")
  expect player.press(each("\x1b[A\x1b[C", "kl")).contains("original blue H with")
  expect player.press(each("\x1b[B\x1b[D", "jh")).contains("original white L with")
}

test "the rival answers after a pause, and keys can't take its turn" {
  var player = player_at(:repair)
  screen = player.press(each("\r", " ") + "\rs\r")
  expect screen.contains("You replaced original white L") and screen.contains("Heap %L")
  expect screen.contains("thinking") and player.bout().game.turns_taken == 1
  expect player.wait().contains("Round 2 of 14") and player.bout().history[1].dock is :rebuild
}

test "a plank that's picked while the rival thinks is still picked once it has moved" {
  var player = player_at(:rebuild)
  player.app.scene = :contest(Bout.new(2, :rebuild, :apprentice))
  expect player.press("\t").contains("Mill %1[#2]")
  expect player.wait().contains("Your rival replaced original white C with new white 1 at berth c.")
  expect player.press("\r").contains("You fitted new red 2.")
}

test "if the rival takes the plank that I'd picked, the first at the mill is picked" {
  var player = player_at(:rebuild)
  expect player.press("\t").contains("Mill :1[%2]") and player.wait().contains("Mill[:1]#3")
}

test "a plank is salvaged and then fitted" {
  var player = player_at(:rebuild)
  while player.wait().contains("Heap empty") { _ = player.press("\r") }
  expect player.press("s").contains("You salvaged")
  expect player.wait().contains("Rack[")
  expect player.press("j\r").contains("You fitted original")
}

test "Tab and Shift-Tab reach every plank at the mill and on the rack, and Enter lays that one" {
  var player = player_at(:rebuild)
  for keys in ["\r", "\r", "\r", "s"] {
    _ = player.wait()
    _ = player.press(keys)
  }

  _ = player.wait()
  planks = player.bout().game.planks_in_reach(:rebuild)
  first = planks.find(player.bout().chosen) else panic("the chosen plank is in reach")
  expect planks.size >= 4

  presses = each(0..planks.size)
  (key, step) = each(("\t", 1), ("\x1b[Z", -1))
  _ = player.press("{key.repeat(presses)}jl\r")
  expect player.bout().game.hull(:rebuild)[6]
    == planks[(first + step * presses).floor_mod(planks.size)]
}

test "the rival's plank is marked until I move, and its berth is named" {
  var player = Player(seed: 5)
  expect player.press("1\r").contains("You replaced original white J with new white 1.")
  expect player.wait().contains("Your rival fitted new gold 3 at berth j.")
  for keys in ["", "h", "\t"] {
    _ = player.press(keys)
    half = Screen(player.frame()).under(:rebuild)
    expect half.near(9, -1, -1, 7) == "◤     ◥" and half.near(9, 0, 0, 5) == "= 3 x"
  }

  expect not player.press("s").contains("◤")
  expect player.wait().contains("◤")
  expect player.press("s").contains("nothing on the heap") and player.look().contains("◤")
}

test "no plank is marked after the rival salvages" {
  var player = player_at(:repair)
  while not player.wait().contains("Your rival salvaged") {
    if edit player.app.scene is :contest(current) {
      current.try_move(current.game.legal_moves()[1])
    }
  }

  expect player.bout().is_players_turn() and not player.look().contains("◤")
}

test "a refusal is explained" {
  var player = player_at(:repair)
  expect player.press("s").contains("There's nothing on the heap to salvage.")
}

test "in a small window, no move can be made blind" {
  var player = player_at(:repair)
  player.session.resize(each((79, 24), (80, 23)))
  expect player.press("\r").contains("at least 80 by 24") and player.bout().game.turns_taken == 0
  _ = player.press("q")
  expect player.session.has_quit()
}

test "the rival waits too while the window is small, and then takes one turn" {
  var player = player_at(:rebuild)
  player.session.resize((79, 24))
  _ = player.wait()
  expect player.bout().game.turns_taken == 0

  player.session.resize((80, 24))
  for _ in 0..2 { _ = player.wait() }
  expect player.bout().game.turns_taken == 1
}

test "a larger window has the whole yard in its middle" {
  var player = player_at(:repair)
  lines = player.look().lines().map(line => "{line}")
  player.session.resize((100, 30))
  larger = player.look()
  for row, line in lines {
    expect larger.lines()[row + 3].trim_prefix(" ".repeat(10)) == line
  }
}

test "the Enter that makes the last move doesn't skip the first judge" {
  var player = player_at(:rebuild)
  player.finish_by_enter()
  expect player.look().contains("Dame Oakum: ") and not player.look().contains("Bosun Tenon")
}

test "the rules page gives each judge their own test" {
  var player = player_at(:repair)
  rules = player.press("?")
  expect rules.contains("Dame Oakum    counts the original planks")
  expect rules.contains("Bosun Tenon   counts the planks in each hull's largest section")
  expect rules.contains("Dr. Plumb     counts the berths whose paint matches")
}

test "Tab turns to the rules of a match and back, and leaves the contest alone" {
  var player = player_at(:repair)
  before = player.look()
  rules = player.press("?")
  expect rules.contains("Tab rules of a match") and player.press("\t").contains("called legs")
  expect player.press("\t") == rules
  expect player.press("\t\r") == before and player.press("?") == rules
}

test "after the last turn the judges speak one by one, and then the result is announced" {
  var player = player_at(each(Dock.all))
  var screen = player.finish()
  for name in ["Dame Oakum", "Bosun Tenon", "Dr. Plumb"] {
    expect screen.contains(name) and not screen.contains("wins")
    screen = player.press("\r")
  }

  expect screen.count("is the real one.") == 3 and screen.contains("Your rival wins")
  expect player.press("\r") == screen
}

test "the title screen chooses the dock and the rival" {
  var player = Player(seed: 1)
  expect player.look().contains("[journeyman]") and player.press("\t").contains("[master]")
  expect player.press("\t").contains("[apprentice]")
  (key, title) = each(("1", "REPAIR DOCK (you)"), ("2", "REBUILDING DOCK (you)"))
  expect player.press(key).contains(title) and player.bout().skill is :apprentice
}

test "the rival that's shown on the title screen is the one that plays" {
  var player = Player(seed: 1)
  (keys, skill) = each(("1", Skill.journeyman), ("\t1", Skill.master))
  _ = player.press(keys)
  expect player.bout().skill == skill
}

test "the contest waits while the rules are read" {
  var player = player_at(:rebuild)
  before = player.look()
  expect player.press("?").contains("Each dock has 14 turns")
  _ = player.wait()
  expect player.press(each("\r", "?")) == before
}

test "n starts a contest with another ship, but only after the result" {
  var player = Player(seed: 1)
  _ = player.press("\t\t1n")
  first = player.bout().game.pattern
  _ = player.finish()
  expect player.press("n").contains("The hearing")
  expect player.press("\r\r\rn1").contains("Round 1 of 14") and player.bout().game.pattern != first
}

test "no keys can break the screen" (seed: u64) {
  set_time_limit(120s)
  var player = Player(seed), rng = random.new(seed)
  _ = player.press("\t\t")
  keys = ["\r", "\r", "\r", "\t", "\x1b[Z", "s", "h", "j", "k", "l", "?", "1", "2", "n"]
  for _ in 0..40 {
    for _ in 0..4 { player.session.send_keys(keys[rng.below(keys.size)]) }
    expect player.wait().contains("q quit")
  }
}

// Text on a band of color has to be easy to read. A tint on the terminal's own background can't
// be as clear on both black and white, and the terminal's named colors are its own to get right.
fn Player.expect_legible(edit self) {
  for run in @frame().runs().flat_map(row => row).filter(run => not run.text.is_blank()) {
    is_on_band = run.style.reverse or run.style.background is not :usual
    if not is_on_band and run.style.color is not :numbered(_) | :rgb(_, _, _) { continue }
    for theme in Theme.all {
      expect contrast(run.style, theme) >= if is_on_band { easy_to_read } else { 2.0 }
    }
  }
}

test "every screen can be read on a dark terminal and on a light one" (seed: u64, dock: Dock) {
  set_time_limit(120s)
  var player = Player(seed), rng = random.new(seed)
  for keys in ["\t\t", "?", "?", if dock is :repair { "1" } else { "2" }] {
    _ = player.press(keys)
    player.expect_legible()
  }

  while not player.bout().game.is_over() {
    if edit player.app.scene is :contest(current) { play_at_random(edit current, edit rng) }
    player.expect_legible()
    _ = player.wait()
  }

  for _ in 0..4 {
    player.expect_legible()
    _ = player.press("\r")
  }
}

test "m switches between a single contest and a match" {
  var player = Player(seed: 1)
  expect player.look().contains("[single contest] match")
  expect player.press("m").contains("single contest [match]")
  expect player.press("m").contains("[single contest] match")
  expect not player.press("1").contains("leg") and player.bout().stage is :single
  expect not player.press("m").contains("leg") and not player.app.is_match_chosen
}

test "every screen of a match can be read on a dark terminal and on a light one" {
  var player = Player(seed: 1)
  for keys in ["\t\tm", "?\t", "?1q", "n"] {
    _ = player.press(keys)
    player.expect_legible()
  }

  for keys in ["n", "n\r\r\r"] {
    _ = player.play_leg(0)
    player.expect_legible()
    _ = player.press(keys)
    _ = player.wait()
    player.expect_legible()
  }
}

// Starts in the rebuilding dock with --seed 5, against the master. Stops at the last screen that
// says that it's thinking, when the time has come to draw the next.
fn just_before_masters_move() -> Player {
  var player = Player(seed: 5)
  _ = player.press("\t2")
  loop {
    player.session.advance(player.session.next_timeout() else panic("the master is to move"))
    var ahead = copy player
    if not ahead.look().contains(thinking) { return player }
    player = ahead
  }
}

test "Enter, Space and s do nothing just before the rival's move is shown, and act just after" {
  var player = just_before_masters_move()
  _ = player.press(each("\r", "\n", "\r\n", " ", "s"))
  screen = player.wait()
  expect screen.contains("Round 1 of 14") and screen.contains("Enter to fit new white 1.")
  expect screen.contains("Your rival replaced original blue M with new blue 2 at berth m.")
  expect player.bout().game.hull(:rebuild) == ship.empty_hull

  _ = player.press("\r")
  expect player.bout().game.hull(:rebuild)[0]?.name() == "1"
}

test "keys that keep coming hold the rival's move back only until there's a gap" {
  var player = just_before_masters_move()
  key = each("\r", "lh", "gn", "??")
  for _ in 0..20 {
    expect player.press(key).contains(thinking)
    player.session.advance(1ms)
  }

  expect player.wait().contains("with new blue 2 at berth m.") and player.own_moves() == 0
}

test "the rival pauses on its next turn too, however quickly I answer its move" {
  var player = just_before_masters_move()
  expect player.look().contains("Enter to fit")
  player.session.advance(1ms)
  expect player.press("\r").contains("You fitted new white 1.")
  expect player.session.next_timeout() == rival_pause
}

test "g just before the rival's move is shown asks before that move is made" {
  var player = just_before_masters_move()
  expect player.press("g").contains(give_up_question)
  _ = player.press("y")
  result = player.hear_findings("the repaired ship", [(15, 0); 3])
  expect result.contains("You gave up in round 1. Your rival wins, 3 to 0.")
}

fn Player.own_moves(self) -> Size {
  bout = @bout()
  bout.history.count(turn => turn.dock == bout.player)
}

// A key can come at any time between one screen and the next, even together with a timer.
test "a key counts on the turn that the screen showed when it was pressed" (
  seed: u64,
  dock: Dock,
  is_match: Bool,
) {
  set_time_limit(120s)
  var player = Player(seed), rng = random.new(seed)
  var screen = player.press("\t\t{if is_match { "m" } else { "" }}{Int(dock) + 1}")
  keys = ["", "", "", "", "", "", "\r", " ", "s", "\r\r", "g", "\t", "h", "j", "k", "l"]
  while not screen.contains("The hearing") {
    (seen, before) = (screen, copy player)
    delays = [1us, 1h, player.session.next_timeout() else 1ms]
    player.session.advance(delays[rng.below(delays.size)])
    key = keys[rng.below(keys.size)]
    screen = player.press(key)

    is_move = ["\r", " ", "s", "\r\r"].has(key)
    if seen.contains(thinking) {
      expect player.own_moves() == before.own_moves() and not screen.contains("Bosun Tenon: ")
      if key == "g" { expect player.bout().history == before.bout().history }

      // Keys that come while it thinks are read after the next screen, so that mustn't show a move.
      if before.bout().plan is none and key != "g" { expect screen.contains(thinking) }
    } else if seen.contains("Enter to") and is_move and key != "s" {
      expect player.own_moves() == before.own_moves() + 1
    }

    if key == "g" {
      expect screen.contains("Give up the")
      screen = player.press("n")
    }
  }
}

test "the rival's last move has its line and its mark, all through the hearing" {
  var player = Player(seed: 5)
  _ = player.press("1")
  var screen = player.lay_at("gjeaikhbldmmmm")
  expect screen.contains("Dame Oakum: ") and not screen.contains("Bosun Tenon")
  for _ in 0..4 {
    expect screen.contains("Your rival fitted original blue L at berth l.")
    half = Screen(player.frame()).under(:rebuild)
    expect half.near(11, -1, -1, 1) == "◤" and half.near(11, 5, 1, 1) == "◢"
    screen = player.press("\r")
  }

  expect player.has_pennant(:rebuild) and screen.contains("Your rival wins, 3 to 0.")
}

test "a hearing shows no move after I give up or move last, and nor does the final hearing" {
  var player = Player(seed: 5)
  match each("give up", "move last", "match") {
    "give up" => {
      _ = player.press("1\r")
      expect player.wait().contains("◤")
      _ = player.press("gy")
    }
    "move last" => {
      _ = player.press("2")
      player.finish_by_enter()
    }
    else => {
      _ = player.press("\t\tm2")
      for _ in 0..2 {
        _ = player.play_leg(0)
        _ = player.press("n")
      }
    }
  }

  for _ in 0..4 {
    screen = player.look()
    expect screen.contains("hearing") and not screen.contains("◤")
    expect ["fitted", "replaced", "salvaged"].all(verb => not screen.contains(verb))
    _ = player.press("\r")
  }
}

test "a line feed lays a plank, closes the rules and goes on at a hearing" {
  var player = Player(seed: 5)
  opening = player.press("1")
  expect player.press("?") != opening and player.press("\n") == opening
  expect player.press("\n").contains("You replaced original white J with new white 1.")
  expect not player.press("gy").contains("Bosun Tenon: ")
  expect player.press("\n").contains("Bosun Tenon: ")
}

test "a carriage return and a line feed together bring on just one judge" {
  var player = Player(seed: 5)
  screen = player.press("1gy\r\n")
  expect screen.contains("Bosun Tenon: ") and not screen.contains("Dr. Plumb: ")
}

test "a carriage return and a line feed together go back from a question, and lay nothing" {
  var player = Player(seed: 5)
  before = player.press("m1")
  expect player.press(each("q", "g")) != before and player.press("\r\n") == before
}

test "a match looks the same on every screen, however each Enter arrives" (seed: u64, dock: Dock) {
  set_time_limit(120s)
  var usual = match_at(seed, dock), other = copy usual, rng = random.new(seed)
  enters = ["\r", "\n", "\r\n"]
  while usual.app.scene.is_mid_match() {
    // Each press is one Enter, or two together, which may follow a key that opens another screen.
    key = ["", "", "", "n", "?", "q", "g"][rng.below(7)]
    (count, enter) = (1 + rng.below(2), enters[rng.below(enters.size)])
    expect other.press(key + enter.repeat(count)) == usual.press(key + "\r".repeat(count))

    // Skip a few turns, so that the match gets to its end.
    moves_seed = rng.next()
    usual.skip_turns(moves_seed)
    other.skip_turns(moves_seed)
  }
}

fn Player.skip_turns(edit self, moves_seed: u64) {
  @session.advance(100ms)
  if edit @app.scene is :contest(current) {
    var rng = random.new(moves_seed)
    play_until(edit current, min(current.game.turns_taken + 5, 28), edit rng)
  }
}

test "a line feed is an Enter of its own unless it comes with a carriage return" {
  var player = Player(seed: 5)
  (first, gap, second, judges) = each(
    ("\r", 1ms, "\n", 2),
    ("\r", 30ms, "\n", 3),
    ("\rh", 0ms, "\n", 3),
    ("\r\n", 0ms, "\n", 3),
    ("\n", 0ms, "\r", 3),
  )

  _ = player.press("1gy{first}")
  player.session.advance(gap)
  expect player.press(second).count("is the real one.") == judges
}
