// The rival's pause and its move, and what keys do meanwhile.
import random
import ../bout { Bout }
import ../reader { Screen }
import ../ship { Dock }
import ./player { Player, give_up_question, player_at, rival_pause, thinking }

// Starts in the rebuilding dock with --seed 5, against the master. Stops at the last screen that
// says that it's thinking, when the time has come to draw the next.
fn just_before_masters_move() -> Player {
  var player = Player(seed: 5)
  _ = player.press("\t2")
  loop {
    player.session.advance(player.session.next_timeout() else panic("the master is to move"))
    var ahead = copy player
    if not ahead.look().contains(thinking) { return player }
    player = ahead
  }
}

fn Player.own_moves(self) -> Size {
  bout = @bout()
  bout.history.count(turn => turn.dock == bout.player)
}

test "the rival answers after a pause, and keys can't take its turn" {
  var player = player_at(:repair)
  screen = player.press(each("\r", " ") + "\rs\r")
  expect screen.contains("You replaced original white L") and screen.contains("Heap %L")
  expect screen.contains("thinking") and player.bout().game.turns_taken == 1
  expect player.wait().contains("Round 2 of 14") and player.bout().history[1].dock is :rebuild
}

test "the rival pauses on its next turn too, however quickly I answer its move" {
  var player = just_before_masters_move()
  expect player.look().contains("Enter to fit")
  player.session.advance(1ms)
  expect player.press("\r").contains("You fitted new white 1.")
  expect player.session.next_timeout() == rival_pause
}

test "the contest waits while the rules are read" {
  var player = player_at(:rebuild)
  before = player.look()
  expect player.press("?").contains("Each dock has 14 turns")
  _ = player.wait()
  expect player.press(each("\r", "?")) == before
}

test "after the rules, the rival takes its whole pause again" {
  var player = Player(seed: 5)
  _ = player.press("2")
  player.session.advance(400ms)
  _ = player.press("?")
  player.session.advance(2s)
  expect player.press("\r").contains(thinking) and player.session.next_timeout() == rival_pause

  player.session.advance(rival_pause - 1ms)
  expect player.look().contains(thinking) and player.session.next_timeout() == 1ms
  expect player.wait().contains("Your rival replaced original green G with new white 1")
}

test "it does so after any other screen, even if it had decided on its move" {
  var player = Player(seed: 5)
  _ = player.press("\t2")
  player.session.advance(rival_pause)
  expect player.look().contains(thinking) and player.bout().rivals_turn.plan() is not none
  if each(true, false) {
    _ = player.press(each("??", "gn"))
  } else {
    _ = player.resize(79, 24)
    _ = player.resize(80, 24)
  }

  expect player.look().contains(thinking) and player.session.next_timeout() == rival_pause
  expect player.wait().contains("with new blue 2 at berth m.")
}

test "the rival waits too while the window is small, and then takes one turn" {
  var player = player_at(:rebuild)
  player.session.resize((79, 24))
  _ = player.wait()
  expect player.bout().game.turns_taken == 0

  player.session.resize((80, 24))
  for _ in 0..2 { _ = player.wait() }
  expect player.bout().game.turns_taken == 1
}

test "a plank that's picked while the rival thinks is still picked once it has moved" {
  var player = player_at(:rebuild)
  player.app.scene = :contest(Bout.new(2, :rebuild, :apprentice))
  expect player.press("\t").contains("Mill %1[#2]")
  expect player.wait().contains("Your rival replaced original white C with new white 1 at berth c.")
  expect player.press("\r").contains("You fitted new red 2.")
}

test "if the rival takes the plank that I'd picked, the first at the mill is picked" {
  var player = player_at(:rebuild)
  expect player.press("\t").contains("Mill :1[%2]") and player.wait().contains("Mill[:1]#3")
}

test "a berth that's picked while the rival thinks is where Enter then lays my plank" {
  var player = Player(seed: 5)
  expect player.press("2jll").contains(thinking)
  screen = player.wait()
  expect screen.contains("Your rival replaced original green G with new white 1")
  expect screen.contains("Enter to fit new blue 2.")

  _ = player.press("\r")
  expect Screen(player.frame()).under(:rebuild).berths()[7].contains(" 2 ")
}

test "Enter, Space and s do nothing just before the rival's move is shown, and act just after" {
  var player = just_before_masters_move()
  _ = player.press(each("\r", "\n", "\r\n", " ", "s"))
  screen = player.wait()
  expect screen.contains("Round 1 of 14") and screen.contains("Enter to fit new white 1.")
  expect screen.contains("Your rival replaced original blue M with new blue 2 at berth m.")
  expect player.bout().game.hull(:rebuild) == ship.empty_hull

  _ = player.press("\r")
  expect player.bout().game.hull(:rebuild)[0]?.name() == "1"
}

test "g just before the rival's move is shown asks before that move is made" {
  var player = just_before_masters_move()
  expect player.press("g").contains(give_up_question)
  _ = player.press("y")
  result = player.hear_findings("the repaired ship", [(15, 0); 3])
  expect result.contains("You gave up in round 1. Your rival wins, 3 to 0.")
}

test "keys that keep coming hold the rival's move back only until there's a gap" {
  var player = just_before_masters_move()
  key = each("\r", "lh", "gn", "??")
  for _ in 0..20 {
    expect player.press(key).contains(thinking)
    player.session.advance(1ms)
  }

  expect player.wait().contains("with new blue 2 at berth m.") and player.own_moves() == 0
}

// A key can come at any time between one screen and the next, even together with a timer.
test "a key counts on the turn that the screen showed when it was pressed" (
  seed: u64,
  dock: Dock,
  is_match: Bool,
) {
  set_time_limit(120s)
  var player = Player(seed), rng = random.new(seed)
  var screen = player.press("\t\t{if is_match { "m" } else { "" }}{Int(dock) + 1}")
  keys = ["", "", "", "", "", "", "\r", " ", "s", "\r\r", "g", "\t", "h", "j", "k", "l"]
  while not screen.contains("The hearing") {
    (seen, before) = (screen, copy player)
    delays = [1us, 1h, player.session.next_timeout() else 1ms]
    player.session.advance(delays[rng.below(delays.size)])
    key = keys[rng.below(keys.size)]
    screen = player.press(key)

    is_move = ["\r", " ", "s", "\r\r"].has(key)
    if seen.contains(thinking) {
      expect player.own_moves() == before.own_moves() and not screen.contains("Bosun Tenon: ")
      if key == "g" { expect player.bout().history == before.bout().history }

      // Keys that come while it thinks are read after the next screen, so that mustn't show a move.
      if before.bout().rivals_turn.plan() is none and key != "g" {
        expect screen.contains(thinking)
      }
    } else if seen.contains("Enter to") and is_move and key != "s" {
      expect player.own_moves() == before.own_moves() + 1
    }

    if key == "g" {
      expect screen.contains("Give up the")
      screen = player.press("n")
    }
  }
}

test "the rival's plank is marked until I move, and its berth is named" {
  var player = Player(seed: 5)
  expect player.press("1\r").contains("You replaced original white J with new white 1.")
  expect player.wait().contains("Your rival fitted new gold 3 at berth j.")
  for keys in ["", "h", "\t"] {
    _ = player.press(keys)
    half = Screen(player.frame()).under(:rebuild)
    expect half.near(9, -1, -1, 7) == "◤     ◥" and half.near(9, 0, 0, 5) == "= 3 x"
  }

  expect not player.press("s").contains("◤")
  expect player.wait().contains("◤")
  expect player.press("s").contains("nothing on the heap") and player.look().contains("◤")
}

test "no plank is marked after the rival salvages" {
  var player = player_at(:repair)
  while not player.wait().contains("Your rival salvaged") {
    if edit player.app.scene is :contest(current) {
      current.try_move(current.game.legal_moves()[1])
    }
  }

  expect player.bout().is_players_turn() and not player.look().contains("◤")
}
