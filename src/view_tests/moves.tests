// Choosing and making my own moves.
import random
import ../reader { Screen }
import ./player { Player, player_at }

// The last two moves, and the prompt below them.
fn Player.news(edit self) -> List<Text> {
  Screen(@frame()).lines[19..22].map(line => "{line.trim()}")
}

test "the first screen shows the old ship, its rot, and what Enter would do" {
  var player = player_at(:repair)
  screen = player.look()
  expect screen.contains("REPAIR DOCK (you)") and screen.contains("REBUILDING DOCK (rival)")
  expect screen.contains("Round 1 of 14") and screen.contains("11 to replace")
  expect screen.count("!") == 6 and screen.count("*15 → 14") == 3
  expect screen.contains("Enter to replace original white L with new green 1.")
}

test "the example in README.md runs as shown" {
  var player = Player(seed: 5)
  opening = player.press("1")
  expect ["!G!", "!J!", "!M!"].all(rotten => opening.contains(rotten))
  expect player.news() == ["", "", "Enter to replace original white J with new white 1."]

  _ = player.press("\r")
  expect player.wait().contains("Heap %J")
  expect player.news() == [
    "You replaced original white J with new white 1.",
    "Your rival fitted new gold 3 at berth j.",
    "Enter to replace new white 1 with new blue 2.",
  ]

  _ = player.press("s")
  expect player.wait().contains("2 spare turns")
  expect player.news() == [
    "You salvaged original white J from the heap.",
    "Your rival fitted new green 4 at berth i.",
    "Enter to fit original white J in place of new white 1.",
  ]
}

test "Tab picks the plank, and arrows or h, j, k and l pick the berth" {
  var player = player_at(:repair)
  expect player.press(each("\t", "\x1b[Z")).contains("original white L with new white 2.")
  expect player.press(each("\x1b[A\x1b[C", "kl")).contains("original blue H with")
  expect player.press(each("\x1b[B\x1b[D", "jh")).contains("original white L with")
}

test "Tab and Shift-Tab reach every plank at the mill and on the rack, and Enter lays that one" {
  var player = player_at(:rebuild)
  for keys in ["\r", "\r", "\r", "s"] {
    _ = player.wait()
    _ = player.press(keys)
  }

  _ = player.wait()
  planks = player.bout().game.planks_in_reach(:rebuild)
  first = planks.find(player.bout().chosen) else panic("the chosen plank is in reach")
  expect planks.size >= 4

  presses = each(0..planks.size)
  (key, step) = each(("\t", 1), ("\x1b[Z", -1))
  _ = player.press("{key.repeat(presses)}jl\r")
  expect player.bout().game.hull(:rebuild)[6]
    == planks[(first + step * presses).floor_mod(planks.size)]
}

test "a plank is salvaged and then fitted" {
  var player = player_at(:rebuild)
  while player.wait().contains("Heap empty") { _ = player.press("\r") }
  expect player.press("s").contains("You salvaged")
  expect player.wait().contains("Rack[")
  expect player.press("j\r").contains("You fitted original")
}

test "a refusal is explained" {
  var player = player_at(:repair)
  expect player.press("s").contains("There's nothing on the heap to salvage.")
}

test "once my three spare turns are spent, I can only replace a rotten plank" {
  var player = Player(seed: 5)
  _ = player.press("1")
  for spare in ["2 spare turns", "1 spare turn", "0 spare turns"] {
    screen = player.lay_at("a")
    expect screen.contains("11 to replace") and screen.contains(spare)
  }

  for key in ["s", "\r"] {
    screen = player.press(key)
    expect screen.contains("You have no spare turns left, so you must replace a rotten plank.")
    expect screen.contains("Round 4 of 14") and player.bout().is_players_turn()
  }

  expect player.press("\x1b[B\x1b[C")
    .contains("Enter to replace original green G with new white 6.")
}

test "no keys can break the screen" (seed: u64) {
  set_time_limit(120s)
  var player = Player(seed), rng = random.new(seed)
  _ = player.press("\t\t")
  keys = ["\r", "\r", "\r", "\t", "\x1b[Z", "s", "h", "j", "k", "l", "?", "1", "2", "n"]
  for _ in 0..40 {
    for _ in 0..4 { player.session.send_keys(keys[rng.below(keys.size)]) }
    expect player.wait().contains("q quit")
  }
}
