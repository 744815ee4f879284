import random
import ./eye { Theme, contrast, easy_to_read }
import ./helpers { play_at_random }
import ./rival { Skill }
import ./ship { Dock }
import ./view_tests/player { Player, player_at }

test "the first screen shows the old ship, its rot, and what Enter would do" {
  var player = player_at(:repair)
  screen = player.look()
  expect screen.contains("REPAIR DOCK (you)") and screen.contains("REBUILDING DOCK (rival)")
  expect screen.contains("Round 1 of 14") and screen.contains("11 to replace")
  expect screen.count("!") == 6 and screen.count("*15 → 14") == 3
  expect screen.contains("Enter to replace original white L with new green 1.")
}

test "Tab picks the plank, and arrows or h, j, k and l pick the berth" {
  var player = player_at(:repair)
  expect player.press(each("\t", "\x1b[Z")).contains("original white L with new white 2.")
  expect player.press(each("\x1b[A\x1b[C", "kl")).contains("original blue H with")
  expect player.press(each("\x1b[B\x1b[D", "jh")).contains("original white L with")
}

test "a plank is salvaged and then fitted" {
  var player = player_at(:rebuild)
  while player.wait().contains("Heap empty") { _ = player.press("\r") }
  expect player.press("s").contains("You salvaged")
  expect player.wait().contains("Rack[")
  expect player.press("j\r").contains("You fitted original")
}

test "Tab and Shift-Tab reach every plank at the mill and on the rack, and Enter lays that one" {
  var player = player_at(:rebuild)
  for keys in ["\r", "\r", "\r", "s"] {
    _ = player.wait()
    _ = player.press(keys)
  }

  _ = player.wait()
  planks = player.bout().game.planks_in_reach(:rebuild)
  first = planks.find(player.bout().chosen) else panic("the chosen plank is in reach")
  expect planks.size >= 4

  presses = each(0..planks.size)
  (key, step) = each(("\t", 1), ("\x1b[Z", -1))
  _ = player.press("{key.repeat(presses)}jl\r")
  expect player.bout().game.hull(:rebuild)[6]
    == planks[(first + step * presses).floor_mod(planks.size)]
}

test "a refusal is explained" {
  var player = player_at(:repair)
  expect player.press("s").contains("There's nothing on the heap to salvage.")
}

test "in a small window, no move can be made blind" {
  var player = player_at(:repair)
  player.session.resize(each((79, 24), (80, 23)))
  expect player.press("\r").contains("at least 80 by 24") and player.bout().game.turns_taken == 0
  _ = player.press("q")
  expect player.session.has_quit()
}

test "a larger window has the whole yard in its middle" {
  var player = player_at(:repair)
  lines = player.look().lines().map(line => "{line}")
  player.session.resize((100, 30))
  larger = player.look()
  for row, line in lines {
    expect larger.lines()[row + 3].trim_prefix(" ".repeat(10)) == line
  }
}

test "the rules page gives each judge their own test" {
  var player = player_at(:repair)
  rules = player.press("?")
  expect rules.contains("Dame Oakum    counts the original planks")
  expect rules.contains("Bosun Tenon   counts the planks in each hull's largest section")
  expect rules.contains("Dr. Plumb     counts the berths whose paint matches")
}

test "Tab turns to the rules of a match and back, and leaves the contest alone" {
  var player = player_at(:repair)
  before = player.look()
  rules = player.press("?")
  expect rules.contains("Tab rules of a match") and player.press("\t").contains("called legs")
  expect player.press("\t") == rules
  expect player.press("\t\r") == before and player.press("?") == rules
}

test "the title screen chooses the dock and the rival" {
  var player = Player(seed: 1)
  expect player.look().contains("[journeyman]") and player.press("\t").contains("[master]")
  expect player.press("\t").contains("[apprentice]")
  (key, title) = each(("1", "REPAIR DOCK (you)"), ("2", "REBUILDING DOCK (you)"))
  expect player.press(key).contains(title) and player.bout().skill is :apprentice
}

test "the rival that's shown on the title screen is the one that plays" {
  var player = Player(seed: 1)
  (keys, skill) = each(("1", Skill.journeyman), ("\t1", Skill.master))
  _ = player.press(keys)
  expect player.bout().skill == skill
}

test "no keys can break the screen" (seed: u64) {
  set_time_limit(120s)
  var player = Player(seed), rng = random.new(seed)
  _ = player.press("\t\t")
  keys = ["\r", "\r", "\r", "\t", "\x1b[Z", "s", "h", "j", "k", "l", "?", "1", "2", "n"]
  for _ in 0..40 {
    for _ in 0..4 { player.session.send_keys(keys[rng.below(keys.size)]) }
    expect player.wait().contains("q quit")
  }
}

// Text on a band of color has to be easy to read. A tint on the terminal's own background can't
// be as clear on both black and white, and the terminal's named colors are its own to get right.
fn Player.expect_legible(edit self) {
  for run in @frame().runs().flat_map(row => row).filter(run => not run.text.is_blank()) {
    is_on_band = run.style.reverse or run.style.background is not :usual
    if not is_on_band and run.style.color is not :numbered(_) | :rgb(_, _, _) { continue }
    for theme in Theme.all {
      expect contrast(run.style, theme) >= if is_on_band { easy_to_read } else { 2.0 }
    }
  }
}

test "every screen can be read on a dark terminal and on a light one" (seed: u64, dock: Dock) {
  set_time_limit(120s)
  var player = Player(seed), rng = random.new(seed)
  for keys in ["\t\t", "?", "?", if dock is :repair { "1" } else { "2" }] {
    _ = player.press(keys)
    player.expect_legible()
  }

  while not player.bout().game.is_over() {
    if edit player.app.scene is :contest(current) { play_at_random(edit current, edit rng) }
    player.expect_legible()
    _ = player.wait()
  }

  for _ in 0..4 {
    player.expect_legible()
    _ = player.press("\r")
  }
}

test "m switches between a single contest and a match" {
  var player = Player(seed: 1)
  expect player.look().contains("[single contest] match")
  expect player.press("m").contains("single contest [match]")
  expect player.press("m").contains("[single contest] match")
  expect not player.press("1").contains("leg") and player.bout().stage is :single
  expect not player.press("m").contains("leg") and not player.app.is_match_chosen
}

test "every screen of a match can be read on a dark terminal and on a light one" {
  var player = Player(seed: 1)
  for keys in ["\t\tm", "?\t", "?1q", "n"] {
    _ = player.press(keys)
    player.expect_legible()
  }

  for keys in ["n", "n\r\r\r"] {
    _ = player.play_leg(0)
    player.expect_legible()
    _ = player.press(keys)
    _ = player.wait()
    player.expect_legible()
  }
}
