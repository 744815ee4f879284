// Windows of other sizes, and terminals that are dark or light.
import random
import ../eye { Theme, contrast, easy_to_read }
import ../helpers { play_at_random }
import ../ship { Dock }
import ./player { Player, player_at }

// Text on a band of color has to be easy to read. A tint on the terminal's own background can't
// be as clear on both black and white, and the terminal's named colors are its own to get right.
fn Player.expect_legible(edit self) {
  for run in @frame().runs().flat_map(row => row).filter(run => not run.text.is_blank()) {
    is_on_band = run.style.reverse or run.style.background is not :usual
    if not is_on_band and run.style.color is not :numbered(_) | :rgb(_, _, _) { continue }
    for theme in Theme.all {
      expect contrast(run.style, theme) >= if is_on_band { easy_to_read } else { 2.0 }
    }
  }
}

test "in a small window, no move can be made blind" {
  var player = player_at(:repair)
  player.session.resize(each((79, 24), (80, 23)))
  expect player.press("\r").contains("at least 80 by 24") and player.bout().game.turns_taken == 0
  _ = player.press("q")
  expect player.session.has_quit()
}

test "a larger window has the whole yard in its middle" {
  var player = player_at(:repair)
  lines = player.look().lines().map(line => "{line}")
  player.session.resize((100, 30))
  larger = player.look()
  for row, line in lines {
    expect larger.lines()[row + 3].trim_prefix(" ".repeat(10)) == line
  }
}

test "every screen can be read on a dark terminal and on a light one" (seed: u64, dock: Dock) {
  set_time_limit(120s)
  var player = Player(seed), rng = random.new(seed)
  for keys in ["\t\t", "?", "?", if dock is :repair { "1" } else { "2" }] {
    _ = player.press(keys)
    player.expect_legible()
  }

  while not player.bout().game.is_over() {
    if edit player.app.scene is :contest(current) { play_at_random(edit current, edit rng) }
    player.expect_legible()
    _ = player.wait()
  }

  for _ in 0..4 {
    player.expect_legible()
    _ = player.press("\r")
  }
}

test "every screen of a match can be read on a dark terminal and on a light one" {
  var player = Player(seed: 1)
  for keys in ["\t\tm", "?\t", "?1q", "n"] {
    _ = player.press(keys)
    player.expect_legible()
  }

  for keys in ["n", "n\r\r\r"] {
    _ = player.play_leg(0)
    player.expect_legible()
    _ = player.press(keys)
    _ = player.wait()
    player.expect_legible()
  }
}
