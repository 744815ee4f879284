// When q quits at once, and when it asks first.
import random
import ../helpers { play_until }
import ../ship { Dock }
import ./player { Player, match_at, quit_question, too_small }

test "q quits at once outside a match" {
  var player = Player(seed: 1)
  _ = player.press(each("q", "mq", "m?q", "1q", "1?q", "mm2q"))
  expect player.session.has_quit()
}

test "q asks at every point in a match, until its final result" {
  var player = match_at(1, :repair)
  for _ in 0..2 {
    player.expect_to_be_asked()
    _ = player.finish()
    for key in ["\r", "\r", "\r", "n"] {
      player.expect_to_be_asked()
      _ = player.press(key)
    }
  }

  for _ in 0..3 {
    player.expect_to_be_asked()
    _ = player.press("\r")
  }

  expect player.look().contains("wins the match")
  _ = player.press(each("q", "?q", "nq"))
  expect player.session.has_quit()
}

test "q asks with the rules open too, and then goes back to them" {
  var player = match_at(1, :repair)
  rules = player.press("?")
  expect player.press("q").contains(quit_question) and player.press(each("\r", "?")) == rules
  _ = player.press("qy")
  expect player.session.has_quit()
}

test "q asks in a window that's too small, and going back leaves the match as it was" {
  var player = Player(seed: 5)
  before = player.press("m1")
  message = player.resize(79, 24)
  expect message.contains(too_small) and player.press("q").contains(quit_question)
  expect player.press("s") == message and player.resize(80, 24) == before

  _ = player.resize(79, 24)
  expect player.press("q").contains(quit_question) and not player.session.has_quit()
  _ = player.press("y")
  expect player.session.has_quit()
}

test "q's question stays open when the window is narrowed, and can be answered there" {
  var player = match_at(1, :repair)
  before = player.look()
  _ = player.press("q")
  (columns, rows) = each((79, 24), (1, 1))
  _ = player.resize(columns, rows)
  if each(true, false) {
    _ = player.press("y")
    expect player.session.has_quit()
  } else {
    _ = player.press(each("q", "\r", "s"))
    expect not player.session.has_quit() and player.resize(80, 24) == before
  }
}

test "a small window shows as much of q's question as fits" {
  var player = match_at(1, :repair)
  whole = "Quit the match? Nothing is saved. y quits. Any other key goes back."
  (columns, rows, shown) = each(
    (79, 1, whole),
    (30, 5, whole),
    (16, 2, "Quit the match? Nothing is"),
    (15, 1, quit_question),
    (4, 3, "Quit the matc"),
    (1, 1, "Q"),
  )

  _ = player.resize(columns, rows)
  expect player.press("q").words().list().join(" ") == shown
}

test "if the window is narrowed while I'm asked whether I give up, only q and then y act" {
  var player = Player(seed: 5)
  _ = player.press("m1g")
  _ = player.resize(30, 5)
  expect player.press("y").contains(too_small)
  expect not player.session.has_quit() and not player.bout().has_given_up

  expect player.press("q").contains(quit_question) and not player.session.has_quit()
  _ = player.press("y")
  expect player.session.has_quit() and not player.bout().has_given_up
}

test "in a small window, q's question takes the place of the one about giving up" {
  var player = Player(seed: 5)
  before = player.press("m1")
  _ = player.press("g")
  _ = player.resize(79, 24)
  expect player.press("q").contains(quit_question) and player.press("s").contains(too_small)
  expect player.resize(80, 24) == before and not player.session.has_quit()
}

test "in a single contest, q there quits at once, though I was being asked whether I give up" {
  var player = Player(seed: 5)
  _ = player.press("1g")
  _ = player.resize(79, 24)
  _ = player.press("q")
  expect player.session.has_quit()
}

// The window may be too small either way, or both, down to one cell.
fn random_size(edit rng: random.Rng) -> (Int, Int) {
  if rng.below(3) > 0 { return (80, 24) }
  ([1, 2, 30, 79, 80][rng.below(5)], [1, 2, 5, 23, 24][rng.below(5)])
}

test "whatever the window's size, only q and then y end a match before its result" (
  seed: u64,
  first_dock: Dock,
) {
  set_time_limit(120s)
  var player = match_at(seed, first_dock), rng = random.new(seed)
  while player.app.scene.is_mid_match() {
    // Try some keys at this point in the match, on a copy, since they may end it.
    var trying = copy player, last_key = ""
    for _ in 0..6 {
      (columns, rows) = random_size(edit rng)
      trying.session.resize((columns, rows))
      (before, key) = (copy trying.app, ["q", "q", "y", "y", "g", "?", "s"][rng.below(7)])
      _ = trying.press(key)
      is_agreed = before.question == :quit and key == "y"
      expect trying.session.has_quit() == is_agreed
      if is_agreed {
        expect last_key == "q"
        break
      }

      if key == "q" and before.question is none { expect trying.app.question == :quit }
      if columns < 80 or rows < 24 {
        expect trying.app.scene.is_in_play() == before.scene.is_in_play()
      }

      last_key = key
    }

    if edit player.app.scene is :contest(current) and not current.is_over() {
      play_until(edit current, min(current.game.turns_taken + 7, 28), edit rng)
    } else {
      _ = player.press(if player.app.scene.next() is none { "\r" } else { "n" })
    }
  }
}
