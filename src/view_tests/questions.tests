// What the questions about quitting and giving up have in common: the contest waits, and only y
// agrees.
import ./player {
  Player, after_first_repair, give_up_question, match_at, player_at, quit_question, rival_pause,
}

test "any key but y goes back from either question, and does nothing else" {
  (seed, start, ask, question) = each(
    (1, "\t\tm2", "q", quit_question),
    (5, "2", "g", "y gives up."),
    (5, "m2", "g", "y gives up."),
  )

  var player = Player(u64(seed))
  _ = player.press(start)
  before = player.wait()
  expect before.contains("◤") and not before.contains("Heap empty")

  key = each(
    "s",
    "g",
    "q",
    "\r",
    " ",
    "\t",
    "l",
    "\x1b[B",
    "?",
    "n",
    "Y",
    "\x1by",
    "\x1b",
    "\x1a",
    "é",
  )
  if each(true, false) {
    expect player.press(ask).contains(question) and player.press(key) == before
  } else {
    expect player.press("{ask}{key}") == before
  }

  expect not player.session.has_quit() and player.bout().game.turns_taken == 1
}

test "a contest plays out as if I'd never been asked" {
  set_time_limit(120s)
  var asked = after_first_repair(), unasked = after_first_repair()
  expect asked.look().contains("Heap :G") and asked.press("gsg\rgYgggq") == unasked.look()
  expect asked.press("\r").contains("You fitted new blue 2.")
    and unasked.press("\r") == asked.look()
  expect asked.bout().game.hull(:rebuild)[0]?.name() == "2"

  // From here on I'm asked on every turn, including after a salvage that may have been refused.
  while not unasked.bout().is_over() {
    _ = asked.press("g")
    _ = asked.wait()
    expect asked.press("\r") == unasked.look() and asked.wait() == unasked.wait()
    expect asked.press("ssgs") == unasked.press("ss") and asked.press("l\r") == unasked.press("l\r")
  }

  expect asked.press("\r\r\r") == unasked.press("\r\r\r") and not asked.bout().has_given_up
  expect asked.bout().history == unasked.bout().history
}

test "pasted text doesn't answer the question" {
  var player = match_at(1, :repair)
  expect player.press("q\x1b[200~y\x1b[201~").contains(quit_question)
    and not player.session.has_quit()
}

test "a paste doesn't give up, and nor does a key in a window that's too small" {
  var player = player_at(:repair)
  before = player.look()
  player.session.resize((79, 24))
  _ = player.press("gy")
  player.session.resize((80, 24))
  expect player.look() == before
  expect player.press("g\x1b[200~y\x1b[201~").contains(give_up_question)

  player.session.resize((79, 24))
  _ = player.press("y")
  player.session.resize((80, 24))
  expect player.look().contains(give_up_question) and player.press("n") == before
}

test "the rival waits while I'm asked whether to quit, and then moves" {
  var player = match_at(1, :rebuild)
  player.session.advance(rival_pause - 1ms)
  expect player.press("q").contains(quit_question)
  player.session.advance(1h)
  expect player.wait().contains(quit_question) and player.bout().game.turns_taken == 0
  expect player.press("\r").contains("thinking")
  _ = player.wait()
  expect player.bout().game.turns_taken == 1 and not player.session.has_quit()
}

test "the rival waits while I'm asked, and never moves once I've given up" {
  var player = after_first_repair()
  expect player.press("\r").contains("thinking")
  player.session.advance(rival_pause - 1ms)
  expect player.press("g").contains(give_up_question)
  player.session.advance(1h)
  expect player.wait().contains(give_up_question) and player.bout().game.turns_taken == 2

  _ = player.press("y")
  ships = player.bout().game.exhibit()
  expect ships.rebuilt.filter_map(held => held?.name()) == ["2"]
  expect ships.repaired.filter_map(held => held?.name()).filter(name => name[0].is_digit()) == ["1"]
  for keys in ["s", "l\r", "\t ", "\r", "\r"] {
    _ = player.press(keys)
    _ = player.wait()
    expect player.bout().game.exhibit() == ships and player.bout().game.turns_taken == 2
  }

  expect player.look().contains("You gave up in round 2.")
}
