import ./ship { Dock }

// The program, with no terminal.
type Player { bout: Bout, session: ui.Session = ui.Session.new((80, 24)) }

fn player_at(dock: Dock) -> Player { Player { bout: Bout.new(1, dock, :apprentice) } }

fn Player.look(edit self) -> Text {
  frame = @session.render((edit provider) => with ui.View = edit provider { show(edit @bout) })
  frame.text()
}

fn Player.press(edit self, keys: Str) -> Text {
  @session.send_keys(keys)
  @look()
}

fn Player.wait(edit self) -> Text {
  _ = @look()
  @session.advance(rival_pause)
  @look()
}

test "the first screen shows the old ship, its rot, and what Enter would do" {
  var player = player_at(:repair)
  screen = player.look()
  expect screen.contains("REPAIR DOCK (you)") and screen.contains("REBUILDING DOCK (rival)")
  expect screen.contains("Round 1 of 14") and screen.contains("11 to replace")
  expect screen.count("!") == 6 and screen.count("*15 → 14") == 3
  expect screen.contains("Enter to replace original white L with new green 1.")
}

test "Tab picks the plank, and arrows or h, j, k and l pick the berth" {
  var player = player_at(:repair)
  expect player.press(each("\t", "\x1b[Z")).contains("original white L with new white 2.")
  expect player.press(each("\x1b[A\x1b[C", "kl")).contains("original blue H with")
  expect player.press(each("\x1b[B\x1b[D", "jh")).contains("original white L with")
}

test "the rival answers after a pause, and keys can't take its turn" {
  var player = player_at(:repair)
  screen = player.press(each("\r", " ") + "\rs\r")
  expect screen.contains("You replaced original white L") and screen.contains("Heap %L")
  expect screen.contains("thinking") and player.bout.game.turns_taken == 1
  expect player.wait().contains("Round 2 of 14") and player.bout.history[1].dock is :rebuild
}

test "a plank is salvaged and then fitted" {
  var player = player_at(:rebuild)
  while player.wait().contains("Heap empty") { _ = player.press("\r") }
  expect player.press("s").contains("You salvaged")
  expect player.wait().contains("Rack[")
  expect player.press("j\r").contains("You fitted original")
}

test "a refusal is explained" {
  var player = player_at(:repair)
  expect player.press("s").contains("There's nothing on the heap to salvage.")
}

test "in a small window, no move can be made blind" {
  var player = player_at(:repair)
  player.session.resize(each((79, 24), (80, 23)))
  expect player.press("\r").contains("at least 80 by 24") and player.bout.game.turns_taken == 0
  _ = player.press("q")
  expect player.session.has_quit()
}

// Plays to the end, always laying the first plank in the first berth that will take it.
fn Player.finish(edit self) -> Text {
  while not @bout.game.is_over() {
    if @bout.is_players_turn() { @bout.try_move(@bout.game.legal_moves()[0]) }
    _ = @wait()
  }

  @look()
}

test "after the last turn the judges speak one by one, and then the result is announced" {
  var player = player_at(each(Dock.all))
  var screen = player.finish()
  for name in ["Dame Oakum", "Bosun Tenon", "Dr. Plumb"] {
    expect screen.contains(name) and not screen.contains("wins")
    screen = player.press("\r")
  }

  expect screen.count("is the real one.") == 3 and screen.contains("Your rival wins")
  expect player.press("\r") == screen
}
