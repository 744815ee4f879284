// The tests in this folder press keys in the whole program, and read its screens. This is what
// they share.
import random
import extra/term_ui as ui
import extra/tui { Frame }
import ../app { App }
import ../bout { Bout }
import ../helpers { Tactic }
import ../reader { Screen, Speaker, figures_in }
import ../ship { Dock }
import ../view

pub const rival_pause = 600ms

// Words that tell which screen is showing.
pub const thinking = "Your rival is thinking…"
pub const quit_question = "Quit the match?"
pub const give_up_question = "Give up the contest?"
pub const too_small = "Make the window at least"

// The program, with no terminal.
pub data Player { app: App, session: ui.Session = ui.Session.new((80, 24)) }

// Starts at the title screen, as `--seed` does.
pub fn Player.new(seed: u64) -> Player { Player { app: App.new(seed) } }

// Starts a single contest against the apprentice.
pub fn player_at(dock: Dock) -> Player {
  var app = App.new(1)
  app.scene = :contest(Bout.new(1, dock, :apprentice))
  Player { app }
}

// Starts a match against the apprentice.
pub fn match_at(seed: u64, first_dock: Dock) -> Player {
  var player = Player(seed)
  _ = player.press("\t\tm{Int(first_dock) + 1}")
  player
}

// Starts in the rebuilding dock with --seed 5, and waits for the journeyman's first move.
pub fn after_first_repair(keys: Str = "2") -> Player {
  var player = Player(seed: 5)
  _ = player.press(keys)
  _ = player.wait()
  player
}

pub fn Player.bout(self) -> Bout {
  :contest(bout) = @app.scene else panic("no contest is on")
  bout
}

pub fn Player.frame(edit self) -> Frame {
  @session.render((edit provider) => with ui.View = edit provider { view.show(edit @app) })
}

pub fn Player.look(edit self) -> Text { @frame().text() }

pub fn Player.has_pennant(edit self, dock: Dock) -> Bool {
  Screen(@frame()).under(dock).lines[1].contains("THE REAL SHIP")
}

pub fn Player.press(edit self, keys: Str) -> Text {
  @session.send_keys(keys)
  @look()
}

pub fn Player.resize(edit self, columns: Int, rows: Int) -> Text {
  @session.resize((columns, rows))
  @look()
}

// Lets the rival's pause go by, and then any other timers, so that its turn is over.
pub fn Player.wait(edit self) -> Text {
  _ = @look()
  @session.advance(rival_pause)
  var screen = @look()
  while @session.next_timeout() is some(delay) {
    @session.advance(delay)
    screen = @look()
  }

  screen
}

// Presses Tab until the plank with this name is picked.
pub fn Player.pick(edit self, name: Str) {
  for _ in @bout().game.planks_in_reach(@bout().player) {
    if @bout().chosen.name() == name { return }
    _ = @press("\t")
  }

  panic("plank {name} isn't in reach")
}

// Lays the plank that's already picked at each of these berths, and waits for each answer.
pub fn Player.lay_at(edit self, berths: Str) -> Text {
  for letter in berths.bytes {
    berth = Int(letter - 'a')
    _ = @press("hhhhkk{"l".repeat(berth % 5)}{"j".repeat(berth / 5)}\r")
    _ = @wait()
  }

  @look()
}

// Plays until the hearing opens, without keys. Each `moves_seed` gives other moves.
pub fn Player.finish(edit self, tactic: Tactic = :first_legal_move, moves_seed: Int = 0) -> Text {
  var rng = random.new(moves_seed)
  while not @bout().game.is_over() {
    if edit @app.scene is :contest(current) and current.is_players_turn() {
      tactic.take_turn(edit current, edit rng)
    }

    _ = @wait()
  }

  @look()
}

// Plays a leg as an apprentice would, hears the judges, and returns the screen with its result.
pub fn Player.play_leg(edit self, moves_seed: Int) -> Text {
  _ = @finish(:as_apprentice, moves_seed)
  @press("\r\r\r")
}

// Plays the rebuilding dock until the hearing opens, by pressing Enter on each of its 14 turns.
pub fn Player.finish_by_enter(edit self) {
  for _ in 0..14 {
    _ = @wait()
    _ = @press("\r")
  }
}

// Expects the judges to find for one ship in turn, each with the two counts that are given for
// them. Returns the screen with the result.
pub fn Player.hear_findings(edit self, ship: Str, counts: [(Int, Int); 3]) -> Text {
  for heard, speaker in Speaker.all {
    screen = @look()
    expect screen.count("is the real one.") == heard + 1 and not screen.contains("wins")

    said = Screen(@frame()).speech(speaker)
    expect said.finding == "{ship} is the real one."
    expect figures_in(said.reason) == [counts[heard].0, counts[heard].1]
    _ = @press(if heard == 1 { " " } else { "\r" })
  }

  @look()
}

// Expects q to ask first, and going back to leave the screen as it was.
pub fn Player.expect_to_be_asked(edit self) {
  before = @look()
  expect @press("q").contains(quit_question) and @press("\r") == before
  expect @press("qn") == before and not @session.has_quit()
}
