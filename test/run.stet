// Plays a whole contest and then a whole match against the strongest rival, and gives up another
// match, by typing into the built program, PROGRAM, on a terminal of its own.
import exec
import net
import settings
import tasks
import extra/tui

// Plays the program's output on `screen`, which is a terminal emulator, until that shows `text`.
fn wait_for(terminal: net.Conn, edit screen: tui.Pane, text: Str) {
  while screen.is_updating() or not screen.frame(0).text().contains(text) {
    output = tasks.limit_waits(10s, () => terminal.next()) catch _ { none }
    _ = screen.push(output else panic("it didn't show {text}, but {screen.frame(0).text()}"))
  }
}

// Presses Enter on every berth in turn, so that one move is made in either dock.
const sweep = "hhhhkk\rl\rl\rl\rl\rj\rh\rh\rh\rh\rj\rl\rl\rl\rl\r"

// It's my turn once the screen shows both the round and `cue`.
fn play_leg(terminal: net.Conn, edit screen: tui.Pane, leg: Str, cue: Str, keys: Str) {
  for round in 1..=14 {
    wait_for(terminal, edit screen, "{leg} · Round {round} of 14")
    wait_for(terminal, edit screen, cue)
    terminal.add(keys.bytes)
  }

  wait_for(terminal, edit screen, "{leg} · The hearing")
  terminal.add("\r\r\r".bytes)
  wait_for(terminal, edit screen, "his leg")
}

// The rival rebuilds in the second leg, so it has the match's last move.
fn play_match(terminal: net.Conn, edit screen: tui.Pane) {
  terminal.add("m".bytes)
  wait_for(terminal, edit screen, "[match]")
  terminal.add("2".bytes)
  play_leg(terminal, edit screen, "First leg", "Enter to", "\rl")
  terminal.add("q".bytes)
  wait_for(terminal, edit screen, "Quit the match?")
  terminal.add("\rn".bytes)
  play_leg(terminal, edit screen, "Second leg", "MATCH TOTALS", sweep)
  terminal.add("n\r\r\r".bytes)
  wait_for(terminal, edit screen, "n title screen")
}

// Gives up with just the last turn of the first leg left, which is mine.
fn give_up_match(terminal: net.Conn, edit screen: tui.Pane) {
  terminal.add("2".bytes)
  for round in 1..=14 {
    wait_for(terminal, edit screen, "First leg · Round {round} of 14")
    wait_for(terminal, edit screen, "Enter to")
    terminal.add(if round < 14 { "\rl" } else { "g" })
  }

  wait_for(terminal, edit screen, "Give up the whole match?")
  terminal.add("y\r\r\r".bytes)
  wait_for(terminal, edit screen, "You gave up in round 14. Your rival wins the match")
}

fn main() {
  program = settings.program("PROGRAM") else panic("PROGRAM isn't set")
  options = exec.Start {
    input: :terminal,
    output: :terminal,
    rows: 24,
    columns: 80,
    input_permit: exec.any_input(),
  }

  :started(child) = exec.start(program, options) else panic("it didn't start")
  terminal = Exec.stream(child, :input) else panic("it has no terminal")
  var screen = tui.Pane.new(80, 24, 0)
  wait_for(terminal, edit screen, "Run the repair dock")
  terminal.add("\t".bytes)
  wait_for(terminal, edit screen, "[master]")
  terminal.add("2".bytes)

  // Lay one new plank after another, along the top row and then in its last berth.
  for round in 1..=14 {
    wait_for(terminal, edit screen, "Round {round} of 14")
    wait_for(terminal, edit screen, "Enter to")
    terminal.add("\rl".bytes)
  }

  // With no original plank, this dock loses these two judges whatever the deal.
  for judge in ["Dame Oakum", "Bosun Tenon"] {
    wait_for(terminal, edit screen, "{judge}: the repaired ship is the real one.")
    terminal.add("\r".bytes)
  }

  wait_for(terminal, edit screen, "Dr. Plumb: ")
  terminal.add("\r".bytes)
  wait_for(terminal, edit screen, "Your rival wins")
  terminal.add("n".bytes)
  play_match(terminal, edit screen)
  terminal.add("n".bytes)
  give_up_match(terminal, edit screen)
  terminal.add("q".bytes)

  // Read to the end, since it can't end while the terminal's buffer is full.
  while tasks.limit_waits(10s, () => terminal.next()) is not none {}
  if not exec.wait_for_end(child) is :exited(0) { panic("it didn't end cleanly") }
}
