// Types into the built program, PROGRAM, on a terminal of its own. It presses keys while the
// strongest rival thinks, plays a whole contest and a whole match against it, and gives up another.
import exec
import net
import tasks
import extra/tui

// Plays the program's output on `screen`, which is a terminal emulator, until that shows `text`.
fn wait_for(terminal: net.Conn, edit screen: tui.Pane, text: Str) {
  while screen.is_updating() or not screen.frame(0).text().contains(text) {
    output = tasks.limit_waits(10s, () => terminal.next()) catch _ { none }
    _ = screen.push(output else panic("it didn't show {text}, but {screen.frame(0).text()}"))
  }
}

// Presses Enter on every berth in turn, so that one move is made in either dock.
const sweep = "hhhhkk\rl\rl\rl\rl\rj\rh\rh\rh\rh\rj\rl\rl\rl\rl\r"

// It's my turn once the screen shows both the round and `cue`.
fn play_leg(terminal: net.Conn, edit screen: tui.Pane, leg: Str, cue: Str, keys: Str) {
  for round in 1..=14 {
    wait_for(terminal, edit screen, "{leg} · Round {round} of 14")
    wait_for(terminal, edit screen, cue)
    terminal.add(keys.bytes)
  }

  wait_for(terminal, edit screen, "{leg} · The hearing")
  terminal.add("\r\r\r".bytes)
  wait_for(terminal, edit screen, "his leg")
}

// The rival rebuilds in the second leg, so it has the match's last move.
fn play_match(terminal: net.Conn, edit screen: tui.Pane) {
  terminal.add("m".bytes)
  wait_for(terminal, edit screen, "[match]")
  terminal.add("2".bytes)
  play_leg(terminal, edit screen, "First leg", "Enter to", "\rl")
  terminal.add("q".bytes)
  wait_for(terminal, edit screen, "Quit the match?")
  terminal.add("\rn".bytes)
  play_leg(terminal, edit screen, "Second leg", "MATCH TOTALS", sweep)
  terminal.add("n\n\r\n\n".bytes)
  wait_for(terminal, edit screen, "n title screen")
}

// Gives up with just the last turn of the first leg left, which is mine.
fn give_up_match(terminal: net.Conn, edit screen: tui.Pane) {
  terminal.add("2".bytes)
  for round in 1..=14 {
    wait_for(terminal, edit screen, "First leg · Round {round} of 14")
    wait_for(terminal, edit screen, "Enter to")
    terminal.add(if round < 14 { "\rl" } else { "g" })
  }

  wait_for(terminal, edit screen, "Give up the whole match?")
  terminal.add("y\r\r\r".bytes)
  wait_for(terminal, edit screen, "You gave up in round 14, with this leg's votes ")
  wait_for(terminal, edit screen, "Your rival wins the match.")
}

fn start(command: exec.Command) -> exec.Child {
  options = exec.Start {
    input: :terminal,
    output: :terminal,
    rows: 24,
    columns: 80,
    input_permit: exec.any_input(),
  }

  :started(child) = exec.start(command, options) else panic("it didn't start")
  child
}

// Presses keys `delay` into the master's first turn, and expects them to lead to `text`. The
// program is held still meanwhile, which makes its turn a long one, and shows just what was on the
// screen at the time. Returns false if the master had moved already.
fn press_on_masters_turn(program: Setting, delay: Duration, keys: Str, text: Str) -> Bool {
  child = start("{program} --seed 5")
  terminal = Exec.stream(child, :input) else panic("it has no terminal")
  var screen = tui.Pane.new(80, 24, 0)
  wait_for(terminal, edit screen, "Run the repair dock")
  terminal.add("\t2".bytes)
  wait_for(terminal, edit screen, "Your rival is thinking…")
  _ = tasks.sleep(delay)

  _ = Exec.signal(child, :stop, false)
  while (tasks.limit_waits(500ms, () => terminal.next()) catch _ { none }) is some(output) {
    _ = screen.push(output)
  }

  if not screen.frame(0).text().contains("Your rival is thinking…") { return false }
  terminal.add(keys.bytes)
  _ = tasks.sleep(50ms)
  _ = Exec.signal(child, :cont, false)
  wait_for(terminal, edit screen, text)

  // If I'd moved, it would be round 2.
  terminal.add("gy\r\r\r".bytes)
  wait_for(terminal, edit screen, "You gave up in round 1. Your rival wins, 3 to 0.")
  true
}

// The master pauses for 600 ms, and then thinks for about 100.
fn press_while_master_thinks(program: Setting) {
  for (keys, text) in [("\r s", "Enter to fit new white 1."), ("gy", "This one has 15 planks")] {
    for delay in [610ms, 300ms] {
      is_tried = [1, 2, 3, 4, 5].any(_ => press_on_masters_turn(program, delay, keys, text))
      if not is_tried { panic("the master always moved within {delay}") }
    }
  }
}

fn expect_clean_end(child: exec.Child, terminal: net.Conn) {
  // Read to the end, since it can't end while the terminal's buffer is full.
  while tasks.limit_waits(10s, () => terminal.next()) is not none {}
  if not exec.wait_for_end(child) is :exited(0) { panic("it didn't end cleanly") }
}

// Printing the usage ends the process, so main.tests can't try it.
fn ask_for_help(program: Setting) {
  child = start("{program} --help")
  terminal = Exec.stream(child, :input) else panic("it has no terminal")
  var screen = tui.Pane.new(80, 24, 0)
  for text in ["usage: realship", "--seed N"] { wait_for(terminal, edit screen, text) }
  expect_clean_end(child, terminal)
}

fn main() {
  program = Env.get("PROGRAM") else panic("PROGRAM isn't set")
  ask_for_help(program)
  press_while_master_thinks(program)

  child = start("{program}")
  terminal = Exec.stream(child, :input) else panic("it has no terminal")
  var screen = tui.Pane.new(80, 24, 0)
  wait_for(terminal, edit screen, "Run the repair dock")
  terminal.add("\t".bytes)
  wait_for(terminal, edit screen, "[master]")
  terminal.add("2".bytes)

  // Lay one new plank after another, along the top row and then in its last berth.
  for round in 1..=14 {
    wait_for(terminal, edit screen, "Round {round} of 14")
    wait_for(terminal, edit screen, "Enter to")
    terminal.add("\rl".bytes)
  }

  // With no original plank, this dock loses these two judges whatever the deal.
  for judge in ["Dame Oakum", "Bosun Tenon"] {
    wait_for(terminal, edit screen, "{judge}: the repaired ship is the real one.")
    terminal.add("\r".bytes)
  }

  wait_for(terminal, edit screen, "Dr. Plumb: ")
  terminal.add("\r".bytes)
  wait_for(terminal, edit screen, "Your rival wins")
  terminal.add("n".bytes)
  play_match(terminal, edit screen)
  terminal.add("n".bytes)
  give_up_match(terminal, edit screen)
  terminal.add("q".bytes)
  expect_clean_end(child, terminal)
}
