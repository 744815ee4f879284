// These tests run the real main on a fake terminal. Time is simulated, so waiting takes no time.
import sockets { FakeSignals }
import system { FakeEnv, FakeLog, FakeStdin, FakeStdout }
import unix { FakeTerminal }
import ./words

with Env = FakeEnv.new(),
  Log = FakeLog.new(),
  Signals = FakeSignals.new(),
  Stdin = FakeStdin { input: [], stays_open: true },
  Stdout, Console = FakeStdout.new(),
  Terminal = FakeTerminal.new()

test "q quits, and the terminal is put back" {
  // If the q were lost, the program would rightly keep running.
  run_as_written()
  Stdin.after(2s, "q")
  expect main() == 0 and Terminal.mode is :normal
  expect Stdout.out.contains("|__|")
}

test "Ctrl-C isn't a success" {
  run_as_written()
  Stdin.after(1s, "\x03")
  expect main() == 130
}

test "Ctrl-C quits a match at once, even while q's question is open" {
  run_as_written()
  Stdin.after(1s, each("m1", "m1q"))
  Stdin.after(2s, "\x03")
  expect main() == 130 and Terminal.mode is :normal
}

test "Ctrl-C quits at once while I'm asked whether I give up" {
  run_as_written()
  Stdin.after(1s, each("1g", "m1g"))
  Stdin.after(2s, "\x03")
  expect main() == 130 and Terminal.mode is :normal and Stdout.out.contains("Give up the")
}

test "between the legs, q and then y quits, and the terminal is put back" {
  run_as_written()
  Stdin.after(1s, "\t\tm2")
  for round in 0..14 + 3 { Stdin.after(2s + 1s * round, "\r") }
  Stdin.after(20s, "q")
  Stdin.after(21s, "y")
  expect main() == 0 and Terminal.mode is :normal
  expect Stdout.out.contains("this leg") and Stdout.out.contains("Quit the match?")
}

test "the terminal is put back after SIGTERM" {
  run_as_written()  // If the signal were lost, the program would rightly keep running.
  Signals.after(1s, :term)
  _ = main()
  expect Terminal.mode is :normal and Signals.exit_signal == :term
}

test "it says so if there's no terminal" {
  Terminal.attached = false
  expect main() == 1 and Log.lines.any(line => line.contains("can't use the terminal"))
}

test "--seed decides the deal" {
  run_as_written()
  Env.arguments = ["--seed", "5"]
  Stdin.after(1s, "1")
  Stdin.after(2s, "q")
  var app = App.new(5)
  app.start(:repair)
  :contest(bout) = app.scene else panic("a contest has started")
  deed = bout.preview()?.deed else panic("the first move can be previewed")
  expect main() == 0 and Stdout.out.contains(words.deed_text(deed, is_done: false))
}

test "a seed that isn't a number is refused" {
  Env.arguments = ["--seed", "five"]
  expect main() == 2 and Terminal.mode is :normal and Stdout.out.is_empty()
}

test "a seed below 0 or above the largest is refused" {
  Env.arguments = ["--seed", each("-1", "18446744073709551616")]
  expect main() == 2 and Log.lines.any(line => line.contains("--seed is out of range"))
}

test "the largest seed deals a contest" {
  run_as_written()
  Env.arguments = ["--seed", "18446744073709551615"]
  Stdin.after(1s, "1")
  Stdin.after(2s, "q")
  expect main() == 0 and Stdout.out.contains("Enter to replace original white J with new blue 1.")
}
