// These tests run the real main on a fake terminal. Time is simulated, so waiting takes no time.
import sockets { FakeSignals }
import system { FakeEnv, FakeLog, FakeStdin, FakeStdout }
import unix { FakeTerminal }

with Env = FakeEnv.new(),
  Log = FakeLog.new(),
  Signals = FakeSignals.new(),
  Stdin = FakeStdin { input: [], stays_open: true },
  Stdout, Console = FakeStdout.new(),
  Terminal = FakeTerminal.new()

test "q quits, and the terminal is put back" {
  // If the q were lost, the program would rightly keep running.
  run_as_written()
  Stdin.after(1s, "1")
  Stdin.after(2s, "qy")
  expect main() == 0 and Terminal.mode is :normal
  expect Stdout.out.contains("Departures")
}

test "a question that was asked on a small terminal outlasts resizing, and y quits cleanly" {
  run_as_written()
  Env.arguments = ["--seed", "1"]
  Stdin.after(1s, "3" + " ".repeat(30))
  resize_after(2s, 60, 20)
  Stdin.after(3s, "q")
  resize_after(4s, 80, 24)
  resize_after(5s, 60, 20)
  Stdin.after(6s, "y")
  start = Clock.now()
  expect main() == 0 and Clock.now() - start >= 6s

  // The cursor jumps over blanks, so these are single words, from the small and the full screen.
  expect Stdout.out.contains("quits,") and Stdout.out.contains("yes,")
}

test "q quits cleanly from a debrief that has been through a small terminal" {
  run_as_written()
  Env.arguments = ["--seed", "1"]
  Stdin.after(1s, "1a111" + " ".repeat(56) + "g\x1b[B 1a")
  resize_after(2s, 60, 20)
  Stdin.after(3s, "\x1b[C\r")
  resize_after(4s, 80, 24)
  Stdin.after(5s, "q")
  expect main() == 0 and Stdout.out.contains("DEBRIEF") and not Stdout.out.contains("PRACTICE")
}

fn resize_after(time: Duration, columns: Int, rows: Int) {
  Terminal.after(time, columns, rows)
  Signals.after(time, :winch)
}

test "q quits cleanly from the menu on a small terminal" {
  run_as_written()
  resize_after(1s, 60, 20)
  Stdin.after(2s, "q")
  expect main() == 0 and Stdout.out.contains("columns")
}

test "--seed chooses the shift" {
  run_as_written()
  Env.arguments = ["--seed", "4711"]
  Stdin.after(1s, "q")
  expect main() == 0 and Stdout.out.contains("Shift 4711")
}

test "a seed that isn't a whole number from 0 up is refused" {
  Env.arguments = ["--seed", each("-1", "x", "18446744073709551616")]
  expect main() == 2
}

test "Ctrl-C isn't a success" {
  run_as_written()
  Stdin.after(1s, "\x03")
  expect main() == 130
}

test "the terminal is put back after SIGTERM" {
  run_as_written()  // If the signal were lost, the program would rightly keep running.
  Signals.after(1s, :term)
  _ = main()
  expect Terminal.mode is :normal and Signals.exit_signal == :term
}

test "it says so if there's no terminal" {
  Terminal.attached = false
  expect main() == 1 and Log.lines.any(line => line.contains("can't use the terminal"))
}
