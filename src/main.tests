// These tests run the real main on a fake terminal. Time is simulated, so waiting takes no time.
import sockets { FakeSignals }
import system { FakeEnv, FakeLog, FakeStdin, FakeStdout }
import unix { FakeTerminal }
import extra/tui

with Env = FakeEnv.new(),
  Log = FakeLog.new(),
  Signals = FakeSignals.new(),
  Stdin = FakeStdin { input: [], stays_open: true },
  Stdout, Console = FakeStdout.new(),
  Terminal = FakeTerminal.new()

test "q quits, and the terminal is put back" {
  // If the q were lost, the program would rightly keep running.
  run_as_written()
  Stdin.after(1s, "\r")
  Stdin.after(2s, "qy")
  expect main() == 0 and Terminal.mode is :normal
  expect Stdout.out.contains("Library") and Stdout.out.contains("For the same show, use --seed ")
}

test "Ctrl-C isn't a success" {
  run_as_written()
  Stdin.after(1s, each("", "\rg") + "\x03")  // It quits even while an offer stands.
  expect main() == 130
}

test "the terminal is put back after SIGTERM" {
  run_as_written()  // If the signal were lost, the program would rightly keep running.
  Signals.after(1s, :term)
  _ = main()
  expect Terminal.mode is :normal and Signals.exit_signal == :term
}

test "a resize brings the warning and takes it away, with no key pressed" {
  run_as_written()
  Terminal.after(1s, 60, 15)
  Signals.after(1s, :winch)
  Terminal.after(2s, 80, 24)
  Signals.after(2s, :winch)
  Signals.after(3s, :term)
  _ = main()
  (before, after) = Stdout.out.cut_bytes("Too small: needs 80 by 24")
  expect before.contains("ON AIR") and after?.contains("ON AIR") == true
}

test "it says so if there's no terminal" {
  Terminal.attached = false
  expect main() == 1 and Log.lines.any(line => line.contains("can't use the terminal"))
}

// The keypad's 5 with Num Lock off, as two kinds of terminal send it, and a Latin-1 é.
const unknown_keys: List<List<u8>> = [[0x1b, '[', 'E'], [0x1b, 'O', 'E'], [0xe9]]

test "a key that the game doesn't know cancels an offer" {
  run_as_written()
  Stdin.after(1s, "\rg")
  Stdin.after(2s, each(unknown_keys))
  Stdin.after(each(2001ms, 5s), "yqy")  // An é may yet be the start of a longer character.
  expect main() == 0 and Stdout.out.contains("Listener tally: 1,000.")
}

test "a key that the game doesn't know leaves a search as it was" {
  run_as_written()
  Stdin.after(1s, "\r/Canary")
  Stdin.after(2s, each(unknown_keys))
  Stdin.after(3s, "!")
  Signals.after(4s, :term)
  _ = main()
  var screen = tui.Pane.new(80, 24, 0)
  _ = screen.push(Stdout.out.cut_bytes("\x1b[?1049l").0)  // That's where it leaves the screen.
  expect screen.frame(0).text().contains("Name has: Canary!_")
}
