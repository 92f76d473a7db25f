// These tests run the real main on a fake terminal. Time is simulated, so waiting takes no time.
import sockets { FakeSignals }
import system { FakeDisk, FakeEnv, FakeLog, FakeStdin, FakeStdout }
import unix { FakeTerminal }

with Env = FakeEnv.new(),
  Fs, Disk, FileInfo, FileControl = FakeDisk.new(),
  Log = FakeLog.new(),
  Signals = FakeSignals.new(),
  Stdin = FakeStdin { input: [], stays_open: true },
  Stdout, Console = FakeStdout.new(),
  Terminal = FakeTerminal.new()

test "q quits, and the terminal is put back" {
  // If the q were lost, the program would rightly keep running.
  run_as_written()
  Stdin.after(1s, " ")
  Stdin.after(2s, "q")
  expect main() == 0 and Terminal.mode is :normal
  expect Stdout.out.contains("cottage no.")
}

test "q quits while r is asking" {
  run_as_written()
  Env.arguments = ["villa", "13"]
  Stdin.after(1s, " k\rr")
  Stdin.after(2s, "q")
  expect main() == 0 and Stdout.out.contains("Wind back 1 step?")
}

test "q exits with 0 though a step can't be saved" {
  run_as_written()
  Env.vars["XDG_STATE_HOME"] = "/plain"
  Fs.files["/plain"] = []
  Env.arguments = ["cottage", "1"]
  Stdin.after(1s, " l")
  Stdin.after(2s, "q")
  expect main() == 0 and Stdout.out.contains("Not saved")
}

test "q saves a step that couldn't be saved before" {
  run_as_written()
  Env.vars["XDG_STATE_HOME"] = "/state"
  Env.arguments = ["cottage", "1"]
  Stdin.after(1s, " l")
  Stdin.after(2s, "q")
  Disk.failing_changes = [0]
  expect main() == 0 and Stdout.out.contains("Not saved")
  expect Fs.files.has("/state/odometer-house/cottage-1")
}

test "the arguments choose the house" {
  run_as_written()
  Env.arguments = ["manor", "1887"]
  Stdin.after(1s, " ")
  Stdin.after(2s, "q")
  expect main() == 0 and Stdout.out.contains("manor no. 1887")
}

test "a size that doesn't exist is refused" {
  run_as_written()
  Env.arguments = ["castle"]
  expect main() == 2
}

test "a house's number may be negative" {
  run_as_written()
  Env.arguments = ["villa", "-5"]
  Stdin.after(1s, " ")
  Stdin.after(2s, "q")
  expect main() == 0 and Stdout.out.contains("villa no. -5")
}

test "a number that isn't an integer is refused" {
  run_as_written()
  Env.arguments = ["villa", "x"]
  expect main() == 2 and Log.lines.any(line => line.contains("NUMBER has to be an integer"))
}

test "Ctrl-C isn't a success" {
  run_as_written()
  Stdin.after(1s, "\x03")
  expect main() == 130
}

test "the terminal is put back after SIGTERM" {
  run_as_written()  // If the signal were lost, the program would rightly keep running.
  Signals.after(1s, :term)
  _ = main()
  expect Terminal.mode is :normal and Signals.exit_signal == :term
}

test "the program says so if there's no terminal" {
  Terminal.attached = false
  expect main() == 1 and Log.lines.any(line => line.contains("can't use the terminal"))
}
