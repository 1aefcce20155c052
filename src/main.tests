// These tests run the real main on a fake terminal. Time is simulated, so waiting takes no time.
import sockets { FakeSignals }
import system { FakeDisk, FakeEnv, FakeLog, FakeStdin, FakeStdout }
import unix { FakeTerminal }
import ./family

with Env = FakeEnv { vars: Map(), arguments: ["family.json"] },
  Fs, Disk, FileInfo, FileControl = FakeDisk.new(),
  Log = FakeLog.new(),
  Signals = FakeSignals.new(),
  Stdin = FakeStdin { input: [], stays_open: true },
  Stdout, Console = FakeStdout.new(),
  Terminal = FakeTerminal.new()

fn saved_cousins() -> List<family.Name> { table_file.open("family.json").1.cousins }

test "q quits, and the terminal is put back" {
  // If the q were lost, the program would rightly keep running.
  run_as_written()
  Stdin.after(1s, "AAda\r\r")
  Stdin.after(2s, "q")
  expect main() == 0 and Terminal.mode is :normal
  expect Stdout.out.contains("Ada")
}

test "Ctrl-C isn't a success" {
  run_as_written()
  Stdin.after(1s, "\x03")
  expect main() == 130
}

test "the terminal is put back after SIGTERM" {
  run_as_written()  // If the signal were lost, the program would rightly keep running.
  Signals.after(1s, :term)
  _ = main()
  expect Terminal.mode is :normal and Signals.exit_signal == :term
}

test "it says so if there's no terminal" {
  Terminal.attached = false
  expect main() == 1 and Log.lines.any(line => line.contains("can't use the terminal"))
}

test "the next run carries on from the last" {
  run_as_written()
  Stdin.after(1s, "AAda\r\rq")
  expect main() == 0
  Stdin.after(1s, "ABen\r\rq")
  expect main() == 0 and saved_cousins() == ["Ada", "Ben"]
}

test "a file that isn't a table is left alone" {
  Fs.files["family.json"] = copy "shopping list".bytes

  // If the test's arguments are damaged, a new table is started, which needs a way to end.
  Stdin.after(1s, "q")
  expect main() == 1 and Fs.files["family.json"] == "shopping list"
}

test "a table that can't be saved is warned of, and printed at the end" {
  run_as_written()
  Fs.free_bytes = 0
  Stdin.after(1s, "AAda\r\r")
  Stdin.after(2s, "q")
  expect main() == 1
  expect Stdout.out.contains("Not saved") and Stdout.out.contains(`"Ada"`)
}
