// These tests run the real main on a fake terminal. Time is simulated, so waiting takes no time.
import sockets { FakeSignals }
import system { FakeDisk, FakeEnv, FakeLog, FakeStdin, FakeStdout }
import unix { FakeTerminal }
import extra/tui
import ./keyboard { alt, ctrl_c, down, left, right }
import ./samples { drawn_family, example }

with Env = FakeEnv { vars: Map(), arguments: ["family.json"] },
  Fs, Disk, FileInfo, FileControl = FakeDisk.new(),
  Log = FakeLog.new(),
  Signals = FakeSignals.new(),
  Stdin = FakeStdin { input: [], stays_open: true },
  Stdout, Console = FakeStdout.new(),
  Terminal = FakeTerminal.new()

fn saved_cousins() -> List<Text> { table_file.open("family.json").1.cousins }

test "q quits, and the terminal is put back" {
  // If the q were lost, the program would rightly keep running.
  run_as_written()
  Stdin.after(1s, "AAda\r\r")
  Stdin.after(2s, "q")
  expect main() == 0 and Terminal.mode is :normal
  expect Stdout.out.contains("Ada")
}

test "Ctrl-C isn't a success" {
  run_as_written()
  Stdin.after(1s, ctrl_c)
  expect main() == 130
}

test "the terminal is put back after SIGTERM" {
  run_as_written()  // If the signal were lost, the program would rightly keep running.
  Signals.after(1s, :term)
  _ = main()
  expect Terminal.mode is :normal and Signals.exit_signal == :term
}

test "it says so if there's no terminal" {
  Terminal.attached = false
  expect main() == 1 and Log.lines.any(line => line.contains("can't use the terminal"))
}

test "the next run carries on from the last" {
  run_as_written()
  Stdin.after(1s, "AAda\r\rq")
  expect main() == 0
  Stdin.after(1s, "ABen\r\rq")
  expect main() == 0 and saved_cousins() == ["Ada", "Ben"]
}

test "a file that isn't a table is left alone" {
  Fs.files["family.json"] = copy "shopping list".bytes

  // If the test's arguments are damaged, a new table is started, which needs a way to end.
  Stdin.after(1s, "q")
  expect main() == 1 and Fs.files["family.json"] == "shopping list"
}

test "a table that can't be saved is warned of, and printed at the end" {
  run_as_written()
  Fs.free_bytes = 0
  Stdin.after(1s, "AAda\r\r")
  Stdin.after(2s, "q")
  expect main() == 1
  expect Stdout.out.contains("Not saved") and Stdout.out.contains(`"Ada"`)
}

type Ending = quit | interrupt | terminate | hang_up

test "however the run ends, a save that failed gets a last try, or else the table is printed" {
  run_as_written()
  Fs.files["family.json"] = copy example
  var expected = table_file.open("family.json").1
  expected.add_cousin("Zoe")

  // Only the first save fails unless the disk is full, and the run ends before the retry is due.
  is_full = each(false, true)
  if is_full { Fs.free_bytes = 0 } else { Fs.failing_syncs = 1 }
  Stdin.after(1s, "AZoe\r\r")
  match each(Ending.all) {
    :quit => Stdin.after(2s, "q")
    :interrupt => Stdin.after(2s, ctrl_c)
    :terminate => Signals.after(2s, :term)
    :hang_up => Signals.after(2s, :hup)
  }

  code = main()
  expect Stdout.out.contains("Not saved")
  if is_full {
    expect code == 1 and Stdout.out.ends_with(table_file.encode_on_one_line(expected) + "\n")
    expect Fs.files["family.json"] == example
  } else {
    expect table_file.open("family.json").1 == expected
    expect not io.exists("rescued-tables")
  }
}

const up_to_proposal = "AAda\r\raAlbum\r\r100p"

test "w writes the lists, and --print prints the same" {
  run_as_written()
  Stdin.after(1s, "{up_to_proposal}lwqq")
  expect main() == 0
  written = io.read_text("packing-lists.txt")
  expect written.starts_with("Packing list for Ada") and written.contains("[ ] Album")

  Env.arguments.push("--print")
  expect main() == 0 and Stdout.out.ends_with(written)
}

test "w writes nothing unless the lists are showing" {
  run_as_written()
  Stdin.after(1s, "{up_to_proposal}w?wqq")
  expect main() == 0 and not Fs.files.has("packing-lists.txt")
}

test "--print fails if there's no file" {
  Env.arguments.push("--print")
  Stdin.after(1s, "q")  // This ends the run if the option is damaged.
  expect main() == 1 and Log.lines.any(line => line.contains("there's no file"))
}

test "--print fails if there's no division" {
  Fs.files["family.json"] = copy example
  Env.arguments.push("--print")
  Stdin.after(1s, "q")  // This ends the run if the option is damaged.
  expect main() == 1 and Log.lines.any(line => line.contains("nothing has been divided"))
}

test "the lists aren't written over the table" {
  run_as_written()
  Env.arguments = ["packing-lists.txt"]
  Stdin.after(1s, "{up_to_proposal}lw")
  Stdin.after(2s, "qq")
  expect main() == 0 and Stdout.out.contains("holds the table itself")
  expect table_file.open("packing-lists.txt").1.is_divided()
}

test "it says so if the lists can't be written" {
  run_as_written()
  Fs.denied = ["packing-lists.txt"]
  Stdin.after(1s, "{up_to_proposal}lw")
  Stdin.after(2s, "qq")
  expect main() == 0 and Stdout.out.contains("Not written")
}

test "the example is ready to divide" {
  run_as_written()
  Fs.files["family.json"] = copy example
  Stdin.after(1s, "pq")
  expect main() == 0
  expect table_file.open("family.json").1.holders() == [0, 1, 2, 3, 3, 1, 2, 3, 0]
}

// Runs the program on the example, with a pause after each burst of keys, and ends it by Ctrl-C.
// Returns the table that it leaves in the file.
fn example_after(bursts: [Text]) -> Family {
  run_as_written()
  Fs.files["family.json"] = copy example
  for at, keys in bursts { Stdin.after(1s * (at + 1), keys) }
  Stdin.after(1s * (bursts.size + 1), ctrl_c)
  expect main() == 130
  table_file.open("family.json").1
}

test "Alt-Backspace in a name doesn't drop the name, or clear the points behind it" {
  family = example_after(["aTin ", "{alt}\x7f", "box\r"])
  expect family.points_left(0) == 0 and family.places().size == 11
}

test "no key that's pressed with Alt changes the table, wherever it's pressed" {
  key = Char(u8(each(0x20..=0x7f)))
  Fs.files["family.json"] = copy example
  var proposed = table_file.open("family.json").1
  proposed.divide()

  // It's pressed on the table, in a name or on a page. Enter would complete what it had begun.
  opening = each("", "a", "l")
  expect example_after(["p{right}{opening}", "{alt}{key}", "\r"]) == proposed
}

// Adds a cousin to a table while the disk is full, and quits. Returns what's left to copy from a
// terminal that keeps the last 1,000 lines, as some do.
fn scrollback_after_failed_save(family: Family) -> Text {
  run_as_written()
  Fs.files["family.json"] = table_file.encode(family).into_bytes()
  Fs.free_bytes = 0
  Stdin.after(1s, "AZoe\r\rq")
  expect main() == 1

  var pane = tui.Pane.new(80, 24, 1000)
  _ = pane.push(Stdout.out.replace("\n", "\r\n"))
  var text = ""
  for row in pane.lines_scrolled - pane.scrollback_size()..pane.lines_scrolled + pane.rows {
    for run in pane.row(row) { text.add(run.text) }
  }

  text
}

test "a family's table that can't be saved doesn't scroll out of reach" {
  expect scrollback_after_failed_save(drawn_family(1, 6, 25)).contains(`"Zoe"`)
}

// A lot has two keepsakes on average.
type CousinCount = Int where 1 <= it <= 10
type LotCount = Int where 1 <= it <= 100

test "a table that can't be saved opens whole, once it's copied from the terminal to a file" (
  seed: Int,
  cousins: CousinCount,
  lots: LotCount,
) {
  var family = drawn_family(seed, cousins, lots)
  copied = scrollback_after_failed_save(family)
  Fs.files["copied.json"] = copy copied.bytes
  family.add_cousin("Zoe")
  expect table_file.open("copied.json").1 == family
}

// Types the keys on the example, and returns the sheets that `w` then writes and --print prints.
fn sheets_after(keys: Str) -> List<Text> {
  _ = example_after(["{keys}lw"])
  written = io.read_text("packing-lists.txt")
  Env.arguments.push("--print")
  expect main() == 0 and Stdout.out.ends_with(written)
  written.split('\x0c').map(sheet => Text(sheet))
}

test "the lists warn of a cousin who's added after the division" {
  sheets = sheets_after("pAEve\r\r")
  expect sheets.size == 7 and sheets[0].starts_with("Before you pack\n")
  expect sheets[0].contains("Eve has 100 points left") and not sheets[0].contains("promise")
}

test "one sheet warns of both points that are left and a broken promise" {
  sheets = sheets_after("pAEve\r\r{left.repeat(4)}{"g{down}".repeat(10)}")
  expect table_file.open("family.json").1.holders().all(holder => holder == 0)
  expect sheets.size == 7 and sheets[0].starts_with("Before you pack\n")
  expect sheets[0].contains("Eve has 100 points left") and sheets[0].contains("breaks the promise")
}

test "the division and its hand swaps outlast the removal of a cousin who holds nothing" {
  keys = "pAEve\rFinn\r\r{down.repeat(4)}g{left}X"
  family = example_after([keys])
  expect family.cousins == ["Ada", "Ben", "Cleo", "Dev", "Finn"] and family.is_divided()
  expect family.holders() == [0, 1, 2, 4, 3, 1, 2, 3, 0]

  // Finn is now under the cursor, and has the farm photographs.
  without_finn = example_after([keys, "X"])
  expect without_finn.cousins.size == 4 and not without_finn.is_divided()
}
