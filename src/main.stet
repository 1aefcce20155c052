// albums FILE [--print]
//
// Divides keepsakes among cousins. The table is kept in FILE, and is saved after every change.
import cli
import io
import screen_io { ScreenIo }
import sockets { SignalQueue }
import system
import tasks
import terminal
import unix { SignalKind }
import extra/term_ui as ui
import extra/tui { Style }
import ./app { App }
import ./family { Family }
import ./file_commands
import ./packing
import ./sheet_files
import ./table_file { TableFile }
import ./view

// Nothing writes to the disk but the save, which looks at what it would replace, the rescue and
// the score sheets, which replace nothing, and the lists.
claim never uses files except [
  files.read,
  TableFile.save,
  table_file.rescue,
  sheet_files.send,
  file_commands.write_lists,
]

// Divides keepsakes among cousins, and keeps the table in FILE.
data Options {
  file: cli.File,
  print: Bool,  // print the packing lists and the copies to make, without opening the table
}

Options is cli.Cli { file as "FILE" }

// How long the program has to finish after a signal such as SIGTERM.
const time_to_stop = 5s

// How much of that may go on the keys that were typed before the signal.
const time_for_last_keys = 2s
const retry_interval = 2s

// Each of these would end the program on the spot, if it weren't caught.
const fatal_signals: List<SignalKind> = SignalKind.all.filter(
  kind => kind.can_be_received and kind is not (:winch | :chld | :cont | :tstp)
)

// `saved_revision` is the app's revision that the file holds, or none if it's known to have lost
// it.
type State {
  app: App,
  file: TableFile,
  saved_revision: Int? = 0,
  save_problem: Text? = none,
  signaled_at: MonotonicTime? = none,
}

fn State.save(edit self) {
  // A revision counts as saved only once the table that it stands for has been written.
  claim if succeeds { @saved_revision == @app.revision }
  claim if @saved_revision != old @saved_revision {
    any TableFile.save(_, written) returned _ { written == @app.family }
  }

  if @saved_revision == @app.revision { return }
  @file.save(@app.family)
  @saved_revision = @app.revision
  @save_problem = none
}

// Work goes on after a save fails, under a warning, and the save is tried again.
fn autosave(edit state: State) {
  has_changed = ui.has_changed("revision", "{state.app.revision}")
  is_retry_due = state.save_problem is not none and ui.every("retry", retry_interval)
  if has_changed or is_retry_due {
    state.save() catch e { state.save_problem = "{e}" }
  }

  if state.save_problem is some(problem) {
    style = Style { color: :red, bold: true }
    ui.text(" Not saved: {problem}", style)
    folder = table_file.rescue_folder.display()
    ui.text(" If you leave now, the table is rescued in the folder {folder}.", style)
  }
}

fn print_lists(family: Family) -> u8 {
  if not family.is_divided() { return io.report(1, "albums: nothing has been divided yet") }
  io.write_stdout(packing.printout(family)) catch e {
    return io.report(1, "albums: output was lost: {e}")
  }

  0
}

// On a large table, the keys that are waiting could take longer than a signal leaves for the save.
fn drop_late_keys(edit state: State) {
  ui.intercept_keys(_ => {
    // A signal is only noticed at a wait.
    if state.signaled_at is none and not tasks.yield_now() { state.signaled_at = Clock.monotonic() }
    is_late = state.signaled_at is some(at) and Clock.monotonic() - at > time_for_last_keys
    if is_late { ui.quit() }
    is_late
  })
}

// Takes over the terminal, runs the view until it ends, and then puts the terminal back.
fn run_on_screen(edit state: State) -> ui.Ending {
  // The mouse is left to the terminal, for selecting text.
  options = ui.Options { uses_mouse: false }
  (ending, received) = terminal.full_screen(time_to_stop, screen => with ScreenIo = screen.io() {
    ui.run(edit state, options, (edit draft, edit provider) => with ui.View = edit provider {
      drop_late_keys(edit draft)

      // The keys behind work that's dropped go too, or a u would undo some earlier change.
      if view.show(edit draft.app, draft.file.path) is :cut_short { ui.quit() }
      autosave(edit draft)
    })
  })

  exit_by(received)
  ending
}

// If a signal has come, the program exits by that signal once main has returned.
fn exit_by(received: SignalKind?) {
  if received is some(signal) { Signals.exit_with_signal(signal) }
}

// Gives the save its last try, and returns whether that worked. If not, the table is rescued and
// printed.
fn save_or_rescue(edit state: State) -> Bool {
  claim if result { State.save returned _ } else { table_file.rescue called }
  claim before table_file.rescue(rescued) {
    State.save failed _ and rescued == old state.app.family
  }

  // A table that has changed is only safe if it's just been seen in the file, or written there.
  claim if result and old state.app.revision > 0 {
    TableFile.is_intact returned true
      or any TableFile.save(_, written) returned _ { written == old state.app.family }
  }

  claim if old state.app.revision == 0 and old state.saved_revision == 0 {
    result and TableFile.save never called
  }

  if state.app.revision > 0 and not state.file.is_intact() { state.saved_revision = none }
  state.save() catch problem {
    // This comes first, since printing to a window that's been closed may end the program.
    outcome = "the table is rescued in {table_file.rescue(state.app.family).display()}" catch e {
      "no rescue file could be written either: {e}"
    }

    // The file's own layout has so many lines that the first would scroll out of reach.
    Console.print(table_file.encode_on_one_line(state.app.family))
    Log.line("albums: can't save the table, so it's printed above: {problem}")
    Log.line("albums: {system.unquoted_line(outcome)}")
    return false
  }

  true
}

// Runs the table on the screen until the user leaves or a signal comes, and returns the exit code.
fn edit_table(edit state: State, signals: SignalQueue) -> u8 {
  // Even a failure of the terminal doesn't skip the last save.
  claim save_or_rescue called

  code: u8 = {
    ending = tasks.cancel_when(() => run_on_screen(edit state), () => exit_by(signals.next()))
    match ending {
      :quit => 0
      :interrupted => 130  // as a shell reports Ctrl-C
    }
  } catch e {
    io.report(1, "albums: can't use the terminal: {e}")
  }

  is_saved = save_or_rescue(edit state)
  exit_by(signals.next(wait: 0s))
  if is_saved { code } else { 1 }
}

fn main() -> u8 {
  options = cli.read<Options>("albums") catch e { return cli.report(e) }
  (file, family) = table_file.open(options.file.path()) catch e {
    return io.report(1, "albums: can't read a table from {options.file}: {e}")
  }

  if options.print {
    if not file.exists() {
      return io.report(1, "albums: there's no file {options.file}")
    }

    return print_lists(family)
  }

  var state = State { app: App.new(family), file }

  // Signals are held back until the table is safe.
  sockets.receive_signals(fatal_signals, signals => edit_table(edit state, signals))
}
