// albums FILE [--print]
//
// Divides keepsakes among cousins. The table is kept in FILE, and is saved after every change.
import cli
import io
import screen_io { ScreenIo }
import sockets { SignalQueue }
import tasks
import terminal
import unix { SignalKind }
import extra/term_ui as ui
import ./app { App }
import ./family { Family }
import ./file_commands
import ./packing
import ./saving { Saver }
import ./sheet_files
import ./table_file { TableFile }
import ./view

// Nothing writes to the disk but the save, which looks at what it would replace, the rescue and
// the score sheets, which replace nothing, and the lists.
claim never uses files except [
  files.read,
  TableFile.save,
  table_file.rescue,
  sheet_files.send,
  file_commands.write_lists,
]

// Divides keepsakes among cousins, and keeps the table in FILE.
data Options {
  file: cli.File,
  print: Bool,  // print the packing lists and the copies to make, without opening the table
}

Options is cli.Cli { file as "FILE" }

// How long the program has to finish after a signal such as SIGTERM.
const time_to_stop = 5s

// How much of that may go on the keys that were typed before the signal.
const time_for_last_keys = 2s

// Each of these would end the program on the spot, if it weren't caught.
const fatal_signals: List<SignalKind> = SignalKind.all.filter(
  kind => kind.can_be_received and kind is not (:winch | :chld | :cont | :tstp)
)

type State { app: App, saver: Saver, signaled_at: MonotonicTime? = none }

fn print_lists(family: Family) -> u8 {
  if not family.is_divided() { return io.report(1, "albums: nothing has been divided yet") }
  io.write_stdout(packing.printout(family)) catch e {
    return io.report(1, "albums: output was lost: {e}")
  }

  0
}

// On a large table, the keys that are waiting could take longer than a signal leaves for the save.
fn drop_late_keys(edit state: State) {
  ui.intercept_keys(_ => {
    // A signal is only noticed at a wait.
    if state.signaled_at is none and not tasks.yield_now() { state.signaled_at = Clock.monotonic() }
    is_late = state.signaled_at is some(at) and Clock.monotonic() - at > time_for_last_keys
    if is_late { ui.quit() }
    is_late
  })
}

// Takes over the terminal, runs the view until it ends, and then puts the terminal back.
fn run_on_screen(edit state: State) -> ui.Ending {
  // The mouse is left to the terminal, for selecting text.
  options = ui.Options { uses_mouse: false }
  (ending, received) = terminal.full_screen(time_to_stop, screen => with ScreenIo = screen.io() {
    ui.run(edit state, options, (edit draft, edit provider) => with ui.View = edit provider {
      drop_late_keys(edit draft)

      // The keys behind work that's dropped go too, or a u would undo some earlier change.
      if view.show(edit draft.app, draft.saver.file.path) is :cut_short { ui.quit() }
      draft.saver.autosave(draft.app)
    })
  })

  exit_by(received)
  ending
}

// If a signal has come, the program exits by that signal once main has returned.
fn exit_by(received: SignalKind?) {
  if received is some(signal) { Signals.exit_with_signal(signal) }
}

// Runs the table on the screen until the user leaves or a signal comes, and returns the exit code.
fn edit_table(edit state: State, signals: SignalQueue) -> u8 {
  // Even a failure of the terminal doesn't skip the last save.
  claim Saver.save_or_rescue called

  code: u8 = {
    ending = tasks.cancel_when(() => run_on_screen(edit state), () => exit_by(signals.next()))
    match ending {
      :quit => 0
      :interrupted => 130  // as a shell reports Ctrl-C
    }
  } catch e {
    io.report(1, "albums: can't use the terminal: {e}")
  }

  is_saved = state.saver.save_or_rescue(state.app)
  exit_by(signals.next(wait: 0s))
  if is_saved { code } else { 1 }
}

fn main() -> u8 {
  options = cli.read<Options>("albums") catch e { return cli.report(e) }
  (file, family) = table_file.open(options.file.path()) catch e {
    return io.report(1, "albums: can't read a table from {options.file}: {e}")
  }

  if options.print {
    if not file.exists() {
      return io.report(1, "albums: there's no file {options.file}")
    }

    return print_lists(family)
  }

  var state = State { app: App.new(family), saver: Saver.new(file) }

  // Signals are held back until the table is safe.
  sockets.receive_signals(fatal_signals, signals => edit_table(edit state, signals))
}
