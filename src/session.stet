// One run of the table on the screen, from taking over the terminal to the last save.
import io
import screen_io { ScreenIo }
import sockets { SignalQueue }
import tasks
import terminal
import extra/term_ui as ui
import ./app { App }
import ./family { Family }
import ./saving { Saver }
import ./signals { KeyGate, exit_by, fatal_signals, time_to_stop }
import ./table_file { TableFile }
import ./view

type State { app: App, saver: Saver, keys: KeyGate }

// Runs the table on the screen until the user leaves or a signal comes, and returns the exit code.
pub fn edit_table(take file: TableFile, take family: Family) -> u8 {
  var state = State { app: App.new(family), saver: Saver.new(file), keys: KeyGate.new() }

  // Signals are held back until the table is safe.
  sockets.receive_signals(fatal_signals, held => run_and_save(edit state, held))
}

fn run_and_save(edit state: State, held: SignalQueue) -> u8 {
  // Even a failure of the terminal doesn't skip the last save.
  claim Saver.save_or_rescue called

  code: u8 = {
    ending = tasks.cancel_when(() => run_on_screen(edit state), () => exit_by(held.next()))
    match ending {
      :quit => 0
      :interrupted => 130  // as a shell reports Ctrl-C
    }
  } catch e {
    io.report(1, "albums: can't use the terminal: {e}")
  }

  is_saved = state.saver.save_or_rescue(state.app)
  exit_by(held.next(wait: 0s))
  if is_saved { code } else { 1 }
}

// Takes over the terminal, runs the view until it ends, and then puts the terminal back.
fn run_on_screen(edit state: State) -> ui.Ending {
  // The mouse is left to the terminal, for selecting text.
  options = ui.Options { uses_mouse: false }
  (ending, received) = terminal.full_screen(time_to_stop, screen => with ScreenIo = screen.io() {
    ui.run(edit state, options, (edit draft, edit provider) => with ui.View = edit provider {
      draft.keys.guard(() => view.show(edit draft.app, draft.saver.file.path))
      draft.saver.autosave(draft.app)
    })
  })

  exit_by(received)
  ending
}
