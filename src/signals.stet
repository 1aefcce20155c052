// What a signal does to a run: how long it leaves, and which keys it drops.
import sockets
import tasks
import unix { SignalKind }
import extra/term_ui as ui
import ./app { Progress }

// How long the program has to finish after a signal such as SIGTERM.
pub const time_to_stop = 5s

// How much of that may go on the keys that were typed before the signal.
const time_for_last_keys = 2s

// Each of these would end the program on the spot, if it weren't caught.
pub const fatal_signals: List<SignalKind> = SignalKind.all.filter(
  kind => kind.can_be_received and kind is not (:winch | :chld | :cont | :tstp)
)

// If a signal has come, the program exits by that signal once main has returned.
pub fn exit_by(received: SignalKind?) {
  if received is some(signal) { Signals.exit_with_signal(signal) }
}

pub type KeyGate { signaled_at: MonotonicTime? = none }

pub fn KeyGate.new() -> KeyGate { KeyGate {} }

// Runs the view, and is the one place that decides which keys a signal drops. Quitting drops all
// that are still waiting.
pub fn KeyGate.guard(edit self, show: fn() -> Progress) {
  // On a large table, the keys that are waiting could take longer than a signal leaves for the
  // save.
  ui.intercept_keys(_ => {
    // A signal is only noticed at a wait.
    if @signaled_at is none and not tasks.yield_now() { @signaled_at = Clock.monotonic() }
    is_late = @signaled_at is some(at) and Clock.monotonic() - at > time_for_last_keys
    if is_late { ui.quit() }
    is_late
  })

  // The keys behind work that was cut short go too, or a u would undo some earlier change.
  if show() is :cut_short { ui.quit() }
}
