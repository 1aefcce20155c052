// Runs whole copies of the program on a simulated machine, for the tests of other modules. Call
// these inside `scenarios.run`.
import extra/tui
import server/scenarios { HostProcess, becomes_true, read_file, start_command, wait, write_file }
import ./family { Family }
import ./samples { table_in }

// Starts the program on family.json, as that file stands.
pub fn start_program() -> HostProcess {
  app = start_command("family.json", has_terminal: true)
  expect press(app, "").contains("Family Albums")
  app
}

// Puts these contents in family.json, and starts the program on it.
pub fn open_table(contents: [u8]) -> HostProcess {
  write_file("family.json", contents)
  start_program()
}

// Returns the words on the screen with a space between each, so it doesn't matter where lines wrap.
pub fn screen_words(app: HostProcess) -> Text {
  var pane = tui.Pane.new(80, 24, 0)
  _ = pane.push(app.terminal_output().bytes)
  pane.frame(0).text().words().list().join(" ")
}

// Types the keys, and returns the words that are on the screen a second later.
pub fn press(app: HostProcess, keys: Str) -> Text {
  app.type_text(keys)
  wait(1s)
  screen_words(app)
}

// Types the keys, and returns as soon as the screen shows the text.
pub fn press_until(app: HostProcess, keys: Str, expected: Str) {
  app.type_text(keys)
  expect becomes_true(5s, () => screen_words(app).contains(expected))
}

pub fn file_text(path: Str) -> Text { read_file(path) else panic("there's no {path}") }

pub fn saved_table() -> Family { table_in(file_text("family.json")) }
