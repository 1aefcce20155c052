// What each key does, and the help page that says so.
import extra/term_ui as ui
import extra/tui
import ./app { App, Page, Progress }
import ./file_commands
import ./packing
import ./sheet_files { returned_folder, sent_folder }

const page_rows = 10

// Where a command's key counts.
pub type Scope =
  | on_table
  | between_numbers  // It looks like a digit, so in the middle of a number it's part of that.
  | on_lists

// The help lists them in this order.
pub table Command | key: Char | scope: Scope     | help: Text {
  send_sheets     | 'o'       | :between_numbers | "write a private score sheet for each cousin, in {sent_folder.display()}"
  read_sheet      | 'i'       | :between_numbers | "read this cousin's score sheet, from {returned_folder.display()}"
  add_cousins     | 'A'       | :on_table        | "add cousins"
  add_keepsakes   | 'a'       | :on_table        | "add keepsakes"
  rename_cousin   | 'R'       | :on_table        | "rename this cousin"
  rename_keepsake | 'r'       | :on_table        | "rename this keepsake"
  remove_cousin   | 'X'       | :on_table        | "remove this cousin"
  remove_keepsake | 'x'       | :on_table        | "remove this keepsake"
  add_point       | '+'       | :on_table        | "add a point"
  take_point      | '-'       | :on_table        | "take a point off"
  tie             | 't'       | :on_table        | "tie two lots into a set: press it on each"
  untie           | 'T'       | :on_table        | "take this keepsake out of its set"
  sort            | 'm'       | :on_table        | "put the most wanted lots first"
  propose         | 'p'       | :on_table        | "propose a division"
  swap            | 's'       | :on_table        | "swap two lots: press it on each"
  give            | 'g'       | :on_table        | "give this lot to this cousin"
  envy            | 'e'       | :on_table        | "say who envies whom, and why"
  toggle_copy     | 'c'       | :on_table        | "ask for a copy, or turn it down"
  lists           | 'l'       | :on_table        | "show the packing lists and the copies to make"
  undo            | 'u'       | :on_table        | "undo"
  show_keys       | '?'       | :on_table        | "show these keys"
  quit            | 'q'       | :on_table        | "quit"
  write_lists     | 'w'       | :on_lists        | "write them to {packing.file.display()}"
}

fn Scope.applies_to(self, state: App) -> Bool {
  match self {
    :on_table => state.page is none
    :between_numbers => state.page is none and state.entry.is_empty()
    :on_lists => state.page?.is_printable == true
  }
}

// A move or a command enters any typed points first, and does nothing more if they're refused.
pub fn handle_keys(edit state: App, table_path: Path) -> Progress {
  var progress = Progress.finished
  for command in Command.all {
    if command.scope.applies_to(state)
        and is_pressed(edit state, :char(command.key))
        and state.enter_points() {
      progress = perform(edit state, command, table_path)
    }
  }

  if state.page is none { cell_keys(edit state) } else { page_keys(edit state) }
  progress
}

fn perform(edit state: App, command: Command, table_path: Path) -> Progress {
  match command {
    :send_sheets => file_commands.send_sheets(edit state)
    :read_sheet => return file_commands.read_returned_sheet(edit state)
    :add_cousins => state.ask(:new_cousin)
    :add_keepsakes => state.ask(:new_keepsake)
    :rename_cousin => state.ask(:cousin_name)
    :rename_keepsake => state.ask(:keepsake_name)
    :remove_cousin => state.remove_cousin()
    :remove_keepsake => state.remove_keepsake()
    :add_point => state.nudge_points(1)
    :take_point => state.nudge_points(-1)
    :tie => state.tie()
    :untie => state.untie()
    :sort => state.sort_by_total()
    :propose => return state.propose()
    :swap => state.swap()
    :give => state.give()
    :envy => state.explain_envy()
    :show_keys => state.page = help_page()
    :toggle_copy => state.toggle_copy()
    :lists => state.show_lists()
    :undo => state.undo()
    :quit => ui.quit()
    :write_lists => file_commands.write_lists(edit state, table_path)
  }

  :finished
}

fn cell_keys(edit state: App) {
  for char in "0123456789.,".chars {
    if is_pressed(edit state, :char(char)) { state.type_in_cell(char) }
  }

  if is_pressed(edit state, :backspace) or is_pressed(edit state, :delete) { state.erase() }
  if is_pressed(edit state, :escape) { state.cancel() }
  for (key, rows, columns) in moves(state) {
    if is_pressed(edit state, key) and state.enter_points() { state.move_by(rows, columns) }
  }

  // Any character that isn't a command joins the entry, since skipping it would turn 1/2 into 12.
  ui.on_event(event => {
    :key(:char(char), :plain) = event else return false
    if state.entry.is_empty() { return false }
    state.type_in_cell(char)
    true
  })
}

fn page_keys(edit state: App) {
  if state.page?.can_undo == true and is_pressed(edit state, :char('u')) {
    state.page = none
    state.undo()
  }

  if is_pressed(edit state, :escape) or is_pressed(edit state, :char('q')) { state.page = none }
}

// A notice lasts until the next key.
fn is_pressed(edit state: App, key: tui.Key) -> Bool {
  if not ui.is_pressed(key) { return false }
  state.tell("")
  true
}

// Returns the keys that move the cursor, each with its rows and columns.
fn moves(state: App) -> List<(tui.Key, Int, Int)> {
  [
    (:up, -1, 0),
    (:down, 1, 0),
    (:enter, 1, 0),
    (:left, 0, -1),
    (:right, 0, 1),
    (:tab, 0, 1),
    (:page_up, -page_rows, 0),
    (:page_down, page_rows, 0),
    (:home, -state.row, 0),
    (:end, state.family.places().size, 0),
  ]
}

const help_introduction: List<Text> = [
  "Each cousin spreads a hundred points over the keepsakes. A lot is one keepsake or a tied set.",
  "",
  "[30]    gets the original, or is the cousin's own share",
  "30c     gets a copy",
  "45*     is envied, but wouldn't be without one of its lots",
  "70!     is envied even without its best lot, which breaks the promise",
  "",
  "Arrows  move, as do Tab, Page Up, Page Down, Home and End",
  "0-9     type points, and then Enter or an arrow",
  "Delete  clear the points",
  "Esc     cancel the digits, a tie or a swap",
]

fn help_page() -> Page {
  // The lists show their own command.
  listed = Command.all.filter(command => command.scope is not :on_lists)
  commands = listed.map(command => "{command.key}       {command.help}")
  Page { title: "Keys", paragraphs: help_introduction + commands }
}
