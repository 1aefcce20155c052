// What the screen shows, and what each key does.
import extra/term_ui as ui
import extra/tui { Style }
import ./app { App, Page, Question }
import ./grid
import ./packing
import ./wording

const page_rows = 10

table Command     | key: Char | help: Str {
  add_cousins     | 'A'       | "add cousins"
  add_keepsakes   | 'a'       | "add keepsakes"
  rename_cousin   | 'R'       | "rename this cousin"
  rename_keepsake | 'r'       | "rename this keepsake"
  remove_cousin   | 'X'       | "remove this cousin"
  remove_keepsake | 'x'       | "remove this keepsake"
  add_point       | '+'       | "add a point"
  take_point      | '-'       | "take a point off"
  tie             | 't'       | "tie two lots into a set: press it on each"
  untie           | 'T'       | "take this keepsake out of its set"
  sort            | 'm'       | "put the most wanted lots first"
  propose         | 'p'       | "propose a division"
  swap            | 's'       | "swap two lots: press it on each"
  give            | 'g'       | "give this lot to this cousin"
  envy            | 'e'       | "say who envies whom, and why"
  toggle_copy     | 'c'       | "ask for a copy, or turn it down"
  lists           | 'l'       | "show the packing lists and the copies to make"
  undo            | 'u'       | "undo"
  show_keys       | '?'       | "show these keys"
  quit            | 'q'       | "quit"
}

// This runs again after every key, so it changes the state only inside a handler.
pub fn show(edit state: App) {
  ui.label(" Dividing the Family Albums", style: Style { bold: true, color: :cyan })
  ui.column(height: :fill, padding: (1, 0), () => {
    if state.page is none { table_page(edit state) } else { text_page(edit state) }
  })

  if state.question is some(question) { name_dialog(edit state, question) }
}

fn table_page(edit state: App) {
  ui.canvas((edit frame) => grid.draw(edit frame, state))
  if state.family.is_divided() { verdict(state) }
  if state.question is none {
    if state.notice.text.is_empty() { guidance(state) } else { notice(state) }
  }

  keys = if state.family.is_divided() {
    "s swap  g give  c copy  e envy  l lists  p propose  u undo  ? keys  q quit"
  } else {
    "A cousins  a keepsakes  0-9 points  t tie  p propose  u undo  ? keys  q quit"
  }

  ui.label(keys, style: Style { dim: true })
  table_keys(edit state)
}

// This stays on the screen for as long as it's true, unlike a notice.
fn verdict(state: App) {
  broken = wording.breaches(state.family, state.opinions)
  if broken.first() is some(first) {
    times = if broken.size > 1 { " {broken.size} times" } else { "" }
    ui.text("! Promise broken{times}: {first.text}", style: Style { color: :red, bold: true })
  } else if state.opinions.all(row => row.all(opinion => opinion.envy is :content)) {
    ui.text("Nobody envies anybody.", style: Style { color: :green })
  } else {
    ui.text("* Promise kept: any envy disappears if one lot is removed.", style: Style {
      color: :yellow,
    })
  }
}

fn table_keys(edit state: App) {
  for char in "0123456789.,".chars {
    if is_pressed(edit state, :char(char)) { state.type_in_cell(char) }
  }

  if is_pressed(edit state, :backspace) or is_pressed(edit state, :delete) { state.erase() }
  if is_pressed(edit state, :escape) { state.cancel() }

  // A move or a command enters the points first, and does nothing more if they're refused.
  for (key, rows, columns) in moves(state) {
    if is_pressed(edit state, key) and state.enter_points() { state.move_by(rows, columns) }
  }

  for command in Command.all {
    if is_pressed(edit state, :char(command.key)) and state.enter_points() {
      perform(edit state, command)
    }
  }

  // Any other character joins the entry, since skipping it would turn 1/2 into 12.
  ui.on_event(event => {
    :key(:char(char), :plain) = event else return false
    if state.entry.is_empty() { return false }
    state.type_in_cell(char)
    true
  })
}

// A notice lasts until the next key.
fn is_pressed(edit state: App, key: tui.Key) -> Bool {
  if not ui.is_pressed(key) { return false }
  state.tell("")
  true
}

// Returns the keys that move the cursor, each with its rows and columns.
fn moves(state: App) -> List<(tui.Key, Int, Int)> {
  [
    (:up, -1, 0),
    (:down, 1, 0),
    (:enter, 1, 0),
    (:left, 0, -1),
    (:right, 0, 1),
    (:tab, 0, 1),
    (:page_up, -page_rows, 0),
    (:page_down, page_rows, 0),
    (:home, -state.row, 0),
    (:end, state.family.places().size, 0),
  ]
}

fn perform(edit state: App, command: Command) {
  match command {
    :add_cousins => state.ask(:new_cousin)
    :add_keepsakes => state.ask(:new_keepsake)
    :rename_cousin => state.ask(:cousin_name)
    :rename_keepsake => state.ask(:keepsake_name)
    :remove_cousin => state.remove_cousin()
    :remove_keepsake => state.remove_keepsake()
    :add_point => state.nudge_points(1)
    :take_point => state.nudge_points(-1)
    :tie => state.tie()
    :untie => state.untie()
    :sort => state.sort_by_total()
    // The keys behind a proposal that's dropped go too, or a u would undo some earlier change.
    :propose => if state.propose() is :cut_short { ui.quit() }
    :swap => state.swap()
    :give => state.give()
    :envy => state.explain_envy()
    :show_keys => state.page = help_page()
    :toggle_copy => state.toggle_copy()
    :lists => state.show_lists()
    :undo => state.undo()
    :quit => ui.quit()
  }
}

fn guidance(state: App) {
  if state.cell_description() is some(text) { ui.text(text) }
  if state.hint() is some(text) { ui.text(text) }
}

fn notice(state: App) {
  ui.text(state.notice.text, style: Style {
    color: if state.notice.is_warning { :red } else { :usual },
  })
}

fn name_dialog(edit state: App, question: Question) {
  ui.dialog("name", question.title, width: :fixed(60), () => {
    if ui.text_input("name", edit state.answer, placeholder: "Type a name") {
      state.accept_answer()
    }

    if ui.is_pressed(:escape) { state.stop_asking() }
    notice(state)
    ui.label("Enter accepts the name  Esc closes", style: Style { dim: true })
  })
}

fn text_page(edit state: App) {
  page = state.page else return
  ui.panel(page.title, height: :fill, padding: (1, 0), () => {
    ui.scroll_list("page", page.paragraphs.size, at => ui.text(page.paragraphs[at]))
  })

  if not state.notice.text.is_empty() { notice(state) }
  printing = if page.is_printable { "w write them to {packing.file.display()}  " } else { "" }
  undoing = if page.can_undo { "u undo  " } else { "" }
  ui.label("↑↓ scroll  {printing}{undoing}Esc back", style: Style { dim: true })
  if page.can_undo and is_pressed(edit state, :char('u')) {
    state.page = none
    state.undo()
  }

  if is_pressed(edit state, :escape) or is_pressed(edit state, :char('q')) { state.page = none }
}

const help_introduction: List<Text> = [
  "Each cousin spreads a hundred points over the keepsakes. A lot is one keepsake or a tied set.",
  "",
  "[30]    gets the original, or is the cousin's own share",
  "30c     gets a copy",
  "45*     is envied, but wouldn't be without one of its lots",
  "70!     is envied even without its best lot, which breaks the promise",
  "",
  "Arrows  move, as do Tab, Page Up, Page Down, Home and End",
  "0-9     type points, and then Enter or an arrow",
  "Delete  clear the points",
  "Esc     cancel the digits, a tie or a swap",
  "o       write a private score sheet for each cousin, in score-sheets",
  "i       read this cousin's score sheet, from returned-sheets",
]

fn help_page() -> Page {
  commands = Command.all.map(command => "{command.key}       {command.help}")
  Page { title: "Keys", paragraphs: help_introduction + commands }
}
