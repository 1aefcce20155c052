// What the screen shows, and what each key does.
import extra/term_ui as ui
import extra/tui { Style }
import ./app { App, Question }
import ./grid

const page_rows = 10

table Command     | key: Char | help: Str {
  add_cousins     | 'A'       | "add cousins"
  add_keepsakes   | 'a'       | "add keepsakes"
  rename_cousin   | 'R'       | "rename this cousin"
  rename_keepsake | 'r'       | "rename this keepsake"
  quit            | 'q'       | "quit"
}

// This runs again after every key, so it changes the state only inside a handler.
pub fn show(edit state: App) {
  ui.label(" Dividing the Family Albums", style: Style { bold: true, color: :cyan })
  ui.column(height: :fill, padding: (1, 0), () => table_page(edit state))
  if state.question is some(question) { name_dialog(edit state, question) }
}

fn table_page(edit state: App) {
  ui.canvas((edit frame) => grid.draw(edit frame, state))
  if state.question is none { notice(state) }
  ui.label("A add cousins  a add keepsakes  q quit", style: Style { dim: true })

  if pressed_move(state) is some((rows, columns)) {
    state.tell("")
    state.move_by(rows, columns)
  }

  for command in Command.all {
    if ui.is_pressed(:char(command.key)) {
      state.tell("")
      perform(edit state, command)
    }
  }
}

// Returns how many rows and columns a key has asked the cursor to move.
fn pressed_move(state: App) -> (Int, Int)? {
  var move: (Int, Int)? = none
  if ui.is_pressed(:up) { move = (-1, 0) }
  if ui.is_pressed(:down) { move = (1, 0) }
  if ui.is_pressed(:left) { move = (0, -1) }
  if ui.is_pressed(:right) { move = (0, 1) }
  if ui.is_pressed(:page_up) { move = (-page_rows, 0) }
  if ui.is_pressed(:page_down) { move = (page_rows, 0) }
  if ui.is_pressed(:home) { move = (-state.row, 0) }
  if ui.is_pressed(:end) { move = (state.family.places().size, 0) }
  move
}

fn perform(edit state: App, command: Command) {
  match command {
    :add_cousins => state.ask(:new_cousin)
    :add_keepsakes => state.ask(:new_keepsake)
    :rename_cousin => state.ask(:cousin_name)
    :rename_keepsake => state.ask(:keepsake_name)
    :quit => ui.quit()
  }
}

fn notice(state: App) {
  ui.text(state.notice.text, style: Style {
    color: if state.notice.is_warning { :red } else { :usual },
  })
}

fn name_dialog(edit state: App, question: Question) {
  ui.dialog("name", question.title, width: :fixed(60), () => {
    if ui.text_input("name", edit state.answer, placeholder: "Type a name") {
      state.accept_answer()
    }

    if ui.is_pressed(:escape) { state.stop_asking() }
    notice(state)
    ui.label("Enter accepts the name  Esc closes", style: Style { dim: true })
  })
}
