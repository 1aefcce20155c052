// What the screen shows.
import extra/term_ui as ui
import extra/tui { Style }
import ./app { App, Page, Progress, Question }
import ./commands { Command }
import ./grid
import ./wording

// Draws the screen, and acts on a key if there is one. This runs again after every key, so it
// changes the state only inside a handler.
pub fn show(edit state: App, table_path: Path) -> Progress {
  ui.label(" Dividing the Family Albums", style: Style { bold: true, color: :cyan })
  ui.column(height: :fill, padding: (1, 0), () => {
    if state.page is some(page) { text_page(state, page) } else { table_page(state) }
  })

  progress = commands.handle_keys(edit state, table_path)
  if state.question is some(question) { name_dialog(edit state, question) }
  progress
}

fn table_page(state: App) {
  ui.canvas((edit frame) => grid.draw(edit frame, state))
  if state.family.is_divided() { verdict(state) }
  if state.question is none {
    if state.notice.text.is_empty() { guidance(state) } else { notice(state) }
  }

  keys = if state.family.is_divided() {
    "s swap  g give  c copy  e envy  l lists  p propose  u undo  ? keys  q quit"
  } else {
    "A cousins  a keepsakes  0-9 points  t tie  p propose  u undo  ? keys  q quit"
  }

  ui.label(keys, style: Style { dim: true })
}

// This stays on the screen for as long as it's true, unlike a notice.
fn verdict(state: App) {
  broken = wording.breaches(state.family, state.opinions)
  if broken.first() is some(first) {
    times = if broken.size > 1 { " {broken.size} times" } else { "" }
    ui.text("! Promise broken{times}: {first.text}", style: Style { color: :red, bold: true })
  } else if state.opinions.all(row => row.all(opinion => opinion.envy is :content)) {
    ui.text("Nobody envies anybody.", style: Style { color: :green })
  } else {
    ui.text("* Promise kept: any envy disappears if one lot is removed.", style: Style {
      color: :yellow,
    })
  }
}

fn guidance(state: App) {
  if state.cell_description() is some(text) { ui.text(text) }
  if state.hint() is some(text) { ui.text(text) }
}

fn notice(state: App) {
  ui.text(state.notice.text, style: Style {
    color: if state.notice.is_warning { :red } else { :usual },
  })
}

fn name_dialog(edit state: App, question: Question) {
  ui.dialog("name", question.title, width: :fixed(60), () => {
    if ui.text_input("name", edit state.answer, placeholder: "Type a name") {
      state.accept_answer()
    }

    if ui.is_pressed(:escape) { state.stop_asking() }
    notice(state)
    ui.label("Enter accepts the name  Esc closes", style: Style { dim: true })
  })
}

fn text_page(state: App, page: Page) {
  ui.panel(page.title, height: :fill, padding: (1, 0), () => {
    ui.scroll_list("page", page.paragraphs.size, at => ui.text(page.paragraphs[at]))
  })

  if not state.notice.text.is_empty() { notice(state) }
  write = Command.write_lists
  printing = if page.is_printable { "{write.key} {write.help}  " } else { "" }
  undoing = if page.can_undo { "u undo  " } else { "" }
  ui.label("↑↓ scroll  {printing}{undoing}Esc back", style: Style { dim: true })
}
