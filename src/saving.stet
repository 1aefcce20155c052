// When the table is saved: after every change, and once more as a run ends. If that last save
// fails, the table is rescued.
import system
import extra/term_ui as ui
import extra/tui { Style }
import ./app { App }
import ./table_file { TableFile }

const retry_interval = 2s

// `saved_revision` is the app's revision when the file was last read or written. `problem` is why
// a save has failed since then.
pub type Saver { pub readonly file: TableFile, saved_revision: Int = 0, problem: Text? = none }

pub fn Saver.new(take file: TableFile) -> Saver { Saver { file } }

fn Saver.is_behind(self, app: App) -> Bool { @saved_revision != app.revision }

fn Saver.save(edit self, app: App) {
  // A revision counts as saved only once the table that it stands for has been written.
  claim if succeeds { @saved_revision == app.revision }
  claim if succeeds or @saved_revision != old @saved_revision {
    any TableFile.save(_, written) returned _ { written == app.family }
  }

  @file.save(app.family)
  @saved_revision = app.revision
  @problem = none
}

// This is part of the view. Work goes on after a save fails, under a warning, and the save is tried
// again.
pub fn Saver.autosave(edit self, app: App) {
  has_changed = ui.has_changed("revision", "{app.revision}")
  is_retry_due = @problem is not none and ui.every("retry", retry_interval)
  if (has_changed or is_retry_due) and @is_behind(app) {
    @save(app) catch e { @problem = "{e}" }
  }

  if @problem is some(problem) {
    style = Style { color: :red, bold: true }
    ui.text(" Not saved: {problem}", style)
    folder = table_file.rescue_folder.display()
    ui.text(" If you leave now, the table is rescued in the folder {folder}.", style)
  }
}

// Gives the save its last try if it needs one, and returns whether the table is now in its file. If
// not, it's rescued and printed.
pub fn Saver.save_or_rescue(edit self, app: App) -> Bool {
  claim if result {
    Saver.save returned _ or old @saved_revision == app.revision
  } else {
    table_file.rescue called
  }

  claim before table_file.rescue(rescued) { Saver.save failed _ and rescued == app.family }

  // A table that has changed is only safe if it's just been seen in the file, or written there.
  claim if result and app.has_changed_table() {
    TableFile.is_intact returned true
      or any TableFile.save(_, written) returned _ { written == app.family }
  }

  // A run that has changed nothing writes nothing.
  claim if not app.has_changed_table() and old @saved_revision == 0 {
    result and TableFile.save never called
  }

  has_lost_changes = app.has_changed_table() and not @file.is_intact()
  if not has_lost_changes and not @is_behind(app) { return true }
  @save(app) catch problem {
    // This comes first, since printing to a window that's been closed may end the program.
    outcome = "the table is rescued in {table_file.rescue(app.family).display()}" catch e {
      "no rescue file could be written either: {e}"
    }

    // The file's own layout has so many lines that the first would scroll out of reach.
    Console.print(table_file.encode_on_one_line(app.family))
    Log.line("albums: can't save the table, so it's printed above: {problem}")
    Log.line("albums: {system.unquoted_line(outcome)}")
    return false
  }

  true
}
