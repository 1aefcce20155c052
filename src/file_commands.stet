// The commands that write or read a file other than the table's own, and say how that went.
import io
import unicode
import ./app { App, Notice, Page, Progress }
import ./packing
import ./sheet_files { Returned }
import ./wording { Remark }

pub fn write_lists(edit app: App, table_path: Path) {
  {
    if io.is_same_file(packing.file, table_path) {
      return app.warn("Not written: {packing.file.display()} holds the table itself.")
    }

    io.save(packing.file, packing.printout(app.family))
  } catch e {
    return app.warn("Not written: {e}")
  }

  app.tell("Wrote {packing.file.display()}, with a sheet for each list.")
}

pub fn send_sheets(edit app: App) {
  if app.place() is none or app.cousin() is none {
    return app.warn("There are no sheets to write. Add a cousin and a keepsake first.")
  }

  folder = sheet_files.send(app.family) catch e {
    return app.warn("Couldn't write the sheets: {e}")
  }

  app.tell("Wrote a score sheet for each cousin in {folder.display()}.")
}

// Looks for the sheet of the cousin under the cursor, and reads it if there's just one.
pub fn read_returned_sheet(edit app: App) -> Progress {
  cousin = app.cousin() else {
    app.warn("There's no sheet to read. Add a cousin first.")
    return :finished
  }

  name = app.family.cousins[cousin]
  found = sheet_files.find(name) catch e {
    app.warn("Couldn't look for a sheet: {e}")
    return if e.reason is :canceled { :cut_short } else { :finished }
  }

  folder = sheet_files.returned_folder.display()
  match found.sheets {
    [only] => apply_and_report(edit app, cousin, only)
    [] => {
      remarks = wording.no_sheet(name, folder, found.unreadable)
      report_on_sheet(edit app, remarks, is_warning: true)
    }
    else => {
      remarks = wording.rival_sheets(name, folder, found.sheets.map(each => each.file))
      report_on_sheet(edit app, remarks, is_warning: true)
    }
  }

  :finished
}

fn apply_and_report(edit app: App, cousin: Size, returned: Returned) {
  before = app.revision
  reading = app.apply_sheet(cousin, returned.text) catch reason {
    return app.warn(wording.sheet_refused(returned.file, reason))
  }

  has_changed = app.revision != before
  remarks = wording.sheet_read(app.family.cousins[cousin], returned.file, reading, has_changed)
  report_on_sheet(edit app, remarks, can_undo: has_changed)
}

// Four rows of an ordinary terminal.
const widest_notice = 4 * 80

// Shows the remarks below the table, or on a page that scrolls if they'd crowd it out.
fn report_on_sheet(
  edit app: App,
  remarks: [Remark],
  is_warning: Bool = false,
  can_undo: Bool = false,
) {
  text = remarks.map(remark => remark.as_sentence()).join(" ")
  if unicode.display_width(text) <= widest_notice {
    app.notice = Notice { text, is_warning }
  } else {
    app.notice = Notice {}
    paragraphs = remarks.flat_map(remark => remark.as_lines())
    app.page = Page { title: "Score sheet", paragraphs, can_undo }
  }
}
