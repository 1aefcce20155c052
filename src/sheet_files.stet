// The folders that score sheets are sent out from, and read back from.
import file_details
import io
import ./family { Family, Name }
import ./sheet

pub const sent_folder: Path = "score-sheets"
pub const returned_folder: Path = "returned-sheets"

// Writes each cousin's sheet into a new folder, and returns that folder.
pub fn send(family: Family) -> Path {
  // It never replaces or removes a file.
  claim never uses files except [io.make_folders, file_details.make_folder, io.save_new]

  folder = make_new_folder()
  for cousin, name in family.cousins {
    io.save_new("{folder}/{file_name(cousin, name)}", sheet.text_for(family, cousin))
  }

  folder
}

// Makes the first of 1, 2 and so on that's free. Two runs can't both make the same one.
fn make_new_folder() -> Path {
  io.make_folders(sent_folder)
  var number = 0
  loop {
    number += 1
    folder: Path = "{sent_folder}/{number}"
    file_details.make_folder(folder, 0o777) catch io.Error { reason: :exists, .. } { continue }
    return folder
  }
}

// Sheets are passed on to other people's computers, so this has what Windows forbids too.
const forbidden_in_file_names = ascii_set(`/\:*?"<>|`)

// Most disks allow 255 bytes, which also have to hold the number and the extension.
const longest_name_bytes = 240

// The column's number keeps apart two names that come out alike. It also stops a file from being
// hidden by a leading dot, or taken for a device such as CON.
fn file_name(cousin: Size, name: Str) -> Text {
  safe = name.first_bytes(longest_name_bytes).split_in(forbidden_in_file_names).join("_")
  "{cousin + 1}-{safe}.txt"
}

pub data Returned { file: Text, text: Text }

// The sheets that name one cousin, and the files that couldn't be read as text.
pub data Found { sheets: List<Returned> = [], unreadable: List<Text> = [] }

pub fn find(cousin: Name) -> Found {
  claim never uses files except [files.read]

  folder = io.Folder.open_to_read(returned_folder) catch io.Error { reason: :missing, .. } {
    return Found {}
  }

  var found = Found {}
  for file in folder.list_names() {
    text = read_as_text(folder, file) catch e {
      // A search that a signal cuts short could miss a rival sheet.
      if e.reason is :canceled { fail e }
      found.unreadable.push(file)
      continue
    }

    if sheet.is_for(cousin, text) { found.sheets.push(Returned { file, text }) }
  }

  found
}

// Text has no zero bytes, so this gives up on a picture or a film without reading it all.
fn read_as_text(folder: io.Folder, name: Str) -> Text {
  file = folder.open(name)
  var contents = List<u8>()
  file.read_with(chunk => {
    if chunk.has(0) { fail file.error(:not_utf8) }
    contents.extend(chunk)
  })

  contents.into_text() else fail file.error(:not_utf8)
}
