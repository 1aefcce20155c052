// The file that holds a table between runs, and the rescue of one that can't be saved there.
import io
import json { Json }
import ./family { Family, Lot, Name }

// The file may have been edited by hand, so it's read into this record and then checked.
data Saved { cousins: List<Name>, lots: List<Lot> }
Saved is Json { is_saved = true }

// `known` is what this run last saw in the file, or none if it wasn't there. A save that fails may
// still have been written, so `attempted` counts as this run's own too.
pub type TableFile { pub readonly path: Path, known: List<u8>?, attempted: List<u8>? = none }

// A file that isn't there is an empty table. Any other that can't be read is a failure, so that it
// isn't saved over.
pub fn open(path: Path) -> (TableFile, Family) {
  contents = io.read(path) catch io.Error { reason: :missing, .. } {
    return (TableFile { path, known: none }, Family.new())
  }

  saved = json.decode_saved<Saved>(contents)
  (TableFile { path, known: contents }, Family.restore(saved.cousins, saved.lots))
}

pub fn TableFile.exists(self) -> Bool { @known is not none }

// Returns whether the file can be read, and still holds what this run last saw or saved there.
pub fn TableFile.is_intact(self) -> Bool {
  claim if result {
    any io.read(_, _) returned found { @known == found }
  }

  // Looking first spares waiting forever on a pipe that's been put in its place.
  (io.stat(@path)?.kind == :file and @known == io.read(@path)) catch _ { false }
}

pub fn encode(family: Family) -> Text { json.pretty(encode_on_one_line(family)) }

pub fn encode_on_one_line(family: Family) -> Text {
  json.encode(Saved { cousins: family.cousins, lots: family.lots })
}

fn file_contents(family: Family) -> List<u8> { (encode(family) + "\n").into_bytes() }

pub data ChangedElsewhere {}

ChangedElsewhere is Shown {
  fn text(self) -> LogLine { "something else has changed the file" }
}

// Fails rather than overwrite what an editor or another run has put there.
pub fn TableFile.save(edit self, family: Family) {
  contents = file_contents(family)
  io.update(@path, wait: 2s, found => {
    if found is some(bytes) and @known != bytes and @attempted != bytes { fail ChangedElsewhere {} }
    @known = found
    @attempted = contents
    contents
  })

  @known = @attempted.take()
}

pub const rescue_folder: Path = "rescued-tables"

// Writes the table to the first of 1.json, 2.json and so on that's free, and returns its path.
pub fn rescue(family: Family) -> Path {
  // It never replaces or removes a file.
  claim never uses files except [files.read, io.make_folders, io.save_new]
  claim if succeeds { io.save_new returned _ }

  io.make_folders(rescue_folder)
  contents = file_contents(family)
  var number = 0
  loop {
    number += 1
    path: Path = "{rescue_folder}/{number}.json"

    // Looking first spares writing the whole table out for each name that's taken.
    if io.exists(path) { continue }

    // A name is busy while another run is rescuing its own table there.
    io.save_new(path, contents, wait: 0s) catch io.Error { reason: :exists | :busy, .. } {
      continue
    }

    return path
  }
}
