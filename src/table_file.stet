// The file that holds a table between runs.
import io
import json { Json }
import ./family { Family, Lot, Name }

// The file may have been edited by hand, so it's read into this record and then checked.
data Saved { cousins: List<Name>, lots: List<Lot> }
Saved is Json { is_saved = true }

// `known` is what this run last saw in the file, or none if it wasn't there. A save that fails may
// still have been written, so `attempted` counts as this run's own too.
pub type TableFile { pub readonly path: Path, known: List<u8>?, attempted: List<u8>? = none }

// A file that isn't there is an empty table. Any other that can't be read is a failure, so that it
// isn't saved over.
pub fn open(path: Path) -> (TableFile, Family) {
  contents = io.read(path) catch io.Error { reason: :missing, .. } {
    return (TableFile { path, known: none }, Family.new())
  }

  saved = json.decode_saved<Saved>(contents)
  (TableFile { path, known: contents }, Family.restore(saved.cousins, saved.lots))
}

pub fn TableFile.exists(self) -> Bool { @known is not none }

pub fn encode(family: Family) -> Text { json.pretty(encode_on_one_line(family)) }

pub fn encode_on_one_line(family: Family) -> Text {
  json.encode(Saved { cousins: family.cousins, lots: family.lots })
}

pub data ChangedElsewhere {}

ChangedElsewhere is Shown {
  fn text(self) -> LogLine { "something else has changed the file" }
}

// Fails rather than overwrite what an editor or another run has put there.
pub fn TableFile.save(edit self, family: Family) {
  contents = (encode(family) + "\n").into_bytes()
  io.update(@path, wait: 2s, found => {
    if found is some(bytes) and @known != bytes and @attempted != bytes { fail ChangedElsewhere {} }
    @known = found
    @attempted = contents
    contents
  })

  @known = @attempted.take()
}
