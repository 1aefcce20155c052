import system { FakeDisk }
import ./family { Damage, Place }
import ./samples { drawn_family }

with Fs, Disk, FileInfo, FileControl = FakeDisk.new()

const sample = `
  {"cousins": ["Ada", "Ben"], "lots": [
  {"keepsakes": [{"name": "Album", "marks": [{"points": 60}, {"points": 10}]},
                 {"name": "Portrait", "marks": [{"points": 0}, {"points": 20}]}], "holder": 0},
  {"keepsakes": [{"name": "Photo", "marks": [{"points": 40}, {"points": 70}]}], "holder": 1}]}
  `

fn open_with(contents: Str) -> (TableFile, Family) {
  Fs.files["family.json"] = copy contents.bytes
  open("family.json")
}

test "a missing file is an empty table, and is made by the first save" {
  var (file, family) = open("family.json")
  expect family == Family.new() and not Fs.files.has("family.json")
  family.add_cousin("Ada")
  file.save(family)
  expect open("family.json").1 == family
}

test "points, ties and holders are read back as they were saved" {
  var (file, family) = open_with(sample)
  expect family.holders() == [0, 1] and family.lots[0].points(1) == 30
  family.swap(0, 1)
  file.save(family)
  family.set_points(Place { lot: 1, at: 0 }, 0, 5)
  file.save(family)
  expect open("family.json").1 == family
}

test "a file that's malformed is refused" {
  (right, wrong) = each(
    (`"points": 40`, `"points": -1`),
    (`"Photo"`, `"\u001b[2J"`),
    (`"holder": 1`, `"holder": 1, "note": "fragile"`),
    (sample, ""),
  )
  expect open_with(sample.replace(right, wrong)) fails json.Error { .. }
}

fn open_changed(right: Str, wrong: Str) -> Family { open_with(sample.replace(right, wrong)).1 }

test "a file that breaks a rule is refused, with the reason" {
  photo = `{"name": "Photo", "marks": [{"points": 40}, {"points": 70}]}`
  expect open_changed(`"points": 40`, `"points": 41`) fails Damage.over_budget
  expect open_changed(`"holder": 1`, `"holder": 2`) fails Damage.bad_holder
  expect open_changed(`, "holder": 1`, "") fails Damage.bad_holder
  expect open_changed(`, {"points": 70}`, "") fails Damage.incomplete_lot
  expect open_changed(photo, "") fails Damage.incomplete_lot
  expect open_changed("Ben", "ada") fails Damage.repeated_name
  expect open_changed("Photo", "Album") fails Damage.repeated_name
}

test "two runs don't save over each other" {
  var (first, family) = open_with(sample)
  var (second, other) = open("family.json")
  family.add_cousin("Cleo")
  other.add_cousin("Dev")
  first.save(family)
  expect second.save(other) fails ChangedElsewhere {}
  expect open("family.json").1 == family
}

test "after a save fails at any step, the file is whole and the next save works" {
  var (file, family) = open_with(sample)
  before = copy family
  family.add_cousin("Cleo")
  Fs.failing_changes = [each(0..8)]
  file.save(family) catch io.Error(_) {}
  Fs.failing_changes = []
  expect open("family.json").1 == before or open("family.json").1 == family

  family.add_cousin("Dev")
  file.save(family)
  expect open("family.json").1 == family
}

type CousinCount = Int where 1 <= it <= 4
type LotCount = Int where 1 <= it <= 6

test "any table reads back whole, whatever its names" (
  seed: Int,
  cousins: CousinCount,
  lots: LotCount,
  typed: Text,
  is_divided: Bool,
) {
  var (file, _) = open("family.json")
  var family = drawn_family(seed, cousins, lots)
  for text in [typed, `Zoë's "big" \ album 📷`] {
    name = Name.of(text) else continue
    family.add_cousin(name) catch :name_taken(_) {}
    family.add_keepsake(name) catch :name_taken(_) {}
  }

  if not is_divided { family.remove_cousin(family.holders()[0]) }
  expect family.is_divided() == is_divided
  file.save(family)
  expect open("family.json").1 == family
}

test "a file that can't be read isn't taken for an empty table" {
  Fs.files["family.json"] = copy sample.bytes
  Fs.denied = ["family.json"]
  expect open("family.json") fails io.Error { reason: :denied, .. }
}

test "whatever is put in the file during a run stays there" {
  var (file, family) = if each(true, false) { open_with(sample) } else { open("family.json") }
  family.add_cousin("Cleo")
  if each(true, false) { file.save(family) }

  other = each("shopping list", "", sample.replace("Ben", "Bea"))
  Fs.files["family.json"] = copy other.bytes
  family.add_cousin("Dev")

  // A failed save is tried again, and mustn't by then count the file as its own.
  for _ in 0..3 {
    expect file.save(family) fails ChangedElsewhere {}
    expect Fs.files["family.json"] == other
  }
}

test "a file isn't intact if it can't be read, or if a folder has taken its place" {
  (file, _) = open_with(sample)
  expect file.is_intact()
  if each(true, false) {
    Fs.denied = ["family.json"]
  } else {
    io.remove("family.json")
    io.make_folders("family.json")
  }

  expect not file.is_intact()
}

test "a file that's removed during a run is written again" {
  var (file, family) = open_with(sample)
  io.remove("family.json")
  file.save(family)
  expect open("family.json").1 == family
}

test "the table never takes two spellings of a name that would stop its file from opening" {
  var (file, family) = open("family.json")
  spellings = [
    "Zoë",
    "ZOË",
    "Zoe\u{308}",
    " Zoë",
    "Zoe",
    "Straße",
    "STRASSE",
    "Οδυσσεύς",
    "ΟΔΥΣΣΕΎΣ",
  ]
  for text in spellings {
    family.add_cousin(Name(text)) catch :name_taken(_) {}
    family.add_keepsake(Name(text)) catch :name_taken(_) {}
  }

  expect family.cousins[..2] == ["Zoë", "Zoe"]
  file.save(family)
  expect open("family.json").1 == family
}
