// Sample tables and a plain model of envy, for the tests of other modules.
import random
import system { FakeDisk }
import ./envy { Points }
import ./family { Family, Keepsake, Lot, Mark, Name }
import ./table_file

pub const example: [u8] = embed "../example/family.json"

// It's undivided and unsorted, with a set, two lots whose totals are equal and one with no points.
pub const small_table = `
  {"cousins": ["Ada", "Ben"], "lots": [
    {"keepsakes": [{"name": "Letters", "marks": [{"points": 10}, {"points": 0}]}]},
    {"keepsakes": [
      {"name": "Volume 1", "marks": [{"points": 20}, {"points": 10}]},
      {"name": "Volume 2", "marks": [{"points": 5}, {"points": 30}]}]},
    {"keepsakes": [{"name": "Portrait", "marks": [{"points": 50}, {"points": 10}]}]},
    {"keepsakes": [{"name": "Slides", "marks": [{"points": 0}, {"points": 0}]}]},
    {"keepsakes": [{"name": "Tintype", "marks": [{"points": 15}, {"points": 50}]}]}]}
  `

// Returns the table that a file with these contents would open as.
pub fn table_in(contents: [u8]) -> Family {
  with Fs, Disk, FileInfo, FileControl = FakeDisk.new() {
    Fs.files["copy.json"] = copy contents
    table_file.open("copy.json").1
  }
}

// Returns a divided table of cousins C0, C1 … and keepsakes K0, K1 …, with up to three in a lot.
// The holders are drawn too, so the promise is often broken, and some cells have a choice of copy.
pub fn drawn_family(seed: Int, cousin_count: Size, lot_count: Size) -> Family {
  require cousin_count > 0, lot_count > 0

  var rng = random.new(seed), lots = List<Lot>(), count = 0
  for _ in 0..lot_count {
    var keepsakes = List<Keepsake>()
    for _ in 0..=rng.below(3) {
      marks = List.filled_by(cousin_count, _ => Mark { wants_copy: drawn_choice(edit rng) })
      keepsakes.push(Keepsake { name: Name("K{count}"), marks })
      count += 1
    }

    lots.push(Lot { keepsakes, holder: rng.below(cousin_count) })
  }

  for cousin in 0..cousin_count { spend_points(edit rng, edit lots, cousin) }
  Family.restore(List.filled_by(cousin_count, cousin => Name("C{cousin}")), lots)
}

fn drawn_choice(edit rng: random.Rng) -> Bool? {
  if rng.below(3) == 0 { rng.below(2) == 0 } else { none }
}

// The points go in lumps, so that many cells get none. Some cousins have a few left over.
fn spend_points(edit rng: random.Rng, edit lots: List<Lot>, cousin: Size) {
  var left = if rng.below(4) == 0 { rng.below(100) } else { 100 }
  while left > 0 {
    lump = 1 + rng.below(min(left, 40))
    edit lot = lots[rng.below(lots.size)]
    lot.keepsakes[rng.below(lot.keepsakes.size)].marks[cousin].points += Points(lump)
    left -= lump
  }
}

// A plain model, from the spec's words, which calls none of the program's code. It returns the
// points of `judge` for each lot that `holder` gets, with that lot.
pub fn share(family: Family, judge: Size, holder: Size) -> List<(Int, Lot)> {
  family.lots
    .filter(lot => lot.holder == holder)
    .map(lot => (lot.keepsakes.sum(keepsake => Int(keepsake.marks[judge].points)), lot))
}

// Returns what should be said of the envy that breaks the promise, or else of the rest.
pub fn envy_sentences(family: Family, breaks_promise: Bool) -> List<Text> {
  var sentences = List<Text>()
  for judge, envier in family.cousins {
    own = share(family, judge, judge).sum(each => each.0)
    for holder, envied in family.cousins {
      lots = share(family, judge, holder)
      theirs = lots.sum(each => each.0)
      if theirs <= own { continue }

      // Of equally good lots, the first is named.
      (points, best) = lots.sorted_by(each => -each.0)[0]
      if (theirs - points > own) != breaks_promise { continue }
      link = if breaks_promise { "and still would" } else { "but wouldn't" }
      set = if best.keepsakes.size > 1 { " (set of {best.keepsakes.size})" } else { "" }
      sentences.push(
        "{envier} envies {envied}, {theirs} points to {own}, "
          + "{link} without {best.keepsakes[0].name}{set}, at {theirs - points} to {own}."
      )
    }
  }

  sentences
}

// A plain model, from the spec's words, which calls none of the program's code.
pub fn is_promise_broken(family: Family) -> Bool {
  for judge in 0..family.cousins.size {
    var shares = List.filled(family.cousins.size, List<Int>())
    for lot in family.lots {
      shares[lot.holder else return false].push(lot.keepsakes.sum(each => each.marks[judge].points))
    }

    if shares.any(share => share.sum() - (share.max() else 0) > shares[judge].sum()) { return true }
  }

  false
}
