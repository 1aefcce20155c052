import ./samples { drawn_family }

const album = Place { lot: 0, at: 0 }
const portrait = Place { lot: 1, at: 0 }
const photo = Place { lot: 2, at: 0 }

// Three cousins and three keepsakes, with no points yet.
fn new_family() -> Family {
  var family = Family.new()
  family.add_cousin("Ada")
  for name in ["Album", "Portrait", "Photo"] { family.add_keepsake(name) }
  for name in ["Ben", "Cleo"] { family.add_cousin(name) }
  family
}

test "a cousin can spend a hundred points, and no more" {
  var family = new_family()
  family.set_points(album, 0, 70)
  expect family.set_points(portrait, 0, 31) fails :over_budget("Ada", 30)
  family.set_points(portrait, 0, 30)
  expect family.points_left(0) == 0 and family.points_left(1) == 100
}

test "points that are replaced can be spent again" {
  var family = new_family()
  family.set_points(album, 0, 100)
  family.set_points(album, 0, 90)
  expect family.points_left(0) == 10
  expect family.set_points(album, 0, 101) fails :over_budget("Ada", 100)
}

test "removing a keepsake gives its points back" {
  var family = new_family()
  family.set_points(portrait, 1, 60)
  family.remove_keepsake(portrait)
  expect family.points_left(1) == 100
  expect family.places().map(place => family.keepsake(place).name) == ["Album", "Photo"]
}

test "removing a cousin leaves the others their points" {
  var family = new_family()
  for cousin in 0..3 { family.set_points(photo, cousin, 10 + cousin) }
  family.remove_cousin(1)
  expect family.cousins == ["Ada", "Cleo"]
  expect family.keepsake(photo).marks.map(mark => mark.points) == [10, 12]
}

test "no two cousins or keepsakes have one name" {
  var family = new_family()
  expect family.add_cousin("ADA") fails :name_taken("Ada")
  expect family.rename_cousin(1, "cleo") fails :name_taken("Cleo")
  expect family.add_keepsake("album") fails :name_taken("Album")
  expect family.rename_keepsake(photo, "Portrait") fails :name_taken("Portrait")
  expect family == new_family()
}

test "a name can be respelled" {
  var family = new_family()
  family.rename_cousin(0, "ADA")
  family.rename_keepsake(album, "ALBUM")
  expect family.cousins[0] == "ADA" and family.keepsake(album).name == "ALBUM"
}

test is_name {
  "Zoë's album" => true
  ""            => false
  " \u{3000}"   => false
  "two\nlines"  => false
  "\x1b[2J"     => false
}

fn lot_names(family: Family) -> List<Text> {
  family.lots.map(lot => lot.keepsakes.map(keepsake => keepsake.name).join("+"))
}

test "a tied set is one lot, which is worth all of its points" {
  var family = new_family()
  family.set_points(album, 0, 20)
  family.set_points(photo, 0, 5)
  expect family.tie(2, 0) == 1
  expect lot_names(family) == ["Portrait", "Photo+Album"]
  expect family.lots[1].points(0) == 25 and family.points_left(0) == 75
}

test "sets can be tied to each other, and untied a keepsake at a time" {
  var family = new_family()
  _ = family.tie(1, 2)
  expect family.tie(0, 1) == 0 and lot_names(family) == ["Album+Portrait+Photo"]
  family.untie(Place { lot: 0, at: 1 })
  expect lot_names(family) == ["Album+Photo", "Portrait"]
}

test "removing a keepsake leaves the rest of its set" {
  var family = new_family()
  _ = family.tie(0, 1)
  family.remove_keepsake(album)
  expect lot_names(family) == ["Portrait", "Photo"]
}

// Ada gets the album, Ben the portrait and Cleo the photo.
fn divided_family() -> Family {
  var family = new_family()
  for cousin in 0..3 {
    for lot in 0..3 {
      family.set_points(Place { lot, at: 0 }, cousin, if lot == cousin { 60 } else { 20 })
    }
  }

  family.divide()
  family
}

test "nothing is proposed until everyone has spent their points" {
  var nobody = Family.new(), family = new_family()
  expect nobody.divide() fails :no_cousins
  family.set_points(album, 0, 100)
  family.set_points(album, 1, 99)
  expect family.divide() fails :points_unspent("Ben", 1)
  expect not family.is_divided()
}

test "a tied set goes to one cousin, though two want its parts" {
  var family = divided_family()
  expect family.holders() == [0, 1, 2]
  _ = family.tie(0, 1)
  family.divide()
  expect lot_names(family) == ["Album+Portrait", "Photo"]
  expect family.holders() == [0, 2] or family.holders() == [1, 2]
}

test "hand swaps are allowed, and are judged" {
  var family = divided_family()
  family.swap(0, 1)
  expect family.holders() == [1, 0, 2]
  expect family.opinions()[0][1] == Opinion { own: 20, theirs: 60, envy: :within_one_lot(0) }
  family.give(1, 1)
  expect family.opinions()[0][1] == Opinion { own: 0, theirs: 80, envy: :beyond_one_lot(0) }
}

test "a division outlasts changes to the lots" {
  var family = divided_family()
  _ = family.tie(2, 1)
  expect family.holders() == [0, 2]
  family.add_keepsake("Locket")
  expect family.holders() == [0, 2, 1]
  family.untie(Place { lot: 1, at: 0 })
  family.remove_keepsake(album)
  family.add_cousin("Dev")
  expect family.holders() == [2, 2, 1]
}

test "removing a cousin who holds a lot sets the division aside" {
  var family = divided_family()
  family.remove_cousin(0)
  expect family.lots.all(lot => lot.holder is none)
}

test "so does removing one whose only lot has no points" {
  var family = divided_family()
  family.add_cousin("Dev")
  family.add_keepsake("Locket")
  expect family.holders() == [0, 1, 2, 3]
  family.remove_cousin(3)
  expect not family.is_divided()
}

test "in any division, removing a cousin who holds nothing leaves each lot with the same person" {
  var family = divided_family()
  for lot in 0..3 { family.give(lot, each(0..3)) }
  removed = each(0..3)
  (gone, names) = (family.cousins[removed], family.holders().map(holder => family.cousins[holder]))
  family.remove_cousin(removed)
  expect family.is_divided() == not names.has(gone)
  if family.is_divided() {
    expect family.holders().map(holder => family.cousins[holder]) == names
  }
}

test "a whole column is replaced at once, though a cell at a time would go over a hundred" {
  var family = divided_family()
  _ = family.tie(2, 0)
  before = copy family
  marks = [Mark { wants_copy: true }, Mark { points: 90, wants_copy: false }, Mark { points: 10 }]
  family.set_column(1, marks)
  expect family.column(1) == marks and family.lots[1].points(1) == 100
  expect family.column(0) == before.column(0) and family.holders() == before.holders()

  family.set_column(1, before.column(1))
  expect family == before
}

test "a set is sorted by all of its points, and its keepsakes stay in their order" {
  var family = new_family()
  family.set_points(album, 0, 50)
  family.set_points(portrait, 1, 11)
  family.set_points(photo, 2, 40)
  _ = family.tie(1, 2)
  family.sort_by_total()
  expect lot_names(family) == ["Portrait+Photo", "Album"]
}

test "a table with no cousins, or no keepsakes, is already sorted" {
  var family = Family.new()
  for name in each(List<Name>(), ["Portrait", "Album"]) { family.add_keepsake(name) }
  before = copy family
  family.sort_by_total()
  expect family == before
}

// A plain model of sorting: for each total from the highest down, the lots that have it, in the
// order that they had.
fn most_wanted_first(family: Family) -> List<Lot> {
  var totals = List.filled(family.lots.size, 0), lots = List<Lot>()
  for place in family.places() {
    for mark in family.keepsake(place).marks { totals[place.lot] += mark.points }
  }

  for total in reverse 0..=100 * family.cousins.size {
    for at, lot in family.lots {
      if totals[at] == total { lots.push(lot) }
    }
  }

  lots
}

type CousinCount = Int where 1 <= it <= 6
type LotCount = Int where 1 <= it <= 80

test "any table is sorted as a plain model is, and every share is worth what it was" (
  seed: Int,
  cousins: CousinCount,
  lots: LotCount,
) {
  before = drawn_family(seed, cousins, lots)
  var family = copy before
  family.sort_by_total()
  expect family.lots == most_wanted_first(before) and family.cousins == before.cousins
  expect family.opinions().map(row => row.map(opinion => opinion.theirs))
    == before.opinions().map(row => row.map(opinion => opinion.theirs))

  sorted = copy family
  family.sort_by_total()
  expect family == sorted
}
