import ./family { Place }
import ./samples { drawn_family, envy_sentences }

const photo = Place { lot: 1, at: 0 }

// Ada gets the set and Ben the photo. Cleo gets a map, which nobody else wants.
fn sample() -> Family {
  var family = Family.new()
  for name in ["Ada", "Ben", "Cleo"] { family.add_cousin(name) }
  for name in ["Album", "Portrait", "Photo", "Map"] { family.add_keepsake(name) }
  for cousin, row in [[60, 40, 0, 0], [10, 0, 90, 0], [20, 0, 10, 70]] {
    for lot, points in row { family.set_points(Place { lot, at: 0 }, cousin, points) }
  }

  _ = family.tie(0, 1)
  family.divide()
  family
}

test "there's a page for each cousin, and one of copies" {
  [ada, ben, cleo, copies] = printout(sample()).split('\x0c').list() else panic("four pages")
  expect ada == """
    Packing list for Ada
    ====================

    Originals
      A set of 2, to be kept together:
        [ ] Album
        [ ] Portrait

    Copies
      None

    """
  expect ben.ends_with("Originals\n  [ ] Photo\n\nCopies\n  [ ] Album\n")
  expect cleo.ends_with("Originals\n  [ ] Map\n\nCopies\n  [ ] Album\n  [ ] Photo\n")
  expect copies == """
    Copies to make
    ==============

    3 copies in all, to make before packing
      [ ] 2 x Album
            for Ben, Cleo; original to Ada
      [ ] 1 x Photo
            for Cleo; original to Ben

    """
}

test "a cousin can ask for a copy or turn one down, and that outlasts a swap" {
  var family = sample()
  family.choose_copy(photo, 0, true)
  family.choose_copy(photo, 2, false)
  expect copy_list(family).contains("1 x Photo\n        for Ada; original to Ben")
  family.give(photo.lot, 0)
  expect copy_list(family).contains("1 x Photo\n        for Ben; original to Ada")
}

test "a broken promise is printed first" {
  var family = sample()
  family.give(2, 0)
  expect pages(family)[0].contains("This division breaks the promise\n  ! Cleo envies Ada")
}

type Cousin = Int where 0 <= it < 3

test "in any division, each original is printed once, and never beside its copy" (
  holders: [Cousin; 3],
  asking: Cousin,
) {
  var family = sample()
  for lot, holder in holders { family.give(lot, holder) }
  for place in family.places() { family.choose_copy(place, asking, true) }

  lists = pages(family).filter(page => page.starts_with("Packing list"))
  for (name, lot) in [("Album", 0), ("Portrait", 0), ("Photo", 1), ("Map", 2)] {
    for cousin, list in lists {
      (packed, some(copied)) = list.cut_text("\nCopies\n") else panic("it has both parts")
      expect packed.count(name) == Int(holders[lot] == cousin)
      expect packed.count(name) + copied.count(name) <= 1
      expect cousin != asking or list.contains(name)
    }
  }
}

// What a reader finds on a packing list. Each of `originals` is one lot.
data Box { cousin: Text, originals: List<List<Text>>, copies: List<Text> }

// Returns the lines of a section, without its title or their indent.
fn entries(section: Str, title: Str) -> List<Text> {
  lines = section.lines()
  expect lines[0] == title and lines.size > 1
  if lines[1..] == ["  None"] { return [] }
  lines[1..].map(line => Text(without(line, "  ")))
}

fn without(line: Str, prefix: Str) -> Str {
  line.strip_prefix(prefix) else panic("{line} doesn't start with {prefix}")
}

fn read_box(page: Str) -> Box {
  [title, packed, copied] = page.split_text("\n\n").list() else panic("it has three parts")
  var originals = List<List<Text>>(), lines = entries(packed, "Originals")
  while not lines.is_empty() {
    line = lines.remove(0)
    if line.strip_prefix("A set of ") is some(rest) {
      count = rest.cut(',').0.to_int() else panic("a set has a size")
      originals.push(List.filled_by(count, _ => Text(without(lines.remove(0), "  [ ] "))))
    } else {
      originals.push([without(line, "[ ] ")])
    }
  }

  Box {
    cousin: without(title.lines()[0], "Packing list for "),
    originals,
    copies: entries(copied, "Copies").map(line => Text(without(line, "[ ] "))),
  }
}

// Returns the sheets that come out of the printer, from the first packing list on.
fn last_sheets(family: Family) -> List<Text> {
  sheets = printout(family).split('\x0c').map(sheet => Text(sheet))
  copy sheets.last_items(family.cousins.size + 1)
}

type CousinCount = Int where 1 <= it <= 5
type LotCount = Int where 1 <= it <= 8

test "on any table, each box has its cousin's whole lots and the copies that they want" (
  seed: Int,
  cousins: CousinCount,
  lots: LotCount,
) {
  family = drawn_family(seed, cousins, lots)
  sheets = last_sheets(family)
  for cousin, name in family.cousins {
    var expected = Box { cousin: name, originals: [], copies: [] }
    for lot in family.lots {
      if lot.holder == cousin {
        expected.originals.push(lot.keepsakes.map(keepsake => Text(keepsake.name)))
        continue
      }

      for keepsake in lot.keepsakes {
        mark = keepsake.marks[cousin]
        if mark.wants_copy else (mark.points > 0) { expected.copies.push(keepsake.name) }
      }
    }

    expect read_box(sheets[cousin]) == expected
  }
}

test "on any table, the copies to make are just those that the boxes wait for" (
  seed: Int,
  cousins: CousinCount,
  lots: LotCount,
) {
  family = drawn_family(seed, cousins, lots)
  sheets = last_sheets(family)
  boxes = sheets[..cousins].map(sheet => read_box(sheet))

  var expected = List<Text>()
  for name in family.lots.flat_map(lot => lot.keepsakes.map(keepsake => Text(keepsake.name))) {
    waiting = boxes.filter(box => box.copies.has(name)).map(box => box.cousin)
    [keeper] = boxes.filter(box => box.originals.any(lot => lot.has(name)))
      else panic("{name} is in one box")
    expect not waiting.has(keeper.cousin)
    if waiting.is_empty() { continue }
    expected.push("[ ] {waiting.size} x {name}")
    expected.push("      for {waiting.join(", ")}; original to {keeper.cousin}")
  }

  total = boxes.sum(box => box.copies.size).with_noun("copy", "copies")
  [title, list] = sheets[cousins].split_text("\n\n").list() else panic("it has two parts")
  expect title.starts_with("Copies to make\n")
  expect entries(list, "{total} in all, to make before packing") == expected
}

test "a cousin can have a copy of just the last keepsake of a set" {
  var family = sample()
  family.choose_copy(Place { lot: 0, at: 0 }, 1, false)
  family.choose_copy(Place { lot: 0, at: 1 }, 1, true)
  expect copy_list(family).contains("1 x Album\n        for Cleo; original to Ada")
  expect copy_list(family).contains("1 x Portrait\n        for Ben; original to Ada")
}

// Returns what should be said of the cousins who have points left.
fn unspent_sentences(family: Family) -> List<Text> {
  var sentences = List<Text>()
  for cousin, name in family.cousins {
    spent = family.lots.sum(lot => lot.keepsakes.sum(each => Int(each.marks[cousin].points)))
    if spent < 100 {
      sentences.push("{name} has {(100 - spent).with_noun("point", "points")} left.")
    }
  }

  sentences
}

test "on any table, a first sheet names every breach and all points that are left, if any" (
  seed: Int,
  cousins: CousinCount,
  lots: LotCount,
) {
  family = drawn_family(seed, cousins, lots)
  sheets = printout(family).split('\x0c').list()
  warnings = [
    ("This division breaks the promise", envy_sentences(family, breaks_promise: true)),
    ("Not everyone has had their say", unspent_sentences(family)),
  ].filter(warning => not warning.1.is_empty())
  expect sheets.size == cousins + if warnings.is_empty() { 1 } else { 2 }
  if warnings.is_empty() { return }

  parts = sheets[0].split_text("\n\n").list()
  expect parts.size == 1 + warnings.size and parts[0].starts_with("Before you pack\n")
  for at, (title, sentences) in warnings {
    expect entries(parts[at + 1], title) == sentences.map(each => "! {each}")
  }
}

test "the warning has a line for each cousin who is wronged" {
  var family = sample()
  family.set_points(Place { lot: 0, at: 0 }, 1, 0)
  family.set_points(photo, 1, 50)
  family.set_points(Place { lot: 2, at: 0 }, 1, 50)
  family.give(1, 0)
  family.give(2, 0)
  expect pages(family)[0] == """
    Before you pack
    ===============

    This division breaks the promise
      ! Ben envies Ada, 100 points to 0, and still would without Photo, at 50 to 0.
      ! Cleo envies Ada, 100 points to 0, and still would without Map, at 30 to 0.

    """
}

test "a single point that's left is warned of" {
  var family = sample()
  family.set_points(photo, 1, 89)
  expect pages(family)[0] == """
    Before you pack
    ===============

    Not everyone has had their say
      ! Ben has 1 point left.

    """
}
