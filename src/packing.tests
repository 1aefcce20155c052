import ./family { Place }

const photo = Place { lot: 1, at: 0 }

// Ada gets the set and Ben the photo. Cleo gets a map, which nobody else wants.
fn sample() -> Family {
  var family = Family.new()
  for name in ["Ada", "Ben", "Cleo"] { family.add_cousin(name) }
  for name in ["Album", "Portrait", "Photo", "Map"] { family.add_keepsake(name) }
  for cousin, row in [[60, 40, 0, 0], [10, 0, 90, 0], [20, 0, 10, 70]] {
    for lot, points in row { family.set_points(Place { lot, at: 0 }, cousin, points) }
  }

  _ = family.tie(0, 1)
  family.divide()
  family
}

test "there's a page for each cousin, and one of copies" {
  [ada, ben, cleo, copies] = printout(sample()).split('\x0c').list() else panic("four pages")
  expect ada == """
    Packing list for Ada
    ====================

    Originals
      A set of 2, to be kept together:
        [ ] Album
        [ ] Portrait

    Copies
      None

    """
  expect ben.ends_with("Originals\n  [ ] Photo\n\nCopies\n  [ ] Album\n")
  expect cleo.ends_with("Originals\n  [ ] Map\n\nCopies\n  [ ] Album\n  [ ] Photo\n")
  expect copies == """
    Copies to make
    ==============

    3 copies in all, to make before packing
      [ ] 2 x Album
            for Ben, Cleo; original to Ada
      [ ] 1 x Photo
            for Cleo; original to Ben

    """
}

test "a cousin can ask for a copy or turn one down, and that outlasts a swap" {
  var family = sample()
  family.choose_copy(photo, 0, true)
  family.choose_copy(photo, 2, false)
  expect copy_list(family).contains("1 x Photo\n        for Ada; original to Ben")
  family.give(photo.lot, 0)
  expect copy_list(family).contains("1 x Photo\n        for Ben; original to Ada")
}

test "a broken promise is printed first" {
  var family = sample()
  family.give(2, 0)
  expect pages(family)[0].contains("This division breaks the promise\n  ! Cleo envies Ada")
}

type Cousin = Int where 0 <= it < 3

test "in any division, each original is printed once, and never beside its copy" (
  holders: [Cousin; 3],
  asking: Cousin,
) {
  var family = sample()
  for lot, holder in holders { family.give(lot, holder) }
  for place in family.places() { family.choose_copy(place, asking, true) }

  lists = pages(family).filter(page => page.starts_with("Packing list"))
  for (name, lot) in [("Album", 0), ("Portrait", 0), ("Photo", 1), ("Map", 2)] {
    for cousin, list in lists {
      (packed, some(copied)) = list.cut_text("\nCopies\n") else panic("it has both parts")
      expect packed.count(name) == Int(holders[lot] == cousin)
      expect packed.count(name) + copied.count(name) <= 1
      expect cousin != asking or list.contains(name)
    }
  }
}
