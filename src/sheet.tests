import ./family { Keepsake }
import ./samples { drawn_family }

test in_brackets {
  Mark { points: 30 }                   => "30"
  Mark {}                               => " "
  Mark { points: 5, wants_copy: false } => "5 no copy"
  Mark { points: 5, wants_copy: true }  => "5 copy"
  Mark { wants_copy: true }             => "copy"
  Mark { wants_copy: false }            => "no copy"
}

test "a sheet names its cousin, explains itself, and lists the keepsakes with their ties" {
  var family = Family.new()
  for name in ["Ada", "Ben"] { family.add_cousin(name) }
  for name in ["Album", "Portrait", "Photo"] { family.add_keepsake(name) }
  _ = family.tie(0, 2)
  family.set_points(family.places()[1], 1, 40)
  family.choose_copy(family.places()[2], 1, true)

  expect instructions.lines().all(line => line.starts_with("#")) and instructions.is_ascii()
  expect text_for(family, 1) == """
    Score sheet for Ben

    {instructions}

    # The next 2 are tied into one set, which goes to one cousin.
    [ ] Album
    [40] Photo
    # That's the end of the set.
    [copy] Portrait

    """
}

type CousinCount = Int where 1 <= it <= 6
type LotCount = Int where 1 <= it <= 20

test "a sheet is the same as if its cousin were alone, with nothing divided" (
  seed: Int,
  cousins: CousinCount,
  lots: LotCount,
) {
  family = drawn_family(seed, cousins, lots)
  for cousin, name in family.cousins {
    alone = Family.restore([name], family.lots.map(lot => Lot {
      keepsakes: lot.keepsakes.map(each => Keepsake { ..each, marks: [each.marks[cousin]] }),
    }))

    expect text_for(family, cousin) == text_for(alone, 0)
  }
}
