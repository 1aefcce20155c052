import ./family { Keepsake }
import ./samples { drawn_family }

test in_brackets {
  Mark { points: 30 }                   => "30"
  Mark {}                               => " "
  Mark { points: 5, wants_copy: false } => "5 no copy"
  Mark { points: 5, wants_copy: true }  => "5 copy"
  Mark { wants_copy: true }             => "copy"
  Mark { wants_copy: false }            => "no copy"
}

test "a sheet names its cousin, explains itself, and lists the keepsakes with their ties" {
  var family = Family.new()
  for name in ["Ada", "Ben"] { family.add_cousin(name) }
  for name in ["Album", "Portrait", "Photo"] { family.add_keepsake(name) }
  _ = family.tie(0, 2)
  family.set_points(family.places()[1], 1, 40)
  family.choose_copy(family.places()[2], 1, true)

  expect instructions.lines().all(line => line.starts_with("#")) and instructions.is_ascii()
  expect text_for(family, 1) == """
    Score sheet for Ben

    {instructions}

    # The next 2 are tied into one set, which goes to one cousin.
    [ ] Album
    [40] Photo
    # That's the end of the set.
    [copy] Portrait

    """
}

type CousinCount = Int where 1 <= it <= 6
type LotCount = Int where 1 <= it <= 20

test "a sheet is the same as if its cousin were alone, with nothing divided" (
  seed: Int,
  cousins: CousinCount,
  lots: LotCount,
) {
  family = drawn_family(seed, cousins, lots)
  for cousin, name in family.cousins {
    alone = Family.restore([name], family.lots.map(lot => Lot {
      keepsakes: lot.keepsakes.map(each => Keepsake { ..each, marks: [each.marks[cousin]] }),
    }))

    expect text_for(family, cousin) == text_for(alone, 0)
  }
}

test "whatever is written in brackets reads back the same" {
  mark = Mark { points: Points(each(0..=100)), wants_copy: each(none, true, false) }
  expect from_brackets(unicode.trim(in_brackets(mark))) == mark
}

test from_brackets {
  "0"                    => Mark { points: 0, wants_copy: none }
  "007"                  => Mark { points: 7, wants_copy: none }
  "5COPY"                => Mark { points: 5, wants_copy: true }
  "5\t No\u{a0} Copy"    => Mark { points: 5, wants_copy: false }
  "101"                  => none
  "99999999999999999999" => none
  "2.5"                  => none
  "-0"                   => none
  "+5"                   => none
  "1 0"                  => none
  "x"                    => none
  "no"                   => none
  "copy 5"               => none
  "copy no copy"         => none
}

test is_for {
  "Ada", "Score sheet for Ada"                      => true
  "Ada", "\u{feff} SCORE  sheet for\tada \r\n[5] Album" => true
  "Ada", "\n# Here it is!\nScore sheet for Ada"     => true
  "Zoë", "Score sheet for ZOE\u{308}"               => true
  "Ada", "Score sheet for Adam"                     => false
  "Ada", "Score sheet forAda"                       => false
  "Ada", "Score sheet for"                          => false
  "Ada", "Score sheet for Ben\nScore sheet for Ada" => false
  "Ada B", "Score sheet for Ada  B"                 => false
  "Ada", ""                                         => false
}

const keepsakes: List<Name> = ["Album", "[1] # copy", "Photo"]

test "the first line that's wrong is the one that's given, counting blank lines and comments" {
  (line, fault) = each(
    ("40 Photo", Fault.malformed),
    ("[40 Photo", Fault.malformed),
    ("[ ]", Fault.malformed),
    ("Score sheet for Ada", Fault.malformed),
    ("[2.5] Photo", Fault.bad_brackets),
    ("[2.5] Letters", Fault.bad_brackets),
    ("[1] Letters", Fault.unknown("Letters")),
    ("[0 no copy] Letters", Fault.unknown("Letters")),
    ("[ ] ALBUM", Fault.repeated("Album")),
  )

  text = "\nScore sheet for Ada\r\n  # A comment\n[ ] Album\n{line}\nAnother bad line"
  expect parse(keepsakes, text) fails Refused.bad_line(5, fault)
}

test "a name that isn't in the table is skipped if nothing is asked of it" {
  text = "Score sheet for Ada\n[0] Letters\n[ ] Letters\n[5][1] # COPY\n[] Photo"
  expect parse(keepsakes, text) == [none, Mark { points: 5 }, Mark {}]
}
