import random
import ./family { Keepsake }
import ./samples { drawn_family }
import ./wording

test in_brackets {
  Mark { points: 30 }                   => "30"
  Mark {}                               => " "
  Mark { points: 5, wants_copy: false } => "5 no copy"
  Mark { points: 5, wants_copy: true }  => "5 copy"
  Mark { wants_copy: true }             => "copy"
  Mark { wants_copy: false }            => "no copy"
}

test "a sheet names its cousin, explains itself, and lists the keepsakes with their ties" {
  var family = Family.new()
  for name in ["Ada", "Ben"] { family.add_cousin(name) }
  for name in ["Album", "Portrait", "Photo"] { family.add_keepsake(name) }
  _ = family.tie(0, 2)
  family.set_points(family.places()[1], 1, 40)
  family.choose_copy(family.places()[2], 1, true)

  expect instructions.lines().all(line => line.starts_with("#")) and instructions.is_ascii()
  expect text_for(family, 1) == """
    Score sheet for Ben

    {instructions}

    # The next 2 are tied into one set, which goes to one cousin.
    [ ] Album
    [40] Photo
    # That's the end of the set.
    [copy] Portrait

    """
}

type CousinCount = Int where 1 <= it <= 6
type LotCount = Int where 1 <= it <= 20

test "a sheet is the same as if its cousin were alone, with nothing divided" (
  seed: Int,
  cousins: CousinCount,
  lots: LotCount,
) {
  family = drawn_family(seed, cousins, lots)
  for cousin, name in family.cousins {
    alone = Family.restore([name], family.lots.map(lot => Lot {
      keepsakes: lot.keepsakes.map(each => Keepsake { ..each, marks: [each.marks[cousin]] }),
    }))

    expect text_for(family, cousin) == text_for(alone, 0)
  }
}

test "however the table is ordered, a cousin's reply leads to the same next sheet" (
  seed: Int,
  cousins: CousinCount,
  lots: LotCount,
) {
  var family = drawn_family(seed, cousins, lots)
  var rng = random.new(seed)
  var shuffled = copy family.lots
  rng.shuffle(edit shuffled)
  var reordered = Family.restore(family.cousins, shuffled)
  cousin = rng.below(cousins)

  // Small numbers make for many ties.
  var reply = "Score sheet for C{cousin}\n"
  for place in family.places() {
    reply.add("[{1 + rng.below(2)}] {family.keepsake(place).name}\n")
  }

  family.set_column(cousin, interpret(family, cousin, reply).marks)
  reordered.set_column(cousin, interpret(reordered, cousin, reply).marks)
  expect text_for(reordered, cousin) == text_for(family, cousin)
}

test "whatever is written in brackets reads back the same" {
  mark = Mark { points: Points(each(0..=100)), wants_copy: each(none, true, false) }
  expect from_brackets(unicode.trim(in_brackets(mark))) == mark
}

test from_brackets {
  "0"                    => Mark { points: 0, wants_copy: none }
  "007"                  => Mark { points: 7, wants_copy: none }
  "5COPY"                => Mark { points: 5, wants_copy: true }
  "5\t No\u{a0} Copy"    => Mark { points: 5, wants_copy: false }
  "101"                  => none
  "99999999999999999999" => none
  "2.5"                  => none
  "-0"                   => none
  "+5"                   => none
  "1 0"                  => none
  "x"                    => none
  "no"                   => none
  "copy 5"               => none
  "copy no copy"         => none
}

test is_for {
  "Ada", "Score sheet for Ada"                      => true
  "Ada", "\u{feff} SCORE  sheet for\tada \r\n[5] Album" => true
  "Ada", "\n# Here it is!\nScore sheet for Ada"     => true
  "Zoë", "Score sheet for ZOE\u{308}"               => true
  "Ada", "Score sheet for Adam"                     => false
  "Ada", "Score sheet forAda"                       => false
  "Ada", "Score sheet for"                          => false
  "Ada", "Score sheet for Ben\nScore sheet for Ada" => false
  "Ada B", "Score sheet for Ada  B"                 => false
  "Ada", ""                                         => false
}

const keepsakes: List<Name> = ["Album", "[1] # copy", "Photo"]

test "the first line that's wrong is the one that's given, counting blank lines and comments" {
  (line, fault) = each(
    ("40 Photo", Fault.malformed),
    ("[40 Photo", Fault.malformed),
    ("[ ]", Fault.malformed),
    ("Score sheet for Ada", Fault.malformed),
    ("[2.5] Photo", Fault.bad_brackets),
    ("[2.5] Letters", Fault.bad_brackets),
    ("[1] Letters", Fault.unknown("Letters")),
    ("[0 no copy] Letters", Fault.unknown("Letters")),
    ("[ ] ALBUM", Fault.repeated("Album")),
  )

  text = "\nScore sheet for Ada\r\n  # A comment\n[ ] Album\n{line}\nAnother bad line"
  expect parse(keepsakes, text) fails Refused.bad_line(5, fault)
}

test "a name that isn't in the table is skipped if nothing is asked of it" {
  text = "Score sheet for Ada\n[0] Letters\n[ ] Letters\n[5][1] # COPY\n[] Photo"
  expect parse(keepsakes, text) == [none, Mark { points: 5 }, Mark {}]
}

test "any other bad line is given before one that has something beside a name" {
  text = "Score sheet for Ada\n[ ] 40 Photo\n[5] Letters"
  expect parse(keepsakes, text) fails Refused.bad_line(3, :unknown("Letters"))
}

test "the longest name that's left out is the one that's found in a line, whatever its case" {
  (lines, name) = each(
    ("[ ] 40 wedding album", "Wedding album"),
    ("[ ] 40 wedding album\n[ ] Wedding album", "Wedding"),
    ("[ ] ZOE\u{308} IN DER STRASSE 40", "Zoë in der Straße"),
    ("[ ] ΟΔΥΣΣΕΎΣx40", "Οδυσσεύς"),
  )

  names: List<Name> = ["Album", "Wedding album", "Wedding", "Zoë in der Straße", "Οδυσσεύς"]
  expect parse(names, "Score sheet for Ada\n{lines}") fails Refused.bad_line(2, :not_alone(name))
}

test "a number that shrinks to 0 asks for a copy, unless that copy was turned down" {
  (earlier, phrase, is_wanted) = each<(Bool?, Str, Bool)>(
    (none, "", true),
    (false, "", false),
    (false, "copy", true),
    (true, "no copy", false),
  )

  var family = drawn_family(1, 1, 1)
  for name in keepsakes { family.add_keepsake(name) }
  last = family.places().size - 1
  if earlier is some(choice) { family.choose_copy(family.places()[last], 0, choice) }

  reading = interpret(family, 0, "Score sheet for C0\n[100] K0\n[100] Album\n[1 {phrase}] Photo")
  expect reading.marks[last] == Mark { points: 0, wants_copy: is_wanted }
  expect reading.total == 201 and reading.shrunk == ["Photo"]
}

// A plain model of the rule for scaling in NOTES.md, which calls none of the program's code.
fn modeled_points(family: Family, numbers: [Int]) -> List<Int> {
  set_names =
    family.lots.flat_map(lot => lot.keepsakes.map(_ => lot.keepsakes[0].name.lower_ascii()))
  total = numbers.sum()
  var points = numbers.map(number => number * 100 / total)
  rows = List
    .filled_by(numbers.size, row => row)
    .sorted_by(row => (-(numbers[row] * 100 % total), set_names[row][..], row))
  left_over = 100 - points.sum()
  for row in rows[..left_over] { points[row] += 1 }
  points
}

fn drawn_spaces(edit rng: random.Rng) -> Text { ["", "", " ", "  ", "\t", "\u{a0}"][rng.below(6)] }

// Writes a keepsake's line as a cousin might, with a stray line or two after it.
fn untidy_line(edit rng: random.Rng, number: Int, phrase: Str, name: Str) -> Text {
  shown = if number == 0 and rng.below(2) == 0 { "" } else { "{number}" }
  var line = ""
  for part in ["[", shown, phrase, "]", name, ""] { line.add(drawn_spaces(edit rng) + part) }
  if rng.below(2) == 0 { line = line.upper_ascii() } else { line = line.lower_ascii() }
  line + ["\n", "\r\n", "\n\n", "\r\n # [5] K0\r\n", "\n[ ] Letters\n"][rng.below(5)]
}

test "however untidy a sheet is, it's read as a plain model says" (
  seed: Int,
  cousins: CousinCount,
  lots: LotCount,
) {
  family = drawn_family(seed, cousins, lots)
  var rng = random.new(seed), lines = List<Text>(), numbers = List<Int>()
  var choices = List<Bool?>(), left_out = List<Name>()
  cousin = rng.below(cousins)
  all = family.lots.flat_map(lot => lot.keepsakes)
  for keepsake in all {
    var number = 0, choice = keepsake.marks[cousin].wants_copy
    if rng.below(5) == 0 {
      left_out.push(keepsake.name)
    } else {
      number = [0, 1, 1, 100, rng.below(101)][rng.below(5)]
      phrase = ["", "", "copy", "no copy"][rng.below(4)]
      if phrase != "" { choice = phrase == "copy" }
      lines.push(untidy_line(edit rng, number, phrase, keepsake.name))
    }

    numbers.push(number)
    choices.push(choice)
  }

  rng.shuffle(edit lines)
  text = "Score sheet for C{cousin}\n{lines.join("")}"
  if numbers.sum() == 0 {
    expect interpret(family, cousin, text) fails Refused.not_filled_in
    return
  }

  var marks = List<Mark>(), shrunk = List<Name>()
  for row, points in modeled_points(family, numbers) {
    if numbers[row] > 0 and points == 0 {
      shrunk.push(all[row].name)
      if choices[row] != false { choices[row] = true }
    }

    marks.push(Mark { points: Points(points), wants_copy: choices[row] })
  }

  expect interpret(family, cousin, text)
    == Reading { marks, total: numbers.sum(), left_out, shrunk }
}

// What a cousin might write outside the brackets, before a name and after it.
const asides: List<(Text, Text)> = [
  ("40 ", ""),
  ("7", ""),
  ("", " 40"),
  ("", " - copy please"),
  ("no copy of ", ", thanks"),
  ("[30] ", ""),
  ("", " [30]"),
  ("*", "*"),
]

test "a keepsake that's named on a line is never taken as left out, whatever is beside it" (
  seed: Int,
  lots: LotCount,
) {
  family = drawn_family(seed, 1, lots)
  var rng = random.new(seed), names = family.places().map(place => family.keepsake(place).name)
  rng.shuffle(edit names)

  var text = "Score sheet for C0\n", first_aside: (Int, Name)? = none
  for at, name in names {
    if rng.below(6) == 0 or (at == names.size - 1 and first_aside is none) {
      (before, after) = asides[rng.below(asides.size)]
      if first_aside is none { first_aside = (text.count("\n") + 1, name) }
      text.add(untidy_line(edit rng, 0, "", "{before}{name}{after}"))
    } else if rng.below(4) > 0 {
      text.add(untidy_line(edit rng, rng.below(3), "", name))
    }
  }

  (number, name) = first_aside else panic("the last line has one if no other does")
  outcome = "left out {interpret(family, 0, text).left_out}" catch reason {
    wording.sheet_refused("reply", reason)
  }

  expect outcome.starts_with("Refused reply, line {number}: {name} ")
}

// Pieces of names that might be taken for part of a sheet, or for each other.
const awkward: List<Text> = [
  "[",
  "]",
  "#",
  " ",
  "\u{a0}",
  "\u{2000}",
  "\u{feff}",
  "\u{200b}",
  "\u{301}",
  "\u{345}",
  "5",
  "copy",
  "no",
  "Score sheet for",
  "/",
  "a",
  "A",
  "ß",
  "İ",
  "Σ",
]

fn awkward_name(edit rng: random.Rng) -> Name? {
  var name = ""
  for _ in 0..=rng.below(4) { name.add(awkward[rng.below(awkward.size)]) }
  Name.of(name)
}

fn expect_round_trips(take family: Family) {
  first = family.places()[0]
  for cousin, name in copy family.cousins {
    points = family.keepsake(first).marks[cousin].points + family.points_left(cousin)
    family.set_points(first, cousin, points)
    text = text_for(family, cousin)
    expect family.cousins.filter(each => is_for(each, text)) == [name]
    expect interpret(family, cousin, text)
      == Reading { marks: family.column(cousin), total: 100, left_out: [], shrunk: [] }
  }
}

test "a sheet that's read straight back is its cousin's alone, and changes nothing" (
  seed: Int,
  cousins: CousinCount,
  lots: LotCount,
) {
  var family = drawn_family(seed, cousins, lots), rng = random.new(seed)

  // A name that's taken is refused, which leaves the plain one.
  for cousin in 0..cousins {
    family.rename_cousin(cousin, awkward_name(edit rng) else continue) catch _ {}
  }

  for place in family.places() {
    family.rename_keepsake(place, awkward_name(edit rng) else continue) catch _ {}
  }

  expect_round_trips(family)
}

test "so is one with any name at all" (name: Name, seed: Int) {
  var family = drawn_family(seed, 1, 1)
  family.rename_cousin(0, name)
  family.rename_keepsake(family.places()[0], name) catch _ {}
  expect_round_trips(family)
}
