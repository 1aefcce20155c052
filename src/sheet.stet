// The text of a cousin's private score sheet, as it's sent out and as it's read back.
import unicode
import ./envy { Points }
import ./family { Family, Lot, Mark, Name, column_of }
import ./scaling

const heading = "Score sheet for"

// This is plain ASCII, so that an editor which saves in an old encoding can't spoil it.
const instructions = """
  # Put a whole number from 0 to 100 in the brackets beside each keepsake whose
  # original you'd like: more for what matters more. Leave the others empty.
  # Your numbers needn't add up, since they'll be scaled to come to 100.
  #
  # If you give a number and the original goes to someone else, you get a copy.
  # To turn that down, write "no copy" in the brackets, after any number. To ask
  # for a copy of anything else, write "copy". If either is there already and
  # you've changed your mind, write the other, since deleting it isn't enough.
  #
  # Leave the first line and the names as they are, save this as plain text, and
  # send it back. Lines that begin with # are ignored.
  """

// One keepsake on a sheet. Only the name decides where it goes, whatever it `carries`.
data Line<T> { name: Name, carries: T }

pub fn text_for(family: Family, cousin: Size) -> Text {
  require cousin < family.cousins.size

  lay_out(family.cousins[cousin], alphabetical(own_lines(family, cousin)))
}

// Two tables give a cousin the same sheet if they agree on the keepsakes, the ties and that
// cousin's own column. So it can't show anyone else's points or choices, or who holds what.
pub proof fn is_private(first: Family, second: Family, cousin: Size) {
  require cousin < first.cousins.size, cousin < second.cousins.size
  require first.cousins[cousin] == second.cousins[cousin], first.lots.size == second.lots.size
  require every lot in 0..first.lots.size { looks_alike(first.lots[lot], second.lots[lot], cousin) }
  claim text_for(first, cousin) == text_for(second, cousin)
}

// Nor does the table's order show, which sorting takes from everyone's points. A table refuses two
// keepsakes with one name, so any of them meets the last condition.
pub proof fn hides_the_order(first: Family, second: Family, cousin: Size) {
  require cousin < first.cousins.size, first.cousins == second.cousins
  require is_permutation(first.lots, second.lots)
  require first.lots.all_distinct(lot => unicode.name_key(lot.keepsakes[0].name))
  claim text_for(first, cousin) == text_for(second, cousin)

  (these, those) = (own_lines(first, cousin), own_lines(second, cousin))
  has_one_order(these, those)
}

proof fn has_one_order(first: [List<Line<Mark>>], second: [List<Line<Mark>>]) {
  require is_permutation(first, second), every lines in first { lines.size > 0 }
  require first.all_distinct(lines => unicode.name_key(lines[0].name))
  claim alphabetical(first) == alphabetical(second)

  (these, those) = (alphabetical(first), alphabetical(second))
  permutation_distinct(those, first, lines => unicode.name_key(lines[0].name))
  permutation_sorted(
    these,
    those,
    (above, below) => unicode.name_key(above[0].name) < unicode.name_key(below[0].name),
  )
}

pub spec fn looks_alike(first: Lot, second: Lot, cousin: Size) -> Bool {
  first.keepsakes.size == second.keepsakes.size and every at in 0..first.keepsakes.size {
    first.keepsakes[at].name == second.keepsakes[at].name
      and first.keepsakes[at].marks.get(cousin) == second.keepsakes[at].marks.get(cousin)
  }
}

// Returns all that a cousin may see of each lot.
fn own_lines(family: Family, cousin: Size) -> List<List<Line<Mark>>> {
  family.lots.map(lot => lot.keepsakes.map(keepsake => Line {
    name: keepsake.name,
    carries: keepsake.marks[cousin],
  }))
}

// Every sheet is in this order, since the table's own can show what the others want.
fn alphabetical<T: Copy + Equal>(lots: [List<Line<T>>]) -> List<List<Line<T>>> {
  require every lines in lots { lines.size > 0 }
  claim is_permutation(result, lots)
  claim every below in 0..result.size {
    every above in 0..below {
      unicode.name_key(result[above][0].name) <= unicode.name_key(result[below][0].name)
    }
  }

  lots.sorted_by(lines => unicode.name_key(lines[0].name))
}

// Returns how far down every sheet each of the table's rows is.
fn positions_on_sheet(family: Family) -> List<Size> {
  places = family.places()
  var lots = List.filled(family.lots.size, List<Line<Size>>())
  for row, place in places {
    lots[place.lot].push(Line { name: family.keepsake(place).name, carries: row })
  }

  var positions = List.filled(places.size, Size(0))
  for position, line in alphabetical(lots).flatten() { positions[line.carries] = position }
  positions
}

fn lay_out(cousin: Name, lots: [List<Line<Mark>>]) -> Text {
  var text = "{heading} {cousin}\n\n{instructions}\n\n"
  for lines in lots {
    is_set = lines.size > 1
    if is_set {
      text.add("# The next {lines.size} are tied into one set, which goes to one cousin.\n")
    }

    for line in lines { text.add("[{in_brackets(line.carries)}] {line.name}\n") }
    if is_set { text.add("# That's the end of the set.\n") }
  }

  text
}

fn in_brackets(mark: Mark) -> Text {
  is_wanted = mark.wants_copy else return if mark.points > 0 { "{mark.points}" } else { " " }
  phrase = if is_wanted { "copy" } else { "no copy" }
  if mark.points > 0 { "{mark.points} {phrase}" } else { phrase }
}

// Returns the lines that aren't blank or comments, trimmed, each with its number in the file.
fn content_lines(text: Str) -> List<(Int, Str)> {
  var found = List<(Int, Str)>()
  for at, line in text.lines() {
    trimmed = unicode.trim(line)
    if not trimmed.is_empty() and not trimmed.starts_with("#") { found.push((at + 1, trimmed)) }
  }

  found
}

// Returns whether the text's first line names this cousin.
pub fn is_for(cousin: Name, text: Str) -> Bool {
  var rest = (content_lines(text).first() else return false).1
  for expected in heading.words() {
    word = unicode.words(rest).first() else return false
    if not unicode.equals_no_case(word, expected) { return false }
    rest = unicode.trim(rest[word.size..])
  }

  unicode.name_key(rest) == unicode.name_key(cousin)
}

// What's wrong with a line.
pub type Fault =
  | malformed
  | bad_brackets
  | unknown(name: Text)
  | repeated(name: Text)
  | not_alone(name: Text)  // It has more than this keepsake's name outside the brackets.

pub type Refused = bad_line(number: Int, Fault) | not_filled_in

// What a sheet comes to. `marks` is the cousin's new column, and `total` is what the numbers added
// up to before they were scaled.
pub data Reading { marks: List<Mark>, total: Int, left_out: List<Name>, shrunk: List<Name> }

// The text has to be one that `is_for` this cousin.
pub fn interpret(family: Family, cousin: Size, text: Str) -> Reading {
  require cousin < family.cousins.size
  claim if succeeds {
    result.marks.size == column_of(family.lots, cousin).size
      and result.marks.sum(mark => mark.points) == 100
  }

  names = family.places().map(place => family.keepsake(place).name)
  written = parse(names, text)
  marks = new_marks(written, family.column(cousin), positions_on_sheet(family))

  var total = 0, left_out = List<Name>(), shrunk = List<Name>()
  for row, name in names {
    if written[row] is some(mark) {
      total += mark.points
      if mark.points > 0 and marks[row].points == 0 { shrunk.push(name) }
    } else {
      left_out.push(name)
    }
  }

  Reading { marks, total, left_out, shrunk }
}

fn number_in(written: Mark?) -> Points { written?.points else 0 }

// Returns the column that replaces `before`.
fn new_marks(written: [Mark?], before: [Mark], positions: [Size]) -> List<Mark> {
  require written.size == before.size, positions.size == before.size
  claim fails == every each in written { number_in(each) == 0 }
  claim if succeeds {
    result.size == before.size and result.sum(mark => mark.points) == 100
  }

  claim if succeeds {
    result.map(mark => mark.points)
      == scaling.to_budget(written.map(each => number_in(each)), positions)
  }

  // A keepsake that's left out gets 0, and its copy is as it was.
  claim if succeeds {
    every row in 0..before.size {
      if written[row] is none { result[row] == Mark { ..before[row], points: 0 } }
    }
  }

  // A choice on the sheet counts, and otherwise an earlier one stays.
  claim if succeeds {
    every row in 0..before.size {
      if (written[row]?.wants_copy else before[row].wants_copy) is some(is_wanted) {
        result[row].wants_copy == is_wanted
      } else {
        // With no choice at all, a copy is asked for just when a number has shrunk to 0.
        has_shrunk = number_in(written[row]) > 0 and result[row].points == 0
        if has_shrunk { result[row].wants_copy == true } else { result[row].wants_copy is none }
      }
    }
  }

  // A full hundred that comes back as it was sent changes nothing.
  claim if before.sum(mark => mark.points) == 100
      and (every row in 0..before.size { written[row] == before[row] }) {
    succeeds and result == before
  }

  numbers = written.map(each => number_in(each))
  prove if (every row in 0..before.size { written[row] == before[row] }) {
    numbers == before.map(mark => mark.points)
  }

  if numbers.all(number => number == 0) { fail Refused.not_filled_in }
  points = scaling.to_budget(numbers, positions)
  List.filled_by(before.size, row => {
    chosen = written[row]?.wants_copy else before[row].wants_copy
    has_shrunk = numbers[row] > 0 and points[row] == 0
    Mark { points: points[row], wants_copy: if has_shrunk { chosen else true } else { chosen } }
  })
}

// Returns what a sheet has in the brackets for each of the keepsakes, or none if it leaves one out.
fn parse(keepsakes: [Name], text: Str) -> List<Mark?> {
  var rows = Map<Text, Size>()
  for row, name in keepsakes { rows[unicode.name_key(name)] = row }

  var written = List<Mark?>.filled(keepsakes.size, none), skipped = List<(Int, Str)>()
  for at, (number, line) in content_lines(text) {
    if at == 0 { continue }  // That's the heading.
    (inside, name) = split_line(line) else fail Refused.bad_line(number, :malformed)
    mark = from_brackets(inside) else fail Refused.bad_line(number, :bad_brackets)
    row = rows.get(unicode.name_key(name)) else {
      if mark != Mark {} { fail Refused.bad_line(number, :unknown(name)) }
      skipped.push((number, line))
      continue
    }

    if written[row] is not none { fail Refused.bad_line(number, :repeated(keepsakes[row])) }
    written[row] = mark
  }

  check_skipped_lines(skipped, rows.filter((_, row) => written[row] is none), keepsakes)
  written
}

// With a number beside the brackets, as in "[ ] 40 Album", a line looks like an unknown name that
// asks for nothing, and skipping it would lose that number. So it's refused if it names a keepsake
// that's left out, which is only known once every line has been read.
fn check_skipped_lines(skipped: [(Int, Str)], left_out: Map<Text, Size>, keepsakes: [Name]) {
  for (number, line) in skipped {
    row = longest_named(left_out, line) else continue
    fail Refused.bad_line(number, :not_alone(keepsakes[row]))
  }
}

// Returns the row of the longest name that's in the line, since one name can be part of another.
fn longest_named(rows: Map<Text, Size>, line: Str) -> Size? {
  text = unicode.name_key(line)
  var longest: Size? = none, size = 0
  for key, row in rows {
    if key.size > size and text.contains(key) { (longest, size) = (row, key.size) }
  }

  longest
}

// Returns what's in the brackets, and the name after them, which may have brackets of its own.
fn split_line(line: Str) -> (Str, Str)? {
  (inside, rest) = (try line.strip_prefix("[")).cut(']')
  name = unicode.trim(try rest)
  if name.is_empty() { none } else { (unicode.trim(inside), name) }
}

const digits = ascii_set("0123456789")

fn from_brackets(inside: Str) -> Mark? {
  end = inside.bytes.skip(0, digits)
  points = if end == 0 { 0 } else { try Points.of(try inside[..end].parse_digits(10)) }
  match unicode.words(inside[end..]).list().join(" ").lower_ascii() {
    "" => Mark { points }
    "copy" => Mark { points, wants_copy: true }
    "no copy" => Mark { points, wants_copy: false }
    else => none
  }
}
