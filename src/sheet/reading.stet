// Reads a sheet that has come back: whose it is, what its lines say, and the column that they make.
part of sheet

// What's wrong with a line.
pub type Fault =
  | malformed
  | bad_brackets
  | unknown(name: Text)
  | repeated(name: Text)
  | not_alone(name: Text)  // It has more than this keepsake's name outside the brackets.

pub type Refused = bad_line(number: Int, Fault) | not_filled_in

// What a sheet comes to. `marks` is the cousin's new column, and `total` is what the numbers added
// up to before they were scaled.
pub data Reading { marks: List<Mark>, total: Int, left_out: List<Name>, shrunk: List<Name> }

// Returns whether the text's first line names this cousin.
pub fn is_for(cousin: Name, text: Str) -> Bool {
  var rest = (content_lines(text).first() else return false).1
  for expected in heading.words() {
    word = unicode.words(rest).first() else return false
    if not unicode.equals_no_case(word, expected) { return false }
    rest = unicode.trim(rest[word.size..])
  }

  unicode.name_key(rest) == unicode.name_key(cousin)
}

// The text has to be one that `is_for` this cousin.
pub fn interpret(family: Family, cousin: Size, text: Str) -> Reading {
  require cousin < family.cousins.size
  claim if succeeds {
    result.marks.size == column_of(family.lots, cousin).size
      and result.marks.sum(mark => mark.points) == 100
  }

  names = family.places().map(place => family.keepsake(place).name)
  written = parse(names, text)
  marks = new_marks(written, family.column(cousin), positions_on_sheet(family))

  var total = 0, left_out = List<Name>(), shrunk = List<Name>()
  for row, name in names {
    if written[row] is some(mark) {
      total += mark.points
      if mark.points > 0 and marks[row].points == 0 { shrunk.push(name) }
    } else {
      left_out.push(name)
    }
  }

  Reading { marks, total, left_out, shrunk }
}

fn number_in(written: Mark?) -> Points { written?.points else 0 }

// Returns the column that replaces `before`.
fn new_marks(written: [Mark?], before: [Mark], positions: [Size]) -> List<Mark> {
  require written.size == before.size, positions.size == before.size
  claim fails == every each in written { number_in(each) == 0 }
  claim if succeeds {
    result.size == before.size and result.sum(mark => mark.points) == 100
  }

  claim if succeeds {
    result.map(mark => mark.points)
      == scaling.to_budget(written.map(each => number_in(each)), positions)
  }

  // A keepsake that's left out gets 0, and its copy is as it was.
  claim if succeeds {
    every row in 0..before.size {
      if written[row] is none { result[row] == Mark { ..before[row], points: 0 } }
    }
  }

  // A choice on the sheet counts, and otherwise an earlier one stays.
  claim if succeeds {
    every row in 0..before.size {
      if (written[row]?.wants_copy else before[row].wants_copy) is some(is_wanted) {
        result[row].wants_copy == is_wanted
      } else {
        // With no choice at all, a copy is asked for just when a number has shrunk to 0.
        has_shrunk = number_in(written[row]) > 0 and result[row].points == 0
        if has_shrunk { result[row].wants_copy == true } else { result[row].wants_copy is none }
      }
    }
  }

  // A full hundred that comes back as it was sent changes nothing.
  claim if before.sum(mark => mark.points) == 100
      and (every row in 0..before.size { written[row] == before[row] }) {
    succeeds and result == before
  }

  numbers = written.map(each => number_in(each))
  prove if (every row in 0..before.size { written[row] == before[row] }) {
    numbers == before.map(mark => mark.points)
  }

  if numbers.all(number => number == 0) { fail Refused.not_filled_in }
  points = scaling.to_budget(numbers, positions)
  List.filled_by(before.size, row => {
    chosen = written[row]?.wants_copy else before[row].wants_copy
    has_shrunk = numbers[row] > 0 and points[row] == 0
    Mark { points: points[row], wants_copy: if has_shrunk { chosen else true } else { chosen } }
  })
}

// Returns what a sheet has in the brackets for each of the keepsakes, or none if it leaves one out.
fn parse(keepsakes: [Name], text: Str) -> List<Mark?> {
  var rows = Map<Text, Size>()
  for row, name in keepsakes { rows[unicode.name_key(name)] = row }

  var written = List<Mark?>.filled(keepsakes.size, none), skipped = List<(Int, Str)>()
  for at, (number, line) in content_lines(text) {
    if at == 0 { continue }  // That's the heading.
    (inside, name) = split_line(line) else fail Refused.bad_line(number, :malformed)
    mark = from_brackets(inside) else fail Refused.bad_line(number, :bad_brackets)
    row = rows.get(unicode.name_key(name)) else {
      if mark != Mark {} { fail Refused.bad_line(number, :unknown(name)) }
      skipped.push((number, line))
      continue
    }

    if written[row] is not none { fail Refused.bad_line(number, :repeated(keepsakes[row])) }
    written[row] = mark
  }

  check_skipped_lines(skipped, rows.filter((_, row) => written[row] is none), keepsakes)
  written
}

// With a number beside the brackets, as in "[ ] 40 Album", a line looks like an unknown name that
// asks for nothing, and skipping it would lose that number. So it's refused if it names a keepsake
// that's left out, which is only known once every line has been read.
fn check_skipped_lines(skipped: [(Int, Str)], left_out: Map<Text, Size>, keepsakes: [Name]) {
  for (number, line) in skipped {
    row = longest_named(left_out, line) else continue
    fail Refused.bad_line(number, :not_alone(keepsakes[row]))
  }
}

// Returns the row of the longest name that's in the line, since one name can be part of another.
fn longest_named(rows: Map<Text, Size>, line: Str) -> Size? {
  text = unicode.name_key(line)
  var longest: Size? = none, size = 0
  for key, row in rows {
    if key.size > size and text.contains(key) { (longest, size) = (row, key.size) }
  }

  longest
}

// Returns the lines that aren't blank or comments, trimmed, each with its number in the file.
fn content_lines(text: Str) -> List<(Int, Str)> {
  var found = List<(Int, Str)>()
  for at, line in text.lines() {
    trimmed = unicode.trim(line)
    if not trimmed.is_empty() and not trimmed.starts_with("#") { found.push((at + 1, trimmed)) }
  }

  found
}

// Returns what's in the brackets, and the name after them, which may have brackets of its own.
fn split_line(line: Str) -> (Str, Str)? {
  (inside, rest) = (try line.strip_prefix("[")).cut(']')
  name = unicode.trim(try rest)
  if name.is_empty() { none } else { (unicode.trim(inside), name) }
}

const digits = ascii_set("0123456789")

fn from_brackets(inside: Str) -> Mark? {
  end = inside.bytes.skip(0, digits)
  points = if end == 0 { 0 } else { try Points.of(try inside[..end].parse_digits(10)) }
  match unicode.words(inside[end..]).list().join(" ").lower_ascii() {
    "" => Mark { points }
    "copy" => Mark { points, wants_copy: true }
    "no copy" => Mark { points, wants_copy: false }
    else => none
  }
}
