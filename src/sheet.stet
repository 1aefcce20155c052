// The text of a cousin's private score sheet, as it's sent out and as it's read back.
import unicode
import ./envy { Points }
import ./family { Family, Lot, Mark, Name }

const heading = "Score sheet for"

// This is plain ASCII, so that an editor which saves in an old encoding can't spoil it.
const instructions = """
  # Put a whole number from 0 to 100 in the brackets beside each keepsake whose
  # original you'd like: more for what matters more. Leave the others empty.
  # Your numbers needn't add up, since they'll be scaled to come to 100.
  #
  # If you give a number and the original goes to someone else, you get a copy.
  # To turn that down, write "no copy" in the brackets, after any number. To ask
  # for a copy of anything else, write "copy".
  #
  # Leave the first line and the names as they are, save this as plain text, and
  # send it back. Lines that begin with # are ignored.
  """

// One keepsake on a sheet, with that cousin's own mark.
data Line { name: Name, mark: Mark }

pub fn text_for(family: Family, cousin: Size) -> Text {
  require cousin < family.cousins.size

  lay_out(family.cousins[cousin], own_lines(family, cousin))
}

// Two tables give a cousin the same sheet if they agree on the keepsakes, the ties and that
// cousin's own column. So it can't show anyone else's points or choices, or who holds what.
pub proof fn is_private(first: Family, second: Family, cousin: Size) {
  require cousin < first.cousins.size, cousin < second.cousins.size
  require first.cousins[cousin] == second.cousins[cousin], first.lots.size == second.lots.size
  require every lot in 0..first.lots.size { looks_alike(first.lots[lot], second.lots[lot], cousin) }
  claim text_for(first, cousin) == text_for(second, cousin)
}

pub spec fn looks_alike(first: Lot, second: Lot, cousin: Size) -> Bool {
  first.keepsakes.size == second.keepsakes.size and every at in 0..first.keepsakes.size {
    first.keepsakes[at].name == second.keepsakes[at].name
      and first.keepsakes[at].marks.get(cousin) == second.keepsakes[at].marks.get(cousin)
  }
}

// Returns all that a cousin may see of each lot.
fn own_lines(family: Family, cousin: Size) -> List<List<Line>> {
  family.lots.map(lot => lot.keepsakes.map(keepsake => Line {
    name: keepsake.name,
    mark: keepsake.marks[cousin],
  }))
}

fn lay_out(cousin: Name, lots: [List<Line>]) -> Text {
  var text = "{heading} {cousin}\n\n{instructions}\n\n"
  for lines in lots {
    is_set = lines.size > 1
    if is_set {
      text.add("# The next {lines.size} are tied into one set, which goes to one cousin.\n")
    }

    for line in lines { text.add("[{in_brackets(line.mark)}] {line.name}\n") }
    if is_set { text.add("# That's the end of the set.\n") }
  }

  text
}

fn in_brackets(mark: Mark) -> Text {
  is_wanted = mark.wants_copy else return if mark.points > 0 { "{mark.points}" } else { " " }
  phrase = if is_wanted { "copy" } else { "no copy" }
  if mark.points > 0 { "{mark.points} {phrase}" } else { phrase }
}

// Returns the lines that aren't blank or comments, trimmed, each with its number in the file.
fn content_lines(text: Str) -> List<(Int, Str)> {
  var found = List<(Int, Str)>()
  for at, line in text.lines() {
    trimmed = unicode.trim(line)
    if not trimmed.is_empty() and not trimmed.starts_with("#") { found.push((at + 1, trimmed)) }
  }

  found
}

// Returns whether the text's first line names this cousin.
pub fn is_for(cousin: Name, text: Str) -> Bool {
  var rest = (content_lines(text).first() else return false).1
  for expected in heading.words() {
    word = unicode.words(rest).first() else return false
    if not unicode.equals_no_case(word, expected) { return false }
    rest = unicode.trim(rest[word.size..])
  }

  unicode.name_key(rest) == unicode.name_key(cousin)
}

// What's wrong with a line.
pub type Fault = malformed | bad_brackets | unknown(name: Text) | repeated(name: Text)

pub type Refused = bad_line(number: Int, Fault) | not_filled_in

// Returns what a sheet has in the brackets for each of the keepsakes, or none if it leaves one out.
fn parse(keepsakes: [Name], text: Str) -> List<Mark?> {
  var rows = Map<Text, Size>()
  for row, name in keepsakes { rows[unicode.name_key(name)] = row }

  var written = List<Mark?>.filled(keepsakes.size, none)
  for at, (number, line) in content_lines(text) {
    if at == 0 { continue }  // That's the heading.
    (inside, name) = split_line(line) else fail Refused.bad_line(number, :malformed)
    mark = from_brackets(inside) else fail Refused.bad_line(number, :bad_brackets)
    row = rows.get(unicode.name_key(name)) else {
      if mark == Mark {} { continue }
      fail Refused.bad_line(number, :unknown(name))
    }

    if written[row] is not none { fail Refused.bad_line(number, :repeated(keepsakes[row])) }
    written[row] = mark
  }

  written
}

// Returns what's in the brackets, and the name after them, which may have brackets of its own.
fn split_line(line: Str) -> (Str, Str)? {
  (inside, rest) = (try line.strip_prefix("[")).cut(']')
  name = unicode.trim(try rest)
  if name.is_empty() { none } else { (unicode.trim(inside), name) }
}

const digits = ascii_set("0123456789")

fn from_brackets(inside: Str) -> Mark? {
  end = inside.bytes.skip(0, digits)
  points = if end == 0 { 0 } else { try Points.of(try inside[..end].parse_digits(10)) }
  match unicode.words(inside[end..]).list().join(" ").lower_ascii() {
    "" => Mark { points }
    "copy" => Mark { points, wants_copy: true }
    "no copy" => Mark { points, wants_copy: false }
    else => none
  }
}
