// The text of a cousin's private score sheet.
import ./family { Family, Lot, Mark, Name }

const heading = "Score sheet for"

// This is plain ASCII, so that an editor which saves in an old encoding can't spoil it.
const instructions = """
  # Put a whole number from 0 to 100 in the brackets beside each keepsake whose
  # original you'd like: more for what matters more. Leave the others empty.
  # Your numbers needn't add up, since they'll be scaled to come to 100.
  #
  # If you give a number and the original goes to someone else, you get a copy.
  # To turn that down, write "no copy" in the brackets, after any number. To ask
  # for a copy of anything else, write "copy".
  #
  # Leave the first line and the names as they are, save this as plain text, and
  # send it back. Lines that begin with # are ignored.
  """

// One keepsake on a sheet, with that cousin's own mark.
data Line { name: Name, mark: Mark }

pub fn text_for(family: Family, cousin: Size) -> Text {
  require cousin < family.cousins.size

  lay_out(family.cousins[cousin], own_lines(family, cousin))
}

// Two tables give a cousin the same sheet if they agree on the keepsakes, the ties and that
// cousin's own column. So it can't show anyone else's points or choices, or who holds what.
pub proof fn is_private(first: Family, second: Family, cousin: Size) {
  require cousin < first.cousins.size, cousin < second.cousins.size
  require first.cousins[cousin] == second.cousins[cousin], first.lots.size == second.lots.size
  require every lot in 0..first.lots.size { looks_alike(first.lots[lot], second.lots[lot], cousin) }
  claim text_for(first, cousin) == text_for(second, cousin)
}

pub spec fn looks_alike(first: Lot, second: Lot, cousin: Size) -> Bool {
  first.keepsakes.size == second.keepsakes.size and every at in 0..first.keepsakes.size {
    first.keepsakes[at].name == second.keepsakes[at].name
      and first.keepsakes[at].marks.get(cousin) == second.keepsakes[at].marks.get(cousin)
  }
}

// Returns all that a cousin may see of each lot.
fn own_lines(family: Family, cousin: Size) -> List<List<Line>> {
  family.lots.map(lot => lot.keepsakes.map(keepsake => Line {
    name: keepsake.name,
    mark: keepsake.marks[cousin],
  }))
}

fn lay_out(cousin: Name, lots: [List<Line>]) -> Text {
  var text = "{heading} {cousin}\n\n{instructions}\n\n"
  for lines in lots {
    is_set = lines.size > 1
    if is_set {
      text.add("# The next {lines.size} are tied into one set, which goes to one cousin.\n")
    }

    for line in lines { text.add("[{in_brackets(line.mark)}] {line.name}\n") }
    if is_set { text.add("# That's the end of the set.\n") }
  }

  text
}

fn in_brackets(mark: Mark) -> Text {
  is_wanted = mark.wants_copy else return if mark.points > 0 { "{mark.points}" } else { " " }
  phrase = if is_wanted { "copy" } else { "no copy" }
  if mark.points > 0 { "{mark.points} {phrase}" } else { phrase }
}
