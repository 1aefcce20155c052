// Writes a cousin's sheet.
part of sheet

// This is plain ASCII, so that an editor which saves in an old encoding can't spoil it.
const instructions = """
  # Put a whole number from 0 to 100 in the brackets beside each keepsake whose
  # original you'd like: more for what matters more. Leave the others empty.
  # Your numbers needn't add up, since they'll be scaled to come to 100.
  #
  # If you give a number and the original goes to someone else, you get a copy.
  # To turn that down, write "no copy" in the brackets, after any number. To ask
  # for a copy of anything else, write "copy". If either is there already and
  # you've changed your mind, write the other, since deleting it isn't enough.
  #
  # Leave the first line and the names as they are, save this as plain text, and
  # send it back. Lines that begin with # are ignored.
  """

pub fn text_for(family: Family, cousin: Size) -> Text {
  require cousin < family.cousins.size

  lay_out(family.cousins[cousin], alphabetical(own_lines(family, cousin)))
}

// Returns all that a cousin may see of each lot.
fn own_lines(family: Family, cousin: Size) -> List<List<Line<Mark>>> {
  family.lots.map(lot => lot.keepsakes.map(keepsake => Line {
    name: keepsake.name,
    carries: keepsake.marks[cousin],
  }))
}

fn lay_out(cousin: Name, lots: [List<Line<Mark>>]) -> Text {
  var text = "{heading} {cousin}\n\n{instructions}\n\n"
  for lines in lots {
    is_set = lines.size > 1
    if is_set {
      text.add("# The next {lines.size} are tied into one set, which goes to one cousin.\n")
    }

    for line in lines { text.add("[{in_brackets(line.carries)}] {line.name}\n") }
    if is_set { text.add("# That's the end of the set.\n") }
  }

  text
}

fn in_brackets(mark: Mark) -> Text {
  is_wanted = mark.wants_copy else return if mark.points > 0 { "{mark.points}" } else { " " }
  phrase = if is_wanted { "copy" } else { "no copy" }
  if mark.points > 0 { "{mark.points} {phrase}" } else { phrase }
}
