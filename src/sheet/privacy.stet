// The proofs that a sheet gives away nothing of what the other cousins want.
part of sheet

// Two tables give a cousin the same sheet if they agree on the keepsakes, the ties and that
// cousin's own column. So it can't show anyone else's points or choices, or who holds what.
pub proof fn is_private(first: Family, second: Family, cousin: Size) {
  require cousin < first.cousins.size, cousin < second.cousins.size
  require first.cousins[cousin] == second.cousins[cousin], first.lots.size == second.lots.size
  require every lot in 0..first.lots.size { looks_alike(first.lots[lot], second.lots[lot], cousin) }
  claim text_for(first, cousin) == text_for(second, cousin)
}

pub spec fn looks_alike(first: Lot, second: Lot, cousin: Size) -> Bool {
  first.keepsakes.size == second.keepsakes.size and every at in 0..first.keepsakes.size {
    first.keepsakes[at].name == second.keepsakes[at].name
      and first.keepsakes[at].marks.get(cousin) == second.keepsakes[at].marks.get(cousin)
  }
}

// Nor does the table's order show, which sorting takes from everyone's points. A table refuses two
// keepsakes with one name, so any of them meets the last condition.
pub proof fn hides_the_order(first: Family, second: Family, cousin: Size) {
  require cousin < first.cousins.size, first.cousins == second.cousins
  require is_permutation(first.lots, second.lots)
  require first.lots.all_distinct(lot => unicode.name_key(lot.keepsakes[0].name))
  claim text_for(first, cousin) == text_for(second, cousin)

  (these, those) = (own_lines(first, cousin), own_lines(second, cousin))
  has_one_order(these, those)
}

proof fn has_one_order(first: [List<Line<Mark>>], second: [List<Line<Mark>>]) {
  require is_permutation(first, second), every lines in first { lines.size > 0 }
  require first.all_distinct(lines => unicode.name_key(lines[0].name))
  claim alphabetical(first) == alphabetical(second)

  (these, those) = (alphabetical(first), alphabetical(second))
  permutation_distinct(those, first, lines => unicode.name_key(lines[0].name))
  permutation_sorted(
    these,
    those,
    (above, below) => unicode.name_key(above[0].name) < unicode.name_key(below[0].name),
  )
}
