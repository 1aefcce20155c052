// The text of a cousin's private score sheet, as it's sent out and as it's read back. This file has
// what the two share, which is the first line and the order of the keepsakes.
import unicode
import ./envy { Points }
import ./family { Family, Lot, Mark, Name, column_of }
import ./scaling

part sheet/writing, sheet/reading, sheet/privacy

const heading = "Score sheet for"

// One keepsake on a sheet. Only the name decides where it goes, whatever it `carries`.
data Line<T> { name: Name, carries: T }

// Every sheet is in this order, since the table's own can show what the others want.
fn alphabetical<T: Copy + Equal>(lots: [List<Line<T>>]) -> List<List<Line<T>>> {
  require every lines in lots { lines.size > 0 }
  claim is_permutation(result, lots)
  claim every below in 0..result.size {
    every above in 0..below {
      unicode.name_key(result[above][0].name) <= unicode.name_key(result[below][0].name)
    }
  }

  lots.sorted_by(lines => unicode.name_key(lines[0].name))
}

// Returns how far down every sheet each of the table's rows is.
fn positions_on_sheet(family: Family) -> List<Size> {
  places = family.places()
  var lots = List.filled(family.lots.size, List<Line<Size>>())
  for row, place in places {
    lots[place.lot].push(Line { name: family.keepsake(place).name, carries: row })
  }

  var positions = List.filled(places.size, Size(0))
  for position, line in alphabetical(lots).flatten() { positions[line.carries] = position }
  positions
}
