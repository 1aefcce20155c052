// The packing lists and the list of copies to make.
import unicode
import ./envy { keeps_promise }
import ./family { Family, Lot, gets_copy, points_spent }
import ./wording

pub const file: Path = "packing-lists.txt"

// Returns the lots whose originals go to a cousin.
pub fn originals(family: Family, cousin: Size) -> List<Size> {
  // Each lot is on its holder's list once, and on nobody else's.
  claim every lot in 0..family.lots.size {
    result.count(listed => listed == lot) == if family.lots[lot].holder == cousin { 1 } else { 0 }
  }

  var lots = List<Size>()
  for at, lot in family.lots {
    invariant every other in 0..family.lots.size {
      lots.count(listed => listed == other)
        == if other < at and family.lots[other].holder == cousin { 1 } else { 0 }
    }

    if lot.holder == cousin { lots.push(at) }
  }

  lots
}

// Returns a page for each cousin's box, and then one for whoever makes the copies. If the division
// breaks the promise, or anyone has points left, one page that says so comes first.
pub fn pages(family: Family) -> List<Text> {
  require family.is_divided()
  claim {
    is_ready = keeps_promise(family.scores(), family.holders())
      and every cousin in 0..family.cousins.size { points_spent(family.lots, cousin) == 100 }
    result.size == family.cousins.size + if is_ready { 1 } else { 2 }
  }

  var all = List<Text>()
  broken = wording.breaches(family, family.opinions()).map(each => each.text)
  unspent = wording.unspent(family)
  if not broken.is_empty() or not unspent.is_empty() {
    all.push(
      heading("Before you pack")
        + warning("This division breaks the promise", broken)
        + warning("Not everyone has had their say", unspent)
    )
  }

  for cousin in 0..family.cousins.size { all.push(packing_list(family, cousin)) }
  all.push(copy_list(family))
  all
}

// A form feed starts each list on a new sheet.
pub fn printout(family: Family) -> Text { pages(family).join("\x0c") }

fn packing_list(family: Family, cousin: Size) -> Text {
  var copies = List<Text>()
  for lot in family.lots {
    for keepsake in lot.keepsakes {
      if gets_copy(lot, keepsake, cousin) { copies.push("[ ] {keepsake.name}") }
    }
  }

  heading("Packing list for {family.cousins[cousin]}")
    + section("Originals", originals(family, cousin).flat_map(lot => lot_lines(family.lots[lot])))
    + section("Copies", copies)
}

fn lot_lines(lot: Lot) -> List<Text> {
  if lot.keepsakes.size == 1 { return ["[ ] {lot.keepsakes[0].name}"] }
  var lines: List<Text> = ["A set of {lot.keepsakes.size}, to be kept together:"]
  for keepsake in lot.keepsakes { lines.push("  [ ] {keepsake.name}") }
  lines
}

fn copy_list(family: Family) -> Text {
  var lines = List<Text>(), total = 0
  for lot in family.lots {
    holder = family.cousins[lot.holder else panic("the lots are divided")]
    for keepsake in lot.keepsakes {
      var names = List<Text>()
      for cousin, name in family.cousins {
        if gets_copy(lot, keepsake, cousin) { names.push(name) }
      }

      if names.is_empty() { continue }
      total += names.size
      lines.push("[ ] {names.size} x {keepsake.name}")
      lines.push("      for {names.join(", ")}; original to {holder}")
    }
  }

  heading("Copies to make")
    + section("{total.with_noun("copy", "copies")} in all, to make before packing", lines)
}

fn heading(title: Str) -> Text { "{title}\n{"=".repeat(unicode.display_width(title))}\n" }

fn section(title: Str, lines: [Text]) -> Text {
  if lines.is_empty() { return "\n{title}\n  None\n" }
  "\n{title}\n  {lines.join("\n  ")}\n"
}

// A warning with nothing under it is left out, title and all.
fn warning(title: Str, sentences: [Text]) -> Text {
  if sentences.is_empty() { return "" }
  section(title, sentences.map(sentence => "! {sentence}"))
}
