// These tests sort the table with m: first on the screen alone, and then in whole copies of the
// program, on a simulated machine. The order itself is tested in family.tests.
import server/scenarios
import ./fake_screen { Terminal, expect_true_figures, showing, with_names }
import ./family { Place }
import ./keyboard { alt, down, end, escape, right }
import ./machine { file_text, open_table, press, saved_table, start_program }
import ./main
import ./packing
import ./samples { drawn_family, example, is_promise_broken, small_table, table_in }

type CousinCount = Int where 1 <= it <= 14
type LotCount = Int where 1 <= it <= 20

// Ada holds Letters, Portrait and Slides, and has turned down a copy of Volume 2.
fn divided_small_table() -> Terminal {
  var family = table_in(small_table)
  family.divide()
  for lot, holder in [0, 1, 0, 0, 1] { family.give(lot, holder) }
  family.choose_copy(Place { lot: 1, at: 1 }, 0, false)
  showing(family)
}

fn Terminal.rows(self) -> Text {
  @state.family.places().map(place => @state.family.keepsake(place).name).join(", ")
}

test "m puts the most wanted first, keeps a set tied, and divides nothing" {
  var terminal = showing(table_in(small_table))
  screen = terminal.press("m")
  expect screen.contains(
    "┌ Volume 1 20 10\n└ Volume 2 5 30\nTintype 15 50\nPortrait 50 10\nLetters 10 ·\nSlides · ·\n"
  )
  expect screen.contains("The most wanted are now first.")
  expect not terminal.state.family.is_divided()
}

test "sorting leaves the shares as they were, and the lists follow the new order" {
  var terminal = divided_small_table()
  shares = "to Ada [60] 40 no envy\nto Ben 10 [90] no envy\n"
  expect terminal.press("").contains(shares) and terminal.press("m").contains(shares)

  pages = packing.pages(terminal.state.family)
  expect pages[0].ends_with(
    "Originals\n  [ ] Portrait\n  [ ] Letters\n  [ ] Slides\n\n"
      + "Copies\n  [ ] Volume 1\n  [ ] Tintype\n"
  )
  expect pages[2].lines().filter_map(line => line.strip_prefix("  [ ] 1 x "))
    == ["Volume 1", "Tintype", "Portrait"]
}

test "rows don't move by themselves after sorting, and a new keepsake goes at the end" {
  var terminal = showing(table_in(small_table))
  _ = terminal.press("m{down.repeat(3)}\x7f{right}\x7faAtlas\r\r")
  expect terminal.rows() == "Volume 1, Volume 2, Tintype, Portrait, Letters, Slides, Atlas"
  _ = terminal.press("m")
  expect terminal.rows() == "Volume 1, Volume 2, Tintype, Letters, Portrait, Slides, Atlas"
}

test "typed digits are entered before sorting, and stay when it's undone" {
  var terminal = showing(table_in(small_table))
  expect terminal.press("{end}{right}5m").contains("Tintype 15 5\n")
  expect terminal.rows() == "Volume 1, Volume 2, Portrait, Tintype, Letters, Slides"
  expect terminal.press("u").contains("Slides · ·\nTintype 15 5\n")
  expect terminal.state.row == 5
}

test "nothing is sorted if the typed points are refused" {
  var terminal = showing(table_in(small_table))
  expect terminal.press("{end}{right}51m").contains("Ben has only 50 points to put here.")
  expect terminal.state.family == table_in(small_table) and terminal.state.row == 5
}

test "sorting cancels a half-made swap or tie" {
  (key, hint) = each(
    ("s", "Press s on the lot to swap for Tintype"),
    ("t", "Press t on what belongs with Tintype"),
  )
  var terminal = divided_small_table()
  _ = terminal.press("{key}m")
  sorted = copy terminal.state.family
  expect terminal.press("{down}{down}{key}").contains(hint) and terminal.state.family == sorted
}

test "if the table is already in order, m says so and changes nothing" {
  var terminal = divided_small_table()
  before = terminal.press("m{end}{right}s")
  expect terminal.press("m").contains("The table is already in that order")
  expect terminal.press(right) == before
  expect terminal.press("u").contains("Undone.")
  expect terminal.state.family == divided_small_table().state.family
}

test "with no keepsakes, there's nothing to sort and nothing to undo" {
  var terminal = Terminal.new()
  expect terminal.press("m").contains("There's nothing to sort.")
  expect terminal.press("u").contains("There's nothing to undo.")
}

test "on any table, sorting shows the top of the column, and the same verdict on the promise" (
  seed: Int,
  cousins: CousinCount,
  lots: LotCount,
  cursor: (u8, u8),
) {
  family = drawn_family(seed, cousins, lots)
  var terminal = showing(family)
  (row, column) = (cursor.0 % family.places().size, cursor.1 % cousins)
  terminal.state.move_by(row, column)

  screen = terminal.press("m")
  has_moved = terminal.state.family != family
  expect screen.contains(if has_moved { "are now first" } else { "already in that order" })
  expect terminal.state.row == if has_moved { 0 } else { row }
  expect terminal.state.column == column
  expect screen.contains("Promise broken") == is_promise_broken(family)
  expect_true_figures(edit terminal)

  expect terminal.press("u").contains(if has_moved { "Undone." } else { "nothing to undo" })
  expect terminal.state.family == family
}

test "the help has the key for sorting" {
  var terminal = with_names()
  _ = terminal.press("?")
  expect terminal.press(end).contains("m put the most wanted lots first")
}

// Returns the part of the screen that says what each share is worth.
fn shares(screen: Str) -> Text {
  rest = screen.cut_text("Each share's worth").1 else panic("no shares in {screen}")
  rest.cut_text("Promise").0
}

test "in the example, m moves just two rows, and one u puts them back" with scenarios {
  scenarios.run(main.main, autostart: false, () => {
    app = open_table(example)
    before = press(app, "p{end}{right}{right}")
    proposed = saved_table()
    var lots = copy proposed.lots
    expect lots[6].keepsakes[0].name == "School photographs"
    lots.swap(6, 7)

    after = press(app, "m")
    expect after.contains("The most wanted are now first.") and shares(after) == shares(before)
    expect saved_table().lots == lots
    expect press(app, escape)
      .contains("Wedding album, 1952 goes to Ada. Cleo values its set at 50.")

    expect press(app, "m").contains("already in that order") and saved_table().lots == lots
    expect press(app, "u").contains("Undone.")
      and saved_table() == proposed
      and proposed.is_divided()
  })
}

test "the sorted order is still there when the file is opened again" with scenarios {
  scenarios.run(main.main, autostart: false, () => {
    app = open_table(small_table)
    app.type_text("mq")
    expect app.wait_for_exit(10s) == 0 and not saved_table().is_divided()
    expect press(start_program(), "").contains(
      "┌ Volume 1 20 10 └ Volume 2 5 30 Tintype 15 50 Portrait 50 10 Letters 10 · Slides · ·"
    )
  })
}

test "m doesn't sort from a name or a page, or with Alt" with scenarios {
  keys = each("am", "?m", "{alt}m")
  scenarios.run(main.main, autostart: false, () => {
    _ = press(open_table(small_table), keys)
    expect file_text("family.json") == small_table
  })
}
