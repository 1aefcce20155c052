import ./fake_screen { Terminal, expect_true_figures, showing, with_names }
import ./family { Family, Name, Place }
import ./keyboard { delete, down, end, escape, home, left, page_down, page_up, right, up }
import ./packing
import ./samples { drawn_family, envy_sentences, example, is_promise_broken, table_in }

test "names that are typed become columns and rows" {
  var terminal = with_names()
  expect terminal.press("").contains("Keepsakes Ada Ben\nAlbum · ·\nPortrait · ·\n")
  expect terminal.press("").contains("Points left to spend 100 100")
}

test "a name that's taken stays in the dialog, to be corrected" {
  var terminal = with_names()
  expect terminal.press("Aben\r").contains("The name Ben is already in the table.")
  _ = terminal.press("ji\rhalf typed{escape}")
  expect terminal.state.family.cousins == ["Ada", "Ben", "benji"]
    and terminal.state.question is none
}

test "a doubled space makes a different name, and capitals don't" {
  var terminal = showing(table_in(example))
  expect terminal.press("aFarm  photographs\r").contains("Added Farm photographs.")
  expect terminal.press("FARM PHOTOGRAPHS\r")
    .contains("The name Farm photographs is already in the table.")
  added = terminal.state.family.lots[9..].map(lot => lot.keepsakes[0].name)
  expect added == ["Farm  photographs"]
}

test "the cousin and the keepsake under the cursor can be renamed" {
  var terminal = with_names()
  screen = terminal.press("{right}{down}Rji\rr of Gran\r")
  expect screen.contains("Ada Benji") and screen.contains("Portrait of Gran")
}

test "the cursor stops at the edges" {
  var terminal = with_names()
  _ = terminal.press("{up}{left}")
  expect (terminal.state.row, terminal.state.column) == (0, 0)
  _ = terminal.press("{end}{down}{right}{right}")
  expect (terminal.state.row, terminal.state.column) == (3, 1)
}

test "Page Down and Page Up move ten rows, or as far as the edge" {
  var terminal = Terminal.new()
  for number in 1..=25 { _ = terminal.press("aK{number}\r\r") }
  _ = terminal.press("AAda\r\r{home}")
  for (key, name) in [
    (page_down, "K11"),
    (page_down, "K21"),
    (page_down, "K25"),
    (page_up, "K15"),
  ] {
    expect terminal.press(key).contains("Ada values {name} at 0.")
  }
}

test "a table that's larger than the screen scrolls both ways" {
  var terminal = Terminal.new()
  for number in 1..=12 { _ = terminal.press("AC{number}\r\r") }
  for number in 1..=40 { _ = terminal.press("aPhoto {number}\r\r") }
  screen = terminal.press("")
  expect screen.contains("‹") and screen.contains("C12") and screen.contains("Photo 40 ")
  scrolled = terminal.press(home + left.repeat(11))
  expect scrolled.contains("›") and not scrolled.contains("C12") and scrolled.contains("Photo 1 ")
}

test "points are entered by Enter or by moving away" {
  var terminal = with_names()
  expect terminal.press("40").contains("Album 40_ ·")
  screen = terminal.press("\r25{right}007\r")
  expect screen.contains("Album 40 ·\nPortrait 25 7\n")
  expect screen.contains("Points left to spend 35 93")
}

test "too many points are refused, and the cell and the cursor stay as they were" {
  var terminal = with_names()
  screen = terminal.press("70\r10\r{up}45\r")
  expect screen.contains("Ada has only 30 points to put here.") and screen.contains("Portrait 10 ·")
  expect terminal.state.row == 1
  expect not terminal.press(down).contains("has only")
}

test "what isn't a whole number of points is refused, and isn't taken for another number" {
  var terminal = with_names()
  expect terminal.press("7\r{up}{each("2.5", ".5", "1/2", "1000")}\r").contains("Album 7 ·")
  expect terminal.state.notice.is_warning and terminal.state.row == 0
}

// Keys that could be meant as part of a number. None of them is a command in the middle of one.
const number_keys = "0001234567899.,/ %oOk½"

type NumberKeys = List<u8> where it.size <= 6

test "whatever is typed into a cell, it gets just that number, or a warning and no change" (
  first: u8,
  rest: NumberKeys,
) {
  keys = number_keys.char_list()
  var typed = "{"0123456789.,".char_list()[first % 12]}"
  for choice in rest { typed.push_char(keys[choice % keys.size]) }

  // Most long entries aren't numbers, so each beginning of it is tried too.
  var entry = ""
  for key in typed.chars {
    entry.push_char(key)
    var terminal = with_names()
    _ = terminal.press("7\r{up}{entry}\r")
    points = terminal.state.family.lots[0].keepsakes[0].marks[0].points
    if entry.trim().to_int() is some(meant) and meant <= 100 {
      expect points == meant and not terminal.state.notice.is_warning
    } else {
      expect points == 7 and terminal.state.notice.is_warning
    }
  }
}

test "Tab doesn't run two numbers together" {
  var terminal = with_names()
  expect terminal.press("5\t4\r").contains("Album 5 4")
}

test "points can be nudged, corrected, canceled and cleared" {
  var terminal = with_names()
  expect terminal.press("-+++-").contains("Album 2 ·")
  expect terminal.press("19\x7f5+").contains("Album 16 ·")
  expect terminal.press("99{escape}").contains("Album 16 ·")
  expect terminal.press("\x7f").contains("Album · ·")
}

test "a removal can be undone, with the points that went with it" {
  var terminal = with_names()
  before = terminal.press("40{right}30{left}")
  expect terminal.press("xX").contains("Keepsakes Ben\nPortrait ·\n")
  expect terminal.press("uu").contains("Undone.")
  expect terminal.press(escape) == before
}

test "undo goes back to the start, and no further" {
  var terminal = with_names()
  expect terminal.press("uuuuuuu").contains("nothing to undo")
  expect terminal.state.family == Family.new()
}

test "tied keepsakes are drawn together, and can be untied" {
  var terminal = with_names()
  expect terminal.press("t{end}t").contains("┌ Album · ·\n└ Photo · ·\nPortrait · ·\n")
  expect terminal.press("t{end}t").contains("┌ Album · ·\n│ Photo · ·\n└ Locket · ·\nPortrait")
  expect terminal.press("{home}T").contains("┌ Photo · ·\n└ Locket · ·\nAlbum · ·\n")
  expect terminal.press("T").contains("Album isn't in a set.")
}

test "a tie is dropped by Esc, by the same lot, or by a change to the table" {
  var terminal = with_names()
  expect terminal.press("tt").contains("Nothing was tied")
  _ = terminal.press("t{escape}")
  expect terminal.state.pick is none
  _ = terminal.press("{end}txt")
  expect terminal.state.family.lots.size == 3 and terminal.state.pick == :tying(2)
}

// The program gives Ada the album and the locket, and Ben the portrait and the photo.
fn with_proposal() -> Terminal {
  var terminal = with_names()
  _ = terminal.press("50\r20\r30{home}{right}10\r45\r5\r40{home}{left}p")
  terminal
}

test "a proposal waits for everyone's points" {
  var terminal = with_names()
  expect terminal.press("100{right}99p").contains("Ben still has 1 point to spend.")
  expect not terminal.state.family.is_divided()
}

test "a proposal shows who gets what, and how each cousin values each share" {
  var terminal = with_proposal()
  screen = terminal.press("")
  expect screen.contains(
    "Album [50] 10c Ada\nPortrait 20c [45] Ben\nLocket [30] 5c Ada\nPhoto · [40] Ben\n"
  )
  expect screen.contains("to Ada [80] 20 no envy\nto Ben 15 [85] no envy\n")
}

test "the division stays when points change, and is judged afresh" {
  var terminal = with_proposal()
  expect terminal.press("0\r70\r").contains("to Ada [30] 70* envious")
  expect terminal.press("p").contains("Press u to get the last division back.")
}

test "proposing the same division again isn't a change" {
  var terminal = showing(table_in(example))
  screen = terminal.press("pp")
  expect screen.contains("This is the program's proposal.") and not screen.contains("last division")
  expect terminal.press("u").contains("Undone.") and not terminal.state.family.is_divided()
  expect terminal.press("u").contains("There's nothing to undo.")
}

test "a swap that causes envy within one lot keeps the promise" {
  var terminal = with_proposal()
  expect terminal.press("").contains("Nobody envies anybody.")
  screen = terminal.press("s{end}s")
  expect screen.contains("Album goes to Ben, and Photo goes to Ada.")
  expect screen.contains("to Ada [30] 70* envious\nto Ben 45 [55] no envy\n")
  expect screen.contains("Promise kept")
}

test "a change by hand that breaks the promise is pointed out until it's undone" {
  var terminal = with_proposal()
  screen = terminal.press("s{end}s{up}{right}g")
  expect screen.contains("to Ada [0] 100! unfair")
  expect screen.replace("\n", " ").contains(
    "Promise broken: Ada envies Ben, 100 points to 0, and still would without Album, at 50 to 0."
  )
  expect terminal.press(down).contains("Promise broken")
  expect not terminal.press("u").contains("Promise broken")
}

test "a swap from any row of a set moves all of it" {
  var terminal = with_proposal()
  screen = terminal.press("t{down}{down}ts{down}s")
  expect screen.contains("┌ Album 50c [10] Ben\n└ Locket 30c [5] Ben\nPortrait [20] 45c Ada\n")
}

test "a swap needs a division, and two different holders" {
  var undivided = with_names(), terminal = with_proposal()
  expect undivided.press(each("s", "g", "e", "l")).contains("Nothing has been divided yet.")
  expect terminal.press("s{down}{down}s").contains("Nothing was swapped")
}

test "a half-made swap outlasts points that are refused" {
  var terminal = showing(table_in(example))
  expect terminal.press("ps{down}{down}99\r").contains("Ada has only 5 points to put here.")
  screen = terminal.press("s").replace("\n", " ")
  expect screen.contains(
    "Wedding album, 1952 (set of 2) goes to Ben, and Grandpa's navy album goes to Ada."
  )
  expect screen.contains("Promise broken: Ada envies Dev, 25 points to 5")
}

type Keys = List<u8> where it.size <= 60

test "whatever is pressed, the screen says that the promise is broken just when it is" (
  choices: Keys,
) {
  var terminal = with_proposal()
  for choice in choices {
    // Half of the keys move lots about, which random keys would seldom get round to.
    by_hand = [down, up, left, right, "g", "g", "s", "{down}g"]
    events = terminal.session.active_events()
    if choice % 2 == 0 {
      terminal.session.send_keys(by_hand[choice / 2 % by_hand.size])
    } else {
      terminal.session.send_event(events[choice / 2 % events.size])
    }

    screen = terminal.press("")
    if terminal.state.question is not none or terminal.state.page is not none { continue }
    expect screen.contains("Promise broken") == is_promise_broken(terminal.state.family)
  }
}

test "the envy page explains each case, with broken promises first" {
  var terminal = with_proposal()
  expect terminal.press("e").contains("Every cousin likes their own share")
  screen = terminal.press("s{end}se").replace(" │\n│", "")
  expect screen.contains(
    "* Ada envies Ben, 70 points to 30, but wouldn't without Album, at 20 to 30."
  )

  // Cleo wants both of Ben's lots, and has none.
  _ = terminal.press("qACleo\r\r{home}50\r50e")
  page = terminal.state.page else panic("it's open")
  expect page.paragraphs.size == 2
    and page.paragraphs[0].starts_with("! Promise broken: Cleo envies Ben")
  expect terminal.press(escape).contains("Goes to")
}

test "the help page scrolls to its end, and keys don't reach the table behind it" {
  var terminal = with_names()
  expect terminal.press("?x").contains("Arrows move")
  expect terminal.press(end).contains("q quit")
  expect terminal.press("q").contains("Album") and not terminal.session.has_quit()
}

test "the help page lists the table's keys in a fixed order" {
  var terminal = Terminal.new()
  _ = terminal.press("?")
  lines = (terminal.state.page else panic("it's open")).paragraphs
  first = lines.find_where(line => line.starts_with("Arrows")) else panic("no arrows")
  expect lines[first..].map(line => line.cut(' ').0).join(" ")
    == "Arrows 0-9 Delete Esc o i A a R r X x + - t T m p s g e c l u ? q"
  expect lines[first + 4..first + 6] == [
    "o       write a private score sheet for each cousin, in score-sheets",
    "i       read this cousin's score sheet, from returned-sheets",
  ]
}

test "only the lists offer to be written" {
  var terminal = with_proposal()
  expect terminal.press("l").contains("↑↓ scroll w write them to packing-lists.txt Esc back")
  expect terminal.press("q?").contains("↑↓ scroll Esc back")
}

test "hints lead from an empty table to a proposal" {
  var terminal = Terminal.new()
  expect terminal.press("").contains("Press A to add the cousins.")
  expect terminal.press("AAda\rBen\r\r").contains("Press a to add the albums")
  expect terminal.press("aAlbum\r\r").contains("Type Ben's points")
  expect terminal.press("100\r").contains("Move to Ada's column")
  expect terminal.press("{left}100\r").contains("Press p for a proposal.")
  expect terminal.press("t").contains("Press t on what belongs with Album")
}

test "every key is safe on an empty table" {
  var terminal = Terminal.new()
  _ = terminal.press(each("", "AAda\r\r", "aAlbum\r\r"))
  for event in terminal.session.active_events() {
    var other = Terminal.new()
    other.state = terminal.state
    other.session.send_event(event)
    expect other.press("").contains("Dividing the Family Albums")
  }
}

test "a screen of any size can be drawn" (columns: u8, rows: u8) {
  var terminal = with_proposal()
  terminal.session.resize((Int(columns), Int(rows)))
  for keys in ["s{end}s", "e", "q?", "qa"] {
    _ = terminal.press(keys)
    expect terminal.frame().rows == rows
  }
}

test "copies are asked for and turned down in the table, and show in the lists" {
  var terminal = with_proposal()
  expect terminal.press("c").contains("Ada gets the original of Album.")
  expect terminal.press("{down}c").contains("Portrait 20 [45] Ben")
  expect terminal.press("{end}c").contains("Photo ·c [40] Ben")
  expect terminal.press("l").replace(" ┃", "").contains("│ Copies │\n│ [ ] Photo │\n│ │")
}

test "a copy stays turned down when its points are cleared and entered again" {
  var terminal = showing(table_in(example))
  expect terminal.press("p{down}{down}").contains("Grandpa's navy album 5c [45]")
  expect terminal.press("c{delete}5\rp").contains("Grandpa's navy album 5 [45]")
  list = packing.pages(terminal.state.family)[0]
  expect list.starts_with("Packing list for Ada") and not list.contains("navy album")
}

test "the lists open at their warning, wherever they were last scrolled to" {
  var terminal = with_proposal()
  for keys in ["l", end, "q", "ACleo\r\r"] { _ = terminal.press(keys) }
  expect terminal.press("l").contains("! Cleo has 100 points left.")
}

test "names that are cut short in the table are spelled out below it" {
  var terminal = with_proposal()
  screen = terminal.press("Rlheid-Marguerite\r{right}")
  expect screen.contains("Keepsakes Adalheid-… Ben")
  expect screen.contains("Album goes to Adalheid-Marguerite. Ben values it at 10.")
  expect terminal.press("t{down}t{escape}")
    .contains("Portrait goes to Adalheid-Marguerite. Ben values its set at 55.")
  expect terminal.press("X{right}").contains("Adalheid-Marguerite values Portrait at 20.")
}

type CousinCount = Int where 1 <= it <= 14
type LotCount = Int where 1 <= it <= 20

test "on any table, the verdict and the envy page say what a plain model does" (
  seed: Int,
  cousins: CousinCount,
  lots: LotCount,
) {
  family = drawn_family(seed, cousins, lots)
  broken = envy_sentences(family, breaks_promise: true)
  kept = envy_sentences(family, breaks_promise: false)

  var terminal = showing(family)
  screen = terminal.press("").replace("\n", " ")
  expect screen.contains("Promise broken") == not broken.is_empty()
  expect screen.contains("Promise kept") == (broken.is_empty() and not kept.is_empty())
  expect screen.contains("Nobody envies anybody") == (broken.is_empty() and kept.is_empty())
  if broken.size == 1 { expect screen.contains("! Promise broken: {broken[0]}") }
  if broken.size > 1 {
    expect screen.contains("! Promise broken {broken.size} times: {broken[0]}")
  }

  _ = terminal.press("e")
  expect (terminal.state.page?.paragraphs else [])
    == broken.map(each => "! Promise broken: {each}") + kept.map(each => "* {each}")
}

test "on any table, the lists on the screen are those that are printed" (
  seed: Int,
  cousins: CousinCount,
  lots: LotCount,
) {
  var terminal = showing(drawn_family(seed, cousins, lots))
  _ = terminal.press("l")
  page = terminal.state.page else panic("it's open")
  expect page.paragraphs.join("\n") + "\n"
    == packing.printout(terminal.state.family).replace("\x0c", "\n\n")
}

type Width = Int where 50 <= it <= 130
type Height = Int where 14 <= it <= 40

test "wherever any table is scrolled to, each figure is under the right names" (
  seed: Int,
  cousins: CousinCount,
  lots: LotCount,
  size: (Width, Height),
  cursor: (u8, u8),
) {
  var terminal = showing(drawn_family(seed, cousins, lots), size.0, size.1)
  terminal.state.move_by(cursor.0 % terminal.state.family.places().size, cursor.1 % cousins)
  expect_true_figures(edit terminal)
}

test "the figures stay under the right names as the cursor crosses a large table" {
  var terminal = showing(drawn_family(1, 14, 20))
  for _ in 0..14 {
    expect_true_figures(edit terminal)
    _ = terminal.press(right + down.repeat(3))
  }

  screen = terminal.press("")
  expect screen.contains("‹") and screen.contains("-14 of 14") and not screen.contains("to C0 ")
}

type SmallWidth = Int where 20 <= it <= 80
type SmallHeight = Int where 4 <= it <= 24

test "a broken promise is pointed out on a small screen too" (
  columns: SmallWidth,
  rows: SmallHeight,
  has_hint: Bool,
) {
  var terminal = with_proposal()
  _ = terminal.press("s{end}s{up}{right}g")
  if has_hint { _ = terminal.press("-") }
  terminal.session.resize((Int(columns), Int(rows)))
  expect terminal.press("").contains("! Promise broken")
}

test "keepsakes whose names differ only where they're cut short can be told apart" {
  var terminal = Terminal.new()
  for number in 1..=8 { _ = terminal.press("ACousin {number}\r\r") }
  _ = terminal.press("aPhotographs from the farm, 1951\rPhotographs from the farm, 1952\r\r")
  expect terminal.press("").contains("farm, 1952") and terminal.press(up).contains("farm, 1951")
}

type Stage = divided | undivided | tying | swapping

test "at any stage, the cell under the cursor has its keepsake and its cousin named in full" (
  seed: Int,
  cousins: CousinCount,
  lots: LotCount,
  stage: Stage,
  cursor: (u8, u8),
) {
  var family = drawn_family(seed, cousins, lots)
  for cousin in 0..cousins {
    family.rename_cousin(cousin, Name("Second cousin once removed {cousin}x"))
  }

  for row, place in family.places() {
    family.rename_keepsake(place, Name("Photographs from the farm and the seaside, part {row}x"))
  }

  if stage is :undivided {
    family.add_cousin("Gone")
    family.give(0, cousins)
    family.remove_cousin(cousins)
    expect not family.is_divided()
  }

  var terminal = showing(family)
  if stage is :tying { _ = terminal.press("t") }
  if stage is :swapping { _ = terminal.press("s") }
  (row, column) = (cursor.0 % family.places().size, cursor.1 % cousins)
  terminal.state.move_by(row, column)

  screen = terminal.press("").replace("\n", " ")
  expect screen.contains("Photographs from the farm and the seaside, part {row}x")
  expect screen.contains("Second cousin once removed {column}x")
}
