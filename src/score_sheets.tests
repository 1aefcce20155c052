// These tests send score sheets with o and read them back with i, mostly in whole copies of the
// program, on a simulated machine. A sheet's own text is tested in sheet.tests.
import server/scenarios {
  HostProcess, read_file, read_file_bytes, set_disk_fault, wait, write_file,
}
import ./fake_screen { Terminal, showing, with_names }
import ./family { Family, gets_copy }
import ./keyboard { alt, delete, down, home, left, right, up }
import ./machine { file_text, open_table, press, saved_table, start_program }
import ./main
import ./samples { drawn_family, example, small_table }

fn proposed_example() -> HostProcess {
  app = open_table(example)
  expect press(app, "p").contains("the program's proposal")
  app
}

// Returns the example's four sheets.
fn sent(folder: Int) -> List<Text> {
  ["1-Ada", "2-Ben", "3-Cleo", "4-Dev"].map(name => file_text("score-sheets/{folder}/{name}.txt"))
}

test "Ben's sheet has his own points, and nothing that the others do shows in it" with scenarios {
  scenarios.run(main.main, autostart: false, () => {
    app = proposed_example()
    expect press(app, "o").contains("score-sheets/1.")
    first = sent(1)
    expect first[1].lines().filter(line => not line.is_blank() and not line.starts_with("#"))[..5]
      == [
        "Score sheet for Ben",
        "[5] Christmas slides",
        "[20] Farm photographs",
        "[45] Grandpa's navy album",
        "[ ] Oil portrait of Great-aunt Rose",
      ]

    _ = press(app, "{delete}{right}{right}c{left}{down.repeat(4)}g")
    expect saved_table().lots[3].holder == 1
    expect press(app, "o").contains("score-sheets/2.")
    second = sent(2)
    expect second[0].contains("[ ] Wedding album") and second[2].contains("[30 no copy] Wedding")
    expect second[1] == first[1] and sent(1) == first

    before = file_text("family.json")
    write_file("returned-sheets/2-Ben.txt", second[1])
    expect press(app, "i").contains("Read Ben's sheet from 2-Ben.txt, which changes nothing.")
    expect file_text("family.json") == before
  })
}

test "sheets are alphabetical, with each set where its first keepsake belongs" with scenarios {
  scenarios.run(main.main, autostart: false, () => {
    app = open_table(example)
    _ = press(app, "adiary\r\r{home}{down.repeat(6)}t{up}to")
    before = saved_table()
    for cousin, sheet in sent(1) {
      lines = sheet.lines().filter(line => line.starts_with("["))
      expect lines.map(line => line.cut_text("] ").1 else "") == [
        "Christmas slides",
        "diary",
        "Farm photographs",
        "Grandpa's navy album",
        "Oil portrait of Great-aunt Rose",
        "School photographs",
        "Tintype of the twins",
        "Seaside album, 1961",
        "Unknown man with a bicycle",
        "Wedding album, 1952",
        "Wedding portrait",
      ]

      write_file("returned-sheets/{cousin}", sheet)
      expect press(app, "i")
        .contains("{before.cousins[cousin]}'s sheet from {cousin}, which changes")
      expect saved_table() == before
      _ = press(app, right)
    }
  })
}

test "beyond plain letters, a sheet's order and its ties in scaling follow Unicode" with scenarios {
  scenarios.run(main.main, autostart: false, () => {
    app = start_program()
    _ = press(app, "AAda\r\raPhoto 2\rZither\rÉtude\rPhotos\rPhoto 10\r\ro")
    expect file_text("score-sheets/1/1-Ada.txt").lines().filter(line => line.starts_with("["))
      == ["[ ] Photo 10", "[ ] Photo 2", "[ ] Photos", "[ ] Zither", "[ ] Étude"]

    write_file("returned-sheets/ada", "Score sheet for Ada\n[1] Étude\n[1] Photo 2\n[1] Photo 10")
    expect press(app, "i").contains("Photo 2 33 Zither · Étude 33 Photos · Photo 10 34")
  })
}

test "sorting changes no sheet, and one from before still reads true" with scenarios {
  scenarios.run(main.main, autostart: false, () => {
    app = open_table(small_table)
    expect press(app, "omo").contains("score-sheets/2.")
    expect file_text("score-sheets/2/1-Ada.txt").lines().filter(line => line.starts_with("[")) == [
      "[10] Letters",
      "[50] Portrait",
      "[ ] Slides",
      "[15] Tintype",
      "[20] Volume 1",
      "[5] Volume 2",
    ]

    sorted = saved_table()
    write_file("returned-sheets/ada.txt", file_text("score-sheets/1/1-Ada.txt"))
    expect press(app, "i").contains("which changes nothing") and saved_table() == sorted
  })
}

// Ada has given these points to Letters, Slides, Portrait and Tintype, and Ben hasn't scored yet.
fn scored_by_ada(points: [Int]) -> HostProcess {
  app = open_table(`{"cousins": [], "lots": []}`)
  _ = press(app, "AAda\rBen\r\raLetters\rSlides\rPortrait\rTintype\r\r{home}{left}")
  for given in points { _ = press(app, "{given}\r") }
  app
}

test "Ben's sheet is in the same order, whatever Ada wants and however it's sorted" with scenarios {
  scenarios.run(main.main, autostart: false, () => {
    app = scored_by_ada([10, 0, 60, 30])
    expect press(app, "omo").contains("Portrait 60 · Tintype 30 · Letters 10 · Slides · ·")
    sheet = file_text("score-sheets/2/2-Ben.txt")
    expect sheet.lines().filter(line => line.starts_with("["))
      == ["[ ] Letters", "[ ] Portrait", "[ ] Slides", "[ ] Tintype"]

    // The third comes from a file that's already sorted.
    _ = press(start_program(), "o")
    _ = press(scored_by_ada([60, 30, 0, 10]), "mo")
    for folder in 1..=4 { expect file_text("score-sheets/{folder}/2-Ben.txt") == sheet }
  })
}

test "Ben's spare point goes to the first on his sheet, and not to Ada's favorite" with scenarios {
  keys = each("", "m")
  scenarios.run(main.main, autostart: false, () => {
    app = scored_by_ada([10, 0, 60, 30])
    write_file("returned-sheets/ben", "Score sheet for Ben\n[1] Tintype\n[1] Portrait\n[1] Letters")
    screen = press(app, "{keys}{right}i")
    for row in ["Letters 10 34", "Portrait 60 33", "Tintype 30 33"] { expect screen.contains(row) }
  })
}

test "there are no sheets without both cousins and keepsakes" with scenarios {
  keys = each("", "AAda\r\r", "aAlbum\r\r")
  scenarios.run(main.main, autostart: false, () => {
    app = start_program()
    expect press(app, "{keys}o").contains("There are no sheets to write.")
    expect press(app, "ABen\r\raPhoto\r\ro").contains("score-sheets/1.")
  })
}

test "an o in a number, in a name, on a page or with Alt writes no sheets" with scenarios {
  keys = each("4o\r", "ao", "?o", "lo", "{alt}o")
  scenarios.run(main.main, autostart: false, () => {
    app = proposed_example()
    before = saved_table()
    _ = press(app, keys)
    expect read_file("score-sheets/1/1-Ada.txt") is none and saved_table() == before
  })
}

test "it says so if the sheets can't be written" with scenarios {
  is_full = each(false, true)
  scenarios.run(main.main, autostart: false, () => {
    app = proposed_example()
    if is_full { set_disk_fault(:full) } else { write_file("score-sheets", "shopping list") }
    expect press(app, "o").contains(`Couldn't write the sheets: "score-sheets`)
    if not is_full { expect file_text("score-sheets") == "shopping list" }
  })
}

test "runs that send at once each get a folder of their own" with scenarios {
  scenarios.run(main.main, autostart: false, () => {
    write_file("family.json", example)
    apps = [start_program(), start_program(), start_program()]
    set_disk_fault(:slow(100ms))
    for app in apps { app.type_text("o") }
    wait(10s)
    for folder in 1..=3 {
      expect apps.count(app => press(app, "").contains("in score-sheets/{folder}.")) == 1
      expect sent(folder) == sent(1)
    }
  })
}

fn points(cousin: Size) -> List<Int> { saved_table().column(cousin).map(mark => Int(mark.points)) }

fn copies(cousin: Size) -> List<Text> {
  saved_table().lots.flat_map(lot => {
    lot.keepsakes.filter(each => gets_copy(lot, each, cousin)).map(each => Text(each.name))
  })
}

test "Dev's numbers are scaled, and the first on his sheet gets the odd point" with scenarios {
  scenarios.run(main.main, autostart: false, () => {
    app = proposed_example()
    before = saved_table()
    write_file(
      "returned-sheets/dev",
      """
        Score sheet for Dev
        [copy] Unknown man with a bicycle
        [2] Christmas slides
        [ ] School photographs
        [ ] Tintype of the twins
        [ ] Seaside album, 1961
        [2] Farm photographs
        [2 no copy] Oil portrait of Great-aunt Rose
        [ ] Grandpa's navy album
        [ ] Wedding portrait
        [ ] Wedding album, 1952
        """,
    )

    screen = press(app, "{right.repeat(3)}i")
    expect screen.contains("Read Dev's sheet from dev. Its numbers came to 6, and were scaled")
    expect not screen.contains("Left out") and screen.contains("to Dev 0 0 33 [67]")
    expect points(3) == [0, 0, 0, 33, 33, 0, 0, 0, 34, 0]
      and saved_table().holders() == before.holders()
    expect copies(3) == ["Unknown man with a bicycle"]
  })
}

test "Ben's short reply breaks the promise, until one u undoes it" with scenarios {
  scenarios.run(main.main, autostart: false, () => {
    app = proposed_example()
    _ = press(app, "{right}{down.repeat(4)}c")
    before = saved_table()
    lines = [
      "\u{feff}score sheet for BEN",
      "[50] farm photographs",
      "[ 30 ]  CHRISTMAS SLIDES",
      "[20] Seaside album, 1961",
      "",
    ]
    write_file("returned-sheets/reply.txt", lines.join("\r\n"))

    screen = press(app, "i")
    expect screen.contains(
      "Read Ben's sheet from reply.txt. Left out, so given 0: Wedding album, 1952; Wedding portrait; "
        + "Grandpa's navy album; Oil portrait of Great-aunt Rose; Tintype of the twins; "
        + "School photographs; Unknown man with a bicycle."
    )
    expect screen.contains("Promise broken: Ben envies Dev, 100 points to 0")
    expect points(1) == [0, 0, 0, 0, 50, 20, 0, 0, 30, 0]
    expect copies(1) == ["Seaside album, 1961", "Christmas slides"]
    expect press(app, "u").contains("Promise kept") and saved_table() == before
  })
}

test "Cleo gets a copy of what shrinks to 0, unless she turns it down" with scenarios {
  (rest, expected, has_copy) = each(
    ("[1] Farm photographs", [50, 0, 0, 50, 0], true),
    ("[1 no copy] Farm photographs", [50, 0, 0, 50, 0], false),
    ("[1] Farm photographs\n[100] Wedding portrait", [33, 33, 0, 33, 1], true),
  )

  scenarios.run(main.main, autostart: false, () => {
    app = proposed_example()
    write_file(
      "returned-sheets/cleo",
      "Score sheet for Cleo\n[100] Wedding album, 1952\n[100] Oil portrait of Great-aunt Rose\n{rest}",
    )

    screen = press(app, "{right}{right}i")
    expect screen.contains("Shrank to 0: Farm photographs.") == (expected[4] == 0)
    expect points(2)[..5] == expected and copies(2).has("Farm photographs") == has_copy
  })
}

test "a line that doesn't fit refuses the whole sheet, and is pointed out" with scenarios {
  (line, problem) = each(
    ("[2.5] Christmas slides", "brackets can hold only"),
    ("[101] Christmas slides", "brackets can hold only"),
    ("[5 maybe] Christmas slides", "brackets can hold only"),
    ("40 Christmas slides", "a line needs brackets"),
    ("[ ] FARM PHOTOGRAPHS", "Farm photographs is listed twice."),
    ("[10] Letters", "Letters isn't in the table."),
    ("[copy] Letters", "Letters isn't in the table."),
  )

  scenarios.run(main.main, autostart: false, () => {
    app = proposed_example()
    before = saved_table()
    write_file("returned-sheets/ada.txt", "Score sheet for Ada\n[60] Farm photographs\n{line}\n")
    expect press(app, "i").contains("Refused ada.txt, line 3: {problem}")
      and saved_table() == before
  })
}

test "empty brackets excuse an unknown name, but don't fill in a sheet" with scenarios {
  scenarios.run(main.main, autostart: false, () => {
    app = proposed_example()
    before = saved_table()
    write_file("returned-sheets/ada.txt", "Score sheet for Ada\n[ ] Farm photographs\n[ ] Letters")
    expect press(app, "i").contains("Refused ada.txt: it's not filled in")
      and saved_table() == before

    write_file("returned-sheets/ada.txt", "Score sheet for Ada\n[60] Farm photographs\n[ ] Letters")
    expect press(app, "i").contains("came to 60") and points(0) == [0, 0, 0, 0, 100, 0, 0, 0, 0, 0]
  })
}

test "a number or a remark beside the brackets refuses the sheet" with scenarios {
  (lines, number) = each(
    ("[5] Wedding portrait\n[ ] 40 Farm photographs", 3),
    ("[5] Wedding portrait\n[ ] farm photographs 40", 3),
    ("[5] Wedding portrait\n[0] Farm photographs - copy please", 3),
    ("[ ] 40 Farm photographs", 2),
  )

  scenarios.run(main.main, autostart: false, () => {
    app = proposed_example()
    before = saved_table()
    write_file("returned-sheets/ada.txt", "Score sheet for Ada\n{lines}\n")
    screen = press(app, "i")
    expect screen.contains("Refused ada.txt, line {number}: Farm photographs ")
      and saved_table() == before
    expect screen.contains("Numbers go inside the brackets")
  })
}

test "an unknown name is still skipped if it holds no keepsake that's left out" with scenarios {
  (lines, row) = each(
    ("[5] Wedding portrait\n[ ] Letters, 1940", 1),
    ("[5] Farm photographs\n[ ] More farm photographs", 4),
    ("[ ] More farm photographs\n[5] Farm photographs", 4),
  )

  scenarios.run(main.main, autostart: false, () => {
    app = proposed_example()
    write_file("returned-sheets/ada.txt", "Score sheet for Ada\n{lines}\n")
    expect press(app, "i").contains("Read Ada's sheet") and points(0)[row] == 100
  })
}

test "a sheet is read only if its cousin has just one, and no file is touched" with scenarios {
  scenarios.run(main.main, autostart: false, () => {
    app = proposed_example()
    before = saved_table()
    expect press(app, "i").contains("There's no sheet for Ada in returned-sheets. s swap")

    files: List<(Text, List<u8>)> = [
      ("first.txt", concat(["Score sheet for Ada\n[1] Farm photographs"])),
      ("second.txt", concat(["Score sheet for ADA\n[1] Christmas slides"])),
      ("third.txt", concat(["Score sheet for Ben\n[1] Christmas slides"])),
      ("us.jpg", [0xff, 0xd8, 0xff, 0xe0, 0x00, 0x10]),
    ]

    for (name, bytes) in files { write_file("returned-sheets/{name}", bytes) }
    expect press(app, "i").contains("none was read: first.txt; second.txt.")
      and saved_table() == before
    expect press(app, "{right}i").contains("Read Ben's sheet from third.txt.")
      and points(1)[8] == 100
    expect press(app, "{right}i")
      .contains("There's no sheet for Cleo in returned-sheets. Couldn't be read as text: us.jpg.")
    for (name, bytes) in files { expect read_file_bytes("returned-sheets/{name}") == bytes }
  })
}

test "it says so if there's no cousin to read for, or the folder can't be read" with scenarios {
  scenarios.run(main.main, autostart: false, () => {
    write_file("returned-sheets", "shopping list")
    app = start_program()
    expect press(app, "i").contains("Add a cousin first.")
    expect press(app, "AAda\r\ri").contains(`Couldn't look for a sheet: "returned-sheets`)
  })
}

test "an i in a number, in a name, on a page or with Alt reads no sheet" with scenarios {
  keys = each("2i\r", "ai", "?i", "li", "{alt}i")
  scenarios.run(main.main, autostart: false, () => {
    app = proposed_example()
    before = saved_table()
    write_file("returned-sheets/ada.txt", "Score sheet for Ada\n[60] Farm photographs")
    _ = press(app, keys)
    expect saved_table() == before
  })
}

test "names that look like paths or like parts of a sheet go out and come back" with scenarios {
  scenarios.run(main.main, autostart: false, () => {
    app = start_program()
    _ = press(app, "A../Zoë\rA/B\rA_B\r\ra[1] # copy\r# 2\rScore sheet for A/B\r\r")
    for keys in ["100{left}", "{home}60\r40{left}", "{home}1\r2\r97c"] { _ = press(app, keys) }
    before = saved_table()
    expect [0, 1, 2].all(cousin => before.points_left(cousin) == 0)

    _ = press(app, "o")
    files = ["1-.._Zoë.txt", "2-A_B.txt", "3-A_B.txt"]
    for file in files {
      write_file("returned-sheets/{file}", file_text("score-sheets/1/{file}"))
    }

    for cousin, file in files {
      expect press(app, "i")
        .contains("{before.cousins[cousin]}'s sheet from {file}, which changes nothing")
      expect saved_table() == before
      _ = press(app, right)
    }
  })
}

// Reads a sheet for C0 that lists only three of the keepsakes.
fn with_long_report(family: Family) -> Terminal {
  var terminal = showing(family)
  sheet = "Score sheet for C0\n[100] K0\n[100] K1\n[1] K2"
  terminal.disk.files["returned-sheets/reply.txt"] = copy sheet.bytes
  _ = terminal.press("i")
  terminal
}

test "a long report on a sheet scrolls to every name, and one u undoes the reading" {
  family = drawn_family(1, 3, 60)
  var terminal = with_long_report(family)
  var seen = terminal.press("")
  expect seen.contains("Read C0's sheet from reply.txt.") and seen.contains("came to 201")
  expect seen.replace(" ┃", "").contains("│ Shrank to 0: │\n│ K2 │\n│ Left out")

  for _ in family.places() { seen.add(terminal.press(down)) }
  for row in 3..family.places().size { expect seen.contains("│ K{row} ") }
  expect terminal.state.family != family
  expect terminal.press("u").contains("Undone.") and terminal.state.family == family
}

test "a sheet that's read again says that it changes nothing, and its page offers no undo" {
  family = with_long_report(drawn_family(1, 3, 60)).state.family
  var terminal = with_long_report(family)
  screen = terminal.press("u")
  expect screen.contains("which changes nothing") and not screen.contains("u undo")
  expect terminal.press("qu").contains("nothing to undo") and terminal.state.family == family
}

test "the help has both keys for score sheets" {
  var terminal = with_names()
  screen = terminal.press("?")
  expect screen.contains("o write a private score sheet")
    and screen.contains("i read this cousin's")
}
