// These tests sort the table in whole copies of the program, on a simulated machine.
import server/scenarios { HostProcess, write_file }
import ./keyboard { alt, end, escape, home, left, right }
import ./machine { file_text, open_table, press, saved_table, start_program }
import ./main
import ./samples { example }

const small_table = `
  {"cousins": ["Ada", "Ben"], "lots": [
    {"keepsakes": [{"name": "Letters", "marks": [{"points": 10}, {"points": 0}]}]},
    {"keepsakes": [
      {"name": "Volume 1", "marks": [{"points": 20}, {"points": 10}]},
      {"name": "Volume 2", "marks": [{"points": 5}, {"points": 30}]}]},
    {"keepsakes": [{"name": "Portrait", "marks": [{"points": 50}, {"points": 10}]}]},
    {"keepsakes": [{"name": "Slides", "marks": [{"points": 0}, {"points": 0}]}]},
    {"keepsakes": [{"name": "Tintype", "marks": [{"points": 15}, {"points": 50}]}]}]}
  `

// Returns the part of the screen that says what each share is worth.
fn shares(screen: Str) -> Text {
  rest = screen.cut_text("Each share's worth").1 else panic("no shares in {screen}")
  rest.cut_text("Promise").0
}

test "in the example, m moves just two rows, and one u puts them back" with scenarios {
  scenarios.run(main.main, autostart: false, () => {
    app = open_table(example)
    before = press(app, "p{end}{right}{right}")
    proposed = saved_table()
    var lots = copy proposed.lots
    expect lots[6].keepsakes[0].name == "School photographs"
    lots.swap(6, 7)

    after = press(app, "m")
    expect after.contains("The most wanted are now first.") and shares(after) == shares(before)
    expect saved_table().lots == lots
    expect press(app, escape)
      .contains("Wedding album, 1952 goes to Ada. Cleo values its set at 50.")

    expect press(app, "m").contains("already in that order") and saved_table().lots == lots
    expect press(app, "u").contains("Undone.")
      and saved_table() == proposed
      and proposed.is_divided()
  })
}

test "the sorted order is still there when the file is opened again" with scenarios {
  scenarios.run(main.main, autostart: false, () => {
    app = open_table(small_table)
    app.type_text("mq")
    expect app.wait_for_exit(10s) == 0 and not saved_table().is_divided()
    expect press(start_program(), "").contains(
      "┌ Volume 1 20 10 └ Volume 2 5 30 Tintype 15 50 Portrait 50 10 Letters 10 · Slides · ·"
    )
  })
}

test "sorting changes no sheet, and one from before still reads true" with scenarios {
  scenarios.run(main.main, autostart: false, () => {
    app = open_table(small_table)
    expect press(app, "omo").contains("score-sheets/2.")
    expect file_text("score-sheets/2/1-Ada.txt").lines().filter(line => line.starts_with("[")) == [
      "[10] Letters",
      "[50] Portrait",
      "[ ] Slides",
      "[15] Tintype",
      "[20] Volume 1",
      "[5] Volume 2",
    ]

    sorted = saved_table()
    write_file("returned-sheets/ada.txt", file_text("score-sheets/1/1-Ada.txt"))
    expect press(app, "i").contains("which changes nothing") and saved_table() == sorted
  })
}

// Ada has given these points to Letters, Slides, Portrait and Tintype, and Ben hasn't scored yet.
fn scored_by_ada(points: [Int]) -> HostProcess {
  app = open_table(`{"cousins": [], "lots": []}`)
  _ = press(app, "AAda\rBen\r\raLetters\rSlides\rPortrait\rTintype\r\r{home}{left}")
  for given in points { _ = press(app, "{given}\r") }
  app
}

test "Ben's sheet is in the same order, whatever Ada wants and however it's sorted" with scenarios {
  scenarios.run(main.main, autostart: false, () => {
    app = scored_by_ada([10, 0, 60, 30])
    expect press(app, "omo").contains("Portrait 60 · Tintype 30 · Letters 10 · Slides · ·")
    sheet = file_text("score-sheets/2/2-Ben.txt")
    expect sheet.lines().filter(line => line.starts_with("["))
      == ["[ ] Letters", "[ ] Portrait", "[ ] Slides", "[ ] Tintype"]

    // The third comes from a file that's already sorted.
    _ = press(start_program(), "o")
    _ = press(scored_by_ada([60, 30, 0, 10]), "mo")
    for folder in 1..=4 { expect file_text("score-sheets/{folder}/2-Ben.txt") == sheet }
  })
}

test "Ben's spare point goes to the first on his sheet, and not to Ada's favorite" with scenarios {
  keys = each("", "m")
  scenarios.run(main.main, autostart: false, () => {
    app = scored_by_ada([10, 0, 60, 30])
    write_file("returned-sheets/ben", "Score sheet for Ben\n[1] Tintype\n[1] Portrait\n[1] Letters")
    screen = press(app, "{keys}{right}i")
    for row in ["Letters 10 34", "Portrait 60 33", "Tintype 30 33"] { expect screen.contains(row) }
  })
}

test "m doesn't sort from a name or a page, or with Alt" with scenarios {
  keys = each("am", "?m", "{alt}m")
  scenarios.run(main.main, autostart: false, () => {
    _ = press(open_table(small_table), keys)
    expect file_text("family.json") == small_table
  })
}
