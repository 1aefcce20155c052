// These tests send score sheets through whole copies of the program, on a simulated machine.
import system { FakeDisk }
import extra/tui
import server/scenarios { HostProcess, read_file, set_disk_fault, start_command, wait, write_file }
import ./family { Family }
import ./main
import ./table_file

const down = "\x1b[B"
const right = "\x1b[C"
const delete = "\x1b[3~"
const example: [u8] = embed "../example/family.json"

// Types the keys, and returns the words on the screen, with a space between each.
fn press(app: HostProcess, keys: Str) -> Text {
  app.type_text(keys)
  wait(1s)
  var pane = tui.Pane.new(80, 24, 0)
  _ = pane.push(app.terminal_output().bytes)
  pane.frame(0).text().words().list().join(" ")
}

fn open_table() -> HostProcess {
  app = start_command("family.json", has_terminal: true)
  expect press(app, "").contains("Family Albums")
  app
}

fn proposed_example() -> HostProcess {
  write_file("family.json", example)
  app = open_table()
  expect press(app, "p").contains("the program's proposal")
  app
}

fn contents(path: Str) -> Text { read_file(path) else panic("there's no {path}") }

fn saved() -> Family {
  text = contents("family.json")
  with Fs, Disk, FileInfo, FileControl = FakeDisk.new() {
    Fs.files["copy.json"] = text.into_bytes()
    table_file.open("copy.json").1
  }
}

// Returns the example's four sheets.
fn sent(folder: Int) -> List<Text> {
  ["1-Ada", "2-Ben", "3-Cleo", "4-Dev"].map(name => contents("score-sheets/{folder}/{name}.txt"))
}

test "Ben's sheet has his own points, and nothing that the others do shows in it" with scenarios {
  scenarios.run(main.main, autostart: false, () => {
    app = proposed_example()
    expect press(app, "o").contains("score-sheets/1.")
    first = sent(1)
    expect first[1].lines().filter(line => not line.is_blank() and not line.starts_with("#"))[..5]
      == [
        "Score sheet for Ben",
        "[10] Wedding album, 1952",
        "[5] Wedding portrait",
        "[45] Grandpa's navy album",
        "[ ] Oil portrait of Great-aunt Rose",
      ]

    _ = press(app, "{delete}{right}{right}c\x1b[D{down.repeat(4)}g")
    expect saved().lots[3].holder == 1
    expect press(app, "o").contains("score-sheets/2.")
    second = sent(2)
    expect second[0].contains("[ ] Wedding album") and second[2].contains("[30 no copy] Wedding")
    expect second[1] == first[1] and sent(1) == first
  })
}

test "there are no sheets without both cousins and keepsakes" with scenarios {
  keys = each("", "AAda\r\r", "aAlbum\r\r")
  scenarios.run(main.main, autostart: false, () => {
    app = open_table()
    expect press(app, "{keys}o").contains("There are no sheets to write.")
    expect press(app, "ABen\r\raPhoto\r\ro").contains("score-sheets/1.")
  })
}

test "an o in a number, in a name or on a page writes no sheets" with scenarios {
  keys = each("4o\r", "ao", "?o", "lo")
  scenarios.run(main.main, autostart: false, () => {
    app = proposed_example()
    before = saved()
    _ = press(app, keys)
    expect read_file("score-sheets/1/1-Ada.txt") is none and saved() == before
  })
}

test "it says so if the sheets can't be written" with scenarios {
  is_full = each(false, true)
  scenarios.run(main.main, autostart: false, () => {
    app = proposed_example()
    if is_full { set_disk_fault(:full) } else { write_file("score-sheets", "shopping list") }
    expect press(app, "o").contains(`Couldn't write the sheets: "score-sheets`)
    if not is_full { expect contents("score-sheets") == "shopping list" }
  })
}

test "runs that send at once each get a folder of their own" with scenarios {
  scenarios.run(main.main, autostart: false, () => {
    write_file("family.json", example)
    apps = [open_table(), open_table(), open_table()]
    set_disk_fault(:slow(100ms))
    for app in apps { app.type_text("o") }
    wait(10s)
    for folder in 1..=3 {
      expect apps.count(app => press(app, "").contains("in score-sheets/{folder}.")) == 1
      expect sent(folder) == sent(1)
    }
  })
}
