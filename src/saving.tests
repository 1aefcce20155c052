// These tests run whole copies of the program on a simulated machine, to kill them and race them.
import extra/tui
import server/scenarios {
  HostProcess, becomes_true, power_loss, read_file, set_disk_fault, start_command,
}
import ./main

fn screen(app: HostProcess) -> Text {
  var pane = tui.Pane.new(80, 24, 0)
  _ = pane.push(app.terminal_output().bytes)
  pane.frame(0).text()
}

// Types the keys, and waits for the screen to show the text.
fn press(app: HostProcess, keys: Str, expected: Str) {
  app.type_text(keys)
  expect becomes_true(5s, () => screen(app).contains(expected))
}

fn open_table() -> HostProcess {
  app = start_command("family.json", has_terminal: true)
  press(app, "", "Family Albums")
  app
}

fn is_saved(name: Str) -> Bool {
  read_file("family.json") is some(saved) and saved.contains(name)
}

test "what's on the screen outlasts a power cut" with scenarios {
  scenarios.run(main.main, autostart: false, () => {
    press(open_table(), "AAda\r", "Added Ada")
    power_loss()
    press(open_table(), "", "Ada")
  })
}

test "a save that failed is tried again without another key" with scenarios {
  scenarios.run(main.main, autostart: false, () => {
    app = open_table()
    set_disk_fault(:full)
    press(app, "AAda\r\r", "Not saved")
    set_disk_fault(:ok)
    expect becomes_true(5s, () => is_saved("Ada") and not screen(app).contains("Not saved"))
  })
}

test "of two runs that change one file at once, one saves and the other says that it hasn't"
    with scenarios {
  scenarios.run(main.main, autostart: false, () => {
    (first, second) = (open_table(), open_table())
    first.type_text("AAda\r\rq")
    second.type_text("ABen\r\rq")
    codes = (first.wait_for_exit(10s), second.wait_for_exit(10s))
    expect is_saved("Ada") != is_saved("Ben")
    expect if is_saved("Ada") {
      codes.0 == 0 and codes.1 == 1
    } else {
      codes.0 == 1 and codes.1 == 0
    }
  })
}
