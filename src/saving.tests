// These tests run whole copies of the program on a simulated machine, to kill them and race them.
import unix { SignalKind }
import server/scenarios {
  HostProcess, becomes_true, main_host, power_loss, read_file, read_file_bytes, remove_file,
  set_disk_fault, wait, write_file,
}
import ./family { Family, Name, Place }
import ./keyboard { ctrl_c, down, left, right, up }
import ./machine { open_table, press_until, saved_table, screen_words, start_program }
import ./main
import ./samples { example, table_in }

fn is_saved(name: Str) -> Bool {
  read_file("family.json") is some(saved) and saved.contains(name)
}

test "what's on the screen outlasts a power cut" with scenarios {
  scenarios.run(main.main, autostart: false, () => {
    press_until(start_program(), "AAda\r", "Added Ada")
    power_loss()
    press_until(start_program(), "", "Ada")
  })
}

// Types the keys, which have to change the file so that it holds the table, with no further key.
fn expect_saved(app: HostProcess, keys: Str, family: Family) {
  contents = table_file.encode(family) + "\n"
  expect read_file("family.json") != contents
  app.type_text(keys)
  expect becomes_true(1s, () => read_file("family.json") == contents)
}

// Makes a change by its keys and on the last table of `history`, and expects the two to agree.
fn change<E>(
  app: HostProcess,
  edit history: List<Family>,
  keys: Str,
  apply: fn(edit Family) fails E,
) {
  var family = copy history[history.size - 1]
  apply(edit family)
  expect_saved(app, keys, family)
  history.push(family)
}

test "every kind of change reaches the file at once, and so does undoing it" with scenarios {
  scenarios.run(main.main, autostart: false, () => {
    app = start_program()
    (album, photo) = (Place { lot: 0, at: 0 }, Place { lot: 1, at: 0 })
    var history: List<Family> = [Family.new()]
    change(app, edit history, "AAda\r", (edit family) => family.add_cousin("Ada"))
    change(app, edit history, "Ben\r\r", (edit family) => family.add_cousin("Ben"))
    change(app, edit history, "aAlbum\r", (edit family) => family.add_keepsake("Album"))
    change(app, edit history, "Photo\r\r", (edit family) => family.add_keepsake("Photo"))
    change(app, edit history, "Rji\r", (edit family) => family.rename_cousin(1, "Benji"))
    change(app, edit history, "rs\r", (edit family) => family.rename_keepsake(photo, "Photos"))
    change(app, edit history, "99\r", (edit family) => family.set_points(photo, 1, 99))
    change(app, edit history, "+", (edit family) => family.set_points(photo, 1, 100))
    change(app, edit history, "{left}100{up}", (edit family) => family.set_points(photo, 0, 100))
    change(app, edit history, "{down}-", (edit family) => family.set_points(photo, 0, 99))
    change(app, edit history, "\x7f", (edit family) => family.set_points(photo, 0, 0))
    change(app, edit history, "{up}100{right}", (edit family) => family.set_points(album, 0, 100))
    change(app, edit history, "p", (edit family) => family.divide())
    change(app, edit history, "c", (edit family) => family.choose_copy(album, 1, true))
    change(app, edit history, "c", (edit family) => family.choose_copy(album, 1, false))
    change(app, edit history, "s{down}s", (edit family) => family.swap(0, 1))
    change(app, edit history, "g", (edit family) => family.give(1, 1))
    change(app, edit history, "t{up}t", (edit family) => _ = family.tie(1, 0))
    change(app, edit history, "T", (edit family) => family.untie(Place { lot: 0, at: 1 }))
    change(app, edit history, "x", (edit family) => family.remove_keepsake(Place { lot: 1, at: 0 }))
    change(app, edit history, "X", (edit family) => family.remove_cousin(1))
    change(app, edit history, "aAtlas\r\r", (edit family) => family.add_keepsake("Atlas"))
    change(
      app,
      edit history,
      "+",
      (edit family) => family.set_points(Place { lot: 1, at: 0 }, 0, 1),
    )
    change(app, edit history, "m", (edit family) => family.sort_by_total())

    for earlier in reverse history[..history.size - 1] { expect_saved(app, "u", earlier) }
  })
}

test "whatever fails during a save, the file holds the table from before or after" with scenarios {
  scenarios.run(main.main, autostart: false, () => {
    var family = Family.new()
    family.add_cousin("Ada")
    before = table_file.encode(family) + "\n"
    family.add_cousin("Ben")
    after = table_file.encode(family) + "\n"

    app = start_program()
    press_until(app, "AAda\r", "Added Ada")
    simulate(() => {
      app.type_text("Ben\r\rq")
      _ = app.wait_for_exit(1m)
    })

    // An exit code of 0 says that the table is safe.
    is_promised = app.exit_code() == 0
    power_loss()
    expect read_file("family.json") == after
      or (read_file("family.json") == before and not is_promised)

    // Nothing that the failure left behind stops the next run from saving.
    press_until(start_program(), "ACleo\r", "Added Cleo")
    expect is_saved("Ada") and is_saved("Cleo")
  })
}

test "a save that failed is tried again without another key" with scenarios {
  scenarios.run(main.main, autostart: false, () => {
    app = start_program()
    set_disk_fault(:full)
    press_until(app, "AAda\r\r", "Not saved")
    set_disk_fault(:ok)
    expect becomes_true(5s, () => is_saved("Ada") and not screen_words(app).contains("Not saved"))
  })
}

test "of two runs that change one file at once, one saves and the other says that it hasn't"
    with scenarios {
  scenarios.run(main.main, autostart: false, () => {
    (first, second) = (start_program(), start_program())
    first.type_text("AAda\r\rq")
    second.type_text("ABen\r\rq")
    codes = (first.wait_for_exit(10s), second.wait_for_exit(10s))
    expect is_saved("Ada") != is_saved("Ben")
    expect if is_saved("Ada") {
      codes.0 == 0 and codes.1 == 1
    } else {
      codes.0 == 1 and codes.1 == 0
    }
  })
}

// What the file holds once something else has added a blank line to it.
fn touched_example() -> List<u8> { concat([example, "\n"]) }

// Opens the example, has something else touch it, and adds a keepsake, which can't be saved.
fn with_unsaved(keepsake: Str) -> HostProcess {
  app = open_table(example)
  write_file("family.json", touched_example())
  press_until(app, "a{keepsake}\r\r", "Not saved")
  app
}

fn example_with(keepsake: Name) -> Family {
  var family = table_in(example)
  family.add_keepsake(keepsake)
  family
}

fn rescued(number: Int) -> Family? { table_in(try read_file("rescued-tables/{number}.json")) }

test "changes that can't be saved outlast a closed window, and the next rescue" with scenarios {
  scenarios.run(main.main, autostart: false, () => {
    first = with_unsaved("Letters")
    expect screen_words(first).contains("rescued-tables")
    first.signal(:hup)
    _ = first.wait_for_exit(10s)
    expect read_file_bytes("family.json") == touched_example()
    expect rescued(1) == example_with("Letters")

    second = with_unsaved("Medals")
    second.type_text("q")
    expect second.wait_for_exit(10s) == 1
    expect rescued(1) == example_with("Letters") and rescued(2) == example_with("Medals")
    expect second.terminal_output().contains(table_file.encode_on_one_line(example_with("Medals")))
    expect second.stderr().contains("rescued-tables/2.json")
  })
}

test "if no rescue file can be written, it says so, and still prints the table" with scenarios {
  scenarios.run(main.main, autostart: false, () => {
    write_file("rescued-tables", "shopping list")
    app = with_unsaved("Letters")
    app.type_text("q")
    expect app.wait_for_exit(10s) == 1 and read_file("rescued-tables") == "shopping list"
    expect app.terminal_output().contains(table_file.encode_on_one_line(example_with("Letters")))
    expect app.stderr().contains("no rescue file could be written")
  })
}

type Ending = keys(Text) | closed_window | signal(SignalKind)

// These are the signals that end a program and can be caught, with two of the real-time ones.
const fatal_signals: List<SignalKind> = [
  :hup,
  :int,
  :quit,
  :term,
  :usr1,
  :usr2,
  :alrm,
  :xcpu,
  :io,
  :prof,
  :vtalrm,
  :pwr,
  :rt0,
  :rt30,
]

fn endings() -> List<Ending> {
  var all: List<Ending> = [:keys("q"), :keys(ctrl_c), :closed_window]
  for kind in fatal_signals { all.push(:signal(kind)) }
  all
}

// Ends the run, and returns the exit code that it should have if its table can't be saved.
fn end_run(app: HostProcess, ending: Ending) -> Int {
  match ending {
    :keys(keys) => {
      app.type_text(keys)
      1
    }
    :closed_window => {
      app.close_output()
      app.signal(:hup)
      SignalKind.hup.exit_code()
    }
    :signal(kind) => {
      app.signal(kind)
      kind.exit_code()
    }
  }
}

// Returns the exit code of a run whose table is saved.
fn usual_code(ending: Ending) -> Int {
  match ending {
    :keys(keys) => if keys == "q" { 0 } else { 130 }
    :closed_window => SignalKind.hup.exit_code()
    :signal(kind) => kind.exit_code()
  }
}

test "however a run ends, its changes are in a new file, and no file is replaced" with scenarios {
  (ending, taken) = (each(endings()), each([2, 3], [1, 3], [1, 2]))
  scenarios.run(main.main, autostart: false, () => {
    for number in taken { write_file("rescued-tables/{number}.json", "shopping list") }
    app = with_unsaved("Letters")
    code = end_run(app, ending)
    expect app.wait_for_exit(10s) == code

    power_loss()
    expect read_file_bytes("family.json") == touched_example()
    for number in 1..=3 {
      if taken.has(number) {
        expect read_file("rescued-tables/{number}.json") == "shopping list"
      } else {
        expect rescued(number) == example_with("Letters")
      }
    }
  })
}

test "quitting rescues a saved table if an older copy has been put back" with scenarios {
  scenarios.run(main.main, autostart: false, () => {
    app = open_table(example)
    expect_saved(app, "aLetters\r\r", example_with("Letters"))
    write_file("family.json", example)
    app.type_text("q")
    expect app.wait_for_exit(10s) == 1 and read_file_bytes("family.json") == example
    expect rescued(1) == example_with("Letters") and app.stderr().contains("rescued-tables/1.json")
  })
}

// Has something else put these contents in the file, or delete it.
fn meddle(contents: List<u8>?) {
  if contents is some(bytes) {
    write_file("family.json", bytes)
  } else {
    remove_file("family.json")
  }
}

// The file is put back as it was, touched, emptied, given a slip of the same size, or deleted.
fn meddlings(saved: [u8]) -> List<List<u8>?> {
  [copy example, concat([saved, "\n"]), List<u8>(), saved.replace("Ada", "Eve"), none]
}

test "whatever becomes of the file, and however the run ends, the table is on the disk"
    with scenarios {
  (ending, kind, is_undone) = (each(endings()[..7]), each(0..5), each(false, true))
  scenarios.run(main.main, autostart: false, () => {
    app = open_table(example)
    var family = example_with("Letters")
    expect_saved(app, "aLetters\r\r", family)
    if is_undone {
      family = table_in(example)
      expect_saved(app, "u", family)
    }

    saved = read_file_bytes("family.json") else panic("it was just saved")
    meddled = copy meddlings(saved)[kind]
    meddle(meddled)
    unsaved_code = end_run(app, ending)
    code = app.wait_for_exit(10s)
    power_loss()
    if meddled is none {
      expect read_file_bytes("family.json") == saved and rescued(1) is none
      expect code == usual_code(ending)
    } else {
      expect read_file_bytes("family.json") == meddled and rescued(1) == family
      expect code == unsaved_code
      if ending is :closed_window { return }
      expect app.terminal_output().contains(table_file.encode_on_one_line(family))
      expect app.stderr().contains("rescued-tables/1.json")
    }
  })
}

test "whatever becomes of the file, a run that has changed nothing writes nothing" with scenarios {
  (ending, meddled) = (each(endings()[..7]), each(meddlings(example)))
  scenarios.run(main.main, autostart: false, () => {
    app = open_table(example)
    press_until(app, "{down}{right}", "Ben values Wedding portrait")
    meddle(meddled)
    _ = end_run(app, ending)
    expect app.wait_for_exit(10s) == usual_code(ending)
    expect read_file_bytes("family.json") == meddled and rescued(1) is none
  })
}

test "digits that haven't been entered are dropped by Ctrl-C or a signal, and entered by q"
    with scenarios {
  ending = each(Ending.keys(ctrl_c), :signal(:term), :keys("q"))
  scenarios.run(main.main, autostart: false, () => {
    app = open_table(example)
    press_until(app, "4", "Wedding album, 1952 4_")
    _ = end_run(app, ending)
    expect app.wait_for_exit(10s) == usual_code(ending)
    if ending == :keys("q") {
      expect saved_table().column(0)[0].points == 4
    } else {
      expect read_file_bytes("family.json") == example
    }
  })
}

test "a table that's still in its file needs nothing more from a failing disk" with scenarios {
  scenarios.run(main.main, autostart: false, () => {
    app = open_table(example)
    expect_saved(app, "aLetters\r\r", example_with("Letters"))
    main_host().edit_disk(disk => disk.syncs_before_failure = 0)
    app.type_text("q")
    expect app.wait_for_exit(10s) == 0 and rescued(1) is none
  })
}

// A shell passes a hangup on, so closing a window can send two.
test "a signal that comes as the run is ending doesn't cost the changes" with scenarios {
  (ending, next) = (each(Ending.keys("q"), :closed_window, :signal(:int)), each(fatal_signals[..5]))
  scenarios.run(main.main, autostart: false, () => {
    app = with_unsaved("Letters")
    set_disk_fault(:slow(400ms))
    _ = end_run(app, ending)
    wait(300ms)
    app.signal(next)
    _ = app.wait_for_exit(10s)
    expect rescued(1) == example_with("Letters")
  })
}

test "runs that end at once each rescue their own table" with scenarios {
  scenarios.run(main.main, autostart: false, () => {
    names = [Name("Letters"), Name("Medals"), Name("Stamps")]
    apps = names.map(name => with_unsaved(name))
    set_disk_fault(:slow(100ms))
    for app in apps { app.type_text("q") }
    for at, app in apps {
      expect app.wait_for_exit(10s) == 1
      expect [1, 2, 3].any(number => {
        app.stderr().contains("rescued-tables/{number}.json")
          and rescued(number) == example_with(names[at])
      })
    }
  })
}

test "whatever fails during a rescue, a file that it names is whole" with scenarios {
  scenarios.run(main.main, autostart: false, () => {
    write_file("rescued-tables/1.json", "shopping list")
    app = with_unsaved("Letters")
    simulate(() => {
      app.type_text("q")
      _ = app.wait_for_exit(1m)
    })

    is_promised = app.stderr().contains("rescued in")
    power_loss()
    expect read_file("rescued-tables/1.json") == "shopping list"
    expect rescued(2) == example_with("Letters") or (rescued(2) is none and not is_promised)
  })
}

test "a signal that comes while sheets are being written doesn't cost the changes" with scenarios {
  signal = each(fatal_signals[..5])
  scenarios.run(main.main, autostart: false, () => {
    app = with_unsaved("Letters")
    set_disk_fault(:slow(400ms))
    app.type_text("o")
    wait(1500ms)
    app.signal(signal)
    _ = app.wait_for_exit(1m)
    expect rescued(1) == example_with("Letters")
  })
}
