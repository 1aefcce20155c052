// Runs the view with no terminal, and reads its figures back, for the tests of other modules.
import system { FakeDisk }
import extra/term_ui as ui
import extra/tui
import ./app { App }
import ./family { Family }
import ./keyboard { home, left }
import ./samples { share }
import ./view

pub data Terminal { state: App, session: ui.Session, disk: FakeDisk }

pub fn Terminal.new() -> Terminal { showing(Family.new()) }

pub fn showing(take family: Family, columns: Int = 80, rows: Int = 24) -> Terminal {
  Terminal {
    state: App.new(family),
    session: ui.Session.new((columns, rows)),
    disk: FakeDisk.new(),
  }
}

pub fn Terminal.frame(edit self) -> tui.Frame {
  with Fs, Disk, FileInfo, FileControl = edit @disk {
    @session.render((edit provider) => with ui.View = edit provider {
      _ = view.show(edit @state, "family.json")
    })
  }
}

// Types the keys, and returns the screen's lines with each run of spaces made into one.
pub fn Terminal.press(edit self, keys: Str) -> Text {
  @session.send_keys(keys)
  @frame().text().lines().map(line => line.words().list().join(" ")).join("\n")
}

// Two cousins and four keepsakes, with the cursor at the top left.
pub fn with_names() -> Terminal {
  var terminal = Terminal.new()
  _ = terminal.press("AAda\rBen\r\raAlbum\rPortrait\rLocket\rPhoto\r\r{home}{left}")
  terminal
}

// Returns the cousins whose columns a heading shows. They're named C0, C1 and so on.
fn heading_cousins(line: Str) -> List<Size> {
  words = line.replace("‹", " ").replace("›", " ")
  words.words().filter_map(word => Size.of(try (try word.strip_prefix("C")).to_int()))
}

// Returns what the row for one cousin's view of the shares should say.
fn shares_row(family: Family, judge: Size, shown: [Size]) -> Text {
  own = share(family, judge, judge).sum(each => each.0)
  var row = "to C{judge}", signs = ""
  for holder in 0..family.cousins.size {
    points = share(family, judge, holder).map(each => each.0)
    theirs = points.sum()
    sign = if theirs - (points.max() else 0) > own { "!" } else if theirs > own { "*" } else { "" }
    signs.add(sign)
    if shown.has(holder) {
      row.add(if holder == judge { " [{own}]" } else { " {theirs}{sign}" })
    }
  }

  // The remark covers the shares that are scrolled out of sight too.
  row + if signs.has('!') { " unfair" } else if signs.has('*') { " envious" } else { " no envy" }
}

// Returns what each keepsake's row should say.
fn keepsake_rows(family: Family, shown: [Size]) -> List<Text> {
  var rows = List<Text>()
  for lot in family.lots {
    holder = lot.holder else panic("it's divided")
    for at, keepsake in lot.keepsakes {
      last = lot.keepsakes.size - 1
      tie = if last == 0 { "" } else if at == 0 { "┌ " } else if at == last { "└ " } else { "│ " }
      cells = shown.map(cousin => {
        mark = keepsake.marks[cousin]
        number = if mark.points == 0 { "·" } else { "{mark.points}" }
        if cousin == holder { return "[{number}]" }
        if mark.wants_copy else (mark.points > 0) { "{number}c" } else { number }
      })

      rows.push("{tie}{keepsake.name} {cells.join(" ")} C{holder}")
    }
  }

  rows
}

// Checks every figure on the screen against the names beside it and above it.
pub fn expect_true_figures(edit terminal: Terminal) {
  lines = terminal.press("").lines().map(line => Text(line))
  family = terminal.state.family
  shown = heading_cousins(lines[1])
  expect shown.has(terminal.state.column)

  totals = lines.find_where(line => line.starts_with("Points left")) else panic("no totals")
  rows = keepsake_rows(family, shown)
  first = rows.find(lines[2]) else panic("no keepsake has the row {lines[2]}")
  count = totals - 2
  expect lines[2..totals] == rows[first..first + count]
  expect first <= terminal.state.row < first + count
  expect count == rows.size
    or lines[1].starts_with("Keepsakes {first + 1}-{first + count} of {rows.size} ")

  unspent = shown.map(cousin => {
    "{100 - family.lots.sum(lot => lot.keepsakes.sum(each => Int(each.marks[cousin].points)))}"
  })

  expect lines[totals] == "Points left to spend {unspent.join(" ")}"

  heading = lines[totals + 2]
  expect heading_cousins(heading) == shown
  below = lines[totals + 3..]
  views = below[..below.find_where(line => not line.starts_with("to C")) else below.size]
  judges = views.map(line => heading_cousins(line)[0])
  expect views == judges.map(judge => shares_row(family, judge, shown))
  expect judges.has(terminal.state.column)
  expect judges == List.filled_by(judges.size, at => Size(judges[0] + at))
  expect judges.size == family.cousins.size
    or heading.starts_with(
      "Shares, views {judges[0] + 1}-{judges[0] + judges.size} of {family.cousins.size} "
    )
}
