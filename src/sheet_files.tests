import system { FakeDisk }
import ./family { Name }
import ./samples { drawn_family }

with Fs, Disk, FileInfo, FileControl = FakeDisk.new()

test file_name {
  0, "Ada"        => "1-Ada.txt"
  1, "../Zoë"     => "2-.._Zoë.txt"
  11, `A\B: "C"?` => "12-A_B_ _C__.txt"
}

test "the first free number is taken, whatever holds the others" {
  io.make_folders("score-sheets/1")
  io.save("score-sheets/2", "shopping list")
  file_details.make_symlink("nowhere", "score-sheets/3")
  io.make_folders("score-sheets/5")

  family = drawn_family(1, 2, 3)
  expect send(family).display() == "score-sheets/4"
  expect io.list_names("score-sheets/4") == ["1-C0.txt", "2-C1.txt"]
  expect io.read_text("score-sheets/4/2-C1.txt") == sheet.text_for(family, 1)
  expect io.list_names("score-sheets/1") == [] and io.read_text("score-sheets/2") == "shopping list"
}

test "cousins with very long names that begin alike each get a sheet" {
  var family = drawn_family(1, 2, 3)
  for cousin in 0..2 {
    family.rename_cousin(cousin, Name("Z{"ë".repeat(300)}{cousin}"))
  }

  names = io.list_names(send(family))
  expect names.size == 2 and names.all(name => name.size <= 255 and name.contains("-Zëë"))
}

test "whatever fails, sending succeeds only if every sheet is there whole" {
  family = drawn_family(1, 3, 3)
  Fs.failing_changes = [each(0..20)]
  folder = send(family) catch _ { return }
  for cousin in 0..3 {
    expect io.read_text("{folder}/{cousin + 1}-C{cousin}.txt") == sheet.text_for(family, cousin)
  }
}

test "only a cousin's own sheets are found, and whatever isn't text is named" {
  expect find("Ada") == Found {} and not io.exists("returned-sheets")

  text = "Score sheet for Ada\n[5] Café\n"
  io.make_folders("returned-sheets/folder")
  io.save("returned-sheets/folder/ada.txt", text)
  io.save("returned-sheets/.reply", text)
  io.save("returned-sheets/ada.txt", "Score sheet for Ben\n")
  io.save("returned-sheets/empty", "")
  io.save("returned-sheets/latin-1", concat(["Score sheet for Ada\n[5] Caf", [0xe9]]))
  io.save("returned-sheets/locked", text)
  io.save("returned-sheets/utf-16", "S\x00c\x00o\x00r\x00e\x00")
  file_details.make_symlink(".reply", "returned-sheets/link")
  Fs.denied = ["returned-sheets/locked"]

  expect find("Ada") == Found {
    sheets: [Returned { file: ".reply", text }],
    unreadable: ["folder", "latin-1", "link", "locked", "utf-16"],
  }
}

test "a search that's cut short fails, rather than miss a rival sheet" {
  io.make_folders("returned-sheets")
  for name in ["a", "b"] { io.save("returned-sheets/{name}", "Score sheet for Ada") }
  Disk.read_at_yielding.answer_next(:canceled)
  expect find("Ada") fails io.Error { reason: :canceled, .. }
}
