// Follows the example in README.md, and checks that what it shows is what the program does.
import server/scenarios { start_command }
import ./keyboard { down, escape, home, left, right }
import ./machine { file_text, press, start_program }
import ./main

const readme: [u8] = embed "../README.md"

test "the README's example runs as shown, from an empty table to the printed lists" with scenarios {
  text = readme.utf8() else panic("it's text")
  [_, table, _, lists, _] = text.split_text("```\n").list() else panic("it shows two outputs")
  scenarios.run(main.main, autostart: false, () => {
    app = start_program()
    steps: List<Text> = [
      "AAda\rBen\r\r",
      "aWedding album\rWedding portrait\rNavy album\rFarm photographs\r\r",
      "{home}t{down}t",
      "{home}{left}40\r20\r10\r30\r",
      "{home}{right}20\r0\r60\r20\r",
    ]

    for keys in steps { _ = press(app, keys) }
    expect press(app, "p").contains(table.words().list().join(" "))
    for keys in ["lw", escape, "q"] { _ = press(app, keys) }
    expect app.exit_code() == 0

    written = file_text("packing-lists.txt")
    expect written.replace("\x0c", "\n") == lists
    printing = start_command("family.json --print")
    expect printing.wait_for_exit(10s) == 0 and printing.stdout() == written
  })
}
