// Exports a million characters of runs from the built program, PROGRAM. Half are in runs that
// almost fill a column, and half are in one run that no column could hold.
import io
import settings
import ./session { Session }
import ./keyboard { ctrl_e, ctrl_q }

fn main() {
  program = settings.program("PROGRAM") else panic("PROGRAM isn't set")

  // Each of these words moves, and leaves two kana alone in a column. The hash fills 25,000 more.
  words = "ああ{"a".repeat(19)}あ\n".repeat(25_000)
  io.save("runs.txt", words + "f".repeat(20 * 25_000))

  var editor = Session.new("{program} runs.txt")
  editor.press(ctrl_e, "Exported 3,750 sheets to ./runs.sheets.txt")
  editor.finish(ctrl_q)

  exported = io.read_text("runs.sheets.txt")
  if not exported.contains("Columns used: 75000\n") or not exported.contains("whole: 25000\n") {
    panic("the export is wrong")
  }
}
