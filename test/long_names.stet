// Exports essays with long names from the built program, PROGRAM. Only a real run is held to the
// limits in package.stet, and to a real disk's limit on a name.
import exec
import io
import settings
import ./session { Session }
import ./keyboard { ctrl_e, ctrl_q, ctrl_w }

fn open(program: Command, name: Str) -> Session {
  io.save("./{name}", "山")
  var editor = Session.new("{program} {exec.any_argument(name)}")
  editor.press("", "^G help")
  editor
}

fn main() {
  program = settings.program("PROGRAM") else panic("PROGRAM isn't set")

  (name, start) = ("あ".repeat(82) + ".txt", "あ".repeat(81))
  var editor = open(program, name)
  editor.press(ctrl_e, "Exported 1 sheet")
  editor.finish("{ctrl_w}{ctrl_q}")
  if not io.read_text("./{start}.sheets.txt").contains("|山|") { panic("the export is wrong") }
  if not io.read_text("./{start}.sheets.html").contains(">山<") { panic("the pages are wrong") }
  if io.read_text("./{name}") != "山" { panic("the essay has changed") }

  // Cutting this one's name for its pages gives its own name back.
  own = "{"い".repeat(81)}.sheets.html"
  editor = open(program, own)
  editor.press(ctrl_w, "Not exported: that would replace the text itself")
  editor.finish(ctrl_q)
  if io.read_text("./{own}") != "山" { panic("the pages replaced the essay") }
}
