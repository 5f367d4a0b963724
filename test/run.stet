// Types into the built program, PROGRAM, on a terminal of its own, and checks what it draws.
// The essay is a million characters long, so this also shows that a book stays usable.
import exec
import io
import net
import settings
import tasks
import extra/tui

// Plays the program's output on `screen`, which is a terminal emulator, until that shows `text`.
fn wait_for(terminal: net.Conn, edit screen: tui.Pane, text: Str) {
  while not screen.frame(0).text().contains(text) {
    output = tasks.limit_waits(30s, () => terminal.next()) catch _ { none }
    _ = screen.push(output else panic("it didn't show {text}, but {screen.frame(0).text()}"))
  }
}

fn main() {
  program = settings.program("PROGRAM") else panic("PROGRAM isn't set")
  options = exec.Start {
    input: :terminal,
    output: :terminal,
    rows: 24,
    columns: 80,
    input_permit: exec.any_input(),
  }

  // Each paragraph fills five columns, and its last full stop hangs.
  paragraph = "｜漢字《かんじ》{"あ".repeat(98)}。\n"
  essay = paragraph.repeat(10_000)
  io.save("essay.txt", essay)

  :started(child) = exec.start("{program} essay.txt", options) else panic("it didn't start")
  terminal = Exec.stream(child, :input) else panic("it has no terminal")
  var screen = tui.Pane.new(80, 24, 0)
  wait_for(terminal, edit screen, "│漢│かん")
  wait_for(terminal, edit screen, "hang | 2,500 sheets")

  // Go to the end, and add a word with a guide.
  terminal.add("\x1b[1;5F終\x12おわ\r".bytes)
  wait_for(terminal, edit screen, "│終│おわ")

  // Choose pushing, export and save.
  terminal.add("\x10\t\r\x05".bytes)
  wait_for(terminal, edit screen, "Exported 3,001 sheets")
  terminal.add("\x13\x11".bytes)

  // Read to the end, since it can't end while the terminal's buffer is full.
  while tasks.limit_waits(30s, () => terminal.next()) is not none {}
  if not exec.wait_for_end(child) is :exited(0) { panic("it didn't end cleanly") }
  if io.read_text("essay.txt") != "{essay}｜終《おわ》" { panic("the saved text is wrong") }
  if not io.read_text("essay.sheets.txt").starts_with("Sheets used: 3001\n") {
    panic("the export is wrong")
  }
}
