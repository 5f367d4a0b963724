// Types into the built program, PROGRAM, on a terminal of its own, and checks what it draws.
// The essay is a million characters long, so this also shows that a book stays usable.
import io
import settings
import ./session { Session }
import ./keyboard { ctrl_e, ctrl_end, ctrl_p, ctrl_q, ctrl_r, ctrl_s, ctrl_t, ctrl_w }

fn main() {
  program = settings.program("PROGRAM") else panic("PROGRAM isn't set")

  // Each paragraph fills five columns, and its last full stop hangs.
  paragraph = "｜漢字《かんじ》{"あ".repeat(98)}。\n"
  essay = paragraph.repeat(10_000)
  io.save("essay.txt", essay)

  var editor = Session.new("{program} essay.txt")
  editor.press("", "│漢│かん")
  editor.press("", "hang | 2,500 sheets")

  // Go to the end, and add a word with a guide.
  editor.press("{ctrl_end}終{ctrl_r}おわ\r", "│終│おわ")

  // Give a title and an author, choose pushing, export both ways and save.
  editor.press(
    "{ctrl_t}夜\r葵\r{ctrl_p}\t\r{ctrl_e}",
    "Exported 3,001 sheets to ./essay.sheets.txt",
  )
  editor.press(ctrl_w, "Exported 3,001 sheets to ./essay.sheets.html")
  editor.finish("{ctrl_s}{ctrl_q}")

  if io.read_text("essay.txt") != "［＃題名：夜］\n［＃著者：葵］\n{essay}｜終《おわ》" {
    panic("the saved text is wrong")
  }

  if not io.read_text("essay.sheets.txt").starts_with("Sheets used: 3001\n") {
    panic("the export is wrong")
  }

  pages = io.read_text("essay.sheets.html")
  if pages.count("<section") != 3_002 or not pages.contains("400字詰め原稿用紙 3001枚") {
    panic("the pages are wrong")
  }
}
