// Runs the built program, PROGRAM, on essays that are reached through links. Only a real run is
// held to the limits in package.stet.
import file_details
import io
import settings
import ./session { Session }
import ./keyboard { ctrl_e, ctrl_q, ctrl_s, ctrl_w }

// Adds to the essay that the command opens in home/, and expects the change in `kept`. The exports
// and the rescue belong in home/ itself.
fn check(command: Command, kept: Path) {
  before = io.read_text(kept) catch io.Error { reason: :missing, .. } { "" }
  var editor = Session.new(command, folder: "home")
  editor.press("", "^G help")
  editor.press("川{ctrl_s}", "Saved")
  editor.press(ctrl_e, "Exported")
  editor.press(ctrl_w, "to ./essay.sheets.html")
  editor.press("海", "│海│")
  editor.hang_up()

  if io.read_text(kept) != "川{before}" { panic("the saved text is wrong") }
  if not io.read_text("home/essay.sheets.txt").contains("|川|") { panic("the export is wrong") }
  if not io.read_text("home/essay.sheets.html").contains(">川<") { panic("the pages are wrong") }
  if io.read_text("home/essay.rescued-1.txt") != "川海{before}" { panic("the rescue is wrong") }
  io.remove("home/essay.sheets.txt")
  io.remove("home/essay.sheets.html")
  io.remove("home/essay.rescued-1.txt")
}

// The command's export would be the essay's own file, `kept`, which isn't made yet.
fn check_refused(
  command: Command,
  kept: Path,
  export_key: Str = ctrl_e,
  reason: Str = "that would replace",
) {
  var editor = Session.new(command, folder: "home")
  editor.press("", "^G help")
  editor.press("川{export_key}", "Not exported: {reason}")
  if io.exists(kept) { panic("the export made the essay's file") }
  editor.press(ctrl_s, "Saved")
  editor.press(export_key, "Not exported: that would replace")
  editor.finish(ctrl_q)

  if io.read_text(kept) != "川" { panic("the saved text is wrong") }
  io.remove(kept)
}

fn main() {
  program = settings.text("PROGRAM") else panic("PROGRAM isn't set")
  io.make_folders("home/drafts")
  io.make_folders("drive")
  io.save("drive/essay.txt", "山")
  file_details.make_symlink("../drive", "home/Documents")
  file_details.make_symlink("Documents/essay.txt", "home/essay.txt")
  file_details.make_symlink("../../drive/new.txt", "home/drafts/essay.txt")

  check_refused("{program} Documents/new.txt --out drafts/essay.txt", "drive/new.txt")
  check_refused("{program} drafts/essay.txt --out ../drive/new.txt", "drive/new.txt")

  // Until the essay is made, the limits themselves refuse a link at an export's usual name.
  file_details.make_symlink("new.txt", "home/new.sheets.html")
  denied = "\"./new.sheets.html\": access is denied"
  check_refused("{program} new.txt", "home/new.txt", export_key: ctrl_w, reason: denied)
  file_details.make_symlink("linked.sheets.html", "home/linked.txt")
  check_refused("{program} linked.txt", "home/linked.sheets.html", export_key: ctrl_w)

  check("{program} ../drive/essay.txt", "drive/essay.txt")
  check("{program} Documents/essay.txt", "drive/essay.txt")
  check("{program} essay.txt", "drive/essay.txt")
  check("{program} drafts/essay.txt", "drive/new.txt")
}
