// Runs the built program, PROGRAM, on essays that are reached through links. Only a real run is
// held to the limits in package.stet.
import file_details
import io
import settings
import ./session { Session }

fn main() {
  program = settings.program("PROGRAM") else panic("PROGRAM isn't set")
  io.make_folders("home")
  io.make_folders("drive")
  io.save("drive/essay.txt", "山")
  file_details.make_symlink("../drive", "home/Documents")

  var editor = Session.new("{program} Documents/essay.txt", folder: "home")
  editor.press("", "│山│")
  editor.finish("\x11")
}
