// Closes the terminal of the built program, PROGRAM, once its working folder has been removed. Only
// a real run is held to the limits in package.stet.
import exec
import file_details
import io
import settings
import ./session { Session }

// Expects the text in a private file at `rescued`, in a private `folder`.
fn check(command: Command, variable: exec.EnvVar, letter: Str, folder: Path, rescued: Str) {
  io.make_folders("working")
  home = exec.any_env("HOME", "{io.real_path(".")}/home")
  var editor = Session.new(command, folder: "working", settings: [home, variable])
  editor.press("", "^G help")
  editor.press(letter, "│{letter}│")
  io.remove("working")
  editor.hang_up()

  if io.read_text("{folder}/{rescued}") != "{letter}山" { panic("the rescue is wrong") }
  if mode_of("{folder}/{rescued}") != 0o600 { panic("the rescue isn't private") }
  if mode_of(folder) != 0o700 { panic("its folder isn't private") }
}

fn mode_of(path: Path) -> Int? { file_details.metadata(path, follow: false)?.mode }

fn main() {
  program = settings.program("PROGRAM") else panic("PROGRAM isn't set")
  command: Command = "{program} ../essay.txt"
  io.make_folders("home")
  io.save("essay.txt", "山")

  unset = exec.unset("XDG_STATE_HOME")
  check(command, unset, "川", "home/.local/state/genko", "essay.rescued-1.txt")
  check(command, unset, "海", "home/.local/state/genko", "essay.rescued-2.txt")

  chosen = exec.any_env("XDG_STATE_HOME", "{io.real_path(".")}/state")
  check(command, chosen, "空", "state/genko", "essay.rescued-1.txt")
}
