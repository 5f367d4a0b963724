// Ends the built program, PROGRAM, while its terminal is frozen or it's busy. A simulated terminal
// never fills up, and a simulated key takes no time.
import file_details
import io
import settings
import tasks
import unix
import ./session { Session }

const lines = "吾輩は猫である。名前はまだ無い。どこで生れたかとんと見当がつかぬ。".repeat(3) + "\n"

// Opens the essay in a new folder, and types 大事 at its start.
fn start(command: Command, folder: Path, essay: Str) -> Session {
  io.make_folders(folder)
  io.save("{folder}/e.txt", essay)
  var editor = Session.new(command, folder.any_links())
  editor.press("", "^G help")
  editor.press("大事", "│事│")
  editor
}

// Turns the pages without reading what's drawn, until the terminal can take no more.
fn freeze(edit editor: Session) {
  for index in 0..20 {
    editor.press(if index % 2 == 0 { "\x1b[6~" } else { "\x1b[5~" }, "")
    _ = tasks.sleep(100ms)
  }
}

// Returns the text of the rescue that's made within 5 seconds. Then it closes the terminal, and
// expects the editor to end with no other change to the folder.
fn rescued_text(editor: Session, folder: Path, essay: Str) -> Text {
  rescue: Path = "{folder}/e.rescued-1.txt"
  deadline = Clock.monotonic() + 5s
  while not io.exists(rescue) {
    if Clock.monotonic() > deadline { panic("there's no rescue in {folder.display()}") }
    _ = tasks.sleep(20ms)
  }

  text = io.read_text(rescue)
  editor.close()
  editor.expect_end()
  if file_details.metadata(rescue, follow: false)?.mode != 0o600 { panic("it isn't private") }
  if io.list_names(folder) != ["e.rescued-1.txt", "e.txt"] { panic("there's another file") }
  if io.read_text("{folder}/e.txt") != essay { panic("the essay has changed") }
  text
}

fn check_frozen(command: Command, signal: unix.SignalKind) {
  folder: Path = "./frozen-{signal.name}"
  essay = lines.repeat(40)
  var editor = start(command, folder, essay)
  freeze(edit editor)
  editor.signal(signal)
  if rescued_text(editor, folder, essay) != "大事{essay}" { panic("the rescue is wrong") }
}

fn check_busy(command: Command) {
  essay = "吾輩は猫である。".repeat(50_000)
  var editor = start(command, "busy", essay)
  editor.press("あ".repeat(1_000), "")
  _ = tasks.sleep(500ms)
  editor.close()
  text = rescued_text(editor, "busy", essay)
  typed = text.strip_prefix("大事")?.strip_suffix(essay) else panic("the rescue is wrong")
  if not "あ".repeat(1_000).starts_with(typed) { panic("the rescue has something else") }
}

fn main() {
  program = settings.program("PROGRAM") else panic("PROGRAM isn't set")
  command: Command = "{program} e.txt"
  check_frozen(command, :term)
  check_frozen(command, :hup)
  check_busy(command)
}
