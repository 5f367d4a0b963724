// Ends the built program, PROGRAM, in each way, while it's idle, busy or on a frozen terminal. A
// simulated terminal never fills up, and a simulated key takes no time.
import file_details
import io
import settings
import tasks
import unix
import ./session { Session }
import ./keyboard { page_down, page_up }

const line = "吾輩は猫である。名前はまだ無い。どこで生れたかとんと見当がつかぬ。".repeat(3) + "\n"

// Opens the essay in a new folder, and types 大事 at its start.
fn start(command: Command, folder: Path, essay: Str) -> Session {
  io.make_folders(folder)
  io.save("{folder}/e.txt", essay)
  var editor = Session.new(command, folder.any_links())
  editor.press("", "^G help")
  editor.press("大事", "│事│")
  editor
}

// Turns the pages without reading what's drawn, until the terminal can take no more.
fn freeze(edit editor: Session) {
  for index in 0..20 {
    editor.press(if index % 2 == 0 { page_down } else { page_up }, "")
    _ = tasks.sleep(100ms)
  }
}

// Returns the text of the rescue that's made within 5 seconds. Then it closes the terminal, and
// expects the editor to end with no second rescue, and the essay as it was.
fn rescued_text(editor: Session, folder: Path, essay: Str) -> Text {
  rescue: Path = "{folder}/e.rescued-1.txt"
  deadline = Clock.monotonic() + 5s
  while not io.exists(rescue) {
    if Clock.monotonic() > deadline { panic("there's no rescue in {folder.display()}") }
    _ = tasks.sleep(20ms)
  }

  text = io.read_text(rescue)
  editor.close()
  editor.expect_end()
  if file_details.metadata(rescue, follow: false)?.mode != 0o600 { panic("it isn't private") }
  if io.exists("{folder}/e.rescued-2.txt") { panic("there's a second rescue") }
  if io.read_text("{folder}/e.txt") != essay { panic("the essay has changed") }
  text
}

type Condition = idle | frozen | busy

type Ending =
  | signal(unix.SignalKind)
  // A second SIGINT usually ends a program at once.
  | two_interrupts
  | closed
  // The terminal closes and no signal says so, as when a parent has SIGHUP ignored.
  | closed_silently

const signals: List<unix.SignalKind> = [:term, :hup, :int, :quit, :usr1, :usr2, :alrm, :xcpu]

fn check(program: Command, folder: Path, condition: Condition, ending: Ending) {
  essay = if condition is :busy { "吾輩は猫である。".repeat(50_000) } else { line.repeat(40) }
  command: Command = if ending is :closed_silently {
    "sh ../ignore_hup.sh"
  } else {
    "{program} e.txt"
  }

  waiting = if condition is :busy { "あ".repeat(1_000) } else { "" }
  var editor = start(command, folder, essay)
  if condition is :frozen { freeze(edit editor) }
  editor.press(waiting, "")
  _ = tasks.sleep(500ms)
  match ending {
    :signal(kind) => editor.signal(kind)
    :two_interrupts => {
      editor.signal(:int)
      _ = tasks.sleep(300ms)
      editor.signal(:int)
    }
    :closed | :closed_silently => editor.close()
  }

  text = rescued_text(editor, folder, essay)
  typed = text.strip_prefix("大事")?.strip_suffix(essay) else panic("the rescue is wrong")
  if not waiting.starts_with(typed) { panic("the rescue has something that wasn't typed") }
}

fn main() {
  program = settings.program("PROGRAM") else panic("PROGRAM isn't set")
  io.save("ignore_hup.sh", "trap '' HUP\nexec \"$PROGRAM\" e.txt\n")
  others: List<Ending> = [:two_interrupts, :closed, :closed_silently]
  endings = signals.map(kind => Ending.signal(kind)) + others
  for condition in Condition.all {
    _ = tasks.map(endings, max_tasks: 4, ending => {
      name = "{condition}-{ending}"
      check(program, "./{name}", condition, ending)
    })
  }
}
