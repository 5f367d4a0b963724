// Runs the built program on a terminal of its own, for the scripts in this folder.
import exec
import net { Net }
import tasks
import unix
import extra/tui

// `screen` is a terminal emulator, which the program's output is played on.
pub type Session { child: exec.Child, screen: tui.Pane }

pub fn Session.new(
  command: Command,
  folder: Path = ".",
  take settings: List<exec.EnvVar> = [],
) -> Session {
  options = exec.Start {
    input: :terminal,
    output: :terminal,
    rows: 24,
    columns: 80,
    folder,
    settings,
    input_permit: exec.any_input(),
  }

  :started(child) = exec.start(command, options) else panic("it didn't start")
  Session { child, screen: tui.Pane.new(80, 24, 0) }
}

// Types the keys, and waits for the screen to show the text.
pub fn Session.press(edit self, keys: Str, text: Str) {
  terminal = Exec.stream(@child, :input) else panic("it has no terminal")
  terminal.add(keys.bytes)
  while not @screen.frame(0).text().contains(text) {
    output = tasks.limit_waits(30s, () => terminal.next()) catch _ { none }
    _ = @screen.push(output else panic("it didn't show {text}, but {@screen.frame(0).text()}"))
  }
}

// Reads to the end first, since the program can't end while the terminal's buffer is full.
fn Session.wait_for_end(self) -> exec.StopResult {
  terminal = Exec.stream(@child, :input) else panic("it has no terminal")
  while tasks.limit_waits(30s, () => terminal.next()) is not none {}
  exec.wait_for_end(@child)
}

// Types the keys, and waits for the program to end cleanly.
pub fn Session.finish(edit self, keys: Str) {
  @press(keys, "")
  if not @wait_for_end() is :exited(0) { panic("it didn't end cleanly") }
}

// Ends the program as closing its window would.
pub fn Session.hang_up(self) {
  @signal(:hup)
  if not @wait_for_end() is :killed(..) { panic("it didn't end by the signal") }
}

pub fn Session.signal(self, kind: unix.SignalKind) { _ = Exec.signal(@child, kind, group: false) }

// Closes the terminal, with whatever is in it unread.
pub fn Session.close(self) {
  if Exec.stream(@child, :input) is some(terminal) { Net.close(terminal) }
}

pub fn Session.expect_end(self) {
  if tasks.limit_waits(30s, () => exec.wait_for_end(@child)) is :timed_out {
    panic("it didn't end")
  }
}
