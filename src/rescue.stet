// Rescues unsaved writing however the editor ends. A frozen terminal, a row of waiting keys or one
// slow key can hold up the editor's thread for any length of time, so another thread does this.
//
// 1. The editor gives each unsaved version of the text to the `Rescuer` before it draws it.
// 2. `guard` watches from the other thread for a signal or a closed terminal.
// 3. `rescue_unsaved` then seizes the text from the `Rescuer`, and `write_copy` puts it in a file.
//
// After a save that fails, the editor calls `write_copy` itself.
import cores
import io
import settings
import sockets
import tasks
import unix
import ./document { Document }
import ./file_names

// Both kinds start a rescue, and are read from one queue. But `terminal.full_screen` or the runtime
// would also act on a request to stop, and could end the program in the middle of the rescue, so
// `guard` hides those from them with `ignore_signals`. That takes only these five.
const requests_to_stop: List<unix.SignalKind> = [:term, :int, :hup, :quit, :xcpu]

// Once the queue receives these, nothing else acts on them, so they needn't be ignored.
const other_signals: List<unix.SignalKind> = [:usr1, :usr2, :alrm]

// How often to look at the terminal, which can close without a signal.
const look_interval = 1s

pub type Outcome =
  | nothing_unsaved
  | copied(path: Text)
  | not_copied(Frozen<Document>, problem: LogLine)
  // The writer chose what to do with the text.
  | quit

// Holds the unsaved text for both threads, under a lock.
pub locked port Rescuer = RescuerState { has, keep, discard, seize, finish, outcome }

pub type RescuerState {
  unsaved: Frozen<Document>? = none,
  // The editor's number for that text.
  version: Int? = none,
  is_seized: Bool = false,
  ended_with: Outcome = :nothing_unsaved,
}

pub fn RescuerState.new() -> RescuerState { RescuerState {} }

fn RescuerState.has(self, version: Int?) -> Bool {
  claim if result { @version == version and not @is_seized }

  not @is_seized and @version == version
}

// Returns false if it's too late for a rescue to have this text.
fn RescuerState.keep(edit self, version: Int?, take unsaved: Frozen<Document>?) -> Bool {
  claim result == not old @is_seized and @is_seized == old @is_seized
  claim (@version, @unsaved)
    == if result { (version, old unsaved) } else { old (@version, @unsaved) }

  if not @is_seized { (@version, @unsaved) = (version, unsaved) }
  not @is_seized
}

fn RescuerState.discard(edit self) {
  if not @is_seized { (@unsaved, @ended_with) = (none, :quit) }
}

// Hands over the text once, and keeps no more.
fn RescuerState.seize(edit self) -> Frozen<Document>? {
  claim result == old @unsaved and @unsaved is none and @is_seized

  @is_seized = true
  @unsaved.take()
}

fn RescuerState.finish(edit self, take outcome: Outcome) { @ended_with = outcome }

fn RescuerState.outcome(self) -> Outcome { @ended_with }

fn rescue_unsaved(name: Str) {
  claim Rescuer.seize called
  claim after Rescuer.seize returned seized {
    if seized is some(unsaved) { write_copy(name, unsaved.value) called }
  }

  unsaved = Rescuer.seize() else return
  path = tasks.uncanceled(forever, () => write_copy(name, unsaved.value)) catch problem {
    return Rescuer.finish(:not_copied(unsaved, "{problem}"))
  }

  Rescuer.finish(:copied(path))
}

// Waits for a signal or for the terminal to close, unless it's canceled first.
fn watch(signals: sockets.SignalQueue, name: Str) {
  var received: unix.SignalKind? = none
  while received is none and Terminal.is_terminal(:output) {
    if tasks.is_canceled() { return }
    received = signals.next(wait: look_interval)
  }

  rescue_unsaved(name)

  // The program exits by that signal once main has returned, or has had its time to.
  if received is some(signal) { Signals.exit_with_signal(signal) }
}

// Runs the editor, which a signal or a closed terminal cancels, and rescues the text that it last
// gave the `Rescuer`. Call this inside `terminal.full_screen`.
pub fn guard(name: Str, editor: concurrent fn()) {
  // However the editor ends, a rescue is tried.
  claim rescue_unsaved called

  // Only the queue gets these signals, so none can end the program before the rescue is whole.
  sockets.ignore_signals(requests_to_stop, () => {
    sockets.receive_signals(requests_to_stop + other_signals, signals => {
      // Core 0 is this thread, which the editor has.
      tasks.cancel_when(() => cores.each(2, core => if core == 1 { watch(signals, name) }), editor)
      rescue_unsaved(name)
    })
  })
}

// Copies the text to the working folder, or else to the state folder, and returns where it is. The
// user hasn't asked for this, so it replaces nothing, and nobody else may read it.
pub fn write_copy(name: Str, unsaved: Document) -> Text {
  claim if succeeds {
    any io.save_new_private(_, bytes, _) returned _ { bytes == unsaved.file_text().bytes }
  }

  text = unsaved.file_text()
  path = save_numbered(name, text, folder: none) catch problem {
    folder = state_folder() else fail problem
    io.make_private_folders(folder)
    save_numbered(name, text, folder)
  }

  path.display().trim_prefix("./")
}

// Saves the text under the first number that's free, and returns its path.
fn save_numbered(name: Str, text: Str, folder: Path?) -> Path {
  var number = 1
  loop {
    path = file_names.numbered_rescue(name, number, folder)
    io.save_new_private(path, text) catch io.Error { reason: :exists, .. } {
      number += 1
      continue
    }

    return path
  }
}

// XDG says to ignore a relative path, which would lead back into the working folder.
fn state_folder() -> Path? {
  if settings.path("XDG_STATE_HOME/genko") is some(folder) and folder.display().starts_with("/") {
    return folder
  }

  settings.path("HOME/.local/state/genko")
}
