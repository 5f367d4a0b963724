// Rescues unsaved writing however the editor ends. A frozen terminal, a row of waiting keys or one
// slow key can hold up the editor's thread for any length of time, so another thread does this,
// from a copy of the text that's never behind the screen.
import cores
import sockets
import tasks
import unix
import ./document { Document }
import ./storage

const requests_to_stop: List<unix.SignalKind> = [:term, :int, :hup, :quit, :xcpu]
const other_signals: List<unix.SignalKind> = [:usr1, :usr2, :alrm]

// How often to look at the terminal, which can close without a signal.
const look_interval = 1s

pub type Outcome =
  | nothing_unsaved
  | copied(path: Text)
  | not_copied(Frozen<Document>, problem: LogLine)
  // The writer chose what to do with the text.
  | quit

pub locked port Drafts = Keeper { has, keep, discard, seize, finish, outcome }

pub type Keeper {
  unsaved: Frozen<Document>? = none,
  // The editor's number for that text.
  version: Int? = none,
  is_seized: Bool = false,
  ended_with: Outcome = :nothing_unsaved,
}

pub fn Keeper.new() -> Keeper { Keeper {} }

fn Keeper.has(self, version: Int?) -> Bool {
  claim if result { @version == version and not @is_seized }

  not @is_seized and @version == version
}

// Returns false if it's too late for a rescue to have this text.
fn Keeper.keep(edit self, version: Int?, take unsaved: Frozen<Document>?) -> Bool {
  claim result == not old @is_seized and @is_seized == old @is_seized
  claim (@version, @unsaved)
    == if result { (version, old unsaved) } else { old (@version, @unsaved) }

  if not @is_seized { (@version, @unsaved) = (version, unsaved) }
  not @is_seized
}

fn Keeper.discard(edit self) {
  if not @is_seized { (@unsaved, @ended_with) = (none, :quit) }
}

// Hands over the text once, and keeps no more.
fn Keeper.seize(edit self) -> Frozen<Document>? {
  claim result == old @unsaved and @unsaved is none and @is_seized

  @is_seized = true
  @unsaved.take()
}

fn Keeper.finish(edit self, take outcome: Outcome) { @ended_with = outcome }

fn Keeper.outcome(self) -> Outcome { @ended_with }

fn copy_unsaved(name: Str) {
  claim Drafts.seize called
  claim after Drafts.seize returned seized {
    if seized is some(unsaved) { storage.rescue(name, unsaved.value) called }
  }

  unsaved = Drafts.seize() else return
  path = tasks.uncanceled(forever, () => storage.rescue(name, unsaved.value)) catch problem {
    return Drafts.finish(:not_copied(unsaved, "{problem}"))
  }

  Drafts.finish(:copied(path))
}

// Waits for a signal or for the terminal to close, unless it's canceled first.
fn watch(signals: sockets.SignalQueue, name: Str) {
  var received: unix.SignalKind? = none
  while received is none and Terminal.is_terminal(:output) {
    if tasks.is_canceled() { return }
    received = signals.next(wait: look_interval)
  }

  copy_unsaved(name)

  // The program exits by that signal once main has returned, or has had its time to.
  if received is some(signal) { Signals.exit_with_signal(signal) }
}

// Runs the editor, which a signal or a closed terminal cancels, and rescues the text that it last
// gave `Drafts`. Call this inside `terminal.full_screen`.
pub fn guard(name: Str, editor: concurrent fn()) {
  // However the editor ends, a rescue is tried.
  claim copy_unsaved called

  // Only the queue gets these signals, so none can end the program before the rescue is whole.
  sockets.ignore_signals(requests_to_stop, () => {
    sockets.receive_signals(requests_to_stop + other_signals, signals => {
      // Core 0 is this thread, which the editor has.
      tasks.cancel_when(() => cores.each(2, core => if core == 1 { watch(signals, name) }), editor)
      copy_unsaved(name)
    })
  })
}
