// What the bottom line says about the last key, and how that's fitted to the screen.
import io
import extra/tui

pub table Job | failure: Str {
  save        | "Not saved"
  export      | "Not exported"
}

pub type Notice =
  | message(Text)
  // The editor wouldn't try, for this reason.
  | refused(Job, reason: Text)
  | failed(Job, io.Error)
  // A save failed, and the text was copied to this path instead.
  | rescued(path: Text, io.Error)

// A reason is only kept on the line if there's more than this before it, to say what failed.
const widest_failure = Job.all.map(job => job.failure.size).max() else panic("there are jobs")

fn Notice.sentence(self) -> Text {
  match self {
    :message(text) => text
    :refused(job, reason) => "{job.failure}: {reason}"
    :failed(job, problem) => "{job.failure}: {problem}"
    :rescued(path, problem) => "{Job.save.failure}, but copied to {path}: {problem}"
  }
}

// What the writer has to be able to read in full, however narrow the screen is.
fn Notice.essentials(self) -> List<Text> {
  match self {
    :message(_) | :refused(_, _) => []
    :failed(_, problem) => ["{problem.reason}"]
    :rescued(path, problem) => [path, "{problem.reason}"]
  }
}

// Cuts the sentence to this many columns. The path of a file that couldn't be written gives way to
// the reason.
fn Notice.cut_to(self, columns: Size) -> Text {
  sentence = @sentence()
  if self is :failed(_, problem) and tui.display_width(sentence) > columns {
    ending = ": {problem.reason}"
    room = columns - tui.display_width(ending)
    if room > widest_failure { return tui.truncate(sentence, room) + ending }
  }

  tui.truncate(sentence, columns)
}

// `above` has any essentials that didn't fit on the bottom line.
pub data Fitted { above: List<Text>, line: Text }

pub fn Notice.fitted(self, columns: Size) -> Fitted {
  line = @cut_to(columns)
  Fitted { above: @essentials().filter(essential => not line.contains(essential)), line }
}
