// genko FILE
//
// Edits FILE on vertical manuscript paper, or prints its sheets.
import cli
import io
import screen_io { ScreenIo }
import terminal
import extra/term_ui as ui
import ./app { App }
import ./delivery
import ./document { Document }
import ./export
import ./file_names { Files }
import ./keys
import ./manuscript { Manuscript }
import ./marks { Tables }
import ./pages
import ./paper { Height, Paper, Rule, Width }
import ./rescue { Outcome, Rescuer, RescuerState }
import ./storage
import ./view

// Edits Japanese text on vertical manuscript paper.
data Options {
  file: cli.File,        // UTF-8 text, with guides written as 漢字《かんじ》
  squares: Height = 20,  // squares in a column
  columns: Width = 20,   // columns on a sheet
  rule: Rule = :hang,    // what happens to a mark that may not start a column
  no_start: Text?,       // the marks that may not start a column, in place of the usual table
  no_end: Text?,         // the marks that may not end one
  out: cli.File?,        // where Ctrl-E exports the sheets, if not to NAME.sheets.txt
  print: Bool,           // print the sheets, and don't open the editor
  pages: Bool,           // print the sheets as HTML pages, and don't open the editor
}
  where not (print and out is not none),
    "--print writes to standard output, so it doesn't take --out",
    not (print and pages), "--pages can't go with --print"

Options is cli.Cli {
  file as "FILE", rule as "--rule", no_start as "--no-start MARKS", no_end as "--no-end MARKS"
}

// Nothing quits or saves behind the back of the claims on `keys.handle`.
claim never uses ui.quit except [keys.handle]
claim never uses storage.save except [keys.handle]

// Nor is anything shown, or its copy let go, behind the back of the claims below.
claim never uses view.show except [show_if_kept]
claim never uses Rescuer.keep except [show_if_kept]
claim never uses Rescuer.discard except [run_editor]
claim never uses Rescuer.seize except [rescue.guard]

// Apart from the essay and its exports, every file that's written is a new one, and is private.
claim never uses files except [
  files.read,
  storage.save,
  delivery.export_sheets,
  io.save_new_private,
  io.make_private_folders,
]

// How long the program has to finish after a signal such as SIGTERM.
const time_to_stop = 5s

type Failure { message: LogLine }

fn Options.paper(self) -> Paper {
  var tables = Tables.usual()
  if @no_start is some(given) { tables.no_start = marks.set_of(given) }
  if @no_end is some(given) { tables.no_end = marks.set_of(given) }
  Paper { height: @squares, width: @columns, rule: @rule, tables }
}

// One pass of the view. Once a rescue has begun, it shows nothing and drops the waiting keys.
fn show_if_kept(edit state: App, files: Files) {
  // No unsaved text is shown until a rescue would have it.
  claim before view.show(shown, _) {
    if shown.is_modified() {
      Rescuer.has(some(shown.editor.version)) returned true
        or Rescuer.keep(
          some(shown.editor.version),
          some(shown.editor.manuscript.document),
        ) returned true
    }
  }

  // The copy is only emptied once nothing is unsaved.
  claim before Rescuer.keep(_, kept) { (kept is none) == not (old state).is_modified() }

  // Each key takes several passes, and a long text is only copied for one.
  version = state.unsaved_version()
  if Rescuer.has(version) or Rescuer.keep(version, state.unsaved()) {
    view.show(edit state, files)
  } else {
    ui.intercept_keys(_ => true)
  }
}

fn run_editor(take state: App, files: Files) {
  // The text is only let go if the writer quit.
  claim before Rescuer.discard() { ui.run returned :quit }

  // With the mouse left alone, the terminal's own selection and paste work as usual.
  options = ui.Options { uses_mouse: false }
  ending = ui.run(
    edit state,
    options,
    (edit latest, edit provider) => with ui.View = edit provider {
      show_if_kept(edit latest, files)
    },
  )

  if ending is :quit { Rescuer.discard() }
}

// Takes over the terminal, runs the editor until it ends, and then puts the terminal back.
fn run_on_screen(state: App, files: Files) {
  claim run_editor never called or rescue.guard called

  (_, received) = terminal.full_screen(time_to_stop, screen => {
    rescue.guard(state.name, () => with ScreenIo = screen.io() { run_editor(state, files) })
  }) catch e {
    fail Failure { message: "can't use the terminal: {e}" }
  }

  // If a signal came as the screen opened or closed, the program exits by it once main has
  // returned.
  if received is some(signal) { Signals.exit_with_signal(signal) }
}

// Says what became of the text, and returns the exit code.
fn report(outcome: Outcome) -> u8 {
  match outcome {
    :quit => return 0
    :nothing_unsaved => {}
    :copied(path) => Log.line("genko: your unsaved text is in {path}")
    :not_copied(unsaved, problem) => {
      Console.print(unsaved.file_text())
      fail Failure { message: "can't save your changes, so the text is printed above: {problem}" }
    }
  }

  1
}

fn run(options: Options) -> u8 {
  path = options.file.path()
  if options.print or options.pages {
    manuscript = Manuscript.new(Document.read(io.read_text(path)), options.paper())
    io.write_stdout(
      if options.pages { pages.html(manuscript).into_text() } else { export.text(manuscript) }
    )
    return 0
  }

  state = storage.open(path, options.file.text(), options.paper())
  files = Files {
    essay: path,
    text_export: options.out?.path() else file_names.usual_export(state.name, :text),
    pages_export: file_names.usual_export(state.name, :pages),
  }

  with Rescuer = RescuerState.new() {
    run_on_screen(state, files) catch failure {
      _ = report(Rescuer.outcome())
      fail failure
    }

    report(Rescuer.outcome())
  }
}

fn main() -> u8 {
  options = cli.read<Options>("genko") catch e { return cli.report(e) }
  run(options) catch e {
    match e {
      Failure(failure) => io.report(1, "genko: {failure.message}")
      pages.NoSheets(_) => io.report(1, "genko: no pages: {pages.no_sheets_reason}")
      io.Error(reason) => io.report(1, "genko: {reason}")
    }
  }
}
