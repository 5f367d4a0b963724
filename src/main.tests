// These tests run the real main on a simulated machine, so waiting takes no time.
import extra/tui
import server/scenarios { HostProcess, becomes_true, run_command, start_command, write_file }

const essay = "あいう。漢字《かんじ》\n"

fn with_essay(scene: fn()) {
  scenarios.run(main, autostart: false, files: [("essay.txt", essay)], scene)
}

fn screen(process: HostProcess) -> Text {
  var pane = tui.Pane.new(80, 24, 0)
  _ = pane.push(process.terminal_output().bytes)
  pane.frame(0).text()
}

// Types the keys, and waits for the screen to show the text.
fn press(process: HostProcess, keys: Str, expected: Str) {
  process.type_text(keys)
  expect becomes_true(5s, () => screen(process).contains(expected))
}

fn open(arguments: Str) -> HostProcess {
  process = start_command(arguments, has_terminal: true)
  press(process, "", "枚")
  process
}

test "a file is shown, and Ctrl-Q quits" with scenarios {
  with_essay(() => {
    process = open("essay.txt")
    press(process, "", "│漢│かん")
    process.type_text("\x11")
    expect process.wait_for_exit(1s) == 0
  })
}

test "--print prints the sheets of the paper that the options describe" with scenarios {
  with_essay(() => {
    print = "essay.txt --print --squares 3 --columns 1"
    expect run_command(print).stdout.starts_with("Sheets used: 2\nPaper: 3 squares x 1 columns")
    expect run_command("{print} --rule push").stdout.starts_with("Sheets used: 3\n")
    expect run_command("{print} --no-start ！").stdout.contains("margin: 0\n")
    expect run_command("{print} --no-end う").stdout.starts_with("Sheets used: 3\n")
  })
}

test "a grid that's out of range is refused" with scenarios {
  with_essay(() => {
    for option in ["--squares 2", "--squares 100", "--columns 0", "--rule squeeze"] {
      expect run_command("essay.txt --print {option}").exit_code == 2
    }
  })
}

test "a file that isn't UTF-8 is refused" with scenarios {
  with_essay(() => {
    write_file("old.txt", [0x82, 0xa0])
    result = run_command("old.txt", has_terminal: true)
    expect result.exit_code == 1
  })
}

test "it says so if there's no terminal" with scenarios {
  with_essay(() => {
    result = run_command("essay.txt")
    expect result.exit_code == 1 and result.stderr.contains("can't use the terminal")
  })
}
