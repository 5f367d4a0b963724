// These tests run the real main on a simulated machine, so waiting takes no time. The ones here are
// about starting it. Those in scenes/ are by subject, and share these helpers.
import extra/tui
import server/scenarios {
  HostProcess, becomes_true, main_host, read_file, run_command, start_command, write_file,
}
import ./pages_reader { Page, read_pages }
import /test/keyboard { ctrl_e, ctrl_p, ctrl_q, f1, up }

pub const sample = "あいう。漢字《かんじ》\n"

pub const home = "HOME=/home/writer"

// Runs the scene on a machine that has these files, and these variables in its environment.
pub fn with_files(files: [(Str, [u8])], variables: [Str] = [home], scene: fn()) {
  scenarios.run(main, autostart: false, settings: variables, files, scene)
}

// The only file is essay.txt, which holds this text.
pub fn with_essay(text: Str, scene: fn()) { with_files([("essay.txt", text)], scene: scene) }

pub fn screen(process: HostProcess) -> Text {
  var pane = tui.Pane.new(80, 24, 0)
  _ = pane.push(process.terminal_output().bytes)
  pane.frame(0).text()
}

pub fn bottom_line(process: HostProcess) -> Text { (screen(process).lines().last() else "").trim() }

// Types the keys, and waits for the screen to show the text.
pub fn press(process: HostProcess, keys: Str, expected: Str) {
  process.type_text(keys)
  expect becomes_true(5s, () => screen(process).contains(expected))
}

pub fn open(arguments: Str) -> HostProcess {
  process = start_command(arguments, has_terminal: true)
  press(process, "", "枚")
  process
}

pub fn exported_pages() -> List<Page> {
  read_pages(read_file("essay.sheets.html") else panic("nothing was exported"))
}

test "a file is shown, and Ctrl-Q quits" with scenarios {
  with_essay(sample, () => {
    process = open("essay.txt")
    press(process, "", "│漢│かん")
    process.type_text(ctrl_q)
    expect process.wait_for_exit(1s) == 0
  })
}

test "without a terminal, the editor says so and exits" with scenarios {
  with_essay(sample, () => {
    result = run_command("essay.txt")
    expect result.exit_code == 1 and result.stderr.contains("can't use the terminal")
  })
}

test "a file that isn't UTF-8 is refused" with scenarios {
  with_files([("old.txt", [0x82, 0xa0])], () => {
    result = run_command("old.txt", has_terminal: true)
    expect result.exit_code == 1 and scenarios.read_file_bytes("old.txt") == [0x82, 0xa0]
  })
}

test "a grid that's out of range is refused" with scenarios {
  with_essay(sample, () => {
    for option in ["--squares 2", "--squares 100", "--columns 0", "--rule squeeze"] {
      expect run_command("essay.txt --print {option}").exit_code == 2
    }
  })
}

const example: Str = embed "../examples/essay.txt"

test "the example in README.md has the report and the one page that it shows" with scenarios {
  with_essay(example, () => {
    expect run_command("essay.txt --print").stdout.starts_with("""
      Sheets used: 1
      Paper: 20 squares x 20 columns (400字詰め)
      Rule: hang
      Columns used: 14
      Characters: 241
      Marks hanging in the margin: 0
      Columns ended early to push a mark or keep a word whole: 1
      Top squares left blank where no break could help: 0

      """)
    expect read_pages(run_command("essay.txt --pages").stdout).size == 1
  })
}

test "--print prints the sheets of the paper that the options describe" with scenarios {
  with_essay(sample, () => {
    print = "essay.txt --print --squares 3 --columns 1"
    expect run_command(print).stdout.starts_with("Sheets used: 2\nPaper: 3 squares x 1 columns")
    expect run_command("{print} --rule push").stdout.starts_with("Sheets used: 3\n")
    expect run_command("{print} --no-start ！").stdout.contains("margin: 0\n")
    expect run_command("{print} --no-end う").stdout.starts_with("Sheets used: 3\n")
  })
}

test "--pages prints the pages of the paper that the options describe" with scenarios {
  with_essay(sample, () => {
    result = run_command("essay.txt --pages --squares 3 --columns 2 --rule push")
    expect result.exit_code == 0 and result.stderr == ""
    expect read_pages(result.stdout).map(page => page.columns())
      == [["あ/い", "う/。"], ["漢(かん)/字(じ)", ""]]
  })
}

fn names_in_folder() -> List<Text> { main_host().run_function(() => io.list_names(".")) }

test "--print and --pages refuse a file that isn't there, and make none" with scenarios {
  with_files([], () => {
    before = names_in_folder()
    result = run_command("none.txt {each("--print", "--pages")}")
    expect result.exit_code == 1 and result.stdout == ""
    expect result.stderr == "genko: \"none.txt\": no such file or folder\n"
    expect names_in_folder() == before
  })
}

test "--pages is refused with --print, and if no sheets are used" with scenarios {
  with_essay(sample, () => {
    both = run_command("essay.txt --pages --print")
    expect both.exit_code == 2 and both.stdout == "" and both.stderr.contains("--pages can't go")

    write_file("essay.txt", "［＃題名：夜］\n\u{3000}")
    blank = run_command("essay.txt --pages")
    expect blank.exit_code == 1 and blank.stdout == ""
    expect blank.stderr == "genko: no pages: nothing is written on the sheets\n"
  })
}

test "the editor uses the rule and the tables of the options, on a changed grid too"
    with scenarios {
  with_essay(sample, () => {
    option = each("--rule push", "--no-start い", "--no-end う")
    process = open("essay.txt --squares 4 {option}")
    press(process, "{ctrl_p}{up}\r{ctrl_e}", "Exported")
    expect read_file("essay.sheets.txt")
      == run_command("essay.txt --print --squares 3 {option}").stdout
    expect read_file("essay.sheets.txt") != run_command("essay.txt --print --squares 3").stdout
  })
}

test "F1 shows the tables of the options, and goes back to the text" with scenarios {
  with_essay("山", () => {
    process = open("essay.txt --no-start ん --no-end お")
    press(process, f1, "Help")
    page = screen(process).lines().map(line => Text(line.replace("│", "").trim())).join("\n")
    expect page.contains("(行頭禁則)\nん\n\n") and page.contains("(行末禁則)\nお\n\n")
    press(process, f1, "│山│")
  })
}
