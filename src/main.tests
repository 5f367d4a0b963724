// These tests run the real main on a simulated machine, so waiting takes no time.
import file_details
import system
import tasks
import unix
import extra/tui
import server/scenarios {
  HostProcess, becomes_true, main_host, read_file, run_command, set_disk_fault, start_command,
  write_file,
}
import ./pages_reader { Page, read_pages }
import /test/keyboard {
  backspace, ctrl_c, ctrl_d, ctrl_e, ctrl_end, ctrl_g, ctrl_o, ctrl_p, ctrl_q, ctrl_s, ctrl_t,
  ctrl_u, ctrl_w, ctrl_y, ctrl_z, escape, marked_paste, up,
}

const sample = "あいう。漢字《かんじ》\n"

const home = "HOME=/home/writer"

// Runs the scene on a machine that has these files, and these variables in its environment.
fn with_files(files: [(Str, [u8])], variables: [Str] = [home], scene: fn()) {
  scenarios.run(main, autostart: false, settings: variables, files, scene)
}

// The only file is essay.txt, which holds this text.
fn with_essay(text: Str, scene: fn()) { with_files([("essay.txt", text)], scene: scene) }

fn screen(process: HostProcess) -> Text {
  var pane = tui.Pane.new(80, 24, 0)
  _ = pane.push(process.terminal_output().bytes)
  pane.frame(0).text()
}

// Types the keys, and waits for the screen to show the text.
fn press(process: HostProcess, keys: Str, expected: Str) {
  process.type_text(keys)
  expect becomes_true(5s, () => screen(process).contains(expected))
}

fn open(arguments: Str) -> HostProcess {
  process = start_command(arguments, has_terminal: true)
  press(process, "", "枚")
  process
}

test "a file is shown, and Ctrl-Q quits" with scenarios {
  with_essay(sample, () => {
    process = open("essay.txt")
    press(process, "", "│漢│かん")
    process.type_text(ctrl_q)
    expect process.wait_for_exit(1s) == 0
  })
}

test "--print prints the sheets of the paper that the options describe" with scenarios {
  with_essay(sample, () => {
    print = "essay.txt --print --squares 3 --columns 1"
    expect run_command(print).stdout.starts_with("Sheets used: 2\nPaper: 3 squares x 1 columns")
    expect run_command("{print} --rule push").stdout.starts_with("Sheets used: 3\n")
    expect run_command("{print} --no-start ！").stdout.contains("margin: 0\n")
    expect run_command("{print} --no-end う").stdout.starts_with("Sheets used: 3\n")
  })
}

test "a grid that's out of range is refused" with scenarios {
  with_essay(sample, () => {
    for option in ["--squares 2", "--squares 100", "--columns 0", "--rule squeeze"] {
      expect run_command("essay.txt --print {option}").exit_code == 2
    }
  })
}

test "a file that isn't UTF-8 is refused" with scenarios {
  with_files([("old.txt", [0x82, 0xa0])], () => {
    result = run_command("old.txt", has_terminal: true)
    expect result.exit_code == 1 and scenarios.read_file_bytes("old.txt") == [0x82, 0xa0]
  })
}

test "without a terminal, the editor says so and exits" with scenarios {
  with_essay(sample, () => {
    result = run_command("essay.txt")
    expect result.exit_code == 1 and result.stderr.contains("can't use the terminal")
  })
}

test "a new file is made by the first save, and opens again" with scenarios {
  with_files([], () => {
    process = open("new.txt")
    press(process, "山", "*new.txt")
    expect read_file("new.txt") is none
    press(process, ctrl_s, "Saved")
    press(process, "川{ctrl_s}{ctrl_q}", "")
    expect process.wait_for_exit(1s) == 0 and read_file("new.txt") == "山川"
    press(open("new.txt"), "", "│川│")
  })
}

test "in a paste that isn't marked, CR LF is one line break, and any other CR or LF is one too"
    with scenarios {
  with_files([], () => {
    (keys, saved) =
      each(("山\r\n川\r\n\r\n海", "山\n川\n\n海"), ("山\r\r川\n\n海\n\r空", "山\n\n川\n\n海\n\n空"))
    press(open("new.txt"), "{keys}{ctrl_s}", "Saved")
    expect read_file("new.txt") == saved
  })
}

test "quitting with unsaved changes asks first" with scenarios {
  with_essay(sample, () => {
    process = open("essay.txt")
    press(process, "新{ctrl_q}", "Unsaved changes")
    press(process, escape, "*essay.txt")
    press(process, ctrl_c, "Unsaved changes")
    process.type_text(ctrl_d)
    expect process.wait_for_exit(1s) == 0 and read_file("essay.txt") == sample

    again = open("essay.txt")
    again.type_text("新{ctrl_q}{ctrl_s}")
    expect again.wait_for_exit(1s) == 0 and read_file("essay.txt") == "新あいう。｜漢字《かんじ》\n"
  })
}

test "quitting asks first after an undo goes back past the last save" with scenarios {
  with_essay(sample, () => {
    process = open("essay.txt")
    press(process, "新{ctrl_s}", "Saved")
    press(process, "{ctrl_z}{ctrl_q}", "Unsaved changes")
  })
}

test "a save survives a power cut, and one that's cut short leaves the file as it was"
    with scenarios {
  with_essay(sample, () => {
    process = open("essay.txt")
    press(process, "新", "*essay.txt")
    simulate(() => {
      process.type_text(ctrl_s)
      _ = becomes_true(5s, () => screen(process).lower_ascii().contains("saved"))
    })

    was_saved = screen(process).contains("Saved")
    scenarios.power_loss()
    found = read_file("essay.txt")
    expect found == "新あいう。｜漢字《かんじ》\n" or (not was_saved and found == sample)
  })
}

test "a save that fails says so, and doesn't quit" with scenarios {
  with_essay(sample, () => {
    process = open("essay.txt")
    set_disk_fault(:full)
    press(process, "新{ctrl_q}{ctrl_s}", "Not saved")
    expect process.exit_code() is none and read_file("essay.txt") == sample
    set_disk_fault(:ok)
    press(process, ctrl_s, "Saved")
  })
}

test "of two editors that save at once, one wins and the other is asked" with scenarios {
  with_files([], () => {
    (first, second) = (open("new.txt"), open("new.txt"))
    first.type_text("一{ctrl_s}")
    second.type_text("二{ctrl_s}")
    expect becomes_true(
      5s,
      () => [first, second].all(process => screen(process).lower_ascii().contains("saved")),
    )

    first_won = screen(first).contains("Saved")
    expect read_file("new.txt") == (if first_won { "一" } else { "二" })
    loser = if first_won { second } else { first }
    press(loser, "", "changed elsewhere")
    press(loser, ctrl_o, "Saved")
    expect read_file("new.txt") == (if first_won { "二" } else { "一" })
  })
}

test "a signal rescues unsaved text in a new file" with scenarios {
  with_essay(sample, () => {
    write_file("essay.rescued-1.txt", "earlier")
    process = open("essay.txt")
    press(process, "新", "*essay.txt")
    process.signal(each(:term, :hup))
    expect process.wait_for_exit(10s) is not none
    expect read_file("essay.rescued-2.txt") == "新あいう。｜漢字《かんじ》\n"
    expect read_file("essay.txt") == sample and read_file("essay.rescued-1.txt") == "earlier"
  })
}

test "a terminal that closes leaves a rescue of unsaved text" with scenarios {
  with_essay(sample, () => {
    process = open("essay.txt")
    press(process, "新", "*essay.txt")
    process.close_input()
    expect process.wait_for_exit(10s) == 1
    expect read_file("essay.rescued-1.txt") == "新あいう。｜漢字《かんじ》\n"
  })
}

const state_folder = "/home/writer/.local/state/genko"

fn mode_of(path: Path) -> Int? {
  main_host().run_function(() => file_details.metadata(path, follow: false)?.mode)
}

fn set_mode(path: Path, mode: Int) {
  main_host().run_function(() => file_details.chmod(path, mode))
}

// Opens the essay, types a letter at its start, and closes the terminal.
fn type_and_close(arguments: Str, letter: Str) -> HostProcess {
  process = open(arguments)
  press(process, letter, "│{letter}│")
  process.close_input()
  expect process.wait_for_exit(10s) == 1
  process
}

test "SIGUSR1 and its like end the editor with a rescue, unless the text was saved" with scenarios {
  with_essay("山", () => {
    is_saved = each(false, true)
    process = open("essay.txt")
    press(process, "大事", "│事│")
    if is_saved { press(process, ctrl_s, "Saved") }
    process.signal(each(:usr1, :usr2, :alrm, :xcpu))
    expect process.wait_for_exit(5s) is not none
    expect read_file("essay.rescued-1.txt") == (if is_saved { none } else { "大事山" })
  })
}

fn each_signal() -> unix.SignalKind { each(:term, :hup, :int, :quit, :usr1, :usr2, :alrm, :xcpu) }

test "a rescue doesn't wait for a key that never finishes" with scenarios {
  with_essay("山", () => {
    write_file("hung.txt", "")
    process = open("essay.txt --out hung.txt")
    press(process, "大事", "│事│")
    set_disk_fault(:stalled("hung.txt"))
    process.type_text(ctrl_e)
    _ = tasks.sleep(1s)
    process.signal(each_signal())
    expect becomes_true(5s, () => read_file("essay.rescued-1.txt") == "大事山")
    set_disk_fault(:ok)
    expect process.wait_for_exit(10s) is not none and read_file("essay.rescued-2.txt") is none
  })
}

test "a second signal doesn't cut short a rescue to a slow disk" with scenarios {
  with_essay("山", () => {
    process = open("essay.txt")
    press(process, "大事", "│事│")
    set_disk_fault(:slow(1s))
    process.signal(each(:term, :int, :usr1))
    _ = tasks.sleep(500ms)
    process.signal(each_signal())
    expect process.wait_for_exit(10s) is not none
    expect read_file("essay.rescued-1.txt") == "大事山" and read_file("essay.rescued-2.txt") is none
  })
}

test "whatever the screen shows of keys that race with a signal is in the rescue" with scenarios {
  with_essay("山", () => {
    process = open("essay.txt")
    press(process, "大", "│大│")
    set_disk_fault(:slow(100ms))
    letters = "あいうえおかきくけこ".char_list()
    (signal_at, signal) = (each(0, 1, 5), each_signal())
    for index, letter in letters {
      process.type_text("{letter}")
      if index == signal_at { process.signal(signal) }
      _ = tasks.sleep(30ms)
    }

    expect process.wait_for_exit(10s) is not none
    rescued = read_file("essay.rescued-1.txt") else ""
    expect rescued.starts_with("大") and rescued.ends_with("山")
    for letter in letters {
      expect rescued.contains("{letter}") or not process.terminal_output().contains("{letter}")
    }
  })
}

table Edit   | keys: Str {
  letter     | "川"
  line_break | "\r"
  backspace  | backspace
  paste      | marked_paste("海《うみ》")
  titles     | "{ctrl_t}夜\r葵\r"
  undo       | ctrl_z
  redo       | ctrl_y
  save       | ctrl_s
}

test "after any edits, a signal rescues what a save would write, and only if it's unsaved" (
  edits: List<Edit>,
) with scenarios {
  set_time_limit(120s)
  with_essay("山", () => {
    write_file("twin.txt", "山")
    keys = edits.first_items(12).map(edit_made => edit_made.keys).join("")
    (process, twin) = (open("essay.txt"), open("twin.txt"))
    press(process, "{keys}{ctrl_g}", "export the sheets")
    press(process, ctrl_g, "^G help")
    is_unsaved = screen(process).contains("*essay.txt")
    process.signal(:usr1)
    twin.type_text("{keys}{ctrl_s}{ctrl_q}")
    expect process.wait_for_exit(5s) is not none and twin.wait_for_exit(5s) == 0

    rescued = read_file("essay.rescued-1.txt")
    expect (rescued is not none) == is_unsaved
    expect (rescued else read_file("essay.txt")) == read_file("twin.txt")
  })
}

test "only the writer can read a rescue, whoever can read the essay" with scenarios {
  with_essay("山", () => {
    set_mode("essay.txt", each(0o600, 0o644))
    _ = type_and_close("essay.txt", "川")
    expect read_file("essay.rescued-1.txt") == "川山" and mode_of("essay.rescued-1.txt") == 0o600
    expect mode_of("/home/writer/.local") is none
  })
}

test "if the working folder can't be written, the rescue goes to the state folder" with scenarios {
  with_files([("/essays/essay.txt", "山")], () => {
    set_mode(".", 0o555)
    for (letter, name) in [("川", "essay.rescued-1.txt"), ("海", "essay.rescued-2.txt")] {
      process = type_and_close("/essays/essay.txt", letter)
      expect process.terminal_output().contains("your unsaved text is in {state_folder}/{name}")
    }

    expect read_file("{state_folder}/essay.rescued-1.txt") == "川山"
    expect read_file("{state_folder}/essay.rescued-2.txt") == "海山"
    expect mode_of("/home/writer/.local/state/genko") == 0o700
    expect mode_of("/home/writer/.local/state/genko/essay.rescued-1.txt") == 0o600
  })
}

test "a failed save is copied to the state folder if the working folder is read-only"
    with scenarios {
  with_essay("山", () => {
    set_mode(".", 0o555)
    press(open("essay.txt"), "川{ctrl_s}", "copied to {state_folder}/essay.rescued-1.txt")
    expect read_file("{state_folder}/essay.rescued-1.txt") == "川山"
  })
}

type Obstacle = read_only | unreadable | name_denied | one_disk_error
type Occasion = closed_terminal | signal | failed_save

test "whatever stops a rescue in one folder, the writing is in a private file that's named in full"
    with scenarios {
  (obstacle, occasion) = (each(Obstacle.all), each(Occasion.all))
  long_folder = "/mnt/{"state".repeat(20)}"
  (variable, folder): (Text, Text) = each(
    ("XDG_STATE_HOME={long_folder}", "{long_folder}/genko"),
    ("XDG_STATE_HOME=", state_folder),
    ("XDG_STATE_HOME=relative", state_folder),
  )

  with_files([("/essays/essay.txt", "山")], [home, variable], () => {
    process = open("/essays/essay.txt")
    press(process, "川", "│川│")
    set_mode("/essays", 0o555)
    match obstacle {
      :read_only => set_mode(".", 0o555)
      :unreadable => set_mode(".", 0)
      :name_denied => main_host().edit_disk(disk => disk.denied = ["essay.rescued-1.txt"])
      :one_disk_error => main_host().edit_disk(disk => disk.failing_syncs = 1)
    }

    rescued = "{folder}/essay.rescued-1.txt"
    if occasion is :failed_save {
      press(process, ctrl_s, "Not saved")
      expect screen(process).replace("\n", "").contains(rescued)
      press(process, escape, "^G help")
      expect not screen(process).contains("rescued")
    } else {
      if occasion is :signal { process.signal(:hup) } else { process.close_input() }
      expect process.wait_for_exit(10s) is not none
      expect process.terminal_output().contains(rescued)
      expect not process.terminal_output().contains("川山")
    }

    expect read_file(rescued) == "川山" and mode_of(system.any_path(rescued)) == 0o600
  })
}

test "unsaved text is printed if neither folder can take its rescue" with scenarios {
  with_essay("山", () => {
    set_mode(".", 0o555)
    write_file("/home/writer/.local", "not a folder")
    process = type_and_close("essay.txt", "川")
    expect process.terminal_output().contains("川山")
  })
}

test "unsaved text is printed if the disk is full and there's no state folder" with scenarios {
  with_files([("essay.txt", sample)], variables: [], () => {
    process = open("essay.txt")
    press(process, "新", "*essay.txt")
    set_disk_fault(:full)
    process.signal(:term)
    expect process.wait_for_exit(10s) is not none
    expect process.terminal_output().contains("新あいう。｜漢字《かんじ》")
  })
}

test "Ctrl-E exports what's on the screen, and reports the sheets used" with scenarios {
  with_essay(sample, () => {
    paper = "--squares 3 --columns 1"
    process = open("essay.txt {paper}")
    press(process, "新{ctrl_e}", "Exported 3 sheets to ./essay.sheets.txt")
    expect read_file("essay.txt") == sample
    press(process, ctrl_s, "Saved")
    expect read_file("essay.sheets.txt") == run_command("essay.txt --print {paper}").stdout
  })
}

test "the editor uses the rule and the tables of the options, on a changed grid too"
    with scenarios {
  with_essay(sample, () => {
    option = each("--rule push", "--no-start い", "--no-end う")
    process = open("essay.txt --squares 4 {option}")
    press(process, "{ctrl_p}{up}\r{ctrl_e}", "Exported")
    expect read_file("essay.sheets.txt")
      == run_command("essay.txt --print --squares 3 {option}").stdout
    expect read_file("essay.sheets.txt") != run_command("essay.txt --print --squares 3").stdout
  })
}

test "--out names the export, but never the text's own file" with scenarios {
  with_essay(sample, () => {
    press(open("essay.txt --out final.txt"), ctrl_e, "Exported 1 sheet to final.txt")
    expect read_file("final.txt") is some(sheets) and sheets.starts_with("Sheets used: 1\n")
    press(open("essay.txt --out ./essay.txt"), ctrl_e, "Not exported")
    expect read_file("essay.txt") == sample
    expect run_command("essay.txt --print --out final.txt").exit_code == 2
  })
}

test "--out can't name the essay's file before that's made" with scenarios {
  with_files([], () => {
    process = open("new.txt --out {each("new.txt", "./new.txt")}")
    press(process, "山{ctrl_e}", "Not exported")
    expect read_file("new.txt") is none
    press(process, ctrl_s, "Saved")
  })
}

test "--out can't name a link to the essay's file, before or after that's made" with scenarios {
  with_files([], () => {
    main_host().run_function(() => file_details.make_symlink("new.txt", "link.txt"))
    process = open("new.txt --out link.txt")
    press(process, "川{ctrl_e}", "Not exported")
    expect read_file("new.txt") is none
    press(process, ctrl_s, "Saved")
    press(process, ctrl_e, "Not exported")
    expect read_file("new.txt") == "川"
  })
}

test "if only the essay's own file can't be written, a copy is kept" with scenarios {
  with_files([], () => {
    press(open("gone/new.txt"), "山{ctrl_s}", "Not saved, but copied to new.rescued-1.txt")
    expect read_file("new.rescued-1.txt") == "山"
  })
}

test "once a save has found the file replaced, the text is unsaved even if it wasn't edited"
    with scenarios {
  with_essay(sample, () => {
    process = open("essay.txt")
    write_file("essay.txt", "an older draft")
    press(process, ctrl_s, "changed elsewhere")
    press(process, escape, "^G help")
    press(process, ctrl_q, "Unsaved changes")
    process.signal(:hup)
    expect process.wait_for_exit(10s) is not none
    expect read_file("essay.rescued-1.txt") == sample and read_file("essay.txt") == "an older draft"
  })
}

test "an essay whose name is a long title is rescued" with scenarios {
  with_files([], () => {
    process = open("{"あ".repeat(81)}.txt")
    press(process, "新", "*あ")
    process.close_input()
    expect process.wait_for_exit(10s) == 1
    expect process.terminal_output().contains("your unsaved text is in")
  })
}

test "an essay whose name is a long title is exported under as much of it as fits" with scenarios {
  name = "{"あ".repeat(82)}.txt"
  with_files([(name, "山")], () => {
    process = open(name)
    press(process, ctrl_e, "Exported 1 sheet")
    expect read_file("{"あ".repeat(81)}.sheets.txt") == run_command("{name} --print").stdout
    process.type_text("{ctrl_w}{ctrl_q}")
    expect process.wait_for_exit(1s) == 0 and read_file(name) == "山"
    expect read_file("{"あ".repeat(81)}.sheets.html") == run_command("{name} --pages").stdout
  })
}

test "under any long name, an export has the most of it that fits, unless that's the essay's file"
    with scenarios {
  set_time_limit(120s)
  run_as_written()
  (letter, ending) = (each("a", "あ", "𠮷"), each("", ".txt", ".sheets.txt", ".sheets.html"))
  (size, is_made) = (each(243, 244, 247, 248, 249, 254, 255), each(false, true))
  letters = letter.repeat((size - ending.size) / letter.size)
  name = "b".repeat(size - ending.size - letters.size) + letters + ending
  with_files([], () => {
    if is_made { write_file(name, "山") }
    process = open(name)
    for (key, suffix) in [(ctrl_e, ".sheets.txt"), (ctrl_w, ".sheets.html")] {
      var start = Text(name.trim_suffix(".txt"))
      while start.size + suffix.size > 255 { _ = start.pop() }
      is_own = start + suffix == name
      press(process, "川", "^G help")
      press(process, key, if is_own { "that would replace the text" } else { "Exported 1 sheet" })
      expect is_own or (read_file(start + suffix) is some(sheets) and sheets.contains("川"))
      expect read_file(name) == (if is_made { "山" } else { none })
    }
  })
}

test "an export that fails says why, even if its path is long" with scenarios {
  with_essay("山", () => {
    process = open("essay.txt --out {"あ".repeat(40)}/x.txt")
    press(process, ctrl_e, "Not exported")
    expect screen(process).contains("no such file or folder")
  })
}

test "a leftover indent isn't counted on the screen, and the caret still reaches it"
    with scenarios {
  file = "{"あ".repeat(400)}\n\u{3000}"
  with_essay(file, () => {
    process = open("essay.txt")
    press(process, "", "| 1 sheet |")
    press(process, ctrl_p, "Enter done | 1 sheet")
    press(process, "\r{ctrl_end}", "sheet 2 col 1 sq 2 | 20x20 hang | 1 sheet |")
    press(process, ctrl_e, "Exported 1 sheet to")
    press(process, "い", "| 2 sheets |")
    press(process, ctrl_s, "Saved")
    expect read_file("essay.txt") == "{file}い"
  })
}

fn exported_report() -> List<Text> {
  out = read_file("essay.sheets.txt") else panic("nothing was exported")
  out.cut('\x0c').0.lines().map(line => Text(line))
}

test "the report and Ctrl-E count the letters that are drawn as 〓, but not one that was typed"
    with scenarios {
  with_essay("あ\u{200b}い〓｜山《や\u{200b}ま》", () => {
    press(open("essay.txt"), ctrl_e, "Exported 1 sheet (2 drawn as 〓) to ./essay.sheets.txt")
    expect exported_report()[8..] == ["Drawn as 〓: 2 (first at sheet 1 col 1 sq 2)"]

    write_file("essay.txt", "あい〓")
    press(open("essay.txt"), ctrl_e, "Exported 1 sheet to ./essay.sheets.txt")
    expect exported_report().size == 8
  })
}

test "a soft hyphen that takes a sheet is shown and counted as 〓" with scenarios {
  file = "{"あ".repeat(400)}\n\u{ad}"
  with_essay(file, () => {
    process = open("essay.txt")
    press(process, ctrl_end, "│〓│")
    press(process, ctrl_e, "Exported 2 sheets (1 drawn as 〓)")
    printed = run_command("essay.txt --print").stdout
    expect read_file("essay.sheets.txt") == printed and printed.count("|〓|") == 1
    expect printed.starts_with("Sheets used: 2\n") and printed.contains("Columns used: 21\n")
    expect exported_report()[8..] == ["Drawn as 〓: 1 (first at sheet 2 col 1 sq 1)"]
    press(process, ctrl_w, "Exported 2 sheets (1 drawn as 〓) to ./essay.sheets.html")
    expect exported_pages()[1].columns()[0] == "〓"
    press(process, "川{ctrl_s}", "Saved")
    expect read_file("essay.txt") == "{file}川"
  })
}

const titles = "［＃題名：夜の保守］\n［＃著者：五十嵐《いがらし》\u{3000}葵］\n"
const give_titles = "{ctrl_t}\u{3000}夜の保守\r五十嵐《いがらし》\u{3000}葵\r"

test "the title and the author are saved, open again, and leave the text export alone"
    with scenarios {
  with_essay("山", () => {
    printed = run_command("essay.txt --print")
    process = open("essay.txt")
    press(process, give_titles, "*essay.txt")
    press(process, ctrl_s, "Saved")
    expect read_file("essay.txt") == "{titles}山" and run_command("essay.txt --print") == printed

    again = open("essay.txt")
    expect screen(again).contains("│山│") and not screen(again).contains("夜")
    press(again, ctrl_t, "Title  夜の保守")
    press(again, "{ctrl_u}\r", "Author  五十嵐《いがらし》\u{3000}葵")
    press(again, "{ctrl_u}\r{ctrl_s}", "Saved")
    expect read_file("essay.txt") == "山"
  })
}

test "a rescue has the title and the author" with scenarios {
  with_essay("山", () => {
    process = open("essay.txt")
    press(process, give_titles, "*essay.txt")
    process.close_input()
    expect process.wait_for_exit(10s) == 1 and read_file("essay.rescued-1.txt") == "{titles}山"
  })
}

test "a title's line that's part of the text stays there when the author above it is emptied"
    with scenarios {
  with_essay("［＃著者：葵］\n［＃題名：夜］\n山", () => {
    printed = run_command("essay.txt --print")
    expect printed.stdout.contains("Columns used: 2\nCharacters: 8\n")
    press(open("essay.txt"), "{ctrl_t}\r{ctrl_u}\r{ctrl_s}", "Saved")
    expect run_command("essay.txt --print") == printed

    again = open("essay.txt")
    press(again, ctrl_t, "Title  type the title")
    press(again, "\r", "Author  type your name")
  })
}

test "--pages prints the pages of the paper that the options describe" with scenarios {
  with_essay(sample, () => {
    result = run_command("essay.txt --pages --squares 3 --columns 2 --rule push")
    expect result.exit_code == 0 and result.stderr == ""
    expect read_pages(result.stdout).map(page => page.columns())
      == [["あ/い", "う/。"], ["漢(かん)/字(じ)", ""]]
  })
}

test "--pages is refused with --print, and if no sheets are used" with scenarios {
  with_essay(sample, () => {
    both = run_command("essay.txt --pages --print")
    expect both.exit_code == 2 and both.stdout == "" and both.stderr.contains("--pages can't go")

    write_file("essay.txt", "［＃題名：夜］\n\u{3000}")
    blank = run_command("essay.txt --pages")
    expect blank.exit_code == 1 and blank.stdout == ""
    expect blank.stderr == "genko: no pages: nothing is written on the sheets\n"
  })
}

test "Ctrl-W replaces NAME.sheets.html with what --pages prints, whatever --out says"
    with scenarios {
  with_essay("12月の漢字《かんじ》。「コーヒー」を私《わたし》は飲む", () => {
    write_file("essay.sheets.html", "earlier")
    paper = "--squares 5 --columns 2"
    process = open("essay.txt {paper} {each("", "--out final.txt")}")
    press(process, ctrl_w, "Exported 2 sheets to ./essay.sheets.html")
    expect read_file("essay.sheets.html") == run_command("essay.txt --pages {paper}").stdout
    press(process, "{ctrl_p}\t\r{ctrl_w}", "Exported 3 sheets to ./essay.sheets.html")
    expect read_file("essay.sheets.html")
      == run_command("essay.txt --pages {paper} --rule push").stdout
    expect read_file("final.txt") is none and read_file("essay.sheets.txt") is none
  })
}

fn exported_pages() -> List<Page> {
  read_pages(read_file("essay.sheets.html") else panic("nothing was exported"))
}

test "Ctrl-W uses the unsaved text, the changed grid and the tables of the options" with scenarios {
  with_essay(sample, () => {
    process = open("essay.txt --squares 4 --columns 3 --no-end い")
    press(process, "新{ctrl_p}{up}\r{ctrl_w}", "Exported 1 sheet")
    expect exported_pages().map(page => page.columns())
      == [["新/あ", "い/う/。", "漢(かん)/字(じ)"]]
    expect read_file("essay.txt") == sample
  })
}

test "Ctrl-W leaves the last pages alone if no sheets are used, or the disk is full"
    with scenarios {
  with_essay("［＃題名：夜］\n\u{3000}", () => {
    write_file("essay.sheets.html", "earlier")
    process = open("essay.txt")
    press(process, ctrl_w, "Not exported: nothing is written on the sheets")
    press(process, "山", "│山│")
    set_disk_fault(:full)
    press(process, ctrl_w, "Not exported")
    expect read_file("essay.sheets.html") == "earlier"
  })
}

test "Ctrl-W doesn't reach the essay through a link" with scenarios {
  with_essay("山", () => {
    main_host().run_function(() => file_details.make_symlink("essay.txt", "essay.sheets.html"))
    press(open("essay.txt"), ctrl_w, "Not exported: that would replace the text itself")
    expect read_file("essay.txt") == "山"
  })
}

test "Ctrl-W counts the title's and the author's 〓 once each, and Ctrl-E doesn't count them"
    with scenarios {
  with_essay("［＃題名：夜\u{200b}］\nあ\u{200b}い", () => {
    process = open("essay.txt")
    press(process, ctrl_w, "Exported 1 sheet (2 drawn as 〓) to ./essay.sheets.html")
    [front, sheet] = exported_pages() else panic("there's a cover and a sheet")
    expect front.strips() == ["夜〓"] and sheet.texts() == ["夜〓", "1 / 1"]
    expect sheet.columns()[0] == "あ/〓/い"
    press(process, ctrl_e, "Exported 1 sheet (1 drawn as 〓) to ./essay.sheets.txt")

    write_file("essay.txt", "［＃題名：〓］\n［＃著者：葵《あ\u{200b}》\x1b］\n山\n川")
    press(open("essay.txt --columns 1"), ctrl_w, "Exported 2 sheets (2 drawn as 〓) to")
  })
}

test "the report counts a column that a run has left, and the pages show the same columns"
    with scenarios {
  with_essay("それは2026年の冬だ", () => {
    command = "essay.txt --columns 2 --rule {each("hang", "push")}"
    report = run_command("{command} --squares 5 --print").stdout
    expect report.starts_with("Sheets used: 2\n") and report.contains("Columns used: 3\n")
    expect report.contains("keep a word whole: 1\n")
    expect read_pages(run_command("{command} --squares 5 --pages").stdout)
        .map(page => page.columns())
      == [["そ/れ/は", "2/0/2/6/年"], ["の/冬/だ", ""]]

    taller = run_command("{command} --squares 7 --print").stdout
    expect taller.starts_with("Sheets used: 1\n") and taller.contains("keep a word whole: 0\n")
    expect read_pages(run_command("{command} --squares 7 --pages").stdout)
        .map(page => page.columns())
      == [["そ/れ/は/2/0/2/6", "年/の/冬/だ"]]
  })
}

// Returns each row of a sheet of two columns, as its left square and its right.
fn squares_on(process: HostProcess) -> List<Text> {
  screen(process).lines().filter(line => line.contains("│")).map(line => {
    parts = line.split_text("│").list()
    "{parts[1].trim()}/{parts[3].trim()}"
  })
}

test "a run moves as it's typed and comes back as it's deleted, and nothing is added to the file"
    with scenarios {
  with_essay("それは20", () => {
    process = open("essay.txt --squares 5 --columns 2")
    expect squares_on(process) == ["/そ", "/れ", "/は", "/20", "/"]

    press(process, "{ctrl_end}2", "col 2 sq 4")
    expect squares_on(process) == ["２/そ", "０/れ", "２/は", "/∙", "/∙"]
    press(process, ctrl_s, "Saved")
    expect read_file("essay.txt") == "それは202"

    press(process, backspace, "col 1 sq 5")
    expect squares_on(process) == ["/そ", "/れ", "/は", "/20", "/"]
  })
}
