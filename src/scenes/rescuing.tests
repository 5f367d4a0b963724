// When the whole program makes a rescue, what it has in it, and where it goes.
import file_details
import system
import tasks
import unix
import server/scenarios {
  HostProcess, becomes_true, main_host, read_file, set_disk_fault, write_file,
}
import /src/main { home, open, press, sample, screen, with_essay, with_files }
import /test/keyboard {
  backspace, ctrl_e, ctrl_g, ctrl_q, ctrl_s, ctrl_t, ctrl_y, ctrl_z, escape, marked_paste,
}

const state_folder = "/home/writer/.local/state/genko"

fn mode_of(path: Path) -> Int? {
  main_host().run_function(() => file_details.metadata(path, follow: false)?.mode)
}

fn set_mode(path: Path, mode: Int) {
  main_host().run_function(() => file_details.chmod(path, mode))
}

fn each_signal() -> unix.SignalKind { each(:term, :hup, :int, :quit, :usr1, :usr2, :alrm, :xcpu) }

// Opens the essay, types a letter at its start, and closes the terminal.
fn type_and_close(arguments: Str, letter: Str) -> HostProcess {
  process = open(arguments)
  press(process, letter, "│{letter}│")
  process.close_input()
  expect process.wait_for_exit(10s) == 1
  process
}

test "a signal rescues unsaved text in a new file" with scenarios {
  with_essay(sample, () => {
    write_file("essay.rescued-1.txt", "earlier")
    process = open("essay.txt")
    press(process, "新", "*essay.txt")
    process.signal(each(:term, :hup))
    expect process.wait_for_exit(10s) is not none
    expect read_file("essay.rescued-2.txt") == "新あいう。｜漢字《かんじ》\n"
    expect read_file("essay.txt") == sample and read_file("essay.rescued-1.txt") == "earlier"
  })
}

test "SIGUSR1 and its like end the editor with a rescue, unless the text was saved" with scenarios {
  with_essay("山", () => {
    is_saved = each(false, true)
    process = open("essay.txt")
    press(process, "大事", "│事│")
    if is_saved { press(process, ctrl_s, "Saved") }
    process.signal(each(:usr1, :usr2, :alrm, :xcpu))
    expect process.wait_for_exit(5s) is not none
    expect read_file("essay.rescued-1.txt") == (if is_saved { none } else { "大事山" })
  })
}

test "a terminal that closes leaves a rescue of unsaved text" with scenarios {
  with_essay(sample, () => {
    process = open("essay.txt")
    press(process, "新", "*essay.txt")
    process.close_input()
    expect process.wait_for_exit(10s) == 1
    expect read_file("essay.rescued-1.txt") == "新あいう。｜漢字《かんじ》\n"
  })
}

test "if only the essay's own file can't be written, a copy is kept" with scenarios {
  with_files([], () => {
    press(open("gone/new.txt"), "山{ctrl_s}", "Not saved, but copied to new.rescued-1.txt")
    expect read_file("new.rescued-1.txt") == "山"
  })
}

test "a rescue doesn't wait for a key that never finishes" with scenarios {
  with_essay("山", () => {
    write_file("hung.txt", "")
    process = open("essay.txt --out hung.txt")
    press(process, "大事", "│事│")
    set_disk_fault(:stalled("hung.txt"))
    process.type_text(ctrl_e)
    _ = tasks.sleep(1s)
    process.signal(each_signal())
    expect becomes_true(5s, () => read_file("essay.rescued-1.txt") == "大事山")
    set_disk_fault(:ok)
    expect process.wait_for_exit(10s) is not none and read_file("essay.rescued-2.txt") is none
  })
}

test "a second signal doesn't cut short a rescue to a slow disk" with scenarios {
  with_essay("山", () => {
    process = open("essay.txt")
    press(process, "大事", "│事│")
    set_disk_fault(:slow(1s))
    process.signal(each(:term, :int, :usr1))
    _ = tasks.sleep(500ms)
    process.signal(each_signal())
    expect process.wait_for_exit(10s) is not none
    expect read_file("essay.rescued-1.txt") == "大事山" and read_file("essay.rescued-2.txt") is none
  })
}

test "whatever the screen shows of keys that race with a signal is in the rescue" with scenarios {
  with_essay("山", () => {
    process = open("essay.txt")
    press(process, "大", "│大│")
    set_disk_fault(:slow(100ms))
    letters = "あいうえおかきくけこ".char_list()
    (signal_at, signal) = (each(0, 1, 5), each_signal())
    for index, letter in letters {
      process.type_text("{letter}")
      if index == signal_at { process.signal(signal) }
      _ = tasks.sleep(30ms)
    }

    expect process.wait_for_exit(10s) is not none
    rescued = read_file("essay.rescued-1.txt") else ""
    expect rescued.starts_with("大") and rescued.ends_with("山")
    for letter in letters {
      expect rescued.contains("{letter}") or not process.terminal_output().contains("{letter}")
    }
  })
}

table Edit   | keys: Str {
  letter     | "川"
  line_break | "\r"
  backspace  | backspace
  paste      | marked_paste("海《うみ》")
  titles     | "{ctrl_t}夜\r葵\r"
  undo       | ctrl_z
  redo       | ctrl_y
  save       | ctrl_s
}

test "after any edits, a signal rescues what a save would write, and only if it's unsaved" (
  edits: List<Edit>,
) with scenarios {
  set_time_limit(120s)
  with_essay("山", () => {
    write_file("twin.txt", "山")
    keys = edits.first_items(12).map(edit_made => edit_made.keys).join("")
    (process, twin) = (open("essay.txt"), open("twin.txt"))
    press(process, "{keys}{ctrl_g}", "export the sheets")
    press(process, ctrl_g, "^G help")
    is_unsaved = screen(process).contains("*essay.txt")
    process.signal(:usr1)
    twin.type_text("{keys}{ctrl_s}{ctrl_q}")
    expect process.wait_for_exit(5s) is not none and twin.wait_for_exit(5s) == 0

    rescued = read_file("essay.rescued-1.txt")
    expect (rescued is not none) == is_unsaved
    expect (rescued else read_file("essay.txt")) == read_file("twin.txt")
  })
}

test "only the writer can read a rescue, whoever can read the essay" with scenarios {
  with_essay("山", () => {
    set_mode("essay.txt", each(0o600, 0o644))
    _ = type_and_close("essay.txt", "川")
    expect read_file("essay.rescued-1.txt") == "川山" and mode_of("essay.rescued-1.txt") == 0o600
    expect mode_of("/home/writer/.local") is none
  })
}

test "an essay whose name is a long title is rescued" with scenarios {
  with_files([], () => {
    process = open("{"あ".repeat(81)}.txt")
    press(process, "新", "*あ")
    process.close_input()
    expect process.wait_for_exit(10s) == 1
    expect process.terminal_output().contains("your unsaved text is in")
  })
}

test "a rescue has as much of a long name as fits in 230 bytes" with scenarios {
  name = "{"あ".repeat(82)}.txt"
  with_files([(name, "山")], () => {
    process = open(name)
    press(process, "川", "│川│")
    process.signal(:term)
    expect process.wait_for_exit(10s) is not none
    expect read_file("{"あ".repeat(76)}.rescued-1.txt") == "川山"
  })
}

test "if the working folder can't be written, the rescue goes to the state folder" with scenarios {
  with_files([("/essays/essay.txt", "山")], () => {
    set_mode(".", 0o555)
    for (letter, name) in [("川", "essay.rescued-1.txt"), ("海", "essay.rescued-2.txt")] {
      process = type_and_close("/essays/essay.txt", letter)
      expect process.terminal_output().contains("your unsaved text is in {state_folder}/{name}")
    }

    expect read_file("{state_folder}/essay.rescued-1.txt") == "川山"
    expect read_file("{state_folder}/essay.rescued-2.txt") == "海山"
    expect mode_of("/home/writer/.local/state/genko") == 0o700
    expect mode_of("/home/writer/.local/state/genko/essay.rescued-1.txt") == 0o600
  })
}

test "a failed save is copied to the state folder if the working folder is read-only"
    with scenarios {
  with_essay("山", () => {
    set_mode(".", 0o555)
    press(open("essay.txt"), "川{ctrl_s}", "copied to {state_folder}/essay.rescued-1.txt")
    expect read_file("{state_folder}/essay.rescued-1.txt") == "川山"
  })
}

type Obstacle = read_only | unreadable | name_denied | one_disk_error
type Occasion = closed_terminal | signal | failed_save

test "whatever stops a rescue in one folder, the writing is in a private file that's named in full"
    with scenarios {
  (obstacle, occasion) = (each(Obstacle.all), each(Occasion.all))
  long_folder = "/mnt/{"state".repeat(20)}"
  (variable, folder): (Text, Text) = each(
    ("XDG_STATE_HOME={long_folder}", "{long_folder}/genko"),
    ("XDG_STATE_HOME=", state_folder),
    ("XDG_STATE_HOME=relative", state_folder),
  )

  with_files([("/essays/essay.txt", "山")], [home, variable], () => {
    process = open("/essays/essay.txt")
    press(process, "川", "│川│")
    set_mode("/essays", 0o555)
    match obstacle {
      :read_only => set_mode(".", 0o555)
      :unreadable => set_mode(".", 0)
      :name_denied => main_host().edit_disk(disk => disk.denied = ["essay.rescued-1.txt"])
      :one_disk_error => main_host().edit_disk(disk => disk.failing_syncs = 1)
    }

    rescued = "{folder}/essay.rescued-1.txt"
    if occasion is :failed_save {
      press(process, ctrl_s, "Not saved")
      expect screen(process).replace("\n", "").contains(rescued)
      press(process, escape, "^G help")
      expect not screen(process).contains("rescued")
    } else {
      if occasion is :signal { process.signal(:hup) } else { process.close_input() }
      expect process.wait_for_exit(10s) is not none
      expect process.terminal_output().contains(rescued)
      expect not process.terminal_output().contains("川山")
    }

    expect read_file(rescued) == "川山" and mode_of(system.any_path(rescued)) == 0o600
  })
}

test "unsaved text is printed if neither folder can take its rescue" with scenarios {
  with_essay("山", () => {
    set_mode(".", 0o555)
    write_file("/home/writer/.local", "not a folder")
    process = type_and_close("essay.txt", "川")
    expect process.terminal_output().contains("川山")
  })
}

test "unsaved text is printed if the disk is full and there's no state folder" with scenarios {
  with_files([("essay.txt", sample)], variables: [], () => {
    process = open("essay.txt")
    press(process, "新", "*essay.txt")
    set_disk_fault(:full)
    process.signal(:term)
    expect process.wait_for_exit(10s) is not none
    expect process.terminal_output().contains("新あいう。｜漢字《かんじ》")
  })
}
