// Typing in the whole program, and what that does to the screen and the file.
import tasks
import server/scenarios { HostProcess, read_file, run_command }
import /src/main { bottom_line, open, press, screen, with_essay, with_files }
import /test/keyboard {
  backspace, ctrl_c, ctrl_e, ctrl_end, ctrl_h, ctrl_p, ctrl_s, ctrl_v, down, escape, left, right,
  shift_down, up,
}

test "what's copied can be pasted after Esc has dropped the selection" with scenarios {
  with_essay("あいう", () => {
    process = open("essay.txt")
    press(process, "{shift_down}{shift_down}{ctrl_c}", "Copied")
    expect bottom_line(process) == "Copied"
    press(process, escape, "^G help")
    press(process, "{ctrl_h}{ctrl_end}{ctrl_v}{ctrl_s}", "Saved")
    expect read_file("essay.txt") == "あうあい"
  })
}

test "the arrows stop at the grid's limits, and Esc keeps the grid that they chose" with scenarios {
  with_essay("山", () => {
    process = open("essay.txt --squares 99 --columns 1")
    press(process, "{ctrl_p}{down}{right}", "Enter done")
    _ = tasks.sleep(1s)
    expect bottom_line(process).starts_with("↑↓ 99 squares  ←→ 1 columns")
    press(process, "{up}{left}", "↑↓ 98 squares  ←→ 2 columns")
    press(process, escape, "^G help")
    expect bottom_line(process).contains("98x2 hang")
  })
}

test "every fifth column and each sheet is numbered, and the screen marks each line break"
    with scenarios {
  with_essay("あ\nい\nう\nえ\nお\nか", () => {
    command = "essay.txt --squares 3 --columns 5"
    printed = run_command("{command} --print").stdout
    for sheet in ["Sheet 1 of 2", "Sheet 2 of 2"] {
      expect printed.contains("{sheet}\n+05+  +--+  +--+  +--+  +--+\n")
    }

    shown = screen(open(command))
    expect shown.lines()[..4].map(line => line.trim_start()) == [
      "┌05┐  ┌──┐  ┌──┐  ┌──┐  ┌──┐     ┌05┐  ┌──┐  ┌──┐  ┌──┐  ┌──┐",
      "│  │  │  │  │  │  │  │  │か│   ２│お│  │え│  │う│  │い│  │あ│   １",
      "├──┤  ├──┤  ├──┤  ├──┤  ├──┤   枚├──┤  ├──┤  ├──┤  ├──┤  ├──┤   枚",
      "│  │  │  │  │  │  │  │  │  │   目│↲ │  │↲ │  │↲ │  │↲ │  │↲ │   目",
    ]
  })
}

test "in a paste that isn't marked, CR LF is one line break, and any other CR or LF is one too"
    with scenarios {
  with_files([], () => {
    (keys, saved) =
      each(("山\r\n川\r\n\r\n海", "山\n川\n\n海"), ("山\r\r川\n\n海\n\r空", "山\n\n川\n\n海\n\n空"))
    press(open("new.txt"), "{keys}{ctrl_s}", "Saved")
    expect read_file("new.txt") == saved
  })
}

test "a leftover indent isn't counted on the screen, and the caret still reaches it"
    with scenarios {
  file = "{"あ".repeat(400)}\n\u{3000}"
  with_essay(file, () => {
    process = open("essay.txt")
    press(process, "", "| 1 sheet |")
    press(process, ctrl_p, "Enter done | 1 sheet")
    press(process, "\r{ctrl_end}", "sheet 2 col 1 sq 2 | 20x20 hang | 1 sheet |")
    press(process, ctrl_e, "Exported 1 sheet to")
    press(process, "い", "| 2 sheets |")
    press(process, ctrl_s, "Saved")
    expect read_file("essay.txt") == "{file}い"
  })
}

// Returns each row of a sheet of two columns, as its left square and its right.
fn squares_on(process: HostProcess) -> List<Text> {
  screen(process).lines().filter(line => line.contains("│")).map(line => {
    parts = line.split_text("│").list()
    "{parts[1].trim()}/{parts[3].trim()}"
  })
}

test "a run moves as it's typed and comes back as it's deleted, and nothing is added to the file"
    with scenarios {
  with_essay("それは20", () => {
    process = open("essay.txt --squares 5 --columns 2")
    expect squares_on(process) == ["/そ", "/れ", "/は", "/20", "/"]

    press(process, "{ctrl_end}2", "col 2 sq 4")
    expect squares_on(process) == ["２/そ", "０/れ", "２/は", "/∙", "/∙"]
    press(process, ctrl_s, "Saved")
    expect read_file("essay.txt") == "それは202"

    press(process, backspace, "col 1 sq 5")
    expect squares_on(process) == ["/そ", "/れ", "/は", "/20", "/"]
  })
}
