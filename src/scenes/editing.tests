// Typing in the whole program, and what that does to the screen and the file.
import server/scenarios { HostProcess, read_file }
import /src/main { open, press, screen, with_essay, with_files }
import /test/keyboard { backspace, ctrl_e, ctrl_end, ctrl_p, ctrl_s }

test "in a paste that isn't marked, CR LF is one line break, and any other CR or LF is one too"
    with scenarios {
  with_files([], () => {
    (keys, saved) =
      each(("山\r\n川\r\n\r\n海", "山\n川\n\n海"), ("山\r\r川\n\n海\n\r空", "山\n\n川\n\n海\n\n空"))
    press(open("new.txt"), "{keys}{ctrl_s}", "Saved")
    expect read_file("new.txt") == saved
  })
}

test "a leftover indent isn't counted on the screen, and the caret still reaches it"
    with scenarios {
  file = "{"あ".repeat(400)}\n\u{3000}"
  with_essay(file, () => {
    process = open("essay.txt")
    press(process, "", "| 1 sheet |")
    press(process, ctrl_p, "Enter done | 1 sheet")
    press(process, "\r{ctrl_end}", "sheet 2 col 1 sq 2 | 20x20 hang | 1 sheet |")
    press(process, ctrl_e, "Exported 1 sheet to")
    press(process, "い", "| 2 sheets |")
    press(process, ctrl_s, "Saved")
    expect read_file("essay.txt") == "{file}い"
  })
}

// Returns each row of a sheet of two columns, as its left square and its right.
fn squares_on(process: HostProcess) -> List<Text> {
  screen(process).lines().filter(line => line.contains("│")).map(line => {
    parts = line.split_text("│").list()
    "{parts[1].trim()}/{parts[3].trim()}"
  })
}

test "a run moves as it's typed and comes back as it's deleted, and nothing is added to the file"
    with scenarios {
  with_essay("それは20", () => {
    process = open("essay.txt --squares 5 --columns 2")
    expect squares_on(process) == ["/そ", "/れ", "/は", "/20", "/"]

    press(process, "{ctrl_end}2", "col 2 sq 4")
    expect squares_on(process) == ["２/そ", "０/れ", "２/は", "/∙", "/∙"]
    press(process, ctrl_s, "Saved")
    expect read_file("essay.txt") == "それは202"

    press(process, backspace, "col 1 sq 5")
    expect squares_on(process) == ["/そ", "/れ", "/は", "/20", "/"]
  })
}
