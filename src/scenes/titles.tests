// The title and the author, from Ctrl-T to the file and back.
import server/scenarios { read_file, run_command }
import /src/main { open, press, screen, with_essay }
import /test/keyboard { ctrl_s, ctrl_t, ctrl_u }

const titles = "［＃題名：夜の保守］\n［＃著者：五十嵐《いがらし》\u{3000}葵］\n"
const give_titles = "{ctrl_t}\u{3000}夜の保守\r五十嵐《いがらし》\u{3000}葵\r"

test "the title and the author are saved, open again, and leave the text export alone"
    with scenarios {
  with_essay("山", () => {
    printed = run_command("essay.txt --print")
    process = open("essay.txt")
    press(process, give_titles, "*essay.txt")
    press(process, ctrl_s, "Saved")
    expect read_file("essay.txt") == "{titles}山" and run_command("essay.txt --print") == printed

    again = open("essay.txt")
    expect screen(again).contains("│山│") and not screen(again).contains("夜")
    press(again, ctrl_t, "Title  夜の保守")
    press(again, "{ctrl_u}\r", "Author  五十嵐《いがらし》\u{3000}葵")
    press(again, "{ctrl_u}\r{ctrl_s}", "Saved")
    expect read_file("essay.txt") == "山"
  })
}

test "a rescue has the title and the author" with scenarios {
  with_essay("山", () => {
    process = open("essay.txt")
    press(process, give_titles, "*essay.txt")
    process.close_input()
    expect process.wait_for_exit(10s) == 1 and read_file("essay.rescued-1.txt") == "{titles}山"
  })
}

test "a title's line that's part of the text stays there when the author above it is emptied"
    with scenarios {
  with_essay("［＃著者：葵］\n［＃題名：夜］\n山", () => {
    printed = run_command("essay.txt --print")
    expect printed.stdout.contains("Columns used: 2\nCharacters: 8\n")
    press(open("essay.txt"), "{ctrl_t}\r{ctrl_u}\r{ctrl_s}", "Saved")
    expect run_command("essay.txt --print") == printed

    again = open("essay.txt")
    press(again, ctrl_t, "Title  type the title")
    press(again, "\r", "Author  type your name")
  })
}
