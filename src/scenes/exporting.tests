// Ctrl-E and Ctrl-W in the whole program: what they write, where they write it, and what they say.
import file_details
import server/scenarios { main_host, read_file, run_command, set_disk_fault, write_file }
import /src/main { exported_pages, open, press, sample, screen, with_essay, with_files }
import /src/pages_reader { read_pages }
import /test/keyboard { ctrl_e, ctrl_end, ctrl_p, ctrl_q, ctrl_s, ctrl_w, up }

test "Ctrl-E exports what's on the screen, and reports the sheets used" with scenarios {
  with_essay(sample, () => {
    paper = "--squares 3 --columns 1"
    process = open("essay.txt {paper}")
    press(process, "新{ctrl_e}", "Exported 3 sheets to ./essay.sheets.txt")
    expect read_file("essay.txt") == sample
    press(process, ctrl_s, "Saved")
    expect read_file("essay.sheets.txt") == run_command("essay.txt --print {paper}").stdout
  })
}

test "Ctrl-W replaces NAME.sheets.html with what --pages prints, whatever --out says"
    with scenarios {
  with_essay("12月の漢字《かんじ》。「コーヒー」を私《わたし》は飲む", () => {
    write_file("essay.sheets.html", "earlier")
    paper = "--squares 5 --columns 2"
    process = open("essay.txt {paper} {each("", "--out final.txt")}")
    press(process, ctrl_w, "Exported 2 sheets to ./essay.sheets.html")
    expect read_file("essay.sheets.html") == run_command("essay.txt --pages {paper}").stdout
    press(process, "{ctrl_p}\t\r{ctrl_w}", "Exported 3 sheets to ./essay.sheets.html")
    expect read_file("essay.sheets.html")
      == run_command("essay.txt --pages {paper} --rule push").stdout
    expect read_file("final.txt") is none and read_file("essay.sheets.txt") is none
  })
}

test "Ctrl-W uses the unsaved text, the changed grid and the tables of the options" with scenarios {
  with_essay(sample, () => {
    process = open("essay.txt --squares 4 --columns 3 --no-end い")
    press(process, "新{ctrl_p}{up}\r{ctrl_w}", "Exported 1 sheet")
    expect exported_pages().map(page => page.columns())
      == [["新/あ", "い/う/。", "漢(かん)/字(じ)"]]
    expect read_file("essay.txt") == sample
  })
}

test "the report counts a column that a run has left, and the pages show the same columns"
    with scenarios {
  with_essay("それは2026年の冬だ", () => {
    command = "essay.txt --columns 2 --rule {each("hang", "push")}"
    report = run_command("{command} --squares 5 --print").stdout
    expect report.starts_with("Sheets used: 2\n") and report.contains("Columns used: 3\n")
    expect report.contains("keep a word whole: 1\n")
    expect read_pages(run_command("{command} --squares 5 --pages").stdout)
        .map(page => page.columns())
      == [["そ/れ/は", "2/0/2/6/年"], ["の/冬/だ", ""]]

    taller = run_command("{command} --squares 7 --print").stdout
    expect taller.starts_with("Sheets used: 1\n") and taller.contains("keep a word whole: 0\n")
    expect read_pages(run_command("{command} --squares 7 --pages").stdout)
        .map(page => page.columns())
      == [["そ/れ/は/2/0/2/6", "年/の/冬/だ"]]
  })
}

test "Ctrl-W leaves the last pages alone if no sheets are used, or the disk is full"
    with scenarios {
  with_essay("［＃題名：夜］\n\u{3000}", () => {
    write_file("essay.sheets.html", "earlier")
    process = open("essay.txt")
    press(process, ctrl_w, "Not exported: nothing is written on the sheets")
    press(process, "山", "│山│")
    set_disk_fault(:full)
    press(process, ctrl_w, "Not exported")
    expect read_file("essay.sheets.html") == "earlier"
  })
}

test "an export that fails says why, even if its path is long" with scenarios {
  with_essay("山", () => {
    process = open("essay.txt --out {"あ".repeat(40)}/x.txt")
    press(process, ctrl_e, "Not exported")
    expect screen(process).contains("no such file or folder")
  })
}

test "--out names the export, but never the text's own file" with scenarios {
  with_essay(sample, () => {
    press(open("essay.txt --out final.txt"), ctrl_e, "Exported 1 sheet to final.txt")
    expect read_file("final.txt") is some(exported) and exported.starts_with("Sheets used: 1\n")
    press(open("essay.txt --out ./essay.txt"), ctrl_e, "Not exported")
    expect read_file("essay.txt") == sample
    expect run_command("essay.txt --print --out final.txt").exit_code == 2
  })
}

test "--out can't name the essay's file before that's made" with scenarios {
  with_files([], () => {
    process = open("new.txt --out {each("new.txt", "./new.txt")}")
    press(process, "山{ctrl_e}", "Not exported")
    expect read_file("new.txt") is none
    press(process, ctrl_s, "Saved")
  })
}

test "--out can't name a link to the essay's file, before or after that's made" with scenarios {
  with_files([], () => {
    main_host().run_function(() => file_details.make_symlink("new.txt", "link.txt"))
    process = open("new.txt --out link.txt")
    press(process, "川{ctrl_e}", "Not exported")
    expect read_file("new.txt") is none
    press(process, ctrl_s, "Saved")
    press(process, ctrl_e, "Not exported")
    expect read_file("new.txt") == "川"
  })
}

test "Ctrl-W doesn't reach the essay through a link" with scenarios {
  with_essay("山", () => {
    main_host().run_function(() => file_details.make_symlink("essay.txt", "essay.sheets.html"))
    press(open("essay.txt"), ctrl_w, "Not exported: that would replace the text itself")
    expect read_file("essay.txt") == "山"
  })
}

test "an essay whose name is a long title is exported under as much of it as fits" with scenarios {
  name = "{"あ".repeat(82)}.txt"
  with_files([(name, "山")], () => {
    process = open(name)
    press(process, ctrl_e, "Exported 1 sheet")
    expect read_file("{"あ".repeat(81)}.sheets.txt") == run_command("{name} --print").stdout
    process.type_text("{ctrl_w}{ctrl_q}")
    expect process.wait_for_exit(1s) == 0 and read_file(name) == "山"
    expect read_file("{"あ".repeat(81)}.sheets.html") == run_command("{name} --pages").stdout
  })
}

test "under any long name, an export has the most of it that fits, unless that's the essay's file"
    with scenarios {
  set_time_limit(120s)
  run_as_written()
  (letter, ending) = (each("a", "あ", "𠮷"), each("", ".txt", ".sheets.txt", ".sheets.html"))
  (size, is_made) = (each(243, 244, 247, 248, 249, 254, 255), each(false, true))
  letters = letter.repeat((size - ending.size) / letter.size)
  name = "b".repeat(size - ending.size - letters.size) + letters + ending
  with_files([], () => {
    if is_made { write_file(name, "山") }
    process = open(name)
    for (key, suffix) in [(ctrl_e, ".sheets.txt"), (ctrl_w, ".sheets.html")] {
      var start = Text(name.trim_suffix(".txt"))
      while start.size + suffix.size > 255 { _ = start.pop() }
      is_own = start + suffix == name
      press(process, "川", "^G help")
      press(process, key, if is_own { "that would replace the text" } else { "Exported 1 sheet" })
      expect is_own or (read_file(start + suffix) is some(exported) and exported.contains("川"))
      expect read_file(name) == (if is_made { "山" } else { none })
    }
  })
}

fn exported_report() -> List<Text> {
  out = read_file("essay.sheets.txt") else panic("nothing was exported")
  out.cut('\x0c').0.lines().map(line => Text(line))
}

test "the report and Ctrl-E count the letters that are drawn as 〓, but not one that was typed"
    with scenarios {
  with_essay("あ\u{200b}い〓｜山《や\u{200b}ま》", () => {
    press(open("essay.txt"), ctrl_e, "Exported 1 sheet (2 drawn as 〓) to ./essay.sheets.txt")
    expect exported_report()[8..] == ["Drawn as 〓: 2 (first at sheet 1 col 1 sq 2)"]

    write_file("essay.txt", "あい〓")
    press(open("essay.txt"), ctrl_e, "Exported 1 sheet to ./essay.sheets.txt")
    expect exported_report().size == 8
  })
}

test "a soft hyphen that takes a sheet is shown and counted as 〓" with scenarios {
  file = "{"あ".repeat(400)}\n\u{ad}"
  with_essay(file, () => {
    process = open("essay.txt")
    press(process, ctrl_end, "│〓│")
    press(process, ctrl_e, "Exported 2 sheets (1 drawn as 〓)")
    printed = run_command("essay.txt --print").stdout
    expect read_file("essay.sheets.txt") == printed and printed.count("|〓|") == 1
    expect printed.starts_with("Sheets used: 2\n") and printed.contains("Columns used: 21\n")
    expect exported_report()[8..] == ["Drawn as 〓: 1 (first at sheet 2 col 1 sq 1)"]
    press(process, ctrl_w, "Exported 2 sheets (1 drawn as 〓) to ./essay.sheets.html")
    expect exported_pages()[1].columns()[0] == "〓"
    press(process, "川{ctrl_s}", "Saved")
    expect read_file("essay.txt") == "{file}川"
  })
}

test "Ctrl-W counts the title's and the author's 〓 once each, and Ctrl-E doesn't count them"
    with scenarios {
  with_essay("［＃題名：夜\u{200b}］\nあ\u{200b}い", () => {
    process = open("essay.txt")
    press(process, ctrl_w, "Exported 1 sheet (2 drawn as 〓) to ./essay.sheets.html")
    [front, sheet] = exported_pages() else panic("there's a cover and a sheet")
    expect front.strips() == ["夜〓"] and sheet.texts() == ["夜〓", "1 / 1"]
    expect sheet.columns()[0] == "あ/〓/い"
    press(process, ctrl_e, "Exported 1 sheet (1 drawn as 〓) to ./essay.sheets.txt")

    write_file("essay.txt", "［＃題名：〓］\n［＃著者：葵《あ\u{200b}》\x1b］\n山\n川")
    press(open("essay.txt --columns 1"), ctrl_w, "Exported 2 sheets (2 drawn as 〓) to")
  })
}
