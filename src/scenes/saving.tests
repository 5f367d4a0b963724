// Saving and quitting, in the whole program.
import server/scenarios { becomes_true, read_file, set_disk_fault, write_file }
import /src/main { bottom_line, open, press, sample, screen, with_essay, with_files }
import /test/keyboard { ctrl_c, ctrl_d, ctrl_o, ctrl_q, ctrl_s, ctrl_z, escape }

test "a new file is made by the first save, and opens again" with scenarios {
  with_files([], () => {
    process = open("new.txt")
    press(process, "山", "*new.txt")
    expect read_file("new.txt") is none
    press(process, ctrl_s, "Saved")
    press(process, "川{ctrl_s}{ctrl_q}", "")
    expect process.wait_for_exit(1s) == 0 and read_file("new.txt") == "山川"
    press(open("new.txt"), "", "│川│")
  })
}

test "quitting with unsaved changes asks first" with scenarios {
  with_essay(sample, () => {
    process = open("essay.txt")
    press(process, "新{ctrl_q}", "Unsaved changes")
    press(process, escape, "*essay.txt")
    press(process, ctrl_c, "Unsaved changes")
    process.type_text(ctrl_d)
    expect process.wait_for_exit(1s) == 0 and read_file("essay.txt") == sample

    again = open("essay.txt")
    again.type_text("新{ctrl_q}{ctrl_s}")
    expect again.wait_for_exit(1s) == 0 and read_file("essay.txt") == "新あいう。｜漢字《かんじ》\n"
  })
}

test "quitting asks first after an undo goes back past the last save" with scenarios {
  with_essay(sample, () => {
    process = open("essay.txt")
    press(process, "新{ctrl_s}", "Saved")
    press(process, "{ctrl_z}{ctrl_q}", "Unsaved changes")
  })
}

test "a save survives a power cut, and one that's cut short leaves the file as it was"
    with scenarios {
  with_essay(sample, () => {
    process = open("essay.txt")
    press(process, "新", "*essay.txt")
    simulate(() => {
      process.type_text(ctrl_s)
      _ = becomes_true(5s, () => screen(process).lower_ascii().contains("saved"))
    })

    was_saved = screen(process).contains("Saved")
    scenarios.power_loss()
    found = read_file("essay.txt")
    expect found == "新あいう。｜漢字《かんじ》\n" or (not was_saved and found == sample)
  })
}

test "a save that fails says so, and doesn't quit" with scenarios {
  with_essay(sample, () => {
    process = open("essay.txt")
    set_disk_fault(:full)
    press(process, "新{ctrl_q}{ctrl_s}", "Not saved")
    expect process.exit_code() is none and read_file("essay.txt") == sample
    set_disk_fault(:ok)
    press(process, ctrl_s, "Saved")
  })
}

test "of two editors that save at once, one wins and the other is asked" with scenarios {
  with_files([], () => {
    (first, second) = (open("new.txt"), open("new.txt"))
    first.type_text("一{ctrl_s}")
    second.type_text("二{ctrl_s}")
    expect becomes_true(
      5s,
      () => [first, second].all(process => screen(process).lower_ascii().contains("saved")),
    )

    first_won = screen(first).contains("Saved")
    expect read_file("new.txt") == (if first_won { "一" } else { "二" })
    loser = if first_won { second } else { first }
    press(loser, "", "changed elsewhere")
    press(loser, ctrl_o, "Saved")
    expect read_file("new.txt") == (if first_won { "二" } else { "一" })
  })
}

test "a save on quitting asks before it overwrites, and the editor then stays open" with scenarios {
  with_essay("山", () => {
    process = open("essay.txt")
    press(process, "川", "│川│")
    write_file("essay.txt", "海")
    press(process, "{ctrl_q}{ctrl_s}", "the file was changed elsewhere")
    expect read_file("essay.txt") == "海"
    press(process, ctrl_o, "Saved")
    expect read_file("essay.txt") == "川山" and bottom_line(process) == "Saved"
    expect process.wait_for_exit(1s) is none
    process.type_text(ctrl_q)
    expect process.wait_for_exit(1s) == 0 and read_file("essay.rescued-1.txt") is none
  })
}

test "once a save has found the file replaced, the text is unsaved even if it wasn't edited"
    with scenarios {
  with_essay(sample, () => {
    process = open("essay.txt")
    write_file("essay.txt", "an older draft")
    press(process, ctrl_s, "changed elsewhere")
    press(process, escape, "^G help")
    press(process, ctrl_q, "Unsaved changes")
    process.signal(:hup)
    expect process.wait_for_exit(10s) is not none
    expect read_file("essay.rescued-1.txt") == sample and read_file("essay.txt") == "an older draft"
  })
}
