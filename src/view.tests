import io
import system { FakeDisk }
import extra/tui { Frame }
import ./editor { Editor }
import ./frame_reader { text_at }
import ./paper { Paper }
import ./paragraph
import /test/keyboard {
  backspace, ctrl_c, ctrl_e, ctrl_end, ctrl_g, ctrl_home, ctrl_l, ctrl_p, ctrl_r, ctrl_s, ctrl_t,
  ctrl_u, ctrl_v, ctrl_w, ctrl_x, ctrl_y, ctrl_z, delete, down, end_key, escape, f5, home_key, left,
  marked_paste, page_down, page_up, right, shift_down, shift_left, shift_up, up,
}

with Fs, Disk, FileInfo, FileControl = FakeDisk.new()

// The view, running with no terminal.
type Screen {
  state: App,
  session: ui.Session,
  files: Files = Files {
    essay: "essay.txt",
    text_export: "sheets.txt",
    pages_export: "sheets.html",
  },
}

fn Screen.new(
  file: Str,
  size: (Int, Int) = (80, 24),
  on: Paper = Paper { height: 4, width: 3 },
) -> Screen {
  Screen {
    state: App { name: "essay.txt", editor: Editor.new(file, on), on_disk: Frozen.of(none) },
    session: ui.Session.new(size),
  }
}

fn Screen.press(edit self, keys: Str) -> Frame {
  @session.send_keys(keys)
  @session.render((edit provider) => with ui.View = edit provider { show(edit @state, @files) })
}

// Returns the letter that the terminal's cursor is on.
fn under_cursor(frame: Frame) -> Text {
  (x, y) = frame.cursor else panic("the caret isn't on the screen")
  expect 0 <= x < frame.columns and 0 <= y < frame.rows
  shown = frame.text()
  letter = text_at(shown.lines(), x, y, cells: 1)
  if letter.is_empty() { " " } else { letter }
}

const sample = "「漢字《かんじ》は。」\n12月に「あ」"

// Returns the first rows of the screen, from the left edge of the paper.
fn paper_rows(frame: Frame, count: Size) -> List<Text> {
  text = frame.text()
  lines = text.lines()
  margin = lines[0].size - lines[0].trim_start().size
  lines[..count].map(line => Text(line.trim_prefix(" ".repeat(margin))))
}

test "with room, a guide runs down its lane at two letters to a square" {
  var screen = Screen.new(sample)
  expect paper_rows(screen.press(""), 12) == [
    "┌──┐  ┌──┐  ┌──┐",
    "│﹁│  │12│  │﹁│   １",
    "├──┤  ├──┤  ├──┤   枚",
    "│あ│  │月│  │漢│か 目",
    "├──┤  ├──┤  ├──┤ん",
    "│﹂│  │に│  │字│じ",
    "├──┤  ├──┤  ├──┤",
    "│  │  │∙ │  │は│",
    "└──┘  └──┘  └──┘",
    "             ︒",
    "",
    "             ﹂",
  ]
}

test "on a short screen, each square takes one row" {
  var screen = Screen.new(sample, (80, 8))
  expect paper_rows(screen.press(""), 7) == [
    "┌──┐    ┌──┐    ┌──┐",
    "│﹁│    │12│    │﹁│     １",
    "│あ│    │月│    │漢│かん 枚",
    "│﹂│    │に│    │字│じ   目",
    "│  │    │∙ │    │は│",
    "└──┘    └──┘     ︒",
    "                 ﹂",
  ]
}

test "a screen that grows shows the columns that had scrolled away" {
  var screen = Screen.new(sample, (12, 24))
  expect not screen.press(ctrl_end).text().contains("漢")
  screen.session.resize((80, 24))
  expect screen.press("").text().contains("漢")
}

test "the arrows move the cursor over the paper" {
  var screen = Screen.new(sample)
  expect under_cursor(screen.press(down + down)) == "字"
  expect under_cursor(screen.press(left)) == "に"
  expect under_cursor(screen.press(up + right)) == "漢"
  expect screen.press("").text().contains("sheet 1 col 1 sq 2 | 4x3 hang | 1 sheet")
}

test "each key moves the cursor the way that it points on the screen" {
  // The caret sets out from 五, on the second sheet:
  //
  //     な た | 七 四 一 | さ か あ
  //     に ち | 八 五 二 | し き い
  //     ぬ つ | 九 六 三 | す く う
  (keys, letter, across, along) = each(
    (up, "四", 0, -1),
    (down, "六", 0, 1),
    (left, "八", -1, 0),
    (right, "二", 1, 0),
    (home_key, "四", 0, -1),
    (end_key, "六", 0, 1),
    (page_up, "き", 1, 0),
    (page_down, "に", -1, 0),
    (ctrl_home, "あ", 1, -1),
    (ctrl_end, " ", -1, 1),
  )
  var screen = Screen.new("あいうかきくさしす一二三四五六七八九たちつなにぬ", on: Paper {
    height: 3,
    width: 3,
  })

  before = screen.press(down + left.repeat(4))
  after = screen.press(keys)
  expect under_cursor(before) == "五" and under_cursor(after) == letter
  (some((x, y)), some((new_x, new_y))) = (before.cursor, after.cursor) else panic("no cursor")
  expect ((new_x - x).sign(), (new_y - y).sign()) == (across, along)
}

table Move   | keys: Str {
  up         | up
  down       | down
  right      | right
  left       | left
  foot       | end_key
  next_sheet | page_down
  start      | ctrl_home
}

type Columns = Int where 12 <= it <= 60
type Rows = Int where 2 <= it <= 30

test "the cursor is on the caret's letter, at any size of screen" (
  moves: List<(Move, Columns, Rows)>,
) {
  letters = List.filled_by(60, index => Char.of(u32(0x4e00 + index)) else panic("it's a kanji"))
  var screen = Screen.new(paragraph.text_of(letters), on: Paper { height: 7, width: 2 })
  for (move, columns, rows) in moves.first_items(30) {
    screen.session.resize((columns, rows))
    frame = screen.press(move.keys)
    expect under_cursor(frame)
      == "{letters.get(screen.state.editor.caret.position.offset) else ' '}"
  }
}

test "a caret below two hanging marks is scrolled into view" {
  var screen = Screen.new("あ".repeat(20) + "。」", on: Paper {})
  expect screen.press(ctrl_end).cursor == (70, 22)
}

fn Screen.file(self) -> Text { @state.editor.manuscript.document.file_text() }

test "keys and pastes edit the text" {
  var screen = Screen.new("")
  _ = screen.press("あいx{backspace}\r{marked_paste("山《やま》\rう")}\nえ{up}{delete}")
  expect screen.file() == "あい\n｜山《やま》\nう\n"
  _ = screen.press("{ctrl_z}{ctrl_z}{ctrl_y}")
  expect screen.file() == "あい\n｜山《やま》\nう\nえ"
}

test "the cursor is on the second digit of a pair when the caret is between them" {
  var screen = Screen.new("2")
  expect under_cursor(screen.press("1")) == "2"
}

test "the paper can be changed while the text flows again" {
  var screen = Screen.new("あいう。えお")
  expect screen.press("{ctrl_p}{up}{up}{right}")
    .text()
    .contains("3 squares  ←→ 2 columns  Tab hang  Enter done | 1 sheet")
  expect screen.press("\t").text().contains("Tab push  Enter done | 2 sheets")
  expect under_cursor(screen.press("\r{left}")) == "う"
}

test "the arrows pull the sheet's bottom and left edges" {
  var screen = Screen.new("あ")
  expect screen.press("{ctrl_p}{down}{left}{left}").text().contains("5 squares  ←→ 5 columns")
}

test "no key changes the text or the caret while the paper is being chosen" (choices: List<u8>) {
  var screen = Screen.new(sample)
  _ = screen.press("{down}{down}{ctrl_p}")
  presses: List<Text> = [up, down, left, right, "\t", "あ", backspace, ctrl_z, marked_paste("貼")]
  for choice in choices.first_items(30) {
    expect under_cursor(screen.press(presses[choice % presses.size])) == "字"
    expect screen.file() == sample and not screen.state.is_modified()
  }
}

test "Shift selects, and the selection can be copied, cut and pasted" {
  var screen = Screen.new("あいう")
  expect ui.highlighted_text(screen.press(shift_down + shift_down)).starts_with("あ\nい\n")
  _ = screen.press("{ctrl_c}{ctrl_end}{ctrl_v}{up}{up}{up}{shift_down}{ctrl_x}{up}{ctrl_v}")
  expect screen.file() == "あういあい" and not screen.session.has_quit()
}

test "Ctrl-R adds a guide, changes it and removes it" {
  var screen = Screen.new("")
  asking = screen.press("\tの漢字{ctrl_r}")
  expect ui.highlighted_text(asking).starts_with("漢\n字\n") and asking.cursor == (8, 23)
  expect screen.press("かんし\r").text().contains("│漢│か")
  _ = screen.press("{ctrl_r}{backspace}じ\rだ")
  expect screen.file() == "\u{3000}の｜漢字《かんじ》だ"
  _ = screen.press("{up}{ctrl_r}x{escape}")
  expect screen.file() == "\u{3000}の｜漢字《かんじ》だ"
  _ = screen.press("{ctrl_r}{ctrl_u}\r")
  expect screen.file() == "\u{3000}の漢字だ"
}

test "Ctrl-R offers its own word's reading, and not a neighbor's" {
  (downs, letter, reading) = each((2, "駅", ""), (4, "大", "おおさか"), (6, "城", "じょう"))
  var screen = Screen.new("｜東京《とうきょう》駅と｜大阪《おおさか》｜城《じょう》")
  expect under_cursor(screen.press(down.repeat(downs))) == letter
  asking = screen.press(ctrl_r).text()
  expect screen.state.typed_reading == reading and asking.contains("Guide  {reading}")
  _ = screen.press("\r")
  expect not screen.state.is_modified()
}

test "a selection within one paragraph can have a guide" {
  var screen = Screen.new("AI\nだ")
  expect screen.press(ctrl_r).text().contains("Put the caret on kanji")
  _ = screen.press("{shift_down}{shift_down}{ctrl_r}{marked_paste("エー\rアイ\n")}\n{escape}\r\r")
  expect screen.file() == "｜AI《エー アイ》\nだ"
  expect screen.press("{shift_down}{ctrl_r}").text().contains("Put the caret on kanji")
}

test "Ctrl-T asks for the title and the author, and changing both is one edit" {
  var screen = Screen.new("山")
  before = paper_rows(screen.press(""), 12)
  expect screen.press("{ctrl_t}\u{3000}夜の保守").text().contains(" Title  \u{3000}夜の保守")
  expect screen.press("\r五十嵐《いがらし》\u{3000}葵 ").text().contains(" Author  五十嵐")
  expect not screen.state.is_modified()
  after = screen.press("\r")
  expect after.text().contains("*essay.txt") and paper_rows(after, 12) == before

  titled = "［＃題名：夜の保守］\n［＃著者：五十嵐《いがらし》\u{3000}葵］\n山"
  expect screen.file() == titled
  _ = screen.press(ctrl_z)
  expect screen.file() == "山" and not screen.state.is_modified()
  _ = screen.press(ctrl_y)
  expect screen.file() == titled and screen.state.is_modified()
}

test "Esc at either question leaves the title and the author as they were, to be offered again" {
  file = "［＃題名：夜］\n［＃著者：葵］\n山"
  var screen = Screen.new(file)
  _ = screen.press("{ctrl_t}{each("朝", "朝\r", "朝\r子")}")
  expect screen.press(each(escape, ctrl_c)).text().contains("^G help")
  expect screen.file() == file and not screen.state.is_modified()
  expect screen.press(ctrl_t).text().ends_with("Title  夜")
  expect screen.press("\r").text().ends_with("Author  葵")
}

test "accepting the title and the author unchanged is no edit, whatever is in them" {
  name = each("夜", " 夜《よる》\u{3000}", "夜\t\x1b\u{2028}\u{200b}朝")
  var screen = Screen.new("［＃題名：{name}］\n［＃著者：{name}］\n山")
  _ = screen.press("川{ctrl_z}{ctrl_t}\r \r")
  expect not screen.state.is_modified()
  _ = screen.press(ctrl_y)
  expect screen.file() == "［＃題名：{name}］\n［＃著者：{name}］\n川山"
}

test "a title is an undo step of its own, between two runs of typing" {
  var screen = Screen.new("")
  _ = screen.press("あ{ctrl_t}夜\r\rい")
  for expected in ["［＃題名：夜］\nあい", "［＃題名：夜］\nあ", "あ", ""] {
    expect screen.file() == expected
    _ = screen.press(ctrl_z)
  }
}

test "a title is one line, however a line break arrives" {
  var screen = Screen.new("山")
  _ = screen.press("{ctrl_t}{marked_paste("夜\rの\r\n保守\n")}")
  screen.session.send_event(:key(:char(each('\n', '\r')), :plain))
  _ = screen.press("\r\r")
  expect screen.file() == "［＃題名：夜 の 保守］\n山"
}

test "the help lists the keys and both tables, and typing there changes nothing" {
  var screen = Screen.new("あ")
  page = screen.press("{ctrl_g}い").text()
  expect page.contains("export the sheets") and page.contains("、。") and page.contains("「『")
  expect page.contains("^T         title and author") and page.contains("^W   export pages")
  expect under_cursor(screen.press(escape)) == "あ" and screen.file() == "あ"
}

test "a long vowel in a guide lies the way that the guide is read" {
  var short = Screen.new("｜A《エー》", (80, 8)), tall = Screen.new("｜A《エー》")
  expect short.press("").text().contains("│Ａ│エー") and tall.press("").text().contains("├──┤｜")
}

test "a line break that arrives as a character starts a paragraph" {
  var screen = Screen.new("あ")
  screen.session.send_event(:key(:char(each('\n', '\r')), :plain))
  _ = screen.press("")
  expect screen.state.editor.manuscript.document.lines.size == 2
}

table Stroke  | keys: Str {
  kanji       | "山"
  digit       | "1"
  stop        | "。"
  voicing     | "\u{3099}"
  guided      | marked_paste("「志《こころざしたかく》」\r")
  enter       | "\r"
  tab         | "\t"
  escape      | escape
  backspace   | backspace
  delete      | delete
  up          | up
  down        | down
  left        | left
  select_up   | shift_up
  select_left | shift_left
  guide       | ctrl_r
  titles      | ctrl_t
  title_line  | marked_paste("［＃題名：夜］\r")
  paper       | ctrl_p
  help        | ctrl_g
  cut         | ctrl_x
  paste       | ctrl_v
  undo        | ctrl_z
  redo        | ctrl_y
}

test "whatever is pressed on any screen, the text and its titles would open again as they are" (
  strokes: List<Stroke>,
  columns: u8,
  rows: u8,
) {
  var screen = Screen.new(sample, (columns % 60, rows % 20))
  for stroke in strokes.first_items(40) {
    _ = screen.press(stroke.keys)
    expect Editor.new(screen.file(), Paper {}).manuscript.document.lines.map(line => line.paragraph)
      == screen.state.editor.manuscript.document.lines.map(line => line.paragraph)
    expect Editor.new(screen.file(), Paper {}).manuscript.document.titles
      == screen.state.editor.manuscript.document.titles
    expect screen.state.is_modified() or screen.file() == sample
  }
}

// Each key is sent by itself, and each CR as this.
fn after_strokes(strokes: [Stroke], enter: [Str]) -> (App, Text) {
  var screen = Screen.new(sample)
  for stroke in strokes {
    if stroke is :enter {
      for keys in enter { _ = screen.press(keys) }
    } else {
      _ = screen.press(stroke.keys)
    }
  }

  shown = screen.press("").text()
  (screen.state, shown)
}

test "CR LF does just what CR does, in the text and at every question" (strokes: List<Stroke>) {
  opening: List<Stroke> = each([], [:guide], [:titles], [:titles, :enter], [:paper], [:help])
  pressed = [Stroke.down] + opening + [Stroke.enter] + strokes.first_items(15)
  (alone, shown) = after_strokes(pressed, ["\r"])
  (paired, shown_paired) = after_strokes(pressed, ["\r", "\n"])
  expect paired.editor == alone.editor and shown_paired == shown
}

type Pasted = letter | cr | lf

test "plain keys make the lines that a marked paste would, however they're split up" (
  pasted: List<Pasted>,
  is_at_once: Bool,
) {
  keys = pasted.first_items(20).map(key => match key {
    :letter => "山"
    :cr => "\r"
    :lf => "\n"
  })

  var typed = Screen.new(""), marked = Screen.new("")
  if is_at_once {
    _ = typed.press(keys.join(""))
  } else {
    for key in keys { _ = typed.press(key) }
  }

  _ = marked.press(marked_paste(keys.join("")))
  expect typed.file() == marked.file()
}

test "an LF is a line break of its own if anything came after the CR" {
  var screen = Screen.new("")
  between = each(down, escape, ctrl_l, f5, marked_paste("山"))
  for keys in ["\r", between, "\n"] { _ = screen.press(keys) }
  expect screen.file().count("\n") == 2
}

test "whatever the path, a write that fails shows all of its reason on 80 columns" (
  name: Text,
  repeats: u8,
) {
  io.save("plain.txt", "")
  folder = each("gone", "plain.txt")
  path = system.any_path("{folder}/{"{name}あ".repeat(repeats)}/x.txt")
  var reason = ""
  io.save(path, "") catch problem { reason = "{problem.reason}" }

  (key, outcome) = each((ctrl_e, "Not exported"), (ctrl_w, "Not exported"), (ctrl_s, "Not saved"))
  if each(false, true) { Fs.denied = ["essay.rescued-1.txt"] }
  var screen = Screen.new("山")
  screen.files = if key == ctrl_s {
    Files { ..screen.files, essay: path }
  } else {
    Files { ..screen.files, text_export: path, pages_export: path }
  }

  shown = screen.press(key).text()
  expect not reason.is_empty() and shown.contains(reason) and shown.contains(outcome)
  expect not screen.press(escape).text().contains(reason)
}

test "on a narrow screen, a failed export's reason doesn't crowd out what went wrong" {
  var screen = Screen.new("山", (each(24..=50), 24))
  screen.files.text_export = "gone/sheets.txt"
  shown = screen.press(ctrl_e).text()
  expect shown.contains("Not exported") and shown.contains("no such file or folder")
}
