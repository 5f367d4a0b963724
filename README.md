# genko

genko is a terminal editor for essays that have to be delivered on Japanese manuscript paper
(原稿用紙). You type or paste the text, and it flows into squares, down columns from right to left. A
two-digit number shares a square, pronunciation guides go in the lane beside their words, and
forbidden punctuation is kept off the edges. It then tells you how many sheets you've used, and
exports them as text or as pages to print.

    │﹁│  │12│
    ├──┤  ├──┤
    │私│わ│月│
    ├──┤た├──┤
    │は│し│の│
    ├──┤  ├──┤
    │﹂│  │漢│か
    ├──┤  ├──┤ん
    │  │  │字│じ
    └──┘  └──┘
           ︒

## From an essay to its sheets

Build the program with `stet build`, which writes `tmp/main`. Then count the sheets that the sample
essay takes on the usual paper. `--print` prints this report, and then draws each sheet as text.

    $ tmp/main examples/essay.txt --print | head -8
    Sheets used: 1
    Paper: 20 squares x 20 columns (400字詰め)
    Rule: hang
    Columns used: 14
    Characters: 241
    Marks hanging in the margin: 0
    Columns ended early to push a mark or keep a word whole: 1
    Top squares left blank where no break could help: 0

`--pages` prints the same sheets as HTML, with a `<section>` for each page. Open that file in a
browser to print it.

    $ tmp/main examples/essay.txt --pages > tmp/essay.html
    $ grep -c '<section' tmp/essay.html
    1

Without either option, the essay opens in the editor. Ctrl-G shows the keys, and Ctrl-Q quits.

    $ tmp/main examples/essay.txt

## The grid

A column has from 3 to 99 squares, and a sheet has from 1 to 99 columns. Both are 20 unless you give
`--squares` or `--columns`, or change them with Ctrl-P.

One table lists the marks that may not start a column, such as 。, and another lists those that may
not end one, such as 「. `--no-start` and `--no-end` replace them. With `--rule hang`, which is the
default, up to two marks that would start a column hang in the margin below the one before. With
`--rule push`, the letter before them moves to the next column too. Where no break can help, as when
a paragraph begins with 。, the edge square is left blank.

Each of these runs stays in one column, on the screen, in both exports and on the cover:

- A stretch of the letters A to Z and digits, in either case and at either width, as in Linux, ＳＱＬ,
  IPv6 and 2026. One point or comma between two digits is part of it, as in 3.14 and 1,200. Anything
  else ends it, including a space or a hyphen.
- Two or more in a row of the same one of …, ― (U+2015) and — (U+2014).

Where a column's end would cut a run, the whole run moves to the next column. The screen marks the
squares that it leaves with ∙, and the report counts that column as ended early. Nothing is added to
the file. A run that no column could hold, along with the marks and guides that cling to it, doesn't
move, and is cut where it stands. So Linux。 on 5 squares with pushing is Linu | x。.

## Writing

The terminal needs a Japanese font, and has to draw characters of ambiguous width, such as │, one cell
wide. The usual 20-square column fits a terminal of 80 by 24. From 46 rows, every square is ruled and
the guides run downward, as in the picture above.

| Key | What it does |
|-|-|
| ↓ ↑ | Next and previous square. Home and End go to the column's top and foot |
| ← → | Next and previous column. Page Down and Page Up move by a sheet |
| Ctrl-Home, Ctrl-End | Start and end of the text |
| Shift and a move | Select. Ctrl-X, Ctrl-C and Ctrl-V cut, copy and paste |
| Tab | A full-width space, to indent a paragraph |
| Ctrl-R | Add, change or remove the guide of the selection, or of the kanji at the caret |
| Ctrl-T | Give the title and then the author. Enter accepts each, and Esc leaves both as they were |
| Ctrl-P | Change the grid with the arrows, and hanging or pushing with Tab |
| Ctrl-E | Export what `--print` prints, to `NAME.sheets.txt` in the working folder, or to `--out` |
| Ctrl-W | Export what `--pages` prints, to `NAME.sheets.html` in the working folder |
| Ctrl-Z, Ctrl-Y | Undo and redo |
| Ctrl-S, Ctrl-Q | Save and quit. Each asks first if it would lose changes, yours or another program's |
| Ctrl-G or F1 | Help, with the tables in force |

Text that you cut or copy stays inside the editor. It doesn't reach the system's clipboard, and it's
gone once you quit. To bring text in from elsewhere, use the terminal's own paste.

The file is plain UTF-8, and is made by the first save if it's new. Guides are written in Aozora
Bunko's notation, as `漢字《かんじ》` or `｜AI《エーアイ》`, which also works in a paste.

The title and the author are one line each, and may have guides or be empty. They're saved as the
file's first lines, `［＃題名：…］` and then `［＃著者：…］`. Anywhere else, such a line is ordinary text.

A letter that's invisible or can't be shown, such as a U+200B or a soft hyphen pasted from the web, is
drawn as 〓. Ctrl-E and Ctrl-W say how many there are, and a last line in the report counts them and
says where the first one is. The blank Braille cell (U+2800) is an ordinary letter, so it can use a
sheet with no warning.

NAME is the essay's name without its `.txt`. Where an export's name would pass 255 bytes, NAME is cut
to the most whole characters that fit. Two essays whose long names begin alike may then share an
export, and each replaces the other's.

## Printing

1. Press Ctrl-T to give the title and your name, and then Ctrl-W.
2. Open `NAME.sheets.html` in a browser. It stands alone, with no script, and fetches nothing.
3. Print it from the browser's menu, to a printer or as a PDF. Use A4 at 100%, with the default
   margins or none, and turn the browser's headers and footers off. The rules print without
   backgrounds. If the browser doesn't turn the paper by itself, choose the way that the pages lie.

Each sheet used is one page, under a heading with the title, the author and its number. With a title
or an author, a cover comes first. Pages are landscape, unless portrait gives larger squares, and
squares are as large as fits, up to 12 mm.

The browser needs a Japanese font, and uses a Mincho if it has one. On a very fine grid, or with a
very long title, set its minimum font size to none, or it will enlarge the smallest letters.

## Finding unsaved writing

If a save fails, or a signal or a closed terminal ends the editor with unsaved changes, the text is
copied to a new `NAME.rescued-N.txt` that only you can read and write. Look for it in:

1. The working folder.
2. If that couldn't be written, `$XDG_STATE_HOME/genko`, or `~/.local/state/genko` if that variable
   isn't set.

The signals are SIGTERM, SIGHUP, SIGINT, SIGQUIT, SIGUSR1, SIGUSR2, SIGALRM and SIGXCPU. One rescue is
made within 5 seconds, even if the terminal is frozen or the editor is busy. It has every edit that
the screen had shown, though keys that were still waiting may be dropped.

These limits remain:

- SIGKILL, any other signal that ends a program, a power cut and running out of memory leave no
  rescue. An editor that's stopped, as by SIGSTOP, makes its rescue once it's continued.
- A disk that's slow or has hung delays the rescue for as long as it takes to answer.
- If neither folder can be written when the editor ends, the text is printed. That needs a terminal
  that works, and an editor that's free within 5 seconds of the signal.
- A guide, a title or an author that's still at its question isn't in the rescue.
- On a disk that has no modes, such as a FAT stick, the copy is only as private as the mount is.

## What's proved, and what's only tested

The numbers are those of the rules in NOTES.md. What's proved holds for any text, grid and tables,
whenever the code returns. It isn't proved that nothing panics.

Rules 1 to 5 and 13 are proved of the layout, which says the square and the sheet that each character
goes in. Drawing that layout and its count of sheets is only tested, on the screen and in both
exports. So are which characters share a square, and the runs and guides on the cover.

**1. Marks at the edges**
- Proved: A mark that may not start a column is never in a top square. One that may not end a column
  is never in a bottom square or the margin, and nor is a blank square that makes room for its guide.
  Beside a blank edge square, it may still be first or last in its column. No key changes the tables.
- Only tested: The usual tables have the right marks, and the options replace them.

**2. Where a column ends**
- Proved: Only marks that may not start a column hang, two at most, and only if hanging was chosen. A
  column is only short at the end of a paragraph, or for a mark, a guide or a run at its foot. It
  ends at the last break that fits, among those that do the least harm as NOTES.md ranks them.
- Only tested: `--rule` and Ctrl-P choose the rule, and the report counts hanging marks and short
  columns.

**3. Guides**
- Proved, as you edit: Putting text in at the caret or in place of a selection, as typing, deleting
  and pasting all do, leaves just the characters and guides that NOTES.md describes, and touches no
  other paragraph. A copy has the guides of just the words that are wholly in it. Adding or removing a
  guide leaves those that it doesn't overlap, and no two guides share a character.
- Proved, on the paper: Each guide begins beside its word's first square, and is written whole beside
  that word and at most one square more, never beside a kanji outside it. Those squares count as one
  word when columns are broken.
- Only tested: What each key or paste puts in or takes out, what Ctrl-R offers, which characters are
  kanji, how a guide is shared among its squares, and how far it spaces its word out.

**4. Changing the grid**
- Proved: It doesn't change the text, its guides or the caret's place in it, and no key changes the
  text while the grid is being chosen. The columns are always those of the current text and paper.
- Only tested: The options and Ctrl-P's keys give the grid that they should.

**5. Every character, and the sheets used**
- Proved: The columns hold every character once and in order. Those counted end with the last that
  has anything but spaces and tabs in its squares or its lane, and the sheets counted are the fewest
  that hold them.
- Only tested: The screen and both exports draw those columns, and give that count.

**6. The caret**
- Only tested: It goes the way that each key points, and the cursor is on it.

**7. Saving and quitting**
- Proved: A key only quits with unsaved changes if it's Ctrl-D at the question, and a save only
  overwrites changes made elsewhere after Ctrl-O at its question. The text counts as saved only once a
  save succeeds, and not after one fails. Each edit of the text comes with a change that exactly
  undoes it. Changing the title or the author leaves the text and its guides alone, and replacing
  text or changing a guide or the grid leaves those two alone.
- Only tested: A saved or rescued file has all of your writing, and opens again as it was. The editor
  knows when there are unsaved changes, and Ctrl-Z and Ctrl-Y keep the right history.

**8. Rescues**
- Proved: Unsaved text is only drawn once the rescuer has that version, and it takes no more once a
  rescue has begun. It's only left without a copy if nothing is unsaved or you quit. When the editor
  ends, a rescue of that copy is tried. One that succeeds has made a new, private file, and only a
  save or an export writes any other kind.
- Only tested: A signal or a closed terminal starts a rescue in time, even if the editor is stalled or
  busy. Each change makes a new version. A rescue goes to the right folder, and succeeds if either can
  be written.

**9. Exports and the essay's file**
- Only tested: An export never writes to the essay's file, under any name or through any link.

**10 and 11. What's on the pages**
- Only tested: Each letter and guide is where the screen has it, and nothing is taken as markup.
- Neither: No test uses a browser, so how one draws and prints the pages isn't checked at all.

**12. Fitting the page**
- Proved: The grid, its lanes and the room for hanging marks are at least 10 mm from the edges, and
  below the heading's space. Squares are as large as fits inside the margins, up to 12 mm, and a page
  is only portrait if that gives larger ones. On the cover, every character of the title and the
  author has a square, though it may be too small to read. Their squares and lanes are at least 10 mm
  from the edges, and clear of each other and of the count.
- Only tested: Each letter is placed within those bounds in the HTML, and the heading fits its space.

**13. Runs**
- Proved: A run that fits in a column is never cut, if some column could hold it without breaking
  beside a forbidden mark, parting a letter from its guide or cutting another run. One that no column
  could hold with its marks and guides has no effect on where a column ends.
- Only tested: Which characters make a run.

**14. Invisible letters**
- Only tested: Each is drawn and counted as 〓, in the text, a guide, the title and the author.

The rest of the screen and of the keys' effects is only tested too.

## Running the checks

`stet prove --thorough` proves the claims, and `stet test --thorough --scripts` runs three kinds of
tests:

- Those beside each module in src/ compare the layout and the edits with slow models, and read the
  screen and both exports back square by square, on generated texts.
- Those in src/main.tests and src/scenes/ run the whole program on a simulated machine, with full or
  failing disks, power cuts, signals, closed terminals and a second editor.
- The scripts in test/ run the built program on a real terminal, with a million characters, long
  names, links, a working folder that's been removed and a terminal that's frozen.
