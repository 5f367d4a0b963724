# genko

A terminal editor for Japanese manuscript paper (原稿用紙). Text runs down columns from right to
left. A two-digit number shares a square, pronunciation guides go in the lane beside their words,
and forbidden punctuation is kept off the edges by hanging or pushing.

    │﹁│  │12│
    ├──┤  ├──┤
    │私│わ│月│
    ├──┤た├──┤
    │は│し│の│
    ├──┤  ├──┤
    │﹂│  │漢│か
    ├──┤  ├──┤ん
    │  │  │字│じ
    └──┘  └──┘
           ︒

## Running it

    stet build
    tmp/main examples/essay.txt
    tmp/main examples/essay.txt --squares 15 --columns 12 --rule push
    tmp/main examples/essay.txt --print

The file is plain UTF-8, and is made by the first save if it's new. Guides are written in Aozora
Bunko's notation, as `漢字《かんじ》` or `｜AI《エーアイ》`, which also works in a paste. `--no-start` and
`--no-end` replace the tables of forbidden marks, and `--print` prints the export without opening
the editor.

| Key | What it does |
|-|-|
| ↓ ↑ | Next and previous square. Home and End go to the column's top and foot |
| ← → | Next and previous column. Page Down and Page Up move by a sheet |
| Ctrl-Home, Ctrl-End | Start and end of the text |
| Shift and a move | Select. Ctrl-X, Ctrl-C and Ctrl-V cut, copy and paste |
| Tab | A full-width space, to indent a paragraph |
| Ctrl-R | Add, change or remove the guide of the selection, or of the kanji at the caret |
| Ctrl-P | Change the grid with the arrows, and hanging or pushing with Tab |
| Ctrl-E | Export the sheets, under a count of those used, to `NAME.sheets.txt` in the working folder, or to `--out` |
| Ctrl-Z, Ctrl-Y | Undo and redo |
| Ctrl-S, Ctrl-Q | Save and quit |
| Ctrl-G or F1 | Help, with the tables in force |

The usual 20-square column fits a terminal of 80 by 24. From 46 rows, every square is ruled and the
guides run downward, as above. The terminal needs a Japanese font, and has to draw characters of
ambiguous width, such as │, one cell wide.

## What's proved

These hold for any paragraph's squares on any grid:
- No mark that may not start a column is in a top square, and none that may not end one is in a
  bottom square or the margin. Where no break can help, as when a paragraph begins with 。, the
  edge square is left blank.
- Only marks that may not start a column hang, two at most, and only if hanging was chosen.
- A column ends at the last break that fits, obeys the tables and keeps guided words whole,
  whenever there is one.
- Every square is in exactly one column, in order.

And these for any text:
- Changing the grid or the rule doesn't change the text, its guides or the caret's place in it.
- Each paragraph's columns are always those of its current text on the current paper.
- When a part of one paragraph is replaced by plain text, the words outside that part keep their
  guides, and no guide is lost while any of its word is left. No two guides share a character.
- The sheets counted are the fewest that hold the columns used.

## What's only tested

Filling the squares is only tested: looking marks up in the tables, pairing digits, and sharing a
guide among its word's squares. So are counting the columns, turning each edit into such
replacements, splits and joins, the caret, undo, the keys, the screen, the export, and reading and saving files.

The tests compare the layout with a by-hand model, read generated exports back square by square,
and run the program on a simulated machine with a full disk, signals and a second editor.
test/run.stet edits a million characters in the built program.
