# genko

A terminal editor for Japanese manuscript paper (原稿用紙). Text runs down columns from right to
left. A two-digit number shares a square, pronunciation guides go in the lane beside their words,
and forbidden punctuation is kept off the edges by hanging or pushing.

    │﹁│  │12│
    ├──┤  ├──┤
    │私│わ│月│
    ├──┤た├──┤
    │は│し│の│
    ├──┤  ├──┤
    │﹂│  │漢│か
    ├──┤  ├──┤ん
    │  │  │字│じ
    └──┘  └──┘
           ︒

## Running it

    stet build
    tmp/main examples/essay.txt
    tmp/main examples/essay.txt --squares 15 --columns 12 --rule push
    tmp/main examples/essay.txt --print
    tmp/main examples/essay.txt --pages > pages.html

The file is plain UTF-8, and is made by the first save if it's new. Guides are written in Aozora
Bunko's notation, as `漢字《かんじ》` or `｜AI《エーアイ》`, which also works in a paste. `--no-start` and
`--no-end` replace the tables of forbidden marks. Without opening the editor, `--print` prints
Ctrl-E's export, or `--pages` prints Ctrl-W's.

The title and the author are one line each, and may have guides or be empty. They're saved as the
file's first lines, `［＃題名：…］` and then `［＃著者：…］`. Anywhere else, such a line is ordinary text.

| Key | What it does |
|-|-|
| ↓ ↑ | Next and previous square. Home and End go to the column's top and foot |
| ← → | Next and previous column. Page Down and Page Up move by a sheet |
| Ctrl-Home, Ctrl-End | Start and end of the text |
| Shift and a move | Select. Ctrl-X, Ctrl-C and Ctrl-V cut, copy and paste |
| Tab | A full-width space, to indent a paragraph |
| Ctrl-R | Add, change or remove the guide of the selection, or of the kanji at the caret |
| Ctrl-T | Give the title and then the author. Enter accepts each, and Esc leaves both as they were |
| Ctrl-P | Change the grid with the arrows, and hanging or pushing with Tab |
| Ctrl-E | Export the sheets, under a count of those used, to `NAME.sheets.txt` in the working folder, or to `--out` |
| Ctrl-W | Export the sheets as pages to print, to `NAME.sheets.html` in the working folder |
| Ctrl-Z, Ctrl-Y | Undo and redo |
| Ctrl-S, Ctrl-Q | Save and quit |
| Ctrl-G or F1 | Help, with the tables in force |

Where an export's usual name would pass 255 bytes, NAME is cut to the most whole characters that fit.
Two essays whose long names begin alike may then share an export, and each replaces the other's.

A letter that's invisible or can't be shown, such as a U+200B or a soft hyphen pasted from the web, is
drawn as 〓. Ctrl-E and Ctrl-W say how many there are, and the last line of Ctrl-E's report says where
the first one is. The blank Braille cell (U+2800) is an ordinary letter, so it can use a sheet with
no warning.

The usual 20-square column fits a terminal of 80 by 24. From 46 rows, every square is ruled and the
guides run downward, as above. The terminal needs a Japanese font, and has to draw characters of
ambiguous width, such as │, one cell wide.

## What's kept whole

Each of these runs stays in one column, on the screen, in both exports and on the cover:

- A stretch of the letters A to Z and digits, in either case and at either width, as in Linux, ＳＱＬ,
  IPv6 and 2026. One point or comma between two digits is part of it, as in 3.14 and 1,200. Anything
  else ends it, including a space or a hyphen.
- Two or more in a row of the same one of …, ― (U+2015) and — (U+2014).

Where a column's end would cut a run, the whole run moves to the next column. The screen marks the
squares that it leaves with ∙, and the report counts that column as ended early. Nothing is added to
the file.

A run that no column could hold, along with the marks and guides that cling to it, doesn't move, and
is cut where it stands. So Linux。 on 5 squares with pushing is Linu | x。.

## Printing

1. Press Ctrl-T to give the title and your name, and then Ctrl-W.
2. Open `NAME.sheets.html` in a browser. It stands alone, with no script, and fetches nothing.
3. Print it from the browser's menu, to a printer or as a PDF. Use A4 at 100%, with the default
   margins or none, and turn the browser's headers and footers off. The rules print without
   backgrounds. If the browser doesn't turn the paper by itself, choose the way that the pages lie.

Each sheet used is one page, under a heading with the title, the author and its number. With a title
or an author, a cover comes first. Pages are landscape, unless portrait gives larger squares, and
squares are as large as fits, up to 12 mm.

The browser needs a Japanese font, and uses a Mincho if it has one. On a very fine grid, or with a
very long title, set its minimum font size to none, or it will enlarge the smallest letters.

## Finding unsaved writing

If a save fails, or a signal or a closed terminal ends the editor with unsaved changes, the text is
copied to a new `NAME.rescued-N.txt` that only you can read and write. Look for it in:

1. The working folder.
2. If that couldn't be written, `$XDG_STATE_HOME/genko`, or `~/.local/state/genko` if that variable
   isn't set.

The signals are SIGTERM, SIGHUP, SIGINT, SIGQUIT, SIGUSR1, SIGUSR2, SIGALRM and SIGXCPU. One rescue is
made within 5 seconds, even if the terminal is frozen or the editor is busy. It has every edit that
the screen had shown, though keys that were still waiting may be dropped.

These limits remain:

- SIGKILL, any other signal that ends a program, a power cut and running out of memory leave no
  rescue. An editor that's stopped, as by SIGSTOP, makes its rescue once it's continued.
- A disk that's slow or has hung delays the rescue for as long as it takes to answer.
- If neither folder can be written when the editor ends, the text is printed. That needs a terminal
  that works, and an editor that's free within 5 seconds of the signal.
- A guide, a title or an author that's still at its question isn't in the rescue.
- On a disk that has no modes, such as a FAT stick, the copy is only as private as the mount is.

## What's proved

The numbers are those of the rules in NOTES.md. Each of these holds for any text, grid and tables,
whenever the code returns: it isn't proved that nothing panics.

Rules 1 to 5 and 13 are proved of the layout: which square of which sheet each character goes in.
*Drawing that layout and its count of sheets, on the screen and in both exports, is only tested. So
is which characters share a square, as a letter and its accents or a pair of digits do. These proofs
leave out the cover, whose runs and guides are only tested.*

**Marks at the edges (1).** A mark that may not start a column is never in a top square. A mark that
may not end one is never in a bottom square or the margin, and nor is a blank square that makes room
for its guide. Where no break can help, as when a paragraph begins with 。, the edge square is left
blank, so the mark may still be the first or the last thing written in its column. No key changes the
tables of marks. *What's in the usual tables, and reading the options, are only tested.*

**Where a column ends (2).** Only marks that may not start a column hang, two at most, and only if
hanging was chosen. A column is only short at the end of a paragraph, or for a mark, a guide or a run
at its foot. It ends at the last clean break that fits. If there's none, it takes the last break that
does the least harm, as NOTES.md ranks them.

**Runs (13).** A run that fits in a column is never cut, if some column could hold it without
the two worst harms and without cutting another run. A run that's longer than a column, or that no column
could hold with its marks and guides, has no effect on where a column ends. *Which characters make a
run is only tested.*

**Guides, as you edit (3).** Putting text in at the caret, or in place of a selection, leaves exactly
the characters and guides that NOTES.md describes, and doesn't touch other paragraphs. Typing, Enter,
deleting, cutting and pasting all work that way. A copy has the guides of just the words that are
wholly in it. Adding or removing a guide leaves those that it doesn't overlap, and no two guides share
a character. *What a key or a paste puts in, what Backspace and Delete take, and which word and
reading Ctrl-R offers are only tested.*

**Guides, on the paper (3).** Each guide begins beside its word's first square, and is written whole
beside that word and at most one square more. None of it is beside a kanji outside its word. Its
squares count as one word when columns are broken. *Which characters count as kanji, how a guide is
shared among its squares, and how many blank squares space its word out are only tested.*

**The grid (4).** Changing the grid or the rule doesn't change the text, its guides or the caret's
place in it, and no key changes the text while the grid is being chosen. Each paragraph's columns
are always those of its current text on the current paper.

**Every character, and the sheets used (5).** Read in order, the columns hold every character of
every paragraph once and in order. The columns counted end with the last one that has anything but
spaces and tabs in its squares or its lane, and the sheets counted are the fewest that hold them.

**Saving and quitting (7, 9).** A key only quits with unsaved changes if it's Ctrl-D at the question.
A save only overwrites changes made elsewhere if you press Ctrl-O at that question. The text only
counts as saved once a save has succeeded, and stops counting as saved when one fails. Each edit of
the text comes with a change that exactly undoes it. *It's only tested that a saved or rescued file
has all of your writing and opens again as it was. So are knowing that there are unsaved changes, the
history behind Ctrl-Z and Ctrl-Y, and that an export spares the essay's file.*

**Rescues (8).** Unsaved text is only drawn once the rescuer has that version of it, and the rescuer
takes no more once a rescue has begun. It's only left without a copy if nothing is unsaved or you
quit. When the editor ends, a rescue of any copy that it holds is tried. One that succeeds has made a
new, private file, and only a save or an export writes any other kind. *It's only tested that a signal
or a closed terminal starts a rescue in time while the editor is stalled or busy, and that each change
gives the text a new version. So are where a rescue goes, and that it succeeds if either folder can be
written.*

**The title and the author (7).** Changing them leaves the text and its guides as they were, and
replacing text or changing a guide or the grid leaves them as they were. *That all three open again
as they were saved is only tested.*

**Fitting the page (12).** The grid, its lanes and the room for hanging marks are at least 10 mm from
the edges, and below the heading's space. Squares are as large as fits inside margins of 10.5 mm, up
to 12 mm, and a page is only portrait if that gives larger ones. On the cover, every character of the
title and the author has a square, though it isn't proved to be large enough to read. Their squares
and lanes are at least 10 mm from the edges, and are clear of each other and of the count. *Placing
each letter within those bounds, writing it out as HTML, and fitting the heading's letters to its
space are only tested.*

## What's only tested

Besides what's named above, all of the caret (6) is only tested, and so are the screen, the keys'
other effects, what's on the pages (10, 11) and which letters are drawn as 〓 (14).

- The usual tables are written out a second time, and each of their marks is tried at both edges.
  Their brackets are checked against Unicode's.
- The layout, with its runs, is compared with a by-hand model, and generated exports are read back
  square by square. That includes the count of letters drawn as 〓.
- Each default ignorable character is exported in the text, a guide, the title and the author, and so
  are generated texts of nothing but spaces and such characters.
- The pages of generated texts are read back by where each letter is among the rules, and compared
  with the screen. They're built as Stet's `Html`, which escapes all text, and markup is tried in the
  text, a guide, the title and the author. **No test uses a browser,** so how one draws and prints
  the pages is neither proved nor tested.
- Each text of up to three lines that look like a title's or an author's is saved and opened again,
  with and without real ones.
- Edits are compared with a plain list of characters that are labeled with their guides, for
  generated actions, and for every selection of a three-paragraph text.
- The caret's direction is checked on generated texts, and each moving key against the cursor on
  the screen.
- The program runs on a simulated machine with a full or failing disk, a power cut, signals, a closed
  terminal, a second editor and folders that can't be written. Each signal also comes during a key
  that never finishes, among other keys and during a rescue.
- Each export is tried under each pair of names, through links of each kind, before and after the
  first save, and under names of up to 255 bytes.
- test/long_essay.stet edits and exports a million characters in the built program, and test/links.stet
  saves, exports and rescues an essay that's reached through links. test/rescue.stet removes the
  working folder, and test/long_runs.stet exports a million characters of runs. test/stalled.stet sends
  each signal, and closes the terminal, while the editor is idle, busy and on a frozen terminal.
  test/long_names.stet exports essays with long names.
