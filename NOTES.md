# Notes

## Rules that must always hold
1. A mark that may not start a column is never at the top of one, and a mark that may not end a
   column is never at the foot of one.
2. Such a mark hangs if I chose hanging, and is pushed if I chose pushing. No column ends
   earlier than it has to.
3. A pronunciation guide stays beside its word, whatever I edit and wherever the column ends.
4. Changing the grid never changes my text.
5. Every character, but for spaces at the very end, is on the sheets once and in order. The last
   sheet isn't blank, and the export says how many there are.
6. The caret goes the way that the arrow points.
7. My writing isn't lost: my text, title and author each open again as I saved them, and quitting
   doesn't discard them unasked.
8. If the editor ends with unsaved writing that I didn't choose to discard, and either the working
   folder or the state folder can be written, the writing is in a new file that only I can read.
   A closed terminal, or a signal that README.md names, never loses writing that the screen had
   shown in my text, even if the editor is stalled or busy.
9. An export, as text or as pages, never writes to the essay's own file, even through a link,
   before that file is made or under a name that was cut short.
10. On the pages, every letter and guide is on the same sheet, in the same column and at the same
    square as on the screen.
11. Nothing that I write is taken as markup.
12. Everything on a page stays 10 mm from the paper's edges. A title or an author is never cut off,
    and never runs over the grid.
13. A run, such as 2026, SQL or ……, that fits in a column isn't cut by a column's end, unless rules
    1 to 3 call for the cut.
14. An invisible letter never uses paper without being shown and counted as 〓.

## Other rules

### Squares and columns
- Only a number of exactly two digits is paired, at either width. The 14 of 3.14 isn't. Every other
  letter takes a square, including a Latin one.
- A pair is kept off an edge if either of its digits is in that edge's table. A letter that's made of
  several characters, as ｶﾞ is, goes by the first of them.
- Even with hanging, three or more marks in a row are pushed, and so is an opening bracket. One that
  ends a paragraph moves to the next column only from the bottom square.
- If no break is clean, a column ends at the one that does the least harm. From least to most, the
  harms are splitting a guided word, cutting a run that a column could hold, breaking beside a
  forbidden mark (which still stays out of the edge square), and parting a letter from its own guide.
- The exported sheets, the report and the screen's count of sheets all stop at the last column used,
  so a text of only spaces uses no sheets. Later spaces stay in the text, and the caret reaches them.
  A space is one of any width, and a guide of only spaces counts as spaces.
- The text export pads ○, ※, ①, ℃, “ and the like as one cell wide, as the screen does.

### Guides
- Two letters of a guide fit beside a square. A longer guide runs on beside one square of the plain
  text that follows, unless that's a kanji. Beyond that, its word is spaced out with blank squares.
- A guided word moves to the next column whole. It's split only if no column could hold it with the
  marks and runs that cling to it, and then each part of the guide goes with its own square. Even a
  phrase that's longer than a column begins a new one, and fills all that it can of each.
- A letter's guide that fills a column stays whole, even if that leaves a 「 alone in the column
  before, though never in its bottom square.
- Text typed inside a guided word joins the word, and text typed at either end doesn't. Enter inside
  one leaves the guide on the first half, and so does a paste that has a line break or a guide.
  Deleting part of a word leaves its whole guide on the rest.
- Without a ｜, a guide belongs only to kanji, so ＡＰＩ《エーピーアイ》 is ordinary text.

### Runs
- A run is measured in squares, so a pair of digits counts once, and a guide's blank squares count.
- Widths may be mixed in a run. é isn't one of A to Z. An accent that's a character of its own ends
  the run after its letter.
- A run takes along what clings to it: an opening bracket before it, a mark that's pushed after it,
  and a letter whose guide runs on beside it. So with pushing, even a run that ends in the bottom
  square moves if 。 follows.
- On the cover, a run has to fit the cover's columns, which have 20 squares or more on any grid.

### Letters that are drawn as 〓
- A letter is drawn as 〓 if a terminal can't show it in two cells, or if it's invisible: made only of
  characters that Unicode calls default ignorable, or a space with such characters joined to it. That
  holds in the text, a guide, the title and the author, and on the pages too. Such a letter uses
  paper, and is saved as it was.
- The counts leave out a typed 〓, and take a guide's letters at the square that they're beside. Only
  Ctrl-W counts those of the title, the author and their guides, once each. The report gives the
  first one's place as the bottom line would, so a hanging one's square is past the column's last.

### Keys
- A paste that the terminal doesn't mark counts as typing. An LF straight after a CR, with no key
  between, is part of the same Enter, however late it comes and even if that Enter answered a
  question. Any other CR or LF in the text is a line break.
- With nothing selected, Ctrl-C is the same as Ctrl-Q.
- Any key that leaves Ctrl-R's question, such as Ctrl-C, leaves Ctrl-T's as Esc does.
- The grid isn't remembered. Each run of the program starts from its options.

### The essay's file
- A file that isn't UTF-8 is refused.
- Typed 《, 》 and ｜ are ordinary characters. Where they would be misread as a guide, they're saved as
  Aozora Bunko's notes, such as ※［＃縦線、1-1-35］.
- Paragraphs that weren't edited are saved as they were read. In an edited one, every guide gets its
  ｜. A byte-order mark is kept. Line breaks are saved as CR LF if the file had any, and otherwise LF.
- After any save that fails or is refused, the text counts as unsaved until one succeeds, even if it
  wasn't edited.
- Quitting doesn't look at the file again, so only Ctrl-S finds that another program has replaced it.
- When a save or an export fails, its reason can be read on 80 columns. The path before it is cut
  short to make room, or if the bottom line names a copy, the reason is shown above that line.

### Exports
- An export replaces the last one.
- A long NAME is cut for each export separately, and may be cut between a letter and its accent.
- Until the essay's file is made, an export is refused if its name differs from the essay's only in
  case or in how a letter is encoded, since some disks take those for one name.

### Rescues
- A rescue has mode 600, and its NAME is cut to the most whole characters that fit in 230 bytes.
- The state folder is made only when a rescue needs it, with mode 700. An empty or relative
  XDG_STATE_HOME counts as unset.
- Once a rescue has begun, the editor takes no more keys, and repeating the signal doesn't cut it
  short. A save that's still under way doesn't count yet, so there may be a rescue as well.
- If neither folder can take the copy after a failed save, the text isn't printed, since it's still
  in the editor. If the bottom line cuts a copy's path short, the whole path is shown above it.

### The title and the author
- Changing them is one edit, and accepting both unchanged is none. They take no squares, and change
  neither the counts nor the text export.
- In the file, a title's or an author's line with only spaces in it is ordinary text. Outer spaces
  there aren't part of the title or the author, and are saved as they were read until Ctrl-T
  changes either.
- Where the text's first line would be misread as one of theirs, its ［ is saved as Aozora Bunko's
  ※［＃始め角括弧、1-1-46］. Anywhere else, that note is ordinary text.

### The pages
- The margins are 10.5 mm, which leaves room for a rule's thickness and a browser's rounding.
- A lane is half a square wide. With hanging, there's room for two marks below every grid, so
  pushing may give larger squares. The heading's height is fixed, so a title never shrinks the grid.
- The cover isn't a sheet, and has no number. Its title and author each shrink to stay in one column
  for up to 20 squares, and wrap after that, with pushing even if the sheets hang. Its count runs
  across the foot.
- Letters are the text's own, except that a pair of digits is half width and a tab is a space.
- Brackets, quotation marks, dashes, ー and … are turned, at either width. So are " and ', even as an
  apostrophe. A narrow ､, ｡ or comma sits at the upper right, and any other narrow letter stands
  upright.
- If no sheets are used, Ctrl-W and `--pages` refuse, even with a title. Both ignore `--out`.
