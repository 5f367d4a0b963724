# Reviews

## 2027-01-09, at 794834f

One bug, which loses unsaved writing. I found none in the runs, the layout or the exports.

### Bug: a signal loses unsaved writing if the editor is stalled or busy

**Input, with a stalled terminal.** This needs no large text.

1. Open an essay of 40 lines, each 吾輩は猫である。名前はまだ無い。どこで生れたかとんと見当がつかぬ。
   three times over, on a pseudo-terminal of 80 by 24, in a folder that can be written.
2. Type 大事. The screen shows it, with `*` before the file's name.
3. Stop reading the terminal's output, as a frozen terminal does. Send Page Down and Page Up ten
   times each, 0.1 s apart.
4. Send SIGTERM or SIGHUP, as someone would to get out of it. Wait 7 s, and close the terminal.

**Input, with a busy editor.** Open one paragraph of 吾輩は猫である。 50,000 times, and type 大事. Send
1,000 of あ at once as plain keys, as a paste that the terminal doesn't mark arrives. Close the
terminal half a second later. Ctrl-P and 400 Tabs at once, on a million characters in 10,000
paragraphs, do the same.

**The right answer** is a `NAME.rescued-1.txt` with 大事 in it. Rule 8 of NOTES.md and "Finding
unsaved writing" in README.md both promise one when a signal or a closed terminal ends the editor.

**What it did.** It ended by the signal, with no rescue in either folder and the essay's file
unchanged. Everything since the last save was gone, and not just the keys that were waiting. The busy
editor ended 5 s after the terminal closed. The stalled one did rescue the text if its terminal was
read or closed 2 s after the signal, or was closed with no signal.

SIGUSR1, SIGALRM and SIGXCPU also end the editor with no rescue, even when it's idle.

### For the owner to decide

I saw each of these. They look deliberate, or an owner could fairly want them.

- **Quitting can discard the only copy.** Save, let another program empty or remove the file, and
  press Ctrl-Q. It quits without asking. NOTES.md says so.
- **A run that fits is cut for the marks that cling to it,** though the ticket says it never is. This
  is NOTES.md's open question, and it reaches the usual grid too: これは「Internationalization」の話 is
  cut before tion. A title of Internationalization！ is cut before n on the cover, even with hanging,
  since the cover always pushes.
- **Sometimes that cut gains nothing.** On 20 squares, 15 of あ, 2026 and 22 of ・ is cut as 202 | 6,
  and a later column still begins with a blank square and ・. With pushing, Chapter1 and 20 of ・ leaves
  Chapter alone in its column, and has that blank square too.
- **A title in double brackets becomes a guide.** In a file or a paste, 映画《七人の侍》 puts 七人の侍
  in the lane beside 映画, with no warning. That's what Aozora Bunko's notation means.
- **`--out` replaces any file but the essay's own,** without asking, even if it isn't an export.
- **A paste that the terminal doesn't mark counts as typing.** 漢字《かんじ》 then makes no guide, and
  each CR LF makes two line breaks.
- **A title or an author that's still at its question isn't rescued.** That includes a title that was
  accepted, while the author is being asked for.
- **Saving parts a hard link.** The file's other name keeps the old text.

### What I tried

- The ticket's seven cases, and runs beside guides, pairs, brackets and long rows of marks.
- About 280,000 random paragraphs on 3 to 20 squares, with both rules, read back from `--pages`. Every
  letter and guide was there in order, no mark was in a forbidden square, and the report's sheets and
  columns matched. Where there were no guides, a run that fits was only cut if it didn't fit along
  with its marks.
- About 300 sessions of random keys in the built program, with accents, the notation's signs, titles
  and screens down to 1 by 1. None panicked, and undoing everything gave back the file's bytes.
- Pastes that were slow, had control characters or were of about three million characters, and typing
  in a paragraph of a million.
- A file that was cut short, replaced, removed or linked, two editors, odd names, signals, exports
  aimed at the essay, and `--print` piped into itself.

I didn't see the pages in a browser, since there was none, or try a disk that has no modes.

## 2027-01-09, a second look, at 8e0ce7f

One small bug, on the pages. I found no other that loses writing or gives a wrong count. The code
hasn't changed since the review above, so its bug is still open, and is the worse of the two.

### Bug: straight quotation marks aren't turned on the pages

**Input.** A file that holds `"はい"と“はい”と(はい)と'はい'`, exported with `--pages`.

**The right answer** has all eight marks turned. NOTES.md says "Brackets, quotation marks, dashes, ー
and … are turned, at either width."

**What it did.** “, ”, ( and ) have the class `vertical`, which turns them. Each `"` and `'` has the
class `across`, which stands it upright as it does a Latin letter. A title's are the same on the
cover. I saw this in the HTML, since there's no browser here.

### For the owner to decide

I saw each of these. They look deliberate, or an owner could fairly want them.

- **Cut text never leaves the editor.** Ctrl-X and Ctrl-C don't reach the system's clipboard, and
  neither the help nor README.md says so. Cut a paragraph to move it to another essay, save and quit:
  it's gone, and Ctrl-V in the next run pastes nothing.
- **When the file was changed elsewhere, no key keeps both versions.** Ctrl-O replaces the other one
  with no copy, and the refused save makes no rescue of yours, though a failed save does.
- **Nothing points to a rescue after a closed terminal.** Opening the essay again shows the old text,
  with no word of the `NAME.rescued-1.txt` beside it.
- **A private essay's exports aren't private.** With the essay at mode 600 and the usual umask, Ctrl-E
  and Ctrl-W make files of mode 644 that hold all of it.
- **Some everyday marks aren't in the usual tables.** On 5 squares, あい100％だ is あい100 | ％だ,
  あいうえ＜注＞ ends a column with ＜, and あい＜注意＞だ starts one with ＞. A straight `"` may be at either edge.
- **The point of .NET counts as a full stop.** On 5 squares, あいうえお.NETだ hangs it below お, and NET
  starts the next column.
- **Some invisible letters use paper with no 〓 or warning.** 400 of あ, a line break and a soft hyphen
  (U+00AD), as a paste from the web may bring, count as 2 sheets. The second has only that character.
  U+3164 counts in the same way.
- **Ctrl-S does nothing, and doesn't say so,** in the help and at the questions of Ctrl-P, Ctrl-R and
  Ctrl-T. Ctrl-Q still asks afterward.
- **Editing a very long paragraph takes much memory.** 1,000 Backspaces in one of 20,000 characters
  took 160 MB, and 500 in one of 400,000 took 1.5 GB.

### What I tried

I looked mostly where the first review didn't.

- The text export against the pages, square by square and with guides, for about 6,300 random texts
  on grids of 3 to 99 squares and 1 to 99 columns. They always agreed. So did the report's sheets,
  characters and hanging marks, when counted again.
- About 190 sessions of random edits, guides, titles, cuts and changes of grid in the built program.
  Each of about 3,000 moves went the way of its key, with the cursor on the screen. Each saved file
  gave the session's own exports when opened again, and undoing and then redoing everything gave back
  the same bytes.
- Two signals in quick succession, a signal along with a closed terminal, and closing the terminal
  under bash, with SIGHUP ignored and while the editor was stopped. Each one rescued the text.
- Keys typed ahead through Ctrl-R and Ctrl-T, line breaks and pastes at their questions, and a
  character or a guide that arrived in pieces.
- Options before the file, names in Shift JIS, hidden names, missing folders, a locked file and a
  limit on a file's size.
- Variant kanji, half-width kana and emoji in tmux, resizing it, and terminals of 0 by 0 and 1,000 by
  300.
- 20,000 characters typed as plain keys, which took 3 s, and 50,000 edits in one session, after which
  a key took about 2 ms.

I didn't see the pages in a browser, use a real input method, or run as a user other than root.
