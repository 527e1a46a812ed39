# Reviews

## 2027-01-07, at 66e4a30
**No bug found.** All of this was tried in the built program, on a terminal:
- 200 random sessions of entries, `r`, locks, undo, redo, regrouping and saves, against a separate
  model in exact fractions. Its files were sparse and shuffled, with zeros, ties and totals up to the
  64-bit limit. It agreed on all 1,777 accepted entries, 573 put-backs and every refusal.
- About 50 odd files: byte-order marks, mixed line endings, quotes, blank and ragged rows, the same
  rows or headings twice, and odd months and locks. Each was refused with a reason, or kept its
  figures and locks through a save.
- Saving through links, to a folder or a missing one, after the file was removed or replaced, and
  from two runs at once. A read-only file couldn't be tried, as this ran with rights to write any.
- Odd pastes, keys that arrive together, screens down to 1 by 1, and names with line breaks, tabs,
  control characters and wide letters at each width from 14 to 99.
- 14 large forecasts. An entry on the grand total took 0.2 to 0.6 s with 120,000 figures, and 1.2 to
  2.8 s with a million. Peak memory with a million was 0.7 GB, or 1.7 GB for 1,000 products in 1,000
  regions, so README.md's figures are for a favorable shape.

### For the owner to decide
Each of these was seen. None breaks a stated rule, but each could hurt a user.
1. **Closing the terminal loses all unsaved work,** as NOTES.md says. There's no recovery file.
2. **`q` and then one Ctrl-C discards the work.** The question doesn't list Ctrl-C, and someone may
   press it to back out.
3. **An arrow with Shift or Ctrl doesn't end an entry, so two numbers can run together.** On Road
   bike, North, January in the bike shop, `95`, Shift-Down, `130` and Enter gives 95,130. Shift-Enter
   and Ctrl-Enter are ignored too, where the terminal tells them from Enter.
4. **`x2` and Enter, meant as "times two", swaps the grid and sets the cell to 2,** though `*2` is
   refused. The message says so, and undo takes it back.
5. **`r` around a lock leaves a total that was never saved.** Change Road bike, North, Q1 from 310 to
   400, lock its January and press `r` on the quarter: it's 336. The message says why. The owner has
   since chosen to keep this.
6. **Names that look alike are kept apart without warning,** as NOTES.md says. `North` and `north`,
   or `Café` with its accent encoded in two ways, get a row each, so a repeated row counts twice.
7. **A file that's cut short inside its last number opens as if it were whole,** since its last line
   needs no ending. Saving also parts a file from its hard links, which keep the old figures.

## 2027-01-07, at bb1ac59
**No bug found.** This second review looked where the first didn't, again in the built program:
- The grid as a user reads it, by its titles and headings alone. In 1,500 random layouts of forecasts
  that span three years, all 149,216 cells had the number and the change mark that the file implies.
- 3,000 generated files, most of them damaged at random, with names such as `Total` and `units`. Each
  was refused with exit code 1, or kept its figures, locks and other columns through a save.
- Editing keys inside an entry, and resizing or suspending during one. Scrolling and unlocking in the
  list of locks on short screens. 240,000 random keys with resizes among them caused no panic.
- A write that's cut off by a size limit, a folder that's renamed while in use, a 255-byte file name,
  pipes, and `--out` naming the input or an earlier output. A save kept the file's mode, owner and
  attributes. Saving without the right to write is still untried.
- Forecasts of about 120,000 figures that are hard to round, with long chains and all figures tied.
  No entry took over 0.8 s. With 240,000 locks on 480,000 figures, no command took over 2 s. A run of
  5,000 entries was undone to its start.

### For the owner to decide
Each of these was seen. None breaks a stated rule, but each could hurt a user.
1. **A path that can't be saved to is found out only at the first save.** With `--out nodir/x.csv`,
   the program opens without a warning. `s` then says "Not saved", and there's no way to choose
   another path. The work stays on the screen, and a save succeeds once the folder is there.
2. **A spreadsheet's total rows are taken for figures.** Products `A` with 10, `B` with 20 and `Total`
   with 30 open as a grand total of 60, with no warning.
3. **After a refused entry, the next one lands on the same cell,** as README.md says. Someone who
   types down a column without looking gets it shifted: `1,2`, Down, `130`, Down puts 130 in the first
   cell, and by then the refusal has left the screen.
4. **Two pastes run together, even if each ends in a line break,** as a copied cell does. Pasting
   `12` and then `34`, and pressing Enter, gives 1,234. Ctrl-J is ignored in an entry too, so `95`,
   a line feed, `130` and Enter gives 95,130.
5. **An open entry can be dropped without a word.** Alt with a letter is read as Esc and that letter,
   so Alt-B, which some terminals send for Option-Left, cancels the entry and goes to the bottom.
   Ctrl-C and then `s` saves and quits without the entry that was being typed.
6. **A heading that's nearly right is passed over.** With `Last-Year` for `last_year`, the file opens,
   and `p` spreads by current sizes "as last year's are all zero".
7. **`--out` doesn't take on the input's permissions.** A forecast that only its owner can read gave a
   new file that anyone can read.
