# Reviews

## 2027-01-07, at 66e4a30
**No bug found.** All of this was tried in the built program, on a terminal:
- 200 random sessions of entries, `r`, locks, undo, redo, regrouping and saves, against a separate
  model in exact fractions. Its files were sparse and shuffled, with zeros, ties and totals up to the
  64-bit limit. It agreed on all 1,777 accepted entries, 573 put-backs and every refusal.
- About 50 odd files: byte-order marks, mixed line endings, quotes, blank and ragged rows, the same
  rows or headings twice, and odd months and locks. Each was refused with a reason, or kept its
  figures and locks through a save.
- Saving through links, to a folder or a missing one, after the file was removed or replaced, and
  from two runs at once. A read-only file couldn't be tried, as this ran with rights to write any.
- Odd pastes, keys that arrive together, screens down to 1 by 1, and names with line breaks, tabs,
  control characters and wide letters at each width from 14 to 99.
- 14 large forecasts. An entry on the grand total took 0.2 to 0.6 s with 120,000 figures, and 1.2 to
  2.8 s with a million. Peak memory with a million was 0.7 GB, or 1.7 GB for 1,000 products in 1,000
  regions, so README.md's figures are for a favorable shape.

### For the owner to decide
Each of these was seen. None breaks a stated rule, but each could hurt a user.
1. **Closing the terminal loses all unsaved work,** as NOTES.md says. There's no recovery file.
2. **`q` and then one Ctrl-C discards the work.** The question doesn't list Ctrl-C, and someone may
   press it to back out.
3. **An arrow with Shift or Ctrl doesn't end an entry, so two numbers can run together.** On Road
   bike, North, January in the bike shop, `95`, Shift-Down, `130` and Enter gives 95,130. Shift-Enter
   and Ctrl-Enter are ignored too, where the terminal tells them from Enter.
4. **`x2` and Enter, meant as "times two", swaps the grid and sets the cell to 2,** though `*2` is
   refused. The message says so, and undo takes it back.
5. **`r` around a lock leaves a total that was never saved.** Change Road bike, North, Q1 from 310 to
   400, lock its January and press `r` on the quarter: it's 336. The message says why. This is the
   open question in NOTES.md.
6. **Names that look alike are kept apart without warning,** as NOTES.md says. `North` and `north`,
   or `Café` with its accent encoded in two ways, get a row each, so a repeated row counts twice.
7. **A file that's cut short inside its last number opens as if it were whole,** since its last line
   needs no ending. Saving also parts a file from its hard links, which keep the old figures.
