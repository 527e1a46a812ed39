# Notes

## Rules that must always hold
1. Every total is the sum of the whole-number figures beneath it, in every view.
2. When I type over a total, it becomes exactly what I typed, the figures beneath it share the
   difference in proportion, and no other figure moves.
3. Nothing beneath a locked total changes while the lock is there.
4. No forecast goes below zero. An edit that the unlocked figures can't absorb is refused and changes
   nothing, and one that they can absorb is accepted.
5. Swapping or regrouping rows and columns never changes a figure.
6. What I save is what I get back, and a save never leaves half a file.
7. An entry applies to the cell where I typed it. A key that moves or accepts ends it, whether or not
   I hold Shift, Ctrl or Alt with it.
8. Unless I choose to discard, `q` never quits while a failed save may have left other figures in the
   file than those on my screen.
9. After any entry, every figure and every kept total is less than one unit from its exact value.
10. The view that I type in never affects the figures that I get.
11. `r` changes no figure outside its cell, and a figure that it changes gets exactly its saved value.
12. Undo right after a put-back gives me exactly the figures that I had before it.
13. No key ends the program with unsaved work, except `d` at the question.
14. A file that a save creates can't be read by everyone unless the one that I opened could.

## Other rules that a user would notice
**Entries**
- An entry is a plain whole number. Commas are allowed only between thousands, and signs aren't. Any
  character that isn't a command starts one, and within one a command's letter is text. So `*2` and
  `5b` are refused, and aren't taken for 2 and 5.
- Typing the value that a total already has is accepted, even if it's locked, and changes nothing.
- A cell with no figures can't be typed over, put back or locked. The program never adds a row to
  the forecast.
- Odd units go to the figures whose shares lost most in rounding, and in a tie to the earlier row of
  the file, if that satisfies every kept total. Otherwise they may go to any figures that do, though
  to the same ones in every run.
- `p` and `k` affect only later entries. They aren't steps to undo, and aren't saved.

**Locks and undo**
- Locks can overlap. A figure stays frozen until every lock over it is removed, and `u` removes only
  the cell's own lock.
- Locking and unlocking are steps that undo takes back, in order with the edits. Undo goes back past
  a save, but not past the start of the run.
- Saved locks hold for whoever opens the file, and anyone can remove one. A lock in the file holds
  if any one row names it, and covers rows that were added beneath it later.

**The screen**
- Quarters and years are those of the calendar. Names keep the order of the file, and are told apart
  by their exact spelling, apart from spaces around them.
- A grouping that's moved to the rows or the columns goes innermost, but stays outside a narrower
  one of its own kind, as a quarter does with a month. The layout isn't saved.
- An entry's message stays on the screen after the key that ended it has moved the cursor.
- If several regions are equally far from their shares, an entry's message names the first in the
  file, and of months it names the earliest. The distance is to the nearest tenth, so 1.25 is 1.3.
- The message of an accepted entry or a put-back takes a second line if it needs one. If two are too
  few for a remark on rounding, the name is cut, and then the words before it, so that the distance
  stays. On the shortest screens the second line takes the place of the details.
- A number that's too wide for the screen is shown as `#` signs, and never in part. Only an
  entry that's being typed scrolls instead. A name that's too wide is cut short, and ends in `…`.
- The details and the selected lock break their lines between names and facts if that shows them
  whole, or else between words, or else inside a word. On a short screen the details take fewer than
  three lines, so that the cursor's row stays in view. An entry takes as many lines as they do.
- Page Up and Page Down move by as many rows as are in view, or by fewer if the new cell's details
  or a message of two lines leave fewer, so no row is passed unseen.

**The file**
- A file's separator is the one that finds the most required columns in its first line. In a tie, a
  comma comes before a semicolon, and that before a tab.
- A file is refused, with the line at fault, if it repeats a heading or a product, region and month,
  puts a product in two categories or has a cell that can't be read. The exit code is then 1.
- A save rewrites only the `units` and `locks` cells that differ. The rest of the file stays as it was
  written, and gains a `locks` column at the first lock.
- Saving asks before it replaces a file that holds anything but what this run last read or saved.
  The program stays open after that question, even if the save was to quit.
- If the disk fails at the very end of a save, the screen says "Not saved", but the file may already
  hold the new forecast. A later save of other figures then asks before it replaces that.
- Everyone can read a file only if its owner, its group and the others all can, so one of mode 604 is
  private. That's looked at once, when it's opened, and holds too if a save has to create it again.
