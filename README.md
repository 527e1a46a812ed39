# Editable Sales Totals

This is a terminal program for managers who plan sales. It shows a forecast of units by product,
region and month as a grid, in which you can type over any total. It spreads the difference over the
figures beneath that total, leaves alone those that you've locked, and saves the detailed forecast
as a CSV file.

## An example
Build the program, and open the sample forecast of a bike shop:

    stet release
    out/main examples/bike-shop.csv --out my-plan.csv

Say that you want to sell 10,000 bikes, but can't get any more road bikes.
1. Press Down twice and then `l`. The screen says "Locked Road bike."
2. Press Up to reach Bikes, type `10000` and press Enter. The screen says "9,225 → 10,000, spread by
   current sizes."
3. Press `s` to save the result in my-plan.csv, and `q` to quit.

The other bikes have taken the difference, in proportion to their sizes:

| Total | Before | After |
|-|-:|-:|
| Road bike, which is locked | 4,825 | 4,825 |
| Mountain bike | 3,620 | 4,258 |
| Cargo bike | 780 | 917 |
| Bikes | 9,225 | 10,000 |
| Grand total | 26,915 | 27,690 |

Without `--out`, the program saves to the file that it opened.

## Preparing your file
A forecast is a UTF-8 CSV file, separated by commas, semicolons or tabs. It has one row for each
product, region and month that you have a figure for. The sample begins like this:

    category,product,region,month,units,last_year
    Bikes,Road bike,North,2027-01,90,57
    Bikes,Road bike,North,2027-02,100,66

The first line names the columns, in any order. Any other columns are kept when you save.

| Column | Holds |
|-|-|
| `product`, `region` | Names |
| `month` | A month, such as `2027-01` |
| `units` | The forecast, as a whole number |
| `last_year` (optional) | What was sold a year earlier. A blank is 0 |
| `category` (optional) | The product's category |
| `locks` (optional) | The locks over this row, which saving fills in. `product+quarter` locks the total of this row's product and quarter, and `all` the grand total |

Leave out a spreadsheet's total rows. A file is refused, with exit code 1 and the first such line,
if a category, product or region is named `Total` or `Grand total`, in any mix of capitals. Totals
under other names, such as `All regions`, are taken for figures, and so are counted twice.

## Keys and marks
| Key | What it does |
|-|-|
| Arrows, Page Up, Page Down, Home, End | Move |
| Tab, Shift-Tab | Move one cell right or left, and stop at the edge |
| `t`, `b` | Go to the top or the bottom |
| A digit, a paste, or Enter | Type over the cell. Enter accepts, and Esc or Ctrl-C cancels |
| `p` | Spread by current sizes, or by last year's pattern |
| `k` | Keep months or regions in proportion when rounding. A run starts with months |
| `l`, `u`, `L` | Lock the cell, unlock it, or list all the locks |
| `g` | Choose the rows and columns from category, product, region, year, quarter and month |
| `x` | Swap the rows and columns |
| `r` | Put the figures beneath the cell back as they were saved |
| `z`, `y` | Undo or redo |
| `s`, `q`, `?` | Save, quit, or show help |

Cells that your last step changed light up, and stay yellow until you save. `▲` and `▼` mean higher
or lower than when it was saved, and `~` means the same total with different figures beneath it.
`■` is wholly frozen by a lock, `□` is partly frozen, and `·` has no figures.

The details under the grid take up to three lines, and so does the selected lock in the list of
locks. That's at most 237 columns of details on a screen that's 80 wide, and 165 for a lock with its
total. What doesn't fit is cut short, and ends in `…`. A number is never split between lines.

## Typing over a total
The difference is shared among the figures beneath the total that no lock freezes. Their shares
follow their current sizes, or last year's pattern if you've chosen that with `p`. If the chosen
pattern is all zeros, the other one is used, and if both are, the difference is spread evenly. If more
than one figure was free, the screen says which it was.

No figure goes below zero. A cut by last year's pattern stops a figure there, and the rest of the cut
falls on the others. If that empties all that sold last year, the rest is spread by current sizes,
and the screen says so. An entry that the free figures can't absorb is refused, and changes nothing.

In an entry, the arrows, Page Up, Page Down, Home, End, Tab and Shift-Tab accept it just as Enter
does, for the cell where you typed it, and then move. Enter doesn't move. If the entry is refused, it
closes, the screen says why and the cursor stays. An empty entry just closes, and the cursor moves.
Ctrl-J accepts an entry too. A paste replaces all that the entry holds, and leaves it open.

Holding Shift, Ctrl or Alt makes no difference to a key that moves, in an entry or on the grid, or to
Enter in an entry, except that Tab goes left with Shift. A few terminals send such keys in codes that
aren't recognized, as Limits says below.

## Rounding
In an entry, a figure's exact value is what the spread gives it before rounding, and a total's is the
sum of its figures' exact values. Each figure becomes its exact value, rounded up or down, and so do
all these kept totals at once, whichever cell you type over:
- Always: each category, each product, each product in one region, and each region in one month.
- When keeping months: also each year, quarter and month.
- When keeping regions: also each region, and each region in one year or one quarter.

Other totals can be further off, such as a product in one month or a category in one region. So can
a region when keeping months, or a month when keeping regions. If one of those two kinds ends a whole
unit or more from its exact value, the message names the furthest, as in "Rounding left North 1.3
above its share."

## Putting a cell back
`r` drops your changes beneath one cell, and keeps the rest. On a single figure or any total, in any
layout, it gives each figure the value that the marks compare with: the one from when the file was
opened or last successfully saved. Nothing is spread or rounded, and the file isn't read or written.
It's one step to undo, and the message counts the figures that changed, as in "Put back 36 figures:
9,650 → 4,825." If there's nothing to put back, it says so, and you can still redo.

Locks hold against `r` too. It puts back the free figures, and its message ends as in "Locks still
freeze 1 changed figure." It's refused if all the changed figures are frozen, or if the grand total
wouldn't fit in 64 bits.

## Saving and quitting
Nothing is saved until you ask. A signal or closing the terminal discards unsaved changes, and
there's no recovery file.

`q` asks before it loses unsaved changes, and so does Ctrl-C outside an entry. At that question only
`d` discards them, and Ctrl-C does nothing. With nothing unsaved, Ctrl-C quits with exit code 130.

After a save that says "Not saved", the work counts as unsaved until a save succeeds, even if you undo
every step, so `q` and Ctrl-C ask. Declining to replace a file isn't a failed save. The marks on cells
still compare with what was last opened or successfully saved.

If the folder of `--out` doesn't exist, or `--out` is itself a folder, the program says so and
doesn't start. The exit code is then 1. Other failures, such as a full disk, no right to write or a
folder that's removed later, are found only at the save. It says "Not saved" and why, and the work
stays on the screen so that you can try again.

If the permissions of the file that you opened didn't let everyone read it, a file that a save
creates can be read and written by its owner alone, from the moment that it exists. Otherwise it
gets the usual permissions. A file that's already there keeps its own, even if they let everyone
read it.

## Limits
- An entry on the grand total takes about 0.2 s with 120,000 figures. With a million in a favorable
  shape, it takes 1.3 s and 660 MB. With 1,000 products in 1,000 regions, which make many more
  totals, it takes 3.5 s and 1.5 GB. With a million, each edit that can be undone keeps another 8 MB
  or so. Putting the grand total back takes about half as long as an entry on it.
- Many terminals send Alt as an Esc before the key. So outside a dialog, an Esc that arrives together
  with a key that moves or accepts counts as Alt, and the entry is accepted and not canceled. Keys
  arrive together if they're within about 50 ms, or if you type them ahead while the program is busy.
  Alt with a letter counts as Esc and that letter, even where Option-Left is sent as Alt-B.
- A few codes for held keys, such as ESC O 2 B for Shift-Down, aren't recognized. Such a key leaves
  the entry open, so the next digits that you type join it.
- Only a file's own mode makes it private, and not its folder or an access list. So a forecast of
  mode 644 in a private folder gives a new file with the usual permissions, wherever that's saved.

## What's proved
The proofs cover what each command does to the forecast. Three things around them are only tested:
which key runs which command, what the screen shows, and how figures and locks are read from the file
and written to it.

**Totals**
- Every total is the sum of the figures beneath it, and is never out of date. The same goes for last
  year's total and the saved one.
- A cell stands for exactly the figures that are in both its row and its column, where a quarter is
  three months in a row and a year is twelve.
- Each total rightly counts how many of its figures are frozen, how many are unsaved and how many
  the last step changed.

**An entry**
- An entry sets the total under the cursor to exactly the number that it holds, and changes no figure
  that's outside that total or beneath a lock. Raising a total lowers no figure, and lowering one
  raises none. No figure goes below zero.
- Each free figure moves by its exact share of the difference, rounded up or down, by the chosen
  pattern or by the fallback if that's all zeros. A figure that would go below zero stops there, and
  the others share the rest in the same way. If that empties all that sold last year, the rest of
  the cut is shared by current sizes. Which figures get the odd units is only tested.
- After rounding, every kept total is less than one unit from its exact value, and the figures still
  add up to what was typed. This is checked on every entry, and one that failed the check would
  change nothing. That none fails it is only tested.
- The new figures depend only on the forecast and its locks, the total under the cursor, the number,
  the pattern and the choice of months or regions, and so not on the view. That two different totals
  with the same figures beneath them give the same result is only tested.
- A number that's written plainly, with or without commas between the thousands, is refused exactly
  when the cell has no figures, the free figures can't absorb it, or the grand total wouldn't fit in
  64 bits. A refused entry changes nothing.
- A move always ends an open entry first. The entry applies once, to the cell where you typed it, and
  if it's refused, the cursor stays.

**Putting a cell back**
- Every figure beneath the cursor's cell that isn't frozen gets exactly its saved value, unless the
  grand total then wouldn't fit in 64 bits, in which case nothing changes. No other figure changes,
  nor does a lock or the cursor, and no file is read or written.
- If it changes a figure, it's one step, so undo gives back exactly the figures from before it.
  Otherwise it leaves undo and redo as they were.

**Locks, undo and views**
- No command changes a figure that's beneath a lock, and that includes a put-back, undo and redo.
- Only an entry, a put-back, undo or redo changes a figure. Only locking, unlocking, undo or redo
  changes a lock, and the first two add or remove just the one lock.
- Undo gives back the figures and locks from before the latest step, and redo gives back what was
  undone. A new step leaves nothing to redo. That you can still undo after a save is only tested.
- Swapping or regrouping the rows and columns changes no figure or lock, and after a swap each cell
  stands for the same total as before, and the cursor is on the same one.

**Saving and quitting**
- There are unsaved changes exactly when a figure or a lock differs from what was last opened or
  saved, or a save has failed since then. Stopping to ask about replacing the file isn't a failure.
- Nothing but a save writes a file, and the work counts as saved only if that write succeeded. A save
  writes just one file. That it's the one on the command line is only tested.
- If a save finds that someone else has changed the file, it replaces their work only if you press
  `r`. That this takes an `r` in answer to its question, and never one on the grid, is only tested.
  A save can't notice a change that another program makes in the instant before it finishes.
- A save that finds no file creates a private one exactly when the forecast counts as private, and it
  never makes a file private that it finds there. Which forecasts count, and the permissions that
  the files really get, are only tested.
- `q` ends the program only if nothing is unsaved, a save has just succeeded or you pressed `d` to
  discard when it asked. Ctrl-C is left to end it only if nothing is unsaved and no entry is open.
  That the terminal library ends it at no other key is only tested. A signal or closing the terminal
  discards the work at any time.

## What's only tested
Generated sessions of keys are compared with a plain model, which checks each cell in view and what a
saved file holds when it's opened again. Those and other tests cover:
- That each key runs the right command, that an entry holds what was typed or pasted, and what the
  screen shows.
- That a key that moves or accepts does so with Shift, Ctrl or Alt too.
- Which files and which `--out` paths are refused at the start.
- That the details and the selected lock are whole if they fit, with no number split, and that the
  cursor's cell stays in view.
- That a view lists all the parts of each total, and that the names and months in the file become the
  right products, quarters and years.
- That the odd units go to the largest remainders wherever that satisfies every kept total.
- Which region or month a message names, how far off it says that it is, and that two lines keep
  that number.
- Reading and saving, including a kill or a power cut in the middle of a save, a failing disk and two
  people who save at once. Whichever step of a save fails, the program quits unasked only if the file
  holds what's on the screen.

## What's checked as it runs
An edit's arithmetic is proved not to overflow, apart from the search for a rounding. There and
elsewhere, such as in adding up, drawing and writing the file, an overflow or a bad index is checked
for at run time. So are the kept totals after that search. The proofs say nothing about a command
that fails such a check. The forecast is then put back as it was before that key.
