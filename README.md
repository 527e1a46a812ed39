# Editable Sales Totals

A forecast grid for the terminal, in which you can type over any total. The difference is spread
down through products, regions and months, around the figures that are locked.

    stet release
    out/main examples/bike-shop.csv --out my-plan.csv

Without `--out`, it saves to the file that it opened. To try it, press Down twice and `l` to lock
the road bikes. Then press Up, type `10000` and press Enter: the other bikes take the difference.

| Key | What it does |
|-|-|
| Arrows, Page Up, Page Down, Home, End, `t`, `b` | Move. `t` and `b` go to the top and the bottom |
| A digit, or Enter | Type over the cell. Enter accepts, and Esc cancels |
| `p` | Spread by current sizes, or by last year's pattern |
| `l`, `u`, `L` | Lock the cell, unlock it, or list all the locks |
| `g` | Choose the rows and columns from category, product, region, year, quarter and month |
| `x` | Swap the rows and columns |
| `z`, `y` | Undo or redo |
| `s`, `q`, `?` | Save, quit, or show help |

Cells that your last step changed light up, and stay yellow until you save. `▲` and `▼` mean higher
or lower than when it was saved, and `~` means the same total with different figures beneath it.
`■` is wholly frozen by a lock, `□` is partly frozen, and `·` has no figures.

## The file
It's a UTF-8 CSV file, separated by commas, semicolons or tabs, with one row for each product, region
and month that has a forecast. The first line names the columns, in any order. Others are kept.

| Column | Holds |
|-|-|
| `product`, `region` | Names |
| `month` | A month, such as `2027-01` |
| `units` | The forecast, as a whole number |
| `last_year` (optional) | What was sold a year earlier. A blank is 0 |
| `category` (optional) | The product's category |
| `locks` (optional) | The locks over this row, which saving fills in. `product+quarter` locks the total of this row's product and quarter, and `all` the grand total |

An edit takes about 0.1 s with 100,000 figures. With a million it takes 1.3 s and 660 MB, and each
edit that can be undone keeps another 8 MB or so.

## What's proved
- Every total that's worked out is the sum of the figures beneath it, and is never out of date. A
  cell stands for exactly the figures that are in both its row and its column.
- An edit makes the total exactly the new value, and changes no figure that's outside it or beneath
  a lock. Raising a total lowers no figure, and lowering one raises none. No figure goes below zero.
- Each free figure moves by its exact share of the difference, rounded up or down, unless one of
  those shares would take a figure below zero.
- An edit is refused exactly when the free figures can't absorb it, or the grand total wouldn't fit
  in 64 bits. It then changes nothing.
- Swapping or regrouping the rows and columns changes no figure or lock, and after a swap each cell
  stands for the same total as before.

## What's only tested
- Which figures count as beneath a total, such as the months of a quarter, and that a view lists all
  the parts of each total.
- The shares in a cut that takes some figures to zero, and which figures get the odd units.
- That the keys act on the right cell with the number that was typed, and what the screen shows.
- Undo and redo.
- Reading and saving, including crashes, a failing disk and two people who save at once.
