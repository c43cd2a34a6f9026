# The Vinegar Stairs

A patient game about a family vinegar house, drawn in HTML and SVG. Five keepers have the cellar
for twenty years each, from 1901 to 2000. Bottles come from the oldest cask at the foot of the
stairs, each cask is topped up from the one above, and so every sale makes the whole cellar younger.

It's written in Stet, whose pages are experimental. It has been tried only in Chromium.

    stet run --watch    # serves it at http://127.0.0.1:8080, with Node 22.15 or later
    stet prove          # proves the claims
    stet test           # runs the tests, some of which need Chromium

## Playing

Each autumn, choose how many bottles to draw and which grapes to buy, and press **Work the year**.
The long view shows where that plan leads over forty years. Buy casks in new woods, and choose any
cask or shelved bottle to see its harvests. Each keeper can earn five laurels: two for buyers'
orders, two for the family's wishes, and one for the cellar that's left to the heir. The first four
tempt you to sell, and the last asks you not to. Too much debt loses the house.

The game is saved in the browser. Undo goes back as far as the day that the keeper took the keys.

## Where the brief was silent

- A cask's last quarter is under its tap. Only evaporation takes it lower.
- One younger cask may also be tapped each year, which is how a bottle can come from any cask.
- A year's bottles from one cask are drawn as one batch, and are all alike. The batch is what's
  graded, so rounding can put its score a little off its cask's. The plan shows the batch's grade.
- The stairs hold eight casks, in order of size, and none is ever sold or moved. The one at the foot
  is called the oldest. A new one is filled from the cask above it, as far as that can spare.
- The taste of a wood belongs to the vinegar, and travels down the stairs with it.

## What's proved

These hold for every call that returns. That nothing panics is only tested.

- **A transfer takes each harvest in proportion,** to within less than a milliliter, and the shares
  add up to exactly what was taken. That covers bottling, topping up and evaporation.
- **Every milliliter is accounted for.** For each harvest, what was bought equals what's in the
  casks, plus what was bottled, plus what evaporated.
- **No cask exceeds its capacity.** A top-up stops only when the cask is full, or when the one above
  has nothing over its tap.
- **No work in the cellar empties a cask,** and only evaporation takes one below a quarter full.
- **Each batch is graded by its own contents,** and gets the best-paid seal that its score reaches.
  The sums that make up a score, and the money that's paid for it, are only tested.
- **Taking the keys changes neither the cellar nor the purse.** A refused move changes nothing, and
  no cask or wish is bought on credit.

## What's only tested

The order of a year's chores, how the taste of wood travels, scores, prices, orders, wishes, laurels,
ruin and the forecast are tested by examples. A scripted player finishes the century in six different
runs of weather, with 15 to 21 laurels. Nobody has yet shown that all 25 can be won in one game.

**Heavy selling lasts for about twenty years,** and only a trace is left after thirty. These are the
points that the oldest cask is behind, after selling 100 bottles a year in place of 45:

| Greedy years          | When they end | 10 years later | 20 years later | 30 years later |
|-----------------------|--------------:|---------------:|---------------:|---------------:|
| 5, with four casks    |          10.3 |            3.7 |            0.9 |            0.2 |
| 20, with four casks   |          15.4 |            5.2 |            1.2 |            0.1 |
| 5, with eight casks   |           4.5 |            2.2 |            1.3 |            0.5 |

All that the page draws and saves is only tested. Page tests read back its figures and drawings, and
try Undo, two tabs, a damaged save, a phone's screen and random play.

## The code

- site/src/rules/ has the rules, with no vars or views. They build on each other in this order:
  shares, vinegar, cask, cellar, season and house.
- site/src/game.stet has the state. A save is a seed and a list of moves, which are replayed through
  the rules. So a change to prices or scoring also changes the games that people have saved.
- site/src/views/ has the views, with their styles and tests beside them.

The page uses Stet's look, icons, dialog, tabs, tooltips and data_table. It leaves out these parts:

- extra/undo, since dropping the last saved move does the job, and still works after a reload.
- extra/sortable, since casks stand in order of size, and can't be rearranged.
- extra/zoomable, since the whole cellar is always in view, and choosing a cask gives its details.
- toasts, since each result stays on the page, on its card or in the books.
- combobox, since the browser's own select is enough for a list of years or of casks.
