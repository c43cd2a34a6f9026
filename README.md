# The Vinegar Stairs

A patient game about a family vinegar house, drawn in HTML and SVG. Five keepers have the cellar
for twenty years each, from 1901 to 2000. Bottles come from the oldest cask at the foot of the
stairs, each cask is topped up from the one above, and so every sale makes the whole cellar younger.

It's written in Stet, whose pages are experimental. It has been tried only in Chromium.

    stet run --watch    # serves it at http://127.0.0.1:8080, with Node 22.15 or later
    stet prove          # proves the claims
    stet test           # runs the tests, some of which need Chromium

## Playing

Each autumn, choose how many bottles to draw and which grapes to buy, and press **Work the year**.
The long view shows where that plan leads, for the oldest cask and for the purse. Buy or replace
casks to add new woods, and choose any cask, lot or shelved bottle to see its harvests. Each keeper
can earn five laurels: two for buyers' orders, two for the family's wishes, and one for the cellar
that's left to the heir. The first four tempt you to sell, and the last asks you not to. Too much
debt loses the house.

A farewell says that the keeper found the oldest cask at just the score that the parent left, or for
Elvira the one that the game began with, whatever was bought or replaced since.

In a wide window, the plan stays in view beside the cellar. One that's taller than the window first
scrolls far enough to show its buttons.

On a touch screen, a swipe that scrolls leaves the plan alone, even if it starts on a slider. A tap on
a slider or a sideways drag moves it.

The game is saved in the browser. Undo goes back as far as the day that the keeper took the keys.
Tabs share one game. If one of them changes it, the others withdraw any open question or tasting,
and a choice that's made in a tab which has fallen behind is dropped, even a new game. But "Buy a
cask" stays open after another tab's move, so long as a cask can still be added.

Three things must always hold:

- Each heir is said to have found the oldest cask at just the score that the parent is said to have
  left.
- Every save that the game has ever written loads as the same house, but for a corrected score found
  and the name that follows from it.
- A save with a name that the game doesn't know is never loaded or overwritten without a notice.

## Replacing a cask

- **The price.** A keeper at work can replace any cask with one in any of the cooper's woods and
  sizes, even on full stairs. It costs the new cask's usual price, and is never on credit. The cooper
  takes the old one away for nothing.
- **The vinegar** is all poured across, with what lies under the tap. The new cask isn't topped up
  until the year's work, and has its own tap, loss and taste of wood.
- **It has to fit.** A cask that's too small for what the old one holds now is refused, since no cask
  may exceed its capacity and no milliliter may be lost. A smaller one that holds it all is allowed.
- **Its place** is the old one's step, or else the nearest that keeps the stairs in order of size.
- **The cooper** first says where it will stand, and draws the forecast with and without it. He warns
  if another cask will become the oldest, whether that's the one above or the new one itself.
- **The plan** is kept, but for its tap of a younger cask. Undo takes the replacement back.

Two things must always hold:

- Just after a replacement, the vinegar that was poured across has the harvests, years in wood and
  score that it had before.
- Replacing a cask costs exactly its price, takes no time, and leaves the rack and the shelf alone.

## The rack

- **Room.** It starts empty, with room for 60 bottles. A keeper at work can add 60 places for ₤600,
  up to 300, and never on credit.
- **Laying down.** The plan says how many of the oldest cask's bottles to lay down. They become that
  year's lot, and earn nothing yet. No more are laid down than are drawn, or than fit after this
  year's sales from the rack, and the rest are sold. The number carries over, like the draw.
- **In glass,** nothing ages or evaporates. A lot shows the harvests and tasting of its whole batch.
- **Selling.** The plan can sell any bottles from earlier lots, for this year only, at this year's
  price for each seal. One button plans to sell every lot, and another to sell none. The shelf shows
  when and for what each batch's bottles sold.
- **Orders** count all the suitable bottles that are sold in one year, fresh or racked. If the rack
  can make up all that a plan lacks, the order's card offers to add just those bottles: the lowest
  score first, and then the oldest lot.
- **The family.** The heir inherits the rack and its room. It counts neither toward the cellar's
  laurel nor with the bank. A farewell counts as sold only what that keeper sold.
- **Work on** also stops when the rack has just become full and, while it holds any bottle, when
  prices change.
- **The long view** gives the purse when this keeper's time ends, or else the year in which the bank
  sells the house. It keeps to this plan, assumes fair weather after this year, counts the orders
  that the plan would fill, and buys no casks, room or wishes.

Three things must always hold:

- Every bottle drawn since 1901 is either in the rack or was sold and paid for exactly once, and the
  rack never holds more than its room.
- A racked bottle keeps the contents and grade that it was bottled with, and laying it down or
  selling it changes no cask.
- Every save from before the rack loads with an empty rack.

## Limits

- **A harvest's last milliliters stay for good.** A share under half a milliliter of the oldest
  harvest always rounds to nothing. Under the founder's plan, 8 ml of 1876 is in the casks from 1941
  to the end, where exact shares would leave under 1 ml by 1941. The ending quotes such a trace.
- **Heavy selling lowers the quality for about twenty years,** by the table below, and no longer.
- **A crash or a reload can lose a little.** Stet's guide says that a browser which is killed can
  lose a minute of saves. A plan that hasn't been worked isn't saved at all.
- **A build from before the rack can't load a game that has used it.** It would sell the bottles that
  were laid down, and can't read a save that has added room. Nor can a build from before
  replacements read a save that has one.
- **A tab with an older version can overwrite a newer save.** If it couldn't read that save, the text
  is kept under `vinegar-stairs.unread`, but the page has no way to bring it back.
- **Damage that leaves a possible save can't be noticed,** such as a changed digit, or a move or an
  optional field that's gone whole. It loads as the house that it now describes.
- **The cellar's laurel goes by the casks that the heir gets,** even if one was just made smaller. So
  replacing a drained cask with a small one can make the cellar full enough.

## Where the brief was silent

- A cask's last quarter is under its tap. Only evaporation takes it lower, though a large new cask
  can begin with less.
- If the oldest cask can't meet the draw, it gives what it can, and the page reads "19 of 100".
  Later years go back to the whole draw. For the rest of that year, the slider goes anywhere from 0
  up to that draw, and always as far as last year's. So does the one for the bottles to lay down.
- One younger cask may also be tapped each year, which is how a bottle can come from any cask.
- A year's bottles from one cask are drawn as one batch, and are all alike. The batch is what's
  graded, so rounding can put its score a few tenths off its cask's, and now and then across a
  seal's line. The plan shows the batch's grade.
- Selling from a crowded rack makes room, so more fresh bottles are laid down, and those no longer
  count toward an order. The card's offer allows for that: it's the fewest that really fill the order.
- The rack has "just become full" if it's full after a year and wasn't before it. A year that sells
  from a full rack and fills it again doesn't stop **Work on**.
- A saved plan that asks a lot for more than it has gets what there is, as with a cask.
- The stairs hold eight casks, in order of size, and none is ever sold. The one at the foot is called
  the oldest. An extra one is filled from the cask above it, as far as that can spare.
- The taste of a wood belongs to the vinegar, and travels down the stairs with it.
- The cooper makes casks of 10, 15, 25, 40, 60, 80 and 100 liters. A saved move that the rules refuse,
  such as one that buys 37 liters, is skipped with a notice, and the rest of the save loads.
- A save can't be read at all if it's cut short, has a number outside its range, such as 5 liters, or
  has a name anywhere in it that the game has never written. The page says so and starts a new game.
  The next move keeps the old text under `vinegar-stairs.unread`. A save that only lacks what later
  versions added still loads.
- If the save becomes unreadable while a tab is open, that tab gives the same notice, but keeps the
  house that it has. If it hadn't heard, its next move is dropped, and it gives the notice then.

## What's proved

The proofs are about the game's rules, and not about what's on the screen. A *move* is working,
buying or replacing a cask, adding room, paying for a wish or taking the keys. The *books* are the
game's own record of each year's batches, sales and costs.

**The vinegar**

- **A transfer takes each harvest in proportion,** to within less than a milliliter, and the shares
  add up to exactly what was taken. That covers bottling, topping up and evaporation.
- **Years in wood travel with the vinegar,** in proportion but for rounding, and no transfer makes or
  loses any. A year in a cask adds one year, in that cask's wood alone.
- **Every milliliter is accounted for.** For each harvest, what was bought equals what's in the
  casks, plus what was bottled, plus what evaporated. Each amount is counted under the right heading,
  and buying or replacing a cask changes none of those totals.
- **No cask exceeds its capacity.** A top-up stops only when the cask is full, or when the one above
  has nothing over its tap.
- **A year's work never empties a cask,** and only evaporation takes one below a quarter full. A new
  cask can begin with less.

**A year's work**

- **It goes in order:** bottling, topping up every cask from the foot upward, adding the must, and one
  year's evaporation. Each cask ends at the level that the plan calls for, to the milliliter.
- **It draws the bottles that the plan asks for,** or else as many whole ones as are over the tap.
  Each batch is a fair sample of its cask as the year began.
- **The books record the very vinegar that was bottled,** and no move changes an earlier year in them.
- **Each batch is graded by its own contents.** Its age, stars and points are those that "How to play"
  describes. No score is under 0 or over 100, and no blend passes for older than its oldest harvest.
- **The money adds up.** Each bottle that's sold earns that year's price for the best seal that its
  score reaches. Grapes are charged for just the must that went in. The purse changes by exactly the
  income and costs in that year's books.

**The rack**

- **Every bottle drawn since 1901 is in the rack or was sold exactly once,** with the contents and the
  grade that it was bottled with. The rack never holds more than its room.
- **A year sells from each lot what the plan asks, or else all that it has.** It then lays down as
  many of the oldest cask's bottles as are asked for, drawn and fit, and sells the rest. None of this
  changes a cask, and no other move takes a bottle in or out.
- **Room is 60 places for ₤600, up to 300.** It's allowed just when the keeper is at work and has the
  money, and no other move changes it.

**The cooper**

- **An extra cask costs its price, and takes its place by size.** It's filled from the cask above, as
  far as that can spare, or starts empty at the top. No other cask changes. A ninth is refused, and so
  is a size that the cooper doesn't make.
- **A replacement has all the old cask's vinegar,** with the same harvests, years in wood and score.
  It stands as near the old step as the order of sizes allows. The other casks keep their contents
  and their order.
- **A replacement costs exactly its price,** and leaves the rack alone. It's allowed just when the
  keeper is at work and has the money, and the new cask is in one of the cooper's sizes and holds the
  vinegar.

**The family**

- **The heir gets the very cellar and purse that the parent was judged on,** and the rack as it was
  left. Once the keys are offered, the next in line can take them.
- **Each heir is recorded as finding the oldest cask at the score that the parent left.**
- **Only work makes time pass or writes in the books,** and a keeper at work is never refused a year.
- **No cask or wish is bought on credit.** A wish costs its price, and is recorded.
- **A refused move changes nothing.**

### Where the proofs stop

They take these as given: each wood's loss and strength, the seals, the cooper's sizes, every price
and the years in which it applies, and the weather with the stars that it gives.

These are only tested:

- **The page.** That means every figure and picture on it, the reckoning and the forecasts among
  them, and that each control makes the move or the plan that you chose. The animation is proved to go
  in the year's order, but not to match it to the milliliter.
- **Saving, loading and Undo.** The compiler checks that only `game.save` writes to storage, but not
  that it spares another tab's moves.
- **Which orders a year fills,** and what the household and the interest cost.
- **How a keeper's time ends:** when it does, the laurels, the keeper's name, the farewell's count of
  bottles sold, and the score that Elvira found.
- **That an extra cask or a wish is allowed** when the keeper can afford it.
- **Which parts of a plan carry over,** how many years **Work on** works, and that it does nothing
  but work them. Each of those years is covered by the proofs.
- **That each year has one lot,** and that the lots stand in order.
- **That no move stops with an internal error** (a panic). The proofs cover only moves that finish.

Where it isn't proved, the game checks as it runs that a cask which is named exists, and that a draw
asks for no more than there is. A save's numbers are checked against their ranges as it's read.

## What's only tested

Prices, orders, wishes, laurels, ruin and the long view are tested by examples, which try both sides
of each order's terms, of the bank's limit and of the cellar's laurel. Generated games check that no
hope is met twice, that the purse agrees with the books, and that **Work on** skips no year that needs
the keeper. A scripted player finishes the century in six different runs of weather, with 15 to 21
laurels. saves/every_laurel.json wins all 25 in the first game's weather. In other weather, that may
not be possible.

Generated games also compare the rack with a plain pile of single bottles, and an order's offer with
adding one bottle at a time until the order is filled. They compare a replacement with moving the new
cask one step at a time. The cooper's words, warning and forecast are tested on the page.

**A saved game goes on loading as the same house.** site/src/rules/saves/ has five fixed saves, each
beside a record of its house: every year's books, and every cask's harvests and woods. Three are from
before the rack, and between them use every wood, size, vineyard, seal, order and wish. The fourth
uses the rack, and the fifth replaces casks. If one fails, people's games have changed too, so mend
the rules and don't record it again.

**Heavy selling lasts for about twenty years,** and only a trace is left after thirty. These are the
points that the oldest cask is behind, after selling 100 bottles a year in place of 45:

| Greedy years          | When they end | 10 years later | 20 years later | 30 years later |
|-----------------------|--------------:|---------------:|---------------:|---------------:|
| 5, with four casks    |          10.3 |            3.7 |            0.9 |            0.2 |
| 20, with four casks   |          15.4 |            5.2 |            1.2 |            0.1 |
| 5, with eight casks   |           4.5 |            2.2 |            1.3 |            0.5 |

Page tests read back the page's figures and drawings. They try Undo, two tabs, a tab that has missed
another's move, a fixed save, a strange name at each place in a save, a phone's screen, short windows,
a rack of 99 lots and random play. They swipe from each kind of slider, with Chromium's emulated touch
and not on a real phone. In drawn games, they compare what the daybook and the cooper say with what
then happens, and move the sliders of a plan that falls short.

## The code

- site/src/rules/ has the rules, with no vars or views. They build on each other in this order:
  shares, vinegar, cask, cellar, season, batches, books, rack and house. year_spec says what a year
  has to do, year_promises what follows from that, and rack_spec where its bottles have to go. None
  of those three is ever run.
- site/src/game.stet has the state. A save is a seed and a list of moves, which are replayed through
  the rules. So a change to prices or scoring would change the games that people have saved, which
  the fixed saves are there to catch.
- site/src/views/ has the views, with their styles and tests beside them.

The page uses Stet's look, icons, dialog, tabs, tooltips and data_table. It leaves out these parts:

- extra/undo, since dropping the last saved move does the job, and still works after a reload.
- widgets/range_slider, since it has two thumbs, and each of the plan's sliders needs one.
- extra/sortable, since casks stand in order of size, and can't be rearranged.
- extra/zoomable, since the whole cellar is always in view, and choosing a cask gives its details.
- data_table for the rack's lots, which are bottles to choose and sliders in the plan, and no table.
- toasts, since each result stays on the page, on its card or in the books.
- combobox, since the browser's own select is enough for a list of years or of casks.
