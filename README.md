# The Vinegar Stairs

This is a patient game about a family vinegar house, played on a web page. Five keepers have the
cellar for twenty years each, from 1901 to 2000. Bottles come from the oldest cask at the foot of
the stairs, and each cask is topped up from the one above, so every sale makes the whole cellar
younger.

Each keeper can earn five laurels. Two are for buyers' orders and two are for the family's wishes,
and those tempt you to sell. The fifth is for the cellar that you leave to the heir, and asks you
not to. Too much debt loses the house.

## Starting it

You need Stet, and Node 22.15 or later. Stet's pages are experimental, and this one has been tried
only in Chromium.

    stet run --watch    # serves the game at http://127.0.0.1:8080
    stet prove          # proves the claims
    stet test           # runs the tests, some of which need Chromium

## Your first years

Each autumn, you choose how many bottles to draw and which grapes to buy, and press **Work the
year**. Everyone's first game has the same weather, so it will show just these figures.

1. It's 1901, and you have ₤600. The founder's plan draws 45 bottles, which would leave you ₤952.
   The long view, under the cellar, says that the oldest cask would score 54.6 in 1941.
2. Move **Bottles from the oldest cask** to 100. The purse would gain, but that score falls to 39.2.
   Move it back to 45.
3. An inn will want 70 bottles in 1903, so begin to save for it. Set **Bottles to lay down** to 20,
   and press **Work the year**. It's 1902, with ₤552 in the purse and 20 bottles in the rack.
4. Press **Work the year** again. Now it's 1903, and the inn's order is open.
5. Set **Bottles to lay down** to 0, press **Add 25 from the rack** on the inn's card, and work the
   year. You have ₤1,800 and your first laurel.

After that, buy or replace casks to add new woods. Choose any cask, lot or shelved bottle to see its
harvests. **Work on** skips the years that don't need you, and **How to play** explains the scores.

## The rules

A *move* is working, buying or replacing a cask, adding room to the rack, paying for a wish or
taking the keys. A *batch* is the bottles that one cask gives in one year, which are all alike. The
*books* are the game's record of each year's batches, sales and costs.

### What must always hold

1. A transfer takes each harvest in proportion, to within less than a milliliter, and the shares add
   up to exactly what was taken. That goes for bottling, topping up and evaporation.
2. For each harvest, what was bought equals what's in the casks, plus what was bottled, plus what
   evaporated.
3. No cask exceeds its capacity, and the rack never holds more than its room.
4. A batch is graded by its own contents, whichever cask it came from.
5. Every bottle drawn since 1901 is either in the rack or was sold and paid for exactly once.
6. Nothing ages or evaporates in glass, so a racked bottle keeps the contents and the grade that it
   was bottled with. Laying it down or selling it changes no cask.
7. A replacement gets all the old cask's vinegar, even what's under the tap, with the harvests,
   years in wood and score that it had.
8. Replacing a cask costs exactly the new one's usual price, takes no time, and leaves the rack and
   the shelf alone.
9. Each heir is said to have found the oldest cask at just the score that the parent is said to have
   left, whatever was bought or replaced since.
10. Every save that the game has ever written loads as the same house, but for a corrected score
    found and the name that follows from it. One from before the rack loads with an empty rack.
11. A save with a name that the game doesn't know is never loaded or overwritten without a notice.

### A year's work

- A keeper at work can always work a year. It draws the bottles, tops up every cask from the foot
  upward, adds the must at the top, and then loses a year's evaporation. A top-up stops only when
  the cask is full, or when the one above has nothing over its tap.
- A cask's last quarter is under its tap. Only evaporation takes it lower, and never empties it,
  though a new cask can begin with less.
- The plan draws from the oldest cask, and may also tap one younger cask for that year. A cask that
  can't meet the draw gives the whole bottles that it can, and later years go back to the whole
  draw.
- A year in a cask adds one year in that cask's wood. The taste belongs to the vinegar, and travels
  down the stairs with it.
- Each bottle that's sold earns that year's price for the best seal that its score reaches. Grapes
  are charged for just the must that went in.
- An order counts all the suitable bottles that are sold in one year, whether fresh or racked.

### The cooper

- The stairs hold eight casks, in order of size, and none is ever sold. The one at the foot is
  called the oldest. The cooper makes casks of 10, 15, 25, 40, 60, 80 and 100 liters.
- Only a keeper at work can pay for a cask, room in the rack or a wish, and never on credit.
- An extra cask takes its place by size, and is filled from the cask above as far as that can spare.
  At the top it starts empty.
- Any cask can be replaced, even on full stairs, by one of any wood and size that holds what's in it
  now. The cooper takes the old one away for nothing. The new one has its own tap, loss and taste of
  wood, and isn't topped up until the year's work.
- A replacement stands on the old cask's step, or else on the nearest that keeps the sizes in order.
- The cooper first says where a cask will stand, and draws the forecast with and without it. For a
  replacement, he warns if another cask will become the oldest, even if that's the new one.
- Buying or replacing a cask keeps the plan, but for its tap of a younger cask.

### The rack

- The rack starts empty, with room for 60 bottles. You can add 60 places for ₤600, up to 300.
- The plan says how many of the oldest cask's bottles to lay down, and that number carries over like
  the draw. They become that year's lot, and earn nothing yet. No more are laid down than are drawn,
  or than fit after that year's sales from the rack, and the rest are sold.
- The plan can sell any bottles from earlier lots, for that year only. One button plans to sell
  every lot, and another to sell none. A lot that's asked for more than it has gives what there is.
- If the rack can make up all that a plan lacks for an order, the order's card offers the fewest
  bottles that really fill it: the lowest score first, and then the oldest lot. It allows for the
  fresh bottles that will be laid down, and so not sold, once those sales have made room.
- A lot shows the harvests and tasting of its whole batch. The shelf shows when each batch's bottles
  sold, and for what.

### The family

- Once the keys are offered, the next in line can take them. The heir gets the very cellar and purse
  that the parent was judged on, and the rack with its room.
- The rack counts neither toward the cellar's laurel nor with the bank.
- A farewell counts as sold only what that keeper sold. Elvira's says that she found the oldest cask
  at the score that the game began with.

### The page

- The long view shows where the plan leads the oldest cask. It also gives the purse when this
  keeper's time ends, or else the year in which the bank sells the house. It keeps to this plan,
  assumes fair weather after this year, counts the orders that the plan would fill, and buys no
  casks, room or wishes.
- **Work on** stops when something needs you. That includes a rack that's full after a year and
  wasn't before it, and a change of prices while the rack holds any bottle.
- A draw that falls short reads like "19 of 100". For the rest of that year, its slider goes
  anywhere from 0 up to what was asked, and always as far as last year's. So does the one for laying
  down.
- On a touch screen, a tap or a sideways drag moves a slider. A swipe that scrolls leaves the plan
  alone, even if it starts on one.
- In a wide window, the plan stays in view beside the cellar. One that's taller than the window
  first scrolls far enough to show its buttons.

### Saves, Undo and tabs

- The game is saved in the browser at each move. A plan that hasn't been worked isn't saved, and
  Stet's guide says that a browser which is killed can lose a minute of saves.
- Undo takes back any move, as far as the day that the keeper took the keys.
- Tabs share one game. When one changes it, the others withdraw any open question, replacement or
  tasting, but "Buy a cask" stays open so long as a cask can still be added. A choice that's made in
  a tab which has fallen behind is dropped, even a new game.
- A saved move that the rules refuse, such as buying 37 liters, is skipped with a notice, and the
  rest of the save loads.
- A save can't be read at all if it's cut short, has a number outside its range, such as 5 liters,
  or has an unknown name anywhere in it. The page says so, and starts a new game. The next move
  keeps the old text under `vinegar-stairs.unread`, but the page has no way to bring it back.
- If the save becomes unreadable while a tab is open, that tab gives the same notice but keeps the
  house that it has. If it hadn't heard, it drops its next move and gives the notice then.
- Damage that leaves a possible save can't be noticed, such as a changed digit, or a move or an
  optional field that's gone whole. It loads as the house that it now describes.
- A tab with an older version of the game can overwrite a newer save. A version from before the rack
  would sell the bottles that were laid down, and can't read a save that has added room. One from
  before replacements can't read a save that has one.

### Limits

- Rounding can put a batch's score a few tenths off its cask's, and now and then across a seal's
  line. The plan shows the batch's grade.
- A harvest's last milliliters stay for good, since a share of the oldest that's under half a
  milliliter rounds to nothing. Under the founder's plan, 8 ml of 1876 is in the casks from 1941 to
  the end, where exact shares would leave under 1 ml by 1941. The ending quotes such a trace.
- The cellar's laurel goes by the casks that the heir gets. So replacing a drained cask with a small
  one can make the cellar full enough.
- All 25 laurels can be won in the first game's weather. In other weather, that may not be possible.
- Heavy selling lowers the quality for about twenty years, and only a trace is left after thirty.
  These are the points that the oldest cask is behind, after selling 100 bottles a year and not 45:

| Greedy years          | When they end | 10 years later | 20 years later | 30 years later |
|-----------------------|--------------:|---------------:|---------------:|---------------:|
| 5, with four casks    |          10.3 |            3.7 |            0.9 |            0.2 |
| 20, with four casks   |          15.4 |            5.2 |            1.2 |            0.1 |
| 5, with eight casks   |           4.5 |            2.2 |            1.3 |            0.5 |

## What's proved

The proofs are about the game's rules, and not about what's on the screen. They cover any move that
finishes, in any house. They take as given each wood's loss and strength, the seals, the cooper's
sizes, every price and the years in which it applies, and the weather with the stars that it gives.

- Rules 1 to 9 of those that must always hold are proved.
- So are the order of a year's work, the bottles that it draws and each cask's level, to the
  milliliter. Each batch is a fair sample of its cask as the year began, and no cask is emptied or
  drawn below its tap.
- Years in wood move in proportion, but for rounding, and no transfer makes or loses any.
- A batch's age, stars and points are those that "How to play" describes. No score is under 0 or
  over 100, and no blend passes for older than its oldest harvest.
- The books record the very vinegar that was bottled, and each milliliter is counted under the right
  heading. Sales and grapes are priced as the rules say, and a year changes the purse by exactly the
  income and costs in its books.
- A year sells from the rack and lays down just the bottles that the rules say.
- An extra cask and a replacement each stand and are filled as the rules say, and change no other
  cask but the one that fills an extra. A ninth cask is refused, and so is a size that isn't made.
- Work, a replacement, more room and the keys are each allowed just when the rules say. A cask, room
  or a wish costs its price and leaves no debt, and a wish is recorded. The heir gets what was left.
- Only work makes time pass, writes in the books or moves a bottle into or out of the rack, and only
  adding room changes the rack's size. No move changes an earlier year in the books, and a refused
  move changes nothing.

## What's only tested

- **The page** is only tested. That means every figure and picture on it, the reckoning and the
  forecasts among them, and that each control makes the move or the plan that you chose. The
  animation is proved to go in the year's order, but not to match it to the milliliter. The tests
  read the page back, play the example above and play at random. They try two tabs, short windows, a
  phone's screen and a rack of 99 lots. Touch is Chromium's emulation, and not a real phone.
- **Saving, loading and Undo** are only tested, and so are rules 10 and 11. Five fixed saves must
  load as the houses that were recorded for them, and a strange name is tried at each place in a
  save. The compiler checks that only `game.save` writes to storage, but not that it spares another
  tab's moves.
- **Orders, the household, interest and the end of a keeper's time** are tested by examples, which
  try both sides of each order's terms, of the bank's limit and of the cellar's laurel. The end of a
  keeper's time takes in when it comes, the laurels, the keeper's name, the count of bottles sold
  and the score that Elvira found. Examples also show that an extra cask or a wish is allowed when
  the keeper can afford it.
- **Work on, and which parts of a plan carry over,** are tested in generated games, though each year
  that's worked is covered by the proofs. Such games also check that no hope is met twice and that
  each year has one lot, in order. They compare the rack, an order's offer and a replacement with
  plain models that go one bottle or one step at a time.
- **The game's balance** is tested by a scripted player, who finishes the century in six runs of
  weather with 15 to 21 laurels, and by a saved game that wins all 25.
- **That no move stops with an internal error** is only tested. Where it isn't proved, the game
  checks as it runs that a cask which is named exists, and that a draw asks for no more than there
  is.

## The code

- site/src/rules/ has the rules, with no vars or views. They build on each other in this order:
  shares, vinegar, cask, cellar, season, batches, books, rack and house.
- The proofs' own files there are never run. house_spec says what each move promises, year_spec what
  a year has to do, year_promises what follows from that, and rack_spec where the bottles go.
- site/src/game.stet has the state. A save is a seed and a list of moves, which are replayed through
  the rules, so a change to prices or scoring would change people's games. The fixed saves in
  site/src/rules/saves/ are there to catch that. If one fails, mend the rules, and don't record it
  again.
- site/src/views/ has the views, with their styles beside them.
- Tests lie beside what they test, but for two_tabs.tests and damaged_saves.tests in site/src/.
  Their shared helpers are houses.tests and players.tests in rules/, and games.tests and
  controls.tests in views/.

The page uses Stet's look, icons, dialog, tabs, tooltips and data_table. It leaves out these parts:

- extra/undo isn't needed, since dropping the last saved move does the job, even after a reload.
- widgets/range_slider has two thumbs, and each of the plan's sliders needs one.
- extra/sortable doesn't fit, since casks stand in order of size and can't be rearranged.
- extra/zoomable isn't needed, since the whole cellar is always in view.
- data_table isn't used for the rack's lots, which are bottles to choose and sliders in the plan.
- toasts aren't needed, since each result stays on the page, on its card or in the books.
- combobox isn't needed, since the browser's own select is enough for a list of years or of casks.
