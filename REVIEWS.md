# Reviews

## 2027-01-08, at 6b0c573

One bug, in a farewell. No vinegar, bottle or lira was found to go astray.

### What was tried

All of it was on the built page, in Chromium.

- 36 random games, some of them to 2001, were played through the controls beside a separate model of
  the rules. They had some 2,400 years, 280 replacements, 130 extra casks and 350 Undos, with taps,
  lots and reloads. The purse, scores, ledger totals, lots, long view and cooper's forecasts always
  agreed.
- Replacing a cask with the largest size, moving an empty cask to the foot, stripping the cellar
  before a handover, and selling lots out of order.
- Double presses, the cooper on a phone's screen, two tabs, full storage (the page says so), and
  saves that are cut short or name a cask that isn't there.
- The five fixed saves from before replacements, which show the same figures in this build and the
  one before it.
- Speed in 1997: the page loads in half a second, and no press that was timed took 0.2 s.

### Bugs

**1. Buying a cask in a keeper's first year can falsify the score that they "found", and their name.**

Input, from the first game:

1. Work the founder's plan until 1912. Set the draw to 100, and work each year from 1912 to 1920 with
   the must at 0. Elvira's farewell says that she left the oldest cask at 56.7.
2. Give Tullio the keys. In 1921, buy a 10 L chestnut and choose River plain grapes.
3. Work each year until 1941.

Right answer: "Tullio found the oldest cask at 56.7 points", and "Tullio the Thirsty", since he left
it at 41.1. README.md says that a farewell gives the score as the keeper found it, and that the heir
gets the very cellar that the parent left. If he buys the same cask in 1922, the page says just that,
with the same bottles, final score and purse.

The page said: "Tullio the Caretaker", and "Tullio found the oldest cask at 0.0 points, sold 1,035
bottles, and left it at 41.1". "The family" shows this directly under Elvira's 56.7. In seven cellars
that hadn't been stripped, buying a 10 L cask in 1921 left the score right.

### For the owner to decide

- **A tab with an older build can erase a replacement.** README.md says that such a build can't read
  the save, but not that it goes on to overwrite it. With a tab from before replacements (2f6a41d)
  open at 1911, a cask was replaced in a current tab. The old tab said "Your saved game couldn't be
  read, so this is a new one", but still showed 1911. **Work the year** there took both tabs to 1912
  without the replacement, and the current tab gave no notice. The lost save is under
  `vinegar-stairs.unread`, but the page has no way to bring it back.
- **The draw can't be changed while the oldest cask has no bottle to spare.** After step 1 above,
  Tullio's plan reads "0 of 100", and "Later years will draw up to 100, unless you change the draw".
  But the slider runs from 0 to 0. So that year, **Work on** and the forecasts can only use 100.
- **Only a replacement warns that the oldest cask will change.** In step 2, the extra cask becomes an
  oldest cask that's empty. The cooper says only that the one above "can spare nothing for it now".
- **Only an extra cask warns of the must that it needs.** In 1901, replace the mulberry with a 100 L
  chestnut. The cooper says nothing of must, but the plan then buys ₤1,894 of grapes, which would lose
  the house that year. The reckoning does warn of that, and Undo works.
- **"Replace a cask" opens with the focus ring on cask 1,** though the oldest cask is the one chosen.

README.md's gap between a batch's seal and its cask's did little harm. In the model it came up once in
9,720 years of steady plans, in the player's favor. The owner has already settled the limits on
rounding, heavy selling and unworked plans.

## 2027-01-08, a second review, at 3cf3b82

One small bug, which takes a save that was damaged from outside. Nothing new went wrong in ordinary
play. The code is the same as in the review above, so that one's bug is still open.

### What was tried

All of it was on the built page, in Chromium.

- The ticket's seven cases, by their main figures.
- 18 random games, with some 900 years, checking that the page agrees with itself: sliders with their
  readings, the reckoning with the plan and the picture, and the plan before a year with the plan after
  its Undo. In some 670 tastings, the harvests, shares, age, points and bottles sold all added up.
  Nine offers from the rack filled their orders, and 37 presses of **Work on** matched single years.
- Batches of one bottle, in 104 cellars. None scored more than 0.3 off its cask, as README.md says.
- Playing on while storage is full or blocked, and then with room again, which saves every move.
  Leaving the page and coming Back, also after another tab's move. Changing a letter in each word of
  a save, and saves with odd seeds, taps and lots.
- Sorting and paging the ledger, following a harvest through Undo, holding Enter on a question, double
  clicks that land behind the cooper, touch, windows from 320 to 1,920 pixels wide, and a slow processor.

### Bugs

**1. A save with a damaged field name can load as another house, with no notice.**

Input: put this under `vinegar-stairs`, and reload. It gives 1906, with ₤1,838 and 25 bottles racked.

    {"seed":4,"moves":[{"work":[{"bottles":45,"grapes":"hillside","lay_down":5},5]}]}

Then change `moves` to `movez`, or `lay_down` to `lay_dowz`, and reload.

Right answer: README.md says that a damaged save "can't be read at all", that the page says so, and
that its text is kept under `vinegar-stairs.unread`. With `bottlez`, that's what happens.

The page gave no notice for either. With `movez` it showed a new game in 1901. With `lay_dowz` it
showed 1906 with ₤2,338 and an empty rack. Damage to `seed`, `most_must`, `tap` or `from_rack` goes
unreported too. The next move overwrites the save. In the two cases above, the old text was then under
`vinegar-stairs.replaced`, which README.md doesn't mention. No way was found to cause this by playing.

### For the owner to decide

- **A smaller cask can buy the cellar's laurel for a stripped cellar.** In 1901, buy a 15 L cherry and
  set the draw to 35. Work each year to 1921, with the must at 0 from 1917. The cellar is 68% full, and
  Elvira misses the laurel. But if she replaces the 60 L oak with a 40 L chestnut in 1920, for ₤300,
  it's 78% full, and she earns it without adding a drop. She leaves ₤4,412, against ₤3,656 if she had
  bought the must. legacy.stet says that the 75% is there to deny the laurel to a stripped cellar.
- **On a touch screen, scrolling can change the plan.** A swipe upward that began on the draw's slider
  scrolled the page, and also took the draw from 45 to 77, which carries over to later years. Scrolling
  the list of lots, which is full of sliders, planned to sell 2 of the lot of 1903. A bare slider in
  Chromium does the same. This was emulated touch, and not a real phone.
- **In a short window, the plan's buttons can stay below the edge.** At 1366 by 650, load
  saves/unfinished.json and tap a younger cask. The plan stays put as the page scrolls, with the words
  **Work the year** out of sight, and the button isn't whole until 1,100 of the 1,426 pixels are scrolled.
- **"Buy a cask" stays open when another tab begins a new game,** and then offers its cask to the new
  house. README.md says that the other tabs withdraw any open question.
