# Reviews

## 2027-01-08, at 6b0c573

One bug, in a farewell. No vinegar, bottle or lira was found to go astray.

### What was tried

All of it was on the built page, in Chromium.

- 36 random games, some of them to 2001, were played through the controls beside a separate model of
  the rules. They had some 2,400 years, 280 replacements, 130 extra casks and 350 Undos, with taps,
  lots and reloads. The purse, scores, ledger totals, lots, long view and cooper's forecasts always
  agreed.
- Replacing a cask with the largest size, moving an empty cask to the foot, stripping the cellar
  before a handover, and selling lots out of order.
- Double presses, the cooper on a phone's screen, two tabs, full storage (the page says so), and
  saves that are cut short or name a cask that isn't there.
- The five fixed saves from before replacements, which show the same figures in this build and the
  one before it.
- Speed in 1997: the page loads in half a second, and no press that was timed took 0.2 s.

### Bugs

**1. Buying a cask in a keeper's first year can falsify the score that they "found", and their name.**

Input, from the first game:

1. Work the founder's plan until 1912. Set the draw to 100, and work each year from 1912 to 1920 with
   the must at 0. Elvira's farewell says that she left the oldest cask at 56.7.
2. Give Tullio the keys. In 1921, buy a 10 L chestnut and choose River plain grapes.
3. Work each year until 1941.

Right answer: "Tullio found the oldest cask at 56.7 points", and "Tullio the Thirsty", since he left
it at 41.1. README.md says that a farewell gives the score as the keeper found it, and that the heir
gets the very cellar that the parent left. If he buys the same cask in 1922, the page says just that,
with the same bottles, final score and purse.

The page said: "Tullio the Caretaker", and "Tullio found the oldest cask at 0.0 points, sold 1,035
bottles, and left it at 41.1". "The family" shows this directly under Elvira's 56.7. In seven cellars
that hadn't been stripped, buying a 10 L cask in 1921 left the score right.

### For the owner to decide

- **A tab with an older build can erase a replacement.** README.md says that such a build can't read
  the save, but not that it goes on to overwrite it. With a tab from before replacements (2f6a41d)
  open at 1911, a cask was replaced in a current tab. The old tab said "Your saved game couldn't be
  read, so this is a new one", but still showed 1911. **Work the year** there took both tabs to 1912
  without the replacement, and the current tab gave no notice. The lost save is under
  `vinegar-stairs.unread`, but the page has no way to bring it back.
- **The draw can't be changed while the oldest cask has no bottle to spare.** After step 1 above,
  Tullio's plan reads "0 of 100", and "Later years will draw up to 100, unless you change the draw".
  But the slider runs from 0 to 0. So that year, **Work on** and the forecasts can only use 100.
- **Only a replacement warns that the oldest cask will change.** In step 2, the extra cask becomes an
  oldest cask that's empty. The cooper says only that the one above "can spare nothing for it now".
- **Only an extra cask warns of the must that it needs.** In 1901, replace the mulberry with a 100 L
  chestnut. The cooper says nothing of must, but the plan then buys ₤1,894 of grapes, which would lose
  the house that year. The reckoning does warn of that, and Undo works.
- **"Replace a cask" opens with the focus ring on cask 1,** though the oldest cask is the one chosen.

README.md's gap between a batch's seal and its cask's did little harm. In the model it came up once in
9,720 years of steady plans, in the player's favor. The owner has already settled the limits on
rounding, heavy selling and unworked plans.
