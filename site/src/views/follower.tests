import test_tabs { css, open_tab }
import ./games

with test_tabs

test "a harvest can be followed down the stairs and into the bottles" {
  tab = games.open_in(1902)
  tab.set_reduced_motion(true)
  tab.type("Follow a harvest", "Harvest of 1901")
  expect tab.is_visible("10,913 ml of 11,250 remains")
  for casks in 1..=4 {
    expect (tab.count(css(".barrel .followed")), tab.count(css(".shelf .followed"))) == (casks, 0)
    tab.click("Work the year")
  }

  expect (tab.count(css(".shelf .followed")), tab.count(css(".trace"))) == (1, 4)
}

test "undoing the harvest that is being followed stops following it" {
  tab = open_tab("/")
  tab.click("Work the year")
  tab.type("Follow a harvest", "Harvest of 1901")
  tab.click("Undo")
  expect tab.count(css(".remainder")) == 0 and tab.value("Follow a harvest") == ""
}

test "a harvest that was followed in one game isn't followed in the next" {
  tab = games.open_in(1902)
  tab.type("Follow a harvest", "Harvest of 1901")
  for button in ["New game", "Begin again", "Work the year"] { tab.click(button) }
  expect tab.value("Follow a harvest") == ""
}

test "a year that bought no must has no harvest to follow" {
  tab = games.open_after(games.stripping(1914))
  offered = [1911, 1912].map(year => tab.count(css(".under-stairs option[value='{year - 1876}']")))
  expect offered == [1, 0]
}
