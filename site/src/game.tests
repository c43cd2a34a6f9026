import json
import test_tabs { css }
import ./rules/season { Tap }
import ./views/controls { draw, from_lot, lay_down, must, tap_the_oak }
import ./views/games

with test_tabs

// Every way to change the game: a year in which it's offered, and the buttons to press.
const changes: List<(Int, List<Text>)> = [
  (1901, ["Work the year"]),
  (1901, ["Work on to 1903"]),
  (1901, ["Buy a cask", "Buy for ₤315"]),
  (1901, ["Replace a cask", "Replace for ₤315"]),
  (1901, ["Add 60 places for ₤600"]),
  (1907, ["Pay ₤800"]),
  (1902, ["Undo"]),
  (1921, ["Give Tullio the keys", "Hand it on"]),
  (1902, ["New game", "Begin again"]),
]

test "a choice that was made about one game never changes another" {
  (year, buttons) = changes[each(0..changes.size)]
  tab = games.open_in(year)
  theirs = json.encode(Saved { ..games.saved_by(tab), seed: 2 })
  for button in buttons[..buttons.size - 1] { tab.click(button) }
  last = buttons[buttons.size - 1]
  expect tab.is_visible(last)

  // A tab that hears of their game shows it at once. Only an open question is about the old one.
  is_heard = last is "Hand it on" | "Begin again" and each(false, true)
  tab.store(:local, "vinegar-stairs", theirs, is_heard: is_heard)
  if tab.is_visible(last) { tab.click(last) }
  expect tab.stored(:local, "vinegar-stairs") == theirs
}

test "a new game replaces a damaged save, whose text is kept" {
  tab = games.open_save("not a save")
  tab.click("New game")
  tab.click("Begin again")
  expect games.saved_by(tab).moves.is_empty() and games.saved_by(tab) != Saved {}
  expect tab.stored(:local, "vinegar-stairs.unread") == "not a save"
}

test "taking back a cask keeps the planned draw, but takes out a tap whose cask may have moved" {
  tab = games.open_in(1901)
  tab.type(draw, "12")
  for button in ["Buy a cask", "Buy for ₤315"] { tab.click(button) }
  tab.type("Tap a younger cask", "Also tap the 25 L chestnut (Kitchen)")
  tab.click("Undo")
  expect tab.value(draw) == "12"
  expect tab.value("Tap a younger cask") == ""
}

test "whatever is done and then undone, the plan is as it was" {
  tab = games.open_in(1907)
  tab.type(draw, "12")
  tab.type("Tap a younger cask", "Also tap the 25 L chestnut (Kitchen)")
  tab.click(css("input[value=old_vines]"))
  tab.type(must, "3")

  steps: List<List<Text>> = [["Work the year"], ["Pay ₤800"], ["Buy a cask", "Buy for ₤315"]]
  done: List<Size> = each([0], [1], [2], [0, 1], [1, 0], [0, 2], [2, 0])
  for step in done {
    for button in steps[step] { tab.click(button) }
  }

  for _ in done { tab.click("Undo") }
  tab.click("Work the year")

  // Buying a cask takes out that year's tap, since it moves the others.
  tap: Tap? = if done[0] == 2 { none } else { Tap { at: 2, bottles: 20 } }
  expect games.saved_by(tab).moves[6..]
    == [Move.work(Plan { bottles: 12, grapes: :old_vines, most_must: 3, tap }, 1)]
}

test "nothing that was chosen in a game shows once that game has gone, or if it comes back" {
  tab = games.open_after([:work(season.founders_plan, 1), :buy_cask(:cherry, 15)])
  ours = json.encode(games.saved_by(tab))
  choice =
    each("Taste cask 5, the 15 L mulberry", "Red seal of 1901", "Buy a cask", "Follow a harvest")
  if choice == "Follow a harvest" { tab.type(choice, "Harvest of 1901") } else { tab.click(choice) }
  chosen = css("dialog, .remainder")
  expect tab.count(chosen) == 1

  // This house bought nothing, sold nothing and was ruined.
  idle = Move.work(Plan { bottles: 0, grapes: :plain, most_must: 0 }, 5)
  for text in [json.encode(Saved { moves: [idle, idle] }), ours] {
    tab.store(:local, "vinegar-stairs", text)
    expect tab.count(chosen) == 0
  }
}

const racking_save =
  `{"seed":4,"moves":[{"work":[{"bottles":45,"grapes":"hillside","lay_down":5},5]}]}`

const unread_notice = "Your saved game couldn't be read, so this is a new one."

test "a save with a damaged name is reported and kept, and isn't loaded as another house" {
  tab = games.open_save(racking_save)
  expect tab.texts(css(".year, .purse")) == ["1906", "₤1,838"] and tab.count(css(".racked")) == 25
  expect tab.count(css(".page > .alert")) == 0

  (name, wrong) = each(("moves", "movez"), ("lay_down", "lay_dowz"), ("seed", "seez"))
  damaged = racking_save.replace(name, wrong)
  tab.store(:local, "vinegar-stairs", damaged)
  tab.reload()
  expect tab.texts(css(".year")) == ["1901"] and tab.is_visible(unread_notice)
  tab.click("Work the year")
  expect tab.stored(:local, "vinegar-stairs.unread") == damaged
}

test "a tab that has missed a save's damage says so before it saves over it" {
  tab = games.open_in(1901)
  damaged = racking_save.replace("bottles", "bottlez")
  tab.store(:local, "vinegar-stairs", damaged, is_heard: false)
  tab.click("Work the year")
  expect tab.is_visible(unread_notice) and tab.stored(:local, "vinegar-stairs") == damaged
  expect tab.texts(css(".year")) == ["1901"] and tab.count(css(".playing")) == 0

  tab.click("Work the year")
  expect tab.texts(css(".year")) == ["1902"]
  expect tab.stored(:local, "vinegar-stairs.unread") == damaged
}

// This has every name that the game writes for a field or a move.
fn whole_save() -> Text {
  worked = Plan { ..season.founders_plan, tap: Tap { at: 0, bottles: 5 } }.selling(1901, 1)
  json.encode(Saved {
    moves: [
      :work(worked, 5),
      :work(worked, 1),
      :grant(:roof),
      :buy_cask(:chestnut, 10),
      :replace_cask(4, :cherry, 10),
      :add_room,
      :take_keys,
    ],
  })
}

// Each name misspelled in turn, and a strange one added at each end of each object.
fn with_strange_names(save: Str) -> List<Text> {
  var damaged = List<Text>()
  for at in 1..save.size {
    (before, after) = (save[..at], save[at..])
    if save[at] == '"' and save[at - 1] is 'a'..='z' { damaged.push("{before}z{after}") }
    if save[at - 1] == '{' { damaged.push(before + `"strange":0,` + after) }
    if save[at] == '}' { damaged.push(before + `,"strange":null` + after) }
  }

  damaged
}

test "a save with a strange name anywhere in it can't be read" {
  set_time_limit(120s)
  tab = games.open_in(1901)
  for damaged in with_strange_names(whole_save()) {
    tab.store(:local, "vinegar-stairs", whole_save())
    expect not tab.is_visible(unread_notice)
    tab.store(:local, "vinegar-stairs", damaged)
    expect tab.is_visible(unread_notice)
  }
}

test "no choice overwrites a damaged save before the page has reported it" {
  (year, buttons) = changes[each(0..changes.size)]
  tab = games.open_in(year)
  damaged = json.encode(games.saved_by(tab)).replace("seed", "seez")
  tab.store(:local, "vinegar-stairs", damaged, is_heard: false)
  for button in buttons { tab.click(button) }
  expect tab.is_visible(unread_notice) and tab.stored(:local, "vinegar-stairs") == damaged
}

test "looking for damage before a move loses none of the moves that full storage kept back" {
  tab = games.open_save(each(`{"seed":4,"moves":[]}`, `{"seez":4}`))
  tab.set_storage_full(true)
  for _ in 0..3 { tab.click("Work the year") }
  expect tab.texts(css(".year")) == ["1904"]
  tab.set_storage_full(false)
  tab.click("Work the year")
  expect games.saved_by(tab).moves.size == 4
}

test "a game is saved as just its seed and its moves, in the text that it always has been" {
  tab = games.open_in(1901)
  tab.type(lay_down, "20")
  tab.click("Work the year")
  tap_the_oak(tab)
  tab.type(must, "3")
  tab.type(from_lot(1901), "5")
  for button in ["Work the year", "Add 60 places for ₤600"] { tab.click(button) }
  expect tab.texts(css(".year, .purse, .stored"))
    == ["1903", "₤235", "35 of its 120 places are taken."]
  expect tab.stored(:local, "vinegar-stairs")
    == `{"seed":4,"moves":[{"work":[{"bottles":45,"grapes":"hillside","most_must":100,"lay_down":20,"from_rack":[]},1]},{"work":[{"bottles":45,"grapes":"hillside","most_must":3,"tap":{"at":0,"bottles":20},"lay_down":20,"from_rack":[[1901,5]]},1]},"add_room"]}`
}
