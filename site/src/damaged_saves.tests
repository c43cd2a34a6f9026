// What the page does with a save that it can't read, or that has moves which the rules refuse.
import json
import random
import test_tabs { css, open_tab }
import ./rules/house { Move }
import ./rules/saved { Saved }
import ./rules/season { Plan, Tap }
import ./views/controls { changes }
import ./views/games

with test_tabs

const unread_notice = "Your saved game couldn't be read, so this is a new one."

test "a damaged save is reported, and a new game can be played" {
  tab = open_tab("/")
  tab.store(:local, "vinegar-stairs", `{"seed": 4, "moves": [{"buy_cask": ["oak", 5000]}]}`)
  tab.reload()
  expect tab.is_visible(unread_notice)
  tab.click("Work the year")
  expect tab.texts(css(".year")) == ["1902"] and not tab.is_visible(unread_notice)
}

test "a new game replaces a damaged save, whose text is kept" {
  tab = games.open_save("not a save")
  tab.click("New game")
  tab.click("Begin again")
  expect games.saved_by(tab).moves.is_empty() and games.saved_by(tab) != Saved {}
  expect tab.stored(:local, "vinegar-stairs.unread") == "not a save"
}

const racking_save =
  `{"seed":4,"moves":[{"work":[{"bottles":45,"grapes":"hillside","lay_down":5},5]}]}`

test "a save with a damaged name is reported and kept, and isn't loaded as another house" {
  tab = games.open_save(racking_save)
  expect tab.texts(css(".year, .purse")) == ["1906", "₤1,838"] and tab.count(css(".racked")) == 25
  expect tab.count(css(".page > .alert")) == 0

  (name, wrong) = each(("moves", "movez"), ("lay_down", "lay_dowz"), ("seed", "seez"))
  damaged = racking_save.replace(name, wrong)
  tab.store(:local, "vinegar-stairs", damaged)
  tab.reload()
  expect tab.texts(css(".year")) == ["1901"] and tab.is_visible(unread_notice)
  tab.click("Work the year")
  expect tab.stored(:local, "vinegar-stairs.unread") == damaged
}

test "a tab that has missed a save's damage says so before it saves over it" {
  tab = games.open_in(1901)
  damaged = racking_save.replace("bottles", "bottlez")
  tab.store(:local, "vinegar-stairs", damaged, is_heard: false)
  tab.click("Work the year")
  expect tab.is_visible(unread_notice) and tab.stored(:local, "vinegar-stairs") == damaged
  expect tab.texts(css(".year")) == ["1901"] and tab.count(css(".playing")) == 0

  tab.click("Work the year")
  expect tab.texts(css(".year")) == ["1902"]
  expect tab.stored(:local, "vinegar-stairs.unread") == damaged
}

// This has every name that the game writes for a field or a move.
fn whole_save() -> Text {
  worked = Plan { ..season.founders_plan, tap: Tap { at: 0, bottles: 5 } }.selling(1901, 1)
  json.encode(Saved {
    moves: [
      :work(worked, 5),
      :work(worked, 1),
      :grant(:roof),
      :buy_cask(:chestnut, 10),
      :replace_cask(4, :cherry, 10),
      :add_room,
      :take_keys,
    ],
  })
}

// Each name misspelled in turn, and a strange one added at each end of each object.
fn with_strange_names(save: Str) -> List<Text> {
  var damaged = List<Text>()
  for at in 1..save.size {
    (before, after) = (save[..at], save[at..])
    if save[at] == '"' and save[at - 1] is 'a'..='z' { damaged.push("{before}z{after}") }
    if save[at - 1] == '{' { damaged.push(before + `"strange":0,` + after) }
    if save[at] == '}' { damaged.push(before + `,"strange":null` + after) }
  }

  damaged
}

test "a save with a strange name anywhere in it can't be read" {
  set_time_limit(120s)
  tab = games.open_in(1901)
  for damaged in with_strange_names(whole_save()) {
    tab.store(:local, "vinegar-stairs", whole_save())
    expect not tab.is_visible(unread_notice)
    tab.store(:local, "vinegar-stairs", damaged)
    expect tab.is_visible(unread_notice)
  }
}

test "no choice overwrites a damaged save before the page has reported it" {
  (year, buttons) = changes[each(0..changes.size)]
  tab = games.open_in(year)
  damaged = json.encode(games.saved_by(tab)).replace("seed", "seez")
  tab.store(:local, "vinegar-stairs", damaged, is_heard: false)
  for button in buttons { tab.click(button) }
  expect tab.is_visible(unread_notice) and tab.stored(:local, "vinegar-stairs") == damaged
}

test "looking for damage before a move loses none of the moves that full storage kept back" {
  tab = games.open_save(each(`{"seed":4,"moves":[]}`, `{"seez":4}`))
  tab.set_storage_full(true)
  for _ in 0..3 { tab.click("Work the year") }
  expect tab.texts(css(".year")) == ["1904"]
  tab.set_storage_full(false)
  tab.click("Work the year")
  expect games.saved_by(tab).moves.size == 4
}

test "a save that loads without one of its casks says so" {
  tab = games.open_save(`{"seed": 4, "moves": [{"buy_cask": ["juniper", 100]}]}`)
  expect tab.count(css(".plaque")) == 4
  expect tab.is_visible("Your saved game has loaded without 1 move that the rules don't allow.")
}

test "a save that buys a 37 L cask opens without it, and isn't charged for it" {
  tab = games.open_save(`{"seed": 4, "moves": [{"buy_cask": ["chestnut", 37]}]}`)
  expect tab.count(css(".plaque")) == 4 and tab.texts(css(".purse")) == ["₤600"]
}

test "the page counts the refused moves of every kind in a save, wherever they are" {
  seed = each(0..games.drawn_games)
  var rng = random.new(seed), moves = games.drawn_moves(seed)
  refused: List<Move> = [:take_keys, :grant(:violin), :buy_cask(:oak, 37)]
  count = seed % 4
  for move in refused[..count] { moves.insert(rng.below(moves.size + 1), move) }

  notices = games.open_after(moves).texts(css(".page > .alert"))
  expect notices.size == min(count, 1)
  expect notices.all(notice => notice.contains("without {count} move"))
}
