// Opens the page partway through a game.
import json
import test_tabs { BrowserTab, open_tab }
import ../rules/house { Move }
import ../rules/players
import ../rules/saved { Saved }
import ../rules/season

pub fn open_save(text: Str) -> BrowserTab {
  tab = open_tab("/")
  tab.store(:local, "vinegar-stairs", text)
  tab
}

pub fn open_after(moves: List<Move>) -> BrowserTab { open_save(json.encode(Saved { moves })) }

// The founder's plan has been followed every year.
pub fn open_in(year: Int) -> BrowserTab {
  open_after(List.filled(year - 1901, Move.work(season.founders_plan, 1)))
}

pub fn open_careful_game(until: Int) -> BrowserTab {
  open_after(players.careful_moves(Saved {}.seed, until))
}
