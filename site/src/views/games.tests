// Opens the page partway through a game.
import json
import random
import test_tabs { BrowserTab, open_tab }
import ../rules/calendar { Year }
import ../rules/cask
import ../rules/grapes { Vineyard }
import ../rules/house { Move }
import ../rules/houses { first_seed, laying, usual }
import ../rules/players
import ../rules/saved { Saved }
import ../rules/season { Bottles, Plan, Tap }

pub fn open_save(text: Str) -> BrowserTab {
  tab = open_tab("/")
  tab.store(:local, "vinegar-stairs", text)
  tab
}

pub fn open_after(moves: List<Move>) -> BrowserTab { open_save(json.encode(Saved { moves })) }

// The founder's plan has been followed every year.
pub fn open_in(year: Int) -> BrowserTab {
  open_after(List.filled(year - 1901, Move.work(usual, 1)))
}

// A year of the founder's plan for each number, which is how many bottles it lays down.
pub fn years_laying_down(counts: [Bottles]) -> List<Move> {
  counts.map(lay_down => Move.work(laying(lay_down), 1))
}

// Elvira keeps to the founder's plan until 1912, and then draws 100 a year and buys no must.
pub fn stripping(until: Year) -> List<Move> {
  List.filled(11, Move.work(usual, 1)) + List.filled(until - 1912, Move.work(stripping_plan, 1))
}

pub const stripping_plan = Plan { ..usual, bottles: 100, most_must: 0 }

// A year of the founder's plan that also sells from one lot.
pub fn year_selling(lot: Year, bottles: Bottles) -> Move { :work(usual.selling(lot, bottles), 1) }

pub fn open_careful_game(until: Int) -> BrowserTab {
  open_after(players.careful_moves(first_seed, until))
}

pub fn saved_by(tab: BrowserTab) -> Saved {
  json.decode<Saved>(tab.stored(:local, "vinegar-stairs") else panic("nothing is saved"))
}

// A page takes seconds to open, so a test tries this many drawn games, and not the usual hundreds.
pub const drawn_games = 8

// A few reckless years from 1906, with new casks, heavy draws and short must. The keeper is still
// at work after them.
pub fn drawn_moves(seed: Int) -> List<Move> {
  var rng = random.new(seed), moves = List.filled(5, Move.work(usual, 1))
  var house = Saved { moves }.replay().house
  for _ in 0..=rng.below(6) {
    plan = Plan {
      bottles: rng.below(120),
      grapes: Vineyard.all[rng.below(3)],
      most_must: rng.below(30),
      tap: Tap { at: rng.below(3), bottles: rng.below(400) },
    }

    if house.is_ruined_by(house.outcome_of(plan).purse) { continue }
    var turn: List<Move> = [:work(plan, 1)]
    if rng.below(3) == 0 { turn.push(:buy_cask(:chestnut, cask.sizes[rng.below(7)])) }
    for move in turn {
      if house.play(move) { moves.push(move) }
    }
  }

  moves
}
