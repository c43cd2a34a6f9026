// A game is saved as its moves, so whatever is loaded has come through the rules.
import json { Json }
import ./house { House, Move }

// Everyone's first century has this weather, which opens with a fair year, a fine one and hail.
const first_seed = 4

pub data Saved { seed: Int = first_seed, moves: List<Move> = [] }
pub Saved is Json

// A name that the game doesn't know makes the whole save unreadable. If it were skipped, the field
// that was meant would take its default, and the save would load as another house.
pub fn read_save(text: Str) -> Saved? {
  json.decode_strict<Saved>(text) catch _ { return none }
}

// The page saves only moves that are allowed, so a refused one means that the save or the rules
// have changed since.
pub data Replay { house: House, refused: Int }

pub fn Saved.replay(self) -> Replay {
  var house = House(@seed), refused = 0
  for move in @moves {
    if not house.play(move) { refused += 1 }
  }

  Replay { house, refused }
}

// Keepers can think better of their own moves, but an heir can't undo a parent's.
pub fn Saved.can_undo(self) -> Bool { @moves.last() is some(move) and move is not :take_keys }

test "a move that the rules refuse has no effect, even if it was saved" {
  house = Saved { moves: [:grant(:vineyard), :take_keys, :buy_cask(:juniper, 100)] }.replay().house
  expect house == House(first_seed)
}
