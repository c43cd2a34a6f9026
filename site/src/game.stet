// The page's state. All that is stored is the list of moves, and the house is worked out from it.
import storage
import ./rules/saved { Saved }

live slot = storage.slot("vinegar-stairs", Saved {})

pub live house = @slot.value.replay()
