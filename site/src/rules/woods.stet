import json { Json }

// `loss` is the percentage of a cask's contents that evaporates in a year. `strength` is the tenths
// of a point that a year in the wood adds to a score. `price` sets what the wood's casks cost:
// `house.cask_price` charges half of it, in lire, for each of a cask's liters and for 20 more.
pub table Wood | title: Str | taste: Str  | loss: Int | strength: Int | price: Int {
  oak          | "Oak"      | "vanilla"   | 3         | 6             | 22
  chestnut     | "Chestnut" | "tannin"    | 6         | 10            | 10
  cherry       | "Cherry"   | "red fruit" | 5         | 10            | 18
  mulberry     | "Mulberry" | "fig"       | 7         | 15            | 14
  acacia       | "Acacia"   | "honey"     | 4         | 8             | 26
  juniper      | "Juniper"  | "resin"     | 5         | 20            | 60
}

pub Wood is Json
