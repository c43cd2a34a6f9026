import ./vinegar { Harvest }

pub type Year = Int

pub const founding_year = 1876
pub const first_year = 1901

pub fn year_of(harvest: Harvest) -> Year { founding_year + harvest }

pub fn harvest_of(year: Year) -> Harvest { year - founding_year }

// `prices` is the percentage of a seal's ordinary price that buyers pay.
pub table Era  | from: Year | title: Str             | prices: Int {
  belle_epoque | 1901       | "The Belle Époque"     | 100
  great_war    | 1915       | "The Great War"        | 80
  twenties     | 1919       | "The years of plenty"  | 115
  slump        | 1930       | "The long slump"       | 85
  second_war   | 1940       | "War again"            | 70
  rebuilding   | 1946       | "The rebuilding"       | 100
  miracle      | 1958       | "The economic miracle" | 120
  supermarkets | 1972       | "Supermarket vinegar"  | 85
  fashion      | 1984       | "The balsamic craze"   | 135
}

pub fn era_of(year: Year) -> Era {
  Era.all.last_where(era => era.from <= year) else :belle_epoque
}

pub fn era_after(year: Year) -> Era? { Era.all.first_where(era => era.from > year) }

// Every era has other prices than the one before it.
pub fn is_new_era(year: Year) -> Bool { era_of(year) != era_of(year - 1) }

expect Era.all[1..].all(era => era.prices != era_of(era.from - 1).prices)
expect [1914, 1915, 1918, 1919].map(era_of) == [Era.belle_epoque, :great_war, :great_war, :twenties]
