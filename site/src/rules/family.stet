// The five keepers, each of whom has the cellar for twenty years.
import ./calendar { Year }
import ./grading { Tenths }

pub const years_per_keeper = 20

// `household` is what the family lives on in a year, and `aim` is the score to leave to the heir.
pub table Keeper | title: Str | household: Int | aim: Tenths {
  elvira         | "Elvira"   | 300            | 600
  tullio         | "Tullio"   | 500            | 700
  marisa         | "Marisa"   | 700            | 800
  dario          | "Dario"    | 1500           | 850
  chiara         | "Chiara"   | 2600           | 910
}

pub fn Keeper.first_year(self) -> Year { calendar.first_year + Int(self) * years_per_keeper }

pub fn Keeper.last_year(self) -> Year { @first_year() + years_per_keeper - 1 }

pub fn Keeper.keeps(self, year: Year) -> Bool { @first_year() <= year <= @last_year() }

pub fn Keeper.heir(self) -> Keeper? { Keeper.all.get(Int(self) + 1) }

// The last keeper has an heir too, whose turn comes after the game has ended.
pub fn Keeper.heirs_name(self) -> Text { @heir()?.title else "Livia" }

// The bank sells the house if a year ends with more debt than this.
pub fn Keeper.credit(self) -> Int { @household * 6 }

expect (Keeper.tullio.first_year(), Keeper.chiara.last_year()) == (1921, 2000)
