// How a keeper is remembered.
import ./books { Lire }
import ./cellar { Cellar }
import ./family { Keeper }
import ./grading { Tenths }
import ./hopes { Order, Wish }
import ./season { Stock }

// There is a laurel for each order and each wish, and one for the cellar.
pub const laurels_per_keeper = 5
pub const most_laurels = laurels_per_keeper * Keeper.all.size

// A fine oldest cask earns no laurel if the casks above it were stripped to pay for it.
pub const least_percent_full = 75

pub fn percent_full(cellar: Cellar) -> Int {
  cellar.casks.sum(cask => cask.volume()) * 100 / cellar.casks.sum(cask => cask.capacity())
}

pub data Legacy {
  keeper: Keeper,
  score_found: Tenths,
  stock: Stock,
  purse: Lire,
  // The bottles that this keeper sold, whoever drew them, and those left in the rack.
  bottles: Int,
  racked: Int,
  orders: List<Order>,
  wishes: List<Wish>,
}

pub fn Legacy.score_left(self) -> Tenths { @stock.taste_oldest().score() }

pub fn Legacy.is_well_kept(self) -> Bool {
  @score_left() >= @keeper.aim and percent_full(@stock.cellar) >= least_percent_full and @purse >= 0
}

pub fn Legacy.laurels(self) -> Int {
  @orders.size + @wishes.size + if @is_well_kept() { 1 } else { 0 }
}

pub fn Legacy.name(self) -> Text {
  is_thinner = @score_left() < @score_found - 50
  "{@keeper.title} the {epithet(is_thinner, @is_well_kept(), @wishes.size, @orders.size)}"
}

table epithet(is_thinner: Bool, is_well_kept: Bool, wishes: Int, orders: Int) -> Str {
  _    | true | 2 | 2 => "Magnificent"
  _    | true | 0 | _ => "Austere"
  _    | true | _ | _ => "Patient"
  true | _    | _ | _ => "Thirsty"
  _    | _    | 2 | _ => "Beloved"
  _    | _    | _ | 2 => "Merchant"
  _    | _    | _ | _ => "Caretaker"
}

pub table verdict(laurels: Int) -> Str {
  0..=9   => "The house is still standing, which is more than most can say."
  10..=15 => "An honest house, well thought of in the valley."
  16..=20 => "A great house. People cross oceans for a spoonful."
  else    => "A legend. Nobody will believe that it began with four casks."
}
