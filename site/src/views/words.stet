// How the page writes its numbers.
import ../rules/books { Lire }
import ../rules/cask { Cask }
import ../rules/grading { Tenths }
import ../rules/vinegar { Ml }

pub fn tenths(amount: Tenths) -> Text { (F64(amount) / 10.0).to_fixed(1) }

pub fn liters(volume: Ml) -> Text { "{tenths((volume + 50) / 100)} L" }

pub fn ml(volume: Ml) -> Text { "{volume.with_commas()} ml" }

pub fn lire(amount: Lire) -> Text {
  "{if amount < 0 { "−" } else { "" }}₤{amount.abs().with_commas()}"
}

pub fn signed_lire(amount: Lire) -> Text {
  if amount > 0 { "+{lire(amount)}" } else { lire(amount) }
}

// A trace is never rounded away to nothing.
pub fn share(part: Ml, whole: Ml) -> Text {
  if part * 1000 < whole { "<0.1%" } else { "{tenths((part * 1000 + whole / 2) / whole)}%" }
}

pub fn stars(count: Int) -> Text { "★".repeat(count) + "☆".repeat(5 - count) }

pub fn listed(items: [Text]) -> Text {
  if items.size < 2 { return items.join("") }
  "{items[..items.size - 1].join(", ")} and {items[items.size - 1]}"
}

pub fn cask_name(cask: Cask) -> Text { "{cask.liters} L {cask.wood.name}" }

pub fn left_in_rack(bottles: Int) -> Text {
  match bottles {
    0 => "Nothing was left in the rack."
    1 => "1 bottle was left in the rack."
    else => "{bottles} bottles were left in the rack."
  }
}

expect [0, 49, 50, 11_250].map(liters) == ["0.0 L", "0.0 L", "0.1 L", "11.3 L"]
expect [-1200, 0, 5].map(signed_lire) == ["−₤1,200", "₤0", "+₤5"]
expect [1, 3, 2000].map(part => share(part, 3000)) == ["<0.1%", "0.1%", "66.7%"]
