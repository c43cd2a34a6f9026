// Dividing a whole number in proportion, with nothing lost to rounding.

pub type Amount = Int where it >= 0

// Says how much of `wanted` each part gives. What one part's rounding leaves over is carried to the
// next, and the carry starts at a half so that neither end of the list is favored.
pub fn apportion(wanted: Amount, parts: [Amount]) -> List<Amount> {
  require wanted <= parts.sum()
  claim result.size == parts.size and result.sum() == wanted
  claim every i in 0..parts.size { result[i] <= parts[i] }
  claim every i in 0..parts.size { is_fair(result[i], wanted, parts[i], parts.sum()) }

  whole: Int = parts.sum()
  if whole == 0 { return List.filled(parts.size, 0) }

  var shares = List<Amount>(), carry = whole / 2
  for at, part in parts {
    invariant 0 <= carry < whole and shares.size == at
    invariant shares.sum() * whole + carry == wanted * parts[..at].sum() + whole / 2
    invariant every i in 0..at { shares[i] <= parts[i] }
    invariant every i in 0..at { is_fair(shares[i], wanted, parts[i], whole) }

    due = wanted * part + carry
    shares.push(due / whole)
    carry = due % whole
  }

  shares
}

// Whether `share` is less than one away from the exact fraction, wanted × part ÷ whole.
pub spec fn is_fair(share: Int, wanted: Int, part: Int, whole: Int) -> Bool {
  if whole == 0 { share == 0 } else { -whole < share * whole - wanted * part < whole }
}

expect apportion(100, [500, 300, 200]) == [50, 30, 20]
expect apportion(100, [100, 100, 100]) == [33, 34, 33]
expect apportion(2, [1, 0, 1, 1, 1]) == [1, 0, 0, 1, 0]
expect apportion(7, [3, 4]) == [3, 4]
expect apportion(0, [0, 0]) == [0, 0]
