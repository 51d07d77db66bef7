// Dividing an amount without losing any of it.
import ../share/postage { Postage }

// Divides `amount` in proportion to `weights`. What one share loses by rounding down is carried to
// the next, so each is within a tenth of a cent of its exact value.
pub fn split(amount: Postage, weights: [Int]) -> List<Postage> {
  require amount >= 0 and weights.all(weight => weight >= 0)
  require amount == 0 or weights.sum() > 0
  claim result.size == weights.size and result.sum(share => share.units) == amount.units
  claim every i, share in result {
    is_fair_share(share.units, amount.units, weights[i], weights.sum())
  }

  if amount == 0 { return List.filled(weights.size, amount) }
  whole = weights.sum()
  var shares = List<Postage>(), carry = i128(0)
  for at, weight in weights {
    invariant 0 <= carry < whole and shares.size == at
    invariant shares.sum(share => share.units) * whole + carry == amount.units * weights[..at].sum()

    due = i128(amount.units) * weight + carry
    shares.push(Postage.units(Int(due / whole)))
    carry = due % whole
  }

  shares
}

// Whether `share` is `amount * weight / whole`, rounded one way or the other.
pub spec fn is_fair_share(share: Int, amount: Int, weight: Int, whole: Int) -> Bool {
  if amount == 0 { return share == 0 }
  share >= 0 and -whole < share * whole - amount * weight < whole
}

// Rounding never takes a share past a whole amount for each piece.
pub proof fn share_per_piece(share: Int, amount: Int, weight: Int, whole: Int, per_piece: Int) {
  require is_fair_share(share, amount, weight, whole) and weight >= 0 and per_piece >= 0
  claim if amount <= per_piece * whole { share <= per_piece * weight }
  claim if amount == per_piece * whole and whole > 0 { share == per_piece * weight }
}

expect split(0.010, [1, 1, 1]) == [0.003, 0.003, 0.004]
expect split(20, [300, 0, 100]) == [15, 0, 5]
expect split(0, [0, 0]) == [0, 0]
