// What one postal area costs, and how its savings are shared. NOTES.md explains the choices.
import ../share/postage { Postage, Terms, tariff }
import ./shares { is_fair_share }

// All of one customer's pieces for an area, from all of their jobs.
pub data Lot { customer: Text, pieces: Int } where pieces >= 1

// `share` is the customer's part of what pooling saves in the area.
pub data PricedLot { customer: Text, pieces: Int, alone: Postage, share: Postage }
  where 0 <= share <= alone

pub fn PricedLot.together(self) -> Postage { @alone - @share }

pub fn price(terms: Terms, lots: [Lot]) -> List<PricedLot> {
  spec pooled = lots.sum(lot => lot.pieces)
  spec saved = lots.sum(lot => tariff(terms, lot.pieces)) - tariff(terms, pooled)

  // Each customer's postage alone is what the post office would charge for their lot.
  claim result.size == lots.size and every i, lot in lots { is_priced_alone(terms, lot, result[i]) }

  // Between them, the customers pay just what the post office charges for the pool.
  claim result.sum(lot => lot.alone.units - lot.share.units) == tariff(terms, pooled)

  // The savings are shared by pieces, unless that would pay someone to mail.
  claim if saved <= terms.bulk_rate.units * pooled {
    every lot in result { is_fair_share(lot.share.units, saved, lot.pieces, pooled) }
  }

  // In an area that only qualifies by pooling, everyone pays exactly the bulk rate.
  claim if pooled >= terms.threshold and lots.all(lot => lot.pieces < terms.threshold) {
    every lot in result {
      lot.alone.units - lot.share.units == terms.bulk_rate.units * lot.pieces
    }
  }

  counts = lots.map(lot => lot.pieces)
  small_counts = lots.map(lot => small_pieces(terms, lot))
  savings = savings_of(terms, lots)
  prove counts.sum() == pooled and savings.units == saved
  prove small_counts.sum() == lots.sum(lot => small_pieces(terms, lot))

  // Every piece shares in the savings, until those that had the bulk rate anyway are free. What's
  // left then, which takes a very deep discount, goes to the small lots.
  for_everyone = min(savings, terms.bulk_rate * counts.sum())
  common = shares.split(for_everyone, counts)
  extra = shares.split(savings - for_everyone, small_counts)
  spec is_pooled = pooled >= terms.threshold and lots.all(lot => lot.pieces < terms.threshold)
  spec bulk = terms.bulk_rate.units
  spec discount = terms.standard_rate.units - bulk
  prove if is_pooled { small_counts.sum() == pooled and saved == discount * pooled }

  var priced = List<PricedLot>()
  for at, lot in lots {
    invariant priced.size == at
    invariant every i, done in priced {
      is_priced_alone(terms, lots[i], done) and done.share.units == common[i].units + extra[i].units
    }

    invariant if is_pooled {
      every done in priced { done.share.units == discount * done.pieces }
    }

    invariant priced.sum(done => done.alone.units - done.share.units)
      == lots[..at].sum(done => tariff(terms, done.pieces))
        - common[..at].sum(it => it.units)
        - extra[..at].sum(it => it.units)

    Lot { customer, pieces } = lot
    proof shares.share_per_piece(
      common[at].units,
      for_everyone.units,
      pieces,
      pooled,
      min(bulk, discount),
    )
    proof shares.share_per_piece(
      extra[at].units,
      saved - for_everyone.units,
      small_counts[at],
      small_counts.sum(),
      max(0, discount - bulk),
    )
    share = common[at] + extra[at]
    priced.push(PricedLot { customer, pieces, alone: terms.postage(pieces), share })
  }

  priced
}

pub spec fn is_priced_alone(terms: Terms, lot: Lot, priced: PricedLot) -> Bool {
  priced.customer == lot.customer
    and priced.pieces == lot.pieces
    and priced.alone.units == tariff(terms, lot.pieces)
}

// The savings all come from the lots that are too small to qualify alone.
fn savings_of(terms: Terms, lots: [Lot]) -> Postage {
  spec pooled = lots.sum(lot => lot.pieces)
  spec small = lots.sum(lot => small_pieces(terms, lot))
  claim result.units == lots.sum(lot => tariff(terms, lot.pieces)) - tariff(terms, pooled)
  claim result.units
    == if pooled < terms.threshold {
      0
    } else {
      (terms.standard_rate.units - terms.bulk_rate.units) * small
    }

  proof postage_alone(terms, lots)
  if not terms.qualifies(lots.sum(lot => lot.pieces)) { return 0 }
  terms.discount() * lots.sum(lot => small_pieces(terms, lot))
}

fn small_pieces(terms: Terms, lot: Lot) -> Int {
  if terms.qualifies(lot.pieces) { 0 } else { lot.pieces }
}

// Alone, every piece costs the bulk rate, and those in small lots cost the discount on top.
proof fn postage_alone(terms: Terms, lots: [Lot]) {
  spec pooled = lots.sum(lot => lot.pieces)
  spec small = lots.sum(lot => small_pieces(terms, lot))
  claim lots.sum(lot => tariff(terms, lot.pieces))
    == terms.bulk_rate.units * (pooled - small) + terms.standard_rate.units * small
  claim 0 <= small <= pooled and if pooled < terms.threshold { small == pooled }

  if lots.size > 0 { postage_alone(terms, lots[..lots.size - 1]) }
}
