// What one postal area costs, and how its savings are shared. README.md's "Prices" has the rules.
import server/store
import ../share/postage { Postage, Terms, combined_tariff, is_topped_up, tariff }
import ./shares { is_fair_share }

// All of one customer's pieces for an area, from all of their jobs.
pub data Lot { customer: Text, pieces: Int } where pieces >= 1

// `share` is the customer's part of what pooling or topping up saves in the area.
pub type PricedLot {
  pub readonly customer: Text,
  pub readonly pieces: Int,
  pub readonly alone: Postage,
  pub readonly share: Postage,
}
  claim 0 <= @share <= @alone

pub PricedLot is store.Row

pub fn PricedLot.together(self) -> Postage { @alone - @share }

pub fn price(terms: Terms, lots: [Lot]) -> List<PricedLot> {
  // Each customer's postage alone is what the post office would charge for their lot.
  claim result.size == lots.size and every i, lot in lots { is_priced_alone(terms, lot, result[i]) }

  // Between them, the customers pay just what the post office charges for the pool.
  claim result.sum(lot => lot.alone.units - lot.share.units)
    == combined_tariff(terms, total_pieces(lots))
  claim every i, lot in lots { is_right_share(terms, lots, lot, result[i].share.units) }
  claim are_shared_by_pieces(terms, result)

  lot_shares = share_savings(terms, lots)
  var priced = List<PricedLot>()
  for at, lot in lots {
    invariant priced.size == at
    invariant priced.sum(done => done.alone.units - done.share.units)
      == lots[..at].sum(done => tariff(terms, done.pieces)) - units_of(lot_shares[..at])

    Lot { customer, pieces } = lot
    priced.push(PricedLot { customer, pieces, alone: terms.postage(pieces), share: lot_shares[at] })
  }

  priced
}

// Every piece shares in the savings, until those that had the bulk rate anyway are free. What's
// left then, which takes a very deep discount, goes to the small lots.
fn share_savings(terms: Terms, lots: [Lot]) -> List<Postage> {
  claim result.size == lots.size and units_of(result) == saved(terms, lots)
  claim every i, lot in lots { is_right_share(terms, lots, lot, result[i].units) }

  counts = lots.map(lot => lot.pieces)
  small_counts = lots.map(lot => small_pieces(terms, lot))
  prove counts.sum() == total_pieces(lots) and small_counts.sum() == small(terms, lots)
  proof savings_come_from_small_lots(terms, lots)

  savings = lots.sum(lot => terms.postage(lot.pieces)) - terms.combined_postage(counts.sum())
  for_everyone = min(savings, terms.bulk_rate * counts.sum())
  prove savings.units == saved(terms, lots)
  common = shares.split(for_everyone, counts)
  extra = shares.split(savings - for_everyone, small_counts)

  var both = List<Postage>()
  for at, lot in lots {
    invariant both.size == at and units_of(both) == units_of(common[..at]) + units_of(extra[..at])
    invariant every i, share in both { is_right_share(terms, lots, lots[i], share.units) }

    proof two_parts_are_right(terms, lots, lot, common[at].units, extra[at].units)
    both.push(common[at] + extra[at])
  }

  both
}

fn small_pieces(terms: Terms, lot: Lot) -> Int {
  if terms.qualifies(lot.pieces) { 0 } else { lot.pieces }
}

// ## What the claims mean
// These amounts are in tenths of a cent.

// Whether these are the right shares for an area that has just these lots.
pub spec fn are_shared_by_pieces(terms: Terms, priced: [PricedLot]) -> Bool {
  lots = priced.map(it => Lot { customer: it.customer, pieces: it.pieces })
  every i, it in priced { is_right_share(terms, lots, lots[i], it.share.units) }
}

pub spec fn is_right_share(terms: Terms, lots: [Lot], lot: Lot, share: Int) -> Bool {
  (alone, bulk, total) = (tariff(terms, lot.pieces), terms.bulk_rate.units, total_pieces(lots))
  is_only_pooled = total >= terms.threshold and lots.all(it => it.pieces < terms.threshold)
  0 <= share <= alone
    // In an area that only qualifies by pooling, everyone pays exactly the bulk rate.
    and (not is_only_pooled or alone - share == bulk * lot.pieces)
    // In one that's topped up, they divide its postage by pieces.
    and (not is_topped_up(terms, total)
      or is_fair_share(alone - share, bulk * terms.threshold, lot.pieces, total))
    // Anywhere, the savings are shared by pieces, unless that would pay someone to mail.
    and (saved(terms, lots) > bulk * total
      or is_fair_share(share, saved(terms, lots), lot.pieces, total))
    and (saved(terms, lots) <= bulk * total or is_right_deep_share(terms, lots, lot, share))
}

// Where sharing by pieces would pay someone to mail, each large lot goes free, and the small lots
// share all the rest of the savings by pieces.
spec fn is_right_deep_share(terms: Terms, lots: [Lot], lot: Lot, share: Int) -> Bool {
  if lot.pieces >= terms.threshold { return share == tariff(terms, lot.pieces) }
  given_to_large = terms.bulk_rate.units * (total_pieces(lots) - small(terms, lots))
  is_fair_share(share, saved(terms, lots) - given_to_large, lot.pieces, small(terms, lots))
}

pub spec fn is_priced_alone(terms: Terms, lot: Lot, priced: PricedLot) -> Bool {
  priced.customer == lot.customer
    and priced.pieces == lot.pieces
    and priced.alone.units == tariff(terms, lot.pieces)
}

pub spec fn total_pieces(lots: [Lot]) -> Int { lots.sum(lot => lot.pieces) }

pub spec fn saved(terms: Terms, lots: [Lot]) -> Int {
  lots.sum(lot => tariff(terms, lot.pieces)) - combined_tariff(terms, total_pieces(lots))
}

spec fn small(terms: Terms, lots: [Lot]) -> Int {
  lots.sum(lot => if lot.pieces < terms.threshold { lot.pieces } else { 0 })
}

spec fn units_of(amounts: [Postage]) -> Int { amounts.sum(amount => amount.units) }

// ## Lemmas

proof fn savings_come_from_small_lots(terms: Terms, lots: [Lot]) {
  spec (total, few) = (total_pieces(lots), small(terms, lots))
  claim lots.sum(lot => tariff(terms, lot.pieces))
    == terms.bulk_rate.units * (total - few) + terms.standard_rate.units * few
  claim 0 <= few <= total
  claim if total < terms.threshold or lots.all(lot => lot.pieces < terms.threshold) { few == total }

  if lots.size > 0 { savings_come_from_small_lots(terms, lots[..lots.size - 1]) }
}

proof fn two_parts_are_right(terms: Terms, lots: [Lot], lot: Lot, common: Int, extra: Int) {
  spec (total, few, savings) = (total_pieces(lots), small(terms, lots), saved(terms, lots))
  spec (bulk, discount) = (terms.bulk_rate.units, terms.standard_rate.units - terms.bulk_rate.units)
  spec for_everyone = min(savings, bulk * total)

  require lots.has(lot) and is_fair_share(common, for_everyone, lot.pieces, total)
  require is_fair_share(extra, savings - for_everyone, small_pieces(terms, lot), few)

  claim is_right_share(terms, lots, lot, common + extra)

  savings_come_from_small_lots(terms, lots)

  // A small lot's pieces save at most the discount, so no part can be more than that for each
  // piece.
  prove 0 <= savings <= discount * few
  shares.share_per_piece(common, for_everyone, lot.pieces, total, min(bulk, discount))
  shares.share_per_piece(
    extra,
    savings - for_everyone,
    small_pieces(terms, lot),
    few,
    max(0, discount - bulk),
  )

  // So a large lot gets back at most the bulk rate, and a small one at most the standard rate.
  prove common <= bulk * lot.pieces and extra <= discount * small_pieces(terms, lot)
}
