// Combining everyone's mail, area by area.
import ../share/outcome { Outcome }
import ../share/postage { Terms, combined_tariff, is_topped_up, tariff }
import ./pricing { Lot, PricedLot, are_shared_by_pieces }

pub type PieceCount = Int where it >= 1

// One row of one job.
pub data Entry { customer: Text, area: Text, pieces: PieceCount }

pub data Area { code: Text, lots: List<PricedLot> }

pub fn Area.pieces(self) -> Int { @lots.sum(lot => lot.pieces) }

pub fn Area.outcome(self, terms: Terms) -> Outcome {
  spec is_enough = @lots.sum(lot => lot.pieces) >= terms.threshold
  claim (result is :topped_up) == is_topped_up(terms, @lots.sum(lot => lot.pieces))
  claim (result is :standard or result is :topped_up) == not is_enough
  claim (result is :pooled) == (is_enough and every lot in @lots { lot.pieces < terms.threshold })
  claim (result is :bulk) == (is_enough and every lot in @lots { lot.pieces >= terms.threshold })

  if terms.tops_up(@pieces()) { return :topped_up }
  if not terms.qualifies(@pieces()) { return :standard }
  if not @lots.any(lot => terms.qualifies(lot.pieces)) { return :pooled }
  if @lots.all(lot => terms.qualifies(lot.pieces)) { :bulk } else { :shared }
}

pub fn pool(terms: Terms, entries: [Entry]) -> List<Area> {
  claim has_each_area_once(result, entries)
  claim every area in result { is_priced(terms, entries, area) }
  claim every area in result { is_shared(terms, entries, area) }

  var areas = List<Area>()
  for code, counts in count_pieces(entries) {
    areas.push(Area { code, lots: price_counts(terms, counts) })
  }

  areas
}

// Returns the number of pieces by area, and then by customer.
fn count_pieces(entries: [Entry]) -> Map<Text, Map<Text, PieceCount>> {
  claim every entry in entries { result.has(entry.area) }
  claim every _, counts in result { not counts.is_empty() }
  claim every area, counts in result { counts.values().sum() == pieces_to(entries, area) }
  claim every area, counts in result {
    every customer: Text {
      (counts.get(customer) else 0) == pieces_from(entries, area, customer)
    }
  }

  var areas = Map<Text, Map<Text, PieceCount>>()
  for at, entry in entries {
    invariant every done in entries[..at] { areas.has(done.area) }
    invariant every area: Text {
      (areas.get(area)?.values().sum() else 0) == pieces_to(entries[..at], area)
    }

    invariant every area: Text {
      every customer: Text {
        (areas.get(area)?.get(customer) else 0) == pieces_from(entries[..at], area, customer)
      }
    }

    edit counts = areas.get_or_insert(entry.area, Map())
    counts[entry.customer] = (counts.get(entry.customer) else 0) + entry.pieces
  }

  areas
}

fn price_counts(terms: Terms, counts: Map<Text, PieceCount>) -> List<PricedLot> {
  claim paid_for(result) == combined_tariff(terms, counts.values().sum())
  claim every customer: Text {
    alone_for(result, customer) == tariff(terms, counts.get(customer) else 0)
  }

  claim result.size == counts.size and every i, lot in result {
    lot.customer == counts.key_at(i) and lot.pieces == counts.value_at(i)
  }

  claim every lot in result { lot.alone.units == tariff(terms, lot.pieces) }
  claim are_shared_by_pieces(terms, result)

  lots = counts.map((customer, pieces) => Lot { customer, pieces })
  priced = pricing.price(terms, lots)

  prove every customer: Text {
    alone_for(priced, customer) == tariff(terms, counts.get(customer) else 0)
  } by {
    only_lot(priced, customer, counts.position(customer) else -1)
  }

  priced
}

// ## What the claims mean
// These amounts are in tenths of a cent.

pub spec fn pieces_to(entries: [Entry], area: Str) -> Int {
  entries.sum(entry => if entry.area == area { entry.pieces } else { 0 })
}

pub spec fn pieces_from(entries: [Entry], area: Str, customer: Str) -> Int {
  entries.sum(entry => if entry.area == area and entry.customer == customer {
    entry.pieces
  } else {
    0
  })
}

pub spec fn paid_for(lots: [PricedLot]) -> Int {
  lots.sum(lot => lot.alone.units - lot.share.units)
}

pub spec fn alone_for(lots: [PricedLot], customer: Str) -> Int {
  lots.sum(lot => if lot.customer == customer { lot.alone.units } else { 0 })
}

pub spec fn has_each_area_once(areas: [Area], entries: [Entry]) -> Bool {
  (every entry in entries { areas.any(area => area.code == entry.area) }) and every i, a in areas {
    every j, b in areas { i == j or a.code != b.code }
  }
}

pub spec fn is_priced(terms: Terms, entries: [Entry], area: Area) -> Bool {
  paid_for(area.lots) == combined_tariff(terms, pieces_to(entries, area.code))
    and every customer: Text {
      alone_for(area.lots, customer) == tariff(terms, pieces_from(entries, area.code, customer))
    }
}

// The area has a lot for each customer with mail there and for nobody else, and its savings go to
// those lots by pieces.
pub spec fn is_shared(terms: Terms, entries: [Entry], area: Area) -> Bool {
  has_their_lots(terms, entries, area) and are_shared_by_pieces(terms, area.lots)
}

spec fn has_their_lots(terms: Terms, entries: [Entry], area: Area) -> Bool {
  not area.lots.is_empty()
    and area.lots.all_distinct(lot => lot.customer)
    and (every customer: Text {
      area.lots.any(lot => lot.customer == customer)
        == (pieces_from(entries, area.code, customer) > 0)
    })
    and every lot in area.lots {
      lot.pieces == pieces_from(entries, area.code, lot.customer)
        and lot.alone.units == tariff(terms, lot.pieces)
    }
}

// If no lot but the one at `at` is the customer's, then that's all of their postage.
proof fn only_lot(lots: [PricedLot], customer: Str, at: Int) {
  require every i, lot in lots { (lot.customer == customer) == (i == at) }
  claim alone_for(lots, customer) == (lots.get(at)?.alone.units else 0)

  if lots.size > 0 { only_lot(lots[..lots.size - 1], customer, at) }
}
