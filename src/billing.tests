fn settled(terms: Terms, rows: [(Str, Str, pooling.PieceCount)]) -> Settlement {
  settle(terms, rows.map(((customer, area, pieces)) => Entry { customer, area, pieces }))
}

fn outline(settlement: Settlement) -> List<Text> {
  settlement.bills.map(bill => "{bill.customer} {bill.pieces} {bill.alone} {bill.charge}")
}

test "a bill adds up pooled, shared and standard areas" {
  terms = Terms { threshold: 200, standard_rate: 0.70, bulk_rate: 0.50 }
  settlement = settled(terms, [
    ("ann", "941", 120),
    ("ann", "100", 300),
    ("ann", "606", 50),
    ("bo", "941", 80),
    ("bo", "100", 100),
    ("cy", "606", 149),
  ])

  expect outline(settlement)
    == ["ann 470 269.00 230.00", "bo 180 126.00 105.00", "cy 149 104.30 104.30"]
  expect settlement.postage == 439.30
}

test "fractions of a cent are neither lost nor charged twice" {
  terms = Terms { threshold: 3, standard_rate: 0.784, bulk_rate: 0.593 }
  settlement = settled(terms, [("ann", "1", 1), ("bo", "1", 1), ("cy", "1", 1)])
  expect outline(settlement) == ["ann 1 0.79 0.60", "bo 1 0.79 0.59", "cy 1 0.79 0.59"]
  expect settlement.postage == 1.78
}

test "a topped-up area's odd cent is charged once" {
  terms = Terms { threshold: 200, standard_rate: 0.70, bulk_rate: 0.50, tops_up_near_misses: true }
  settlement = settled(terms, [("ann", "941", 60), ("bo", "941", 60), ("cy", "941", 60)])
  expect outline(settlement) == ["ann 60 42.00 33.34", "bo 60 42.00 33.33", "cy 60 42.00 33.33"]
  expect settlement.postage == 100
}

test "an empty mailing costs nothing" {
  settlement = settled(Terms { threshold: 2, standard_rate: 1, bulk_rate: 0.5 }, [])
  expect settlement.bills.is_empty() and settlement.postage == 0
}

type Small = Int where 0 <= it <= 3
type Some = Int where 1 <= it <= 60
type Tenths = Int where 1 <= it <= 900

test "the bills match a plain model" (
  rows: List<(Small, Small, Some)>,
  threshold: Some,
  bulk: Tenths,
  discount: Tenths,
) {
  terms = Terms {
    threshold: threshold + 1,
    standard_rate: Postage.units(bulk + discount),
    bulk_rate: Postage.units(bulk),
    tops_up_near_misses: each(false, true),
  }

  check_against_model(terms, rows)
}

// Few areas in the test above are near misses, so here the threshold follows the first one's
// pieces.
test "the bills match that model around the edges of topping up" (
  rows: List<(Small, Small, Some)>,
  bulk: Tenths,
  discount: Tenths,
) {
  (_, first_area, _) = rows.first() else return
  total = rows.filter(row => row.1 == first_area).sum(row => row.2)
  terms = Terms {
    threshold: max(2, total + each(0, 1, total / 3, total / 3 + 1)),
    standard_rate: Postage.units(bulk + discount),
    bulk_rate: Postage.units(bulk),
    tops_up_near_misses: true,
  }

  check_against_model(terms, rows)
}

fn check_against_model(terms: Terms, rows: [(Small, Small, Some)]) {
  entries = rows.map(((who, area, pieces)) => Entry { customer: "{who}", area: "{area}", pieces })
  bills = settle(terms, entries).bills
  expect Set.of(bills.map(bill => bill.customer)) == Set.of(entries.map(entry => entry.customer))
  for bill in bills {
    expect bill.pieces == entries.filter(it => it.customer == bill.customer).sum(it => it.pieces)
    var exact = 0.0
    for area in 0..=3 {
      exact += model_cost(terms, entries.filter(it => it.area == "{area}"), bill.customer)
    }

    // Rounding may move a charge by a cent, and by a tenth of one in each of the four areas.
    expect (F64(bill.charge) - exact).abs() < 0.014
  }
}

// What a customer pays for one area, worked out a piece at a time, with no rounding.
fn model_cost(terms: Terms, entries: [Entry], customer: Str) -> F64 {
  (standard, bulk) = (F64(terms.standard_rate), F64(terms.bulk_rate))
  mine = count_of(entries, customer)
  total = entries.sum(entry => entry.pieces)
  if total < terms.threshold {
    is_near = F64(terms.threshold - total) <= 0.25 * F64(terms.threshold)
    if not (terms.tops_up_near_misses and is_near) { return F64(mine) * standard }
    return F64(mine) * min(standard, F64(terms.threshold) * bulk / F64(total))
  }

  small =
    entries.filter(it => count_of(entries, it.customer) < terms.threshold).sum(it => it.pieces)
  off_each = F64(small) * (standard - bulk) / F64(total)
  if mine >= terms.threshold { return F64(mine) * max(0.0, bulk - off_each) }
  if off_each <= bulk { return F64(mine) * (standard - off_each) }
  F64(mine) * F64(total) * bulk / F64(small)
}

fn count_of(entries: [Entry], customer: Str) -> Int {
  entries.filter(entry => entry.customer == customer).sum(entry => entry.pieces)
}

// ## Where the odd cents go

// `new_area` is where the same pieces go in a second mailing.
type Row { customer: Small, area: Small, new_area: Small, pieces: Some }

fn charges(terms: Terms, entries: [Entry]) -> Map<Text, Dollars> {
  Map.of(settle(terms, entries).bills, bill => (bill.customer, bill.charge))
}

test "where nothing pools, no charge depends on where anyone's mail goes, or on who they are" (
  rows: List<Row>,
  rate: Tenths,
) {
  terms = Terms {
    threshold: Int.max_value(),
    standard_rate: Postage.units(rate + 1),
    bulk_rate: Postage.units(rate),
  }

  before = charges(terms, rows.map(row => Entry {
    customer: "{row.customer}",
    area: "{row.area}",
    pieces: row.pieces,
  }))

  after = charges(terms, rows.map(row => Entry {
    customer: "{3 - row.customer}",
    area: "{row.new_area}",
    pieces: row.pieces,
  }))

  for customer in 0..=3 {
    expect before.get("{customer}") == after.get("{3 - customer}")
  }
}
