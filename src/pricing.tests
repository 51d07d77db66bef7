const terms = Terms { threshold: 200, standard_rate: 0.70, bulk_rate: 0.50 }

fn priced(counts: [Int], given: Terms = terms) -> List<PricedLot> {
  price(given, counts.map(pieces => Lot { customer: "someone", pieces }))
}

fn shares_of(counts: [Int], given: Terms = terms) -> List<Postage> {
  priced(counts, given).map(lot => lot.share)
}

test "an area qualifies at the threshold, and not one piece sooner" {
  expect shares_of([120, 79]) == [0, 0]
  expect shares_of([120, 80]) == [24, 16]
  expect priced([120, 80]).map(lot => (lot.alone, lot.together())) == [(84, 60), (56, 40)]
}

test "pooling adds nothing where every lot has the bulk rate already" {
  expect shares_of([200]) == [0]
  expect shares_of([200, 500]) == [0, 0]
}

test "a large lot shares in what it saves a small one" {
  expect shares_of([300, 100]) == [15, 5]
  expect shares_of([200, 50, 50]) == [13.333, 3.333, 3.334]
}

test "with a very deep discount, a large lot goes free but isn't paid for" {
  deep = Terms { threshold: 100, standard_rate: 1, bulk_rate: 0.10 }

  // By pieces alone, the first lot would get $45 off its $10.
  expect priced([100, 75, 25], deep).map(lot => lot.together()) == [0, 15, 5]

  // Both large lots go free, and the small ones share the other $83 in thirds.
  expect shares_of([40, 100, 80, 150], deep) == [27.666, 10, 55.334, 15]
}

test "the largest lots at the highest rate don't overflow" {
  steep = Terms { threshold: 1_000_000_000, standard_rate: 100, bulk_rate: 50 }
  expect shares_of([600_000_000, 400_000_000], steep) == [30_000_000_000, 20_000_000_000]
}

// ## Topping up

const topping_up = Terms { ..terms, tops_up_near_misses: true }

fn paid(counts: [Int], given: Terms = topping_up) -> List<Postage> {
  priced(counts, given).map(lot => lot.together())
}

test "an area is topped up from a quarter short of the threshold, until it reaches it" {
  expect paid([90, 59]) == [63, 41.30]
  expect paid([90, 60]) == [60, 40]
  expect paid([199]) == [100]
  expect paid([90, 111]) == [45, 55.50]
  expect paid([90, 60], terms) == [63, 42]
}

test "a lot that nearly reaches the threshold isn't topped up alone, or in a larger pool" {
  expect priced([180], topping_up).map(lot => (lot.alone, lot.together())) == [(126, 100)]
  expect priced([180, 300], topping_up) == priced([180, 300], terms)
}

test "an area isn't topped up where that would cost more than the standard rate" {
  // The threshold's 200 pieces cost $120, which is between the postage for 171 and for 172.
  slight = Terms { ..topping_up, bulk_rate: 0.60 }
  expect paid([90, 60], slight) == [63, 42]
  expect paid([171], slight) == [119.70]
  expect paid([172], slight) == [120]
}

test "with a very deep discount, a topped-up area's postage is still divided by pieces" {
  expect paid([100, 50, 1], Terms { ..topping_up, bulk_rate: 0.001 }) == [0.133, 0.066, 0.001]
}

test "topping up doesn't overflow, at the largest pool or the highest threshold" {
  steep = Terms { ..topping_up, threshold: 250_000_000_000, standard_rate: 100, bulk_rate: 60 }
  expect paid([150_000_000_000, 50_000_000_000], steep) == [11_250_000_000_000, 3_750_000_000_000]
  expect paid([1], Terms { ..steep, threshold: Int.max_value() }) == [100]
}
