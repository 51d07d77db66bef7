const terms = Terms { threshold: 200, standard_rate: 0.70, bulk_rate: 0.50 }

fn priced(counts: [Int], given: Terms = terms) -> List<PricedLot> {
  price(given, counts.map(pieces => Lot { customer: "someone", pieces }))
}

fn shares_of(counts: [Int], given: Terms = terms) -> List<Postage> {
  priced(counts, given).map(lot => lot.share)
}

test "an area qualifies at the threshold, and not one piece sooner" {
  expect shares_of([120, 79]) == [0, 0]
  expect shares_of([120, 80]) == [24, 16]
  expect priced([120, 80]).map(lot => (lot.alone, lot.together())) == [(84, 60), (56, 40)]
}

test "pooling adds nothing where every lot has the bulk rate already" {
  expect shares_of([200]) == [0]
  expect shares_of([200, 500]) == [0, 0]
}

test "a large lot shares in what it saves a small one" {
  expect shares_of([300, 100]) == [15, 5]
  expect shares_of([200, 50, 50]) == [13.333, 3.333, 3.334]
}

test "with a very deep discount, a large lot goes free but isn't paid for" {
  deep = Terms { threshold: 100, standard_rate: 1, bulk_rate: 0.10 }

  // By pieces alone, the first lot would get $45 off its $10.
  expect priced([100, 75, 25], deep).map(lot => lot.together()) == [0, 15, 5]

  // Both large lots go free, and the small ones share the other $83 in thirds.
  expect shares_of([40, 100, 80, 150], deep) == [27.666, 10, 55.334, 15]
}

test "the largest lots at the highest rate don't overflow" {
  steep = Terms { threshold: 1_000_000_000, standard_rate: 100, bulk_rate: 50 }
  expect shares_of([600_000_000, 400_000_000], steep) == [30_000_000_000, 20_000_000_000]
}
