const terms = Terms { threshold: 200, standard_rate: 0.70, bulk_rate: 0.50 }

fn outline(rows: [(Str, Str, PieceCount)]) -> List<Text> {
  entries = rows.map(((customer, area, pieces)) => Entry { customer, area, pieces })
  pool(terms, entries).flat_map(area => {
    area.lots.map(lot => "{area.code} {lot.customer} {lot.pieces} {lot.alone} {lot.share}")
  })
}

test "only pieces for the same area are pooled" {
  expect outline([("ann", "941", 120), ("ann", "100", 150), ("bo", "941", 80), ("bo", "606", 150)])
    == [
      "941 ann 120 84.000 24.000",
      "941 bo 80 56.000 16.000",
      "100 ann 150 105.000 0.000",
      "606 bo 150 105.000 0.000",
    ]
}

test "a customer's own jobs count together, even alone" {
  expect outline([("ann", "941", 150), ("bo", "941", 100), ("ann", "941", 150)])
    == ["941 ann 300 150.000 15.000", "941 bo 100 70.000 5.000"]
}

expect outline([]).is_empty()
