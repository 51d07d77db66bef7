// What mail costs.
import ./areas { AreaKind }

// What's billed, in whole cents.
pub type Dollars = Decimal(2)

// Postal rates go to a tenth of a cent, so postage is worked out that finely until it's billed.
pub type Postage = Decimal(3)

// A form shows the message that follows each `where`.
pub type Rate = Postage where 0 < it <= 100, "Enter a rate from $0.001 to $100."
pub type Threshold = Int where it >= 2, "Enter a threshold of at least 2 pieces."

// An area that gets `threshold` pieces or more has them all mailed at the bulk rate.
pub data Terms {
  threshold: Threshold,
  standard_rate: Rate,
  bulk_rate: Rate,
  area_kind: AreaKind = :as_written,
} where bulk_rate < standard_rate, "The bulk rate has to be lower than the standard rate."

// What it costs to mail this many pieces to one area.
pub fn Terms.postage(self, pieces: Int) -> Postage {
  claim result.units == tariff(self, pieces)

  if @qualifies(pieces) { @bulk_rate * pieces } else { @standard_rate * pieces }
}

pub fn Terms.qualifies(self, pieces: Int) -> Bool { pieces >= @threshold }

// What a piece saves by going at the bulk rate.
pub fn Terms.discount(self) -> Postage { @standard_rate - @bulk_rate }

// The post office's price in tenths of a cent, which the claims about money are measured against.
pub spec fn tariff(terms: Terms, pieces: Int) -> Int {
  rate = if pieces < terms.threshold { terms.standard_rate } else { terms.bulk_rate }
  rate.units * pieces
}
