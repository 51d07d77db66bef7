// What mail costs.
import ./areas { AreaKind }

// What's billed, in whole cents.
pub type Dollars = Decimal(2)

// Postal rates go to a tenth of a cent, so postage is worked out that finely until it's billed.
pub type Postage = Decimal(3)

// A form shows the message that follows each `where`.
pub type Rate = Postage where 0 < it <= 100, "Enter a rate from $0.001 to $100."
pub type Threshold = Int where it >= 2, "Enter a threshold of at least 2 pieces."

// An area that gets `threshold` pieces or more has them all mailed at the bulk rate.
pub data Terms {
  threshold: Threshold,
  standard_rate: Rate,
  bulk_rate: Rate,
  area_kind: AreaKind = :as_written,
  tops_up_near_misses: Bool = false,
} where bulk_rate < standard_rate, "The bulk rate has to be lower than the standard rate."

// What it costs to mail this many pieces to one area, with no topping up.
pub fn Terms.postage(self, pieces: Int) -> Postage {
  claim result.units == tariff(self, pieces)

  if @qualifies(pieces) { @bulk_rate * pieces } else { @standard_rate * pieces }
}

// What the house pays for an area in which everyone's pieces come to this many.
pub fn Terms.combined_postage(self, pieces: Int) -> Postage {
  claim result.units == combined_tariff(self, pieces)

  // Topping up never adds to an area's postage, and isn't done unless the planner asked for it.
  claim result.units <= tariff(self, pieces)
  claim if not @tops_up_near_misses { result.units == tariff(self, pieces) }

  @postage(if @tops_up(pieces) { @threshold } else { pieces })
}

pub fn Terms.qualifies(self, pieces: Int) -> Bool { pieces >= @threshold }

pub fn Terms.is_near_miss(self, pieces: Int) -> Bool { 0 < @threshold - pieces <= @threshold / 4 }

// Whether the house pays for an area's missing pieces. With a small discount they can cost more
// than the bulk rate saves, and its customers would then pay more than they would alone.
pub fn Terms.tops_up(self, pieces: Int) -> Bool {
  claim result == is_topped_up(self, pieces)

  @tops_up_near_misses and @is_near_miss(pieces) and @postage(@threshold) <= @postage(pieces)
}

// What a piece saves by going at the bulk rate.
pub fn Terms.discount(self) -> Postage { @standard_rate - @bulk_rate }

// The post office's price in tenths of a cent, which the claims about money are measured against.
pub spec fn tariff(terms: Terms, pieces: Int) -> Int {
  rate = if pieces < terms.threshold { terms.standard_rate } else { terms.bulk_rate }
  rate.units * pieces
}

// Its price for all of an area's mail, including any missing pieces that are paid for.
pub spec fn combined_tariff(terms: Terms, pieces: Int) -> Int {
  if is_topped_up(terms, pieces) { return terms.threshold * terms.bulk_rate.units }
  tariff(terms, pieces)
}

pub spec fn is_topped_up(terms: Terms, pieces: Int) -> Bool {
  terms.tops_up_near_misses
    and pieces < terms.threshold
    and 4 * pieces >= 3 * terms.threshold
    and terms.threshold * terms.bulk_rate.units <= pieces * terms.standard_rate.units
}
