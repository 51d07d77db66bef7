// Adding up each customer's areas, and rounding the totals to whole cents.
import server/store
import ../share/figures { Figures }
import ../share/postage { Dollars, Postage, Terms, combined_tariff, tariff }
import ./pooling { Area, Entry, alone_for, has_each_area_once, paid_for, pieces_from, pieces_to }
import ./pricing { PricedLot }

pub type Bill {
  pub readonly customer: Text,
  pub readonly pieces: Int,
  pub readonly alone: Dollars,
  pub readonly charge: Dollars,
}
  // Nobody pays more than they would alone, and nobody is paid to mail.
  claim 0 <= @charge <= @alone

pub Bill is store.Row

pub fn Bill.figures(self) -> Figures {
  Figures { pieces: @pieces, alone: @alone, together: @charge }
}

pub type Settlement {
  pub readonly areas: List<Area>,
  pub readonly bills: List<Bill>,
  pub readonly postage: Dollars,
}
  // The charges add up to the combined postage.
  claim @bills.sum(bill => bill.charge.units) == @postage.units

pub Settlement is store.Row

pub fn Settlement.figures(self) -> Figures {
  Figures {
    pieces: @bills.sum(bill => bill.pieces),
    alone: @bills.sum(bill => bill.alone),
    together: @postage,
  }
}

pub fn settle(terms: Terms, entries: [Entry]) -> Settlement {
  claim is_settlement_of(terms, entries, result)

  areas = pooling.pool(terms, entries)
  postage = areas.sum(area => area.lots.sum(lot => lot.together()))
  prove every customer: Text {
    areas.sum(area => pieces_in(area.lots, customer)) == pieces_of(entries, customer)
  } by {
    lots_hold_all_pieces(terms, entries, areas, customer)
  }

  prove every customer: Text {
    areas.sum(area => alone_for(area.lots, customer))
      == areas.sum(area => tariff(terms, pieces_from(entries, area.code, customer)))
  }

  accounts = in_order_of_arrival(add_up(areas), entries)
  prove every customer, account in accounts {
    account.alone.units == areas.sum(area => alone_for(area.lots, customer))
      and account.together.units == areas.sum(area => owed_by(area.lots, customer))
      and 0 < account.pieces == pieces_of(entries, customer)
  }

  bills = round_to_cents(accounts)
  prove every bill in bills {
    bill.alone.units == cents(areas.sum(area => alone_for(area.lots, bill.customer)))
  }

  prove every entry in entries { bills.any(bill => bill.customer == entry.customer) } by {
    prove pieces_of(entries, entry.customer) > 0
    prove accounts.position(entry.customer) is some(at) and bills[at].customer == entry.customer
  }

  Settlement { areas, bills, postage: round_up(postage) }
}

// Everything that's claimed of a mailing's charges, apart from what their types claim.
pub spec fn is_settlement_of(terms: Terms, entries: [Entry], settlement: Settlement) -> Bool {
  opaque
  Settlement { areas, bills, postage } = settlement

  // What pooling saves in an area goes to the customers with mail there, by pieces.
  are_areas_right = has_each_area_once(areas, entries) and every area in areas {
    pooling.is_priced(terms, entries, area) and pooling.is_shared(terms, entries, area)
  }

  // The combined postage is the post office's price for all of the mail, and for any topping up.
  is_postage_right =
    postage.units == cents(areas.sum(area => combined_tariff(terms, pieces_to(entries, area.code))))

  // Everyone with mail has one bill, for their number of pieces, and nobody else is billed.
  is_everyone_billed = every entry in entries { bills.any(bill => bill.customer == entry.customer) }
  are_pieces_right = every bill in bills { 0 < bill.pieces == pieces_of(entries, bill.customer) }
  is_billed_once = bills.all_distinct(bill => bill.customer)

  // A customer's postage alone is the post office's price for just their mail.
  is_alone_right = every bill in bills {
    bill.alone.units
      == cents(areas.sum(area => tariff(terms, pieces_from(entries, area.code, bill.customer))))
  }

  // Each charge is within a cent of what its lots come to.
  are_charges_right = every bill in bills {
    -10 < bill.charge.units * 10 - areas.sum(area => owed_by(area.lots, bill.customer)) < 10
  }

  are_areas_right
    and is_postage_right
    and is_everyone_billed
    and are_pieces_right
    and is_billed_once
    and is_alone_right
    and are_charges_right
}

type Account { pieces: Int = 0, alone: Postage = 0, together: Postage = 0 }
  claim 0 <= @together <= @alone

// By customer.
fn add_up(areas: [Area]) -> Map<Text, Account> {
  proved require every area in areas {
    every lot in area.lots { lot.pieces > 0 }
  }

  claim result.values().sum(account => account.together.units)
    == areas.sum(area => paid_for(area.lots))
  claim every customer, account in result {
    account.alone.units == areas.sum(area => alone_for(area.lots, customer))
      and account.together.units == areas.sum(area => owed_by(area.lots, customer))
  }

  claim every _, account in result { account.pieces > 0 }
  claim every customer: Text {
    (result.get(customer)?.pieces else 0) == areas.sum(area => pieces_in(area.lots, customer))
  }

  var accounts = Map<Text, Account>()
  for at, area in areas {
    invariant accounts.values().sum(account => account.together.units)
      == areas[..at].sum(done => paid_for(done.lots))
    invariant every customer: Text {
      (accounts.get(customer)?.alone.units else 0)
          == areas[..at].sum(done => alone_for(done.lots, customer))
        and (accounts.get(customer)?.together.units else 0)
          == areas[..at].sum(done => owed_by(done.lots, customer))
        and (accounts.get(customer)?.pieces else 0)
          == areas[..at].sum(done => pieces_in(done.lots, customer))
    }

    add_lots(edit accounts, area.lots)
  }

  accounts
}

fn add_lots(edit accounts: Map<Text, Account>, lots: [PricedLot]) {
  proved require every lot in lots { lot.pieces > 0 }
  proved require every _, account in accounts { account.pieces > 0 }
  claim every _, account in accounts { account.pieces > 0 }
  claim has_added(old accounts, lots, accounts)

  for at, lot in lots {
    invariant has_added(old accounts, lots[..at], accounts)

    account = accounts.get(lot.customer) else Account {}
    accounts[lot.customer] = Account {
      pieces: account.pieces + lot.pieces,
      alone: account.alone + lot.alone,
      together: account.together + lot.together(),
    }
  }
}

// A charge's cent depends on those before it. So in the order of their areas, it would tell a
// customer where others have mail, and in the order of their ids, who else is in the mailing.
fn in_order_of_arrival(accounts: Map<Text, Account>, entries: [Entry]) -> Map<Text, Account> {
  proved require every customer, _ in accounts { entries.any(entry => entry.customer == customer) }
  claim every customer: Text { identical(result.get(customer), accounts.get(customer)) }
  claim result.values().sum(account => account.together.units)
    == accounts.values().sum(account => account.together.units)

  var ordered = Map<Text, Account>()
  for entry in entries {
    if ordered.has(entry.customer) { continue }
    ordered[entry.customer] = accounts.get(entry.customer) else panic("all mail has an account")
  }

  proof permutation_of_equal_maps(ordered, accounts)
  ordered
}

// Each charge is rounded up, after taking off what those before it were overcharged by rounding.
// So the running total is always the exact one, rounded up.
fn round_to_cents(accounts: Map<Text, Account>) -> List<Bill> {
  claim result.sum(bill => bill.charge.units)
    == cents(accounts.values().sum(account => account.together.units))
  claim result.size == accounts.size
  claim every i, bill in result {
    bill.customer == accounts.key_at(i) and is_rounded(accounts.value_at(i), bill)
  }

  var bills = List<Bill>(), overcharged = Postage(0)
  for at in 0..accounts.size {
    invariant 0 <= overcharged < 0.01 and bills.size == at
    invariant bills.sum(bill => bill.charge.units) * 10
      == accounts.values()[..at].sum(done => done.together.units) + overcharged.units

    Account { pieces, alone, together } = accounts.value_at(at)
    charge = round_up(together - overcharged)
    overcharged += Postage.units(charge.units * 10) - together
    bills.push(Bill { customer: accounts.key_at(at), pieces, alone: round_up(alone), charge })
  }

  bills
}

fn round_up(amount: Postage) -> Dollars { Dollars.units(amount.units.ceil_div(10)) }

// ## What the claims mean

spec fn cents(tenths: Int) -> Int { (tenths + 9).floor_div(10) }

pub spec fn pieces_of(entries: [Entry], customer: Str) -> Int {
  entries.sum(entry => if entry.customer == customer { entry.pieces } else { 0 })
}

spec fn pieces_in(lots: [PricedLot], customer: Str) -> Int {
  lots.sum(lot => if lot.customer == customer { lot.pieces } else { 0 })
}

spec fn owed_by(lots: [PricedLot], customer: Str) -> Int {
  lots.sum(lot => if lot.customer == customer { lot.alone.units - lot.share.units } else { 0 })
}

spec fn has_added(
  before: Map<Text, Account>,
  lots: [PricedLot],
  after: Map<Text, Account>,
) -> Bool {
  after.values().sum(account => account.together.units)
      == before.values().sum(account => account.together.units) + paid_for(lots)
    and every customer: Text {
      (after.get(customer)?.alone.units else 0)
          == (before.get(customer)?.alone.units else 0) + alone_for(lots, customer)
        and (after.get(customer)?.together.units else 0)
          == (before.get(customer)?.together.units else 0) + owed_by(lots, customer)
        and (after.get(customer)?.pieces else 0)
          == (before.get(customer)?.pieces else 0) + pieces_in(lots, customer)
    }
}

spec fn is_rounded(account: Account, bill: Bill) -> Bool {
  bill.pieces == account.pieces
    and bill.alone.units == cents(account.alone.units)
    and -10 < bill.charge.units * 10 - account.together.units < 10
}

// ## Lemmas

// A customer's pieces come to the same, whether they're added up by area or by row.
proof fn lots_hold_all_pieces(terms: Terms, entries: [Entry], areas: [Area], customer: Str) {
  require has_each_area_once(areas, entries)
  require every area in areas { pooling.is_shared(terms, entries, area) }
  claim areas.sum(area => pieces_in(area.lots, customer)) == pieces_of(entries, customer)

  areas_cover_entries(entries, areas, customer)
}

// Each row is counted in exactly one area.
proof fn areas_cover_entries(entries: [Entry], areas: [Area], customer: Str) {
  require has_each_area_once(areas, entries)
  claim areas.sum(area => pieces_from(entries, area.code, customer)) == pieces_of(entries, customer)

  sum_by_rows_or_columns(
    areas,
    entries,
    (area, entry) => pieces_there(entry, area, customer),
    area => pieces_from(entries, area.code, customer),
    entry => if entry.customer == customer { entry.pieces } else { 0 },
  )
}

spec fn pieces_there(entry: Entry, area: Area, customer: Str) -> Int {
  if entry.area == area.code and entry.customer == customer { entry.pieces } else { 0 }
}
