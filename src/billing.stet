// Adding up each customer's areas, and rounding the totals to whole cents.
import server/store
import ../share/figures { Figures }
import ../share/postage { Dollars, Postage, Terms, tariff }
import ./pooling { Area, Entry, alone_for, has_each_area_once, paid_for, pieces_from, pieces_to }
import ./pricing { PricedLot }

pub type Bill {
  pub readonly customer: Text,
  pub readonly pieces: Int,
  pub readonly alone: Dollars,
  pub readonly charge: Dollars,
}
  // Nobody pays more than they would alone, and nobody is paid to mail.
  claim 0 <= @charge <= @alone

pub Bill is store.Row

pub fn Bill.figures(self) -> Figures {
  Figures { pieces: @pieces, alone: @alone, together: @charge }
}

pub type Settlement {
  pub readonly areas: List<Area>,
  pub readonly bills: List<Bill>,
  pub readonly postage: Dollars,
}
  // The charges add up to the combined postage.
  claim @bills.sum(bill => bill.charge.units) == @postage.units

pub Settlement is store.Row

pub fn Settlement.figures(self) -> Figures {
  Figures {
    pieces: @bills.sum(bill => bill.pieces),
    alone: @bills.sum(bill => bill.alone),
    together: @postage,
  }
}

pub fn settle(terms: Terms, entries: [Entry]) -> Settlement {
  claim has_each_area_once(result.areas, entries)

  // What pooling saves in an area goes to the customers with mail there, by pieces.
  claim every area in result.areas {
    pooling.is_priced(terms, entries, area) and pooling.is_shared(terms, entries, area)
  }

  // The combined postage is the post office's price for all of the mail.
  claim result.postage.units
    == cents(result.areas.sum(area => tariff(terms, pieces_to(entries, area.code))))

  // A customer's postage alone is its price for just their mail.
  claim every bill in result.bills {
    bill.alone.units == cents(
      result.areas.sum(area => tariff(terms, pieces_from(entries, area.code, bill.customer)))
    )
  }

  // Nobody has two bills, and each is within a cent of what its lots come to.
  claim result.bills.all_distinct(bill => bill.customer)
  claim every bill in result.bills {
    -10 < bill.charge.units * 10 - result.areas.sum(area => owed_by(area.lots, bill.customer)) < 10
  }

  areas = pooling.pool(terms, entries)
  postage = areas.sum(area => area.lots.sum(lot => lot.together()))
  bills = round_to_cents(add_up(areas))
  Settlement { areas, bills, postage: round_up(postage) }
}

type Account { pieces: Int = 0, alone: Postage = 0, together: Postage = 0 }
  claim 0 <= @together <= @alone

// By customer.
fn add_up(areas: [Area]) -> Map<Text, Account> {
  claim result.values().sum(account => account.together.units)
    == areas.sum(area => paid_for(area.lots))
  claim every customer, account in result {
    account.alone.units == areas.sum(area => alone_for(area.lots, customer))
      and account.together.units == areas.sum(area => owed_by(area.lots, customer))
  }

  var accounts = Map<Text, Account>()
  for at, area in areas {
    invariant accounts.values().sum(account => account.together.units)
      == areas[..at].sum(done => paid_for(done.lots))
    invariant every customer: Text {
      (accounts.get(customer)?.alone.units else 0)
          == areas[..at].sum(done => alone_for(done.lots, customer))
        and (accounts.get(customer)?.together.units else 0)
          == areas[..at].sum(done => owed_by(done.lots, customer))
    }

    add_lots(edit accounts, area.lots)
  }

  accounts
}

fn add_lots(edit accounts: Map<Text, Account>, lots: [PricedLot]) {
  claim has_added(old accounts, lots, accounts)

  for at, lot in lots {
    invariant has_added(old accounts, lots[..at], accounts)

    account = accounts.get(lot.customer) else Account {}
    accounts[lot.customer] = Account {
      pieces: account.pieces + lot.pieces,
      alone: account.alone + lot.alone,
      together: account.together + lot.together(),
    }
  }
}

// Each charge is rounded up, after taking off what those before it were overcharged by rounding.
// So the running total is always the exact one, rounded up.
fn round_to_cents(accounts: Map<Text, Account>) -> List<Bill> {
  claim result.sum(bill => bill.charge.units)
    == cents(accounts.values().sum(account => account.together.units))
  claim result.size == accounts.size
  claim every i, bill in result {
    bill.customer == accounts.key_at(i) and is_rounded(accounts.value_at(i), bill)
  }

  var bills = List<Bill>(), overcharged = Postage(0)
  for at in 0..accounts.size {
    invariant 0 <= overcharged < 0.01 and bills.size == at
    invariant bills.sum(bill => bill.charge.units) * 10
      == accounts.values()[..at].sum(done => done.together.units) + overcharged.units

    Account { pieces, alone, together } = accounts.value_at(at)
    charge = round_up(together - overcharged)
    overcharged += Postage.units(charge.units * 10) - together
    bills.push(Bill { customer: accounts.key_at(at), pieces, alone: round_up(alone), charge })
  }

  bills
}

fn round_up(amount: Postage) -> Dollars { Dollars.units(amount.units.ceil_div(10)) }

// ## What the claims mean

spec fn cents(tenths: Int) -> Int { (tenths + 9).floor_div(10) }

spec fn owed_by(lots: [PricedLot], customer: Str) -> Int {
  lots.sum(lot => if lot.customer == customer { lot.alone.units - lot.share.units } else { 0 })
}

spec fn has_added(
  before: Map<Text, Account>,
  lots: [PricedLot],
  after: Map<Text, Account>,
) -> Bool {
  after.values().sum(account => account.together.units)
      == before.values().sum(account => account.together.units) + paid_for(lots)
    and every customer: Text {
      (after.get(customer)?.alone.units else 0)
          == (before.get(customer)?.alone.units else 0) + alone_for(lots, customer)
        and (after.get(customer)?.together.units else 0)
          == (before.get(customer)?.together.units else 0) + owed_by(lots, customer)
    }
}

spec fn is_rounded(account: Account, bill: Bill) -> Bool {
  bill.alone.units == cents(account.alone.units)
    and -10 < bill.charge.units * 10 - account.together.units < 10
}
