// Who may see and do what. Queries and mutations get their jobs from these functions, and don't
// test the user themselves.
import calls
import server/backend { User }
import server/private_rows
import ../share/areas { AreaKind }
import ../share/figures { Figures }
import ../share/outcome { Outcome }
import ./billing { Bill, Settlement }
import ./in_mailing
import ./pooling { Area, Entry }
import ./pricing { PricedLot }
import ./roles { Role }
import ./state { Contents, Job, Mailing, State }

pub fn is_planner(user: User) -> Bool { user.role >= Role.planner.rank() }

// Every user may see a mailing's date and terms.
pub fn mailing(db: State, id: Str) -> Mailing {
  db.mailings.get(id)
    else fail calls.not_found("We can't find that mailing. It may have been deleted.")
}

pub fn mailing_to_change(db: State, id: Str) -> Mailing {
  if db.closings.has(id) { fail calls.invalid("This mailing has already been closed.") }
  mailing(db, id)
}

// ## Jobs

// A job that the user may see, with what's inside it.
pub data SeenJob { id: Text, saved: Job, contents: Contents }

// A job is for its customer's eyes, and a planner's too once it's in a mailing.
pub fn read_job(user: User, id: Str, saved: Job) -> SeenJob? {
  claim (result is not none)
    == (saved.contents.owner == user.id
      or (user.role >= Role.planner.rank() and saved.mailing_id is not none))

  may_see_any = is_planner(user) and saved.mailing_id is not none
  reader = private_rows.read_as(if may_see_any { saved.customer() } else { user.id })
  SeenJob { id, saved, contents: try saved.contents.read(reader) }
}

// Someone else's job gets the same answer as one that doesn't exist.
pub fn job(db: State, user: User, id: Str) -> SeenJob {
  claim succeeds == (db.jobs.row(id) is some(saved) and may_see(user, saved))
  claim if succeeds { result.id == id and is_as_saved(db, result) }

  if db.jobs.get(id) is some(saved) and read_job(user, id, saved) is some(seen) { return seen }
  fail calls.not_found("We can't find that job. It may have been deleted, or not be yours.")
}

// The newest comes first. Open them one at a time, since years of jobs don't fit in a request.
pub fn own_job_ids(db: State, user: User) -> List<Text> {
  claim every id: Text {
    result.has(id) == (db.jobs.row(id)?.contents.owner == user.id)
  }

  db.jobs.all_with_key(it => it.customer, user.id).reversed().keys()
}

// The jobs in a mailing that the user may see, oldest first.
pub fn jobs_in(db: State, user: User, mailing_id: Str) -> List<SeenJob> {
  spec shown = in_mailing.jobs(db, mailing_id)
    .filter(row => user.role >= Role.planner.rank() or row.1.contents.owner == user.id)
  claim identical(result.map(seen => (seen.id, seen.saved)), shown)

  in_mailing.find_jobs(db, mailing_id).filter_map(((id, saved)) => read_job(user, id, saved))
}

pub fn is_own(user: User, saved: Job) -> Bool { saved.customer() == user.id }

// Returns why the user may not edit or delete this job, or none if they may. The page is told this
// too, so it offers only what the server would allow.
pub fn refusal_to_change(db: State, user: User, saved: Job) -> Str? {
  if not is_own(user, saved) { return "Only its customer can change a job." }
  refusal_if_closed(db, saved)
}

pub fn refusal_to_send_back(db: State, user: User, saved: Job) -> Str? {
  if not is_planner(user) { return "Only a planner can send a job back." }
  if saved.mailing_id is none { return "This job isn't in a mailing." }
  refusal_if_closed(db, saved)
}

fn refusal_if_closed(db: State, saved: Job) -> Str? {
  if not db.closings.has(try saved.mailing_id) { return none }
  "This job's mailing has closed, so it can't be changed."
}

pub fn job_to_change(db: State, user: User, id: Str) -> SeenJob {
  found = job(db, user, id)
  if refusal_to_change(db, user, found.saved) is some(reason) { fail calls.forbidden(reason) }
  found
}

pub fn job_to_send_back(db: State, user: User, id: Str) -> SeenJob {
  found = job(db, user, id)
  if refusal_to_send_back(db, user, found.saved) is some(reason) { fail calls.forbidden(reason) }
  found
}

// All of that customer's jobs in the mailing, oldest first.
pub fn jobs_to_send_back(db: State, user: User, mailing_id: Str, customer: Str) -> List<SeenJob> {
  spec is_open = db.mailings.has(mailing_id) and not db.closings.has(mailing_id)
  claim succeeds == (user.role >= Role.planner.rank() and is_open)
  claim if succeeds {
    identical(
      result.map(seen => (seen.id, seen.saved)),
      in_mailing.jobs_of(db, mailing_id, customer),
    )
  }

  if not is_planner(user) { fail calls.forbidden("Only a planner can send jobs back.") }
  _ = mailing_to_change(db, mailing_id)
  in_mailing.find_jobs(db, mailing_id)
    .filter(row => row.1.customer() == customer)
    .filter_map(((id, saved)) => read_job(user, id, saved))
}

// The mailing's jobs that have an area which that kind doesn't take, oldest first.
pub fn jobs_that_dont_fit(db: State, user: User, mailing_id: Str, kind: AreaKind) -> List<SeenJob> {
  spec wanted = in_mailing.jobs(db, mailing_id).filter(row => not in_mailing.fits(row.1, kind))
  claim succeeds == (user.role >= Role.planner.rank())
  claim if succeeds { identical(result.map(seen => (seen.id, seen.saved)), wanted) }

  if not is_planner(user) { fail calls.forbidden("Only a planner can change a mailing.") }
  jobs = in_mailing.find_jobs(db, mailing_id)
  var misfits = List<SeenJob>()
  for at, (id, saved) in jobs {
    invariant identical(
      misfits.map(seen => (seen.id, seen.saved)),
      jobs[..at].filter(row => not in_mailing.fits(row.1, kind)),
    )

    seen = read_job(user, id, saved) else panic("a planner sees every job in a mailing")
    if not seen.contents.fits(kind) { misfits.push(seen) }
  }

  misfits
}

// ## Postage

pub fn whole_settlement(db: State, user: User, mailing_id: Str) -> Frozen<Settlement>? {
  claim if succeeds { (result is not none) == (user.role >= Role.planner.rank()) }
  claim if succeeds and result is some(settlement) {
    in_mailing.are_current_charges(db, mailing_id, settlement.value)
  }

  if is_planner(user) { settle(db, mailing_id) } else { none }
}

// A planner gets the whole mailing's figures, and a customer their own. It's none if there's no
// such mail.
pub fn headline(db: State, user: User, mailing_id: Str) -> Figures? {
  claim succeeds == (db.closings.has(mailing_id) or db.mailings.has(mailing_id))
  claim if succeeds and settle(db, mailing_id) returns settlement {
    if user.role >= Role.planner.rank() {
      are_whole_figures(result, settlement.value)
    } else {
      are_own_figures(result, settlement.bills, user.id)
    }
  }

  // However an open mailing is priced, a customer is shown just the pieces in their own jobs.
  claim if succeeds and user.role < Role.planner.rank() and not db.closings.has(mailing_id) {
    (result?.pieces else 0) == billing.pieces_of(in_mailing.mail(db, mailing_id), user.id)
  }

  settlement = settle(db, mailing_id)
  if settlement.bills.is_empty() { return none }
  if is_planner(user) { return settlement.figures() }
  settlement.bills.first_where(bill => bill.customer == user.id)?.figures()
}

pub data LotInArea { area: Text, outcome: Outcome, lot: PricedLot }

// What one customer may know of a mailing's postage.
pub data CustomerPart { bill: Bill?, lots: List<LotInArea> }

pub fn customer_part(db: State, user: User, mailing_id: Str, customer: Str) -> CustomerPart {
  claim if succeeds { customer == user.id or user.role >= Role.planner.rank() }
  claim if succeeds and result.bill is some(bill) { bill.customer == customer }
  claim if succeeds {
    every it in result.lots { it.lot.customer == customer }
  }

  // Nothing of theirs is left out or altered.
  claim if succeeds and settle(db, mailing_id) returns settlement {
    is_their_bill(result.bill, settlement.bills, customer)
      and are_their_lots(result.lots, settlement.areas, customer)
  }

  // The settlement lists areas in the order that anyone's jobs first named them, which would tell a
  // customer where others have mail.
  claim if succeeds {
    every i in 1..result.lots.size { result.lots[i - 1].area <= result.lots[i].area }
  }

  if customer != user.id and not is_planner(user) { fail calls.not_found() }
  terms = mailing(db, mailing_id).terms
  settlement = settle(db, mailing_id)
  var lots = List<LotInArea>()
  for at, area in settlement.areas {
    invariant are_their_lots(lots, settlement.areas[..at], customer)

    lot = area.lots.first_where(it => it.customer == customer) else continue
    lots.push(LotInArea { area: area.code, outcome: area.outcome(terms), lot })
  }

  prove are_their_lots(lots, settlement.areas, customer)
  lots.sort_by(it => it.area[..])
  CustomerPart { bill: settlement.bills.first_where(bill => bill.customer == customer), lots }
}

// Anyone's postage depends on everyone's jobs, so this reads them all. It's private, and each
// function that calls it gives out only what the user may see.
fn settle(db: State, mailing_id: Str) -> Frozen<Settlement> {
  // A closed mailing has the charges that were saved, and an open one is priced from just its jobs.
  claim succeeds == (db.closings.has(mailing_id) or db.mailings.has(mailing_id))
  claim if succeeds { in_mailing.are_current_charges(db, mailing_id, result.value) }

  if db.closings.get(mailing_id) is some(closing) {
    saved = closing.settlement.read(private_rows.read_as(mailing_id)) else panic("that's its owner")
    return saved
  }

  terms = mailing(db, mailing_id).terms
  jobs = in_mailing.find_jobs(db, mailing_id)
  var entries = List<Entry>()
  for at, (_, job) in jobs {
    invariant identical(
      entries,
      jobs[..at].flat_map(row => in_mailing.mail_of(row.1, terms.area_kind)),
    )

    customer = job.customer()
    contents = job.contents.read(private_rows.read_as(customer)) else panic("that's its owner")
    entries.append(contents.counts.map(count => Entry {
      customer,
      area: terms.area_kind.area_of(count.area),
      pieces: count.pieces,
    }))
  }

  Frozen.of(billing.settle(terms, entries))
}

// ## What the claims mean

spec fn may_see(user: User, saved: Job) -> Bool {
  saved.contents.owner == user.id
    or (user.role >= Role.planner.rank() and saved.mailing_id is not none)
}

spec fn is_as_saved(db: State, seen: SeenJob) -> Bool {
  db.jobs.row(seen.id) is some(saved)
    and identical(seen.saved, saved)
    and saved.contents.read(private_rows.read_as(saved.contents.owner)) is some(contents)
    and identical(seen.contents, contents)
}

spec fn is_their_bill(shown: Bill?, bills: [Bill], customer: Str) -> Bool {
  bill = shown else return bills.all(it => it.customer != customer)
  bills.has(bill)
}

spec fn are_their_lots(lots: [LotInArea], areas: [Area], customer: Str) -> Bool {
  are_all_real = every it in lots {
    any area in areas { area.code == it.area and area.lots.has(it.lot) }
  }

  are_all_there = every area in areas {
    if area.lots.any(lot => lot.customer == customer) { lots.any(it => it.area == area.code) }
  }

  are_all_real and are_all_there
}

// Whether these are the figures on the customer's own bill, or none if they have no bill.
spec fn are_own_figures(shown: Figures?, bills: [Bill], customer: Str) -> Bool {
  figures = shown else return bills.all(bill => bill.customer != customer)
  any bill in bills {
    bill.customer == customer
      and figures == Figures { pieces: bill.pieces, alone: bill.alone, together: bill.charge }
  }
}

spec fn are_whole_figures(shown: Figures?, settlement: Settlement) -> Bool {
  figures = shown else return settlement.bills.is_empty()
  not settlement.bills.is_empty()
    and figures.pieces == settlement.bills.sum(bill => bill.pieces)
    and figures.alone.units == settlement.bills.sum(bill => bill.alone.units)
    and figures.together == settlement.postage
}
