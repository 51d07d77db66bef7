// What's in a mailing. The spec functions say so without the index, by looking at every saved job.
import server/private_rows
import ../share/areas { AreaKind }
import ./billing { Settlement, is_settlement_of }
import ./pooling { Entry }
import ./state { Closing, Job, State }

// The mailing's jobs under their ids, oldest first.
pub fn find_jobs(db: State, mailing_id: Str) -> List<(Text, Job)> {
  claim identical(result, jobs(db, mailing_id))

  found = db.jobs.all_with_key(it => it.mailing, mailing_id).to_list()
  spec wanted = jobs(db, mailing_id)
  prove is_in_order(found)
  prove is_in_order(db.jobs.entries())
  prove is_in_order(wanted)
  prove every row in found { identical(db.jobs.row(row.0), some(row.1)) }
  prove every row in wanted { identical(db.jobs.row(row.0), some(row.1)) }
  prove every row in found { wanted.any(it => it.0 == row.0) }
  prove every row in wanted { found.any(it => it.0 == row.0) }
  proof same_rows(found, wanted)
  found
}

// ## What the claims mean

pub spec fn jobs(db: State, mailing_id: Str) -> [(Text, Job)] {
  db.jobs.entries().filter(row => row.1.mailing_id == mailing_id)
}

pub spec fn jobs_of(db: State, mailing_id: Str, customer: Str) -> [(Text, Job)] {
  jobs(db, mailing_id).filter(row => row.1.contents.owner == customer)
}

// Every row of every job in the mailing, each under its job's customer and the area that it counts
// under.
pub spec fn mail(db: State, mailing_id: Str) -> [Entry] {
  mailing = db.mailings.row(mailing_id) else return []
  jobs(db, mailing_id).flat_map(row => mail_of(row.1, mailing.terms.area_kind))
}

pub spec fn mail_of(job: Job, kind: AreaKind) -> [Entry] {
  customer = job.contents.owner
  contents = job.contents.read(private_rows.read_as(customer)) else return []
  contents.counts.map(count => Entry {
    customer,
    area: kind.area_of(count.area),
    pieces: count.pieces,
  })
}

pub spec fn fits(job: Job, kind: AreaKind) -> Bool {
  contents = job.contents.read(private_rows.read_as(job.contents.owner)) else return false
  every count in contents.counts { kind.takes(count.area) }
}

// Whether these are the charges that were saved, or else what the mailing would cost if it closed
// now.
pub spec fn are_current_charges(db: State, mailing_id: Str, settlement: Settlement) -> Bool {
  if db.closings.row(mailing_id) is some(closing) {
    return saved_in(closing, mailing_id) is some(saved) and identical(saved.value, settlement)
  }

  db.mailings.row(mailing_id) is some(mailing)
    and is_settlement_of(mailing.terms, mail(db, mailing_id), settlement)
}

// Whether each mailing that a change closes is saved with the charges for the jobs that are left in
// it.
pub spec fn closes_with_its_charges(before: State, after: State) -> Bool {
  every id: Text {
    if after.closings.row(id) is some(closing) and before.closings.row(id) is none {
      after.mailings.row(id) is some(mailing)
        and saved_in(closing, id) is some(saved)
        and is_settlement_of(mailing.terms, mail(after, id), saved.value)
    }
  }
}

spec fn saved_in(closing: Closing, mailing_id: Str) -> Frozen<Settlement>? {
  if closing.settlement.owner != mailing_id { return none }
  closing.settlement.read(private_rows.read_as(closing.settlement.owner))
}

// ## Lemmas

spec fn is_in_order(listed: [(Text, Job)]) -> Bool {
  every i, a in listed {
    every j, b in listed { i >= j or a.0 < b.0 }
  }
}

// There's only one way to list the same jobs in the order of their ids.
proof fn same_rows(a: [(Text, Job)], b: [(Text, Job)]) {
  require is_in_order(a) and is_in_order(b)
  require every row in a { b.any(it => it.0 == row.0) }
  require every row in b { a.any(it => it.0 == row.0) }
  require every x in a {
    every y in b { x.0 != y.0 or identical(x, y) }
  }

  claim identical(a, b)

  if a.size > 0 and b.size > 0 {
    prove a[a.size - 1].0 == b[b.size - 1].0
    same_rows(a[..a.size - 1], b[..b.size - 1])
  }
}
