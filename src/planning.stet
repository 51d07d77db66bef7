// A whole mailing, as its planner sees it.
import fields
import server/backend { User }
import server/http
import server/members
import ../share/figures { Figures }
import ../share/outcome { Outcome }
import ../share/postage { Postage, Terms }
import ./access
import ./account
import ./billing { Settlement }
import ./closing { Review }
import ./jobs
import ./pooling
import ./roles { Role }
import ./state { database, State }

// `largest_lot` is the most pieces that any one customer has there.
pub data Area {
  area: Text,
  outcome: Outcome,
  customer_count: Int,
  pieces: Int,
  largest_lot: Int,
  saved: Postage,
  postage: Postage,
}

pub Area is fields.Fields

// People choose their own names, so it's the address that says whom to bill.
pub data Customer { id: Text, name: Text, email: Text, figures: Figures }

pub data Plan {
  review: Review,
  figures: Figures,
  areas: List<Area>,
  customers: List<Customer>,
  jobs: List<jobs.Summary>,
}

fn Area.new(terms: Terms, area: pooling.Area) -> Area {
  Area {
    area: area.code,
    outcome: area.outcome(terms),
    customer_count: area.lots.size,
    pieces: area.pieces(),
    largest_lot: area.lots.map(lot => lot.pieces).max() else 0,
    saved: area.lots.sum(lot => lot.share),
    postage: terms.combined_postage(area.pieces()),
  }
}

// Customers and planners share a mailing's address, so a customer gets none, and not a refusal.
export query plan(user: User, request: http.Request, mailing_id: Text) -> Plan? {
  accounts = database.members()
  database.read(request, db => plan_for(db, accounts, user, mailing_id))
}

fn plan_for(db: State, accounts: members.Members, user: User, mailing_id: Str) -> Plan? {
  claim if succeeds { (result is not none) == (user.role >= Role.planner.rank()) }

  // The charges that a planner is shown are those for the review that they would close.
  claim if succeeds and result is some(shown) {
    shown.review.mailing_id == mailing_id and closing.is_current(db, shown.review)
  }

  claim if succeeds and result is some(shown) {
    access.whole_settlement(db, user, mailing_id) returns some(settlement)
      and shows_charges(shown, settlement.value)
  }

  settlement = try access.whole_settlement(db, user, mailing_id)
  terms = access.mailing(db, mailing_id).terms
  Plan {
    review: Review(db, user, mailing_id),
    figures: settlement.figures(),
    areas: settlement.areas.map(area => Area(terms, area)),
    customers: settlement.bills.map(bill => Customer {
      id: bill.customer,
      name: account.name_of(db, bill.customer),
      email: accounts.get(bill.customer)?.name else "",
      figures: bill.figures(),
    }),
    jobs: access.jobs_in(db, user, mailing_id).map(job => jobs.Summary(db, job)),
  }
}

spec fn shows_charges(shown: Plan, settlement: Settlement) -> Bool {
  shown.figures.together == settlement.postage
    and shown.customers.size == settlement.bills.size
    and every i, bill in settlement.bills {
      shown.customers[i].id == bill.customer
        and shown.customers[i].figures
          == Figures { pieces: bill.pieces, alone: bill.alone, together: bill.charge }
    }
}
