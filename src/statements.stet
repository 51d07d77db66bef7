// One customer's postage in one mailing, alone and together.
import server/backend { Staff, User }
import ../share/figures { Figures }
import ../share/outcome { Outcome }
import ../share/postage { Postage }
import ./access { CustomerPart, LotInArea }
import ./account
import ./jobs
import ./state { State }

// `share` is the customer's part of what pooling or topping up saves in the area.
pub data Line { area: Text, outcome: Outcome, pieces: Int, alone: Postage, share: Postage }

// `figures` is none if the customer has no jobs in the mailing.
pub data Statement {
  customer: Text,
  figures: Figures?,
  lines: List<Line>,
  jobs: List<jobs.Summary>,
}

export query mine(user: User, db: State, mailing_id: Text) -> Statement {
  claim if succeeds {
    access.customer_part(db, user, mailing_id, user.id) returns part and shows(result, part)
  }

  statement(db, user, mailing_id, user.id)
}

export query of_customer(
  staff: Staff,
  db: State,
  mailing_id: Text,
  customer_id: Text,
) -> Statement {
  claim if succeeds {
    access.customer_part(db, User.of_staff(staff), mailing_id, customer_id) returns part
      and shows(result, part)
  }

  statement(db, User.of_staff(staff), mailing_id, customer_id)
}

fn statement(db: State, user: User, mailing_id: Str, customer: Str) -> Statement {
  part = access.customer_part(db, user, mailing_id, customer)
  their_jobs = access.jobs_in(db, user, mailing_id).filter(job => job.saved.customer() == customer)
  Statement {
    customer: account.name_of(db, customer),
    figures: part.bill.map(bill => bill.figures()),
    lines: part.lots.map(it => Line {
      area: it.area,
      outcome: it.outcome,
      pieces: it.lot.pieces,
      alone: it.lot.alone,
      share: it.lot.share,
    }),
    jobs: their_jobs.map(job => jobs.Summary(db, job)),
  }
}

// Whether the statement has just that bill's figures, and a line for each of those lots.
spec fn shows(shown: Statement, part: CustomerPart) -> Bool {
  shown.figures == part.bill.map(bill => Figures {
    pieces: bill.pieces,
    alone: bill.alone,
    together: bill.charge,
  })
    and shown.lines.size == part.lots.size
    and every i, line in shown.lines {
      LotInArea { area, outcome, lot } = part.lots[i]
      line == Line { area, outcome, pieces: lot.pieces, alone: lot.alone, share: lot.share }
    }
}
