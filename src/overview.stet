// The mailings, each with the figures that matter most to the user.
import server/backend { User }
import ../share/figures { Figures }
import ./access
import ./mailings { Mailing }
import ./state { State }

// The figures are the whole mailing's for a planner, and a customer's own for them. They're none if
// there's no such mail.
pub data Listed { mailing: Mailing, figures: Figures? }

// `open` has the soonest first, and `closed` the latest.
pub data Overview { open: List<Listed>, closed: List<Listed> }

// A customer's closed mailings are just those that they had mail in.
export query list(user: User, db: State) -> Overview {
  claim if succeeds {
    every listed in result.open + result.closed {
      access.headline(db, user, listed.mailing.id) == listed.figures
    }
  }

  all = mailings.by_date(db)
    .map(mailing => Listed { figures: access.headline(db, user, mailing.id), mailing })
  Overview {
    open: all.filter(it => it.mailing.closed_at is none),
    closed: all
      .filter(it => it.mailing.closed_at is not none and it.figures is not none)
      .reversed(),
  }
}
