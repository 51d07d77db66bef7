// Closing a mailing, which makes its jobs and charges final.
import calls { Seen }
import server/backend { Now, Staff, User }
import server/private_rows { Private }
import ./access
import ./jobs
import ./mailings
import ./state { Closing, State }

// Everything that the charges depend on, as the planner saw it.
pub data Review { mailing_id: Text, details: mailings.Details, jobs: List<jobs.Version> }

pub fn Review.new(db: State, user: User, mailing_id: Str) -> Review {
  Review {
    mailing_id,
    details: mailings.Details(access.mailing(db, mailing_id)),
    jobs: access.jobs_in(db, user, mailing_id).map(job => jobs.Version(job)),
  }
}

export mutation close(staff: Staff, edit db: State, now: Now, seen: Seen<Review>) {
  (planner, id) = (User.of_staff(staff), seen.value.mailing_id)
  _ = access.mailing_to_change(db, id)
  current = Review(db, planner, id)
  seen.check_unchanged(
    current,
    "This mailing has changed since you saw it. Check the new figures, and close it again.",
  )
  if current.jobs.is_empty() {
    fail calls.invalid("This mailing has no jobs, so there's nothing to close.")
  }

  settlement = access.whole_settlement(db, planner, id) else panic("staff are planners")
  db.closings.insert(id, Closing { at: now, settlement: Private(id, settlement) })
}
