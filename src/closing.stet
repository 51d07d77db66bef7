// Closing a mailing, which makes its jobs and charges final.
import calls { Seen }
import server/backend { Now, Staff, User }
import server/private_rows { Private }
import ./access
import ./in_mailing
import ./jobs
import ./mailings
import ./roles { Role }
import ./state { Closing, Mailing, State }

// Everything that the charges depend on, as the planner saw it.
pub data Review { mailing_id: Text, details: mailings.Details, jobs: List<jobs.Version> }

pub fn Review.new(db: State, user: User, mailing_id: Str) -> Review {
  claim succeeds == db.mailings.has(mailing_id)
  claim if succeeds { result.mailing_id == mailing_id }
  claim if succeeds and user.role >= Role.planner.rank() { is_current(db, result) }

  Review {
    mailing_id,
    details: mailings.Details(access.mailing(db, mailing_id)),
    jobs: access.jobs_in(db, user, mailing_id).map(job => jobs.Version(job)),
  }
}

export mutation close(staff: Staff, edit db: State, now: Now, seen: Seen<Review>) {
  // A planner only closes the jobs and terms that they were looking at, and can always close those.
  spec is_open = not (old db).closings.has(seen.value.mailing_id)
  spec is_ready = is_open and is_current(old db, seen.value) and not seen.value.jobs.is_empty()
  claim succeeds == (staff.role >= Role.planner.rank() and is_ready)
  claim if succeeds {
    db.closings.has(seen.value.mailing_id)
      and db.closings.differs_only_at((old db).closings, seen.value.mailing_id)
      and identical(db, State { ..old db, closings: db.closings })
  }

  (planner, id) = (User.of_staff(staff), seen.value.mailing_id)
  _ = access.mailing_to_change(db, id)
  current = Review(db, planner, id)
  seen.check_unchanged(
    current,
    "This mailing has changed since you saw it. Check the new figures, and close it again.",
  )
  if current.jobs.is_empty() {
    fail calls.invalid("This mailing has no jobs, so there's nothing to close.")
  }

  settlement = access.whole_settlement(db, planner, id) else panic("staff are planners")
  db.closings.insert(id, Closing { at: now, settlement: Private(id, settlement) })
}

// Whether the review has the mailing's present terms, and each of its jobs at its present revision.
pub spec fn is_current(db: State, review: Review) -> Bool {
  Mailing { title, mails_on, terms, note } = db.mailings.row(review.mailing_id) else return false
  present = in_mailing.jobs(db, review.mailing_id)
  review.details == mailings.Details { title, mails_on, terms, note }
    and review.jobs.size == present.size
    and every i, (id, job) in present {
      review.jobs[i].id == id and review.jobs[i].revision == job.revision
    }
}
