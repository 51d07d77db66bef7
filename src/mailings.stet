// The mailings, whose dates and terms every user may see.
import calls { Edit, Seen }
import time
import server/backend { Now, Staff, Tx, User }
import ../share/areas { AreaKind }
import ../share/postage { Terms }
import ./access
import ./account
import ./state { Note, State, Title }

// What a planner enters.
pub data Details { title: Title, mails_on: time.Date, terms: Terms, note: Note }

pub data Mailing { key id: Text, details: Details, closed_at: Moment? }

pub fn Details.new(saved: state.Mailing) -> Details {
  Details { title: saved.title, mails_on: saved.mails_on, terms: saved.terms, note: saved.note }
}

pub fn Details.to_row(self) -> state.Mailing {
  state.Mailing { title: @title, mails_on: @mails_on, terms: @terms, note: @note }
}

pub fn Mailing.new(db: State, id: Str, saved: state.Mailing) -> Mailing {
  Mailing { id, details: Details(saved), closed_at: db.closings.get(id)?.at }
}

// The soonest comes first.
pub fn by_date(db: State) -> List<Mailing> {
  mailings = db.mailings.all().map(row => Mailing(db, row.key(), row.value()))
  mailings.sorted_by(mailing => mailing.details.mails_on)
}

export query list(_: User, db: State) -> List<Mailing> { by_date(db) }

export query one(_: User, db: State, id: Text) -> Mailing {
  Mailing(db, id, access.mailing(db, id))
}

// Returns the new mailing's id.
export mutation add(_: Staff, edit db: State, edit tx: Tx, now: Now, details: Details) -> Text {
  claim if succeeds { is_only_saved(old db, db, result, details) }

  check_not_past(details.mails_on, now)
  id = tx.new_id()

  // No job can have a new id, but the prover doesn't know that. It needs this test to show that
  // every job in a new ZIP mailing fits it (State.invariants).
  if db.jobs.count_by(it => it.mailing, id) > 0 { panic("a new mailing has no jobs to fit") }
  db.mailings.insert(id, details.to_row())
  id
}

export mutation update(
  staff: Staff,
  edit db: State,
  now: Now,
  id: Text,
  change: Edit<Details>,
) -> Details {
  claim if succeeds {
    every began_as: Details {
      if change.over(began_as) returns typed { is_only_saved(old db, db, id, typed) }
    }
  }

  before = Details(access.mailing_to_change(db, id))
  details = change.over(before)

  // A mailing that's running late can still have its rates corrected.
  if details.mails_on != before.mails_on { check_not_past(details.mails_on, now) }
  if details.terms.area_kind != before.terms.area_kind {
    check_jobs_fit(db, User.of_staff(staff), id, details.terms.area_kind)
  }

  db.mailings.put(id, details.to_row())
  details
}

export mutation delete(_: Staff, edit db: State, seen: Seen<Mailing>) {
  id = seen.value.id
  seen.check_unchanged(Mailing(db, id, access.mailing_to_change(db, id)))
  if db.jobs.count_by(it => it.mailing, id) > 0 {
    fail calls.invalid("This mailing has jobs in it. Send those back before you delete it.")
  }

  db.mailings.remove(id)
}

// The server doesn't know the planner's time zone, so a day only counts as past once it's over
// everywhere.
fn check_not_past(day: time.Date, now: Moment) {
  if day < time.date(now - 12h) {
    fail calls.invalid("That date has already passed.", field: "mails_on")
  }
}

fn check_jobs_fit(db: State, planner: User, id: Str, kind: AreaKind) {
  misfits = access.jobs_that_dont_fit(db, planner, id, kind)
  oldest = misfits.first() else return
  how_many = misfits.size.with_noun("job doesn't", "jobs don't")
  which = if misfits.size == 1 { "It's" } else { "The oldest is" }
  customer = account.name_of(db, oldest.saved.customer())
  fail calls.invalid(
    "{how_many} fit a {kind.label} mailing, so nothing was saved. {which} “{oldest.contents.title}”, from {customer}.",
    field: "terms.area_kind",
  )
}

// Whether the mailing has just what was entered, and every other mailing is as it was.
spec fn is_only_saved(before: State, after: State, id: Text, details: Details) -> Bool {
  state.Mailing { title, mails_on, terms, note } = after.mailings.row(id) else return false
  details == Details { title, mails_on, terms, note }
    and after.mailings.differs_only_at(before.mailings, id)
}
