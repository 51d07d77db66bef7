// A job is one batch of a customer's mail, with the number of pieces for each postal area.
import calls { Edit, Seen }
import server/backend { Staff, Tx, User }
import server/private_rows { Private }
import ../share/areas { AreaText, Pieces, area_code, max_areas }
import ./access { SeenJob }
import ./account
import ./in_mailing
import ./roles { Role }
import ./state { Load, Reason, State, Title, customer_limit, draft_limit, mailing_limit }

// The page chooses `id`, by which it tells rows apart while they're edited.
pub data Row { key id: Int, area: AreaText, pieces: Pieces }

// What a customer enters. With no mailing, the job is a draft.
pub data Details { title: Title, mailing_id: Text?, rows: List<Row> }

// A job as it was when someone looked at it.
pub data Version { id: Text, revision: Int }

// All of one customer's jobs in a mailing, oldest first, as they were when a planner looked.
pub data CustomerJobs { mailing_id: Text, customer_id: Text, jobs: List<Version> }

// A job as it's listed.
pub data Summary {
  version: Version,
  title: Text,
  customer: Text,
  mailing_title: Text?,
  area_count: Int,
  pieces: Int,
  sent_back_because: Text?,
}

// `why_locked` is none if the user may edit and delete the job.
pub data Job {
  summary: Summary,
  details: Details,
  is_own: Bool,
  why_locked: Text?,
  may_send_back: Bool,
}

pub fn Version.new(job: SeenJob) -> Version { Version { id: job.id, revision: job.saved.revision } }

pub fn Summary.new(db: State, job: SeenJob) -> Summary {
  Summary {
    version: Version(job),
    title: job.contents.title,
    customer: account.name_of(db, job.saved.customer()),
    mailing_title: if job.saved.mailing_id is some(id) { db.mailings.get(id)?.title } else { none },
    area_count: job.contents.counts.size,
    pieces: job.contents.counts.sum(count => count.pieces),
    sent_back_because: job.saved.sent_back_because,
  }
}

fn Details.new(mailing_id: Text?, contents: state.Contents) -> Details {
  rows = contents.counts.map(count => Row { id: count.id, area: count.area, pieces: count.pieces })
  Details { title: contents.title, mailing_id, rows }
}

export query mine(user: User, db: State) -> List<Summary> {
  claim succeeds
  claim if succeeds {
    every id: Text {
      result.any(it => it.version.id == id) == (db.jobs.row(id)?.contents.owner == user.id)
    }
  }

  ids = access.own_job_ids(db, user)
  var summaries = List<Summary>()
  for at, id in ids {
    invariant summaries.map(it => it.version.id) == ids[..at]

    summaries.push(Summary(db, access.job(db, user, id)))
  }

  summaries
}

export query one(user: User, db: State, id: Text) -> Job {
  job = access.job(db, user, id)
  Job {
    summary: Summary(db, job),
    details: Details(job.saved.mailing_id, job.contents),
    is_own: access.is_own(user, job.saved),
    why_locked: access.refusal_to_change(db, user, job.saved),
    may_send_back: access.refusal_to_send_back(db, user, job.saved) is none,
  }
}

// Returns the new job's id.
export mutation add(user: User, edit db: State, edit tx: Tx, details: Details) -> Text {
  claim if succeeds {
    is_saved_as_entered(db, result, details) and db.jobs.differs_only_at((old db).jobs, result)
  }

  check_mailing(db, details)
  contents = Private(user.id, contents_of(details))
  (id, earlier) = (tx.new_id(), db.customer_load(user.id, details.mailing_id))
  db.jobs.insert(id, state.Job { mailing_id: details.mailing_id, contents })
  check_not_overfull(db, user, details.mailing_id, earlier)
  id
}

// Choosing another mailing takes the job out of the one that it was in.
export mutation update(user: User, edit db: State, id: Text, change: Edit<Details>) -> Details {
  claim if succeeds {
    every began_as: Details {
      if change.over(began_as) returns typed { is_saved_as_entered(db, id, typed) }
    }
  }

  claim if succeeds { db.jobs.differs_only_at((old db).jobs, id) }

  job = access.job_to_change(db, user, id)
  before = Details(job.saved.mailing_id, job.contents)
  details = change.over(before)
  check_mailing(db, details)
  contents = contents_of(details)
  after = Details(details.mailing_id, contents)

  // A new revision would stop a planner who is about to close the mailing.
  if after == before { return after }

  (is_draft, earlier) = (details.mailing_id is none, db.customer_load(user.id, details.mailing_id))
  db.jobs.put(id, state.Job {
    mailing_id: details.mailing_id,
    contents: Private(user.id, contents),
    revision: job.saved.revision + 1,
    sent_back_because: if is_draft { job.saved.sent_back_because } else { none },
  })

  check_not_overfull(db, user, details.mailing_id, earlier)
  after
}

export mutation delete(user: User, edit db: State, seen: Seen<Version>) {
  claim if succeeds {
    touches_only(old db, db, seen.value) and db.jobs.row(seen.value.id) is none
  }

  job = access.job_to_change(db, user, seen.value.id)
  seen.check_unchanged(Version(job))
  db.jobs.remove(job.id)
}

export mutation send_back(staff: Staff, edit db: State, seen: Seen<Version>, reason: Reason) {
  claim if succeeds {
    touches_only(old db, db, seen.value)
      and db.jobs.row(seen.value.id) is some(job)
      and job.mailing_id is none
      and job.sent_back_because == reason
  }

  job = access.job_to_send_back(db, User.of_staff(staff), seen.value.id)
  seen.check_unchanged(Version(job))
  db.jobs.put(job.id, as_sent_back(job.saved, reason))
}

export mutation send_back_all(
  staff: Staff,
  edit db: State,
  seen: Seen<CustomerJobs>,
  reason: Reason,
) {
  spec is_open = (old db).mailings.has(seen.value.mailing_id)
    and not (old db).closings.has(seen.value.mailing_id)
  spec is_ready = is_open and is_current(old db, seen.value) and not seen.value.jobs.is_empty()
  claim succeeds == (staff.role >= Role.planner.rank() and is_ready)
  claim if fails { identical(db, old db) } else { sends_back_only(old db, db, seen.value, reason) }

  CustomerJobs { mailing_id, customer_id, .. } = seen.value
  theirs = access.jobs_to_send_back(db, User.of_staff(staff), mailing_id, customer_id)
  seen.check_unchanged(
    CustomerJobs { mailing_id, customer_id, jobs: theirs.map(job => Version(job)) },
    "This customer's jobs have changed since you saw them, so none was sent back. Check them, and try again.",
  )
  if theirs.is_empty() {
    fail calls.invalid("This customer has no jobs in this mailing.")
  }

  // The index missed none of them.
  prove every id: Text {
    theirs.any(job => job.id == id) == is_among(db, id, seen.value)
  }

  for at, job in theirs {
    invariant every id: Text {
      if theirs[..at].any(done => done.id == id) {
        was_sent_back(old db, db, id, reason)
      } else {
        identical(db.jobs.row(id), (old db).jobs.row(id))
      }
    }

    db.jobs.put(job.id, as_sent_back(job.saved, reason))
  }
}

fn as_sent_back(job: state.Job, reason: Reason) -> state.Job {
  state.Job { ..job, mailing_id: none, revision: job.revision + 1, sent_back_because: reason }
}

fn check_mailing(db: State, details: Details) {
  id = details.mailing_id else return
  mailing = db.mailings.get(id)
    else fail calls.invalid("That mailing has been deleted. Choose another.", field: "mailing_id")

  if db.closings.has(id) {
    fail calls.invalid(
      "That mailing has closed. Choose another, or keep this as a draft.",
      field: "mailing_id",
    )
  }

  kind = mailing.terms.area_kind
  for i, row in details.rows {
    area = area_code(row.area)
    if not kind.takes(area) {
      fail calls.invalid(
        "{area} doesn't fit a {kind.label} mailing. Enter {kind.wanted}.",
        field: "rows[{i}].area",
      )
    }
  }
}

// This follows the edit, which is undone if it fails. `earlier` is what the user had there before.
fn check_not_overfull(db: State, user: User, mailing_id: Text?, earlier: Load) {
  theirs = db.customer_load(user.id, mailing_id)
  if mailing_id is some(id) {
    if not theirs.may_follow(earlier, customer_limit) {
      fail calls.invalid(
        "That's more than one customer may have in a mailing. Choose another, or keep this as a draft.",
        field: "mailing_id",
      )
    }

    if not db.mailing_load(id).fits(mailing_limit) {
      fail calls.invalid(
        "That mailing is full. Choose another, or keep this as a draft.",
        field: "mailing_id",
      )
    }
  } else if not theirs.may_follow(earlier, draft_limit) {
    fail calls.invalid(
      "Your drafts are full. Delete some, or choose a mailing for this job.",
      field: "mailing_id",
    )
  }
}

fn contents_of(details: Details) -> state.Contents {
  claim if succeeds { is_as_entered(result, details) }

  if details.rows.is_empty() { fail calls.invalid("Add at least one area.") }
  if details.rows.size > max_areas {
    fail calls.invalid(
      "A job can have up to {max_areas.with_commas()} areas. Split this one in two."
    )
  }

  var counts = List<state.JobRow>(), listed = Set<Text>()
  for i, row in details.rows {
    area = area_code(row.area)
    if listed.has(area) {
      fail calls.invalid("{area} is already listed.", field: "rows[{i}].area")
    }

    listed.add(area)
    counts.push(state.JobRow { id: row.id, area, pieces: row.pieces })
  }

  state.Contents { title: details.title, counts }
}

// ## What the claims mean

// Whether these have the title and each row that was entered, with its area in the one spelling.
spec fn is_as_entered(contents: state.Contents, details: Details) -> Bool {
  contents.title == details.title
    and 1 <= contents.counts.size == details.rows.size
    and contents.counts.all_distinct(count => count.area)
    and every i, count in contents.counts {
      count.area == area_code(details.rows[i].area) and count.pieces == details.rows[i].pieces
    }
}

spec fn is_saved_as_entered(db: State, id: Text, details: Details) -> Bool {
  job = db.jobs.row(id) else return false
  contents = job.contents.read(private_rows.read_as(job.contents.owner)) else return false
  job.mailing_id == details.mailing_id and is_as_entered(contents, details)
}

// Whether the job was still at that revision, and every other job is as it was.
spec fn touches_only(before: State, after: State, seen: Version) -> Bool {
  before.jobs.row(seen.id)?.revision == seen.revision
    and after.jobs.differs_only_at(before.jobs, seen.id)
}

// Whether those are just the customer's jobs in the mailing, each at its present revision.
spec fn is_current(db: State, seen: CustomerJobs) -> Bool {
  present = in_mailing.jobs_of(db, seen.mailing_id, seen.customer_id)
  seen.jobs.size == present.size and every i, (id, job) in present {
    seen.jobs[i].id == id and seen.jobs[i].revision == job.revision
  }
}

// Whether each job that the customer had in the mailing was sent back, and every other is as it
// was.
spec fn sends_back_only(before: State, after: State, seen: CustomerJobs, reason: Reason) -> Bool {
  every id: Text {
    if is_among(before, id, seen) {
      was_sent_back(before, after, id, reason)
    } else {
      identical(after.jobs.row(id), before.jobs.row(id))
    }
  }
}

spec fn is_among(db: State, id: Text, seen: CustomerJobs) -> Bool {
  db.jobs.row(id) is some(job)
    and job.mailing_id == seen.mailing_id
    and job.contents.owner == seen.customer_id
}

// Whether the job is now a draft with that reason, and has the same contents.
spec fn was_sent_back(before: State, after: State, id: Text, reason: Reason) -> Bool {
  (some(job), some(draft)) = (before.jobs.row(id), after.jobs.row(id)) else return false
  draft.mailing_id is none
    and draft.sent_back_because == reason
    and draft.revision > job.revision
    and identical(draft.contents, job.contents)
}
