// Who may see and do what. Queries and mutations get their jobs from these functions, and don't
// test the user themselves.
import calls
import server/backend { User }
import server/private_rows
import ./roles { Role }
import ./state { Contents, Job, State }

pub fn is_planner(user: User) -> Bool { user.role >= Role.planner.rank() }

// ## Jobs

// A job that the user may see, with what's inside it.
pub data SeenJob { id: Text, saved: Job, contents: Contents }

// A job is for its customer's eyes, and a planner's too once it's in a mailing.
pub fn read_job(user: User, id: Str, saved: Job) -> SeenJob? {
  claim (result is not none)
    == (saved.contents.owner == user.id or (user.role >= 1 and saved.mailing_id is not none))

  may_see_any = is_planner(user) and saved.mailing_id is not none
  reader = private_rows.read_as(if may_see_any { saved.customer() } else { user.id })
  SeenJob { id, saved, contents: try saved.contents.read(reader) }
}

// Someone else's job gets the same answer as one that doesn't exist.
pub fn job(db: State, user: User, id: Str) -> SeenJob {
  if db.jobs.get(id) is some(saved) and read_job(user, id, saved) is some(seen) { return seen }
  fail calls.not_found("We can't find that job. It may have been deleted, or not be yours.")
}

// The newest comes first.
pub fn own_jobs(db: State, user: User) -> List<SeenJob> {
  ids = db.jobs.all_with_key(it => it.customer, user.id).reversed().keys()
  ids.map(id => job(db, user, id))
}

// Returns why the user may not edit or delete this job, or none if they may. The page is told this
// too, so it offers only what the server would allow.
pub fn refusal_to_change(user: User, saved: Job) -> Str? {
  if saved.customer() != user.id { return "Only its customer can change a job." }
  none
}

pub fn job_to_change(db: State, user: User, id: Str) -> SeenJob {
  found = job(db, user, id)
  if refusal_to_change(user, found.saved) is some(reason) { fail calls.forbidden(reason) }
  found
}
