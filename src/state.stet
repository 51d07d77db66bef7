// What the server saves, and the rules that it follows. Rows are held in memory, and each change is
// synced to a log on disk before the reply is sent.
import time
import server/members
import server/private_rows { Private }
import server/saved_state { Tx }
import server/store
import ../share/areas { AreaKind, AreaText, Pieces, max_areas }
import ../share/postage { Terms }
import ./billing { Settlement }
import ./in_mailing
import ./roles { Role }

// A form shows the message that follows each `where`.
pub type UserName = Text
  where not it.is_blank() and it.char_count() <= 100, "Enter a name of up to 100 characters."

pub type Title = Text
  where not it.is_blank() and it.char_count() <= 80, "Enter a name of up to 80 characters."

pub type Note = Text where it.char_count() <= 500, "Keep this to 500 characters."

pub type Reason = Text
  where not it.is_blank() and it.char_count() <= 500, "Give a reason of up to 500 characters."

pub data Mailing { title: Title, mails_on: time.Date, terms: Terms, note: Note }

// A job's pieces for one area. `id` is the one that the page gave the row.
pub data JobRow { id: Int, area: AreaText, pieces: Pieces }
pub data Contents { title: Title, counts: List<JobRow> }

pub fn Contents.fits(self, kind: AreaKind) -> Bool { @counts.all(count => kind.takes(count.area)) }

// A job has room for one mailing's id, so it can never be in two. `revision` goes up with each
// change, and the owner of `contents` is the job's customer.
pub data Job {
  mailing_id: Text?,
  contents: Private<Contents>,
  revision: Int = 1,
  sent_back_because: Reason? = none,
}

pub fn Job.customer(self) -> Str { @contents.owner }

// The last three also keep a total of the areas that their jobs list.
pub data JobIndexes {
  customer: store.Index<Text>,
  mailing: store.Index<Text>,
  mailing_areas: store.Index<Text>,           // by the mailing
  customer_areas: store.Index<(Text, Text)>,  // by the mailing and the customer
  draft_areas: store.Index<Text>,             // by the customer
}

pub JobIndexes is store.Indexes<Text, Job> {
  fn add_keys(edit self, _id: Text, job: Job) {
    @customer.add(job.customer())
    area_count = job.contents.read_for_index(@mailing_areas).counts.size
    if job.mailing_id is some(mailing_id) {
      @mailing.add(mailing_id)
      @mailing_areas.add_amount(mailing_id, area_count)
      @customer_areas.add_amount((mailing_id, job.customer()), area_count)
    } else {
      @draft_areas.add_amount(job.customer(), area_count)
    }
  }
}

// The charges are saved, so that no later release can change what was billed. They belong to no one
// customer, so their owner is the mailing.
pub data Closing { at: Moment, settlement: Private<Frozen<Settlement>> }

pub type State {
  // By user id. Show these to others, and not email addresses.
  pub names: store.Table<Text, UserName> = store.Table(),
  pub mailings: store.Table<Text, Mailing> = store.Table(),                      // by id
  pub jobs: store.Table<Text, Job, store.InMemory, JobIndexes> = store.Table(),  // by id

  // By the mailing's id. A mailing is open until it has a row here.
  pub closings: store.Table<Text, Closing> = store.Table(),
}

pub State is store.Tables

// How much is in a mailing, in one customer's jobs there, or in their drafts. An area counts
// once for each job that lists it.
pub data Load { jobs: Int, areas: Int }

// A mailing is priced in one request, and drafts are kept in memory. So without these, a mailing
// could be too large to open, or one customer's drafts could leave no room for anyone else's jobs.
pub const mailing_limit = Load { jobs: 2_000, areas: 200_000 }
pub const draft_limit = Load { jobs: 2_000, areas: 200_000 }

// What one customer may have in one mailing.
pub const customer_limit = Load { jobs: 200, areas: 50_000 }

pub fn State.mailing_load(self, id: Str) -> Load {
  Load {
    jobs: @jobs.count_by(it => it.mailing, id),
    areas: @jobs.sum_by(it => it.mailing_areas, id),
  }
}

// The customer's jobs in that mailing, or with none, their drafts.
pub fn State.customer_load(self, customer: Text, mailing_id: Text?) -> Load {
  id = mailing_id else return Load {
    jobs: @jobs.count_by(it => it.draft_areas, customer),
    areas: @jobs.sum_by(it => it.draft_areas, customer),
  }

  Load {
    jobs: @jobs.count_by(it => it.customer_areas, (id, customer)),
    areas: @jobs.sum_by(it => it.customer_areas, (id, customer)),
  }
}

pub fn Load.fits(self, limit: Load) -> Bool { @jobs <= limit.jobs and @areas <= limit.areas }

// Older jobs, or a send-back, can leave a customer past a limit. They can still edit their jobs
// then, but neither figure can grow.
pub fn Load.may_follow(self, earlier: Load, limit: Load) -> Bool { @fits(limit) or @fits(earlier) }

// Whatever one customer may have in a mailing, there's room beside it for another's largest job.
pub proof fn nobody_fills_a_mailing_alone(theirs: Load) {
  claim if theirs.fits(customer_limit) {
    theirs.jobs + 1 <= mailing_limit.jobs and theirs.areas + max_areas <= mailing_limit.areas
  }
}

pub const database = saved_state.Database<State>.new()

// Users sign in with an email address that they've shown is theirs. Their session is in a cookie.
pub const store_options: saved_state.Options = saved_state.Options {
  members: members.Options {
    token_transport: :cookie,
    names: :confirmed_emails,
    // So that an admin who leaves can be removed by another.
    top_role: Role.admin.rank(),
  },
}

pub State is saved_state.Stored {
  keeps_members = true
  keeps_jobs = true                 // These are the server's background jobs, which send its email.
  staff_role = Role.planner.rank()  // The lowest rank for an export that takes `Staff`.

  // This runs after every change, and nothing is saved if a rule is broken. Each `proved require`
  // also has `stet prove` show that no mutation can break that rule, which only works if it's
  // written in this function itself.
  fn rules(before: State, after: State, edit tx: Tx) {
    // A new table won't compile until it's listed here, as a reminder to give it a rule.
    State { names: _, mailings: _, jobs: _, closings: _ } = after

    var is_kept = tx.keeps_rule(
      "only a planner can set someone else's name",
      only_planners_name_others(before, after, tx),
    )
    proved require is_kept

    is_kept = tx.keeps_rule(
      "only a planner can change or close a mailing",
      only_planners_change_mailings(before, after, tx),
    )
    proved require is_kept

    is_kept = tx.keeps_rule(
      "only its customer can write, edit or delete a job",
      only_customers_change_their_jobs(before, after, tx),
    )
    proved require is_kept

    is_kept = tx.keeps_rule(
      "a closed mailing and its charges never change",
      closed_mailings_are_final(before, after),
    )
    proved require is_kept

    is_kept = tx.keeps_rule(
      "no job changes in a closed mailing, leaves it or joins it",
      closing_locks_jobs(before, after),
    )
    proved require is_kept

    is_kept =
      tx.keeps_rule("a job's revision rises with each change", revisions_rise(before, after))
    proved require is_kept

    is_kept = tx.keeps_rule(
      "a job is only saved where there's room for it",
      mailings_and_drafts_stay_within_limits(before, after, tx),
    )
    proved require is_kept

    is_kept = tx.keeps_rule(
      "no customer's jobs in a mailing grow past their limit",
      customers_stay_within_their_limit(before, after),
    )
    proved require is_kept

    // A closing saves the charges of the jobs that it locks. This is proved and not also guarded,
    // since a guard would price the whole mailing a second time.
    if not tx.skips_proof {
      proved require in_mailing.closes_with_its_charges(before, after)
    }
  }

  // These are proved too, and a new release tests them on the rows that it starts with.
  fn invariants(before: State, after: State, edit checks: saved_state.Checks) {
    State { mailings, jobs, .. } = after
    mailing_exists = jobs.all_new_values(
      before.jobs,
      job => job.mailing_id,
      mailing_id => {
        id = mailing_id else return true
        mailings.has(id)
      },
    )
    none_stranded = mailings.all_changes(before.mailings, (id, _, _) => {
      mailings.has(id) or jobs.count_by(it => it.mailing, id) == 0
    })

    kept_mailings = checks.keeps_rule("a job's mailing exists", mailing_exists and none_stranded)
    proved require kept_mailings

    changed_jobs_fit = jobs.all_changes(before.jobs, (_, _, new_job) => {
      job = new_job else return true
      id = job.mailing_id else return true
      mailings.get(id) is some(mailing) and job_fits(job, mailing.terms.area_kind)
    })

    changed_kinds_fit = mailings.all_changes(before.mailings, (id, earlier, later) => {
      kind = later?.terms.area_kind else return true
      kind is :as_written
        or earlier?.terms.area_kind == kind
        or in_mailing.find_jobs(after, id).all(row => job_fits(row.1, kind))
    })

    kept_fit = checks.keeps_rule(
      "every job in a ZIP mailing fits it",
      changed_jobs_fit and changed_kinds_fit,
    )
    proved require kept_fit
  }
}

// This looks inside anyone's job, so it's private, and only for the invariant above.
fn job_fits(job: Job, kind: AreaKind) -> Bool {
  contents = job.contents.read(private_rows.read_as(job.customer())) else panic("that's its owner")
  contents.fits(kind)
}

// ## What each of the rules asks of a change

fn only_planners_name_others(before: State, after: State, tx: Tx) -> Bool {
  after.names.all_changes(before.names, (member_id, _, _) => member_id == tx.user_id)
    or is_by_planner(tx)
}

fn only_planners_change_mailings(before: State, after: State, tx: Tx) -> Bool {
  after.mailings.all_changes(before.mailings, (_, _, _) => is_by_planner(tx))
    and after.closings.all_changes(before.closings, (_, _, _) => is_by_planner(tx))
}

fn only_customers_change_their_jobs(before: State, after: State, tx: Tx) -> Bool {
  after.jobs.all_changes(before.jobs, (_, old_job, new_job) => {
    (is_none_or_owned(old_job, tx.user_id) and is_none_or_owned(new_job, tx.user_id))
      or (is_by_planner(tx) and is_only_sent_back(old_job, new_job))
  })
}

fn closed_mailings_are_final(before: State, after: State) -> Bool {
  after.closings.all_old_rows(before.closings, _ => false)
    and after.mailings.all_changes(
      before.mailings,
      (id, earlier, _) => earlier is none or not after.closings.has(id),
    )
}

fn closing_locks_jobs(before: State, after: State) -> Bool {
  after.jobs.all_changes(before.jobs, (_, old_job, new_job) => {
    (old_job?.mailing_id is not some(left) or not after.closings.has(left))
      and (new_job?.mailing_id is not some(joined) or not after.closings.has(joined))
  })
}

// A planner's review names each job by its revision, so a change that kept it would go unseen.
fn revisions_rise(before: State, after: State) -> Bool {
  after.jobs.all_changes(before.jobs, (_, old_job, new_job) => {
    (some(earlier), some(later)) = (old_job, new_job) else return true
    later.revision > earlier.revision
  })
}

fn mailings_and_drafts_stay_within_limits(before: State, after: State, tx: Tx) -> Bool {
  after.jobs.all_changes(before.jobs, (_, old_job, new_job) => {
    job = new_job else return true
    if job.mailing_id is some(id) { return after.mailing_load(id).fits(mailing_limit) }
    stays_within(draft_limit, before, after, job)
      or (is_by_planner(tx) and is_only_sent_back(old_job, new_job))
  })
}

fn customers_stay_within_their_limit(before: State, after: State) -> Bool {
  after.jobs.all_changes(before.jobs, (_, _, new_job) => {
    job = new_job else return true
    job.mailing_id is none or stays_within(customer_limit, before, after, job)
  })
}

fn is_by_planner(tx: Tx) -> Bool { tx.role >= Role.planner.rank() }

fn is_none_or_owned(job: Job?, user_id: Str) -> Bool {
  job is none or job?.contents.owner == user_id
}

// Whether what the job's customer has, in the place where it's now saved, hasn't grown past the
// limit.
fn stays_within(limit: Load, before: State, after: State, job: Job) -> Bool {
  earlier = before.customer_load(job.customer(), job.mailing_id)
  after.customer_load(job.customer(), job.mailing_id).may_follow(earlier, limit)
}

// Whether the job was only taken out of a mailing, with a reason. A draft is in none to begin with.
fn is_only_sent_back(old_job: Job?, new_job: Job?) -> Bool {
  (some(before), some(after)) = (old_job, new_job) else return false
  before.mailing_id is not none
    and after.mailing_id is none
    and after.contents == before.contents
    and after.sent_back_because is not none
}
