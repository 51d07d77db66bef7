// These tests break each rule in `State.rules` on purpose. The mutations never do, so nothing else
// would notice if a rule were weakened or removed.
import ./mailings { march }

fn sample_state() -> State {
  var sample = State {}
  sample.mailings.insert("open", march().to_row())
  sample.jobs.insert("flyers", Job { ..job("ann", "open"), revision: 2 })
  sample.jobs.insert("draft", Job { ..job("ann", none), revision: 2 })
  sample.mailings.insert("other", march().to_row())
  sample.mailings.insert("closed", march().to_row())
  sample.jobs.insert("mailed", Job { ..job("ann", "closed"), revision: 2 })
  sample.closings.insert("closed", closing())
  sample
}

fn closing(at: Moment = Moment.epoch()) -> Closing {
  Closing { at, settlement: Private("closed", Frozen.of(billing.settle(march().terms, []))) }
}

// This is a revision later than the sample's jobs, so it may replace one.
fn job(customer: Str, mailing_id: Text?, pieces: Pieces = 100) -> Job {
  contents = Contents { title: "Flyers", counts: [JobRow { id: 1, area: "941", pieces }] }
  Job { mailing_id, contents: Private(customer, contents), revision: 3 }
}

fn sent_back(pieces: Pieces = 100) -> Job {
  Job { ..job("ann", none, pieces), sent_back_because: "Too heavy" }
}

fn broken_by(user_id: Str, make_edit: fn(edit State)) -> Text? {
  broken_from(sample_state(), user_id, make_edit)
}

// Returns the first rule that this user's edit breaks. Pat is the only planner.
fn broken_from(before: State, user_id: Str, make_edit: fn(edit State)) -> Text? {
  role: Role = if user_id == "pat" { :planner } else { :customer }
  var after = copy before, tx = saved_state.fake_tx(user_id, Moment.epoch(), role.rank())
  make_edit(edit after)
  saved_state.run_rules(before, after, edit tx)
  tx.broken_rule.map(broken => Text("{broken.text()}"))
}

// Each test names the rule that has to refuse an edit, so that another can't hide its loss.
fn unless(is_allowed: Bool, rule: Text) -> Text? {
  if is_allowed { none } else { rule }
}

test "only a planner can set someone else's name" {
  user = each("ann", "bo", "pat")
  expect broken_by(user, db => db.names.put("ann", "Ann"))
    == unless(user != "bo", "only a planner can set someone else's name")
}

test "only a planner can change or close a mailing" {
  (user, renamed) = (each("ann", "pat"), Mailing { ..march().to_row(), title: "April" })
  refusal = unless(user == "pat", "only a planner can change or close a mailing")
  expect broken_by(user, db => db.mailings.put(each("open", "new"), renamed)) == refusal
  expect broken_by(user, db => db.closings.put("open", closing())) == refusal
}

const only_own_jobs: Text = "only its customer can write, edit or delete a job"

test "only its customer can write, edit or delete a job" {
  user = each("ann", "bo", "pat")
  refusal = unless(user == "ann", only_own_jobs)
  expect broken_by(user, db => db.jobs.put("new", job("ann", "open"))) == refusal
  expect broken_by(user, db => db.jobs.put("flyers", job("ann", none, 5))) == refusal
  expect broken_by(user, db => db.jobs.remove("flyers")) == refusal
  expect broken_by(user, db => db.jobs.put("flyers", job("bo", "open"))) == only_own_jobs
}

test "a job's mailing exists" {
  rule = "a job's mailing exists"
  expect broken_by("ann", db => db.jobs.put("flyers", job("ann", "gone"))) == rule
  expect broken_by("pat", db => db.mailings.remove("open")) == rule
}

test "every job in a ZIP mailing fits it" {
  kind = each(AreaKind.all)
  refusal = unless(kind != :zip5, "every job in a ZIP mailing fits it")  // The jobs are for 941.
  var mailing = march().to_row(), before = sample_state()
  mailing.terms.area_kind = kind
  expect broken_by("pat", db => db.mailings.put("open", mailing)) == refusal
  expect broken_by("pat", db => db.mailings.put("other", mailing)) is none

  before.mailings.put("other", mailing)
  id = each("new", "draft", "flyers")
  expect broken_from(before, "ann", db => db.jobs.put(id, job("ann", "other"))) == refusal
}

test "a closed mailing and its charges never change" {
  rule = "a closed mailing and its charges never change"
  renamed = Mailing { ..march().to_row(), title: "April" }
  expect broken_by("pat", db => db.mailings.put("closed", renamed)) == rule
  expect broken_by("pat", db => db.mailings.remove("closed")) == rule
  expect broken_by("pat", db => db.closings.put("closed", closing(Moment.epoch() + 1s))) == rule
  expect broken_by("pat", db => db.closings.remove("closed")) == rule
}

test "no job changes in a closed mailing, leaves it or joins it" {
  rule = "no job changes in a closed mailing, leaves it or joins it"
  expect broken_by("ann", db => db.jobs.put("mailed", job("ann", "closed", 5))) == rule
  expect broken_by("ann", db => db.jobs.put("mailed", job("ann", "open"))) == rule
  expect broken_by("ann", db => db.jobs.put("mailed", job("ann", none))) == rule
  expect broken_by("pat", db => db.jobs.put("mailed", sent_back())) == rule
  expect broken_by("ann", db => db.jobs.remove("mailed")) == rule
  expect broken_by("ann", db => db.jobs.put(each("flyers", "new"), job("ann", "closed"))) == rule
}

test "a planner can take a job out of a mailing, but can't put it in another" {
  user = each("bo", "pat")
  expect broken_by(user, db => db.jobs.put("flyers", sent_back()))
    == unless(user == "pat", only_own_jobs)
  moved = Job { ..sent_back(), mailing_id: "other" }
  expect broken_by(user, db => db.jobs.put("flyers", each(moved, job("ann", "other"))))
    == only_own_jobs
}

test "a planner can't send a job back without a reason, or change it on the way" {
  expect broken_by("pat", db => db.jobs.put("flyers", job("ann", none))) == only_own_jobs
  expect broken_by("pat", db => db.jobs.put("flyers", sent_back(pieces: 5))) == only_own_jobs
}

test "a planner can't touch a draft" {
  expect broken_by("pat", db => db.jobs.put("draft", sent_back())) == only_own_jobs
  expect broken_by("pat", db => db.jobs.put("draft", job("ann", "open"))) == only_own_jobs
  expect broken_by("pat", db => db.jobs.remove("draft")) == only_own_jobs
}

test "a job's revision rises with each change" {
  revision = each(1, 2, 3)
  (user, changed) =
    each(("ann", job("ann", "open", 5)), ("ann", job("ann", "other")), ("pat", sent_back()))
  expect broken_by(user, db => db.jobs.put("flyers", Job { ..changed, revision }))
    == unless(revision == 3, "a job's revision rises with each change")
}

const needs_room: Text = "a job is only saved where there's room for it"

fn job_with_areas(mailing_id: Text?, area_count: Int, customer: Str = "ann") -> Job {
  counts = List.filled_by(area_count, i => JobRow { id: i, area: "941", pieces: 1 })
  Job {
    ..job(customer, mailing_id),
    contents: Private(customer, Contents { title: "Flyers", counts }),
  }
}

test "a mailing takes up to 2,000 jobs and 200,000 areas, whoever's they are" {
  extra = each(0, 1)
  refusal = unless(extra == 0, needs_room)

  // The sample already has a job of one area there.
  var many = sample_state(), large = sample_state()
  for i in 0..1_998 + extra { many.jobs.put("{i}", job("customer {i}", "open")) }
  expect broken_from(many, "ann", db => db.jobs.put("new", job("ann", "open"))) == refusal
  large.jobs.put("large", job_with_areas("open", 199_998 + extra, customer: "bo"))
  expect broken_from(large, "ann", db => db.jobs.put("new", job("ann", "open"))) == refusal
}

test "a customer's drafts take up to 2,000 jobs and 200,000 areas" {
  extra = each(0, 1)
  refusal = unless(extra == 0, needs_room)

  // The sample already has a draft of one area.
  expect broken_by("ann", db => {
    for i in 0..1_999 + extra { db.jobs.put("{i}", job("ann", none)) }
  }) == refusal

  expect broken_by("ann", db => db.jobs.put("new", job_with_areas(none, 199_999 + extra)))
    == refusal
}

test "drafts that are past the limit can't grow, but stop nothing else" {
  var full = sample_state()
  full.jobs.put("large", job_with_areas(none, 200_000))
  expect broken_from(full, "ann", db => db.jobs.put("new", job("ann", none))) == needs_room
  expect broken_from(full, "ann", db => db.jobs.put("flyers", sent_back())) == needs_room
  expect broken_from(full, "ann", db => db.jobs.put("draft", job_with_areas(none, 2))) == needs_room

  expect broken_from(full, "ann", db => db.jobs.put("draft", job("ann", none, 5))) is none
  expect broken_from(full, "ann", db => db.jobs.put("new", job("ann", "open"))) is none
  expect broken_from(full, "bo", db => db.jobs.put("new", job("bo", none))) is none
  expect broken_from(full, "pat", db => db.jobs.put("flyers", sent_back())) is none
}

const customers_limit: Text = "no customer's jobs in a mailing grow past their limit"

test "a customer has up to 200 jobs and 50,000 areas in a mailing, even if they're a planner" {
  (user, extra) = (each("bo", "pat"), each(0, 1))
  refusal = unless(extra == 0, customers_limit)
  expect broken_by(user, db => {
    for i in 0..200 + extra { db.jobs.put("{i}", job(user, "open")) }
  }) == refusal

  expect broken_by(user, db => db.jobs.put("new", job_with_areas("open", 50_000 + extra, user)))
    == refusal
}

test "a customer who is past either figure in a mailing can't add to either, but can do the rest" {
  (job_count, area_count) = each((300, 1), (2, 30_000))
  var past = sample_state()
  for i in 0..job_count { past.jobs.put("{i}", job_with_areas("open", area_count)) }
  expect broken_from(past, "ann", db => db.jobs.put(each("new", "draft"), job("ann", "open")))
    == customers_limit
  expect broken_from(past, "ann", db => db.jobs.put("flyers", job_with_areas("open", 2)))
    == customers_limit

  expect broken_from(past, "ann", db => db.jobs.put("flyers", job("ann", "open", 5))) is none
  expect broken_from(past, "ann", db => db.jobs.put("flyers", job("ann", "other"))) is none
  expect broken_from(past, "ann", db => db.jobs.put("flyers", job("ann", none))) is none
  expect broken_from(past, "ann", db => db.jobs.remove("flyers")) is none
  expect broken_from(past, "bo", db => db.jobs.put("new", job("bo", "open"))) is none
}
