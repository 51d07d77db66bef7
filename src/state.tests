// These tests break each rule in `State.rules` on purpose. The mutations never do, so nothing else
// would notice if a rule were weakened or removed.
import ./mailings { march }

fn sample_state() -> State {
  var sample = State {}
  sample.mailings.insert("open", march().to_row())
  sample.jobs.insert("flyers", Job { ..job("ann", "open"), revision: 2 })
  sample.jobs.insert("draft", Job { ..job("ann", none), revision: 2 })
  sample.mailings.insert("other", march().to_row())
  sample.mailings.insert("closed", march().to_row())
  sample.jobs.insert("mailed", Job { ..job("ann", "closed"), revision: 2 })
  sample.closings.insert("closed", closing())
  sample
}

fn closing(at: Moment = Moment.epoch()) -> Closing {
  Closing { at, settlement: Private("closed", Frozen.of(billing.settle(march().terms, []))) }
}

// This is a revision later than the sample's jobs, so it may replace one.
fn job(customer: Str, mailing_id: Text?, pieces: Pieces = 100) -> Job {
  contents = Contents { title: "Flyers", counts: [Count { id: 1, area: "941", pieces }] }
  Job { mailing_id, contents: Private(customer, contents), revision: 3 }
}

fn sent_back(pieces: Pieces = 100) -> Job {
  Job { ..job("ann", none, pieces), sent_back_because: "Too heavy" }
}

// Returns the first rule that this user's edit breaks. Pat is the only planner.
fn broken_by(user_id: Str, make_edit: fn(edit State)) -> Text? {
  role: Role = if user_id == "pat" { :planner } else { :customer }
  before = sample_state()
  var after = copy before, tx = saved_state.fake_tx(user_id, Moment.epoch(), role.rank())
  make_edit(edit after)
  saved_state.run_rules(before, after, edit tx)
  tx.broken_rule.map(broken => Text("{broken.text()}"))
}

// Each test names the rule that has to refuse an edit, so that another can't hide its loss.
fn unless(is_allowed: Bool, rule: Text) -> Text? {
  if is_allowed { none } else { rule }
}

test "only a planner can set someone else's name" {
  user = each("ann", "bo", "pat")
  expect broken_by(user, db => db.names.put("ann", "Ann"))
    == unless(user != "bo", "only a planner can set someone else's name")
}

test "only a planner can change or close a mailing" {
  (user, renamed) = (each("ann", "pat"), Mailing { ..march().to_row(), title: "April" })
  refusal = unless(user == "pat", "only a planner can change or close a mailing")
  expect broken_by(user, db => db.mailings.put(each("open", "new"), renamed)) == refusal
  expect broken_by(user, db => db.closings.put("open", closing())) == refusal
}

const only_own_jobs: Text = "only its customer can write, edit or delete a job"

test "only its customer can write, edit or delete a job" {
  user = each("ann", "bo", "pat")
  refusal = unless(user == "ann", only_own_jobs)
  expect broken_by(user, db => db.jobs.put("new", job("ann", "open"))) == refusal
  expect broken_by(user, db => db.jobs.put("flyers", job("ann", none, 5))) == refusal
  expect broken_by(user, db => db.jobs.remove("flyers")) == refusal
  expect broken_by(user, db => db.jobs.put("flyers", job("bo", "open"))) == only_own_jobs
}

test "a job's mailing exists" {
  rule = "a job's mailing exists"
  expect broken_by("ann", db => db.jobs.put("flyers", job("ann", "gone"))) == rule
  expect broken_by("pat", db => db.mailings.remove("open")) == rule
}

test "a closed mailing and its charges never change" {
  rule = "a closed mailing and its charges never change"
  renamed = Mailing { ..march().to_row(), title: "April" }
  expect broken_by("pat", db => db.mailings.put("closed", renamed)) == rule
  expect broken_by("pat", db => db.mailings.remove("closed")) == rule
  expect broken_by("pat", db => db.closings.put("closed", closing(Moment.epoch() + 1s))) == rule
  expect broken_by("pat", db => db.closings.remove("closed")) == rule
}

test "no job changes in a closed mailing, leaves it or joins it" {
  rule = "no job changes in a closed mailing, leaves it or joins it"
  expect broken_by("ann", db => db.jobs.put("mailed", job("ann", "closed", 5))) == rule
  expect broken_by("ann", db => db.jobs.put("mailed", job("ann", "open"))) == rule
  expect broken_by("ann", db => db.jobs.put("mailed", job("ann", none))) == rule
  expect broken_by("pat", db => db.jobs.put("mailed", sent_back())) == rule
  expect broken_by("ann", db => db.jobs.remove("mailed")) == rule
  expect broken_by("ann", db => db.jobs.put(each("flyers", "new"), job("ann", "closed"))) == rule
}

test "a planner can take a job out of a mailing, but can't put it in another" {
  user = each("bo", "pat")
  expect broken_by(user, db => db.jobs.put("flyers", sent_back()))
    == unless(user == "pat", only_own_jobs)
  moved = Job { ..sent_back(), mailing_id: "other" }
  expect broken_by(user, db => db.jobs.put("flyers", each(moved, job("ann", "other"))))
    == only_own_jobs
}

test "a planner can't send a job back without a reason, or change it on the way" {
  expect broken_by("pat", db => db.jobs.put("flyers", job("ann", none))) == only_own_jobs
  expect broken_by("pat", db => db.jobs.put("flyers", sent_back(pieces: 5))) == only_own_jobs
}

test "a planner can't touch a draft" {
  expect broken_by("pat", db => db.jobs.put("draft", sent_back())) == only_own_jobs
  expect broken_by("pat", db => db.jobs.put("draft", job("ann", "open"))) == only_own_jobs
  expect broken_by("pat", db => db.jobs.remove("draft")) == only_own_jobs
}

test "a job's revision rises with each change" {
  revision = each(1, 2, 3)
  (user, changed) =
    each(("ann", job("ann", "open", 5)), ("ann", job("ann", "other")), ("pat", sent_back()))
  expect broken_by(user, db => db.jobs.put("flyers", Job { ..changed, revision }))
    == unless(revision == 3, "a job's revision rises with each change")
}
