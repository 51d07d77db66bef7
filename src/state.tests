// These tests break each rule in `State.rules` on purpose. The mutations never do, so nothing else
// would notice if a rule were weakened or removed.
import ./mailings { march }

fn sample_state() -> State {
  var sample = State {}
  sample.mailings.insert("open", march().to_row())
  sample.jobs.insert("flyers", job("ann", "open"))
  sample.mailings.insert("closed", march().to_row())
  sample.jobs.insert("mailed", job("ann", "closed"))
  sample.closings.insert("closed", closing())
  sample
}

fn closing(at: Moment = Moment.epoch()) -> Closing {
  Closing { at, settlement: Private("closed", Frozen.of(billing.settle(march().terms, []))) }
}

fn job(customer: Str, mailing_id: Text?, pieces: Pieces = 100) -> Job {
  contents = Contents { title: "Flyers", counts: [Count { id: 1, area: "941", pieces }] }
  Job { mailing_id, contents: Private(customer, contents) }
}

// Returns whether the rules let this user make this edit. Pat is the only planner.
fn is_allowed(user_id: Str, make_edit: fn(edit State)) -> Bool {
  role: Role = if user_id == "pat" { :planner } else { :customer }
  before = sample_state()
  var after = copy before, tx = saved_state.fake_tx(user_id, Moment.epoch(), role.rank())
  make_edit(edit after)
  saved_state.run_rules(before, after, edit tx)
  tx.broken_rule is none
}

test "only a planner can set someone else's name" {
  expect is_allowed(each("ann", "pat"), db => db.names.put("ann", "Ann"))
  expect not is_allowed("bo", db => db.names.put("ann", "Ann"))
}

test "only a planner can change or close a mailing" {
  (user, renamed) = (each("ann", "pat"), Mailing { ..march().to_row(), title: "April" })
  expect is_allowed(user, db => db.mailings.put(each("open", "new"), renamed)) == (user == "pat")
  expect is_allowed(user, db => db.closings.put("open", closing())) == (user == "pat")
}

test "only its customer can write, edit or delete a job" {
  user = each("ann", "bo", "pat")
  expect is_allowed(user, db => db.jobs.put("new", job("ann", "open"))) == (user == "ann")
  expect is_allowed(user, db => db.jobs.put("flyers", job("ann", none, 5))) == (user == "ann")
  expect is_allowed(user, db => db.jobs.remove("flyers")) == (user == "ann")
  expect not is_allowed(user, db => db.jobs.put("flyers", job("bo", "open")))
}

test "a job's mailing exists" {
  expect not is_allowed("ann", db => db.jobs.put("flyers", job("ann", "gone")))
  expect not is_allowed("pat", db => db.mailings.remove("open"))
}

test "a closed mailing and its charges never change" {
  renamed = Mailing { ..march().to_row(), title: "April" }
  expect not is_allowed("pat", db => db.mailings.put("closed", renamed))
  expect not is_allowed("pat", db => db.closings.put("closed", closing(Moment.epoch() + 1s)))
  expect not is_allowed("pat", db => db.closings.remove("closed"))
}

test "no job changes in a closed mailing, leaves it or joins it" {
  expect not is_allowed("ann", db => db.jobs.put("mailed", job("ann", "closed", 5)))
  expect not is_allowed("ann", db => db.jobs.put("mailed", job("ann", "open")))
  expect not is_allowed(each("ann", "pat"), db => db.jobs.put("mailed", job("ann", none)))
  expect not is_allowed("ann", db => db.jobs.remove("mailed"))
  expect not is_allowed("ann", db => db.jobs.put(each("flyers", "new"), job("ann", "closed")))
}

test "a planner can take a job out of a mailing, but can't put it in another" {
  user = each("bo", "pat")
  expect is_allowed(user, db => db.jobs.put("flyers", job("ann", none))) == (user == "pat")
  expect not is_allowed(user, db => {
    db.mailings.insert("other", march().to_row())
    db.jobs.put("flyers", job("ann", "other"))
  })
}
