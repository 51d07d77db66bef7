// Data that an earlier release saved, and that no call could save today.
import test_tabs { css }
import time
import server/members
import server/private_rows { Private }
import server/rules
import server/saved_state
import server/scenarios
import server/store
import ../share/areas { AreaText, Pieces }
import ../share/postage { Rate, Threshold }
import ./account { signed_in }
import ./billing
import ./closing { close_mailing }
import ./jobs { add_job, change_job, jobs_seen, over_limit }
import ./mailings { change_mailing, march, set_topping_up }
import ./main { play_after }
import ./pooling { Entry }
import ./state { Closing, Contents, JobRow, Job, UserName }
import ./statements { pays }

with scenarios

// A mailing from before it could say what an area is, or top one up.
data OlderTerms { threshold: Threshold, standard_rate: Rate, bulk_rate: Rate }
data OlderMailing { title: Text, mails_on: time.Date, terms: OlderTerms, note: Text }

fn older_march() -> OlderMailing {
  terms = OlderTerms { threshold: 200, standard_rate: 0.70, bulk_rate: 0.50 }
  OlderMailing { title: "March", mails_on: march().mails_on, terms, note: "" }
}

// The same tables as `State`, with no limit on a customer's jobs.
type LaxState {
  names: store.Table<Text, UserName> = store.Table(),
  mailings: store.Table<Text, OlderMailing> = store.Table(),
  jobs: store.Table<Text, Job> = store.Table(),
  closings: store.Table<Text, Closing> = store.Table(),
}

LaxState is store.Tables

LaxState is saved_state.Stored {
  keeps_members = true
  keeps_jobs = true

  fn rules(_before: LaxState, _after: LaxState, edit _tx: saved_state.Tx) {}
}

// Saves an open mailing in which Eve has 300 jobs, each of 1 piece for 941. Two more, "open" and
// "closed", each have Ann's 120 pieces for 94107 and Bo's 80 for 941. In "open-near" and
// "closed-near", she has 120 for 941 and he has 40.
fn write_older_data() {
  database = saved_state.Database<LaxState>.new()
  with saved_state.Store = database.open(state.store_options) {
    password = members.hash_password("a-password", database)
    database.change(rules.no_caller(), (db, tx) => {
      eve = members.add_account(edit tx, "eve@example.com", password, database)
      db.mailings.insert("march", older_march())
      card = Contents { title: "Card", counts: [JobRow { id: 0, area: "941", pieces: 1 }] }
      for i in 0..300 {
        db.jobs.insert("{i}", Job { mailing_id: "march", contents: Private(eve.id, card) })
      }

      ann = members.add_account(edit tx, "ann@example.com", password, database).id
      bo = members.add_account(edit tx, "bo@example.com", password, database).id
      db.add_open_and_closed("", tx.now, [
        Entry { customer: ann, area: "94107", pieces: 120 },
        Entry { customer: bo, area: "941", pieces: 80 },
      ])

      db.add_open_and_closed("-near", tx.now, [
        Entry { customer: ann, area: "941", pieces: 120 },
        Entry { customer: bo, area: "941", pieces: 40 },
      ])
    })
  }
}

// Both mailings get a job for each entry.
fn LaxState.add_open_and_closed(edit self, suffix: Str, now: Moment, entries: [Entry]) {
  (open, closed) = ("open{suffix}", "closed{suffix}")
  for id in [open, closed] {
    @mailings.insert(id, older_march())
    for at, entry in entries {
      count = JobRow { id: 0, area: AreaText(entry.area), pieces: Pieces(entry.pieces) }
      contents = Private(entry.customer, Contents { title: "Flyers", counts: [count] })
      @jobs.insert("{id} {at}", Job { mailing_id: id, contents })
    }
  }

  settlement = Private(closed, Frozen.of(billing.settle(march().terms, entries)))
  @closings.insert(closed, Closing { at: now, settlement })
}

fn older_release(_name: Str) -> u8 {
  write_older_data() catch e { panic("{e}") }
  0
}

test "a customer who was already past the limit can't add more, and is billed for every job" {
  play_after(older_release, () => {
    (planner, eve) = (signed_in("admin"), signed_in("eve"))
    expect add_job(eve, "Extra", "march", [("941", 1)]) fails e and e.message == over_limit
    second_area = jobs.Row { id: 1, area: "100", pieces: 1 }
    expect change_job(eve, "0", job => job.rows.push(second_area)) fails e
      and e.message == over_limit
    change_job(eve, "0", job => job.rows[0].pieces = 2)

    close_mailing(planner, "march")
    expect pays(eve, "march").0 == 150.50
  })
}

test "all of the jobs of a customer who was already past the limit can be sent back" {
  play_after(older_release, () => {
    planner = signed_in("admin")
    planner.send(Server.jobs.send_back_all(jobs_seen(planner, "march", "eve"), "Too many"))
    expect signed_in("eve").send(Server.jobs.mine()).count(job => job.mailing_title is none) == 300
  })
}

test "the form tells a customer who is past the limit, and can save the job as a draft"
    with test_tabs {
  play_after(older_release, () => {
    tab = signed_in("eve").open_tab("/jobs/new?mailing=march")
    tab.type("Job name", "Extra")
    tab.type("Area 1", "941")
    tab.type("Pieces 1", "1")
    tab.click("Save job")
    expect tab.is_visible(over_limit)
    tab.type("Mailing", "None yet (keep as a draft)")
    tab.click("Save job")
    expect tab.is_visible("To see its postage, edit it and choose a mailing.")
  })
}

test "older mailings are as written, and only the open one can become a ZIP mailing"
    with test_tabs {
  play_after(older_release, () => {
    (planner, ann, bo) = (signed_in("admin"), signed_in("ann"), signed_in("bo"))
    for id in ["open", "closed"] {
      expect ann.open_tab("/mailings/{id}").has_text(css(".terms"), "As written")
      expect pays(ann, id) == (84, 84) and pays(bo, id) == (56, 56)
    }

    change_mailing(planner, "open", it => it.terms.area_kind = :zip3)
    expect change_mailing(planner, "closed", it => it.terms.area_kind = :zip3) fails e
      and e.message == "This mailing has already been closed."
    expect pays(ann, "open") == (60, 84) and pays(bo, "open") == (40, 56)
    expect pays(ann, "closed") == (84, 84) and pays(bo, "closed") == (56, 56)
  })
}

test "older mailings don't top up, and only the open one can begin to" {
  play_after(older_release, () => {
    (planner, ann, bo) = (signed_in("admin"), signed_in("ann"), signed_in("bo"))
    for id in ["open-near", "closed-near"] {
      expect not ann.send(Server.mailings.one(id)).details.terms.tops_up_near_misses
      expect pays(ann, id) == (84, 84) and pays(bo, id) == (28, 28)
    }

    set_topping_up(planner, "open-near", true)
    expect set_topping_up(planner, "closed-near", true) fails e
      and e.message == "This mailing has already been closed."
    expect pays(ann, "open-near") == (75, 84) and pays(bo, "open-near") == (25, 28)
    expect pays(ann, "closed-near") == (84, 84) and pays(bo, "closed-near") == (28, 28)
  })
}
