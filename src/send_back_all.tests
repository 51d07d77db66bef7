// A planner sends back all of one customer's jobs in a mailing.
import test_tabs { BrowserTab, css }
import server/scenarios { TestClient, kill, start }
import ./account { joined, signed_in }
import ./closing { close_mailing }
import ./jobs { add_job, change_job, job_details, jobs_seen, version_of }
import ./mailings { open_mailing }
import ./main { play, race }
import ./people { id_of }
import ./statements { pays }

with scenarios

type Sample {
  planner: TestClient,
  ann: TestClient,
  eve: TestClient,
  mailing: Text,
  anns_job: Text,
  eves_job: Text,
}

// Eve's two jobs in March take Ann's 120 pieces to the bulk rate.
fn sample() -> Sample {
  (planner, ann, eve) = (signed_in("admin"), joined("ann"), joined("eve"))
  mailing = open_mailing(planner)
  anns_job = add_job(ann, "Flyers", mailing, [("941", 120)])
  eves_job = add_job(eve, "First", mailing, [("941", 50)])
  _ = add_job(eve, "Second", mailing, [("941", 50)])
  _ = add_job(eve, "Elsewhere", open_mailing(planner, "April"), [("941", 50)])
  _ = add_job(eve, "Draft", none, [("941", 50)])
  Sample { planner, ann, eve, mailing, anns_job, eves_job }
}

// The titles of their jobs that have been sent back, newest first.
fn sent_back(customer: TestClient) -> List<Text> {
  customer.send(Server.jobs.mine())
    .filter(job => job.sent_back_because is not none)
    .map(job => job.title)
}

test "a disabled customer's jobs in one mailing all become drafts, and no other job changes" {
  play(() => {
    Sample { planner, ann, eve, mailing, .. } = sample()
    (anns, eves) = (ann.send(Server.jobs.mine()), eve.send(Server.jobs.mine()))
    expect pays(ann, mailing).0 == 60
    planner.send(Server.people.set_disabled(id_of(planner, "eve"), true))
    planner.send(Server.jobs.send_back_all(jobs_seen(planner, mailing, "eve"), "Not our customer"))
    expect pays(ann, mailing).0 == 84
    expect ann.send(Server.jobs.mine()) == anns

    planner.send(Server.people.set_disabled(id_of(planner, "eve"), false))
    after = signed_in("eve").send(Server.jobs.mine())
    expect after.map(job => job.title) == ["Draft", "Elsewhere", "Second", "First"]
    expect after[..2] == eves[..2]
    expect after[2..].all(job => {
      job.mailing_title is none and job.sent_back_because == "Not our customer" and job.pieces == 50
    })
  })
}

test "none is sent back if one of them has been added, edited, taken out or deleted" {
  play(() => {
    Sample { planner, eve, mailing, eves_job, .. } = sample()
    seen = jobs_seen(planner, mailing, "eve")
    match each(0..4) {
      0 => _ = add_job(eve, "Third", mailing, [("941", 1)])
      1 => change_job(eve, eves_job, job => job.rows[0].area = "942")
      2 => change_job(eve, eves_job, job => job.mailing_id = none)
      else => eve.send(Server.jobs.delete(version_of(eve, eves_job)))
    }

    before = eve.send(Server.jobs.mine())
    expect planner.send(Server.jobs.send_back_all(seen, "Too heavy")) fails e
      and e.message.contains("have changed since you saw them, so none was sent back")
    expect eve.send(Server.jobs.mine()) == before
  })
}

test "another customer's edit doesn't stop it" {
  play(() => {
    Sample { planner, ann, eve, mailing, anns_job, .. } = sample()
    seen = jobs_seen(planner, mailing, "eve")
    change_job(ann, anns_job, job => job.rows[0].pieces = 121)
    planner.send(Server.jobs.send_back_all(seen, "Too heavy"))
    expect sent_back(eve) == ["Second", "First"] and sent_back(ann).is_empty()
  })
}

test "it's refused to customers, where there are no jobs, and once the mailing has closed" {
  play(() => {
    Sample { planner, ann, eve, mailing, .. } = sample()
    sending_back = Server.jobs.send_back_all(jobs_seen(planner, mailing, "eve"), "Too heavy")
    for customer in [ann, eve] {
      expect customer.send(sending_back) fails e and e.kind is :forbidden
    }

    expect planner.send(
      Server.jobs.send_back_all(jobs_seen(planner, mailing, "admin"), "Why")
    ) fails e and e.message == "This customer has no jobs in this mailing."
    close_mailing(planner, mailing)
    expect planner.send(sending_back) fails e
      and e.message == "This mailing has already been closed."
    expect sent_back(eve).is_empty()
  })
}

test "a job that races it either stops it or stays in the mailing" {
  play(() => {
    simulate(only: [], () => {
      Sample { planner, eve, mailing, .. } = sample()
      (seen, late) =
        (jobs_seen(planner, mailing, "eve"), job_details("Late", mailing, [("941", 1)]))
      taken = race(
        () => planner.post_call(Server.jobs.send_back_all(seen, "Too heavy")),
        () => eve.post_call(Server.jobs.add(late)),
      )

      left = eve.send(Server.statements.mine(mailing)).jobs.map(job => job.title).join(" ")
      expect taken[1]
      expect left == if taken[0] { "Late" } else { "First Second Late" }
    })
  })
}

test "they all go back or none does, even if the server crashes or its disk fails" {
  play(() => {
    Sample { planner, eve, mailing, .. } = sample()
    same_call = planner.with_header("idempotency-key", "send back")
    sending_back = Server.jobs.send_back_all(jobs_seen(planner, mailing, "eve"), "Too heavy")
    _ = simulate(() => same_call.post_call(sending_back))
    kill()
    start([])
    expect sent_back(eve).size is 0 | 2
    same_call.send(sending_back)
    expect sent_back(eve) == ["Second", "First"]
  })
}

// ## Through the page

fn open_eves_statement(planner: TestClient, mailing: Str) -> BrowserTab {
  tab = planner.open_tab("/mailings/{mailing}?tab=customers")
  tab.click("eve")
  tab
}

test "a planner sends them back from the statement, though another customer has edited a job"
    with test_tabs {
  play(() => {
    Sample { planner, ann, eve, mailing, anns_job, .. } = sample()
    office = open_eves_statement(planner, mailing)
    office.click("Send back all jobs")
    expect office.is_visible("2 jobs will leave this mailing, and go to eve's drafts.")
    office.type("Reason", "Not our customer")

    // This also moves Eve's estimate, on the screen behind the dialog.
    change_job(ann, anns_job, job => job.rows[0].pieces = 90)
    test_tabs.wait(15s)
    office.click("Send them back")
    expect office.is_visible("The jobs have gone back to eve.")
    expect office.texts(css("tbody tr")) == ["ann ann@example.com 90 $63.00 $0.00 $63.00"]

    tab = eve.open_tab("/jobs")
    expect tab.texts(css("tbody tr")) == [
      "Draft Draft 1 50",
      "Elsewhere April 1 50",
      "Second Sent back 1 50",
      "First Sent back 1 50",
    ]
    tab.click("First")
    expect tab.is_visible("A planner sent this job back: Not our customer")
  })
}

test "a reason of just spaces is refused" with test_tabs {
  play(() => {
    Sample { planner, eve, mailing, .. } = sample()
    office = open_eves_statement(planner, mailing)
    office.click("Send back all jobs")
    office.type("Reason", "   ")
    office.click("Send them back")
    expect office.texts(css(".field-error")) == ["Give a reason of up to 500 characters."]
    expect sent_back(eve).is_empty()
  })
}

test "a job that comes in while the planner is deciding stops it once, and they're told why"
    with test_tabs {
  play(() => {
    Sample { planner, eve, mailing, .. } = sample()
    office = open_eves_statement(planner, mailing)
    office.click("Send back all jobs")
    office.type("Reason", "Too heavy")

    // The page may hear of the job before the press, or only from the refusal.
    if each(false, true) {
      _ = add_job(eve, "Late", mailing, [("941", 1)])
      test_tabs.wait(15s)
      office.click("Send them back")
    } else {
      office.set_network(:late_request(2s))
      office.click("Send them back")
      _ = add_job(eve, "Late", mailing, [("941", 1)])
      office.set_network(:ok)
      test_tabs.wait(15s)
    }

    expect office.has_text(css("dialog"), "changed since") and sent_back(eve).is_empty()
    expect office.has_text(css("dialog"), "3 jobs will leave")
    office.click("Send them back")
    expect sent_back(eve) == ["Late", "Second", "First"]
  })
}

test "a planner is also told why if the last of the jobs goes while they're deciding"
    with test_tabs {
  play(() => {
    Sample { planner, eve, mailing, .. } = sample()
    office = open_eves_statement(planner, mailing)
    office.click("Send back all jobs")
    office.type("Reason", "Too heavy")
    for version in jobs_seen(planner, mailing, "eve").value.jobs {
      eve.send(Server.jobs.delete(version_of(eve, version.id)))
    }

    test_tabs.wait(15s)
    office.click("Send them back")
    expect office.has_text(css("dialog"), "changed since")
    office.click("Cancel")
    expect not office.is_visible("Send back all jobs")
  })
}

test "it's only offered to a planner, and only until the mailing closes" with test_tabs {
  play(() => {
    Sample { planner, eve, mailing, .. } = sample()
    expect not eve.open_tab("/mailings/{mailing}").is_visible("Send back all jobs")
    office = open_eves_statement(planner, mailing)
    expect office.is_visible("Send back all jobs")
    close_mailing(planner, mailing)
    office.reload()
    expect office.has_text(css(".headline"), "Final")
      and not office.is_visible("Send back all jobs")
  })
}
