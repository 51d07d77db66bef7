import calls { Edit }
import test_tabs { becomes_true, css }
import server/scenarios { TestClient, kill, start }
import ./account { joined, signed_in }
import ./jobs { add_job, change_job, job_details, version_of }
import ./mailings { march, open_mailing }
import ./main { play, race }
import ./planning { plan_of }
import ./statements { Sample, pays, sample }

with scenarios

// What the planner would close from the plan as it is now.
pub fn review(planner: TestClient, mailing: Str) -> Seen<Review> {
  Seen.of(plan_of(planner, mailing).review)
}

pub fn close_mailing(planner: TestClient, mailing: Str) {
  planner.send(Server.closing.close(review(planner, mailing)))
}

test "once a mailing is closed, no job can change, leave or join it" {
  play(() => {
    Sample { planner, ann, bo, mailing, bos_job } = sample()
    (draft, other) = (add_job(bo, "Draft", none, [("606", 1)]), open_mailing(planner))
    close_mailing(planner, mailing)

    frozen = "This job's mailing has closed, so it can't be changed."
    expect change_job(bo, bos_job, job => job.rows[0].pieces = 1) fails e and e.message == frozen
    expect change_job(bo, bos_job, job => job.mailing_id = none) fails e and e.message == frozen
    expect change_job(bo, bos_job, job => job.mailing_id = other) fails e and e.message == frozen
    expect bo.send(Server.jobs.delete(version_of(bo, bos_job))) fails e and e.message == frozen
    expect planner.send(Server.jobs.send_back(version_of(bo, bos_job), "Oops")) fails e
      and e.message == frozen

    too_late = "That mailing has closed. Choose another, or keep this as a draft."
    expect add_job(bo, "Late", mailing, [("606", 1)]) fails e and e.message == too_late
    expect change_job(bo, draft, job => job.mailing_id = mailing) fails e and e.message == too_late
    expect close_mailing(planner, mailing) fails e
      and e.message == "This mailing has already been closed."
    expect pays(ann, mailing).0 == 355 and pays(bo, mailing).0 == 209.30
  })
}

test "a mailing isn't closed by a customer, with no jobs, or from a screen that's behind" {
  play(() => {
    Sample { planner, bo, mailing, bos_job, .. } = sample()
    seen = review(planner, mailing)
    expect bo.send(Server.closing.close(seen)) fails e and e.kind is :forbidden
    expect close_mailing(planner, open_mailing(planner)) fails e
      and e.message.contains("has no jobs")

    // This leaves the job's total as it was.
    change_job(bo, bos_job, job => job.rows[0].area = "942")
    expect planner.send(Server.closing.close(seen)) fails e and e.code == "changed_elsewhere"
  })
}

test "new rates stop a closing that didn't see them, but saving a job unchanged doesn't" {
  play(() => {
    Sample { planner, bo, mailing, bos_job, .. } = sample()
    stale = review(planner, mailing)
    var cheaper = march()
    cheaper.terms.bulk_rate = 0.40
    _ = planner.send(Server.mailings.update(mailing, Edit.of(march(), cheaper)))
    expect planner.send(Server.closing.close(stale)) fails e and e.code == "changed_elsewhere"

    seen = review(planner, mailing)
    change_job(bo, bos_job, _ => {})
    planner.send(Server.closing.close(seen))
  })
}

test "of a closing and a late job that race, exactly one is taken" {
  play(() => {
    simulate(only: [], () => {
      Sample { planner, ann, bo, mailing, .. } = sample()
      (seen, late) = (review(planner, mailing), job_details("Late", mailing, [("606", 1)]))
      taken = race(
        () => planner.post_call(Server.closing.close(seen)),
        () => bo.post_call(Server.jobs.add(late)),
      )

      is_closed = ann.send(Server.mailings.one(mailing)).closed_at is not none
      expect taken == [is_closed, not is_closed]
      expect pays(ann, mailing).0 == if is_closed { 355 } else { 345 }
    })
  })
}

test "of a closing and an edit that race, exactly one is taken" {
  play(() => {
    simulate(only: [], () => {
      (planner, ann) = (signed_in("admin"), joined("ann"))
      mailing = open_mailing(planner)
      id = add_job(ann, "Flyers", mailing, [("941", 100)])
      seen = review(planner, mailing)
      change = Edit.of(
        job_details("Flyers", mailing, [("941", 100)]),
        job_details("Flyers", mailing, [("941", 200)]),
      )
      taken = race(
        () => planner.post_call(Server.closing.close(seen)),
        () => ann.post_call(Server.jobs.update(id, change)),
      )

      is_closed = ann.send(Server.mailings.one(mailing)).closed_at is not none
      expect taken == [is_closed, not is_closed]
      expect ann.send(Server.jobs.one(id)).summary.pieces == if is_closed { 100 } else { 200 }
      expect pays(ann, mailing).0 == if is_closed { 70 } else { 100 }
    })
  })
}

test "a closing is saved once and lasts, even if the server crashes or its disk fails" {
  play(() => {
    Sample { planner, ann, bo, mailing, .. } = sample()
    same_call = planner.with_header("idempotency-key", "close")
    closing = Server.closing.close(review(planner, mailing))
    _ = simulate(() => same_call.post_call(closing))
    same_call.send(closing)
    kill()
    start([])
    expect pays(ann, mailing).0 == 355 and pays(bo, mailing).0 == 209.30
    expect ann.send(Server.mailings.one(mailing)).closed_at is not none
  })
}

// ## Through the page

test "a planner closes a mailing, and a customer's estimate becomes final" with test_tabs {
  play(() => {
    Sample { planner, bo, mailing, .. } = sample()
    (office, customer) =
      (planner.open_tab("/mailings/{mailing}"), bo.open_tab("/mailings/{mailing}"))
    expect customer.has_text(css(".headline"), "Estimate")
    office.click("Close mailing")
    expect office.has_text(
      css("dialog"),
      "3 jobs will be locked, and 2 customers will be charged $564.30 in all.",
    )
    office.click("Close and charge")
    expect not office.is_visible("Close mailing") and not office.is_visible("Edit")
    expect not office.is_visible("Nearly at the bulk rate")

    expect becomes_true(15s, () => customer.has_text(css(".headline"), "Final"))
    expect customer.texts(css(".comparison b")) == ["$230.30", "$209.30"]
    expect not customer.is_visible("Add a job")
    customer.click("Catalogs")
    expect not customer.is_visible("Edit") and not customer.is_visible("Delete")
  })
}

test "a job that comes in while the planner is deciding stops the closing once" with test_tabs {
  play(() => {
    Sample { planner, bo, mailing, .. } = sample()
    tab = planner.open_tab("/mailings/{mailing}")
    tab.click("Close mailing")
    _ = add_job(bo, "Late", mailing, [("606", 1)])
    test_tabs.wait(15s)
    tab.click("Close and charge")
    expect tab.has_text(css("body"), "changed since")
    tab.click("Close mailing")
    expect tab.has_text(css("dialog"), "will be charged $525.00 in all.")
    tab.click("Close and charge")
    expect pays(bo, mailing).0 == 180
  })
}

test "a customer who is editing when the mailing closes is told, and nothing changes"
    with test_tabs {
  play(() => {
    Sample { planner, bo, mailing, bos_job, .. } = sample()
    tab = bo.open_tab("/jobs/{bos_job}/edit")
    tab.type("Pieces 1", "5")
    tab.set_network(:late_request(2s))
    tab.click("Save job")
    close_mailing(planner, mailing)
    test_tabs.wait(15s)
    expect tab.has_text(css("body"), "This job's mailing has closed, so it can't be changed.")
    expect pays(bo, mailing).0 == 209.30
  })
}

test "a new job whose mailing closes meanwhile can still go in another" with test_tabs {
  play(() => {
    Sample { planner, bo, mailing, .. } = sample()
    tab = bo.open_tab("/jobs/new?mailing={mailing}")
    tab.type("Job name", "Late")
    tab.type("Area 1", "606")
    tab.type("Pieces 1", "1")
    close_mailing(planner, mailing)
    test_tabs.wait(15s)
    tab.click("Save job")
    expect tab.is_visible("That mailing has closed. Choose another, or keep this as a draft.")
    tab.type("Mailing", "Overflow (Mar 15, 2027)")
    tab.click("Save job")
    expect tab.texts(css("h1")) == ["Overflow"]
  })
}

test "a locked job can be copied into the next mailing, and stays as it was" with test_tabs {
  play(() => {
    Sample { planner, bo, mailing, bos_job, .. } = sample()
    close_mailing(planner, mailing)
    tab = bo.open_tab("/jobs/{bos_job}")
    tab.click("Copy to a new job")
    expect tab.value("Mailing") == ""
    tab.type("Mailing", "Overflow (Mar 15, 2027)")
    tab.type("Pieces 1", "90")
    tab.click("Save job")
    tab.click("My jobs")
    expect tab.texts(css("tbody tr"))
      == ["Catalogs Overflow 3 339", "Reminders Overflow 1 10", "Catalogs March 3 329"]
  })
}

test "a closed job that was saved with a total keeps its areas and its charge" with test_tabs {
  play(() => {
    (planner, ann) = (signed_in("admin"), joined("ann"))
    mailing = open_mailing(planner)
    id = add_job(ann, "Flyers", mailing, [("100", 85), ("941", 120), ("GRANDTOTAL", 205)])
    close_mailing(planner, mailing)
    kill()
    start([])
    expect ann.open_tab("/jobs/{id}").texts(css("tbody tr"))
      == ["100 85", "941 120", "GRANDTOTAL 205"]
    expect pays(ann, mailing).0 == 246
  })
}
