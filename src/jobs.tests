import test_tabs { css }
import server/scenarios { TestClient, anonymous, kill, start }
import ./account { joined, signed_in }
import ./mailings { open_mailing }
import ./main { play }
import ./people { id_of }
import ./statements { Sample, sample }

with scenarios

pub fn job_details(title: Title, mailing_id: Text?, counts: [(AreaText, Pieces)]) -> Details {
  rows = List.filled_by(counts.size, i => Row { id: i, area: counts[i].0, pieces: counts[i].1 })
  Details { title, mailing_id, rows }
}

// Returns the job's id.
pub fn add_job(
  customer: TestClient,
  title: Title,
  mailing_id: Text?,
  counts: [(AreaText, Pieces)],
) -> Text {
  customer.send(Server.jobs.add(job_details(title, mailing_id, counts)))
}

pub fn change_job(customer: TestClient, id: Str, change: fn(edit Details)) {
  before = customer.send(Server.jobs.one(id)).details
  var after = copy before
  change(edit after)
  _ = customer.send(Server.jobs.update(id, Edit.of(before, after)))
}

pub fn version_of(viewer: TestClient, id: Str) -> Seen<Version> {
  Seen.of(viewer.send(Server.jobs.one(id)).summary.version)
}

// The jobs on that customer's statement, as the planner sees it now.
pub fn jobs_seen(planner: TestClient, mailing_id: Text, name: Str) -> Seen<CustomerJobs> {
  customer_id = id_of(planner, name)
  listed = planner.send(Server.statements.of_customer(mailing_id, customer_id)).jobs
  Seen.of(CustomerJobs { mailing_id, customer_id, jobs: listed.map(job => job.version) })
}

test "an area is saved in one spelling, and can't be listed twice" {
  play(() => {
    ann = joined("ann")
    id = add_job(ann, "Flyers", none, [(" sw-1 ", 5), ("021", 7)])
    expect ann.send(Server.jobs.one(id)).details.rows.map(row => Text(row.area)) == ["SW1", "021"]
    expect add_job(ann, "Flyers", none, [("SW1", 5), ("sw 1", 7)]) fails e
      and e.message == "SW1 is already listed."
  })
}

test "a job needs from 1 to 2,000 areas, and a mailing that exists" {
  play(() => {
    ann = joined("ann")
    counts = List.filled_by(2_001, i => (AreaText("{i}"), Pieces(1_000_000)))
    _ = add_job(ann, "Everywhere", none, counts[..2_000])
    expect add_job(ann, "Too far", none, counts) fails e and e.message.contains("up to 2,000 areas")
    expect add_job(ann, "Nowhere", none, []) fails e and e.message == "Add at least one area."
    expect add_job(ann, "Lost", "gone", [("941", 1)]) fails e and e.message.contains("been deleted")
  })
}

test "a customer can't open, edit or delete another's job" {
  play(() => {
    (ann, bo, march) = (joined("ann"), joined("bo"), open_mailing(signed_in("admin")))
    id = add_job(ann, "Flyers", march, [("941", 120)])
    details = ann.send(Server.jobs.one(id)).details
    expect bo.send(Server.jobs.mine()).is_empty()
    expect bo.send(Server.jobs.one(id)) fails e and e.kind is :not_found
    expect bo.send(Server.jobs.update(id, Edit.of(details, details))) fails e
      and e.kind is :not_found
    expect bo.send(Server.jobs.delete(version_of(ann, id))) fails e and e.kind is :not_found
    expect anonymous().send(Server.jobs.one(id)) fails e and e.kind is :signed_out
  })
}

test "a planner can read a job in a mailing, but can't change it or see a draft" {
  play(() => {
    (ann, planner) = (joined("ann"), signed_in("admin"))
    draft = add_job(ann, "Secret", none, [("941", 1)])
    id = add_job(ann, "Flyers", open_mailing(planner), [("941", 120)])
    expect planner.send(Server.jobs.one(draft)) fails e and e.kind is :not_found
    expect planner.send(Server.jobs.one(id)).why_locked == "Only its customer can change a job."
    expect change_job(planner, id, job => job.title = "Mine") fails e and e.kind is :forbidden
    expect planner.send(Server.jobs.delete(version_of(planner, id))) fails e
      and e.kind is :forbidden
  })
}

test "a job isn't overwritten or deleted from a screen that's behind" {
  play(() => {
    ann = joined("ann")
    id = add_job(ann, "Flyers", none, [("941", 120)])
    (details, version) = (ann.send(Server.jobs.one(id)).details, version_of(ann, id))
    change_job(ann, id, job => job.rows[0].pieces = 500)
    expect ann.send(Server.jobs.update(id, Edit.of(details, details))) fails e
      and e.code == "changed_elsewhere"
    expect ann.send(Server.jobs.delete(version)) fails e and e.code == "changed_elsewhere"
    ann.send(Server.jobs.delete(version_of(ann, id)))
    expect ann.send(Server.jobs.mine()).is_empty()
  })
}

test "a job is added once, even if it's sent again after the server is killed" {
  play(() => {
    ann = joined("ann")
    same_call = ann.with_header("idempotency-key", "k1")
    id = add_job(same_call, "Flyers", none, [("941", 120)])
    kill()
    start([])
    expect add_job(same_call, "Flyers", none, [("941", 120)]) == id
    expect ann.send(Server.jobs.mine()).size == 1
  })
}

test "a mailing with 2,000 jobs takes no more, but those in it can still be edited" {
  set_time_limit(3m)
  play(() => {
    (ann, mailing) = (joined("ann"), open_mailing(signed_in("admin")))
    others = List.filled_by(10, i => joined("customer{i}"))
    ids = List.filled_by(2_000, i => add_job(others[i % 10], "Card", mailing, [("941", 1)]))
    draft = add_job(ann, "Draft", none, [("941", 1)])
    expect add_job(ann, "Extra", mailing, [("941", 1)]) fails e and e.message.contains("is full")
    expect change_job(ann, draft, job => job.mailing_id = mailing) fails e
      and e.message.contains("is full")
    change_job(others[0], ids[0], job => job.rows[0].pieces = 2)
    listed = ([ann] + others).flat_map(customer => customer.send(Server.jobs.mine()))
    expect listed.count(job => job.mailing_title is not none) == 2_000
  })
}

test "a customer with 2,000 drafts gets no more, unless a planner sends one back" {
  set_time_limit(3m)
  play(() => {
    (ann, planner) = (joined("ann"), signed_in("admin"))
    mailing = open_mailing(planner)
    drafts = List.filled_by(2_000, _ => add_job(ann, "Card", none, [("941", 1)]))
    id = add_job(ann, "Flyers", mailing, [("941", 1)])
    full = "Your drafts are full. Delete some, or choose a mailing for this job."
    expect add_job(ann, "Extra", none, [("941", 1)]) fails e and e.message == full
    expect change_job(ann, id, job => job.mailing_id = none) fails e and e.message == full

    planner.send(Server.jobs.send_back(version_of(planner, id), "Too heavy"))
    change_job(ann, id, job => job.rows[0].pieces = 2)
    change_job(ann, id, job => job.mailing_id = mailing)
    ann.send(Server.jobs.delete(version_of(ann, drafts[0])))
    _ = add_job(ann, "Extra", none, [("941", 1)])
    expect ann.send(Server.jobs.mine()).count(job => job.mailing_title is none) == 2_000

    planner.send(Server.jobs.send_back_all(jobs_seen(planner, mailing, "ann"), "Too heavy"))
    expect ann.send(Server.jobs.mine()).count(job => job.mailing_title is none) == 2_001
  })
}

test "only a planner sends a job back, and only the job that they saw" {
  play(() => {
    (ann, planner) = (joined("ann"), signed_in("admin"))
    id = add_job(ann, "Flyers", open_mailing(planner), [("941", 120)])
    sending_back = Server.jobs.send_back(version_of(planner, id), "Too heavy")
    expect ann.send(sending_back) fails e and e.kind is :forbidden
    change_job(ann, id, job => job.title = "Lighter flyers")
    expect planner.send(sending_back) fails e and e.code == "changed_elsewhere"
  })
}

// ## One customer's limit in a mailing

pub const over_limit =
  "That's more than one customer may have in a mailing. Choose another, or keep this as a draft."

fn one_piece_each(area_count: Int) -> List<(AreaText, Pieces)> {
  List.filled_by(area_count, i => (AreaText("{i}"), Pieces(1)))
}

test "a customer's 201st job in a mailing is refused, and leaves room for others" {
  set_time_limit(3m)
  play(() => {
    planner = signed_in("admin")
    (eve, mailing) =
      (if each(false, true) { copy planner } else { joined("eve") }, open_mailing(planner))
    ids = List.filled_by(200, _ => add_job(eve, "Card", mailing, [("941", 1)]))
    expect add_job(eve, "Extra", mailing, [("941", 1)]) fails e and e.message == over_limit

    _ = add_job(eve, "Extra", none, [("941", 1)])
    elsewhere = add_job(eve, "Extra", open_mailing(planner, "April"), [("941", 1)])
    expect change_job(eve, elsewhere, job => job.mailing_id = mailing) fails e
      and e.message == over_limit
    _ = add_job(joined("ann"), "Flyers", mailing, [("941", 120)])

    eve.send(Server.jobs.delete(version_of(eve, ids[0])))
    _ = add_job(eve, "Extra", mailing, [("941", 1)])
  })
}

test "a customer's jobs in a mailing list up to 50,000 areas between them" {
  set_time_limit(3m)
  play(() => {
    (eve, mailing) = (joined("eve"), open_mailing(signed_in("admin")))
    ids = List.filled_by(25, _ => add_job(eve, "Everywhere", mailing, one_piece_each(2_000)))
    draft = add_job(eve, "Draft", none, [("941", 1)])
    expect add_job(eve, "Extra", mailing, [("941", 1)]) fails e and e.message == over_limit
    expect change_job(eve, draft, job => job.mailing_id = mailing) fails e
      and e.message == over_limit
    change_job(eve, ids[0], job => job.rows[0].pieces = 2)

    change_job(eve, ids[0], job => job.rows.truncate(1_999))
    change_job(eve, draft, job => job.mailing_id = mailing)
    last_row = Row { id: 1_999, area: "1999", pieces: 1 }
    expect change_job(eve, ids[0], job => job.rows.push(last_row)) fails e
      and e.message == over_limit
  })
}

test "in a full mailing, a customer who is at their own limit is told of that" {
  set_time_limit(3m)
  play(() => {
    mailing = open_mailing(signed_in("admin"))
    four = List.filled_by(4, i => joined("customer{i}"))
    for i in 0..100 {
      _ = add_job(four[i % 4], "Everywhere", mailing, one_piece_each(2_000))
    }

    expect add_job(joined("ann"), "Flyers", mailing, [("941", 1)]) fails e
      and e.message == "That mailing is full. Choose another, or keep this as a draft."
    expect add_job(four[0], "Extra", mailing, [("941", 1)]) fails e and e.message == over_limit
  })
}

// ## Through the page

test "a link to someone else's job shows nothing of it" with test_tabs {
  play(() => {
    id = add_job(joined("ann"), "Flyers", open_mailing(signed_in("admin")), [("941", 120)])
    tab = joined("bo").open_tab(each("/jobs/{id}", "/jobs/{id}/edit"))
    expect tab.has_text(css("h1"), "We can't find that job.")
    expect not tab.received_text().contains("Flyers")
  })
}

test "a job that's sent back shows why, until its customer puts it in a mailing" with test_tabs {
  play(() => {
    (ann, planner) = (joined("ann"), signed_in("admin"))
    id = add_job(ann, "Flyers", open_mailing(planner), [("941", 120)])
    office = planner.open_tab("/jobs/{id}")
    expect not office.is_visible("Edit") and not office.is_visible("Copy to a new job")
    office.click("Send back")
    office.type("Reason", "Too heavy")
    office.click("Send it back")
    expect office.is_visible("No jobs have come in yet")

    change_job(ann, id, job => job.title = "Leaflets")
    tab = ann.open_tab("/jobs")
    expect tab.texts(css("tbody tr")) == ["Leaflets Sent back 1 120"]
    tab.click("Leaflets")
    expect tab.is_visible("A planner sent this job back: Too heavy")
      and not tab.is_visible("Send back")
    tab.click("Edit")
    tab.type("Mailing", "March (Mar 15, 2027)")
    tab.click("Save job")
    expect ann.send(Server.jobs.one(id)).summary.sent_back_because is none
  })
}

test "a send-back needs a reason, which Cancel drops, and it ends on the mailing's jobs"
    with test_tabs {
  play(() => {
    Sample { planner, bo, mailing, bos_job, .. } = sample()
    office = planner.open_tab("/jobs/{bos_job}")
    office.click("Send back")
    office.type("Reason", "   ")
    office.click("Send it back")
    expect office.texts(css(".field-error")) == ["Give a reason of up to 500 characters."]
    office.click("Cancel")
    expect bo.send(Server.jobs.one(bos_job)).details.mailing_id == mailing

    office.click("Send back")
    expect office.value("Reason") == ""
    office.type("Reason", "Too heavy")
    office.click("Send it back")
    expect office.is_visible("The job has gone back to bo.")
    expect office.texts(css("[role=tab][aria-selected=true]")) == ["Jobs (2)"]
    expect office.texts(css("tbody tr")) == ["Flyers ann 3 420", "Invoices ann 2 300"]
  })
}

test "a job that a script wrote can still be opened and sent back by a planner" with test_tabs {
  play(() => {
    (ann, planner) = (joined("ann"), signed_in("admin"))
    rows = [
      Row { id: Int.max_value(), area: "1", pieces: 1 },
      Row { id: Int.max_value(), area: "2", pieces: 1 },
    ]
    id = ann.send(Server.jobs.add(Details {
      title: "Odd",
      mailing_id: open_mailing(planner),
      rows,
    }))

    expect planner.open_tab("/jobs/{id}").is_visible("Send back")
  })
}
