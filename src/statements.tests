import test_tabs { becomes_true, css }
import server/scenarios { Reply, TestClient, anonymous }
import server/two_worlds
import ../share/areas { AreaText, Pieces }
import ../share/postage { Dollars, Terms }
import ./account { joined, signed_in }
import ./jobs { add_job, change_job }
import ./mailings { open_mailing, usual_terms }
import ./main { play }
import ./overview

with scenarios

// What the customer pays, and what they would alone.
pub fn pays(customer: TestClient, mailing: Str) -> (Dollars, Dollars) {
  figures = customer.send(Server.statements.mine(mailing)).figures else never
  (figures.together, figures.alone)
}

// Each area on the customer's statement, with how it came out and their pieces.
pub fn lines(customer: TestClient, mailing: Str) -> List<Text> {
  customer.send(Server.statements.mine(mailing)).lines
    .map(line => "{line.area} {line.outcome.label} {line.pieces}")
}

pub type Sample {
  pub planner: TestClient,
  pub ann: TestClient,
  pub bo: TestClient,
  pub mailing: Text,
  pub bos_job: Text,
}

// The bulk rate starts at 200 pieces, and is $0.50 in place of $0.70. Each area comes out
// differently:
//
//     area   Ann        Bo
//     100    300        100   shared: Bo's pieces save $20, of which Ann gets $15 and Bo $5
//     303    250              bulk alone
//     606    50         149   standard, by one piece
//     941    70 + 50    80    pooled: Ann saves $24 and Bo $16
//
// So Ann pays $355 in place of $394, and Bo $209.30 in place of $230.30.
pub fn sample() -> Sample {
  (planner, ann, bo) = (signed_in("admin"), joined("ann"), joined("bo"))
  mailing = open_mailing(planner)
  _ = add_job(ann, "Flyers", mailing, [("941", 70), ("100", 300), ("606", 50)])
  _ = add_job(ann, "Invoices", mailing, [("941", 50), ("303", 250)])
  bos_job = add_job(bo, "Catalogs", mailing, [("941", 80), ("100", 100), ("606", 149)])

  // Neither of these may count, though either would tip 606 over the threshold.
  _ = add_job(ann, "Draft", none, [("606", 10)])
  _ = add_job(bo, "Reminders", open_mailing(planner, "Overflow"), [("606", 10)])
  Sample { planner, ann, bo, mailing, bos_job }
}

test "each customer sees their own postage, alone and together" with test_tabs {
  play(() => {
    Sample { ann, bo, mailing, .. } = sample()
    tab = ann.open_tab("/mailings/{mailing}")
    expect tab.texts(css(".comparison b")) == ["$394.00", "$355.00"]
    expect tab.texts(css(".saving > *")) == ["You save", "$39.00", "9.9% less"]
    expect tab.attribute(css(".bar .together"), "style")?.contains("width: 90.1") == true
    expect tab.texts(css("tbody tr")) == [
      "100 Shared 300 $150.000 $15.000 $135.000",
      "303 Bulk alone 250 $125.000 $0.000 $125.000",
      "606 Standard 50 $35.000 $0.000 $35.000",
      "941 Pooled 120 $84.000 $24.000 $60.000",
      "Flyers 3 420",
      "Invoices 2 300",
    ]
    expect not tab.received_text().contains("Catalogs")

    bos_tab = bo.open_tab("/mailings/{mailing}")
    expect bos_tab.texts(css(".comparison b")) == ["$230.30", "$209.30"]
    expect bos_tab.texts(css("tbody tr")) == [
      "100 Shared 100 $70.000 $5.000 $65.000",
      "606 Standard 149 $104.300 $0.000 $104.300",
      "941 Pooled 80 $56.000 $16.000 $40.000",
      "Catalogs 3 329",
    ]
  })
}

test "areas show tenths of a cent, and the totals are whole cents that add up" with test_tabs {
  play(() => {
    (planner, ann) = (signed_in("admin"), joined("ann"))
    terms = Terms { threshold: 10, standard_rate: 0.784, bulk_rate: 0.593 }
    mailing = open_mailing(planner, terms: terms)
    _ = (
      add_job(ann, "Cards", mailing, [("941", 7)]),
      add_job(joined("bo"), "Cards", mailing, [("941", 4)]),
    )

    tab = ann.open_tab("/mailings/{mailing}")
    expect tab.texts(css("tbody tr"))[0] == "941 Pooled 7 $5.488 $1.337 $4.151"
    expect tab.texts(css(".comparison b")) == ["$5.49", "$4.16"]

    // Bo's $2.372 rounds down, since Ann's went up, and the pool costs $6.523.
    office = planner.open_tab("/mailings/{mailing}?tab=customers")
    expect office.texts(css("tbody b")) == ["$4.16", "$2.37"]
    expect office.texts(css(".comparison b")) == ["$8.63", "$6.53"]
  })
}

test "an estimate follows the other customers' jobs as they change and leave" with test_tabs {
  play(() => {
    Sample { ann, bo, mailing, bos_job, .. } = sample()
    tab = ann.open_tab("/mailings/{mailing}")
    change_job(bo, bos_job, job => job.rows[2].pieces = 150)
    expect becomes_true(15s, () => tab.texts(css(".comparison b")) == ["$394.00", "$345.00"])
    change_job(bo, bos_job, job => job.mailing_id = none)
    expect becomes_true(15s, () => tab.texts(css(".comparison b")) == ["$394.00", "$394.00"])
  })
}

test "a newcomer sees none of the others' mail, and adds a job from the mailing" with test_tabs {
  play(() => {
    mailing = sample().mailing
    tab = joined("cy").open_tab("/mailings/{mailing}")
    expect tab.is_visible("You have no mail in this mailing") and tab.count(css("tr")) == 0
    tab.click("Add a job")
    tab.type("Job name", "Postcard")
    tab.type("Area 1", "606")
    tab.type("Pieces 1", "1")
    tab.click("Save job")
    expect tab.texts(css(".comparison b")) == ["$0.70", "$0.50"]
  })
}

test "the order of a statement's areas doesn't show where others have mail" {
  play(() => {
    (bo, mailing) = (joined("bo"), open_mailing(signed_in("admin")))
    _ = add_job(joined("ann"), "Flyers", mailing, [(each("941", "606"), 7)])
    _ = add_job(bo, "Catalogs", mailing, [("606", 1), ("100", 1), ("941", 1)])
    expect bo.send(Server.statements.mine(mailing)).lines.map(line => line.area)
      == ["100", "606", "941"]
  })
}

test "the cent that a charge is rounded by doesn't show where others have mail" {
  play(() => {
    (ann, bo, cy) = (joined("ann"), joined("bo"), joined("cy"))
    terms = Terms { threshold: 200, standard_rate: 0.784, bulk_rate: 0.593 }
    mailing = open_mailing(signed_in("admin"), terms: terms)
    _ = add_job(ann, "Flyers", mailing, [("941", 7)])
    _ = add_job(cy, "Cards", mailing, [("606", 3)])
    _ = add_job(bo, "Catalogs", mailing, [(each("100", "606", "941"), 3)])

    // Nothing pools. The $7.84 for the two older jobs leaves nothing over to take off his $2.352.
    expect pays(bo, mailing).0 == 2.36
  })
}

test "nothing that a customer reads or does tells them what another's job is called" {
  set_time_limit(5m)
  two_worlds.run(play, worlds => add_secret_job(edit worlds, "Notices", [("941", 7)]))
}

// A share depends on the pool, so a customer who changes their own counts can learn something of an
// area's total. NOTES.md says so, and the two tests after this one cover adding and editing a job.
test "a customer can't tell what another's job has in it, unless it changes their share" {
  set_time_limit(5m)
  two_worlds.run(
    play,
    worlds => add_secret_job(edit worlds, "Flyers", [("941", 9), ("100", 900)]),
    except: ["POST /_calls/jobs/add", "POST /_calls/jobs/update"],
  )
}

// In one world Ann adds this job, and in the other she adds Flyers, with 7 pieces for 941.
fn add_secret_job(
  edit worlds: two_worlds.Worlds,
  title: state.Title,
  counts: [(AreaText, Pieces)],
) {
  (ann, bo, mailing) = (joined("ann"), joined("bo"), open_mailing(signed_in("admin")))
  _ = add_job(bo, "Catalogs", mailing, [("941", 80)])
  _ = worlds.secretly_either(
    owner: ann,
    outsiders: [bo, joined("cy")],
    () => ann.post_call(Server.jobs.add(jobs.job_details("Flyers", mailing, [("941", 7)]))),
    () => ann.post_call(Server.jobs.add(jobs.job_details(title, mailing, counts))),
  )
}

// No area can reach this threshold, so there's no share that could excuse a difference.
test "where nothing pools, adding and editing jobs tells a customer nothing of another's counts" {
  set_time_limit(5m)
  two_worlds.run(play, worlds => {
    (ann, bo) = (joined("ann"), joined("bo"))
    terms = Terms { ..usual_terms, threshold: 1_000_000_000_000 }
    mailing = open_mailing(signed_in("admin"), terms: terms)
    _ = worlds.secretly_either(
      owner: ann,
      outsiders: [bo, joined("cy")],
      () => post_job(ann, mailing, [("941", 7)]),
      () => post_job(ann, mailing, [("606", 900), ("100", 9), ("303", 1)]),
    )

    try_counts(bo, mailing)
  })
}

// Each area has the same total in both worlds, so every share is the same too.
test "where mail pools, adding and editing jobs doesn't tell a customer whose mail it is" {
  set_time_limit(5m)
  two_worlds.run(play, worlds => {
    (ann, bo, cy, planner) = (joined("ann"), joined("bo"), joined("cy"), signed_in("admin"))
    mailing = open_mailing(planner)
    _ = worlds.secretly_either(
      owner: planner,
      outsiders: [bo, anonymous()],
      () => post_job(ann, mailing, [("941", 120), ("100", 300), ("606", 50)]),
      () => post_job(cy, mailing, [("606", 50), ("100", 300), ("941", 120)]),
    )

    try_counts(bo, mailing)
  })
}

fn post_job(customer: TestClient, mailing: Text, counts: [(AreaText, Pieces)]) -> Reply {
  customer.post_call(Server.jobs.add(jobs.job_details("Flyers", mailing, counts)))
}

// Adds a job and edits it, as someone would who was probing the pool, and looks at each result.
fn try_counts(customer: TestClient, mailing: Text) {
  id = add_job(customer, "Catalogs", mailing, [("100", 100), ("941", 79), ("303", 1), ("606", 149)])
  for pieces in [80, 200, 1_000_000] {
    _ = (customer.send(Server.statements.mine(mailing)), customer.send(Server.overview.list()))
    change_job(customer, id, job => job.rows[1].pieces = Pieces(pieces))
  }
}
