import test_tabs { css, open_tab }
import server/scenarios { TestClient, anonymous }
import ../share/postage { Terms }
import ./account { join_by_form, joined, signed_in }
import ./closing { close_mailing }
import ./jobs { add_job }
import ./main { play }
import ./statements { Sample, sample }

with scenarios

// Scenes start on 2027-03-01.
fn day(text: Str) -> time.Date { time.Date.parse(text) else panic("that isn't a date") }

// In these terms, each piece that reaches the bulk rate saves 20 cents.
pub const usual_terms = Terms { threshold: 200, standard_rate: 0.70, bulk_rate: 0.50 }

pub fn terms_by(area_kind: AreaKind) -> Terms { Terms { ..usual_terms, area_kind } }

// What `open_mailing` enters, unless it's told otherwise.
pub fn march(terms: Terms = usual_terms) -> Details {
  Details { title: "March", mails_on: day("2027-03-15"), terms, note: "" }
}

// Returns the mailing's id.
pub fn open_mailing(
  planner: TestClient,
  title: Title = "March",
  mails_on: Str = "2027-03-15",
  terms: Terms = usual_terms,
) -> Text {
  planner.send(Server.mailings.add(Details { title, mails_on: day(mails_on), terms, note: "" }))
}

pub fn change_mailing(planner: TestClient, id: Str, change: fn(edit Details)) {
  before = planner.send(Server.mailings.one(id)).details
  var after = copy before
  change(edit after)
  _ = planner.send(Server.mailings.update(id, Edit.of(before, after)))
}

pub fn set_topping_up(planner: TestClient, mailing: Str, is_on: Bool) {
  change_mailing(planner, mailing, it => it.terms.tops_up_near_misses = is_on)
}

test "a planner opens a mailing, and a customer sees its terms" with test_tabs {
  play(() => {
    customer = open_tab("/", browser: "phone")
    join_by_form(customer, "ann")
    expect customer.is_visible("No mailing is open") and not customer.is_visible("New mailing")

    planner = signed_in("admin").open_tab("/")
    planner.click("New mailing")
    planner.type("Name", "Spring drop")
    planner.type("Mailing date", "2027-03-15")
    planner.type("Threshold", "150")
    planner.type("Standard rate", "0.78")
    planner.type("Bulk rate", "0.593")
    planner.click("Open the mailing")

    expect test_tabs.becomes_true(15s, () => customer.is_visible("Spring drop"))
    expect customer.has_text(css(".envelope"), "Mar 15, 2027")
    expect customer.texts(css(".terms dd")) == ["150 pieces", "$0.780", "$0.593", "As written"]
  })
}

test "a planner's mistakes are explained, and what they typed stays" with test_tabs {
  play(() => {
    tab = signed_in("admin").open_tab("/mailings/new")
    tab.type("Name", "Spring drop")
    tab.type("Mailing date", "2027-02-27")
    tab.type("Threshold", "1")
    tab.type("Standard rate", "0")
    tab.type("Bulk rate", "0.60")
    tab.click("Open the mailing")
    expect tab.is_visible("Enter a threshold of at least 2 pieces.")
    expect tab.is_visible("Enter a rate from $0.001 to $100.")

    tab.type("Threshold", "200")
    tab.type("Standard rate", "0.60")
    tab.click("Open the mailing")
    expect tab.is_visible("The bulk rate has to be lower than the standard rate.")

    tab.type("Standard rate", "0.70")
    tab.click("Open the mailing")
    expect tab.is_visible("That date has already passed.") and tab.value("Name") == "Spring drop"
  })
}

test "a date is taken for as long as it's today somewhere" {
  play(() => {
    planner = signed_in("admin")
    _ = open_mailing(planner, mails_on: "2027-02-28")
    scenarios.wait(3h)
    expect open_mailing(planner, mails_on: "2027-02-28") fails e
      and e.message == "That date has already passed."
  })
}

test "a customer can't open a mailing, and a visitor can't see any" {
  play(() => {
    expect open_mailing(joined("ann")) fails e and e.kind is :forbidden
    expect anonymous().send(Server.mailings.list()) fails e and e.kind is :signed_out
  })
}

test "new terms change the estimates, even after the mailing's date has passed" with test_tabs {
  play(() => {
    Sample { planner, bo, mailing, .. } = sample()
    scenarios.wait(480h)
    tab = planner.open_tab("/mailings/{mailing}")
    tab.click("Edit")
    tab.type("Threshold", "100")
    tab.click("Save")

    // Bo now has the bulk rate alone in 100 and 606. He gets 149/199 of the $10 that he saves Ann
    // in 606, and 80/200 of the $16 that she saves him in 941.
    expect bo.open_tab("/mailings/{mailing}").texts(css(".comparison b")) == ["$180.50", "$166.61"]
  })
}

test "a mailing's terms aren't changed by a customer, from a stale form, or once it's closed" {
  play(() => {
    Sample { planner, bo, mailing, .. } = sample()
    april = Details { ..march(), title: "April" }
    renaming = Server.mailings.update(mailing, Edit.of(march(), april))
    expect bo.send(renaming) fails e and e.kind is :forbidden
    expect bo.send(Server.mailings.one(mailing)).details == march()
    _ = planner.send(renaming)
    expect planner.send(renaming) fails e and e.code == "changed_elsewhere"

    backdated = Details { ..april, mails_on: day("2027-02-01") }
    expect planner.send(Server.mailings.update(mailing, Edit.of(april, backdated))) fails e
      and e.message == "That date has already passed."

    close_mailing(planner, mailing)
    expect planner.send(Server.mailings.update(mailing, Edit.of(april, march()))) fails e
      and e.message == "This mailing has already been closed."
  })
}

test "a mailing is only deleted while it has no jobs, and only by a planner" with test_tabs {
  play(() => {
    (planner, ann) = (signed_in("admin"), joined("ann"))
    mailing = open_mailing(planner)
    deleting = Server.mailings.delete(Seen.of(ann.send(Server.mailings.one(mailing))))
    expect ann.send(deleting) fails e and e.kind is :forbidden
    job = add_job(ann, "Flyers", mailing, [("941", 1)])
    expect planner.send(deleting) fails e and e.message.contains("has jobs in it")

    ann.send(Server.jobs.delete(jobs.version_of(ann, job)))
    tab = planner.open_tab("/mailings/{mailing}")
    tab.click("Delete")
    tab.click("Delete mailing")
    expect tab.is_visible("No mailing is open")
    expect ann.open_tab("/mailings/{mailing}").has_text(css("h1"), "We can't find that mailing.")
  })
}

test "a customer who finds the planner's form is told that it isn't for them" with test_tabs {
  play(() => {
    expect joined("ann")
      .open_tab("/mailings/new")
      .is_visible("Only a planner can open or edit a mailing.")
  })
}
