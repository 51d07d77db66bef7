// A job's form, and the helpers that fill it in and read it.
import test_tabs { BrowserTab, css }
import server/scenarios
import ./account { joined, signed_in }
import ./jobs { add_job, change_job }
import ./mailings { open_mailing }
import ./main { play }

with scenarios, test_tabs

fn row_count(tab: BrowserTab) -> Int { tab.count(css(".area-row button")) }

// What's in each row's two fields, as in "941=120".
pub fn form_rows(tab: BrowserTab) -> List<Text> {
  List.filled_by(row_count(tab), i => "{tab.value("Area {i + 1}")}={tab.value("Pieces {i + 1}")}")
}

// What the form says about the last list that it took.
pub fn notes(tab: BrowserTab) -> List<Text> { tab.texts(css("form .alert")) }

// Types over the form's first rows, and adds rows where it has too few.
pub fn type_rows(tab: BrowserTab, rows: [(Text, Text)]) {
  for i, (area, pieces) in rows {
    if i == row_count(tab) { tab.click("Add an area") }
    tab.type("Area {i + 1}", area)
    tab.type("Pieces {i + 1}", pieces)
  }
}

pub fn paste_counts(tab: BrowserTab, text: Str) {
  tab.click("Paste or import")
  tab.type("Areas and pieces", text)
  tab.click("Use these counts")
}

test "a customer enters a job, moves it to another mailing, and deletes it" {
  play(() => {
    planner = signed_in("admin")
    _ = (open_mailing(planner), open_mailing(planner, "Late March"))
    tab = joined("ann").open_tab("/jobs")
    expect tab.is_visible("You have no jobs yet")
    tab.click("New job")
    tab.type("Job name", "Flyers")
    tab.type("Mailing", "March (Mar 15, 2027)")
    tab.type("Area 1", "941")
    tab.type("Pieces 1", "1200")
    tab.click("Add an area")
    expect tab.is_focused("Area 2")
    tab.type("Area 2", "k1a")
    tab.type("Pieces 2", "35")
    expect tab.is_visible("1,235 pieces in 2 areas")
    tab.click("Save job")
    tab.click("My jobs")
    expect tab.texts(css("tbody tr")) == ["Flyers March 2 1,235"]

    tab.click("Flyers")
    expect tab.texts(css("tbody tr")) == ["941 1,200", "K1A 35"]
    expect tab.attribute(css("tr:last-child .count-bar div"), "style")?.contains("width: 2%")
      == true
    expect tab.texts(css(".job-facts dd")) == ["1,235", "2"]
    tab.click("Edit")
    tab.click("Remove row 1")
    tab.type("Mailing", "Late March (Mar 15, 2027)")
    tab.click("Save job")
    tab.click("My jobs")
    expect tab.texts(css("tbody tr")) == ["Flyers Late March 1 35"]

    tab.click("Flyers")
    tab.click("Delete")
    tab.click("Delete job")
    expect tab.is_visible("You have no jobs yet")
  })
}

test "a mistake in a job is explained, and what was typed outlasts a reload" {
  play(() => {
    tab = joined("ann").open_tab("/jobs/new")
    tab.type("Job name", "Flyers")
    tab.type("Area 1", "94.1")
    tab.type("Pieces 1", "0")
    tab.click("Save job")
    expect tab.is_visible("Enter an area of up to 10 letters and digits.")
    expect tab.is_visible("Enter from 1 to 1,000,000 pieces.")

    tab.type("Area 1", "941")
    tab.type("Pieces 1", "10")
    tab.click("Add an area")
    tab.type("Area 2", "9 41")
    tab.type("Pieces 2", "20")
    tab.click("Save job")
    expect tab.is_visible("941 is already listed.")

    tab.reload()
    tab.type("Area 2", "942")
    tab.click("Save job")
    tab.click("My jobs")
    expect tab.texts(css("tbody tr")) == ["Flyers Draft 2 30"]
  })
}

test "a job is added once, whatever the network does" {
  play(() => {
    ann = joined("ann")
    tab = ann.open_tab("/jobs/new")
    tab.type("Job name", "Flyers")
    tab.type("Area 1", "941")
    tab.type("Pieces 1", "10")
    tab.set_network(each(:lost_request(1), :lost_reply(1), :repeat(5s)))
    tab.click("Save job")
    test_tabs.wait(45s)
    expect ann.send(Server.jobs.mine()).size == 1
  })
}

test "a list can be typed with Enter alone, and the blank row that's left is ignored" {
  play(() => {
    tab = joined("ann").open_tab("/jobs/new")
    tab.type("Job name", "Flyers")
    tab.type("Area 1", "941")
    tab.press("enter")
    expect tab.is_focused("Pieces 1")
    tab.type("Pieces 1", "10")
    tab.press("enter")
    expect tab.is_focused("Area 2")
    tab.click("Save job")
    expect tab.texts(css("tbody tr")) == ["941 10"]
  })
}

test "an area that's typed by hand is kept, even if it's called Total" {
  play(() => {
    tab = joined("ann").open_tab("/jobs/new")
    tab.type("Job name", "Flyers")
    tab.type("Area 1", "Total")
    tab.type("Pieces 1", "5")
    tab.click("Save job")
    expect tab.texts(css("tbody tr")) == ["TOTAL 5"]
  })
}

test "a job's only row is kept though it's blank, but two blank rows both go" {
  play(() => {
    ann = joined("ann")
    tab = ann.open_tab("/jobs/new")
    tab.type("Job name", "Flyers")
    tab.click("Save job")
    expect form_rows(tab) == ["="]
    expect tab.texts(css(".field-error"))
      == ["Enter an area of up to 10 letters and digits.", "This is required."]

    tab.click("Add an area")
    tab.click("Save job")
    expect form_rows(tab).is_empty() and tab.is_visible("Add at least one area.")
    expect ann.send(Server.jobs.mine()).is_empty()
  })
}

test "cancelling a new or a copied job saves nothing, and the next starts afresh" {
  play(() => {
    ann = joined("ann")
    id = add_job(ann, "Flyers", none, [("941", 120)])
    (address, title, row) = each(("/jobs/new", "", "="), ("/jobs/{id}/copy", "Flyers", "941=120"))
    tab = ann.open_tab(address)
    tab.type("Job name", "Cards")
    type_rows(tab, [("100", "5")])
    tab.click("Cancel")
    expect tab.texts(css("h1")) == ["My jobs"]
    expect tab.texts(css("tbody tr")) == ["Flyers Draft 1 120"]

    tab.visit(address)
    expect tab.value("Job name") == title and form_rows(tab) == [row]
  })
}

test "an edit outlasts a reload, but not Cancel" {
  play(() => {
    ann = joined("ann")
    id = add_job(ann, "Flyers", none, [("941", 120)])
    tab = ann.open_tab("/jobs/{id}/edit")
    tab.type("Pieces 1", "5")
    tab.reload()
    expect form_rows(tab) == ["941=5"]

    tab.click("Cancel")
    expect tab.texts(css("h1")) == ["Flyers"] and tab.texts(css("tbody tr")) == ["941 120"]
    tab.click("Edit")
    expect form_rows(tab) == ["941=120"]
  })
}

test "Enter in the job's name saves it as the button does, and a second press adds nothing" {
  play(() => {
    ann = joined("ann")
    tab = ann.open_tab("/jobs/new")
    tab.type("Job name", "Flyers")
    type_rows(tab, [("941", "120"), ("", ""), ("100", "5")])
    tab.set_network(:late_request(2s))
    if each(true, false) {
      tab.press_in("Job name", "enter")
      tab.press("enter")
    } else {
      tab.double_click("Save job")
    }

    test_tabs.wait(15s)
    expect tab.texts(css("tbody tr")) == ["941 120", "100 5"]
    expect ann.send(Server.jobs.mine()).size == 1
  })
}

test "an edit that another has overtaken is stopped once, and then keeps both changes" {
  play(() => {
    ann = joined("ann")
    id = add_job(ann, "Flyers", none, [("941", 120)])
    tab = ann.open_tab("/jobs/{id}/edit")
    tab.type("Pieces 1", "5")
    change_job(ann, id, job => job.title = "Cards")
    test_tabs.wait(15s)
    tab.click("Save job")
    expect tab.has_text(css("form"), "changed since")
    expect ann.send(Server.jobs.one(id)).summary.pieces == 120

    tab.click("Save job")
    expect tab.texts(css("h1")) == ["Cards"] and tab.texts(css("tbody tr")) == ["941 5"]
  })
}
