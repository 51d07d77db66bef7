import test_tabs { BrowserTab, css }
import server/scenarios { TestClient, anonymous, kill, start }
import ./account { joined, signed_in }
import ./mailings { open_mailing }
import ./main { play }
import ./people { id_of }
import ./statements

with scenarios

pub fn job_details(title: Title, mailing_id: Text?, counts: [(AreaText, Pieces)]) -> Details {
  rows = List.filled_by(counts.size, i => Row { id: i, area: counts[i].0, pieces: counts[i].1 })
  Details { title, mailing_id, rows }
}

// Returns the job's id.
pub fn add_job(
  customer: TestClient,
  title: Title,
  mailing_id: Text?,
  counts: [(AreaText, Pieces)],
) -> Text {
  customer.send(Server.jobs.add(job_details(title, mailing_id, counts)))
}

pub fn change_job(customer: TestClient, id: Str, change: fn(edit Details)) {
  before = customer.send(Server.jobs.one(id)).details
  var after = copy before
  change(edit after)
  _ = customer.send(Server.jobs.update(id, Edit.of(before, after)))
}

pub fn version_of(viewer: TestClient, id: Str) -> Seen<Version> {
  Seen.of(viewer.send(Server.jobs.one(id)).summary.version)
}

// The jobs on that customer's statement, as the planner sees it now.
pub fn jobs_seen(planner: TestClient, mailing_id: Text, name: Str) -> Seen<CustomerJobs> {
  customer_id = id_of(planner, name)
  listed = planner.send(Server.statements.of_customer(mailing_id, customer_id)).jobs
  Seen.of(CustomerJobs { mailing_id, customer_id, jobs: listed.map(job => job.version) })
}

test "an area is saved in one spelling, and can't be listed twice" {
  play(() => {
    ann = joined("ann")
    id = add_job(ann, "Flyers", none, [(" sw-1 ", 5), ("021", 7)])
    expect ann.send(Server.jobs.one(id)).details.rows.map(row => Text(row.area)) == ["SW1", "021"]
    expect add_job(ann, "Flyers", none, [("SW1", 5), ("sw 1", 7)]) fails e
      and e.message == "SW1 is already listed."
  })
}

test "a job needs from 1 to 2,000 areas, and a mailing that exists" {
  play(() => {
    ann = joined("ann")
    counts = List.filled_by(2_001, i => (AreaText("{i}"), Pieces(1_000_000)))
    _ = add_job(ann, "Everywhere", none, counts[..2_000])
    expect add_job(ann, "Too far", none, counts) fails e and e.message.contains("up to 2,000 areas")
    expect add_job(ann, "Nowhere", none, []) fails e and e.message == "Add at least one area."
    expect add_job(ann, "Lost", "gone", [("941", 1)]) fails e and e.message.contains("been deleted")
  })
}

test "a customer can't open, edit or delete another's job" {
  play(() => {
    (ann, bo, march) = (joined("ann"), joined("bo"), open_mailing(signed_in("admin")))
    id = add_job(ann, "Flyers", march, [("941", 120)])
    details = ann.send(Server.jobs.one(id)).details
    expect bo.send(Server.jobs.mine()).is_empty()
    expect bo.send(Server.jobs.one(id)) fails e and e.kind is :not_found
    expect bo.send(Server.jobs.update(id, Edit.of(details, details))) fails e
      and e.kind is :not_found
    expect bo.send(Server.jobs.delete(version_of(ann, id))) fails e and e.kind is :not_found
    expect anonymous().send(Server.jobs.one(id)) fails e and e.kind is :signed_out
  })
}

test "a planner can read a job in a mailing, but can't change it or see a draft" {
  play(() => {
    (ann, planner) = (joined("ann"), signed_in("admin"))
    draft = add_job(ann, "Secret", none, [("941", 1)])
    id = add_job(ann, "Flyers", open_mailing(planner), [("941", 120)])
    expect planner.send(Server.jobs.one(draft)) fails e and e.kind is :not_found
    expect planner.send(Server.jobs.one(id)).why_locked == "Only its customer can change a job."
    expect change_job(planner, id, job => job.title = "Mine") fails e and e.kind is :forbidden
    expect planner.send(Server.jobs.delete(version_of(planner, id))) fails e
      and e.kind is :forbidden
  })
}

test "a job isn't overwritten or deleted from a screen that's behind" {
  play(() => {
    ann = joined("ann")
    id = add_job(ann, "Flyers", none, [("941", 120)])
    (details, version) = (ann.send(Server.jobs.one(id)).details, version_of(ann, id))
    change_job(ann, id, job => job.rows[0].pieces = 500)
    expect ann.send(Server.jobs.update(id, Edit.of(details, details))) fails e
      and e.code == "changed_elsewhere"
    expect ann.send(Server.jobs.delete(version)) fails e and e.code == "changed_elsewhere"
    ann.send(Server.jobs.delete(version_of(ann, id)))
    expect ann.send(Server.jobs.mine()).is_empty()
  })
}

test "a job is added once, even if it's sent again after the server is killed" {
  play(() => {
    ann = joined("ann")
    same_call = ann.with_header("idempotency-key", "k1")
    id = add_job(same_call, "Flyers", none, [("941", 120)])
    kill()
    start([])
    expect add_job(same_call, "Flyers", none, [("941", 120)]) == id
    expect ann.send(Server.jobs.mine()).size == 1
  })
}

test "a mailing with 2,000 jobs takes no more, but those in it can still be edited" {
  set_time_limit(3m)
  play(() => {
    (ann, mailing) = (joined("ann"), open_mailing(signed_in("admin")))
    others = List.filled_by(10, i => joined("customer{i}"))
    ids = List.filled_by(2_000, i => add_job(others[i % 10], "Card", mailing, [("941", 1)]))
    draft = add_job(ann, "Draft", none, [("941", 1)])
    expect add_job(ann, "Extra", mailing, [("941", 1)]) fails e and e.message.contains("is full")
    expect change_job(ann, draft, job => job.mailing_id = mailing) fails e
      and e.message.contains("is full")
    change_job(others[0], ids[0], job => job.rows[0].pieces = 2)
    listed = ([ann] + others).flat_map(customer => customer.send(Server.jobs.mine()))
    expect listed.count(job => job.mailing_title is not none) == 2_000
  })
}

test "a customer with 2,000 drafts gets no more, unless a planner sends one back" {
  set_time_limit(3m)
  play(() => {
    (ann, planner) = (joined("ann"), signed_in("admin"))
    mailing = open_mailing(planner)
    drafts = List.filled_by(2_000, _ => add_job(ann, "Card", none, [("941", 1)]))
    id = add_job(ann, "Flyers", mailing, [("941", 1)])
    full = "Your drafts are full. Delete some, or choose a mailing for this job."
    expect add_job(ann, "Extra", none, [("941", 1)]) fails e and e.message == full
    expect change_job(ann, id, job => job.mailing_id = none) fails e and e.message == full

    planner.send(Server.jobs.send_back(version_of(planner, id), "Too heavy"))
    change_job(ann, id, job => job.rows[0].pieces = 2)
    change_job(ann, id, job => job.mailing_id = mailing)
    ann.send(Server.jobs.delete(version_of(ann, drafts[0])))
    _ = add_job(ann, "Extra", none, [("941", 1)])
    expect ann.send(Server.jobs.mine()).count(job => job.mailing_title is none) == 2_000

    planner.send(Server.jobs.send_back_all(jobs_seen(planner, mailing, "ann"), "Too heavy"))
    expect ann.send(Server.jobs.mine()).count(job => job.mailing_title is none) == 2_001
  })
}

test "only a planner sends a job back, and only the job that they saw" {
  play(() => {
    (ann, planner) = (joined("ann"), signed_in("admin"))
    id = add_job(ann, "Flyers", open_mailing(planner), [("941", 120)])
    sending_back = Server.jobs.send_back(version_of(planner, id), "Too heavy")
    expect ann.send(sending_back) fails e and e.kind is :forbidden
    change_job(ann, id, job => job.title = "Lighter flyers")
    expect planner.send(sending_back) fails e and e.code == "changed_elsewhere"
  })
}

// ## One customer's limit in a mailing

pub const over_limit =
  "That's more than one customer may have in a mailing. Choose another, or keep this as a draft."

fn one_piece_each(area_count: Int) -> List<(AreaText, Pieces)> {
  List.filled_by(area_count, i => (AreaText("{i}"), Pieces(1)))
}

test "a customer's 201st job in a mailing is refused, and leaves room for others" {
  set_time_limit(3m)
  play(() => {
    planner = signed_in("admin")
    (eve, mailing) =
      (if each(false, true) { copy planner } else { joined("eve") }, open_mailing(planner))
    ids = List.filled_by(200, _ => add_job(eve, "Card", mailing, [("941", 1)]))
    expect add_job(eve, "Extra", mailing, [("941", 1)]) fails e and e.message == over_limit

    _ = add_job(eve, "Extra", none, [("941", 1)])
    elsewhere = add_job(eve, "Extra", open_mailing(planner, "April"), [("941", 1)])
    expect change_job(eve, elsewhere, job => job.mailing_id = mailing) fails e
      and e.message == over_limit
    _ = add_job(joined("ann"), "Flyers", mailing, [("941", 120)])

    eve.send(Server.jobs.delete(version_of(eve, ids[0])))
    _ = add_job(eve, "Extra", mailing, [("941", 1)])
  })
}

test "a customer's jobs in a mailing list up to 50,000 areas between them" {
  set_time_limit(3m)
  play(() => {
    (eve, mailing) = (joined("eve"), open_mailing(signed_in("admin")))
    ids = List.filled_by(25, _ => add_job(eve, "Everywhere", mailing, one_piece_each(2_000)))
    draft = add_job(eve, "Draft", none, [("941", 1)])
    expect add_job(eve, "Extra", mailing, [("941", 1)]) fails e and e.message == over_limit
    expect change_job(eve, draft, job => job.mailing_id = mailing) fails e
      and e.message == over_limit
    change_job(eve, ids[0], job => job.rows[0].pieces = 2)

    change_job(eve, ids[0], job => job.rows.truncate(1_999))
    change_job(eve, draft, job => job.mailing_id = mailing)
    last_row = Row { id: 1_999, area: "1999", pieces: 1 }
    expect change_job(eve, ids[0], job => job.rows.push(last_row)) fails e
      and e.message == over_limit
  })
}

test "in a full mailing, a customer who is at their own limit is told of that" {
  set_time_limit(3m)
  play(() => {
    mailing = open_mailing(signed_in("admin"))
    four = List.filled_by(4, i => joined("customer{i}"))
    for i in 0..100 {
      _ = add_job(four[i % 4], "Everywhere", mailing, one_piece_each(2_000))
    }

    expect add_job(joined("ann"), "Flyers", mailing, [("941", 1)]) fails e
      and e.message == "That mailing is full. Choose another, or keep this as a draft."
    expect add_job(four[0], "Extra", mailing, [("941", 1)]) fails e and e.message == over_limit
  })
}

// ## Through the page

test "a customer enters a job, moves it to another mailing, and deletes it" with test_tabs {
  play(() => {
    planner = signed_in("admin")
    _ = (open_mailing(planner), open_mailing(planner, "Late March"))
    tab = joined("ann").open_tab("/jobs")
    expect tab.is_visible("You have no jobs yet")
    tab.click("New job")
    tab.type("Job name", "Flyers")
    tab.type("Mailing", "March (Mar 15, 2027)")
    tab.type("Area 1", "941")
    tab.type("Pieces 1", "1200")
    tab.click("Add an area")
    expect tab.is_focused("Area 2")
    tab.type("Area 2", "k1a")
    tab.type("Pieces 2", "35")
    expect tab.is_visible("1,235 pieces in 2 areas")
    tab.click("Save job")
    tab.click("My jobs")
    expect tab.texts(css("tbody tr")) == ["Flyers March 2 1,235"]

    tab.click("Flyers")
    expect tab.texts(css("tbody tr")) == ["941 1,200", "K1A 35"]
    expect tab.attribute(css("tr:last-child .count-bar div"), "style")?.contains("width: 2%")
      == true
    expect tab.texts(css(".job-facts dd")) == ["1,235", "2"]
    tab.click("Edit")
    tab.click("Remove row 1")
    tab.type("Mailing", "Late March (Mar 15, 2027)")
    tab.click("Save job")
    tab.click("My jobs")
    expect tab.texts(css("tbody tr")) == ["Flyers Late March 1 35"]

    tab.click("Flyers")
    tab.click("Delete")
    tab.click("Delete job")
    expect tab.is_visible("You have no jobs yet")
  })
}

test "a mistake in a job is explained, and what was typed outlasts a reload" with test_tabs {
  play(() => {
    tab = joined("ann").open_tab("/jobs/new")
    tab.type("Job name", "Flyers")
    tab.type("Area 1", "94.1")
    tab.type("Pieces 1", "0")
    tab.click("Save job")
    expect tab.is_visible("Enter an area of up to 10 letters and digits.")
    expect tab.is_visible("Enter from 1 to 1,000,000 pieces.")

    tab.type("Area 1", "941")
    tab.type("Pieces 1", "10")
    tab.click("Add an area")
    tab.type("Area 2", "9 41")
    tab.type("Pieces 2", "20")
    tab.click("Save job")
    expect tab.is_visible("941 is already listed.")

    tab.reload()
    tab.type("Area 2", "942")
    tab.click("Save job")
    tab.click("My jobs")
    expect tab.texts(css("tbody tr")) == ["Flyers Draft 2 30"]
  })
}

test "a job is added once, whatever the network does" with test_tabs {
  play(() => {
    ann = joined("ann")
    tab = ann.open_tab("/jobs/new")
    tab.type("Job name", "Flyers")
    tab.type("Area 1", "941")
    tab.type("Pieces 1", "10")
    tab.set_network(each(:lost_request(1), :lost_reply(1), :repeat(5s)))
    tab.click("Save job")
    test_tabs.wait(45s)
    expect ann.send(Server.jobs.mine()).size == 1
  })
}

test "a link to someone else's job shows nothing of it" with test_tabs {
  play(() => {
    id = add_job(joined("ann"), "Flyers", open_mailing(signed_in("admin")), [("941", 120)])
    tab = joined("bo").open_tab(each("/jobs/{id}", "/jobs/{id}/edit"))
    expect tab.has_text(css("h1"), "We can't find that job.")
    expect not tab.received_text().contains("Flyers")
  })
}

test "a list can be typed with Enter alone, and the blank row that's left is ignored"
    with test_tabs {
  play(() => {
    tab = joined("ann").open_tab("/jobs/new")
    tab.type("Job name", "Flyers")
    tab.type("Area 1", "941")
    tab.press("enter")
    expect tab.is_focused("Pieces 1")
    tab.type("Pieces 1", "10")
    tab.press("enter")
    expect tab.is_focused("Area 2")
    tab.click("Save job")
    expect tab.texts(css("tbody tr")) == ["941 10"]
  })
}

test "counts can be pasted, or dropped in as a file" with test_tabs {
  play(() => {
    tab = joined("ann").open_tab("/jobs/new")
    tab.type("Job name", "Flyers")
    tab.click("Paste or import")
    tab.type("Areas and pieces", "941, 120\n100")
    tab.click("Use these counts")
    expect tab.has_text(css("[role=alert]"), "Line 2 should have an area")
    tab.type("Areas and pieces", "941, 120\n100, 5")
    tab.click("Use these counts")
    expect tab.is_visible("125 pieces in 2 areas")

    tab.click("Paste or import")
    tab.add_file("counts.csv", "text/csv", "ZIP,Count\n021,7\n606,9\n021,1\n")
    tab.drop_files(css(".drop-zone"), ["counts.csv"])
    tab.click("Use these counts")
    tab.click("Save job")
    expect tab.texts(css("tbody tr")) == ["021 8", "606 9"]
  })
}

test "a file's lines may end in a carriage return alone" with test_tabs {
  play(() => {
    tab = joined("ann").open_tab("/jobs/new")
    tab.add_file("mac.csv", "text/csv", "ZIP,Pieces\r941,5\r100,7\r")
    tab.add_file("mixed.csv", "text/csv", "941,5\r\n\r100,7\n606,x")
    for name in ["mac.csv", "mixed.csv"] {
      tab.click("Paste or import")
      tab.drop_files(css(".drop-zone"), [name])
      tab.click("Use these counts")
      expect tab.texts(css("output")) == ["12 pieces in 2 areas"]
    }

    expect tab.has_text(css("[role=alert]"), "Line 4 should have an area")
    tab.click(css("dialog button", text: "Cancel"))
    expect tab.is_visible("Line 1, “ZIP,Pieces”, was left out as headings.")
  })
}

test "of two files that are dropped together, one isn't quietly left out" with test_tabs {
  play(() => {
    tab = joined("ann").open_tab("/jobs/new")
    tab.click("Paste or import")
    tab.add_file("east.csv", "text/csv", "021,7\n")
    tab.add_file("west.csv", "text/csv", "941,9\n")
    tab.drop_files(css(".drop-zone"), ["east.csv", "west.csv"])
    expect tab.value("Areas and pieces") == ""
    expect tab.is_visible("Open one file at a time. To use several, paste their lines together.")
  })
}

test "whatever files are dropped, the dialog has all of their lines or says why not"
    with test_tabs {
  play(() => {
    files: [Str] = ["east.csv", "west.csv", "book.xlsx"]
    chosen = each(1..8)
    names = files.filter(name => (chosen >> (files.find(name) else never)) & 1 == 1)
    tab = joined("ann").open_tab("/jobs/new")
    tab.click("Paste or import")
    tab.add_file("east.csv", "text/csv", "021,7\n")
    tab.add_file("west.csv", "text/csv", "941,9\n")
    tab.add_file("book.xlsx", "application/zip", [0x50, 0x4b, 0xff, 0xfe])
    tab.drop_files(css(".drop-zone"), names)
    line_count = tab.value("Areas and pieces").lines().size
    expect tab.count(css("dialog [role=alert]")) == if line_count == names.size { 0 } else { 1 }
  })
}

pub fn paste_counts(tab: BrowserTab, text: Str) {
  tab.click("Paste or import")
  tab.type("Areas and pieces", text)
  tab.click("Use these counts")
}

test "a pivot table's total isn't billed as an area" with test_tabs {
  play(() => {
    mailing = open_mailing(signed_in("admin"))
    tab = joined("ann").open_tab("/jobs/new?mailing={mailing}")
    tab.type("Job name", "Flyers")
    paste_counts(tab, "Row Labels\tCount of ZIP\n100\t85\n941\t120\nGrand Total\t205")
    expect tab.texts(css("output")) == ["205 pieces in 2 areas"]
    expect tab.is_visible("1 line of totals was left out.")
    tab.click("Save job")
    expect tab.texts(css(".comparison b")) == ["$143.50", "$143.50"]
  })
}

test "a table can be pasted with the blank columns on either side of it" with test_tabs {
  play(() => {
    tab = joined("ann").open_tab("/jobs/new")
    paste_counts(tab, "\tZIP\tPieces\t\n\t941\t1,200\t\n\t100\t500\t\n\tTotal\t1,700\t")
    expect ["Area 1", "Pieces 1", "Area 2", "Pieces 2"].map(field => tab.value(field))
      == ["941", "1200", "100", "500"]
    expect tab.texts(css("form .alert"))
      == ["Line 1, “ZIP Pieces”, was left out as headings.", "1 line of totals was left out."]
  })
}

test "the form says how many totals were left out of the list that it has" with test_tabs {
  play(() => {
    tab = joined("ann").open_tab("/jobs/new")
    tab.click("Paste or import")
    file = "021,7\n021,3\n021 Total,10\n606,9\n606 Subtotal,9\nTOTAL:,19\n"
    tab.add_file("counts.csv", "text/csv", file)
    tab.drop_files(css(".drop-zone"), ["counts.csv"])
    tab.click("Use these counts")
    expect ["Area 1", "Pieces 1", "Area 2", "Pieces 2"].map(field => tab.value(field))
      == ["021", "10", "606", "9"]
    expect tab.is_visible("19 pieces in 2 areas")
    expect tab.is_visible("3 lines of totals were left out.")

    paste_counts(tab, "ZIP,Total\n100,900000\n941,800000\nTotal Result,\"1,700,000\"")
    expect tab.is_visible("1,700,000 pieces in 2 areas")
    expect tab.is_visible("1 line of totals was left out.")

    paste_counts(tab, "100,85\n941,120")
    expect tab.is_visible("205 pieces in 2 areas")
    expect not tab.screen().lower_ascii().contains("total")
  })
}

test "a first line that's skipped as headings is quoted, until another list is taken"
    with test_tabs {
  play(() => {
    tab = joined("ann").open_tab("/jobs/new")
    paste_counts(tab, "SW1A,n/a\nN1,50")
    expect tab.value("Area 1") == "N1" and tab.is_visible("50 pieces in 1 area")
    expect tab.is_visible("Line 1, “SW1A,n/a”, was left out as headings.")

    paste_counts(tab, "Total,120\nZIP,Pieces\n941,120")
    expect tab.value("Area 1") == "941" and tab.is_visible("120 pieces in 1 area")
    expect tab.is_visible("Line 2, “ZIP,Pieces”, was left out as headings.")
    expect tab.is_visible("1 line of totals was left out.")

    paste_counts(tab, "941,120")
    expect not tab.screen().contains("left out")
  })
}

test "a total with no figure may stand above the headings" with test_tabs {
  play(() => {
    tab = joined("ann").open_tab("/jobs/new")
    paste_counts(tab, "Grand Total\nZIP,Pieces\n941,5\n100,7")
    expect tab.texts(css("output")) == ["12 pieces in 2 areas"]
    expect tab.texts(css("form .alert"))
      == ["Line 2, “ZIP,Pieces”, was left out as headings.", "1 line of totals was left out."]

    paste_counts(tab, "ZIP Total\n941 5\n100 7")
    expect tab.texts(css("output")) == ["12 pieces in 2 areas"]
    expect tab.texts(css("form .alert")) == ["1 line of totals was left out."]
  })
}

// How many lines the form's notes own up to leaving out. A note that quotes a line has to be right.
fn lines_left_out(tab: BrowserTab, lines: [Str]) -> Int {
  tab.texts(css("form .alert")).sum(note => {
    number =
      note.strip_prefix("Line ")?.cut(',').0.to_int() else return note.cut(' ').0.to_int() else 0
    expect note.contains("“{lines[number - 1]}”")
    1
  })
}

test "each line of a list that's taken is either in the form, or said to be left out"
    with test_tabs {
  set_time_limit(3m)
  play(() => {
    // No line has more than one piece, so the form's pieces count the lines that it took.
    without_count: [Str] = ["ZIP,Pieces", "SW1A,n/a", "SW1A;", "N1 none", "941,n/a"]
    kinds = without_count + ["941,1", "Total,1", ""]
    tab = joined("ann").open_tab("/jobs/new")
    first = each(kinds)
    for second in kinds {
      lines = [first, second, "100,1"]
      paste_counts(tab, lines.join("\n"))
      if tab.count(css("dialog [role=alert]")) == 1 {
        expect without_count.has(first) or without_count.has(second)
        tab.click(css("dialog button", text: "Cancel"))
        continue
      }

      taken = tab.texts(css("output"))[0].cut(' ').0.to_int() else never
      expect taken + lines_left_out(tab, lines) == lines.count(line => not line.is_empty())
    }
  })
}

test "a list that's refused leaves the form's rows as they were" with test_tabs {
  play(() => {
    (text, message) = each(
      ("Area,Pieces\nTotal,205", "There are no areas in that."),
      ("100,85\nTotal,85\n941,many", "Line 3 should have an area"),
      ("941\t700\n100\t500\n\t1,200", "Line 3 should have an area"),
    )

    tab = joined("ann").open_tab("/jobs/new")
    tab.type("Area 1", "606")
    tab.type("Pieces 1", "9")
    paste_counts(tab, text)
    expect tab.has_text(css("[role=alert]"), message)
    tab.click(css("dialog button", text: "Cancel"))
    expect tab.value("Area 1") == "606" and tab.is_visible("9 pieces in 1 area")
    expect not tab.screen().contains("left out")
  })
}

test "two customers' totals aren't pooled into a discount" with test_tabs {
  play(() => {
    planner = signed_in("admin")
    mailing = open_mailing(planner)
    for (name, text) in [("ann", "941,120\nTotal,120"), ("bo", "100,90\nTotal,90")] {
      tab = joined(name).open_tab("/jobs/new?mailing={mailing}")
      tab.type("Job name", "Flyers")
      paste_counts(tab, text)
      tab.click("Save job")
    }

    office = planner.open_tab("/mailings/{mailing}")
    expect office.texts(css(".stats dd")) == ["210", "0", "0 of 2"]
    expect office.texts(css("tbody tr")).sorted()
      == ["100 Standard 90 1 $0.000 $63.000", "941 Standard 120 1 $0.000 $84.000"]
    office.click("Customers (2)")
    expect office.texts(css("tbody b")) == ["$84.00", "$63.00"]
  })
}

test "an area that's typed by hand is kept, even if it's called Total" with test_tabs {
  play(() => {
    tab = joined("ann").open_tab("/jobs/new")
    tab.type("Job name", "Flyers")
    tab.type("Area 1", "Total")
    tab.type("Pieces 1", "5")
    tab.click("Save job")
    expect tab.texts(css("tbody tr")) == ["TOTAL 5"]
  })
}

test "a job that's sent back shows why, until its customer puts it in a mailing" with test_tabs {
  play(() => {
    (ann, planner) = (joined("ann"), signed_in("admin"))
    id = add_job(ann, "Flyers", open_mailing(planner), [("941", 120)])
    office = planner.open_tab("/jobs/{id}")
    expect not office.is_visible("Edit") and not office.is_visible("Copy to a new job")
    office.click("Send back")
    office.type("Reason", "Too heavy")
    office.click("Send it back")
    expect office.is_visible("No jobs have come in yet")

    change_job(ann, id, job => job.title = "Leaflets")
    tab = ann.open_tab("/jobs")
    expect tab.texts(css("tbody tr")) == ["Leaflets Sent back 1 120"]
    tab.click("Leaflets")
    expect tab.is_visible("A planner sent this job back: Too heavy")
      and not tab.is_visible("Send back")
    tab.click("Edit")
    tab.type("Mailing", "March (Mar 15, 2027)")
    tab.click("Save job")
    expect ann.send(Server.jobs.one(id)).summary.sent_back_because is none
  })
}

test "a job that a script wrote can still be opened and sent back by a planner" with test_tabs {
  play(() => {
    (ann, planner) = (joined("ann"), signed_in("admin"))
    rows = [
      Row { id: Int.max_value(), area: "1", pieces: 1 },
      Row { id: Int.max_value(), area: "2", pieces: 1 },
    ]
    id = ann.send(Server.jobs.add(Details {
      title: "Odd",
      mailing_id: open_mailing(planner),
      rows,
    }))

    expect planner.open_tab("/jobs/{id}").is_visible("Send back")
  })
}
