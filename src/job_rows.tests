// What a press of "Save job" does to the form's rows, and where it marks a mistake.
import test_tabs { BrowserTab, css }
import server/scenarios
import ./account { joined, signed_in }
import ./job_form { form_rows, paste_counts, type_rows }
import ./jobs { add_job }
import ./mailings { open_mailing, terms_by }
import ./main { play }

with scenarios, test_tabs

// What the form says of one field. `row` is its whole row, as `form_rows` gives it.
data Mark { row: Text, field: Text, message: Text }

// Every field that has a message. Just those have to be outlined, and the first has the cursor.
fn marks(tab: BrowserTab) -> List<Mark> {
  var found = List<Mark>()
  for i, row in form_rows(tab) {
    for field in ["area", "pieces"] {
      id = "#{field}-{i + 1}"
      message = tab.texts(css("{id} + .field-error")).join(" ")
      expect (tab.attribute(css(id), "aria-invalid") == "true") == not message.is_empty()
      if message.is_empty() { continue }
      expect tab.is_focused(css(id)) == found.is_empty()
      found.push(Mark { row, field, message })
    }
  }

  expect tab.count(css(".field-error")) == found.size
  found
}

fn misfit(area: Str) -> Text {
  "{area} doesn't fit a 3-digit ZIP mailing. Enter 3, 5 or 9 digits."
}

test "below a blank row, the first press marks the field that's wrong" {
  play(() => {
    (area, pieces, field, message) = each(
      ("941", "30", "area", "941 is already listed."),
      ("606", "x", "pieces", "Enter a whole number."),
    )

    ann = joined("ann")
    tab = ann.open_tab("/jobs/new")
    tab.type("Job name", "Flyers")
    type_rows(tab, [("941", "120"), ("", ""), ("100", "500"), (area, pieces)])
    tab.click("Save job")
    expect marks(tab) == [Mark { row: "{area}={pieces}", field, message }]
    expect ann.send(Server.jobs.mine()).is_empty()
  })
}

test "a blank row between others doesn't stop a save" {
  play(() => {
    tab = joined("ann").open_tab("/jobs/new")
    tab.type("Job name", "Flyers")
    type_rows(tab, [("941", "120"), ("", ""), ("100", "500"), ("606", "30")])
    tab.click("Save job")
    expect tab.texts(css(".job-facts dd")) == ["650", "3"]
  })
}

test "below rows that were cleared in an edit, an area that doesn't fit is the one that's marked" {
  play(() => {
    (ann, mailing) = (joined("ann"), open_mailing(signed_in("admin"), terms: terms_by(:zip3)))
    id = add_job(ann, "Flyers", mailing, [
      ("941", 10), ("303", 10), ("770", 10), ("100", 10), ("606", 10),
    ])
    tab = ann.open_tab("/jobs/{id}/edit")
    type_rows(tab, [("941", "10"), ("", ""), ("", ""), ("100", "10"), ("21", "10")])
    tab.click("Save job")
    expect marks(tab) == [Mark { row: "21=10", field: "area", message: misfit("21") }]
    expect ann.send(Server.jobs.one(id)).summary.pieces == 50

    tab.type("Area 3", "021")
    tab.click("Save job")
    expect ann.send(Server.jobs.one(id)).details.rows.map(row => "{row.area}={row.pieces}")
      == ["941=10", "100=10", "021=10"]
  })
}

test "a message stays with its row as others are removed, and goes when that row does" {
  play(() => {
    tab = joined("ann").open_tab("/jobs/new")
    tab.type("Job name", "Flyers")
    type_rows(tab, [("100", "500"), ("", ""), ("606", "x"), ("941", "30")])
    tab.click("Save job")
    tab.click("Remove row 1")
    tab.focus("Pieces 1")
    expect marks(tab) == [Mark { row: "606=x", field: "pieces", message: "Enter a whole number." }]
    if each(true, false) { tab.click("Remove row 1") } else { paste_counts(tab, "1,5\n2,5") }
    expect marks(tab).is_empty()
  })
}

// ## With no name

// The name is the only field that's marked, and it has the cursor.
fn expect_name_marked(tab: BrowserTab, message: Str) {
  expect tab.texts(css(".field-error, .form-error")) == [message]
  expect tab.texts(css(".field .field-error")) == [message]
  expect tab.attribute("Job name", "aria-invalid") == "true"
  expect tab.count(css("[aria-invalid=true]")) == 1
  expect tab.is_focused("Job name")
}

test "a form that hasn't been touched only asks for the name" {
  play(() => {
    tab = joined("ann").open_tab("/jobs/new")
    tab.click("Save job")
    expect_name_marked(tab, "This is required.")
    expect form_rows(tab) == ["="]
  })
}

test "Enter in an empty name leaves three blank rows to type in" {
  play(() => {
    tab = joined("ann").open_tab("/jobs/new")
    tab.click("Add an area")
    tab.click("Add an area")
    tab.press_in("Job name", "enter")
    expect form_rows(tab) == ["=", "=", "="]
    expect_name_marked(tab, "This is required.")
  })
}

test "a job with no name keeps its blank row, and is saved once it has one" {
  play(() => {
    ann = joined("ann")
    tab = ann.open_tab("/jobs/new")
    type_rows(tab, [("941", "5"), ("", "")])
    tab.click("Save job")
    expect form_rows(tab) == ["941=5", "="]
    expect_name_marked(tab, "This is required.")
    expect ann.send(Server.jobs.mine()).is_empty()

    tab.type("Job name", "Flyers")
    tab.click("Save job")
    expect tab.texts(css("h1")) == ["Flyers"] and tab.texts(css(".job-facts dd")) == ["5", "1"]
  })
}

test "a mistake in a row isn't marked until the job has a name" {
  play(() => {
    tab = joined("ann").open_tab("/jobs/new")
    type_rows(tab, [("", ""), ("9.4", "5")])
    tab.click("Save job")
    expect form_rows(tab) == ["=", "9.4=5"]
    expect_name_marked(tab, "This is required.")

    tab.type("Job name", "Cards")
    tab.click("Save job")
    expect form_rows(tab) == ["9.4=5"]
    message = "Enter an area of up to 10 letters and digits."
    expect marks(tab) == [Mark { row: "9.4=5", field: "area", message }]
  })
}

test "an edit or a copy whose name is emptied keeps its blank row" {
  play(() => {
    ann = joined("ann")
    id = add_job(ann, "Flyers", none, [("941", 5)])
    tab = ann.open_tab(each("/jobs/{id}/edit", "/jobs/{id}/copy"))
    tab.click("Add an area")
    tab.type("Job name", "")
    tab.click("Save job")
    expect form_rows(tab) == ["941=5", "="]
    expect_name_marked(tab, "This is required.")
  })
}

test "a name of just spaces isn't empty, so the blank row is dropped" {
  play(() => {
    tab = joined("ann").open_tab("/jobs/new")
    tab.type("Job name", "  ")
    type_rows(tab, [("941", "5"), ("", "")])
    tab.click("Save job")
    expect form_rows(tab) == ["941=5"]
    expect_name_marked(tab, "Enter a name of up to 80 characters.")
  })
}

// ## Any rows

type Form = new | copied | edited
type Entry = good | blank | spaces | repeat | misfit | bad_area | bad_count
type Entries = List<Entry> where 3 <= it.size <= 6
type FewEntries = List<Entry> where it.size <= 4
type Press = button | enter

fn Form.address(self, job_id: Str) -> Text {
  match self {
    :new => "/jobs/new"
    :copied => "/jobs/{job_id}/copy"
    :edited => "/jobs/{job_id}/edit"
  }
}

// Each row that isn't blank has its own count, so that no mark could pass for another row's.
fn Entry.row(self, index: Int) -> (Text, Text) {
  match self {
    :good => ("10{index}", "{index + 1}")
    :blank => ("", "")
    :spaces => (" ", " ")
    :repeat => ("941", "{index + 1}")
    :misfit => ("2{index}", "{index + 1}")
    :bad_area => ("9.{index}", "{index + 1}")
    :bad_count => ("10{index}", "x{index}")
  }
}

// The page marks every field that it can't read. Otherwise the server names the first area that
// doesn't fit, or else the first that's repeated.
fn expected_marks(entries: [Entry]) -> List<Mark> {
  var unreadable = List<Mark>(), misfits = List<Mark>(), repeats = List<Mark>()
  for i, entry in entries {
    (area, pieces) = entry.row(i)
    row = "{area}={pieces}"
    match entry {
      :bad_area => unreadable.push(Mark {
        row,
        field: "area",
        message: "Enter an area of up to 10 letters and digits.",
      })
      :bad_count => unreadable.push(Mark { row, field: "pieces", message: "Enter a whole number." })
      :misfit => misfits.push(Mark { row, field: "area", message: misfit(area) })
      :repeat => repeats.push(Mark { row, field: "area", message: "941 is already listed." })
      :good | :blank | :spaces => {}
    }
  }

  if not unreadable.is_empty() { return unreadable }
  if (misfits + repeats).first() is some(mark) { [mark] } else { [] }
}

test "one press saves a job, or marks just the fields that are wrong" (
  form: Form,
  entries: Entries,
) {
  set_time_limit(3m)
  play(() => {
    (ann, mailing) = (joined("ann"), open_mailing(signed_in("admin"), terms: terms_by(:zip3)))
    id = add_job(ann, "Old", mailing, [("941", 9), ("303", 9), ("770", 9)])
    tab = ann.open_tab(form.address(id))
    tab.type("Job name", "Flyers")
    tab.type("Mailing", "March (Mar 15, 2027)")
    var rows: List<(Text, Text)> = [("941", "120")]
    for i, entry in entries { rows.push(entry.row(i)) }
    type_rows(tab, rows)
    tab.click("Save job")

    expected = expected_marks(entries)
    expect marks(tab) == expected
    saved = ann.send(Server.jobs.mine()).first_where(job => job.title == "Flyers")
    expect saved?.area_count
      == if expected.is_empty() { some(1 + entries.count(it => it is :good)) } else { none }
  })
}

test "with no name, a press asks for one, and changes no row and no job" (
  form: Form,
  entries: FewEntries,
  press: Press,
  was_refused_before: Bool,
) {
  set_time_limit(3m)
  play(() => {
    (ann, mailing) = (joined("ann"), open_mailing(signed_in("admin"), terms: terms_by(:zip3)))
    id = add_job(ann, "Old", mailing, [("941", 9)])
    jobs_before = ann.send(Server.jobs.mine())
    tab = ann.open_tab(form.address(id))
    rows = List.filled_by(entries.size, i => entries[i].row(i))
    tab.click("Remove row 1")

    // This leaves marks on the rows that are wrong, which the press below has to clear.
    if was_refused_before {
      tab.type("Job name", " ")
      type_rows(tab, rows)
      tab.click("Save job")
    }

    tab.type("Job name", "")
    type_rows(tab, rows)
    match press {
      :button => tab.click("Save job")
      :enter => tab.press_in("Job name", "enter")
    }

    expect form_rows(tab) == rows.map(((area, pieces)) => "{area}={pieces}")
    expect_name_marked(tab, "This is required.")
    expect ann.send(Server.jobs.mine()) == jobs_before
  })
}
