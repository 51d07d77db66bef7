// Counting an address list in a job's form. site/src/address_list.tests has the reading of one.
import test_tabs { BrowserTab, css }
import server/scenarios
import ../share/areas { AreaKind }
import ./account { joined, signed_in }
import ./job_form { form_rows, notes, paste_counts }
import ./mailings { open_mailing, terms_by }
import ./main { play }

with scenarios, test_tabs

const four_addresses = """
  Name,Street,ZIP Code
  "Lee, Ann",1 Main St,94107
  Total Wine,2 Oak St,94107-1234
  Bo,3 Elm St,2134
  Cy,4 Pine St,94110
  """

// Ann's form for a new job, in a mailing of that kind or in none.
fn job_form(kind: AreaKind? = none) -> BrowserTab {
  area_kind = kind else return joined("ann").open_tab("/jobs/new")
  mailing = open_mailing(signed_in("admin"), terms: terms_by(area_kind))
  joined("ann").open_tab("/jobs/new?mailing={mailing}")
}

fn paste_addresses(tab: BrowserTab, text: Str) {
  tab.click("Count an address list")
  tab.paste("Addresses", text)
}

fn drop_addresses(tab: BrowserTab, text: Str) {
  tab.click("Count an address list")
  tab.add_file("addresses.csv", "text/csv", text)
  tab.drop_files(css(".drop-zone"), ["addresses.csv"])
}

test "an address list replaces the form's areas, by the chosen mailing's digits" {
  play(() => {
    kind: AreaKind? = each(none, :as_written, :zip3, :zip5)
    tab = job_form(kind)
    tab.type("Area 1", "606")
    paste_addresses(tab, four_addresses)
    expect tab.value("ZIP column") == "2"
    tab.click("Count addresses")
    expect form_rows(tab).join(" ")
      == if kind is some(:zip3) { "941=3 021=1" } else { "94107=2 02134=1 94110=1" }
    expect notes(tab) == [
      "Line 1, “Name,Street,ZIP Code”, was left out as headings.",
      "4 addresses were counted, and 1 got a leading zero.",
      "0 rows were left out.",
    ]
  })
}

test "it's the mailing that's chosen at the count that decides the digits" {
  play(() => {
    tab = job_form(:zip3)
    tab.type("Job name", "Flyers")
    tab.type("Mailing", "None yet (keep as a draft)")
    paste_addresses(tab, four_addresses)
    tab.click("Count addresses")
    tab.type("Mailing", "March (Mar 15, 2027)")
    expect form_rows(tab) == ["94107=2", "02134=1", "94110=1"]
    tab.click("Save job")
    expect tab.texts(css("tbody tr")) == [
      "021 Standard 1 $0.700 $0.000 $0.700",
      "941 Standard 3 $2.100 $0.000 $2.100",
      "Flyers 3 4",
    ]
  })
}

test "the customer picks a column, and a list that's refused leaves the form as it was" {
  play(() => {
    text =
      "Name,Code\n\"Ann\nLee\",94107\nBo,\n,\nCy,K1A 0B1\nDi,Jr,94107\nEd,94107-123\nFlo,941071234"
    tab = job_form()
    paste_addresses(tab, text)
    tab.click("Count addresses")
    expect tab.value("ZIP column") == ""
      and tab.is_visible("Pick the column that has the ZIP codes.")
    tab.type("ZIP column", "Code")
    tab.click("Count addresses")
    expect form_rows(tab) == ["94107=2"]

    paste_addresses(tab, text)
    tab.type("ZIP column", "Name")
    tab.click("Count addresses")
    expect tab.has_text(css("dialog [role=alert]"), "No row has a ZIP code in that column")
    tab.click(css("dialog button", text: "Cancel"))
    expect form_rows(tab) == ["94107=2"]
    expect notes(tab)[1..] == [
      "2 addresses were counted, and 0 got a leading zero.",
      "4 rows were left out: 3, 5, 6, 7. A row needs a ZIP code, and one cell for each heading.",
    ]
  })
}

test "ditto marks have a list refused, but other quoted cells may have line breaks" {
  play(() => {
    quoted = """
      Name,Street,ZIP
      "Lee, Ann","1 Main St, Rear
      Apt 2",94107
      12" Subs,"
      2 Oak St",10001
      Cy,"\""",10001
      """
    tab = job_form()
    paste_addresses(tab, quoted)
    tab.click("Count addresses")
    expect form_rows(tab) == ["94107=1", "10001=2"]
    expect notes(tab)[1..]
      == ["3 addresses were counted, and 0 got a leading zero.", "0 rows were left out."]

    paste_addresses(tab, "Name,ZIP\n\",94107\n\",10001")
    tab.click("Count addresses")
    expect tab.texts(css("dialog [role=alert]"))
      == ["Row 2 has a ditto mark (\"). Write out what the marks stand for, and try again."]
    tab.click(css("dialog button", text: "Cancel"))
    expect form_rows(tab) == ["94107=1", "10001=2"]
  })
}

test "the column that was picked outlasts a change to the rows, but not to the headings" {
  play(() => {
    (more_headings, area) = each(("", "94107"), (" code", "10001"))
    tab = job_form()
    paste_addresses(tab, "Billing ZIP,Home ZIP")
    tab.type("ZIP column", "Home ZIP")
    tab.paste("Addresses", "{more_headings}\n10001,94107")
    tab.click("Count addresses")
    expect form_rows(tab) == ["{area}=1"]
  })
}

test "the form gives the numbers of the first ten rows that were left out" {
  play(() => {
    (missing, start) =
      each((10, "10 rows were left out:"), (11, "11 rows were left out, starting with"))
    tab = job_form()
    paste_addresses(tab, "ZIP\n94107" + "\nnone".repeat(missing))
    tab.click("Count addresses")
    expect notes(tab)[2].starts_with("{start} 3, 4, 5, 6, 7, 8, 9, 10, 11, 12. ")
  })
}

test "a row that two ditto marks make too short is reported, and a total is just an address" {
  play(() => {
    tab = job_form()
    paste_addresses(tab, "Name,City,State,ZIP\nAnn,SF,CA,94107\nBo,\",\",94107\nCy,NY,NY,10001")
    tab.click("Count addresses")
    expect form_rows(tab) == ["94107=1", "10001=1"]
    expect notes(tab)[2].starts_with("1 row was left out: 3. ")

    paste_addresses(tab, "Name,ZIP\nAnn,94107\nTotal,1200")
    tab.click("Count addresses")
    expect form_rows(tab) == ["94107=1", "01200=1"]
    expect notes(tab) == [
      "Line 1, “Name,ZIP”, was left out as headings.",
      "2 addresses were counted, and 1 got a leading zero.",
      "0 rows were left out.",
    ]
  })
}

test "the notes are for the last list of either kind, and aren't saved" {
  play(() => {
    tab = job_form()
    paste_addresses(tab, four_addresses)
    tab.click("Count addresses")
    for_addresses = notes(tab)
    paste_counts(tab, "941,120\nTotal,120")
    expect notes(tab) == ["1 line of totals was left out."]

    paste_addresses(tab, four_addresses)
    tab.click("Count addresses")
    expect notes(tab) == for_addresses
    tab.reload()
    expect form_rows(tab).size == 3 and notes(tab).is_empty()
  })
}

test "a list comes from one text file, which can be removed again" {
  play(() => {
    tab = job_form()
    drop_addresses(tab, four_addresses)
    expect tab.is_visible("addresses.csv") and tab.value("ZIP column") == "2"
    tab.click("Remove file")
    tab.add_file("book.xlsx", "application/zip", [0x50, 0x4b, 0xff, 0xfe])
    tab.drop_files(css(".drop-zone"), ["addresses.csv", "book.xlsx"])
    expect tab.is_visible("Open one file at a time.")
    tab.drop_files(css(".drop-zone"), ["book.xlsx"])
    expect tab.has_text(css("dialog [role=alert]"), "That isn't a text file.")
    tab.click("Count addresses")
    expect tab.is_visible("There are no addresses in that.")
  })
}

test "two files leave a pasted list as it was, but one that isn't text empties it" {
  play(() => {
    tab = job_form()
    tab.add_file("addresses.csv", "text/csv", four_addresses)
    tab.add_file("book.xlsx", "application/zip", [0x50, 0x4b, 0xff, 0xfe])
    paste_addresses(tab, "Name,ZIP\nAnn,94107")
    tab.drop_files(css(".drop-zone"), ["addresses.csv", "book.xlsx"])
    expect tab.texts(css("dialog [role=alert]")) == ["Open one file at a time."]
    tab.click("Count addresses")
    expect form_rows(tab) == ["94107=1"]

    paste_addresses(tab, "Name,ZIP\nAnn,94107")
    tab.drop_files(css(".drop-zone"), ["book.xlsx"])
    expect tab.value("Addresses") == "" and not tab.is_visible("ZIP column")
  })
}

fn everything_stored(tab: BrowserTab) -> Text {
  test_tabs.wait(10s)
  tab.hide()
  tab.show()
  test_tabs.TabStorageArea.all
    .flat_map(area => tab.stored_keys(area).map(key => "{key} {tab.stored(area, key) else ""}"))
    .join("\n")
}

// With no headings, a name and a street are in the list of columns, and in the form's note.
test "no name or street is stored, whether a list is counted, refused or left open" {
  set_time_limit(3m)
  play(() => {
    tab = job_form()
    tab.type("Job name", "Flyers")
    paste_addresses(tab, "Quillfeather,1 Larkspur St,94107\n".repeat(2))
    column = each("94107", "Quillfeather")
    tab.type("ZIP column", column)
    if each(true, false) { tab.click("Count addresses") }
    before_reload = everything_stored(tab)
    tab.reload()
    for stored in [before_reload, everything_stored(tab)] {
      expect stored.contains("Flyers")
      expect not stored.contains("Quillfeather") and not stored.contains("Larkspur")
    }
  })
}
