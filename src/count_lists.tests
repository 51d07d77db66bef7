// Pasting or importing counts in a job's form. site/src/count_list.tests has the reading of them.
import test_tabs { BrowserTab, css }
import server/scenarios
import ./account { joined, signed_in }
import ./job_form { form_rows, notes, paste_counts }
import ./mailings { open_mailing }
import ./main { play }

with scenarios, test_tabs

test "counts can be pasted, or dropped in as a file" {
  play(() => {
    tab = joined("ann").open_tab("/jobs/new")
    tab.type("Job name", "Flyers")
    tab.click("Paste or import")
    tab.type("Areas and pieces", "941, 120\n100")
    tab.click("Use these counts")
    expect tab.has_text(css("[role=alert]"), "Line 2 should have an area")
    tab.type("Areas and pieces", "941, 120\n100, 5")
    tab.click("Use these counts")
    expect tab.is_visible("125 pieces in 2 areas")

    tab.click("Paste or import")
    tab.add_file("counts.csv", "text/csv", "ZIP,Count\n021,7\n606,9\n021,1\n")
    tab.drop_files(css(".drop-zone"), ["counts.csv"])
    tab.click("Use these counts")
    tab.click("Save job")
    expect tab.texts(css("tbody tr")) == ["021 8", "606 9"]
  })
}

test "a file's lines may end in a carriage return alone" {
  play(() => {
    tab = joined("ann").open_tab("/jobs/new")
    tab.add_file("mac.csv", "text/csv", "ZIP,Pieces\r941,5\r100,7\r")
    tab.add_file("mixed.csv", "text/csv", "941,5\r\n\r100,7\n606,x")
    for name in ["mac.csv", "mixed.csv"] {
      tab.click("Paste or import")
      tab.drop_files(css(".drop-zone"), [name])
      tab.click("Use these counts")
      expect tab.texts(css("output")) == ["12 pieces in 2 areas"]
    }

    expect tab.has_text(css("[role=alert]"), "Line 4 should have an area")
    tab.click(css("dialog button", text: "Cancel"))
    expect tab.is_visible("Line 1, “ZIP,Pieces”, was left out as headings.")
  })
}

test "of two files that are dropped together, one isn't quietly left out" {
  play(() => {
    tab = joined("ann").open_tab("/jobs/new")
    tab.click("Paste or import")
    tab.add_file("east.csv", "text/csv", "021,7\n")
    tab.add_file("west.csv", "text/csv", "941,9\n")
    tab.drop_files(css(".drop-zone"), ["east.csv", "west.csv"])
    expect tab.value("Areas and pieces") == ""
    expect tab.is_visible("Open one file at a time. To use several, paste their lines together.")
  })
}

test "two files leave the text in the box, and one replaces it, even if it can't be read" {
  play(() => {
    tab = joined("ann").open_tab("/jobs/new")
    tab.click("Paste or import")
    tab.type("Areas and pieces", "941,5")
    tab.add_file("east.csv", "text/csv", "021,7")
    tab.add_file("book.xlsx", "application/zip", [0x50, 0x4b, 0xff, 0xfe])
    tab.drop_files(css(".drop-zone"), ["east.csv", "book.xlsx"])
    expect tab.value("Areas and pieces") == "941,5"

    tab.drop_files(css(".drop-zone"), ["book.xlsx"])
    expect tab.value("Areas and pieces") == ""
    expect tab.texts(css("dialog [role=alert]"))
      == ["That isn't a text file. Save it as CSV (UTF-8), and try again."]

    tab.drop_files(css(".drop-zone"), ["east.csv"])
    expect tab.value("Areas and pieces") == "021,7" and tab.count(css("dialog [role=alert]")) == 0
  })
}

test "whatever files are dropped, the dialog has all of their lines or says why not" {
  play(() => {
    files: [Str] = ["east.csv", "west.csv", "book.xlsx"]
    chosen = each(1..8)
    names = files.filter(name => (chosen >> (files.find(name) else never)) & 1 == 1)
    tab = joined("ann").open_tab("/jobs/new")
    tab.click("Paste or import")
    tab.add_file("east.csv", "text/csv", "021,7\n")
    tab.add_file("west.csv", "text/csv", "941,9\n")
    tab.add_file("book.xlsx", "application/zip", [0x50, 0x4b, 0xff, 0xfe])
    tab.drop_files(css(".drop-zone"), names)
    line_count = tab.value("Areas and pieces").lines().size
    expect tab.count(css("dialog [role=alert]")) == if line_count == names.size { 0 } else { 1 }
  })
}

test "a pivot table's total isn't billed as an area" {
  play(() => {
    mailing = open_mailing(signed_in("admin"))
    tab = joined("ann").open_tab("/jobs/new?mailing={mailing}")
    tab.type("Job name", "Flyers")
    paste_counts(tab, "Row Labels\tCount of ZIP\n100\t85\n941\t120\nGrand Total\t205")
    expect tab.texts(css("output")) == ["205 pieces in 2 areas"]
    expect tab.is_visible("1 line of totals was left out.")
    tab.click("Save job")
    expect tab.texts(css(".comparison b")) == ["$143.50", "$143.50"]
  })
}

test "a table can be pasted with the blank columns on either side of it" {
  play(() => {
    tab = joined("ann").open_tab("/jobs/new")
    paste_counts(tab, "\tZIP\tPieces\t\n\t941\t1,200\t\n\t100\t500\t\n\tTotal\t1,700\t")
    expect form_rows(tab) == ["941=1200", "100=500"]
    expect notes(tab)
      == ["Line 1, “ZIP Pieces”, was left out as headings.", "1 line of totals was left out."]
  })
}

test "the form says how many totals were left out of the list that it has" {
  play(() => {
    tab = joined("ann").open_tab("/jobs/new")
    tab.click("Paste or import")
    file = "021,7\n021,3\n021 Total,10\n606,9\n606 Subtotal,9\nTOTAL:,19\n"
    tab.add_file("counts.csv", "text/csv", file)
    tab.drop_files(css(".drop-zone"), ["counts.csv"])
    tab.click("Use these counts")
    expect form_rows(tab) == ["021=10", "606=9"]
    expect tab.is_visible("19 pieces in 2 areas")
    expect tab.is_visible("3 lines of totals were left out.")

    paste_counts(tab, "ZIP,Total\n100,900000\n941,800000\nTotal Result,\"1,700,000\"")
    expect tab.is_visible("1,700,000 pieces in 2 areas")
    expect tab.is_visible("1 line of totals was left out.")

    paste_counts(tab, "100,85\n941,120")
    expect tab.is_visible("205 pieces in 2 areas")
    expect not tab.screen().lower_ascii().contains("total")
  })
}

test "a first line that's skipped as headings is quoted, until another list is taken" {
  play(() => {
    tab = joined("ann").open_tab("/jobs/new")
    paste_counts(tab, "SW1A,n/a\nN1,50")
    expect form_rows(tab) == ["N1=50"] and tab.is_visible("50 pieces in 1 area")
    expect tab.is_visible("Line 1, “SW1A,n/a”, was left out as headings.")

    paste_counts(tab, "Total,120\nZIP,Pieces\n941,120")
    expect form_rows(tab) == ["941=120"] and tab.is_visible("120 pieces in 1 area")
    expect tab.is_visible("Line 2, “ZIP,Pieces”, was left out as headings.")
    expect tab.is_visible("1 line of totals was left out.")

    paste_counts(tab, "Spring mailing\t\n941\t5")
    expect form_rows(tab) == ["941=5"]
    expect notes(tab) == ["Line 1, “Spring mailing”, was left out as headings."]

    paste_counts(tab, "941,120")
    expect not tab.screen().contains("left out")
  })
}

test "a total with no figure may stand above the headings" {
  play(() => {
    tab = joined("ann").open_tab("/jobs/new")
    paste_counts(tab, "Grand Total\nZIP,Pieces\n941,5\n100,7")
    expect tab.texts(css("output")) == ["12 pieces in 2 areas"]
    expect notes(tab)
      == ["Line 2, “ZIP,Pieces”, was left out as headings.", "1 line of totals was left out."]

    paste_counts(tab, "ZIP Total\n941 5\n100 7")
    expect tab.texts(css("output")) == ["12 pieces in 2 areas"]
    expect notes(tab) == ["1 line of totals was left out."]
  })
}

// How many lines the form's notes own up to leaving out. A note that quotes a line has to be right.
fn lines_left_out(tab: BrowserTab, lines: [Str]) -> Int {
  notes(tab).sum(note => {
    number =
      note.strip_prefix("Line ")?.cut(',').0.to_int() else return note.cut(' ').0.to_int() else 0
    expect note.contains("“{lines[number - 1]}”")
    1
  })
}

test "each line of a list that's taken is either in the form, or said to be left out" {
  set_time_limit(3m)
  play(() => {
    // No line has more than one piece, so the form's pieces count the lines that it took.
    without_count: [Str] = ["ZIP,Pieces", "SW1A,n/a", "SW1A;", "N1 none", "941,n/a"]
    kinds = without_count + ["941,1", "Total,1", ""]
    tab = joined("ann").open_tab("/jobs/new")
    first = each(kinds)
    for second in kinds {
      lines = [first, second, "100,1"]
      paste_counts(tab, lines.join("\n"))
      if tab.count(css("dialog [role=alert]")) == 1 {
        expect without_count.has(first) or without_count.has(second)
        tab.click(css("dialog button", text: "Cancel"))
        continue
      }

      taken = tab.texts(css("output"))[0].cut(' ').0.to_int() else never
      expect taken + lines_left_out(tab, lines) == lines.count(line => not line.is_empty())
    }
  })
}

test "a list that's refused leaves the form's rows as they were" {
  play(() => {
    (text, message) = each(
      ("Area,Pieces\nTotal,205", "There are no areas in that."),
      ("100,85\nTotal,85\n941,many", "Line 3 should have an area"),
      ("941\t700\n100\t500\n\t1,200", "Line 3 should have an area"),
    )

    tab = joined("ann").open_tab("/jobs/new")
    tab.type("Area 1", "606")
    tab.type("Pieces 1", "9")
    paste_counts(tab, text)
    expect tab.has_text(css("[role=alert]"), message)
    tab.click(css("dialog button", text: "Cancel"))
    expect form_rows(tab) == ["606=9"] and tab.is_visible("9 pieces in 1 area")
    expect not tab.screen().contains("left out")
  })
}

test "two customers' totals aren't pooled into a discount" {
  play(() => {
    planner = signed_in("admin")
    mailing = open_mailing(planner)
    for (name, text) in [("ann", "941,120\nTotal,120"), ("bo", "100,90\nTotal,90")] {
      tab = joined(name).open_tab("/jobs/new?mailing={mailing}")
      tab.type("Job name", "Flyers")
      paste_counts(tab, text)
      tab.click("Save job")
    }

    office = planner.open_tab("/mailings/{mailing}")
    expect office.texts(css(".stats dd")) == ["210", "0", "0 of 2"]
    expect office.texts(css("tbody tr")).sorted()
      == ["100 Standard 90 1 $0.000 $63.000", "941 Standard 120 1 $0.000 $84.000"]
    office.click("Customers (2)")
    expect office.texts(css("tbody b")) == ["$84.00", "$63.00"]
  })
}
