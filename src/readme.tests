// The example in README.md, step by step.
import test_tabs { BrowserTab, css, open_tab }
import server/scenarios
import ./account { join_by_form, sign_in_by_form }
import ./job_form { paste_counts }
import ./main { play }

with scenarios, test_tabs

fn join_and_add_job(tab: BrowserTab, name: Str, title: Str, counts: Str) {
  join_by_form(tab, name)
  tab.click("Spring")
  tab.click("Add a job")
  tab.type("Job name", title)
  paste_counts(tab, counts)
  tab.click("Save job")
}

test "the example gives the figures that README.md shows" {
  play(() => {
    tab = open_tab("/")
    sign_in_by_form(tab, "admin", "a-password")
    tab.click("New mailing")
    tab.type("Name", "Spring")
    tab.type("Mailing date", "2027-03-01")
    tab.type("Threshold", "200")
    tab.type("Standard rate", "0.70")
    tab.type("Bulk rate", "0.50")
    tab.click("Open the mailing")
    tab.click("Sign out")

    join_and_add_job(tab, "ann", "Flyers", "941,120\n100,50")
    expect tab.texts(css(".comparison b")) == ["$119.00", "$119.00"]
    tab.click("Sign out")

    join_and_add_job(tab, "bo", "Catalogs", "941,80")
    expect tab.texts(css(".comparison b")) == ["$56.00", "$40.00"]
    expect tab.texts(css("tbody tr"))[0].starts_with("941 Pooled 80")
    tab.click("Sign out")

    sign_in_by_form(tab, "admin", "a-password")
    tab.click("Spring")
    expect tab.texts(css(".comparison b")) == ["$175.00", "$135.00"]
    tab.click("Close mailing")
    tab.click("Close and charge")
    tab.click("Customers (2)")
    expect tab.texts(css("tbody tr")) == [
      "ann ann@example.com 170 $119.00 $24.00 $95.00",
      "bo bo@example.com 80 $56.00 $16.00 $40.00",
    ]
    expect tab.is_visible("Download charges")
  })
}
