import csv
import test_tabs { TestFile, css }
import server/scenarios { TestClient }
import ../share/areas
import ./account { joined, signed_in }
import ./closing { close_mailing }
import ./jobs { add_job }
import ./mailings { open_mailing }
import ./main { play }
import ./statements { Sample, sample }

with scenarios

pub fn plan_of(planner: TestClient, mailing: Str) -> Plan {
  planner.send(Server.planning.plan(mailing)) else never
}

// A download's name, and then its rows.
pub fn outline(file: TestFile) -> List<Text> {
  rows = csv.rows(file.text().strip_prefix("\u{feff}") else never, ',')
  [file.name] + rows.map(row => row.join("|"))
}

// The figures are worked out above `sample`.
test "a planner sees the totals, and which areas qualify only by pooling" with test_tabs {
  play(() => {
    Sample { planner, mailing, .. } = sample()
    tab = planner.open_tab("/mailings/{mailing}")
    expect tab.texts(css(".comparison b")) == ["$624.30", "$564.30"]
    expect tab.texts(css(".saving > *")) == ["Pooling saves", "$60.00", "9.6% less"]
    expect tab.texts(css(".stats dd")) == ["1,049", "850", "1 of 4"]
    expect tab.texts(css(".near-misses li")) == ["606 needs 1 more piece to save $39.80"]
    expect tab.texts(css("tbody tr")) == [
      "941 Pooled 200 2 $40.000 $100.000",
      "100 Shared 400 2 $20.000 $200.000",
      "303 Bulk alone 250 1 $0.000 $125.000",
      "606 Standard 199 2 $0.000 $139.300",
    ]

    bars = [
      ("pooled", "100", "60"), ("shared", "200", "150"), ("bulk", "125", "125"),
      ("standard", "99", "74"),
    ]
    for (outcome, everyone, largest) in bars {
      expect tab.attribute(css(".outcome-{outcome} .everyone"), "width") == everyone
      expect tab.attribute(css(".outcome-{outcome} .largest"), "width") == largest
    }
  })
}

test "a planner sees each charge and job, and can open a customer's statement" with test_tabs {
  play(() => {
    Sample { planner, mailing, .. } = sample()
    tab = planner.open_tab("/mailings/{mailing}")
    tab.click("Jobs (3)")
    expect tab.texts(css("tbody tr"))
      == ["Flyers ann 3 420", "Invoices ann 2 300", "Catalogs bo 3 329"]
    tab.click("Customers (2)")
    expect tab.texts(css("tbody tr")) == [
      "ann ann@example.com 720 $394.00 $39.00 $355.00",
      "bo bo@example.com 329 $230.30 $21.00 $209.30",
    ]
    expect tab.is_visible("The charges add up to $564.30")

    tab.click("bo")
    expect tab.texts(css(".comparison b")) == ["$230.30", "$209.30"]
    expect tab.texts(css("tbody tr")).last() == "Catalogs 3 329" and tab.count(css("tbody tr")) == 4
  })
}

test "a long table can be searched, and only the nearest misses are listed" with test_tabs {
  play(() => {
    planner = signed_in("admin")
    mailing = open_mailing(planner)
    tab = planner.open_tab("/mailings/{mailing}")
    expect tab.is_visible("No jobs have come in yet")

    _ = add_job(
      planner,
      "Our own",
      mailing,
      List.filled_by(30, i => (areas.AreaText("A{i}"), areas.Pieces(123 + i))),
    )
    tab.reload()
    expect tab.texts(css(".near-misses b")) == ["A29", "A28", "A27"]
    _ = add_job(joined("ann"), "Cards", mailing, [("A0", 76), ("A1", 74), ("A2", 75), ("A3", 74)])
    tab.reload()
    expect tab.texts(css(".near-misses b")) == ["A0", "A1", "A29", "A28"]
    expect tab.texts(css(".stats dd")) == ["4,424", "400", "2 of 30"]
    tab.type("Search areas", "a17")
    test_tabs.wait(1s)
    expect tab.texts(css("tbody tr")) == ["A17 Standard 140 1 $0.000 $98.000"]
  })
}

test "a customer gets neither the plan nor another's statement" {
  play(() => {
    Sample { planner, bo, mailing, .. } = sample()
    anns_id = plan_of(planner, mailing).customers[0].id
    expect bo.send(Server.planning.plan(mailing)) is none
    expect bo.send(Server.statements.of_customer(mailing, anns_id)) fails e and e.kind is :forbidden
  })
}

test "the figures can be downloaded, under a name that says if they're estimates" with test_tabs {
  play(() => {
    Sample { planner, mailing, .. } = sample()
    tab = planner.open_tab("/mailings/{mailing}")
    tab.click("Download areas")
    close_mailing(planner, mailing)
    tab.visit("/mailings/{mailing}?tab=customers")
    tab.click("Download charges")
    tab.click("bo")
    tab.click("Download")

    files = tab.downloads()
    expect outline(files[0]) == [
      "March - areas (estimate).csv",
      "Area|Rate|Pieces|Customers|Pooling saves|Postage",
      "100|Shared|400|2|20.000|200.000",
      "303|Bulk alone|250|1|0.000|125.000",
      "606|Standard|199|2|0.000|139.300",
      "941|Pooled|200|2|40.000|100.000",
    ]
    expect outline(files[1]) == [
      "March - charges.csv",
      "Customer|Email|Pieces|Alone|Saves|Charge",
      "ann|ann@example.com|720|394.00|39.00|355.00",
      "bo|bo@example.com|329|230.30|21.00|209.30",
    ]
    expect outline(files[2]) == [
      "March - bo.csv",
      "Area|Rate|Pieces|Alone|Share of savings|Together",
      "100|Shared|100|70.000|5.000|65.000",
      "606|Standard|149|104.300|0.000|104.300",
      "941|Pooled|80|56.000|16.000|40.000",
    ]
  })
}
