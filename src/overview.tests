import test_tabs { css }
import server/scenarios
import ./account { joined }
import ./closing { close_mailing }
import ./jobs { add_job, version_of }
import ./mailings { open_mailing }
import ./main { play }
import ./statements { Sample, sample }

with scenarios

test "an open mailing shows a customer their own figures, and a planner everyone's" with test_tabs {
  play(() => {
    Sample { planner, ann, .. } = sample()
    tab = ann.open_tab("/")
    expect tab.texts(css(".comparison b")) == ["$394.00", "$355.00"]
    expect tab.texts(css(".envelope footer p"))
      == ["You save $39.00 so far, on 720 pieces", "You have no mail in this one."]

    office = planner.open_tab("/")
    expect office.texts(css(".comparison b")) == ["$624.30", "$564.30", "$7.00", "$7.00"]
    expect office.texts(css(".envelope footer p")) == [
      "Pooling saves $60.00 so far, on 1,049 pieces",
      "Pooling saves $0.00 so far, on 10 pieces",
    ]
  })
}

test "closed mailings are listed for those who had mail in them, with a total" with test_tabs {
  play(() => {
    Sample { planner, ann, bo, mailing, .. } = sample()
    april = open_mailing(planner, "April", mails_on: "2027-04-12")
    _ = (add_job(ann, "Cards", april, [("1", 150)]), add_job(bo, "Cards", april, [("1", 50)]))
    close_mailing(planner, april)
    close_mailing(planner, mailing)

    tab = ann.open_tab("/")
    expect tab.texts(css(".envelope h2")) == ["Overflow"]
    expect tab.texts(css("tbody tr")) == [
      "April Apr 12, 2027 150 $105.00 $30.00 $75.00",
      "March Mar 15, 2027 720 $394.00 $39.00 $355.00",
    ]
    expect tab.is_visible("Mailing together has saved $69.00 on 870 pieces.")
    expect planner.open_tab("/").is_visible("Mailing together has saved $100.00 on 1,249 pieces.")
    expect not joined("cy").open_tab("/").is_visible("Closed mailings")
  })
}

test "the soonest mailing comes first, and one whose date has passed stays open" with test_tabs {
  play(() => {
    Sample { planner, ann, .. } = sample()
    for date in ["2027-03-03", "2027-03-01", "2027-03-02"] {
      _ = open_mailing(planner, "{date}", mails_on: date)
    }

    scenarios.wait(24h)
    tab = ann.open_tab("/")
    expect tab.texts(css(".postmark small:last-child"))
      == ["overdue", "today", "tomorrow", "in 13 days", "in 13 days"]
    _ = add_job(ann, "Late", ann.send(Server.overview.list()).open[0].mailing.id, [("1", 1)])
  })
}

test "a customer is told at once that a job was sent back" with test_tabs {
  play(() => {
    Sample { planner, bo, bos_job, .. } = sample()
    tab = bo.open_tab("/")
    planner.send(Server.jobs.send_back(version_of(planner, bos_job), "Too heavy"))
    expect test_tabs.becomes_true(15s, () => tab.is_visible("Catalogs was sent back: Too heavy"))
  })
}
