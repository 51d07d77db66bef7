// Mailings that top up their near misses.
import calls { Edit }
import test_tabs { becomes_true, css }
import server/scenarios { kill, start }
import ../share/areas { AreaText, Pieces }
import ../share/postage { Terms }
import ./account { joined, signed_in }
import ./closing { close_mailing, review }
import ./jobs { add_job, change_job }
import ./mailings { march, open_mailing, set_topping_up, usual_terms }
import ./main { play, race }
import ./planning { plan_of }
import ./statements { Sample, lines, pays }

with scenarios

const topping_up = Terms { ..usual_terms, tops_up_near_misses: true }

// In this mailing 941 is 40 pieces short, and topping up is still off.
fn near_miss() -> Sample {
  (planner, ann, bo) = (signed_in("admin"), joined("ann"), joined("bo"))
  mailing = open_mailing(planner)
  _ = add_job(ann, "Flyers", mailing, [("941", 120)])
  bos_job = add_job(bo, "Catalogs", mailing, [("941", 40)])
  Sample { planner, ann, bo, mailing, bos_job }
}

// ## Charges

test "an area goes from standard to topped up to pooled as its pieces grow" {
  play(() => {
    (ann, bo) = (joined("ann"), joined("bo"))
    mailing = open_mailing(signed_in("admin"), terms: topping_up)
    _ = add_job(ann, "Flyers", mailing, [("941", 90)])
    id = add_job(bo, "Catalogs", mailing, [("941", 59)])
    expect lines(ann, mailing) == ["941 Standard 90"]
    expect pays(ann, mailing) == (63, 63) and pays(bo, mailing) == (41.30, 41.30)

    change_job(bo, id, job => job.rows[0].pieces = 60)
    expect lines(ann, mailing) == ["941 Topped up 90"]
    expect pays(ann, mailing) == (60, 63) and pays(bo, mailing) == (40, 42)

    change_job(bo, id, job => job.rows[0].pieces = 110)
    expect lines(ann, mailing) == ["941 Pooled 90"]
    expect pays(ann, mailing) == (45, 63) and pays(bo, mailing) == (55, 77)
  })
}

test "every near miss is topped up, even with one customer, and only real pieces are counted" {
  play(() => {
    (ann, mailing) = (joined("ann"), open_mailing(signed_in("admin"), terms: topping_up))
    _ = add_job(ann, "Flyers", mailing, List.filled_by(5, i => (AreaText("A{i}"), Pieces(180))))
    expect lines(ann, mailing) == List.filled_by(5, i => "A{i} Topped up 180")
    expect ann.send(Server.statements.mine(mailing)).figures?.pieces == 900
    expect pays(ann, mailing) == (500, 630)
  })
}

test "a ZIP mailing tops up by its areas' digits" {
  play(() => {
    (ann, bo) = (joined("ann"), joined("bo"))
    mailing = open_mailing(signed_in("admin"), terms: Terms { ..topping_up, area_kind: :zip3 })
    _ = add_job(ann, "Flyers", mailing, [("94107", 100), ("02134", 300)])
    _ = add_job(bo, "Catalogs", mailing, [("94110", 60), ("021", 100)])
    expect lines(ann, mailing) == ["021 Shared 300", "941 Topped up 100"]
    expect pays(ann, mailing) == (197.50, 220) and pays(bo, mailing) == (102.50, 112)
  })
}

test "a quarter of the threshold isn't rounded up" {
  play(() => {
    (planner, ann) = (signed_in("admin"), joined("ann"))
    mailing = open_mailing(planner, terms: Terms { ..topping_up, threshold: 150 })
    _ = add_job(ann, "Flyers", mailing, [("941", 113), ("606", 112)])
    expect plan_of(planner, mailing).areas.map(it => "{it.area} {it.outcome.label} {it.postage}")
      == ["941 Topped up 75.000", "606 Standard 78.400"]
    expect pays(ann, mailing) == (153.40, 157.50)
  })
}

// ## Closing

test "a planner only closes the setting that they reviewed, and it then lasts" {
  play(() => {
    Sample { planner, ann, bo, mailing, .. } = near_miss()
    stale = review(planner, mailing)
    set_topping_up(planner, mailing, true)
    expect planner.send(Server.closing.close(stale)) fails e and e.code == "changed_elsewhere"

    close_mailing(planner, mailing)
    expect set_topping_up(planner, mailing, false) fails e
      and e.message == "This mailing has already been closed."
    kill()
    start([])
    expect pays(ann, mailing) == (75, 84) and pays(bo, mailing) == (25, 28)
    expect lines(ann, mailing) == ["941 Topped up 120"]
    expect plan_of(planner, mailing).areas.map(it => "{it.outcome.label} {it.postage}")
      == ["Topped up 100.000"]
  })
}

test "of a closing and turning topping up on, which race, exactly one is taken" {
  play(() => {
    Sample { planner, ann, mailing, .. } = near_miss()
    seen = review(planner, mailing)
    change = Edit.of(march(), march(topping_up))
    simulate(only: [], () => {
      taken = race(
        () => planner.post_call(Server.closing.close(seen)),
        () => planner.post_call(Server.mailings.update(mailing, change)),
      )

      is_closed = ann.send(Server.mailings.one(mailing)).closed_at is not none
      expect taken == [is_closed, not is_closed]
      expect pays(ann, mailing).0 == if is_closed { 84 } else { 75 }
    })
  })
}

// ## Through the page

test "the plan, a statement and their downloads show a topped-up area" with test_tabs {
  play(() => {
    Sample { planner, ann, bo, mailing, .. } = near_miss()
    expect pays(ann, mailing) == (84, 84) and pays(bo, mailing) == (28, 28)
    office = planner.open_tab("/mailings/{mailing}")
    expect office.texts(css(".near-misses b")) == ["941"]

    set_topping_up(planner, mailing, true)
    office.reload()
    expect not office.is_visible("Nearly at the bulk rate")
    expect office.texts(css("tbody tr")) == ["941 Topped up 160 2 $12.000 $100.000"]
    expect office.texts(css(".comparison b")) == ["$112.00", "$100.00"]
    expect office.texts(css(".stats dd")) == ["160", "160", "0 of 1"]
    expect pays(ann, mailing) == (75, 84) and pays(bo, mailing) == (25, 28)

    tab = ann.open_tab("/mailings/{mailing}")
    expect tab.texts(css("tbody tr"))[0] == "941 Topped up 120 $84.000 $9.000 $75.000"
    for shown in [office, tab] {
      expect shown.texts(css(".outcome-key dt")) == ["Topped up"]
      expect shown.has_text(css(".outcome-key dd"), "Paying for the few missing pieces")
    }

    office.click("Download areas")
    tab.click("Download")
    expect planning.outline(office.downloads()[0])[2..] == ["941|Topped up|160|2|12.000|100.000"]
    expect planning.outline(tab.downloads()[0])[2..] == ["941|Topped up|120|84.000|9.000|75.000"]
  })
}

// At this bulk rate the threshold's 200 pieces cost $112, as 160 do at the standard rate.
test "a near miss that would cost more topped up stays standard, and is still pointed out"
    with test_tabs {
  play(() => {
    (planner, ann) = (signed_in("admin"), joined("ann"))
    mailing = open_mailing(planner, terms: Terms { ..topping_up, bulk_rate: 0.56 })
    _ = add_job(ann, "Flyers", mailing, [("100", 190), ("606", 160), ("941", 159)])
    office = planner.open_tab("/mailings/{mailing}")
    expect office.texts(css("tbody tr")) == [
      "100 Topped up 190 1 $21.000 $112.000",
      "606 Topped up 160 1 $0.000 $112.000",
      "941 Standard 159 1 $0.000 $111.300",
    ]
    expect office.texts(css(".near-misses b")) == ["941"]
    expect pays(ann, mailing) == (335.30, 356.30)
  })
}

test "a new mailing only tops up if that's ticked, which is then shown wherever the threshold is"
    with test_tabs {
  play(() => {
    office = signed_in("admin").open_tab("/mailings/new")
    office.type("Name", "March")
    office.type("Mailing date", "2027-03-15")
    office.type("Threshold", "200")
    office.type("Standard rate", "0.70")
    office.type("Bulk rate", "0.50")
    expect not office.is_checked("Top up near misses")

    var terms: List<Text> = ["200 pieces", "$0.700", "$0.500", "As written"]
    if each(false, true) {
      office.click("Top up near misses")
      terms.push("On")
    }

    office.click("Open the mailing")
    tab = joined("ann").open_tab("/")
    expect office.texts(css(".terms dd")) == terms and tab.texts(css(".terms dd")) == terms
    for link in ["March", "Add a job"] {
      tab.click(link)
      expect tab.texts(css(".terms dd")) == terms
    }
  })
}

test "a planner turns topping up on and off, and a statement that's open follows" with test_tabs {
  play(() => {
    Sample { planner, ann, mailing, .. } = near_miss()
    (tab, office) = (ann.open_tab("/mailings/{mailing}"), planner.open_tab("/mailings/{mailing}"))
    for (was_on, charge) in [(false, "$75.00"), (true, "$84.00")] {
      office.click("Edit")
      expect office.is_checked("Top up near misses") == was_on
      office.click("Top up near misses")
      office.click("Save")
      expect office.is_visible("Nearly at the bulk rate") == was_on
      expect becomes_true(15s, () => tab.texts(css(".comparison b")) == ["$84.00", charge])
      expect tab.has_text(css(".terms"), "Top up near misses") == not was_on
    }
  })
}
