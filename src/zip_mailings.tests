// Mailings whose areas are ZIP codes.
import calls { Edit }
import test_tabs { becomes_true, css }
import server/scenarios
import ../share/areas { AreaKind, AreaText, Pieces }
import ../share/postage { Terms }
import ./account { joined, signed_in }
import ./closing { close_mailing, review }
import ./jobs { add_job, change_job, job_details, version_of }
import ./mailings { change_mailing, march, open_mailing, terms_by }
import ./main { play, race }
import ./planning { plan_of }
import ./statements { Sample, lines, pays }

with scenarios

// A 3-digit mailing, in which 941 is written in three ways.
fn zip_sample() -> Sample {
  (planner, ann, bo) = (signed_in("admin"), joined("ann"), joined("bo"))
  mailing = open_mailing(planner, terms: terms_by(:zip3))
  _ = add_job(ann, "Flyers", mailing, [("94107", 70), ("94110-1234", 50)])
  bos_job = add_job(bo, "Catalogs", mailing, [("941", 80)])
  Sample { planner, ann, bo, mailing, bos_job }
}

// ## Which jobs fit

test "a job with an area that doesn't fit isn't added, edited or moved in, but can be a draft" {
  play(() => {
    (kind, wanted) = each(
      (AreaKind.zip3, "a 3-digit ZIP mailing. Enter 3, 5 or 9 digits."),
      (AreaKind.zip5, "a 5-digit ZIP mailing. Enter 5 or 9 digits."),
    )

    (ann, mailing) = (joined("ann"), open_mailing(signed_in("admin"), terms: terms_by(kind)))
    id = add_job(ann, "Flyers", mailing, [("94107", 1), (" 94110 - 1234", 1)])
    var misfits: List<AreaText> = ["21", "2134", "941071", "K1A"]
    if kind is :zip5 { misfits.push("941") }
    for area in misfits {
      message = "{area} doesn't fit {wanted}"
      expect add_job(ann, "Cards", mailing, [("94107", 1), (area, 1), ("7", 1)]) fails e
        and e.message == message
      expect change_job(ann, id, job => job.rows[1].area = area) fails e and e.message == message
      draft = add_job(ann, "Cards", none, [(area, 1)])
      expect change_job(ann, draft, job => job.mailing_id = mailing) fails e
        and e.message == message
    }

    expect ann.send(Server.jobs.mine()).count(job => job.mailing_title is not none) == 1
  })
}

test "a planner is told how many jobs wouldn't fit, and which is the oldest" {
  play(() => {
    (planner, ann, bo) = (signed_in("admin"), joined("ann"), joined("bo"))
    mailing = open_mailing(planner)
    _ = add_job(ann, "Draft", none, [("K1A", 1)])
    _ = add_job(ann, "Elsewhere", open_mailing(planner), [("K1A", 1)])
    _ = add_job(ann, "Flyers", mailing, [("941", 1)])
    _ = add_job(bo, "Notices", mailing, [("941", 1), ("K1A", 1), ("21", 1)])
    _ = add_job(ann, "Cards", mailing, [("2134", 1)])
    expect change_mailing(planner, mailing, it => it.terms.area_kind = :zip3) fails e
      and e.message
        == "2 jobs don't fit a 3-digit ZIP mailing, so nothing was saved. The oldest is “Notices”, from bo."
  })
}

test "of a new choice and a job that wouldn't fit it, which race, exactly one is taken" {
  play(() => {
    (planner, bo) = (signed_in("admin"), joined("bo"))
    mailing = open_mailing(planner)
    change = Edit.of(march(), march(terms_by(:zip5)))
    simulate(only: [], () => {
      taken = race(
        () => planner.post_call(Server.mailings.update(mailing, change)),
        () => bo.post_call(Server.jobs.add(job_details("Late", mailing, [("941", 1)]))),
      )

      is_changed = bo.send(Server.mailings.one(mailing)).details.terms.area_kind is :zip5
      expect taken == [is_changed, not is_changed]
      expect bo.send(Server.jobs.mine()).is_empty() == is_changed
    })
  })
}

// ## Charges

test "three, five and nine digits pool in a 3-digit mailing, and a job keeps its own areas" {
  play(() => {
    Sample { planner, ann, bo, mailing, .. } = zip_sample()
    plan = plan_of(planner, mailing)
    expect plan.areas.map(it => "{it.area} {it.outcome.label}") == ["941 Pooled"]
    expect pays(ann, mailing) == (60, 84) and pays(bo, mailing) == (40, 56)
    expect lines(ann, mailing) == ["941 Pooled 120"]
    expect ann.send(Server.jobs.one(plan.jobs[0].version.id)).details.rows
        .map(row => Text(row.area))
      == ["94107", "941101234"]
  })
}

test "a ZIP's leading zero is one of its three digits" {
  play(() => {
    (ann, bo, mailing) =
      (joined("ann"), joined("bo"), open_mailing(signed_in("admin"), terms: terms_by(:zip3)))
    _ = add_job(ann, "Flyers", mailing, [("021", 100)])
    _ = add_job(bo, "Catalogs", mailing, [("02134", 100)])
    for customer in [ann, bo] {
      expect lines(customer, mailing) == ["021 Pooled 100"] and pays(customer, mailing) == (50, 70)
    }
  })
}

test "a new choice moves the estimates, and stops a closing that didn't see it" {
  play(() => {
    (planner, ann, bo) = (signed_in("admin"), joined("ann"), joined("bo"))
    mailing = open_mailing(planner, terms: terms_by(:zip5))
    _ = add_job(ann, "Flyers", mailing, [("94107", 150), ("94110", 150)])
    _ = add_job(bo, "Catalogs", mailing, [("94107-1234", 100)])
    expect pays(ann, mailing) == (180, 210) and pays(bo, mailing) == (50, 70)

    stale = review(planner, mailing)
    change_mailing(planner, mailing, it => it.terms.area_kind = :zip3)
    expect lines(ann, mailing) == ["941 Shared 300"]
    expect pays(ann, mailing) == (135, 150) and pays(bo, mailing) == (65, 70)
    expect planner.send(Server.closing.close(stale)) fails e and e.code == "changed_elsewhere"
  })
}

test "a job that wouldn't fit stops the whole edit, until it's sent back" {
  play(() => {
    Sample { planner, ann, bo, mailing, bos_job } = zip_sample()
    terms = Terms { ..terms_by(:zip5), threshold: 100 }
    expect change_mailing(planner, mailing, it => it.terms = terms) fails e
      and e.message
        == "1 job doesn't fit a 5-digit ZIP mailing, so nothing was saved. It's “Catalogs”, from bo."
    expect planner.send(Server.mailings.one(mailing)).details == march(terms_by(:zip3))

    planner.send(Server.jobs.send_back(version_of(planner, bos_job), "Use five digits"))
    change_mailing(planner, mailing, it => it.terms = terms)
    expect change_job(bo, bos_job, job => job.mailing_id = mailing) fails e
      and e.message.starts_with("941 doesn't fit")

    close_mailing(planner, mailing)
    expect change_mailing(planner, mailing, it => it.terms.area_kind = :zip3) fails e
      and e.message == "This mailing has already been closed."
    expect lines(ann, mailing) == ["94107 Standard 70", "94110 Standard 50"]
    expect pays(ann, mailing) == (84, 84)
  })
}

// Each is written out by hand, so that the test below doesn't share the code that shortens it.
table Zip    | written: Str | five: Str | three: Str {
  soma       | "94107"      | "94107"   | "941"
  soma_block | "94107-1234" | "94107"   | "941"
  mission    | "94110 1234" | "94110"   | "941"
  sacramento | "942031234"  | "94203"   | "942"
  allston    | "02134"      | "02134"   | "021"
}

type FewPieces = Int where 1 <= it <= 12
type DrawnJob { is_anns: Bool, counts: Map<Zip, FewPieces> }
type DrawnJobs = List<DrawnJob> where it.size <= 5

test "a ZIP mailing costs what it would had everyone written only its digits" (
  drawn: DrawnJobs,
  is_by_three: Bool,
) {
  set_time_limit(3m)
  play(() => {
    (planner, ann, bo) = (signed_in("admin"), joined("ann"), joined("bo"))
    terms = Terms { threshold: 10, standard_rate: 0.784, bulk_rate: 0.593 }
    area_kind: AreaKind = if is_by_three { :zip3 } else { :zip5 }
    plain = open_mailing(planner, terms: terms)
    by_zip = open_mailing(planner, terms: Terms { ..terms, area_kind })

    for job in drawn {
      if job.counts.is_empty() { continue }
      var shortened = Map<Text, Int>()
      for zip, pieces in job.counts {
        shortened.get_or_insert(if is_by_three { zip.three } else { zip.five }, 0) += pieces
      }

      customer = if job.is_anns { ann } else { bo }
      _ = add_job(
        customer,
        "Job",
        by_zip,
        job.counts.map((zip, pieces) => (AreaText(zip.written), Pieces(pieces))),
      )
      _ = add_job(
        customer,
        "Job",
        plain,
        shortened.map((area, pieces) => (AreaText(area), Pieces(pieces))),
      )
    }

    (found, wanted) = (plan_of(planner, by_zip), plan_of(planner, plain))
    expect (found.figures, found.areas, found.customers)
      == (wanted.figures, wanted.areas, wanted.customers)
    for customer in [ann, bo] {
      expect customer.send(Server.statements.mine(by_zip)).lines
        == customer.send(Server.statements.mine(plain)).lines
    }
  })
}

// ## Through the page

test "a planner opens a ZIP mailing, and the choice is shown wherever the threshold is"
    with test_tabs {
  play(() => {
    office = signed_in("admin").open_tab("/mailings/new")
    office.type("Name", "March")
    office.type("Mailing date", "2027-03-15")
    office.type("Threshold", "200")
    office.type("Standard rate", "0.70")
    office.type("Bulk rate", "0.50")
    office.type("Areas", "5-digit ZIP")
    office.click("Open the mailing")

    terms: List<Text> = ["200 pieces", "$0.700", "$0.500", "5-digit ZIP"]
    tab = joined("ann").open_tab("/")
    expect office.texts(css(".terms dd")) == terms and tab.texts(css(".terms dd")) == terms
    for link in ["March", "Add a job"] {
      tab.click(link)
      expect tab.texts(css(".terms dd")) == terms
    }
  })
}

test "a statement, the plan and their downloads show the mailing's areas" with test_tabs {
  play(() => {
    Sample { planner, ann, mailing, .. } = zip_sample()
    (tab, office) = (ann.open_tab("/mailings/{mailing}"), planner.open_tab("/mailings/{mailing}"))
    expect tab.texts(css("tbody tr")) == ["941 Pooled 120 $84.000 $24.000 $60.000", "Flyers 2 120"]
    expect office.texts(css("tbody tr")) == ["941 Pooled 200 2 $40.000 $100.000"]

    tab.click("Download")
    office.click("Download areas")
    expect planning.outline(tab.downloads()[0])[2..] == ["941|Pooled|120|84.000|24.000|60.000"]
    expect planning.outline(office.downloads()[0])[2..] == ["941|Pooled|200|2|40.000|100.000"]
  })
}

test "the forms say what doesn't fit, and a new choice moves a statement that's open"
    with test_tabs {
  play(() => {
    Sample { planner, ann, bo, mailing, bos_job } = zip_sample()
    form = bo.open_tab("/jobs/{bos_job}/edit")
    form.click("Add an area")
    form.type("Area 2", "21")
    form.type("Pieces 2", "5")
    form.click("Save job")
    expect form.texts(css(".field-error"))
      == ["21 doesn't fit a 3-digit ZIP mailing. Enter 3, 5 or 9 digits."]
    expect form.is_focused("Area 2")

    (tab, office) =
      (ann.open_tab("/mailings/{mailing}"), planner.open_tab("/mailings/{mailing}/edit"))
    office.type("Areas", "5-digit ZIP")
    office.click("Save")
    expect office.has_text(css(".field-error"), "1 job doesn't fit") and office.is_focused("Areas")
    office.type("Areas", "As written")
    office.click("Save")
    expect becomes_true(15s, () => tab.texts(css(".comparison b")) == ["$84.00", "$84.00"])
  })
}
