// Mailings whose areas are ZIP codes.
import calls { Edit }
import tasks
import server/scenarios { TestClient }
import ../share/areas { AreaKind, AreaText }
import ./account { joined, signed_in }
import ./jobs { add_job, change_job, job_details }
import ./mailings { change_mailing, march, open_mailing }
import ./main { play }

with scenarios

fn march_by(kind: AreaKind) -> mailings.Details {
  var details = march()
  details.terms.area_kind = kind
  details
}

// Returns the mailing's id.
pub fn open_mailing_by(planner: TestClient, kind: AreaKind) -> Text {
  planner.send(Server.mailings.add(march_by(kind)))
}

// ## Which jobs fit

test "a job with an area that doesn't fit isn't added, edited or moved in, but can be a draft" {
  play(() => {
    (kind, wanted) = each(
      (AreaKind.zip3, "a 3-digit ZIP mailing. Enter 3, 5 or 9 digits."),
      (AreaKind.zip5, "a 5-digit ZIP mailing. Enter 5 or 9 digits."),
    )

    (ann, mailing) = (joined("ann"), open_mailing_by(signed_in("admin"), kind))
    id = add_job(ann, "Flyers", mailing, [("94107", 1), (" 94110 - 1234", 1)])
    var misfits: List<AreaText> = ["21", "2134", "941071", "K1A"]
    if kind is :zip5 { misfits.push("941") }
    for area in misfits {
      message = "{area} doesn't fit {wanted}"
      expect add_job(ann, "Cards", mailing, [("94107", 1), (area, 1), ("7", 1)]) fails e
        and e.message == message
      expect change_job(ann, id, job => job.rows[1].area = area) fails e and e.message == message
      draft = add_job(ann, "Cards", none, [(area, 1)])
      expect change_job(ann, draft, job => job.mailing_id = mailing) fails e
        and e.message == message
    }

    expect ann.send(Server.jobs.mine()).count(job => job.mailing_title is not none) == 1
  })
}

test "a planner is told how many jobs wouldn't fit, and which is the oldest" {
  play(() => {
    (planner, ann, bo) = (signed_in("admin"), joined("ann"), joined("bo"))
    mailing = open_mailing(planner)
    _ = add_job(ann, "Draft", none, [("K1A", 1)])
    _ = add_job(ann, "Elsewhere", open_mailing(planner), [("K1A", 1)])
    _ = add_job(ann, "Flyers", mailing, [("941", 1)])
    _ = add_job(bo, "Notices", mailing, [("941", 1), ("K1A", 1), ("21", 1)])
    _ = add_job(ann, "Cards", mailing, [("2134", 1)])
    expect change_mailing(planner, mailing, it => it.terms.area_kind = :zip3) fails e
      and e.message
        == "2 jobs don't fit a 3-digit ZIP mailing, so nothing was saved. The oldest is “Notices”, from bo."
  })
}

test "of a new choice and a job that wouldn't fit it, which race, exactly one is taken" {
  play(() => {
    (planner, bo) = (signed_in("admin"), joined("bo"))
    mailing = open_mailing(planner)
    simulate(only: [], () => {
      statuses = tasks.map_index(2, i => {
        if i == 0 {
          planner.post_call(Server.mailings.update(mailing, Edit.of(march(), march_by(:zip5))))
            .status()
        } else {
          bo.post_call(Server.jobs.add(job_details("Late", mailing, [("941", 1)]))).status()
        }
      })

      is_changed = bo.send(Server.mailings.one(mailing)).details.terms.area_kind is :zip5
      expect statuses.map(status => status == 200) == [is_changed, not is_changed]
      expect bo.send(Server.jobs.mine()).is_empty() == is_changed
    })
  })
}
