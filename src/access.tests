import calls { Seen }
import server/access_test { Customer }
import server/request_search
import server/scenarios { anonymous }
import server/two_worlds
import ./account { joined, signed_in }
import ./closing { close_mailing }
import ./jobs { add_job, change_job, job_details, jobs_seen }
import ./mailings { open_mailing }
import ./main { play }
import ./people { id_of, invited }

// This fails if a user can see or change what's another's, or use what's only for staff. It finds
// each export by itself, and what's meant for everyone is listed here.
test "each route keeps users apart" with scenarios {
  set_time_limit(5m)
  access_test.run(play, set_up_users, [
    :shared("/_calls/account/join"),
    :shared("/_calls/reset/*"),
    :shared("/_calls/mailings/list"),
    :shared("/_calls/mailings/one"),
    :shared_reply("/_calls/overview/list"),
    :shared_input("/_calls/planning/plan", "mailing_id"),
    :shared_input("/_calls/statements/mine", "mailing_id"),
    :shared_input("/_calls/jobs/*", "mailing_id"),
  ])
}

// The test above lets a `:shared` route send anything. This one plays a scene twice, changing only
// a secret, and fails if any route then sends an outsider something different.
test "only a planner can tell what a customer's email address is" with scenarios {
  set_time_limit(5m)
  two_worlds.run(play, worlds => {
    (admin, (bo, _)) = (signed_in("admin"), invited("bo"))
    _ = worlds.secretly_either(
      owner: admin,
      outsiders: [bo, anonymous()],
      () => admin.post_call(Server.people.invite("Ann", "ann@example.com", :customer)),
      () => admin.post_call(Server.people.invite("Ann", "amy@example.com", :customer)),
    )
  })
}

test "not even an admin can tell what's in a customer's draft" with scenarios {
  set_time_limit(5m)
  two_worlds.run(play, worlds => {
    (admin, ann, bo) = (signed_in("admin"), joined("ann"), joined("bo"))
    _ = add_job(ann, "Flyers", open_mailing(admin), [("941", 120)])
    _ = worlds.secretly_either(
      owner: ann,
      outsiders: [admin, bo],
      () => ann.post_call(Server.jobs.add(job_details("Cards", none, [("941", 80)]))),
      () => ann.post_call(Server.jobs.add(job_details("Notices", none, [("100", 5), ("606", 7)]))),
    )

    // two_worlds doesn't find an edit's arguments by itself.
    for outsider in [admin, bo] {
      id = add_job(outsider, "Catalogs", none, [("941", 1)])
      change_job(outsider, id, job => job.rows[0].area = "606")
    }
  })
}

// This sends thousands of made-up requests, and fails if one breaks a rule or gets a 500.
test "no request breaks a rule" (seed: request_search.Seed) with scenarios {
  set_time_limit(5m)
  request_search.run(play, seed, set_up_search)
}

// The search doesn't find these calls' working arguments by itself, so this shows it one of each.
fn set_up_search(name: Str) -> Customer {
  (users, admin) = (set_up_users(name), signed_in("admin"))
  mistake = admin.send(Server.mailings.one(open_mailing(admin, "Mistake")))
  admin.send(Server.mailings.delete(Seen.of(mistake)))
  admin.send(Server.people.invite("new-{name}", "new-{name}@example.com", :customer))
  admin.send(Server.people.invite("wrong-{name}", "wrong-{name}@example.com", :customer))
  admin.send(Server.people.withdraw(id_of(admin, "wrong-{name}")))
  admin.send(Server.people.set_role(id_of(admin, "old-{name}"), :planner))
  crowded = open_mailing(admin, "Crowded")
  _ = add_job(users.people[0], "{name}'s cards", crowded, [("941", 1)])
  admin.send(Server.jobs.send_back_all(jobs_seen(admin, crowded, name), "Too heavy"))
  users
}

// List what a lower role may use after `except`, so that a route that's added later is refused too.
const only_for_admins = """
  /_calls/people/* except /_calls/people/list /_calls/people/invite /_calls/people/withdraw
  /_calls/people/set_disabled
  """

// This is called for each of two users, on one server. If the test can't make an export work, it
// prints a line to add here, and a release waits for that.
fn set_up_users(name: Str) -> Customer {
  (user, signed_out, admin) = (joined(name), joined("old-{name}"), signed_in("admin"))
  expect signed_out.post("/_calls/sign_out", "").status() == 204
  ((clerk, _), (leaver, leaver_id)) =
    (invited("clerk-{name}", :planner), invited("left-{name}", :planner))
  mailing = open_mailing(admin)
  flyers = add_job(user, "{name}'s flyers", mailing, [("941", 120)])
  change_job(user, flyers, job => job.rows[0].pieces = 80)
  _ = open_mailing(admin, "Empty")
  _ = add_job(leaver, "left-{name}'s cards", none, [("100", 5)])
  closed = open_mailing(admin)
  _ = add_job(user, "{name}'s letters", closed, [("941", 200)])
  close_mailing(admin, closed)
  Customer {
    people: [user],
    staff: [copy admin, copy clerk],  // They may see every user's data.
    staff_only: [
      "/_calls/people/*",
      "/_calls/closing/close",
      "/_calls/jobs/send_back",
      "/_calls/jobs/send_back_all",
      "/_calls/mailings/* except /_calls/mailings/list /_calls/mailings/one",
      "/_calls/statements/of_customer",
    ],
    refused: [(signed_out, "/_calls/account/my_name"), (clerk, only_for_admins)],
    leavers: [(leaver, admin.new_call(Server.people.set_disabled(leaver_id, true)))],
  }
}
