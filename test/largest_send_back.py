#!/usr/bin/env python3
"""Sends back the most that a customer may have in a mailing on the built server, and checks it after a restart."""
from support.server import add_job, admin, joined, open_mailing, plan_of, running_server

JOBS, AREAS = 200, 250
REASON = "📮" * 500


def main():
    with running_server():
        planner, ann, eve = admin(), joined("ann"), joined("eve")
        mailing = open_mailing(planner)
        for _ in range(JOBS):
            add_job(eve, mailing, [1_000_000] * AREAS)
        eves_id = plan_of(planner, mailing)["customers"][0]["id"]
        anns_job = add_job(ann, mailing, [120])

        whose = {"mailing_id": mailing, "customer_id": eves_id}
        versions = [job["version"] for job in planner.call("statements/of_customer", **whose)["jobs"]]
        planner.call("jobs/send_back_all", seen=whose | {"jobs": versions}, reason=REASON)

    with running_server():
        assert [job["version"]["id"] for job in plan_of(planner, mailing)["jobs"]] == [anns_job]
        drafts = [(job["area_count"], job["sent_back_because"]) for job in eve.call("jobs/mine")]
        assert drafts == [(AREAS, REASON)] * JOBS


main()
