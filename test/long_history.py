#!/usr/bin/env python3
"""Closes many full mailings on the built server, and checks that their customer's jobs still load."""
from support.server import add_job, admin, joined, open_mailing, running_server

MAILINGS, JOBS, AREAS = 13, 100, 2_000


def main():
    with running_server():
        planner, customer = admin(), joined("ann")
        for _ in range(MAILINGS):
            mailing = open_mailing(planner)
            for _ in range(JOBS):
                add_job(customer, mailing, [1] * AREAS)
            planner.call("closing/close", seen=planner.call("planning/plan", mailing_id=mailing)["review"])

        assert [job["pieces"] for job in customer.call("jobs/mine")] == [AREAS] * JOBS * MAILINGS


main()
