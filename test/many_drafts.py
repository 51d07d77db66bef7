#!/usr/bin/env python3
"""Has strangers save all the drafts that they can on a small server, and checks that others can still work."""
import urllib.error

from support.server import add_job, admin, job_details, joined, open_mailing, plan_of, running_server

AREAS = 2_000


def save_until_refused(client):
    """Returns the number of drafts that were saved, and the refusal."""
    details = job_details(None, [1] * AREAS)
    for saved in range(5_000):
        try:
            client.call("jobs/add", details=details)
        except urllib.error.HTTPError as refusal:
            return saved, refusal.read()
    raise AssertionError("no draft was refused")


def main():
    with running_server(STET_MEMORY="256M"):
        planner, customer, strangers = admin(), joined("ann"), [joined("bo"), joined("cy")]
        mailing = open_mailing(planner)
        outcomes = [save_until_refused(stranger) for stranger in strangers]
        for saved, refusal in outcomes:
            assert saved * AREAS == 200_000 and b"Your drafts are full" in refusal, (saved, refusal)

        add_job(customer, mailing, [1] * AREAS)
        planner.call("closing/close", seen=plan_of(planner, mailing)["review"])


main()
