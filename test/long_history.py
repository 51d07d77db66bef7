#!/usr/bin/env python3
"""Closes many full mailings on the built server, and checks that every query still answers."""
import re
from pathlib import Path

from support.server import admin, job_details, joined, open_mailing, plan_of, running_server

# Ann has all that one customer may in each mailing, and one copy of that many rows is more than the
# 256 MiB that a request may use. Three others fill up 25 of the mailings.
MAILINGS, FULL_MAILINGS, JOBS, AREAS = 100, 25, 25, 2_000


def every_query():
    sources = (Path(__file__).parent.parent / "src").glob("*.stet")
    return {f"{file.stem}/{name}" for file in sources for name in re.findall(r"export query (\w+)", file.read_text())}


def main():
    with running_server():
        planner, customer = admin(), joined("ann")
        others = [joined(name) for name in ("bo", "cy", "di")]
        for number in range(MAILINGS):
            mailing = open_mailing(planner)
            details = job_details(mailing, [1] * AREAS)
            jobs = [customer.call("jobs/add", details=details) for _ in range(JOBS)]
            if number >= MAILINGS - FULL_MAILINGS:
                for other in others * JOBS:
                    other.call("jobs/add", details=details)
            plan = plan_of(planner, mailing)
            planner.call("closing/close", seen=plan["review"])

        for_everyone = {
            "account/is_admin": {},
            "account/is_planner": {},
            "account/is_staff": {},
            "account/my_name": {},
            "jobs/mine": {},
            "jobs/one": {"id": jobs[0]},
            "mailings/list": {},
            "mailings/one": {"id": mailing},
            "overview/list": {},
            "planning/plan": {"mailing_id": mailing},
            "statements/mine": {"mailing_id": mailing},
        }
        for_planners = for_everyone | {
            "people/list": {},
            "statements/of_customer": {"mailing_id": mailing, "customer_id": plan["customers"][0]["id"]},
        }
        assert set(for_planners) == every_query(), "list each query above, with its arguments"
        for client, queries in (planner, for_planners), (customer, for_everyone):
            for query, arguments in queries.items():
                print(query, flush=True)
                client.call(query, **arguments)

        assert [job["pieces"] for job in customer.call("jobs/mine")] == [AREAS] * JOBS * MAILINGS


main()
