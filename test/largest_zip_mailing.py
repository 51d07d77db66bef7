#!/usr/bin/env python3
"""Changes a full mailing's choice of areas on the built server, until all of its mail is in one area."""
import urllib.error
from decimal import Decimal

from support.browser import open_tab
from support.server import add_job, admin, change_terms, joined, open_mailing, plan_of, running_server

CUSTOMERS, JOBS, AREAS, PIECES = 4, 100, 2_000, 1_000_000
ALL_PIECES, STANDARD, BULK = JOBS * AREAS * PIECES, Decimal("100"), Decimal("59.301")


def main():
    with running_server():
        planner, customers = admin(), [joined(f"customer{c}") for c in range(CUSTOMERS)]
        mailing = open_mailing(planner, ALL_PIECES, STANDARD, BULK)
        for job in range(JOBS):
            areas = [f"941{job * AREAS + row:06}" for row in range(AREAS - 1)] + ["941"]
            add_job(customers[job % CUSTOMERS], mailing, [PIECES] * AREAS, areas)

        try:
            change_terms(planner, mailing, area_kind="zip5")
            raise AssertionError("a 5-digit mailing took 941")
        except urllib.error.HTTPError as refusal:
            assert b"100 jobs don't fit" in (body := refusal.read()), body

        change_terms(planner, mailing, area_kind="zip3")

    with running_server():
        plan = plan_of(planner, mailing)
        assert [(area["area"], area["pieces"]) for area in plan["areas"]] == [("941", ALL_PIECES)]
        planner.call("closing/close", seen=plan["review"])
        theirs = ALL_PIECES // CUSTOMERS
        for customer in customers:
            figures = customer.call("statements/mine", mailing_id=mailing)["figures"]
            assert figures == {"pieces": theirs, "alone": theirs * STANDARD, "together": theirs * BULK}

        # In tenths of a cent, that area's postage is more than a JavaScript number holds exactly.
        with open_tab(planner) as tab:
            tab.visit(f"/mailings/{mailing}")
            tab.wait_until(f"document.querySelector('tbody')?.innerText.includes('${ALL_PIECES * BULK:,.2f}')")


main()
