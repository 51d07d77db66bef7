#!/usr/bin/env python3
"""Changes a full mailing's choice of areas on the built server, until all of its mail is in one area."""
import time
import urllib.error
from decimal import Decimal

from support.browser import open_tab
from support.server import admin, joined, open_mailing, running_server

CUSTOMERS, JOBS, AREAS, PIECES = 4, 100, 2_000, 1_000_000
ALL_PIECES, STANDARD, BULK = JOBS * AREAS * PIECES, Decimal("100"), Decimal("59.301")


def choose(planner, mailing, area_kind):
    before = planner.call("mailings/one", id=mailing)["details"]
    after = before | {"terms": before["terms"] | {"area_kind": area_kind}}
    started = time.monotonic()
    try:
        planner.call("mailings/update", id=mailing, change={"was": before, "now": after})
    finally:
        print(f"Choosing {area_kind} took {time.monotonic() - started:.2f} s.")


def main():
    with running_server():
        planner, customers = admin(), [joined(f"customer{c}") for c in range(CUSTOMERS)]
        mailing = open_mailing(planner, ALL_PIECES, STANDARD, BULK)
        for job in range(JOBS):
            areas = [f"941{job * AREAS + row:06}" for row in range(AREAS - 1)] + ["941"]
            rows = [{"id": i, "area": area, "pieces": PIECES} for i, area in enumerate(areas)]
            customers[job % CUSTOMERS].call("jobs/add", details={"title": "Flyers", "mailing_id": mailing, "rows": rows})

        try:
            choose(planner, mailing, "zip5")
            raise AssertionError("a 5-digit mailing took 941")
        except urllib.error.HTTPError as refusal:
            assert b"100 jobs don't fit" in (body := refusal.read()), body

        choose(planner, mailing, "zip3")

    with running_server():
        plan = planner.call("planning/plan", mailing_id=mailing)
        assert [(area["area"], area["pieces"]) for area in plan["areas"]] == [("941", ALL_PIECES)]
        planner.call("closing/close", seen=plan["review"])
        theirs = ALL_PIECES // CUSTOMERS
        for customer in customers:
            figures = customer.call("statements/mine", mailing_id=mailing)["figures"]
            assert figures == {"pieces": theirs, "alone": theirs * STANDARD, "together": theirs * BULK}

        # In tenths of a cent, that area's postage is more than a JavaScript number holds exactly.
        with open_tab(planner) as tab:
            tab.visit(f"/mailings/{mailing}")
            tab.wait_until(f"document.querySelector('tbody')?.innerText.includes('${ALL_PIECES * BULK:,.2f}')")


main()
