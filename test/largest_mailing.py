#!/usr/bin/env python3
"""Fills a mailing to its limit on the built server, closes it, and checks it after a restart."""
import urllib.error
from decimal import ROUND_UP, Decimal

from support.server import add_job, admin, joined, open_mailing, plan_of, running_server

CUSTOMERS, AREAS = 100, 2_000
THRESHOLD, STANDARD, BULK = 900_000, Decimal("100"), Decimal("59.301")


def pieces(customer, area):
    """The lots range from tiny to the largest allowed, so that areas come out in different ways."""
    most = [10, 30_000, 1_000_000][area % 3]
    return most - (customer * 7_919 + area * 104_729) % most


def postage(counts):
    exact = sum(count * (BULK if count >= THRESHOLD else STANDARD) for count in counts)
    return exact.quantize(Decimal("0.01"), ROUND_UP)


def check_plan(planner, mailing):
    plan = plan_of(planner, mailing)
    combined = postage(sum(pieces(c, area) for c in range(CUSTOMERS)) for area in range(AREAS))
    bills = {customer["name"]: customer["figures"] for customer in plan["customers"]}
    assert plan["figures"]["together"] == combined == sum(bill["together"] for bill in bills.values())
    for c in range(CUSTOMERS):
        bill = bills[f"customer{c}"]
        assert 0 <= bill["together"] < bill["alone"] == postage(pieces(c, area) for area in range(AREAS))
    return plan


def main():
    with running_server():
        planner = admin()
        mailing = open_mailing(planner, THRESHOLD, STANDARD, BULK)
        for c in range(CUSTOMERS):
            add_job(joined(f"customer{c}"), mailing, [pieces(c, area) for area in range(AREAS)])

        try:
            add_job(planner, mailing, [1])
            raise AssertionError("a full mailing took another job")
        except urllib.error.HTTPError as refusal:
            assert b"That mailing is full" in refusal.read()

        estimate = check_plan(planner, mailing)
        planner.call("closing/close", seen=estimate["review"])

    with running_server():
        assert check_plan(planner, mailing) == estimate


main()
