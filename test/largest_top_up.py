#!/usr/bin/env python3
"""Turns on topping up in a full mailing on the built server, closes it, and checks it after a restart."""
from decimal import ROUND_UP, Decimal

from support.server import add_job, admin, change_terms, joined, open_mailing, plan_of, running_server

CUSTOMERS, AREAS, AREAS_IN_JOB = 4, 50_000, 2_000
THRESHOLD, STANDARD, BULK = 3_900_001, Decimal("100"), Decimal("80.001")


def pieces(customer, area):
    """Most areas are near misses, though some of those would cost more topped up."""
    return 1_000_000 - (customer * 7_919 + area * 104_729) % 300_000


def expected(total):
    if total >= THRESHOLD:
        return "pooled", total * BULK
    if total >= 0.75 * THRESHOLD and THRESHOLD * BULK <= total * STANDARD:
        return "topped_up", THRESHOLD * BULK
    return "standard", total * STANDARD


def check_plan(planner, mailing):
    plan = plan_of(planner, mailing)
    wanted = [expected(sum(pieces(c, area) for c in range(CUSTOMERS))) for area in range(AREAS)]
    assert [(area["outcome"], area["postage"]) for area in plan["areas"]] == wanted
    assert {outcome for outcome, _ in wanted} == {"pooled", "topped_up", "standard"}

    combined = sum(postage for _, postage in wanted).quantize(Decimal("0.01"), ROUND_UP)
    bills = [customer["figures"] for customer in plan["customers"]]
    assert plan["figures"]["together"] == combined == sum(bill["together"] for bill in bills)
    for c, bill in enumerate(bills):
        assert bill["pieces"] == sum(pieces(c, area) for area in range(AREAS))
        assert 0 <= bill["together"] < bill["alone"] == bill["pieces"] * STANDARD
    return plan


def main():
    with running_server():
        planner = admin()
        mailing = open_mailing(planner, THRESHOLD, STANDARD, BULK)
        for c in range(CUSTOMERS):
            customer = joined(f"customer{c}")
            for first in range(0, AREAS, AREAS_IN_JOB):
                areas = range(first, first + AREAS_IN_JOB)
                add_job(customer, mailing, [pieces(c, area) for area in areas], [f"{area}" for area in areas])

        change_terms(planner, mailing, tops_up_near_misses=True)
        estimate = check_plan(planner, mailing)
        planner.call("closing/close", seen=estimate["review"])

    with running_server():
        assert check_plan(planner, mailing) == estimate
        lines = customer.call("statements/mine", mailing_id=mailing)["lines"]
        assert {it["area"]: it["outcome"] for it in lines} == {it["area"]: it["outcome"] for it in estimate["areas"]}


main()
