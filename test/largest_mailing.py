#!/usr/bin/env python3
"""Fills a mailing to its limit on the built server, closes it, and checks it after a restart."""
import json
import os
import re
import subprocess
import time
import urllib.error
import urllib.request
import uuid
from contextlib import contextmanager
from decimal import ROUND_UP, Decimal

CUSTOMERS, AREAS = 100, 2_000
THRESHOLD, STANDARD, BULK = 900_000, Decimal("100"), Decimal("59.301")
PASSWORD = "a-long-password"


def wait_for_log(pattern):
    for _ in range(3_000):
        with open("server.log") as log:
            if found := re.search(pattern, log.read(), re.DOTALL):
                return found
        time.sleep(0.02)
    raise TimeoutError(f"the server never logged {pattern}")


@contextmanager
def running_server():
    settings = {"DATA": "data", "SMTP": "log", "ADMIN_EMAIL": "admin@example.com", "ADMIN_PASSWORD": PASSWORD}
    with open("server.log", "w") as log:
        server = subprocess.Popen([os.environ["PROGRAM"]], env=os.environ | settings, stdout=log, stderr=log)
    try:
        wait_for_log("listening on")
        yield
    finally:
        server.terminate()
        server.wait()


class Client:
    def __init__(self):
        self.opener = urllib.request.build_opener(
            urllib.request.HTTPCookieProcessor(), urllib.request.ProxyHandler({})
        )

    def call(self, export, **arguments):
        headers = {"content-type": "application/json", "idempotency-key": str(uuid.uuid4())}
        body = json.dumps(arguments, default=float).encode()
        request = urllib.request.Request(f"{os.environ['URL']}/_calls/{export}", body, headers)
        with self.opener.open(request, timeout=60) as reply:
            return json.load(reply, parse_float=Decimal)


def joined(name):
    client, account = Client(), {"name": name, "email": f"{name}@example.com", "password": PASSWORD}
    client.call("account/join", code=None, **account)
    code = wait_for_log(rf"{name}@example\.com.*?\b(\w{{4}}-\w{{4}}-\w{{4}})\b")[1]
    client.call("account/join", code=code, **account)
    return client


def pieces(customer, area):
    """The lots range from tiny to the largest allowed, so that areas come out in different ways."""
    most = [10, 30_000, 1_000_000][area % 3]
    return most - (customer * 7_919 + area * 104_729) % most


def postage(counts):
    exact = sum(count * (BULK if count >= THRESHOLD else STANDARD) for count in counts)
    return exact.quantize(Decimal("0.01"), ROUND_UP)


def add_job(client, mailing, counts):
    rows = [{"id": area, "area": f"{area:010}", "pieces": count} for area, count in enumerate(counts)]
    client.call("jobs/add", details={"title": "Everywhere", "mailing_id": mailing, "rows": rows})


def check_plan(planner, mailing):
    started = time.monotonic()
    plan = planner.call("planning/plan", mailing_id=mailing)
    print(f"The plan took {time.monotonic() - started:.2f} s.")
    combined = postage(sum(pieces(c, area) for c in range(CUSTOMERS)) for area in range(AREAS))
    bills = {customer["name"]: customer["figures"] for customer in plan["customers"]}
    assert plan["figures"]["together"] == combined == sum(bill["together"] for bill in bills.values())
    for c in range(CUSTOMERS):
        bill = bills[f"customer{c}"]
        assert 0 <= bill["together"] < bill["alone"] == postage(pieces(c, area) for area in range(AREAS))
    return plan


def main():
    planner = Client()
    with running_server():
        planner.call("account/sign_in", email="admin@example.com", password=PASSWORD)
        terms = {"threshold": THRESHOLD, "standard_rate": STANDARD, "bulk_rate": BULK}
        details = {"title": "Largest", "mails_on": "9999-12-31", "terms": terms, "note": ""}
        mailing = planner.call("mailings/add", details=details)
        for c in range(CUSTOMERS):
            add_job(joined(f"customer{c}"), mailing, [pieces(c, area) for area in range(AREAS)])

        try:
            add_job(planner, mailing, [1])
            raise AssertionError("a full mailing took another job")
        except urllib.error.HTTPError as refusal:
            assert b"That mailing is full" in refusal.read()

        estimate = check_plan(planner, mailing)
        planner.call("closing/close", seen=estimate["review"])

    with running_server():
        assert check_plan(planner, mailing) == estimate


main()
