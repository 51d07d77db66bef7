"""Starts the built server for a script, and calls it as the page would."""
import http.cookiejar
import json
import os
import re
import subprocess
import time
import urllib.request
import uuid
from contextlib import contextmanager
from decimal import Decimal

from .timing import timed

PASSWORD = "a-long-password"


def wait_for_log(pattern):
    for _ in range(3_000):
        with open("server.log") as log:
            if found := re.search(pattern, log.read(), re.DOTALL):
                return found
        time.sleep(0.02)
    raise TimeoutError(f"the server never logged {pattern}")


@contextmanager
def running_server(**more_settings):
    settings = {"DATA": "data", "SMTP": "log", "ADMIN_EMAIL": "admin@example.com", "ADMIN_PASSWORD": PASSWORD}
    settings |= more_settings
    with open("server.log", "w") as log:
        server = subprocess.Popen([os.environ["PROGRAM"]], env=os.environ | settings, stdout=log, stderr=log)
    try:
        wait_for_log("listening on")
        yield
    finally:
        server.terminate()
        server.wait()


class Client:
    def __init__(self):
        self.cookies = http.cookiejar.CookieJar()
        self.opener = urllib.request.build_opener(
            urllib.request.HTTPCookieProcessor(self.cookies), urllib.request.ProxyHandler({})
        )

    def call(self, export, **arguments):
        headers = {"content-type": "application/json", "idempotency-key": str(uuid.uuid4())}
        body = json.dumps(arguments, default=float).encode()
        request = urllib.request.Request(f"{os.environ['URL']}/_calls/{export}", body, headers)
        with self.opener.open(request, timeout=60) as reply:
            return json.load(reply, parse_float=Decimal)


def admin():
    client = Client()
    client.call("account/sign_in", email="admin@example.com", password=PASSWORD)
    return client


def joined(name):
    client, account = Client(), {"name": name, "email": f"{name}@example.com", "password": PASSWORD}
    client.call("account/join", code=None, **account)
    code = wait_for_log(rf"{name}@example\.com.*?\b(\w{{4}}-\w{{4}}-\w{{4}})\b")[1]
    client.call("account/join", code=code, **account)
    return client


def open_mailing(planner, threshold=200, standard_rate=0.70, bulk_rate=0.50, area_kind="as_written"):
    terms = {"threshold": threshold, "standard_rate": standard_rate, "bulk_rate": bulk_rate, "area_kind": area_kind}
    details = {"title": "Large", "mails_on": "9999-12-31", "terms": terms, "note": ""}
    return planner.call("mailings/add", details=details)


def change_terms(planner, mailing, **terms):
    before = planner.call("mailings/one", id=mailing)["details"]
    after = before | {"terms": before["terms"] | terms}
    with timed(f"Changing to {terms}"):
        planner.call("mailings/update", id=mailing, change={"was": before, "now": after})


def plan_of(planner, mailing):
    with timed("The plan"):
        return planner.call("planning/plan", mailing_id=mailing)


def job_details(mailing, counts, areas=None):
    """Unless they're given, the areas are numbered from 0, and are as long as an area can be."""
    areas = areas or [f"{number:010}" for number in range(len(counts))]
    rows = [{"id": i, "area": areas[i], "pieces": count} for i, count in enumerate(counts)]
    return {"title": "Everywhere", "mailing_id": mailing, "rows": rows}


def add_job(client, mailing, counts, areas=None):
    return client.call("jobs/add", details=job_details(mailing, counts, areas))
