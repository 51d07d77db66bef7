#!/usr/bin/env python3
"""Counts 100,000 addresses in Chromium, and checks that no name or street is sent or stored."""
from support.browser import open_tab, wait
from support.server import admin, joined, open_mailing, running_server
from support.timing import timed

NAME, STREET, TITLE = "Quillfeather", "Larkspur", "Spring flyers"


def write_list():
    with open("addresses.csv", "w") as file:
        file.write("Name,Street,ZIP\r\n")
        for i in range(100_000):
            file.write(f'"{NAME}, Ann {i}",{i} {STREET} St,{10_000 + i % 5_000}\r\n')


def count_list(tab, mailing, outcome):
    tab.visit(f"/jobs/new?mailing={mailing}")
    tab.wait_for("Count an address list")
    tab.click("Count an address list")
    tab.wait_for("Count addresses")
    with timed(f"“{outcome}”", limit_in_seconds=10):
        tab.choose_file("addresses.csv")
        tab.wait_for("ZIP column")
        tab.click("Count addresses")
        tab.wait_for(outcome)


def check_nothing_is_kept(tab):
    for place in tab.stored(), tab.network_log:
        assert NAME not in place and STREET not in place


def main():
    write_list()
    with running_server():
        planner, ann = admin(), joined("ann")
        with open_tab(ann) as tab:
            count_list(tab, open_mailing(planner, area_kind="zip5"), "That has over 2,000 areas")
            check_nothing_is_kept(tab)

            count_list(tab, open_mailing(planner, area_kind="zip3"), "100,000 pieces in 50 areas")
            tab.type(".job-form input", TITLE)
            wait(lambda: TITLE in tab.stored())  # So this is where the form is kept.
            check_nothing_is_kept(tab)

            tab.click("Save job")
            tab.wait_for("Postage for ann")
            assert TITLE in tab.network_log  # So the log has the requests' bodies.
            check_nothing_is_kept(tab)

        rows = ann.call("jobs/one", id=ann.call("jobs/mine")[0]["version"]["id"])["details"]["rows"]
        assert [(row["area"], row["pieces"]) for row in rows] == [(str(area), 2_000) for area in range(100, 150)]


main()
