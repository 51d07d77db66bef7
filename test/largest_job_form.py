#!/usr/bin/env python3
"""Imports 2,000 areas in Chromium, and checks that a mistake in the last is marked there, below a blank row.

Until the job has a name, a press only asks for one.
"""
from support.browser import open_tab
from support.server import joined, running_server
from support.timing import timed


def write_counts():
    """As an old Mac would save them, from a sheet with a blank column on each side."""
    with open("counts.tsv", "w", newline="") as file:
        file.write("Grand Total\r\tZIP\tPieces\t\r")
        for i in range(2_000):
            file.write(f"\t{10_000 + i}\t1,000,000\t\r")


def press(tab, label, outcome):
    with timed(f"“{outcome}”"):
        tab.click(label)
        tab.wait_for(outcome)


def type_over(tab, selector, text):
    tab.run(f"document.querySelector('{selector}').select()")
    tab.type(selector, text)


def main():
    write_counts()
    with running_server():
        ann = joined("ann")
        with open_tab(ann) as tab:
            tab.visit("/jobs/new")
            tab.wait_for("Paste or import")
            tab.click("Paste or import")
            tab.wait_for("Use these counts")
            tab.choose_file("counts.tsv")
            tab.wait_until("document.querySelector('textarea').value != ''")
            press(tab, "Use these counts", "2,000,000,000 pieces in 2,000 areas")

            type_over(tab, "#area-2", " ")
            type_over(tab, "#pieces-2", " ")
            type_over(tab, "#area-2000", "10000")
            press(tab, "Save job", "This is required.")
            assert tab.run("document.querySelectorAll('.area-row button').length") == 2_000
            assert tab.run("document.querySelectorAll('.field-error').length") == 1
            assert tab.run("document.activeElement == document.querySelector('.job-form input')")

            tab.type(".job-form input", "Everywhere")
            press(tab, "Save job", "10000 is already listed.")
            assert tab.run("[...document.querySelectorAll('input:has(+ .field-error)')].map(it => it.id)") == ["area-1999"]
            assert tab.run("[document.activeElement.id, document.activeElement.value]") == ["area-1999", "10000"]

            type_over(tab, "#area-1999", "11999")
            press(tab, "Save job", "A draft, which isn't in a mailing yet")

        [job] = ann.call("jobs/mine")
        assert (job["area_count"], job["pieces"]) == (1_999, 1_999_000_000)


main()
