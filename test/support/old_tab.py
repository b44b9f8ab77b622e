"""Leaves tabs open in the release before areas, upgrades the server, and reads what they show.

Usage: old_tab.py OLD_PROGRAM PROGRAM
"""
import sys
import tempfile
import time

import chromium
from built_server import running
from chromium import Tab

RELOAD = "This page is out of date. Please reload it."
TRUTH = "2 of 4 seats were empty, too few for a family of four."


def main(old_program, program):
    with tempfile.TemporaryDirectory() as folder, chromium.opened() as browser:
        with running(old_program, folder) as manager:
            manager.call("time_zone/choose", change={"was": None, "now": "UTC"})
            for name, seats in [("Oak", 4), ("Elm", 6), ("Ash", 4)]:
                manager.call("tables/add", name=name, seats=seats, how_many=1)
            round_id = manager.call("rounds/start")
            addresses = ["/", f"/rounds/{round_id}", "/patterns"]
            by_day, sheet, patterns = tabs = [Tab(browser, manager, it) for it in addresses]
            for tab in tabs:
                tab.wait_for("No finished rounds", "0 of 3 tables counted")
            time.sleep(3)  # The server draws the first screen, and the old script comes later.

        with running(program, folder, manager.port) as manager:
            tallies = [{"is_out_of_use": True}, {"is_out_of_use": True}, {"people": 2}]
            for table, tally in zip(manager.call("tables/list"), tallies):
                asked = {"round_id": round_id, "table_id": table["id"], "seen": None}
                manager.call("counting/save_count", tally=tally, **asked)
            patterns.click(".segmented button")  # It doesn't follow changes by itself.
            for tab in tabs:
                tab.wait_for(RELOAD, "seats were empty", "3 of 3 tables", "had no table")
            time.sleep(5)
            for tab in tabs:
                shown = tab.text()
                assert "12 of 14" not in shown and "All empty" not in shown, shown
                assert RELOAD in shown, shown

            for tab, text in [(by_day, TRUTH), (sheet, "Out of use"), (patterns, "1 of 1 round")]:
                tab.send("Page.reload")
                tab.wait_for(text)


main(*sys.argv[1:])
