"""Fills the built server with the largest library, restarts it, and checks its figures.

Usage: largest_library.py PROGRAM DAYS
"""
import csv
import datetime
import sys
import tempfile
import time
from concurrent.futures import ThreadPoolExecutor

from built_server import Client, running

AREAS = [f"{number:02}".rjust(40, "W") for number in range(20)]


def count_round(manager, date, hour):
    """Leaves three seats empty at every table, or nine once it's cleared."""
    client = Client(manager.port, manager.cookie)
    round_id = client.call("rounds/add_earlier", date=date, hour=hour)
    tally = {"people": 11, "belongings": 6}
    for line in client.call("counting/sheet_for", round_id=round_id)["lines"]:
        asked = {"round_id": round_id, "table_id": line["table"]["id"], "seen": None}
        client.call("counting/save_count", tally=tally, **asked)
    return round_id


def fill(manager, dates):
    manager.call("time_zone/choose", change={"was": None, "now": "UTC"})
    for area in AREAS:
        manager.call("tables/add", name="Table", seats=20, how_many=10, area=area)
    slots = [(date, hour) for date in dates for hour in range(24)]
    with ThreadPoolExecutor(8) as pool:
        list(pool.map(lambda slot: count_round(manager, *slot), slots))


def check(manager, dates):
    days, started = len(dates), time.monotonic()
    patterns = manager.call("patterns/over_weeks", weeks=12, family=4, needs_own_table=False)
    print(f"patterns of {days * 24} rounds took {time.monotonic() - started:.2f} s")
    assert patterns["shut_out"] == {"rounds": days * 24, "found": days * 24, "cleared": 0}
    assert [hour["found"]["empty_seats"] for hour in patterns["hours"]] == [days * 600] * 24
    assert [hour["cleared"]["fours"] for hour in patterns["hours"]] == [days * 400] * 24
    rounds = manager.call("day/rounds_on", wanted=dates[0])["rounds"]
    assert [len(it["room"]["tables"]) for it in rounds] == [200] * 24
    sheet = manager.call("spreadsheet/of_rounds", weeks=12, needs_own_table=False)
    assert len(sheet.splitlines()) == days * 24 + 1


def check_areas(manager, dates):
    """Chooses all the areas but one, which leaves 190 tables."""
    days, started = len(dates), time.monotonic()
    choice = {"ids": [area["id"] for area in manager.call("areas/list")[1:]]}
    asked = {"weeks": 12, "needs_own_table": False, "choice": choice}
    patterns = manager.call("patterns/over_weeks", family=4, **asked)
    print(f"patterns of 19 areas took {time.monotonic() - started:.2f} s")
    assert [hour["found"]["empty_seats"] for hour in patterns["hours"]] == [days * 570] * 24
    assert len(patterns["tables"]) == 190
    rows = list(csv.DictReader(manager.call("spreadsheet/of_rounds", **asked).splitlines()))
    expected = ("3800", "; ".join(AREAS[1:]))
    assert [(row["Seats"], row["Areas"]) for row in rows] == [expected] * days * 24


def rope_off_largest_area(manager, date):
    """Counts a round with all 200 tables in one area, puts that out of use, and returns its id."""
    names = {area["id"]: area["name"] for area in manager.call("areas/list")}
    for table in manager.call("tables/list"):
        was = {"name": table["name"], "seats": 20, "area": names[table["area_id"]]}
        change = {"was": was, "now": {**was, "area": AREAS[0]}}
        manager.call("tables/update", id=table["id"], change=change)
    round_id = count_round(manager, date, 9)
    sheet, started = manager.call("counting/sheet_for", round_id=round_id), time.monotonic()
    manager.call(
        "counting/save_area_out_of_use",
        round_id=round_id,
        area_id=sheet["areas"][0]["id"],
        seen_ids=[line["count"]["id"] for line in sheet["lines"]],
    )
    print(f"putting 200 tables out of use took {time.monotonic() - started:.2f} s")
    return round_id


def main(program, days):
    today = datetime.datetime.now(datetime.timezone.utc).date()
    dates = [str(today - datetime.timedelta(ago + 1)) for ago in range(days)]
    with tempfile.TemporaryDirectory() as folder:
        with running(program, folder) as manager:
            fill(manager, dates)
        with running(program, folder) as manager:
            check(manager, dates)
            check_areas(manager, dates)
            round_id = rope_off_largest_area(manager, str(today - datetime.timedelta(days + 1)))
        with running(program, folder) as manager:
            lines = manager.call("counting/sheet_for", round_id=round_id)["lines"]
            assert [line["count"]["tally"]["is_out_of_use"] for line in lines] == [True] * 200


main(sys.argv[1], int(sys.argv[2]))
