#!/usr/bin/env python3
"""Times a recommendation for a year of sales with a limit of 500, and saves it."""
import datetime
import json
import time
from pathlib import Path

from driver import Program

# Ordering on every day makes for the slowest replays.
settings = {
    "reorder_level": 200,
    "target_stock": 500,
    "case_size": 6,
    "delivery_delay": 3,
    "ordering_days": ["mon", "tue", "wed", "thu", "fri", "sat", "sun"],
}
product = {"name": "Eggs", "opening_stock": 300, "shelf_life_days": 9, "settings": settings}
Path("eggs.json").write_text(json.dumps(product))
with open("eggs.csv", "w") as sales:
    print("date,sold,shelf_empty", file=sales)
    for day in range(365):
        date = datetime.date(2026, 1, 1) + datetime.timedelta(day)
        print(f"{date},{20 + day * day % 43},{'no' if day % 11 else 'yes'}", file=sales)

with Program("eggs.json", "eggs.csv") as program:
    program.press("", "365 days")
    start = time.monotonic()
    program.press("r", "of 125751 pairs")
    program.press("", "This pair meets the goal in every period.")
    seconds = time.monotonic() - start
    print(f"recommended in {seconds:.1f} s")
    assert seconds < 10
    program.press("\rs\r", "Saved for review")
    program.quit("q")

[saved] = Path("changes").iterdir()
periods = [row for row in map(str.split, saved.read_text().splitlines()) if row[1:2] == ["to"]]
assert len(periods) == 13
assert periods[0][:3] == ["2026-01-01", "to", "2026-01-29"] and periods[-1][2] == "2026-12-31"
assert all(float(row[4].strip("~%")) >= 95 for row in periods)
