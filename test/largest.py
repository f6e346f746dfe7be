#!/usr/bin/env python3
"""Replays, searches and saves a century of sales with the largest numbers that are allowed."""
import datetime
import json
from pathlib import Path

from driver import Program

MOST = 999_999_999
DAYS = 36_525

settings = {
    "reorder_level": 0,
    "target_stock": MOST,
    "case_size": MOST - 1,
    "delivery_delay": 3,
    "ordering_days": ["mon", "thu"],
}
product = {"name": "Rice", "opening_stock": MOST, "shelf_life_days": MOST, "settings": settings}
with open("rice.csv", "w") as sales:
    print("date,sold,shelf_empty", file=sales)
    for day in range(DAYS):
        date = datetime.date.max - datetime.timedelta(day)
        print(f"{date},{MOST},no" if day % 5 else f"{date},1,yes", file=sales)


def save_change(product, folder):
    """Goes through a session, checks the stock balances, and returns the saved change's words."""
    Path("rice.json").write_text(json.dumps(product))
    with Program("rice.json", "rice.csv", "--out", folder) as program:
        program.press("", "days replayed")
        program.press("f", "of 1000000000 levels")
        program.press("\x1br", "of 500000000500000000 pairs")
        program.press(f"\r\x1b{MOST}v", "Day by day")
        program.press("s\r", "Saved for review")
        program.quit("q")

    [saved] = Path(folder).iterdir()
    rows = [line.replace("~", "").split() for line in saved.read_text().splitlines()]
    balances = [row[1:] for row in rows if len(row) == 6 and row[0] in ("Old", "New")]
    assert len(balances) == 2 and len(rows) > 2 * DAYS
    for balance in balances:
        opening, deliveries, sold, spoiled, closing = map(int, balance)
        assert opening + deliveries == sold + spoiled + closing
    return rows


save_change(product, "without-minimum")

# One case is a unit short of this minimum, so no order is of fewer than two.
rows = save_change({**product, "minimum_order": MOST}, "with-minimum")
orders = {int(row[-6]) for row in rows if row[:1] in (["Mon"], ["Thu"])}
assert orders == {0, 2 * (MOST - 1)}
