#!/usr/bin/env python3
"""Goes through a planner's session on the sample files."""
from pathlib import Path

from driver import Program

sample = Path(__file__).resolve().parent.parent / "sample"
with Program(sample / "yogurt.json", sample / "yogurt.csv") as program:
    program.press("", "112 days replayed, 20 estimated")
    program.press("99", "The reorder level is above")
    program.press("f", "The lowest level that does is 33.")
    program.press("\rsEmpty most Mondays\r", "Saved for review")
    program.quit("q")

[saved] = Path("changes").iterdir()
lines = [" ".join(line.split()) for line in saved.read_text().splitlines()]
assert "Reason: Empty most Mondays" in lines
assert "Reorder level 24 33 changed" in lines
assert "Missed sales ~160 ~54 -~106" in lines

# The sample shop ran on the old settings, so their replay misses no recorded sale.
assert any(line.startswith("recorded 0 ") for line in lines)
