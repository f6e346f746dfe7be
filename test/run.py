#!/usr/bin/env python3
"""Goes through a planner's session on the sample files."""
from pathlib import Path

from driver import Program

sample = Path(__file__).resolve().parent.parent / "sample"
with Program(sample / "yogurt.json", sample / "yogurt.csv") as program:
    program.press("", "112 days replayed, 20 estimated")
    program.press("99", "The reorder level is above")
    program.quit("q")
