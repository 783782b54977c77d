#!/usr/bin/env python3
"""Checks that the built program recovers the stiffness of boards that are simulated as springs."""
import pathlib

import demo_yard
from taptest import SORTED, run

# A user may run README.md's example again, when its folder is already there.
for _ in range(2):
    demo_yard.write_yard(pathlib.Path("yard"))

report = run("yard")
print(report.text)
boards = report.boards(SORTED)
true_stiffness = {label: gigapascals for label, _, _, gigapascals, _ in demo_yard.BOARDS}

bins = {"fir-1": "select", "fir-2": "stiff", "pine-1": "standard", "cedar-1": "utility"}
for label, name in bins.items():
    assert boards[label]["Bin"] == name, label
    assert abs(float(boards[label]["GPa"]) / true_stiffness[label] - 1) < 0.005, label
retested = report.boards("RETEST")["pine-2"]
assert " ".join(retested.values()) == "pine-2 4 1 1 0 fewer than three clean taps"
assert report.ends_with("20 taps: 16 measured, 2 clipped, 2 double hits, 0 unclear")
