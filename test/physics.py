#!/usr/bin/env python3
"""Checks that the built program recovers the stiffness of boards that are simulated as springs."""
import os
import pathlib
import subprocess

import demo_yard

demo_yard.write_yard(pathlib.Path("yard"))
report = subprocess.check_output([os.environ["PROGRAM"], "yard"], text=True)
print(report)
rows = {line.split()[0]: line.split() for line in report.splitlines() if line}
true_stiffness = {label: gigapascals for label, _, _, gigapascals, _ in demo_yard.BOARDS}

bins = {"fir-1": "select", "fir-2": "stiff", "pine-1": "standard", "cedar-1": "utility"}
for label, name in bins.items():
    assert rows[label][1] == name, label
    assert abs(float(rows[label][2]) / true_stiffness[label] - 1) < 0.005, label
assert " ".join(rows["pine-2"]) == "pine-2 4 1 1 0 fewer than three clean taps"
assert report.endswith("20 taps: 16 measured, 2 clipped, 2 double hits, 0 unclear\n")
