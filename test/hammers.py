#!/usr/bin/env python3
"""Checks that hard and soft hammers sort simulated boards, within 1% of their stiffness."""
import itertools
import pathlib

from demo_yard import FIRM, HEADER, SOFT, record, ring, row, write_wav
from taptest import SORTED, run

LENGTHS = [2.44, 3.66, 4.88, 6.1]
WOODS = [(500, 6), (500, 10), (500, 16), (1100, 6)]  # In kg/m3 and GPa.
PUSHES = [0.0002, 0.0004, 0.0006]

folder = pathlib.Path("yard")
folder.mkdir()
sheet, true_stiffness = HEADER, {}
for length, (density, gigapascals), push in itertools.product(LENGTHS, WOODS, PUSHES):
    label = f"{length}-{density}-{gigapascals}-{push}"
    one_ring = ring(length, density, gigapascals, push)
    write_wav(folder / f"{label}.wav", record(one_ring, [FIRM, SOFT, FIRM, FIRM, FIRM], label))
    sheet += row(label, length, density)
    true_stiffness[label] = gigapascals
(folder / "boards.csv").write_text(sheet)

report = run(folder)
print(report.text)
assert report.ends_with(
    "48 boards: 48 sorted, 0 to retest",
    "240 taps: 240 measured, 0 clipped, 0 double hits, 0 unclear",
)
boards = report.boards(SORTED)
for label, gigapascals in true_stiffness.items():
    assert abs(float(boards[label]["GPa"]) / gigapascals - 1) < 0.01, label
