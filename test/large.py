#!/usr/bin/env python3
"""Runs a day's 500 boards through the built program, and one board that's tapped for ten minutes."""
import pathlib

from demo_yard import CLIPPED, FIRM, HEADER, SOFT, record, ring, row, write_wav
from taptest import SORTED, run

folder = pathlib.Path("yard")
folder.mkdir()
frames = record(ring(2.44, 500, 12.5), [FIRM, SOFT, CLIPPED, FIRM], seed=1)
write_wav(folder / "long.wav", frames * 300)
sheet = HEADER + row("long", 2.44, 500)
for number in range(500):
    # Each starts a sample later, since a copy of another board's recording would be refused.
    write_wav(folder / f"b{number}.wav", frames[2 * number:])
    sheet += row(f"b{number}", 2.44, 500)
(folder / "boards.csv").write_text(sheet)

report = run(folder)
assert [cells["Bin"] for cells in report.table(SORTED)] == ["stiff"] * 501, report.text
assert report.ends_with(
    "501 boards: 501 sorted, 0 to retest",
    "3,200 taps: 2,400 measured, 800 clipped, 0 double hits, 0 unclear",
), report.text
