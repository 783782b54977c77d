#!/usr/bin/env python3
"""Picks among 2,000 boards for 200 orders with the built program, and checks what it prints."""
import os
import pathlib
import subprocess
import time

from demo_yard import FIRM, HEADER, RATE, record, ring, row, write_wav

folder = pathlib.Path("yard")
folder.mkdir()
frames = record(ring(2.44, 500, 12.5), [FIRM], seed=1)[:2 * RATE // 5] * 3
sheet = HEADER
for number in range(2_000):
    # They all ring alike, so the heavier ones are stiffer.
    write_wav(folder / f"b{number}.wav", frames[2 * number:])
    sheet += row(f"b{number}", 2.44, 300 + number * 7 % 400)
(folder / "boards.csv").write_text(sheet)


def run(*options):
    start = time.monotonic()
    report = subprocess.check_output([os.environ["PROGRAM"], "yard", *options], text=True)
    return report, time.monotonic() - start


def table(report, title):
    lines = report.partition(title + "\n")[2].partition("\n\n")[0].splitlines()
    return [line.split() for line in lines[1:]]


plain, plain_seconds = run()
sure = {cells[0]: float(cells[3].split("-")[0]) for cells in table(plain, "SORTED, stiffest first")}
assert len(sure) == 2_000
ranked = sorted(sure.values(), reverse=True)


def check(orders):
    """Each order is a count and a stiffness. All the boards are the right size, and none sags."""
    pathlib.Path("orders.csv").write_text(
        "order,count,length,width,thickness,stiffness,span,load\n"
        + "".join(
            f"{name},{count},8 ft,3.5 in,1.5 in,{least} GPa,2 ft,20 lb\n"
            for name, (count, least) in enumerate(orders)
        )
    )
    report, seconds = run("--orders", "orders.csv")
    print(f"{report.splitlines()[-1]}, in {seconds - plain_seconds:.1f} s more")
    assert report.startswith(plain + "\n") and seconds < plain_seconds + 30

    picked = table(report, "PICKED")
    available = {int(cells[0]): int(cells[2]) for cells in table(report, "UNFILLED")}
    assert len({cells[1] for cells in picked}) == len(picked)

    # Orders can be filled if, at each stiffness, there are enough boards for those that need it.
    spare = {least: sum(figure >= least for figure in ranked) for _, least in orders}
    for name, (count, least) in enumerate(orders):
        got = [sure[cells[1]] for cells in picked if cells[0] == str(name)]
        levels = [level for level in spare if level <= least]
        most = min(spare[level] for level in levels)
        if most < count:
            assert not got and available[name] == most, name
        else:
            assert len(got) == count and min(got) >= least and name not in available, name
            for level in levels:
                spare[level] -= count


# Each order needs the boards that those before it would like.
check([(10, ranked[1_999 - 10 * number]) for number in range(200)])

# Each order that's too large moves all the filled ones before it gives up.
check(
    [(10, ranked[1_999 - 10 * number]) for number in range(100)]
    + [(2_000, ranked[number * 731 % 2_000]) for number in range(100)]
)

# Each order reserves five boards from all over the rack. Those that want 2,000 only keep theirs.
labels = sorted(sure, key=lambda label: (-sure[label], int(label[1:])))
reserved = [labels[2 * number::400] for number in range(200)]
pathlib.Path("orders.csv").write_text(
    "order,count,length,width,thickness,span,load,reserved\n"
    + "".join(
        f"{name},{2_000 if name % 2 else 15},8 ft,3.5 in,1.5 in,2 ft,20 lb,{';'.join(own)}\n"
        for name, own in enumerate(reserved)
    )
)
report, seconds = run("--orders", "orders.csv")
print(f"{report.splitlines()[-1]}, with reserved boards, in {seconds - plain_seconds:.1f} s more")
assert seconds < plain_seconds + 30

free = labels[1::2]
assert [cells[:2] for cells in table(report, "PICKED")] == [
    [str(name), label]
    for name in range(0, 200, 2)
    for label in sorted(reserved[name] + free[5 * name:5 * name + 10], key=labels.index)
]
assert [cells[:3] for cells in table(report, "UNFILLED")] == [
    [str(name), "2000", str(5 + 1_000 - 5 * (name + 1))] for name in range(1, 200, 2)
]
