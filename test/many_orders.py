#!/usr/bin/env python3
"""Picks among 2,000 boards for 200 orders with the built program, and checks what it prints."""
import pathlib

from demo_yard import FIRM, HEADER, RATE, record, ring, row, write_wav
from taptest import SORTED, run

folder = pathlib.Path("yard")
folder.mkdir()
frames = record(ring(2.44, 500, 12.5), [FIRM], seed=1)[:2 * RATE // 5] * 3
sheet = HEADER
for number in range(2_000):
    # They all ring alike, so the heavier ones are stiffer.
    write_wav(folder / f"b{number}.wav", frames[2 * number:])
    sheet += row(f"b{number}", 2.44, 300 + number * 7 % 400)
(folder / "boards.csv").write_text(sheet)

plain = run(folder)
sure = {cells["Board"]: float(cells["Uncertainty"].split("-")[0]) for cells in plain.table(SORTED)}
assert len(sure) == 2_000
ranked = sorted(sure.values(), reverse=True)


def pick(orders_text):
    """Returns the report for these orders, which may only add to the plain one, and quickly."""
    pathlib.Path("orders.csv").write_text(orders_text)
    report = run(folder, "--orders", "orders.csv")
    print(f"{report.text.splitlines()[-1]}, in {report.seconds - plain.seconds:.1f} s more")
    assert report.text.startswith(plain.text + "\n") and report.seconds < plain.seconds + 30
    return report


def check(orders):
    """Each order is a count and a stiffness. All the boards are the right size, and none sags."""
    report = pick(
        "order,count,length,width,thickness,stiffness,span,load\n"
        + "".join(
            f"{name},{count},8 ft,3.5 in,1.5 in,{least} GPa,2 ft,20 lb\n"
            for name, (count, least) in enumerate(orders)
        )
    )
    picked = report.table("PICKED")
    available = {int(cells["Order"]): int(cells["Available"]) for cells in report.table("UNFILLED")}
    assert len({cells["Board"] for cells in picked}) == len(picked)

    # Orders can be filled if, at each stiffness, there are enough boards for those that need it.
    spare = {least: sum(figure >= least for figure in ranked) for _, least in orders}
    for name, (count, least) in enumerate(orders):
        got = [sure[cells["Board"]] for cells in picked if cells["Order"] == str(name)]
        levels = [level for level in spare if level <= least]
        most = min(spare[level] for level in levels)
        if most < count:
            assert not got and available[name] == most, name
        else:
            assert len(got) == count and min(got) >= least and name not in available, name
            for level in levels:
                spare[level] -= count


# Each order needs the boards that those before it would like.
check([(10, ranked[1_999 - 10 * number]) for number in range(200)])

# Each order that's too large moves all the filled ones before it gives up.
check(
    [(10, ranked[1_999 - 10 * number]) for number in range(100)]
    + [(2_000, ranked[number * 731 % 2_000]) for number in range(100)]
)

# Each order reserves five boards from all over the rack. Those that want 2,000 only keep theirs.
labels = sorted(sure, key=lambda label: (-sure[label], int(label[1:])))
reserved = [labels[2 * number::400] for number in range(200)]
report = pick(
    "order,count,length,width,thickness,span,load,reserved\n"
    + "".join(
        f"{name},{2_000 if name % 2 else 15},8 ft,3.5 in,1.5 in,2 ft,20 lb,{';'.join(own)}\n"
        for name, own in enumerate(reserved)
    )
)
free = labels[1::2]
assert [[cells["Order"], cells["Board"]] for cells in report.table("PICKED")] == [
    [str(name), label]
    for name in range(0, 200, 2)
    for label in sorted(reserved[name] + free[5 * name:5 * name + 10], key=labels.index)
]
unfilled = report.table("UNFILLED")
assert [[cells["Order"], cells["Wanted"], cells["Available"]] for cells in unfilled] == [
    [str(name), "2000", str(5 + 1_000 - 5 * (name + 1))] for name in range(1, 200, 2)
]
