"""Writes a folder of made-up boards and their recordings: python3 demo_yard.py FOLDER

Each board is simulated as a chain of masses and springs that a hammer strikes. No frequency is
worked out here, so this shares no formula with the program.
"""
import array
import math
import pathlib
import random
import sys
import wave

RATE = 48_000
HEADER = "board,length,width,thickness,weight,recordings\n"

# A tap is a list of hits, and a hit is a delay in seconds and a peak, where full scale is 1.
SOFT, FIRM, CLIPPED, DOUBLE = [(0, 0.3)], [(0, 0.7)], [(0, 2.0)], [(0, 0.6), (0.02, 0.3)]

# The label, the length in m, the density in kg/m3, the true stiffness in GPa, and the taps.
BOARDS = [
    ("fir-1", 2.44, 540, 15.6, [FIRM, SOFT, FIRM, FIRM]),
    ("fir-2", 3.66, 510, 14.2, [FIRM, DOUBLE, SOFT, FIRM]),
    ("pine-1", 3.05, 450, 9.4, [CLIPPED, FIRM, SOFT, SOFT, FIRM]),
    ("pine-2", 2.44, 470, 10.1, [FIRM, CLIPPED, DOUBLE, SOFT]),
    ("cedar-1", 1.83, 350, 6.5, [SOFT, FIRM, FIRM]),
]

ORDERS = """\
order,count,length,width,thickness,stiffness,span,load
bench,1,10 ft,3.5 in,1.5 in,,900 mm,50 kg
mast,1,8 ft,3.5 in,1.5 in,select,,
oars,2,8 ft,3.5 in,1.5 in,9.5 GPa,,
"""


def ring(length, density, gigapascals, contact_seconds=0.0004):
    """Returns the acceleration of the far end after one hit, scaled to a peak of 1."""
    masses, steps_per_sample, drag = 32, 3, 90
    dt = 1 / (RATE * steps_per_sample)
    spring = gigapascals * 1e9 / density / (length / masses) ** 2
    position, velocity, samples = [0.0] * masses, [0.0] * masses, []
    for step in range(int(0.2 / dt)):
        left, right = position[:1] + position[:-1], position[1:] + position[-1:]
        acceleration = [
            spring * (a - 2 * x + b) - drag * v
            for a, x, b, v in zip(left, position, right, velocity)
        ]
        if step * dt < contact_seconds:
            acceleration[0] += math.sin(math.pi * step * dt / contact_seconds)
        velocity = [v + a * dt for v, a in zip(velocity, acceleration)]
        position = [x + v * dt for x, v in zip(position, velocity)]
        if step % steps_per_sample == 0:
            samples.append(acceleration[-1])
    peak = max(map(abs, samples))
    return [sample / peak for sample in samples]


def record(one_ring, taps, seed):
    """Returns 16-bit frames with a tap every half second, over hiss and hum."""
    rng = random.Random(seed)
    size = RATE // 2 * len(taps)
    sound = [rng.gauss(0, 0.004) + 0.01 * math.sin(math.tau * 60 * at / RATE) for at in range(size)]
    for index, tap in enumerate(taps):
        for delay, peak in tap:
            for at, sample in enumerate(one_ring, int((0.1 + index / 2 + delay) * RATE)):
                sound[at] += peak * sample
    return array.array("h", [max(-32768, min(32767, round(x * 32768))) for x in sound]).tobytes()


def write_wav(path, frames):
    with wave.open(str(path), "wb") as file:
        file.setparams((1, 2, RATE, 0, "NONE", ""))
        file.writeframes(frames)


def row(label, length, density):
    weight = density * length * 0.089 * 0.038
    return f"{label},{length} m,89 mm,38 mm,{weight:.2f} kg,{label}.wav\n"


def write_yard(folder):
    folder.mkdir(parents=True, exist_ok=True)
    sheet = HEADER
    for label, length, density, gigapascals, taps in BOARDS:
        write_wav(folder / f"{label}.wav", record(ring(length, density, gigapascals), taps, label))
        sheet += row(label, length, density)
    (folder / "boards.csv").write_text(sheet)
    (folder / "orders.csv").write_text(ORDERS)


if __name__ == "__main__":
    write_yard(pathlib.Path(sys.argv[1]))
