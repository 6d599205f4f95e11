#!/usr/bin/env python3
# Measures the times and the memory that README.md gives. It needs Linux and some 5 GB. Run it as:
#
#     stet build && PROGRAM=tmp/main slow/measure.py
import os
import subprocess
import tempfile

N = 1_000_000


# Each block is in one group of ten, with one member in each of ten racks. Every tenth rack fails.
def stripes(rack_count, room=None):
    for rack in range(rack_count):
        yield f"rack r{rack}: {' '.join(f'b{i}' for i in range(rack, N, rack_count))}\n"
        if rack % 10 == 0:
            yield f"failed: r{rack}\n"
        elif room:
            yield f"spare r{rack}: {room}\n"
    for first in range(0, N, 10):
        yield f"group g{first}: {' '.join(f'b{i}' for i in range(first, first + 10))}\n"


# One block survives, and each of the others is rebuilt from the one before it.
def chain():
    yield "rack S: b0\nfailed: A\n"
    for i in range(1, N):
        yield f"rack A: b{i}\ngroup g{i}: b{i - 1} b{i}\n"


def measure(path, *options):
    child = subprocess.Popen([os.environ["PROGRAM"], path, *options], stdout=subprocess.DEVNULL)
    _, status, usage = os.wait4(child.pid, 0)
    assert status == 0
    return f"{usage.ru_utime + usage.ru_stime:.1f} s and {usage.ru_maxrss * 1024 / 1e9:.1f} GB"


SHAPES = {
    "stripes in 1,000 racks": stripes(1_000),
    "stripes in 1,000 racks, with room in 900": stripes(1_000, room=1_000),
    "stripes in 10,000 racks, with room in 9,000": stripes(10_000, room=1_000),
    "a chain": chain(),
}

for shape, lines in SHAPES.items():
    with tempfile.NamedTemporaryFile("w") as file:
        file.writelines(lines)
        file.flush()
        print(f"{shape}: {measure(file.name, '--text')} as text, {measure(file.name)} as SVG")
