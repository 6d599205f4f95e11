#!/usr/bin/env python3
# Runs large clusters of awkward shapes through the built program, $PROGRAM, as text and as SVG.
import os
import subprocess
import xml.parsers.expat

N = 50_000
BLOCKS = " ".join(f"b{i}" for i in range(N))


def links(count):
    return "".join(f"group g{i}: b{i} b{i + 1}\n" for i in range(count))


def check(shape, groups, outcome, totals, repairs, knots=0, options=()):
    with open("in", "w") as file:
        file.write(f"rack A: {BLOCKS}\nrack S: s\nfailed: A\n{groups}")

    def run(*more_options):
        command = [os.environ["PROGRAM"], "in", *options, *more_options]
        return subprocess.run(command, stdout=subprocess.PIPE, check=True, timeout=120).stdout

    text, svg = run("--text"), run()
    xml.parsers.expat.ParserCreate().Parse(svg, True)
    for sentence in (outcome, totals):
        assert sentence.encode() in text and sentence.encode() in svg, (shape, sentence)
    assert text.count(b", by group ") == svg.count(b"<circle") == repairs, shape
    assert text.count(b"\nKnot ") == svg.count(b">Knot ") == knots, shape
    assert svg.count(b'<rect class="stuck"') == 2 * (N - repairs) + 1, shape  # One is the legend's.


check(
    "one wide wave",
    "".join(f"group g{i}: b{i} s\n" for i in range(N)),
    "50,000 rebuilt in 1 wave, 0 stuck",
    "1 block fetched, 1 across racks",
    N,
)
check(
    "one long chain, all of it in one more group",
    f"group first: s b0\n{links(N - 1)}group all: {BLOCKS}\n",
    "50,000 rebuilt in 50,000 waves, 0 stuck",
    "50,000 blocks fetched, 1 across racks",
    N,
)
check(
    "one long chain in one more group, with room for most of it in 100 racks",
    f"group first: s b0\n{links(N - 1)}group all: {BLOCKS}\n"
    + "".join(f"rack t{i}:\nspare t{i}: 400\n" for i in range(100)),
    "50,000 rebuilt in 50,000 waves, 0 stuck",
    "Spare room: 40,000 moved, 39,900 of them crowded, 10,000 with no room",
    N,
)
check(
    "one wide wave, with a standby rack that has less room than 19 others",
    "".join(f"group g{i}: b{i} s\n" for i in range(N))
    + "".join(f"rack t{i}:\nspare t{i}: 100000\n" for i in range(19))
    + "rack last:\nspare last: 45000\n",
    "Spare room: 50,000 moved, 0 of them crowded, 0 with no room",
    "45,000 of 45,000",
    N,
    options=["--standby", "last"],
)
check(
    "one moved block that crowds every group, and that every other repair reads",
    "spare S: 1\ngroup first: s b0\n" + "".join(f"group g{i}: b{i} b0 s\n" for i in range(1, N)),
    "50,000 rebuilt in 2 waves, 0 stuck",
    "Spare room: 1 moved, 1 of them crowded, 49,999 with no room",
    N,
)
check(
    "one long knot",
    links(N - 1),
    "0 rebuilt in 0 waves, 50,000 stuck",
    "0 blocks fetched, 0 across racks",
    0,
    knots=1,
)
check(
    "many small knots",
    "".join(f"group g{i}: b{i} b{i + 1} s\n" for i in range(0, N, 2)),
    "0 rebuilt in 0 waves, 50,000 stuck",
    "0 blocks fetched, 0 across racks",
    0,
    knots=N // 2,
)
