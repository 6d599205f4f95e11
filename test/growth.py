#!/usr/bin/env python3
# Checks that $PROGRAM's time follows the size of its input, and not its shape. Each case is compared
# with a plain chain of as many blocks, by processor time, so a slow or busy machine doesn't matter.
# Time may also grow with the number of racks that have room, so these cases have only a few.
import os
import resource
import subprocess
import sys

N = 200_000
MAX_RATIO = 15
BLOCKS = [f"b{i}" for i in range(N)]
CHAIN = f"rack A: {' '.join(BLOCKS)}\nrack S: s\nfailed: A\ngroup first: s b0\n" + "".join(
    f"group g{i}: b{i} b{i + 1}\n" for i in range(N - 1)
)
CHAIN_OUTCOME = "200,000 rebuilt in 200,000 waves"
RACKS = "".join(f"rack r{i}: b{i}\n" for i in range(N))
ROOM = f"spare S: {N}\n" + "".join(f"rack t{i}:\nspare t{i}: {N}\n" for i in range(3))
ALL_MOVED = "200,000 moved"
NO_ROOM = ["", "spare r{0}: 0\n", "spare r{0}: 9\nfailed: r{0}\n"]


def seconds_for(text, outcome, options=()):
    with open("in", "w") as file:
        file.write(text)

    before = resource.getrusage(resource.RUSAGE_CHILDREN)
    command = [os.environ["PROGRAM"], "in", "--text", *options]
    output = subprocess.run(command, stdout=subprocess.PIPE, check=True, timeout=120).stdout
    after = resource.getrusage(resource.RUSAGE_CHILDREN)
    assert outcome.encode() in output, outcome
    return after.ru_utime + after.ru_stime - before.ru_utime - before.ru_stime


def group(name, members):
    return f"group {name}: {' '.join(members)}\n"


def failed_options(ids):
    lists = [",".join(f"r{i}" for i in ids[at : at + 1000]) for at in range(0, len(ids), 1000)]
    return [f"--failed={names}" for names in lists]


# The chain rebuilds the blocks in order, so these put the last ones that are missing at either end
# of a group, at both, and in its middle.
ORDERS = {
    "forward": BLOCKS,
    "backward": BLOCKS[::-1],
    "inside out": BLOCKS[::-2] + BLOCKS[::2],
    "outside in": BLOCKS[::2] + BLOCKS[::-2],
}

CASES = {
    "--failed names many racks": (RACKS, "20,000 stuck", failed_options(range(N - 20_000, N))),
    "--failed repeats a rack": (RACKS, " 1 stuck", failed_options([N - 1] * 20_000)),
    "the file names every rack": (
        RACKS + "".join(f"failed: r{i}\n" for i in range(N)),
        "200,000 stuck",
    ),
    "one block in many groups": (
        CHAIN + "".join(group(f"h{block}", [BLOCKS[-1], block]) for block in BLOCKS[:-1]),
        "200,000 rebuilt",
    ),
    "moves, with a wide group": (CHAIN + ROOM + group("all", BLOCKS), ALL_MOVED),
    "moves, with a wide group and a standby rack": (
        CHAIN + ROOM + group("all", BLOCKS),
        ALL_MOVED,
        ["--standby", "t2"],
    ),
    "moves, with one block in many groups": (
        CHAIN + ROOM + "".join(group(f"h{block}", [BLOCKS[-1], block]) for block in BLOCKS[:-1]),
        ALL_MOVED,
    ),
    "moves, with many racks that have no room to use": (
        CHAIN + ROOM + "".join(f"rack r{i}: c{i}\n" + NO_ROOM[i % 3].format(i) for i in range(N)),
        ALL_MOVED,
    ),
}

for order, members in ORDERS.items():
    CASES[f"a wide group, {order}"] = (CHAIN + group("all", members), CHAIN_OUTCOME)
    CASES[f"a wide group that stays stuck, {order}"] = (
        CHAIN + "rack A: x y\n" + group("all", ["x", *members, "y"]),
        CHAIN_OUTCOME + ", 2 stuck",
    )

plain = seconds_for(CHAIN, CHAIN_OUTCOME)
ratios = {shape: seconds_for(*case) / plain for shape, case in CASES.items()}
for shape, ratio in ratios.items():
    print(f"{shape}: {ratio:.1f} times as long as a plain chain")
sys.exit(max(ratios.values()) > MAX_RATIO)
