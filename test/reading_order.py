#!/usr/bin/env python3
# Opens $PROGRAM's pictures in Chromium, and reads their labels by where each character is drawn.
# Right-to-left letters are written as escapes here, so that an editor doesn't reorder them.
import itertools
import os
import re
import subprocess
import unicodedata

import browser

ALEF = "\u05d0"
BET = "\u05d1"
SHELF = "\u0631\u0641"  # The Arabic word.
DIRECTION_MARKS = re.compile("[\u061c\u200e\u200f\u202a-\u202e\u2066-\u2069]")

# Each kind of name, with the positions of its characters as a reader should see them from the left.
NAMES = {
    "R2-": [0, 1, 2],
    "37": [0, 1],
    "[*": [0, 1],
    f"{ALEF}{BET}": [1, 0],
    f"{ALEF}{BET}+": [2, 1, 0],
    f"{ALEF}]": [1, 0],
    f"{SHELF}12": [2, 3, 1, 0],
    f"5{ALEF}": [1, 0],
    f"r{ALEF}{BET}": [0, 2, 1],
    f"{ALEF}rs": [1, 2, 0],
    "\u0661\u0662": [0, 1],  # Arabic digits run from the left, but turn what is between them.
    "\u06f1\u06f2": [0, 1],  # Persian digits don't.
    "\U0001e900\U0001e901": [1, 0],  # Adlam
}

# Returns each label's characters, with the middle of each one.
MEASURE = """() => [...document.querySelectorAll("text")].map(label => {
  let at = 0;
  return [...label.textContent].map(char => {
    const box = label.getExtentOfChar(at);
    at += char.length;
    return [char, box.x + box.width / 2];
  });
})"""


def picture_of(description):
    command = [os.environ["PROGRAM"], "-"]
    run = subprocess.run(command, input=description.encode(), stdout=subprocess.PIPE, check=True)
    return run.stdout.decode()


def drawn_labels(pictures):
    """Returns each label as its words and commas, with the places of their characters."""
    labels = []
    for chars in browser.evaluate("".join(pictures), MEASURE):
        seen = [(char, x) for char, x in chars if not DIRECTION_MARKS.match(char)]
        words = re.finditer("[^ ,]+|,", "".join(char for char, _ in seen))
        labels.append([(word[0], [x for _, x in seen[word.start() : word.end()]]) for word in words])
    return labels


def from_the_left(label):
    return [word for word, places in sorted(label, key=lambda word: min(word[1]))]


def check_moves():
    for old, new in [(ALEF, "3"), (f"{SHELF}1", f"{SHELF}3")]:
        move = f"rack {old}: x\nrack 2: b\nrack {new}:\ngroup g: x b\nspare {new}: 1\nfailed: {old}\n"
        labels = drawn_labels([picture_of(move)])
        arrows = [words for words in map(from_the_left, labels) if "→" in words]
        assert [old, "→", new] in arrows, ascii(arrows)


def check_order(labels):
    for label in labels:
        for (_, left), (_, right) in itertools.pairwise(label):
            assert max(left) <= min(right), f"drawn as {ascii(from_the_left(label))}"


def cluster_named(first, second):
    """Has each of these names everywhere that the picture can show a name."""
    return f"""
        rack {first}: {first} lone k
        rack {second}: {second}
        rack 9: 9
        group {first}: {first} {second}
        group {second}: {first} {second}
        group 9: {first} {second} k 9
        spare {second}: 1
        failed: {first} 9
    """


def check_kinds_of_name():
    pairs = list(itertools.permutations(NAMES, 2))
    labels = drawn_labels(picture_of(cluster_named(*pair)) for pair in pairs)
    check_order(labels)

    drawn = {tuple(from_the_left(label)) for label in labels}
    for first, second in pairs:
        assert (first, "→", second) in drawn and ("crowds:", first, second, "9") in drawn

    for word, places in itertools.chain(*labels):
        order = sorted(range(len(word)), key=lambda at: places[at])
        assert order == NAMES.get(word, order), f"{ascii(word)} is drawn in the order {order}"


def check_every_right_to_left_character():
    chars = [c for c in map(chr, range(0x110000)) if unicodedata.bidirectional(c) in ("R", "AL", "AN")]

    # However the list of failed racks is wrapped, two of each character's names are side by side.
    names = [c * count for c in chars if not DIRECTION_MARKS.match(c) for count in (1, 2, 3)]
    picture = picture_of("".join(f"rack {name}:\nfailed: {name}\n" for name in names))

    # The rest of this picture has just one name in each label, and is slow to draw.
    labels = drawn_labels([picture[: picture.index('<text class="prose"')] + "</g></svg>"])
    assert sum(map(len, labels)) > len(names)
    check_order(labels)


check_moves()
check_kinds_of_name()
check_every_right_to_left_character()
