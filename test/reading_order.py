#!/usr/bin/env python3
# Opens $PROGRAM's pictures in Chromium, and reads their labels by where each character is drawn.
# Right-to-left letters are written as escapes here, so that an editor doesn't reorder them.
import os
import re
import subprocess
import unicodedata

import browser

ALEF = "\u05d0"
SHELF = "\u0631\u0641"  # The Arabic word.

# Returns each label's characters, with the middle of each one.
MEASURE = """() => [...document.querySelectorAll("text")].map(label => {
  let at = 0;
  return [...label.textContent].map(char => {
    const box = label.getExtentOfChar(at);
    at += char.length;
    return [char, box.x + box.width / 2];
  });
})"""


def picture_of(description):
    command = [os.environ["PROGRAM"], "-"]
    run = subprocess.run(command, input=description.encode(), stdout=subprocess.PIPE, check=True)
    return run.stdout.decode()


def drawn_labels(descriptions):
    """Returns each label as its words and commas, with the places of their characters."""
    labels = []
    for chars in browser.evaluate("".join(map(picture_of, descriptions)), MEASURE):
        seen = [(char, x) for char, x in chars if unicodedata.category(char) != "Cf"]
        words = re.finditer("[^ ,]+|,", "".join(char for char, _ in seen))
        labels.append([(word[0], [x for _, x in seen[word.start() : word.end()]]) for word in words])
    return labels


def from_the_left(label):
    return [word for word, places in sorted(label, key=lambda word: min(word[1]))]


def check_moves():
    for old, new in [(ALEF, "3"), (f"{SHELF}1", f"{SHELF}3")]:
        move = f"rack {old}: x\nrack 2: b\nrack {new}:\ngroup g: x b\nspare {new}: 1\nfailed: {old}\n"
        arrows = [words for words in map(from_the_left, drawn_labels([move])) if "→" in words]
        assert [old, "→", new] in arrows, ascii(arrows)


check_moves()
