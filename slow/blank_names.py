#!/usr/bin/env python3
# Draws every character in Chromium, and checks that a name can't have one that leaves no mark.
# That depends on the machine's fonts, so it isn't in the gate. Run it as:
#
#     stet build && PROGRAM=tmp/main slow/blank_names.py
import os
import pathlib
import subprocess
import sys
import unicodedata

sys.path.append(str(pathlib.Path(__file__).resolve().parent.parent / "test"))
import browser

# The font is that of a name in src/style.html.
FIND_BLANKS = """codes => {
  const pen = new OffscreenCanvas(64, 48).getContext("2d", { willReadFrequently: true });
  pen.font = 'bold 13px Menlo, "DejaVu Sans Mono", Consolas, monospace';
  const pixelsOf = name => {
    pen.clearRect(0, 0, 64, 48);
    pen.fillText(name, 20, 30);
    return new Uint32Array(pen.getImageData(0, 0, 64, 48).data.buffer);
  };

  const plain = pixelsOf("A");
  return codes.filter(code =>
    pixelsOf("A" + String.fromCodePoint(code)).every((pixel, at) => pixel == plain[at]));
}"""


def is_refused(name):
    command = [os.environ["PROGRAM"], "-", "--text"]
    run = subprocess.run(command, input=f"rack {name}:\n".encode(), capture_output=True)
    return run.returncode == 1


NOT_CHARACTERS = ("Cn", "Co", "Cs")  # Unassigned, private use and surrogates.
codes = [c for c in range(0x21, 0x110000) if unicodedata.category(chr(c)) not in NOT_CHARACTERS]
blanks = browser.evaluate("", FIND_BLANKS, codes)
assert 0xA0 in blanks and not is_refused("AB")

accepted = [f"U+{code:04X}" for code in blanks if not is_refused(f"A{chr(code)}")]
if accepted:
    sys.exit(f"these leave no mark, but a name may have them: {' '.join(accepted)}")
