# Reviews

## 2027-01-09, at c57805d
Two bugs, both in unusual names. Nothing wrong was found in the waves, moves, totals or knots.

### What was tried
- 4,000 random clusters, with shuffled lines, spare room, `--failed` and `--standby`. Their text
  matched a separate model written from NOTES.md, byte for byte. For 1,500 of them, the SVG was
  also parsed and checked for boxes that overlap or leave the page.
- Five pictures in Chromium, with Greek, Cyrillic, Hebrew, Arabic, emoji and markup in names.
- Control, format and space characters in a rack's name, and lines that run together.
- Input that is cut short, doubled, in UTF-16, or the program's own output. Odd option values.
  `--out` through links, to the input, to a folder, and from 20 runs at once. A full disk.
- Fourteen shapes at 100,000 and 400,000 blocks. The slowest took 3 s as text and 9 s as SVG.

### Bugs
**1. Some characters that can't be seen still split a rack in two.**

    printf 'rack A: x\nrack A\xef\xbf\xbc: y\ngroup g: x y\nfailed: A\n' | tmp/main - --text

- **Input:** the second `A` is followed by U+FFFC, which pasting from a rich document can leave
  behind. U+2800, the blank Braille pattern (`\xe2\xa0\x80`), does the same.
- **Right answer:** exit 1 at line 2, as for a no-break space there. NOTES.md refuses a name with a
  character that can't be seen, and its rule 12 says that one never splits a rack in two.
- **What it did:** it exits with 0, says `1 rebuilt in 1 wave, 0 stuck`, and rebuilds `x` by
  reading `y`, which is in the dead rack. In Chromium, both characters are blank, and the picture
  has two racks that read `A`, of which only one has failed.
- U+FFF9 to U+FFFB and U+1D159 are accepted too, but weren't looked at in a picture.

**2. A move between racks with Hebrew or Arabic names is drawn backwards.**

    rack رف1: x
    rack رف2: b
    rack رف3:
    group g: x b
    spare رف3: 1
    failed: رف1

- **Right answer:** the arrow on the card points from rack 1, which failed, to rack 3. README.md
  and the legend say `old rack → new rack`, and rule 10 says that the picture says what the plan does.
- **What it did:** in Chromium, the card has rack 3 on the left and rack 1 on the right, and the
  arrow still points right. So it shows the block moving from the live rack into the dead one.
  Racks named א and ג do the same. The text and the Racks section are right.
- It only shows once the picture is drawn, since the SVG's source has the names in the right order.

### For the owner to decide
These follow the rules as written, but could hurt. Each exits with 0 and gives no warning.
- **An export that dies partway still gets a plan.** `head -n -1 examples/two-racks.txt` says
  `No rack has failed`, and with `-o` that replaces the last plan. With `head -c -3`, only A has
  failed, and 1 block is stuck in place of 5. If `group g: a b c` is cut to `group g: a b`, the plan
  rebuilds `a` from `b` alone, which would give wrong data. Should a last line with no line end be
  refused, or an input be able to mark its end?
- **Joining files can still lose a failure,** if the first has no last line end. `rack A: a1` and
  `failed:A` make a block called `a1failed:A`, and `# end` and `failed: A` make one comment. Both say
  `No rack has failed`.
- **The standby is passed over while it has room,** which is the open question in NOTES.md. With
  `x y` in failed rack A, groups `x b` and `x y c`, and room for 9 in empty racks S and D,
  `--standby S` sends `x` to S and `y` to D.
- **Already settled by the owner, and seen again:** `r1` beside `r01`, or a Latin A beside a
  Cyrillic one, makes a plan that reads from the dead rack. And `sed … f | tmp/main - -o f` replaces
  the description with the picture.

## 2027-01-09, a second look, at 4a6255b
No new bug. The two above are still there, and each reaches a little further than was recorded.

### What was tried
- 1,500 random pictures, read by what is drawn where. Their 21,000 cards, with each read, badge,
  warning and green wire, and their 30,000 knot wires all agreed with the text.
- Twelve pictures whose labels Chromium measured, with long paths, 200 failed racks and room for a
  billion. No label left its box or met another, except in Hindi and Thai. There were no fonts for
  those, so that shows nothing either way.
- Every Unicode character in a name. Each is refused, or comes back whole from a valid SVG file.
  The 13,231 that can be decomposed name the same rack either way, in the file and in `--failed`.
- 20,000 damaged copies of the examples. Each gave a valid picture, or exit 1 and no plan.
- Named pipes, `/dev/stdout` appending to a log, closed streams, a private file, a 255-byte file
  name, and an input replaced during a run. A run that is killed while saving keeps the old plan.
- 23 shapes of size 400,000, such as trees, grids and reversed chains. The slowest took 1 s as text
  and 5 s as SVG. In a hall like the ticket's, the standby took all 428 blocks.

### More on the two bugs
**1. U+FFF9, U+FFFA and U+FFFB are blank too.**

    printf 'rack A: x\nrack A\xef\xbf\xb9: y\ngroup g: x y\nfailed: A\n' | tmp/main -

- **Right answer:** exit 1 at line 2, by rule 12.
- **What it did:** it draws two racks that read `A`, and rebuilds `x` from `y`, in the dead rack.
- Of 39,000 accepted characters drawn after an `A` in Chromium, only these three, U+FFFC and U+2800
  left no mark. Other fonts may have more.

**2. One Hebrew name is enough to turn a move around,** if the new rack's name is a number.

    printf 'rack א: x\nrack 2: b\nrack 3:\ngroup g: x b\nspare 3: 1\nfailed: א\n' | tmp/main -

- **Right answer:** the card's arrow points from the failed rack to rack 3, by rule 10.
- **What it did:** in Chromium, it points from rack 3 to the failed rack. So README.md's "if both
  racks have Hebrew or Arabic names" is too narrow. A move from rack 1 to rack ג is drawn rightly.

### For the owner to decide
Each of these exits with 0 and gives no warning.
- **A `#` before a rack's number drops its failure.** With racks `1` and `2`, `failed: #2` says
  `No rack has failed`, and `failed: 1, #2` makes a plan that reads from rack 2. That follows the
  rule for comments, but people do write numbers so. Should a `#` that touches the next word be
  refused on a `failed:` line?
- **A comment may hold control characters.** `printf '#\bfailed: A\n'` makes a line that a terminal
  shows as `failed: A`, but the plan says `No rack has failed`. Does rule 12 cover that?
- **`--out` replaces the file on standard input, if a header was read from it first,** as in
  `{ read header; tmp/main - -o f; } < f`. It's like the `sed` case that the owner has settled, but
  README.md says that the file that the input was read from is protected.
