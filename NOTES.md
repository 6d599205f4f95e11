# Notes

## Open questions about the spec
None.

## Rules that must always hold
1. A repair uses a group only when exactly one member is still missing. It never reads a block
   that is stuck, or that is rebuilt in the same wave or a later one.
2. Every block of a failed rack is either rebuilt once or shown as stuck, and no other block is.
   Those that are left over are called stuck under this method, and never lost.
3. No block is left waiting, or called stuck, when one of its groups could rebuild it.
4. Of the groups that could rebuild a block in its wave, none needs fewer cross-rack reads than
   the one that is used. A read is cross-rack if its block is outside the rack where the repair is
   made, and a block that has moved is read from its new rack.
5. Read totals count each fetched block once, and the waves' new fetches add up to the total.
6. Each stuck block is in exactly one knot, with every group that binds it, or is listed as in no
   group. A knot is all the stuck blocks that are joined by shared groups, and no others.
7. No rack takes more moved blocks than its room, a failed rack takes none, and no rebuilt block
   goes without room while a live rack has some.
8. No block moves to a rack when another with room left is less crowded. If the standby rack has
   room left and is among the least crowded, the block goes there.
9. Neither spare room nor a standby rack changes which blocks are rebuilt in which wave, or the knots.
10. The text and the picture say what the plan does, in every name, number and wire. As drawn, each
    move has its old rack on the left and its new one on the right, and no name changes the order of
    the names and words around it.
11. The picture shows every repair beside the blocks that it reads, and every stuck block with the
    groups that bind it. Nothing in it is hidden behind something else.
12. The failed racks are exactly those that `--failed` names, or without it, those that the file does.
13. Every cluster that is accepted has a rack, and no two racks whose names differ only in the case
    of A to Z.
14. A character that can't be seen never splits a rack in two, or hides a line. README.md lists
    those characters.
15. Every cluster that is accepted gets a plan, in time that grows about as its size does, or if
    live racks have spare room, no faster than its size times their number.
16. An input that is refused prints no plan, and neither makes nor changes the file that `--out`
    names.
17. `--out` never replaces the file that the input was read from, by name or as standard input, or
    a file that holds exactly the input. It replaces any other file all at once. If FILE is `-` and
    standard input is the regular file that `--out` names, that is reported ahead of any mistake in
    the input or in a rack's name. Other clashes with `--out` are reported last.

## Other rules that a user would notice
### Repairs and totals
- Repairs choose wave by wave, and within a wave in their blocks' input order. Each chooses its rack
  and then its group. That order, and not the cards' places, decides which read is the new fetch.
- Between groups with equally few cross-rack reads, the one with the fewest blocks not yet fetched
  wins, and then the first in the input.
- A rebuilt block that a later repair reads counts as fetched, as a survivor does.
- The cross-rack number on a card is that repair's own, so the cards can add up to more than the
  total.
- Knots are numbered in the order of their first blocks in the input.

### Spare room
- Blocks that moved to a rack earlier count toward its crowding, even in the same wave.
- In a tie between racks, a rack's cross-rack reads are those of the best group that can rebuild the
  block there in this wave, and the first rack is the one whose first `rack` line comes first.
- Stuck blocks use no room.
- Any spare line, even a failed rack's, gives the summary a fourth line. `Spare room used` lists
  only the live racks that have one, and is left out if there are none.

### Input and options
- Lines end with LF or CR LF. Any other line break inside a line is refused, even in a comment.
- A word, and so a comment, may start just after a line's first colon.
- Only a block's name may have a colon, and not at its end. `failed`, `osd:7` and `unfailed:1` are
  valid blocks, so `rack A: a failed :A` and `rack A: a spare B:5` each have three.
- Names are case-sensitive. Blocks and groups may differ only in case, and `spare`, `failed:` and
  `--failed` need a rack's exact name.
- Two racks that differ only in case are refused at the first line with the later spelling.
- An accented letter is the same whether it's written as one character or two.
- These are refused: a block that is placed twice, a member that is in no rack or is listed twice, a
  group with fewer than two members, two groups with one name, and a failed rack that doesn't exist.
- A spare line is refused if it names no rack, if its rack already has one, or if it has anything
  but one number from 0 to 1000000000 in plain digits. That holds for a failed rack's too. Leading
  zeros are allowed, but a sign or a comma isn't, even in `5,`.
- The refusal of an input with no racks has no line number, and comes even if `--failed` is given. A
  mistake on a line is reported first.
- A rack with no blocks isn't a mistake. Nor is a cluster with no failed rack, whose plan says that
  no rack has failed.
- The spaces around a name in `--failed` or `--standby` are ignored, and a comma doesn't split the
  standby's. Only the last `--standby` is checked. If it names no rack, that is reported after any
  mistake in the input and then in `--failed`.

### Output
- In the SVG file, a name with a character of a right-to-left script is between the unseen marks
  U+2068 and U+2069, which may come along if it's copied. Arabic digits count, but Persian ones
  don't. The text has no such marks, so a terminal may reorder its names.
