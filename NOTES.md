# Notes

## Open questions about the spec
None.

## Rules that must always hold
1. A repair uses a group only when exactly one member is still missing. It never reads a block
   that is stuck, or that is rebuilt in the same wave or a later one.
2. Every block of a failed rack is either rebuilt once or shown as stuck, and no other block is.
3. No block is left waiting, or called stuck, when one of its groups could rebuild it.
4. Of the groups that could rebuild a block in its wave, none needs fewer cross-rack reads than
   the one that is used. A read is cross-rack if its block is outside the rack where the repair is
   made, and a block that has moved is read from its new rack.
5. Read totals count each fetched block once, and the waves' new fetches add up to the total.
6. The picture shows every repair beside the blocks that it reads, and every stuck block with the
   groups that bind it. Nothing in it is hidden behind something else.
7. Blocks that are left over are called stuck under this method, and never lost.
8. Each stuck block is in exactly one knot, with every group that binds it, or is listed as in no
   group. A knot is all the stuck blocks that are joined by shared groups, and no others.
9. The failed racks are exactly those that `--failed` names, or without it, those that the file does.
10. The text and the picture say what the plan does, in every name, number and wire.
11. Every cluster that is accepted gets a plan, in time that grows about as its size does, or if
    live racks have spare room, no faster than its size times their number.
12. A character that can't be seen never splits a rack in two, or hides a line. README.md lists
    those characters, and a font may draw others as blank.
13. `--out` never replaces the file that the input was read from, by name or as standard input, or
    a file that holds exactly the input.
14. An input that is refused prints no plan, and neither makes nor changes the file that `--out`
    names.
15. Every cluster that is accepted has a rack, and no two racks whose names differ only in the case
    of A to Z.
16. No rack takes more moved blocks than its room, a failed rack takes none, and no rebuilt block
    goes without room while a live rack has some.
17. No block moves to a rack when another with room left is less crowded, even to the standby rack.
18. Spare room never changes which blocks are rebuilt in which wave, or the knots.
19. An input without spare lines shows nothing of spare room, in its text or its SVG file.
20. While the standby rack has room left, a rebuilt block goes elsewhere only to be less crowded.
21. Naming a standby rack never changes which blocks are rebuilt in which wave, or the knots.
22. Without `--standby`, no rack is a standby, and nothing of one shows in the text or the picture.
23. As drawn, each move has its old rack on the left and its new one on the right, whatever their
    names. No name changes the order of the names and words around it in the picture.

## Other rules that a user would notice
- A rebuilt block moves to a live rack with room left, and uses one place. Repairs choose wave by
  wave, and within a wave in their blocks' input order. They prefer the least crowding, then the
  standby rack, then the fewest cross-rack reads by the best group that can rebuild the block in
  this wave, then the most room left, and then the rack whose first `rack` line comes first. The
  group is chosen after that.
- `--standby` gives no room, and naming a rack that has none or has failed changes nothing. The text
  and the picture show a move to the standby rack like any other.
- The name after `--standby` is read as one of `--failed`'s is, without the spaces around it, but a
  comma doesn't split it. Only the last `--standby` counts, and the others aren't checked. A name
  that isn't exactly a rack's exits with 2, after any mistake in the input and then in `--failed`.
- Crowding is the number of members that the rack holds of each of the block's groups, added up over
  all its groups. Blocks that moved there earlier count, even in the same wave. A move is crowded if
  that was above 0, and it names, in input order, the groups that already had a member there.
- If no live rack has room left, a block is rebuilt in its own rack, once that has been replaced.
  Stuck blocks use no room, and room in a failed rack is ignored, even if `--failed` failed it.
- Any spare line, even a failed rack's, gives the summary a fourth line. `Spare room used` lists
  only the live racks that have one, and is left out if there are none.
- A group's cost is the number of its cross-rack reads, and earlier fetches only break ties. So the
  totals aren't always the smallest possible.
- A repair never waits for a cheaper group, since a missing block is a risk for as long as it waits.
- Between groups with equally few cross-rack reads, the one with the fewest blocks not yet fetched
  wins, and then the first in the input. A wave's repairs choose in the order of their blocks in the
  input. That order, and not the cards' places, also decides which read of a block is the new fetch.
- A rebuilt block that a later repair reads counts as fetched, as a survivor does.
- A block that is fetched into several racks still counts once in the cross-rack total. The number
  on a card is that repair's own, so the cards can add up to more than the total.
- A missing block that is in no group is stuck too. Knots are numbered in the order of their first
  blocks in the input.
- Lines end with LF or CR LF. Any other line break inside a line is refused, even in a comment.
- Names are case-sensitive, and are separated by spaces, tabs or commas. A `#` begins a comment only
  at the start of a word, which includes just after the line's first colon. Only a block's name may
  have a colon, and not at its end.
- A name that begins with `failed:` is refused on a `rack` line, as a failure that ran into it.
  `failed`, `osd:7` and `unfailed:1` are valid blocks, so `rack A: a failed :A` has three.
- Two racks that differ only in the case of A to Z are refused at the first line with the later
  spelling, whether or not either has failed. Blocks and groups may differ only in case, and
  `failed:` and `--failed` need a rack's exact name.
- These are refused: a block that is placed twice, a member that is in no rack or is listed twice, a
  group with fewer than two members, two groups with one name, and a failed rack that doesn't exist.
- A spare line is refused if it names no rack exactly, if its rack already has one, or if it has
  anything but one number from 0 to 1000000000 in plain digits. That holds for a failed rack's too.
  Leading zeros are allowed, but a sign or a comma isn't, even in `5,`.
- Only a line that begins with `spare` gives room, so `rack A: a spare B:5` has three blocks.
- In the SVG file, a name with a character of a right-to-left script is between the unseen marks
  U+2068 and U+2069, which may come along if it's copied. Arabic digits count, but Persian ones
  don't. The text has no such marks, so a terminal may reorder its names.
- An accented letter is the same whether it's written as one character or two.
- An input with no `rack` line is refused, with no line number, even if `--failed` is given. A
  mistake on a line is reported first.
- A rack with no blocks isn't a mistake. Nor is a cluster with no failed rack, whose plan says that
  no rack has failed.
- `--out` protects only this run's input. It replaces any other file that it names, all at once.
- If FILE is `-` and standard input is the regular file that `--out` names, that is reported ahead
  of any mistake in the input or in a rack's name. Other clashes with `--out` are reported last.
