# Storage Repair Cascade

This command is for storage engineers who protect blocks with overlapping parity groups, in which
any one missing member can be rebuilt from the others. You give it your racks, your groups and the
racks that failed. It finds the waves in which the missing blocks can be rebuilt, preferring groups
with few reads from other racks, and shows that plan as text or as an SVG picture. Blocks that it
can't rebuild are called stuck, and are shown apart, as knots, with the groups that bind them.

## A first plan
In examples/small.txt, a rack that holds two blocks has failed:

    rack A: a1 a2      # the blocks in a rack
    rack B: b1
    group g: a1 b1     # any one member can be rebuilt from all the others
    group h: a1 a2
    failed: A

From the top of this project, build the command and ask it for the plan:

    stet release -o out/repair-cascade
    out/repair-cascade examples/small.txt --text

It prints:

    Failed: rack A
    2 blocks missing: 2 rebuilt in 2 waves, 0 stuck under this method
    2 blocks fetched, 1 across racks (each block counts once)

    Wave 1: 1 repair, 1 new fetch
      a1 in rack A, by group g
        from other racks: b1

    Wave 2: 1 repair, 1 new fetch
      a2 in rack A, by group h
        from the same rack: a1

Group `h` begins with both of its members missing, so `a2` has to wait until `a1` has been rebuilt.

## Planning for your own cluster
Describe the cluster in a file, or give `-` to read it from standard input. There are four kinds of
line, which may come in any order:
- `rack NAME: BLOCKS` lists the blocks in a rack, on as many lines as you like.
- `group NAME: BLOCKS` lists the members of a parity group.
- `failed: RACKS` lists the racks that failed.
- `spare RACK: COUNT` gives a rack room for that many more blocks, if any are to move.

Spaces, tabs and commas separate names, and a `#` at the start of a word begins a comment.

Without `--text`, the command prints the picture. `--out`, or `-o`, saves either one to a file:

    out/repair-cascade examples/two-racks.txt -o plan.svg

`--failed` tries other failures in place of the file's:

    out/repair-cascade examples/two-racks.txt --text --failed A,C

The command exits with 0 if it made a plan, even one with stuck blocks, with 1 for a mistake in the
input, with 2 for a wrong option or a file that can't be read, and with 3 if the output can't be
written.

## Reading the picture
This is the picture of examples/two-racks.txt:

![Three waves of repairs and one knot](examples/two-racks.svg)

- **Waves** run from left to right. Each card is one repair: its group, the blocks that it reads,
  and the block that it rebuilds. An orange wire is a read from another rack, and a dotted one is
  of a block that another repair has fetched.
- **Green wires** between cards lead to the repairs that had to wait for that block. A block from
  an older wave has no such wire, but its badge says which wave rebuilt it.
- **Knots** join each stuck block to its groups. They're stuck under this method only. Solving
  several groups together, or another copy, may still recover them.

A read is cross-rack if its block is outside the rack where the repair is made.

## Rebuilding onto live racks
With spare lines, repairs needn't wait for the failed rack to be replaced. Each block moves to the
live rack with room left that holds the fewest members of its groups. Ties go to the fewest
cross-rack reads, then the most room left, then the first rack. Once the room runs out, or if there
is none, a block is rebuilt in its own rack. In examples/spare-room.txt, rack A fails with five
blocks, and the others have room for four:

    spare B: 1
    spare C: 2
    spare E: 1

![Four blocks move, two of them crowded, and one has no room](examples/spare-room.svg)

- **A move's card** gives the old and new racks, as `A → C`. A later card gives just the new one.
- **A yellow warning** names the groups that the move crowds. They already had a member in the new
  rack, so if that rack fails, each will miss two or more at once.
- **Under Racks,** a moved block is in its new rack, and a dotted outline marks where it was.

With `--text`, a move reads:

    a2 from rack A to rack C, by group g2
      from other racks: b2 d1
      crowds: g4

## Filling a standby rack first
With `--standby RACK`, rebuilt blocks go to that rack first, while it has room left, even if that
takes more cross-rack reads, or other racks have more room or come earlier. Only crowding counts for
more: a block passes over the standby if another rack with room holds fewer members of its groups.
A block that doesn't go there chooses among the other racks as above. In examples/standby.txt, both
blocks would move to rack D, but this sends them to rack S:

    out/repair-cascade examples/standby.txt --text --standby S

The room still comes from the rack's spare line, so naming a rack that has none, or that has failed,
changes nothing. The option takes one rack's exact name, and if it's given twice, the last counts.
The text and the picture show a move to the standby like any other.

## Rare refusals and limits
NOTES.md has the finer rules, which neither this page nor SPEC.md gives.

### Comments
`failed: A #B` fails only A, since `#B` is a comment. After other words, a comment can't begin with
`#` and a digit, 0 to 9, since the `#2` in `failed: 1, #2` could be meant as a rack. Write `2` for
the rack, or `# 2` for a comment. A whole line such as `#2 is back` is a comment, and `disk#3` and
`osd:#7` are names. An ASCII control character in a comment is refused, unless it's a tab.

### Racks and names
An input with no racks is refused, and so are two racks whose names differ only in the case of A to
Z. No other likeness is guessed at: a Latin A and a Cyrillic А, `r1` and `r01`, or `É` and `é` make
separate racks, and one stays up when the other fails. A block's name can't begin with `failed:`,
which is taken for a failure that ran into the line before it.

A name is refused if it has any of these characters:
- A control character, or one that Unicode calls white space or default ignorable, such as a
  no-break space, a zero-width joiner or a mark that changes the direction of text.
- The blanks U+2800, U+FFF9 to U+FFFC and U+1D159.
- U+FFFE, U+FFFF, or U+10FE80 to U+10FEFF, which can't be printed.

A font may draw other characters as blank. Those are accepted, so two racks can still look alike.

In the picture, a name with right-to-left characters, such as Hebrew or Arabic, reads in the
direction of its first letter. The names and words around it stay in order from left to right.

### Input that was cut short
An input that was cut short, or files that were joined without a line end, can't always be told from
a valid input, and the plan can then be wrong. If `group g: a b c` is cut to `group g: a b`, `a` is
rebuilt from `b` alone. If `failed: A` is joined to a last line of `# end`, no rack has failed.

### The files that `--out` replaces
`--out` protects only this run's input: the file that it was read from, or one that holds exactly the
same bytes. That includes the file on standard input, however much of it was read before. So this is
refused:

    cp examples/two-racks.txt copy.txt
    { read header; out/repair-cascade - -o copy.txt; } < copy.txt

It replaces any other file that it names, even a description, and a pipe doesn't say which file fed
it. So this replaces copy.txt with the picture, because sed changed the input:

    sed s/tmp/temp/ copy.txt | out/repair-cascade - -o copy.txt

### Time and memory
Memory is the only practical limit on size, but the picture is only comfortable to read up to some
hundreds of missing blocks. Each move looks at every rack that has room left, so room in many racks
takes longer.

slow/measure.py measured these clusters, each of a million blocks. In the striped ones, the racks are
equally full, and each block is in one group of ten that spans ten racks. Every tenth rack fails, and
100,000 blocks are rebuilt in one wave. In the chain, all but one block are in the failed rack, and
each is rebuilt from the one before it, in a wave of its own.

| Cluster | As text | As SVG |
|-|-|-|
| Striped over 1,000 racks, with no spare room | 0.6 s, 0.3 GB | 3 s, 1.7 GB |
| Striped over 1,000 racks, with room for 1,000 blocks in each of 900 | 2 s, 0.3 GB | 4 s, 1.8 GB |
| Striped over 10,000 racks, with room for 1,000 blocks in each of 9,000 | 13 s, 0.3 GB | 16 s, 1.8 GB |
| One chain, with no spare room | 1.4 s, 0.7 GB | 12 s, 5.9 GB |

## What's proved, and what's tested
The proofs begin once each line of the input has been understood, and end at the plan. Reading the
lines, and showing the plan as text or a picture, are only tested. The proofs also rely on the
claims of Stet's own libraries. `stet prove --thorough` checks the proofs, and
`stet test --thorough --scripts` runs the tests.

These are proved:
- **Refusals** (src/description.stet, src/main.stet). Every cluster that is accepted has a rack, and
  no two racks whose names differ only in the case of A to Z. An input that is refused prints no
  plan, and neither makes nor changes the file that `--out` names.
- **Failures** (src/description.stet, src/main.stet). The racks marked as failed are exactly those
  on the file's `failed:` lines, or those that `--failed` names, which changes nothing else. A name
  that is no rack's is refused. The text or picture is made from the plan for those failures.
- **Spare lines** (src/description.stet, src/main.stet). Each rack has just the room that its spare
  line gives, or none if it has no such line. `--failed` doesn't change that number.
- **Finishing** (src/plan.stet). Making a plan always ends, and never crashes unless memory runs
  out, for any cluster of up to 2^32 blocks.
- **Repairs** (src/rules.stet). Exactly the blocks of the failed racks are missing, and each is
  either rebuilt once or stuck.
  - A block is rebuilt from a group only if it's that group's one missing member as its wave begins.
  - No block misses a wave in which some group could rebuild it, and no other order of repairs from
    one group at a time could reach a block that is called stuck.
  - No group that could rebuild a block in its wave has fewer cross-rack reads than the one chosen.
    That holds for each repair by itself, in the rack where it's made, so the totals may not be the
    smallest possible.
- **Moves** (src/spare_rules.stet, src/plan_rules.stet).
  - No rack takes more moved blocks than its room, and a failed rack takes none. If any block is
    rebuilt in its own rack, all the room in live racks has been used.
  - No block moves to a rack when another that still has room is less crowded. Crowding is how many
    members of each of the block's groups the rack holds by then, added up over those groups.
  - A move's `crowds` are exactly its groups that already had a member there, in input order.
  - Clusters that differ only in their spare room or their standby rack rebuild the same blocks in
    each wave, leave the same ones stuck, and have the same blocks in their knots.
- **The standby rack** (src/main.stet, src/spare_rules.stet, src/plan_rules.stet). The rules for
  repairs and moves above hold with one too.
  - It's the rack that `--standby` names, and without the option there is none. The option changes
    nothing else in the cluster, and a name that is no rack's is refused.
  - While it has room left, a block only moves to another rack if that one is less crowded.
- **Waves** (src/plan_rules.stet). The plan lists each repair once, in its own wave, and no wave is
  empty. A repair reads just the other members of its group, each of which survived or was rebuilt
  in an earlier wave, and its cross-rack reads are marked and counted rightly. The rebuilt and stuck
  counts add up to the missing blocks.
- **Totals** (src/plan_rules.stet). The fetched total counts each block that is read, once. The
  cross-rack total counts each block that is read from another rack, once. Only a block's first read
  is a new fetch, and the waves' new fetches add up to the fetched total.
- **Knots** (src/knot_rules.stet). Each stuck block is in exactly one knot, or is listed as in no
  group if it has none, and no other block is. A knot has every group of its blocks once, with that
  group's stuck members, which are all in the knot. No knot could be split without cutting a group.

The rest is only tested:
- **Reading.** Random clusters are written out and read back, and other tests try mistakes.
  - The tests cover telling what kind each line is, skipping or refusing comments, and getting names
    and spare numbers from the lines, `--failed` and `--standby`.
  - They check that valid input is accepted, and that blocks are put in their racks and groups.
  - They check the other refusals, every message and line number, and which mistake comes first.
  - They check that odd line breaks and invisible characters are refused, and try every character in
    Unicode in a name. slow/blank_names.py, which is run by hand, looks for any that is accepted and
    that Chromium draws as blank with the machine's fonts.
- **Breaking ties.** The choice between equally crowded racks other than the standby, and between
  equally cheap groups, is compared with a slow model. That a standby with no room changes nothing
  is tested on random clusters.
- **Showing the plan.** Every line of the text, and every word, kind of chip and wire of the picture,
  is compared with src/expected.tests on some 200 clusters, with and without spare room. That
  includes the counts in the `Spare room` line. Other tests check that nothing is hidden, that the
  SVG holds the shapes that were laid out, and that stuck blocks are never called lost. They
  estimate the width of text. test/reading_order.py checks in Chromium, if that's installed, that
  right-to-left names turn no move around and reorder no words. No other viewer is tried.
- **Files and exit codes.** src/main.tests and src/command/ run the whole command. test/large.py
  checks that reading and drawing end without a crash on seven shapes of 50,000 blocks, and
  test/keeps_input.sh checks that `--out` spares the input. Once some of standard input has been
  read, its file is found through /dev/stdin, which has only been tried on Linux.
- **Speed.** test/growth.py checks that no awkward shape of 200,000 blocks that it tries takes much
  longer to plan than a plain one, with room in up to four racks.
