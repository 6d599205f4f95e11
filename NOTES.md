# Notes

## Open questions about the spec
- **Other than which rack?** The spec doesn't say where a repair runs. Here a block is rebuilt in
  its own rack, once that has been replaced. So every survivor is in another rack, and only a block
  that was rebuilt earlier in the same rack is a local read.
- **Is a block that was already fetched free when groups are compared?** Here it isn't. A group's
  cost is the number of its members in other racks, and earlier fetches only break ties. So the
  totals aren't always the smallest possible.
- **Should a repair wait for a cheaper group?** Here it doesn't. A block is rebuilt in the first
  wave that can rebuild it.

## Rules that must always hold
1. A repair uses a group only when exactly one member is still missing. It never reads a block
   that is stuck, or that is rebuilt in the same wave or a later one.
2. Every block of a failed rack is either rebuilt once or shown as stuck, and no other block is.
3. No block is left waiting, or called stuck, when one of its groups could rebuild it.
4. Of the groups that could rebuild a block in its wave, none needs fewer reads from other racks
   than the one that is used.
5. Read totals count each fetched block once.
6. The picture shows every repair beside the blocks that it reads, and every stuck block with the
   groups that bind it. Nothing in it is hidden behind something else.
7. Blocks that are left over are called stuck under this method, and never lost.
