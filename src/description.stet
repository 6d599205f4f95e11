// Reads the text that describes a cluster. Its lines may come in any order:
//
//     rack A: a1 a2      # the blocks that a rack holds
//     group g: a1 b1 c1  # a parity group
//     spare C: 5         # a rack's room for more blocks
//     failed: A          # the racks that failed
part statements

import unicode
import ./cluster { Block, BlockId, Cluster, Group, Rack, RackId, Room, max_room }

pub type Problem =
  | not_utf8
  | odd_line_break
  | unprintable
  | invisible(Char)
  | unprintable_comment
  | number_with_hash
  | bad_line
  | rack_in_two_cases(later: Text, earlier: Text)
  | block_placed_twice(block: Text, rack: Text)
  | group_named_twice(Text)
  | group_too_small(Text)
  | member_listed_twice(Text)
  | bad_room
  | second_spare_line(rack: Text)
  | unknown_block(Text)
  | unknown_rack(Text)
  | no_racks

// A mistake in the input as a whole has no line number.
pub data Mistake { line_number: Int?, problem: Problem }

pub fn Mistake.message(self) -> Text {
  line_number = @line_number else return @problem.message()
  "line {line_number}: {@problem.message()}"
}

fn Problem.message(self) -> Text {
  match self {
    :not_utf8 => "the text isn't UTF-8"
    :odd_line_break => "lines have to end with LF or CR LF"
    :unprintable => "a name has a character that can't be printed"
    :invisible(c) => "a name has U+{Int(c).hex(4).upper_ascii()}, which can't be seen"
    :unprintable_comment => "a comment has a character that can't be printed"
    :number_with_hash => "write a number without #, or put a space after # to begin a comment"
    :bad_line =>
      "expected `rack NAME: BLOCKS`, `group NAME: BLOCKS`, `spare RACK: COUNT` or `failed: RACKS`"
    :rack_in_two_cases(later, earlier) => "rack {later} differs from rack {earlier} only in case"
    :block_placed_twice(block, rack) => "block {block} is already in rack {rack}"
    :group_named_twice(group) => "there is already a group {group}"
    :group_too_small(group) => "group {group} needs at least two members"
    :member_listed_twice(block) => "block {block} is in this group twice"
    :bad_room => "spare room must be one number from 0 to {max_room}"
    :second_spare_line(rack) => "rack {rack} already has a spare line"
    :unknown_block(block) => "block {block} isn't in any rack"
    :unknown_rack(rack) => "there is no rack {rack}"
    :no_racks => "the input has no racks"
  }
}

// Only the first mistake is reported. Every line is read before any name is looked up, so a line
// that can't be read comes first, wherever it is.
pub fn parse(input: [u8]) -> Cluster {
  claim if succeeds { marks_the_failed_racks(result.racks, lines_in(input)) }
  claim if succeeds { gives_the_spare_room(result.racks, lines_in(input)) }
  claim if succeeds { not result.racks.is_empty() }
  claim if succeeds { differ_by_more_than_case(result.racks) }
  claim if succeeds { result.standby is none }

  cluster_from(lines_in(input))
}

spec fn names_as_failed(statement: Statement, rack: Text) -> Bool {
  statement is :failed(names) and names.has(rack)
}

// A rack is marked if and only if a `failed:` line names it, and each such name is a rack's.
spec fn marks_the_failed_racks(racks: [Rack], lines: [Line]) -> Bool {
  (every rack in racks {
    rack.has_failed == any line in lines { names_as_failed(line.statement, rack.name) }
  })
    and every line in lines {
      if line.statement is :failed(names) {
        every name in names {
          any rack in racks { rack.name == name }
        }
      }
    }
}

spec fn gives_room(statement: Statement, rack: Rack) -> Bool {
  statement is :spare(name, room) and rack.name == name and rack.spare == room
}

// A rack has room only if a spare line gives it that much, and each spare line is obeyed.
spec fn gives_the_spare_room(racks: [Rack], lines: [Line]) -> Bool {
  (every rack in racks {
    rack.spare is none or any line in lines { gives_room(line.statement, rack) }
  })
    and every line in lines {
      if line.statement is :spare(_, _) {
        any rack in racks { gives_room(line.statement, rack) }
      }
    }
}

spec fn differ_by_more_than_case(racks: [Rack]) -> Bool {
  every id, rack in racks {
    every earlier in racks[..id] { earlier.name.lower_ascii() != rack.name.lower_ascii() }
  }
}

fn cluster_from(take lines: List<Line>) -> Cluster {
  claim if succeeds { marks_the_failed_racks(result.racks, old lines) }
  claim if succeeds { gives_the_spare_room(result.racks, old lines) }

  // Racks go first, since the other lines refer to them and to their blocks.
  var draft = Draft {}
  racks_first = lines.sorted_by(line => line.statement is not :rack(_, _))
  for index, line in racks_first {
    invariant marks_the_failed_racks(draft.racks, racks_first[..index])
    invariant gives_the_spare_room(draft.racks, racks_first[..index])

    draft.add(line.statement) catch problem { fail Mistake { line_number: line.number, problem } }
  }

  // Otherwise an export that died would look like a cluster in which nothing has failed.
  if draft.racks.is_empty() { fail Mistake { line_number: none, problem: :no_racks } }

  Cluster { racks: draft.racks, blocks: draft.blocks, groups: draft.groups }
}

// A cluster as it's being read.
type Draft {
  racks: List<Rack> = [],
  blocks: List<Block> = [],
  groups: List<Group> = [],
  rack_ids: Map<Text, RackId> = Map(),  // Its keys have A to Z in lower case.
  block_ids: Map<Text, BlockId> = Map(),
  group_names: Set<Text> = Set(),
}
  claim every key, id in @rack_ids { id < @racks.size and @racks[id].name.lower_ascii() == key }
  claim every id, rack in @racks { @rack_ids.get(rack.name.lower_ascii()) == id }

fn Draft.add(edit self, statement: Statement) {
  match statement {
    :rack(name, blocks) => @add_to_rack(name, blocks)
    :group(name, members) => @add_group(name, members)
    :spare(name, room) => @give_room(name, room)
    :failed(racks) => @mark_failed(racks)
  }
}

fn Draft.rack_named(self, name: Str) -> RackId {
  rack = @rack_ids.get(name.lower_ascii()) else fail Problem.unknown_rack(name)
  if @racks[rack].name != name { fail Problem.unknown_rack(name) }
  rack
}

fn Draft.give_room(edit self, name: Str, room: Room) {
  rack = @rack_named(name)
  if @racks[rack].spare is not none { fail Problem.second_spare_line(name) }
  @racks[rack].spare = room
}

fn Draft.mark_failed(edit self, names: [Text]) {
  claim succeeds == every name in names {
    any rack in old @racks { rack.name == name }
  }

  claim if succeeds {
    @racks.size == (old @racks).size and every id, rack in old @racks {
      @racks[id].name == rack.name
        and @racks[id].spare == rack.spare
        and @racks[id].has_failed == (rack.has_failed or names.has(rack.name))
    }
  }

  for name in names {
    rack = @rack_named(name)
    @racks[rack].has_failed = true
  }
}

fn Draft.add_to_rack(edit self, name: Str, block_names: [Text]) {
  claim @racks
    == if (old @racks).any(rack => rack.name.lower_ascii() == name.lower_ascii()) {
      old @racks
    } else {
      old @racks + [Rack { name }]
    }

  rack = @rack_ids.get_or_insert(name.lower_ascii(), @racks.size)
  if rack == @racks.size { @racks.push(Rack { name }) }

  // Otherwise a slip of the shift key would split one rack into two, of which only one fails.
  if @racks[rack].name != name { fail Problem.rack_in_two_cases(name, @racks[rack].name) }

  for block_name in block_names {
    if @block_ids.get(block_name) is some(placed) {
      fail Problem.block_placed_twice(block_name, @racks[@blocks[placed].rack].name)
    }

    @block_ids[block_name] = @blocks.size
    @blocks.push(Block { name: block_name, rack })
  }
}

fn Draft.add_group(edit self, name: Str, member_names: [Text]) {
  if @group_names.has(name) { fail Problem.group_named_twice(name) }

  var members = Set<BlockId>()
  for member_name in member_names {
    member = @block_ids.get(member_name) else fail Problem.unknown_block(member_name)
    if members.has(member) { fail Problem.member_listed_twice(member_name) }
    members.add(member)
  }

  // A lone member would be rebuilt from nothing.
  if members.size < 2 { fail Problem.group_too_small(name) }

  @group_names.add(name)
  @groups.push(Group { name, members: members.keys() })
}
