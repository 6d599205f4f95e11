// Reads the text that describes a cluster. Its lines may come in any order:
//
//     rack A: a1 a2      # the blocks that a rack holds
//     group g: a1 b1 c1  # a parity group
//     spare C: 5         # a rack's room for more blocks
//     failed: A          # the racks that failed
import unicode
import ./cluster { Block, BlockId, Cluster, Group, Rack, RackId, Room, max_room }

pub type Problem =
  | not_utf8
  | odd_line_break
  | unprintable
  | invisible(Char)
  | unprintable_comment
  | number_with_hash
  | bad_line
  | rack_in_two_cases(later: Text, earlier: Text)
  | block_placed_twice(block: Text, rack: Text)
  | group_named_twice(Text)
  | group_too_small(Text)
  | member_listed_twice(Text)
  | bad_room
  | second_spare_line(rack: Text)
  | unknown_block(Text)
  | unknown_rack(Text)
  | no_racks

// A mistake in the input as a whole has no line number.
pub data Mistake { line_number: Int?, problem: Problem }

pub fn Mistake.message(self) -> Text {
  line_number = @line_number else return @problem.message()
  "line {line_number}: {@problem.message()}"
}

fn Problem.message(self) -> Text {
  match self {
    :not_utf8 => "the text isn't UTF-8"
    :odd_line_break => "lines have to end with LF or CR LF"
    :unprintable => "a name has a character that can't be printed"
    :invisible(c) => "a name has U+{Int(c).hex(4).upper_ascii()}, which can't be seen"
    :unprintable_comment => "a comment has a character that can't be printed"
    :number_with_hash => "write a number without #, or put a space after # to begin a comment"
    :bad_line =>
      "expected `rack NAME: BLOCKS`, `group NAME: BLOCKS`, `spare RACK: COUNT` or `failed: RACKS`"
    :rack_in_two_cases(later, earlier) => "rack {later} differs from rack {earlier} only in case"
    :block_placed_twice(block, rack) => "block {block} is already in rack {rack}"
    :group_named_twice(group) => "there is already a group {group}"
    :group_too_small(group) => "group {group} needs at least two members"
    :member_listed_twice(block) => "block {block} is in this group twice"
    :bad_room => "spare room must be one number from 0 to {max_room}"
    :second_spare_line(rack) => "rack {rack} already has a spare line"
    :unknown_block(block) => "block {block} isn't in any rack"
    :unknown_rack(rack) => "there is no rack {rack}"
    :no_racks => "the input has no racks"
  }
}

type Subject = rack(Text) | group(Text) | spare(rack: Text, Room) | failed

// A line, with the names that follow its colon.
type Statement { line_number: Int, subject: Subject, names: List<Text> }

const separators = ascii_set(" \t,")
const blanks = ascii_set(" \t")
const byte_order_mark = "\u{feff}"

// An editor may begin a new line at one of these, so a comment mustn't hide what follows it.
const odd_line_breaks = ["\r", "\u{b}", "\u{c}", "\u{85}", "\u{2028}", "\u{2029}"]

// A terminal acts on these, so a comment with a backspace in it could show as some other line.
const controls = ascii_set_where(byte => byte is 0..=0x1f | 0x7f).without("\t")

pub fn parse(input: [u8]) -> Cluster {
  claim if succeeds { marks_the_failed_racks(result.racks, statements_in(input)) }
  claim if succeeds { gives_the_spare_room(result.racks, statements_in(input)) }
  claim if succeeds { not result.racks.is_empty() }
  claim if succeeds { differ_by_more_than_case(result.racks) }
  claim if succeeds { result.standby is none }

  cluster_from(statements_in(input))
}

spec fn names_as_failed(statement: Statement, rack: Text) -> Bool {
  statement.subject is :failed and statement.names.has(rack)
}

// A rack is marked if and only if a `failed:` line names it, and each such name is a rack's.
spec fn marks_the_failed_racks(racks: [Rack], statements: [Statement]) -> Bool {
  (every rack in racks {
    rack.has_failed == any statement in statements { names_as_failed(statement, rack.name) }
  })
    and every statement in statements {
      every name in statement.names {
        if statement.subject is :failed {
          any rack in racks { rack.name == name }
        }
      }
    }
}

spec fn gives_room(statement: Statement, rack: Rack) -> Bool {
  statement.subject is :spare(name, room) and rack.name == name and rack.spare == room
}

// A rack has room only if a spare line gives it that much, and each spare line is obeyed.
spec fn gives_the_spare_room(racks: [Rack], statements: [Statement]) -> Bool {
  (every rack in racks {
    rack.spare is none or any statement in statements { gives_room(statement, rack) }
  })
    and every statement in statements {
      if statement.subject is :spare(_, _) {
        any rack in racks { gives_room(statement, rack) }
      }
    }
}

spec fn differ_by_more_than_case(racks: [Rack]) -> Bool {
  every id, rack in racks {
    every earlier in racks[..id] { earlier.name.lower_ascii() != rack.name.lower_ascii() }
  }
}

fn statements_in(input: [u8]) -> List<Statement> {
  var statements = List<Statement>(), line_number = 0
  for line in (input.strip_prefix(byte_order_mark) else input).split('\n') {
    line_number += 1
    statement = parse_line(line.trim(), line_number) catch problem {
      fail Mistake { line_number, problem }
    }

    if statement is some(found) { statements.push(found) }
  }

  statements
}

fn cluster_from(take statements: List<Statement>) -> Cluster {
  claim if succeeds { marks_the_failed_racks(result.racks, old statements) }
  claim if succeeds { gives_the_spare_room(result.racks, old statements) }

  // Racks go first, since the other lines refer to them and to their blocks.
  var draft = Draft {}
  racks_first = statements.sorted_by(statement => statement.subject is not :rack(_))
  for index, statement in racks_first {
    invariant marks_the_failed_racks(draft.racks, racks_first[..index])
    invariant gives_the_spare_room(draft.racks, racks_first[..index])

    draft.add(statement) catch problem {
      fail Mistake { line_number: statement.line_number, problem }
    }
  }

  // Otherwise an export that died would look like a cluster in which nothing has failed.
  if draft.racks.is_empty() { fail Mistake { line_number: none, problem: :no_racks } }

  Cluster { racks: draft.racks, blocks: draft.blocks, groups: draft.groups }
}

// Returns none if the line is blank or is only a comment.
fn parse_line(line: [u8], line_number: Int) -> Statement? {
  words = without_comment(line)
  comment = line[words.size..]
  if odd_line_breaks.any(mark => comment.contains(mark)) { fail Problem.odd_line_break }

  text = words.utf8() else fail Problem.not_utf8
  if comment.find_in(controls) is not none { fail Problem.unprintable_comment }
  if text.is_blank() { return none }

  // Otherwise `failed: 1, #2` would quietly leave rack 2 up.
  if comment.get(1) is some(first) and first.is_digit() { fail Problem.number_with_hash }

  (head, some(tail)) = text.cut(':') else fail Problem.bad_line
  subject: Subject = match names_in(head) {
    ["rack", name] => :rack(name)
    ["group", name] => :group(name)
    ["spare", name] => return Statement {
      line_number,
      subject: :spare(name, room_in(tail)),
      names: [],
    }
    ["failed"] => :failed
    else => fail Problem.bad_line
  }

  // Otherwise `rack hall:7: a` would quietly put the blocks `7:` and `a` in a rack called `hall`.
  names = names_in(tail)
  if names.any(name => name.ends_with(":")) { fail Problem.bad_line }

  // A failure that ran into a rack's line would become a block. Other lines look their names up.
  if subject is :rack(_) and names.any(name => name.starts_with("failed:")) {
    fail Problem.bad_line
  }

  Statement { line_number, subject, names }
}

// A comma isn't a separator here, since `1,` may be what is left of `1,000`.
fn room_in(text: Str) -> Room {
  number = text.trim_chars(blanks).parse_digits(10) else fail Problem.bad_room
  Room.of(number) else fail Problem.bad_room
}

// A # inside a word, as in disk#3 or osd:#7, is part of the name. Only the first colon ends a word.
fn without_comment(line: [u8]) -> [u8] {
  colon = line.find(':')
  for at, byte in line {
    if byte == '#' and (at == 0 or colon == at - 1 or separators.has(line[at - 1])) {
      return line[..at]
    }
  }

  line
}

// Two names that differ only in a way that can't be seen would split one rack into two, of which
// only one fails. So an invisible character is refused, and an accent is given one spelling.
fn names_in(text: Str) -> List<Text> {
  var names = List<Text>()
  for name in text.split_in(separators) {
    for c in name.chars {
      if is_unprintable(c) { fail Problem.unprintable }
      if is_invisible(c) { fail Problem.invisible(c) }
    }

    if not name.is_empty() { names.push(unicode.nfc(name)) }
  }

  names
}

// An SVG file can't hold U+FFFE or U+FFFF, even escaped.
fn is_unprintable(c: Char) -> Bool { c.is_unsafe_to_print() or Int(c) is 0xfffe | 0xffff }

// No property in Unicode marks the empty Braille pattern, the three annotation marks, the stand-in
// for an object or the null notehead, but fonts draw them as blanks too.
fn is_invisible(c: Char) -> Bool {
  c.is_space() or unicode.is_default_ignorable(c) or Int(c) is 0x2800 | 0xfff9..=0xfffc | 0x1d159
}

// A cluster as it's being read.
type Draft {
  racks: List<Rack> = [],
  blocks: List<Block> = [],
  groups: List<Group> = [],
  rack_ids: Map<Text, RackId> = Map(),  // Its keys have A to Z in lower case.
  block_ids: Map<Text, BlockId> = Map(),
  group_names: Set<Text> = Set(),
}
  claim every key, id in @rack_ids { id < @racks.size and @racks[id].name.lower_ascii() == key }
  claim every id, rack in @racks { @rack_ids.get(rack.name.lower_ascii()) == id }

fn Draft.add(edit self, statement: Statement) {
  match statement.subject {
    :rack(name) => @add_to_rack(name, statement.names)
    :group(name) => @add_group(name, statement.names)
    :spare(name, room) => @give_room(name, room)
    :failed => @mark_failed(statement.names)
  }
}

fn Draft.rack_named(self, name: Str) -> RackId {
  rack = @rack_ids.get(name.lower_ascii()) else fail Problem.unknown_rack(name)
  if @racks[rack].name != name { fail Problem.unknown_rack(name) }
  rack
}

fn Draft.give_room(edit self, name: Str, room: Room) {
  rack = @rack_named(name)
  if @racks[rack].spare is not none { fail Problem.second_spare_line(name) }
  @racks[rack].spare = room
}

fn Draft.mark_failed(edit self, names: [Text]) {
  claim succeeds == every name in names {
    any rack in old @racks { rack.name == name }
  }

  claim if succeeds {
    @racks.size == (old @racks).size and every id, rack in old @racks {
      @racks[id].name == rack.name
        and @racks[id].spare == rack.spare
        and @racks[id].has_failed == (rack.has_failed or names.has(rack.name))
    }
  }

  for name in names {
    rack = @rack_named(name)
    @racks[rack].has_failed = true
  }
}

fn Draft.add_to_rack(edit self, name: Str, block_names: [Text]) {
  claim @racks
    == if (old @racks).any(rack => rack.name.lower_ascii() == name.lower_ascii()) {
      old @racks
    } else {
      old @racks + [Rack { name }]
    }

  rack = @rack_ids.get_or_insert(name.lower_ascii(), @racks.size)
  if rack == @racks.size { @racks.push(Rack { name }) }

  // Otherwise a slip of the shift key would split one rack into two, of which only one fails.
  if @racks[rack].name != name { fail Problem.rack_in_two_cases(name, @racks[rack].name) }

  for block_name in block_names {
    if @block_ids.get(block_name) is some(placed) {
      fail Problem.block_placed_twice(block_name, @racks[@blocks[placed].rack].name)
    }

    @block_ids[block_name] = @blocks.size
    @blocks.push(Block { name: block_name, rack })
  }
}

fn Draft.add_group(edit self, name: Str, member_names: [Text]) {
  if @group_names.has(name) { fail Problem.group_named_twice(name) }

  var members = Set<BlockId>()
  for member_name in member_names {
    member = @block_ids.get(member_name) else fail Problem.unknown_block(member_name)
    if members.has(member) { fail Problem.member_listed_twice(member_name) }
    members.add(member)
  }

  // A lone member would be rebuilt from nothing.
  if members.size < 2 { fail Problem.group_too_small(name) }

  @group_names.add(name)
  @groups.push(Group { name, members: members.keys() })
}
