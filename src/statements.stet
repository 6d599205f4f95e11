// Reads each line by itself: the forms of a line, what a comment may hold and what a name may hold.
part of description

type Statement =
  | rack(name: Text, blocks: List<Text>)
  | group(name: Text, members: List<Text>)
  | spare(rack: Text, Room)
  | failed(racks: List<Text>)

type Line { number: Int, statement: Statement }

const separators = ascii_set(" \t,")
const blanks = ascii_set(" \t")
const byte_order_mark = "\u{feff}"

// Leaves out the lines that are blank or are only a comment.
fn lines_in(input: [u8]) -> List<Line> {
  var lines = List<Line>(), number = 0
  for line in (input.strip_prefix(byte_order_mark) else input).split('\n') {
    number += 1
    found = parse_line(line.trim()) catch problem { fail Mistake { line_number: number, problem } }
    if found is some(statement) { lines.push(Line { number, statement }) }
  }

  lines
}

fn parse_line(line: [u8]) -> Statement? {
  start = comment_start(line)
  words = line[..start].utf8()
  has_words = words is some(text) and not text.is_blank()

  // If a line has several mistakes, the order of these arms decides which one is reported.
  match (words, problem_in_comment(line[start..], follows_words: has_words)) {
    (_, some(:odd_line_break)) => fail Problem.odd_line_break
    (none, _) => fail Problem.not_utf8
    (_, some(problem)) => fail problem
    (some(text), none) => if has_words { statement_in(text) } else { none }
  }
}

// These are the forms of a line. A mistake before the colon is reported ahead of one after it.
fn statement_in(text: Str) -> Statement {
  (head, some(tail)) = text.cut(':') else fail Problem.bad_line
  match names_in(head) {
    ["rack", name] => :rack(name, new_block_names_in(tail))
    ["group", name] => :group(name, names_in(tail))
    ["spare", name] => :spare(name, room_in(tail))
    ["failed"] => :failed(names_in(tail))
    else => fail Problem.bad_line
  }
}

// A comma isn't a separator here, since `1,` may be what is left of `1,000`.
fn room_in(text: Str) -> Room {
  number = text.trim_chars(blanks).parse_digits(10) else fail Problem.bad_room
  Room.of(number) else fail Problem.bad_room
}

// Returns the line's size if it has no comment. A # inside a word, as in disk#3 or osd:#7, is part
// of the name. Only the first colon ends a word.
fn comment_start(line: [u8]) -> Size {
  colon = line.find(':')
  for at, byte in line {
    if byte == '#' and (at == 0 or colon == at - 1 or separators.has(line[at - 1])) { return at }
  }

  line.size
}

// An editor may begin a new line at one of these, so a comment mustn't hide what follows it.
const odd_line_breaks = ["\r", "\u{b}", "\u{c}", "\u{85}", "\u{2028}", "\u{2029}"]

// A terminal acts on these, so a comment with a backspace in it could show as some other line.
const controls = ascii_set_where(byte => byte is 0..=0x1f | 0x7f).without("\t")

// Returns the first problem that applies. A comment includes its #, and needn't be UTF-8.
fn problem_in_comment(comment: [u8], follows_words: Bool) -> Problem? {
  if comment.is_empty() { return none }
  if odd_line_breaks.any(mark => comment.contains(mark)) { return :odd_line_break }
  if comment.find_in(controls) is not none { return :unprintable_comment }

  // Otherwise `failed: 1, #2` would quietly leave rack 2 up.
  is_number = comment.get(1) is some(first) and first.is_digit()
  if follows_words and is_number { :number_with_hash } else { none }
}

// Two names that differ only in a way that can't be seen would split one rack into two, of which
// only one fails. So an invisible character is refused, and an accent is given one spelling.
fn names_in(text: Str) -> List<Text> {
  var names = List<Text>()
  for name in text.split_in(separators) {
    for c in name.chars {
      if is_unprintable(c) { fail Problem.unprintable }
      if is_invisible(c) { fail Problem.invisible(c) }
    }

    if not name.is_empty() { names.push(unicode.nfc(name)) }
  }

  // Otherwise `rack hall:7: a` would quietly put the blocks `7:` and `a` in a rack called `hall`.
  if names.any(name => name.ends_with(":")) { fail Problem.bad_line }
  names
}

// A failure that ran into a rack's line would become a block. Other lines look their names up.
fn new_block_names_in(text: Str) -> List<Text> {
  names = names_in(text)
  if names.any(name => name.starts_with("failed:")) { fail Problem.bad_line }
  names
}

// An SVG file can't hold U+FFFE or U+FFFF, even escaped.
fn is_unprintable(c: Char) -> Bool { c.is_unsafe_to_print() or Int(c) is 0xfffe | 0xffff }

// No property in Unicode marks the empty Braille pattern, the three annotation marks, the stand-in
// for an object or the null notehead, but fonts draw them as blanks too.
fn is_invisible(c: Char) -> Bool {
  c.is_space() or unicode.is_default_ignorable(c) or Int(c) is 0x2800 | 0xfff9..=0xfffc | 0x1d159
}
