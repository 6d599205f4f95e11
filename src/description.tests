import tasks
import unicode
import ./samples { description_of, each_cluster }

const sample = "rack A: a1 a2\nrack B: b1\ngroup g: a1 b1\nfailed: A\n"

test "reads racks, groups and failures" {
  expect parse(sample) == Cluster {
    racks: [Rack { name: "A", has_failed: true }, Rack { name: "B" }],
    blocks: [
      Block { name: "a1", rack: 0 },
      Block { name: "a2", rack: 0 },
      Block { name: "b1", rack: 1 },
    ],
    groups: [Group { name: "g", members: [0, 2] }],
  }
}

test "the same cluster can be written in several ways" {
  text = each(
    "failed: A\ngroup g: a1 b1\nrack A: a1 a2\nrack B: b1",
    "rack A: a1\nrack A: a2\nrack B: b1\ngroup g: a1 b1\nfailed: A A\nfailed:",
    "# hall 2\n\n  rack A :a1,\ta2 # old: a0\nrack B: b1\ngroup g: a1, b1,\nfailed: A",
    "\u{feff}" + sample.replace("\n", "\r\n"),
  )

  expect parse(text) == parse(sample)
}

test "any cluster that is written out reads back the same" {
  cluster = each_cluster(300)
  expect parse(description_of(cluster)) == cluster
}

test "a spare line may come anywhere, and gives room to just its rack" {
  (line, room) = each(
    ("spare B: 5", 5),
    ("spare B:0", 0),
    (" spare\tB :\t1000000000 # 7", 1_000_000_000),
    ("spare B: 000000000000000000000000012\r", 12),
  )

  cluster = parse(each("{line}\n{sample}", "{sample}{line}"))
  expect cluster.racks[0].spare is none and cluster.racks[1].spare == room
  expect cluster.blocks == parse(sample).blocks
}

test "a failure names a rack exactly, and not one with a similar name" {
  (line, marks) = each(
    ("failed: A", [true, false, false, false]),
    ("failed: A1,failed", [false, true, false, true]),
    ("failed:\tAA # A", [false, false, true, false]),
    ("# failed: A", [false, false, false, false]),
  )

  cluster = parse("rack A:\nrack A1:\nrack AA:\nrack failed: A\n{line}")
  expect cluster.racks.map(rack => rack.has_failed) == marks
}

test "a block's name may have a # or a colon inside it" {
  expect parse("rack A: disk#3 osd:7 é").blocks.map(block => block.name) == ["disk#3", "osd:7", "é"]
  expect parse("rack A#1:osd:#7").blocks.map(block => block.name) == ["osd:#7"]
}

test "a comment straight after the colon isn't read as blocks" {
  expect parse("rack A:# spare for now").blocks.is_empty()
}

test "a comment changes nothing, wherever a word could begin" {
  line =
    each("", "rack C:", "rack C :", "rack C: osd:7 ", "group h:a2,b1,", "failed:", "failed:B\t")
  comment = each("#", "#B", "# old: c1", "#failed:B", "## a1 # a2")
  expect parse(sample + line + comment) == parse(sample + line)
}

// Returns what the user is told if `line` follows the sample.
fn complaint_about(line: [u8]) -> Text {
  _ = parse(concat([sample, line])) catch mistake {
    expect mistake.line_number == 5
    return mistake.problem.message()
  }

  "accepted"
}

test "each mistake is reported with its line" {
  expect complaint_about("rack C: c1") == "accepted"
  expect complaint_about("rack b: b1") == "rack b differs from rack B only in case"
  expect complaint_about("rack B: a2") == "block a2 is already in rack A"
  expect complaint_about("group g: a2 b1") == "there is already a group g"
  expect complaint_about("group h: a2") == "group h needs at least two members"
  expect complaint_about("group h: a2 a2") == "block a2 is in this group twice"
  expect complaint_about("group h: a2 A1") == "block A1 isn't in any rack"
  expect complaint_about("failed: C") == "there is no rack C"
  expect complaint_about("failed: b") == "there is no rack b"
  expect complaint_about("failed: B C") == "there is no rack C"
  expect complaint_about("spare C: 1") == "there is no rack C"
  expect complaint_about("spare b: 1") == "there is no rack b"
  expect complaint_about("rack C: c1\u{a0}c2") == "a name has U+00A0, which can't be seen"
  expect complaint_about("# new\rrack C: c1") == "lines have to end with LF or CR LF"
  expect complaint_about([0xff]) == "the text isn't UTF-8"
}

const number_with_hash = "write a number without #, or put a space after # to begin a comment"

// Each line mends the mistake that was reported for the one before it, and keeps the others.
test "of several mistakes on a line, the same one is always reported" {
  bad_line = complaint_about("shelf C: c1")
  not_utf8 = [u8(0xff)]
  expect complaint_about(concat([not_utf8, "shelf\u{a0} #2\u{8}\r."]))
    == "lines have to end with LF or CR LF"
  expect complaint_about(concat([not_utf8, "shelf\u{a0} #2\u{8}"])) == "the text isn't UTF-8"
  expect complaint_about("shelf\u{a0} #2\u{8}") == "a comment has a character that can't be printed"
  expect complaint_about("shelf\u{a0} #2") == number_with_hash
  expect complaint_about("shelf\u{a0}") == bad_line
  expect complaint_about("shelf\u{a0} C: c: \u{0}") == "a name has U+00A0, which can't be seen"
  expect complaint_about("shelf C: c: \u{0}") == bad_line
  expect complaint_about("rack C: c: \u{0}") == "a name has a character that can't be printed"
  expect complaint_about("rack C: c:") == bad_line
}

test "a # before any number on any kind of line is refused, and never drops that number" {
  head = each("failed", "rack 1", "group 2", "spare 3")
  numbers = ["40", "5", "06"].first_items(each(1..=3)).join(each(" ", "\t", ",", ", "))
  line = "{head}:{each("", " ", "\t")}{numbers}"
  for at, byte in line.bytes {
    if byte.is_digit() and not line[at - 1].is_digit() {
      expect complaint_about("{line[..at]}#{line[at..]}") == number_with_hash
    }
  }
}

test "only a digit makes a comment look like a number, and only after other words" {
  words = each("rack C:", "rack C: c1 ", "group h: a2 b1,", "spare B: 1\t", "failed: B ")
  for c in "0123456789 ~#:,-+.AZaz/é\u{662}\u{ff12}".chars {
    expect complaint_about("{words}#{c}2")
      == if c is '0'..='9' { number_with_hash } else { "accepted" }
    expect complaint_about("{words}# #{c}") == "accepted"
    expect complaint_about("#{c}: {words}") == "accepted"
    expect complaint_about(" \t#{c}") == "accepted"
  }
}

test "spare room is one number in plain digits, even in a rack that failed" {
  rack = each("A", "B")
  for room in [
    "",
    "# 5",
    "1000000001",
    "18446744073709551617",
    "-1",
    "-0",
    "+1",
    "1.0",
    "1e3",
    "0x1",
    "1_000",
    "1,000",
    "1,",
    ",1",
    "1 2",
    "5:",
    "5#6",
    "five",
    "\u{ff15}",
    "5\u{a0}",
    "\r5",
    "5 failed: B",
  ] {
    expect complaint_about("spare {rack}: {room}")
      == "spare room must be one number from 0 to 1000000000"
  }
}

test "a rack has only one spare line, even if it failed or has no room" {
  rack = each("A", "B")
  expect parse("spare {rack}: {each(0, 2)}\n{sample}spare {rack}: 2") fails Mistake {
    line_number: 6,
    problem: :second_spare_line(_),
  }
}

test "a line of any other shape is refused" {
  line = each(
    "rack C c1",
    "rack: c1",
    "rack C D: c1",
    "failed A:",
    "shelf C: c1",
    "spare: 1",
    "spare B 1",
    "spare A B: 1",
    ":",
    "rack hall:7: c1",
  )
  expect complaint_about(line).starts_with("expected `rack NAME: BLOCKS`")
}

test "a name that would damage a terminal or an SVG file is refused" {
  name = each("\u{0}", "\u{1b}[0m", "a\u{c}b", "\u{202e}", "\u{fffe}", "\u{ffff}")
  expect complaint_about("rack C: {name}") == "a name has a character that can't be printed"
}

fn chars_with(property: Str) -> List<Char> {
  ranges = unicode.property_ranges(property) else panic("Unicode has no {property}")
  var chars = List<Char>()
  for range in ranges.chunks(2) {
    for code in range[0]..=range[1] { chars.push(Char(u32(code))) }
  }

  chars
}

// Returns the number of blocks that a failure spares, or none if the text is refused.
fn survivor_count(text: Str) -> Int? {
  cluster = parse(text) catch _ { return none }
  cluster.blocks.count(block => not cluster.racks[block.rack].has_failed)
}

test "no character that can't be seen hides a block from its rack's failure" {
  (before, after) = each(("", "AB"), ("A", "B"), ("AB", ""))
  for c in chars_with("White_Space") + chars_with("Default_Ignorable_Code_Point") {
    text = "rack AB: a\nrack {before}{c}{after}: b\nfailed: AB"
    expect survivor_count(text) is none | some(0)
  }
}

// These are the characters that README.md says a name can't have.
fn refused_in_names() -> Set<Char> {
  var refused =
    Set.of("\u{2800}\u{fff9}\u{fffa}\u{fffb}\u{fffc}\u{1d159}\u{fffe}\u{ffff}".char_list())
  for property in ["Cc", "White_Space", "Default_Ignorable_Code_Point"] {
    refused.extend(chars_with(property))
  }

  for code in 0x10fe80..=0x10feff { refused.add(Char(u32(code))) }
  refused
}

test "of all Unicode's characters, a name may have just those that README.md allows" {
  set_time_limit(120s)
  refused = refused_in_names()
  var misjudged = List<Text>()
  for code in 0..=0x10ffff {
    c = Char.of(u32(code)) else continue
    if c is ' ' | '\t' | ',' { continue }

    name_count = names_in("A{c}B").size catch _ { 0 }
    if (name_count == 0) != refused.has(c) { misjudged.push(code.hex(4)) }
  }

  expect misjudged == []
}

test "a character that can't be seen is refused in every place that a name can be" {
  line =
    each("rack C_:", "rack C: _", "group _h: a2 b1", "group h: a2 b_1", "spare B_: 1", "failed: _B")
  for c in refused_in_names() {
    if c is ' ' | '\t' | '\n' { continue }
    expect complaint_about(line.replace("_", "{c}") + " # end").starts_with("a name has ")
  }
}

test "a letter is the same letter however Unicode spells it" {
  for c in chars_with("Letter") {
    (whole, parts) = ("{c}", unicode.nfd("{c}"))
    if whole == parts { continue }
    expect survivor_count("rack {whole}: a\nrack {parts}: b\nfailed: {whole}") == 0
  }
}

test "racks are refused for differing in the case of A to Z, and for no other likeness" {
  (capitals, smalls) = ("ABCDEFGHIJKLMNOPQRSTUVWXYZ", "abcdefghijklmnopqrstuvwxyz")

  // These are symbols that are as far apart as A and a, accents, Turkish i's and Cyrillic a's.
  others = "@`[\{^~Ééİı\u{410}\u{430}"
  chars = "{capitals}{smalls}{others}".char_list()
  for i, first in chars {
    for j, second in chars {
      text = "rack r{first}1: x\nrack B:\nrack r{second}1: y"
      if max(i, j) < 52 and (i - j).abs() == 26 {
        expect parse(text) fails Mistake { line_number: 3, .. }
      } else {
        expect parse(text).racks.size == if i == j { 2 } else { 3 }
      }
    }
  }
}

test "a file whose lines end in CR alone isn't read as one long comment" {
  text = "# hall 2\n{sample}".replace("\n", "\r")
  expect parse(text) fails Mistake { line_number: 1, .. }
}

// These are all the line breaks that Unicode has, and an editor may show any of them as one.
const line_breaks = ["\n", "\r\n", "\r", "\u{b}", "\u{c}", "\u{85}", "\u{2028}", "\u{2029}"]

test "no line is lost or joined to the one before it, whatever ends that one" {
  lines = ["# hall 2", "rack A:a1", "rack A:a2", "rack B: b1 # new", "group g:a1 b1", "failed:A"]
  odd_line = each(0..lines.size)
  ending = line_breaks[each(0..line_breaks.size)]

  var text = ""
  for index, line in lines {
    text.add("{line}{if index == odd_line { ending } else { "\n" }}")
  }

  cluster = parse(text) catch mistake {
    expect mistake.line_number == odd_line + 1 and not ending.ends_with("\n")
    return
  }

  expect cluster == parse(sample)
}

test "no ASCII control character is accepted anywhere, but for tabs and the ends of lines" {
  text = "# hall 2\nrack A: a1 # old\nrack B:#\nrack B: b1\n\ngroup g: a1 b1 #x\nspare B: 1 # y\nfailed: A"
  for code in 0..128 {
    if code is 0x20..=0x7e | 9 | 10 { continue }

    for at in 0..=text.size {
      is_first = text[..at].last_bytes(1) is "" | "\n"
      is_last = text[at..].first_bytes(1) is "" | "\n"
      damaged = "{text[..at]}{Char(u8(code))}{text[at..]}"

      // A form feed or a CR may be at either end of a line, and a vertical tab may be a blank line.
      if (code is 12 | 13 and (is_first or is_last)) or (code == 11 and is_first and is_last) {
        expect parse(damaged) == parse(text)
      } else {
        line_number = text[..at].count("\n") + 1
        expect parse(damaged) fails Mistake { line_number: some(found), .. }
          and found == line_number
      }
    }
  }
}

test "a comment may have any byte but an ASCII control character, and may have tabs" {
  words = each("", "rack C: c1 ", "group h: a2 b1 ", "spare B: 1 ", "failed:")
  for code in 0..256 {
    expected = match code {
      10 => continue
      11..=13 => "lines have to end with LF or CR LF"
      0..=8 | 14..=31 | 127 => "a comment has a character that can't be printed"
      else => "accepted"
    }

    expect complaint_about(concat(["{words}# a", [u8(code)], "b"])) == expected
  }
}

test "a failure that runs into any kind of line is refused, and never lost" {
  line = each(
    "rack C:",
    "rack C: c1",
    "rack C:osd:7",
    "group h: a2 b1",
    "spare B:",
    "spare B: 1",
    "failed:",
    "failed: A",
  )
  gap = each(" ", "\t", ",", ", ")
  failure = each("failed:B", "failed: B", "failed : B", "failed:,B", "failed:B A", "failed:B # new")
  expect complaint_about(line + gap + failure) != "accepted"
}

test "a name that begins with failed: is a bad line only where it would make a block" {
  bad_line = complaint_about("rack C: c1 failed: B")
  expect complaint_about("rack C:failed:B") == bad_line
  expect complaint_about("rack C: c1 failed:nowhere c2") == bad_line
  expect complaint_about("group h: a2 b1 failed:B") == "block failed:B isn't in any rack"
  expect complaint_about("failed: A failed:B") == "there is no rack failed:B"
  expect complaint_about("rack failed:c1 failed2:B Failed:B osd:failed:B # failed:B") == "accepted"
}

test "damaged input is read or refused, with no panic or hang" (position: u16, new_byte: u8?) {
  var input = concat([sample, each("", "spare B: 1000000000\n")])
  index = Int(position) % input.size
  if new_byte is some(byte) { input[index] = byte } else { input.truncate(index) }
  _ = tasks.isolated(
    limits: tasks.Limits { cpu: :total(1s), memory: 1 << 28 },
    () => parse(input).blocks.size catch mistake { mistake.line_number },
  )
}
