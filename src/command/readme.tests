// The examples in README.md.
import server/scenarios { run_command, write_file }
import /src/main { with_tool }

const example: [u8] = embed "../../examples/two-racks.txt"
const example_picture: [u8] = embed "../../examples/two-racks.svg"
const spare_example: [u8] = embed "../../examples/spare-room.txt"
const spare_picture: [u8] = embed "../../examples/spare-room.svg"

// After a change to the drawing, save the examples' pictures again, and look at them.
test "the pictures in README.md are the ones that its examples make" with scenarios {
  with_tool(() => {
    expect run_command("-", input: example.utf8_lossy()).stdout.bytes == example_picture
    expect run_command("-", input: spare_example.utf8_lossy()).stdout.bytes == spare_picture
  })
}

const readme: [u8] = embed "../../README.md"
const small_example: [u8] = embed "../../examples/small.txt"
const example_files = embed "../../examples/"

fn as_code_block(text: Str) -> Text {
  lines = text.lines().map(line => "    {line}".trim_end() + "\n")
  "\n\n{lines.join("")}\n"
}

test "README.md's first example gives its whole input, and the text that it prints" with scenarios {
  with_tool(() => {
    expect readme.contains(as_code_block(small_example.utf8_lossy()))
    printed = run_command("- --text", input: small_example)
    expect printed.exit_code == 0 and readme.contains(as_code_block(printed.stdout))
  })
}

test "each line of README.md that begins with the command makes a plan" with scenarios {
  text = readme.utf8_lossy()
  commands = text.lines().filter_map(line => line.strip_prefix("    out/repair-cascade "))
  expect not commands.is_empty()
  with_tool(() => {
    for (name, bytes) in example_files { write_file("examples/{name}", bytes) }
    for arguments in commands { expect run_command(arguments).exit_code == 0 }
  })
}
