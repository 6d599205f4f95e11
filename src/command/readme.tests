// The examples in README.md.
import server/scenarios { run_command }
import /src/main { with_tool }

const example: [u8] = embed "../../examples/two-racks.txt"
const example_picture: [u8] = embed "../../examples/two-racks.svg"
const spare_example: [u8] = embed "../../examples/spare-room.txt"
const spare_picture: [u8] = embed "../../examples/spare-room.svg"

// After a change to the drawing, save the examples' pictures again, and look at them.
test "the pictures in README.md are the ones that its examples make" with scenarios {
  with_tool(() => {
    expect run_command("-", input: example.utf8_lossy()).stdout.bytes == example_picture
    expect run_command("-", input: spare_example.utf8_lossy()).stdout.bytes == spare_picture
  })
}
