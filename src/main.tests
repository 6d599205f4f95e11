// These tests run the real main on a simulated machine.
import server/scenarios { CommandResult, run_command }

const mirror = "rack A: a\nrack B: b\ngroup g: a b\nfailed: A\n"
const mirror_report = """
  Failed: rack A
  1 block missing: 1 rebuilt in 1 wave, 0 stuck under this method
  1 block fetched, 1 across racks (each block counts once)

  Wave 1: 1 repair, 1 new fetch
    a in rack A, by group g
      from other racks: b

  """

fn with_tool(scene: fn()) {
  scenarios.run(main, autostart: false, files: [("in", mirror)], scene)
}

test "reads a file or standard input" with scenarios {
  with_tool(() => {
    expect run_command("in --text") == CommandResult { stdout: mirror_report }
    expect run_command("in").stdout.starts_with("<svg ")
    expect run_command("-", input: mirror) == run_command("in")
  })
}

test "a mistake in the description exits with 1, and an unreadable file with 2" with scenarios {
  with_tool(() => {
    expect run_command("-", input: "rack A: a\nfailed: B")
      == CommandResult { exit_code: 1, stderr: "repair-cascade: line 2: there is no rack B\n" }
    expect run_command("x")
      == CommandResult { exit_code: 2, stderr: "repair-cascade: \"x\": no such file or folder\n" }
  })
}
