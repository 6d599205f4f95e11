// What --out saves, and what it leaves alone. test/keeps_input.sh tries real links and pipes.
import server/scenarios { CommandResult, read_file, run_command, write_file }
import /src/main { mirror, refusal, with_tool }

test "--out saves what would have been printed" with scenarios {
  with_tool(() => {
    expect run_command("in -o plan.svg") == CommandResult {}
    expect read_file("plan.svg") == run_command("in").stdout
    expect run_command("in -o nowhere/plan.svg").exit_code == 3
  })
}

test "an input that is refused neither makes nor changes the file that --out names" with scenarios {
  input = each("", "rack A: x\nrack a: y", "rack A: a failed:A")
  options = each("", "--text", "--failed A")
  with_tool(() => {
    write_file("last", "the last plan")
    for out in ["last", "new"] {
      refused = run_command("- -o {out} {options}", input: input)
      expect refused.exit_code == 1 and refused.stdout == ""
    }

    expect read_file("last") == "the last plan"
    expect read_file("new") is none
  })
}

test "--out may not name FILE, and a run that fails saves nothing" with scenarios {
  with_tool(() => {
    expect run_command("in -o ./in") == refusal(2, "--out would overwrite the input")
    expect run_command("- -o in", input: "nonsense").exit_code == 1
    expect read_file("in") == mirror
  })
}

test "--out may not name the file that standard input came from" with scenarios {
  with_tool(() => {
    expect run_command("- -o in", input: mirror) == refusal(2, "--out would overwrite the input")
    expect read_file("in") == mirror
  })
}

test "--out may not name a copy of the input" with scenarios {
  with_tool(() => {
    write_file("copy.txt", mirror)
    expect run_command("{each("-", "in")} -o copy.txt", input: mirror)
      == refusal(2, "--out would overwrite the input")
    expect read_file("copy.txt") == mirror
  })
}

test "an unknown rack is reported ahead of an --out that names FILE" with scenarios {
  with_tool(() => {
    expect run_command("in -o ./in --standby Z") == refusal(2, "--standby: there is no rack \"Z\"")
    expect read_file("in") == mirror
  })
}
