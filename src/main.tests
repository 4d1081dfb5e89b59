// These tests run the real main on a simulated machine.
import server/scenarios { CommandResult, run_command, start_command }

const skerry: [u8] = embed "../examples/skerry.orders"

fn with_tool(scene: fn()) {
  scenarios.run(main, autostart: false, files: [("orders", skerry.utf8_lossy())], scene)
}

test "check lists the motions by rank" with scenarios {
  with_tool(() => {
    lines = run_command("check orders").stdout.lines().map(line => line.words().list().join(" "))
    expect lines[0] == "Assembly of Skerry Island: 9 seats, a quorum of 5"
    expect lines.has("9 recess - yes no more than 1/2 of the votes cast")
    expect lines.last() == "1 main - yes yes more than 1/2 of the votes cast"
  })
}

test "each way of failing has its exit code" with scenarios {
  with_tool(() => {
    scenarios.write_file("bad", "chamber \"A\"\n\norder 1\n")
    expect run_command("check bad") == CommandResult {
      exit_code: 1,
      stderr: "motions: bad:3: expected the order's title in quotation marks, but the line ends\n",
    }

    expect run_command("check x")
      == CommandResult { exit_code: 2, stderr: "motions: \"x\": no such file or folder\n" }
    expect run_command("check").exit_code == 2
    expect run_command("--help").stdout.contains("usage")
  })
}

test "a reader that goes away ends the tool with 141" with scenarios {
  with_tool(() => {
    process = start_command("check orders")
    process.close_output()
    expect process.wait_for_exit(1m) == 141
  })
}
