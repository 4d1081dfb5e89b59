// These tests run the real main on a simulated machine, to try its commands and exit codes. Those
// in end_to_end/ run it in the same way, with a file for each subject.
import server/scenarios { CommandResult, run_command, start_command }
import ./end_to_end/boards { amendment_refused, closing_board }
import ./sample_orders { skerry }

pub fn with_orders(orders: Str, scene: fn()) {
  scenarios.run(main, autostart: false, files: [("orders", orders)], scene)
}

pub fn with_tool(scene: fn()) { with_orders(skerry.utf8_lossy(), scene) }

pub fn mistake_at(line: Int, message: Str) -> CommandResult {
  CommandResult { exit_code: 1, stderr: "motions: -:{line}: {message}\n" }
}

const two_sittings = """
  sitting 2027-01-09, present Ada, Ben, Cy, Di, Ed
  Ada moves main "That £500 be paid.", seconded by Ben
  Cy moves amend, strike "£500", insert "£700", seconded by Di
  sitting closes
  sitting 2027-01-16, present Ada, Ben, Cy, Di, Ed
  Ed moves main "That it rain.", seconded by Di
  vote on 2, 2 for, 2 against, 1 abstaining, chair for
  """

test "minutes give each ruling with its order, and then quote the orders" with scenarios {
  with_tool(() => {
    latest = run_command("minutes orders - --latest", input: two_sittings).stdout
    expect latest.starts_with("""
      Assembly of Skerry Island: draft minutes of 2027-01-16
      ======================================================
      Present: Ada, Ben, Cy, Di, Ed.

      Ed offered the following main motion:
            That it rain.
        Out of order: it doesn't outrank motion 2 (amendment), which is pending.
        [Orders 5, 6]

      The question was put on motion 2 (amendment):
            That motion 1 be amended by striking “£500” and inserting “£700”.
        Carried: 2 for, 2 against, 1 abstaining, and the chair's casting vote for. It
        needed more than 1/2 of the votes cast. [Orders 3, 4]
        Motion 1 now reads:
            That £700 be paid.
      """)
    expect latest.lines().filter_map(line => line.strip_prefix("Order "))
      == ["3: Voting", "4: Casting vote", "5: Main motions", "6: Amendments"]
    expect run_command("minutes orders -", input: two_sittings).stdout.count("draft minutes") == 2
  })
}

test "next gives only the last event, and then the pending question" with scenarios {
  with_tool(() => {
    output = run_command("next orders -", input: two_sittings).stdout
    expect output.starts_with("The question was put on motion 2")
    expect output.contains("Motion 1 (main motion), moved by Ada:\n      That £700 be paid.\n")
    expect run_command("next orders -", input: "").stdout.ends_with("None. No sitting is open.\n")
  })
}

const quay_record: [u8] = embed "../examples/quay.record"
const quay_minutes: [u8] = embed "../examples/quay.minutes"

test "the example: an amendment is amended, postponed and resumed" with scenarios {
  with_tool(() => {
    expect run_command("minutes orders -", input: quay_record.utf8_lossy())
      == CommandResult { stdout: quay_minutes.utf8_lossy() }
  })
}

test "a mistake in the record prints no minutes, and points to a refusal before it" with scenarios {
  input = """
    sitting 2027-01-09, present Ada, Ben, Cy, Di, Ed
    Ada moves main "Go."
    vote without objection
    """
  with_tool(() => {
    expect run_command("minutes orders -", input: input) == CommandResult {
      exit_code: 1,
      stderr: "motions: -:3: there's no question to vote on (line 2 was out of order: it has no seconder)\n",
    }
  })
}

test "each way of failing has its exit code" with scenarios {
  with_tool(() => {
    scenarios.write_file("bad", "chamber \"A\"\n\norder 1\n")
    expect run_command("check bad") == CommandResult {
      exit_code: 1,
      stderr: "motions: bad:3: expected the order's title in quotation marks, but the line ends\n",
    }

    expect run_command("check x")
      == CommandResult { exit_code: 2, stderr: "motions: \"x\": no such file or folder\n" }
    expect run_command("check").exit_code == 2
    expect run_command("--help").stdout.contains("usage")
  })
}

test "a reader that goes away ends the tool with 141" with scenarios {
  with_tool(() => {
    process = start_command("check orders")
    process.close_output()
    expect process.wait_for_exit(1m) == 141
  })
}

test "resolutions fails as minutes does" with scenarios {
  with_orders(closing_board, () => {
    files = each("orders -", "orders missing", "missing -")
    input = "{amendment_refused}\nvote 2 for, 1 against"
    failure = run_command("resolutions {files}", input: input)
    expect failure.exit_code == (if files == "orders -" { 1 } else { 2 })
    expect failure == run_command("minutes {files}", input: input)
  })
}
