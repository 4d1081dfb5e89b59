// Attendance, and the close of a sitting.
import server/scenarios { run_command }
import ../main { mistake_at, with_orders }
import ./boards { closing_board }

test "one member doesn't make up the quorum twice" with scenarios {
  with_orders(closing_board, () => {
    input = "sitting 2027-01-09, present Ada, Ben\nada arrives"
    expect run_command("minutes orders -", input: input) == mistake_at(2, "Ada is already present")
  })
}
