// The `check` command.
import server/scenarios { CommandResult, run_command }
import ../main { with_orders, with_tool }
import ../sample_orders { slips_order }
import ./boards { busy_board, closing_board, correcting_board, deciding_board, plain_board }

test "check lists the motions by rank" with scenarios {
  with_tool(() => {
    lines = run_command("check orders").stdout.lines().map(line => line.words().list().join(" "))
    expect lines[0] == "Assembly of Skerry Island: 9 seats, a quorum of 5"
    expect lines.has("9 recess yes no more than 1/2 of the votes cast -")
    expect lines.last() == "1 take-up yes no more than 1/2 of the votes cast -"
  })
}

test "the table of precedence doesn't mention corrections" with scenarios {
  with_orders(plain_board, () => {
    chart = run_command("check orders")
    scenarios.write_file("orders", correcting_board)
    expect chart.exit_code == 0 and run_command("check orders") == chart
  })
}

test "check refuses a casting vote on a motion that takes two thirds" with scenarios {
  with_orders(
    "{closing_board}\norder 7 \"Ties on closure\"\nmotion close\nties go to the chair",
    () => {
      expect run_command("check orders") == CommandResult {
        exit_code: 1,
        stderr: "motions: orders:40: ties can't go to the chair on `close`, which is carried by at least 2/3 of the votes cast\n",
      }
    },
  )
}

test "check refuses orders that would reconsider a postponement" with scenarios {
  with_orders(deciding_board.replace("reconsider main, amend", "reconsider main, postpone"), () => {
    expect run_command("check orders") == CommandResult {
      exit_code: 1,
      stderr: "motions: orders:34: `reconsider` reconsiders `postpone`, but no such motion has the effect `resolve` or `amend`\n",
    }
  })
}

test "check refuses orders that would let a postponement be corrected" with scenarios {
  with_orders("{plain_board}\n{slips_order("5", "postpone")}", () => {
    expect run_command("check orders") == CommandResult {
      exit_code: 1,
      stderr: "motions: orders:25: `postpone` has `mover may correct`, but its effect isn't `resolve`\n",
    }
  })
}

test "the table of precedence gives each motion's terms, highest rank first" with scenarios {
  with_orders(busy_board, () => {
    expect run_command("check orders") == CommandResult {
      stdout: """
        Harbour Board: 5 seats, a quorum of 3

        Rank  Motion    Seconder  Debate  Carried by                       Applies to
           7  adjourn   no        no      more than 1/2 of the votes cast  -
           6  recess    yes       yes     more than 1/2 of the votes cast  -
           5  defer     yes       yes     more than 1/2 of the votes cast  main
           4  postpone  yes       yes     more than 1/2 of the votes cast  main
           3  amend     yes       yes     more than 1/2 of the votes cast  main, grant, amend
           2  drop      yes       yes     more than 1/2 of those present   main
           1  main      yes       yes     more than 1/2 of the votes cast  -
           1  grant     yes       yes     at least 2/3 of the seats        -

        """,
    }
  })
}
