import cli
import io
import system
import ./orders { StandingOrders }
import ./orders_reader
import ./precedence_chart
import ./statements { Mistake }

// Runs a chamber's sittings under its own standing orders.
type Command =
  | check(orders: cli.File)  // check the standing orders, and print their table of precedence

Command is cli.Cli

data FileMistake { file: Text, mistake: Mistake }

fn load_orders(file: cli.File) -> StandingOrders {
  orders_reader.read(io.read(file.path())) catch Mistake(mistake) {
    fail FileMistake { file: file.text(), mistake }
  }
}

fn run(command: Command) -> Text {
  match command {
    :check(orders_file) => precedence_chart.chart(load_orders(orders_file))
  }
}

fn main() -> u8 {
  command = cli.read<Command>("motions") catch e { return cli.report(e) }
  output = run(command) catch e {
    return match e {
      FileMistake { file, mistake } => report(1, "{file}:{mistake.line}: {mistake.message}")
      io.Error(reason) => report(2, "{reason}")
    }
  }

  io.with_stdout(add => add(output)) catch e { return report(3, "the output is incomplete: {e}") }
  0
}

fn report(exit_code: u8, message: Str) -> u8 {
  io.report(exit_code, "motions: {system.unquoted_line(message)}")
}
