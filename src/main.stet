import cli
import io
import system
import ./minutes
import ./orders { StandingOrders }
import ./orders_reader
import ./page { Page }
import ./precedence_chart
import ./proceedings { Proceedings }
import ./statements { Mistake }

// Runs a chamber's sittings under its own standing orders.
type Command =
  | minutes(orders: cli.File, record: cli.FileOrDash, MinutesOptions)  // print draft minutes
  | check(orders: cli.File)  // check the standing orders, and print their table of precedence

data MinutesOptions {
  latest: Bool,  // leave out all but the last sitting
}

Command is cli.Cli
MinutesOptions is cli.Cli

data FileMistake { file: Text, mistake: Mistake }

fn load_orders(file: cli.File) -> StandingOrders {
  orders_reader.read(io.read(file.path())) catch Mistake(mistake) {
    fail FileMistake { file: file.text(), mistake }
  }
}

fn load_record(standing: StandingOrders, file: cli.FileOrDash) -> Proceedings {
  input = io.reader_or_stdin(file.path())
  proceedings.run(standing, input.read_all()) catch Mistake(mistake) {
    fail FileMistake { file: file.text(), mistake }
  }
}

fn run(command: Command) -> Text {
  match command {
    :minutes(orders_file, record_file, options) => {
      standing = load_orders(orders_file)
      history = load_record(standing, record_file)
      var page = Page()
      steps = if options.latest { history.latest_sitting() } else { history.steps[..] }
      minutes.write(edit page, standing, steps)
      page.quote_cited_orders(standing)
      page.text
    }
    :check(orders_file) => precedence_chart.chart(load_orders(orders_file))
  }
}

fn main() -> u8 {
  command = cli.read<Command>("motions") catch e { return cli.report(e) }
  output = run(command) catch e {
    return match e {
      FileMistake { file, mistake } => report(1, "{file}:{mistake.line}: {mistake.message}")
      io.Error(reason) => report(2, "{reason}")
    }
  }

  io.with_stdout(add => add(output)) catch e { return report(3, "the output is incomplete: {e}") }
  0
}

fn report(exit_code: u8, message: Str) -> u8 {
  io.report(exit_code, "motions: {system.unquoted_line(message)}")
}
