import cli
import io
import system
import ./briefing
import ./chamber { Chamber }
import ./minutes
import ./orders { StandingOrders }
import ./orders_reader
import ./page { Page }
import ./precedence_chart
import ./proceedings { Proceedings, Step }
import ./resolutions
import ./statements { Mistake }

// Runs a chamber's sittings under its own standing orders.
type Command =
  | minutes(orders: cli.File, record: cli.FileOrDash, MinutesOptions)  // print draft minutes
  | next(orders: cli.File, record: cli.FileOrDash)  // print the last event, and what happens next
  | resolutions(orders: cli.File, record: cli.FileOrDash)  // list the resolutions in force
  | check(orders: cli.File)  // check the standing orders, and print their table of precedence

data MinutesOptions {
  latest: Bool,  // leave out all but the last sitting
}

Command is cli.Cli
MinutesOptions is cli.Cli

data FileMistake { file: Text, mistake: Mistake }

fn load_orders(file: cli.File) -> StandingOrders {
  orders_reader.read(io.read(file.path())) catch Mistake(mistake) {
    fail FileMistake { file: file.text(), mistake }
  }
}

fn load_record(standing: StandingOrders, file: cli.FileOrDash) -> Proceedings {
  input = io.reader_or_stdin(file.path())
  proceedings.run(standing, input.read_all()) catch Mistake(mistake) {
    fail FileMistake { file: file.text(), mistake }
  }
}

// Gives the minutes of the chosen steps, the question now pending, and the orders that they cite.
fn report_on(standing: StandingOrders, steps: [Step], chamber: Chamber) -> Text {
  var page = Page()
  minutes.write(edit page, standing, steps)
  briefing.write(edit page, standing, chamber)
  page.quote_cited_orders(standing)
  page.text
}

fn run(command: Command) -> Text {
  match command {
    :minutes(orders_file, record_file, options) => {
      standing = load_orders(orders_file)
      history = load_record(standing, record_file)
      steps = if options.latest { history.latest_sitting() } else { history.steps[..] }
      report_on(standing, steps, history.chamber)
    }
    :next(orders_file, record_file) => {
      standing = load_orders(orders_file)
      history = load_record(standing, record_file)
      report_on(standing, history.steps.last_items(1), history.chamber)
    }
    :resolutions(orders_file, record_file) => {
      standing = load_orders(orders_file)
      resolutions.list(standing, load_record(standing, record_file).chamber.journal)
    }
    :check(orders_file) => precedence_chart.chart(load_orders(orders_file))
  }
}

fn main() -> u8 {
  command = cli.read<Command>("motions") catch e { return cli.report(e) }
  output = run(command) catch e {
    return match e {
      FileMistake { file, mistake } => complain(1, "{file}:{mistake.line}: {mistake.message}")
      io.Error(reason) => complain(2, "{reason}")
    }
  }

  io.with_stdout(add => add(output)) catch e { return complain(3, "the output is incomplete: {e}") }
  0
}

fn complain(exit_code: u8, message: Str) -> u8 {
  io.report(exit_code, "motions: {system.unquoted_line(message)}")
}
