// Reads the input files and prints the report. No other module touches the outside world.
import cli
import io
import system
import ./batch
import ./holds
import ./orders
import ./report

// Compares each computer's detected parts with its order, and writes a rework list.
data Options {
  orders: cli.File,  // the customers' orders, as JSON
  batch: cli.File,   // the parts that each machine detected, in line order, as JSON
}

Options is cli.Cli { orders as "--orders FILE", batch as "BATCH" }

data BadInput { message: Text }

fn load<T: Owned, E: Shown>(file: cli.File, parse: fn([u8]) -> T fails E) -> T {
  source = io.read(file.path()) catch e { fail BadInput { message: "{e}" } }
  parse(source) catch e { fail BadInput { message: "{file.path()}: {e}" } }
}

fn run(options: Options) -> Text {
  order_book = load(options.orders, source => orders.parse(source))
  machines = load(options.batch, source => batch.parse(source))
  report.text(machines, holds.find(order_book, machines))
}

fn main() -> u8 {
  options = cli.read<Options>("buildcheck") catch e { return cli.report(e) }
  text = run(options) catch e {
    return io.report(2, "buildcheck: {system.unquoted_line(e.message)}")
  }

  io.with_stdout(add => add(text)) catch e {
    return io.report(3, "buildcheck: the report is incomplete: {e}")
  }

  0
}
