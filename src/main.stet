// Reads the input files and prints the report. No other module touches the outside world.
import cli
import io
import system
import ./batch
import ./inspection
import ./orders
import ./placeholders
import ./report
import ./rework
import ./rules
import ./stock

// Compares each computer's detected parts with its order, and writes a rework list.
data Options {
  rules: cli.File,   // the factory's rules, as JSON
  orders: cli.File,  // the customers' orders, as JSON
  stock: cli.File?,  // what stores have, as JSON; without it, they're assumed to have everything
  batch: cli.File,   // the parts that each machine detected, in line order, as JSON
}

Options is cli.Cli {
  rules as "--rules FILE", orders as "--orders FILE", stock as "--stock FILE", batch as "BATCH"
}

// What's worded is what the other claims are about: the verdicts on the files as they were read,
// less any placeholders, and the plan for those verdicts and any stock.
claim before report.text(machines, verdicts, plan) {
  last rules.parse returned factory_rules
    and last orders.parse returned order_book
    and last batch.parse returned detected
    and identical(machines, placeholders.cleared(factory_rules, detected))
    and identical(verdicts, inspection.inspect_batch(factory_rules, order_book, machines))
    and inspection.are_unambiguous(verdicts)
    and if stock.parse called {
      last stock.parse(_, factory_rules) returned counted
        and identical(plan, rework.plan(factory_rules, verdicts, counted))
    } else {
      identical(plan, rework.plan(factory_rules, verdicts, none))
    }
}

data BadInput { message: Text }

fn load<T: Owned, E: Shown>(file: cli.File, parse: fn([u8]) -> T fails E) -> T {
  source = io.read(file.path()) catch e { fail BadInput { message: "{e}" } }
  parse(source) catch e { fail BadInput { message: "{file.path()}: {e}" } }
}

data Outcome { report: Text, all_pass: Bool }

fn run(options: Options) -> Outcome {
  factory_rules = load(options.rules, source => rules.parse(source))
  order_book = load(options.orders, source => orders.parse(source))
  detected = load(options.batch, source => batch.parse(source))
  counted = options.stock.map(file => { load(file, source => stock.parse(source, factory_rules)) })

  machines = placeholders.cleared(factory_rules, detected)
  verdicts = inspection.inspect_batch(factory_rules, order_book, machines)
  Outcome {
    report: report.text(machines, verdicts, rework.plan(factory_rules, verdicts, counted)),
    all_pass: verdicts.all(verdict => verdict is :pass(_)),
  }
}

fn main() -> u8 {
  options = cli.read<Options>("buildcheck") catch e { return cli.report(e) }
  outcome = run(options) catch e {
    return io.report(2, "buildcheck: {system.unquoted_line(e.message)}")
  }

  io.write_stdout(outcome.report) catch e {
    return io.report(3, "buildcheck: the report is incomplete: {e}")
  }

  if outcome.all_pass { 0 } else { 1 }
}
