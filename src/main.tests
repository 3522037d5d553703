// Tests of the command as a whole. They run the real main on a simulated machine, and so do the
// tests of each subject, through the helpers here.
import json
import random
import server/scenarios { CommandResult, run_command, write_file }
import ./batch { Machine }
import ./factory { Factory, Kind }
import ./orders { Order }
import ./rules { RulesFile }
import ./stock { Entry }
import ./worker

const one_substitute = `{"substitutes": [{"for": "C8", "use": ["C9"]}]}`

pub const one_order =
  `[{"id": "SO-1", "ban_substitutes": false, "lines": [{"slot": "CPU", "model": "C8"}]}]`

pub const one_machine =
  `[{"id": "PC-1", "order": "SO-1", "parts": [{"slot": "CPU", "model": "C8"}]}]`

const one_passed = "\n1 passed, 0 for rework, 0 on hold\n"

const example_rules: Str = embed "../example/rules.json"
const example_orders: Str = embed "../example/orders.json"
const example_batch: Str = embed "../example/batch.json"
const example_report: Str = embed "../example/report.txt"
const example_stock: Str = embed "../example/stock.json"
const example_stock_batch: Str = embed "../example/stock_batch.json"
const example_stock_report: Str = embed "../example/stock_report.txt"

pub fn with_tool(scene: fn()) { scenarios.run(main, autostart: false, scene) }

// Runs the command on these files. It's given `--stock` only if there's a stock.
pub fn check(
  rules_json: Str = one_substitute,
  orders_json: Str = one_order,
  batch_json: Str = one_machine,
  stock_json: Str? = none,
) -> CommandResult {
  write_file("rules.json", rules_json)
  write_file("orders.json", orders_json)
  write_file("batch.json", batch_json)
  if stock_json is some(entries) { write_file("stock.json", entries) }
  stock_option = if stock_json is none { "" } else { " --stock stock.json" }
  run_command("--rules rules.json --orders orders.json{stock_option} batch.json")
}

// The same, for files that a test has drawn at random.
pub fn check_drawn(
  file: RulesFile,
  ordered: List<Order>,
  machines: List<Machine>,
  entries: List<Entry>? = none,
) -> CommandResult {
  stock_json = entries.map(listed => json.encode(listed))
  check(json.encode(file), json.encode(ordered), json.encode(machines), stock_json)
}

pub fn refusal(message: Str) -> CommandResult {
  CommandResult { exit_code: 2, stderr: "buildcheck: {message}\n" }
}

// Repeats the items of a JSON list.
pub fn doubled(list: Str) -> Text { "{list[..list.size - 1]}, {list[1..]}" }

test "the example gives its report" with scenarios {
  with_tool(() => {
    expect check(example_rules, example_orders, example_batch)
      == CommandResult { exit_code: 1, stdout: example_report }
  })
}

test "the example with stock gives its report, and leaves the stock file as it was" with scenarios {
  with_tool(() => {
    expect check(example_rules, example_orders, example_stock_batch, example_stock)
      == CommandResult { exit_code: 1, stdout: example_stock_report }
    expect scenarios.read_file("stock.json") == example_stock
  })
}

test "from random files, the command prints a report that a worker can follow" with scenarios {
  set_time_limit(120s)
  with_tool(() => {
    var rng = random.new(2), stock_rng = random.new(4)
    for round in 0..40 {
      maker = Factory(edit rng, Kind.all[round % Kind.all.size])
      (ordered, machines) = maker.line(edit rng)
      result = check_drawn(maker.rules, ordered, machines)
      _ = worker.check_report(maker.rules, ordered, machines, result.stdout)
      all_pass = result.stdout.ends_with(", 0 for rework, 0 on hold\n")
      expect result.exit_code == if all_pass { 0 } else { 1 }

      entries = maker.stock(edit stock_rng)
      stocked = check_drawn(maker.rules, ordered, machines, entries)
      _ = worker.check_report(maker.rules, ordered, machines, stocked.stdout, entries)
      expect stocked.exit_code == result.exit_code
      expect stocked.stdout.cut_text("\n\n").0 == result.stdout.cut_text("\n\n").0
    }
  })
}

test "a machine passes, and any substitute is named" with scenarios {
  with_tool(() => {
    expect check() == CommandResult { stdout: "PC-1 (order SO-1): PASS\n{one_passed}" }
    expect check(batch_json: one_machine.replace("C8", "C9")) == CommandResult {
      stdout: "PC-1 (order SO-1): PASS\n  substitute for C8 in CPU: C9 in CPU\n{one_passed}",
    }
  })
}

test "a machine with the wrong part needs rework" with scenarios {
  with_tool(() => {
    result = check(batch_json: one_machine.replace(`"C8"`, `"C4", "serial": "S1 \u0000"`))
    expect result.exit_code == 1
    expect result.stdout == """
      PC-1 (order SO-1): REWORK
        missing: C8 in CPU
        left over: C4 #S1 in CPU

      Rework list
        1. Return C4 #S1 from PC-1 CPU to stores
        2. Fetch C8 for PC-1 CPU

      0 passed, 1 for rework, 0 on hold

      """
  })
}

test "a name can't forge a line of the report" with scenarios {
  with_tool(() => {
    expect check(batch_json: one_machine.replace("PC-1", `PC\n1`)).stdout
      .starts_with("PC\u{FFFD}1 (order SO-1): PASS\n")
  })
}

test "a missing file is refused" with scenarios {
  with_tool(() => {
    expect run_command("--rules x --orders y z") == refusal(`"x": no such file or folder`)
  })
}

test "of an option that's given twice, the last counts" with scenarios {
  with_tool(() => {
    once = check()
    expect run_command("--rules x --rules rules.json --orders orders.json batch.json") == once
  })
}
