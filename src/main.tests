// Tests of the command as a whole. They run the real main on a simulated machine, and so do the
// tests of each subject, through the helpers here.
import json
import random
import server/scenarios { CommandResult, run_command, write_file }
import ./batch { Machine }
import ./factory { Factory, Kind }
import ./orders { Order }
import ./rules { RulesFile }
import ./stock { Entry }
import ./worker

const one_substitute = `{"substitutes": [{"for": "C8", "use": ["C9"]}]}`

pub const one_order =
  `[{"id": "SO-1", "ban_substitutes": false, "lines": [{"slot": "CPU", "model": "C8"}]}]`

pub const one_machine =
  `[{"id": "PC-1", "order": "SO-1", "parts": [{"slot": "CPU", "model": "C8"}]}]`

const one_passed = "\n1 passed, 0 for rework, 0 on hold\n"

const example_rules: Str = embed "../example/rules.json"
const example_orders: Str = embed "../example/orders.json"
const example_batch: Str = embed "../example/batch.json"
const example_report: Str = embed "../example/report.txt"
const example_stock: Str = embed "../example/stock.json"
const example_stock_batch: Str = embed "../example/stock_batch.json"
const example_stock_report: Str = embed "../example/stock_report.txt"

pub fn with_tool(scene: fn()) { scenarios.run(main, autostart: false, scene) }

// Runs the command on these files. It's given `--stock` only if there's a stock.
pub fn check(
  rules_json: Str = one_substitute,
  orders_json: Str = one_order,
  batch_json: Str = one_machine,
  stock_json: Str? = none,
) -> CommandResult {
  write_file("rules.json", rules_json)
  write_file("orders.json", orders_json)
  write_file("batch.json", batch_json)
  if stock_json is some(entries) { write_file("stock.json", entries) }
  stock_option = if stock_json is none { "" } else { " --stock stock.json" }
  run_command("--rules rules.json --orders orders.json{stock_option} batch.json")
}

// The same, for files that a test has drawn at random.
pub fn check_drawn(
  file: RulesFile,
  ordered: List<Order>,
  machines: List<Machine>,
  entries: List<Entry>? = none,
) -> CommandResult {
  stock_json = entries.map(listed => json.encode(listed))
  check(json.encode(file), json.encode(ordered), json.encode(machines), stock_json)
}

pub fn refusal(message: Str) -> CommandResult {
  CommandResult { exit_code: 2, stderr: "buildcheck: {message}\n" }
}

// Repeats the items of a JSON list.
pub fn doubled(list: Str) -> Text { "{list[..list.size - 1]}, {list[1..]}" }

test "the example gives its report" with scenarios {
  with_tool(() => {
    expect check(example_rules, example_orders, example_batch)
      == CommandResult { exit_code: 1, stdout: example_report }
  })
}

test "the example with stock gives its report, and leaves the stock file as it was" with scenarios {
  with_tool(() => {
    expect check(example_rules, example_orders, example_stock_batch, example_stock)
      == CommandResult { exit_code: 1, stdout: example_stock_report }
    expect scenarios.read_file("stock.json") == example_stock
  })
}

test "from random files, the command prints a report that a worker can follow" with scenarios {
  set_time_limit(120s)
  with_tool(() => {
    var rng = random.new(2), stock_rng = random.new(4)
    for round in 0..40 {
      maker = Factory(edit rng, Kind.all[round % Kind.all.size])
      (ordered, machines) = maker.line(edit rng)
      result = check_drawn(maker.rules, ordered, machines)
      _ = worker.check_report(maker.rules, ordered, machines, result.stdout)
      all_pass = result.stdout.ends_with(", 0 for rework, 0 on hold\n")
      expect result.exit_code == if all_pass { 0 } else { 1 }

      entries = maker.stock(edit stock_rng)
      stocked = check_drawn(maker.rules, ordered, machines, entries)
      _ = worker.check_report(maker.rules, ordered, machines, stocked.stdout, entries)
      expect stocked.exit_code == result.exit_code
      expect stocked.stdout.cut_text("\n\n").0 == result.stdout.cut_text("\n\n").0
    }
  })
}

test "a machine passes, and any substitute is named" with scenarios {
  with_tool(() => {
    expect check() == CommandResult { stdout: "PC-1 (order SO-1): PASS\n{one_passed}" }
    expect check(batch_json: one_machine.replace("C8", "C9")) == CommandResult {
      stdout: "PC-1 (order SO-1): PASS\n  substitute for C8 in CPU: C9 in CPU\n{one_passed}",
    }
  })
}

test "a machine with the wrong part needs rework" with scenarios {
  with_tool(() => {
    result = check(batch_json: one_machine.replace(`"C8"`, `"C4", "serial": "S1 \u0000"`))
    expect result.exit_code == 1
    expect result.stdout == """
      PC-1 (order SO-1): REWORK
        missing: C8 in CPU
        left over: C4 #S1 in CPU

      Rework list
        1. Return C4 #S1 from PC-1 CPU to stores
        2. Fetch C8 for PC-1 CPU

      0 passed, 1 for rework, 0 on hold

      """
  })
}

test "a name can't forge a line of the report" with scenarios {
  with_tool(() => {
    expect check(batch_json: one_machine.replace("PC-1", `PC\n1`)).stdout
      .starts_with("PC\u{FFFD}1 (order SO-1): PASS\n")
  })
}

test "a missing file is refused" with scenarios {
  with_tool(() => {
    expect run_command("--rules x --orders y z") == refusal(`"x": no such file or folder`)
  })
}

test "substitutes for a listed model are matched, whether or not they're listed" with scenarios {
  with_tool(() => {
    rules_json = `
      {"equivalent_slots": [["A1", "A2"]], "matched_sets": ["RAM-16", "RAM-32"], "substitutes": [
        {"for": "RAM-32", "use": ["RAM-16", "RAM-16"]}, {"for": "RAM-16", "use": ["ECO-16"]}]}
      `
    orders_json = `
      [{"id": "SO-1", "ban_substitutes": false, "lines": [{"slot": "A1", "model": "RAM-32"}]},
       {"id": "SO-2", "ban_substitutes": false, "lines": [
         {"slot": "A1", "model": "RAM-16"}, {"slot": "A2", "model": "RAM-16"}]}]
      `
    batch_json = `
      [{"id": "PC-1", "order": "SO-1", "parts": [
         {"slot": "A1", "model": "RAM-16", "serial": "R1", "lot": "K1"},
         {"slot": "A2", "model": "RAM-16", "serial": "R2", "lot": "K2"}]},
       {"id": "PC-2", "order": "SO-1", "parts": [
         {"slot": "A1", "model": "RAM-16", "serial": "R3", "lot": "K1"},
         {"slot": "A2", "model": "RAM-16", "serial": "R4", "lot": "K1"}]},
       {"id": "PC-3", "order": "SO-2", "parts": [
         {"slot": "A1", "model": "ECO-16", "serial": "E1", "lot": "L1"},
         {"slot": "A2", "model": "ECO-16", "serial": "E2", "lot": "L1"}]}]
      `
    result = check(rules_json, orders_json, batch_json)
    expect result.exit_code == 1
    expect result.stdout == """
      PC-1 (order SO-1): REWORK
        missing: RAM-32 in A1
        left over: RAM-16 #R1 (lot K1) in A1
        left over: RAM-16 #R2 (lot K2) in A2
      PC-2 (order SO-1): PASS
        substitute for RAM-32 in A1: RAM-16 #R3 (lot K1) in A1 and RAM-16 #R4 (lot K1) in A2
      PC-3 (order SO-2): PASS
        substitute for a matched set of 2 x RAM-16 in A1, A2: ECO-16 #E1 (lot L1) in A1 and ECO-16 #E2 (lot L1) in A2

      Rework list
        1. Return RAM-16 #R1 (lot K1) from PC-1 A1 to stores
        2. Return RAM-16 #R2 (lot K2) from PC-1 A2 to stores
        3. Fetch RAM-32 for PC-1 A1

      2 passed, 1 for rework, 0 on hold

      """
  })
}

test "a machine's part fills its line with a ban before an equivalent one" with scenarios {
  with_tool(() => {
    rules_json = `
      {"equivalent_slots": [["M1", "M2"]], "substitutes": [{"for": "SSD", "use": ["PRO"]}]}
      `
    orders_json = `
      [{"id": "SO-1", "ban_substitutes": false, "lines": [
         {"slot": "M1", "model": "SSD", "ban_substitutes": true},
         {"slot": "M2", "model": "SSD"}]}]
      `
    batch_json = `
      [{"id": "PC-1", "order": "SO-1", "parts": [
         {"slot": "M2", "model": "SSD", "serial": "D1"}]}]
      `
    stock_json = `[{"model": "PRO", "count": 5}]`
    result = check(rules_json, orders_json, batch_json, stock_json)
    expect result.exit_code == 1
    expect result.stdout == """
      PC-1 (order SO-1): REWORK
        missing: SSD in M2

      Rework list
        1. Fetch PRO for PC-1 M1 (substitute for SSD)

      Pick list
        1 x PRO

      0 passed, 1 for rework, 0 on hold

      """
  })
}

test "a leftover goes to the need with a ban" with scenarios {
  with_tool(() => {
    rules_json = `{"substitutes": [{"for": "SSD", "use": ["PRO"]}]}`
    orders_json = `
      [{"id": "SO-1", "ban_substitutes": false, "lines": [
         {"slot": "M1", "model": "SSD"}]},
       {"id": "SO-2", "ban_substitutes": true, "lines": [
         {"slot": "M1", "model": "SSD"}]}]
      `
    batch_json = `
      [{"id": "PC-1", "order": "SO-1", "parts": []},
       {"id": "PC-2", "order": "SO-1", "parts": [
         {"slot": "M1", "model": "SSD", "serial": "D1"},
         {"slot": "M2", "model": "SSD", "serial": "D2"}]},
       {"id": "PC-3", "order": "SO-2", "parts": []}]
      `
    stock_json = `[{"model": "PRO", "count": 5}]`
    result = check(rules_json, orders_json, batch_json, stock_json)
    expect result.exit_code == 1
    expect result.stdout == """
      PC-1 (order SO-1): REWORK
        missing: SSD in M1
      PC-2 (order SO-1): REWORK
        left over: SSD #D2 in M2
      PC-3 (order SO-2): REWORK
        missing: SSD in M1

      Rework list
        1. Move SSD #D2 from PC-2 M2 to PC-3 M1
        2. Fetch PRO for PC-1 M1 (substitute for SSD)

      Pick list
        1 x PRO

      0 passed, 3 for rework, 0 on hold

      """
  })
}

test "three machines that each have the next one's part are mended in a circle" with scenarios {
  with_tool(() => {
    rules_json = `{}`
    orders_json = `
      [{"id": "SO-1", "ban_substitutes": false, "lines": [{"slot": "CPU", "model": "CPU-4C"}]},
       {"id": "SO-2", "ban_substitutes": false, "lines": [{"slot": "CPU", "model": "CPU-6C"}]},
       {"id": "SO-3", "ban_substitutes": false, "lines": [{"slot": "CPU", "model": "CPU-8C"}]}]
      `
    batch_json = `
      [{"id": "PC-1", "order": "SO-1", "parts": [
         {"slot": "CPU", "model": "CPU-6C", "serial": "C1"}]},
       {"id": "PC-2", "order": "SO-2", "parts": [
         {"slot": "CPU", "model": "CPU-8C", "serial": "C2"}]},
       {"id": "PC-3", "order": "SO-3", "parts": [
         {"slot": "CPU", "model": "CPU-4C", "serial": "C3"}]}]
      `
    result = check(rules_json, orders_json, batch_json)
    expect result.exit_code == 1
    expect result.stdout == """
      PC-1 (order SO-1): REWORK
        missing: CPU-4C in CPU
        left over: CPU-6C #C1 in CPU
      PC-2 (order SO-2): REWORK
        missing: CPU-6C in CPU
        left over: CPU-8C #C2 in CPU
      PC-3 (order SO-3): REWORK
        missing: CPU-8C in CPU
        left over: CPU-4C #C3 in CPU

      Rework list
        1. Set aside CPU-6C #C1 from PC-1 CPU
        2. Move CPU-4C #C3 from PC-3 CPU to PC-1 CPU
        3. Move CPU-8C #C2 from PC-2 CPU to PC-3 CPU
        4. Fit the set-aside CPU-6C #C1 in PC-2 CPU

      0 passed, 3 for rework, 0 on hold

      """
  })
}

test "a swap passes over a machine that passes, though it has the wanted model" with scenarios {
  with_tool(() => {
    rules_json = `{"substitutes": [{"for": "SSD", "use": ["PRO"]}]}`
    orders_json = `
      [{"id": "SO-1", "ban_substitutes": false, "lines": [{"slot": "M1", "model": "SSD"}]},
       {"id": "SO-2", "ban_substitutes": false, "lines": [{"slot": "M1", "model": "PRO"}]},
       {"id": "SO-3", "ban_substitutes": false, "lines": [{"slot": "M1", "model": "HDD"}]}]
      `
    batch_json = `
      [{"id": "PC-1", "order": "SO-2", "parts": [{"slot": "M1", "model": "HDD", "serial": "D1"}]},
       {"id": "PC-2", "order": "SO-1", "parts": [{"slot": "M1", "model": "PRO", "serial": "D2"}]},
       {"id": "PC-3", "order": "SO-3", "parts": [{"slot": "M1", "model": "PRO", "serial": "D3"}]}]
      `
    result = check(rules_json, orders_json, batch_json)
    expect result.exit_code == 1
    expect result.stdout == """
      PC-1 (order SO-2): REWORK
        missing: PRO in M1
        left over: HDD #D1 in M1
      PC-2 (order SO-1): PASS
        substitute for SSD in M1: PRO #D2 in M1
      PC-3 (order SO-3): REWORK
        missing: HDD in M1
        left over: PRO #D3 in M1

      Rework list
        1. Swap HDD #D1 from PC-1 M1 with PRO #D3 from PC-3 M1

      1 passed, 2 for rework, 0 on hold

      """
  })
}

test "a pair that's banned goes to the neighbor that ordered one of its halves" with scenarios {
  with_tool(() => {
    rules_json = `
      {"equivalent_slots": [["M1", "M2"]],
       "substitutes": [{"for": "SSD-2T", "use": ["SSD-1T", "SSD-1T"]}]}
      `
    orders_json = `
      [{"id": "SO-1", "ban_substitutes": true, "lines": [{"slot": "M1", "model": "SSD-2T"}]},
       {"id": "SO-2", "ban_substitutes": false, "lines": [{"slot": "M1", "model": "SSD-1T"}]}]
      `
    batch_json = `
      [{"id": "PC-1", "order": "SO-1", "parts": [
         {"slot": "M1", "model": "SSD-1T", "serial": "D1"},
         {"slot": "M2", "model": "SSD-1T", "serial": "D2"}]},
       {"id": "PC-2", "order": "SO-2", "parts": [
         {"slot": "M1", "model": "SSD-2T", "serial": "D3"}]}]
      `
    result = check(rules_json, orders_json, batch_json)
    expect result.exit_code == 1
    expect result.stdout == """
      PC-1 (order SO-1): REWORK
        missing: SSD-2T in M1
        left over: SSD-1T #D1 in M1
        left over: SSD-1T #D2 in M2
      PC-2 (order SO-2): REWORK
        missing: SSD-1T in M1
        left over: SSD-2T #D3 in M1

      Rework list
        1. Return SSD-1T #D2 from PC-1 M2 to stores
        2. Swap SSD-1T #D1 from PC-1 M1 with SSD-2T #D3 from PC-2 M1 (neighbors)

      0 passed, 2 for rework, 0 on hold

      """
  })
}
