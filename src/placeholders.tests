import json
import random
import unicode
import server/scenarios { CommandResult }
import ./factory { Factory, Kind, pick }
import ./main { check, check_drawn, one_order, refusal, with_tool }
import ./rules { RulesFile }
import ./stock { Entry }
import ./worker

const cpu_and_drive_orders = `
  [{"id": "SO-1", "ban_substitutes": false, "lines": [
     {"slot": "CPU", "model": "CPU-8C"}, {"slot": "M2", "model": "SSD-1T"}]},
   {"id": "SO-2", "ban_substitutes": false, "lines": [
     {"slot": "CPU", "model": "CPU-6C"}, {"slot": "M2", "model": "SSD-1T"}]}]
  `

// Checks PC-1, PC-2 and so on, which were built as SO-1 asks, given each one's two serial numbers.
fn check_serials(placeholders_json: Str, serials: [(Str, Str)]) -> CommandResult {
  machines = List.filled_by(serials.size, at => Machine {
    id: "PC-{at + 1}",
    order: "SO-1",
    parts: [
      Part { slot: "CPU", model: "CPU-8C", serial: serials[at].0 },
      Part { slot: "M2", model: "SSD-1T", serial: serials[at].1 },
    ],
  })

  rules_json = `{"placeholder_serials": ` + placeholders_json + `}`
  check(rules_json, cpu_and_drive_orders, json.encode(machines))
}

test "a listed placeholder holds no machine, whatever its case or padding" with scenarios {
  with_tool(() => {
    result = check_serials(`["Not Specified", " 00000000 ", "not specified", ""]`, [
      ("Not Specified", "D1"),
      (" NOT SPECIFIED\u{0}\u{0}", "00000000"),
      ("00000000", "00000000"),
    ])
    expect result.exit_code == 0
    expect result.stdout == """
      PC-1 (order SO-1): PASS
      PC-2 (order SO-1): PASS
      PC-3 (order SO-1): PASS

      3 passed, 0 for rework, 0 on hold

      """
  })
}

test "only the whole of a listed text is a placeholder" with scenarios {
  with_tool(() => {
    result = check_serials(`["N/A"]`, [
      ("N/A", "N/A-7"),
      ("N/A", "D2"),
      ("n/a", "N/A-7"),
      ("Not Specified", "D4"),
      ("Not Specified", "D5"),
    ])
    expect result.exit_code == 1
    expect result.stdout == """
      PC-1 (order SO-1): HOLD
        serial number N/A-7 is also reported by PC-3
      PC-2 (order SO-1): PASS
      PC-3 (order SO-1): HOLD
        serial number N/A-7 is also reported by PC-1
      PC-4 (order SO-1): HOLD
        serial number NOT SPECIFIED is also reported by PC-5
      PC-5 (order SO-1): HOLD
        serial number NOT SPECIFIED is also reported by PC-4

      1 passed, 0 for rework, 4 on hold

      """
  })
}

test "a part with a placeholder is printed with no serial number" with scenarios {
  with_tool(() => {
    rules_json = `
      {"substitutes": [{"for": "SSD-1T", "use": ["SSD-1T-PRO"]}],
       "placeholder_serials": ["Not Specified"]}
      `
    batch_json = `
      [{"id": "PC-1", "order": "SO-1", "parts": [
         {"slot": "CPU", "model": "CPU-6C", "serial": "Not Specified"},
         {"slot": "M2", "model": "SSD-1T-PRO", "serial": "Not Specified"}]},
       {"id": "PC-2", "order": "SO-2", "parts": [
         {"slot": "CPU", "model": "CPU-8C", "serial": "Not Specified"},
         {"slot": "M2", "model": "SSD-1T", "serial": "D2"}]}]
      `
    result = check(rules_json, cpu_and_drive_orders, batch_json)
    expect result.exit_code == 1
    expect result.stdout == """
      PC-1 (order SO-1): REWORK
        missing: CPU-8C in CPU
        substitute for SSD-1T in M2: SSD-1T-PRO in M2
        left over: CPU-6C in CPU
      PC-2 (order SO-2): REWORK
        missing: CPU-6C in CPU
        left over: CPU-8C in CPU

      Rework list
        1. Swap CPU-6C from PC-1 CPU with CPU-8C from PC-2 CPU (neighbors)

      0 passed, 2 for rework, 0 on hold

      """
  })
}

test "a machine with a placeholder is still held for any other cause" with scenarios {
  with_tool(() => {
    batch_json = `
      [{"id": "PC-1", "order": "SO-9", "parts": [
        {"slot": "CPU", "model": "C8", "serial": "N/A"},
        {"slot": "CPU", "model": "C8", "serial": "N/A"},
        {"slot": "F1", "model": "FAN", "serial": "S1"},
        {"slot": "F2", "model": "FAN", "serial": "S1"}]}]
      `
    expect check(`{"placeholder_serials": ["N/A"]}`, one_order, batch_json).stdout == """
      PC-1 (order SO-9): HOLD
        serial number S1 is reported twice
        slot CPU is reported twice
        the order is unknown

      0 passed, 0 for rework, 1 on hold

      """
  })
}

test "modules whose lot is a placeholder aren't a matched set" with scenarios {
  with_tool(() => {
    rules_json = `{"matched_sets": ["RAM-16"], "placeholder_serials": ["N/A"]}`
    orders_json = `
      [{"id": "SO-1", "ban_substitutes": false, "lines": [
         {"slot": "A1", "model": "RAM-16"},
         {"slot": "B1", "model": "RAM-16"},
         {"slot": "M1", "model": "SSD"}]}]
      `
    batch_json = `
      [{"id": "PC-1", "order": "SO-1", "parts": [
         {"slot": "A1", "model": "RAM-16", "serial": "R1", "lot": "N/A"},
         {"slot": "B1", "model": "RAM-16", "serial": "R2", "lot": "N/A"},
         {"slot": "M1", "model": "SSD", "serial": "D1"}]},
       {"id": "PC-2", "order": "SO-1", "parts": [
         {"slot": "A1", "model": "RAM-16", "serial": "R3", "lot": "N/A-7"},
         {"slot": "B1", "model": "RAM-16", "serial": "R4", "lot": "N/A-7"},
         {"slot": "M1", "model": "SSD", "serial": "D2", "lot": "N/A"}]},
       {"id": "PC-3", "order": "SO-1", "parts": [
         {"slot": "A1", "model": "RAM-16", "serial": "R5", "lot": "n/a"},
         {"slot": "B1", "model": "RAM-16", "serial": "R6", "lot": "n/a"},
         {"slot": "M1", "model": "SSD", "serial": "D3"}]}]
      `
    result = check(rules_json, orders_json, batch_json)
    expect result.exit_code == 1
    expect result.stdout == """
      PC-1 (order SO-1): REWORK
        missing: a matched set of 2 x RAM-16 in A1, B1
        left over: RAM-16 #R1 in A1
        left over: RAM-16 #R2 in B1
      PC-2 (order SO-1): PASS
      PC-3 (order SO-1): REWORK
        missing: a matched set of 2 x RAM-16 in A1, B1
        left over: RAM-16 #R5 in A1
        left over: RAM-16 #R6 in B1

      Rework list
        1. Return RAM-16 #R1 from PC-1 A1 to stores
        2. Return RAM-16 #R2 from PC-1 B1 to stores
        3. Return RAM-16 #R5 from PC-3 A1 to stores
        4. Return RAM-16 #R6 from PC-3 B1 to stores
        5. Fetch a matched set of 2 x RAM-16 for PC-1 A1, B1
        6. Fetch a matched set of 2 x RAM-16 for PC-3 A1, B1

      1 passed, 2 for rework, 0 on hold

      """
  })
}

test "a stock entry whose lot is a placeholder has no lot" with scenarios {
  with_tool(() => {
    rules_json = `{"matched_sets": ["RAM-16"], "placeholder_serials": ["N/A"]}`
    orders_json = `
      [{"id": "SO-1", "ban_substitutes": false, "lines": [
         {"slot": "A1", "model": "RAM-16"},
         {"slot": "B1", "model": "RAM-16"},
         {"slot": "M1", "model": "SSD"}]}]
      `
    batch_json = `[{"id": "PC-1", "order": "SO-1", "parts": []}]`
    stock_json = `
      [{"model": "RAM-16", "lot": "N/A", "count": 6}, {"model": "SSD", "lot": "n/a", "count": 2}]
      `
    result = check(rules_json, orders_json, batch_json, stock_json)
    expect result.exit_code == 1
    expect result.stdout == """
      PC-1 (order SO-1): REWORK
        missing: a matched set of 2 x RAM-16 in A1, B1
        missing: SSD in M1

      Rework list
        1. Fetch SSD for PC-1 M1

      Pick list
        1 x SSD

      Short
        PC-1: a matched set of 2 x RAM-16 in A1, B1

      0 passed, 1 for rework, 0 on hold

      """
  })
}

test "a placeholder's entry repeats one with no lot, or with another placeholder" with scenarios {
  with_tool(() => {
    other = each(`null`, `"N/A"`, `"n/a"`, `"Unknown"`)
    stock_json = `[{"model": "C8", "lot": "N/A", "count": 1}, {"model": "C8", "count": 2, "lot": `
      + other
      + `}]`
    expect check(`{"placeholder_serials": ["N/A", "unknown"]}`, stock_json: stock_json)
      == refusal("stock.json: entry C8 is listed twice")
  })
}

test "a stock that repeats an entry by a placeholder is refused, though every machine passes"
    with scenarios {
  with_tool(() => {
    rules_json = `{"placeholder_serials": ["N/A"]}`
    orders_json = `
      [{"id": "SO-1", "ban_substitutes": false, "lines": [{"slot": "M1", "model": "SSD"}]}]
      `
    batch_json = `
      [{"id": "PC-1", "order": "SO-1", "parts": [{"slot": "M1", "model": "SSD", "serial": "D1"}]}]
      `
    stock_json = `[{"model": "SSD", "count": 2}, {"model": "SSD", "lot": "n/a", "count": 1}]`
    result = check(rules_json, orders_json, batch_json, stock_json)
    expect result == refusal("stock.json: entry SSD is listed twice")
  })
}

fn respelled(edit rng: random.Rng, text: Str) -> Text {
  paddings: List<Text> = ["", "", " ", "\u{0}\u{0}", "\u{A0}", "\u{FEFF}\t"]
  cased = if rng.below(2) == 0 { unicode.lower(text) } else { unicode.upper(text) }
  "{pick(edit rng, paddings)}{cased}{pick(edit rng, paddings)}"
}

test "parts with listed placeholders give the report that they would with no serial number"
    with scenarios {
  set_time_limit(120s)
  with_tool(() => {
    // The last two are also the start and the end of many real serial numbers.
    texts: List<Text> = ["Not Specified", "00000000", "Non défini", "", "PC-SO-0", "D1"]
    var rng = random.new(3)
    for round in 0..40 {
      maker = Factory(edit rng, Kind.all[round % Kind.all.size])
      (ordered, machines) = maker.line(edit rng)
      listed = List.filled_by(1 + rng.below(4), _ => pick(edit rng, texts))
      var reported = copy machines, blanked = copy machines
      for position, machine in machines {
        for at in 0..machine.parts.size {
          if rng.below(2) == 0 { continue }
          placeholder = pick(edit rng, listed)
          reported[position].parts[at].serial = respelled(edit rng, placeholder)
          blanked[position].parts[at].serial = ""
        }
      }

      listing = RulesFile {
        ..maker.rules,
        placeholder_serials: listed.map(text => respelled(edit rng, text)),
      }

      result = check_drawn(listing, ordered, reported)
      expect result == check_drawn(maker.rules, ordered, blanked)
      _ = worker.check_report(maker.rules, ordered, blanked, result.stdout)
    }
  })
}

test "placeholders for lots give the answer that no lot would, in the batch and in the stock"
    with scenarios {
  set_time_limit(120s)
  with_tool(() => {
    // "K-7" starts with a real lot.
    texts: List<Text> = ["N/A", "0000", "Non défini", "K-7"]
    var rng = random.new(6)
    for round in 0..40 {
      maker = Factory(edit rng, Kind.all[round % Kind.all.size])
      (ordered, machines) = maker.line(edit rng)
      listed = List.filled_by(1 + rng.below(3), _ => pick(edit rng, texts))
      lots: List<Name> = listed.flat_map(text => [text, unicode.lower(text), unicode.upper(text)])
      var reported = copy machines, blanked = copy machines
      for position, machine in machines {
        for at, part in machine.parts {
          if part.lot == "K" { continue }
          reported[position].parts[at].lot = pick(edit rng, lots)
          blanked[position].parts[at].lot = none
        }
      }

      // Now and then an entry with no lot is repeated, which is refused.
      var entries = maker.stock(edit rng)
      if rng.below(5) == 0 { entries += entries.filter(entry => entry.lot is none) }
      counted = entries.map(entry => Entry { ..entry, lot: entry.lot else pick(edit rng, lots) })
      listing = RulesFile {
        ..maker.rules,
        placeholder_serials: listed.map(text => respelled(edit rng, text)),
      }

      expect check_drawn(listing, ordered, reported) == check_drawn(maker.rules, ordered, blanked)
      expect check_drawn(listing, ordered, reported, counted)
        == check_drawn(maker.rules, ordered, blanked, entries)
    }
  })
}
