import server/scenarios { run_command }
import ./helpers { sample_rules }
import ./main { check, refusal, with_tool }

fn parse_error(source: Str) -> Text? {
  _ = parse(source, sample_rules()) catch e { return "{e}" }
  none
}

test "each model and lot has its own count, in the file's order" {
  stock = parse(
    `
      [{"model": "B", "lot": "K", "count": 6}, {"model": "A", "lot": "K", "count": 0},
       {"model": "B", "count": 9223372036854775807}, {"model": "B (lot K)", "count": 1}]
      `,
    sample_rules(),
  )
  expect stock.counts.map((item, count) => "{count} x {item}")
    == ["6 x B (lot K)", "0 x A (lot K)", "9223372036854775807 x B", "1 x B (lot K)"]
  expect stock.count(Item { model: "A", lot: none }) == 0
}

test "two entries with the same model and lot, or both with none, are refused" {
  expect parse_error(
    `[{"model": "A", "lot": "K", "count": 2}, {"model": "A", "lot": "K", "count": 0}]`
  ) == "entry A (lot K) is listed twice"
  expect parse_error(`[{"model": "A", "count": 0}, {"model": "A", "lot": null, "count": 1}]`)
    == "entry A is listed twice"
}

test "a count is a whole number, 0 or more" {
  expect parse_error(`[{"model": "A", "count": -1}]`) == `"[0].count": can't be negative`
  expect parse_error(`[{"model": "A"}]`) == `"[0].count": is needed`
  count = each("1.5", `"1"`, "null")
  expect parse(`[{"model": "A", "count": ` + count + `}]`, sample_rules()) fails json.Error { .. }
}

test "an unknown field, or a name that's empty or padded, is refused" {
  names = each(`"model": "A", "lots": "K"`, `"model": "A "`, `"model": "A", "lot": ""`)
  expect parse(`[{"count": 1, ` + names + `}]`, sample_rules()) fails json.Error { .. }
}

test "an empty stock has nothing, and a missing one is refused" with scenarios {
  with_tool(() => {
    expect check(stock_json: "[]") == check()
    bare = `[{"id": "PC-1", "order": "SO-1", "parts": []}]`
    expect check(batch_json: bare, stock_json: "[]").stdout
      .contains("  missing: C8 in CPU\n\nShort\n  PC-1: C8 in CPU\n\n0 passed")
    expect run_command("--rules rules.json --orders orders.json --stock x batch.json")
      == refusal(`"x": no such file or folder`)
  })
}

test "a stock file with a repeated entry is refused, even if every machine passes" with scenarios {
  with_tool(() => {
    rules_json = `{}`
    orders_json = `
      [{"id": "SO-1", "ban_substitutes": false, "lines": [{"slot": "CPU", "model": "C5"}]}]
      `
    batch_json = `
      [{"id": "PC-1", "order": "SO-1", "parts": [{"slot": "CPU", "model": "C5", "serial": "X1"}]}]
      `
    stock_json = `
      [{"model": "RAM-16", "lot": "K1", "count": 2},
       {"model": "RAM-16", "lot": "K2", "count": 2},
       {"model": "RAM-16", "lot": "K1", "count": 0}]
      `
    result = check(rules_json, orders_json, batch_json, stock_json)
    expect result == refusal("stock.json: entry RAM-16 (lot K1) is listed twice")
  })
}
