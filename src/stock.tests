fn refusal(source: Str) -> Text? {
  _ = parse(source, []) catch e { return "{e}" }
  none
}

test "each model and lot has its own count, in the file's order" {
  stock = parse(
    `
      [{"model": "B", "lot": "K", "count": 6}, {"model": "A", "lot": "K", "count": 0},
       {"model": "B", "count": 9223372036854775807}, {"model": "B (lot K)", "count": 1}]
      `,
    [],
  )
  expect stock.counts.map((item, count) => "{count} x {item}")
    == ["6 x B (lot K)", "0 x A (lot K)", "9223372036854775807 x B", "1 x B (lot K)"]
  expect stock.count(Item { model: "A", lot: none }) == 0
}

test "two entries with the same model and lot, or both with none, are refused" {
  expect refusal(`[{"model": "A", "lot": "K", "count": 2}, {"model": "A", "lot": "K", "count": 0}]`)
    == "entry A (lot K) is listed twice"
  expect refusal(`[{"model": "A", "count": 0}, {"model": "A", "lot": null, "count": 1}]`)
    == "entry A is listed twice"
}

test "a count is a whole number, 0 or more" {
  expect refusal(`[{"model": "A", "count": -1}]`) == `"[0].count": can't be negative`
  expect refusal(`[{"model": "A"}]`) == `"[0].count": is needed`
  count = each("1.5", `"1"`, "null")
  expect parse(`[{"model": "A", "count": ` + count + `}]`, []) fails json.Error { .. }
}

test "an unknown field, or a name that's empty or padded, is refused" {
  names = each(`"model": "A", "lots": "K"`, `"model": "A "`, `"model": "A", "lot": ""`)
  expect parse(`[{"count": 1, ` + names + `}]`, []) fails json.Error { .. }
}
