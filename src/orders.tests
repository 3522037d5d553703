import server/scenarios
import ./main { check, doubled, one_order, refusal, with_tool }

test "a ban can't be lost by a misspelling or by leaving it out" with scenarios {
  with_tool(() => {
    expect check(orders_json: one_order.replace(`"C8"`, `"C8", "ban_substitute": true`)) == refusal(
      `orders.json: "[0].lines[0]": line 1: ban_substitute isn't allowed here. `
        + "Did you mean ban_substitutes?"
    )
    expect check(orders_json: one_order.replace(`"ban_substitutes": false, `, ""))
      == refusal(`orders.json: "[0].ban_substitutes": is needed`)
  })
}

test "an order that no machine names is ignored" with scenarios {
  with_tool(() => {
    unbuilt = one_order.replace("SO-1", "SO-2")
    expect check(orders_json: "{one_order[..one_order.size - 1]}, {unbuilt[1..]}") == check()
  })
}

test "ambiguous or empty orders are refused" with scenarios {
  with_tool(() => {
    line = `{"slot": "CPU", "model": "C8"}`
    expect check(orders_json: doubled(one_order))
      == refusal("orders.json: order SO-1 is listed twice")
    expect check(orders_json: one_order.replace(line, "{line}, {line}"))
      == refusal("orders.json: in order SO-1, slot CPU is listed twice")
    expect check(orders_json: one_order.replace(line, ""))
      == refusal(`orders.json: "[0].lines": can't be empty`)
  })
}
