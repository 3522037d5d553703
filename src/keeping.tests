// Modules that stay in their machines. The short cases are in the notation of helpers.tests.
import random
import server/scenarios
import ./factory { Factory, Kind }
import ./main { check, with_tool }
import ./rework { check_rework }
import ./runs { rework_list, work_from }

test "a module stays, and the one that would have replaced it goes on to the other machine" {
  set = "S=M16 T=M16"
  expect rework_list(["{set} | S=M16/K", "{set} | S=M16/K", "C=P | C=P U=M16/K V=M16/K"])
    == ["Move M16 (lot K) from c U to a T", "Move M16 (lot K) from c V to b T"]
}

test "the one that goes on is the one that was meant for that module's slot" {
  set = "S=M16 T=M16"
  expect rework_list(["{set} | S=M16/K", "{set} | T=M16/K", "C=P | C=P U=M16/K V=M16/K"])
    == ["Move M16 (lot K) from c V to a T", "Move M16 (lot K) from c U to b S"]
}

test "nor is a module replaced by one from another slot of its own machine" {
  expect rework_list(["S=M16 T=M16 | U=M16/K V=M16/K S=M16/K", "S=M16 |"])
    == ["Move M16 (lot K) from a V to a T", "Move M16 (lot K) from a U to b S"]
}

test "eight servers that each lack a module get one each, and none is moved" {
  lines = "A1=M16 A2=M16 B1=M16 B2=M16 D1=M16 D2=M16 D3=M16"
  server = "{lines} S=M16 | {lines.replace("M16", "M16/K")}"
  expect work_from("M16/K=8", List.filled(8, server[..]))
    == "abcdefgh".char_list().map(id => "Fetch M16 (lot K) for {id} S")
}

test "a module stays only if its replacement is of its lot, and for an equivalent slot" {
  line = ["S=M16 |", "A1=M16 B1=M16 | A2=M16/K"]
  expect work_from("M16/K=2", line) == ["Fetch M16 (lot K) for a S", "Fetch M16 (lot K) for b B1"]
  expect work_from("M16/L=2", line).first() == "Move M16 (lot K) from b A2 to a S"
  expect work_from("M16/K=2", ["S=M16 |", "A1=M16 B1=M16 | D1=M16/K"]).first()
    == "Move M16 (lot K) from b D1 to a S"
}

test "a substitute module stays too, and the fetch names the line that it now fills" {
  expect work_from("N16/K=2", ["S=X |", "A1=M16 B1=M16 | A1=N16/K"]) == [
    "Fetch N16 (lot K) for a S (substitute for X)",
    "Fetch N16 (lot K) for b B1 (substitute for M16)",
  ]
}

test "a part that isn't a module may still be replaced by one just like it" {
  expect work_from("X=2", ["D1=BIG | D1=X D2", "S=X |"]).first() == "Move X from a D1 to b S"
}

test "servers that each lack a module keep the rest, and get one each" with scenarios {
  with_tool(() => {
    rules_json = `{"matched_sets": ["RAM-16"]}`
    orders_json = `
      [{"id": "SO-1", "ban_substitutes": false, "lines": [
         {"slot": "A1", "model": "RAM-16"},
         {"slot": "A2", "model": "RAM-16"},
         {"slot": "B1", "model": "RAM-16"},
         {"slot": "B2", "model": "RAM-16"}]}]
      `
    batch_json = `
      [{"id": "PC-1", "order": "SO-1", "parts": [
         {"slot": "A1", "model": "RAM-16", "serial": "R11", "lot": "K1"},
         {"slot": "A2", "model": "RAM-16", "serial": "R12", "lot": "K1"},
         {"slot": "B1", "model": "RAM-16", "serial": "R13", "lot": "K1"}]},
       {"id": "PC-2", "order": "SO-1", "parts": [
         {"slot": "A2", "model": "RAM-16", "serial": "R22", "lot": "K1"},
         {"slot": "B1", "model": "RAM-16", "serial": "R23", "lot": "K1"},
         {"slot": "B2", "model": "RAM-16", "serial": "R24", "lot": "K1"}]},
       {"id": "PC-3", "order": "SO-1", "parts": [
         {"slot": "A1", "model": "RAM-16", "serial": "R31", "lot": "K1"},
         {"slot": "A2", "model": "RAM-16", "serial": "R32", "lot": "K1"},
         {"slot": "B2", "model": "RAM-16", "serial": "R34", "lot": "K1"}]}]
      `
    stock_json = `[{"model": "RAM-16", "lot": "K1", "count": 3}]`
    result = check(rules_json, orders_json, batch_json, stock_json)
    expect result.exit_code == 1
    expect result.stdout == """
      PC-1 (order SO-1): REWORK
        missing: a matched set of 4 x RAM-16 in A1, A2, B1, B2
        left over: RAM-16 #R11 (lot K1) in A1
        left over: RAM-16 #R12 (lot K1) in A2
        left over: RAM-16 #R13 (lot K1) in B1
      PC-2 (order SO-1): REWORK
        missing: a matched set of 4 x RAM-16 in A1, A2, B1, B2
        left over: RAM-16 #R22 (lot K1) in A2
        left over: RAM-16 #R23 (lot K1) in B1
        left over: RAM-16 #R24 (lot K1) in B2
      PC-3 (order SO-1): REWORK
        missing: a matched set of 4 x RAM-16 in A1, A2, B1, B2
        left over: RAM-16 #R31 (lot K1) in A1
        left over: RAM-16 #R32 (lot K1) in A2
        left over: RAM-16 #R34 (lot K1) in B2

      Rework list
        1. Fetch RAM-16 (lot K1) for PC-1 B2
        2. Fetch RAM-16 (lot K1) for PC-2 A1
        3. Fetch RAM-16 (lot K1) for PC-3 B1

      Pick list
        3 x RAM-16 (lot K1)

      0 passed, 3 for rework, 0 on hold

      """
  })
}

test "a module that won't be replaced still goes to complete another's set" with scenarios {
  with_tool(() => {
    rules_json = `{"matched_sets": ["RAM-16"]}`
    orders_json = `
      [{"id": "SO-1", "ban_substitutes": false, "lines": [
         {"slot": "A1", "model": "RAM-16"},
         {"slot": "A2", "model": "RAM-16"},
         {"slot": "B1", "model": "RAM-16"},
         {"slot": "B2", "model": "RAM-16"}]}]
      `
    batch_json = `
      [{"id": "PC-1", "order": "SO-1", "parts": [
         {"slot": "A1", "model": "RAM-16", "serial": "R11", "lot": "K1"},
         {"slot": "A2", "model": "RAM-16", "serial": "R12", "lot": "K1"},
         {"slot": "B1", "model": "RAM-16", "serial": "R13", "lot": "K1"}]},
       {"id": "PC-2", "order": "SO-1", "parts": [
         {"slot": "B1", "model": "RAM-16", "serial": "R23", "lot": "K1"}]}]
      `
    stock_json = `[]`
    result = check(rules_json, orders_json, batch_json, stock_json)
    expect result.exit_code == 1
    expect result.stdout == """
      PC-1 (order SO-1): REWORK
        missing: a matched set of 4 x RAM-16 in A1, A2, B1, B2
        left over: RAM-16 #R11 (lot K1) in A1
        left over: RAM-16 #R12 (lot K1) in A2
        left over: RAM-16 #R13 (lot K1) in B1
      PC-2 (order SO-1): REWORK
        missing: a matched set of 4 x RAM-16 in A1, A2, B1, B2
        left over: RAM-16 #R23 (lot K1) in B1

      Rework list
        1. Move RAM-16 #R23 (lot K1) from PC-2 B1 to PC-1 B2

      Short
        PC-2: a matched set of 4 x RAM-16 in A1, A2, B1, B2

      0 passed, 2 for rework, 0 on hold

      """
  })
}

test "where sets are made up from several machines, no module leaves needlessly" (seed: u64) {
  var rng = random.new(seed)
  for kind in Kind.all {
    for _ in 0..3 {
      maker = Factory(edit rng, kind)
      (orders, machines) = maker.muddled_line(edit rng)
      _ = check_rework(maker.rules, orders, machines)
      _ = check_rework(maker.rules, orders, machines, maker.stock(edit rng))
    }
  }
}
