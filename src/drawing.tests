// How stock is shared out. The short cases are in the notation of helpers.tests, under its rules.
import server/scenarios
import ./helpers { entries_of, line_of, sample_file }
import ./main { check, with_tool }
import ./runs { report_for, work_from }

test "leftovers come before stock, even as substitutes" {
  expect work_from("X=1", ["D1=X |", "S=P | S=P D1=Y"]) == ["Move Y from b D1 to a D1"]
}

test "a returned part isn't added to the stock" {
  expect work_from("M16/K=1", ["A1=M16 B1=M16 |", "S=P | S=P T=M16/K"])
    == ["Return M16 (lot K) from b T to stores", "a is short of M16"]
}

test "substitutes are tried in the rules' order, and never against a ban" {
  expect work_from("N16=1 Y=1", ["D1=X |"]) == ["Fetch Y for a D1 (substitute for X)"]
  expect work_from("Y=1", ["D1=X! |"]) == ["a is short of X"]
  expect work_from("N16/K=2", ["A1=M16 B1=M16! |"]) == ["a is short of M16"]
}

test "a machine's needs take ordered models before substitutes, and are listed by line" {
  expect work_from("Y=1 N16=1", ["S=X T=Y |"])
    == ["Fetch N16 for a S (substitute for X)", "Fetch Y for a T"]
}

test "a set of one module needs no lot, but a pair in its place does" {
  expect work_from("M32=1", ["A1=M32 | A2"]) == ["Fetch M32 for a A1"]
  expect work_from("M16=2 M16/K=1 M16/L=1", ["A1=M32 | A2"]) == ["a is short of M32"]
}

test "the halves of a pair may come from different entries" {
  expect work_from("X=5 X/K=1", ["D1=BIG | D2"])
    == ["Fetch X (lot K) for a D1 (substitute for BIG)", "Fetch X for a D2 (substitute for BIG)"]
}

test "half a pair isn't drawn" {
  expect work_from("X=1", ["D1=BIG | D2", "S=X T=P |"])
    == ["Fetch X for b S", "a is short of BIG", "b is short of P"]
}

test "a pair leaves a slot for every other line, even one that's short" {
  expect work_from("X=2", ["D1=BIG D2=P |"]) == ["a is short of BIG", "a is short of P"]
  expect work_from("X=4", ["D1=BIG D2=BIG | D3"]) == [
    "Fetch X for a D1 (substitute for BIG)",
    "Fetch X for a D3 (substitute for BIG)",
    "a is short of BIG",
  ]
}

test "a set is replaced with the ordered model before its substitutes are topped up" {
  line = ["A1=M16 B1=M16 | A1=N16/K"]
  expect work_from("N16/K=1 M16/L=2", line).first() == "Return N16 (lot K) from a A1 to stores"
  expect work_from("N16/K=1 M16/L=1", line) == ["Fetch N16 (lot K) for a B1 (substitute for M16)"]
}

test "a leftover that counts is moved if its slot doesn't suit" {
  expect work_from("M16/K=1", ["A1=M16 B1=M16 | S=M16/K"])
    == ["Move M16 (lot K) from a S to a A1", "Fetch M16 (lot K) for a B1"]
}

test "a leftover that counts keeps its slot, and a part that moves in takes another" {
  expect work_from("M16/K=1", ["D1=P D2=M16 D3=M16 | D1=M16/K", "S=Q | S=Q T=P"])
    == ["Move P from b T to a D3", "Fetch M16 (lot K) for a D2"]
}

test "a leftover that another machine gets doesn't count" {
  expect work_from("X=1", ["D1=BIG | D1=X D2", "S=X |"])
    == ["Move X from a D1 to b S", "a is short of BIG"]
}

test "a leftover counts toward only one pair" {
  expect work_from("X=2", ["D1=BIG D2=BIG | D1=X D3 D4"])
    == ["Fetch X for a D4 (substitute for BIG)", "a is short of BIG"]
}

test "of two leftovers for one half of a pair, the one whose slot suits is kept" {
  expect work_from("X=1", ["D1=BIG | S=Z D2=Z"])
    == ["Return Z from a S to stores", "Fetch X for a D1 (substitute for BIG)"]
}

test "a machine that substitutes would finish draws before one that can't be finished" {
  expect work_from("P=1 Y=1", ["S=P T=Q |", "S=P T=X |"]) == [
    "Fetch P for b S",
    "Fetch Y for b T (substitute for X)",
    "a is short of P",
    "a is short of Q",
  ]
}

test "a ban goes first in each round, even on a model that has no substitute" {
  expect work_from("P=1", ["S=P |", "S=P! |"]) == ["Fetch P for b S", "a is short of P"]
  expect work_from("Y=1 P=2", ["S=X T=P |", "S=X T=P! |"]).has("a is short of X")
  expect work_from("P=1", ["S=P T=Q |", "S=P T=Q! |"]).first() == "Fetch P for b S"
}

test "a ban doesn't go ahead of an earlier round" {
  expect work_from("P=1", ["S=P! T=Q |", "S=P |"]).first() == "Fetch P for b S"
}

test "a ban on a line that's filled, as built or by a leftover, doesn't go first" {
  expect work_from("P=1", ["S=P |", "S=P T=Q! | T=Q"]) == ["Fetch P for a S", "b is short of P"]
  expect work_from("P=1", ["S=P |", "S=P T=Q! | U=Q"]).last() == "b is short of P"
}

test "a turn that doesn't finish a machine uses up neither its room nor its leftovers" {
  expect work_from("X=1", ["D1=BIG S=P | D1=X D2"])
    == ["Fetch X for a D2 (substitute for BIG)", "a is short of P"]
}

test "the rounds don't always finish the most machines" {
  expect work_from("P=1 Q=1", ["S=P T=Q |", "S=P |", "S=Q |"])
    == ["Fetch P for a S", "Fetch Q for a T", "b is short of P", "c is short of Q"]
}

test "stock changes nothing where leftovers meet every need" with scenarios {
  with_tool(() => {
    rules_json = `{}`
    orders_json = `
      [{"id": "SO-1", "ban_substitutes": false, "lines": [{"slot": "CPU", "model": "C5"}]},
       {"id": "SO-2", "ban_substitutes": false, "lines": [{"slot": "CPU", "model": "C7"}]}]
      `
    batch_json = `
      [{"id": "PC-1", "order": "SO-1", "parts": [{"slot": "CPU", "model": "C7", "serial": "X1"}]},
       {"id": "PC-2", "order": "SO-2", "parts": [{"slot": "CPU", "model": "C5", "serial": "X2"}]},
       {"id": "PC-3", "order": "SO-1", "parts": [{"slot": "CPU", "model": "C5", "serial": "X3"}]},
       {"id": "PC-4", "order": "SO-1", "parts": [{"slot": "CPU", "model": "C9", "serial": "X4"}]},
       {"id": "PC-5", "order": "SO-2", "parts": [{"slot": "CPU", "model": "C9", "serial": "X4"}]}]
      `
    stock_json = `[{"model": "C5", "count": 3}, {"model": "C7", "count": 3}]`
    result = check(rules_json, orders_json, batch_json, stock_json)
    expect result.exit_code == 1
    expect result.stdout == """
      PC-1 (order SO-1): REWORK
        missing: C5 in CPU
        left over: C7 #X1 in CPU
      PC-2 (order SO-2): REWORK
        missing: C7 in CPU
        left over: C5 #X2 in CPU
      PC-3 (order SO-1): PASS
      PC-4 (order SO-1): HOLD
        serial number X4 is also reported by PC-5
      PC-5 (order SO-2): HOLD
        serial number X4 is also reported by PC-4

      Rework list
        1. Swap C7 #X1 from PC-1 CPU with C5 #X2 from PC-2 CPU (neighbors)

      1 passed, 2 for rework, 2 on hold

      """
  })
}

test "a set that no lot can fill is short, and its module is still returned" with scenarios {
  with_tool(() => {
    rules_json = `{"matched_sets": ["RAM-16"]}`
    orders_json = `
      [{"id": "SO-1", "ban_substitutes": false, "lines": [
         {"slot": "A1", "model": "RAM-16"},
         {"slot": "B1", "model": "RAM-16"}]}]
      `
    batch_json = `
      [{"id": "PC-1", "order": "SO-1", "parts": [
         {"slot": "A1", "model": "RAM-16", "serial": "R1", "lot": "K1"}]}]
      `
    stock_json = `
      [{"model": "RAM-16", "count": 9},
       {"model": "RAM-16", "lot": "K2", "count": 1},
       {"model": "RAM-16", "lot": "K3", "count": 1}]
      `
    result = check(rules_json, orders_json, batch_json, stock_json)
    expect result.exit_code == 1
    expect result.stdout == """
      PC-1 (order SO-1): REWORK
        missing: a matched set of 2 x RAM-16 in A1, B1
        left over: RAM-16 #R1 (lot K1) in A1

      Rework list
        1. Return RAM-16 #R1 (lot K1) from PC-1 A1 to stores

      Short
        PC-1: a matched set of 2 x RAM-16 in A1, B1

      0 passed, 1 for rework, 0 on hold

      """
  })
}

test "what's short is named by its ordered slot, though the list has just filled that" {
  (orders, machines) = line_of(["D1=P D2=Q D3=R | D1=Q"])
  printed = report_for(sample_file(), orders, machines, entries_of("P=1"))
  expect printed.contains("Fetch P for a D3\n") and printed.contains("Short\n  a: R in D3\n")
}

test "a set keeps its good modules, and only the rest is fetched" with scenarios {
  with_tool(() => {
    rules_json = `{"matched_sets": ["RAM-16"]}`
    orders_json = `
      [{"id": "SO-1", "ban_substitutes": false, "lines": [
         {"slot": "A1", "model": "RAM-16"},
         {"slot": "B1", "model": "RAM-16"},
         {"slot": "C1", "model": "RAM-16"},
         {"slot": "D1", "model": "RAM-16"}]}]
      `
    batch_json = `
      [{"id": "PC-1", "order": "SO-1", "parts": [
         {"slot": "A1", "model": "RAM-16", "serial": "R1", "lot": "K1"},
         {"slot": "B1", "model": "RAM-16", "serial": "R2", "lot": "K1"},
         {"slot": "D1", "model": "RAM-16", "serial": "R3", "lot": "K1"}]},
       {"id": "PC-2", "order": "SO-1", "parts": []}]
      `
    stock_json = `
      [{"model": "RAM-16", "count": 4},
       {"model": "RAM-16", "lot": "K2", "count": 8},
       {"model": "RAM-16", "lot": "K3", "count": 5},
       {"model": "RAM-16", "lot": "K4", "count": 3},
       {"model": "RAM-16", "lot": "K1", "count": 20}]
      `
    result = check(rules_json, orders_json, batch_json, stock_json)
    expect result.exit_code == 1
    expect result.stdout == """
      PC-1 (order SO-1): REWORK
        missing: a matched set of 4 x RAM-16 in A1, B1, C1, D1
        left over: RAM-16 #R1 (lot K1) in A1
        left over: RAM-16 #R2 (lot K1) in B1
        left over: RAM-16 #R3 (lot K1) in D1
      PC-2 (order SO-1): REWORK
        missing: a matched set of 4 x RAM-16 in A1, B1, C1, D1

      Rework list
        1. Fetch RAM-16 (lot K1) for PC-1 C1
        2. Fetch RAM-16 (lot K3) for PC-2 A1
        3. Fetch RAM-16 (lot K3) for PC-2 B1
        4. Fetch RAM-16 (lot K3) for PC-2 C1
        5. Fetch RAM-16 (lot K3) for PC-2 D1

      Pick list
        4 x RAM-16 (lot K3)
        1 x RAM-16 (lot K1)

      0 passed, 2 for rework, 0 on hold

      """
  })
}

test "a pair from stock needs room, and counts the half that's there" with scenarios {
  with_tool(() => {
    rules_json = `
      {"equivalent_slots": [["M1", "M2"]], "substitutes": [
        {"for": "SSD-2T", "use": ["SSD-1T", "SSD-1T"]}]}
      `
    orders_json = `
      [{"id": "SO-1", "ban_substitutes": false, "lines": [{"slot": "M1", "model": "SSD-2T"}]}]
      `
    batch_json = `
      [{"id": "PC-1", "order": "SO-1", "parts": [
         {"slot": "M1", "model": "SSD-1T", "serial": "D1"}], "empty_slots": ["M2"]},
       {"id": "PC-2", "order": "SO-1", "parts": []},
       {"id": "PC-3", "order": "SO-1", "parts": [], "empty_slots": ["M2"]},
       {"id": "PC-4", "order": "SO-1", "parts": [], "empty_slots": ["M2"]}]
      `
    stock_json = `[{"model": "SSD-1T", "count": 4}]`
    result = check(rules_json, orders_json, batch_json, stock_json)
    expect result.exit_code == 1
    expect result.stdout == """
      PC-1 (order SO-1): REWORK
        missing: SSD-2T in M1
        left over: SSD-1T #D1 in M1
      PC-2 (order SO-1): REWORK
        missing: SSD-2T in M1
      PC-3 (order SO-1): REWORK
        missing: SSD-2T in M1
      PC-4 (order SO-1): REWORK
        missing: SSD-2T in M1

      Rework list
        1. Fetch SSD-1T for PC-1 M2 (substitute for SSD-2T)
        2. Fetch SSD-1T for PC-3 M1 (substitute for SSD-2T)
        3. Fetch SSD-1T for PC-3 M2 (substitute for SSD-2T)

      Pick list
        3 x SSD-1T

      Short
        PC-2: SSD-2T in M1
        PC-4: SSD-2T in M1

      0 passed, 4 for rework, 0 on hold

      """
  })
}

test "the machine that ordered a model draws it before one that would accept it" with scenarios {
  with_tool(() => {
    rules_json = `{"substitutes": [{"for": "SSD-1T", "use": ["SSD-1T-PRO"]}]}`
    orders_json = `
      [{"id": "SO-1", "ban_substitutes": true, "lines": [{"slot": "M1", "model": "SSD-1T"}]},
       {"id": "SO-2", "ban_substitutes": false, "lines": [{"slot": "M1", "model": "SSD-1T"}]},
       {"id": "SO-3", "ban_substitutes": false, "lines": [{"slot": "M1", "model": "SSD-1T-PRO"}]}]
      `
    batch_json = `
      [{"id": "PC-1", "order": "SO-1", "parts": []},
       {"id": "PC-2", "order": "SO-2", "parts": []},
       {"id": "PC-3", "order": "SO-2", "parts": []},
       {"id": "PC-4", "order": "SO-3", "parts": []}]
      `
    stock_json = `[{"model": "SSD-1T", "count": 0}, {"model": "SSD-1T-PRO", "count": 2}]`
    result = check(rules_json, orders_json, batch_json, stock_json)
    expect result.exit_code == 1
    expect result.stdout == """
      PC-1 (order SO-1): REWORK
        missing: SSD-1T in M1
      PC-2 (order SO-2): REWORK
        missing: SSD-1T in M1
      PC-3 (order SO-2): REWORK
        missing: SSD-1T in M1
      PC-4 (order SO-3): REWORK
        missing: SSD-1T-PRO in M1

      Rework list
        1. Fetch SSD-1T-PRO for PC-2 M1 (substitute for SSD-1T)
        2. Fetch SSD-1T-PRO for PC-4 M1

      Pick list
        2 x SSD-1T-PRO

      Short
        PC-1: SSD-1T in M1
        PC-3: SSD-1T in M1

      0 passed, 4 for rework, 0 on hold

      """
  })
}

test "a machine with a ban draws first" with scenarios {
  with_tool(() => {
    rules_json = `{"substitutes": [{"for": "SSD-1T", "use": ["SSD-1T-PRO"]}]}`
    orders_json = `
      [{"id": "SO-1", "ban_substitutes": false, "lines": [{"slot": "M1", "model": "SSD-1T"}]},
       {"id": "SO-2", "ban_substitutes": false, "lines": [
         {"slot": "M1", "model": "SSD-1T", "ban_substitutes": true}]}]
      `
    batch_json = `
      [{"id": "PC-1", "order": "SO-1", "parts": []}, {"id": "PC-2", "order": "SO-2", "parts": []}]
      `
    stock_json = `
      [{"model": "SSD-1T-PRO", "count": 9},
       {"model": "SSD-1T-PRO", "lot": "P1", "count": 0},
       {"model": "SSD-1T-PRO", "lot": "P3", "count": 2},
       {"model": "SSD-1T-PRO", "lot": "P2", "count": 2},
       {"model": "SSD-1T", "count": 1}]
      `
    result = check(rules_json, orders_json, batch_json, stock_json)
    expect result.exit_code == 1
    expect result.stdout == """
      PC-1 (order SO-1): REWORK
        missing: SSD-1T in M1
      PC-2 (order SO-2): REWORK
        missing: SSD-1T in M1

      Rework list
        1. Fetch SSD-1T-PRO (lot P3) for PC-1 M1 (substitute for SSD-1T)
        2. Fetch SSD-1T for PC-2 M1

      Pick list
        1 x SSD-1T-PRO (lot P3)
        1 x SSD-1T

      0 passed, 2 for rework, 0 on hold

      """
  })
}

test "in a machine's turn, the need with a ban draws first" with scenarios {
  with_tool(() => {
    rules_json = `{"substitutes": [{"for": "SSD", "use": ["PRO"]}]}`
    orders_json = `
      [{"id": "SO-1", "ban_substitutes": false, "lines": [
         {"slot": "M1", "model": "SSD"},
         {"slot": "M2", "model": "SSD", "ban_substitutes": true}]}]
      `
    batch_json = `[{"id": "PC-1", "order": "SO-1", "parts": []}]`
    stock_json = `[{"model": "SSD", "count": 1}, {"model": "PRO", "count": 5}]`
    result = check(rules_json, orders_json, batch_json, stock_json)
    expect result.exit_code == 1
    expect result.stdout == """
      PC-1 (order SO-1): REWORK
        missing: SSD in M1
        missing: SSD in M2

      Rework list
        1. Fetch PRO for PC-1 M1 (substitute for SSD)
        2. Fetch SSD for PC-1 M2

      Pick list
        1 x SSD
        1 x PRO

      0 passed, 1 for rework, 0 on hold

      """
  })
}

test "a scarce part goes to the machine that it finishes" with scenarios {
  with_tool(() => {
    rules_json = `{}`
    orders_json = `
      [{"id": "SO-1", "ban_substitutes": false, "lines": [
         {"slot": "CPU", "model": "C7"},
         {"slot": "M1", "model": "SSD-1T"},
         {"slot": "PCIE1", "model": "GPU-70"}]}]
      `
    batch_json = `
      [{"id": "PC-1", "order": "SO-1", "parts": []},
       {"id": "PC-2", "order": "SO-1", "parts": [
         {"slot": "CPU", "model": "C7", "serial": "C2"},
         {"slot": "PCIE1", "model": "GPU-70", "serial": "G2"}]}]
      `
    stock_json = `
      [{"model": "SSD-1T", "count": 1},
       {"model": "C7", "count": 5},
       {"model": "GPU-60", "count": 5}]
      `
    result = check(rules_json, orders_json, batch_json, stock_json)
    expect result.exit_code == 1
    expect result.stdout == """
      PC-1 (order SO-1): REWORK
        missing: C7 in CPU
        missing: SSD-1T in M1
        missing: GPU-70 in PCIE1
      PC-2 (order SO-1): REWORK
        missing: SSD-1T in M1

      Rework list
        1. Fetch C7 for PC-1 CPU
        2. Fetch SSD-1T for PC-2 M1

      Pick list
        1 x SSD-1T
        1 x C7

      Short
        PC-1: SSD-1T in M1
        PC-1: GPU-70 in PCIE1

      0 passed, 2 for rework, 0 on hold

      """
  })
}
