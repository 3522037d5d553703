import random
import server/scenarios
import ./batch { Part }
import ./factory { Factory, Kind }
import ./main { check, with_tool }
import ./rules { RulesFile }
import ./runs { report_for, rework_list, rework_list_under, verdicts_for }
import ./worker

test "a wrong part goes back to stores, and the ordered model is fetched" {
  expect rework_list(["D1=X | D1=W"]) == ["Return W from a D1 to stores", "Fetch X for a D1"]
}

test "a set that can't be completed is replaced whole" {
  expect rework_list(["A1=M16 B1=M16 | A1=M16/K"])
    == ["Return M16 (lot K) from a A1 to stores", "Fetch a matched set of 2 x M16 for a A1, B1"]
}

test "a part goes to an equivalent slot if the ordered one is in use" {
  expect rework_list(["A1=Y A2=W | A1=W"]) == ["Fetch Y for a A2"]
}

test "a machine that passes keeps a substitute that its neighbor needs" {
  expect rework_list(["D1=X | D1=Y", "D1=Y | D1=X"])
    == ["Return X from b D1 to stores", "Fetch Y for b D1"]
}

test "a swap passes over a machine that passes, though it has the wanted model" with scenarios {
  with_tool(() => {
    rules_json = `{"substitutes": [{"for": "SSD", "use": ["PRO"]}]}`
    orders_json = `
      [{"id": "SO-1", "ban_substitutes": false, "lines": [{"slot": "M1", "model": "SSD"}]},
       {"id": "SO-2", "ban_substitutes": false, "lines": [{"slot": "M1", "model": "PRO"}]},
       {"id": "SO-3", "ban_substitutes": false, "lines": [{"slot": "M1", "model": "HDD"}]}]
      `
    batch_json = `
      [{"id": "PC-1", "order": "SO-2", "parts": [{"slot": "M1", "model": "HDD", "serial": "D1"}]},
       {"id": "PC-2", "order": "SO-1", "parts": [{"slot": "M1", "model": "PRO", "serial": "D2"}]},
       {"id": "PC-3", "order": "SO-3", "parts": [{"slot": "M1", "model": "PRO", "serial": "D3"}]}]
      `
    result = check(rules_json, orders_json, batch_json)
    expect result.exit_code == 1
    expect result.stdout == """
      PC-1 (order SO-2): REWORK
        missing: PRO in M1
        left over: HDD #D1 in M1
      PC-2 (order SO-1): PASS
        substitute for SSD in M1: PRO #D2 in M1
      PC-3 (order SO-3): REWORK
        missing: HDD in M1
        left over: PRO #D3 in M1

      Rework list
        1. Swap HDD #D1 from PC-1 M1 with PRO #D3 from PC-3 M1

      1 passed, 2 for rework, 0 on hold

      """
  })
}

test "a part in the wrong slot moves within its machine" {
  expect rework_list(["D1=X | A1=X"]) == ["Move X from a A1 to a D1"]
}

test "a leftover goes to a neighbor first, and otherwise anywhere in the batch" {
  expect rework_list(["D1=W |", "D1=X | D1=X", "D1=W |", "D1=X | D1=X D2=W"])
    == ["Move W from d D2 to c D1", "Fetch W for a D1"]
  expect rework_list(["D1=W |", "D1=X | D1=X", "D1=X | D1=X D2=W"]) == ["Move W from c D2 to a D1"]
}

test "a machine's own leftover comes first, even as a substitute that a neighbor ordered" {
  expect rework_list(["D1=Y |", "D1=X | A1=Y"]) == ["Move Y from b A1 to b D1", "Fetch Y for a D1"]
}

test "the nearer of two distant leftovers is used, and equal claims go in line order" {
  good = "S=P | S=P"
  expect rework_list(["S=P | S=P T=W", good, good, "S=W |", good, "S=P | S=P T=W"])
    == ["Return W from a T to stores", "Move W from f T to d S"]
  expect rework_list(["S=W |", "S=P | S=P T=W", "S=W |"])
    == ["Move W from b T to a S", "Fetch W for c S"]
}

test "within a stage, the substitute that's listed first is used, though another is nearer" {
  good = "S=P | S=P"
  expect rework_list(["D1=X |", good, "S=P | S=P T=N16", "S=P | S=P T=Y"])
    == ["Return N16 from c T to stores", "Move Y from d T to a D1"]
}

test "a failing machine keeps a substitute that serves it, though its neighbor ordered that model" {
  expect rework_list(["D1=X S=P | D1=Y", "D1=Y |"]) == ["Fetch P for a S", "Fetch Y for b D1"]
}

test "a line's ban holds in rework when an equivalent line has none" {
  expect rework_list(["D1=X! D2=X |", "S=P | S=P D1=Y D2=Y"])
    == ["Return Y from b D2 to stores", "Move Y from b D1 to a D2", "Fetch X for a D1"]
}

test "a leftover is used as a substitute, but not against a ban" {
  expect rework_list(["D1=X |", "A1=W | A1=W D1=Y"]) == ["Move Y from b D1 to a D1"]
  expect rework_list(["D1=X! |", "A1=W | A1=W D1=Y"])
    == ["Return Y from b D1 to stores", "Fetch X for a D1"]
}

test "the machine that ordered a model gets it before one that would accept it" {
  expect rework_list(["D1=X |", "A1=W | A1=W D1=Y", "D1=Y |"])
    == ["Move Y from b D1 to c D1", "Fetch X for a D1"]
}

test "a ban goes first within a stage, but not ahead of an earlier one or an exchange" {
  good = "S=P | S=P"
  expect rework_list(["S=W T=W! | U=W"]) == ["Move W from a U to a T", "Fetch W for a S"]
  expect rework_list(["S=P | S=P T=W", good, "S=W |", "S=W! |"])
    == ["Move W from a T to d S", "Fetch W for c S"]
  expect rework_list(["S=P | S=P T=W", "S=W |", "S=W! |"])
    == ["Move W from a T to b S", "Fetch W for c S"]
  expect rework_list(["S=P | S=W", "S=W T=W! | S=P"])
    == ["Swap W from a S with P from b S (neighbors)", "Fetch W for b T"]
}

test "a leftover goes to the need with a ban" with scenarios {
  with_tool(() => {
    rules_json = `{"substitutes": [{"for": "SSD", "use": ["PRO"]}]}`
    orders_json = `
      [{"id": "SO-1", "ban_substitutes": false, "lines": [
         {"slot": "M1", "model": "SSD"}]},
       {"id": "SO-2", "ban_substitutes": true, "lines": [
         {"slot": "M1", "model": "SSD"}]}]
      `
    batch_json = `
      [{"id": "PC-1", "order": "SO-1", "parts": []},
       {"id": "PC-2", "order": "SO-1", "parts": [
         {"slot": "M1", "model": "SSD", "serial": "D1"},
         {"slot": "M2", "model": "SSD", "serial": "D2"}]},
       {"id": "PC-3", "order": "SO-2", "parts": []}]
      `
    stock_json = `[{"model": "PRO", "count": 5}]`
    result = check(rules_json, orders_json, batch_json, stock_json)
    expect result.exit_code == 1
    expect result.stdout == """
      PC-1 (order SO-1): REWORK
        missing: SSD in M1
      PC-2 (order SO-1): REWORK
        left over: SSD #D2 in M2
      PC-3 (order SO-2): REWORK
        missing: SSD in M1

      Rework list
        1. Move SSD #D2 from PC-2 M2 to PC-3 M1
        2. Fetch PRO for PC-1 M1 (substitute for SSD)

      Pick list
        1 x PRO

      0 passed, 3 for rework, 0 on hold

      """
  })
}

test "a set is completed from its own lot, and the good module stays" {
  expect rework_list(["A1=M16 B1=M16 | A2=M16/K", "D1=W | D1=W D2=M16/L D3=M16/K"])
    == ["Return M16 (lot L) from b D2 to stores", "Move M16 (lot K) from b D3 to a B1"]
}

test "a pair moves in only where a second slot is known" {
  expect rework_list(["D1=BIG | D2=X", "A1=W | A1=W A2=X"]) == ["Move X from b A2 to a D1"]
  expect rework_list(["D1=BIG | D1=X", "A1=W | A1=W A2=X"]).last() == "Fetch BIG for a D1"
  expect rework_list(["D1=BIG | D1=X D3", "A1=W | A1=W A2=X"]) == ["Move X from b A2 to a D3"]
}

test "a chain of moves starts at its empty end" {
  expect rework_list(["S=P | S=Q", "S=Q | S=R", "S=R |"])
    == ["Move R from b S to c S", "Move Q from a S to b S", "Fetch P for a S"]
}

test "a circle of moves sets one part aside" {
  expect rework_list(["S=P | S=Q", "S=Q | S=R", "S=R | S=P"]) == [
    "Set aside Q from a S",
    "Move P from c S to a S",
    "Move R from b S to c S",
    "Fit the set-aside Q in b S",
  ]
}

test "three machines that each have the next one's part are mended in a circle" with scenarios {
  with_tool(() => {
    rules_json = `{}`
    orders_json = `
      [{"id": "SO-1", "ban_substitutes": false, "lines": [{"slot": "CPU", "model": "CPU-4C"}]},
       {"id": "SO-2", "ban_substitutes": false, "lines": [{"slot": "CPU", "model": "CPU-6C"}]},
       {"id": "SO-3", "ban_substitutes": false, "lines": [{"slot": "CPU", "model": "CPU-8C"}]}]
      `
    batch_json = `
      [{"id": "PC-1", "order": "SO-1", "parts": [
         {"slot": "CPU", "model": "CPU-6C", "serial": "C1"}]},
       {"id": "PC-2", "order": "SO-2", "parts": [
         {"slot": "CPU", "model": "CPU-8C", "serial": "C2"}]},
       {"id": "PC-3", "order": "SO-3", "parts": [
         {"slot": "CPU", "model": "CPU-4C", "serial": "C3"}]}]
      `
    result = check(rules_json, orders_json, batch_json)
    expect result.exit_code == 1
    expect result.stdout == """
      PC-1 (order SO-1): REWORK
        missing: CPU-4C in CPU
        left over: CPU-6C #C1 in CPU
      PC-2 (order SO-2): REWORK
        missing: CPU-6C in CPU
        left over: CPU-8C #C2 in CPU
      PC-3 (order SO-3): REWORK
        missing: CPU-8C in CPU
        left over: CPU-4C #C3 in CPU

      Rework list
        1. Set aside CPU-6C #C1 from PC-1 CPU
        2. Move CPU-4C #C3 from PC-3 CPU to PC-1 CPU
        3. Move CPU-8C #C2 from PC-2 CPU to PC-3 CPU
        4. Fit the set-aside CPU-6C #C1 in PC-2 CPU

      0 passed, 3 for rework, 0 on hold

      """
  })
}

test "parts exchanged between neighbors are swapped back, whoever else could use them" {
  expect rework_list(["S=Q |", "S=P | S=Q", "S=Q | S=P"])
    == ["Swap Q from b S with P from c S (neighbors)", "Fetch Q for a S"]
}

test "parts are also swapped within a machine, and between distant ones" {
  expect rework_list(["S=P T=Q | S=Q T=P"]) == ["Swap Q from a S with P from a T"]
  expect rework_list(["S=P | S=Q", "S=P | S=P", "S=Q | S=P"]) == ["Swap Q from a S with P from c S"]
}

test "a swap uses the equivalent slot that it empties" {
  expect rework_list(["D1=P | D3=Q", "D1=Q | D4=P"])
    == ["Swap Q from a D3 with P from b D4 (neighbors)"]
}

test "one swap mends two mixed sets" {
  order = "D1=M16 D2=M16 D3=M16 D4=M16"
  expect rework_list([
    "{order} | D1=M16/L D2=M16/K D3=M16/K D4=M16/K",
    "{order} | D1=M16/L D2=M16/L D3=M16/L D4=M16/K",
  ]) == ["Swap M16 (lot L) from a D1 with M16 (lot K) from b D4 (neighbors)"]
}

test "one swap mends a small set and a large one, whichever stands first" {
  small = "D1=M16 D2=M16 | D1=M16/L D2=M16/K"
  large = "D1=M16 D2=M16 D3=M16 D4=M16 | D1=M16/L D2=M16/K D3=M16/L D4=M16/L"
  expect rework_list([large, small])
    == ["Swap M16 (lot K) from a D2 with M16 (lot L) from b D1 (neighbors)"]
  expect rework_list([small, large])
    == ["Swap M16 (lot K) from b D2 with M16 (lot L) from a D1 (neighbors)"]
}

test "halves of pairs are swapped back, though another pair is listed first" {
  pairs = rules.parse(`
    {"equivalent_slots": [["D1", "D2"]], "substitutes": [
      {"for": "P", "use": ["X", "X"]}, {"for": "P", "use": ["X", "Z"]},
      {"for": "Q", "use": ["X", "X"]}, {"for": "Q", "use": ["X", "Y"]}]}
    `)
  expect rework_list_under(pairs, ["D1=P | D1=X D2=Y", "D1=Q | D1=X D2=Z"])
    == ["Swap Y from a D2 with Z from b D2 (neighbors)"]
}

test "a pair that was exchanged for one part takes a swap and a move" {
  expect rework_list(["D1=BIG! | D1=X D2=X", "D1=X D2=X | D1=BIG"])
    == ["Swap X from a D1 with BIG from b D1 (neighbors)", "Move X from a D2 to b D2"]
}

test "a pair that's banned goes to the neighbor that ordered one of its halves" with scenarios {
  with_tool(() => {
    rules_json = `
      {"equivalent_slots": [["M1", "M2"]],
       "substitutes": [{"for": "SSD-2T", "use": ["SSD-1T", "SSD-1T"]}]}
      `
    orders_json = `
      [{"id": "SO-1", "ban_substitutes": true, "lines": [{"slot": "M1", "model": "SSD-2T"}]},
       {"id": "SO-2", "ban_substitutes": false, "lines": [{"slot": "M1", "model": "SSD-1T"}]}]
      `
    batch_json = `
      [{"id": "PC-1", "order": "SO-1", "parts": [
         {"slot": "M1", "model": "SSD-1T", "serial": "D1"},
         {"slot": "M2", "model": "SSD-1T", "serial": "D2"}]},
       {"id": "PC-2", "order": "SO-2", "parts": [
         {"slot": "M1", "model": "SSD-2T", "serial": "D3"}]}]
      `
    result = check(rules_json, orders_json, batch_json)
    expect result.exit_code == 1
    expect result.stdout == """
      PC-1 (order SO-1): REWORK
        missing: SSD-2T in M1
        left over: SSD-1T #D1 in M1
        left over: SSD-1T #D2 in M2
      PC-2 (order SO-2): REWORK
        missing: SSD-1T in M1
        left over: SSD-2T #D3 in M1

      Rework list
        1. Return SSD-1T #D2 from PC-1 M2 to stores
        2. Swap SSD-1T #D1 from PC-1 M1 with SSD-2T #D3 from PC-2 M1 (neighbors)

      0 passed, 2 for rework, 0 on hold

      """
  })
}

test "an exchange is missed if a part that stayed now serves another line" {
  expect rework_list(["D1=X D2=Y | D1=Y D2=P", "D1=P | D1=Z"])
    == ["Return Z from b D1 to stores", "Move P from a D2 to b D1", "Fetch X for a D2"]
}

// Has the worker follow the program's report, and returns the first word of each step.
pub fn check_rework(
  file: RulesFile,
  orders: [Order],
  machines: [Machine],
  entries: List<Entry>? = none,
) -> List<Text> {
  worker.check_report(file, orders, machines, report_for(file, orders, machines, entries), entries)
}

fn check_random_line(edit rng: random.Rng, kind: Kind) -> List<Text> {
  maker = Factory(edit rng, kind)
  (orders, machines) = maker.line(edit rng)
  check_rework(maker.rules, orders, machines)
}

test "the list can be followed, touches only failing machines, and makes them pass" (seed: u64) {
  var rng = random.new(seed)
  for kind in Kind.all {
    for _ in 0..10 { _ = check_random_line(edit rng, kind) }
  }
}

test "a list from stock can be followed, and leaves short only what can't be filled" (seed: u64) {
  var rng = random.new(seed)
  for kind in Kind.all {
    for _ in 0..10 {
      maker = Factory(edit rng, kind)
      (orders, machines) = maker.line(edit rng)
      _ = check_rework(maker.rules, orders, machines, maker.stock(edit rng))
    }
  }
}

test "random batches give the worker every kind of step" {
  set_time_limit(120s)
  var rng = random.new(1), verbs = Set<Text>()
  for _ in 0..1000 { verbs.extend(check_random_line(edit rng, :random_rules)) }
  expect verbs.keys().sorted() == ["Fetch", "Fit", "Move", "Return", "Set", "Swap"]
}

test "nothing is fetched for neighbors whose leftovers can fill both their orders" {
  set_time_limit(120s)
  var rng = random.new(1), exchanges = 0
  for _ in 0..5000 {
    maker = Factory(edit rng, :crowded_rules)
    (left_order, left) = maker.good_machine(edit rng, "a")
    (right_order, right) = maker.good_machine(edit rng, "b")
    orders = [left_order, right_order]
    var machines = [left, right]
    i = rng.below(left.parts.size)
    j = rng.below(right.parts.size)
    machines[0].parts[i] = Part { ..right.parts[j], slot: left.parts[i].slot }
    machines[1].parts[j] = Part { ..left.parts[i], slot: right.parts[j].slot }
    verdicts = verdicts_for(Rules(maker.rules), orders, machines)

    // A part that serves its new machine stays there.
    if not verdicts.all(verdict => verdict is :rework(found) and found.leftovers() == found.parts) {
      continue
    }

    exchanges += 1
    expect not report_for(maker.rules, orders, machines).contains("Fetch")
  }

  expect exchanges > 500
}
