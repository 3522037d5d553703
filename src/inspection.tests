import random
import server/scenarios
import ./factory { Factory, Kind }
import ./helpers { machine_of, order_of, sample_rules }
import ./main { check, with_tool }
import ./model
import ./rules { RulesFile }

// Returns "pass", or else the unmet slots with a - and the leftovers' slots with a +.
fn outcome(lines: Str, parts: Str) -> Text { outcome_under(sample_rules(), lines, parts) }

pub fn outcome_under(factory_rules: Rules, lines: Str, parts: Str) -> Text {
  :rework(findings) = inspect(factory_rules, order_of(lines), machine_of(parts)) else return "pass"
  unmet = findings.unmet().flat_map(requirement => requirement.slots.map(slot => "-{slot}"))
  (unmet + findings.leftovers().map(part => "+{part.slot}")).join(" ")
}

test "a machine passes only with nothing missing and nothing left over" {
  expect outcome("CPU=C D1=X", "D1=X CPU=C") == "pass"
  expect outcome("CPU=C D1=X", "") == "-CPU -D1"
  expect outcome("CPU=C", "CPU=C D1=X") == "+D1"
  expect outcome("CPU=C", "CPU=X") == "-CPU +CPU"
}

test "a part may be in an equivalent slot, and in no other" {
  expect outcome("D1=X", "D4=X") == "pass"
  expect outcome("D1=X", "A1=X") == "-D1 +A1"
}

test "one part doesn't fill two lines" { expect outcome("D1=X D2=X", "D2=X") == "-D1" }

test "a substitute works one way, and not through another substitute" {
  expect outcome("D1=X", "D1=Y") == "pass"
  expect outcome("D1=Y", "D1=X") == "-D1 +D1"
  expect outcome("D1=X", "D1=Z") == "-D1 +D1"
}

test "a line's ban covers that line, and an order's covers them all" {
  expect outcome("D1=X! A1=X", "D1=Y A1=Y") == "-D1 +D1"
  banning = Order { ..order_of("D1=X"), ban_substitutes: true }
  expect inspect(sample_rules(), banning, machine_of("D1=Y")) is :rework(_)
  expect inspect(sample_rules(), banning, machine_of("D2=X")) is :pass(_)
}

test "an exact part is given up when another line needs it more" {
  expect outcome("D1=X D2=X!", "D1=X D2=Y") == "pass"
  expect outcome("D1=Y D2=X", "D1=Y D2=Z") == "pass"
}

test "a part fills a line with a ban first, and the other lines keep their own slots' parts" {
  expect outcome("D1=X! D2=X", "D2=X") == "-D2"
  expect outcome("D1=W D2=W!", "D1=W") == "-D1"
  expect outcome("D1=X! D2=X D3=X", "D4=X D3=X") == "-D2"
  expect outcome("D1=X! D2=X D3=X", "D2=X D3=X") == "-D3"
  expect outcome("D1=X! A1=X", "A1=X") == "-D1"
}

test "a machine's part fills its line with a ban before an equivalent one" with scenarios {
  with_tool(() => {
    rules_json = `
      {"equivalent_slots": [["M1", "M2"]], "substitutes": [{"for": "SSD", "use": ["PRO"]}]}
      `
    orders_json = `
      [{"id": "SO-1", "ban_substitutes": false, "lines": [
         {"slot": "M1", "model": "SSD", "ban_substitutes": true},
         {"slot": "M2", "model": "SSD"}]}]
      `
    batch_json = `
      [{"id": "PC-1", "order": "SO-1", "parts": [
         {"slot": "M2", "model": "SSD", "serial": "D1"}]}]
      `
    stock_json = `[{"model": "PRO", "count": 5}]`
    result = check(rules_json, orders_json, batch_json, stock_json)
    expect result.exit_code == 1
    expect result.stdout == """
      PC-1 (order SO-1): REWORK
        missing: SSD in M2

      Rework list
        1. Fetch PRO for PC-1 M1 (substitute for SSD)

      Pick list
        1 x PRO

      0 passed, 1 for rework, 0 on hold

      """
  })
}

test "the part that stays is the ordered model, and then the one in the ordered slot" {
  expect outcome("D1=X", "D1=Y D2=X") == "+D1"
  expect outcome("D2=X", "D1=X D2=X D3=X") == "+D1 +D3"
}

test "two smaller parts may replace a larger one, unless substitutes are banned" {
  expect outcome("D1=BIG", "D2=X D3=X") == "pass"
  expect outcome("D1=BIG", "D1=Z D4=X") == "pass"
  expect outcome("D1=BIG!", "D1=X D2=X") == "-D1 +D1 +D2"
}

test "a pair needs both of its parts, in equivalent slots" {
  expect outcome("D1=BIG", "D1=X") == "-D1 +D1"
  expect outcome("D1=BIG", "D1=X A1=X") == "-D1 +D1 +A1"
}

test "half of a pair doesn't fill another line too" {
  expect outcome("D1=BIG D2=X", "D1=X D2=X") == "-D1 +D1"
}

test "a pair leaves the parts that other lines need" {
  expect outcome("D1=BIG D2=X!", "D1=X D2=X D3=Z") == "pass"
  expect outcome("D1=BIG D2=BIG", "D1=X D2=X D3=X D4=Z") == "pass"
}

test "a pair doesn't count if it would leave no slot for another line" {
  expect outcome("A1=BIG A2=BIG", "A1=X A2=X") == "-A1 -A2 +A1 +A2"
}

test "the ordered part stays rather than a pair" {
  expect outcome("D1=BIG", "D1=X D2=X D3=BIG") == "+D1 +D2"
}

// Returns the models that serve each requirement.
fn models_used(factory_rules: Rules, lines: Str, parts: Str) -> List<Text> {
  findings = findings_of(inspect(factory_rules, order_of(lines), machine_of(parts)))
  List.filled_by(findings.requirements.size, index => {
    findings.parts_for(index).map(part => part.model).join("+")
  })
}

fn findings_of(verdict: Verdict) -> Findings {
  match verdict {
    :pass(findings) | :rework(findings) => findings
    :hold(_) => panic("inspect holds no machine")
  }
}

test "slots that need no work are left alone, even if that takes more substitutes" {
  circular = rules.parse(`
    {"equivalent_slots": [["D1", "D2", "D3"]],
     "substitutes": [{"for": "X", "use": ["Y"]}, {"for": "Y", "use": ["X", "X"]}]}
    `)
  expect models_used(circular, "D1=X D2=Y C=c", "D1=X D2=Y D3=X") == ["Y", "X+X", ""]
  expect outcome_under(circular, "D1=X D2=Y C=c", "D1=X D2=Y D3=X") == "-C"
}

test "ordered models are preferred where every part is used either way" {
  overlapping = rules.parse(`
    {"equivalent_slots": [["D1", "D2", "D3"]], "substitutes": [
      {"for": "C", "use": ["B", "B"]}, {"for": "B", "use": ["A"]}, {"for": "C", "use": ["B", "A"]}]}
    `)
  expect models_used(overlapping, "D1=C D2=B P=c", "D1=B D2=B D3=A") == ["B+A", "B", ""]
  expect models_used(overlapping, "D1=C D2=B", "D1=B D2=B D3=A") == ["B+A", "B"]
}

test "a matched set is one model from one known lot" {
  expect outcome("A1=M16 B1=M16", "A2=M16/K B1=M16/K") == "pass"
  expect outcome("A1=M16 B1=M16", "A1=N16/K B1=N16/K") == "pass"
  wrong = each("A1=M16/K B1=M16/L", "A1=M16/K B1=N16/K", "A1=M16 B1=M16")
  expect outcome("A1=M16 B1=M16", wrong) == "-A1 -B1 +A1 +B1"
}

test "a misspelled entry in matched_sets isn't noticed" {
  misspelled = rules.parse(`{"matched_sets": ["m16"]}`)
  expect outcome_under(misspelled, "A1=M16 B1=M16", "A1=M16/K B1=M16/L") == "pass"
}

test "each module of a set has to be in its own line's slots" {
  expect outcome("A1=M16 B1=M16", "A1=M16/K A2=M16/K") == "-A1 -B1 +A1 +A2"
}

test "one module by itself needs no lot" { expect outcome("A1=M16", "A1=M16") == "pass" }

test "pairs in a set all match" {
  expect outcome("A1=M32 B1=M32", "A1=M16/K A2=M16/K B1=M16/K B2=M16/K") == "pass"
  expect outcome("A1=M32 B1=M32", "A1=M16/K A2=M16/K B1=M32/K") == "-A1 -B1 +A1 +A2 +B1"
  expect outcome("A1=M32", "A1=M16/K A2=M16/L") == "-A1 +A1 +A2"
}

test "substitutes for a listed model are matched, whether or not they're listed" with scenarios {
  with_tool(() => {
    rules_json = `
      {"equivalent_slots": [["A1", "A2"]], "matched_sets": ["RAM-16", "RAM-32"], "substitutes": [
        {"for": "RAM-32", "use": ["RAM-16", "RAM-16"]}, {"for": "RAM-16", "use": ["ECO-16"]}]}
      `
    orders_json = `
      [{"id": "SO-1", "ban_substitutes": false, "lines": [{"slot": "A1", "model": "RAM-32"}]},
       {"id": "SO-2", "ban_substitutes": false, "lines": [
         {"slot": "A1", "model": "RAM-16"}, {"slot": "A2", "model": "RAM-16"}]}]
      `
    batch_json = `
      [{"id": "PC-1", "order": "SO-1", "parts": [
         {"slot": "A1", "model": "RAM-16", "serial": "R1", "lot": "K1"},
         {"slot": "A2", "model": "RAM-16", "serial": "R2", "lot": "K2"}]},
       {"id": "PC-2", "order": "SO-1", "parts": [
         {"slot": "A1", "model": "RAM-16", "serial": "R3", "lot": "K1"},
         {"slot": "A2", "model": "RAM-16", "serial": "R4", "lot": "K1"}]},
       {"id": "PC-3", "order": "SO-2", "parts": [
         {"slot": "A1", "model": "ECO-16", "serial": "E1", "lot": "L1"},
         {"slot": "A2", "model": "ECO-16", "serial": "E2", "lot": "L1"}]}]
      `
    result = check(rules_json, orders_json, batch_json)
    expect result.exit_code == 1
    expect result.stdout == """
      PC-1 (order SO-1): REWORK
        missing: RAM-32 in A1
        left over: RAM-16 #R1 (lot K1) in A1
        left over: RAM-16 #R2 (lot K2) in A2
      PC-2 (order SO-1): PASS
        substitute for RAM-32 in A1: RAM-16 #R3 (lot K1) in A1 and RAM-16 #R4 (lot K1) in A2
      PC-3 (order SO-2): PASS
        substitute for a matched set of 2 x RAM-16 in A1, A2: ECO-16 #E1 (lot L1) in A1 and ECO-16 #E2 (lot L1) in A2

      Rework list
        1. Return RAM-16 #R1 (lot K1) from PC-1 A1 to stores
        2. Return RAM-16 #R2 (lot K2) from PC-1 A2 to stores
        3. Fetch RAM-32 for PC-1 A1

      2 passed, 1 for rework, 0 on hold

      """
  })
}

test "modules needn't match if neither they nor the model that they stand in for is listed" {
  expect outcome("D1=X D2=X", "D1=N16/K D2=N16/L") == "pass"
}

test "a set doesn't mix single modules with pairs, even of one model and lot" {
  one_or_two = rules.parse(`
    {"equivalent_slots": [["D1", "D2", "D3", "D4"]], "matched_sets": ["M"],
     "substitutes": [{"for": "M", "use": ["N"]}, {"for": "M", "use": ["N", "N"]}]}
    `)
  expect outcome_under(one_or_two, "D1=M D2=M", "D1=N/K D2=N/K") == "pass"
  expect outcome_under(one_or_two, "D1=M D2=M", "D1=N/K D2=N/K D3=N/K") == "+D3"
  expect outcome_under(one_or_two, "D1=M D2=M", "D1=N/K D2=N/K D3=N/K D4=N/K") == "pass"
}

test "a ban on one line of a set covers the set" {
  expect outcome("A1=M16 B1=M16!", "A1=N16/K B1=N16/K") == "-A1 -B1 +A1 +B1"
}

test "a set gets the lot that's complete, whatever comes first" {
  expect outcome("D1=X D2=M16 D3=M16", "D1=N16/K D2=N16/L D3=N16/K") == "pass"
  expect outcome("D1=M16 D2=M16 D3=M32", "D1=M16/K D2=M16/L D3=M16/K D4=M16/L") == "pass"
}

// Deals each requirement's parts out to its lines.
fn parts_by_line(file: RulesFile, order: Order, findings: Findings) -> List<List<Part>> {
  var given = List.filled(order.lines.size, List<Part>())
  for index, requirement in findings.requirements {
    for part in findings.parts_for(index) {
      suitable = List.filled_by(given.size, at => at).filter(at => {
        slot = order.lines[at].slot
        requirement.slots.has(slot) and model.are_equivalent(file, slot, part.slot)
      })

      emptiest = suitable.min_by(at => given[at].size) else panic("the part is in a wrong slot")
      given[emptiest].push(part)
    }
  }

  given
}

// Expects the findings to be allowed, and as good as any. Returns whether the machine passes.
fn check_against_judge(file: RulesFile, order: Order, machine: Machine) -> Bool {
  verdict = inspect(Rules(file), order, machine)
  findings = findings_of(verdict)
  best = model.judge(file, order, machine)
  expect (verdict is :pass(_)) == best.passes
  expect order.lines.size - findings.unmet().sum(each => each.slots.size) == best.most_lines_met
  given = parts_by_line(file, order, findings)
  expect model.assess(file, order, machine, given) == best
  expect not model.passes_over_a_ban(file, order, given)
  best.passes
}

test "the verdict and the choice of parts agree with trying every assignment" {
  set_time_limit(120s)
  kind = each(Kind.all)
  var rng = random.new(1), passed = 0
  for _ in 0..3000 {
    maker = Factory(edit rng, kind)
    order = maker.order(edit rng, "SO-0")
    if check_against_judge(maker.rules, order, maker.machine(edit rng, "PC-0", order)) {
      passed += 1
    }
  }

  // The factory has to make plenty of both kinds for this to show anything.
  expect 600 < passed < 2400
}
