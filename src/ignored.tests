// Parts of ignored models, which bear on the verdicts, the rework list and the holds, in that
// order.
import random
import server/scenarios
import ./batch { Part }
import ./factory { Factory, Kind, pick }
import ./helpers { line_of, sample_file, sample_rules_ignoring }
import ./inspection { outcome_under }
import ./main { check, check_drawn, one_order, with_tool }
import ./names { Name }
import ./rework { check_rework }
import ./rules { RulesFile }
import ./runs { rework_list_under }

fn outcome_ignoring(models: Str, lines: Str, parts: Str) -> Text {
  outcome_under(sample_rules_ignoring(models), lines, parts)
}

test "an ignored part is left over only where a missing line would have no slot" {
  expect outcome_ignoring("I", "CPU=C", "CPU=I LAN=I") == "-CPU +CPU"
  expect outcome_ignoring("I", "D1=W", "D1=I D2=W") == "pass"
  expect outcome_ignoring("I", "D1=W", "D1=I D2") == "-D1"
  expect outcome_ignoring("I", "D1=W", "D1=I D2=X") == "-D1 +D2"
}

test "just enough ignored parts make way, starting in a missing line's own slot" {
  expect outcome_ignoring("I", "D2=W", "D1=I D2=I D3=I") == "-D2 +D2"
  expect outcome_ignoring("I", "D1=W D2=W", "D2=I D1=I D3") == "-D1 -D2 +D2"
  expect outcome_ignoring("I", "D1=W D2=X", "D1=X D3=I D2=I") == "-D1 +D3"
}

test "an ignored part's slot makes no room for a pair" {
  expect outcome_ignoring("I", "D1=BIG D2=W", "D1=X D2=X D3") == "-D2"
  expect outcome_ignoring("I", "D1=BIG D2=W", "D1=X D2=X D3=I") == "-D1 -D2 +D1 +D2"
}

test "a part of an ignored model still fills a line that asks for it" {
  expect outcome_ignoring("W", "D1=W!", "D1=W D2=W LAN=W") == "pass"
  expect outcome_ignoring("W", "D1=W", "LAN=W") == "-D1"
  expect outcome_ignoring("Y", "D1=X", "D1=Y") == "pass"
  expect outcome_ignoring("Y", "D1=X!", "D1=Y D2") == "-D1"
  expect outcome_ignoring("X", "D1=BIG", "D1=X D2=X D3=X") == "pass"
}

test "a chip in an equivalent slot can stand in for a missing card, even under a ban" {
  expect outcome_ignoring("I", "D1=I!", "D2=I") == "pass"
}

test "an ignored part doesn't take a line and leave another part over" {
  expect outcome_ignoring("X", "D1=X", "D1=X D2=Y") == "pass"
  expect outcome_ignoring("Y", "D1=X", "D1=Y D2=N16") == "pass"
  expect outcome_ignoring("BIG", "D1=BIG", "D1=BIG D2=X D3=X") == "pass"
  expect outcome_ignoring("Y", "D1=X", "D1=Y D2=N16 D3=W") == "+D3"
}

test "onboard chips send no machine to rework, however many there are and despite a ban"
    with scenarios {
  with_tool(() => {
    rules_json = `{"ignored_models": ["I225", "ALC897"]}`
    orders_json = `
      [{"id": "SO-1", "ban_substitutes": false, "lines": [
         {"slot": "CPU", "model": "CPU-8C"}, {"slot": "M1", "model": "SSD-1T"}]},
       {"id": "SO-2", "ban_substitutes": true, "lines": [
         {"slot": "CPU", "model": "CPU-8C"}, {"slot": "M1", "model": "SSD-1T"}]}]
      `
    batch_json = `
      [{"id": "PC-1", "order": "SO-1", "parts": [
         {"slot": "CPU", "model": "CPU-8C", "serial": "C1"},
         {"slot": "LAN", "model": "I225", "serial": "N1"},
         {"slot": "M1", "model": "SSD-1T", "serial": "D1"},
         {"slot": "AUDIO", "model": "ALC897"}]},
       {"id": "PC-2", "order": "SO-2", "parts": [
         {"slot": "LAN1", "model": "I225", "serial": "N2"},
         {"slot": "LAN2", "model": "I225", "serial": "N3"},
         {"slot": "CPU", "model": "CPU-8C", "serial": "C2"},
         {"slot": "M1", "model": "SSD-1T", "serial": "D2"},
         {"slot": "AUDIO", "model": "ALC897"}]}]
      `
    result = check(rules_json, orders_json, batch_json)
    expect result.exit_code == 0
    expect result.stdout == """
      PC-1 (order SO-1): PASS
      PC-2 (order SO-2): PASS

      2 passed, 0 for rework, 0 on hold

      """
  })
}

test "a stray part still goes back to stores, though its name is like an ignored one"
    with scenarios {
  with_tool(() => {
    rules_json = `{"ignored_models": ["I225", "AX210", "I225"]}`
    orders_json = `
      [{"id": "SO-1", "ban_substitutes": false, "lines": [
         {"slot": "CPU", "model": "CPU-8C"}]}]
      `
    batch_json = `
      [{"id": "PC-1", "order": "SO-1", "parts": [
         {"slot": "CPU", "model": "CPU-8C", "serial": "C1"},
         {"slot": "LAN", "model": "I225", "serial": "N1"},
         {"slot": "PCIE1", "model": "I225-V", "serial": "N2"}]},
       {"id": "PC-2", "order": "SO-1", "parts": [
         {"slot": "CPU", "model": "CPU-8C", "serial": "C2"},
         {"slot": "LAN", "model": "I225", "serial": "N3"}]}]
      `
    result = check(rules_json, orders_json, batch_json)
    expect result.exit_code == 1
    expect result.stdout == """
      PC-1 (order SO-1): REWORK
        left over: I225-V #N2 in PCIE1
      PC-2 (order SO-1): PASS

      Rework list
        1. Return I225-V #N2 from PC-1 PCIE1 to stores

      1 passed, 1 for rework, 0 on hold

      """
  })
}

test "an empty list ignores nothing" with scenarios {
  with_tool(() => {
    rules_json = `{"ignored_models": []}`
    orders_json = `
      [{"id": "SO-1", "ban_substitutes": false, "lines": [
         {"slot": "CPU", "model": "CPU-8C"}]}]
      `
    batch_json = `
      [{"id": "PC-1", "order": "SO-1", "parts": [
         {"slot": "CPU", "model": "CPU-8C", "serial": "C1"},
         {"slot": "LAN", "model": "I225", "serial": "N1"}]}]
      `
    result = check(rules_json, orders_json, batch_json)
    expect result.exit_code == 1
    expect result.stdout == """
      PC-1 (order SO-1): REWORK
        left over: I225 #N1 in LAN

      Rework list
        1. Return I225 #N1 from PC-1 LAN to stores

      0 passed, 1 for rework, 0 on hold

      """
  })
}

test "a chip fills a line that orders it, or accepts it as a substitute" with scenarios {
  with_tool(() => {
    rules_json = `{"substitutes": [{"for": "I219", "use": ["I225"]}], "ignored_models": ["I225"]}`
    orders_json = `
      [{"id": "SO-1", "ban_substitutes": true, "lines": [{"slot": "LAN", "model": "I225"}]},
       {"id": "SO-2", "ban_substitutes": false, "lines": [{"slot": "LAN", "model": "I219"}]}]
      `
    batch_json = `
      [{"id": "PC-1", "order": "SO-1", "parts": [
         {"slot": "LAN", "model": "I225", "serial": "N1"},
         {"slot": "LAN2", "model": "I225", "serial": "N2"}]},
       {"id": "PC-2", "order": "SO-2", "parts": [{"slot": "LAN", "model": "I225", "serial": "N3"}]}]
      `
    result = check(rules_json, orders_json, batch_json)
    expect result.exit_code == 0
    expect result.stdout == """
      PC-1 (order SO-1): PASS
      PC-2 (order SO-2): PASS
        substitute for I219 in LAN: I225 #N3 in LAN

      2 passed, 0 for rework, 0 on hold

      """
  })
}

test "nothing is put in an ignored part's slot, unless a line has no other" {
  ignoring = sample_rules_ignoring("I")
  expect rework_list_under(ignoring, ["D1=W | D1=I D2"]) == ["Fetch W for a D2"]
  expect rework_list_under(ignoring, ["D1=W | D1=I LAN=I"])
    == ["Return I from a D1 to stores", "Fetch W for a D1"]
  expect rework_list_under(ignoring, ["D1=BIG | D1=X D2=I", "A1=W | A1=W A2=X"])
    == ["Return X from a D1 to stores", "Return X from b A2 to stores", "Fetch BIG for a D1"]
}

test "a chip is returned from a missing part's slot only if no other slot is known" with scenarios {
  with_tool(() => {
    rules_json = `{"equivalent_slots": [["M1", "M2"]], "ignored_models": ["I225"]}`
    orders_json = `
      [{"id": "SO-1", "ban_substitutes": false, "lines": [{"slot": "M1", "model": "SSD"}]}]
      `
    batch_json = `
      [{"id": "PC-1", "order": "SO-1", "parts": [
         {"slot": "M1", "model": "I225", "serial": "N1"},
         {"slot": "LAN", "model": "I225", "serial": "N2"}]},
       {"id": "PC-2", "order": "SO-1", "parts": [
         {"slot": "M1", "model": "I225", "serial": "N3"}], "empty_slots": ["M2"]}]
      `
    result = check(rules_json, orders_json, batch_json)
    expect result.exit_code == 1
    expect result.stdout == """
      PC-1 (order SO-1): REWORK
        missing: SSD in M1
        left over: I225 #N1 in M1
      PC-2 (order SO-1): REWORK
        missing: SSD in M1

      Rework list
        1. Return I225 #N1 from PC-1 M1 to stores
        2. Fetch SSD for PC-1 M1
        3. Fetch SSD for PC-2 M2

      0 passed, 2 for rework, 0 on hold

      """
  })
}

test "ignored parts aren't returned, moved or swapped when their machines are reworked"
    with scenarios {
  with_tool(() => {
    rules_json = `{"ignored_models": ["I225"]}`
    orders_json = `
      [{"id": "SO-1", "ban_substitutes": false, "lines": [
         {"slot": "M1", "model": "SSD-1T"}]},
       {"id": "SO-2", "ban_substitutes": false, "lines": [
         {"slot": "M1", "model": "SSD-2T"}]}]
      `
    batch_json = `
      [{"id": "PC-1", "order": "SO-1", "parts": [
         {"slot": "LAN", "model": "I225", "serial": "N1"},
         {"slot": "M1", "model": "SSD-2T", "serial": "D1"}]},
       {"id": "PC-2", "order": "SO-2", "parts": [
         {"slot": "LAN", "model": "I225", "serial": "N2"},
         {"slot": "M1", "model": "SSD-1T", "serial": "D2"}]},
       {"id": "PC-3", "order": "SO-1", "parts": [
         {"slot": "LAN", "model": "I225", "serial": "N3"}]}]
      `
    result = check(rules_json, orders_json, batch_json)
    expect result.exit_code == 1
    expect result.stdout == """
      PC-1 (order SO-1): REWORK
        missing: SSD-1T in M1
        left over: SSD-2T #D1 in M1
      PC-2 (order SO-2): REWORK
        missing: SSD-2T in M1
        left over: SSD-1T #D2 in M1
      PC-3 (order SO-1): REWORK
        missing: SSD-1T in M1

      Rework list
        1. Swap SSD-2T #D1 from PC-1 M1 with SSD-1T #D2 from PC-2 M1 (neighbors)
        2. Fetch SSD-1T for PC-3 M1

      0 passed, 3 for rework, 0 on hold

      """
  })
}

test "parts are ignored with stock too" with scenarios {
  with_tool(() => {
    rules_json = `
      {"substitutes": [{"for": "SSD-1T", "use": ["SSD-1T-PRO"]}], "ignored_models": ["I225"]}
      `
    orders_json = `
      [{"id": "SO-1", "ban_substitutes": false, "lines": [
         {"slot": "CPU", "model": "CPU-8C"}, {"slot": "M1", "model": "SSD-1T"}]},
       {"id": "SO-2", "ban_substitutes": true, "lines": [
         {"slot": "CPU", "model": "CPU-8C"}, {"slot": "M1", "model": "SSD-1T"}]}]
      `
    batch_json = `
      [{"id": "PC-1", "order": "SO-1", "parts": [
         {"slot": "CPU", "model": "CPU-8C", "serial": "C1"},
         {"slot": "LAN", "model": "I225", "serial": "N1"}]},
       {"id": "PC-2", "order": "SO-2", "parts": [
         {"slot": "CPU", "model": "CPU-8C", "serial": "C2"},
         {"slot": "LAN", "model": "I225", "serial": "N2"}]},
       {"id": "PC-3", "order": "SO-1", "parts": [
         {"slot": "CPU", "model": "CPU-8C", "serial": "C3"},
         {"slot": "M1", "model": "SSD-1T-PRO", "serial": "D3"},
         {"slot": "LAN", "model": "I225", "serial": "N3"}]}]
      `
    stock_json = `[{"model": "SSD-1T-PRO", "count": 2}]`
    result = check(rules_json, orders_json, batch_json, stock_json)
    expect result.exit_code == 1
    expect result.stdout == """
      PC-1 (order SO-1): REWORK
        missing: SSD-1T in M1
      PC-2 (order SO-2): REWORK
        missing: SSD-1T in M1
      PC-3 (order SO-1): PASS
        substitute for SSD-1T in M1: SSD-1T-PRO #D3 in M1

      Rework list
        1. Fetch SSD-1T-PRO for PC-1 M1 (substitute for SSD-1T)

      Pick list
        1 x SSD-1T-PRO

      Short
        PC-2: SSD-1T in M1

      1 passed, 2 for rework, 0 on hold

      """
  })
}

test "an ignored part still counts toward a hold" with scenarios {
  with_tool(() => {
    rules_json = `{"ignored_models": ["I225"], "placeholder_serials": ["N/A"]}`
    batch_json = `
      [{"id": "PC-1", "order": "SO-1", "parts": [
         {"slot": "CPU", "model": "C8"}, {"slot": "LAN", "model": "I225", "serial": "N1"}]},
       {"id": "PC-2", "order": "SO-1", "parts": [
         {"slot": "CPU", "model": "C8"}, {"slot": "LAN", "model": "I225", "serial": "N1"}]},
       {"id": "PC-3", "order": "SO-1", "parts": [
         {"slot": "CPU", "model": "C8", "serial": "S3"},
         {"slot": "CPU", "model": "I225", "serial": "S3"}]},
       {"id": "PC-4", "order": "SO-1", "parts": [
         {"slot": "CPU", "model": "C8"},
         {"slot": "LAN1", "model": "I225", "serial": "N/A"},
         {"slot": "LAN2", "model": "I225", "serial": "N/A"}]}]
      `
    expect check(rules_json, one_order, batch_json).stdout == """
      PC-1 (order SO-1): HOLD
        serial number N1 is also reported by PC-2
      PC-2 (order SO-1): HOLD
        serial number N1 is also reported by PC-1
      PC-3 (order SO-1): HOLD
        serial number S3 is reported twice
        slot CPU is reported twice
      PC-4 (order SO-1): PASS

      1 passed, 0 for rework, 3 on hold

      """
  })
}

test "onboard chips may share a slot or a serial number, but other repeats hold" with scenarios {
  with_tool(() => {
    rules_json = `{"equivalent_slots": [["M1", "M2"]], "ignored_models": ["I225", "ALC897"]}`
    orders_json = `
      [{"id": "SO-1", "ban_substitutes": false, "lines": [
         {"slot": "M1", "model": "SSD"}]}]
      `
    batch_json = `
      [{"id": "PC-1", "order": "SO-1", "parts": [
         {"slot": "M1", "model": "SSD", "serial": "D1"},
         {"slot": "ONBOARD", "model": "I225", "serial": "N1"},
         {"slot": "ONBOARD", "model": "ALC897"}]},
       {"id": "PC-2", "order": "SO-1", "parts": [
         {"slot": "M1", "model": "SSD", "serial": "D2"},
         {"slot": "LAN1", "model": "I225", "serial": "N2"},
         {"slot": "LAN2", "model": "I225", "serial": "N2"}]},
       {"id": "PC-3", "order": "SO-1", "parts": [
         {"slot": "ONBOARD", "model": "I225", "serial": "N3"},
         {"slot": "ONBOARD", "model": "ALC897"}]},
       {"id": "PC-4", "order": "SO-1", "parts": [
         {"slot": "M1", "model": "SSD", "serial": "D4"},
         {"slot": "LAN1", "model": "I225", "serial": "D4"}]},
       {"id": "PC-5", "order": "SO-1", "parts": [
         {"slot": "M1", "model": "SSD", "serial": "D5"},
         {"slot": "M2", "model": "I225", "serial": "N5"},
         {"slot": "M2", "model": "ALC897"}]},
       {"id": "PC-6", "order": "SO-1", "parts": [
         {"slot": "M1", "model": "SSD", "serial": "D6"},
         {"slot": "ONBOARD", "model": "I225", "serial": "N6"},
         {"slot": "ONBOARD", "model": "TPM"}]},
       {"id": "PC-7", "order": "SO-1", "parts": [
         {"slot": "M1", "model": "SSD", "serial": "D7"},
         {"slot": "LAN1", "model": "I225", "serial": "N7"}]},
       {"id": "PC-8", "order": "SO-1", "parts": [
         {"slot": "M1", "model": "SSD", "serial": "D8"},
         {"slot": "LAN1", "model": "I225", "serial": "N7"}]}]
      `
    result = check(rules_json, orders_json, batch_json)
    expect result.exit_code == 1
    expect result.stdout == """
      PC-1 (order SO-1): PASS
      PC-2 (order SO-1): PASS
      PC-3 (order SO-1): REWORK
        missing: SSD in M1
      PC-4 (order SO-1): HOLD
        serial number D4 is reported twice
      PC-5 (order SO-1): HOLD
        slot M2 is reported twice
      PC-6 (order SO-1): HOLD
        slot ONBOARD is reported twice
      PC-7 (order SO-1): HOLD
        serial number N7 is also reported by PC-8
      PC-8 (order SO-1): HOLD
        serial number N7 is also reported by PC-7

      Rework list
        1. Fetch SSD for PC-3 M1

      2 passed, 1 for rework, 5 on hold

      """
  })
}

test "the list can be followed for a machine whose onboard parts share a serial number" {
  ignoring = RulesFile { ..sample_file(), ignored_models: ["X", "N16"] }
  (orders, built) = line_of(["B1=M32 | A1=X D3=N16 D1=M32"])
  var machines = built
  for edit part in machines[0].parts[..2] { part.serial = "N1" }
  expect check_rework(ignoring, orders, machines) == ["Move"]
}

test "chips outside the ordered slots give the report that deleting them would" with scenarios {
  set_time_limit(120s)
  with_tool(() => {
    var rng = random.new(5)
    for round in 0..40 {
      maker = Factory(edit rng, Kind.all[round % Kind.all.size])
      (ordered, machines) = maker.line(edit rng)
      slots: List<Name> = ["LAN1", "LAN2", "AUDIO"]
      lone_slots: List<Name> = ["AUDIO", "ONBOARD"]
      chips: List<Name> = ["I225", "ALC897"]
      var listing = copy maker.rules, reported = copy machines
      listing.ignored_models.extend(chips)
      listing.equivalent_slots[0].extend(slots[..2])
      for edit machine in reported {
        for slot in slots.filter(_ => rng.below(4) != 0) {
          chip = Part { slot, model: pick(edit rng, chips), serial: "{machine.id}.{slot}" }
          machine.parts.insert(rng.below(machine.parts.size + 1), chip)
        }

        // These often share a slot or a serial number, and are sometimes just alike.
        for _ in 0..rng.below(6) {
          chip = Part {
            slot: pick(edit rng, lone_slots),
            model: pick(edit rng, chips),
            serial: "{machine.id}.{pick(edit rng, lone_slots)}",
          }

          machine.parts.insert(rng.below(machine.parts.size + 1), chip)
        }
      }

      entries = maker.stock(edit rng)
      expect check_drawn(listing, ordered, reported) == check_drawn(maker.rules, ordered, machines)
      expect check_drawn(listing, ordered, reported, entries)
        == check_drawn(maker.rules, ordered, machines, entries)
    }
  })
}
