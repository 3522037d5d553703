import random
import unicode
import server/scenarios
import ./factory { pick }
import ./helpers {
  chars_where, is_unseen, machine_of, order_of, sample_file, sample_rules, sample_rules_ignoring,
}
import ./main { check, with_tool }
import ./model
import ./orders { Line }
import ./rules { RulesFile }
import ./runs { order_book_of, verdicts_for }

// Returns the holds for machines PC-0, PC-1 and so on, given the serial numbers of each.
fn holds_for(serials: [List<Text>]) -> List<List<Hold>> {
  order = Order { id: "SO-1", ban_substitutes: false, lines: [Line { slot: "S0", model: "A" }] }
  machines = List.filled_by(serials.size, position => Machine {
    id: "PC-{position}",
    order: order.id,
    parts: List.filled_by(serials[position].size, slot => Part {
      slot: "S{slot}",
      model: "A",
      serial: serials[position][slot],
    }),
  })

  find(sample_rules(), order_book_of([order]), machines)
}

test "every machine that shares a serial number is held, and no other" {
  expect holds_for([["X"], ["Y"], ["Z", "X"], ["X"]]) == [
    [:shared_serial("X", "PC-3")],
    [],
    [:shared_serial("X", "PC-0")],
    [:shared_serial("X", "PC-0")],
  ]
}

test "case and padding don't hide a shared serial number" {
  expect holds_for([["ab1"], [" AB1  "]])
    == [[:shared_serial("AB1", "PC-1")], [:shared_serial("AB1", "PC-0")]]
}

test "nor does padding that isn't a plain space, or the case of a letter outside ASCII" {
  expect holds_for([["É1"], [each("É1\u{0}\u{0}", "É1\u{A0}", "\u{FEFF}É1", "é1")]])
    == [[:shared_serial("É1", "PC-1")], [:shared_serial("É1", "PC-0")]]
}

test "parts with no serial number don't clash" {
  blank: Text = each("", " ", "\u{0}\u{0}", "\u{A0}")
  expect holds_for([["", blank], [blank]]) == [[], []]
}

fn are_both_held(first: Text, second: Text) -> Bool {
  holds_for([[first], [second]]).all(holds => not holds.is_empty())
}

test "no character that can't be seen hides a serial number, or makes one" {
  for c in chars_where(is_unseen) {
    expect are_both_held("S1", "{c}S1{c}{c}")
    expect holds_for([["{c}"], ["{c}"]]) == [[], []]
  }
}

test "no letter's case or encoding hides a serial number, and every letter counts" {
  for c in chars_where(c => unicode.is_upper(c) or unicode.is_lower(c)) {
    serial = "S1{c}"
    expect are_both_held(serial, "S1{unicode.lower_char(c)}")
    expect are_both_held(serial, "S1{unicode.upper_char(c)}")
    expect are_both_held(serial, unicode.nfd(serial))
    expect holds_for([[serial], ["S1"]]) == [[], []]
  }
}

test "a placeholder that isn't listed counts as a serial number" {
  expect are_both_held("N/A", "N/A")
}

test "one part can't be counted twice by being reported in two slots" {
  expect holds_for([["X", "x"], ["Y"]]) == [[:repeated_serial("X")], []]
}

test "a slot can't be both filled and empty" {
  order_book = order_book_of([order_of("D1=X")])
  expect find(sample_rules(), order_book, [machine_of("D1=X D1")]) == [[:repeated_slot("D1")]]
}

fn holds_ignoring(parts: Str, order_id: Str = "SO-0") -> List<Hold> {
  order_book = order_book_of([order_of("D1=X")])
  find(sample_rules_ignoring("I"), order_book, [machine_of(parts, order: order_id)])[0]
}

test "the repeat that's named is the first that isn't among onboard parts" {
  expect holds_ignoring("LAN=I LAN=I D2=I D2=I") == [:repeated_slot("D2")]
  expect holds_ignoring(each("LAN=I LAN=I LAN=W", "LAN=I LAN=I LAN")) == [:repeated_slot("LAN")]
}

test "an unknown order names no slot" {
  expect holds_ignoring("D1=I D1=I", "SO-9") == [:unknown_order]
}

test "a held machine is reported with its reasons" with scenarios {
  with_tool(() => {
    held = `
      [{"id": "PC-1", "order": "SO-1", "parts": [{"slot": "CPU", "model": "C8", "serial": "S1"}]},
       {"id": "PC-2", "order": "SO-9", "parts": [
         {"slot": "CPU", "model": "C8", "serial": "S1"},
         {"slot": "FAN", "model": "F1", "serial": "S2"},
         {"slot": "FAN", "model": "F1", "serial": "S2"}]}]
      `
    expect check(batch_json: held).exit_code == 1
    expect check(batch_json: held).stdout == """
      PC-1 (order SO-1): HOLD
        serial number S1 is also reported by PC-2
      PC-2 (order SO-9): HOLD
        serial number S1 is also reported by PC-1
        serial number S2 is reported twice
        slot FAN is reported twice
        the order is unknown

      0 passed, 0 for rework, 2 on hold

      """
  })
}

test "an unknown order or a slot that's both filled and empty holds, but a bare machine doesn't"
    with scenarios {
  with_tool(() => {
    rules_json = `{}`
    orders_json = `
      [{"id": "SO-1", "ban_substitutes": false, "lines": [{"slot": "M1", "model": "SSD"}]}]
      `
    batch_json = `
      [{"id": "PC-1", "order": "SO-9", "parts": [{"slot": "M1", "model": "SSD", "serial": "D1"}]},
       {"id": "PC-2", "order": "SO-1", "parts": []},
       {"id": "PC-3", "order": "SO-1", "parts": [
         {"slot": "M1", "model": "SSD", "serial": "D3"}], "empty_slots": ["M1"]}]
      `
    result = check(rules_json, orders_json, batch_json)
    expect result.exit_code == 1
    expect result.stdout == """
      PC-1 (order SO-9): HOLD
        the order is unknown
      PC-2 (order SO-1): REWORK
        missing: SSD in M1
      PC-3 (order SO-1): HOLD
        slot M1 is reported twice

      Rework list
        1. Fetch SSD for PC-2 M1

      0 passed, 1 for rework, 2 on hold

      """
  })
}

// Returns a machine with the X that it ordered, and a few more parts that often repeat something.
fn repetitive_machine(edit rng: random.Rng, id: Str) -> Machine {
  slots: List<Name> = ["D1", "D2", "A1", "A2", "LAN", "LAN"]
  models: List<Name> = ["I", "I", "J", "W"]
  serials: List<Text> = ["", "{id}1", "{id}2", "{id}2", "SHARED"]
  var parts: List<Part> = [Part { slot: "D1", model: "X", serial: "{id}1" }]
  for _ in 0..rng.below(4) {
    parts.push(Part {
      slot: pick(edit rng, slots),
      model: pick(edit rng, models),
      serial: pick(edit rng, serials),
    })
  }

  rng.shuffle(edit parts)
  Machine { id, order: "SO-0", parts, empty_slots: slots.filter(_ => rng.below(12) == 0) }
}

test "a machine is held for just the repeats that the judge objects to" (seed: u64) {
  var rng = random.new(seed)
  file = RulesFile { ..sample_file(), ignored_models: ["I", "J"] }
  order = order_of("D1=X")
  for _ in 0..50 {
    machines = [repetitive_machine(edit rng, "A"), repetitive_machine(edit rng, "B")]
    is_shared = machines.all(machine => machine.parts.any(part => part.serial == "SHARED"))
    for at, verdict in verdicts_for(Rules(file), [order], machines) {
      is_held = is_shared or model.has_a_bad_repeat(file, order, machines[at])
      expect (verdict is :hold(_)) == is_held
      expect (verdict is :pass(_))
        == (not is_held and model.judge(file, order, machines[at]).passes)
    }
  }
}
