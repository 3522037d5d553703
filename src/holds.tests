import unicode
import ./batch { Part }
import ./helpers {
  chars_where, is_unseen, machine_of, order_of, sample_rules, sample_rules_ignoring,
}
import ./orders { Line }
import ./runs { order_book_of }

// Returns the holds for machines PC-0, PC-1 and so on, given the serial numbers of each.
fn holds_for(serials: [List<Text>]) -> List<List<Hold>> {
  order = Order { id: "SO-1", ban_substitutes: false, lines: [Line { slot: "S0", model: "A" }] }
  machines = List.filled_by(serials.size, position => Machine {
    id: "PC-{position}",
    order: order.id,
    parts: List.filled_by(serials[position].size, slot => Part {
      slot: "S{slot}",
      model: "A",
      serial: serials[position][slot],
    }),
  })

  find(sample_rules(), order_book_of([order]), machines)
}

test "every machine that shares a serial number is held, and no other" {
  expect holds_for([["X"], ["Y"], ["Z", "X"], ["X"]]) == [
    [:shared_serial("X", "PC-3")],
    [],
    [:shared_serial("X", "PC-0")],
    [:shared_serial("X", "PC-0")],
  ]
}

test "case and padding don't hide a shared serial number" {
  expect holds_for([["ab1"], [" AB1  "]])
    == [[:shared_serial("AB1", "PC-1")], [:shared_serial("AB1", "PC-0")]]
}

test "nor does padding that isn't a plain space, or the case of a letter outside ASCII" {
  expect holds_for([["É1"], [each("É1\u{0}\u{0}", "É1\u{A0}", "\u{FEFF}É1", "é1")]])
    == [[:shared_serial("É1", "PC-1")], [:shared_serial("É1", "PC-0")]]
}

test "parts with no serial number don't clash" {
  blank: Text = each("", " ", "\u{0}\u{0}", "\u{A0}")
  expect holds_for([["", blank], [blank]]) == [[], []]
}

fn are_both_held(first: Text, second: Text) -> Bool {
  holds_for([[first], [second]]).all(holds => not holds.is_empty())
}

test "no character that can't be seen hides a serial number, or makes one" {
  for c in chars_where(is_unseen) {
    expect are_both_held("S1", "{c}S1{c}{c}")
    expect holds_for([["{c}"], ["{c}"]]) == [[], []]
  }
}

test "no letter's case or encoding hides a serial number, and every letter counts" {
  for c in chars_where(c => unicode.is_upper(c) or unicode.is_lower(c)) {
    serial = "S1{c}"
    expect are_both_held(serial, "S1{unicode.lower_char(c)}")
    expect are_both_held(serial, "S1{unicode.upper_char(c)}")
    expect are_both_held(serial, unicode.nfd(serial))
    expect holds_for([[serial], ["S1"]]) == [[], []]
  }
}

test "a placeholder that isn't listed counts as a serial number" {
  expect are_both_held("N/A", "N/A")
}

test "one part can't be counted twice by being reported in two slots" {
  expect holds_for([["X", "x"], ["Y"]]) == [[:repeated_serial("X")], []]
}

test "a slot can't be both filled and empty" {
  order_book = order_book_of([order_of("D1=X")])
  expect find(sample_rules(), order_book, [machine_of("D1=X D1")]) == [[:repeated_slot("D1")]]
}

fn holds_ignoring(parts: Str, order_id: Str = "SO-0") -> List<Hold> {
  order_book = order_book_of([order_of("D1=X")])
  find(sample_rules_ignoring("I"), order_book, [machine_of(parts, order: order_id)])[0]
}

test "the repeat that's named is the first that isn't among onboard parts" {
  expect holds_ignoring("LAN=I LAN=I D2=I D2=I") == [:repeated_slot("D2")]
  expect holds_ignoring(each("LAN=I LAN=I LAN=W", "LAN=I LAN=I LAN")) == [:repeated_slot("LAN")]
}

test "an unknown order names no slot" {
  expect holds_ignoring("D1=I D1=I", "SO-9") == [:unknown_order]
}
