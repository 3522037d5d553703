import ./helpers { machine_of, order_of, sample_rules }

// Returns "pass", or else the unmet slots with a - and the leftovers' slots with a +.
fn outcome(lines: Str, parts: Str) -> Text {
  :rework(findings) = inspect(sample_rules(), order_of(lines), machine_of(parts)) else return "pass"
  unmet = findings.unmet().map(requirement => "-{requirement.slot}")
  (unmet + findings.leftovers().map(part => "+{part.slot}")).join(" ")
}

test "a machine passes only with nothing missing and nothing left over" {
  expect outcome("CPU=C D1=X", "D1=X CPU=C") == "pass"
  expect outcome("CPU=C D1=X", "") == "-CPU -D1"
  expect outcome("CPU=C", "CPU=C D1=X") == "+D1"
  expect outcome("CPU=C", "CPU=X") == "-CPU +CPU"
}

test "a part may be in an equivalent slot, and in no other" {
  expect outcome("D1=X", "D4=X") == "pass"
  expect outcome("D1=X", "A1=X") == "-D1 +A1"
}

test "one part doesn't fill two lines" { expect outcome("D1=X D2=X", "D2=X") == "-D1" }

test "a substitute works one way, and not through another substitute" {
  expect outcome("D1=X", "D1=Y") == "pass"
  expect outcome("D1=Y", "D1=X") == "-D1 +D1"
  expect outcome("D1=X", "D1=Z") == "-D1 +D1"
}

test "a line's ban covers that line, and an order's covers them all" {
  expect outcome("D1=X! A1=X", "D1=Y A1=Y") == "-D1 +D1"
  banning = Order { ..order_of("D1=X"), ban_substitutes: true }
  expect inspect(sample_rules(), banning, machine_of("D1=Y")) is :rework(_)
  expect inspect(sample_rules(), banning, machine_of("D2=X")) is :pass(_)
}

test "an exact part is given up when another line needs it more" {
  expect outcome("D1=X D2=X!", "D1=X D2=Y") == "pass"
  expect outcome("D1=Y D2=X", "D1=Y D2=Z") == "pass"
}

test "the part that stays is the ordered model, and then the one in the ordered slot" {
  expect outcome("D1=X", "D1=Y D2=X") == "+D1"
  expect outcome("D2=X", "D1=X D2=X D3=X") == "+D1 +D3"
}

test "a slot can't be in two groups" {
  expect rules.parse(`{"equivalent_slots": [["A", "B"], ["B", "C"]]}`) fails names.Repeated {
    kind: "equivalent slot",
    name: "B",
  }
}
