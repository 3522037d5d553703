// How stock is shared out, in the notation of helpers.tests and under its rules.
import ./helpers { entries_of, line_of, sample_rules }
import ./inspection
import ./report
import ./rework

// Returns the steps, and then the short needs.
fn work_from(entries: Str, line: [Str]) -> List<Text> {
  (orders, machines) = line_of(line)
  order_book = Map.of(orders, order => (order.id, order))
  verdicts = inspection.inspect_batch(sample_rules(), order_book, machines)
  plan = rework.plan(sample_rules(), verdicts, Stock(entries_of(entries)))
  plan.steps.map(step => report.step_text(machines, step))
    + plan.short.map(need => "{machines[need.machine].id} is short of {need.requirement.model}")
}

test "leftovers come before stock, even as substitutes" {
  expect work_from("X=1", ["D1=X |", "S=P | S=P D1=Y"]) == ["Move Y from b D1 to a D1"]
}

test "a returned part isn't added to the stock" {
  expect work_from("M16/K=1", ["A1=M16 B1=M16 |", "S=P | S=P T=M16/K"])
    == ["Return M16 (lot K) from b T to stores", "a is short of M16"]
}

test "a part comes from the entry with the fewest left, and then the first" {
  expect work_from("P=3 P/J=0 P/L=2 P/K=2", ["S=P T=P U=P |"])
    == ["Fetch P (lot L) for a S", "Fetch P (lot L) for a T", "Fetch P (lot K) for a U"]
}

test "substitutes are tried in the rules' order, and never against a ban" {
  expect work_from("N16=1 Y=1", ["D1=X |"]) == ["Fetch Y for a D1 (substitute for X)"]
  expect work_from("Y=1", ["D1=X! |"]) == ["a is short of X"]
  expect work_from("N16/K=2", ["A1=M16 B1=M16! |"]) == ["a is short of M16"]
}

test "a machine's needs take ordered models before substitutes, and are listed by line" {
  expect work_from("Y=1 N16=1", ["S=X T=Y |"])
    == ["Fetch N16 for a S (substitute for X)", "Fetch Y for a T"]
}

test "a set takes the known lot with the fewest left that can fill it, and then the first" {
  expect work_from("M16=2 M16/J=1 M16/M=4 M16/L=3 M16/K=3", ["A1=M16 B1=M16 |"])
    == ["Fetch M16 (lot L) for a A1", "Fetch M16 (lot L) for a B1"]
}

test "a set of one module needs no lot, but a pair in its place does" {
  expect work_from("M32=1", ["A1=M32 | A2"]) == ["Fetch M32 for a A1"]
  expect work_from("M16=2 M16/K=1 M16/L=1", ["A1=M32 | A2"]) == ["a is short of M32"]
}

test "the halves of a pair may come from different entries" {
  expect work_from("X=5 X/K=1", ["D1=BIG | D2"])
    == ["Fetch X (lot K) for a D1 (substitute for BIG)", "Fetch X for a D2 (substitute for BIG)"]
}

test "half a pair isn't drawn" {
  expect work_from("X=1", ["D1=BIG | D2", "S=X T=P |"])
    == ["Fetch X for b S", "a is short of BIG", "b is short of P"]
}

test "a pair leaves a slot for every other line, even one that's short" {
  expect work_from("X=2", ["D1=BIG D2=P |"]) == ["a is short of BIG", "a is short of P"]
  expect work_from("X=4", ["D1=BIG D2=BIG | D3"]) == [
    "Fetch X for a D1 (substitute for BIG)",
    "Fetch X for a D3 (substitute for BIG)",
    "a is short of BIG",
  ]
}
