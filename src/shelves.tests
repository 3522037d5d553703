// Which lot a part or a set is drawn from, in the notation of helpers.tests and under its rules.
import ./runs { work_from }

test "a part comes from the entry with the fewest left, and then the first" {
  expect work_from("P=3 P/J=0 P/L=2 P/K=2", ["S=P T=P U=P |"])
    == ["Fetch P (lot L) for a S", "Fetch P (lot L) for a T", "Fetch P (lot K) for a U"]
}

test "a set takes the known lot with the fewest left that can fill it, and then the first" {
  expect work_from("M16=2 M16/J=1 M16/M=4 M16/L=3 M16/K=3", ["A1=M16 B1=M16 |"])
    == ["Fetch M16 (lot L) for a A1", "Fetch M16 (lot L) for a B1"]
}

test "a set keeps the lot that needs the fewest fetched, of those that can fill it" {
  line = ["D1=M16 D2=M16 D3=M16 D4=M16 | D1=M16/L D2=M16/K D3=M16/K"]
  expect work_from("M16/J=4 M16/L=3 M16/K=9", line) == [
    "Return M16 (lot L) from a D1 to stores",
    "Fetch M16 (lot K) for a D1",
    "Fetch M16 (lot K) for a D4",
  ]
  expect work_from("M16/J=4 M16/L=3 M16/K=1", line).last() == "Fetch M16 (lot L) for a D4"
}

test "of a machine's lots that need as many fetched, the scarcer is kept, and then the first" {
  line = ["A1=M16 B1=M16 | A1=M16/K B1=M16/L"]
  expect work_from("M16/K=2 M16/L=1", line).last() == "Fetch M16 (lot L) for a A1"
  expect work_from("M16/L=1 M16/K=1", line).last() == "Fetch M16 (lot L) for a A1"
  expect work_from("M16/K=1 M16/L=1", line).last() == "Fetch M16 (lot K) for a B1"
}

test "a module with no lot doesn't count toward a set" {
  expect work_from("M16=1 M16/K=1", ["A1=M16 B1=M16 | A1=M16"])
    == ["Return M16 from a A1 to stores", "a is short of M16"]
}
