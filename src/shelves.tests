// How stock is shared out, in the notation of helpers.tests and under its rules.
import ./runs { work_from }

test "leftovers come before stock, even as substitutes" {
  expect work_from("X=1", ["D1=X |", "S=P | S=P D1=Y"]) == ["Move Y from b D1 to a D1"]
}

test "a returned part isn't added to the stock" {
  expect work_from("M16/K=1", ["A1=M16 B1=M16 |", "S=P | S=P T=M16/K"])
    == ["Return M16 (lot K) from b T to stores", "a is short of M16"]
}

test "a part comes from the entry with the fewest left, and then the first" {
  expect work_from("P=3 P/J=0 P/L=2 P/K=2", ["S=P T=P U=P |"])
    == ["Fetch P (lot L) for a S", "Fetch P (lot L) for a T", "Fetch P (lot K) for a U"]
}

test "substitutes are tried in the rules' order, and never against a ban" {
  expect work_from("N16=1 Y=1", ["D1=X |"]) == ["Fetch Y for a D1 (substitute for X)"]
  expect work_from("Y=1", ["D1=X! |"]) == ["a is short of X"]
  expect work_from("N16/K=2", ["A1=M16 B1=M16! |"]) == ["a is short of M16"]
}

test "a machine's needs take ordered models before substitutes, and are listed by line" {
  expect work_from("Y=1 N16=1", ["S=X T=Y |"])
    == ["Fetch N16 for a S (substitute for X)", "Fetch Y for a T"]
}

test "a set takes the known lot with the fewest left that can fill it, and then the first" {
  expect work_from("M16=2 M16/J=1 M16/M=4 M16/L=3 M16/K=3", ["A1=M16 B1=M16 |"])
    == ["Fetch M16 (lot L) for a A1", "Fetch M16 (lot L) for a B1"]
}

test "a set of one module needs no lot, but a pair in its place does" {
  expect work_from("M32=1", ["A1=M32 | A2"]) == ["Fetch M32 for a A1"]
  expect work_from("M16=2 M16/K=1 M16/L=1", ["A1=M32 | A2"]) == ["a is short of M32"]
}

test "the halves of a pair may come from different entries" {
  expect work_from("X=5 X/K=1", ["D1=BIG | D2"])
    == ["Fetch X (lot K) for a D1 (substitute for BIG)", "Fetch X for a D2 (substitute for BIG)"]
}

test "half a pair isn't drawn" {
  expect work_from("X=1", ["D1=BIG | D2", "S=X T=P |"])
    == ["Fetch X for b S", "a is short of BIG", "b is short of P"]
}

test "a pair leaves a slot for every other line, even one that's short" {
  expect work_from("X=2", ["D1=BIG D2=P |"]) == ["a is short of BIG", "a is short of P"]
  expect work_from("X=4", ["D1=BIG D2=BIG | D3"]) == [
    "Fetch X for a D1 (substitute for BIG)",
    "Fetch X for a D3 (substitute for BIG)",
    "a is short of BIG",
  ]
}

test "a set keeps the lot that needs the fewest fetched, of those that can fill it" {
  line = ["D1=M16 D2=M16 D3=M16 D4=M16 | D1=M16/L D2=M16/K D3=M16/K"]
  expect work_from("M16/J=4 M16/L=3 M16/K=9", line) == [
    "Return M16 (lot L) from a D1 to stores",
    "Fetch M16 (lot K) for a D1",
    "Fetch M16 (lot K) for a D4",
  ]
  expect work_from("M16/J=4 M16/L=3 M16/K=1", line).last() == "Fetch M16 (lot L) for a D4"
}

test "of a machine's lots that need as many fetched, the scarcer is kept, and then the first" {
  line = ["A1=M16 B1=M16 | A1=M16/K B1=M16/L"]
  expect work_from("M16/K=2 M16/L=1", line).last() == "Fetch M16 (lot L) for a A1"
  expect work_from("M16/L=1 M16/K=1", line).last() == "Fetch M16 (lot L) for a A1"
  expect work_from("M16/K=1 M16/L=1", line).last() == "Fetch M16 (lot K) for a B1"
}

test "a module with no lot doesn't count toward a set" {
  expect work_from("M16=1 M16/K=1", ["A1=M16 B1=M16 | A1=M16"])
    == ["Return M16 from a A1 to stores", "a is short of M16"]
}

test "a set is replaced with the ordered model before its substitutes are topped up" {
  line = ["A1=M16 B1=M16 | A1=N16/K"]
  expect work_from("N16/K=1 M16/L=2", line).first() == "Return N16 (lot K) from a A1 to stores"
  expect work_from("N16/K=1 M16/L=1", line) == ["Fetch N16 (lot K) for a B1 (substitute for M16)"]
}

test "a leftover that counts is moved if its slot doesn't suit" {
  expect work_from("M16/K=1", ["A1=M16 B1=M16 | S=M16/K"])
    == ["Move M16 (lot K) from a S to a A1", "Fetch M16 (lot K) for a B1"]
}

test "a leftover that counts keeps its slot, and a part that moves in takes another" {
  expect work_from("M16/K=1", ["D1=P D2=M16 D3=M16 | D1=M16/K", "S=Q | S=Q T=P"])
    == ["Move P from b T to a D3", "Fetch M16 (lot K) for a D2"]
}

test "a leftover that another machine gets doesn't count" {
  expect work_from("X=1", ["D1=BIG | D1=X D2", "S=X |"])
    == ["Move X from a D1 to b S", "a is short of BIG"]
}

test "a leftover counts toward only one pair" {
  expect work_from("X=2", ["D1=BIG D2=BIG | D1=X D3 D4"])
    == ["Fetch X for a D4 (substitute for BIG)", "a is short of BIG"]
}

test "of two leftovers for one half of a pair, the one whose slot suits is kept" {
  expect work_from("X=1", ["D1=BIG | S=Z D2=Z"])
    == ["Return Z from a S to stores", "Fetch X for a D1 (substitute for BIG)"]
}

test "a machine that substitutes would finish draws before one that can't be finished" {
  expect work_from("P=1 Y=1", ["S=P T=Q |", "S=P T=X |"]) == [
    "Fetch P for b S",
    "Fetch Y for b T (substitute for X)",
    "a is short of P",
    "a is short of Q",
  ]
}

test "a ban goes first in each round, even on a model that has no substitute" {
  expect work_from("P=1", ["S=P |", "S=P! |"]) == ["Fetch P for b S", "a is short of P"]
  expect work_from("Y=1 P=2", ["S=X T=P |", "S=X T=P! |"]).has("a is short of X")
  expect work_from("P=1", ["S=P T=Q |", "S=P T=Q! |"]).first() == "Fetch P for b S"
}

test "a ban doesn't go ahead of an earlier round" {
  expect work_from("P=1", ["S=P! T=Q |", "S=P |"]).first() == "Fetch P for b S"
}

test "a ban on a line that's filled, as built or by a leftover, doesn't go first" {
  expect work_from("P=1", ["S=P |", "S=P T=Q! | T=Q"]) == ["Fetch P for a S", "b is short of P"]
  expect work_from("P=1", ["S=P |", "S=P T=Q! | U=Q"]).last() == "b is short of P"
}

test "a turn that doesn't finish a machine uses up neither its room nor its leftovers" {
  expect work_from("X=1", ["D1=BIG S=P | D1=X D2"])
    == ["Fetch X for a D2 (substitute for BIG)", "a is short of P"]
}

test "the rounds don't always finish the most machines" {
  expect work_from("P=1 Q=1", ["S=P T=Q |", "S=P |", "S=Q |"])
    == ["Fetch P for a S", "Fetch Q for a T", "b is short of P", "c is short of Q"]
}
