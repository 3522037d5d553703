# buildcheck

Compares the parts that each computer detected with its order, and writes a rework list of swaps,
moves and parts to fetch.

    stet build -o tmp/buildcheck
    tmp/buildcheck --rules example/rules.json --orders example/orders.json example/batch.json

That prints [a verdict for each machine](example/report.txt), PASS, REWORK or HOLD, and then the
steps to carry out, from top to bottom:

    Rework list
      1. Return SSD-1T-PRO #D04 from PC-4 M2_1 to stores
      2. Swap RAM-16 #R03 (lot K2) from PC-2 DIMM_A1 with RAM-16 #R05 (lot K3) from PC-3 DIMM_A1 (neighbors)
      3. Move SSD-2T #D05 from PC-4 M2_2 to PC-2 M2_1
      4. Fetch SSD-1T for PC-4 M2_1

It exits with 0 if every machine passes, 1 if any doesn't, 2 for bad input, and 3 if the report
couldn't be written.

## The files
All three are JSON, and [example/](example) has one of each. Names are compared exactly.

**Rules** has three lists, each optional.
- `equivalent_slots`: groups of slots. A part ordered for one may be in any other of its group.
- `substitutes`: `{"for": MODEL, "use": [MODEL]}`, or two models in `use` for a pair of smaller
  parts, which go in equivalent slots. A rule works one way, and rules don't chain.
- `matched_sets`: models that come in sets. All of an order's lines for such a model have to be
  filled with one model from one lot, even if that's a substitute.

**Orders** is a list. Each has an `id`, `ban_substitutes` and `lines`. A line has a `slot` and a
`model`, and may have a `ban_substitutes` of its own. A ban covers pairs too.

**The batch** lists the machines as they stand on the line. Each has an `id`, its `order` and its
`parts`. A part has a `slot` and a `model`, and a `serial` and a `lot` if they're known. Serial
numbers are compared without regard to case or padding. Rework uses only the slots that a machine's
order or report names, so list `empty_slots` too if a pair should be able to move in.

A machine is held if another reports one of its serial numbers, if it reports a serial number or a
slot twice, or if its order is unknown. [NOTES.md](NOTES.md) has the finer rules.

## How sure it is
**Proved,** from the files as they were read to the verdicts and steps, before they're worded:
- A serial number reported by two machines puts both on hold.
- Each reported part serves at most one requirement, which allows its model.
- Where a customer bans substitutes, the line's requirement allows only the ordered model, and the
  machine doesn't pass without that model. Leftovers chosen for a requirement are of models that it
  allows. Turning those choices into steps, and the model that's fetched, are only tested.
- No step takes a part from, or puts one in, a machine that passes or is on hold.

**Only tested,** by examples and by random batches against a judge that tries every assignment:
- A machine passes exactly when it should, given part counts, slots, pairs and lots.
- A machine that reports one serial number twice is held, and none is held without a reason.
- The list can be followed in order, and then every reworked machine passes.

Reading the files and wording the report are tested by examples.

The list prefers near parts, but isn't always the shortest possible. The tests' batches of 10,000
machines each take under a second. The search within a machine is exact, so it slows down steeply
when many different ordered models compete for the same pairs: twelve of them, in 24 bays, take 0.3 s.
