# buildcheck

At the end of an assembly line, each computer lists the parts that it can detect. buildcheck
compares those lists with the customers' orders. It tells whoever checks the line which machines can
ship, and gives the people who do the rework a list of parts to swap, move and fetch.

An order has *lines*, each of which asks for one model of part in one slot. The factory's rules may
approve substitutes for a model, and a customer may *ban* them. The report and these pages use four
more terms:

- A **pair** is two smaller parts that together replace a larger one, such as two 1 TB drives in
  place of a 2 TB drive.
- A **matched set** is all of an order's lines for a model whose parts have to match, as memory
  modules do. They must be filled with one model from one manufacturing lot.
- A **need** is a line or a matched set that a machine's parts don't fill. The report calls it
  `missing`.
- A **leftover** is a part that fills no line of its machine's order, unless the rules say to ignore
  it. It may be just what another machine needs.

## Checking a batch
Run these from the top of the project:

    stet build -o tmp/buildcheck
    tmp/buildcheck --rules example/rules.json --orders example/orders.json example/batch.json

[The report](example/report.txt) begins with a verdict for each machine.

- **PASS** means that it has no needs and no leftovers.
- **REWORK** means that it has a need or a leftover, and each is listed under it.
- **HOLD** means that a person has to look at it. Its order is unknown, or another machine reports
  one of its serial numbers, or it reports a serial number or a slot twice. Only onboard parts,
  which are described below, may share those within a machine.

It ends with the steps to carry out, from top to bottom, and the totals:

    Rework list
      1. Return SSD-1T-PRO #D04 from PC-4 M2_1 to stores
      2. Swap RAM-16 #R03 (lot K2) from PC-2 DIMM_A1 with RAM-16 #R05 (lot K3) from PC-3 DIMM_A1 (neighbors)
      3. Move SSD-2T #D05 from PC-4 M2_2 to PC-2 M2_1
      4. Fetch SSD-1T for PC-4 M2_1

    1 passed, 3 for rework, 2 on hold

The command exits with 0 if every machine passes, 1 if any doesn't, 2 for bad input, and 3 if the
report couldn't be written.

## Working from stock
That list assumes that the factory's stores have every ordered model. If you give `--stock`, it
fetches only what they have:

    tmp/buildcheck --rules example/rules.json --orders example/orders.json \
      --stock example/stock.json example/stock_batch.json

The verdicts, totals and exit code are the same either way. In
[this report](example/stock_report.txt), PC-7 keeps its good module, PC-8 gets a pair, and PC-9 has
to wait:

    Rework list
      1. Fetch RAM-16 (lot K2) for PC-7 DIMM_B1
      2. Fetch SSD-1T for PC-8 M2_1 (substitute for SSD-2T)
      3. Fetch SSD-1T for PC-8 M2_2 (substitute for SSD-2T)

    Pick list
      1 x RAM-16 (lot K2)
      2 x SSD-1T

    Short
      PC-9: CPU-8C in CPU

Leftovers are shared out first. The stock then goes out in three rounds: to the machines that
ordered models alone would finish, to those that substitutes too would finish, and to the rest,
which draw what they can.

## The files
All four files are JSON, and [example/](example) has one of each. Names are compared exactly.
[NOTES.md](NOTES.md) has the finer rules.

**The rules** have five lists, each of which is optional.
- `equivalent_slots` lists groups of slots. A part that was ordered for one slot may be in any other
  of its group.
- `substitutes` has entries like `{"for": MODEL, "use": [MODEL]}`. A pair has two models in `use`,
  and goes in equivalent slots. An entry works one way, and entries don't chain.
- `matched_sets` lists the models that come in matched sets. A substitute for one has to match too,
  whether or not it's listed. A listed model may only replace another listed one, so if two RAM-16
  may replace a RAM-32, list both, or the rules are refused.
- `placeholder_serials` lists texts such as "Not Specified", which some parts report in place of a
  serial number or a lot. They count as no serial number or no lot, in the batch and in the stock.
- `ignored_models` lists models such as the chips on a motherboard. Their parts aren't leftovers, so
  they send no machine to rework, stay where they are and aren't in the report. They can still fill
  a line, take up a slot or cause a hold. Such a part is *onboard* if the order names neither its
  slot nor an equivalent one.

**The orders** are a list. Each has an `id`, `ban_substitutes` and `lines`. A line has a `slot` and
a `model`, and may have a `ban_substitutes` of its own. A ban covers pairs too.

**The batch** lists the machines as they stand on the assembly line, so neighbors are next to each
other in the file. Each has an `id`, its `order` and its `parts`. A part has a `slot`, a `model`, a
`serial` and a `lot`. Leave out either of the last two if it isn't known. Serial numbers are
compared without regard to case or padding. Rework uses only the slots that a machine's order or
report names, so list its `empty_slots` too if a pair should be able to move in.

**The stock** is a list of entries like `{"model": "RAM-16", "lot": "K2", "count": 6}`, and is only
read. The lot is optional, but a set of several modules can't come from an entry without one. The
count is a whole number, 0 or more. No two entries may have the same model and lot, or the same
model and no lot. Whatever isn't listed is out of stock.

## What's proved and what's tested
**These are proved** of the verdicts and lists, for every run that ends with a report:
- A machine is held exactly for the causes above, where a listed placeholder is no serial number.
- Each part fills at most one line or matched set. A machine passes only if every line has the
  ordered model or a whole approved substitute, in its slot or equivalent ones, and any other part
  is of an ignored model.
- A line with a ban is never filled by a substitute, whether as built or by the parts that are
  chosen for rework.
- A matched set of several modules is of one model and one known lot, whether it was built in or
  chosen from leftovers or stock.
- No step touches a machine that passes or is on hold. Only leftovers are taken out, each at most
  once, and a step puts in a machine only a model that its order allows.
- No more is fetched than the stock file has, and the pick list totals exactly what's fetched.

Two things are checked on every run instead, which stops with no report if either fails. The
library that matches parts to lines must give no part out twice, which the proofs rely on, and every
part that goes into a machine must have a slot.

**The proofs don't show that every good machine passes, or that the list is complete and can be
followed.** That's tested, on examples and on random batches of up to 16 machines with orders of up
to four lines:
- A judge that tries every assignment checks that a machine passes whenever it could, and keeps the
  best parts.
- A simulated worker follows the printed list. Each slot must be empty before it's filled, every
  machine in rework that isn't short must then pass, and nothing may be short that could be filled.
- Slow, plain models check who gets each leftover and each lot of stock.

The printed wording, the exit codes, the refusal of most bad files, and which spellings count as the
same serial number or placeholder are only tested too. To run all of the checks, use
`stet prove --thorough` and then `stet test --thorough --scripts`.

## Limits
**Some mistakes aren't noticed.**
- A misspelled entry in `matched_sets` gets no warning, so mixed memory passes.
- An order that no machine names isn't mentioned, and several machines may name the same order. So a
  batch that lacks a machine can exit with 0, as an empty batch does.
- An onboard chip can stand in for a missing card of its model, even under a ban, if their slots are
  equivalent. A stray card of an ignored model isn't seen, so another may be fetched and both ship.
- Two sets in one machine needn't match each other. If one RAM-32 is replaced by two RAM-16, their
  lot may differ from that of the RAM-16 that were ordered.
- If an option is given twice, the last one counts.

**The input is taken at its word.**
- A machine that detects no parts isn't held, so its whole order is moved in or fetched. Modules
  that report no lot can't make a set, so they're replaced each time that they're checked.
- One `"serial": null` or `"lot": ""` refuses the whole batch, though `"serial": ""` and
  `"lot": null` count as unknown.

**The list isn't always the best one.**
- It prefers near parts, but isn't always the shortest, since needs are met one at a time. One need
  may take a part that would have completed another's set.
- The rounds don't always finish the most machines. One that takes the last CPU and the last drive
  may leave two others short of one each.
- A need with a ban can be short of a part that went to a line with no ban. Bans go first only
  within each round of the stock, and each stage of sharing out leftovers from near to far.
- The list can say to take out a soldered chip, if a missing line has no other slot. It does so even
  if that line's part is short.
- Short names the ordered slot, which may not be the empty one if slots are equivalent.

**A server with many bays can be slow.** The search within a machine is exact, and has no time
limit. It usually takes milliseconds. But with many substitutes, a faulty server of 24 bays can take
seconds, and a good one of 48 bays can take 20 s or more. A faulty one of 48 bays may take far
longer.

Long batches are quick. The tests' batches of 10,000 machines take about a second or less, or 3 s if
all 24 bays of every machine are wrong. Drawing 240,000 parts from 10,000 stock lots of one model
takes about 5 s.
