# buildcheck

Compares the parts that each computer detected with its order, and writes a rework list of swaps,
moves and parts to fetch.

    stet build -o tmp/buildcheck
    tmp/buildcheck --rules example/rules.json --orders example/orders.json example/batch.json

That prints [a verdict for each machine](example/report.txt), PASS, REWORK or HOLD, and then the
steps to carry out, from top to bottom:

    Rework list
      1. Return SSD-1T-PRO #D04 from PC-4 M2_1 to stores
      2. Swap RAM-16 #R03 (lot K2) from PC-2 DIMM_A1 with RAM-16 #R05 (lot K3) from PC-3 DIMM_A1 (neighbors)
      3. Move SSD-2T #D05 from PC-4 M2_2 to PC-2 M2_1
      4. Fetch SSD-1T for PC-4 M2_1

It exits with 0 if every machine passes, 1 if any doesn't, 2 for bad input, and 3 if the report
couldn't be written.

A module stays in its machine if it would only be replaced, in that slot or an equivalent one, by
one of the same model and lot. The machine that wanted it gets that one, with or without stock. A
module is a part whose model comes in matched sets, or may replace one that does.

## Working from stock
That list assumes that stores have everything. Give `--stock`, and it fetches only what they have:

    tmp/buildcheck --rules example/rules.json --orders example/orders.json \
      --stock example/stock.json example/stock_batch.json

Verdicts, totals and exit codes are the same either way. In [this report](example/stock_report.txt),
PC-7 keeps its good module, PC-8 gets a substitute, and PC-9 has to wait:

    Rework list
      1. Fetch RAM-16 (lot K2) for PC-7 DIMM_B1
      2. Fetch SSD-1T for PC-8 M2_1 (substitute for SSD-2T)
      3. Fetch SSD-1T for PC-8 M2_2 (substitute for SSD-2T)

    Pick list
      1 x RAM-16 (lot K2)
      2 x SSD-1T

    Short
      PC-9: CPU-8C in CPU

Leftovers are shared out first. Then stock goes to the machines that ordered models alone would
finish, then to those that substitutes too would finish, and then the rest draw what they can. In
each round, machines with a ban on a remaining need go first, and otherwise it's line order.
Within a machine's turn, its needs with a ban draw first.

**The rounds don't always finish the most machines possible,** since no choice is revisited. A
machine that takes the last CPU and the last drive may leave two others short of one each. And a ban
goes first only within its stage, round or turn, so its line can still be short of a part that an
earlier one gave to a line with no ban.

## The files
They're all JSON, and [example/](example) has each kind. Names are compared exactly.

**Rules** has five lists, each optional.
- `equivalent_slots`: groups of slots. A part ordered for one may be in any other of its group.
  Groups that share a matched set are judged as one.
- `substitutes`: `{"for": MODEL, "use": [MODEL]}`, or two models in `use` for a pair of smaller
  parts, which go in equivalent slots. A rule works one way, and rules don't chain.
- `matched_sets`: models that come in sets. All of an order's lines for such a model have to be
  filled with one model from one lot, even if that's a substitute. The rules are refused if a
  substitute uses a listed model for one that isn't listed, even if no order names either. So if
  RAM-16 is listed and two of them may replace a RAM-32, list RAM-32 too. A listed model may be
  replaced by one that isn't.
- `placeholder_serials`: texts such as "Not Specified", which parts report in place of a serial
  number or a lot. Such a serial number is none, so it holds no machine and is printed with no `#`.
  Such a lot is no lot, in the batch and in the stock, so it matches no other. They're compared as
  serial numbers are, and the whole text has to match, so listing "N/A" leaves "N/A-7" a serial
  number or a lot. An entry that's repeated or blank changes nothing. Nothing is a placeholder
  unless it's listed.
- `ignored_models`: models such as the chips that come on a motherboard, as in `["I225", "ALC897"]`.
  Their parts aren't left over, so they send no machine to rework, aren't returned, moved or
  swapped, and aren't in the report. Listing "I225" leaves "I225-V" a part like any other. An entry
  that's repeated, or that no machine reports, changes nothing, and one that's empty or padded is
  refused. Such a part still counts in three ways:
  - Its serial number and slot can hold a machine. But a machine's *onboard* parts may share them
    with each other. Those are its ignored parts that aren't in a slot which its order names, or in
    an equivalent one.
  - It can fill a line that orders its model, or accepts it as a substitute.
  - It takes up its slot. If a missing line could get no other, the part is a leftover after all.

**Orders** is a list. Each has an `id`, `ban_substitutes` and `lines`. A line has a `slot` and a
`model`, and may have a `ban_substitutes` of its own. A ban covers pairs too. With or without
stock, a machine's parts fill its lines with a ban before equivalent lines for the same model. And
in each stage of sharing out leftovers, other than exchanges between neighbors, needs with a ban go
first.

**The batch** lists the machines as they stand on the line. Each has an `id`, its `order` and its
`parts`. A part has a `slot`, a `model`, a `serial` and a `lot`. Leave out either of the last two if
it isn't known. Serial numbers are compared without regard to case or padding. Rework uses only the
slots that a machine's order or report names, so list `empty_slots` too if a pair should be able to
move in.

**The stock** is a list of entries like `{"model": "RAM-16", "lot": "K2", "count": 6}`, and is only
read. The lot is optional, but a set of several modules can't come from an entry without one. The
count is a whole number, 0 or more. No two entries may have the same model and lot, or the same
model and no lot, and a placeholder counts as no lot there too. What isn't listed is out of stock.

A machine is held if another reports one of its serial numbers, if it reports a serial number or a
slot twice other than for two onboard parts, or if its order is unknown. A listed placeholder isn't
a serial number. [NOTES.md](NOTES.md) has the finer rules.

## How sure it is
**Proved,** for every run that ends with a report, with or without stock. The proofs reach from the
files as they were read to the verdicts and lists. A *need* is a line or a matched set that a
machine's parts don't fill, and a *leftover* is a part that fills no line and isn't ignored.
- **Holds.** A machine is held exactly when another reports one of its serial numbers, it reports a
  serial number or a slot twice other than for two onboard parts, or its order is unknown. A listed
  placeholder doesn't count as a serial number. Which spellings count as the same serial number or
  placeholder is only tested.
- **Placeholders.** A serial number or a lot that's a listed placeholder is blanked, in the batch
  and in the stock, before anything is judged or worded. Nothing else in them is changed.
- **Rules.** No slots count as equivalent, and no substitute as approved, unless the rules file
  says so. The models that have to be matched, the ignored models and the placeholders are exactly
  those that it lists.
- **Parts.** Each part fills at most one line or matched set of its machine's own order. A line or a
  set is filled whole or not at all. Each line gets the ordered model or one whole approved
  substitute, in its own slot or equivalent ones.
- **PASS.** A machine passes only if every line is filled in that way, and any other part is of an
  ignored model. So each of its parts is of a model that's ordered, approved or ignored.
- **Ignored parts.** Once every line is filled, extra parts of ignored models don't send a machine
  to rework, and an extra part of any other model does. A part of an ignored model is a leftover
  only if a line for its slot, or an equivalent one, is unfilled. That the line could get no other
  slot is only tested.
- **Bans.** A line with a ban is only ever filled by the ordered model. In a machine that passes,
  each such line has a part of its own of that model, in its slot or an equivalent one.
- **Choosing parts.** Parts are chosen for each need exactly once, unless it's listed as short. They
  fill it whole, under the same rules for substitutes, bans and lots, whether they're leftovers,
  stock or both. Without stock, what leftovers don't fill comes from stores.
- **Matched modules.** A module of a model in `matched_sets` counts only as part of a set, which
  fills all of the order's lines for one ordered model. A set of several modules is of one model and
  one known lot, whether it was built in or chosen from leftovers or stock. Two sets in one machine
  needn't match each other, even if a substitute makes them the same model.
- **Steps.** No step touches a machine that passes or is on hold. Only leftovers are taken out, each
  at most once, and each then goes to exactly one place. A leftover is put only in the machine that
  it was chosen for, in a slot equivalent to one that it was chosen for. What's fetched is a model
  that the machine's own order names, for that slot or an equivalent one. With stock, it may also be
  an approved substitute for such a line that has no ban.
- **Stock.** No more of a model and lot is fetched than the stock file has, and the pick list totals
  exactly what's fetched. Each fetched part goes to a machine that it was chosen for.
- **Short.** A need isn't short if what's left of one stock entry, with its machine's own returned
  parts, could give each of its lines one part that it accepts. That no pair could fill it is only
  tested.

Those proofs say that nothing wrong is accepted or listed. It's only tested:
- that a line accepts its ordered model and every approved substitute, or that every good machine
  passes, with or without ignored parts
- that the list has every step that's needed, or that a slot is empty when a part is put in it
- that the printed report and the exit code match the verdicts and lists.

**Checked on every run,** which stops with no report if a check fails: that the library's matching
gives no part to two lines, which the proof about parts relies on, and that each part that goes
into a machine has a slot.

**Only tested,** by examples and on random batches, under the sample rules and random ones:
- Against a judge that tries every assignment: a machine that could pass does, a pair leaves room
  for the other lines, and parts are kept by the preference that NOTES.md gives, with bans first.
  That includes machines that also report ignored parts, and orders that name ignored models.
- By a simulated worker who reads the printed report: its verdicts and totals are right, its list
  can be followed from top to bottom, and then every machine in rework that isn't short passes. With
  stock, the printed pick list is right, nothing that's short could be filled, and a short machine
  passes once what it lacks is delivered. An ignored part is taken out only if there's no slot to
  spare. No module goes to another machine only to be replaced by one of its model and lot.
- Against a slow search of every leftover: in each stage but the exchanges, bans go first, and each
  need gets the nearest parts.
- Against a slow storekeeper: the rounds, their order, bans first and the choice of lots. Keeping
  modules in their machines changes neither those lots, nor what's returned, picked or short.
- Nothing is fetched for two neighbors that exchanged a part, if each ordered one part or one set
  and can't fill it alone.
- Serial numbers match whatever their case or padding, for every cased letter and invisible
  character in Unicode.
- Files with listed placeholders get the same answer as with those serial numbers or lots left out.
- A batch with ignored chips that no order asks for, outside the ordered slots, prints the same
  report as one with those chips deleted, with or without stock, if they cause no hold. That
  includes onboard chips that share slots and serial numbers.
- Rules are refused for a substitute that could mix a set and for no other, naming the first, for
  every list of two substitutes among three models.

Random orders have up to four lines, and random batches up to 16 machines. Refusing other bad
files and the lines under each verdict are tested by examples alone.

The list prefers near parts, but isn't always the shortest possible. The tests' batches of 10,000
machines take about a second or less, with up to 10,000 entries of stock and however far away the
parts are, or 3 s if all 24 bays of every machine are wrong. The search within a machine is exact,
and has no time limit.
The tests' faulty servers, with pairs in 24 bays, average under 2 ms each. With 48 bays and pairs of
mixed makes, about one faulty server in a hundred takes over 3 s, and may take far longer.
