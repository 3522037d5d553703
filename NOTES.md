# Notes

## Open questions
None.

## Rules that must always hold
1. Each physical part satisfies at most one requirement.
2. A customer who bans substitutes never gets one, either as built or through rework.
3. Rework never touches a machine that already passes, or one that's on hold.
4. A serial number that two machines report, and that isn't a listed placeholder, puts both on hold,
   even if it's an ignored part's.
5. A machine that isn't on hold passes exactly when its parts can fill its order with none left
   over.
6. The rework list can be followed from top to bottom, and then every machine in rework that isn't
   listed as short passes.
7. The rework list takes out only leftovers, and uses each at most once.
8. Where two or more modules fill an order's lines for one model, and any of them is of a model in
   `matched_sets`, they're all of one model and one known lot, in a machine that passes and after
   rework.
9. A listed placeholder gives exactly the answer that no serial number gives, or for a lot, that no
   lot gives.
10. With `--stock`, the list never fetches more of a model and lot than the stock has, and the pick
    list is exactly what it fetches.
11. A need is listed as short only if the stock that's left, with the machine's own returned parts,
    couldn't fill it.
12. A machine that's built as ordered doesn't go to rework for also reporting a part of an ignored
    model.
13. A stray part of any other model still sends its machine to rework.
14. No module goes to another machine only to be replaced by one of its model and lot.

## Rules that the owner has settled
- A machine with a part too many goes to rework, so a stray part can go back to the machine that
  lacks it. A part of an ignored model isn't one too many, and stays where it is.
- Matched memory is one model from one lot. A set counts whole or not at all, so if the batch can't
  complete it, its modules go back to stores and a whole new set is fetched. With `--stock`, they
  stay if the stock can complete it from their lot.
- All of a set's lines are filled alike, never one with a module and another with a pair.
- Neighbors are next to each other in the batch file. They're compared first, but a leftover may
  move to any machine in the batch.
- A machine that reports a serial number or a slot twice is held, since one physical part could
  otherwise count for two requirements. But any two of its ignored parts may share either, if
  neither is in a slot that its order names, or an equivalent one.
- An ignored part that takes up a slot which a missing line can't do without is a leftover like any
  other. And one can fill a line that orders its model, or accepts it as a substitute.
- A part that serves a requirement stays, even a substitute in a failing machine whose model another
  machine ordered. Only leftovers move.
- Each machine's parts are given to its lines before its neighbors are looked at. So where a machine
  was built with substitutes, an exchange may end in a return and a fetch where a swap would do.
- The list needn't be as short as possible. Needs are met one at a time, so one may take a part that
  would have completed another's set, and a part may be replaced by a leftover just like it.
- But a module doesn't leave for another machine if its own would then get one of the same model and
  lot, for that slot or an equivalent one. It stays, and the other machine gets that one. This
  changes neither which machines are finished, nor the returns, the pick list or Short.
- Among a machine's lines for one model in equivalent slots, its parts of that model fill those with
  a ban first.
- In each stage of sharing out leftovers, needs with a ban go first. Exchanges between neighbors
  take no account of that.
- Each group of equivalent slots is judged by itself, but groups that share a matched set are judged
  as one.
- The search within a machine has no time limit. README.md has to warn of that.
- The points of 2027-01-09 in REVIEWS.md stand, except where a rule here says otherwise.
- Stock serves only the needs that leftovers don't, and returned parts aren't added to it.
- Stock is drawn in three rounds: by machines that ordered models alone would finish, by those that
  substitutes too would finish, and by the rest, which draw what they can. In each round, machines
  with a ban on a remaining need go first, and otherwise it's line order.
- In a machine's turn, its needs take the ordered model, those with a ban first, and otherwise in
  the order of its `missing` lines. From round 2, those still open then try their substitutes, in
  the rules' order. No choice is revisited, and a need is filled whole or draws nothing. Bans, sets
  and room for a pair are as for leftovers. Fetches are listed by `missing` line, whichever drew
  first.
- A machine's own leftovers that would be returned count toward a set or a pair from stock. They
  stay put if their slots suit, and otherwise are moved.
- A set of several modules takes the lot that needs the fewest fetched, then the one with the fewest
  left, then the first in the file. Any other part comes from its model's entry with the fewest left
  above zero, then the first in the file.

## Other rules
- If a slot group's parts can fill its lines with none left over, it needs no work and is left so,
  even if that takes more substitutes. Otherwise it keeps the parts that fill the most lines. In
  both cases, of the ways to do that, the one that gives the most lines their ordered model is used.
- If a line has to give way to one with a ban, it's one whose part isn't in its own slot, and
  otherwise the last in the order.
- A ban on one line of a matched set covers the whole set.
- A module is a part whose model is in `matched_sets`, or is in a substitute for one that is. So a
  drive that's half of a pair may still leave, and be replaced by one just like it.
- A set of one module needs no lot. In a larger set, a module with no lot matches nothing.
- A pair doesn't count if it would leave no known slot for another line of the order. A slot isn't
  available if it has an ignored part that no line for that slot group could use.
- Rework puts nothing in an ignored part's slot. If that leaves a slot group too few slots for its
  missing lines, just enough ignored parts become leftovers: first those in a missing line's own
  slot, and otherwise the first that were reported.
- Needs are met from the machine's own leftovers, then by exchanges between neighbors, then from
  neighbors, and then from the nearest in the batch. Each stage hands out ordered models before
  substitutes, and but for bans goes in line order. A need tries its substitutes in the order of the
  rules file, even if a later one is nearer.
- An exchange is any way for two neighbors' leftovers to meet a need of each. It comes before either
  one's first choice of lot or substitute.
- Without `--stock`, what's fetched is always the ordered model. Stores are assumed to have it.
- A lot that's empty or padded is refused like any such name, even if it spells a placeholder.
- A count is written in plain digits, so `2.0` and `1e2` are refused, as is one that's over 2^63 -
  1.
- A ban goes first, wherever it does, even if the rules have no substitute for that model.
- The halves of a pair that isn't a matched set are drawn one at a time, so their lots may differ.
- If a machine has more leftovers of a model than a pair from stock can use, it keeps one whose slot
  suits, and otherwise the first that it reported.
- A leftover that stays put keeps its slot, so a part that's moved in may get an equivalent one.
- An order that no machine names is ignored, and several machines may name the same order.
- A held machine isn't compared with its order, but its serial numbers can still hold others.
- An unknown order names no slot, so repeats among its machine's ignored parts aren't given as
  reasons for the hold.
- Padding is any character at either end that can't be seen: a space of any kind, a control
  character such as NUL, or a zero-width one. A serial number that's all padding counts as none.
- A file is refused if it has an unknown field, a name that's empty or padded, an order
  with no lines, or a machine, an order, an ordered slot or an equivalent slot that's listed twice.
- The rules are refused if a substitute includes the model that it replaces, or if two different
  models replace one that comes in matched sets.
- Of several substitutes that could mix a set, in either way, the refusal names the first in the
  file. If a pair has two models that come in matched sets, it names the first in `use`.
