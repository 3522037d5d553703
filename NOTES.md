# Notes

## Open questions
None.

## Rules that must always hold
1. Each physical part satisfies at most one requirement.
2. A customer who bans substitutes never gets one, either as built or through rework.
3. Rework never touches a machine that already passes, or one that's on hold.
4. A serial number that two machines report, and that isn't a listed placeholder, puts both on hold,
   even if it's an ignored part's.
5. A machine that isn't on hold passes exactly when its parts can fill its order with none left
   over.
6. The rework list can be followed from top to bottom, and then every machine in rework that isn't
   listed as short passes.
7. The rework list takes out only leftovers, and uses each at most once.
8. Where two or more modules fill an order's lines for one model, and any of them is of a model in
   `matched_sets`, they're all of one model and one known lot, in a machine that passes and after
   rework.
9. A listed placeholder gives exactly the answer that no serial number gives, or for a lot, that no
   lot gives.
10. With `--stock`, the list never fetches more of a model and lot than the stock has, and the pick
    list is exactly what it fetches.
11. A need is listed as short only if the stock that's left, with the machine's own returned parts,
    couldn't fill it.
12. A machine that's built as ordered doesn't go to rework for also reporting a part of an ignored
    model, but does for a stray part of any other model.
13. No module goes to another machine only to be replaced, in that slot or an equivalent one, by one
    of its model and lot. It stays, and the other machine gets that one, at no cost to which
    machines are finished, the returns, the pick list or Short. A module is a part whose model is in
    `matched_sets`, or is in a substitute for one that is. Any other part, such as a drive that's
    half of a pair, may leave and be replaced by one just like it.

## Other rules

### Judging a machine
- Each group of equivalent slots is judged by itself, but groups that share a matched set are judged
  as one.
- If a slot group's parts can fill its lines with none left over, it needs no work and is left so,
  even if that takes more substitutes. Otherwise it keeps the parts that fill the most lines. In
  both cases, of the ways to do that, the one that gives the most lines their ordered model is used.
- A matched set counts whole or not at all, and its lines are filled alike, never one with a module
  and another with a pair. A set of one module needs no lot. In a larger set, a module with no lot
  matches nothing.
- A pair doesn't count, as built or in rework, if it would leave no known slot for another line.
- A held machine isn't compared with its order, but its serial numbers can still hold others.

### Bans and ignored parts
- A ban on one line of a matched set covers the whole set. Lines with a ban go first wherever parts
  are given out, even if the rules have no substitute for their model:
  - A machine's parts of a model fill its lines with a ban before equivalent lines for that model.
    The line that gives way is one whose part isn't in its own slot, and otherwise the last in the
    order.
  - Needs with a ban go first in each stage of sharing out leftovers, other than exchanges.
  - Machines with a ban on a remaining need go first in each round of the stock, and needs with a
    ban go first in a machine's turn.
- A part of an ignored model fills a line that orders its model or accepts it as a substitute, and
  otherwise keeps its slot:
  - Rework puts nothing there. If no line for that slot group could use the part, its slot makes no
    room for a pair either.
  - If that leaves a slot group too few slots for its missing lines, just enough ignored parts
    become leftovers like any other: first those in a missing line's own slot, and otherwise the
    first that were reported.
  - An unknown order names no slot, so all of its machine's ignored parts are onboard, and repeats
    among them aren't given as reasons for the hold.

### Sharing out leftovers
- Each machine's parts are given to its lines before its neighbors are looked at, and a part that
  fills a line stays, even a substitute whose model another machine ordered. So an exchange may end
  in a return and a fetch where a swap would do.
- Needs are met from the machine's own leftovers, then by exchanges between neighbors, then from
  neighbors, and then from the nearest in the batch. Each stage hands out ordered models before
  substitutes, and but for bans goes in line order. A need tries its substitutes in the order of the
  rules file, even if a later one is nearer.
- An exchange is any way for two neighbors' leftovers to meet a need of each. It comes before either
  one's first choice of lot or substitute.
- A leftover that stays put keeps its slot, so a part that's moved in may get an equivalent one.
- Without `--stock`, what's fetched is always the ordered model. If the batch can't complete a set,
  its modules go back to stores and a whole new set is fetched.

### Drawing from stock
- Stock serves only the needs that leftovers don't, and returned parts aren't added to it.
- But for bans, each round goes in line order, and in a machine's turn its needs take the ordered
  model in the order of its `missing` lines. From round 2, those still open then try their
  substitutes, in the rules' order. No choice is revisited, and a need is filled whole or draws
  nothing. Fetches are listed by `missing` line, whichever drew first.
- A machine's own leftovers that would be returned count toward a set or a pair from stock. They
  stay put if their slots suit, and otherwise are moved. If it has more of a model than a pair can
  use, it keeps one whose slot suits, and otherwise the first that it reported.
- A set of several modules takes the lot that needs the fewest fetched, then the one with the fewest
  left, then the first in the file. Any other part comes from its model's entry with the fewest left
  above zero, then the first in the file. So the halves of a pair that isn't a matched set may be of
  different lots.

### Reading the files
- A file is refused if it has an unknown field, a name that's empty or padded, an order with no
  lines, or a machine, an order, an ordered slot or an equivalent slot that's listed twice. Ids,
  slots, models and lots are all names, even a lot that spells a placeholder.
- Padding is any character at either end that can't be seen: a space of any kind, a control
  character such as NUL, or a zero-width one. A serial number that's all padding counts as none.
- Placeholders are compared as serial numbers are, and the whole text has to match, so listing "N/A"
  leaves "N/A-7" a serial number or a lot. Nothing is a placeholder unless it's listed. A stock
  entry whose lot is one repeats its model's entry with no lot.
- A placeholder that's repeated or blank changes nothing, and nor does an ignored model that's
  repeated or that no machine reports.
- The rules are refused if a substitute includes the model that it replaces, or could mix a set,
  even if no order names its models. It could if it uses two different models for one in
  `matched_sets`, or a listed model for one that isn't listed. The refusal names the first
  substitute in the file that could, and the first listed model in its `use`.
- A count is written in plain digits, so `2.0` and `1e2` are refused, as is one that's too large for
  a signed 64-bit integer.
