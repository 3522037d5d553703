# Reviews

## 2027-01-09, at 5a22f7b
One bug, of speed. I saw no panic, and no verdict or step that README.md or NOTES.md rules out.

**Tried.** 40,000 random batches against a judge and a worker of my own, with up to 14 machines and
8 lines an order, mixing pairs, sets, bans, ignored models and stock. They checked each verdict, each
step, the pick list and what's short, but not the order of the stock rounds. By hand: the gaps that
README.md and NOTES.md name, control characters in names, the largest counts, and files that were
cut short, doubled, linked or piped. For speed: batches of 10,000, and servers of 24 to 48 bays.

### Bug: a large batch takes minutes when the right parts are far down the line
**Input.** The rules are `{}`. Order O has 24 lines of SSD-1T, in BAY0 to BAY23, and order Q has the
same with SSD-2T. There are 10,000 machines. The first 5,000 name O and have SSD-2T in every bay, and
the rest name Q and have SSD-1T, as if two runs had been given each other's order number.

**Right answer.** The list in a few seconds. README.md speaks of 10,000 machines and of 24 bays, and
warns only of the search within a machine. The same machines take 4 s if O and Q alternate.

**What it did.** It printed nothing for 266 s, and then gave its report. With 8 bays it took 22 s, and
with 12 different parts in each machine, 58 s. Twice the machines take three to five times as long,
so only large batches suffer: 1,000 with 24 bays take 2 s. It also took 38 s for 10,000 machines that
each have a matched set of four modules, drawn at random from 10,000 lots.

### For the owner to decide
All but the last two follow README.md or NOTES.md. In the first four, I225 and ALC897 are ignored.
1. **The list can still say to take out a soldered chip,** though the ticket says that it never does.
   If X710 is ordered for LAN and the machine reports I225 #N1 there, it says "Return I225 #N1 from A
   LAN to stores", or moves the chip to a machine that lacks an I225. NOTES.md's reason is that the
   list couldn't be followed otherwise, but it also happens in two cases where it could:
   - With an empty stock, the chip is returned although X710 is short and nothing goes in its slot.
   - P1, P2 and LAN are equivalent, two SSD1 may replace SSD2, and two I225 may replace DUAL. The
     order is SSD2 in P1 and DUAL in P2. The machine has SSD1 in P1 and P2, and its chip in LAN. The
     list returns the chip and fetches DUAL for LAN. Without the rule for DUAL, it leaves the chip
     and replaces the two drives.
2. **Chips can hold a good machine.** It's held if I225 and ALC897 both report the slot ONBOARD, or if
   a chip's two ports report one serial number. Deleting the chips by hand, as the factory does
   today, would pass it. No entry in the rules gets round the repeated slot.
3. **A chip can stand in for a missing card.** If LAN and PCIE are equivalent, a machine that was
   ordered with an I225 card in PCIE passes with only its onboard I225, even under a ban.
4. **A real card of an ignored model is never seen.** If that card was put in a slot that isn't
   equivalent, the list fetches another, and the machine ships with both.
5. **A placeholder counts as a known lot.** Two modules whose lot is "N/A" pass as a matched set, even
   if "N/A" is in `placeholder_serials`. So mixed memory could ship.
6. **One model of memory can pass in two lots.** RAM-16 and RAM-32 come in matched sets, and two RAM-16
   may replace a RAM-32. An order for two RAM-16 and a RAM-32 passes with two RAM-16 of lot K1 and
   two of lot K2, since each ordered model is a set by itself.
7. **A good server can be slow too.** README.md warns of faulty ones with 48 bays, but one that passes
   took 20 s, with 12 ordered models and up to four substitutes for each. None of 3,000 random
   servers with 32 bays took a second.
8. **If `--stock` is given twice, the first file is dropped without a word,** so what only it has is
   listed as short.

### What's called proved
In a scratch copy, `stet prove` still passed with two slips: a line with substitutes no longer
accepted its own ordered model, and a batch with only passes and holds exited with 0. README.md now
says that both are only tested.

## 2027-01-09, at 3312d31
No new bug. The code hasn't changed since the review above, so its bug and its points are still open.

**Tried,** where that review didn't look:
- 30,000 random batches of up to 12 machines, against a storekeeper written from the stock ticket.
  Every round, lot, returned part, pick list and short line agreed. The lines under each verdict
  matched the order and the parts, and no need was left to stores that the returned parts could have
  filled. Shuffling the parts, lines and substitutes changed no verdict.
- 10,000 good batches in which neighbors then exchanged up to three parts, with shared lots. Each
  list had only swaps between neighbors, and no more than were made.
- By hand: odd serial numbers, a field given twice, `null`, a byte-order mark, UTF-16, a million
  open brackets, files given in each other's place, and a closed output.
- For speed: a circle of 100,000 moves, a machine with 1,000 bays, 12,000 random servers with 24
  bays, and 10,000 machines that are all held, or need parts from next door, or draw on 10,000 lots.
  The slowest took 15 s: 10,000 machines with eight wrong parts each, and no model used twice.

### For the owner to decide
README.md and NOTES.md allow all of these. The numbers go on from those above.

9. **Good memory is moved from machine to machine although the stock could top up each set.** Eight
   servers each order a matched set of eight and report seven, all of lot K1. The stock has eight of
   K1, so eight fetches would do. The list has 28 moves as well, and strips the last server bare,
   since leftovers are shared out first. This is the stock ticket's server with one dead module,
   when a batch has several of one lot.
10. **A machine can be short although the stock would finish it,** when a line with no ban gets the
    ordered model that a banned line needs. In each case, PRO may replace SSD.
    - M1 and M2 are equivalent, and both order SSD, with a ban on M1 alone. The machine has an SSD
      in M2, and the stock has five PRO. M1 is short, yet with a PRO in M1 the machine passes.
    - The machine is bare, the ban is on M2 alone, and the stock has one SSD and five PRO. The SSD is
      fetched for M1, and M2 is short.
    - A, X and B stand in that order. A and B each lack an SSD, and only B has a ban. X has an SSD and
      a PRO too many, and the stock is empty. A gets the SSD, the PRO is returned, and B is short.
      Bans go first for stock, but not for leftovers.
11. **A misspelled entry in `matched_sets` lets mixed memory pass, without a word.** With "Ram-16"
    listed, two RAM-16 of lots K1 and K2 pass. Nothing warns of an entry that no file mentions.
12. **A batch that lacks a machine still exits with 0.** If order Q was never built, and two machines
    name order O instead, both pass and Q isn't mentioned. An empty batch, `[]`, exits with 0 too.
13. **Failed detection is taken for a bad build.** A machine that reports no parts at all isn't held,
    so its whole order is moved in or fetched. A set whose modules report no lot is returned and
    fetched again, and that will repeat if the machine can't read lots.
14. **Short can name a slot that the list has just filled.** M1, M2 and M3 are equivalent, and order
    SSD, NIC and GPU. The machine has its NIC in M1, and the stock has one SSD. The report says
    "Fetch SSD for A M3", and then "A: GPU in M3" under Short. The empty slot is M2.
15. **One blank field refuses the whole batch.** `"serial": null` and `"lot": ""` both do, even on an
    ignored chip, though `"serial": ""` and `"lot": null` count as unknown.
16. **A faulty server with only 24 bays can take seconds.** The worst of the 12,000 took 9 s, with 15
    lines, a matched set across two slot groups, and 66 substitutes in the rules. About one in 200
    took over a second. README.md gives only 2 ms for 24 bays, which is its own tests' average.
