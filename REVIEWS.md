# Reviews

## 2027-01-09, at 5a22f7b
One bug, of speed. I saw no panic, and no verdict or step that README.md or NOTES.md rules out.

**Tried.** 40,000 random batches against a judge and a worker of my own, with up to 14 machines and
8 lines an order, mixing pairs, sets, bans, ignored models and stock. They checked each verdict, each
step, the pick list and what's short, but not the order of the stock rounds. By hand: the gaps that
README.md and NOTES.md name, control characters in names, the largest counts, and files that were
cut short, doubled, linked or piped. For speed: batches of 10,000, and servers of 24 to 48 bays.

### Bug: a large batch takes minutes when the right parts are far down the line
**Input.** The rules are `{}`. Order O has 24 lines of SSD-1T, in BAY0 to BAY23, and order Q has the
same with SSD-2T. There are 10,000 machines. The first 5,000 name O and have SSD-2T in every bay, and
the rest name Q and have SSD-1T, as if two runs had been given each other's order number.

**Right answer.** The list in a few seconds. README.md speaks of 10,000 machines and of 24 bays, and
warns only of the search within a machine. The same machines take 4 s if O and Q alternate.

**What it did.** It printed nothing for 266 s, and then gave its report. With 8 bays it took 22 s, and
with 12 different parts in each machine, 58 s. Twice the machines take three to five times as long,
so only large batches suffer: 1,000 with 24 bays take 2 s. It also took 38 s for 10,000 machines that
each have a matched set of four modules, drawn at random from 10,000 lots.

### For the owner to decide
All but the last two follow README.md or NOTES.md. In the first four, I225 and ALC897 are ignored.
1. **The list can still say to take out a soldered chip,** though the ticket says that it never does.
   If X710 is ordered for LAN and the machine reports I225 #N1 there, it says "Return I225 #N1 from A
   LAN to stores", or moves the chip to a machine that lacks an I225. NOTES.md's reason is that the
   list couldn't be followed otherwise, but it also happens in two cases where it could:
   - With an empty stock, the chip is returned although X710 is short and nothing goes in its slot.
   - P1, P2 and LAN are equivalent, two SSD1 may replace SSD2, and two I225 may replace DUAL. The
     order is SSD2 in P1 and DUAL in P2. The machine has SSD1 in P1 and P2, and its chip in LAN. The
     list returns the chip and fetches DUAL for LAN. Without the rule for DUAL, it leaves the chip
     and replaces the two drives.
2. **Chips can hold a good machine.** It's held if I225 and ALC897 both report the slot ONBOARD, or if
   a chip's two ports report one serial number. Deleting the chips by hand, as the factory does
   today, would pass it. No entry in the rules gets round the repeated slot.
3. **A chip can stand in for a missing card.** If LAN and PCIE are equivalent, a machine that was
   ordered with an I225 card in PCIE passes with only its onboard I225, even under a ban.
4. **A real card of an ignored model is never seen.** If that card was put in a slot that isn't
   equivalent, the list fetches another, and the machine ships with both.
5. **A placeholder counts as a known lot.** Two modules whose lot is "N/A" pass as a matched set, even
   if "N/A" is in `placeholder_serials`. So mixed memory could ship.
6. **One model of memory can pass in two lots.** RAM-16 and RAM-32 come in matched sets, and two RAM-16
   may replace a RAM-32. An order for two RAM-16 and a RAM-32 passes with two RAM-16 of lot K1 and
   two of lot K2, since each ordered model is a set by itself.
7. **A good server can be slow too.** README.md warns of faulty ones with 48 bays, but one that passes
   took 20 s, with 12 ordered models and up to four substitutes for each. None of 3,000 random
   servers with 32 bays took a second.
8. **If `--stock` is given twice, the first file is dropped without a word,** so what only it has is
   listed as short.

### What's called proved
In a scratch copy, `stet prove` still passed with two slips: a line with substitutes no longer
accepted its own ordered model, and a batch with only passes and holds exited with 0. README.md now
says that both are only tested.
