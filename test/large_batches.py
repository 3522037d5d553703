#!/usr/bin/env python3
# Runs long lines of like machines, with each feature of the rules and with stock.
import collections
import random

from harness import (BAYS, COUNT, DIMMS, IGNORING_CHIPS, RULES, check_pass, check_rework, machine,
                     order, run)

DESKTOP = dict.fromkeys(DIMMS, "RAM") | {f"FIXED{n}": f"PART-FIXED{n}" for n in range(8)}
ORDERS = [order("desktop", DESKTOP)]


# `lots` gives the lots of a machine's four modules, from its number.
def desktops(lots, models=DESKTOP):
    return [machine(n, "desktop", models, lots(n)) for n in range(COUNT)]


def one_lot(n):
    return [f"L{n}"] * 4


def one_stray(n):
    return [f"L{n}"] * 3 + [f"M{n}"]


def check_sets():
    check_pass("all right", RULES, ORDERS, desktops(one_lot))
    check_rework("neighbors exchanged a module", RULES, ORDERS,
                 desktops(lambda n: [f"L{n}"] * 3 + [f"L{n ^ 1}"]), {"Swap": COUNT // 2})
    check_rework("no set can be completed", RULES, ORDERS, desktops(one_stray),
                 {"Return": COUNT * 4, "Fetch": COUNT})


# Modules go from one lot to a set for as long as any lot has four left.
def check_random_lots():
    rng = random.Random(2)
    drawn = [[f"L{rng.randrange(COUNT)}" for _ in DIMMS] for _ in range(COUNT)]
    report = run("every module is of a random lot", RULES, ORDERS, desktops(lambda n: drawn[n]))
    lot_sizes = collections.Counter(lot for lots in drawn for lot in lots)
    assert report.count(". Fetch ") == COUNT - sum(size // 4 for size in lot_sizes.values())


def check_stock():
    mixed = desktops(one_stray)
    lot_each = [{"model": "RAM", "lot": f"L{n}", "count": 1} for n in range(COUNT)]
    check_rework("each set is topped up from its own lot", RULES, ORDERS, mixed,
                 {"Return": COUNT, "Fetch": COUNT, "picked": COUNT}, lot_each)
    check_rework("one lot has enough for half the sets", RULES, ORDERS, mixed,
                 {"Return": COUNT * 4, "Fetch": COUNT * 2, "picked": COUNT * 2,
                  "short": COUNT // 2},
                 [{"model": "RAM", "lot": "NEW", "count": COUNT * 2}])
    check_rework("no machine can be finished, so each takes three turns", RULES,
                 [order("desktop", DESKTOP | {"GPU": "OUT"})], mixed,
                 {"Return": COUNT, "Fetch": COUNT, "picked": COUNT, "short": COUNT}, lot_each)
    check_rework("bare machines draw on many lots", RULES, ORDERS,
                 [machine(n, "desktop", {}) for n in range(COUNT)],
                 {"Fetch": COUNT * 12, "picked": COUNT * 12},
                 [{"model": model, "lot": f"L{n}", "count": 40}
                  for model in sorted(set(DESKTOP.values())) for n in range(COUNT // 10)])


def check_modules_that_stay():
    check_rework("every server lacks one module of the same lot", RULES,
                 [order("memory", dict.fromkeys(BAYS[:8], "RAM"))],
                 [machine(n, "memory", dict.fromkeys(BAYS[:7], "RAM"), ["K1"] * 7)
                  for n in range(COUNT)],
                 {"Fetch": COUNT, "picked": COUNT}, [{"model": "RAM", "lot": "K1", "count": COUNT}])


def check_placeholders():
    unnumbered = desktops(one_lot)
    for n, built in enumerate(unnumbered):
        for part in built["parts"]:
            part["serial"] = f" none {n // 2}"
    listing = RULES | {"placeholder_serials": [f"NONE {n}" for n in range(COUNT)]}
    check_pass("every serial number is a placeholder", listing, ORDERS, unnumbered)


def check_ignored_parts():
    with_chips = DESKTOP | {f"ONBOARD{n}": f"CHIP{n}" for n in range(4)}
    check_pass("every machine reports chips", IGNORING_CHIPS, ORDERS, desktops(one_lot, with_chips))
    check_rework("one chip is in a missing part's slot", IGNORING_CHIPS, ORDERS,
                 desktops(one_lot, with_chips | {"FIXED0": "CHIP0"}),
                 {"Return": COUNT, "Fetch": COUNT})


if __name__ == "__main__":
    check_sets()
    check_random_lots()
    check_stock()
    check_modules_that_stay()
    check_placeholders()
    check_ignored_parts()
