#!/usr/bin/env python3
# Runs servers with many bays and many pairs, which make the search within a machine work hardest.
import random

from harness import BAYS, IGNORING_CHIPS, RULES, check_pass, check_rework, machine, order, run

# Each style of rule gives the pairs that may replace a model, from its number.
STYLES = {
    "a pair of its own": lambda n: [[f"HALF{n}"] * 2],
    "two of a make": lambda n: [[a, a] for a in "ABCD"],
    "two makes": lambda n: [list(pair) for pair in ("AB", "BC", "CD")],
    "any two": lambda n: [[a, b] for a in "ABCD" for b in "ABCD" if a <= b],
}


def big_drives(slots):
    return {slot: f"BIG{n}" for n, slot in enumerate(slots)}


def small_drives(slots):
    return {slot: "AB"[n % 2] for n, slot in enumerate(slots)}


# Twelve lines of different models compete for the same pairs.
def check_competing_pairs():
    orders = [order("server", big_drives(BAYS[:12]))]
    check_rework("a server full of pairs", RULES, orders,
                 [machine(0, "server", small_drives(BAYS[:23]))], {"Return": 1, "Fetch": 1})

    # A search that went on after the best answer would take minutes over these.
    full = small_drives(BAYS)
    check_pass("servers that pass with pairs", RULES, orders,
               [machine(n, "server", full) for n in range(1000)])

    # Nor may a chip in a spare bay, which is never used, keep the search going.
    check_pass("servers that pass with pairs and a chip",
               IGNORING_CHIPS | {"equivalent_slots": [BAYS + ["SPARE"]]}, orders,
               [machine(n, "server", full | {"SPARE": "CHIP0"}) for n in range(1000)])


# One drive is missing from 48 bays, so no answer uses every part.
def check_wide_server():
    wide = [f"BAY{n}" for n in range(48)]
    any_pair = [{"for": f"BIG{n}", "use": list(use)}
                for n in range(24) for use in ("AA", "AB", "BB")]
    check_rework("a wide server lacks a drive",
                 {"equivalent_slots": [wide], "substitutes": any_pair},
                 [order("wide", big_drives(wide[:24]))],
                 [machine(0, "wide", small_drives(wide[:47]))], {"Return": 1, "Fetch": 1})


# Returns an order of any make-up, and a server that has some of its drives missing or wrong.
def faulty_server(rng, number, pairs):
    model_count = rng.choice([1, 2, 3, 4, 12])
    ordered = [n % model_count for n in range(12)]
    built = [model for n in ordered
             for model in ([f"BIG{n}"] if rng.random() < 0.15 else rng.choice(pairs(n)))]
    rng.shuffle(built)
    for _ in range(rng.randint(1, 3)):
        at = rng.randrange(len(built))
        built[at:at + 1] = rng.choice([[], ["WRONG"]])
    return (order(f"O{number}", {slot: f"BIG{n}" for slot, n in zip(BAYS, ordered)}),
            machine(number, f"O{number}", dict(zip(BAYS, built))))


def check_faulty_servers():
    rng = random.Random(1)
    for style, pairs in STYLES.items():
        orders, servers = zip(*(faulty_server(rng, number, pairs) for number in range(500)))
        substitutes = [{"for": f"BIG{n}", "use": use} for n in range(12) for use in pairs(n)]
        run(f"faulty servers, {style}", {"equivalent_slots": [BAYS], "substitutes": substitutes},
            orders, servers)


if __name__ == "__main__":
    check_competing_pairs()
    check_wide_server()
    check_faulty_servers()
