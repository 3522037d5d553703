#!/usr/bin/env python3
# Runs the built program, $PROGRAM, on far more than a day's output, and checks the rework it lists.
import collections
import json
import os
import random
import re
import resource
import subprocess
import time

COUNT = 10_000
SECONDS = 15  # Each batch should take a few, and this allows for a slower machine.
DIMMS = [f"DIMM{n}" for n in range(4)]
BAYS = [f"BAY{n}" for n in range(24)]
FIXED = [f"FIXED{n}" for n in range(8)]
RULES = {
    "equivalent_slots": [DIMMS, BAYS],
    "matched_sets": ["RAM"],
    "substitutes": [
        {"for": f"BIG{size}", "use": use}
        for size in range(12)
        for use in (["A", "A"], ["B", "B"], ["A", "B"], [f"BIG{size + 1}"])
    ],
}


def order(name, models):
    lines = [{"slot": slot, "model": model} for slot, model in models.items()]
    return {"id": name, "ban_substitutes": False, "lines": lines}


def machine(number, order_id, models, lots=()):
    parts = [{"slot": s, "model": m, "serial": f"{number}-{s}"} for s, m in models.items()]
    for part, lot in zip(parts, lots):
        part["lot"] = lot
    return {"id": f"PC{number}", "order": order_id, "parts": parts}


# Checks the totals, and returns the report.
def run(name, rules, orders, machines, summary, stock=None):
    for file, value in (("rules", rules), ("orders", orders), ("batch", machines), ("stock", stock)):
        with open(f"{file}.json", "w") as out:
            json.dump(value, out)
    command = [os.environ["PROGRAM"], "--rules", "rules.json", "--orders", "orders.json", "batch.json"]
    if stock is not None:
        command += ["--stock", "stock.json"]
    start = time.monotonic()
    result = subprocess.run(command, capture_output=True, text=True, timeout=SECONDS)
    print(f"{name}: {time.monotonic() - start:.2f} s")
    assert result.returncode == (0 if ", 0 for rework" in summary else 1), result.stderr
    assert result.stdout.splitlines()[-1] == summary, result.stdout[-200:]
    return result.stdout


def check(name, orders, machines, summary, steps, rules=RULES):
    listed = run(name, rules, orders, machines, summary).partition("Rework list\n")[2].splitlines()[:-2]
    found = collections.Counter(line.split()[1] for line in listed)
    assert found == steps, found


# Checks how many steps there are of each kind, and how many parts are picked and needs are short.
def check_stock(name, orders, machines, stock, counts):
    report = run(name, RULES, orders, machines, all_rework, stock)
    sections = {title: lines for title, *lines in map(str.splitlines, report.split("\n\n"))}
    found = collections.Counter(line.split()[1] for line in sections.get("Rework list", []))
    found["picked"] = sum(int(line.split()[0]) for line in sections.get("Pick list", []))
    found["short"] = len(sections.get("Short", []))
    assert +found == counts, found


desktop = {slot: "RAM" for slot in DIMMS} | {slot: f"PART-{slot}" for slot in FIXED}
orders = [order("desktop", desktop)]
all_rework = f"0 passed, {COUNT} for rework, 0 on hold"


def desktops(lots):
    return [machine(n, "desktop", desktop, lots(n)) for n in range(COUNT)]


check("all right", orders, desktops(lambda n: [f"L{n}"] * 4),
      f"{COUNT} passed, 0 for rework, 0 on hold", {})
check("neighbors exchanged a module", orders, desktops(lambda n: [f"L{n}"] * 3 + [f"L{n ^ 1}"]),
      all_rework, {"Swap": COUNT // 2})
check("no set can be completed", orders, desktops(lambda n: [f"L{n}"] * 3 + [f"M{n}"]),
      all_rework, {"Return": COUNT * 4, "Fetch": COUNT})

mixed = desktops(lambda n: [f"L{n}"] * 3 + [f"M{n}"])
lot_each = [{"model": "RAM", "lot": f"L{n}", "count": 1} for n in range(COUNT)]
check_stock("each set is topped up from its own lot", orders, mixed, lot_each,
            {"Return": COUNT, "Fetch": COUNT, "picked": COUNT})
check_stock("one lot has enough for half the sets", orders, mixed,
            [{"model": "RAM", "lot": "NEW", "count": COUNT * 2}],
            {"Return": COUNT * 4, "Fetch": COUNT * 2, "picked": COUNT * 2, "short": COUNT // 2})
check_stock("no machine can be finished, so each takes three turns",
            [order("desktop", desktop | {"GPU": "OUT"})], mixed, lot_each,
            {"Return": COUNT, "Fetch": COUNT, "picked": COUNT, "short": COUNT})
check_stock("bare machines draw on many lots", orders,
            [machine(n, "desktop", {}) for n in range(COUNT)],
            [{"model": model, "lot": f"L{n}", "count": 40}
             for model in sorted(set(desktop.values())) for n in range(COUNT // 10)],
            {"Fetch": COUNT * 12, "picked": COUNT * 12})

check_stock("every server lacks one module of the same lot", [order("memory", dict.fromkeys(BAYS[:8], "RAM"))],
            [machine(n, "memory", dict.fromkeys(BAYS[:7], "RAM"), ["K1"] * 7) for n in range(COUNT)],
            [{"model": "RAM", "lot": "K1", "count": COUNT}], {"Fetch": COUNT, "picked": COUNT})

unnumbered = desktops(lambda n: [f"L{n}"] * 4)
for n, built in enumerate(unnumbered):
    for part in built["parts"]:
        part["serial"] = f" none {n // 2}"
check("every serial number is a placeholder", orders, unnumbered,
      f"{COUNT} passed, 0 for rework, 0 on hold", {},
      RULES | {"placeholder_serials": [f"NONE {n}" for n in range(COUNT)]})

chips = {f"ONBOARD{n}": f"CHIP{n}" for n in range(4)}
ignoring = RULES | {"ignored_models": [f"CHIP{n}" for n in range(COUNT)]}
check("every machine reports chips", orders,
      [machine(n, "desktop", desktop | chips, [f"L{n}"] * 4) for n in range(COUNT)],
      f"{COUNT} passed, 0 for rework, 0 on hold", {}, ignoring)
check("one chip is in a missing part's slot", orders,
      [machine(n, "desktop", desktop | chips | {"FIXED0": "CHIP0"}, [f"L{n}"] * 4) for n in range(COUNT)],
      all_rework, {"Return": COUNT, "Fetch": COUNT}, ignoring)

mirrored = [machine(n, f"O{n}", {"CPU": f"C{COUNT - 1 - n}"}) for n in range(COUNT)]
check("every part is at the far end", [order(f"O{n}", {"CPU": f"C{n}"}) for n in range(COUNT)],
      mirrored, all_rework, {"Swap": COUNT // 2})

# Two runs were given each other's order number. Each machine takes the nearest drives that are left.
runs = [order(name, dict.fromkeys(BAYS, model)) for name, model in (("O", "SSD-1T"), ("Q", "SSD-2T"))]
misnamed = [machine(n, "O", dict.fromkeys(BAYS, "SSD-2T")) if n < COUNT // 2
            else machine(n, "Q", dict.fromkeys(BAYS, "SSD-1T")) for n in range(COUNT)]
report = run("each half of the line has the other's drives", {}, runs, misnamed, all_rework)
assert report.count("(neighbors)") == len(BAYS)
middle = COUNT // 2
nearest = {n: middle + 1 + n for n in range(middle - 1)} | {n: COUNT - 1 - n for n in range(middle - 1, COUNT)}
routes = re.findall(r"(?:Move|Swap|with|Fit the set-aside) \S+ #(\d+)-", report)
assert collections.Counter(map(int, routes)) == dict.fromkeys(range(COUNT), len(BAYS))
for source, taker in re.findall(r"#(\d+)-.* (?:to|in) PC(\d+) ", report.partition("Rework list")[2]):
    assert nearest[int(taker)] == int(source), (source, taker)

# Modules go from one lot to a set for as long as any lot has four left.
lot_rng = random.Random(2)
drawn = [[f"L{lot_rng.randrange(COUNT)}" for _ in DIMMS] for _ in range(COUNT)]
report = run("every module is of a random lot", RULES, orders, desktops(lambda n: drawn[n]), all_rework)
lot_sizes = collections.Counter(lot for lots in drawn for lot in lots)
assert report.count(". Fetch ") == COUNT - sum(size // 4 for size in lot_sizes.values())

# Whatever is needed, finding it shouldn't take much longer for its being far away, or nowhere. Each
# kind gives the models that a machine orders, and the models and lots of the parts that are meant for
# it. The first half of the line orders other models than the second.
KINDS = {
    "one model": lambda n, half: ([f"P{half}"] * 8, [(f"P{half}", None)] * 8),
    "a model for each part": lambda n, half: ([f"P{n}.{i}" for i in range(8)],
                                              [(f"P{n}.{i}", None) for i in range(8)]),
    "pairs": lambda n, half: ([f"P{half}"] * 4, [(f"{make}{half}", None) for make in "AB" * 4]),
    "sets": lambda n, half: ([f"RAM{half}"] * 8, [(f"RAM{half}", f"L{n}")] * 8),
}
KIND_RULES = {
    "equivalent_slots": [BAYS],
    "matched_sets": ["RAM0", "RAM1"],
    "substitutes": [{"for": f"P{half}", "use": [f"A{half}", f"B{half}"]} for half in (0, 1)],
}


# Returns the processor time for a line in this order, where every machine has parts that are meant
# for the other half.
def time_line(name, kind, line, change):
    meant = [KINDS[kind](n, n * 2 // COUNT) for n in range(COUNT)]
    parts = change([part for n in range(COUNT) for part in meant[COUNT - 1 - n][1]])
    built = [parts[n * 8:n * 8 + 8] for n in range(COUNT)]
    machines = [machine(n, f"O{n}", {slot: model for slot, (model, _) in zip(BAYS, built[n])},
                        [lot for _, lot in built[n]]) for n in line]
    before = resource.getrusage(resource.RUSAGE_CHILDREN).ru_utime
    run(f"{kind}, {name}", KIND_RULES,
        [order(f"O{n}", dict(zip(BAYS, meant[n][0]))) for n in range(COUNT)], machines, all_rework)
    return resource.getrusage(resource.RUSAGE_CHILDREN).ru_utime - before


def scattered(parts):
    rng, half = random.Random(3), len(parts) // 2
    return rng.sample(parts[:half], half) + rng.sample(parts[half:], half)


side_by_side = [at for n in range(COUNT // 2) for at in (n, COUNT - 1 - n)]
for kind in KINDS:
    near = time_line("next door", kind, side_by_side, list)
    for name, change in (("scattered far away", scattered),
                         ("nowhere", lambda parts: [(f"WRONG-{model}", lot) for model, lot in parts])):
        far = time_line(name, kind, range(COUNT), change)
        assert far < 5 * near + 1, (kind, name, near, far)

# Twelve lines of different models compete for the same pairs, and one drive is missing.
server = order("server", {slot: f"BIG{n}" for n, slot in enumerate(BAYS[:12])})
drives = {slot: "AB"[n % 2] for n, slot in enumerate(BAYS[:23])}
check("a server full of pairs", [server], [machine(0, "server", drives)],
      "0 passed, 1 for rework, 0 on hold", {"Return": 1, "Fetch": 1})

# A search that went on after the best answer would take minutes over these.
full = {slot: "AB"[n % 2] for n, slot in enumerate(BAYS)}
check("servers that pass with pairs", [server], [machine(n, "server", full) for n in range(1000)],
      "1000 passed, 0 for rework, 0 on hold", {})

# Nor may a chip in a spare bay, which is never used, keep the search going.
check("servers that pass with pairs and a chip", [server],
      [machine(n, "server", full | {"SPARE": "CHIP0"}) for n in range(1000)],
      "1000 passed, 0 for rework, 0 on hold", {}, ignoring | {"equivalent_slots": [BAYS + ["SPARE"]]})

# One drive is missing from 48 bays, so no answer uses every part.
wide = [f"BAY{n}" for n in range(48)]
any_pair = [{"for": f"BIG{n}", "use": list(use)} for n in range(24) for use in ("AA", "AB", "BB")]
check("a wide server lacks a drive",
      [order("wide", {slot: f"BIG{n}" for n, slot in enumerate(wide[:24])})],
      [machine(0, "wide", {slot: "AB"[n % 2] for n, slot in enumerate(wide[:47])})],
      "0 passed, 1 for rework, 0 on hold", {"Return": 1, "Fetch": 1},
      {"equivalent_slots": [wide], "substitutes": any_pair})

# Servers of every make-up, with drives missing or wrong, under each style of rule for pairs.
STYLES = {
    "a pair of its own": lambda n: [[f"HALF{n}"] * 2],
    "two of a make": lambda n: [[a, a] for a in "ABCD"],
    "two makes": lambda n: [list(pair) for pair in ("AB", "BC", "CD")],
    "any two": lambda n: [[a, b] for a in "ABCD" for b in "ABCD" if a <= b],
}
rng = random.Random(1)
for style, pairs in STYLES.items():
    server_orders, servers = [], []
    for number in range(500):
        model_count = rng.choice([1, 2, 3, 4, 12])
        ordered = [n % model_count for n in range(12)]
        built = [m for n in ordered for m in ([f"BIG{n}"] if rng.random() < 0.15 else rng.choice(pairs(n)))]
        rng.shuffle(built)
        for _ in range(rng.randint(1, 3)):
            at = rng.randrange(len(built))
            built[at:at + 1] = rng.choice([[], ["WRONG"]])
        server_orders.append(order(f"O{number}", {slot: f"BIG{n}" for slot, n in zip(BAYS, ordered)}))
        servers.append(machine(number, f"O{number}", dict(zip(BAYS, built))))
    substitutes = [{"for": f"BIG{n}", "use": use} for n in range(12) for use in pairs(n)]
    run(f"faulty servers, {style}", {"equivalent_slots": [BAYS], "substitutes": substitutes},
        server_orders, servers, "0 passed, 500 for rework, 0 on hold")
