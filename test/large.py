#!/usr/bin/env python3
# Runs the built program, $PROGRAM, on far more than a day's output, and checks the rework it lists.
import collections
import json
import os
import subprocess
import time

COUNT = 10_000
DIMMS = [f"DIMM{n}" for n in range(4)]
BAYS = [f"BAY{n}" for n in range(24)]
FIXED = [f"FIXED{n}" for n in range(8)]
RULES = {
    "equivalent_slots": [DIMMS, BAYS],
    "matched_sets": ["RAM"],
    "substitutes": [
        {"for": f"BIG{size}", "use": use}
        for size in range(12)
        for use in (["A", "A"], ["B", "B"], ["A", "B"], [f"BIG{size + 1}"])
    ],
}


def order(name, models):
    lines = [{"slot": slot, "model": model} for slot, model in models.items()]
    return {"id": name, "ban_substitutes": False, "lines": lines}


def machine(number, order_id, models, lots=()):
    parts = [{"slot": s, "model": m, "serial": f"{number}-{s}"} for s, m in models.items()]
    for part, lot in zip(parts, lots):
        part["lot"] = lot
    return {"id": f"PC{number}", "order": order_id, "parts": parts}


def check(name, orders, machines, summary, steps, rules=RULES):
    for file, value in (("rules", rules), ("orders", orders), ("batch", machines)):
        with open(f"{file}.json", "w") as out:
            json.dump(value, out)
    command = [os.environ["PROGRAM"], "--rules", "rules.json", "--orders", "orders.json", "batch.json"]
    start = time.monotonic()
    result = subprocess.run(command, capture_output=True, text=True, timeout=60)
    print(f"{name}: {time.monotonic() - start:.2f} s")
    assert result.returncode == (1 if steps else 0), result.stderr
    assert result.stdout.splitlines()[-1] == summary, result.stdout[-200:]
    listed = result.stdout.partition("Rework list\n")[2].splitlines()[:-2]
    found = collections.Counter(line.split()[1] for line in listed)
    assert found == steps, found


desktop = {slot: "RAM" for slot in DIMMS} | {slot: f"PART-{slot}" for slot in FIXED}
orders = [order("desktop", desktop)]
all_rework = f"0 passed, {COUNT} for rework, 0 on hold"


def desktops(lots):
    return [machine(n, "desktop", desktop, lots(n)) for n in range(COUNT)]


check("all right", orders, desktops(lambda n: [f"L{n}"] * 4),
      f"{COUNT} passed, 0 for rework, 0 on hold", {})
check("neighbors exchanged a module", orders, desktops(lambda n: [f"L{n}"] * 3 + [f"L{n ^ 1}"]),
      all_rework, {"Swap": COUNT // 2})
check("no set can be completed", orders, desktops(lambda n: [f"L{n}"] * 3 + [f"M{n}"]),
      all_rework, {"Return": COUNT * 4, "Fetch": COUNT})

mirrored = [machine(n, f"O{n}", {"CPU": f"C{COUNT - 1 - n}"}) for n in range(COUNT)]
check("every part is at the far end", [order(f"O{n}", {"CPU": f"C{n}"}) for n in range(COUNT)],
      mirrored, all_rework, {"Swap": COUNT // 2})

# Twelve lines of different models compete for the same pairs, and one drive is missing.
server = order("server", {slot: f"BIG{n}" for n, slot in enumerate(BAYS[:12])})
drives = {slot: "AB"[n % 2] for n, slot in enumerate(BAYS[:23])}
check("a server full of pairs", [server], [machine(0, "server", drives)],
      "0 passed, 1 for rework, 0 on hold", {"Return": 1, "Fetch": 1})

# A search that went on after the best answer would take minutes over these.
full = {slot: "AB"[n % 2] for n, slot in enumerate(BAYS)}
check("servers that pass with pairs", [server], [machine(n, "server", full) for n in range(1000)],
      "1000 passed, 0 for rework, 0 on hold", {})

# One drive is missing from 48 bays, so no answer uses every part.
wide = [f"BAY{n}" for n in range(48)]
any_pair = [{"for": f"BIG{n}", "use": list(use)} for n in range(24) for use in ("AA", "AB", "BB")]
check("a wide server lacks a drive",
      [order("wide", {slot: f"BIG{n}" for n, slot in enumerate(wide[:24])})],
      [machine(0, "wide", {slot: "AB"[n % 2] for n, slot in enumerate(wide[:47])})],
      "0 passed, 1 for rework, 0 on hold", {"Return": 1, "Fetch": 1},
      {"equivalent_slots": [wide], "substitutes": any_pair})
