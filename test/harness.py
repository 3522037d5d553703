# Writes large input files, runs the built program, $PROGRAM, on them, and checks what it lists.
import collections
import json
import os
import subprocess
import time

COUNT = 10_000  # This many machines are far more than a day's output.
SECONDS = 15  # Each batch should take a few, and this allows for a slower machine.
DIMMS = [f"DIMM{n}" for n in range(4)]
BAYS = [f"BAY{n}" for n in range(24)]
RULES = {
    "equivalent_slots": [DIMMS, BAYS],
    "matched_sets": ["RAM"],
    "substitutes": [
        {"for": f"BIG{size}", "use": use}
        for size in range(12)
        for use in (["A", "A"], ["B", "B"], ["A", "B"], [f"BIG{size + 1}"])
    ],
}
IGNORING_CHIPS = RULES | {"ignored_models": [f"CHIP{n}" for n in range(COUNT)]}


def order(name, models):
    lines = [{"slot": slot, "model": model} for slot, model in models.items()]
    return {"id": name, "ban_substitutes": False, "lines": lines}


def machine(number, order_id, models, lots=()):
    parts = [{"slot": s, "model": m, "serial": f"{number}-{s}"} for s, m in models.items()]
    for part, lot in zip(parts, lots):
        part["lot"] = lot
    return {"id": f"PC{number}", "order": order_id, "parts": parts}


# Checks that the machines all pass, or else all go to rework, and returns the report.
def run(name, rules, orders, machines, stock=None, all_pass=False):
    files = {"rules": rules, "orders": orders, "batch": machines, "stock": stock}
    for file, value in files.items():
        with open(f"{file}.json", "w") as out:
            json.dump(value, out)
    arguments = ["--rules", "rules.json", "--orders", "orders.json", "batch.json"]
    if stock is not None:
        arguments += ["--stock", "stock.json"]
    start = time.monotonic()
    result = subprocess.run([os.environ["PROGRAM"], *arguments],
                            capture_output=True, text=True, timeout=SECONDS)
    print(f"{name}: {time.monotonic() - start:.2f} s")
    passed = len(machines) if all_pass else 0
    totals = f"{passed} passed, {len(machines) - passed} for rework, 0 on hold"
    assert result.returncode == (0 if all_pass else 1), result.stderr
    assert result.stdout.splitlines()[-1] == totals, result.stdout[-200:]
    return result.stdout


# Counts the steps by their first word, the parts that are picked and the needs that are short.
def tally(report):
    sections = {title: lines for title, *lines in map(str.splitlines, report.split("\n\n"))}
    found = collections.Counter(line.split()[1] for line in sections.get("Rework list", []))
    found["picked"] = sum(int(line.split()[0]) for line in sections.get("Pick list", []))
    found["short"] = len(sections.get("Short", []))
    return +found


def check_pass(name, rules, orders, machines):
    found = tally(run(name, rules, orders, machines, all_pass=True))
    assert not found, found


def check_rework(name, rules, orders, machines, counts, stock=None):
    found = tally(run(name, rules, orders, machines, stock))
    assert found == counts, found
