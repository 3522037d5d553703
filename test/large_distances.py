#!/usr/bin/env python3
# Runs long lines on which the right parts are far from the machines that need them.
import collections
import random
import re
import resource

from harness import BAYS, COUNT, RULES, check_rework, machine, order, run

# Each kind of need gives the models that a machine orders, and the models and lots of the parts
# that are meant for it. The first half of the line orders other models than the second.
KINDS = {
    "one model": lambda n, half: ([f"P{half}"] * 8, [(f"P{half}", None)] * 8),
    "a model for each part": lambda n, half: ([f"P{n}.{i}" for i in range(8)],
                                              [(f"P{n}.{i}", None) for i in range(8)]),
    "pairs": lambda n, half: ([f"P{half}"] * 4, [(f"{make}{half}", None) for make in "AB" * 4]),
    "sets": lambda n, half: ([f"RAM{half}"] * 8, [(f"RAM{half}", f"L{n}")] * 8),
}
KIND_RULES = {
    "equivalent_slots": [BAYS],
    "matched_sets": ["RAM0", "RAM1"],
    "substitutes": [{"for": f"P{half}", "use": [f"A{half}", f"B{half}"]} for half in (0, 1)],
}


def check_mirrored_line():
    orders = [order(f"O{n}", {"CPU": f"C{n}"}) for n in range(COUNT)]
    mirrored = [machine(n, f"O{n}", {"CPU": f"C{COUNT - 1 - n}"}) for n in range(COUNT)]
    check_rework("every part is at the far end", RULES, orders, mirrored, {"Swap": COUNT // 2})


# Two runs were given each other's order number. Each machine takes the nearest drives that are
# left.
def check_misnamed_runs():
    middle = COUNT // 2
    small, large = dict.fromkeys(BAYS, "SSD-1T"), dict.fromkeys(BAYS, "SSD-2T")
    misnamed = [machine(n, "O", large) if n < middle else machine(n, "Q", small)
                for n in range(COUNT)]
    report = run("each half of the line has the other's drives", {},
                 [order("O", small), order("Q", large)], misnamed)
    assert report.count("(neighbors)") == len(BAYS)
    routes = re.findall(r"(?:Move|Swap|with|Fit the set-aside) \S+ #(\d+)-", report)
    assert collections.Counter(map(int, routes)) == dict.fromkeys(range(COUNT), len(BAYS))
    nearest = ({n: middle + 1 + n for n in range(middle - 1)}
               | {n: COUNT - 1 - n for n in range(middle - 1, COUNT)})
    steps = report.partition("Rework list")[2]
    for source, taker in re.findall(r"#(\d+)-.* (?:to|in) PC(\d+) ", steps):
        assert nearest[int(taker)] == int(source), (source, taker)


# Returns the processor time for a line in this order, where every machine has parts that are meant
# for the other half.
def time_line(name, kind, line, change):
    meant = [KINDS[kind](n, n * 2 // COUNT) for n in range(COUNT)]
    parts = change([part for n in range(COUNT) for part in meant[COUNT - 1 - n][1]])
    built = [parts[n * 8:n * 8 + 8] for n in range(COUNT)]
    orders = [order(f"O{n}", dict(zip(BAYS, meant[n][0]))) for n in range(COUNT)]
    machines = [machine(n, f"O{n}", {slot: model for slot, (model, _) in zip(BAYS, built[n])},
                        [lot for _, lot in built[n]]) for n in line]
    before = resource.getrusage(resource.RUSAGE_CHILDREN).ru_utime
    run(f"{kind}, {name}", KIND_RULES, orders, machines)
    return resource.getrusage(resource.RUSAGE_CHILDREN).ru_utime - before


def scattered(parts):
    rng, half = random.Random(3), len(parts) // 2
    return rng.sample(parts[:half], half) + rng.sample(parts[half:], half)


def all_wrong(parts):
    return [(f"WRONG-{model}", lot) for model, lot in parts]


# Whatever is needed, finding it shouldn't take much longer for its being far away, or nowhere.
def check_time_by_distance():
    side_by_side = [at for n in range(COUNT // 2) for at in (n, COUNT - 1 - n)]
    for kind in KINDS:
        near = time_line("next door", kind, side_by_side, list)
        for name, change in (("scattered far away", scattered), ("nowhere", all_wrong)):
            far = time_line(name, kind, range(COUNT), change)
            assert far < 5 * near + 1, (kind, name, near, far)


if __name__ == "__main__":
    check_mirrored_line()
    check_misnamed_runs()
    check_time_by_distance()
