#!/usr/bin/env python3
"""Runs the built program on a table far larger than a real tool's, and checks what it exports."""
import csv, json, os, random, time
from driver import Run

CHAMBERS, WAFERS = 49, 40  # That makes 2,000 moves.
NAMES = ["In"] + [f"PM{n}" for n in range(1, CHAMBERS + 1)] + ["Out"]


def table(max_wait):
    rng = random.Random(1)
    backward = [{"from": a, "to": b} for a, b in reversed(list(zip(NAMES, NAMES[1:])))]
    return {
        "chambers": [
            {"name": name, "step": step, "process_ms": rng.randrange(900_000_000, 10**9), "max_wait_ms": max_wait}
            for step, name in enumerate(NAMES[1:-1], 1)
        ],
        "moves": backward * WAFERS,
        "travel": [{"from": a, "to": b, "ms": rng.randrange(1, 10**6)} for a in NAMES for b in NAMES if a != b],
        "pick_ms": 700,
        "place_ms": 900,
    }


def work_on(plan, steps):
    """Types each step's keys, and waits for its text to be drawn."""
    with open("large.json", "w") as file:
        json.dump(plan, file)
    with Run("large.json", columns=160, rows=40) as run:
        for keys, text in steps:
            began = time.time()
            run.press(keys, text)
            print(f"{text}: {time.time() - began:.2f} s")
        run.type("q")
        assert run.child.wait(10) == 0


def replay(plan):
    """Plays the exported rows for two cycles, and checks each rule against the table."""
    with open("large.cycle.csv") as file:
        rows = list(csv.DictReader(file))[1:]
    assert [{"from": row["from"], "to": row["to"]} for row in rows] == plan["moves"]
    travel = {(trip["from"], trip["to"]): trip["ms"] for trip in plan["travel"]}
    chambers = {chamber["name"]: chamber for chamber in plan["chambers"]}
    now, at, ready = 0, rows[-1]["to"], {}
    for lap in range(2):
        for row in rows:
            now += travel.get((at, row["from"]), 0) + int(row["arm_wait_ms"])
            assert int(row["arm_wait_ms"]) >= 0 and now == lap * int(row["cycle_ms"]) + int(row["pick_ms"])
            if row["from"] in ready or (lap == 1 and row["from"] != "In"):
                waited = now - ready.pop(row["from"])
                assert 0 <= waited == int(row["wafer_wait_ms"]) <= chambers[row["from"]]["max_wait_ms"]
            at = row["to"]
            now += plan["pick_ms"] + travel[row["from"], at] + plan["place_ms"]
            if at in chambers:
                assert at not in ready
                ready[at] = now + chambers[at]["process_ms"]


loose = table(95_000_000)
work_on(loose, [("", "no wafer waits too long"), ("\x1b[Fx", "Exported")])
replay(loose)
os.remove("large.cycle.csv")

# With this many chambers, the arm has too little idle time to keep limits of 0.
work_on(table(0), [("", "no timing of these moves"), ("x", "Not exported")])
assert not os.path.exists("large.cycle.csv")

# Each edit of a late table spares its wafers again, one move at a time.
work_on(table(0), [("", "no timing of these moves"), ("\tlll1s\r", "(changed)"), ("s", "Saved")])
