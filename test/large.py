#!/usr/bin/env python3
"""Runs the built program on a table far larger than a real tool's, and checks what it exports."""
import csv, fcntl, json, os, pty, random, select, struct, subprocess, termios, time

CHAMBERS, WAFERS = 49, 40  # That makes 2,000 moves.
NAMES = ["In"] + [f"PM{n}" for n in range(1, CHAMBERS + 1)] + ["Out"]


def table(max_wait):
    rng = random.Random(1)
    backward = [{"from": a, "to": b} for a, b in reversed(list(zip(NAMES, NAMES[1:])))]
    return {
        "chambers": [
            {"name": name, "step": step, "process_ms": rng.randrange(900_000_000, 10**9), "max_wait_ms": max_wait}
            for step, name in enumerate(NAMES[1:-1], 1)
        ],
        "moves": backward * WAFERS,
        "travel": [{"from": a, "to": b, "ms": rng.randrange(1, 10**6)} for a in NAMES for b in NAMES if a != b],
        "pick_ms": 700,
        "place_ms": 900,
    }


def run(plan, steps):
    """Types each step's keys, and waits for its text to be drawn."""
    with open("large.json", "w") as file:
        json.dump(plan, file)
    ours, theirs = pty.openpty()
    fcntl.ioctl(theirs, termios.TIOCSWINSZ, struct.pack("HHHH", 40, 160, 0, 0))
    child = subprocess.Popen([os.environ["PROGRAM"], "large.json"], stdin=theirs, stdout=theirs)
    try:
        for keys, text in steps:
            began, drawn = time.time(), b""
            os.write(ours, keys)
            while text not in drawn:
                assert select.select([ours], [], [], 60)[0], f"it never showed {text}"
                drawn += os.read(ours, 1 << 16)
            print(f"{text.decode()}: {time.time() - began:.2f} s")
        os.write(ours, b"q")
        assert child.wait(10) == 0
    finally:
        child.kill()


def replay(plan):
    """Plays the exported rows for two cycles, and checks each rule against the table."""
    with open("large.cycle.csv") as file:
        rows = list(csv.DictReader(file))[1:]
    assert [{"from": row["from"], "to": row["to"]} for row in rows] == plan["moves"]
    travel = {(trip["from"], trip["to"]): trip["ms"] for trip in plan["travel"]}
    chambers = {chamber["name"]: chamber for chamber in plan["chambers"]}
    now, at, ready = 0, rows[-1]["to"], {}
    for lap in range(2):
        for row in rows:
            now += travel.get((at, row["from"]), 0) + int(row["arm_wait_ms"])
            assert int(row["arm_wait_ms"]) >= 0 and now == lap * int(row["cycle_ms"]) + int(row["pick_ms"])
            if row["from"] in ready or (lap == 1 and row["from"] != "In"):
                waited = now - ready.pop(row["from"])
                assert 0 <= waited == int(row["wafer_wait_ms"]) <= chambers[row["from"]]["max_wait_ms"]
            at = row["to"]
            now += plan["pick_ms"] + travel[row["from"], at] + plan["place_ms"]
            if at in chambers:
                assert at not in ready
                ready[at] = now + chambers[at]["process_ms"]


loose = table(95_000_000)
run(loose, [(b"", b"no wafer waits too long"), (b"\x1b[Fx", b"Exported")])
replay(loose)
os.remove("large.cycle.csv")

# With this many chambers, the arm has too little idle time to keep limits of 0.
run(table(0), [(b"", b"no timing of these moves"), (b"x", b"Not exported")])
assert not os.path.exists("large.cycle.csv")

# Each edit of a late table spares its wafers again, one move at a time.
run(table(0), [(b"", b"no timing of these moves"), (b"\tlll1s\r", b"(changed)"), (b"s", b"Saved")])
