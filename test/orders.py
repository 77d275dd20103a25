#!/usr/bin/env python3
"""Has the built program search the largest tools, and stops it in the middle of a search."""
import contextlib, json, random, resource, signal
from driver import Run


def tool(counts, max_wait, down=0):
    """It has so many chambers at each step, `down` more that are out of service, and no moves."""
    rng = random.Random(1)
    chambers = [
        {"name": f"S{step}.{n}", "step": step, "process_ms": 40_000 * count + rng.randrange(9_000), "max_wait_ms": max_wait}
        for step, count in enumerate(counts, 1)
        for n in range(count)
    ]
    chambers += [{"name": f"D{n}", "step": 1, "process_ms": 1, "out_of_service": True} for n in range(down)]
    names = ["In"] + [chamber["name"] for chamber in chambers] + ["Out"]
    travel = [{"from": a, "to": b, "ms": rng.randrange(500, 2_500)} for a in names for b in names if a != b]
    return {"chambers": chambers, "moves": [], "travel": travel, "pick_ms": 700, "place_ms": 900}


@contextlib.contextmanager
def opened(plan):
    with open("tool.json", "w") as file:
        json.dump(plan, file)
    with Run("tool.json") as run:
        run.press("", "There are no moves yet")
        yield run


def processor_seconds():
    return sum(resource.getrusage(resource.RUSAGE_CHILDREN)[:2])


# These have six chambers, the longest cycle, and the most moves in all their orders together.
# Chambers that are down count toward no limit, so the last has many of those too.
SLOWEST = [3, 1, 2, 1, 1, 2, 1, 1]
for counts, down, seconds in [([1] * 6, 0, 0.5), ([3, 4, 5], 0, 10), (SLOWEST, 0, 10), (SLOWEST, 40, 10)]:
    began = processor_seconds()
    with opened(tool(counts, 60_000, down)) as run:
        run.press("o", "Searching…", "Best orders")
        run.press("\r", "no wafer waits too long")
    spent = processor_seconds() - began
    print(f"{counts}, {down} down: {spent:.2f} s")
    assert spent < seconds

with opened(tool(SLOWEST, None)) as run:
    run.type("\tll7\ro")  # Sets the first chamber's process time, and searches.
    run.wait_for("Searching…")
    run.child.send_signal(signal.SIGTERM)
    assert run.child.wait(10) == -signal.SIGTERM
with open("tool.unsaved-1.json") as file:
    assert json.load(file)["chambers"][0]["process_ms"] == 7
