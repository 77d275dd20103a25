#!/usr/bin/env python3
"""Sends signals to the built program, on a working terminal or a frozen one, and checks its files."""
import concurrent.futures, fcntl, itertools, json, pathlib, resource, signal, struct, tempfile, termios, time
from driver import Run

SIGNALS = [signal.SIGTERM, signal.SIGHUP, signal.SIGINT, signal.SIGQUIT]
LEAVE_SCREEN = "\x1b[?1049l"


def leave_working(run):
    pass


def suspend_output(run):
    termios.tcflow(run.theirs, termios.TCOOFF)


def fill_output(run):
    """Presses Tab, and reads nothing that it draws, until the program stops taking keys."""
    deadline = time.time() + 60
    while unread_keys(run) < 50:
        assert time.time() < deadline, "its output never filled"
        run.type("\t")
        time.sleep(0.02)


def unread_keys(run):
    return struct.unpack("i", fcntl.ioctl(run.theirs, termios.FIONREAD, bytes(4)))[0]


def press_unseen(run, key):
    """Nothing shows that the key has had its effect, so this allows it some time."""
    run.type(key)
    time.sleep(3)


def reads_lines(run):
    """Whether the terminal is as a shell would want it, with echo, line editing and Ctrl-C."""
    local_modes = termios.tcgetattr(run.theirs)[3]
    return all(local_modes & mode for mode in [termios.ECHO, termios.ICANON, termios.ISIG])


def tables_in(folder):
    return {file.name: json.loads(file.read_text()) for file in folder.glob("*.json")}


def check(freeze, sent, changes, last_key="", starts_ignored=False):
    """There's one copy of the table if it has changed, none if it hasn't, and the saved one is as it was."""
    folder = pathlib.Path(tempfile.mkdtemp(dir="."))
    with Run(folder=folder, ignored_signal=sent if starts_ignored else None) as run:
        run.press("", "Cycle 69,000 ms")
        run.press("s", "Saved moves.json")
        expected = tables_in(folder)
        run.press("\t", "[Chambers]")
        if changes:
            run.press(" ", "Etch is out of service")
        if changes != (last_key == " "):
            expected["moves.unsaved-1.json"] = tables_in(folder)["moves.json"]
            expected["moves.unsaved-1.json"]["chambers"][0]["out_of_service"] = True
        freeze(run)
        if last_key:
            press_unseen(run, last_key)
        run.child.send_signal(sent)
        status = run.child.wait(15)
        # If the signal was ignored, the runtime sometimes exits with the code that a shell shows for it.
        assert status == -sent or (starts_ignored and status == 128 + sent), f"it ended with {status}"
        assert tables_in(folder) == expected, f"it left {sorted(tables_in(folder))}"
        if changes and freeze == leave_working:
            run.wait_for(LEAVE_SCREEN, "the unsaved changes are in ./moves.unsaved-1.json")
            assert reads_lines(run), "it left the terminal raw"


# The program would inherit a signal that's ignored here, and SIGQUIT could leave a core file.
for each in SIGNALS:
    signal.signal(each, signal.SIG_DFL)
resource.setrlimit(resource.RLIMIT_CORE, (0, 0))

cases = [
    dict(freeze=freeze, sent=sent, changes=changes)
    for freeze, sent, changes in itertools.product([leave_working, suspend_output, fill_output], SIGNALS, [True, False])
]

# Each of these keys leaves the program stuck in a different write: a frame, a search, the redrawing
# for Ctrl-L, suspending for Ctrl-Z, and leaving for Ctrl-C. Space changes the table unseen.
for key, sent in zip(["\t", "q", "o", "\x0c", "\x1a", "\x03\x03", " "], itertools.cycle(SIGNALS)):
    cases.append(dict(freeze=suspend_output, sent=sent, changes=True, last_key=key))
cases.append(dict(freeze=suspend_output, sent=signal.SIGTERM, changes=False, last_key=" "))

# A script's `&` starts the program with these two ignored. They still end it.
for sent in [signal.SIGINT, signal.SIGQUIT]:
    cases.append(dict(freeze=leave_working, sent=sent, changes=True, starts_ignored=True))

# Each case spends seconds waiting for the program to give up on its terminal.
with concurrent.futures.ThreadPoolExecutor(len(cases)) as pool:
    checks = [pool.submit(check, **case) for case in cases]
failures = [(case, done.exception()) for case, done in zip(cases, checks) if done.exception()]
for case, error in failures:
    print(case, repr(error))
assert not failures, f"{len(failures)} of {len(cases)} cases failed"
