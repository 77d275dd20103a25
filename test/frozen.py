#!/usr/bin/env python3
"""Sends signals to the built program while its terminal takes no output, and checks its files."""
import concurrent.futures, contextlib, fcntl, itertools, json, os, pathlib, pty, resource, select
import signal, struct, subprocess, tempfile, termios, time

SIGNALS = [signal.SIGTERM, signal.SIGHUP, signal.SIGINT, signal.SIGQUIT]
END_OF_FRAME = b"\x1b[?2026l"
LEAVE_SCREEN = b"\x1b[?1049l"


class Run:
    """The program on a terminal of its own, in a folder of its own."""

    def __init__(self):
        self.folder = pathlib.Path(tempfile.mkdtemp(dir="."))
        self.ours, self.theirs = pty.openpty()
        fcntl.ioctl(self.theirs, termios.TIOCSWINSZ, struct.pack("HHHH", 24, 80, 0, 0))
        streams = dict.fromkeys(["stdin", "stdout", "stderr"], self.theirs)
        self.child = subprocess.Popen([os.environ["PROGRAM"]], cwd=self.folder, start_new_session=True, **streams)

    def close(self):
        self.child.kill()
        self.child.wait()

    def press(self, keys, text):
        """Waits for the whole of a frame that has the text."""
        os.write(self.ours, keys.encode())
        self.wait_for(text.encode(), END_OF_FRAME)

    def wait_for(self, first, second):
        drawn = b""
        while second not in drawn.partition(first)[2]:
            assert select.select([self.ours], [], [], 60)[0], f"it never showed {first} and then {second}"
            drawn += os.read(self.ours, 1 << 16)

    def leave_working(self):
        pass

    def suspend_output(self):
        termios.tcflow(self.theirs, termios.TCOOFF)

    def press_unseen(self, key):
        """Nothing shows that the key has had its effect, so this allows it some time."""
        os.write(self.ours, key.encode())
        time.sleep(3)

    def fill_output(self):
        """Presses Tab, and reads nothing that it draws, until the program stops taking keys."""
        deadline = time.time() + 60
        while self.unread_keys() < 50:
            assert time.time() < deadline, "its output never filled"
            os.write(self.ours, b"\t")
            time.sleep(0.02)

    def unread_keys(self):
        return struct.unpack("i", fcntl.ioctl(self.theirs, termios.FIONREAD, bytes(4)))[0]

    def tables(self):
        return {file.name: json.loads(file.read_text()) for file in self.folder.glob("*.json")}


def check(freeze, sent, changes, last_key=""):
    """There's one copy of the table if it has changed, none if it hasn't, and the saved one is as it was."""
    with contextlib.closing(Run()) as run:
        run.press("", "Cycle 69,000 ms")
        run.press("s", "Saved moves.json")
        expected = run.tables()
        run.press("\t", "[Chambers]")
        if changes:
            run.press(" ", "Etch is out of service")
        if changes != (last_key == " "):
            expected["moves.unsaved-1.json"] = run.tables()["moves.json"]
            expected["moves.unsaved-1.json"]["chambers"][0]["out_of_service"] = True
        freeze(run)
        if last_key:
            run.press_unseen(last_key)
        run.child.send_signal(sent)
        assert run.child.wait(15) == -sent
        assert run.tables() == expected, f"it left {sorted(run.tables())}"
        if changes and freeze == Run.leave_working:
            run.wait_for(LEAVE_SCREEN, b"the unsaved changes are in ./moves.unsaved-1.json")


# The program would inherit a signal that's ignored here, and SIGQUIT could leave a core file.
for each in SIGNALS:
    signal.signal(each, signal.SIG_DFL)
resource.setrlimit(resource.RLIMIT_CORE, (0, 0))

cases = list(itertools.product([Run.leave_working, Run.suspend_output, Run.fill_output], SIGNALS, [True, False]))

# Each of these keys leaves the program stuck in a different write: a frame, a search, the redrawing
# for Ctrl-L, suspending for Ctrl-Z, and leaving for Ctrl-C. Space changes the table unseen.
for key, sent in zip(["\t", "q", "o", "\x0c", "\x1a", "\x03\x03", " "], itertools.cycle(SIGNALS)):
    cases.append((Run.suspend_output, sent, True, key))
cases.append((Run.suspend_output, signal.SIGTERM, False, " "))

# Each case spends seconds waiting for the program to give up on its terminal.
with concurrent.futures.ThreadPoolExecutor(len(cases)) as pool:
    checks = [pool.submit(check, *case) for case in cases]
failures = [(case, done.exception()) for case, done in zip(cases, checks) if done.exception()]
for (freeze, *rest), error in failures:
    print(freeze.__name__, *map(repr, rest), repr(error))
assert not failures, f"{len(failures)} of {len(cases)} cases failed"
