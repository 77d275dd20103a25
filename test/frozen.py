#!/usr/bin/env python3
"""Sends signals to the built program while its terminal takes no output, and checks its files."""
import concurrent.futures, contextlib, fcntl, json, os, pathlib, pty, resource, select, signal
import struct, subprocess, tempfile, termios, time

SIGNALS = [signal.SIGTERM, signal.SIGHUP, signal.SIGINT, signal.SIGQUIT]


class Run:
    """The program on a terminal of its own, in a folder of its own."""

    def __init__(self):
        self.folder = pathlib.Path(tempfile.mkdtemp(dir="."))
        self.ours, self.theirs = pty.openpty()
        fcntl.ioctl(self.theirs, termios.TIOCSWINSZ, struct.pack("HHHH", 24, 80, 0, 0))
        streams = dict.fromkeys(["stdin", "stdout", "stderr"], self.theirs)
        self.child = subprocess.Popen([os.environ["PROGRAM"]], cwd=self.folder, start_new_session=True, **streams)

    def close(self):
        self.child.kill()
        self.child.wait()

    def press(self, keys, text):
        os.write(self.ours, keys.encode())
        drawn = b""
        while text.encode() not in drawn:
            assert select.select([self.ours], [], [], 60)[0], f"it never showed {text}"
            drawn += os.read(self.ours, 1 << 16)

    def suspend_output(self):
        termios.tcflow(self.theirs, termios.TCOOFF)

    def fill_output(self):
        """Presses Tab, and reads nothing that it draws, until the program stops taking keys."""
        deadline = time.time() + 60
        while self.unread_keys() < 50:
            assert time.time() < deadline, "its output never filled"
            os.write(self.ours, b"\t")
            time.sleep(0.02)

    def unread_keys(self):
        return struct.unpack("i", fcntl.ioctl(self.theirs, termios.FIONREAD, bytes(4)))[0]

    def tables(self):
        return {file.name: json.loads(file.read_text()) for file in self.folder.glob("*.json")}


def check(freeze, sent, changes):
    with contextlib.closing(Run()) as run:
        run.press("", "Cycle 69,000 ms")
        run.press("s", "Saved moves.json")
        expected = run.tables()
        if changes:
            run.press("\t ", "Etch is out of service")
            expected["moves.unsaved-1.json"] = run.tables()["moves.json"]
            expected["moves.unsaved-1.json"]["chambers"][0]["out_of_service"] = True
        freeze(run)
        run.child.send_signal(sent)
        assert run.child.wait(15) == -sent
        assert run.tables() == expected, f"it left {sorted(run.tables())}"


# The program would inherit a signal that's ignored here, and SIGQUIT could leave a core file.
for each in SIGNALS:
    signal.signal(each, signal.SIG_DFL)
resource.setrlimit(resource.RLIMIT_CORE, (0, 0))

cases = [(Run.suspend_output, signal.SIGTERM, changes) for changes in [True, False]]
cases += [(Run.fill_output, sent, True) for sent in SIGNALS[1:]]

# Each case spends seconds waiting for the program to give up on its terminal.
with concurrent.futures.ThreadPoolExecutor(len(cases)) as pool:
    checks = [pool.submit(check, *case) for case in cases]
failures = [(case, done.exception()) for case, done in zip(cases, checks) if done.exception()]
for (freeze, *rest), error in failures:
    print(freeze.__name__, *map(repr, rest), repr(error))
assert not failures, f"{len(failures)} of {len(cases)} cases failed"
