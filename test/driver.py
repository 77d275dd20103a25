"""Runs the built program, PROGRAM, on a terminal of its own, for the scripts beside this file."""
import fcntl, os, pty, select, struct, subprocess, termios

END_OF_FRAME = "\x1b[?2026l"


class Run:
    """One run of the program. Leaving its `with` block kills it, if it hasn't ended."""

    def __init__(self, *arguments, columns=80, rows=24, folder=".", ignored_signal=None):
        command = [os.environ["PROGRAM"], *arguments]
        if ignored_signal:
            command = ["sh", "-c", f'trap "" {int(ignored_signal)}; exec "$@"', "sh", *command]
        self.ours, self.theirs = pty.openpty()
        fcntl.ioctl(self.theirs, termios.TIOCSWINSZ, struct.pack("HHHH", rows, columns, 0, 0))
        streams = dict.fromkeys(["stdin", "stdout", "stderr"], self.theirs)
        self.child = subprocess.Popen(command, cwd=folder, start_new_session=True, **streams)

    def __enter__(self):
        return self

    def __exit__(self, *_):
        self.child.kill()
        self.child.wait()
        os.close(self.ours)
        os.close(self.theirs)

    def type(self, keys):
        os.write(self.ours, keys.encode())

    def wait_for(self, *texts):
        """Reads what the program writes, until that has had each of the texts in turn."""
        drawn = b""
        for text in texts:
            while text.encode() not in drawn:
                assert select.select([self.ours], [], [], 60)[0], f"it never showed {text!r}"
                drawn += os.read(self.ours, 1 << 16)
            drawn = drawn.partition(text.encode())[2]

    def press(self, keys, *texts):
        """Types the keys, and waits for the texts and for the rest of the frame that has the last."""
        self.type(keys)
        self.wait_for(*texts, END_OF_FRAME)
