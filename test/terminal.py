"""Runs the built program, $PROGRAM, on a pseudo-terminal, for the scripts beside this file."""
import fcntl
import os
import pty
import re
import select
import struct
import subprocess
import termios
import time


class Monitor:
    def __init__(self, *arguments, columns=100, rows=30):
        self.keyboard, terminal = pty.openpty()
        fcntl.ioctl(terminal, termios.TIOCSWINSZ, struct.pack("4H", rows, columns, 0, 0))
        self.program = subprocess.Popen(
            [os.environ["PROGRAM"], *arguments], stdin=terminal, stdout=terminal
        )
        os.close(terminal)

    def __enter__(self):
        return self

    def __exit__(self, *_):
        self.program.kill()
        self.program.wait()

    def press(self, keys):
        os.write(self.keyboard, keys.encode())

    def wait_for(self, pattern, seconds=30):
        deadline = time.monotonic() + seconds
        while not re.search(pattern, text := self.redraw()):
            assert time.monotonic() < deadline, f"it didn't show {pattern!r}, but {text!r}"

    def redraw(self):
        """Returns the text that's drawn after Ctrl-L, which asks for every cell to be sent again."""
        self.press("\x0c")
        drawn, until = b"", time.monotonic() + 0.3
        while select.select([self.keyboard], [], [], max(0, until - time.monotonic()))[0]:
            drawn += os.read(self.keyboard, 1 << 16)
        return re.sub(r"(\x1b\[[0-9;?]*[a-zA-Z]|\s)+", " ", drawn.decode(errors="replace"))

    def quit(self):
        self.press("q")
        try:
            while os.read(self.keyboard, 1 << 16):
                pass
        except OSError:
            pass  # On Linux, this is how a read says that the program has closed the terminal.
        assert self.program.wait() == 0
