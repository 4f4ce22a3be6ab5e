"""Runs the built program, $PROGRAM, on a pseudo-terminal, for the scripts beside this file."""
import fcntl
import os
import pty
import select
import struct
import subprocess
import termios
import time


class Monitor:
    def __init__(self, *paths):
        self.keyboard, terminal = pty.openpty()
        fcntl.ioctl(terminal, termios.TIOCSWINSZ, struct.pack("4H", 30, 100, 0, 0))
        self.program = subprocess.Popen(
            [os.environ["PROGRAM"], *paths], stdin=terminal, stdout=terminal
        )
        os.close(terminal)

    def __enter__(self):
        return self

    def __exit__(self, *_):
        self.program.kill()
        self.program.wait()

    def press(self, keys):
        os.write(self.keyboard, keys.encode())

    def wait_for(self, text, seconds=30):
        drawn = b""
        deadline = time.monotonic() + seconds
        while text.encode() not in drawn:
            assert time.monotonic() < deadline, f"it didn't show {text!r}, but {drawn[-6000:]!r}"
            if select.select([self.keyboard], [], [], 0.2)[0]:
                drawn += os.read(self.keyboard, 1 << 16)
            else:
                # The program only sends the cells that change, unless Ctrl-L asks for them all.
                self.press("\x0c")

    def quit(self):
        self.press("q")
        try:
            while os.read(self.keyboard, 1 << 16):
                pass
        except OSError:
            pass  # On Linux, this is how a read says that the program has closed the terminal.
        assert self.program.wait() == 0
