"""Runs the built program, $PROGRAM, on a pseudo-terminal."""
import fcntl
import os
import pty
import select
import struct
import subprocess
import termios
import time


class Screen:
    def __init__(self, *arguments):
        self.keyboard, terminal = pty.openpty()
        fcntl.ioctl(terminal, termios.TIOCSWINSZ, struct.pack("4H", 24, 80, 0, 0))
        command = [os.environ["PROGRAM"], *arguments]
        self.program = subprocess.Popen(command, stdin=terminal, stdout=terminal)
        os.close(terminal)

    def __enter__(self):
        return self

    def __exit__(self, *_):
        self.program.kill()

    def press(self, keys):
        os.write(self.keyboard, keys.encode())

    def wait_for(self, word, seconds=20):
        deadline, output = time.monotonic() + seconds, b""
        while word.encode() not in output:
            assert time.monotonic() < deadline, f"it didn't show {word}, but {output[-3000:]}"
            if select.select([self.keyboard], [], [], 0.3)[0]:
                output += os.read(self.keyboard, 65536)
            elif output:
                self.press("\f")  # Only changed cells are sent, so ask for the whole screen.

    def quit(self):
        self.press("q")
        try:
            while os.read(self.keyboard, 65536):
                pass
        except OSError:
            pass  # On Linux, this is how a read says that the program has closed the terminal.
        assert self.program.wait() == 0
