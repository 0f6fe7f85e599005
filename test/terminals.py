"""Runs the built program, $PROGRAM, on a pseudo-terminal, for the scripts in this folder."""
import fcntl
import os
import pty
import select
import signal
import struct
import subprocess
import termios
import time

PATIENCE = 20  # seconds
SIGNALS = [signal.SIGTERM, signal.SIGHUP, signal.SIGINT, signal.SIGQUIT]


def prepare_child():
    fcntl.ioctl(0, termios.TIOCSCTTY, 0)
    for number in SIGNALS:  # Whatever started this script may be ignoring some.
        signal.signal(number, signal.SIG_DFL)


class Window:
    """The program, with a terminal of its own."""

    def __init__(self, folder, columns=80, rows=24):
        self.keyboard, terminal = pty.openpty()
        fcntl.ioctl(terminal, termios.TIOCSWINSZ, struct.pack("4H", rows, columns, 0, 0))
        self.program = subprocess.Popen(
            [os.environ["PROGRAM"], folder],
            stdin=terminal,
            stdout=terminal,
            stderr=terminal,
            start_new_session=True,
            preexec_fn=prepare_child,
        )
        self.name = os.ttyname(terminal)
        os.close(terminal)

    def __enter__(self):
        return self

    def __exit__(self, *_):
        self.program.kill()

    def press(self, keys, until):
        """Reads the program's output until that has the text, and returns it."""
        os.write(self.keyboard, keys.encode())
        output, deadline = b"", time.monotonic() + PATIENCE
        while until.encode() not in output:
            assert time.monotonic() < deadline, f"it didn't show {until}, but {output}"
            if select.select([self.keyboard], [], [], 0.1)[0]:
                output += os.read(self.keyboard, 65536)
        return output.decode(errors="replace")

    def press_to_end(self, keys):
        """Reads the program's output until it closes the terminal, and returns it."""
        os.write(self.keyboard, keys.encode())
        output = b""
        try:
            while more := os.read(self.keyboard, 65536):
                output += more
        except OSError:
            pass  # On Linux, this is how a read says that the program has closed the terminal.
        return output.decode(errors="replace")

    def press_blind(self, keys):
        """Reads nothing, and gives the program a second."""
        os.write(self.keyboard, keys.encode())
        time.sleep(1)

    def stall(self):
        """The terminal takes no more output, as when a connection has stalled."""
        termios.tcflow(os.open(self.name, os.O_RDWR | os.O_NOCTTY), termios.TCOOFF)

    def resume(self):
        termios.tcflow(os.open(self.name, os.O_RDWR | os.O_NOCTTY), termios.TCOON)

    def end_by(self, number):
        self.program.send_signal(number)
        assert self.exit_code() == -number

    def exit_code(self):
        return self.program.wait(PATIENCE)
