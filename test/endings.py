#!/usr/bin/env python3
"""Ends the built program, $PROGRAM, in ways that only a real terminal and a real disk can show."""
import fcntl
import json
import os
import pty
import select
import signal
import struct
import subprocess
import tempfile
import termios
import time
from pathlib import Path

PATIENCE = 20  # seconds
EMPTY_PLAN = '{"boxes": [], "anchors": []}'


class Window:
    """The program, with a terminal of its own."""

    def __init__(self, folder):
        self.keyboard, terminal = pty.openpty()
        fcntl.ioctl(terminal, termios.TIOCSWINSZ, struct.pack("4H", 24, 80, 0, 0))
        self.program = subprocess.Popen(
            [os.environ["PROGRAM"], folder],
            stdin=terminal,
            stdout=terminal,
            stderr=terminal,
            start_new_session=True,
            preexec_fn=lambda: fcntl.ioctl(0, termios.TIOCSCTTY, 0),
        )
        os.close(terminal)

    def __enter__(self):
        return self

    def __exit__(self, *_):
        self.program.kill()

    def press(self, keys, until):
        """Reads the program's output until that has the text, and returns it."""
        os.write(self.keyboard, keys.encode())
        output, deadline = b"", time.monotonic() + PATIENCE
        while until.encode() not in output:
            assert time.monotonic() < deadline, f"it didn't show {until}, but {output}"
            if select.select([self.keyboard], [], [], 0.1)[0]:
                output += os.read(self.keyboard, 65536)
        return output.decode(errors="replace")

    def exit_code(self):
        return self.program.wait(PATIENCE)


def new_folder():
    folder = Path(tempfile.mkdtemp(dir="."))
    (folder / "plan.json").write_text(EMPTY_PLAN)
    return folder


def anchors_in(file):
    return len(json.loads(file.read_text())["anchors"])


def check_closed_terminal():
    folder = new_folder()
    with Window(folder) as window:
        window.press("", until="Nothing selected")
        (folder / "plan.json").write_text("theirs")
        window.press("a", until="Not saved")
        os.close(window.keyboard)
        assert window.exit_code() == -signal.SIGHUP
    assert (folder / "plan.json").read_text() == "theirs"
    assert anchors_in(folder / "unsaved-1.json") == 1


check_closed_terminal()
