#!/usr/bin/env python3
"""Checks how the built program, $PROGRAM, ends with a real terminal, named pipes and links."""
import fcntl
import json
import os
import pty
import select
import signal
import struct
import subprocess
import tempfile
import termios
import time
from pathlib import Path

PATIENCE = 20  # seconds
SCREEN_CLOSED = "\x1b[?1049l"
EMPTY_PLAN = '{"boxes": [], "anchors": []}'


class Window:
    """The program, with a terminal of its own."""

    def __init__(self, folder):
        self.keyboard, terminal = pty.openpty()
        fcntl.ioctl(terminal, termios.TIOCSWINSZ, struct.pack("4H", 24, 80, 0, 0))
        self.program = subprocess.Popen(
            [os.environ["PROGRAM"], folder],
            stdin=terminal,
            stdout=terminal,
            stderr=terminal,
            start_new_session=True,
            preexec_fn=lambda: fcntl.ioctl(0, termios.TIOCSCTTY, 0),
        )
        self.name = os.ttyname(terminal)
        os.close(terminal)

    def __enter__(self):
        return self

    def __exit__(self, *_):
        self.program.kill()

    def press(self, keys, until):
        """Reads the program's output until that has the text, and returns it."""
        os.write(self.keyboard, keys.encode())
        output, deadline = b"", time.monotonic() + PATIENCE
        while until.encode() not in output:
            assert time.monotonic() < deadline, f"it didn't show {until}, but {output}"
            if select.select([self.keyboard], [], [], 0.1)[0]:
                output += os.read(self.keyboard, 65536)
        return output.decode(errors="replace")

    def exit_code(self):
        return self.program.wait(PATIENCE)


def new_folder():
    folder = Path(tempfile.mkdtemp(dir="."))
    (folder / "plan.json").write_text(EMPTY_PLAN)
    return folder


def anchors_in(file):
    return len(json.loads(file.read_text())["anchors"])


def close_terminal(window):
    os.close(window.keyboard)
    return [-signal.SIGHUP]


def quit_and_close_terminal(window):
    window.press("q", until=SCREEN_CLOSED)
    os.close(window.keyboard)
    return [1, -signal.SIGHUP]  # It may or may not have ended by now.


def interrupt_twice(window):
    window.press("\x03", until=SCREEN_CLOSED)
    window.program.send_signal(signal.SIGINT)
    return [1, -signal.SIGINT]


def terminate_with_output_stopped(window):
    """The terminal takes no more output, as when a connection has stalled."""
    termios.tcflow(os.open(window.name, os.O_RDWR | os.O_NOCTTY), termios.TCOOFF)
    os.write(window.keyboard, b"?")
    time.sleep(0.5)
    window.program.terminate()
    return [-signal.SIGTERM]


def check_plan_is_kept(end):
    """`end` ends the program while saves are failing, and returns the exit codes it may have."""
    folder = new_folder()
    with Window(folder) as window:
        window.press("", until="Nothing selected")
        (folder / "plan.json").write_text("theirs")
        window.press("a", until="Not saved")
        exit_codes = end(window)
        assert window.exit_code() in exit_codes, end.__name__
    assert sorted(os.listdir(folder)) == ["plan.json", "unsaved-1.json"], end.__name__
    assert (folder / "plan.json").read_text() == "theirs"
    assert anchors_in(folder / "unsaved-1.json") == 1


def put_pipe_in(folder):
    (folder / "plan.json").unlink()
    os.mkfifo(folder / "plan.json")


def check_pipe_at_start():
    folder = new_folder()
    put_pipe_in(folder)
    with Window(folder) as window:
        window.press("", until="plan.json")
        assert window.exit_code() == 1
    assert (folder / "plan.json").is_fifo() and os.listdir(folder) == ["plan.json"]


def check_pipe_while_open():
    folder = new_folder()
    with Window(folder) as window:
        window.press("", until="Nothing selected")
        put_pipe_in(folder)
        window.press("a", until="Not saved")
        window.press("aq", until="unsaved-1.json")
        assert window.exit_code() == 1
    assert (folder / "plan.json").is_fifo() and anchors_in(folder / "unsaved-1.json") == 2


def check_link_to_file():
    folder = new_folder()
    (folder / "plan.json").rename(folder / "real.json")
    (folder / "plan.json").symlink_to("real.json")
    with Window(folder) as window:
        window.press("", until="Nothing selected")
        window.press("aq", until=SCREEN_CLOSED)
        assert window.exit_code() == 0
    assert (folder / "plan.json").is_symlink() and anchors_in(folder / "real.json") == 1


check_plan_is_kept(close_terminal)
check_plan_is_kept(quit_and_close_terminal)
check_plan_is_kept(interrupt_twice)
check_plan_is_kept(terminate_with_output_stopped)
check_pipe_at_start()
check_pipe_while_open()
check_link_to_file()
