#!/usr/bin/env python3
"""Checks how the built program, $PROGRAM, ends with a real terminal, named pipes and links."""
import json
import multiprocessing
import os
import signal
import tempfile
import termios
import time
from pathlib import Path

from terminals import SIGNALS, Window

SCREEN_CLOSED = "\x1b[?1049l"
EMPTY_PLAN = '{"boxes": [], "anchors": []}'
EXAMPLE = (Path(__file__).parent.parent / "example/plan.json").read_text()
CTRL_C, CTRL_L, CTRL_Z = "\x03", "\x0c", "\x1a"


def new_folder(plan=EMPTY_PLAN):
    folder = Path(tempfile.mkdtemp(dir="."))
    (folder / "plan.json").write_text(plan)
    return folder


def anchors_in(file):
    return len(json.loads(file.read_text())["anchors"])


def block_saves(window, folder):
    window.press("", until="6 anchors")
    (folder / "plan.json").write_text(EXAMPLE + " ")


def check_plan_is_kept(end, *arguments):
    """Adds A7 while saves are failing. `end` then ends the program, and checks how it exits.

    If `end` reads what's printed after the screen closes, it returns that.
    """
    folder = new_folder(EXAMPLE)
    with Window(folder) as window:
        block_saves(window, folder)
        window.press("g300\ra", until="Not saved")
        time.sleep(1)
        last_words = end(window, *arguments)
    assert sorted(os.listdir(folder)) == ["plan.json", "unsaved-1.json"], os.listdir(folder)
    assert (folder / "plan.json").read_text() == EXAMPLE + " "

    kept = (folder / "unsaved-1.json").read_text()
    *others, a7 = json.loads(kept)["anchors"]
    assert others == json.loads(EXAMPLE)["anchors"] and a7["number"] == 7
    assert last_words is None or kept in last_words.replace("\r", "")


def close_terminal(window):
    os.close(window.keyboard)
    assert window.exit_code() == -signal.SIGHUP


def quit_and_close_terminal(window):
    window.press("q", until=SCREEN_CLOSED)
    os.close(window.keyboard)
    assert window.exit_code() in [1, -signal.SIGHUP]  # It may or may not have ended by now.


def interrupt_twice(window):
    window.press(CTRL_C, until=SCREEN_CLOSED)
    window.program.send_signal(signal.SIGINT)
    assert window.exit_code() in [1, -signal.SIGINT]


def stall_and_press(window, keys, number):
    window.stall()
    window.press_blind(keys)
    window.end_by(number)


def stall_in_move(window):
    window.press("\t\t\t", until="Anchor A1")
    window.press("m\x1b[D", until="E 80  N 40")
    stall_and_press(window, CTRL_C, signal.SIGHUP)


def stall_and_continue(window):
    window.stall()
    window.program.send_signal(signal.SIGCONT)
    time.sleep(1)
    window.end_by(signal.SIGTERM)


def leave_output_unread(window):
    """Nobody reads the terminal, so its buffer fills in the middle of a frame."""
    for key in "+-" * 100:
        os.write(window.keyboard, key.encode())
        time.sleep(0.01)
    window.end_by(signal.SIGTERM)


def quit_in_stall_that_ends(window):
    window.stall()
    window.press_blind("q")
    window.resume()
    last_words = window.press("", until="kept as unsaved-1.json").split(SCREEN_CLOSED)[1]
    assert window.exit_code() == 1
    assert termios.tcgetattr(window.keyboard)[3] & termios.ICANON
    return last_words


def check_stalled_edit_and_quit():
    folder = new_folder(EXAMPLE)
    with Window(folder) as window:
        window.press("", until="6 anchors")
        window.press("g300\r", until="300")
        stall_and_press(window, "aq", signal.SIGTERM)
    assert os.listdir(folder) == ["plan.json"] and anchors_in(folder / "plan.json") == 7


def check_stall_with_no_edit():
    folder = new_folder(EXAMPLE)
    with Window(folder) as window:
        block_saves(window, folder)
        stall_and_press(window, "q", signal.SIGTERM)
    assert os.listdir(folder) == ["plan.json"]
    assert (folder / "plan.json").read_text() == EXAMPLE + " "


def put_pipe_in(folder):
    (folder / "plan.json").unlink()
    os.mkfifo(folder / "plan.json")


def check_pipe_at_start():
    folder = new_folder()
    put_pipe_in(folder)
    with Window(folder) as window:
        window.press("", until="plan.json")
        assert window.exit_code() == 1
    assert (folder / "plan.json").is_fifo() and os.listdir(folder) == ["plan.json"]


def check_pipe_while_open():
    folder = new_folder()
    with Window(folder) as window:
        window.press("", until="Nothing selected")
        put_pipe_in(folder)
        window.press("a", until="Not saved")
        window.press("aq", until="unsaved-1.json")
        assert window.exit_code() == 1
    assert (folder / "plan.json").is_fifo() and anchors_in(folder / "unsaved-1.json") == 2


def check_link_to_file():
    folder = new_folder()
    (folder / "plan.json").rename(folder / "real.json")
    (folder / "plan.json").symlink_to("real.json")
    with Window(folder) as window:
        window.press("", until="Nothing selected")
        window.press("aq", until=SCREEN_CLOSED)
        assert window.exit_code() == 0
    assert (folder / "plan.json").is_symlink() and anchors_in(folder / "real.json") == 1


def check_names_that_are_taken():
    folder = new_folder(EXAMPLE)
    (folder / "unsaved-1.json").mkdir()
    (folder / "unsaved-2.json").symlink_to("missing.json")
    with Window(folder) as window:
        block_saves(window, folder)
        window.press("g300\raq", until="kept as unsaved-3.json")
        assert window.exit_code() == 1
    assert sorted(os.listdir(folder)) == ["plan.json"] + [f"unsaved-{n}.json" for n in [1, 2, 3]]
    assert os.listdir(folder / "unsaved-1.json") == []
    assert os.readlink(folder / "unsaved-2.json") == "missing.json"
    assert anchors_in(folder / "unsaved-3.json") == 7


def check_side_by_side(*checks):
    """Each is a function and its arguments. On a stalled terminal, one takes over ten seconds."""
    with multiprocessing.get_context("fork").Pool(len(checks)) as pool:
        results = [pool.apply_async(check, arguments) for check, *arguments in checks]
        for result in results:
            result.wait()
    for (check, *arguments), result in zip(checks, results):
        if not result.successful():
            print("failed:", check.__name__, arguments)
    for result in results:
        result.get()


check_pipe_at_start()
check_pipe_while_open()
check_link_to_file()
check_names_that_are_taken()
check_side_by_side(
    (check_plan_is_kept, close_terminal),
    (check_plan_is_kept, quit_and_close_terminal),
    (check_plan_is_kept, interrupt_twice),
    *[(check_plan_is_kept, stall_and_press, key, n) for key in ["q", CTRL_C] for n in SIGNALS],
    *[(check_plan_is_kept, stall_and_press, key, signal.SIGTERM) for key in ["?", CTRL_L, CTRL_Z]],
    (check_plan_is_kept, stall_in_move),
    (check_plan_is_kept, stall_and_continue),
    (check_plan_is_kept, leave_output_unread),
    (check_plan_is_kept, quit_in_stall_that_ends),
    (check_stalled_edit_and_quit,),
    (check_stall_with_no_edit,),
)
