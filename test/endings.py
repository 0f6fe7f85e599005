#!/usr/bin/env python3
"""Checks how the built program, $PROGRAM, ends with a real terminal, named pipes and links."""
import json
import multiprocessing
import os
import signal
import tempfile
import termios
import time
from pathlib import Path

from terminals import SIGNALS, Window

SCREEN_CLOSED = "\x1b[?1049l"
EMPTY_PLAN = '{"boxes": [], "anchors": []}'
EXAMPLE = (Path(__file__).parent.parent / "example/plan.json").read_text()
CTRL_C, CTRL_L, CTRL_Z = "\x03", "\x0c", "\x1a"


def new_folder(plan=EMPTY_PLAN):
    folder = Path(tempfile.mkdtemp(dir="."))
    (folder / "plan.json").write_text(plan)
    return folder


def anchors_in(file):
    return len(json.loads(file.read_text())["anchors"])


def close_terminal(window):
    os.close(window.keyboard)
    return [-signal.SIGHUP]


def quit_and_close_terminal(window):
    window.press("q", until=SCREEN_CLOSED)
    os.close(window.keyboard)
    return [1, -signal.SIGHUP]  # It may or may not have ended by now.


def interrupt_twice(window):
    window.press("\x03", until=SCREEN_CLOSED)
    window.program.send_signal(signal.SIGINT)
    return [1, -signal.SIGINT]


def terminate_with_output_stopped(window):
    window.stall()
    os.write(window.keyboard, b"?")
    time.sleep(0.5)
    window.program.terminate()
    return [-signal.SIGTERM]


def check_plan_is_kept(end):
    """`end` ends the program while saves are failing, and returns the exit codes it may have."""
    folder = new_folder()
    with Window(folder) as window:
        window.press("", until="Nothing selected")
        (folder / "plan.json").write_text("theirs")
        window.press("a", until="Not saved")
        exit_codes = end(window)
        assert window.exit_code() in exit_codes, end.__name__
    assert sorted(os.listdir(folder)) == ["plan.json", "unsaved-1.json"], end.__name__
    assert (folder / "plan.json").read_text() == "theirs"
    assert anchors_in(folder / "unsaved-1.json") == 1


def put_pipe_in(folder):
    (folder / "plan.json").unlink()
    os.mkfifo(folder / "plan.json")


def check_pipe_at_start():
    folder = new_folder()
    put_pipe_in(folder)
    with Window(folder) as window:
        window.press("", until="plan.json")
        assert window.exit_code() == 1
    assert (folder / "plan.json").is_fifo() and os.listdir(folder) == ["plan.json"]


def check_pipe_while_open():
    folder = new_folder()
    with Window(folder) as window:
        window.press("", until="Nothing selected")
        put_pipe_in(folder)
        window.press("a", until="Not saved")
        window.press("aq", until="unsaved-1.json")
        assert window.exit_code() == 1
    assert (folder / "plan.json").is_fifo() and anchors_in(folder / "unsaved-1.json") == 2


def check_link_to_file():
    folder = new_folder()
    (folder / "plan.json").rename(folder / "real.json")
    (folder / "plan.json").symlink_to("real.json")
    with Window(folder) as window:
        window.press("", until="Nothing selected")
        window.press("aq", until=SCREEN_CLOSED)
        assert window.exit_code() == 0
    assert (folder / "plan.json").is_symlink() and anchors_in(folder / "real.json") == 1


def check_names_that_are_taken():
    folder = new_folder(EXAMPLE)
    (folder / "unsaved-1.json").mkdir()
    (folder / "unsaved-2.json").symlink_to("missing.json")
    with Window(folder) as window:
        block_saves(window, folder)
        window.press("g300\raq", until="kept as unsaved-3.json")
        assert window.exit_code() == 1
    assert sorted(os.listdir(folder)) == ["plan.json"] + [f"unsaved-{n}.json" for n in [1, 2, 3]]
    assert os.listdir(folder / "unsaved-1.json") == []
    assert os.readlink(folder / "unsaved-2.json") == "missing.json"
    assert anchors_in(folder / "unsaved-3.json") == 7


def block_saves(window, folder):
    window.press("", until="6 anchors")
    (folder / "plan.json").write_text(EXAMPLE + " ")


def add_unsaved_a7(window, folder):
    block_saves(window, folder)
    window.press("g300\ra", until="Not saved")
    time.sleep(1)


def check_a7_was_kept(folder):
    assert sorted(os.listdir(folder)) == ["plan.json", "unsaved-1.json"], os.listdir(folder)
    assert (folder / "plan.json").read_text() == EXAMPLE + " "
    assert anchors_in(folder / "unsaved-1.json") == 7


def check_stalled_key(key, number):
    folder = new_folder(EXAMPLE)
    with Window(folder) as window:
        add_unsaved_a7(window, folder)
        window.stall()
        window.press_blind(key)
        window.end_by(number)
    check_a7_was_kept(folder)


def check_stalled_continue():
    folder = new_folder(EXAMPLE)
    with Window(folder) as window:
        add_unsaved_a7(window, folder)
        window.stall()
        window.program.send_signal(signal.SIGCONT)
        time.sleep(1)
        window.end_by(signal.SIGTERM)
    check_a7_was_kept(folder)


def check_unread_output():
    """Nobody reads the terminal, so its buffer fills in the middle of a frame."""
    folder = new_folder(EXAMPLE)
    with Window(folder) as window:
        add_unsaved_a7(window, folder)
        for key in "+-" * 100:
            os.write(window.keyboard, key.encode())
            time.sleep(0.01)
        window.end_by(signal.SIGTERM)
    check_a7_was_kept(folder)


def check_stalled_edit_and_quit(number):
    folder = new_folder(EXAMPLE)
    with Window(folder) as window:
        window.press("", until="6 anchors")
        window.press("g300\r", until="300")
        window.stall()
        window.press_blind("aq")
        window.end_by(number)
    assert os.listdir(folder) == ["plan.json"] and anchors_in(folder / "plan.json") == 7


def check_stalled_move():
    folder = new_folder(EXAMPLE)
    with Window(folder) as window:
        add_unsaved_a7(window, folder)
        window.press("\t\t\t", until="Anchor A1")
        window.press("m\x1b[D", until="E 80  N 40")
        window.stall()
        window.press_blind(CTRL_C)
        window.end_by(signal.SIGHUP)
    check_a7_was_kept(folder)
    a1 = json.loads((folder / "unsaved-1.json").read_text())["anchors"][0]
    assert (a1["number"], a1["at"]) == (1, {"east_cm": 9000, "north_cm": 4000})


def check_stall_that_ends():
    folder = new_folder(EXAMPLE)
    with Window(folder) as window:
        add_unsaved_a7(window, folder)
        window.stall()
        window.press_blind("q")
        window.resume()
        last_words = window.press("", until="kept as unsaved-1.json").split(SCREEN_CLOSED)[1]
        assert window.exit_code() == 1
        assert termios.tcgetattr(window.keyboard)[3] & termios.ICANON
    check_a7_was_kept(folder)
    assert (folder / "unsaved-1.json").read_text() in last_words.replace("\r", "")


def check_stall_with_no_edit():
    folder = new_folder(EXAMPLE)
    with Window(folder) as window:
        block_saves(window, folder)
        window.stall()
        window.press_blind("q")
        window.end_by(signal.SIGTERM)
    assert os.listdir(folder) == ["plan.json"]
    assert (folder / "plan.json").read_text() == EXAMPLE + " "


def check_side_by_side(*checks):
    """Each is a function and its arguments. On a stalled terminal, one takes over ten seconds."""
    with multiprocessing.get_context("fork").Pool(len(checks)) as pool:
        results = [pool.apply_async(check, arguments) for check, *arguments in checks]
        for result in results:
            result.wait()
    for (check, *arguments), result in zip(checks, results):
        if not result.successful():
            print("failed:", check.__name__, arguments)
    for result in results:
        result.get()


check_plan_is_kept(close_terminal)
check_plan_is_kept(quit_and_close_terminal)
check_plan_is_kept(interrupt_twice)
check_plan_is_kept(terminate_with_output_stopped)
check_pipe_at_start()
check_pipe_while_open()
check_link_to_file()
check_names_that_are_taken()
check_side_by_side(
    *[(check_stalled_key, key, number) for key in ["q", CTRL_C] for number in SIGNALS],
    *[(check_stalled_key, key, signal.SIGTERM) for key in [CTRL_L, CTRL_Z]],
    (check_stalled_continue,),
    (check_unread_output,),
    (check_stalled_edit_and_quit, signal.SIGTERM),
    (check_stalled_move,),
    (check_stall_that_ends,),
    (check_stall_with_no_edit,),
)
