#!/usr/bin/env python3
"""Edits and exports a large plan with the built program, $PROGRAM, on a pseudo-terminal.

The exports are checked against SPEC.md's rules, working only from the exported waypoints. The
argument is the number of boxes. The default makes a telescope of 240 strings.

It also checks that the time for an edit grows with the number of waypoints, and not its square.
"""
import csv
import itertools
import json
import math
import os
import random
import re
import resource
import sys
import time

from terminals import Window

SOCKETS = 12
SPACING = 9000  # centimetres between anchors


def point(east, north):
    return {"east_cm": east, "north_cm": north}


def make_plan(box_count):
    """Each box feeds a row of anchors. Their bends and loops stray into the next rows."""
    rng = random.Random(1)
    boxes, anchors = [], []
    for row in range(box_count):
        box = (0, row * SPACING + 4000)
        boxes.append(
            {"number": row + 1, "at": point(*box), "landing_radius_cm": 1000, "sockets": SOCKETS}
        )
        for socket in range(1, SOCKETS + 1):
            end = (socket * SPACING, row * SPACING)
            bend = (end[0] // 2, end[1] + rng.randint(-2 * SPACING, 2 * SPACING))
            loops = [{"count": 0}, {"count": 4, "side": rng.choice(["left", "right"])}]
            cable = {
                "box": row + 1,
                "socket": socket,
                "length_cm": math.ceil(math.dist(box, bend) + 1.2 * math.dist(bend, end)),
                "course": {"bends": [point(*bend)], "loops": loops},
            }
            anchors.append({
                "number": len(anchors) + 1,
                "at": point(*end),
                "landing_radius_cm": 1000,
                "year": rng.randint(2027, 2034),
                "cable": cable,
            })
    return {"boxes": boxes, "anchors": anchors}


def run(keys):
    """Returns all that the program drew."""
    with Window("site", columns=200, rows=50) as window:
        screen = window.press("", until="Nothing selected") + window.press_to_end(keys)
        assert window.exit_code() == 0, screen[-2000:]
    return screen


def read_table(name):
    with open(f"site/{name}.csv") as file:
        return list(csv.DictReader(file))


def side(a, b, c):
    return (b[0] - a[0]) * (c[1] - a[1]) - (b[1] - a[1]) * (c[0] - a[0])


def steps_by_square(routes):
    """Files each step under every square of 50 m that it may be in."""
    squares = {}
    for name, route in routes.items():
        for a, b in zip(route, route[1:]):
            spans = [range(min(p, q) // 5000, max(p, q) // 5000 + 1) for p, q in zip(a, b)]
            for square in itertools.product(*spans):
                squares.setdefault(square, []).append((name, a, b))
    return squares.values()


def check_exports(plan):
    routes, turns, plugs = {}, {}, {}
    for row in read_table("waypoints"):
        name = row["cable"]
        place = tuple(round(float(row[axis]) * 100) for axis in ["east_m", "north_m"])
        routes.setdefault(name, []).append(place)
        turns[name] = (int(row["voyage"]), int(row["order"]))
        plugs[name] = (row["box"], row["socket"])

    assert len(set(plugs.values())) == len(plan["anchors"])
    for anchor in plan["anchors"]:
        route = routes[f"A{anchor['number']}"]
        assert point(*route[-1]) == anchor["at"]
        assert sum(map(math.dist, route, route[1:])) <= anchor["cable"]["length_cm"]

    on_top = {name: set() for name in routes}
    for row in read_table("crossings"):
        assert turns[row["on_top"]] > turns[row["beneath"]], row
        on_top[row["beneath"]].add(row["on_top"])

    for steps in steps_by_square(routes):
        for (first, a, b), (second, c, d) in itertools.combinations(steps, 2):
            if first == second:
                continue
            if side(a, b, c) * side(a, b, d) < 0 and side(c, d, a) * side(c, d, b) < 0:
                assert first in on_top[second] or second in on_top[first], (first, second)

    lists = {row["cable"]: row["lift_first"].split() for row in read_table("recovery")}
    assert lists.keys() == routes.keys() and max(map(len, lists.values())) > 10
    for name, lift_first in lists.items():
        lifted = set()
        for cable in lift_first + [name]:
            assert on_top[cable] <= lifted, f"{cable} is still pinned when recovering {name}"
            lifted.add(cable)
        assert set(lift_first) == set().union(*(on_top[cable] for cable in lifted))

    check_near_misses(turns, on_top, lists)


def check_near_misses(turns, on_top, lists):
    """The check lists follow from the near misses that waypoints.csv gives as problems."""
    passing = {name: set() for name in turns}
    for row in read_table("waypoints"):
        for missed in re.findall(r"passes within 1 m of (\w+)", row["problems"]):
            assert turns[row["cable"]] > turns[missed] and row["cable"] not in on_top[missed], row
            passing[missed].add(row["cable"])

    assert any(passing.values())
    for row in read_table("recovery"):
        lifted = lists[row["cable"]] + [row["cable"]]
        near = set().union(*(passing[cable] for cable in lifted)) - set(lifted)
        assert row["check_first"].split() == sorted(near, key=turns.get, reverse=True), row


def check_voyage(year):
    """The ship's table is cut out of waypoints.csv, and gains headings and the boxes' problems."""
    cut = [row for row in read_table("waypoints") if row["voyage"] == str(year)]
    rows = read_table("voyage")
    assert cut
    for was, row, following in zip(cut, rows, rows[1:] + [None], strict=True):
        heading = ""
        if row["kind"] != "anchor":
            east, north = (float(following[x]) - float(row[x]) for x in ["east_m", "north_m"])
            if east or north:
                heading = str(round(math.degrees(math.atan2(east, north))) % 360)
        own = [text for text in row["problems"].split("; ") if not text.startswith("J")]
        assert {**row, "problems": "; ".join(own)} == {**was, "heading": heading}, row


def check_sailing():
    """Sails three voyages, and compares the lists for now with those of the laid cables alone."""
    run("wWq")
    check_voyage(2027)
    before = read_table("waypoints")
    run("sss\te1\r\x15\rvqwWq")  # J1 is laid, so its new position is refused and then erased.
    check_voyage(2030)
    with open("site/plan.json") as file:
        plan = json.load(file)
    assert plan["last_sailed_year"] == 2029

    for was, row in zip(before, read_table("waypoints"), strict=True):
        assert {**was, "problems": row["problems"]} == row
        assert int(row["voyage"]) > 2029 or not row["problems"], row

    rows = read_table("recovery")
    now = {
        row["cable"]: (row["lift_now"], row["check_now"]) for row in rows if row["laid"] == "yes"
    }
    assert all(row["lift_now"] == row["check_now"] == "" for row in rows if row["laid"] == "no")
    assert any(lift and check for lift, check in now.values())

    laid = [anchor for anchor in plan["anchors"] if anchor["year"] <= 2029]
    with open("site/plan.json", "w") as file:
        json.dump({"boxes": plan["boxes"], "anchors": laid}, file)
    run("wq")
    alone = read_table("recovery")
    assert now == {row["cable"]: (row["lift_first"], row["check_first"]) for row in alone}


def time_to_edit(routes, loops):
    """Returns the processor time to open a plan with that many loops on each leg, and edit it."""
    boxes, anchors = [], []
    for number, corners in enumerate(routes, 1):
        site = {"number": number, "landing_radius_cm": 1000}
        cable = {
            "box": number,
            "socket": 1,
            "length_cm": math.ceil(1.1 * sum(map(math.dist, corners, corners[1:]))),
            "course": {
                "bends": [point(*bend) for bend in corners[1:-1]],
                "loops": [{"count": loops}] * (len(corners) - 1),
            },
        }
        boxes.append({**site, "at": point(*corners[0]), "sockets": 1})
        anchors.append({**site, "at": point(*corners[-1]), "year": 2027, "cable": cable})
    with open("site/plan.json", "w") as file:
        json.dump({"boxes": boxes, "anchors": anchors}, file)

    before = resource.getrusage(resource.RUSAGE_CHILDREN).ru_utime
    run("\x1b[Z" + "]" * 10 + "q")
    return resource.getrusage(resource.RUSAGE_CHILDREN).ru_utime - before


def check_growth(name, routes):
    """With 9 times the waypoints, comparing every step with every other takes 81 times as long."""
    few, many = time_to_edit(routes, 11), time_to_edit(routes, 99)
    print(f"{name}: {few:.2f} s with 11 loops to a leg, and {many:.2f} s with 99.")
    assert many < 25 * max(few, 0.02), name


os.mkdir("site")
with open("site/plan.json", "w") as file:
    json.dump(make_plan(int(sys.argv[1]) if len(sys.argv) > 1 else 20), file)

# Select A1, move it to a last voyage, drag it, open each list, export and quit.
started = time.monotonic()
run("g90\t0\r\re\t\t\t2040\r+++m\x1b[D\rvqpqiq0wq")
print(f"The program ran for {time.monotonic() - started:.1f} s.")

with open("site/plan.json") as file:
    saved = json.load(file)
last = saved["anchors"][-1]
assert (last["number"], last["year"]) == (1, 2040) and last["at"]["east_cm"] < SPACING, last
check_exports(saved)

# The tables are known again at the next start. A named pipe in place of one doesn't hold that up.
assert "exports out of date" not in run("q")
os.remove("site/waypoints.csv")
os.mkfifo("site/waypoints.csv")
assert "exports out of date" in run("q")
for table in ["waypoints", "crossings", "recovery"]:
    os.remove(f"site/{table}.csv")

check_sailing()
check_growth("side by side", [[(i * 9000, 0), (i * 9000 + 150_000, 150_000)] for i in range(24)])
check_growth("criss-cross", [[(i * 9000, 0), (207_000 - i * 9000, 150_000)] for i in range(24)])
check_growth("long and alone", [
    [(leg * 150_000, i * 90_000 + leg % 2 * 9000) for leg in range(5)] for i in range(12)
])
