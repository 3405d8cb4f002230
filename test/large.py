#!/usr/bin/env python3
"""Exports a district of 5,000 structures from the built program, $PROGRAM, and checks the schedule
against the spec's rules, with none of the program's own code. It does that for a plan in the older
format, and again with greatest slopes and the fall in use. Then it does both with some sizes set."""
import copy
import csv
import fcntl
import json
import math
import os
import pty
import random
import struct
import subprocess
import termios

COUNT, COVER, CLEARANCE = 5000, 1.0, 0.3
SIZES = [(300, 64, 0.44), (600, 253, 0.17), (1200, 1031, 0.07), (3000, 99999, 0.02)]
# A size's greatest slope, where it has one, is so many times its least.
STEEPEST = 10
# Levels are given to the millimetre, so this only allows for floating point.
EPSILON = 1e-6


def district():
    """Every pipe runs west, and every main runs north across all of the pipes."""
    rng = random.Random(1)
    structures = [{"name": "S0", "kind": {"outlet": -500}, "at": {"east": 0, "north": 0}, "ground": 50}]
    for index in range(1, COUNT):
        structures.append({
            "name": f"S{index}",
            "kind": rng.choice(["manhole", {"inlet": rng.randrange(300) / 10}]),
            "at": {"east": 19 * index, "north": rng.randrange(60)},
            "ground": (50_000 + 30 * index + rng.randrange(900)) / 1000,
            "drains_to": f"S{max(index - rng.randint(1, 3), 0)}",
        })
    rng.shuffle(structures)
    mains = [{
        "name": f"W{index}",
        "route": {"from": {"east": 19 * index + 7, "north": -5}, "to": {"east": 19 * index + 7, "north": 65}},
        "top": (47_000 + 30 * index + rng.randrange(2500)) / 1000,
        "diameter": 200,
    } for index in range(0, COUNT, 10)]
    spots = [{
        "name": f"G{index}",
        "at": {"east": 19 * index + 11, "north": rng.randrange(60)},
        "ground": (47_000 + 30 * index + rng.randrange(2500)) / 1000,
    } for index in range(0, COUNT, 10)]
    rows = [dict(zip(["diameter", "capacity", "min_slope"], size)) for size in SIZES]
    return {
        "structures": structures, "mains": mains, "spots": spots,
        "sizes": {"rows": rows}, "cover": COVER, "clearance": CLEARANCE,
    }


def exported(plan):
    """Returns the pipes, and the problems."""
    with open("district.json", "w") as file:
        json.dump(plan, file)

    keyboard, terminal = pty.openpty()
    fcntl.ioctl(terminal, termios.TIOCSWINSZ, struct.pack("4H", 24, 80, 0, 0))
    program = subprocess.Popen([os.environ["PROGRAM"], "district.json"], stdin=terminal, stdout=terminal)
    os.close(terminal)
    screen = b""
    while b"Details" not in screen:
        screen += os.read(keyboard, 4096)

    # Remove a structure, undo that, look at every page, and export.
    os.write(keyboard, b"nxu23456eq")
    try:
        while os.read(keyboard, 4096):
            pass
    except OSError:
        pass  # On Linux, this is how a read says that the program has closed the terminal.

    assert program.wait() == 0
    with open("district-schedule.csv", encoding="utf-8-sig") as file:
        rows = list(csv.reader(file))
    first = rows.index(["Pipes"]) + 2
    pipes = [dict(zip(rows[first - 1], row)) for row in rows[first:rows.index(["", ""], first)]]
    return {pipe["From"]: pipe for pipe in pipes}, {row[1] for row in rows if row[0] == "DO NOT BUILD"}


def check(plan):
    is_sloping = "uses_fall" in plan
    pipes, problems = exported(plan)
    structures = {structure["name"]: structure for structure in plan["structures"]}
    assert len(pipes) == COUNT - 1

    spots_passed = smaller = taken = overruled = 0
    tenths = dict.fromkeys(structures, 0)
    largest_feeder = dict.fromkeys(structures, 0)
    for index in range(COUNT - 1, 0, -1):
        upper = structures[f"S{index}"]
        lower = structures[upper["drains_to"]]
        pipe = pipes[upper["name"]]
        if upper["kind"] != "manhole":
            tenths[upper["name"]] += round(upper["kind"]["inlet"] * 10)
        flow = tenths[upper["name"]]
        tenths[lower["name"]] += flow
        assert pipe["To"] == lower["name"] and pipe["Flow L/s"] == f"{flow // 10}.{flow % 10}", pipe

        diameter, capacity, min_slope = next(size for size in SIZES if size[0] == int(pipe["Size mm"]))
        feed, wanted = largest_feeder[upper["name"]], upper.get("pipe_size")
        largest_feeder[lower["name"]] = max(largest_feeder[lower["name"]], diameter)
        is_set = f"{pipe['From']}-{pipe['To']} is set to {wanted} mm"
        if wanted and wanted >= feed:
            assert diameter == wanted, pipe
            is_reported = f"{is_set}, which doesn't carry its {pipe['Flow L/s']} L/s." in problems
            assert is_reported == (flow > round(float(pipe["Capacity L/s"]) * 10)), pipe
            taken += 1
        else:
            listed = next(size[0] for size in SIZES if size[1] * 10 >= flow and size[0] >= feed)
            assert diameter <= listed if is_sloping else diameter == listed, pipe
            assert flow <= round(float(pipe["Capacity L/s"]) * 10), pipe
            smaller += diameter < listed
            if wanted:
                assert f"{is_set}, but a larger pipe feeds it, so it's laid at {diameter} mm." in problems, pipe
                overruled += 1

        start, end, height = float(pipe["Start invert m"]), float(pipe["End invert m"]), diameter / 1000
        length = math.dist(upper["at"].values(), lower["at"].values())
        assert start - end >= length * min_slope / 100 - EPSILON, pipe
        if is_sloping:
            fall, run = round((start - end) * 1000), round(float(pipe["Length m"]) * 1000)
            least = round(min_slope * 1000) * run
            assert fall * 100_000 <= STEEPEST * least, pipe
            carried = math.isqrt((capacity * 10) ** 2 * fall * 100_000 // least)
            assert round(float(pipe["Capacity L/s"]) * 10) == carried, pipe
        assert start + height + COVER <= upper["ground"] + EPSILON, pipe
        assert end + height + COVER <= lower["ground"] + EPSILON, pipe

        if following := pipes.get(lower["name"]):
            assert int(following["Size mm"]) >= diameter and float(following["Start invert m"]) <= end, pipe

        east, west = upper["at"]["east"], lower["at"]["east"]
        for main in plan["mains"]:
            at = main["route"]["from"]["east"]
            if west <= at <= east:
                invert = end + (start - end) * (at - west) / (east - west)
                gap = max(invert - main["top"], main["top"] - main["diameter"] / 1000 - invert - height)
                assert gap >= CLEARANCE - EPSILON, (pipe, main)

        # As complex numbers, dividing by the pipe's route lays it from 0 to 1.
        head, foot = complex(*upper["at"].values()), complex(*lower["at"].values())
        for spot in plan["spots"]:
            place = (complex(*spot["at"].values()) - head) / (foot - head)
            nearest = min(max(place.real, 0), 1)
            is_stream_bed = lower["name"] == "S0" and place.real > 1
            if abs(place - nearest) * length <= 3 + EPSILON and not is_stream_bed:
                crown = start + (end - start) * nearest + height
                assert crown + COVER <= spot["ground"] + EPSILON, (pipe, spot)
                spots_passed += 1

    assert spots_passed > 100 and (smaller > 0) == is_sloping
    assert (taken > 0 and overruled > 0) == any("pipe_size" in each for each in plan["structures"])


def with_sizes_set(plan):
    """Sets every third pipe. That leaves the few that the fall can make smaller on auto."""
    rng, sized = random.Random(2), copy.deepcopy(plan)
    for structure in sized["structures"]:
        if "drains_to" in structure and int(structure["name"][1:]) % 3 == 0:
            structure["pipe_size"] = rng.choice(SIZES[:3])[0]
    return sized


plan = district()
check(plan)
check(with_sizes_set(plan))
plan["uses_fall"] = True
for row in plan["sizes"]["rows"]:
    row["max_slope"] = round(STEEPEST * row["min_slope"], 3)
check(plan)
check(with_sizes_set(plan))
