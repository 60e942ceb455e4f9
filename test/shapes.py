#!/usr/bin/env python3
"""Checks that matching 51,200 points to their measurements takes about as long as reading them.

It compares processor times within one run, so the machine's speed doesn't matter.
"""
import datetime
import itertools
import json
import os
import resource
import subprocess

MOST_TIMES_SLOWER = 10


def seconds_for(text, *arguments):
    def used():
        usage = resource.getrusage(resource.RUSAGE_CHILDREN)
        return usage.ru_utime + usage.ru_stime

    before = used()
    output = subprocess.run(
        [os.environ["PROGRAM"], *arguments], check=True, stdout=subprocess.PIPE, text=True
    ).stdout
    assert text in output, f"{arguments}: expected {text!r} in {output[-500:]!r}"
    return used() - before


def write_files(configurations, speeds, alphas, betas, drift):
    names = [f"c{number}" for number in range(configurations)]
    conditions = [
        f"{10 + speed},{alpha},{beta}"
        for speed, alpha, beta in itertools.product(range(speeds), range(alphas), range(betas))
    ]

    with open("setup.json", "w") as file:
        json.dump({
            "tolerance": {"speed": 0.4, "alpha": 0.1, "beta": 0.1},
            "wind_off_speed": 0.3,
            "channels": {"lift": {"drift": 0.5}},
            "minutes": {"zero": 5, "speed": 3, "point": 1, "zeros_apart": 51201},
            "parts": {name: {"fit": 10, "remove": 5} for name in names},
            "configurations": {name: [name] for name in names},
        }, file)

    with open("points.csv", "w") as file:
        print("id,configuration,speed,alpha,beta", file=file)
        for name in names:
            for number, condition in enumerate(conditions):
                print(f"{name}-{number},{name},{condition}", file=file)

    clock = datetime.datetime(2025, 1, 1, tzinfo=datetime.timezone.utc)
    with open("log.csv", "w") as file:
        print("time,configuration,kind,speed,alpha,beta,lift", file=file)
        for name in names:
            points = [f"point,{condition}," for condition in conditions]
            for row in ["zero,0,,,0", *points, f"zero,0,,,{drift}"]:
                clock += datetime.timedelta(minutes=1)
                print(clock.isoformat(), name, row, sep=",", file=file)


def is_quick(*shape, drift):
    """The shape is the numbers of configurations, speeds, alphas and betas."""
    write_files(*shape, drift)
    seconds_for("Set up", "setup", "setup.json")
    unmatched = seconds_for("0 done, 0 remaining", "load", "all", "log.csv")
    counts = "0 done, 51200 remaining" if drift else "51200 done, 0 remaining"
    seconds_for(counts, "request", "points.csv")
    matched = seconds_for(counts, "load", "all", "log.csv")
    os.remove("campaign.json")
    print(f"{shape}, drift {drift}: {unmatched:.2f} s with no requests, {matched:.2f} s with them")
    return matched <= MOST_TIMES_SLOWER * unmatched


# Yaw sweeps at a few speeds, and then points that are spread along each axis, and each pair of them.
shapes = [(256, 4, 1, 50), (1, 51200, 1, 1), (1, 1, 51200, 1), (1, 1, 1, 51200)]
for first, second in itertools.combinations(range(4), 2):
    shapes.append(tuple({first: 256, second: 200}.get(axis, 1) for axis in range(4)))

slow = [(shape, drift) for shape in shapes for drift in (0, 1) if not is_quick(*shape, drift=drift)]
assert not slow, f"these are slow: {slow}"
