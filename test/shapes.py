#!/usr/bin/env python3
"""Checks that matching 51,200 points to their measurements takes about as long as reading them.

Each campaign spreads its points over other axes, since an index on just some of them would be slow
for the rest. It compares processor times within one run, so the machine's speed doesn't matter.
"""
import itertools

from helpers import remove_campaign, run, write_grid, write_setup

MOST_TIMES_SLOWER = 10


def write_files(configurations, speeds, alphas, betas, drift):
    names = [f"c{number}" for number in range(configurations)]
    write_setup(
        tolerance={"speed": 0.4, "alpha": 0.1, "beta": 0.1},
        channels={"lift": {"drift": 0.5}},
        minutes={"zero": 5, "speed": 3, "point": 1, "zeros_apart": 51201},
        parts={name: {"fit": 10, "remove": 5} for name in names},
        configurations={name: [name] for name in names},
    )
    conditions = list(itertools.product(range(10, 10 + speeds), range(alphas), range(betas)))
    write_grid({name: drift for name in names}, conditions, ["lift"])


def is_quick(*shape, drift):
    """The shape is the numbers of configurations, speeds, alphas and betas."""
    write_files(*shape, drift)
    remove_campaign()
    run("setup", "setup.json", expected="Set up")
    unmatched = run("load", "all", "log.csv", expected="0 done, 0 remaining").seconds
    counts = "0 done, 51200 remaining" if drift else "51200 done, 0 remaining"
    run("request", "points.csv", expected=counts)
    matched = run("load", "all", "log.csv", expected=counts).seconds
    print(f"{shape}, drift {drift}: {unmatched:.2f} s with no requests, {matched:.2f} s with them")
    return matched <= MOST_TIMES_SLOWER * unmatched


# Yaw sweeps at a few speeds, and then points that are spread along each axis, and each pair of them.
shapes = [(256, 4, 1, 50), (1, 51200, 1, 1), (1, 1, 51200, 1), (1, 1, 1, 51200)]
for first, second in itertools.combinations(range(4), 2):
    shapes.append(tuple({first: 256, second: 200}.get(axis, 1) for axis in range(4)))

slow = [(shape, drift) for shape in shapes for drift in (0, 1) if not is_quick(*shape, drift=drift)]
assert not slow, f"these are slow: {slow}"
