#!/usr/bin/env python3
"""Forecasts and plans many shifts in nine priorities, where there are long routes to find.

Choosing the points to keep plans every shift hundreds of times, so a needless search for a route
is very costly here. Each command has ten seconds of processor time.
"""
import hashlib

from helpers import numbered_builds, remove_campaign, run, write_points, write_setup

MOST_SECONDS = 10


def start_campaign(configurations, baseline_points, variant_points):
    """The first configuration is the baseline, whose points all have priority 1."""
    print(f"{configurations} configurations, of {baseline_points} and {variant_points} points")
    points = []
    for number in range(configurations):
        for at in range(variant_points if number else baseline_points):
            priority = 1 if number == 0 or at < 3 else 2 + at % 8
            condition = (20 + at // 100 * 5, at % 25, at // 25 % 4)
            points.append((f"P{number}-{at}", f"c{number}", *condition, priority))

    write_setup(**numbered_builds(5, range(configurations)))
    write_points(points)
    remove_campaign()
    run("setup", "setup.json", most_seconds=MOST_SECONDS)
    run("request", "points.csv", most_seconds=MOST_SECONDS)


def run_booked(command, shifts):
    booked = ",".join(map(str, shifts))
    return run(command, "--fitted", "c0", "--booked", booked, most_seconds=MOST_SECONDS).output


def digest(text):
    return hashlib.sha256(text.encode()).hexdigest()[:16]


# These two stay with a large baseline for many shifts, while 16 variants wait. That's the most that
# the exact search takes, so they'd take minutes if each of those shifts looked for a route. One has
# full days, and the other has short shifts. The digests are of the whole output, and show that
# work on speed hasn't changed an answer. If a rule changes them, check the new output first.
for points, shifts, forecast, plan in [
    ((4000, 300), [450] * 30, "a7e9b8e0602d044c", "7d5a8f221e0c90e3"),
    ((1200, 50), [90] * 40, "d0f85c54e9277d83", "6c49ae75c48ce8d4"),
]:
    start_campaign(17, *points)
    assert digest(run_booked("forecast", shifts)) == forecast
    assert digest(run_booked("plan", shifts)) == plan

# No number of configurations may be slow, on either side of the most that the exact search takes.
# Nor may any kind of shift: one that stays with the baseline, one that's too short to change the
# model or to take the route's next stop, or one that changes it several times.
for configurations in (12, 16, 17, 18, 32):
    for baseline_points in (3, 1200):
        start_campaign(configurations, baseline_points, 800 // (configurations - 1))
        for shifts in ([90] * 40, [30] * 40, [20] * 39 + [2000], [200] * 10):
            run_booked("forecast", shifts)
