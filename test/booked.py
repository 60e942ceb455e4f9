#!/usr/bin/env python3
"""Forecasts and plans ten shifts for 12 configurations, 2,000 points and three priorities.

This is a campaign of a realistic size. Each command has a few seconds of processor time, whatever
the shifts' lengths, and the plan's counts have to agree with the forecast's.
"""
import random

from helpers import numbered_builds, run, write_points, write_setup

MOST_SECONDS = 5


def lines_of(*arguments):
    return run(*arguments, most_seconds=MOST_SECONDS).output.splitlines()


def request(weights):
    """The weights say how common each priority is."""
    rng = random.Random(1)
    points = []
    for number in range(2000):
        step, configuration = divmod(number, 12)
        [priority] = rng.choices([1, 2, 3], weights)
        condition = (20 + step % 4 * 20, step // 4, 0)
        points.append((f"P{number}", f"c{configuration + 1}", *condition, priority))

    write_points(points)
    run("request", "points.csv", most_seconds=MOST_SECONDS)


# All the points take about 4,500 minutes. Short shifts at the start are the slowest to plan, since
# each one has to find a route through every configuration.
bookings = [[minutes] * 10 for minutes in (20, 100, 200, 340, 450, 600)]
bookings += [[short] * 9 + [long] for short in (0, 20) for long in (1500, 3000)]

write_setup(channels={"lift": {"drift": 0.5}}, **numbered_builds(4, range(1, 13)))
run("setup", "setup.json", most_seconds=MOST_SECONDS)
for weights in [(1, 1, 1), (8, 1, 1)]:
    request(weights)
    for shifts in bookings:
        options = ["--booked", ",".join(map(str, shifts)), "--fitted", "c1"]
        report = lines_of("forecast", *options)
        counts = [int(line.split()[3].rstrip(",")) for line in report[2:12]]
        left_out = sum(len(line.split()[4:]) for line in report if line.startswith("Left out"))
        assert sum(counts) + left_out == 2000
        assert lines_of("plan", *options)[-1] == (
            f"Points: {counts[0]} planned, {sum(counts[1:])} left for later shifts, "
            f"{left_out} left out."
        )
