#!/usr/bin/env python3
"""Forecasts and plans ten shifts for 12 configurations, 2,000 points and three priorities.

Each command has a few seconds of processor time, whatever the shifts' lengths.
"""
import json
import os
import random
import resource
import subprocess

MOST_SECONDS = 5


def run(*arguments):
    def used():
        usage = resource.getrusage(resource.RUSAGE_CHILDREN)
        return usage.ru_utime + usage.ru_stime

    before = used()
    output = subprocess.run(
        [os.environ["PROGRAM"], *arguments], check=True, stdout=subprocess.PIPE, text=True
    ).stdout
    seconds = used() - before
    print(f"{seconds:.2f} s: {' '.join(arguments)}")
    assert seconds <= MOST_SECONDS, "that's too slow"
    return output.splitlines()


parts = {f"part-{bit}": {"fit": 10 + 7 * bit, "remove": 5 + 3 * bit} for bit in range(4)}
with open("setup.json", "w") as file:
    json.dump({
        "tolerance": {"speed": 0.5, "alpha": 0.1, "beta": 0.1},
        "wind_off_speed": 0.3,
        "channels": {"lift": {"drift": 0.5}},
        "minutes": {"zero": 5, "speed": 3, "point": 1.5, "between_zeros": 45},
        "parts": parts,
        "configurations": {
            f"c{number}": [part for bit, part in enumerate(parts) if number >> bit & 1]
            for number in range(1, 13)
        },
    }, file)


def request(weights):
    """The weights say how common each priority is."""
    rng = random.Random(1)
    with open("points.csv", "w") as file:
        print("id,configuration,speed,alpha,beta,priority", file=file)
        for number in range(2000):
            step, configuration = divmod(number, 12)
            [priority] = rng.choices([1, 2, 3], weights)
            condition = f"{20 + step % 4 * 20},{step // 4},0"
            print(f"P{number},c{configuration + 1},{condition},{priority}", file=file)

    run("request", "points.csv")


# All the points take about 4,500 minutes. Short shifts at the start are the slowest to plan, since
# each one has to find a route through every configuration.
bookings = [[minutes] * 10 for minutes in (20, 100, 200, 340, 450, 600)]
bookings += [[short] * 9 + [long] for short in (0, 20) for long in (1500, 3000)]

run("setup", "setup.json")
for weights in [(1, 1, 1), (8, 1, 1)]:
    request(weights)
    for shifts in bookings:
        options = ["--booked", ",".join(map(str, shifts)), "--fitted", "c1"]
        report = run("forecast", *options)
        counts = [int(line.split()[3].rstrip(",")) for line in report[2:12]]
        left_out = sum(len(line.split()[4:]) for line in report if line.startswith("Left out"))
        assert sum(counts) + left_out == 2000
        assert run("plan", *options)[-1] == (
            f"Points: {counts[0]} planned, {sum(counts[1:])} left for later shifts, "
            f"{left_out} left out."
        )
