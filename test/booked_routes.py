#!/usr/bin/env python3
"""Forecasts and plans many shifts in nine priorities, where there are long routes to find.

Each command has ten seconds of processor time.
"""
import hashlib
import json
import os
import pathlib
import resource
import subprocess

MOST_SECONDS = 10
EXAMPLE = pathlib.Path(__file__).parent.parent / "example"


def run(*arguments):
    def used():
        usage = resource.getrusage(resource.RUSAGE_CHILDREN)
        return usage.ru_utime + usage.ru_stime

    before = used()
    output = subprocess.run(
        [os.environ["PROGRAM"], *arguments], check=True, stdout=subprocess.PIPE, text=True
    ).stdout
    seconds = used() - before
    print(f"{seconds:.2f} s: {' '.join(arguments)}")
    assert seconds <= MOST_SECONDS, "that's too slow"
    return output


def start_campaign(configurations, baseline_points, variant_points):
    """The first configuration is the baseline, whose points all have priority 1."""
    print(f"{configurations} configurations, of {baseline_points} and {variant_points} points")
    setup = json.loads((EXAMPLE / "setup.json").read_text())
    parts = {f"p{bit}": {"fit": 10 + 7 * bit, "remove": 5 + 3 * bit} for bit in range(5)}
    setup["parts"] = parts
    setup["configurations"] = {
        f"c{number}": [part for bit, part in enumerate(parts) if number >> bit & 1]
        for number in range(configurations)
    }

    with open("setup.json", "w") as file:
        json.dump(setup, file)

    with open("points.csv", "w") as file:
        print("id,configuration,speed,alpha,beta,priority", file=file)
        for number in range(configurations):
            for at in range(variant_points if number else baseline_points):
                priority = 1 if number == 0 or at < 3 else 2 + at % 8
                condition = f"{20 + at // 100 * 5},{at % 25},{at // 25 % 4}"
                print(f"P{number}-{at},c{number},{condition},{priority}", file=file)

    pathlib.Path("campaign.json").unlink(missing_ok=True)
    run("setup", "setup.json")
    run("request", "points.csv")


def run_booked(command, shifts):
    return run(command, "--fitted", "c0", "--booked", ",".join(map(str, shifts)))


def digest(text):
    return hashlib.sha256(text.encode()).hexdigest()[:16]


# These are the second review's campaigns. The digests are of the answers that it found right.
for points, shifts, forecast, plan in [
    ((4000, 300), [450] * 30, "a7e9b8e0602d044c", "7d5a8f221e0c90e3"),
    ((1200, 50), [90] * 40, "d0f85c54e9277d83", "6c49ae75c48ce8d4"),
]:
    start_campaign(17, *points)
    assert digest(run_booked("forecast", shifts)) == forecast
    assert digest(run_booked("plan", shifts)) == plan

# No number of configurations may be slow, on either side of the most that the exact search takes.
# Nor may any kind of shift: one that stays with the baseline, one that's too short to change the
# model or to take the route's next stop, or one that changes it several times.
for configurations in (12, 16, 17, 18, 32):
    for baseline_points in (3, 1200):
        start_campaign(configurations, baseline_points, 800 // (configurations - 1))
        for shifts in ([90] * 40, [30] * 40, [20] * 39 + [2000], [200] * 10):
            run_booked("forecast", shifts)
