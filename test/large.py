#!/usr/bin/env python3
"""Runs each command on a campaign far larger than a real one: 256 configurations and 51,200 points."""
import datetime
import json
import os
import subprocess
import time


def expect(text, *arguments):
    started = time.monotonic()
    output = subprocess.run(
        [os.environ["PROGRAM"], *arguments], check=True, stdout=subprocess.PIPE, text=True
    ).stdout
    print(f"{arguments[0]}: {time.monotonic() - started:.1f} s")
    assert text in output, f"{arguments}: expected {text!r} in {output[-500:]!r}"


parts = {f"part-{bit}": {"fit": 10 + 7 * bit, "remove": 5 + 3 * bit} for bit in range(8)}
configurations = {
    f"c{number}": [part for bit, part in enumerate(parts) if number >> bit & 1]
    for number in range(256)
}
channels = ["lift", "drag", "side", "pitch", "roll", "yaw"]
conditions = [
    f"{speed},{alpha},{beta}" for speed in (20, 40, 60, 80) for beta in (0, 5) for alpha in range(25)
]

setup = {
    "tolerance": {"speed": 0.5, "alpha": 0.1, "beta": 0.1},
    "wind_off_speed": 0.3,
    "channels": {name: {"drift": 0.5} for name in channels},
    "minutes": {"zero": 5, "speed": 3, "point": 1, "between_zeros": 45},
    "parts": parts,
    "configurations": configurations,
}

with open("setup.json", "w") as file:
    json.dump(setup, file)

with open("points.csv", "w") as file:
    print("id,configuration,speed,alpha,beta", file=file)
    for name in configurations:
        for number, condition in enumerate(conditions):
            print(f"{name}-{number},{name},{condition}", file=file)

# The zero drifts in the last 16 configurations, which is the most that the exact search takes.
clock = datetime.datetime(2025, 1, 1, tzinfo=datetime.timezone.utc)
with open("log.csv", "w") as file:
    print("time,configuration,kind,speed,alpha,beta", *channels, sep=",", file=file)
    for number, name in enumerate(configurations):
        drift = 1 if number >= 240 else 0
        points = [f"point,{condition},,,,,," for condition in conditions]
        for row in ["zero,0,,,0,0,0,0,0,0", *points, f"zero,0,,,0,0,0,0,0,{drift}"]:
            clock += datetime.timedelta(minutes=1)
            print(clock.isoformat(), name, row, sep=",", file=file)

expect("256 configurations", "setup", "setup.json")
expect("0 done, 51200 remaining", "request", "points.csv")
expect("51200 planned, 0 left", "plan", "--minutes", "1000000", "--fitted", "c0")
expect("48000 done, 3200 remaining", "load", "all", "log.csv")
expect("3200 planned, 0 left", "plan", "--minutes", "1000000", "--fitted", "c0")
expect(
    "24000 done, 27200 remaining", "misfit", "--part", "part-0", "--spare-others",
    "--reason", "bent", "--from", "2025-01-01T00:00:00Z", "--to", "2026-01-01T00:00:00Z",
)
expect("48000 done, 3200 remaining", "withdraw", "1")
expect("1 waived", "waive", "c255-0", "--reason", "optional")
expect("0 waived", "unwaive", "c255-0")
expect("51200  48000       3200       0", "status")
expect("the yaw zero drifted by 1", "list")
expect(
    "0 done, 51200 remaining", "misfit", "--part", "part-0", "--reason", "left on",
    "--from", "2025-01-01T00:00:00Z", "--to", "2026-01-01T00:00:00Z",
)
expect("48000 done, 3200 remaining", "withdraw", "2")

# This is the first point, and then the zero before it.
expect("47999 done", "strike", "2025-01-01T00:02:00Z", "--reason", "tape")
expect("47800 done", "strike", "2025-01-01T00:01:00Z", "--reason", "cold")
expect("47999 done", "unstrike", "2025-01-01T00:01:00Z")

# Striking every reading by a command of its own would take hours.
with open("campaign.json") as file:
    campaign = json.load(file)

campaign["strikes"] = [[reading["time"], "tape"] for reading in campaign["log"]]
with open("struck.json", "w") as file:
    json.dump(campaign, file)

expect(f"Struck the zero at {clock:%Y-%m-%dT%H:%M:%S}", "status", "-c", "struck.json")
expect("it was struck (tape)", "load", "all", "log.csv", "--replace", "-c", "struck.json")
expect("0 done, 51200 remaining", "unstrike", clock.isoformat(), "-c", "struck.json")
expect("51200 planned, 0 left", "plan", "--minutes", "1000000", "-c", "struck.json")

# Each run in the log takes 201 minutes.
setup["minutes"]["zeros_apart"] = 200
with open("setup.json", "w") as file:
    json.dump(setup, file)

expect("0 done, 51200 remaining", "setup", "setup.json")
expect("its zeros are more than 200.0 minutes apart", "load", "all", "log.csv")
expect("51200 planned, 0 left", "plan", "--minutes", "1000000", "--fitted", "c0")
