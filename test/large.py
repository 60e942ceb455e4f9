#!/usr/bin/env python3
"""Runs each command on 256 configurations and 51,200 points, far more than a real campaign has.

It checks the answers and prints the times, which have no limit here.
"""
import json

from helpers import numbered_builds, run, write_grid, write_setup


def expect(text, *arguments):
    run(*arguments, expected=text)


channels = ["lift", "drag", "side", "pitch", "roll", "yaw"]
setup = {
    "channels": {name: {"drift": 0.5} for name in channels},
    "minutes": {"zero": 5, "speed": 3, "point": 1, "between_zeros": 45},
    **numbered_builds(8, range(256)),
}
write_setup(**setup)

# The zero drifts in the last 16 configurations, which is the most that the exact search takes.
drifts = {f"c{number}": 1 if number >= 240 else 0 for number in range(256)}
conditions = [
    (speed, alpha, beta) for speed in (20, 40, 60, 80) for beta in (0, 5) for alpha in range(25)
]
last_time = write_grid(drifts, conditions, channels)

expect("256 configurations", "setup", "setup.json")
expect("0 done, 51200 remaining", "request", "points.csv")
expect("51200 planned, 0 left", "plan", "--minutes", "1000000", "--fitted", "c0")
expect("48000 done, 3200 remaining", "load", "all", "log.csv")
expect("3200 planned, 0 left", "plan", "--minutes", "1000000", "--fitted", "c0")
expect(
    "24000 done, 27200 remaining", "misfit", "--part", "p0", "--spare-others",
    "--reason", "bent", "--from", "2025-01-01T00:00:00Z", "--to", "2026-01-01T00:00:00Z",
)
expect("48000 done, 3200 remaining", "withdraw", "1")
expect("1 waived", "waive", "c255-0", "--reason", "optional")
expect("0 waived", "unwaive", "c255-0")
expect("51200  48000       3200       0", "status")
expect("the yaw zero drifted by 1", "list")
expect(
    "0 done, 51200 remaining", "misfit", "--part", "p0", "--reason", "left on",
    "--from", "2025-01-01T00:00:00Z", "--to", "2026-01-01T00:00:00Z",
)
expect("48000 done, 3200 remaining", "withdraw", "2")

# This is the first point, and then the zero before it.
expect("47999 done", "strike", "2025-01-01T00:02:00Z", "--reason", "tape")
expect("47800 done", "strike", "2025-01-01T00:01:00Z", "--reason", "cold")
expect("47999 done", "unstrike", "2025-01-01T00:01:00Z")

# Striking every reading by a command of its own would take hours.
with open("campaign.json") as file:
    campaign = json.load(file)

campaign["strikes"] = [[reading["time"], "tape"] for reading in campaign["log"]]
with open("struck.json", "w") as file:
    json.dump(campaign, file)

expect(f"Struck the zero at {last_time:%Y-%m-%dT%H:%M:%S}", "status", "-c", "struck.json")
expect("it was struck (tape)", "load", "all", "log.csv", "--replace", "-c", "struck.json")
expect("0 done, 51200 remaining", "unstrike", last_time.isoformat(), "-c", "struck.json")
expect("51200 planned, 0 left", "plan", "--minutes", "1000000", "-c", "struck.json")

# Each run in the log takes 201 minutes.
setup["minutes"]["zeros_apart"] = 200
write_setup(**setup)
expect("0 done, 51200 remaining", "setup", "setup.json")
expect("its zeros are more than 200.0 minutes apart", "load", "all", "log.csv")
expect("51200 planned, 0 left", "plan", "--minutes", "1000000", "--fitted", "c0")
