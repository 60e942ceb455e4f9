"""What the scripts here share. Each runs in an empty folder, with the built tool in $PROGRAM."""
import collections
import datetime
import json
import os
import pathlib
import resource
import subprocess

EXAMPLE = pathlib.Path(__file__).parent.parent / "example"

Result = collections.namedtuple("Result", ["output", "seconds"])


def processor_seconds():
    usage = resource.getrusage(resource.RUSAGE_CHILDREN)
    return usage.ru_utime + usage.ru_stime


def run(*arguments, expected="", most_seconds=None):
    """Runs a command that has to work, and to have the expected text in its output.

    It counts processor time, since the scripts run side by side.
    """
    before = processor_seconds()
    output = subprocess.run(
        [os.environ["PROGRAM"], *arguments], check=True, stdout=subprocess.PIPE, text=True
    ).stdout
    seconds = processor_seconds() - before
    print(f"{seconds:.2f} s: {' '.join(arguments)}")
    assert expected in output, f"expected {expected!r} in {output[-500:]!r}"
    assert most_seconds is None or seconds <= most_seconds, "that's too slow"
    return Result(output, seconds)


def remove_campaign():
    pathlib.Path("campaign.json").unlink(missing_ok=True)


def numbered_builds(part_count, numbers):
    """Returns a setup's parts and configurations. Each bit is a part, so c5 has p0 and p2."""
    bits = range(part_count)
    return {
        "parts": {f"p{bit}": {"fit": 10 + 7 * bit, "remove": 5 + 3 * bit} for bit in bits},
        "configurations": {
            f"c{number}": [f"p{bit}" for bit in bits if number >> bit & 1] for number in numbers
        },
    }


def write_setup(**fields):
    """Writes setup.json, which is the example's with these fields replaced."""
    setup = json.loads((EXAMPLE / "setup.json").read_text())
    pathlib.Path("setup.json").write_text(json.dumps({**setup, **fields}))


def write_csv(path, header, rows):
    with open(path, "w") as file:
        for row in [header, *rows]:
            print(*row, sep=",", file=file)


def write_points(rows):
    """Writes points.csv. A row has an id, configuration, speed, alpha, beta and maybe priority."""
    header = ["id", "configuration", "speed", "alpha", "beta", "priority"]
    write_csv("points.csv", header[:len(rows[0])], rows)


def write_grid(drifts, conditions, channels):
    """Writes points.csv, with each condition in each configuration, and a log.csv of them all.

    `drifts` has the configurations. Each has one run, in which its last channel drifts by that
    much. The readings are a minute apart from 2025-01-01T00:01:00Z. Returns the last one's time.
    """
    write_points([
        (f"{name}-{number}", name, *condition)
        for name in drifts
        for number, condition in enumerate(conditions)
    ])

    def zero(drift):
        return ("zero", 0, "", "", *[0] * (len(channels) - 1), drift)

    points = [("point", *condition, *[""] * len(channels)) for condition in conditions]
    clock = datetime.datetime(2025, 1, 1, tzinfo=datetime.timezone.utc)
    rows = []
    for name, drift in drifts.items():
        for reading in [zero(0), *points, zero(drift)]:
            clock += datetime.timedelta(minutes=1)
            rows.append((clock.isoformat(), name, *reading))

    header = ["time", "configuration", "kind", "speed", "alpha", "beta", *channels]
    write_csv("log.csv", header, rows)
    return clock
