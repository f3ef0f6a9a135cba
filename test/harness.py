"""What the scripts share: the example's job, and a way to run the built program."""
import json
import os
import subprocess
from collections import namedtuple

EXAMPLE = os.path.join(os.path.dirname(__file__), "..", "examples", "container-ship.json")

# The sections of each report, when it has no calls. `outcomes` pairs each verdict with its orders.
UsualReport = namedtuple("UsualReport", "heading weather verdict orders advice on_station moved key")
BookingReport = namedtuple("BookingReport", "heading weather cover outcomes chart key")


def example_job():
    with open(EXAMPLE, encoding="utf-8") as file:
        return json.load(file)


def run(job, options, exit_codes, seconds=None):
    """Returns the report's sections."""
    done = subprocess.run(
        [os.environ["PROGRAM"], "-", *options.split()],
        input=json.dumps(job),
        capture_output=True,
        encoding="utf-8",
        timeout=seconds,
    )
    assert done.returncode in exit_codes, done
    return done.stdout.split("\n\n")


def read_usual(sections):
    return UsualReport(*sections)


def read_booking(sections):
    heading, weather, cover, *rest, chart, key = sections
    assert len(rest) % 2 == 0, rest
    return BookingReport(heading, weather, cover, list(zip(rest[::2], rest[1::2])), chart, key)
