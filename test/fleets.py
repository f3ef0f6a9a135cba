#!/usr/bin/env python3
"""Chooses from a port's whole fleet, whose tugs all differ, and checks the time and the memory."""
import json
import os
import random
import resource
import subprocess

EXAMPLE = os.path.join(os.path.dirname(__file__), "..", "examples", "container-ship.json")
with open(EXAMPLE, encoding="utf-8") as file:
    JOB = json.load(file)
STATIONS = JOB["ship"]["stations"]
PLACES = [(station, work) for station in STATIONS for work in ("pull", "push") if work in station]


def narrower_at_the_bow(i, _):
    bow = {"station": "Bow", "angles": {"from": 270 + i, "to": 90 - i}}
    return 40 + i, [bow] + [{"station": station["name"]} for station in STATIONS[1:]]


def seven_places(i, rng):
    return 40 + i, [{"station": at["name"], "only": work} for at, work in rng.sample(PLACES, 7)]


def fleet(kind, size, seed=0):
    rng = random.Random(seed)
    drawn = [kind(i, rng) for i in range(size)]
    return [{"name": f"T{i}", "pull_t": t, "attachments": own} for i, (t, own) in enumerate(drawn)]


def run(tugs, options, seconds):
    """Returns the parts of the report, after its title and the weather."""
    done = subprocess.run(
        [os.environ["PROGRAM"], "-", *options.split()],
        input=json.dumps({**JOB, "tugs": tugs}),
        capture_output=True,
        encoding="utf-8",
        timeout=seconds,
    )
    assert done.returncode in (0, 1), done
    megabytes = resource.getrusage(resource.RUSAGE_CHILDREN).ru_maxrss // 1024
    assert megabytes < 500, f"{len(tugs)} tugs took {megabytes} MB with '{options}'"
    return done.stdout.split("\n\n")[2:]


def check_two_will_do(tugs):
    assert "\nCOVERED. Order 2 tugs: " in run(tugs, "--gust 30", 10)[0]
    assert run(tugs, "", 60)[2].startswith("Order at least 2 tugs.")


# The smaller fleet comes first, so that a fault is found before it takes all the machine's memory.
for size in (22, 28):
    check_two_will_do(fleet(narrower_at_the_bow, size))
    check_two_will_do(fleet(seven_places, size))
