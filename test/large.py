#!/usr/bin/env python3
"""Plans for far more tugs and stations than a real berthing has, and checks what's printed.

The tugs' pulls are all close but different, which is the search's hardest case.
"""
import math
import re
import time

from harness import example_job, read_booking, read_usual, run


def large_job(tugs=10, spacing_m=40):
    job = example_job()
    bow, port, starboard, *_, stern = job["ship"]["stations"]
    job["ship"]["stations"] = [bow, stern] + [
        {**side, "name": f"{side['name']} {x}", "at": {**side["at"], "x_m": x}}
        for x in range(-120, 121, spacing_m)
        for side in (port, starboard)
    ]
    job["tugs"] = [{"name": f"Tug {n}", "pull_t": 60 + n} for n in range(tugs)]
    return job


def read_load(text):
    """Returns the forward force, the force to starboard and the moment that a line names."""

    def part(positive, negative):
        found = re.search(rf"([\d.]+) ({positive}|{negative})", text)
        return 0 if not found else float(found[1]) * (1 if found[2] == positive else -1)

    return [
        part("t ahead", "t astern"),
        part("t to starboard", "t to port"),
        part("t·m bow to starboard", "t·m bow to port"),
    ]


def check_orders(job, weather, verdict, orders):
    total = read_load(weather.splitlines()[-1])
    pulls = {tug["name"]: tug["pull_t"] for tug in job["tugs"]}
    free = {part["name"]: part for part in job["ship"]["stations"] + job["ship"]["thrusters"]}
    rounding = 0.1
    for line in orders.splitlines()[1:]:
        cells = re.split(r"  +", line)
        if cells[-1] in ("stop", "stand by"):
            continue
        if cells[1] == "thrust":
            cells.insert(0, None)
        tug, place, action, heading, force = cells[:5]
        part, heading, force = free.pop(place), int(heading[:-1]), float(force[:-2])
        if tug:
            angles = part[action]["angles"]
            assert 0 <= force <= min(pulls.pop(tug), part[action]["rating_t"]), line
            assert (heading - angles["from"]) % 360 <= (angles["to"] - angles["from"]) % 360, line
        forward = force * math.cos(math.radians(heading))
        starboard = force * math.sin(math.radians(heading))
        total[0] += forward
        total[1] += starboard
        total[2] += part["at"]["x_m"] * starboard - part["at"].get("y_m", 0) * forward
        rounding += 0.1 + force * math.radians(0.5)

    half_length = job["ship"]["length_m"] / 2
    for found, reported, arm in zip(total, read_load(verdict), (1, 1, half_length)):
        assert abs(found - reported) <= rounding * arm, (verdict, orders)


def check(job, wind_kn, exit_code):
    report = read_usual(run(job, f"--wind {wind_kn}", [exit_code]))
    check_orders(job, report.weather, report.verdict, report.orders)


def check_booking(job, gust_kn, exit_code):
    started = time.monotonic()
    options = f"--gust {gust_kn} --swing 180 --spare"
    report = read_booking(run(job, options, [exit_code]))
    assert time.monotonic() - started < 60, "a booking of this size should take seconds"
    assert len(report.outcomes) == 1 + len(job["tugs"]), report.outcomes
    for verdict, orders in report.outcomes:
        check_orders(job, report.weather, verdict, orders)


def check_calls(job, options, exit_code):
    parts = iter(run(job, f"{options} --calls", [exit_code]))
    for plain in run(job, options, [exit_code]):
        assert next(parts) == plain
        if plain.startswith("Tug  "):
            title, *calls = next(parts).splitlines()
            assert title == "On the radio:"
            assert [call.split(",")[0] for call in calls] == re.findall(r"Tug \d+", plain), calls
    assert not list(parts)


check(large_job(), 55, exit_code=0)
check(large_job(), 90, exit_code=1)

# Six tugs at eight stations.
check_booking(large_job(6, 120), 38, exit_code=0)
check_booking(large_job(6, 120), 200, exit_code=1)

check_calls(large_job(), "--wind 90 --step 360", exit_code=1)
check_calls(large_job(6, 120), "--gust 38 --swing 180 --spare", exit_code=0)
