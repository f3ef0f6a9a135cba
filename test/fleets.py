#!/usr/bin/env python3
"""Chooses from a port's whole fleet, whose tugs all differ, and checks the time and the memory."""
import random
import resource

from harness import example_job, read_booking, read_usual, run

JOB = example_job()
STATIONS = JOB["ship"]["stations"]
PLACES = [(station, work) for station in STATIONS for work in ("pull", "push") if work in station]


def narrower_at_the_bow(i, _):
    bow = {"station": "Bow", "angles": {"from": 270 + i, "to": 90 - i}}
    return 40 + i, [bow] + [{"station": station["name"]} for station in STATIONS[1:]]


def seven_places(i, rng):
    return 40 + i, [{"station": at["name"], "only": work} for at, work in rng.sample(PLACES, 7)]


def equal_pulls(i, rng):
    return 60, seven_places(i, rng)[1]


def narrowed(at, work, start, end):
    angles = {"from": at[work]["angles"]["from"] + start, "to": at[work]["angles"]["to"] - end}
    return {"station": at["name"], "only": work, "angles": angles}


def own_angles(_, rng):
    places = rng.sample(PLACES, rng.randint(1, 10))
    own = [narrowed(*place, rng.randrange(20), rng.randrange(20)) for place in places]
    return rng.randint(30, 80), own


def narrower_everywhere(i, _):
    """No tug can take over from another at any station, which is the hardest case."""
    return 40 + i, [narrowed(*place, i // 2, (i + 1) // 2) for place in PLACES]


def fleet(kind, size, seed=0):
    rng = random.Random(seed)
    drawn = [kind(i, rng) for i in range(size)]
    return [{"name": f"T{i}", "pull_t": t, "attachments": own} for i, (t, own) in enumerate(drawn)]


def run_fleet(tugs, options, seconds):
    sections = run({**JOB, "tugs": tugs}, options, exit_codes=[0, 1], seconds=seconds)
    megabytes = resource.getrusage(resource.RUSAGE_CHILDREN).ru_maxrss // 1024
    assert megabytes < 500, f"{len(tugs)} tugs took {megabytes} MB with '{options}'"
    return sections


def check_two_will_do(tugs):
    cover = read_booking(run_fleet(tugs, "--gust 30", seconds=10)).cover
    assert "\nCOVERED. Order 2 tugs: " in cover
    assert read_usual(run_fleet(tugs, "", seconds=60)).advice.startswith("Order at least 2 tugs.")


def loads_by_count(tugs, options):
    rows = read_usual(run_fleet(tugs, options, seconds=60)).advice.splitlines()[2:]
    return {count: int(row.split()[1][:-1]) for count, row in enumerate(rows) if "%" in row}


def limits_by_count(tugs, options):
    rows = read_booking(run_fleet(tugs, options, seconds=30)).cover.split("Limit\n")[1].splitlines()
    return [float(row.split()[1].replace("-", "-1")) for row in rows]


def check_no_part_does_better(tugs, rng):
    """The allowances are one step of a printed figure."""
    wind = f"--from {rng.randrange(360)} --wind {rng.randint(20, 30)}"
    booking = f"{wind} --gust 35 --swing {rng.randrange(30)}"
    loads, limits = loads_by_count(tugs, wind), limits_by_count(tugs, booking)
    strongest = sorted(tugs, key=lambda tug: -tug["pull_t"])
    for among in (6, 10, 14, len(tugs)):
        part = rng.sample(strongest[:among], 6)
        for count, load in loads_by_count(part, wind).items():
            assert loads[count] <= load + 1, (wind, part)
        own = limits_by_count(part, booking)
        assert len(limits) <= len(own), (booking, part)
        assert all(best >= limit - 0.11 for best, limit in zip(limits, own)), (booking, part)


# The smaller fleet comes first, so that a fault is found before it takes all the machine's memory.
for size in (22, 28):
    check_two_will_do(fleet(narrower_at_the_bow, size))
    check_two_will_do(fleet(seven_places, size))

KINDS = [narrower_at_the_bow, seven_places, equal_pulls, own_angles, narrower_everywhere]
for seed, kind in enumerate(KINDS * 2):
    check_no_part_does_better(fleet(kind, 28, seed), random.Random(seed))

for kind in (narrower_at_the_bow, seven_places):
    check_two_will_do(fleet(kind, 60))
    assert len(limits_by_count(fleet(kind, 28), "--gust 200 --swing 180 --spare")) == 29
