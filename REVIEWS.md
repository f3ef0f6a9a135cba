# Reviews

## 2027-01-08, at add4fbe

One bug was found, in time and memory. No wrong answer or panic was found.

### Bug: a port's whole fleet takes minutes, or gigabytes, if the tugs' attachments differ

**Input.** The example's ship and weather, with N tugs that can all take all six stations. Each is
stronger than the last, but has narrower angles at the bow. Run this as
`python3 fleet.py N > fleet.json`:

    import json, sys
    job = json.load(open("examples/container-ship.json"))
    rest = [{"station": s["name"]} for s in job["ship"]["stations"][1:]]
    job["tugs"] = [{"name": f"T{i}", "pull_t": 40 + i, "attachments":
        [{"station": "Bow", "angles": {"from": 270 + i, "to": 90 - i}}] + rest}
        for i in range(int(sys.argv[1]))]
    print(json.dumps(job))

**The right answer.** A report within about a minute: README.md says that "choosing among 28 tugs
that all have different attachments takes about a minute". Two tugs hold her, and only six can be
placed. If all 28 have T0's angles, the report takes 0.4 s and the booking 0.1 s.

**What it did,** on four idle cores:

| N | Command | Result |
|-|-|-|
| 16 | `tugs fleet.json` | 29 s |
| 20 | `tugs fleet.json` | 134 s |
| 28 | `tugs fleet.json` | No output. I stopped it at 10 GB, after 55 s |
| 24 | `tugs fleet.json --gust 30` | Books two tugs in 2 s, but uses 4.5 GB |
| 28 | `tugs fleet.json --gust 30` | No output. I stopped it at 10 GB, after 7 s |

It isn't only angles. With each tug allowed a random seven of the ship's ten places to pull or push,
20 tugs took 32 s, and 24 had printed nothing after four minutes. This only hurts a pilot who enters
a large fleet and lets the program choose. Picking four of the 28 with `--tug` takes 0.1 s.

### Known gaps that could hurt a user, for the owner to decide

- **A wrong sign of `cn` gives wrong orders with no warning.** Flip it in the example's wind table,
  and run `--from 30 --wind 40`. She's HELD at 49%, against the true 48%, but the orders would leave
  about 10,000 t·m turning her. README.md says that this sign can't be checked.
- **The radio block doesn't repeat NOT HELD or a warning of a lull.** Give the example 2 kn of current
  from 270°, and run `--from 90 --wind 45 --calls`. The calls are for 5 and 10 tonnes, and only the
  line under the verdict says that a lull may lose her.
- **A small tug working flat out is called for much less.** One of 9.5 t is told `pull 5 tonnes`, and
  one of 4.5 t `push gently`, even under NOT HELD. This bears on the open question in NOTES.md.
- **A faint current can turn the verdict.** Take away the example's thrusters, and run
  `--tug Atlas --from 0 --wind 20`. With no current she's HELD, up to 65.2 kn. With 0.01 kn from 090°
  it's "NOT HELD. Left unbalanced: less than 0.1 t." That errs on the safe side.
- **A repeated name gets through if it has a trailing space.** Tugs `"Brage"` and `"Brage "` are both
  accepted, and get different calls that sound as if they're for one tug.

### What was tried

- About 17,800 random jobs of up to four tugs and five stations, each as a report and as a booking,
  against a separate solver with its own loads that tries every placing. It compared verdicts, the
  hardest load, what's left unbalanced, warnings, both charts, the load for each number of tugs and
  a booking's limits. About 20,500 more, of up to six tugs and eight stations, were compared at the
  stations printed. The only differences were within the allowance of 0.1 kg.
- In all of those, each printed order and call was read back against the angles, ratings and pulls,
  and the orders against the balance.
- About 85,000 odd jobs, for panics and hangs: faint weather, wind against current, 12 m boats, pulls
  from 1 kg to 10,000 t, and stations at one point. In 800 more, the wind and the gust were narrowed
  down to any speed at which the verdict turns.
- About 1,800 jobs of six to eight tugs at eight or ten stations, for time. The slowest took 45 s.
- Files that are cut short, doubled, nested, in UTF-16 or have repeated keys; odd names, numbers and
  options; the report piped back in; and a full disk.
- Not tried: rule 8 of NOTES.md, on wasted force.
