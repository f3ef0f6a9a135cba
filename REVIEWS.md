# Reviews

## 2027-01-08, at add4fbe

One bug was found, in time and memory. No wrong answer or panic was found.

### Bug: a port's whole fleet takes minutes, or gigabytes, if the tugs' attachments differ

**Input.** The example's ship and weather, with N tugs that can all take all six stations. Each is
stronger than the last, but has narrower angles at the bow. Run this as
`python3 fleet.py N > fleet.json`:

    import json, sys
    job = json.load(open("examples/container-ship.json"))
    rest = [{"station": s["name"]} for s in job["ship"]["stations"][1:]]
    job["tugs"] = [{"name": f"T{i}", "pull_t": 40 + i, "attachments":
        [{"station": "Bow", "angles": {"from": 270 + i, "to": 90 - i}}] + rest}
        for i in range(int(sys.argv[1]))]
    print(json.dumps(job))

**The right answer.** A report within about a minute: README.md says that "choosing among 28 tugs
that all have different attachments takes about a minute". Two tugs hold her, and only six can be
placed. If all 28 have T0's angles, the report takes 0.4 s and the booking 0.1 s.

**What it did,** on four idle cores:

| N | Command | Result |
|-|-|-|
| 16 | `tugs fleet.json` | 29 s |
| 20 | `tugs fleet.json` | 134 s |
| 28 | `tugs fleet.json` | No output. I stopped it at 10 GB, after 55 s |
| 24 | `tugs fleet.json --gust 30` | Books two tugs in 2 s, but uses 4.5 GB |
| 28 | `tugs fleet.json --gust 30` | No output. I stopped it at 10 GB, after 7 s |

It isn't only angles. With each tug allowed a random seven of the ship's ten places to pull or push,
20 tugs took 32 s, and 24 had printed nothing after four minutes. This only hurts a pilot who enters
a large fleet and lets the program choose. Picking four of the 28 with `--tug` takes 0.1 s.

### Known gaps that could hurt a user, for the owner to decide

- **A wrong sign of `cn` gives wrong orders with no warning.** Flip it in the example's wind table,
  and run `--from 30 --wind 40`. She's HELD at 49%, against the true 48%, but the orders would leave
  about 10,000 t·m turning her. README.md says that this sign can't be checked.
- **The radio block doesn't repeat NOT HELD or a warning of a lull.** Give the example 2 kn of current
  from 270°, and run `--from 90 --wind 45 --calls`. The calls are for 5 and 10 tonnes, and only the
  line under the verdict says that a lull may lose her.
- **A small tug working flat out is called for much less.** One of 9.5 t is told `pull 5 tonnes`, and
  one of 4.5 t `push gently`, even under NOT HELD. This bears on the open question in NOTES.md.
- **A faint current can turn the verdict.** Take away the example's thrusters, and run
  `--tug Atlas --from 0 --wind 20`. With no current she's HELD, up to 65.2 kn. With 0.01 kn from 090°
  it's "NOT HELD. Left unbalanced: less than 0.1 t." That errs on the safe side.
- **A repeated name gets through if it has a trailing space.** Tugs `"Brage"` and `"Brage "` are both
  accepted, and get different calls that sound as if they're for one tug.

### What was tried

- About 17,800 random jobs of up to four tugs and five stations, each as a report and as a booking,
  against a separate solver with its own loads that tries every placing. It compared verdicts, the
  hardest load, what's left unbalanced, warnings, both charts, the load for each number of tugs and
  a booking's limits. About 20,500 more, of up to six tugs and eight stations, were compared at the
  stations printed. The only differences were within the allowance of 0.1 kg.
- In all of those, each printed order and call was read back against the angles, ratings and pulls,
  and the orders against the balance.
- About 85,000 odd jobs, for panics and hangs: faint weather, wind against current, 12 m boats, pulls
  from 1 kg to 10,000 t, and stations at one point. In 800 more, the wind and the gust were narrowed
  down to any speed at which the verdict turns.
- About 1,800 jobs of six to eight tugs at eight or ten stations, for time. The slowest took 45 s.
- Files that are cut short, doubled, nested, in UTF-16 or have repeated keys; odd names, numbers and
  options; the report piped back in; and a full disk.
- Not tried: rule 8 of NOTES.md, on wasted force.

## 2027-01-08, at fb2b6dd

A second review of the same code, which looked where the first didn't. No new bug was found. The one
above is still open.

### More gaps that could hurt a user, for the owner to decide

- **A booking can rely on the current, and doesn't say so.** Give the example 1.2 kn of current from
  270°, and run `--from 90 --wind 35 --gust 40`. It says "COVERED. Order 2 tugs". At slack water those
  two can't hold even the 35 kn, and the same booking takes four. A lull in the wind is warned of,
  but a current that slackens isn't.
- **The closest orders can swing a ship that the weather only sets sideways.** Run the example with
  `--from 90 --wind 40 --tug Atlas`. The weather turns her by 143 t·m, and the orders leave 3,075 t·m.
  With no thrusters, `--from 105 --wind 25 --tug Atlas` takes 245 t·m to 6,079 t·m. Both are printed
  under NOT HELD, and follow from the sum that NOTES.md says the orders are chosen by.
- **A booking can say NOT HELD of a forecast that its tugs could hold.** Run the example with
  `--wind 40 --spare`. After NOT COVERED it says "In the forecast wind: NOT HELD" and "These orders
  come closest". With just `--wind 40`, the same four tugs hold her at 86%, on other stations. The
  booking shows the placing with the highest limit after a loss, and gives no hint of the other.
- **Angles entered the wrong way round give a towline that leads through the ship.** Swap the
  example's Stern to `{"from": 280, "to": 80}`, and run `--from 0 --wind 60`. She's HELD, with Atlas
  on the stern told to pull at 355°, straight up the deck. Angles aren't set against positions.

### What was tried

- Rule 8, on 12,000 random jobs of up to six tugs, nine stations and four thrusters, held or not. A
  scratch build printed the orders to the kilogram, and a separate solver tried all other work at
  their stations. It saved over 0.12 t just once: 0.39 t of 226 t, with the hardest-worked tugs'
  forces the same to the kilogram. That isn't counted as a bug, since the rule is no sharper than
  this: half a kilogram more on those tugs saved over 0.12 t in a third of the jobs that were held.
- 3,000 jobs of up to six tugs and 24 stations, as reports and bookings, against their mirror images
  with the lists shuffled. Each "Best choice" was run again with `--tug`, a charted limit with `--wind`
  and `--gust`, and a "One lost" with each tug left out. All agreed, to within about 1%.
- 5,000 jobs with lopsided tables from 0 to 360, half with the current against the wind. The loads
  matched. So did about 3,400 pieces of advice, which the separate solver tried from a calm up to the
  forecast, and after each loss where the advice covered one.
- 4,000 jobs for time: up to 24 tugs without attachments, up to 50 stations, fixed headings, and
  stations on one side only. None took over 12 s. Six tugs at 28 stations took 50 s with
  `--gust 200 --swing 180 --spare --step 1`.
- 400 jobs of seven to nine nearly equal tugs at 10 to 14 stations, for long searches. Three ran past
  40 s, and the rest agreed with their mirror images. The slowest, nine tugs at 13 stations, took
  98 s, which is about what README.md warns of.
- No tugs, no stations, 80 tugs, 20 thrusters and 39 attachments; names in other scripts; repeated
  options; a byte order mark, a link, a pipe and a closed output; and one core against four.
