# Tug force allocation

This is a command for harbor pilots who are preparing a berthing. You describe the ship, the tugs and
the weather in a file. It tells you how many tugs to order, where each should push or pull to hold
her against wind and current, and the strongest wind they can withstand, even if one is lost.

Before you rely on an answer, read [What it can't tell you](#what-it-cant-tell-you).

## Planning a berthing

Build the command with `stet build -o tugs`, and run it on the example, a container ship with four
tugs. This is the whole report:

    $ ./tugs examples/container-ship.json --step 90
    Northern Star
    Directions count clockwise from the bow. A heading is the way a tug moves the ship.

                              Forward       Sideways         Turning
    Wind 28 kn from 070°      4.2 t astern  98.7 t to port   1015 t·m bow to port
    Current 0.8 kn from 020°  0.9 t astern  17.5 t to port   834 t·m bow to port
    Together                  5.1 t astern  116.2 t to port  1848 t·m bow to port

    HELD, with the hardest-worked tug at 42% of its pull.

    Tug           Station        Work    Heading   Force  Of pull  Of rating
    Atlas         Port quarter   push       074°  29.1 t      42%        36%
    Brage         Stern          pull       099°  24.9 t      42%        39%
    Castor        Bow            pull       090°  24.9 t      42%        39%
    Dolly         Port shoulder  push       086°  16.6 t      42%        21%
    Bow thruster                 thrust     090°  22.0 t
    Main engine                  thrust     180°   0.1 t

    Order at least 2 tugs. Order 4 to withstand this wind if any one is lost.
    Tugs  Hardest-worked  Wind limit  One lost  Best choice
       0        not held
       1        not held
       2             73%        32.3       7.7  Atlas, Brage
       3             51%        36.4      15.4  Atlas, Brage, Castor
       4             42%        41.1      28.4  Atlas, Brage, Castor, Dolly

    Limiting winds if the tugs stay on these stations
    From   All tugs  One lost  Worst loss  0    10   20   30   40   50   60
    000°       96.2      72.6  Castor      ██████████████████████████████>
    070°*      41.1      28.4  Castor      ██████████████░░░░░░
    090°       41.7      28.9  Castor      ██████████████░░░░░░
    180°       97.7      58.5  Brage       █████████████████████████████░>
    270°       39.0      25.0  Castor      ████████████░░░░░░░

    Limiting winds if the tugs move to the best stations for each case
    From   All tugs  One lost  Worst loss  0    10   20   30   40   50   60
    000°      106.4      91.8  Atlas       ██████████████████████████████>
    070°*      42.3      34.2  Atlas       █████████████████░░░░
    090°       41.7      34.2  Atlas       █████████████████░░░
    180°      109.9      95.4  Atlas       ██████████████████████████████>
    270°       43.7      35.1  Atlas       █████████████████░░░░

    Limiting winds are in knots, with the same current. * marks the forecast's direction.
    █ is held with any one tug lost, and ░ only with all of them.
    A dash means that the current can't be held even in a calm.

Read it from the top:

1. **The weather** is what the wind and the current do to her. Here they set her 116.2 t to port.
2. **The verdict** is HELD if the tugs and thrusters can cancel all of that. Otherwise it's NOT HELD,
   with the force that's left unbalanced.
3. **The orders** are for all the tugs that you entered, and keep the hardest-worked one as lightly
   loaded as possible. The last two columns give each force as a share of the tug's pull, and of the
   fitting's rating.
4. **The advice** says how many tugs to order. Its table has the best choice of each number of tugs,
   and the strongest wind that they hold from the forecast's direction, in knots. Here Atlas and
   Brage hold up to 32.3 kn, but only 7.7 kn if one of them is lost.
5. **The charts** give the strongest wind from each direction, with all the tugs and with one lost.
   "Worst loss" is the tug that would be missed most. In the first chart the tugs stay where the
   orders put them, as they would when a line parts. In the second they have time to move.

These options change the job without editing the file:

| Option | What it does |
|-|-|
| `--wind KNOTS`, `--from DEGREES` | They replace the file's wind, which is called the forecast below. |
| `--tug NAME` | It uses only the tugs that you name. Add `--tug Atlas --tug Brage` to see the orders for those two. |
| `--step DEGREES` | It sets the degrees between the charts' rows. The default is 30. |

A file named `-` is standard input. The exit code is 0 if the ship is held, 1 if she isn't, 2 for bad
input and 3 if the output was lost.

## Booking for gusts, a shifting wind and a lost tug

The report above places the tugs for the forecast alone. A booking orders the fewest tugs that cover
more than that, on the stations that give them the highest limit. They stay there whatever happens,
but may change heading, and between pushing and pulling. Any of these options asks for a booking:

| Option | What it asks for |
|-|-|
| `--gust KNOTS` | Cover every wind from a calm to this speed, which is from the forecast's (the default) to 200. |
| `--swing DEGREES` | Cover every whole degree up to this far either side of the forecast, from 0 (the default) to 180. |
| `--spare` | Cover the loss of any one tug. |

A booking begins like this:

    $ ./tugs examples/container-ship.json --from 280 --wind 20 --gust 25 --swing 20 --spare | head -n 16
    Northern Star
    Directions count clockwise from the bow. A heading is the way a tug moves the ship.

                              Forward       Sideways             Turning
    Wind 20 kn from 280°      1.1 t astern  52.0 t to starboard  173 t·m bow to starboard
    Current 0.8 kn from 020°  0.9 t astern  17.5 t to port       834 t·m bow to port
    Together                  2.0 t astern  34.5 t to starboard  661 t·m bow to port

    To cover: a calm to 25 kn, from 260° to 300°, with any one tug lost.
    COVERED. Order 3 tugs: Atlas, Brage, Castor.
    WARNING: this booking relies on the current, and doesn't cover her at slack water.
    Tugs  Limit
       0      -
       1      -
       2   23.6
       3   25.9

Each "Limit" is the strongest wind that at most that many tugs hold, from the worst direction and
after the worst loss that you asked for. It's found to within 0.05 kn, or 1% after a very long search,
and those tolerances don't apply to whether the gust is covered.

The rest, which is in [examples/booking.txt](examples/booking.txt), has a verdict and orders for the
forecast, then the same for each loss if you asked for a spare, and then the chart for these stations.
The exit code is 0 if she's covered and otherwise 1, even if the forecast is held.

If nothing covers, the report says NOT COVERED and shows the placing with the highest limit. That
placing may not hold the forecast, though another does. So if the first verdict is NOT HELD, and the
same command without these options says HELD, "These orders come closest." is followed by this line,
which a verdict for a lost tug never gets:

    Another placing holds her in this wind. To see it, leave out --gust, --swing and --spare.

## Calling the orders on the radio

With `--calls`, each table of orders is followed by a block to read out, under NOT HELD and in a
booking too:

    $ ./tugs examples/container-ship.json --calls | grep -A 4 radio
    On the radio:
    Atlas, push 30 tonnes, heading 075.
    Brage, pull 25 tonnes, heading 100.
    Castor, pull 25 tonnes, heading 090.
    Dolly, push 15 tonnes, heading 085.

Each row is rounded to the nearest 5 t and 5°, and a force that comes to 0 is called as `gently`. A
tug with no work is told to `stand by`. Thrusters, and tugs with no station free, aren't called.

A call is never rounded past a fitting's rating, the tug's pull or a working angle. So 63.0 t on a
64 t fitting is `60 tonnes`, and 072° on a line that may lead from 072° to 108° is `heading 075`. If
the multiples of 5° on both sides are outside the angles, the call has the row's own heading.

Calls are a starting point for you to trim by eye, so they needn't balance. The verdicts, the limits
and the exit code still rest on the orders in the table.

## Warnings

There are three warnings. None of them changes the orders, the figures or the exit code.

**A lull.** A wind may be helping to hold her against the current. If the tugs as placed might lose
her in a lighter wind from the same direction, HELD is followed by this line:

    WARNING: with the tugs placed as below, she may be lost in a lull.

If the fewest tugs that hold her might lose her in that way, the advice adds a sentence such as
"Order 3 to hold her in a lull.", or else "No choice below is safe in a lull."

**Slack water.** A current may be helping to hold her against the wind. If the tugs booked, on their
stations, wouldn't cover the same gust, swing and losses with no current, COVERED is followed by this:

    WARNING: this booking relies on the current, and doesn't cover her at slack water.

**Reversed angles.** Swapping `from` and `to` in a station's angles gives the rest of the circle, and
a towline that can lead through the ship. So if a station's pull angles include its heading to
midships on the centerline, to the nearest degree, or its push angles include the opposite, a report
or a booking has a line like this near its top:

    WARNING: check the pull angles at Stern, which may be the wrong way round.

The angles are still used as entered. A station at that very point gets no warning, and a tug's own
angles aren't checked.

## The job file

Start from [the example](examples/container-ship.json), whose figures are made up. Directions are
whole degrees clockwise from the bow, so 90 is to starboard. A position is `{"x_m", "y_m"}`, forward
of midships and to starboard of the centerline. Forces are in tonnes.

| Field | What it holds |
|-|-|
| `wind`, `current` | `speed_kn`, and `from`, the direction that it comes from |
| `tugs` | Each has a `name` and `pull_t`. It can take any station, or if it has `attachments`, only those, and that list can't be empty. Each names a `station`, and may restrict the tug there with `only` (`"pull"` or `"push"`) and its own `angles` |
| `ship.name`, `ship.length_m` | The length is the one that `cn` is based on |
| `ship.stations` | Each has a `name`, a position `at`, and `pull`, `push` or both. Each of those has `angles` and `rating_t` |
| `ship.thrusters` | Optional. Each has a `name`, `at`, `thrust_t` and a `kind`: `"tunnel"` (to either side), `"azimuth"` (all round) or `"propeller"` (ahead, and astern if it has `astern_t`) |
| `ship.above_water`, `ship.below_water` | `front_area_m2`, `side_area_m2` and `coefficients`, for the wind and for the current |
| `air_density`, `water_density` | Optional, in kg/m³: 1.225 and 1025 |

**Angles** run clockwise, as in `{"from": 260, "to": 100}` across the bow. They and the printed
headings are the direction of the force on the ship: where a towline leads, or where a pushing tug
points. So a tug on the port side pulls at about 270°, and pushes at about 90°.

**Coefficients** are rows of `from`, `cx`, `cy` and `cn`, which are interpolated in straight lines.
They run from 0 to 360, or from 0 to 180 to be mirrored. With q = ½ × density × speed², the force is
q × front area × `cx` forward and q × side area × `cy` to starboard. The moment about midships is
q × side area × length × `cn`, bow to starboard. So a wind from starboard has a negative `cy`.
A row whose force would draw her upstream is refused. That doesn't catch every wrong sign, and the
sign of `cn` can't be checked at all.

## What it can't tell you

- **It adds no safety margin.** A tug may be asked for 100% of its pull. Enter the pull that a tug can
  really keep up, and choose your own margin.
- **It's a static balance,** with no allowance for waves or a tug's wash on the hull. A gust counts as
  a steady wind, and a tug changes its work in no time.
- **A wrong sign in the coefficients can give wrong orders with no warning.** If the sign of `cn` is
  flipped in the example's wind table, `--from 30 --wind 40` still says HELD, but its orders would
  leave about 10,000 t·m turning her.
- **It tries only the current that you entered,** and in a booking, slack water. Currents in between
  aren't tried, and nor is a turn of the tide.
- **The advice for a lull or a loss may ask for more tugs than a better placing would need,** because
  its tugs and stations are chosen for the lightest load in the forecast. A booking finds that placing.
- **The orders under NOT HELD can swing a ship that the weather only sets sideways,** since they may
  trade sideways force for a turning moment. In the example with `--from 90 --wind 40 --tug Atlas`,
  the weather turns her by 143 t·m, and the orders leave 3,075 t·m. Read what's left unbalanced
  before you give them.
- **A faint current can turn the verdict.** If a lone tug can't exactly cancel 0.01 kn on the beam,
  the report may say "NOT HELD. Left unbalanced: less than 0.1 t.", and the limit may drop to 0.0 or
  a dash. That errs on the safe side.
- **The radio calls don't repeat NOT HELD or a warning of a lull.** Light calls don't mean that she's
  safe, so read the verdict above them.
- **A small tug that's working flat out is called for much less.** One of 9.5 t is told `5 tonnes`,
  and one of 4.5 t `gently`, even under NOT HELD.

## How long it takes

The example takes about 10 ms. Larger jobs take longer, and a search always runs to its end:

- A report for ten tugs at twelve stations usually takes seconds. At sixteen stations, eight tugs of
  nearly equal pulls can take half a minute when they're heavily loaded, and ten can take minutes.
  Nine such tugs at thirteen stations have taken 98 s.
- A booking with all three options, for six tugs at eight stations, usually takes about a second, and
  the slowest of 1,000 random jobs took 12 s. Six tugs at 28 stations have taken 50 s. Eight tugs at
  twelve stations take about half a minute if nothing covers, and more can take far longer.

You can enter a port's whole fleet, and let the command choose. These times are for the example's
ship and weather, on four cores. No run took over 20 MB.

| Tugs of 40 t, 41 t and so on | Report | `--gust 30` | `--gust 200 --swing 180 --spare` |
|-|-|-|-|
| 28, each with narrower angles at the bow than the last | 0.2 s | under 0.1 s | 0.7 s |
| 28, each with a random seven of the ten places to pull or push | 0.1 s | under 0.1 s | 0.6 s |
| 200 of those | 5 s | 0.1 s | 1 s |

What stays slow is a booking from a large fleet that fills most of the stations or isn't covered:
- If each of 28 tugs has narrower angles than the last at *every* station, the report takes 0.4 s,
  but `--gust 200` takes 7 s, and `--gust 200 --spare` six minutes.
- With ten stations, and 28 tugs that can each take a random 70% of the places, the report takes
  0.6 s, `--gust 200` 2 s, and `--gust 200 --swing 180 --spare` 40 s. With sixteen stations, the
  report takes 4 s, and `--gust 200` hadn't finished after nine minutes.

## What's proved and what's only tested

A proof covers every job that could be entered. A test covers only the jobs that were tried.

### Checked on every run

The search for the orders isn't proved. Instead, its answers are checked, and the command stops with
exit code 101 before it would print orders, or rest a limit on orders, that break one of these rules:

- No tug takes two stations, and no station holds two tugs.
- No towline pushes. No pull or push is outside the station's or the tug's working angles, or above
  the fitting's rating or the tug's pull. No thruster works off its axis or above its thrust.
- When the ship is called held, the orders cancel the weather, to within a few kilograms for each tug
  and thruster. That's before they're rounded for print.

The checks of the first two rules are proved to be right. The arithmetic of the third is only tested.

### Proved

Where this list says that a wind "can be held", the proof is that orders passed those checks at a
speed no higher and at a speed no lower, with each tug on the same station, doing the same work, within
the same half turn or less of its angles. That the tugs can then hold the speeds in between is argued
in src/ranges.stet, and is only tested.

- Every wind from a calm up to a chart's "All tugs" can be held, with no gap.
- Every wind up to a chart's "One lost" can be held after the loss of each tug that has a station, or
  else of one that's as strong and can do all its work. That losing the lesser tug is no worse is
  only tested, and can fail where a fraction of a kilogram decides the limit.
- The report warns of a lull just when she's held and the first chart's limit from the forecast's
  direction is a dash, or is below the forecast before rounding. If it says HELD with no warning,
  every wind from a calm up to the forecast can be held.
- The advice agrees with the verdict. Some number of tugs is said to hold her just when she's called
  held, and then so is every greater number. It's 0 just when the orders have no work for the tugs.
- If she isn't held, both charts' limits from the forecast's direction are below the forecast. No
  limit in the first chart is above the second chart's. A limit is lowered where these need it.
- If a booking says COVERED, every wind from a calm to the gust, from every direction asked, can be
  held by the tugs shown. With `--spare`, that's so whichever one is lost. Unless the booking warns
  of slack water, it's so with no current too.
- Each verdict in a covered booking is HELD with no warning, and with `--spare` there's one for each
  loss. In any booking, each verdict's orders have passed the checks above, and HELD with no warning
  means that every lighter wind from that direction can be held too.
- A booking points to another placing just when its first verdict is NOT HELD, and the same job
  without a booking would be called held. Which verdict that line is printed under is only tested.
- The search may choose from every station, kind of work and heading that your file allows, and from
  no other.
- A working tug's row has its own name, station and work. Its heading and force, and a thruster's,
  still keep to the angles, ratings, pulls and thrusts once they're rounded for print. That rounding
  never raises a force or a limit.
- A radio call's force and heading keep to the rating, the tug's pull and the working angles, and are
  within 5 t and 5° of its row's. They're the nearest multiples of 5 whenever that pair is allowed.

### Only tested

The proofs leave out three things, which are only tested:

- They don't show that the first chart, the warning of a lull and a booking keep each tug on the
  station that's printed for it.
- They don't cover the limits in the advice's table, or in a booking's table of "Tugs" and "Limit".
- They stop at the rounded figures. Converting those between units, writing them and the warnings as
  text, and putting the rows and sections together are only tested.

These are only tested too:

- **The placing is the best, NOT HELD is true, the least is left unbalanced, and no limit is too low.**
  Random jobs of up to three tugs and four stations, with thrusters and a current, are compared with
  a slow model that finds its answer another way (src/model.tests). Jobs of up to four tugs and six
  stations are given weather that's made to fit known orders.
- **No other work at the same stations would save force,** whether she's held or not. For random jobs
  of up to four tugs, all such work is tried at every whole degree, by a judge that shares the
  program's simplex method (src/thrift.tests).
- **The orders are printed correctly.** Those of random jobs, with attachments and thrusters, are read
  back from the text and held to the rules and the balance (src/printed.tests).
- **Each tug on station gets one call,** with its own name and work, and the right figures if the
  nearest aren't allowed. The calls of random jobs and bookings are worked out afresh from the text
  of their rows, and `--calls` must change nothing else (src/printed_calls.tests).
- **No fewer tugs would do, and the advice has the best ones,** with their loads and limits. Random
  fleets of up to six are compared with every team (src/fleet.tests). Reports and bookings for fleets
  of 28 are timed, and compared with those for some sixes of their tugs (test/fleets.py).
- **A booking has the fewest tugs and the highest limits, and NOT COVERED is true.** Every choice of
  stations is tried for random jobs of up to four tugs and four stations, and of five tugs at three
  (src/choice.tests). Jobs of up to three tugs are also tried with a gust at the very limit, and
  compared with the model. Each verdict and its orders are compared with the report for those tugs
  without a booking (src/printed_booking.tests).
- **A warning of slack water isn't a false alarm,** to within 0.002% of the gust. The model tries the
  printed placings of random bookings with no current (src/printed_booking.tests).
- **The advice for a lull is right.** Its words are compared with the table's unrounded limits, and
  the model tries the tugs that it advises in lighter winds.
- **A limit reaches a forecast that's held, if there's no current.** With one, a lighter wind may be
  impossible to hold, and then the limit is rightly below the forecast.
- **The forces of wind and current are right.** They're compared with calculations by hand. The
  search, the checks and the model all share them.
- **Reversed angles are warned of.** That's tried on random stations (src/reversed_angles.tests).
- **The file and the options are read correctly,** and the report is laid out as shown above.

## For programmers

Run `stet test --scripts` for the tests, and `stet prove` for the proofs. [NOTES.md](NOTES.md) has the
rules that must always hold. The code in src/ uses these words, each for one thing:

| Word | Meaning |
|-|-|
| place, placing | A place is a tug at a station. A placing is a list of places that uses no tug or station twice. |
| post, lineup | A post is a place along with the work there: to push or to pull, within one sector of headings. A lineup is a list of posts that uses no tug or station twice. |
| `placed` | This is a job whose tugs are each kept to the station that a placing gives them. |
| `limit`, `capacity` | A limit is a wind speed, and a capacity is in tonnes. |

With a lineup chosen, the balance is a linear program (balance.stet). A branch-and-bound search makes
that choice (search.stet). Separate checks judge its orders (orders.stet), and the ranges of winds
behind each limit (ranges.stet). findings.stet gathers the results for the usual report.

A booking (booking.stet) treats each placing as a job of its own (placing.stet), and takes its limit
in the usual way (cover.stet). A second search chooses the placing (choice.stet), and rules out most
by the way that earlier ones failed (weakness.stet). Both searches choose the tugs as they place them.

report.stet lays out both reports, with figures from rounding.stet and calls from radio.stet. The
main*.tests files run the whole command, and compare its output with the reports in test/reports/.
