# Tug force allocation

A command for harbor pilots. It finds how tugs should push and pull to hold a ship against wind and
current, how many to order, and the strongest wind they can withstand, with and without the loss of
a tug.

    stet build -o tugs
    ./tugs examples/container-ship.json
    ./tugs examples/container-ship.json --wind 35 --from 250 --tug Atlas --tug Brage --step 45

The first run prints [examples/container-ship.txt](examples/container-ship.txt), which includes:

    HELD, with the hardest-worked tug at 42% of its pull.

    Tug           Station        Work    Heading   Force  Of pull  Of rating
    Atlas         Port quarter   push       074°  29.1 t      42%        36%
    Brage         Stern          pull       099°  24.9 t      42%        39%
    Castor        Bow            pull       090°  24.9 t      42%        39%
    Dolly         Port shoulder  push       086°  16.6 t      42%        21%
    Bow thruster                 thrust     090°  22.0 t
    Main engine                  thrust     180°   0.1 t

    Order at least 2 tugs. Order 4 to withstand this wind if any one is lost.
    Tugs  Hardest-worked  Wind limit  One lost  Best choice
       0        not held
       1        not held
       2             73%        32.3       7.7  Atlas, Brage
       3             51%        36.4      15.4  Atlas, Brage, Castor
       4             42%        41.1      28.4  Atlas, Brage, Castor, Dolly

    Limiting winds if the tugs stay on these stations
    From   All tugs  One lost  Worst loss  0    10   20   30   40   50   60
    000°       96.2      72.6  Castor      ██████████████████████████████>
    030°       49.3      34.1  Castor      █████████████████░░░░░░░
    060°       40.8      28.2  Castor      ██████████████░░░░░░
    070°*      41.1      28.4  Castor      ██████████████░░░░░░
    090°       41.7      28.9  Castor      ██████████████░░░░░░

`--wind` and `--from` replace the file's wind, `--tug` picks some of its tugs, and `--step` sets the
degrees between the charts' rows. A file named `-` is standard input. The exit code is 0 if the ship
is held, 1 if she isn't, 2 for bad input and 3 if the output was lost.

A wind may be helping to hold her against the current. If the tugs as placed might lose her in a
lighter wind from the same direction, the exit code is still 0, but the verdict is followed by:

    WARNING: with the tugs placed as below, she may be lost in a lull.

If the fewest tugs that hold her might, the advice adds a sentence such as "Order 3 to hold her in a
lull.", or else "No choice below is safe in a lull." Tugs and stations are chosen for the lightest
load in the forecast, so the numbers advised for a lull or a loss may be more than a better placing
would need. A booking finds that placing.

This is a static balance, with no allowance for waves or a tug's wash on the hull. A gust counts as a
steady wind, and a tug changes its work in no time. Enter the pull that a tug can really keep up, and
choose your own margin.

## Booking for gusts, a shifting wind and a lost tug

Any of these options asks for a booking:

| Option | What it covers |
|-|-|
| `--gust KNOTS` | Every wind from a calm to this speed, which is from the forecast's (the default) to 200 |
| `--swing DEGREES` | Every whole degree up to this far either side of the forecast, from 0 (the default) to 180 |
| `--spare` | The loss of any one tug |

It orders the fewest tugs that cover all of that, on the stations that give them the highest limit.
They stay there whatever happens, but may change heading, and between pushing and pulling.

    ./tugs examples/container-ship.json --from 280 --wind 20 --gust 25 --swing 20 --spare

That prints [examples/booking.txt](examples/booking.txt), which includes:

    To cover: a calm to 25 kn, from 260° to 300°, with any one tug lost.
    COVERED. Order 3 tugs: Atlas, Brage, Castor.
    WARNING: this booking relies on the current, and doesn't cover her at slack water.
    Tugs  Limit
       0      -
       1      -
       2   23.6
       3   25.9

    In the forecast wind:
    HELD, with the hardest-worked tug at 16% of its pull.

    Tug           Station            Work    Heading   Force  Of pull  Of rating
    Atlas         Starboard quarter  push       266°  10.9 t      16%        14%
    Brage         Bow                pull       071°   8.2 t      14%        13%
    Castor        Stern              pull       270°   9.3 t      16%        15%
    Bow thruster                     thrust     270°  22.0 t
    Main engine                      stop

    In the forecast wind, if Atlas is lost:
    HELD, with the hardest-worked tug at 30% of its pull.

    Tug           Station  Work    Heading   Force  Of pull  Of rating
    Brage         Bow      pull       071°   6.1 t      10%        10%
    Castor        Stern    pull       270°  18.2 t      30%        29%
    Bow thruster           thrust     270°  22.0 t
    Main engine            stop

Each "Limit" is the highest with at most that many tugs, from the worst direction and after the worst
loss that were asked for. It's found to within 0.05 kn, or 1% after a very long search, and those
tolerances don't apply to whether the gust is covered. The orders for each other loss follow, and then
the chart for these stations. If nothing covers, the report says NOT COVERED and shows the placing
with the highest limit. The exit code is 0 if she's covered and otherwise 1, even if the forecast is
held.

The placing shown may not hold the forecast, though another does. So if the first verdict is NOT
HELD, and the same command without these options says HELD, "These orders come closest." is followed
by this line, which a verdict for a lost tug never gets:

    Another placing holds her in this wind. To see it, leave out --gust, --swing and --spare.

The warning under COVERED is printed if the tugs booked, on their stations, wouldn't cover the same
gust, swing and losses with no current. The exit code is still 0. Only the current that you entered
and slack water are tried. Currents in between aren't tried, and nor is a turn of the tide.

## Calling the orders on the radio

    ./tugs examples/container-ship.json --calls

With `--calls`, each table of orders is followed by a block to read out, under NOT HELD and in a
booking too:

    On the radio:
    Atlas, push 30 tonnes, heading 075.
    Brage, pull 25 tonnes, heading 100.
    Castor, pull 25 tonnes, heading 090.
    Dolly, push 15 tonnes, heading 085.

Each row is rounded to the nearest 5 t and 5°, and a force that comes to 0 is called as `gently`. A
tug with no work is told to `stand by`. Thrusters, and tugs with no station free, aren't called.

A call is never rounded past a fitting's rating, the tug's pull or a working angle. So 63.0 t on a
64 t fitting is `60 tonnes`, and 072° on a line that may lead from 072° to 108° is `heading 075`. If
the multiples of 5° on both sides are outside the angles, the call has the row's own heading.

Calls are a starting point for you to trim by eye, so they needn't balance. The verdicts, the limits
and the exit code still rest on the orders in the table.

## The job file

Start from [the example](examples/container-ship.json), whose figures are made up. Directions are
whole degrees clockwise from the bow, so 90 is to starboard. A position is `{"x_m", "y_m"}`, forward
of midships and to starboard of the centerline. Forces are in tonnes.

| Field | What it holds |
|-|-|
| `wind`, `current` | `speed_kn`, and `from`, the direction that it comes from |
| `tugs` | Each has a `name` and `pull_t`. It can take any station, or if it has `attachments`, only those, and that list can't be empty. Each names a `station`, and may restrict the tug there with `only` (`"pull"` or `"push"`) and its own `angles` |
| `ship.name`, `ship.length_m` | The length is the one that `cn` is based on |
| `ship.stations` | Each has a `name`, a position `at`, and `pull`, `push` or both. Each of those has `angles` and `rating_t` |
| `ship.thrusters` | Optional. Each has a `name`, `at`, `thrust_t` and a `kind`: `"tunnel"` (to either side), `"azimuth"` (all round) or `"propeller"` (ahead, and astern if it has `astern_t`) |
| `ship.above_water`, `ship.below_water` | `front_area_m2`, `side_area_m2` and `coefficients`, for the wind and for the current |
| `air_density`, `water_density` | Optional, in kg/m³: 1.225 and 1025 |

**Angles** run clockwise, as in `{"from": 260, "to": 100}` across the bow. They and the printed
headings are the direction of the force on the ship: where a towline leads, or where a pushing tug
points. So a tug on the port side pulls at about 270°, and pushes at about 90°.

Swapping `from` and `to` gives the rest of the circle, and a towline that can lead through the ship.
So if a station's pull angles include its heading to midships on the centerline, to the nearest
degree, or its push angles include the opposite, a report or a booking has this line near its top:

    WARNING: check the pull angles at Stern, which may be the wrong way round.

The angles are still used as entered. A station at that very point gets no warning, and a tug's own
angles aren't checked.

**Coefficients** are rows of `from`, `cx`, `cy` and `cn`, which are interpolated in straight lines.
They run from 0 to 360, or from 0 to 180 to be mirrored. With q = ½ × density × speed², the force is
q × front area × `cx` forward and q × side area × `cy` to starboard. The moment about midships is
q × side area × length × `cn`, bow to starboard. So a wind from starboard has a negative `cy`.
A row whose force would draw her upstream is refused. That doesn't catch every wrong sign, and the
sign of `cn` can't be checked at all.

## How it works

With each tug's station and sector chosen, the balance is a linear program (src/balance.stet). A
branch-and-bound search makes that choice (src/search.stet), and a separate check judges the answer
(src/orders.stet). Another judges the ranges of winds behind each limit (src/ranges.stet), and
src/findings.stet gathers the results for the report. The example takes about 10 ms. Ten tugs at
twelve stations usually take seconds. At sixteen stations, eight tugs of nearly equal pulls can
take half a minute when they're heavily loaded, and ten can take minutes.

A booking (src/booking.stet) treats each placing as a job of its own (src/placing.stet), and takes its
limit in the usual way (src/cover.stet). A second search chooses the placing (src/choice.stet), and
rules out most by the way that earlier ones failed (src/weakness.stet). With all three options, six
tugs at eight stations usually take about a second, and the slowest of 1,000 random jobs took 12 s.
Eight tugs at twelve stations take about half a minute if nothing covers, and more can take far longer.

A port's whole fleet can be entered, since both searches choose the tugs as they place them. These
times are for the example's ship and weather, on four cores. No run took over 20 MB.

| Tugs of 40 t, 41 t and so on | Report | `--gust 30` | `--gust 200 --swing 180 --spare` |
|-|-|-|-|
| 28, each with narrower angles at the bow than the last | 0.2 s | under 0.1 s | 0.7 s |
| 28, each with a random seven of the ten places to pull or push | 0.1 s | under 0.1 s | 0.6 s |
| 200 of those | 5 s | 0.1 s | 1 s |

What stays slow is a booking from a large fleet that fills most of the stations or isn't covered:
- If each of 28 tugs has narrower angles than the last at *every* station, the report takes 0.4 s,
  but `--gust 200` takes 7 s, and `--gust 200 --spare` six minutes.
- With ten stations, and 28 tugs that can each take a random 70% of the places, the report takes
  0.6 s, `--gust 200` 2 s, and `--gust 200 --swing 180 --spare` 40 s. With sixteen stations, the
  report takes 4 s, and `--gust 200` hadn't finished after nine minutes.

## What's proved, checked and tested

**Checked on every run, by a check that's proved to match the rule.** The command stops with exit
code 101 before it would print orders, or rest a limit on orders, that break one of these:
- No tug takes two stations, and no station holds two tugs.
- No force is negative, outside the station's or the tug's working angles, or above the fitting's
  rating or the tug's pull. No thruster works off its axis or above its thrust.

**Checked on every run, by arithmetic that's only tested.**
- When the ship is called held, the orders cancel the weather, to within a few kilograms for each tug
  and thruster. That's before they're rounded for print.
- A limit rests on *checked ranges* of wind speed. The orders at both ends of a range keep the rules
  and cancel the weather, with each tug on the same station, work and span of headings at both. That
  the winds in between can then be held is argued in src/ranges.stet, and tested.

**Proved.**
- Every wind from a calm up to a charted limit is inside a checked range, with no gap.
- The same goes for a chart's "One lost", after the loss of each tug that has a station, or else of
  one that's as strong and can do all its work. That losing the lesser tug is no worse is only
  tested, and can fail where a fraction of a kilogram decides the limit.
- A lull is warned of just when she's held and the first chart's unrounded limit from the forecast's
  direction is a dash or below the forecast. If she's held with no warning, every wind from a calm
  up to the forecast is inside a checked range.
- The advice agrees with the verdict. Some number of tugs is said to hold her just when she's called
  held, and then so is every greater number. It's 0 just when the orders have no work for the tugs.
- If she isn't held, both charts' limits from the forecast's direction are below the forecast. No
  limit in the first chart is above the second chart's. A limit is lowered where these need it.
- If a booking is called covered, every wind from a calm to the gust, from every direction asked, is
  inside a checked range for the tugs shown. With `--spare`, that's so whichever one is lost.
  Unless the booking warns of slack water, it's so with no current too.
- Each verdict in a covered booking is HELD with no warning, and with `--spare` there's one for each
  loss. In any booking, each verdict's orders pass the checks above, and HELD with no warning rests
  on checked ranges down to a calm.
- A booking points to another placing just when its first verdict is NOT HELD and the usual report's
  plan holds her. Which verdict that line is printed under is only tested.
- The search is offered every station, kind of work and heading that the rules allow, and no other.
- A working tug's row has its own name, station and work. Its heading and force, and a thruster's,
  still keep the rules once they're rounded for print. That rounding never raises a force or a limit.
- A radio call's force and heading keep to the rating, the tug's pull and the working angles, and are
  within 5 t and 5° of its row's. They're the nearest multiples of 5 whenever that pair is allowed.

Those proofs leave out three things, which are only tested:
- That the first chart, the warning of a lull and a booking keep each tug on the station printed for it.
- The limits in the advice's table, and in a booking's table of "Tugs" and "Limit".
- Converting the rounded figures between units, writing them and the warning as text, and putting the
  rows and sections together.

**Only tested.**
- That the placing is the best, that "not held" is true, that the least is left unbalanced, and that
  a limit isn't too low. Random jobs of up to three tugs and four stations, with thrusters and a
  current, are set against a model that has no search or linear program (src/model.tests). Those of
  up to four tugs and six stations are set against weather that's made to fit known orders.
- That no other work at the same stations would save force, whether she's held or not. Random jobs
  of up to four tugs are set against a judge that tries all of it at every whole degree, and shares
  the solver's simplex method (src/thrift.tests).
- The printed orders. Those of random jobs, with attachments and thrusters, are read back from the
  text and held to the rules and the balance (src/printed.tests).
- That each tug on station gets one call, with its own name and work, which figures it has if the
  nearest aren't allowed, and that `--calls` changes nothing else. The calls of random jobs and
  bookings are worked out afresh from the text of their rows (src/printed_calls.tests).
- That no fewer tugs would do, which tugs are best, and the loads and limits in their table. Random
  fleets of up to six are set against every team (src/fleet.tests). Reports and bookings for fleets of
  28 are timed, and set against those for some sixes of their tugs (test/fleets.py).
- That a booking has the fewest tugs and the highest limits, and that NOT COVERED is true. Random jobs
  of up to four tugs and four stations are set against every choice of stations, as are those of five
  tugs at three (src/choice.tests). Those of up to three tugs are also tried with a gust at the very
  limit, and set against the model. Each printed verdict and its orders are compared with the usual
  report's (src/printed_booking.tests).
- That a warning of slack water isn't a false alarm, to within 0.002% of the gust. The model tries
  the printed placings of random bookings with no current (src/printed_booking.tests).
- The advice for a lull. Its words are set against the table's unrounded limits, and the model tries
  the tugs that it advises in lighter winds.
- That a limit reaches a forecast that's held, if there's no current. With one, a lighter wind may
  be impossible to hold, and then the limit is rightly below the forecast.
- The loads of wind and current, against calculations by hand. The solver, the checks and the model
  all share them.
- The warnings of reversed angles, on random stations (src/reversed_angles.tests).
- The reading of the file and the options, and the layout of the report.
